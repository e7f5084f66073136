# Notes

## Open questions
- **Is an old name a leftover when it's part of a longer name of the new deal?** Say the old deal has
  "Delta" and the new one "Delta Dental". We say no, or each mention of the new client would be a
  finding. No paragraph break or added punctuation may divide the longer name. "Delta" anywhere
  else is reported.
- **What about a slide that nobody edited?** The spec speaks of details whose surroundings were
  edited, but a forgotten slide is the worst leftover of all. It gets one finding, unless it holds
  nothing but standard wording.

## Rules that must always hold
1. A name that belongs only to the old deal is reported wherever it appears, even as a possessive or
   broken across lines.
2. A name that the new deal also lists is never reported.
3. Approved standard wording never counts as a stale figure.
4. Reordering the slides of either presentation changes only the locations of findings.
5. A figure or a description is only reported if it really stands where the finding says it came from.
6. A presentation that has leftovers, or that couldn't be read, is never called clean.
