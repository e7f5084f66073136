# Notes

## Open questions
- **Is an old name a leftover when it's part of a longer name of the new deal?** Say the old deal has
  "Delta" and the new one "Delta Dental". We say no, or each mention of the new client would be a
  finding. No paragraph break or added punctuation may divide the longer name. A lone hyphen,
  underscore or apostrophe joins, as in "delta-dental.com". "Delta" anywhere else is reported.
- **What about a slide that nobody edited?** The spec speaks of details whose surroundings were
  edited, but a forgotten slide is the worst leftover of all. It gets one finding, unless it holds
  nothing but standard wording.
- **Does a name appear in text that PowerPoint made up?** We say not in a slide's automatic number, nor
  in a shape's default name, such as "Chevron 4" when the old client was Chevron. src/drawing.stet
  lists the default names, in English only. Any other shape name is searched.
- **Should the report say what it couldn't read?** We say no. A picture, an embedded .xls or .xlsb, an
  add-in's data or a slide that a script took off the slide list can hold an old name, and the verdict
  is still "no leftovers". A warning for each would be safer, but most presentations would get several.
- **Should one encrypted embedded file stop the whole check?** We say yes, by rule 6. The alternative
  is to report on the rest, name that file and still exit with 2.
- **Should a number that has only blanks beside it be approved everywhere?** We say yes, by rule 3. But
  then a template's row "Stake | [x] | 12.5% | [y]" hides every stale 12.5%. The alternative is to
  approve it nowhere, which reports it in that row too.
- **Is "E³ Capital" the name "E3 Capital"?** We say only if it's an ordinary 3 that's raised, and the name has no raised
  footnote marker between its words. Listing both forms finds it in every case.
- **Is "14" a figure if it has a paragraph to itself,** above a caption such as "plants"? We say no,
  since page and section numbers look the same, so it's missed if it's stale.

## Rules that must always hold
1. A name that belongs only to the old deal is reported wherever it appears, even as a possessive or
   broken across lines.
2. A name that the new deal also lists is never reported.
3. Approved standard wording never counts as a stale figure.
4. Reordering the slides of either presentation changes only the locations of findings.
5. A figure or a description is only reported if it really stands where the finding says it came from.
6. A presentation that has leftovers, or that couldn't be read, is never called clean.

## Other rules
- **Names** match whole words, or parts that a capital or a digit sets off, as in "FalconCo". "&" is
  "and". A hyphen or a line break may cut a word, but a space may not. Approval never excuses a name.
  The old name "3M" is reported in "$12.3M", but no name keeps that from being a figure.
- **Raised or lowered text** may start or end a name. A name is looked for with all the raised footnote
  markers in it and with none, so "E3" is found if its 3 is raised. The character "³" isn't a 3.
- **A slide's ancestor** is the old slide that shares the most with it for their size. Rare words count
  for more, and footers, names and wholly approved sentences don't count. They must share a quarter of
  the shorter, with their figures or without.
- **Figures are equal** if their numbers and units are, so "$1,200.0m" is "€1200 million".
- **These aren't figures:** a number joined to the letters before it (Q3, B2B) unless it's an amount
  (R500m), a year that doesn't follow a month or a word such as "founded", and one or two digits that
  stand alone or number a list, a footnote or a phase. Nor is a bare number under 1,000 that ends a
  footer, or, in a .pptx, a slide number, an automatic date or a raised footnote marker.
- **A chart's series** is read as a row of its stored values, so 5.2% is 0.052. A scatter chart's
  x values are left out if they're all whole numbers, which are taken for years or dates.
- **An equal figure is stale** if two of these hold: it's on the ancestor; the two sentences are the
  same; they share a meaningful word, even an approved one; it has three significant digits.
- **In a row of three or more figures,** that takes one more digit for each of the two that's such a row,
  counting unchanged neighbors' digits. Between two rows, a shared word only counts in the same column,
  counted from either end.
- If an old sentence repeats a figure or a phrase, only its first place counts, and a row's same column.
- **Unchanged wording is a stale description** if it has four words that aren't in the filler or stock
  lists of src/vocabulary.stet. It needs one fewer on the ancestor, and one fewer if it's a whole sentence.
- A stale figure inside a stale description is reported as both.
- **Approved wording is cut** wherever a sentence may end, even after "144A." or "(a)", and between a
  table's cells. In a text file, a line that begins in lower case continues the one before. A raised
  footnote marker needn't match.
- **A bare number in approved wording** is only approved beside the wording that's next to it there. If
  there's none, as between two blanks, it's approved anywhere, unless it numbers a clause.
- A .pptx is refused if an embedded workbook, document or presentation is damaged or encrypted, or if it
  has two parts of the same name. A file that's named like a PowerPoint file is never read as text.
- A presentation with no text on its slides is refused. So is an empty list of names, and a new list
  that has every name of the old one.
