# Notes

## Open questions
- **Does a currency or unit "touch" parentheses across a space?** We say no, so "(45) million" and "EUR (45)"
  are markers, like "EBITDA (1) % of sales". There are two exceptions. "$ (45)" and "USD (45)" are figures, by
  rule 13, though that also reports "in USD (1)". So is "EUR (45) million", which has both.
- **Do single words in a copied slide's notes or charts count toward its two words?** We say no. The ticket says
  "its text", which is what the report calls the slide's own shapes, tables and diagrams.

## Rules that must always hold
1. A name that belongs only to the old deal is reported wherever it appears, even as a possessive or
   broken across lines, anywhere in an embedded file's text and links, and even on a skipped slide.
2. A name that the new deal also lists is never reported.
3. Approved standard wording never counts as a stale figure, however a template's blanks are filled.
4. Reordering the slides of either presentation changes only the locations of findings.
5. A figure or a description is only reported if it really stands where the finding says it came from.
6. A presentation that has leftovers, or that couldn't be read, is never called clean. An incomplete
   check never says "no leftovers" or exits with 0. A finding that's signed off isn't a leftover, and
   nor is one that's left out with a skipped slide.
7. A presentation with a picture, an embedded object or an unlisted slide that wasn't read always has a
   "Not read" line for it, even if it's on a skipped slide.
8. A finding is left out only if a signed file marks a copy of it or its slide is skipped, and an old
   name never is.
9. Every finding on a slide that isn't skipped is either reported as it would be without sign-offs, or
   counted as signed off.
10. Reordering slides never changes what's signed off.
11. Skipping a slide never changes what's found on a slide that isn't skipped.
12. The report lists every skipped slide, and no other.
13. Putting parentheses around the number after a dollar's sign or code never hides the amount.
14. A footnote's raised marker never changes which figures are reported.

## Other rules
- **Names** match whole words, or parts that a capital or a digit sets off, as in "FalconCo". "&" is
  "and". A hyphen or a line break may cut a word, but a space may not. Approval never excuses a name.
  The old name "3M" is reported in "$12.3M", but no name keeps that from being a figure.
- **An old name inside a longer name of the new deal** isn't a leftover, like "Delta" in "Delta Dental".
  No paragraph break or added punctuation may divide the longer name. A lone hyphen, underscore or
  apostrophe joins, as in "delta-dental.com".
- **Text that PowerPoint made up** isn't searched: a slide's automatic number, and a shape's default
  name, such as "Chevron 4". src/drawing.stet lists the default names, in English only.
- **An embedded file's text and links** include its comments, charts, SmartArt, alt text, watermarks, Word's
  field codes and a sheet's HYPERLINK formulas. A common field's own word, such as PAGE, isn't searched.
- **An add-in's tags** are searched for names, both their names and their values. A standard file's
  tags approve nothing.
- **A raised footnote marker** is a raised run of numbers, single letters or signs, such as "1", "(a)", "1–3" or
  "**", even if it begins its paragraph or is all of it. A currency's sign isn't one.
- **Raised or lowered text** may start or end a name. A name is looked for with all the raised footnote
  markers in it and with none, so "E3" is found if its 3 is raised. The character "³" isn't a 3. A name
  with both a raised letter and a marker between its words is only found if both forms are listed.
- **A slide that nobody edited** gets one finding in place of its details, apart from its footer's. If the
  finding quotes a line, that's the whole line, with any bullet or stop.
- **A slide's ancestor** is the old slide that shares the most with it for their size. Rare words count
  for more, and footers, names and wholly approved sentences don't count. They must share a quarter of
  the shorter, with their figures or without. A tie goes to a slide that it's an exact copy of.
- **Figures are equal** if their numbers and units are, so "$1,200.0m" is "€1200 million".
- **These aren't figures:** a number joined to the letters before it (Q3, B2B) unless it's an amount
  (R500m), a year that doesn't follow a month or a word such as "founded", and one or two digits that
  stand alone (unless they're a key figure) or number a list, a footnote or a phase. Nor is a bare
  number under 1,000 that ends a footer, or, in a .pptx, a slide number, an automatic date or a raised
  footnote marker.
- **A year or a period in parentheses** is no figure, even as a whole cell, unless it's a year with a currency or
  a unit as a small number would need. A unit in the next cell isn't a negative figure's.
- **A quote's half pair of parentheses** is completed if a figure is at that end, even a description's, and no
  other words come before the missing half. So "$5m (12% of sales)" is quoted as "$5m (12%".
- **A key figure** is one or two digits that have a paragraph to themselves in a slide's text, where the
  next paragraph is a caption in words. It's stale if the ancestor has the same number and caption, laid
  out in that way. Captions are compared whole, whatever their case or the names in them.
- **These aren't key figures:** a number that begins with 0, those on a new slide whose lone numbers of
  one or two digits, two or more, count up by one, and the one on a new slide that has no other text but
  its caption and footers. Notes and charts count as other text.
- **A chart's series** is read as a row of its stored values, so 5.2% is 0.052. A scatter chart's
  x values are left out if they're all whole numbers, which are taken for years or dates.
- **An equal figure is stale** if two of these hold: it's on the ancestor; the two sentences are the
  same; they share a meaningful word, even an approved one; it has three significant digits.
- **In a row of three or more figures,** that takes one more digit for each of the two that's such a row,
  counting unchanged neighbors' digits. Between two rows, a shared word only counts in the same column,
  counted from either end.
- If an old sentence repeats a figure or a phrase, only its first place counts, and a row's same column.
- **Unchanged wording is a stale description** if it has four words that aren't in the filler or stock
  lists of src/vocabulary.stet. It needs one fewer on the ancestor, and one fewer if it's a whole sentence.
- A stale figure inside a stale description is reported as both.
- **Approved wording is cut** wherever a sentence may end, even after "144A." or "(a)", and between a
  table's cells. In a text file, a line that begins in lower case continues the one before. A raised
  footnote marker needn't match. It also matches the same digits typed out, in the slide or the template,
  unless they have a currency's sign or "%". So "Growth" with a raised 2 is "Growth 2", but not "Growth 2%".
- **A bare number in approved wording** is only approved beside the wording that's next to it there,
  apart from the two kinds that follow.
- **A number that has only blanks beside it,** or a cell that's just a number and one word, is approved
  only in a row or sentence that also has the nearest approved words, before or after it, from its own
  row or sentence in the template. If it has none there, the nearest on the template's slide need only
  be on the same slide. If that slide has no other words it approves nothing, even in a lone row such as
  "[x] | 45 days", and nor does a clause's number.
- **A stop or a line break between a number and its words** is taken to be in a blank's filling if it's a
  stop after a short form such as "Inc.", or if only capitalized words stand around it up to the number, as
  in "Yahoo! Japan". Otherwise the number is reported, as in "pays by card. Staff: 30". In a row, any stop
  is allowed.
- **A blank that's left as it was** has the same characters, apart from its spacing. Its sentence is taken to be
  there if the fixed wording that touches it is, on both sides. If none touches it, the nearest on each side
  has to be on the same line. If it's a sentence by itself, it has to stay one, or stay next to its neighbor.
- **A blank right after a number** may be its unit, so "275 [unit]" approves "275 million".
- **The nearest words** are a whole cell, or a sentence as far as its blanks. If they're a cell of a number
  and one word, the next words beyond will do too. A row is a line that has a bar or a tab. In a .pptx
  table of one column, such a cell has no words in its row, so those above or below it need only be on the slide.
- **Pictures that weren't read** include fills, backgrounds, linked pictures and an object's preview.
  **Embedded objects** include video, sound and controls. Those in a slide's notes, charts, diagrams or
  embedded files are given as that slide's. Places that have the same name are given once. The file's
  thumbnail isn't among them.
- **An unlisted slide** is one that the slide list leaves out, though it's in the file's folder of
  slides or the presentation still refers to it.
- **A damaged or encrypted embedded file** makes the check of the new presentation incomplete, and is
  passed over in the old one or a standard file. None of it is searched, even the parts that are readable.
  If it's inside another, the outer one is still read.
  An object of a kind that we can't search counts as damaged only if we try to open it and can't.
- A .pptx is refused if any other part that's read is damaged, if such a part or an embedded file is
  missing, or if it has two parts of the same name. A file that's named like a PowerPoint file is never
  read as text.
- A presentation with no text on its slides is refused. So is an empty list of names, and a new list
  that has every name of the old one.
- **A mark's reason** runs to the first "]" that a finding follows, so it may have brackets of its own. The
  spaces at its ends are dropped, and "[]" gives no reason.
- **A line begins with the word "ok"** unless a letter or a digit comes next, so "OK, thanks" is refused
  and "Okay" is ignored.
- **A whole finding** in a signed file is its first line, any `here:` line and its `from:` line, with no
  other line between them.
- **A finding with something other than "ok" before it,** such as "no" or "FIX", is still in its signed
  file, as a copy that isn't marked.
- **"Old names can't be signed off."** is only printed if the draft has a copy of the marked finding, so
  not once its line has been edited. The name is reported either way.
- **Copies are compared as they're printed,** so case, punctuation and the spaces inside a line all count.
  An origin that isn't a slide, such as a layout, has to keep its name.
- `--show-signed` changes nothing without `--signed`.
- **A title placeholder** is the slide's own title or a cover's centered title, and not a subtitle or a
  layout's. If a slide has several, the first that has text is used.
- **A title** has no raised footnote markers, slide numbers or automatic dates. Where it's the first line
  of the text, blank lines are passed over, and any line break ends it, even one inside a table's cell.
  A slide with neither text nor a title can't be skipped, and nor can a master or a layout.
- **`--skip` needn't end at a whole word,** so "Team" skips "Teamwork". Accents and punctuation count.
- **A damaged or encrypted embedded file on a skipped slide** still makes the check incomplete, since it
  may hold an old name.
- **An old name on a skipped slide** is reported under that slide's heading, and counts as a leftover. The
  slide is still listed as skipped.
