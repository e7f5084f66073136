# Notes
There are no open questions about the spec.

## Rules that must always hold
1. A name that belongs only to the old deal is reported as a leftover wherever it appears, even as a
   possessive, broken across lines, in approved wording, or anywhere in an embedded file's text and links.
   Neither skipping its slide nor signing it off hides it.
2. A name that the new deal also lists is never reported.
3. Approved standard wording never counts as a stale figure, however a template's blanks are filled.
4. Reordering the slides of either presentation changes only the locations of findings.
5. A figure or a description is only reported if it really stands where the finding says it came from.
6. A presentation that has leftovers, or that couldn't be read, is never called clean. An incomplete
   check never says "no leftovers" or exits with 0, even if the damaged file is on a skipped slide. A
   finding that's signed off isn't a leftover, and nor is one that's left out with a skipped slide.
7. A presentation with a picture, an embedded object or an unlisted slide that wasn't read always has a
   "Not read" line for it, even if it's on a skipped slide.
8. A finding is left out only if a signed file marks a copy of it or its slide is skipped.
9. Every finding on a slide that isn't skipped is either reported as it would be without sign-offs, or
   counted as signed off.
10. Reordering slides never changes what's signed off.
11. Skipping a slide never changes what's found on a slide that isn't skipped.
12. The report lists every skipped slide, and no other.
13. Putting parentheses around the number after a dollar's sign or code never hides the amount.
14. A footnote's raised marker never changes which figures are reported. The one exception is that in
    approved wording it matches the same digits typed out, in the slide or the template, unless they have a
    currency's sign or "%". So "Growth" with a raised 2 approves "Growth 2", but not "Growth 2%".

## Other rules

### Names
- **Names** match whole words, or parts that a capital or a digit sets off, as in "FalconCo". "&" is
  "and". A hyphen or a line break may cut a word, but a space may not. The old name "3M" is reported in
  "$12.3M", but no name keeps that from being a figure.
- **An old name inside a longer name of the new deal** isn't a leftover, like "Delta" in "Delta Dental".
  No paragraph break or added punctuation may divide the longer name. A lone hyphen, underscore or
  apostrophe joins, as in "delta-dental.com".
- **Raised or lowered text** may start or end a name. A name is looked for with all the raised footnote
  markers in it and with none, so "E3" is found if its 3 is raised. The character "³" isn't a 3. A name
  with both a raised letter and a marker between its words is only found if both forms are listed.

### Ancestors and unedited slides
- **A slide's ancestor** is the old slide that shares the most with it for their size. Rare words count
  for more, and footers, names and wholly approved sentences don't count. They must share a quarter of
  the shorter, with their figures or without. A tie goes to a slide that it's an exact copy of.
- **A slide that nobody edited** gets one finding in place of its details, apart from its footer's. If it has
  no detail but has two words of its own, the finding quotes the first line that has one, with any bullet or stop.
- **A slide's own words** are those in its shapes, tables and diagrams, on any lines, that aren't filler, stock
  words, names or approved wording. Single words in its notes or charts don't count.

### Figures
- **Figures are equal** if their numbers and units are, so "$1,200.0m" is "€1200 million".
- **An equal figure is stale** if two of these hold: it's on the ancestor; the two sentences are the
  same; they share a meaningful word, even an approved one; it has three significant digits.
- **In a row of three or more figures,** that takes one more digit for each of the two that's such a row,
  counting unchanged neighbors' digits. Between two rows, a shared word only counts in the same column,
  counted from either end.
- If an old sentence repeats a figure or a phrase, only its first place counts, and a row's same column.
- **These aren't figures:** a number joined to the letters before it (Q3, B2B) unless it's an amount
  (R500m), a year that doesn't follow a month or a word such as "founded", and one or two digits that
  stand alone (unless they're a key figure) or number a list, a footnote or a phase. Nor is a bare
  number under 1,000 that ends a footer, or, in a .pptx, a slide number or an automatic date.
- **One or two digits in parentheses** are a negative figure if a currency or a unit touches the parentheses,
  with no space between, or if they're a whole cell other than a row's first. A space may follow a dollar's sign
  or code, as in "$ (45)" and "USD (45)", or any currency if there's a unit too, as in "EUR (45) million".
  Otherwise they're a footnote marker, as in "(45) million" and "EUR (45)". A unit in the next cell isn't theirs.
- **A year or a period in parentheses** is no figure, even as a whole cell, unless it's a year with a currency or
  a unit as a small number would need.
- **A quote's half pair of parentheses** is completed if a figure is at that end, even a description's, and no
  other words come before the missing half. So "$5m (12% of sales)" is quoted as "$5m (12%".
- **A key figure** is one or two digits that have a paragraph to themselves in a slide's text, where the
  next paragraph is a caption in words. It's stale if the ancestor has the same number and caption, laid
  out in that way. Captions are compared whole, whatever their case or the names in them.
- **These aren't key figures:** a number that begins with 0, those on a new slide whose lone numbers of
  one or two digits, two or more, count up by one, and the one on a new slide that has no other text but
  its caption and footers. Notes and charts count as other text.
- **A chart's series** is read as a row of its stored values, so 5.2% is 0.052. A scatter chart's
  x values are left out if they're all whole numbers, which are taken for years or dates.

### Descriptions
- **Unchanged wording is a stale description** if it has four words that aren't in the filler or stock
  lists of src/vocabulary.stet. It needs one fewer on the ancestor, and one fewer if it's a whole sentence.

### Approved wording
- **Approved wording is cut** where a sentence may end, even after "144A." or "(a)", and between a table's
  cells. In a text file, a line that begins in lower case continues the one before. A standard file's tags and
  automatic dates approve nothing.
- **A template's bare number** is only approved with its nearest words, which are a whole cell, or a sentence as
  far as its blanks. A clause's number approves nothing by itself.
  - The words have to be right beside it, unless it has only blanks beside it or is a short cell, which is just a
    number and one word. Then they need only be in its row or sentence, where a row is a line with a bar or a tab.
    If the nearest words are a short cell, the next words beyond will do too.
  - If its row or sentence in the template has no words, as with a short cell in a .pptx table of one column, the
    nearest on the template's slide need only be on the same slide. If there are none, it approves nothing, even
    in a lone row such as "[x] | 45 days".
  - A stop or a line break between it and its words is taken to be in a blank's filling if it's a stop after a
    short form such as "Inc.", or if only capitalized words stand around it up to the number, as in "Yahoo!
    Japan". Otherwise the number is reported, as in "pays by card. Staff: 30". In a row, any stop is allowed.
- **A blank right after a number** may be its unit, so "275 [unit]" approves "275 million".
- **A blank that's left as it was** has the same characters, apart from its spacing. Its sentence is taken to be
  there if the fixed wording that touches it is, on both sides. If none touches it, the nearest on each side
  has to be on the same line. If it's a sentence by itself, it has to stay one, or stay next to its neighbor.

### Reading a .pptx
- **Text that PowerPoint made up** isn't searched: a slide's automatic number, and a shape's default
  name, such as "Chevron 4". src/drawing.stet lists the default names, in English only.
- **A date field whose type has a quotation mark,** such as `datetime'$412.5m'`, is read as ordinary text.
- **A raised footnote marker** is a raised run of numbers, single letters or signs, such as "1", "(a)", "1–3" or
  "**", even if it begins its paragraph or is all of it. A currency's sign isn't one.
- **An add-in's tags** are searched by both their names and their values.
- **An embedded file's text and links** include its comments, charts, SmartArt, alt text, watermarks, Word's
  field codes and a sheet's HYPERLINK formulas. A common field's own word, such as PAGE, isn't searched.
- **Pictures that weren't read** include fills, backgrounds, linked pictures and an object's preview.
  **Embedded objects** include video, sound and controls. Those in a slide's notes, charts, diagrams or
  embedded files are given as that slide's. Places that have the same name are given once.
- **An unlisted slide** is one that the slide list leaves out, though it's in the file's folder of
  slides or the presentation still refers to it.
- **None of a damaged or encrypted embedded file is searched,** even the parts that are readable. If it's inside
  another, the outer one is still read. An object of a kind that we can't search counts as damaged only if we try
  to open it and can't.

### Input that's refused
- A .pptx is refused if a part that's read is missing, if one other than an embedded file is damaged, or if it
  has two parts of the same name. A file that's named like a PowerPoint file is never read as text.
- A presentation with no text on its slides is refused. So is an empty list of names, and a new list
  that has every name of the old one.

### Signed files
- **A mark's reason** runs to the first "]" that a finding follows, so it may have brackets of its own. The
  spaces at its ends are dropped, and "[]" gives no reason.
- **A line begins with the word "ok"** unless a letter or a digit comes next, so "OK, thanks" is refused
  and "Okay" is ignored.
- **A whole finding** is its first line, any `here:` line and its `from:` line, with no other line between them.
- **A finding with something other than "ok" before it,** such as "no" or "FIX", is still in its signed
  file, as a copy that isn't marked.
- **Copies are compared as they're printed,** so case, punctuation and the spaces inside a line all count.
  An origin that isn't a slide, such as a layout, has to keep its name.
- **"Old names can't be signed off."** is only printed if the draft has a copy of the marked finding, so
  not once its line has been edited.

### Titles, for `--skip`
- **A title placeholder** is the slide's own title or a cover's centered title, and not a subtitle or a
  layout's. If a slide has several, the first that has text is used.
- **A title** has no raised footnote markers, slide numbers or automatic dates. Where it's the first line
  of the text, blank lines are passed over, and any line break ends it, even one inside a table's cell.
  A slide with neither text nor a title can't be skipped, and nor can a master or a layout.
