# Leftovers From the Last Pitch

Searches a recycled client presentation for names, figures and descriptions that still belong to the
deal that it was copied from. It can only read the files that you name, and can't use the network.

    stet build
    cd example
    ../tmp/main falcon.txt heron.txt --old-names falcon-names.txt --new-names heron-names.txt --standard standard.txt

```
slide 2 (copied from old slide 3)
  old name in footer: Falcon
    here: Project Falcon | Strictly private and confidential
    from: old slide 3, footer
  stale figure in text: 17.3% | 18.4%
    here: EBITDA margin | 22.6% | 17.3% | 18.4%
    from: old slide 3, text: EBITDA margin | 16.1% | 17.3% | 18.4%

slide 3 (copied from old slide 2)
  old name in notes: North- wind
    here: Expect questions on churn from North- wind's CFO.
    from: old slide 2, notes: Northwind's CFO will ask about dairy prices.
  stale description in text: headquartered in Duluth, Minnesota
    here: …is a fast-growing vendor of payroll tools, headquartered in Duluth, Minnesota
    from: old slide 2, text: …is a family-owned maker of frozen desserts, headquartered in Duluth, Minnesota

Checked 4 slides: 4 leftovers.
```

The old presentation comes first. The exit code is 0 if there are no leftovers, 1 if there are, and 2
if the check couldn't be made or is incomplete.

## Signing off findings
Save a report, and type `ok` before each finding that's fine, with a reason in square brackets if you like:

    ok [statutory rate]  stale figure in text: 25.5%
        here: Taxed at 25.5%
        from: old slide 1, text

Pass that file as `--signed FILE`, which can be repeated. Its marked findings are no longer leftovers, so
they're left out and don't affect the exit code. The last line counts them:

    Checked 10 slides: 3 leftovers, 19 signed off.

Two findings are copies if their first, `here:` and `from:` lines read the same, apart from the mark and
the old slide's number. **So a sign-off survives moving slides, but not an edit to the wording that the
finding shows.** An edit that the finding doesn't show, such as a new title for its slide, goes unnoticed.

| Finding | A file signs it off if |
|-|-|
| stale description | it marks any copy. A stale figure inside it needs its own mark |
| stale figure, unedited slide | it marks every copy that it has, and the draft has no more copies than that |
| old name | never. If it marks one that's still there, the report says "Old names can't be signed off." |

Each file is judged alone, and one is enough. An unedited slide's finding shows just its first detail, but
stands for them all, so read the whole slide before you mark it.

`--show-signed` prints the signed-off findings too, each with `ok` and the first reason among the marks
that sign it off. On the same draft, with the same slides skipped, that report can replace all the files that
went into it. Save it under a new name, since `>` empties a file before it's read. A signed file is refused
if it's blank or isn't text, or if a line begins with the word "ok" but doesn't start a whole finding.

## Skipping the bank's own slides
`--skip TEXT`, which can be repeated, skips each slide of the new presentation whose title begins with TEXT:

    --skip "Why Hale" --skip "Your deal team"

Case makes no difference, a run of spaces or line breaks counts as one space, and those at either end are
ignored. A slide's title is the first line of its text, never of its notes or footer. In a .pptx, it's the
whole title placeholder instead, if that has text. A TEXT that begins no title does nothing, and a blank
one is refused.

A skipped slide's findings are left out, even under `--show-signed`. They don't count as leftovers, as signed
off or as copies. **An old name is the exception, and is reported on a skipped slide too.** So is anything
there that wasn't read. The old presentation is still used whole, and the last line still counts every slide.
The report lists the skipped slides, whether or not they had findings:

    Skipped: slide 2, slide 3.

## What it reads
- **A .pptx file.** Slides (hidden ones too), tables, diagrams, charts, notes, footers and the fixed
  text of masters and layouts are searched for everything. Comments, alt text, shape names, links,
  equations, automatic dates, charts' number formats, add-ins' tags, document properties and the text
  and links of embedded .xlsx, .docx and .pptx files are searched for names. A date field whose type
  has a quotation mark, such as `datetime'$412.5m'`, holds fixed text and is read as ordinary text. A .ppt,
  PDF, XML, HTML, damaged or encrypted file is refused.
- **Or a text file,** like those in example/. A line of `---` or a form feed separates slides. A line
  that begins with `Notes:` or `Footer:` starts that part of the slide.
- **Each deal's names,** one on each line. List every form that's used, such as both "Northwind Foods"
  and "Northwind". Put shared names, such as the bank's, on both lists or on neither. A line that
  begins with `# ` is a comment.
- **Approved standard wording,** if you have any, as text or .pptx, such as the bank's template.
  `--standard` can be repeated. Each sentence is approved by itself, and `[square brackets]` are blanks.
  A number between blanks, or a cell such as "45 days", is only approved with the words nearest to it.
  A blank that's left exactly as it was, brackets and all, is approved with its sentence. What fills one isn't.

## What it doesn't read
Just before its last line, the report says what it couldn't search in the new presentation:

    Not read: pictures on slide 1, slide 4, master (slideMaster1.xml).
    Not read: embedded objects on slide 5.
    Not read: damaged or encrypted embedded files on slide 6.
    Not read: 2 slides that are in the file but not in the presentation.

Pictures include logos, and the objects are those of other kinds, such as .xls and .xlsb. Only the third
line changes the exit code, to 2, and the last line then ends like "3 leftovers so far." In the old
presentation or a standard file, such an embedded file is passed over.

There's no such line for add-ins' other data, macros, the file's thumbnail, a part other than a slide that's
left in the file, an embedded file's shape names and tags, or a workbook's named ranges, pivot caches, cell
formats and formulas (apart from links), though none of them is read.

## What it reports
| Finding | What it is |
|-|-|
| old name | A name on only the old deal's list, whatever its case, accents, punctuation or line breaks |
| stale figure | A figure that's unchanged from the old presentation, and unlikely to be a coincidence |
| stale description | Unchanged wording that's neither approved nor the stock language of any pitch |
| unedited slide | A slide that was copied whole, and has a stale figure or description, or else two words of its own. Its first detail is quoted |

Figures and descriptions are judged by rules of thumb for English, which NOTES.md gives. They can miss
a leftover or report a coincidence, so the presentation still needs to be read.

A slide's own words are those in its text, on any lines, that aren't filler, stock words, names or approved
wording. If a slide was copied whole and has two different ones, but no other detail, the first line that has
one is quoted. **That doesn't apply to an edited slide,** so a list of one word on each line, such as the last
client's customers, is missed once the slide's text, notes or charts have changed, even just its title.

One or two digits in parentheses are a negative figure if a currency or a unit touches the parentheses, as in
"$(45) million" or "(12)%", or if they're a whole cell other than a row's first. Otherwise they're a footnote
marker, as in "EBITDA (1)". So "a loss of (45) million" is missed, and so is "(45)" in a row that has only spaces
between its cells. And a marker that has a later cell to itself is taken for a figure.

A key figure of one or two digits, such as "14" above "Plants", is a guess. It's only reported if the
slide's ancestor has the same number above the same caption, each in a paragraph of its own. So it's
missed if the caption was reworded or comes first, if it's all that the slide says, or if the slide's
numbers happen to count up by one, as an agenda's do. And a typed page or section number is reported
if the same words follow it, unless the slide looks like an agenda or a divider.

## What's proved, and what's tested
The proofs are about what's done with text once it has been read. **Reading the files is only tested,** and
so is passing on what the reader found. So is reducing text to letters, words and figures, which is what sees
through case, possessives and line breaks, and decides which figures are equal. A leftover that's missed or
misread there is outside every proof. REVIEWS.md has some known cases.

Most of the claims are in src/guarantees.stet, on `compare` in src/check.stet, and in src/skipping.stet and
src/signing.stet.

**What's found,** before anything is skipped or signed off. A slide's ancestor is the old slide that it's
taken to be copied from.

| Proved | Only tested |
|-|-|
| Wherever a name that only the old deal lists appears as whole words, the slide gets a finding for it, or for a longer old name around it. It's never reported inside an unbroken name of the new deal. Two names with the same letters, such as "North Star" and "Northstar", count as one. | Which punctuation breaks a name, and finding a name that includes a raised footnote marker. |
| Each name that's reported is the old deal's own, and stands where it's quoted from. If the finding gives an old slide, that slide has the name too, by itself or within a longer one. | That it gives an old slide whenever one has the name. |
| A number in approved wording is never reported as a stale figure. Nor is a template's bare number that was found with its nearest words. | Getting the wording from the `--standard` files, everything about blanks, finding a bare number with its words, and matching across footnote markers. |
| Each stale figure or description stands on both slides that the finding names, and its two quotes are of those places. | Tidying a quote, completing its parentheses, and adding the words around it. |
| A figure that's also on the slide's ancestor is reported if its sentence is unchanged, or if it has three significant digits. It needs one more digit if it's in a row of figures, and one more if the ancestor has such a row. On an unedited slide, one finding may stand for all its figures. | Choosing the ancestor, telling that a slide is unedited, counting digits, and telling a figure from a label, a name or approved wording. Also the other rules for figures, and that a stale key figure or description is ever found. |
| A slide that's the same as its ancestor, and has two different words of its own, is reported as unedited, with a quote of text that both slides have. | Choosing the ancestor, telling that a slide is the same and which words are the slide's own, and which line is quoted. |
| However either presentation is reordered, each slide gets the same findings, with the same quotes from the old one. | That a slide is read the same after it's moved. |

**Skipping and signing off.** Skipping comes first, so only the findings that it leaves can be signed off.

| Proved | Only tested |
|-|-|
| Skipping changes nothing that's found on a slide that isn't skipped. A skipped slide keeps all its old names, and no other finding. Without `--skip`, no finding is lost. | Which slides are skipped: finding a title, matching it to TEXT, and refusing a blank TEXT. |
| The report has a "Skipped" line if any slide was skipped. It's made from a list of just those slides, in order. | The line's wording, the slide numbers that it prints, and where it comes. |
| A finding is signed off just when a signed file does so by the table under "Signing off findings". So it never is unless a copy was marked, and an old name never is. | Reading a file's findings and marks, and telling which findings are copies. Also the reasons, the line about old names, and that a `--show-signed` report can replace its files. |
| Signing off loses and changes no finding. Each is counted once, as a leftover or as signed off. | Leaving the signed-off findings out of the report. |
| Reordering the new presentation doesn't change what's signed off. | The same for the old presentation. |

**The report and the exit code.** A check is complete unless the new presentation has a damaged or encrypted
embedded file. So a complete check may still have left pictures, objects and unlisted slides unread.

| Proved | Only tested |
|-|-|
| Apart from `--help`, the exit code is 0 only if the named presentations were compared, the check was complete and no leftover remains. It's 1 only if the check was complete and a leftover remains. | The exit code for a wrong command line. |
| Once they're compared, the whole report is printed, unless the output fails. It has a line for each leftover and one for its origin, and with `--show-signed` for each signed-off finding too. | That findings which read the same are each listed, and not just one of them. Also the lines' wording, order and headings, and joining them into the report. |
| The verdict is "no leftovers" only if none remains and the check was complete. | Putting the verdict and the counts in the last line. |
| If a file can't be read, or a part that's read turns out to be missing or damaged, the exit code is 2 and there's no report. A damaged or encrypted embedded file is noted as unread instead. | Noticing the damage, and reading every part that matters. |
| Each kind of thing that's noted as unread in the new presentation gets its "Not read" line. | Noticing pictures, objects and unlisted slides, and the line's wording and places. |

Besides fixed cases, the tests draw:
- .pptx files with an old name in one of 58 spots, cut into runs and lines, raised, or beside a footnote marker
- files of approved wording and slides that use it, each as text or .pptx
- templates with sparse rows, whose numbers have to be approved there and nowhere else
- templates' tables of one to four columns, whose short cells have to be approved there and nowhere else
- blanks that are left, filled, edited or moved, of which just the first have to be approved
- pairs of presentations with one planted figure or description, which has to be found just when NOTES.md says
- tables with one unedited cell, whatever their size, their other cells and the words that are approved
- dollar amounts and rows of cells with and without parentheses, which have to be found and approved alike
- raised footnote markers anywhere in the slides and the template, which have to change no figure
- copied slides of a few words, on any lines, which have to be reported just if two are their own
- slides of key figures, of which just the kept ones have to be found
- charts whose numbers are stored as PowerPoint stores them
- damage to a .pptx, which has to be refused, leave the report as it was, or cost just an embedded file
- what can't be searched, in any part of a .pptx, which has to get just its own "Not read" line
- drafts, marked reports and titles to skip, whose reports have to agree with a plain model, and whose
  sign-offs have to be the same in any order of slides.

The names in a ZIP file's directory, and the checksums of the parts that are read, are checked on every run.
Nothing proves that the program can't crash. If it does, it exits with 101, and the proofs say nothing of
that run. The tests build their own .pptx files, and none was saved by PowerPoint. Two files of 2,000 dense
slides take about 3 seconds and 450 MB, and signing off 82,000 findings adds about a second.
