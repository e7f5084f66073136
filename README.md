# Leftovers From the Last Pitch

Bankers build a client presentation by copying an older one, and something from the last client often survives.
This command compares the new presentation with the one that it was copied from, and lists the names, figures
and descriptions that still belong to the old deal. It can only read the files that you name, and can't use
the network.

## Checking a presentation
Give it the old presentation, the new one, and a list of each deal's names. If your bank has approved standard
wording, give it that too, so that it isn't reported. To try the example, run these from the project's top folder:

    stet build
    cd example
    ../tmp/main falcon.txt heron.txt --old-names falcon-names.txt --new-names heron-names.txt --standard standard.txt

That prints this report:

```
slide 2 (copied from old slide 3)
  old name in footer: Falcon
    here: Project Falcon | Strictly private and confidential
    from: old slide 3, footer
  stale figure in text: 17.3% | 18.4%
    here: EBITDA margin | 22.6% | 17.3% | 18.4%
    from: old slide 3, text: EBITDA margin | 16.1% | 17.3% | 18.4%

slide 3 (copied from old slide 2)
  old name in notes: North- wind
    here: Expect questions on churn from North- wind's CFO.
    from: old slide 2, notes: Northwind's CFO will ask about dairy prices.
  stale description in text: headquartered in Duluth, Minnesota
    here: …is a fast-growing vendor of payroll tools, headquartered in Duluth, Minnesota
    from: old slide 2, text: …is a family-owned maker of frozen desserts, headquartered in Duluth, Minnesota

Checked 4 slides: 4 leftovers.
```

Each finding gives the leftover, the line that it's on (`here:`) and where the old presentation has it (`from:`).
The old slide that a new one seems to be copied from is called its ancestor. The exit code is 0 if there are
no leftovers, 1 if there are, and 2 if the check couldn't be made or is incomplete.

| Finding | What it means |
|-|-|
| old name | The name is on only the old deal's list. Its case, accents, punctuation and line breaks don't matter. |
| stale figure | The figure is unchanged from the old presentation, and that's unlikely to be a coincidence. |
| stale description | The wording is unchanged, and is neither approved nor the stock language of any pitch. A stale figure inside it is reported too. |
| unedited slide | The slide was copied whole, and has a stale figure or description, or else two different words of its own. Its first detail is quoted. |

NOTES.md has the exact rules. Read [Limits](#limits) before you rely on a clean report.

## The files that you give it
- **A presentation can be a .pptx file.** Slides (hidden ones too), tables, diagrams, charts, notes, footers and
  the fixed text of masters and layouts are searched for everything. Comments, alt text, shape names, links,
  equations, automatic dates, charts' number formats, add-ins' tags, document properties and the text
  and links of embedded .xlsx, .docx and .pptx files are searched for names. A .ppt, PDF, XML, HTML, damaged
  or encrypted file is refused.
- **It can also be a text file,** like those in example/. A line of `---` or a form feed separates slides. A line
  that begins with `Notes:` or `Footer:` starts that part of the slide.
- **A names file has one name on each line.** List every form that's used, such as both "Northwind Foods"
  and "Northwind". Put shared names, such as the bank's, on both lists or on neither. A line that
  begins with `# ` is a comment.
- **Approved standard wording is a text or .pptx file,** such as the bank's template. `--standard` can be
  repeated. Each sentence is approved by itself, and `[square brackets]` are blanks. A number between blanks,
  or a cell such as "45 days", is only approved with the words nearest to it. A blank that's left exactly as
  it was, brackets and all, is approved with its sentence. What fills one isn't.

Just before its last line, the report says what it couldn't search in the new presentation:

    Not read: pictures on slide 1, slide 4, master (slideMaster1.xml).
    Not read: embedded objects on slide 5.
    Not read: damaged or encrypted embedded files on slide 6.
    Not read: 2 slides that are in the file but not in the presentation.

Only the third line changes the exit code, to 2, and the last line then ends like "3 leftovers so far." In the
old presentation or a standard file, such an embedded file is passed over.

## Signing off findings
Some findings are fine, such as a tax rate that both clients share. Save a report, and type `ok` before
each of those, with a reason in square brackets if you like:

    ok [statutory rate]  stale figure in text: 25.5%
        here: Taxed at 25.5%
        from: old slide 1, text

Pass that file as `--signed FILE`, which can be repeated. Its marked findings are no longer leftovers, so
they're left out and don't affect the exit code. The last line counts them:

    Checked 10 slides: 3 leftovers, 19 signed off.

Two findings are copies if their first, `here:` and `from:` lines read the same, apart from the mark and
the old slide's number. **So a sign-off survives moving slides, but not an edit to the wording that the
finding shows.**

| Finding | A file signs it off if |
|-|-|
| stale description | it marks any copy. A stale figure inside it needs its own mark |
| stale figure, unedited slide | it marks every copy that it has, and the draft has no more copies than that |
| old name | never. If it marks one that's still there, the report says "Old names can't be signed off." |

Each file is judged alone, and one is enough. An unedited slide's finding shows just its first detail, but
stands for them all, so read the whole slide before you mark it.

`--show-signed` prints the signed-off findings too, each with `ok` and the first reason among the marks
that sign it off. On the same draft, with the same slides skipped, that report can replace all the files that
went into it. Save it under a new name, since `>` empties a file before it's read. A signed file is refused
if it's blank or isn't text, or if a line begins with the word "ok" but doesn't start a whole finding.

## Skipping the bank's own slides
`--skip TEXT`, which can be repeated, skips each slide of the new presentation whose title begins with TEXT:

    --skip "Why Hale" --skip "Your deal team"

Case makes no difference, a run of spaces or line breaks counts as one space, and those at either end are
ignored. A slide's title is the first line of its text, never of its notes or footer. In a .pptx, it's the
whole title placeholder instead, if that has text. A TEXT that begins no title does nothing, and a blank
one is refused.

A skipped slide's findings are left out, even under `--show-signed`. They don't count as leftovers, as signed
off or as copies. **An old name is the exception, and is reported on a skipped slide too.** So is anything
there that wasn't read. The old presentation is still used whole, and the last line still counts every slide.
The report lists the skipped slides, whether or not they had findings:

    Skipped: slide 2, slide 3.

## Limits
Figures and descriptions are judged by rules of thumb for English. They can miss a leftover or report a
coincidence, so someone still needs to read the presentation.

**Some things aren't read.**
- Pictures, including logos, aren't searched. Nor are embedded objects such as .xls and .xlsb files, or slides
  that are in the file but not in the presentation. They get a "Not read" line, but the report can still say
  "no leftovers" and exit with 0.
- A theme's colors, customXml, an embedded workbook's saved folder and a chart whose link is lost are neither
  searched nor listed as unread.
- Nor are add-ins' data other than tags, macros, the file's thumbnail, a slide's own name, a comment author's
  email address, a part other than a slide that's left in the file, an embedded file's shape names and tags, or
  a workbook's named ranges, pivot caches, cell formats and formulas (apart from links).

**An old name can be missed, or found where it isn't meant.**
- An old name is missed in a custom property's name, and in "1.800.Flowers" for 1-800-Flowers.
- "Northwind, Falcon" on one line of a names file is one name.
- A new name can hide an old one. "Northstar" on the new list hides "North Star". "Delta Dental" hides "Delta"
  if that ends one line and "Dental" begins the next.
- A short or common name is also found in other words, such as CF in "CFOs", BP in "25bp", Shell in "she'll" and
  Microsoft in a file's properties. Such a finding can't be signed off or skipped.

**A figure or a description can be missed or misread.**
- In a row with tabs, the next cell ("B+") or a label ("Base case") can hide a figure.
- ".5%" is read as 5%, and "12,5%" as 125%. "12.5 per cent" doesn't match "12.5%", and nor does 12.5 with a narrow
  space before its "%". "412 500" doesn't match "412,500".
- The 45 of "45-day terms" isn't a figure. Nor is the year in "Founded in Duluth in 1987", which is too far
  from "Founded", or a year that has a text box of its own.
- One or two digits in parentheses may be a negative figure or a footnote marker. "A loss of (45) million" is
  missed, and so is "(45)" in a row that has only spaces between its cells. A marker is taken for a figure in
  "in USD (1)", and if it has a cell to itself other than its row's first.
- A key figure of one or two digits, such as "14" above "Plants", is missed if the caption was reworded or comes
  first, if it's all that the slide says, or if the slide's numbers happen to count up by one, as an agenda's
  do. "50+" and "~50" are missed too. A typed page or section number is reported if the same words follow it,
  unless the slide looks like an agenda or a divider.
- A list of one word on each line, such as the last client's customers, is only found on an unedited slide. It's
  missed once the slide's text, notes or charts have changed, even just its title.

**Approved wording can cover too little or too much.**
- An approved sentence is reported if the template has it after "About us", or beside "EST." or "1st.".
- A blank that's left as it was isn't approved if it runs across the rows of a one-column table, and one of
  those is like "45 days".
- A template's alt text, or a single word on its own line, approves that wording everywhere. So does the text of
  a workbook that's embedded in the template.
- Approval ignores signs, so "Margin of $12.5" approves "Margin of 12.5%".

**Signing off and skipping can hide more than you meant.**
- A mark on one unedited slide signs off another that has the same first detail.
- A sign-off survives an edit that its finding doesn't show, such as a new title for its slide.
- `--skip` needn't end at a whole word, so "Team" skips "Teamwork". But accents and punctuation count, so
  "Hale's" doesn't match a title that has PowerPoint's curly apostrophe.

## What's proved, and what's tested
Stet's compiler proves some of the program's rules for every input, and tests try the rest on examples.
`stet prove` checks the proofs, and `stet test --scripts` runs the tests.

The proofs are about what's done with text once it has been read. **Reading the files is only tested,** and
so is passing on what the reader found. So is reducing text to letters, words and figures, which is what sees
through case, possessives and line breaks, and decides which figures are equal. A leftover that's missed or
misread there is outside every proof. The known cases are under [Limits](#limits).

Most of the claims are in src/guarantees.stet, on `compare` in src/check.stet, and in src/unedited.stet,
src/skipping.stet and src/signing.stet.

**Finding leftovers.** This table is about what's found before anything is skipped or signed off.

| Proved | Only tested |
|-|-|
| Wherever a name that only the old deal lists appears as whole words, the slide gets a finding for it, or for a longer old name around it. It's never reported inside an unbroken name of the new deal. Two names with the same letters, such as "North Star" and "Northstar", count as one. | Which punctuation breaks a name, and finding a name that includes a raised footnote marker. |
| Each name that's reported is the old deal's own, and stands where it's quoted from. If the finding gives an old slide, that slide has the name too, by itself or within a longer one. | That it gives an old slide whenever one has the name. |
| A number in approved wording is never reported as a stale figure. Nor is a template's bare number that was found with its nearest words. | Getting the wording from the `--standard` files, everything about blanks, finding a bare number with its words, and matching across footnote markers. |
| Each stale figure or description stands on both slides that the finding names, and its two quotes are of those places. | Tidying a quote, completing its parentheses, and adding the words around it. |
| A figure that's also on the slide's ancestor is reported if its sentence is unchanged, or if it has three significant digits. It needs one more digit if it's in a row of figures, and one more if the ancestor has such a row. On an unedited slide, one finding may stand for all its figures. | Choosing the ancestor, telling that a slide is unedited, counting digits, and telling a figure from a label, a name or approved wording. Also the other rules for figures, and that a stale key figure or description is ever found. |
| A slide that's the same as its ancestor, and has two different words of its own, is reported as unedited, with a quote of text that both slides have. | Choosing the ancestor, telling that a slide is the same and which words are the slide's own, and which line is quoted. |
| However either presentation is reordered, each slide gets the same findings, with the same quotes from the old one. | That a slide is read the same after it's moved. |

**Skipping and signing off.** Skipping comes first, so only the findings that it leaves can be signed off.

| Proved | Only tested |
|-|-|
| Skipping changes nothing that's found on a slide that isn't skipped. A skipped slide keeps all its old names, and no other finding. Without `--skip`, no finding is lost. | Which slides are skipped: finding a title, matching it to TEXT, and refusing a blank TEXT. |
| The report has a "Skipped" line if any slide was skipped. It's made from a list of just those slides, in order. | The line's wording, the slide numbers that it prints, and where it comes. |
| A finding is signed off just when a signed file does so by the table under "Signing off findings". So it never is unless a copy was marked, and an old name never is. | Reading a file's findings and marks, and telling which findings are copies. Also the reasons, the line about old names, and that a `--show-signed` report can replace its files. |
| Signing off loses and changes no finding. Each is counted once, as a leftover or as signed off. | Leaving the signed-off findings out of the report. |
| Reordering the new presentation doesn't change what's signed off. | The same for the old presentation. |

**The report and the exit code.** A check is complete unless the new presentation has a damaged or encrypted
embedded file. So a complete check may still have left pictures, objects and unlisted slides unread.

| Proved | Only tested |
|-|-|
| Apart from `--help`, the exit code is 0 only if the named presentations were compared, the check was complete and no leftover remains. It's 1 only if the check was complete and a leftover remains. | The exit code for a wrong command line. |
| Once they're compared, the whole report is printed, unless the output fails. It has a line for each leftover and one for its origin, and with `--show-signed` for each signed-off finding too. | That findings which read the same are each listed, and not just one of them. Also the lines' wording, order and headings, and joining them into the report. |
| The verdict is "no leftovers" only if none remains and the check was complete. | Putting the verdict and the counts in the last line. |
| If a file can't be read, or a part that's read turns out to be missing or damaged, the exit code is 2 and there's no report. A damaged or encrypted embedded file is noted as unread instead. | Noticing the damage, and reading every part that matters. |
| Each kind of thing that's noted as unread in the new presentation gets its "Not read" line. | Noticing pictures, objects and unlisted slides, and the line's wording and places. |

Besides fixed cases, the tests draw random inputs. They hide old names in 58 spots of a .pptx file, plant
figures and descriptions in slides, tables and charts, fill in templates, and damage files. They also compare
the reports of skipped and signed-off drafts with a plain model.

The names in a ZIP file's directory, and the checksums of the parts that are read, are checked on every run.
Nothing proves that the program can't crash. If it does, it exits with 101, and the proofs say nothing of
that run. The tests build their own .pptx files, and none was saved by PowerPoint. Two files of 2,000 dense
slides take about 3 seconds and 450 MB, and signing off 82,000 findings adds about a second.
