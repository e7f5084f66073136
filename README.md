# Leftovers From the Last Pitch

Searches a recycled client presentation for names, figures and descriptions that still belong to the
deal that it was copied from. It can only read the files that you name, and can't use the network.

    stet build
    cd example
    ../tmp/main falcon.txt heron.txt --old-names falcon-names.txt --new-names heron-names.txt --standard standard.txt

```
slide 2 (copied from old slide 3)
  old name in footer: Falcon
    here: Project Falcon | Strictly private and confidential
    from: old slide 3, footer
  stale figure in text: 17.3% | 18.4%
    here: EBITDA margin | 22.6% | 17.3% | 18.4%
    from: old slide 3, text: EBITDA margin | 16.1% | 17.3% | 18.4%

slide 3 (copied from old slide 2)
  old name in notes: North- wind
    here: Expect questions on churn from North- wind's CFO.
    from: old slide 2, notes: Northwind's CFO will ask about dairy prices.
  stale description in text: headquartered in Duluth, Minnesota
    here: …is a fast-growing vendor of payroll tools, headquartered in Duluth, Minnesota
    from: old slide 2, text: …is a family-owned maker of frozen desserts, headquartered in Duluth, Minnesota

Checked 4 slides: 4 leftovers.
```

The old presentation comes first. The exit code is 0 if there are no leftovers, 1 if there are, and 2
if the check couldn't be made.

## What it reads
- **A .pptx file.** Slides (hidden ones too), tables, diagrams, charts, notes, footers and the fixed
  text of masters and layouts are searched for everything. Comments, alt text, shape names, links,
  equations, automatic dates, document properties and the text of embedded .xlsx and .docx files are searched for names.
  **Pictures, logos and other embedded objects aren't read.** A .ppt, PDF or encrypted file is refused.
- **Or a text file,** like those in example/. A line of `---` or a form feed separates slides. A line
  that begins with `Notes:` or `Footer:` starts that part of the slide.
- **Each deal's names,** one on each line. List every form that's used, such as both "Northwind Foods"
  and "Northwind". Put shared names, such as the bank's, on both lists or on neither. A line that
  begins with `# ` is a comment.
- **Approved standard wording,** if you have any, as text or .pptx, such as the bank's template.
  `--standard` can be repeated. Each sentence is approved by itself, and `[square brackets]` are blanks.

## What it reports
| Finding | What it is |
|-|-|
| old name | A name on only the old deal's list, whatever its case, accents, punctuation or line breaks |
| stale figure | A figure that's unchanged from the old presentation, and unlikely to be a coincidence |
| stale description | Unchanged wording that's neither approved nor the stock language of any pitch |
| unedited slide | A slide that was copied whole, and has a stale figure or description. The first is quoted |

Figures and descriptions are judged by rules of thumb for English, which NOTES.md gives. They can miss
a leftover or report a coincidence, so the presentation still needs to be read.

## What's proved, and what's tested
Proved, for text that has been reduced to letters and terms, and for calls that return:
- Each appearance of a name that only the old deal lists is found, by itself or within a longer old
  name, unless it lies inside an appearance of one of the new deal's names. No other name is found.
- A number that lies inside an approved phrase isn't classed as a figure, and only what's classed as
  a figure is picked as a stale one.
- The terms of each stale figure or description also stand at the origin that's picked for it.

Proved of the whole comparison: however either presentation is reordered, each slide gets the same
findings, with the same quotes from the old one.

Only tested: reading the files; reducing text to letters and terms, which is what sees through case,
possessives and line breaks; choosing ancestors; judging which details are stale; turning what's found
into a report with quotes and slide numbers; and the exit codes. The tests build their own .pptx files,
and none was saved by PowerPoint. Two files of 2,000 dense slides take about 3 seconds and 450 MB.
