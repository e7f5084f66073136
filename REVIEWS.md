# Reviews

## 2027-01-08, at a70f708
I ran the built tool on text files, and on .pptx files that I built by hand. None was saved by Office.
I tried names in odd spellings and spots, figures and templates at the edges of their rules, `--skip` with
odd titles and TEXTs, sign-offs across drafts, a .pptx cut short at every byte after its signature, pipes,
links and a full disk. I found no bug in skipping or signing off. 30,000 drawn pairs of odd text gave no
panic, and each report signed off all its own figures and descriptions. Long charts, 150 slides of tables,
3,000 names and a workbook of 100,000 strings each took under 7 seconds. A template with a workbook of
20,000 strings took 16.

Unless a case says otherwise, the old names are Northwind and Falcon, and the new are Bluepeak and Heron.
A `/` stands for a line break.

### Bugs, worst first
1. **A slide that was copied whole is called clean if each of its lines is one word.**
   - Input: the old file is `Northwind / --- / Key customers / Walmart / Kroger / Costco / Safeway / Publix`.
     The new one is the same, with Bluepeak for Northwind. There's no `--standard`.
   - Right: an "unedited slide" finding on slide 2, and exit code 1. These are the last client's customers,
     and NOTES.md says that a slide nobody edited "gets one finding, unless it holds nothing but standard
     wording". It does get one if the five names are on one line. (README.md's table asks for less than
     NOTES.md: only slides that have a stale figure or description.)
   - Got: "Checked 2 slides: no leftovers.", and exit code 0. The same goes for bullets in a .pptx.
2. **Fixed figures are passed over if they're in a field whose type begins with "datetime".** From memory,
   that's how the think-cell add-in stores its charts' labels. I had no file of its own to confirm it with.
   - Input: a .pptx slide with "Northwind revenue by segment", and a text box whose paragraph is
     `<a:fld id="{1}" type="datetime'$412.5m'"><a:t>$412.5m</a:t></a:fld>`. The new one is the same, with
     Bluepeak for Northwind.
   - Right: the stale figure $412.5m, as for an ordinary run. It's shown on the slide, and it isn't an
     automatic date or a slide number, which are the only fields that NOTES.md leaves out.
   - Got: "no leftovers", and exit code 0.
3. **Old names are missed in parts of an embedded file's text and links.** Rule 1 has them reported wherever
   they appear, and README.md says that "the text and links" of these files are searched. Each input below is
   embedded in a slide that says "Bluepeak". Each should give "old name in embedded file", and gave "no
   leftovers", exit code 0 and no "Not read" line.

   | File | Part | What it holds |
   |-|-|-|
   | .docx | word/document.xml | `<w:t>Northwind</w:t><w:noBreakHyphen/><w:t>owned plants</w:t>`, in two runs. With a plain hyphen it's found |
   | .docx | word/document.xml | "PROJECT FALCON", an alignment tab (`<w:ptab/>`) and "CONFIDENTIAL", in three runs |
   | .docx | word/document.xml | a link as a field: `<w:instrText> HYPERLINK "https://northwind.example/ir" </w:instrText>` |
   | .pptx | ppt/comments/comment1.xml | `<p:cm><p:text>Ask Northwind</p:text></p:cm>`. In the presentation itself it's found |
   | .xlsx, .pptx | xl/ or ppt/charts/chart1.xml | a series whose name was typed in: `<c:tx><c:v>Northwind</c:v></c:tx>` |
   | .xlsx | xl/diagrams/data1.xml | a SmartArt paragraph, "Northwind". In a .docx it's found |
4. **In a row with tabs, the next cell can change an amount.**
   - Input: `Northwind debt / Term loan⇥$412.5⇥B+`, and then `Bluepeak debt / Term loan⇥$412.5⇥BB-`,
     where ⇥ is a tab.
   - Right: the stale figure $412.5, as when the cells have bars between them. It's unchanged, is on the
     ancestor and has four digits. NOTES.md counts a line with a tab as a row.
   - Got: "no leftovers", and exit code 0.
5. **A figure that begins with its decimal point is misread.** NOTES.md says that figures are equal if their
   numbers and units are. The old slide is `Northwind / Churn of .5%`.
   - `Bluepeak / Churn of 0.5%` should give a stale figure, and gave "no leftovers".
   - `Bluepeak / Churn of 5%` should give none, and gave "stale figure in text: 5%".

### For the owner to decide
I saw each of these happen. Most follow a rule or a gap that README.md or NOTES.md gives.
- **Should a mark on one unedited slide sign off a different one?** Two old slides, Credentials and
  Financials, both have "Source: Hale proprietary dairy database" as their first detail. Draft 1 keeps
  Credentials, which is signed off. Draft 2 has Financials in its place, with the old "Revenue of $412.5m".
  It gets "no leftovers, 1 signed off".
- **Should a list of single words count as a description on an edited slide too?** The customers of bug 1
  are also missed under a title that was changed from Northwind to Bluepeak.
- **Should more hidden spots be searched, or get a "Not read" line?** "no leftovers" came with an old name in
  a theme's color scheme or custom color, or in an embedded workbook's pivot cache, number formats or the
  folder where it was last saved (`absPath`, as in `S:\Deals\Falcon\`). README.md doesn't list these as unread.
- **Should a slide that's left in the file change the exit code?** One that names Northwind gets its "Not
  read" line, but then "no leftovers" and exit code 0.
- **Should a slide be refused if its chart can't be reached?** With the slide's .rels part missing, a chart
  that names Northwind isn't read, and nothing says so.
- **Should there be a way to dismiss a false old name?** It can't be signed off or skipped. "CF" is reported
  in "CFOs", "IP" in "IPOs", "BP" in "25bp", "Shell" in "she'll", and "Microsoft" in the document property
  "Microsoft Office PowerPoint".
- **Should a new name hide an old one this easily?** With the old name Delta and the new name Delta Dental,
  the two lines `Prepared for Delta / Dental plans are growing` in a text file get no finding. And the old
  name "North Star" isn't reported as a name if the new deal lists "Northstar".
- **Should approval heed a figure's sign?** The approved "Margin of $12.5" hides a stale "Margin of 12.5%".
- **Should `--skip` end at a whole word?** `--skip team` hides a stale $412.5m on "Teamwork at Bluepeak",
  though the slide is listed as skipped. And `--skip "Hale's team"` doesn't match a title with a curly
  apostrophe, which is what PowerPoint types.
- **Should `--skip` hide an old name?** It doesn't. This is still the open question at the top of NOTES.md.

## 2027-01-08, at 2604883
The code is the same as above, so those bugs are still open. I looked at bankers' ways of writing numbers,
footnotes, where approved wording is cut, and document properties, again with no file saved by Office.
I found no bug in other forms of ZIP file (streamed, ZIP64, padded, with UTF-16 parts), odd chart values,
or giving one file in two roles. In 3,000 drawn pairs of .pptx files with sign-offs, half with `--skip`,
shuffling both changed only locations, and each `--show-signed` report could replace its file. Templates with
long charts or 40 slides of dummy tables, and 50,000 old names in an embedded file, each took under 5 seconds.

The names and `/` are as above. Where a case gives one text, both slides have it, under the titles
"Northwind overview" and "Bluepeak overview".

### Bugs, worst first
1. **A negative figure of one or two digits is missed if it's in parentheses,** as accounts write them.
   - Input: `Capex | (45) | (52) | (61)`, as text or as a .pptx table. Or `Net loss of $(45) million`, or
     `Growth of (12)%`.
   - Right: a stale figure, since it's on the ancestor in the same sentence. None of these numbers a footnote.
     `-45 | -52 | -61`, `($45) million` and `(12%)` are all reported.
   - Got: "no leftovers", and exit code 0. So does the slide `Cash flow / Capex | (45) | (52) | (61)` if it's
     copied whole.
   - A longer figure loses its unit. `Net loss of $(412.5) million` is missed if it's retyped as
     `($412.5 million)`, and is reported as stale if it's changed to `$(412.5) billion`.
2. **A raised footnote marker that begins its paragraph is read as a number,** and that's where a footnote has
   it. NOTES.md says that in a .pptx a raised marker isn't a figure, and needn't match in approved wording.
   Here ¹ and ² stand for a run of "1" or "2" with `baseline="30000"`.

   | Input | Right | Got |
   |-|-|-|
   | `¹ Source: Company filings`, even if "Source: Company filings" is approved | no leftovers | "stale figure in text: 1" |
   | `² Taxed at 25.5%`, and a .pptx template with `¹ Taxed at 25.5%` | no leftovers, by rule 3 | the stale figures 2 and 25.5% |
   | `Taxed at 25.5%`, and the same template | no leftovers, by rule 3 | the stale figure 25.5% |
   | `¹412.5m diluted shares` in the old slide, and `²412.5m diluted shares` in the new | the stale figure 412.5m | "no leftovers" |
   | `²412.5m diluted shares` | the stale figure 412.5m | the stale figure 2412.5m, which is on neither slide |
3. **Some approved sentences are reported as stale if a slide uses them without their neighbor.** SPEC.md says
   that approved wording never counts as a stale figure, README.md that "each sentence is approved by itself",
   and NOTES.md that it's cut "wherever a sentence may end". Each of these should give "no leftovers", and gave
   a stale figure, a stale description and exit code 1.

   | The `--standard` file | The slides | It's approved with |
   |-|-|-|
   | `About us / 312 mandates completed`, as text or with a line break in a .pptx | `312 mandates completed` | "About Hale" |
   | `Bids are due by 5pm EST. Minimum fee of $2.5m.`, as text or .pptx | `Minimum fee of $2.5m.` | "CET" |
   | `A fee of $2.5m is due on January 1st. Expenses are extra.` | `A fee of $2.5m is due on January 1st.` | "2nd" in both |
4. **An old name is missed in the name of a custom document property.** README.md says that document properties
   are searched for names, and PowerPoint's list of them shows both name and value.
   - Input: a slide that says "Bluepeak", and a docProps/custom.xml with
     `<property pid="2" name="Northwind engagement no"><vt:lpwstr>4411</vt:lpwstr></property>`.
   - Right: "old name in metadata", as when Northwind is the value.
   - Got: "no leftovers", and exit code 0.
5. **In a row with tabs, a label can hide the next cell.**
   - Input: `Base case⇥45`.
   - Right: the stale figure 45, as for `Base case | 45` or `Base plan⇥45`. It's a cell, and doesn't number a case.
   - Got: "no leftovers", and exit code 0.
6. **A dot between a name's digits hides it.**
   - Input: the old name is 1-800-Flowers, and the new slide says `Bluepeak and 1.800.Flowers`.
   - Right: an old name, which README.md says is found whatever its punctuation. `1 800 Flowers` is.
   - Got: "no leftovers", and exit code 0.

### For the owner to decide
Each of these gave "no leftovers" and exit code 0, unless it says otherwise.
- **Should "50+" or "~50" be a key figure?** Above "Countries", both are missed, while "50" and "500+" are found.
- **Should a year count if it's further from "founded"?** 1987 is missed when `Founded in Duluth in 1987` becomes
  `Founded in Austin in 1987`, and in a text box of its own after "Founded".
- **Should "45-day" be a figure?** It's missed when `Customers have 45-day terms` becomes `Customers get 45-day
  terms`, and found without the hyphen. NOTES.md doesn't list it among the numbers that aren't figures.
- **Should one approved word be approved everywhere?** With `Our offices / Duluth / Minnesota` as standard
  wording, the stale "Headquartered in Duluth, Minnesota" is no longer reported.
- **Should what a template doesn't show approve anything?** "Revenue of $412.5m" in its alt text or its embedded
  workbook hides that stale figure. That matters if the template was itself made from a pitch.
- **Should more metadata be searched?** Northwind is missed in a SharePoint library's properties
  (customXml/item1.xml), in a slide's own name (`<p:cSld name=…>`), and in a comment author's email address.
- **Should other ways of writing numbers be understood?** "12.5%" doesn't match an old "12.5 per cent", or one
  with a narrow space before the "%". "412,500" doesn't match "412 500". And "125%" is reported as a stale "12,5%".
