# Reviews

## 2027-01-08, at a70f708
I ran the built tool on text files, and on .pptx files that I built by hand. None was saved by Office.
I tried names in odd spellings and spots, figures and templates at the edges of their rules, `--skip` with
odd titles and TEXTs, sign-offs across drafts, a .pptx cut short at every byte after its signature, pipes,
links and a full disk. I found no bug in skipping or signing off. 30,000 drawn pairs of odd text gave no
panic, and each report signed off all its own figures and descriptions. Long charts, 150 slides of tables,
3,000 names and a workbook of 100,000 strings each took under 7 seconds. A template with a workbook of
20,000 strings took 16.

Unless a case says otherwise, the old names are Northwind and Falcon, and the new are Bluepeak and Heron.
A `/` stands for a line break.

### Bugs, worst first
1. **A slide that was copied whole is called clean if each of its lines is one word.**
   - Input: the old file is `Northwind / --- / Key customers / Walmart / Kroger / Costco / Safeway / Publix`.
     The new one is the same, with Bluepeak for Northwind. There's no `--standard`.
   - Right: an "unedited slide" finding on slide 2, and exit code 1. These are the last client's customers,
     and NOTES.md says that a slide nobody edited "gets one finding, unless it holds nothing but standard
     wording". It does get one if the five names are on one line. (README.md's table asks for less than
     NOTES.md: only slides that have a stale figure or description.)
   - Got: "Checked 2 slides: no leftovers.", and exit code 0. The same goes for bullets in a .pptx.
2. **Fixed figures are passed over if they're in a field whose type begins with "datetime".** From memory,
   that's how the think-cell add-in stores its charts' labels. I had no file of its own to confirm it with.
   - Input: a .pptx slide with "Northwind revenue by segment", and a text box whose paragraph is
     `<a:fld id="{1}" type="datetime'$412.5m'"><a:t>$412.5m</a:t></a:fld>`. The new one is the same, with
     Bluepeak for Northwind.
   - Right: the stale figure $412.5m, as for an ordinary run. It's shown on the slide, and it isn't an
     automatic date or a slide number, which are the only fields that NOTES.md leaves out.
   - Got: "no leftovers", and exit code 0.
3. **Old names are missed in parts of an embedded file's text and links.** Rule 1 has them reported wherever
   they appear, and README.md says that "the text and links" of these files are searched. Each input below is
   embedded in a slide that says "Bluepeak". Each should give "old name in embedded file", and gave "no
   leftovers", exit code 0 and no "Not read" line.

   | File | Part | What it holds |
   |-|-|-|
   | .docx | word/document.xml | `<w:t>Northwind</w:t><w:noBreakHyphen/><w:t>owned plants</w:t>`, in two runs. With a plain hyphen it's found |
   | .docx | word/document.xml | "PROJECT FALCON", an alignment tab (`<w:ptab/>`) and "CONFIDENTIAL", in three runs |
   | .docx | word/document.xml | a link as a field: `<w:instrText> HYPERLINK "https://northwind.example/ir" </w:instrText>` |
   | .pptx | ppt/comments/comment1.xml | `<p:cm><p:text>Ask Northwind</p:text></p:cm>`. In the presentation itself it's found |
   | .xlsx, .pptx | xl/ or ppt/charts/chart1.xml | a series whose name was typed in: `<c:tx><c:v>Northwind</c:v></c:tx>` |
   | .xlsx | xl/diagrams/data1.xml | a SmartArt paragraph, "Northwind". In a .docx it's found |
4. **In a row with tabs, the next cell can change an amount.**
   - Input: `Northwind debt / Term loan⇥$412.5⇥B+`, and then `Bluepeak debt / Term loan⇥$412.5⇥BB-`,
     where ⇥ is a tab.
   - Right: the stale figure $412.5, as when the cells have bars between them. It's unchanged, is on the
     ancestor and has four digits. NOTES.md counts a line with a tab as a row.
   - Got: "no leftovers", and exit code 0.
5. **A figure that begins with its decimal point is misread.** NOTES.md says that figures are equal if their
   numbers and units are. The old slide is `Northwind / Churn of .5%`.
   - `Bluepeak / Churn of 0.5%` should give a stale figure, and gave "no leftovers".
   - `Bluepeak / Churn of 5%` should give none, and gave "stale figure in text: 5%".

### For the owner to decide
I saw each of these happen. Most follow a rule or a gap that README.md or NOTES.md gives.
- **Should a mark on one unedited slide sign off a different one?** Two old slides, Credentials and
  Financials, both have "Source: Hale proprietary dairy database" as their first detail. Draft 1 keeps
  Credentials, which is signed off. Draft 2 has Financials in its place, with the old "Revenue of $412.5m".
  It gets "no leftovers, 1 signed off".
- **Should a list of single words count as a description on an edited slide too?** The customers of bug 1
  are also missed under a title that was changed from Northwind to Bluepeak.
- **Should more hidden spots be searched, or get a "Not read" line?** "no leftovers" came with an old name in
  a theme's color scheme or custom color, or in an embedded workbook's pivot cache, number formats or the
  folder where it was last saved (`absPath`, as in `S:\Deals\Falcon\`). README.md doesn't list these as unread.
- **Should a slide that's left in the file change the exit code?** One that names Northwind gets its "Not
  read" line, but then "no leftovers" and exit code 0.
- **Should a slide be refused if its chart can't be reached?** With the slide's .rels part missing, a chart
  that names Northwind isn't read, and nothing says so.
- **Should there be a way to dismiss a false old name?** It can't be signed off or skipped. "CF" is reported
  in "CFOs", "IP" in "IPOs", "BP" in "25bp", "Shell" in "she'll", and "Microsoft" in the document property
  "Microsoft Office PowerPoint".
- **Should a new name hide an old one this easily?** With the old name Delta and the new name Delta Dental,
  the two lines `Prepared for Delta / Dental plans are growing` in a text file get no finding. And the old
  name "North Star" isn't reported as a name if the new deal lists "Northstar".
- **Should approval heed a figure's sign?** The approved "Margin of $12.5" hides a stale "Margin of 12.5%".
- **Should `--skip` end at a whole word?** `--skip team` hides a stale $412.5m on "Teamwork at Bluepeak",
  though the slide is listed as skipped. And `--skip "Hale's team"` doesn't match a title with a curly
  apostrophe, which is what PowerPoint types.
- **Should `--skip` hide an old name?** It doesn't. This is still the open question at the top of NOTES.md.
