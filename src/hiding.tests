// Builds presentations that have some text in one chosen spot.
import ./samples { Part, Run, links, paragraph, presentation, rich_text }

// The columns are what the report should call the spot.
pub table Spot    | place: Str                       | area: Str {
  text_box        | "slide 2"                        | "text"
  table_cell      | "slide 2"                        | "text"
  equation        | "slide 2"                        | "equation"
  diagram         | "slide 2"                        | "text"
  footer          | "slide 2"                        | "footer"
  notes           | "slide 2"                        | "notes"
  chart_title     | "slide 2"                        | "chart"
  series_name     | "slide 2"                        | "chart"
  category        | "slide 2"                        | "chart"
  trend_line      | "slide 2"                        | "chart"
  label_format    | "slide 2"                        | "number format"
  value_format    | "slide 2"                        | "number format"
  series_formula  | "slide 2"                        | "link"
  link_target     | "slide 2"                        | "link"
  tooltip         | "slide 2"                        | "link"
  hover_tooltip   | "slide 2"                        | "link"
  comment         | "slide 2"                        | "comment"
  modern_comment  | "slide 2"                        | "comment"
  alt_text        | "slide 2"                        | "alt text"
  shape_name      | "slide 2"                        | "shape name"
  date_field      | "slide 2"                        | "automatic field"
  number_field    | "slide 2"                        | "automatic field"
  shared_string   | "slide 2"                        | "embedded file"
  inline_string   | "slide 2"                        | "embedded file"
  formula_result  | "slide 2"                        | "embedded file"
  sheet_name      | "slide 2"                        | "embedded file"
  sheet_header    | "slide 2"                        | "embedded file"
  sheet_box       | "slide 2"                        | "embedded file"
  sheet_chart     | "slide 2"                        | "embedded file"
  sheet_thread    | "slide 2"                        | "embedded file"
  sheet_link      | "slide 2"                        | "embedded file"
  sheet_tooltip   | "slide 2"                        | "embedded file"
  link_formula    | "slide 2"                        | "embedded file"
  chart_header    | "slide 2"                        | "embedded file"
  linked_cell     | "slide 2"                        | "embedded file"
  workbook_link   | "slide 2"                        | "embedded file"
  workbook_title  | "slide 2"                        | "embedded file"
  linked_as_ole   | "slide 2"                        | "embedded file"
  document        | "slide 2"                        | "embedded file"
  document_box    | "slide 2"                        | "embedded file"
  document_footer | "slide 2"                        | "embedded file"
  building_block  | "slide 2"                        | "embedded file"
  watermark       | "slide 2"                        | "embedded file"
  document_alt    | "slide 2"                        | "embedded file"
  document_link   | "slide 2"                        | "embedded file"
  field_code      | "slide 2"                        | "embedded file"
  simple_field    | "slide 2"                        | "embedded file"
  deleted_text    | "slide 2"                        | "embedded file"
  inner_workbook  | "slide 2"                        | "embedded file"
  inner_slide     | "slide 2"                        | "embedded file"
  tag_value       | "slide 2"                        | "metadata"
  tag_name        | "slide 2"                        | "metadata"
  file_tag        | "presentation (main.xml)"        | "metadata"
  master          | "master (master.xml)"            | "fixed text"
  layout          | "layout (layout.xml)"            | "placeholder"
  section_name    | "presentation (main.xml)"        | "metadata"
  title_property  | "document properties (core.xml)" | "metadata"
  strict_property | "document properties (app.xml)"  | "metadata"
}

fn field(kind: Str, text: Str) -> Text {
  "<a:p><a:fld type='{kind}'><a:t>{text}</a:t></a:fld></a:p>"
}

fn on_slide(xml: Str, parts: [Part] = []) -> List<u8> {
  presentation([paragraph("Agenda"), paragraph("Overview") + xml], parts)
}

table usual_name(kind: Str) -> Str {
  "chart"       => "ppt/charts/chart1.xml"
  "diagramData" => "ppt/diagrams/data1.xml"
  else          => "ppt/part.xml"
}

fn attached(kind: Str, contents: [u8]) -> List<u8> { attached_as(kind, contents, usual_name(kind)) }

pub fn attached_as(kind: Str, contents: [u8], name: Str) -> List<u8> {
  link = links("ppt/slides/_rels/1.xml.rels", [(kind, "/{name}")])
  on_slide("", [link, Part(name, contents)])
}

fn in_series(xml: Str) -> List<u8> { attached("chart", "<c:chart><c:ser>{xml}</c:ser></c:chart>") }

pub fn embedded(name: Str, contents: [u8]) -> List<u8> {
  attached_as("package", samples.archive([Part(name, contents)]), "data.bin")
}

fn workbook(text: Str) -> List<u8> {
  samples.archive([Part("xl/sharedStrings.xml", "<sst><si><t>{text}</t></si></sst>")])
}

fn in_sheet(kind: Str, xml: Str) -> List<u8> {
  embedded("xl/worksheets/sheet1.xml", "<row><c><v>1</v></c><c t='{kind}'>{xml}</c></row>")
}

// A guide to pronunciation follows the text.
fn cell_string(text: Str) -> Text {
  "<r><t>{text.replace("&#10;", "_x000D_\n")}</t></r><rPh><t>reading</t></rPh>"
}

// Only tabs set the runs off from the words around them.
fn word_paragraph(runs: [Run]) -> Text {
  elements = runs.map(run => match run {
    :plain(_) => "<w:t>{samples.unformatted([copy run])}</w:t>"
    :line_break => "<w:br/>"
    else => "<w:rPr><w:vertAlign/></w:rPr><w:t>{samples.unformatted([copy run])}</w:t>"
  })

  inner = elements.map(element => "<w:r>{element}</w:r>").join("")
  "<w:p><w:r><w:t>LEFT</w:t><w:tab/></w:r>{inner}<w:r><w:tab/><w:t>right</w:t></w:r></w:p>"
}

// Word cuts a field's code into runs, as it does any text.
fn link_field(runs: [Run]) -> Text {
  pieces = runs.map(run => samples.unformatted([copy run]).replace(" ", "%20"))
  code = ([copy " HYPERLINK \"file:"] + pieces + [copy "\" "]).map(
    piece => "<w:r><w:instrText>{piece}</w:instrText></w:r>"
  )
  edge = "<w:r><w:fldChar/></w:r>"
  "<w:p>{edge}{code.join("")}{edge}<w:r><w:t>here</w:t></w:r>{edge}</w:p>"
}

fn in_templates(master: Str, layout: Str) -> List<u8> {
  on_slide("", [
    links("ppt/_rels/main.xml.rels", [
      ("slide", "slides/2.xml"),
      ("slide", "slides/1.xml"),
      ("slideMaster", "master.xml"),
    ]),
    Part("ppt/master.xml", "<p:sldMaster>{master}</p:sldMaster>"),
    links("ppt/_rels/master.xml.rels", [("slideLayout", "layout.xml")]),
    Part("ppt/layout.xml", "<p:sldLayout>{layout}</p:sldLayout>"),
  ])
}

// A spot that can't be formatted gets just the runs' text.
pub fn Spot.holding(self, runs: [Run]) -> List<u8> {
  rich = rich_text(runs)
  text = samples.unformatted(runs)
  match self {
    :text_box => on_slide("<p:grpSp><p:sp><p:txBody>{rich}</p:txBody></p:sp></p:grpSp>")
    :table_cell =>
      on_slide("<a:tr><a:tc/><a:tc><a:txBody><a:bodyPr/>{rich}</a:txBody></a:tc></a:tr>")
    :equation =>
      on_slide("<a:p><a14:m><m:oMath><m:r><m:t>{text}</m:t></m:r></m:oMath></a14:m></a:p>")
    :diagram => attached("diagramData", "<dgm:pt><dgm:t>{rich}</dgm:t></dgm:pt>")
    :footer => on_slide(samples.shape("ftr", rich))
    :notes => attached("notesSlide", samples.shape("body", rich))
    :chart_title => attached("chart", "<c:title><c:tx><c:rich>{rich}</c:rich></c:tx></c:title>")
    :series_name => in_series("<c:tx><c:v>{text}</c:v></c:tx>")
    :category => in_series("<c:cat><c:strCache><c:pt><c:v>{text}</c:v></c:pt></c:strCache></c:cat>")
    :trend_line => in_series("<c:trendline><c:name>{text}</c:name></c:trendline>")
    :label_format => in_series("<c:dLbls><c:numFmt formatCode='0.0\"{text}\"'/></c:dLbls>")
    :value_format => in_series("<c:val><c:formatCode>\"{text}\"#,##0</c:formatCode></c:val>")
    :series_formula => in_series("<c:val><c:numRef><c:f>[{text}.xlsx]A!B2</c:f></c:numRef></c:val>")
    :link_target =>
      on_slide("", [links("ppt/slides/_rels/1.xml.rels", [("hyperlink", "file:{text}")])])
    :tooltip => on_slide("<a:p><a:r><a:rPr><a:hlinkClick tooltip='{text}'/></a:rPr></a:r></a:p>")
    :hover_tooltip => on_slide("<p:cNvPr><a:hlinkHover tooltip='{text}'/></p:cNvPr>")
    :comment => attached("comments", "<p:cm><p:text>{text}</p:text></p:cm>")
    :modern_comment => attached("comments", "<p188:cm><p188:txBody>{rich}</p188:txBody></p188:cm>")
    :alt_text => on_slide("<p:cNvPr name='Picture 3' descr='{text}'/>")
    :shape_name => on_slide("<p:cNvPr name='{text}'/>")
    :date_field => on_slide(field("datetime1", text))
    :number_field => on_slide(field("slidenum", text))
    :shared_string => embedded("xl/sharedStrings.xml", "<sst><si>{cell_string(text)}</si></sst>")
    :inline_string => in_sheet("inlineStr", "<is>{cell_string(text)}</is>")
    :formula_result => in_sheet("str", "<f>A1</f><v>{text}</v>")
    :sheet_name => embedded("xl/workbook.xml", "<sheets><sheet name='{text}'/></sheets>")
    :sheet_header => {
      header = "&amp;LLEFT&amp;C{text.replace("&amp;", "&amp;&amp;")}&amp;Rright"
      embedded(
        "xl/worksheets/sheet1.xml",
        "<headerFooter><oddFooter>{header}</oddFooter></headerFooter>",
      )
    }
    :sheet_box => embedded("xl/drawings/drawing1.xml", "<xdr:txBody>{rich}</xdr:txBody>")
    :sheet_chart => embedded("xl/charts/chart1.xml", "<c:title><c:rich>{rich}</c:rich></c:title>")
    :sheet_thread => embedded("xl/threadedComments/threadedComment1.xml", "<text>{text}</text>")
    :sheet_link => embedded("xl/worksheets/sheet1.xml", "<hyperlink location='{text}!A1'/>")
    :sheet_tooltip => embedded("xl/worksheets/sheet1.xml", "<hyperlink tooltip='{text}'/>")
    :link_formula => in_sheet("str", "<f>HYPERLINK(\"file:{text}\", B2)</f><v>here</v>")
    :chart_header => embedded(
      "xl/chartsheets/sheet1.xml",
      "<oddHeader>{text.replace("&amp;", "&amp;&amp;")}</oddHeader>",
    )
    :linked_cell =>
      embedded("xl/externalLinks/externalLink1.xml", "<cell t='str'><v>{text}</v></cell>")
    :workbook_link => {
      link = links("xl/externalLinks/_rels/externalLink1.xml.rels", [("path", "file:{text}")])
      attached_as("package", samples.archive([link]), "data.bin")
    }
    :workbook_title => embedded(
      "docProps/core.xml",
      "<cp:coreProperties><dc:title>{text}</dc:title></cp:coreProperties>",
    )
    :linked_as_ole => attached_as("oleObject", workbook(text), "data.xlsx")
    :document => embedded("word/document.xml", word_paragraph(runs))
    :document_box => {
      boxed = "<w:p><w:t>{text}</w:t></w:p>"
      choices = "<mc:Choice>{boxed}</mc:Choice><mc:Fallback>{boxed}</mc:Fallback>"
      embedded("word/document.xml", "<w:p><w:t>LEFT</w:t>{choices}<w:t>right</w:t></w:p>")
    }
    :document_footer => embedded("word/footer1.xml", word_paragraph(runs))
    :building_block => embedded("word/glossary/document.xml", word_paragraph(runs))
    :watermark => embedded("word/header1.xml", "<w:pict><v:textpath string='{text}'/></w:pict>")
    :document_alt => embedded("word/document.xml", "<wp:docPr name='Picture 1' descr='{text}'/>")
    :document_link => embedded("word/document.xml", "<w:hyperlink w:tooltip='{text}'/>")
    :field_code => embedded("word/document.xml", link_field(runs))
    :simple_field => embedded("word/document.xml", "<w:fldSimple w:instr='HYPERLINK \"{text}\"'/>")
    :deleted_text => embedded("word/document.xml", "<w:del><w:delText>{text}</w:delText></w:del>")
    :inner_workbook => embedded("word/embeddings/Model.xlsx", workbook(text))
    :inner_slide => attached_as("package", presentation([rich]), "old.pptx")
    :tag_value => attached("tags", "<p:tagLst><p:tag name='MODEL' val='{text}'/></p:tagLst>")
    :tag_name => attached("tags", "<p:tagLst><p:tag name='{text}' val='1'/></p:tagLst>")
    :file_tag => on_slide("", [
      links("ppt/_rels/main.xml.rels", [
        ("slide", "slides/2.xml"),
        ("slide", "slides/1.xml"),
        ("tags", "tags.xml"),
      ]),
      Part("ppt/tags.xml", "<p:tagLst><p:tag name='MODEL' val='{text}'/></p:tagLst>"),
    ])
    :master => in_templates(rich, "")
    :layout => in_templates("", samples.shape("title", rich))
    :section_name => {
      slides = "<p:sldIdLst><p:sldId r:id='r0'/><p:sldId r:id='r1'/></p:sldIdLst>"
      xml = "<p:presentation>{slides}<p14:section name='{text}'/></p:presentation>"
      on_slide("", [Part("ppt/main.xml", xml)])
    }
    :title_property => on_slide("", [
      links("_rels/.rels", [("officeDocument", "ppt/main.xml"), ("core-properties", "core.xml")]),
      Part("core.xml", "<cp:core><dc:title>{text}</dc:title></cp:core>"),
    ])
    :strict_property => on_slide("", [
      links("_rels/.rels", [("officeDocument", "ppt/main.xml"), ("extendedProperties", "app.xml")]),
      Part("app.xml", "<Properties><Company>{text}</Company></Properties>"),
    ])
  }
}
