// Parses as much of XML as Office documents use. They have no DTDs, so one is refused.
import html
import scan

pub data Malformed {}

// `name` has no namespace prefix, but attributes keep theirs. `text` is what's directly inside.
pub data Element {
  name: Text,
  attributes: List<(Text, Text)> = [],
  children: List<Element> = [],
  text: Text = "",
}

pub fn Element.attribute(self, name: Str) -> Str? {
  (try @attributes.first_where(attribute => attribute.0 == name)).1
}

pub fn Element.child(self, name: Str) -> read Element? {
  @children.first_where(child => child.name == name)
}

// The text of each innermost element.
pub fn Element.leaf_texts(self) -> List<Text> {
  if @children.is_empty() { [@text] } else { @children.flat_map(child => child.leaf_texts()) }
}

// Finds elements at any depth, without looking inside those that it finds.
pub fn Element.descendants(self, name: Str) -> List<Element> {
  if @name == name { [self] } else { @children.flat_map(child => child.descendants(name)) }
}

const blank = ascii_set(" \t\r\n")
const name_ends = ascii_set(" \t\r\n/>=<")

// Office writes a control character as "_x000D_", and an underscore that could be taken for the
// start of one as "_x005F_".
fn unescape(written: Str) -> Text {
  escaped = html.unescape(written)
  if not escaped.contains("_x00") { return escaped }

  var text = "", rest = escaped[..]
  while rest.cut_text("_x00") is (before, some(after)) {
    text.add(before)
    if after.get(2) == '_' and after.bytes[..2].parse_digits(16) is some(code) {
      text.push_char(Char(u8(code)))
      rest = after[3..]
    } else {
      text.add("_x00")
      rest = after
    }
  }

  text + rest
}

fn skip_past(edit input: scan.Scanner, end: Str) -> Text {
  skipped = input.eat_until_text(end)
  if not input.eat(end) { fail Malformed {} }
  skipped
}

// Skips a comment or a processing instruction, if one is next.
fn skip_remark(edit input: scan.Scanner) -> Bool {
  end = if input.eat("<!--") { "-->" } else if input.eat("<?") { "?>" } else { return false }
  _ = skip_past(edit input, end)
  true
}

fn parse_attribute(edit input: scan.Scanner) -> (Text, Text) {
  name = input.eat_until_one_of(name_ends)
  if not input.eat_token("=") { fail Malformed {} }
  quote = if input.eat_token("\"") {
    "\""
  } else if input.eat_token("'") {
    "'"
  } else {
    fail Malformed {}
  }

  (name, unescape(skip_past(edit input, quote)))
}

fn parse_element(edit input: scan.Scanner) -> Element {
  max_depth 1000  // This protects the stack. Real slides nest a few dozen deep.

  if not input.eat("<") { fail Malformed {} }
  tag = input.eat_until_one_of(name_ends)
  var element = Element { name: tag.cut(':').1 else tag }
  while not input.eat_token(">") {
    if input.eat_token("/>") { return element }
    element.attributes.push(parse_attribute(edit input))
  }

  loop {
    element.text.add(unescape(input.eat_until('<')))
    if input.eat("</") { break }

    if input.eat("<![CDATA[") {
      element.text.add(skip_past(edit input, "]]>"))
    } else if not skip_remark(edit input) {
      element.children.push(parse_element(edit input))
    }
  }

  if not (input.eat(tag) and input.eat_token(">")) { fail Malformed {} }
  element
}

fn skip_remarks(edit input: scan.Scanner) {
  input.skip_while(blank)
  while skip_remark(edit input) { input.skip_while(blank) }
}

pub fn parse(text: Str) -> Element {
  var input = scan.new(text.trim_start())
  skip_remarks(edit input)
  root = parse_element(edit input) catch TooDeep {} { fail Malformed {} }
  skip_remarks(edit input)
  if not input.is_at_end() { fail Malformed {} }
  root
}
