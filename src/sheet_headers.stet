// A sheet's header or footer has codes among its words, and "&&" for an ampersand.
import ./asides

const digits = ascii_set("0123456789")

// Skips a code's text after its "&", as in `&C`, `&12`, `&KFF0000` or `&"Arial,Bold"`.
fn after_code(code: Str) -> Str {
  if code.strip_prefix("\"") is some(font) { return font.cut('"').1 else "" }
  if code.starts_with("K") and code.slice(7, code.size) is some(rest) { return rest }
  if code.get(0) is some('0'..='9') { return code.trim_start_chars(digits) }
  code.slice(1, code.size) else code
}

// Returns text with asides, in which a name may end at any code.
pub fn text_of(header: Str) -> Text {
  var text = "", rest = header
  while rest.cut('&') is (before, some(code)) {
    text.add(asides.inlined(before))
    text.add(if code.starts_with("&") { "&" } else { asides.name_edge })
    rest = after_code(code)
  }

  text + asides.inlined(rest)
}

expect asides.inlined(text_of(`&C&"Arial,Bold"&12Hale && Co&KFF0000`)) == "Hale & Co"
