test "elements have names, attributes, children and text" {
  root = parse("""
    <?xml version="1.0"?>
    <p:list id = '1' r:id="a&amp;b>"><!-- <x> --><br /><t> R&amp;D&#8217;s <![CDATA[<&>]]></t></p:list >
    """)
  expect root.name == "list" and root.attribute("id") == "1" and root.attribute("r:id") == "a&b>"
  expect root.children == [Element { name: "br" }, Element { name: "t", text: " R&D’s <&>" }]
}

expect parse("<a/>\n<!-- saved -->\n") == Element { name: "a" }
expect parse("<a>b_x000d_c_x005F_x000D_ _x00 _x00é_</a>").text == "b\rc_x000D_ _x00 _x00é_"

test "what isn't well formed is refused" {
  expect parse(
    each(
      "",
      "text",
      "<a",
      "<a>",
      "<a></b>",
      "<a></ab>",
      "<a b=c/>",
      "<a b='c/>",
      "<!DOCTYPE a><a/>",
    )
  ) fails Malformed {}
  expect parse("<a>".repeat(5000) + "</a>".repeat(5000)) fails Malformed {}
}
