// These tests call the real Python, in its sandbox.
import ./element_tree { NotXml }

// All the text inside the element, at any depth.
fn Element.text(self) -> Text {
  var text = ""
  for node in @content {
    match node {
      :text(piece) => text.add(piece)
      :element(child) => text.add(child.text())
    }
  }

  text
}

test "text and elements keep their order, and comments are dropped" {
  root = parse("<p>a &amp; <b>b<!-- no --></b><![CDATA[ <c>]]>&#8212;<?no no?></p>")
  expect root.text() == "a & b <c>—"
}

test "names lose their namespaces" {
  root = parse(`<a:def xmlns:a="urn:a" xmlns:b="urn:b" b:scope="#x"/>`)
  expect root.name == "def" and root.attributes.get("scope") == "#x"
}

test "the declared encoding is used" {
  source = concat([`<?xml version="1.0" encoding="ISO-8859-1"?><p>`, [0xa7], " 5</p>"])
  expect parse(source).text() == "§ 5"
}

test "what isn't well formed is refused" {
  source = each(
    "",
    "plain words",
    "<a><b></a>",
    "<a/><b/>",
    "<a>&nbsp;</a>",
    `<!DOCTYPE a SYSTEM "a.dtd"><a>&nbsp;</a>`,
    `<?xml version="1.0" encoding="runes"?><a/>`,
    `<?xml version="1.0" encoding="shift_jis"?><a/>`,
  )
  expect parse(source) fails NotXml { .. }
}

test "an entity can't read a file" {
  expect parse(`<!DOCTYPE a [<!ENTITY e SYSTEM "secret.txt">]><a>&e;</a>`) fails NotXml { .. }
}

test "entities that expand without bound are refused" {
  var entities = "<!ENTITY e0 '{"ha".repeat(500)}'>"
  for level in 1..10 {
    entities.add("<!ENTITY e{level} '{"&e{level - 1};".repeat(10)}'>")
  }

  expect parse("<!DOCTYPE a [{entities}]><a>&e9;</a>") fails NotXml { .. }
}

fn nested(depth: Size) -> Text { "<a>".repeat(depth) + "x" + "</a>".repeat(depth) }

test "nesting is refused only past the limit" {
  expect parse(nested(max_nesting)).text() == "x"
  expect parse(nested(max_nesting + 1)) fails TooDeep {}
}

test "a publisher's attribute doesn't replace a reference's address" {
  expect parse(`<ref xmlns:x="urn:x" href="#s2" x:href="#s3"/>`).attribute("href") == "#s2"
}

test "an attribute with no namespace wins, in any order" {
  name = each("href", "eId", "id", "scope", "name", "refersTo")
  own = "{name}='own'"
  other = "{each("x", "xml")}:{name}='other'"
  attributes = each("{own} {other}", "{other} {own}")
  expect parse("<a xmlns:x='urn:x' {attributes}/>").attribute(name) == "own"
}
