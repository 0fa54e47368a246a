import ./samples { id_of, law_of, prose, section }

fn texts(body: Str) -> List<Text> { law_of(body).passages.map(passage => passage.text) }

fn own_words(law: Law, e_id: Str) -> List<Text> {
  law.provisions[id_of(law, e_id)].passages.map(at => law.passages[at].text)
}

test "inline markup, known or not, leaves the words as they are" {
  expect texts(prose("A <b>land</b>lord\n\t  must <mystery>not</mystery> pay\u{a0}£5."))
    == ["A landlord must not pay\u{a0}£5."]
  expect texts(prose("one<br/>two")) == ["one two"]
}

test "notes, deletions, exponents and pictures don't pass for plain words" {
  expect texts(prose("rent<authorialNote><p>See</p><p>below.</p></authorialNote>, if due"))
    == ["rent[note: See below.], if due"]
  expect texts(prose("rent<noteRef href='#n1'/>")) == ["rent[note not shown]"]
  expect texts(prose("must <del>not </del>pay")) == ["must [deleted: not] pay"]
  expect texts(prose("10<sup>2</sup> <img src='a'/>")) == ["10[superscript: 2] [image not shown]"]
  expect texts(prose("CO<sub>2</sub><remark>Repealed.</remark>"))
    == ["CO[subscript: 2][remark: Repealed.]"]
  expect texts(prose("pay <foreign><math>a<mo>+</mo>b</math></foreign>"))
    == ["pay [formula or other embedded content not shown]"]
}

test "a repeal is labeled if it's marked inside a sentence" {
  (written, quoted) = each(
    ("<p>must <b %>not </b>pay<b %> rent</b>.</p>", "must [repealed: not] pay[repealed: rent]."),
    ("<num><b %>3</b>4</num><heading><b %>Old</b></heading>", "[repealed: 3]4|[repealed: Old]"),
    ("<li>a <b %>cat</b></li>", "a [repealed: cat]"),
    ("<p %>a <b %>cat</b></p>", "a [repealed: cat]"),
    ("<p>a<b %> </b>c<b %/>at</p>", "a cat"),
    ("<p>a<remark><p %>old</p><p>new</p></remark></p>", "a[remark: [repealed: old] new]"),
    (
      "<p>a <mod %>b <quotedStructure><p>c</p> <p>d</p></quotedStructure></mod> e</p>",
      "a [repealed: b]|[repealed: c]|[repealed: d]|e",
    ),
    ("<p>a <quotedStructure %><p>b</p></quotedStructure></p>", "a|b"),
    ("<num %>3</num><heading %>Old</heading><p %>a</p>", "3|Old|a"),
    ("<doc %><p>a</p></doc>", "a"),
  )
  expect texts(written.replace("%", "status='removed'")).join("|") == quoted
}

test "a provision owns the words around its list, and an item owns its own" {
  law = law_of(section(1, """
    <heading>Repairs</heading><intro><p>Mend—</p></intro>
    <point eId="a"><num>(a)</num><content><p eId="words">the roof,</p></content></point>
    <wrapUp><p>at once.</p></wrapUp>
    """))
  expect own_words(law, "s1") == ["1", "Repairs", "Mend—", "at once."]
  expect own_words(law, "a") == ["(a)", "the roof,"]
  expect law.with_e_id("words") == law.with_e_id("a")
}

test "text on both sides of a nested list is kept in order" {
  expect texts("<ul><li>before<ul><li>inside</li></ul>after</li></ul>")
    == ["before", "inside", "after"]
}

test "a table owns its column headings, and an empty cell keeps its place" {
  law = law_of("""
    <table eId="fees"><tr><th><p>Band</p></th><th><p>Fee</p></th></tr>
    <tr eId="row"><td/><td><p>£5</p></td></tr></table>
    """)
  expect own_words(law, "fees") == ["| Band | Fee |"]
  expect own_words(law, "row") == ["| | £5 |"]
}

test "a table inside a cell keeps its cells apart" {
  inner = "<table><tr><td>1</td><td>2</td></tr><tr><td>3</td></tr></table>"
  expect texts("<table><tr><td>{inner}</td></tr></table>") == ["| | 1 | 2 | | 3 | |"]
}

test "metadata and tables of contents aren't part of the law" {
  expect texts("<toc><tocItem href='#s1'>Repairs</tocItem></toc>").is_empty()
  expect texts("<meta><notes><note><p>Amended.</p></note></notes></meta>").is_empty()
}

test "other XML is refused" { expect read("<html/>") fails NotAkomaNtoso { root: "html" } }

test "the deepest nesting that's allowed is read" {
  depth = xml.max_nesting - 3
  expect texts("<level>".repeat(depth) + "x" + "</level>".repeat(depth)) == ["x"]
}

test "what only the markup says is quoted too" {
  (written, quoted) = each(
    ("omit <quotedText startQuote='“' endQuote='”'>or</quotedText> here", "omit “or” here"),
    ("pay <omissis/> rent", "pay [words omitted] rent"),
    ("I, <fillIn/>, agree", "I, [blank], agree"),
    ("I, <fillIn>(name)</fillIn>, agree", "I, (name), agree"),
  )
  expect texts(prose(written)) == [quoted]
}

test "quotation marks read the same in attributes as in the text" {
  name = each("quotedText", "embeddedText", "quotedStructure", "embeddedStructure")
  inside = each("", "rent", "<p>rent</p>", section(2, prose("rent")))
  (start, end) = each(("“", "”"), ("«", ""), ("", "»"))
  around = each("<p>a # b</p>", "<p>a<remark>#</remark></p>", "<table><tr><td>#</td></tr></table>")
  marked = "<{name} startQuote='{start}' endQuote='{end}'>{inside}</{name}>"
  written = "<{name}>{start}{inside}{end}</{name}>"
  expect texts(around.replace("#", marked)) == texts(around.replace("#", written))
}
