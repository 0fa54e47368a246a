import ./samples { asked, define, prose, quoted, section, see }

test "a provision is quoted whole, without its neighbors" {
  asked = "<section eId='asked'><num>2</num><point><num>(a)</num>{prose("Yes.")}</point></section>"
  expect quoted(section(1, prose("No.")) + asked) == ["2", "(a)", "Yes."]
}

test "an item comes with the words around each list that it's in" {
  expect quoted(section(1, """
    <intro><p>Nobody may—</p></intro>
    <point><content><p>smoke, or</p></content></point>
    <point><content><blockList>
      <listIntroduction>keep—</listIntroduction>
      <item><p>a cat, or</p></item><item eId="asked"><p>a dog,</p></item>
    </blockList></content></point>
    <wrapUp><p>without consent.</p></wrapUp>
    """))
    == ["1", "Nobody may—", "keep—", "a dog,", "without consent."]
}

test "an ordinary paragraph before a list introduces it" {
  list = each(
    "<blockList><item eId='asked'><p>a dog</p></item></blockList>",
    "<ul><li eId='asked'>a dog</li><li>a cat</li></ul>",
  )
  expect quoted(section(1, "<content><p>Do not keep:</p>{list}</content>"))
    == ["1", "Do not keep:", "a dog"]
}

test "references are followed to the depth and no further" {
  chain = asked(see(1)) + section(1, prose(see(2))) + section(2, prose("End."))
  expect quoted(chain, 0) == ["see 1"]
  expect quoted(chain, 1) == ["see 1", "1", "see 2"]
  expect quoted(chain, 2) == ["see 1", "1", "see 2", "2", "End."]
}

test "a circle of references ends, at any depth" {
  circle = asked(see(1)) + section(1, prose(see(2))) + section(2, prose(see(1)))
  expect quoted(circle, 1 << 50) == ["see 1", "1", "see 2", "2", "see 1"]
}

test "a reference in introductory words is followed" {
  list = "<list><intro><p>{see(1)}</p></intro>{asked("Item.")}</list>"
  expect quoted(list + section(1, prose("End.")), 1) == ["see 1", "Item.", "1", "End."]
}

test "definitions bring their own definitions, at no cost in depth" {
  body = asked("tenant")
    + section(1, define("tenant", meaning: "in a home"))
    + section(2, define("home", meaning: "for a tenant, {see(3)}"))
    + section(3, prose("End."))
    + section(4, define("visitor"))
  definitions: List<Text> = [
    "tenant",
    "1",
    "tenant is in a home",
    "2",
    "home is for a tenant, see 3",
  ]
  expect quoted(body, 0) == definitions
  expect quoted(body, 1) == definitions + ["3", "End."]
}

const interpretation = """
  <content>
    <p>In this Act (the <def>Code</def>)—</p>
    <p><def>home</def> means—</p>
    <blockList><item><p>a house,</p></item></blockList>
    <blockList><listIntroduction><def>pet</def> means—</listIntroduction><item><p>a cat,</p></item></blockList>
    <p>but not a lion;</p>
    <p><def>week</def> means 7 days.</p>
  </content>
  """

test "one definition is taken from a list of them, with its introduction and all its parts" {
  (term, definition) = each(
    ("home", "home means—|a house,"),
    ("pet", "pet means—|a cat,|but not a lion;"),
    ("week", "week means 7 days."),
  )
  expect quoted(asked(term) + section(1, interpretation)).join("|")
    == "{term}|1|In this Act (the Code)—|{definition}"
}

test "introductory words that hold several definitions stay with each item" {
  expect quoted(section(1, "<intro>{define("cat")}{define("dog")}</intro>{asked("Item.")}"))
    == ["1", "cat is something", "dog is something", "Item."]
}

test "an item keeps its introduction when a definition comes between them" {
  expect quoted(section(1, """
    <p>An owner (the <def>payer</def>) must do these.</p><p>A <def>fee</def> is money.</p>
    <ul><li eId="asked">pay</li></ul>
    """))
    == ["1", "An owner (the payer) must do these.", "A fee is money.", "pay"]
}

test "a note after introductory words doesn't part them from their list" {
  note = "<authorialNote><p>Added in 1990</p></authorialNote>"
  definitions = "{define("cat")}<p>In winter—{note}</p>{define("fuel")}"
  expect quoted(asked("fuel") + section(1, definitions))
    == ["fuel", "1", "In winter—[note: Added in 1990]", "fuel is something"]

  expect quoted(section(1, """
    <p>An owner (the <def>payer</def>) must do these.</p><p>A <def>fee</def> is money.{note}</p>
    <ul><li eId="asked">pay</li></ul>
    """))
    .has("An owner (the payer) must do these.")
}

test "a definition keeps its introduction, however that ends" {
  introduction = each(
    "In winter,",
    "In winter—&#160;",
    "In winter—</p><p><remark>Added.</remark>",
    "In winter these apply.",
  )
  definitions = "{define("cat")}<p>{introduction}</p>{define("fuel")}"
  expect quoted(asked("fuel") + section(1, definitions)).any(text => text.starts_with("In winter"))
}

test "a row, or an item after a quotation, keeps its introduction" {
  list = each(
    "<p>A <def>fee</def> is money.</p><table><tr eId='asked'><td>pay</td></tr></table>",
    "<p>A <def>fee</def> is “money.”</p><ul><li eId='asked'>pay</li></ul>",
  )
  expect quoted(section(1, "<p>An owner (the <def>payer</def>) must do these.</p>{list}"))
    .has("An owner (the payer) must do these.")
}

test "a definition isn't cut off from its exception" {
  definitions = each(
    "<p><def>vehicle</def> means—</p><p>(a) a bus, or</p><p>(b) a car (a <def>runabout</def>),</p>",
    "<p><def>vehicle</def> means a bus;</p><p><def>week</def> means 7 days,</p>",
  )
  expect quoted(asked("vehicle") + section(1, "{definitions}<p>except in winter.</p>"))
    .has("except in winter.")
}

// Ways to write the parts of a run of definitions. # stands for the entry's number.
table Introduction | xml: Str {
  absent           | ""
  dash             | "<p>In case#—</p>"
  spaced           | "<p>In case#:\u{a0}</p><p/>"
  noted            | "<p>In case#—</p><p><remark>Added.</remark></p>"
  comma            | "<p>In case#,</p>"
  run_on           | "<p>and in case#—</p>"
  sentence         | "<p>These apply in case#.</p>"
  two_steps        | "<p>This is for case#.</p><p>There—</p>"
  subheading       | "<subheading>case#</subheading>"
}

table Meaning | xml: Str {
  clause      | "<p>“<def>term#</def>” means end#;</p>"
  sentence    | "<p>The word <def>term#</def> means “end#.”</p>"
  sentences   | "<p><def>term#</def> means this.</p><p>It excludes end#.</p>"
  listed      | "<p><def>term#</def> means—</p><ul><li>this,</li></ul><p>but not end#;</p>"
  tabled      | "<p><def>term#</def> is as below.</p><table><tr><td>end#</td></tr></table>"
  lettered    | "<p><def>term#</def> means—</p><p>(a) this;</p><p>(b) an end# (a <def>bit#</def>);</p>"
  formula     | "<p><def>term#</def> means—</p><p>2 × 3</p><p>where—</p><p><def>bit#</def> is end#;</p>"
}

type Entries = List<(Introduction, Meaning)> where 1 <= it.size <= 4

test "a definition comes whole, with every introduction above it and the list's closing words" (
  entries: Entries,
  is_closed: Bool,
) {
  var run = ""
  for at, (introduction, meaning) in entries {
    run.add((introduction.xml + meaning.xml).replace("#", "{at}"))
  }

  if is_closed { run.add("<p>unless agreed.</p>") }
  for at in 0..entries.size {
    text = quoted(asked("term{at}") + section(1, run)).join(" ")
    expect text.contains("end{at}")
    expect text.contains("unless agreed.") == is_closed
    for above in 0..=at {
      expect text.contains("case{above}") == (entries[above].0 != :absent)
    }
  }
}

test "a row isn't parted from a cell that reaches into it" {
  rows = "<tr><td rowspan='2'>Flat</td><td>£5</td></tr><tr eId='asked'><td>£9</td></tr>"
  expect quoted("<table><tr><th>Home</th><th>Fee</th></tr>{rows}</table>")
    == ["| Home | Fee |", "| Flat [spans 2 rows] | £5 |", "| £9 |"]
}

test "a row comes with every cell that covers it, and each says how far it reaches" {
  (top, rows, columns, wanted) = (each(0..3), each(1..=3), each(1..=2), each(0..3))
  merged = "<td rowspan='{rows}' colspan='{columns}'>merged</td>"
  body = List.filled_by(3, row => {
    e_id = if row == wanted { "asked" } else { "r{row}" }
    "<tr eId='{e_id}'>{if row == top { merged } else { "" }}<td>row{row}</td></tr>"
  })

  text = quoted("<table>{body.join("")}</table>").join(" ")
  if top <= wanted < top + rows {
    expect text.contains("merged")
    expect text.contains("[spans {rows} rows]") == (rows > 1)
    expect text.contains("[spans {columns} columns]") == (columns > 1)
  }

  for row in 0..3 {
    expect text.contains("row{row}") == (row == wanted or rows > 1)
  }
}

test "a <def> in a list inside an introduction begins no entry" {
  inner = "<ul><li>a flat (a <def>unit</def>)</li></ul>"
  list =
    "<blockList><listIntroduction>With {inner}</listIntroduction><item>a yard;</item></blockList>"
  expect quoted(asked("home") + section(1, define("home") + list + define("pet")))
    == ["home", "1", "home is something", "With", "a flat (a unit)", "a yard;"]
}

test "an item comes with an introduction that's an unnumbered provision" {
  expect quoted(section(1, """
    <subparagraph><content><p>A landlord must not—</p></content></subparagraph>
    <list>
      <point eId="asked"><num>(a)</num><content><p>change the locks, or</p></content></point>
      <point><num>(b)</num><content><p>cut off the water.</p></content></point>
    </list>
    """))
    == ["1", "A landlord must not—", "(a)", "change the locks, or"]
}

// What a piece of a section does for an introduction that comes before it.
type Effect = replaces | takes | shares | ends | passes

// # stands for the piece's position. The eId is on what's asked for.
table Piece | effect: Effect | xml: Str {
  dash      | :replaces      | "<subparagraph eId='p#'><p>words#—</p></subparagraph>"
  colon     | :replaces      | "<hcontainer eId='p#'><p>words#.</p><p>So: </p></hcontainer>"
  annotated | :replaces      | "<level eId='p#'><p>[words#:-]<sup>1</sup></p><p><remark>Added.</remark></p></level>"
  repealed  | :replaces      | "<level eId='p#'><p><b status='removed'>words#–</b></p></level>"
  amended   | :replaces      | "<level eId='p#'><p>words#—<b status='removed'> smoke.</b></p></level>"
  listing   | :replaces      | "<level eId='p#'>If<ul><li>words#,</li></ul>then—</level>"
  list      | :takes         | "<list><intro>Then</intro><point>x</point><point eId='p#'>words#.</point></list>"
  bullets   | :takes         | "<ul><li eId='p#'>words#.</li></ul>"
  wrapped   | :takes         | "<level><blockList><item eId='p#'>words#.</item></blockList></level>"
  numbered  | :shares        | "<point eId='p#'><num>(#)</num>words#;</point>"
  leading   | :shares        | "<point eId='p#'><num>(#)</num>words#—</point>"
  divided   | :shares        | "<point><num>(#)</num><level eId='p#'>words#—</level></point>"
  sentence  | :ends          | "<proviso eId='p#'>words#.<remark>See:</remark></proviso>"
  between   | :ends          | "<p>And also</p>"
  note      | :passes        | "<p><remark>Added.</remark></p>"
}

type Pieces = List<Piece> where it.size <= 6

test "an unnumbered introduction comes with just the list or the numbered run after it" (
  pieces: Pieces,
) {
  body = List.filled_by(pieces.size, at => pieces[at].xml.replace("#", "{at}")).join("")
  var introduction: Int? = none, is_in_run = false
  for at, piece in pieces {
    if piece.effect == :takes and is_in_run { introduction = none }
    if piece.effect != :passes { is_in_run = piece.effect == :shares }
    if piece.xml.contains("eId") {
      text = quoted(section(1, body.replace("'p{at}'", "'asked'"))).join(" ")
      for other in 0..pieces.size {
        is_due = other == at or (other == introduction and piece.effect is :takes | :shares)
        expect text.contains("words{other}") == is_due
      }
    }

    if piece.effect == :replaces { introduction = at }
    if piece.effect is :takes | :ends { introduction = none }
  }
}

test "a preamble isn't taken for the introduction to every section" {
  preamble = "<preamble><p>Be it enacted as follows:—</p></preamble>"
  expect quoted("{preamble}<body><section eId='asked'><num>1</num></section></body>") == ["1"]
}

// The blocks of an interpretation section. A definition's first words go at the %.
table Clause | xml: Str {
  block_list | "<blockList><listIntroduction>%</listIntroduction><item>a house#,</item></blockList>"
  finished   | "<blockList><listIntroduction>%</listIntroduction><item>a flat#.</item></blockList>"
  list       | "<list><intro><p>%</p></intro><point>a boat#,</point></list>"
  nested     | "<list><intro><list><intro>%</intro><point>a van#</point></list></intro><point>x</point></list>"
  unnumbered | "<level>%</level><point><num>(#)</num>a tent;</point>"
  paragraph  | "<p>“<def>term#</def>” means a cat;</p>"
  exceptions | "<blockList><listIntroduction>But not—</listIntroduction><item>an inn#;</item></blockList>"
  exception  | "<p>but not a hotel#;</p>"
  tabled     | "<table><tr><td>band#</td></tr></table>"
  opening    | "<p>In case#—</p>"
  sentence   | "<p>This is for case#.</p>"
}

type Clauses = List<Clause> where it.size <= 5

test "a definition reaches as far from a list's introduction as from a p before the list" (
  clauses: Clauses,
) {
  var inside = "", before = ""
  for at, clause in clauses {
    (xml, words) = (clause.xml.replace("#", "{at}"), "“<def>term{at}</def>” means—")
    inside.add(xml.replace("%", words))
    before.add(if xml.contains("%") { "<p>{words}</p>{xml.replace("%", "")}" } else { xml })
  }

  for at in 0..clauses.size {
    use = asked("term{at}")
    expect quoted(use + section(1, inside)) == quoted(use + section(1, before))
  }
}
