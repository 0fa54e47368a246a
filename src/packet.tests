import ./samples { asked, define, prose, quoted, section, see }

test "a provision is quoted whole, without its neighbors" {
  asked = "<section eId='asked'><num>2</num><point><num>(a)</num>{prose("Yes.")}</point></section>"
  expect quoted(section(1, prose("No.")) + asked) == ["2", "(a)", "Yes."]
}

test "references are followed to the depth and no further" {
  chain = asked(see(1)) + section(1, prose(see(2))) + section(2, prose("End."))
  expect quoted(chain, 0) == ["see 1"]
  expect quoted(chain, 1) == ["see 1", "1", "see 2"]
  expect quoted(chain, 2) == ["see 1", "1", "see 2", "2", "End."]
}

test "a circle of references ends, at any depth" {
  circle = asked(see(1)) + section(1, prose(see(2))) + section(2, prose(see(1)))
  expect quoted(circle, 1 << 50) == ["see 1", "1", "see 2", "2", "see 1"]
}

test "definitions bring their own definitions, at no cost in depth" {
  body = asked("tenant")
    + section(1, define("tenant", meaning: "in a home"))
    + section(2, define("home", meaning: "for a tenant, {see(3)}"))
    + section(3, prose("End."))
    + section(4, define("visitor"))
  definitions: List<Text> = [
    "tenant",
    "1",
    "tenant is in a home",
    "2",
    "home is for a tenant, see 3",
  ]
  expect quoted(body, 0) == definitions
  expect quoted(body, 1) == definitions + ["3", "End."]
}

const interpretation = """
  <content>
    <p>In this Act (the <def>Code</def>)—</p>
    <p><def>home</def> means—</p>
    <blockList><item><p>a house,</p></item></blockList>
    <blockList><listIntroduction><def>pet</def> means—</listIntroduction><item><p>a cat,</p></item></blockList>
    <p>but not a lion;</p>
    <p><def>week</def> means 7 days.</p>
  </content>
  """

test "one definition is taken from a list of them, with its introduction and all its parts" {
  (term, definition) = each(
    ("home", "home means—|a house,"),
    ("pet", "pet means—|a cat,|but not a lion;"),
    ("week", "week means 7 days."),
  )
  expect quoted(asked(term) + section(1, interpretation)).join("|")
    == "{term}|1|In this Act (the Code)—|{definition}"
}

test "a definition keeps its introduction, however that ends" {
  introduction = each(
    "In winter,",
    "In winter—&#160;",
    "In winter—</p><p><remark>Added.</remark>",
    "In winter these apply.",
  )
  definitions = "{define("cat")}<p>{introduction}</p>{define("fuel")}"
  expect quoted(asked("fuel") + section(1, definitions)).any(text => text.starts_with("In winter"))
}

test "a definition isn't cut off from its exception" {
  definitions = each(
    "<p><def>vehicle</def> means—</p><p>(a) a bus, or</p><p>(b) a car (a <def>runabout</def>),</p>",
    "<p><def>vehicle</def> means a bus;</p><p><def>week</def> means 7 days,</p>",
  )
  expect quoted(asked("vehicle") + section(1, "{definitions}<p>except in winter.</p>"))
    .has("except in winter.")
}

// Ways to write the parts of a run of definitions. # stands for the entry's number.
table Introduction | xml: Str {
  absent           | ""
  dash             | "<p>In case#—</p>"
  spaced           | "<p>In case#:\u{a0}</p><p/>"
  noted            | "<p>In case#—</p><p><remark>Added.</remark></p>"
  comma            | "<p>In case#,</p>"
  run_on           | "<p>and in case#—</p>"
  sentence         | "<p>These apply in case#.</p>"
  two_steps        | "<p>This is for case#.</p><p>There—</p>"
  subheading       | "<subheading>case#</subheading>"
}

table Meaning | xml: Str {
  clause      | "<p>“<def>term#</def>” means end#;</p>"
  sentence    | "<p>The word <def>term#</def> means “end#.”</p>"
  sentences   | "<p><def>term#</def> means this.</p><p>It excludes end#.</p>"
  listed      | "<p><def>term#</def> means—</p><ul><li>this,</li></ul><p>but not end#;</p>"
  tabled      | "<p><def>term#</def> is as below.</p><table><tr><td>end#</td></tr></table>"
  lettered    | "<p><def>term#</def> means—</p><p>(a) this;</p><p>(b) an end# (a <def>bit#</def>);</p>"
  formula     | "<p><def>term#</def> means—</p><p>2 × 3</p><p>where—</p><p><def>bit#</def> is end#;</p>"
}

type Entries = List<(Introduction, Meaning)> where 1 <= it.size <= 4

test "a definition comes whole, with every introduction above it and the list's closing words" (
  entries: Entries,
  is_closed: Bool,
) {
  var run = ""
  for at, (introduction, meaning) in entries {
    run.add((introduction.xml + meaning.xml).replace("#", "{at}"))
  }

  if is_closed { run.add("<p>unless agreed.</p>") }
  for at in 0..entries.size {
    text = quoted(asked("term{at}") + section(1, run)).join(" ")
    expect text.contains("end{at}")
    expect text.contains("unless agreed.") == is_closed
    for above in 0..=at {
      expect text.contains("case{above}") == (entries[above].0 != :absent)
    }
  }
}

test "a <def> in a list inside an introduction begins no entry" {
  inner = "<ul><li>a flat (a <def>unit</def>)</li></ul>"
  list =
    "<blockList><listIntroduction>With {inner}</listIntroduction><item>a yard;</item></blockList>"
  expect quoted(asked("home") + section(1, define("home") + list + define("pet")))
    == ["home", "1", "home is something", "With", "a flat (a unit)", "a yard;"]
}

// The blocks of an interpretation section. A definition's first words go at the %.
table Clause | xml: Str {
  block_list | "<blockList><listIntroduction>%</listIntroduction><item>a house#,</item></blockList>"
  finished   | "<blockList><listIntroduction>%</listIntroduction><item>a flat#.</item></blockList>"
  list       | "<list><intro><p>%</p></intro><point>a boat#,</point></list>"
  nested     | "<list><intro><list><intro>%</intro><point>a van#</point></list></intro><point>x</point></list>"
  unnumbered | "<level>%</level><point><num>(#)</num>a tent;</point>"
  paragraph  | "<p>“<def>term#</def>” means a cat;</p>"
  exceptions | "<blockList><listIntroduction>But not—</listIntroduction><item>an inn#;</item></blockList>"
  exception  | "<p>but not a hotel#;</p>"
  tabled     | "<table><tr><td>band#</td></tr></table>"
  opening    | "<p>In case#—</p>"
  sentence   | "<p>This is for case#.</p>"
}

type Clauses = List<Clause> where it.size <= 5

test "a definition reaches as far from a list's introduction as from a p before the list" (
  clauses: Clauses,
) {
  var inside = "", before = ""
  for at, clause in clauses {
    (xml, words) = (clause.xml.replace("#", "{at}"), "“<def>term{at}</def>” means—")
    inside.add(xml.replace("%", words))
    before.add(if xml.contains("%") { "<p>{words}</p>{xml.replace("%", "")}" } else { xml })
  }

  for at in 0..clauses.size {
    use = asked("term{at}")
    expect quoted(use + section(1, inside)) == quoted(use + section(1, before))
  }
}
