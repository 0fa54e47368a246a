// Where one entry in a run of definitions ends, and what comes with it.
import ./samples { asked, define, quoted, section }

const interpretation = """
  <content>
    <p>In this Act (the <def>Code</def>)—</p>
    <p><def>home</def> means—</p>
    <blockList><item><p>a house,</p></item></blockList>
    <blockList><listIntroduction><def>pet</def> means—</listIntroduction><item><p>a cat,</p></item></blockList>
    <p>but not a lion;</p>
    <p><def>week</def> means 7 days.</p>
  </content>
  """

test "one definition is taken from a list of them, with its introduction and all its parts" {
  (term, definition) = each(
    ("home", "home means—|a house,"),
    ("pet", "pet means—|a cat,|but not a lion;"),
    ("week", "week means 7 days."),
  )
  expect quoted(asked(term) + section(1, interpretation)).join("|")
    == "{term}|1|In this Act (the Code)—|{definition}"
}

test "a definition keeps its introduction, however that ends" {
  introduction = each(
    "In winter,",
    "In winter—&#160;",
    "In winter—</p><p><remark>Added.</remark>",
    "In winter these apply.",
  )
  definitions = "{define("cat")}<p>{introduction}</p>{define("fuel")}"
  expect quoted(asked("fuel") + section(1, definitions)).any(text => text.starts_with("In winter"))
}

test "a definition isn't cut off from its exception" {
  definitions = each(
    "<p><def>vehicle</def> means—</p><p>(a) a bus, or</p><p>(b) a car (a <def>runabout</def>),</p>",
    "<p><def>vehicle</def> means a bus;</p><p><def>week</def> means 7 days,</p>",
  )
  expect quoted(asked("vehicle") + section(1, "{definitions}<p>except in winter.</p>"))
    .has("except in winter.")
}

// Ways to write the parts of a run of definitions. # stands for the entry's number.
table Introduction | xml: Str {
  absent           | ""
  dash             | "<p>In case#—</p>"
  spaced           | "<p>In case#:\u{a0}</p><p/>"
  noted            | "<p>In case#—</p><p><remark>Added.</remark></p>"
  comma            | "<p>In case#,</p>"
  run_on           | "<p>and in case#—</p>"
  sentence         | "<p>These apply in case#.</p>"
  two_steps        | "<p>This is for case#.</p><p>There—</p>"
  subheading       | "<subheading>case#</subheading>"
}

table Meaning | xml: Str {
  clause      | "<p>“<def>term#</def>” means end#;</p>"
  sentence    | "<p>The word <def>term#</def> means “end#.”</p>"
  sentences   | "<p><def>term#</def> means this.</p><p>It excludes end#.</p>"
  listed      | "<p><def>term#</def> means—</p><ul><li>this,</li></ul><p>but not end#;</p>"
  tabled      | "<p><def>term#</def> is as below.</p><table><tr><td>end#</td></tr></table>"
  lettered    | "<p><def>term#</def> means—</p><p>(a) this;</p><p>(b) an end# (a <def>bit#</def>);</p>"
  formula     | "<p><def>term#</def> means—</p><p>2 × 3</p><p>where—</p><p><def>bit#</def> is end#;</p>"
}

type Entries = List<(Introduction, Meaning)> where 1 <= it.size <= 4

test "a definition comes whole, with every introduction above it and the list's closing words" (
  entries: Entries,
  is_closed: Bool,
) {
  var run = ""
  for at, (introduction, meaning) in entries {
    run.add((introduction.xml + meaning.xml).replace("#", "{at}"))
  }

  if is_closed { run.add("<p>unless agreed.</p>") }
  for at in 0..entries.size {
    text = quoted(asked("term{at}") + section(1, run)).join(" ")
    expect text.contains("end{at}")
    expect text.contains("unless agreed.") == is_closed
    for above in 0..=at {
      expect text.contains("case{above}") == (entries[above].0 != :absent)
    }
  }
}

test "a <def> in a list inside an introduction begins no entry" {
  inner = "<ul><li>a flat (a <def>unit</def>)</li></ul>"
  list =
    "<blockList><listIntroduction>With {inner}</listIntroduction><item>a yard;</item></blockList>"
  expect quoted(asked("home") + section(1, define("home") + list + define("pet")))
    == ["home", "1", "home is something", "With", "a flat (a unit)", "a yard;"]
}
