// How far a definition reaches if it begins in a list's introduction.
import server/scenarios { CommandResult }
import ./contents
import ./main { run_on }
import ./samples { act, asked, define, law_of, prose, quoted, report_on, section }

test "a definition that begins in a list's introduction keeps the list of its exceptions"
    with scenarios {
  body = """
    <section><num>1.</num><content><p>In this Act—</p>
      <blockList><listIntroduction>“<def>dwelling</def>” means—</listIntroduction>
      <item><num>(a)</num><p>a house, or</p></item>
      <item><num>(b)</num><p>a flat,</p></item></blockList>
      <blockList><listIntroduction>but does not include—</listIntroduction>
      <item><num>(c)</num><p>a hotel;</p></item></blockList>
      <p>“<def>pet</def>” means a cat.</p></content></section>
    <section><num>2.</num><content><p>A dwelling must be dry.</p></content></section>
    """
  stdout = """
    Reading packet for section 2
    References are followed to depth 1.

    [1] section 2

    > 2.  A dwelling must be dry.

    Why it is here
    - section 2: you asked for it.

    [2] section 1

    > 1.  In this Act—
    >     “dwelling” means—
    >     (a) a house, or
    >     (b) a flat,
    >     but does not include—
    >     (c) a hotel;
    >     [...]

    Why it is here
    - section 1: its words introduce or complete what is quoted from it.
    - section 1, definition of “dwelling”: it defines “dwelling” for the whole law
      (no scope is marked). The term is used in section 2.

    References not followed
    - None of those that the file marks.

    """
  expect run_on(act(body), "2") == CommandResult { stdout }
}

const dwelling =
  "<blockList eId='list'><listIntroduction><def>dwelling</def> means—</listIntroduction>"
    + "<item><num>(a)</num>a house,</item></blockList>"

const exceptions =
  "<blockList><listIntroduction>but not—</listIntroduction><item>a hotel;</item></blockList>"

test "a definition that begins in a list is cited as the provision that holds all of it" {
  (inside, cited) = each(
    ("<p>In this Act—</p>{dwelling}", "section 2, definition of “dwelling”"),
    (dwelling + exceptions, "section 2"),
    (dwelling + exceptions + define("pet"), "section 2, definition of “dwelling”"),
    ("<hcontainer>{dwelling}{exceptions}</hcontainer>", "section 2, definition of “dwelling”"),
  )
  expect report_on(section(1, prose("dwelling")) + section(2, inside))
    .contains("- {cited}: it defines “dwelling”")
  expect contents.lines(law_of(section(2, inside.replace("eId='list'", ""))))[1..3]
    == ["  section 2, definition of “dwelling”", "    section 2, definition of “dwelling”(a)"]
}

test "a reference to the list that begins a definition brings its exceptions" {
  inside = dwelling + exceptions + each("", define("pet"))
  expect report_on(section(1, "<ref href='#list'/>") + section(2, inside), depth: 1)
    .contains("a hotel;")
}

// The blocks of an interpretation section. A definition's first words go at the %.
table Clause | xml: Str {
  block_list | "<blockList><listIntroduction>%</listIntroduction><item>a house#,</item></blockList>"
  finished   | "<blockList><listIntroduction>%</listIntroduction><item>a flat#.</item></blockList>"
  list       | "<list><intro><p>%</p></intro><point>a boat#,</point></list>"
  nested     | "<list><intro><list><intro>%</intro><point>a van#</point></list></intro><point>x</point></list>"
  unnumbered | "<level>%</level><point><num>(#)</num>a tent;</point>"
  paragraph  | "<p>“<def>term#</def>” means a cat;</p>"
  exceptions | "<blockList><listIntroduction>But not—</listIntroduction><item>an inn#;</item></blockList>"
  exception  | "<p>but not a hotel#;</p>"
  tabled     | "<table><tr><td>band#</td></tr></table>"
  opening    | "<p>In case#—</p>"
  sentence   | "<p>This is for case#.</p>"
}

type Clauses = List<Clause> where it.size <= 5

test "a definition reaches as far from a list's introduction as from a p before the list" (
  clauses: Clauses,
) {
  var inside = "", before = ""
  for at, clause in clauses {
    (xml, words) = (clause.xml.replace("#", "{at}"), "“<def>term{at}</def>” means—")
    inside.add(xml.replace("%", words))
    before.add(if xml.contains("%") { "<p>{words}</p>{xml.replace("%", "")}" } else { xml })
  }

  for at in 0..clauses.size {
    use = asked("term{at}")
    expect quoted(use + section(1, inside)) == quoted(use + section(1, before))
  }
}

test "a run is quoted whole if it isn't plain which definition a list of exceptions is in"
    with scenarios {
  body = """
    <section><num>1.</num><content><p>In this Act—</p>
      <blockList><listIntroduction>“<def>dwelling</def>” means—</listIntroduction>
      <item><num>(a)</num><p>a house, or</p></item>
      <item><num>(b)</num><p>a flat.</p></item></blockList>
      <blockList><listIntroduction>But it does not include—</listIntroduction>
      <item><num>(c)</num><p>a hotel;</p></item></blockList>
      <p>“<def>pet</def>” means a cat.</p></content></section>
    <section><num>2.</num><content><p>A dwelling must be dry.</p></content></section>
    """
  stdout = """
    Reading packet for section 2
    References are followed to depth 1.

    [1] section 2

    > 2.  A dwelling must be dry.

    Why it is here
    - section 2: you asked for it.

    [2] section 1

    > 1.  In this Act—
    >     “dwelling” means—
    >     (a) a house, or
    >     (b) a flat.
    >     But it does not include—
    >     (c) a hotel;
    >     “pet” means a cat.

    Why it is here
    - section 1: it defines “dwelling” for the whole law (no scope is marked). The
      term is used in section 2.

    References not followed
    - None of those that the file marks.

    """
  expect run_on(act(body), "2") == CommandResult { stdout }
}
