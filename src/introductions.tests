// Which words come with a list's item.
import server/scenarios { CommandResult }
import ./main { run_on }
import ./samples { act, asked, define, prose, quoted, report_on, section, see }

test "an item comes with the words around each list that it's in" {
  expect quoted(section(1, """
    <intro><p>Nobody may—</p></intro>
    <point><content><p>smoke, or</p></content></point>
    <point><content><blockList>
      <listIntroduction>keep—</listIntroduction>
      <item><p>a cat, or</p></item><item eId="asked"><p>a dog,</p></item>
    </blockList></content></point>
    <wrapUp><p>without consent.</p></wrapUp>
    """))
    == ["1", "Nobody may—", "keep—", "a dog,", "without consent."]
}

test "an ordinary paragraph before a list introduces it" {
  list = each(
    "<blockList><item eId='asked'><p>a dog</p></item></blockList>",
    "<ul><li eId='asked'>a dog</li><li>a cat</li></ul>",
  )
  expect quoted(section(1, "<content><p>Do not keep:</p>{list}</content>"))
    == ["1", "Do not keep:", "a dog"]
}

test "a reference in introductory words is followed" {
  list = "<list><intro><p>{see(1)}</p></intro>{asked("Item.")}</list>"
  expect quoted(list + section(1, prose("End.")), 1) == ["see 1", "Item.", "1", "End."]
}

test "introductory words that hold several definitions stay with each item" {
  expect quoted(section(1, "<intro>{define("cat")}{define("dog")}</intro>{asked("Item.")}"))
    == ["1", "cat is something", "dog is something", "Item."]
}

test "an item keeps its introduction when a definition comes between them" {
  expect quoted(section(1, """
    <p>An owner (the <def>payer</def>) must do these.</p><p>A <def>fee</def> is money.</p>
    <ul><li eId="asked">pay</li></ul>
    """))
    == ["1", "An owner (the payer) must do these.", "A fee is money.", "pay"]
}

test "a note after introductory words doesn't part them from their list" {
  note = "<authorialNote><p>Added in 1990</p></authorialNote>"
  definitions = "{define("cat")}<p>In winter—{note}</p>{define("fuel")}"
  expect quoted(asked("fuel") + section(1, definitions))
    == ["fuel", "1", "In winter—[note: Added in 1990]", "fuel is something"]

  expect quoted(section(1, """
    <p>An owner (the <def>payer</def>) must do these.</p><p>A <def>fee</def> is money.{note}</p>
    <ul><li eId="asked">pay</li></ul>
    """))
    .has("An owner (the payer) must do these.")
}

test "a row, or an item after a quotation, keeps its introduction" {
  list = each(
    "<p>A <def>fee</def> is money.</p><table><tr eId='asked'><td>pay</td></tr></table>",
    "<p>A <def>fee</def> is “money.”</p><ul><li eId='asked'>pay</li></ul>",
  )
  expect quoted(section(1, "<p>An owner (the <def>payer</def>) must do these.</p>{list}"))
    .has("An owner (the payer) must do these.")
}

test "an item comes with the lists inside its intro and its wrapUp" with scenarios {
  body = """
    <section><num>1.</num><intro><p>If the tenant—</p><blockList>
      <item><num>(i)</num><p>keeps a pet, and</p></item>
      <item><num>(ii)</num><p>is warned under <ref href='#s3'>section 3</ref>,</p></item></blockList>
      <p>the landlord may—</p></intro><paragraph><num>(a)</num>
      <content><p>end the lease, or</p></content></paragraph><paragraph><num>(b)</num>
      <content><p>raise the rent,</p></content></paragraph>
      <wrapUp><p>unless—</p><ul><li>the tenant is ill.</li></ul></wrapUp></section>
    <section><num>2.</num><content><p>“<def>pet</def>” means a cat.</p></content></section>
    <section eId='s3'><num>3.</num><content><p>Three.</p></content></section>
    """
  stdout = """
    Reading packet for section 1(a)
    References are followed to depth 0.

    [1] section 1

    > 1.  If the tenant—
    >     (i) keeps a pet, and
    >     (ii) is warned under section 3,
    >     the landlord may—
    >     (a) end the lease, or
    >     [...]
    >     unless—
    >         the tenant is ill.

    Why it is here
    - section 1: its words introduce or complete what is quoted from it.
    - section 1(a): you asked for it.

    [2] section 2

    > 2.  “pet” means a cat.

    Why it is here
    - section 2: it defines “pet” for the whole law (no scope is marked). The term
      is used in section 1(i).

    References not followed
    - “section 3” <#s3>, in section 1(ii): it is beyond depth 0.

    """
  expect run_on(act(body), "'1(a)' --depth 0") == CommandResult { stdout }
}

test "whatever is in a list's opening or closing words is in its item's excerpt, for one reason" {
  name = each("intro", "listIntroduction", "wrapUp", "listWrapUp", "wrap", "listWrap")
  inside = each(
    "<ul><li>one</li><li><ol><li>two</li></ol></li></ul>",
    "<p><mod><quotedStructure><rule><num>one</num><p>two</p></rule></quotedStructure></mod></p>",
    "<blockList><listIntroduction>one</listIntroduction></blockList><tblock>two</tblock>",
  )
  kind = each("rule", "part")
  report = report_on("<{kind}><num>A</num><{name}>{inside}</{name}>{section(1, "")}</{kind}>")
  expect report.replace("> ", "").contains(
    "A one two 1 Why it is here - {kind} A: its words introduce or complete what is quoted from it. - "
  )
  expect report.count("introduce") == 1
}

test "an item comes with an introduction that's an unnumbered provision" {
  expect quoted(section(1, """
    <subparagraph><content><p>A landlord must not—</p></content></subparagraph>
    <list>
      <point eId="asked"><num>(a)</num><content><p>change the locks, or</p></content></point>
      <point><num>(b)</num><content><p>cut off the water.</p></content></point>
    </list>
    """))
    == ["1", "A landlord must not—", "(a)", "change the locks, or"]
}

test "an unnumbered introduction counts as the words of the provision around it" {
  kind = each("rule", "part")
  body = "<{kind}><num>A</num><level>By day, {see(3)}—</level>{section(1, "")}</{kind}>"
  report = report_on(body + section(2, define("day")) + section(3, ""), depth: 1)
  expect report.contains(
    "[1] {kind} A > A By day, see 3— > 1 Why it is here - {kind} A: its words introduce or"
  )
  expect report.contains("- section 2: it defines “day”")
  expect report.contains("- section 3: it is referred to in")
}

// What a piece of a section does for an introduction that comes before it.
type Effect = replaces | takes | shares | ends | passes

// # stands for the piece's position. The eId is on what's asked for.
table Piece | effect: Effect | xml: Str {
  dash      | :replaces      | "<subparagraph eId='p#'><p>words#—</p></subparagraph>"
  colon     | :replaces      | "<hcontainer eId='p#'><p>words#.</p><p>So: </p></hcontainer>"
  annotated | :replaces      | "<level eId='p#'><p>[words#:-]<sup>1</sup></p><p><remark>Added.</remark></p></level>"
  repealed  | :replaces      | "<level eId='p#'><p><b status='removed'>words#–</b></p></level>"
  amended   | :replaces      | "<level eId='p#'><p>words#—<b status='removed'> smoke.</b></p></level>"
  listing   | :replaces      | "<level eId='p#'>If<ul><li>words#,</li></ul>then—</level>"
  list      | :takes         | "<list><intro>Then</intro><point>x</point><point eId='p#'>words#.</point></list>"
  bullets   | :takes         | "<ul><li eId='p#'>words#.</li></ul>"
  wrapped   | :takes         | "<level><blockList><item eId='p#'>words#.</item></blockList></level>"
  numbered  | :shares        | "<point eId='p#'><num>(#)</num>words#;</point>"
  leading   | :shares        | "<point eId='p#'><num>(#)</num>words#—</point>"
  divided   | :shares        | "<point><num>(#)</num><level eId='p#'>words#—</level></point>"
  sentence  | :ends          | "<proviso eId='p#'>words#.<remark>See:</remark></proviso>"
  between   | :ends          | "<p>And also</p>"
  note      | :passes        | "<p><remark>Added.</remark></p>"
}

type Pieces = List<Piece> where it.size <= 6

test "an unnumbered introduction comes with just the list or the numbered run after it" (
  pieces: Pieces,
) {
  body = List.filled_by(pieces.size, at => pieces[at].xml.replace("#", "{at}")).join("")
  var introduction: Int? = none, is_in_run = false
  for at, piece in pieces {
    if piece.effect == :takes and is_in_run { introduction = none }
    if piece.effect != :passes { is_in_run = piece.effect == :shares }
    if piece.xml.contains("eId") {
      text = quoted(section(1, body.replace("'p{at}'", "'asked'"))).join(" ")
      for other in 0..pieces.size {
        is_due = other == at or (other == introduction and piece.effect is :takes | :shares)
        expect text.contains("words{other}") == is_due
      }
    }

    if piece.effect == :replaces { introduction = at }
    if piece.effect is :takes | :ends { introduction = none }
  }
}

test "a preamble isn't taken for the introduction to every section" {
  preamble = "<preamble><p>Be it enacted as follows:—</p></preamble>"
  expect quoted("{preamble}<body><section eId='asked'><num>1</num></section></body>") == ["1"]
}

test "a term in an item's unnumbered introduction brings its definition" with scenarios {
  body = """
    <section><num>1.</num><subparagraph>
      <content><p>A landlord must not—</p></content></subparagraph><point><num>(a)</num>
      <content><p>change the locks, or</p></content></point><point><num>(b)</num>
      <content><p>cut off the water.</p></content></point></section>
    <section><num>2.</num>
      <content><p>“<def>landlord</def>” includes an agent.</p></content></section>
    """
  stdout = """
    Reading packet for section 1(b)
    References are followed to depth 1.

    [1] section 1

    > 1.  A landlord must not—
    >     [...]
    >     (b) cut off the water.

    Why it is here
    - section 1: its words introduce or complete what is quoted from it.
    - section 1(b): you asked for it.

    [2] section 2

    > 2.  “landlord” includes an agent.

    Why it is here
    - section 2: it defines “landlord” for the whole law (no scope is marked). The
      term is used in section 1.

    References not followed
    - None of those that the file marks.

    """
  expect run_on(act(body), "1(b)") == CommandResult { stdout }
}
