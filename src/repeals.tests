import ./contents
import ./lookup
import ./markup
import ./reasons
import ./samples { define, law_of, packet_of, prose, report_on, section, see }

// The elements of the law below that may be marked, each with the name that a packet gives it.
table Spot | cited: Str {
  a        | "the law"
  b        | "the law"
  c        | "Part 1"
  d        | "part of Part 1"
  e        | "section 1"
  f        | "part of section 1"
  g        | "section 1(a)"
  h        | "part of section 1(a)"
  i        | "part of section 1(a)"
  j        | "section 1(b)"
  k        | "part of section 1(b)"
  l        | "part of section 1(b)"
  m        | "part of section 1(b)"
  n        | "part of section 1"
  o        | "section 2"
  p        | "part of section 2"
  q        | "nothing, since it has no words"
}

// A word that begins with @ spells the spots around it, outermost first.
const template = """
  <akomaNtoso %a><act %b><body>
    <part eId="part" %c><num>Part 1</num><heading %d>@abcd</heading>
      <section eId="s1" %e><num>1</num><intro %f><p>@abcef</p></intro>
        <point eId="a" %g><num>(a)</num>
          <p>@abceg <b %h>@abcegh <remark %i>@abceghi</remark></b></p>
        </point>
        <point eId="b" %j><num>(b)</num><p>@abcej</p>
          <table>
            <tr eId="row1" %k><td %l>@abcejkl</td><td><ref href="#s2">@abcejk</ref></td></tr>
            <tr eId="row2"><td %q> </td><td><item %m><num>(i)</num>@abcejm</item></td></tr>
          </table>
        </point>
        <wrapUp><p %n>@abcen</p></wrapUp>
      </section>
    </part>
    <section eId="s2" %o><num>2</num><content %p><p>@abop</p></content></section>
  </body></act></akomaNtoso>
  """

type Spots = List<Spot> where it.size <= 5

test "an excerpt names the outermost mark around each word that it shows" (removed: Spots) {
  var source = copy template
  for spot in Spot.all {
    status = if removed.has(spot) { "removed" } else { "edited" }
    source = source.replace("%{spot.name}", "status='{status}'")
  }

  for e_id in ["part", "s1", "a", "b", "row1", "row2", "s2"] {
    printed = packet_of(markup.read(source), e_id, depth: 1).lines()
    blocks = printed.split_where(line => line.is_empty()).map(block => copy block)
    for at, title in blocks {
      if not title[0].starts_with("[") { continue }
      names = (title + blocks[at + 1]).join(" ").words().filter_map(word => {
        spots = (try word.strip_prefix("@")).chars.filter_map(char => Spot.from_name("{char}"))
        "- {(try spots.first_where(spot => removed.has(spot))).cited}."
      })

      if names.is_empty() {
        expect blocks[at + 2][0] == "Why it is here"
      } else {
        expect blocks[at + 2] == ["Marked as repealed"] + Set.of(names).keys()
      }
    }
  }
}

test "the list of provisions flags each repealed heading or term that it shows" {
  (body, line) = each(
    ("<section %><num>1</num><heading>Keys</heading></section>", "section 1: Keys"),
    ("<part %><rule><num>1</num><heading>Keys</heading></rule></part>", "rule 1: Keys"),
    ("<attachment %><heading>Forms</heading></attachment>", "Forms"),
    ("<item><p %><def>key</def> is this</p></item>", "definition of “key”"),
  )
  (mark, flag) = each(("", ""), ("status='removed'", " (has repealed words)"))
  expect contents.lines(law_of(body.replace("%", mark))) == [line + flag]
}

test "the list of provisions labels a partly repealed heading, and gives the number in force" {
  (inside, line) = each(
    ("<num>1</num><heading><b>Old</b> keys</heading>", "rule 1: Old keys"),
    (
      "<num>1</num><heading><b %>Old</b> keys</heading>",
      "rule 1: [repealed: Old] keys (has repealed words)",
    ),
    ("<num><b %>3</b><ins>4</ins>.</num>", "rule 4"),
    ("<num><b %>a</b><ins>b</ins>.</num>", "rule b"),
    ("<num><b %>a</b>.</num>", "rule a"),
    ("<num>Rule <b %>3</b></num>", "Rule 3"),
  )
  body = "<rule>{inside.replace("%", "status='removed'")}</rule>"
  expect contents.lines(law_of(body)) == [line]
}

test "a repealed <def> changes nothing for the law that's in force" {
  standing =
    section(1, prose("a working day, <term refersTo='#x'>it</term>")) + section(2, define("day"))
  def = "<def refersTo='#x' {each("", "scope='#s1'", "scope='#gone'")}"
  term = each("day", "days", "working day")
  repealed = each(
    "<p>{def} status='removed'>{term}</def></p>",
    "<p status='removed'>{def} status='edited'>{term}</def></p>",
    "<p>{def}><b status='removed'>{term}</b></def></p>",
  )
  expect report_on(standing + section(3, repealed), depth: 1) == report_on(standing, depth: 1)
}

test "a repealed definition in a run stays apart from the others, and keeps its citation" {
  run = section(2, "{define("day")}<p status='removed'><def>rent</def> is money</p>")
  expect report_on(section(1, prose("day")) + run, depth: 1)
    .contains("> 2 day is something > [...] Why it")
  expect report_on(section(1, prose(see(2))) + run, depth: 1)
    .contains("rent is money Marked as repealed - part of section 2. Why it")
  expect lookup.find(law_of(run), "section 2, definition of “rent”").size == 1
}

test "a repealed picture is flagged" {
  expect report_on(section(1, prose("<img status='removed'/>")), depth: 1)
    .contains("[repealed: [image not shown]] Marked as repealed - part of section 1.")
}

test "a partly repealed term is defined and cited by its words in force" {
  run = section(2, define("dwelling<span status='removed'> house</span>") + define("pet"))
  expect report_on(section(1, prose("a dwelling")) + run, depth: 1)
    .contains("- section 2, definition of “dwelling”: it defines “dwelling” for")
  expect contents.lines(law_of(run))[1] == "  section 2, definition of “dwelling”"
}

// Pieces of a sentence, which make other terms and citations if they're run together.
const scraps: List<Text> = [
  "working ", "day", "days ", "working day", "section 3", "section ", "3", "4", "sub", " ", ", ",
  " and 4", " to 4", " of the Rates Act", "<sup>1</sup>", "<remark>day</remark>",
]

type Scrap = Int where 0 <= it < scraps.size
type Scraps = List<Scrap> where it.size <= 3

fn text_of(drawn: Scraps) -> Text { drawn.map(at => scraps[at]).join("") }

// The terms and the references that are found in the words, when they're put at the % in `around`.
fn found_in(words: Str, around: Str) -> Set<Text> {
  others = section(3, define("day")) + section(4, define("working day")) + section(34, "")
  law = law_of(section(1, around.replace("%", words)) + others, is_wording_read: true)
  Set.of(law.provisions.flat_map(provision => {
    provision.uses.flat_map(use => use.definitions).map(at => law.definitions[at].words)
      + provision.references.map(reference => "{reference.words}: {reference.target}")
  }))
}

test "repealed words and the rest of their sentence are each read by themselves" (
  before: Scraps,
  repealed: Scraps,
  after: Scraps,
) {
  (first, words, last) = (text_of(before), text_of(repealed), text_of(after))
  bare = words.replace("<remark>day</remark>", "")
  gap = if bare.starts_with(" ") and bare.ends_with(" ") { " " } else { "" }
  for around in [
    "<p>%</p>",
    "<p status='removed'>%</p>",
    "<p><b status='removed'>%</b></p>",
    "<ul><li>%</li></ul>",
    "<table><tr><td>%</td></tr></table>",
  ] {
    expect found_in("{first}<span status='removed'>{words}</span>{last}", around)
      == found_in(first + gap + last, around).union(found_in(words, around))
  }
}

test "a defined term, a marked term and a number are read as if their repealed words were gone" {
  body = section(1, "<heading><term>late %fee%</term></heading>{prose("a working day, section 4")}")
    + section(2, define("%work%ing %day%") + define("late fee") + define("pet"))
    + "<section><num>%4%.</num></section>"
  (spot, words) = (each(1..=body.count("%")), each("3", "old ", " house"))
  pieces = body.split('%').list()
  amended = pieces[..spot].join("") + "<i status='removed'>{words}</i>" + pieces[spot..].join("")
  expect reasons_in(amended) == reasons_in(pieces.join(""))
  expect reasons_in(amended).size == 4
}

fn reasons_in(body: Str) -> List<List<Text>> {
  law = law_of(body, is_wording_read: true)
  reasons.explain(law, packet_of(law, depth: 1).packet).values()
}
