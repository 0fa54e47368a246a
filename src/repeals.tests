import server/scenarios { CommandResult }
import ./contents
import ./lookup
import ./main { run_on }
import ./markup
import ./reasons
import ./samples { act, define, law_of, packet_of, prose, report_on, section, see }

// The elements of the law below that may be marked, each with the name that a packet gives it.
table Spot | cited: Str {
  a        | "the law"
  b        | "the law"
  c        | "Part 1"
  d        | "part of Part 1"
  e        | "section 1"
  f        | "part of section 1"
  g        | "section 1(a)"
  h        | "part of section 1(a)"
  i        | "part of section 1(a)"
  j        | "section 1(b)"
  k        | "part of section 1(b)"
  l        | "part of section 1(b)"
  m        | "part of section 1(b)"
  n        | "part of section 1"
  o        | "section 2"
  p        | "part of section 2"
  q        | "nothing, since it has no words"
}

// A word that begins with @ spells the spots around it, outermost first.
const template = """
  <akomaNtoso %a><act %b><body>
    <part eId="part" %c><num>Part 1</num><heading %d>@abcd</heading>
      <section eId="s1" %e><num>1</num><intro %f><p>@abcef</p></intro>
        <point eId="a" %g><num>(a)</num>
          <p>@abceg <b %h>@abcegh <remark %i>@abceghi</remark></b></p>
        </point>
        <point eId="b" %j><num>(b)</num><p>@abcej</p>
          <table>
            <tr eId="row1" %k><td %l>@abcejkl</td><td><ref href="#s2">@abcejk</ref></td></tr>
            <tr eId="row2"><td %q> </td><td><item %m><num>(i)</num>@abcejm</item></td></tr>
          </table>
        </point>
        <wrapUp><p %n>@abcen</p></wrapUp>
      </section>
    </part>
    <section eId="s2" %o><num>2</num><content %p><p>@abop</p></content></section>
  </body></act></akomaNtoso>
  """

type Spots = List<Spot> where it.size <= 5

test "an excerpt names the outermost mark around each word that it shows" (removed: Spots) {
  var source = copy template
  for spot in Spot.all {
    status = if removed.has(spot) { "removed" } else { "edited" }
    source = source.replace("%{spot.name}", "status='{status}'")
  }

  for e_id in ["part", "s1", "a", "b", "row1", "row2", "s2"] {
    printed = packet_of(markup.read(source), e_id, depth: 1).lines()
    blocks = printed.split_where(line => line.is_empty()).map(block => copy block)
    for at, title in blocks {
      if not title[0].starts_with("[") { continue }
      names = (title + blocks[at + 1]).join(" ").words().filter_map(word => {
        spots = (try word.strip_prefix("@")).chars.filter_map(char => Spot.from_name("{char}"))
        "- {(try spots.first_where(spot => removed.has(spot))).cited}."
      })

      if names.is_empty() {
        expect blocks[at + 2][0] == "Why it is here"
      } else {
        expect blocks[at + 2] == ["Marked as repealed"] + Set.of(names).keys()
      }
    }
  }
}

test "a repealed <def> changes nothing for the law that's in force" {
  standing =
    section(1, prose("a working day, <term refersTo='#x'>it</term>")) + section(2, define("day"))
  def = "<def refersTo='#x' {each("", "scope='#s1'", "scope='#gone'")}"
  term = each("day", "days", "working day")
  repealed = each(
    "<p>{def} status='removed'>{term}</def></p>",
    "<p status='removed'>{def} status='edited'>{term}</def></p>",
    "<p>{def}><b status='removed'>{term}</b></def></p>",
  )
  expect report_on(standing + section(3, repealed), depth: 1) == report_on(standing, depth: 1)
}

test "a repealed definition in a run stays apart from the others, and keeps its citation" {
  run = section(2, "{define("day")}<p status='removed'><def>rent</def> is money</p>")
  expect report_on(section(1, prose("day")) + run, depth: 1)
    .contains("> 2 day is something > [...] Why it")
  expect report_on(section(1, prose(see(2))) + run, depth: 1)
    .contains("rent is money Marked as repealed - part of section 2. Why it")
  expect lookup.find(law_of(run), "section 2, definition of “rent”").size == 1
}

test "a repealed picture is flagged" {
  expect report_on(section(1, prose("<img status='removed'/>")), depth: 1)
    .contains("[repealed: [image not shown]] Marked as repealed - part of section 1.")
}

test "a partly repealed term is defined and cited by its words in force" {
  run = section(2, define("dwelling<span status='removed'> house</span>") + define("pet"))
  expect report_on(section(1, prose("a dwelling")) + run, depth: 1)
    .contains("- section 2, definition of “dwelling”: it defines “dwelling” for")
  expect contents.lines(law_of(run))[1] == "  section 2, definition of “dwelling”"
}

// Pieces of a sentence, which make other terms and citations if they're run together.
const scraps: List<Text> = [
  "working ", "day", "days ", "working day", "section 3", "section ", "3", "4", "sub", " ", ", ",
  " and 4", " to 4", " of the Rates Act", "<sup>1</sup>", "<remark>day</remark>",
]

type Scrap = Int where 0 <= it < scraps.size
type Scraps = List<Scrap> where it.size <= 3

fn text_of(drawn: Scraps) -> Text { drawn.map(at => scraps[at]).join("") }

// The terms and the references that are found in the words, when they're put at the % in `around`.
fn found_in(words: Str, around: Str) -> Set<Text> {
  others = section(3, define("day")) + section(4, define("working day")) + section(34, "")
  law = law_of(section(1, around.replace("%", words)) + others, is_wording_read: true)
  Set.of(law.provisions.flat_map(provision => {
    provision.uses.flat_map(use => use.definitions).map(at => law.definitions[at].words)
      + provision.references.map(reference => "{reference.words}: {reference.target}")
  }))
}

test "repealed words and the rest of their sentence are each read by themselves" (
  before: Scraps,
  repealed: Scraps,
  after: Scraps,
) {
  (first, words, last) = (text_of(before), text_of(repealed), text_of(after))
  bare = words.replace("<remark>day</remark>", "")
  gap = if bare.starts_with(" ") and bare.ends_with(" ") { " " } else { "" }
  for around in [
    "<p>%</p>",
    "<p status='removed'>%</p>",
    "<p><b status='removed'>%</b></p>",
    "<ul><li>%</li></ul>",
    "<table><tr><td>%</td></tr></table>",
  ] {
    expect found_in("{first}<span status='removed'>{words}</span>{last}", around)
      == found_in(first + gap + last, around).union(found_in(words, around))
  }
}

test "a defined term, a marked term and a number are read as if their repealed words were gone" {
  body = section(1, "<heading><term>late %fee%</term></heading>{prose("a working day, section 4")}")
    + section(2, define("%work%ing %day%") + define("late fee") + define("pet"))
    + "<section><num>%4%.</num></section>"
  (spot, words) = (each(1..=body.count("%")), each("3", "old ", " house"))
  pieces = body.split('%').list()
  amended = pieces[..spot].join("") + "<i status='removed'>{words}</i>" + pieces[spot..].join("")
  expect reasons_in(amended) == reasons_in(pieces.join(""))
  expect reasons_in(amended).size == 4
}

fn reasons_in(body: Str) -> List<List<Text>> {
  law = law_of(body, is_wording_read: true)
  reasons.explain(law, packet_of(law, depth: 1).packet).values()
}

test "a repealed definition displaces nothing, and a repealed section is flagged" with scenarios {
  body = """
    <section eId='sec_1'><num>1.</num>
      <content><p>In this Act, “<def>rent</def>” means any sum paid for a home.</p></content></section>
    <part eId='part_2'><num>Part 2</num>
    <section eId='sec_2' status='removed'><num>2.</num>
      <content><p>In this Part, “<def scope='#part_2'>rent</def>” does not include a service charge.</p></content></section>
    <section eId='sec_3'><num>3.</num>
      <content><p>Rent may be raised under <ref href='#sec_4'>section 4</ref>.</p></content></section>
    <section eId='sec_4' status='removed'><num>4.</num>
      <content><p>No notice is needed.</p></content></section>
    </part>
    """
  stdout = """
    Reading packet for section 3
    References are followed to depth 1.

    [1] section 3 (under Part 2)

    > 3.  Rent may be raised under section 4.

    Why it is here
    - section 3: you asked for it.

    [2] section 1

    > 1.  In this Act, “rent” means any sum paid for a home.

    Why it is here
    - section 1: it defines “rent” for the whole law (no scope is marked). The
      term is used in section 3.

    [3] section 4 (under Part 2)

    > 4.  No notice is needed.

    Marked as repealed
    - section 4.

    Why it is here
    - section 4: it is referred to in section 3.

    References not followed
    - None of those that the file marks.

    """
  expect run_on(act(body), "3") == CommandResult { stdout }
}

test "the outermost repealed elements are named" with scenarios {
  body = """
    <section eId='sec_1'><num>1.</num><heading>Entry</heading>
    <subsection eId='sec_1__subsec_1'><num>(1)</num>
      <content><p>An owner may enter by day.</p><p status='removed'>No warning is needed.</p></content></subsection>
    <subsection eId='sec_1__subsec_2' status='removed'><num>(2)</num>
      <content><p>An owner may enter by night.</p></content></subsection>
    <subsection eId='sec_1__subsec_3' status='edited'><num>(3)</num>
      <content><p>See <ref href='#sec_2'>section 2</ref>.</p></content></subsection></section>
    <part eId='part_2' status='removed'><num>Part 2</num><heading>Keys</heading>
    <section eId='sec_2' status='removed'><num>2.</num>
      <content><p>An owner may keep a key.</p></content></section>
    <section eId='sec_3'><num>3.</num><content><p>Locks may be changed.</p></content></section>
    </part>
    """
  stdout = """
    Reading packet for section 1
    References are followed to depth 1.

    [1] section 1

    > 1.  Entry
    >     (1) An owner may enter by day.
    >         No warning is needed.
    >     (2) An owner may enter by night.
    >     (3) See section 2.

    Marked as repealed
    - part of section 1(1).
    - section 1(2).

    Why it is here
    - section 1: you asked for it.

    [2] section 2 (under Part 2 Keys)

    > 2.  An owner may keep a key.

    Marked as repealed
    - Part 2.

    Why it is here
    - section 2: it is referred to in section 1(3).

    References not followed
    - None of those that the file marks.

    """
  expect run_on(act(body), "1") == CommandResult { stdout }
}

test "words that are repealed in mid-sentence are labeled, and read past" with scenarios {
  body = """
    <section><num>1.</num><content><p>“<def>day</def>” includes a Sunday;</p>
      <p>“<def>working day</def>” means Monday to Friday.</p></content></section>
    <section><num>2.</num>
      <content><p>Despite section <span status='removed'>3</span><ins>4</ins>, pay within 5 <span status='removed'>working </span>days.</p></content></section>
    <section><num>3.</num><content><p>Three.</p></content></section>
    <section><num>4.</num><content><p>Four.</p></content></section>
    <section><num>34.</num><content><p>Thirty-four.</p></content></section>
    """
  stdout = """
    Reading packet for section 2
    References are followed to depth 1.

    [1] section 2

    > 2.  Despite section [repealed: 3]4, pay within 5 [repealed: working] days.

    Marked as repealed
    - part of section 2.

    Why it is here
    - section 2: you asked for it.

    [2] section 1

    > 1.  “day” includes a Sunday;
    >     [...]

    Why it is here
    - section 1, definition of “day”: it defines “day” for the whole law (no scope
      is marked). The term is used in section 2.

    [3] section 4

    > 4.  Four.

    Why it is here
    - section 4: it seems to be referred to in section 2.

    References not followed
    - None of those that were found.

    """
  expect run_on(act(body), "2 --wording") == CommandResult { stdout }
}

test "a term is found across repealed words" with scenarios {
  body = """
    <section><num>1.</num><content><p>“<def>day</def>” includes a Sunday;</p>
      <p>“<def>working day</def>” means Monday to Friday.</p></content></section>
    <section><num>2.</num>
      <content><p>Pay within 5 working <span status='removed'>or banking </span>days.</p></content></section>
    <section><num>3.</num><content><p>Three.</p></content></section>
    <section><num>4.</num><content><p>Four.</p></content></section>
    <section><num>34.</num><content><p>Thirty-four.</p></content></section>
    """
  stdout = """
    Reading packet for section 2
    References are followed to depth 1.

    [1] section 2

    > 2.  Pay within 5 working [repealed: or banking] days.

    Marked as repealed
    - part of section 2.

    Why it is here
    - section 2: you asked for it.

    [2] section 1

    > 1.
    >     [...]
    >     “working day” means Monday to Friday.

    Why it is here
    - section 1, definition of “working day”: it defines “working day” for the
      whole law (no scope is marked). The term is used in section 2.

    References not followed
    - None of those that the file marks.

    """
  expect run_on(act(body), "2") == CommandResult { stdout }
}

test "repealed words are still searched, and a reference in deleted words is flagged"
    with scenarios {
  body = """
    <section><num>1.</num>
      <content><p>“<def><span status='removed'>private </span>dwelling</def>” means a home;</p>
      <p>“<def>pet</def>” means a cat.</p></content></section>
    <section eId='s2'><num>2.</num>
      <content><p>A dwelling must be dry <span status='removed'>under section 3 </span>all year.</p></content></section>
    <section><num>3.</num><content><p>Three.</p></content></section>
    <section><num>4.</num>
      <content><p><del>Despite <ref href='#s2'>section 2</ref>, </del>cellars may be damp.</p></content></section>
    """
  stdout = """
    Reading packet for section 2
    References are followed to depth 1.

    [1] section 2

    > 2.  A dwelling must be dry [repealed: under section 3] all year.

    Marked as repealed
    - part of section 2.

    Why it is here
    - section 2: you asked for it.

    [2] section 1

    > 1.  “[repealed: private] dwelling” means a home;
    >     [...]

    Marked as repealed
    - part of section 1, definition of “dwelling”.

    Why it is here
    - section 1, definition of “dwelling”: it defines “dwelling” for the whole law
      (no scope is marked). The term is used in section 2.

    [3] section 3

    > 3.  Three.

    Why it is here
    - section 3: it seems to be referred to in section 2.

    References not followed
    - None of those that were found.

    Other references to this provision
    - “section 2”, in section 4 (in deleted words).

    """
  expect run_on(act(body), "2 --wording") == CommandResult { stdout }
}
