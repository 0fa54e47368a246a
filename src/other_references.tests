import server/scenarios { CommandResult }
import ./main { run_on }
import ./samples { act, law_of, on_one_line, packet_of, prose, section, see }

// The entries in the packet for the provision with this eId, each on one line.
fn entries(body: Str, e_id: Str = "s1", is_wording_read: Bool = false) -> List<Text> {
  printed = packet_of(law_of(body, is_wording_read), e_id).lines()
  start = printed.find_where(line => line == "Other references to this provision") else return []
  text = " " + on_one_line(printed[start + 1..])
  text.split_text(" - ").list()[1..].map(entry => copy entry)
}

const tree = """
  <part eId='part'><num>Part 1</num>
    <section eId='s1'><num>1</num>
      <point eId='a'><num>(a)</num></point>
      <point eId='b'><num>(b)</num><p eId='words'>Text.</p><point eId='i'><num>(i)</num></point></point>
      <point eId='c'><num>(c)</num></point>
    </section>
    <section eId='s2'><num>2</num></section>
  </part>
  """

test "a reference counts if it leads to the provision, into it or around it" {
  (address, counts) = each(
    ("href='#b'", true),
    ("href='~words'", true),
    ("href='#i'", true),
    ("href='#s1'", true),
    ("href='#part'", true),
    ("href='#a'", false),
    ("href='#c'", false),
    ("href='#s2'", false),
    ("href='/other#b'", false),
    ("href='#a' upTo='#c'", true),
    ("href='#i' upTo='#s2'", true),
    ("href='#part' upTo='#a'", false),
    ("href='#c' upTo='#s2'", false),
    ("href='#c' upTo='#a'", false),
    ("href='#b' upTo='#gone'", false),
  )
  expect entries(tree + section(3, prose("<ref {address}>that</ref>")), "b")
    == if counts { ["“that”, in section 3."] } else { [] }
}

test "entries are in the order of their words, even where those close a list" {
  item = "<point><num>(a)</num>{prose("<ref href='#s1'>second</ref>")}</point>"
  inside = "<intro><p><ref href='#s1'>first</ref></p></intro>{item}"
    + "<wrapUp><p><ref href='#s1'>third</ref>, <ref href='#s1'>first</ref></p></wrapUp>"
  expect entries(section(1, "") + section(2, inside), is_wording_read: each(false, true))
    == ["“first”, in section 2.", "“second”, in section 2(a).", "“third”, in section 2."]
}

test "an entry has the nearest heading that has words, without its notes" {
  (heading, under) = each(
    ("<heading>Keys<authorialNote><p>Added.</p></authorialNote></heading>", "Keys"),
    ("<heading>Keys</heading><subheading>Spares</subheading>", "Keys"),
    ("<heading><del>Keys</del></heading>", "Homes"),
    ("", "Homes"),
  )
  inside = section(2, "{heading}<ul><li>{see(1)}</li></ul>")
  expect entries(section(1, "") + "<part><heading>Homes</heading>{inside}</part>")
    == ["“see 1”, in section 2, under “{under}”."]
}

test "a reference in quoted words isn't listed, though one beside them is" {
  points = "<point eId='a'><num>(a)</num>{see(1)}</point><point><num>(b)</num>{see(1)}</point>"
  expect entries(section(1, "<heading>Keys, {see(1)}</heading><p>{see(1)}</p>{points}"), "a")
    == ["“see 1”, in section 1(b), under “Keys, see 1”."]
}

test "a reference in a heading that's only in an excerpt's title is listed" {
  body = "<part eId='part'><num>Part 1</num><heading>{see(1)}</heading>{section(1, "")}</part>"
  expect entries(body) == ["“see 1”, in Part 1, under “see 1”."]
  expect entries(body, "part") == []
}

test "a marked reference counts in a note, in deleted words and in quoted text" {
  aside = each("authorialNote", "del", "quotedText")
  expect entries(section(1, "") + section(2, prose("<{aside}>{see(1)}</{aside}>")))
    == ["“see 1”, in section 2{if aside == "del" { " (in deleted words)" } else { "" }}."]
}

type Wrapper = del | ins | remark | quotedText | blockList
type Wrappers = List<Wrapper> where it.size <= 3

test "an entry says first whether it's in deleted words, however deep" (
  wrappers: Wrappers,
  is_repealed: Bool,
) {
  var words = if is_repealed { "<b status='removed'>{see(1)}</b>" } else { see(1) }
  for wrapper in wrappers { words = "<{wrapper.name}>{words}</{wrapper.name}>" }
  deleted = if wrappers.has(:del) { " (in deleted words)" } else { "" }
  repealed = if is_repealed { " (has repealed words)" } else { "" }
  standing = "<ref href='#s1'>that<del> one</del></ref>"
  expect entries(section(1, "") + section(2, "<heading>Keys</heading>{prose(words + standing)}"))
    == [
      "“see 1”, in section 2, under “Keys”{deleted}{repealed}.",
      "“that”, in section 2, under “Keys”.",
    ]
}

test "a reference whose own words are all deleted is in deleted words" {
  expect entries(section(1, "") + section(2, prose("<ref href='#s1'><del>that</del></ref>")))
    == ["“”, in section 2 (in deleted words)."]
}

test "a citation is listed once, and apart from a mark with the same words" {
  body = tree + section(3, prose("<ref href='#s1'>sections 1 and 2</ref>; sections 1 and 2"))
  expect entries(body, "part", is_wording_read: true) == [
    "“sections 1 and 2”, in section 3.",
    "“sections 1 and 2”, in section 3 (read from its wording).",
  ]
}

test "another law's Schedule leads nowhere" {
  schedule = "<attachment eId='it'><num>Schedule 1</num></attachment>"
  words = "Schedule 1 to the Rates Act, and Schedule 1 to this Act"
  expect entries(section(1, prose(words)) + schedule, "it", is_wording_read: true)
    == ["“Schedule 1 to this Act”, in section 1 (read from its wording)."]
}

test "an entry is flagged if it shows repealed words" {
  (body, entry) = each(
    ("<rule %><num>2</num>{see(1)}</rule>", "“see 1”, in rule 2"),
    ("<rule><num>2</num><p %>{see(1)}</p></rule>", "“see 1”, in rule 2"),
    ("<rule><num>2</num><a href='#s1'>see <b><i %>1</i></b></a></rule>", "“see 1”, in rule 2"),
    (
      "<part><heading>Old <b %>keys</b></heading>{section(2, see(1))}</part>",
      "“see 1”, in section 2, under “Old keys”",
    ),
    (
      section(
        2,
        "<heading><remark>Added.</remark></heading><subheading %>Keys</subheading>{see(1)}",
      ),
      "“see 1”, in section 2, under “Keys”",
    ),
    (
      "<item><p><def %>key</def> is—</p><point><num>(a)</num>{see(1)}</point></item>",
      "“see 1”, in definition of “key”(a)",
    ),
    (
      "<attachment><heading %>Forms</heading><rule><num>2</num><heading>Keys</heading>{see(1)}</rule></attachment>",
      "“see 1”, in Forms, rule 2, under “Keys”",
    ),
  )
  (mark, flag) = each(("", ""), ("status='removed'", " (has repealed words)"))
  expect entries(section(1, "") + body.replace("%", mark)) == ["{entry}{flag}."]
}

test "an entry from wording is flagged if its citation is repealed, and has no other repealed words" {
  (words, entry) = each(
    ("<b %>See section 1 now</b>", "“section 1”, in section 2 (has repealed words)"),
    ("<b %>article</b><ins>section</ins> 1", "“section 1”, in section 2"),
    ("section 1 of this <b %>Part</b> Act", "“section 1 of this Act”, in section 2"),
    ("section 1<sup><b %>a</b></sup>", "“section 1”, in section 2"),
  )
  body = section(1, "") + section(2, prose(words.replace("%", "status='removed'")))
  expect entries(body, is_wording_read: true) == ["{entry} (read from its wording)."]
}

test "an entry isn't flagged for repealed words that it doesn't show" {
  note = "<remark><b %>Added.</b></remark><remark %>Amended.</remark>"
  words = "<b %>Old </b>section{note}1<b %>, old</b> <ref href='#s1'>that{note}</ref>"
  inside = section(2, "<heading>Keys{note}</heading>{prose(words)}")
  body = section(1, "") + "<part><heading %>Homes</heading>{inside}</part>"
  expect entries(body.replace("%", "status='removed'"), is_wording_read: true) == [
    "“section 1”, in section 2, under “Keys” (read from its wording).",
    "“that”, in section 2, under “Keys”.",
  ]
}

test "an entry doesn't run repealed words into those that replace them" {
  (written, shown) = each(
    ("section <b %>3</b><ins>1</ins>", "section 1"),
    ("section 1<ins>(a)</ins><b %>(b)</b>.", "section 1(a)."),
    ("<b %>sub</b>section 1", "section 1"),
  )
  words = written.replace("%", "status='removed'")
  inside = "<heading>{words}</heading>{prose("<ref href='#s1'>{words}</ref>")}"
  expect entries(section(1, "") + section(2, inside))
    == ["“{shown}”, in section 2, under “{shown}”."]
}

test "a packet ends with the references to its provision, into it and around it" with scenarios {
  body = """
    <section><num>1.</num>
      <content><p>A lodger can’t rely on <ref href='#part_2'>Part 2</ref>.</p></content></section>
    <part eId='part_2'><num>Part 2</num><heading>Eviction</heading>
    <section eId='sec_3'><num>3.</num><heading>Arrears</heading>
      <subsection eId='sec_3_1'><num>(1)</num><intro><p>A lease ends if—</p></intro>
      <paragraph eId='sec_3_1_a'><num>(a)</num>
      <content><p>rent is late; or</p></content></paragraph>
      <paragraph><num>(b)</num><content><p>the home is empty.</p></content></paragraph></subsection>
      <subsection eId='sec_3_2'><num>(2)</num>
      <content><p>In winter, <ref href='#sec_3_1_a'>subsection (1)(a)</ref> is suspended.</p></content></subsection></section>
    <section><num>4.</num><heading>Seasons</heading>
      <content><p>Winter, in <ref href='#sec_3_2'>section 3(2)</ref>, ends in March.</p></content></section>
    <section><num>5.</num><heading>Hardship</heading>
      <subsection><num>(1)</num><content><p>Hardship may be pleaded.</p></content></subsection>
      <subsection><num>(2)</num>
      <content><p>Despite <ref href='#sec_3_1'>section 3(1)</ref>, the lease then goes on.</p></content></subsection></section>
    <section><num>6.</num>
      <content><p>No lease may exclude <ref href='#sec_3'>section 3</ref>.</p></content></section></part>
    """
  stdout = """
    Reading packet for section 3(1)
    References are followed to depth 1.

    [1] section 3 (under Part 2 Eviction)

    > 3.  Arrears
    >     (1) A lease ends if—
    >         (a) rent is late; or
    >         (b) the home is empty.
    >     [...]

    Why it is here
    - section 3(1): you asked for it.

    References not followed
    - None of those that the file marks.

    Other references to this provision
    - “Part 2”, in section 1.
    - “subsection (1)(a)”, in section 3(2), under “Arrears”.
    - “section 3(1)”, in section 5(2), under “Hardship”.
    - “section 3”, in section 6, under “Eviction”.

    """
  expect run_on(act(body), "'3(1)'") == CommandResult { stdout }
}

test "a reference to the provision is either quoted or listed" with scenarios {
  body = """
    <section eId='sec_1'><num>1.</num><heading>Increases</heading>
      <content><p>Rent may be raised under <ref href='#sec_2'>section 2</ref>.</p></content></section>
    <section eId='sec_2'><num>2.</num><heading>Letters</heading>
      <content><p>A rise under <ref href='#sec_1'>section 1</ref> needs a letter.</p></content></section>
    """
  quoted = """
    Reading packet for section 1
    References are followed to depth 1.

    [1] section 1

    > 1.  Increases
    >     Rent may be raised under section 2.

    Why it is here
    - section 1: you asked for it.
    - section 1: it is referred to in section 2.

    [2] section 2

    > 2.  Letters
    >     A rise under section 1 needs a letter.

    Why it is here
    - section 2: it is referred to in section 1.

    References not followed
    - None of those that the file marks.

    """
  listed = """
    Reading packet for section 1
    References are followed to depth 0.

    [1] section 1

    > 1.  Increases
    >     Rent may be raised under section 2.

    Why it is here
    - section 1: you asked for it.

    References not followed
    - “section 2” <#sec_2>, in section 1: it is beyond depth 0.

    Other references to this provision
    - “section 1”, in section 2, under “Letters”.

    """
  expect run_on(act(body), "1") == CommandResult { stdout: quoted }
  expect run_on(act(body), "1 --depth 0") == CommandResult { stdout: listed }
}

test "a range that takes in the provision is listed, and entries that are alike appear once"
    with scenarios {
  body = """
    <section eId='sec_1'><num>1.</num><content><p>One.</p></content></section>
    <section eId='sec_2'><num>2.</num><content><p>Two.</p></content></section>
    <section eId='sec_3'><num>3.</num><content><p>Three.</p></content></section>
    <section eId='sec_4'><num>4.</num><heading>Hotels</heading>
      <content><p>A hotel is free of <rref from='#sec_1' upTo='#sec_3'>sections 1 to 3</rref>.</p></content></section>
    <section><num>5.</num><heading>Farms</heading>
      <content><p>Despite <ref href='#sec_2'>section 2</ref>, a farm is let yearly, and <ref href='#sec_2'>section 2</ref> is read so.</p></content></section>
    <section><num>6.</num><heading>Shops</heading>
      <content><p>See <rref from='#sec_3' upTo='#sec_4'>sections 3 to 4</rref>, <ref href='/akn/xx/act/1990/1~sec_2'>the Rates Act</ref> and section 2.</p></content></section>
    """
  stdout = """
    Reading packet for section 2
    References are followed to depth 1.

    [1] section 2

    > 2.  Two.

    Why it is here
    - section 2: you asked for it.

    References not followed
    - None of those that the file marks.

    Other references to this provision
    - “sections 1 to 3”, in section 4, under “Hotels”.
    - “section 2”, in section 5, under “Farms”.

    """
  expect run_on(act(body), "2") == CommandResult { stdout }
}

test "--wording lists the references to the provision that are in the wording" with scenarios {
  body = """
    <section><num>1.</num><content><p>One.</p></content></section>
    <section><num>2.</num>
      <subsection eId='sec_2_1'><num>(1)</num>
      <content><p>Rent is paid weekly.</p></content></subsection>
      <subsection><num>(2)</num>
      <content><p>Subsection (1) may be waived.</p></content></subsection></section>
    <section><num>3.</num><heading>The Crown</heading>
      <content><p>Sections 1 and 2 bind the Crown, and so does <ref href='#sec_2_1'>the weekly rule</ref>.</p></content></section>
    <section><num>4.</num><heading>Rates</heading>
      <content><p>See section 2 of the Rates Act, and section 2(9).</p></content></section>
    """
  stdout = """
    Reading packet for section 2(1)
    References are followed to depth 1.

    [1] section 2

    > 2.
    >     (1) Rent is paid weekly.
    >     [...]

    Why it is here
    - section 2(1): you asked for it.

    References not followed
    - None of those that were found.

    Other references to this provision
    - “Subsection (1)”, in section 2(2) (read from its wording).
    - “Sections 1 and 2”, in section 3, under “The Crown” (read from its wording).
    - “the weekly rule”, in section 3, under “The Crown”.

    """
  expect run_on(act(body), "'2(1)' --wording") == CommandResult { stdout }
}

test "--wording lists each range that takes in the provision, however it's written" with scenarios {
  body = """
    <section><num>1.</num><content><p>Sections 3—5 bind the Crown.</p>
      <p>Sections 3 (rent) and 4 (fees) bind a hotel.</p>
      <p>Sections 3 (rent) to 5 (costs) bind a farm.</p><p>Section 3 to section 5 bind a shop.</p>
      <p>A reference in section 3 to section 5 includes a boat.</p>
      <p>See sections 4 (fees) and 5 (costs) of the Rates Act.</p></content></section>
    <section><num>3.</num><content><p>Three.</p></content></section>
    <section><num>4.</num><content><p>Four.</p></content></section>
    <section><num>5.</num><content><p>Five.</p></content></section>
    <section><num>6.</num><content><p>Six.</p></content></section>
    <section><num>7.</num><content><p>Seven.</p></content></section>
    <hcontainer name='schedule'><num>Schedule 1</num><content><p>Forms.</p></content></hcontainer>
    <hcontainer name='schedule'><num>Schedule 2</num><content><p>Fees.</p></content></hcontainer>
    <hcontainer name='schedule'><num>Schedule 3</num><content><p>Maps.</p></content></hcontainer>
    """
  stdout = """
    Reading packet for section 4
    References are followed to depth 1.

    [1] section 4

    > 4.  Four.

    Why it is here
    - section 4: you asked for it.

    References not followed
    - None of those that were found.

    Other references to this provision
    - “Sections 3—5”, in section 1 (read from its wording).
    - “Sections 3 (rent) and 4”, in section 1 (read from its wording).
    - “Sections 3 (rent) to 5”, in section 1 (read from its wording).
    - “Section 3 to section 5”, in section 1 (read from its wording).

    """
  expect run_on(act(body), "4 --wording") == CommandResult { stdout }
}
