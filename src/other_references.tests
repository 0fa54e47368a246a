import ./markup
import ./report
import ./samples { act, prose, section, see }

// The entries in the packet for the provision with this eId, each on one line.
fn entries(body: Str, e_id: Str = "s1", is_wording_read: Bool = false) -> List<Text> {
  law = markup.read(act(body), is_wording_read)
  printed = report.lines(law, packet.assemble(law, law.with_e_id(e_id)[0], 0))
  start = printed.find_where(line => line == "Other references to this provision") else return []
  text = " " + printed[start + 1..].join(" ").words().list().join(" ")
  text.split_text(" - ").list()[1..].map(entry => copy entry)
}

const tree = """
  <part eId='part'><num>Part 1</num>
    <section eId='s1'><num>1</num>
      <point eId='a'><num>(a)</num></point>
      <point eId='b'><num>(b)</num><p eId='words'>Text.</p><point eId='i'><num>(i)</num></point></point>
      <point eId='c'><num>(c)</num></point>
    </section>
    <section eId='s2'><num>2</num></section>
  </part>
  """

test "a reference counts if it leads to the provision, into it or around it" {
  (address, counts) = each(
    ("href='#b'", true),
    ("href='~words'", true),
    ("href='#i'", true),
    ("href='#s1'", true),
    ("href='#part'", true),
    ("href='#a'", false),
    ("href='#c'", false),
    ("href='#s2'", false),
    ("href='/other#b'", false),
    ("href='#a' upTo='#c'", true),
    ("href='#i' upTo='#s2'", true),
    ("href='#part' upTo='#a'", false),
    ("href='#c' upTo='#s2'", false),
    ("href='#c' upTo='#a'", false),
    ("href='#b' upTo='#gone'", false),
  )
  expect entries(tree + section(3, prose("<ref {address}>that</ref>")), "b")
    == if counts { ["“that”, in section 3."] } else { [] }
}

test "entries are in the order of their words, even where those close a list" {
  item = "<point><num>(a)</num>{prose("<ref href='#s1'>second</ref>")}</point>"
  inside = "<intro><p><ref href='#s1'>first</ref></p></intro>{item}"
    + "<wrapUp><p><ref href='#s1'>third</ref>, <ref href='#s1'>first</ref></p></wrapUp>"
  expect entries(section(1, "") + section(2, inside), is_wording_read: each(false, true))
    == ["“first”, in section 2.", "“second”, in section 2(a).", "“third”, in section 2."]
}

test "an entry has the nearest heading that has words, without its notes" {
  (heading, under) = each(
    ("<heading>Keys<authorialNote><p>Added.</p></authorialNote></heading>", "Keys"),
    ("<heading>Keys</heading><subheading>Spares</subheading>", "Keys"),
    ("<heading><del>Keys</del></heading>", "Homes"),
    ("", "Homes"),
  )
  inside = section(2, "{heading}<ul><li>{see(1)}</li></ul>")
  expect entries(section(1, "") + "<part><heading>Homes</heading>{inside}</part>")
    == ["“see 1”, in section 2, under “{under}”."]
}

test "a reference in quoted words isn't listed, though one beside them is" {
  points = "<point eId='a'><num>(a)</num>{see(1)}</point><point><num>(b)</num>{see(1)}</point>"
  expect entries(section(1, "<heading>Keys, {see(1)}</heading><p>{see(1)}</p>{points}"), "a")
    == ["“see 1”, in section 1(b), under “Keys, see 1”."]
}

test "a reference in a heading that's only in an excerpt's title is listed" {
  body = "<part eId='part'><num>Part 1</num><heading>{see(1)}</heading>{section(1, "")}</part>"
  expect entries(body) == ["“see 1”, in Part 1, under “see 1”."]
  expect entries(body, "part") == []
}

test "a marked reference counts in a note, in deleted words and in quoted text" {
  aside = each("authorialNote", "del", "quotedText")
  expect entries(section(1, "") + section(2, prose("<{aside}>{see(1)}</{aside}>")))
    == ["“see 1”, in section 2."]
}

test "a citation is listed once, and apart from a mark with the same words" {
  body = tree + section(3, prose("<ref href='#s1'>sections 1 and 2</ref>; sections 1 and 2"))
  expect entries(body, "part", is_wording_read: true) == [
    "“sections 1 and 2”, in section 3.",
    "“sections 1 and 2”, in section 3 (read from its wording).",
  ]
}

test "another law's Schedule leads nowhere" {
  schedule = "<attachment eId='it'><num>Schedule 1</num></attachment>"
  words = "Schedule 1 to the Rates Act, and Schedule 1 to this Act"
  expect entries(section(1, prose(words)) + schedule, "it", is_wording_read: true)
    == ["“Schedule 1 to this Act”, in section 1 (read from its wording)."]
}
