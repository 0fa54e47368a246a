import server/scenarios { CommandResult }
import ./lookup
import ./main { refusal, run_on }
import ./samples {
  act, define, id_of, law_of, on_one_line, packet_of, prose, section, variously_numbered,
}

test "provisions are cited by their numbers" {
  (e_id, expected) = each(
    ("p1", "PART 1"),
    ("c1", "PART 1, chapter I"),
    ("s1_2_a", "section 1(2)(a)"),
    ("list", "section 1(2)"),
    ("cross", "“Fees”"),
    ("s2", "§ 2"),
    ("para", "Schedule 1, paragraph 1"),
  )
  law = law_of(variously_numbered)
  expect cite(law, id_of(law, e_id)) == expected
}

test "a definition with no number is cited by its term" {
  item = "<blockList><item eId='a'><num>(a)</num></item></blockList>"
  law = law_of(section(1, define("day") + define("home") + item))
  expect cite(law, id_of(law, "a")) == "section 1, definition of “home”(a)"
}

test "a note on a number doesn't change the citation" {
  law = law_of("<section eId='s'><num>3<noteRef href='#n1'/></num></section>")
  expect lookup.find(law, "3") == law.with_e_id("s")
}

test "notes and deletions in numbers and headings change no citation" {
  aside = each(
    "<noteRef/>",
    "<sup><authorialNote><p>Added in 1990.</p></authorialNote></sup>",
    "<remark>Renumbered.</remark>",
    "<del>(9)</del>",
  )
  tag = each("<num>", "</num>", "<heading>", "</heading>")
  annotated =
    variously_numbered.replace(tag, if tag.starts_with("</") { aside + tag } else { tag + aside })
  expect citations(annotated) == citations(variously_numbered)
}

fn citations(provisions: Str) -> List<Text> {
  law = law_of(provisions)
  List.filled_by(law.provisions.size, id => cite(law, id))
}

type Grouping = Int where 0 <= it <= 2  // A Part's or a Chapter's number, or 0 to be in none.
type Kind = section | article
type Item = a | b

table Number | written: Str | cited: Str {
  one        | "1"          | "1"
  dotted     | "1."         | "1"
  two        | "2"          | "2"
  bracketed  | "(3)"        | "(3)"
  inserted   | "2 bis."     | "2 bis"
}

// A section with one item in it.
type Entry { in_part: Grouping, in_chapter: Grouping, kind: Kind, number: Number, item: Item }
type Entries = List<Entry> where it.size <= 6

fn grouped(kind: Str, number: Int, inside: Str) -> Text {
  if number == 0 { inside } else { "<{kind}><num>{number}</num>{inside}</{kind}>" }
}

// Entry 3 has the eId "e3", and its item has "e3(a)" or "e3(b)".
fn law_with(entries: Entries) -> Law {
  parts = List.filled_by(3, in_part => {
    chapters = List.filled_by(3, in_chapter => {
      var xml = ""
      for at, entry in entries {
        if (entry.in_part, entry.in_chapter) != (in_part, in_chapter) { continue }
        xml.add("<{entry.kind} eId='e{at}'><num>{entry.number.written}</num>")
        xml.add("<point eId='e{at}({entry.item})'><num>({entry.item})</num></point></{entry.kind}>")
      }

      grouped("chapter", in_chapter, xml)
    })

    grouped("part", in_part, chapters.join(""))
  })

  law_of(parts.join(""))
}

// The ways to name a provision: "1(a)", "section 1(a)" and "part 2, section 1(a)".
type Names { id: Id, bare: Text, short: Text, long: Text, cited: Text }

fn names_in(law: Law, entries: Entries) -> List<Names> {
  var names = List<Names>()
  for at, entry in entries {
    is_shared = entries.any(other => {
      (other.kind, other.number.cited) == (entry.kind, entry.number.cited)
        and (other.in_part, other.in_chapter) != (entry.in_part, entry.in_chapter)
    })

    for item in ["", "({entry.item})"] {
      bare = entry.number.cited + item
      short = "{entry.kind} {bare}"
      var long = short
      if entry.in_chapter > 0 { long = "chapter {entry.in_chapter}, {long}" }
      if entry.in_part > 0 { long = "part {entry.in_part}, {long}" }
      id = id_of(law, "e{at}{item}")
      names.push(Names { id, bare, short, long, cited: if is_shared { long } else { short } })
    }
  }

  names.sorted_by(each => each.id)
}

test "a citation names its groupings just where it's shared, and each name finds what it fits" (
  entries: Entries,
) {
  law = law_with(entries)
  all = names_in(law, entries)
  for names in all {
    expect cite(law, names.id) == names.cited
    for name in [names.bare, names.short, names.long] {
      var fits = all.filter(other => other.cited == name)
      if fits.is_empty() {
        fits = all.filter(other => [other.bare, other.short, other.long].has(name))
      }

      expect lookup.find(law, name) == fits.map(other => other.id)
    }
  }
}

test "citations are shared if they differ only in case or spacing" {
  (first, second) = each(("1", "SECTION 1."), ("§1", "§ 1"))
  law = law_of(
    grouped("part", 1, "<section eId='s'><num>{first}</num></section>")
      + grouped("part", 2, "<section><num>{second}</num></section>")
  )
  expect lookup.find(law, cite(law, id_of(law, "s"))) == law.with_e_id("s")
}

test "a number that begins with a digit and has no § is cited with its kind" {
  kind = each("article", "section", "rule", "chapter", "attachment")
  (start, is_digit) =
    each(("3", true), ("12-1", true), ("٣", true), ("III", false), ("Art. 3", false))
  rest = each(" bis", "\u{a0}ter", " A 1", " §", " a §")
  number = start + rest
  law = law_of("<{kind} eId='it'><num>{number}</num></{kind}>")
  cited = if is_digit and not rest.contains("§") { "{kind} {number}" } else { number }
  expect cite(law, id_of(law, "it")) == cited
  expect lookup.find(law, each(cited, number)) == law.with_e_id("it")
}

const two_chapters = """
  <chapter><num>Chapter 1</num><heading>Homes</heading>
  <section><num>1.</num><content><p>“<def>rent</def>” means any sum paid.</p></content></section>
  <section><num>2.</num><content><p>A home must be dry.</p></content></section>
  </chapter>
  <chapter><num>Chapter 2</num><heading>Shops</heading>
  <section><num>1.</num><content><p>“<def>rent</def>” includes a fee.</p></content></section>
  <section><num>2.</num><content><p>Rent is due monthly.</p></content></section>
  <section><num>3.</num><content><p>A shop must be lit.</p></content></section>
  </chapter>
  """

test "where numbers restart, a packet names each section's Chapter" with scenarios {
  stdout = """
    Reading packet for Chapter 2, section 2
    References are followed to depth 1.

    [1] Chapter 2, section 2 (under Chapter 2 Shops)

    > 2.  Rent is due monthly.

    Why it is here
    - Chapter 2, section 2: you asked for it.

    [2] Chapter 1, section 1 (under Chapter 1 Homes)

    > 1.  “rent” means any sum paid.

    Why it is here
    - Chapter 1, section 1: it defines “rent” for the whole law (no scope is
      marked). It ties for the uses listed under “Competing definitions”.

    [3] Chapter 2, section 1 (under Chapter 2 Shops)

    > 1.  “rent” includes a fee.

    Why it is here
    - Chapter 2, section 1: it defines “rent” for the whole law (no scope is
      marked). It ties for the uses listed under “Competing definitions”.

    Competing definitions
    - “rent”, in Chapter 2, section 2: 2 definitions apply, and none is narrower
      than another. They are quoted from Chapter 1, section 1; Chapter 2, section
      1.

    References not followed
    - None of those that the file marks.

    """
  expect run_on(act(two_chapters), "'Chapter 2, section 2'") == CommandResult { stdout }
}

test "the list names a section's Chapter only where its number repeats" with scenarios {
  stdout = """
    Chapter 1: Homes
      Chapter 1, section 1
      Chapter 1, section 2
    Chapter 2: Shops
      Chapter 2, section 1
      Chapter 2, section 2
      section 3

    """
  expect run_on(act(two_chapters), "") == CommandResult { stdout }
}

test "a number that repeats is answered with names that can be asked for" with scenarios {
  expect run_on(act(two_chapters), "1")
    == refusal(1, "“1” could be Chapter 1, section 1 or Chapter 2, section 1")
}

test "article 3 bis is cited and found by that name" with scenarios {
  body = """
    <article><num>3</num><content><p>A lease is in writing.</p></content></article>
    <article><num>3 bis</num><content><p>An email is writing.</p></content></article>
    """
  stdout = """
    Reading packet for article 3 bis
    References are followed to depth 1.

    [1] article 3 bis

    > 3 bis An email is writing.

    Why it is here
    - article 3 bis: you asked for it.

    References not followed
    - None of those that the file marks.

    """
  expect run_on(act(body), "'article 3 bis'") == CommandResult { stdout }
}

test "what's quoted for another law isn't passed off as this one's" {
  inserted = "<subsection><num>(3)</num><p><shortTitle>Other Act</shortTitle></p></subsection>"
  law = law_of(section(1, prose("Add <quotedStructure>{inserted}</quotedStructure>")))
  expect (law.title, lookup.find(law, "1(3)").size) == (none, 0)
}

test "the name that a packet gives a provision or a scope is no other provision's" {
  inner = each(
    "<ul><li eId='it'>day</li></ul>",
    "<table><tr eId='it'><td>day</td></tr></table>",
    "<proviso eId='it'>day</proviso>",
    "<quotedStructure eId='it'>day</quotedStructure>",
    "<quotedStructure><subsection eId='it'><num>(1)</num>day</subsection></quotedStructure>",
    "<embeddedStructure><point eId='it'><num>(1)</num>day</point></embeddedStructure>",
  )
  own = "<subsection><num>(1)</num>week</subsection>"
  law = law_of(section(1, own + inner) + section(2, define("day", "#it")))
  id = id_of(law, "it")
  report = on_one_line(packet_of(law, "it").lines())
  (before, after) = each(("packet for ", " References"), ("“day” for ", ". The term"))
  name = report.split_text(before).list()[1].cut_text(after).0
  expect lookup.find(law, name).filter(other => other != id) == []
}
