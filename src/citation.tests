import ./contents
import ./lookup
import ./samples { define, id_of, law_of, section }

const body = """
  <part eId="p1"><num>PART 1</num><heading>General</heading>
    <chapter eId="c1"><num>I</num>
      <section eId="s1"><num>1.</num>
        <subsection eId="s1_2"><num>(2)</num>
          <blockList eId="list"><item eId="s1_2_a"><num>(a)</num></item></blockList>
        </subsection>
      </section>
    </chapter>
  </part>
  <hcontainer name="crossheading" eId="cross"><heading>Fees</heading>
    <section eId="s2"><num>§ 2</num></section>
  </hcontainer>
  <attachment><heading>Schedule 1</heading><paragraph eId="para"><num>1</num></paragraph></attachment>
  """

test "provisions are cited by their numbers" {
  (e_id, expected) = each(
    ("p1", "PART 1"),
    ("c1", "PART 1, chapter I"),
    ("s1_2_a", "section 1(2)(a)"),
    ("list", "section 1(2)"),
    ("cross", "“Fees”"),
    ("s2", "§ 2"),
    ("para", "Schedule 1, paragraph 1"),
  )
  law = law_of(body)
  expect cite(law, id_of(law, e_id)) == expected
}

test "a provision is found by its eId or its citation" {
  (name, e_id) = each(
    ("list", "list"),
    ("#s1", "s1"),
    ("Section 1 (2)", "s1_2"),
    ("1(2)(a)", "s1_2_a"),
    ("1", "s1"),
    ("2", "s2"),
    ("part 1", "p1"),
    ("schedule 1, paragraph 1", "para"),
  )
  law = law_of(body)
  expect lookup.find(law, name) == law.with_e_id(e_id)
}

test "a name may fit no provision, or several" {
  law = law_of(section(1, "") + section(1, ""))
  expect lookup.find(law, each("", "3", "section")).is_empty()
  expect lookup.find(law, each("s1", "1")).size == 2
}

test "a definition with no number is cited by its term" {
  item = "<blockList><item eId='a'><num>(a)</num></item></blockList>"
  law = law_of(section(1, define("day") + define("home") + item))
  expect cite(law, id_of(law, "a")) == "section 1, definition of “home”(a)"
}

test "a note on a number doesn't change the citation" {
  law = law_of("<section eId='s'><num>3<noteRef href='#n1'/></num></section>")
  expect lookup.find(law, "3") == law.with_e_id("s")
}

test "notes and deletions in numbers and headings change no citation" {
  aside = each(
    "<noteRef/>",
    "<sup><authorialNote><p>Added in 1990.</p></authorialNote></sup>",
    "<remark>Renumbered.</remark>",
    "<del>(9)</del>",
  )
  tag = each("<num>", "</num>", "<heading>", "</heading>")
  annotated = body.replace(tag, if tag.starts_with("</") { aside + tag } else { tag + aside })
  expect citations(annotated) == citations(body)
}

fn citations(provisions: Str) -> List<Text> {
  law = law_of(provisions)
  List.filled_by(law.provisions.size, id => cite(law, id))
}

test "a provision whose number is deleted is still listed" {
  expect contents.lines(law_of("<section><num><del>3</del></num></section>")) == ["[deleted: 3]"]
}

test "a bare number finds a section's subdivision, and nothing in a Schedule" {
  law = law_of(
    section(1, "<subdivision eId='a'><num>(a)</num></subdivision>")
      + "<attachment><heading>Schedule 1</heading><point><num>(a)</num></point></attachment>"
  )
  expect lookup.find(law, "1(a)") == law.with_e_id("a")
}

test "a citation's first word may be left out unless it names a Part or a Schedule" {
  (outer, is_optional) =
    each(("section", true), ("article", true), ("part", false), ("attachment", false))
  number = each("1", "1.", "§ 1", "§1")
  inner = each("subsection", "subdivision", "division", "item")
  law = law_of(
    "<{outer} eId='1st'><num>{number}</num><{inner} eId='2nd'><num>(a)</num></{inner}></{outer}>"
  )
  (name, e_id) = each(("1", "1st"), ("1.", "1st"), ("1(a)", "2nd"))
  expect lookup.find(law, name) == if is_optional { law.with_e_id(e_id) } else { [] }
}

type Grouping = Int where 0 <= it <= 2  // A Part's or a Chapter's number, or 0 to be in none.
type Kind = section | article
type Item = a | b

table Number | written: Str | cited: Str {
  one        | "1"          | "1"
  dotted     | "1."         | "1"
  two        | "2"          | "2"
  bracketed  | "(3)"        | "(3)"
  inserted   | "2 bis."     | "2 bis"
}

// A section with one item in it.
type Entry { in_part: Grouping, in_chapter: Grouping, kind: Kind, number: Number, item: Item }
type Entries = List<Entry> where it.size <= 6

fn grouped(kind: Str, number: Int, inside: Str) -> Text {
  if number == 0 { inside } else { "<{kind}><num>{number}</num>{inside}</{kind}>" }
}

// Entry 3 has the eId "e3", and its item has "e3(a)" or "e3(b)".
fn law_with(entries: Entries) -> Law {
  parts = List.filled_by(3, in_part => {
    chapters = List.filled_by(3, in_chapter => {
      var xml = ""
      for at, entry in entries {
        if (entry.in_part, entry.in_chapter) != (in_part, in_chapter) { continue }
        xml.add("<{entry.kind} eId='e{at}'><num>{entry.number.written}</num>")
        xml.add("<point eId='e{at}({entry.item})'><num>({entry.item})</num></point></{entry.kind}>")
      }

      grouped("chapter", in_chapter, xml)
    })

    grouped("part", in_part, chapters.join(""))
  })

  law_of(parts.join(""))
}

// The ways to name a provision: "1(a)", "section 1(a)" and "part 2, section 1(a)".
type Names { id: Id, bare: Text, short: Text, long: Text, cited: Text }

fn names_in(law: Law, entries: Entries) -> List<Names> {
  var names = List<Names>()
  for at, entry in entries {
    is_shared = entries.any(other => {
      (other.kind, other.number.cited) == (entry.kind, entry.number.cited)
        and (other.in_part, other.in_chapter) != (entry.in_part, entry.in_chapter)
    })

    for item in ["", "({entry.item})"] {
      bare = entry.number.cited + item
      short = "{entry.kind} {bare}"
      var long = short
      if entry.in_chapter > 0 { long = "chapter {entry.in_chapter}, {long}" }
      if entry.in_part > 0 { long = "part {entry.in_part}, {long}" }
      id = id_of(law, "e{at}{item}")
      names.push(Names { id, bare, short, long, cited: if is_shared { long } else { short } })
    }
  }

  names.sorted_by(each => each.id)
}

test "a citation names its groupings just where it's shared, and each name finds what it fits" (
  entries: Entries,
) {
  law = law_with(entries)
  all = names_in(law, entries)
  for names in all {
    expect cite(law, names.id) == names.cited
    for name in [names.bare, names.short, names.long] {
      var fits = all.filter(other => other.cited == name)
      if fits.is_empty() {
        fits = all.filter(other => [other.bare, other.short, other.long].has(name))
      }

      expect lookup.find(law, name) == fits.map(other => other.id)
    }
  }
}

test "citations are shared if they differ only in case or spacing" {
  (first, second) = each(("1", "SECTION 1."), ("§1", "§ 1"))
  law = law_of(
    grouped("part", 1, "<section eId='s'><num>{first}</num></section>")
      + grouped("part", 2, "<section><num>{second}</num></section>")
  )
  expect lookup.find(law, cite(law, id_of(law, "s"))) == law.with_e_id("s")
}

test "a number that begins with a digit and has no § is cited with its kind" {
  kind = each("article", "section", "rule", "chapter", "attachment")
  (start, is_digit) =
    each(("3", true), ("12-1", true), ("٣", true), ("III", false), ("Art. 3", false))
  rest = each(" bis", "\u{a0}ter", " A 1", " §", " a §")
  number = start + rest
  law = law_of("<{kind} eId='it'><num>{number}</num></{kind}>")
  cited = if is_digit and not rest.contains("§") { "{kind} {number}" } else { number }
  expect cite(law, id_of(law, "it")) == cited
  expect lookup.find(law, each(cited, number)) == law.with_e_id("it")
}

test "a number of several words can be asked for with or without its kind, at any level" {
  law = law_of("""
    <chapter eId="chapter"><num>3 bis</num>
      <article eId="article"><num>3 bis</num>
        <paragraph eId="inner"><num>1 ter</num></paragraph>
      </article>
      <article eId="closed"><num>4A</num></article>
      <article eId="spaced"><num>4 A</num></article>
      <article eId="bare"><num>5 bis</num></article>
      <rule eId="named"><num>Rule 5 bis</num></rule>
    </chapter>
    """)
  (name, e_id) = each(
    ("chapter 3 bis", "chapter"),
    ("3 bis", "article"),
    ("chapter 3 bis, article 3 bis", "article"),
    ("article 3 bis, paragraph 1 ter", "inner"),
    ("3 bis, paragraph 1 ter", "inner"),
    ("3 bis, 1 ter", "inner"),
    ("article 4A", "closed"),
    ("article 4 A", "spaced"),
    ("4 A", "spaced"),
    ("5 bis", "bare"),
    ("rule 5 bis", "named"),
  )
  expect lookup.find(law, name) == law.with_e_id(e_id)
}
