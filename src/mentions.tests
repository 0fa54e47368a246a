fn Citation.summary(self) -> Text {
  "{@kind.name} {@entries.map(entry => entry.address()).join("|")}"
}

// Each mention, with a question mark if it may be in another law.
fn summary(mentions: [Mention]) -> Text {
  mentions
    .map(mention => {
      holders = mention.holders.map(holder => match holder {
        :cited(citation) => " < {citation.summary()}"
        :enclosing(:act) => " < act"
        :enclosing(:nearest(kind)) => " < {kind.name}"
      })

      mention.citation.summary() + holders.join("") + if mention.may_be_foreign { "?" } else { "" }
    })
    .join("; ")
}

fn cited(text: Str) -> Text { summary(find_in(text, [])) }

test "a kind and a number make a citation" {
  (text, wanted) = each(
    ("under section 3(1)(b).", "section 3(1)(b)"),
    ("PARTS XLIV, Division 2.1, Chapter 4A", "part XLIV; division 2.1; chapter 4A"),
    ("subsection(2) or sub-paragraph (xviii)", "subsection (2); subparagraph (xviii)"),
    ("article 3 bis(1)", "article 3 bis(1)"),
    ("section 3 (1) (b) (fees)", "section 3(1)(b)"),
    ("a section of 3, part iv, PART CIVIL, Schedule A, section (repeal), rule 3", ""),
    ("intersection 3, cross-section 3, section, 3", ""),
  )
  expect cited(text) == wanted
}

test "more numbers count when they're joined" {
  (text, wanted) = each(
    ("sections 2, 9 and 3 to 5", "section 2|9|3 to 5"),
    ("sections 1, 2, or 3, 4 weeks on", "section 1|2|3"),
    ("sections 1, 2 to 3, 4 and/or 5", "section 1|2 to 3|4|5"),
    ("section 2, 5 weeks and 3 days", "section 2"),
    ("section 2 and Part I or II to the end", "section 2; part I|II"),
  )
  expect cited(text) == wanted
}

test "a bracket goes on from the number before it" {
  (text, wanted) = each(
    ("3(1) and (2)", "3(1)|3(2)"),
    ("3(1), (2) and 4(1) to (3)", "3(1)|3(2)|4(1) to 4(3)"),
    ("3(1)(a), (b) and (2)(c)", "3(1)(a)|3(1)(b)|3(2)(c)"),
    ("3(a)(i), (ii) and (c)", "3(a)(i)|3(a)(ii)|3(c)"),
    ("3(1)(h), (i) or (j)", "3(1)(h)|3(1)(i)|3(1)(j)"),
    ("(a)(1)(A), (B) or (b)", "(a)(1)(A)|(a)(1)(B)|(b)"),
    ("3(h)(1) and (i)(2)", "3(h)(1)|3(i)(2)"),
    ("3 and (2)", "3|(2)"),
  )
  expect cited("section {text}") == "section {wanted}"
}

test "what follows an of says where to look" {
  (text, wanted) = each(
    ("paragraph 2 of Part I of Schedule 1", "paragraph 2 < part I < schedule 1"),
    ("subsection (2) OF THIS SECTION", "subsection (2) < section"),
    ("section 3 of this Act of a sale", "section 3 < act"),
    ("section 1 and sections 4 and 5 of the Rates Act", "section 1; section 4|5?"),
    ("subsection (2) of section 4 of that Act", "subsection (2) < section 4?"),
    ("section 4 of this Code, and section 5 of", "section 4?; section 5?"),
    ("section 4 (fees) of the Rates Act", "section 4?"),
    ("section 4 (with section 5(1)) of this Part", "section 4 < part; section 5(1)"),
    ("a notice (see section 4) of sale", "section 4"),
    ("section 4 (fees (general) of agents and 5", "section 4"),
  )
  expect cited(text) == wanted
}

test "only after a Schedule's number does a to count as an of" {
  (text, wanted) = each(
    ("Schedule 1 to the Rates Act", "schedule 1?"),
    ("SCHEDULE IV TO THIS ACT to the owner", "schedule IV < act"),
    ("Schedules 1 to 3", "schedule 1 to 3"),
    ("Schedules 1 to 3 and 5 to the Rates Act", "schedule 1 to 3|5?"),
    ("Schedule 1 (forms) to the Rates Act", "schedule 1?"),
    ("in Schedule 1 to Schedule 3", "schedule 1 < schedule 3"),
    ("paragraph 2 of Part I of Schedule 1 to that Act", "paragraph 2 < part I < schedule 1?"),
    ("paragraph 2 of Schedule 1 to this Act", "paragraph 2 < schedule 1 < act"),
    ("Schedule 1 to Part 2 to the owner", "schedule 1 < part 2"),
    ("paragraph 2 of this Schedule to Part 3", "paragraph 2 < schedule; part 3"),
    ("section 2 to the owner", "section 2"),
    ("Schedule 1 thereto, Schedule 2 in the Rates Act", "schedule 1; schedule 2"),
  )
  expect cited(text) == wanted
}

test "what's marked is left to its mark" {
  (before, marked, after, wanted) = each(
    ("", "section 2", " and section 3", "section 3"),
    ("", "sections 2", " and 3", ""),
    ("section ", "2", " 3", ""),
    ("sections 1, ", "2", " and 3", "section 1|3"),
    ("sections 1 and ", "2", " of the Rates Act", "section 1?"),
    ("sections ", "2", " to 4", "section 4"),
    ("subsection (1) of ", "section 2", "", "subsection (1)?"),
    ("Schedule 1 to ", "this Act", "", "schedule 1?"),
    ("Schedules 1 to ", "3", "", "schedule 1"),
    ("section 3 to ", "section 5", "", "section 3"),
    ("", "section 3", " to section 5", "section 5"),
    ("Part 1 of Schedules 2 (see ", "section 5", ") and 3", "part 1 < schedule 2|3"),
  )
  expect summary(find_in(before + marked + after, [(before.size, before.size + marked.size)]))
    == wanted
}

table Name | text: Str {
  section  | "sections"
  schedule | "Schedules"
  after_in | "in section"
}

table Figure | text: Str {
  plain      | "4"
  stepped    | "3(1)(a)"
  bracket    | "(2)"
  roman      | "IV"
  latin      | "5 bis"
}

table Link | text: Str {
  both     | " and"
  either   | ", or"
  comma    | ","
  to       | " to"
  through  | " through"
  dash     | " –"
  repeated | " to section"
  holder   | " of Schedule"
}

table Ending | text: Str {
  stop       | "."
  of_this    | " of this Act"
  of_another | " of the Rates Act"
  to_another | " to the Rates Act"
  enclosed   | ") of sale"
}

table Description | text: Str {
  absent          | ""
  short           | " (fees)"
  long            | " (payment of rent to agents, and 2 deposits)"
  nested          | " (fees (general))"
  deep            | " ((a) fees (late (or early)) and (b) costs)"
  two             | " (fees) (repealed)"
  citing          | " (fees under article 9 (general rules))"
}

type Later = List<(Link, Figure, Description)> where it.size <= 3

test "a description adds its own citations, and changes no other" (
  name: Name,
  first: (Figure, Description),
  later: Later,
  ending: Ending,
) {
  var plain = "{name.text} {first.0.text}"
  var described = plain + first.1.text
  for (link, figure, description) in later {
    plain.add("{link.text} {figure.text}")
    described.add("{link.text} {figure.text}{description.text}")
  }

  found = find_in(described + ending.text, [])
  expect summary(found.filter(each => each.citation.kind != :article)) == cited(plain + ending.text)
  expect found.filter(each => each.citation.kind == :article).map(each => summary([each]))
    == List.filled_by(described.count("article 9"), _ => cited("article 9"))
}

test "a range has both its ends and what follows, however it's written" {
  (kind, from, up_to, range) = each(
    ("Section", "3(1)", "(3)", "section 3(1) to 3(3)"),
    ("section", "3(1)(a)", "(c)", "section 3(1)(a) to 3(1)(c)"),
    ("section", "3(1)", "5(2)", "section 3(1) to 5(2)"),
    ("section", "3 (rent)", "5 (costs)", "section 3 to 5"),
    ("sub-paragraph", "(h)", "(i)", "subparagraph (h) to (i)"),
    ("Part", "II", "III", "part II to III"),
    ("article", "3 bis", "3 quater", "article 3 bis to 3 quater"),
    ("Schedule", "I", "III", "schedule I to III"),
  )
  for link in [" to ", " through ", "-", "‐", "‑", "–", "—", " - ", " –", "— "] {
    for repeated in ["", kind] {
      for (ending, more) in [
        (".", ""),
        (" and 7", "|7"),
        (" of this Act", " < act"),
        (" of the Rates Act", "?"),
      ] {
        last = "{repeated} {up_to}"
        expect cited("{kind} {from}{link}{last.trim()}{ending}") == range + more
      }
    }
  }
}

test "some words only look like a range" {
  (text, wanted) = each(
    ("sections 3-5, 3–5 and 3A–3C", "section 3-5|3–5|3A–3C"),
    ("Part II-A, Part I-type, Part MID-TERM", ""),
    ("a reference in section 9 (fees) to section 5", "section 9; section 5"),
    ("In section 3 through section 5", "section 3; section 5"),
    ("in sections 3 to 5", "section 3 to 5"),
    ("in subsection (1) of section 9 to section 5", "subsection (1) < section 9; section 5"),
    ("apply sections 1 to 3 to section 5", "section 1 to 3; section 5"),
    ("section 3 to Part 5", "section 3; part 5"),
    ("section 3 and section 5", "section 3; section 5"),
    ("under section 3(1)—(a) pay, or Part IV—(i) go", "section 3(1); part IV"),
    ("Schedule 1 through an agent, or section 3—", "schedule 1; section 3"),
  )
  expect cited(text) == wanted
}
