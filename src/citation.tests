import ./markup
import ./samples { act, define, section }

const body = """
  <part eId="p1"><num>PART 1</num><heading>General</heading>
    <chapter eId="c1"><num>I</num>
      <section eId="s1"><num>1.</num>
        <subsection eId="s1_2"><num>(2)</num>
          <blockList eId="list"><item eId="s1_2_a"><num>(a)</num></item></blockList>
        </subsection>
      </section>
    </chapter>
  </part>
  <hcontainer name="crossheading" eId="cross"><heading>Fees</heading>
    <section eId="s2"><num>§ 2</num></section>
  </hcontainer>
  <attachment><heading>Schedule 1</heading><paragraph eId="para"><num>1</num></paragraph></attachment>
  """

test "provisions are cited by their numbers" {
  (e_id, expected) = each(
    ("p1", "PART 1"),
    ("c1", "PART 1, chapter I"),
    ("s1_2_a", "section 1(2)(a)"),
    ("list", "section 1(2)"),
    ("cross", "“Fees”"),
    ("s2", "§ 2"),
    ("para", "Schedule 1, paragraph 1"),
  )
  law = markup.read(act(body))
  expect cite(law, law.with_e_id(e_id)[0]) == expected
}

test "a provision is found by its eId or its citation" {
  (name, e_id) = each(
    ("list", "list"),
    ("#s1", "s1"),
    ("Section 1 (2)", "s1_2"),
    ("1(2)(a)", "s1_2_a"),
    ("1", "s1"),
    ("2", "s2"),
    ("part 1", "p1"),
    ("schedule 1, paragraph 1", "para"),
  )
  law = markup.read(act(body))
  expect find(law, name) == law.with_e_id(e_id)
}

test "a name may fit no provision, or several" {
  law = markup.read(act(section(1, "") + section(1, "")))
  expect find(law, each("", "3", "section")).is_empty()
  expect find(law, each("s1", "1")).size == 2
}

test "a definition with no number is cited by its term" {
  item = "<blockList><item eId='a'><num>(a)</num></item></blockList>"
  law = markup.read(act(section(1, define("day") + define("home") + item)))
  expect cite(law, law.with_e_id("a")[0]) == "section 1, definition of “home”(a)"
}

test "a note on a number doesn't change the citation" {
  law = markup.read(act("<section eId='s'><num>3<noteRef href='#n1'/></num></section>"))
  expect find(law, "3") == law.with_e_id("s")
}

test "notes and deletions in numbers and headings change no citation" {
  aside = each(
    "<noteRef/>",
    "<sup><authorialNote><p>Added in 1990.</p></authorialNote></sup>",
    "<remark>Renumbered.</remark>",
    "<del>(9)</del>",
  )
  tag = each("<num>", "</num>", "<heading>", "</heading>")
  annotated = body.replace(tag, if tag.starts_with("</") { aside + tag } else { tag + aside })
  expect citations(annotated) == citations(body)
}

fn citations(provisions: Str) -> List<Text> {
  law = markup.read(act(provisions))
  List.filled_by(law.provisions.size, id => cite(law, id))
}

test "a provision whose number is deleted is still listed" {
  expect contents(markup.read(act("<section><num><del>3</del></num></section>")))
    == ["[deleted: 3]"]
}

test "a bare number finds a section's subdivision, and nothing in a Schedule" {
  law = markup.read(
    act(
      section(1, "<subdivision eId='a'><num>(a)</num></subdivision>")
        + "<attachment><heading>Schedule 1</heading><point><num>(a)</num></point></attachment>"
    )
  )
  expect find(law, "1(a)") == law.with_e_id("a")
}

test "a citation's first word may be left out unless it names a Part or a Schedule" {
  (outer, is_optional) =
    each(("section", true), ("article", true), ("part", false), ("attachment", false))
  number = each("1", "1.", "§ 1", "§1")
  inner = each("subsection", "subdivision", "division", "item")
  law = markup.read(
    act(
      "<{outer} eId='1st'><num>{number}</num><{inner} eId='2nd'><num>(a)</num></{inner}></{outer}>"
    )
  )
  (name, e_id) = each(("1", "1st"), ("1.", "1st"), ("1(a)", "2nd"))
  expect find(law, name) == if is_optional { law.with_e_id(e_id) } else { [] }
}
