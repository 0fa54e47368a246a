// The list of provisions.
import server/scenarios { CommandResult }
import ./main { run_on }
import ./samples { act, law_of }

test "a provision whose number is deleted is still listed" {
  expect lines(law_of("<section><num><del>3</del></num></section>")) == ["[deleted: 3]"]
}

test "the list of provisions flags each repealed heading or term that it shows" {
  (body, line) = each(
    ("<section %><num>1</num><heading>Keys</heading></section>", "section 1: Keys"),
    ("<part %><rule><num>1</num><heading>Keys</heading></rule></part>", "rule 1: Keys"),
    ("<attachment %><heading>Forms</heading></attachment>", "Forms"),
    ("<item><p %><def>key</def> is this</p></item>", "definition of “key”"),
  )
  (mark, flag) = each(("", ""), ("status='removed'", " (has repealed words)"))
  expect lines(law_of(body.replace("%", mark))) == [line + flag]
}

test "the list of provisions labels a partly repealed heading, and gives the number in force" {
  (inside, line) = each(
    ("<num>1</num><heading><b>Old</b> keys</heading>", "rule 1: Old keys"),
    (
      "<num>1</num><heading><b %>Old</b> keys</heading>",
      "rule 1: [repealed: Old] keys (has repealed words)",
    ),
    ("<num><b %>3</b><ins>4</ins>.</num>", "rule 4"),
    ("<num><b %>a</b><ins>b</ins>.</num>", "rule b"),
    ("<num><b %>a</b>.</num>", "rule a"),
    ("<num>Rule <b %>3</b></num>", "Rule 3"),
  )
  body = "<rule>{inside.replace("%", "status='removed'")}</rule>"
  expect lines(law_of(body)) == [line]
}

test "the list gives numbers in force, and flags repealed headings and terms" with scenarios {
  body = """
    <part><num>Part 2</num><heading><span status='removed'>Old </span>Homes</heading>
    <section eId='s4'><num><span status='removed'>3</span><ins>4</ins>.</num><heading>Terms</heading>
      <content><p>“<def>pet</def>” means a cat;</p>
      <p status='removed'>“<def>rent</def>” means money.</p></content></section>
    <section status='removed'><num>5.</num><heading>Keys</heading>
      <content><p>Five.</p></content></section></part>
    """
  stdout = """
    Part 2: [repealed: Old] Homes (has repealed words)
      section 4: Terms [s4]
        section 4, definition of “pet”
        section 4, definition of “rent” (has repealed words)
      section 5: Keys (has repealed words)

    """
  expect run_on(act(body), "") == CommandResult { stdout }
}
