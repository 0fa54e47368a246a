// The list of provisions.
import ./samples { law_of }

test "a provision whose number is deleted is still listed" {
  expect lines(law_of("<section><num><del>3</del></num></section>")) == ["[deleted: 3]"]
}

test "the list of provisions flags each repealed heading or term that it shows" {
  (body, line) = each(
    ("<section %><num>1</num><heading>Keys</heading></section>", "section 1: Keys"),
    ("<part %><rule><num>1</num><heading>Keys</heading></rule></part>", "rule 1: Keys"),
    ("<attachment %><heading>Forms</heading></attachment>", "Forms"),
    ("<item><p %><def>key</def> is this</p></item>", "definition of “key”"),
  )
  (mark, flag) = each(("", ""), ("status='removed'", " (has repealed words)"))
  expect lines(law_of(body.replace("%", mark))) == [line + flag]
}

test "the list of provisions labels a partly repealed heading, and gives the number in force" {
  (inside, line) = each(
    ("<num>1</num><heading><b>Old</b> keys</heading>", "rule 1: Old keys"),
    (
      "<num>1</num><heading><b %>Old</b> keys</heading>",
      "rule 1: [repealed: Old] keys (has repealed words)",
    ),
    ("<num><b %>3</b><ins>4</ins>.</num>", "rule 4"),
    ("<num><b %>a</b><ins>b</ins>.</num>", "rule b"),
    ("<num><b %>a</b>.</num>", "rule a"),
    ("<num>Rule <b %>3</b></num>", "Rule 3"),
  )
  body = "<rule>{inside.replace("%", "status='removed'")}</rule>"
  expect lines(law_of(body)) == [line]
}
