import ./samples { id_of, law_of }

// % stands for the eId of the provision in question.
fn law_with(body: Str) -> Law { law_of(body.replace("%", "eId='it'")) }

test "a provision is of the kind that it's cited as, or else of its element's" {
  (body, names) = each(
    ("<part %/>", "part"),
    ("<section %><num>§ 2</num></section>", "section"),
    ("<hcontainer name='Chapter' %/>", "chapter"),
    ("<part %><num>DIVISION 2</num></part>", "division"),
    ("<hcontainer name='schedule' %><num>1</num></hcontainer>", "schedule"),
    ("<hcontainer %><num>First Schedule</num></hcontainer>", "schedule"),
    ("<attachment %><heading>Schedule 1: Forms</heading></attachment>", "schedule"),
    ("<attachment %><heading>Annex 1</heading></attachment>", ""),
    ("<attachment %><heading>Section 5 notices</heading></attachment>", ""),
    ("<section %><heading>Schedule of payments</heading></section>", "section"),
    ("<ul><li %/></ul>", "paragraph subparagraph"),
    ("<list><paragraph %/></list>", "paragraph subparagraph"),
    ("<paragraph %/>", "paragraph"),
    ("<rule %><num>1</num></rule>", ""),
  )
  law = law_with(body)
  expect kinds_of(law, id_of(law, "it")).map(kind => kind.name).join(" ") == names
}

test "this KIND is the nearest of that kind" {
  law = law_with("""
    <part eId='outer'><part eId='inner'><subsection eId='sub'><paragraph eId='para'>
    <blockList><item %/></blockList></paragraph></subsection></part></part>
    """)
  (words, e_id) = each(
    ("THIS PART", "inner"),
    ("this sub-section", "sub"),
    ("this paragraph", "it"),
    ("this Chapter", "none"),
  )
  enclosure = enclosure_at(tokens_of(words)) else panic("each names a kind")
  expect enclosure.around(law, id_of(law, "it")) == law.with_e_id(e_id).first()
  expect enclosure_at(tokens_of(each("this part-time", "this (part)", "that Part", "this"))) is none
}
