import ./markup
import ./samples { act, section }

fn range(first: Str, last: Str) -> List<Text> {
  law = markup.read(act("""
    <part eId="a">{section(1, "")}{section(2, "")}</part>
    <part eId="b">{section(3, "")}</part>
    <part eId="c">{section(4, "")}{section(5, "")}</part>
    """))
  mark = ReferenceMark { owner: 0, words: "", href: first, up_to: last }
  targets_of(law, mark).filter_map(id => law.provisions[id].e_id)
}

test "a range has both its ends and all between them, even across Parts" {
  expect range("#s1", "#s2") == ["s1", "s2"]
  expect range("#s2", "#s4") == ["s2", "b", "s4"]
  expect range("#s3", "#s3") == ["s3"]
  expect range("#s2", "#s1") fails :backward
  expect range("#s2", "#s9") fails :missing
}
