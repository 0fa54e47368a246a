import ./samples { law_of, packet_of, prose, section }

// The excerpt for the provision whose eId is "asked".
fn laid_out(body: Str) -> List<Text> {
  sample = packet_of(law_of(body), "asked")
  divide(sample.law, sample.packet)[0].lines(sample.law)
}

fn point(e_id: Str, number: Str, words: Str) -> Text {
  "<point eId='{e_id}'><num>{number}</num>{prose(words)}</point>"
}

test "each stretch that's left out is marked" {
  points = point("a", "(a)", "cats") + point("asked", "(b)", "dogs") + point("c", "(c)", "eels")
  expect laid_out(section(1, "<intro><p>No—</p></intro>{points}"))
    == ["1   No—", "    [...]", "    (b) dogs", "    [...]"]
  expect laid_out("<list>{points}<wrapUp><p>are banned.</p></wrapUp></list>")
    == ["[...]", "(b) dogs", "[...]", "are banned."]
}

test "a Part's introductory words are quoted, and not only its heading" {
  expect laid_out(
    "<part><num>A</num><intro><p>In winter—</p></intro>{point("asked", "1", "heat")}</part>"
  ) == ["A   In winter—", "    1   heat"]
}

test "long text is broken at spaces, and lines up after its number" {
  expect laid_out(point("asked", "(viii)", "word ".repeat(16)))
    == ["(viii) " + "word ".repeat(14).trim(), "       word word"]
}

test "a provision may have no words" {
  expect laid_out("<section eId='asked'/>").is_empty()
  expect laid_out("<section eId='asked'><num>9</num></section>") == ["9"]
}

test "a Part that's only in the title doesn't indent the excerpt" {
  expect laid_out("<part><num>A</num>{point("asked", "1", "heat")}</part>") == ["1   heat"]
}
