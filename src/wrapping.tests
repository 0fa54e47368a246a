import unicode/wrapping as reference

table Piece | text: Str {
  short     | "a"
  long      | "notwithstanding"
  very_long | "hereinbefore-hereinbefore-hereinbefore"
  wide      | "住宅"
  invisible | "\u{200b}"
  joined    | "§\u{a0}5"
}

type Pieces = List<Piece> where it.size > 0

test "lines break where the library would break them" (pieces: Pieces, indent: u8) {
  margin = " ".repeat(indent % 50)
  text = pieces.map(piece => piece.text).join(" ")
  width = F64(max(78 - margin.size, 40))
  expect wrap(margin, text)
    == reference
      .at_spaces(text, width, word => F64(unicode.display_width(word)))
      .map(row => margin + row)
}

test "a line may fill the page, but not overrun it" {
  expect wrap("- ", "a".repeat(74) + " b") == ["- " + "a".repeat(74) + " b"]
  expect wrap("- ", "a".repeat(75) + " b") == ["- " + "a".repeat(75), "  b"]
}
