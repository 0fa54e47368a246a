fn divided(text: Str) -> Text {
  tokens_of(text).map(token => copy text[token.start..token.end]).join("|")
}

test divided {
  ""                           => ""
  "section\u{a0}3A(1)(b), or"  => "section|3A|(1)|(b)|,|or"
  "3.1. Then 3-5, 8-compliant" => "3.1|.|Then|3-5|,|8|-|compliant"
  "sub-paragraph’s end-"       => "sub-paragraph’s|end|-"
  "(xviii) (xxviii) () (a b)"  => "(xviii)|(|xxviii|)|(|)|(|a|b|)"
  "[section] [4]"              => "section|4"
  "Part[superscript: 1], or"   => "Part|,|or"
  "3[superscript: 1](2)"       => "3[superscript: 1]|(2)"
}

test "tokens are in order, and never overlap" (text: Text) {
  var end = 0
  for token in tokens_of(text) {
    expect end <= token.start < token.end <= text.size
    end = token.end
  }
}
