// Short ways to write Akoma Ntoso, for the other tests.

pub fn act(body: Str) -> Text { "<akomaNtoso><act><body>{body}</body></act></akomaNtoso>" }

// Its eId is "s" and its number.
pub fn section(number: Int, inside: Str) -> Text {
  "<section eId='s{number}'><num>{number}</num>{inside}</section>"
}

pub fn prose(words: Str) -> Text { "<content><p>{words}</p></content>" }

// A reference to a section.
pub fn see(number: Int) -> Text { "<ref href='#s{number}'>see {number}</ref>" }

pub fn define(term: Str, scope: Str? = none, meaning: Str = "something") -> Text {
  mark = scope.map(hrefs => " scope='{hrefs}'") else ""
  "<p><def{mark}>{term}</def> is {meaning}</p>"
}
