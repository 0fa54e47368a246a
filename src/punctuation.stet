// Small rules for spaces and punctuation, which several readers of text share.
import unicode

// Publishers differ on whether the quotation marks, and a comma inside them, are in the <def>.
pub fn without_quotes(words: Str) -> Text {
  unicode.trim_where(words, char => {
    char.is_space()
      or char is '"' | '\'' | '„' | '‚' | '「' | '」' | ',' | '.' | ':' | ';'
      or unicode.category(char) is :initial_punctuation | :final_punctuation
  })
}

// Line breaks and indentation belong to the XML file, and not to the law.
pub fn collapse_spaces(text: Str) -> Text { text.words().list().join(" ") }

// The one on a keyboard, Unicode's own, and the one that doesn't break a line.
pub fn is_hyphen(char: Char) -> Bool { char is '-' | '\u{2010}' | '\u{2011}' }

// Words that end so may introduce what follows them.
pub fn ends_in_dash_or_colon(words: Str) -> Bool {
  [":", "：", "—", "―", "–", "-"].any(mark => unicode.trim(words).ends_with(mark))
}
