// Divides a law's wording into the words, numbers and punctuation that phrases and citations are
// made of. Terms are found by lexicon.stet's lexemes instead, which would lose what a citation
// needs: the case of "(A)", and that "3.1" or "3-5" is one number.
import unicode
import ./punctuation { is_hyphen }
import ./vocabulary { script_labels }

pub type Shape =
  | word
  | numeral    // It begins with a digit, as "3A" and "3.1" do.
  | bracketed  // up to five letters or digits in round brackets
  | punctuation

// `start` and `end` are in bytes. A bracketed token's text is what's between its brackets.
pub data Token { shape: Shape, text: Str, start: Size, end: Size }

pub fn Token.spells(self, word: Str) -> Bool {
  @shape != :bracketed and @text.equals_no_case_ascii(word)
}

pub fn Token.is_lone_hyphen(self) -> Bool { @shape == :punctuation and @text.chars.all(is_hyphen) }

// What's before a word's first hyphen, the hyphen, and the rest.
pub fn Token.cut_at_hyphen(self) -> (Token, Token, Token)? {
  if @shape != :word { return none }
  (before, rest) = unicode.split_prefix_where(@text, char => not is_hyphen(char))
  size = (try rest.chars.first()).utf8_size()
  at = @start + before.size
  (
    Token { shape: :word, text: before, start: @start, end: at },
    Token { shape: :punctuation, text: rest[..size], start: at, end: at + size },
    Token { shape: :word, text: rest[size..], start: at + size, end: @end },
  )
}

// Whether the tokens begin with these words, in any case.
pub fn begins_with(tokens: [Token], words: [Text]) -> Bool {
  for at, word in words {
    if not (tokens.get(at) is some(token) and token.spells(word)) { return false }
  }

  true
}

// Square brackets aren't tokens, since publishers put them around any words that were amended. Nor
// is a superscript, which is usually a note's mark, though one on a numeral is part of that.
pub fn tokens_of(text: Str) -> List<Token> {
  var tokens = List<Token>(), start: Size = 0
  while text[start..].chars.first() is some(first) {
    if first.is_space() or first is '[' | ']' {
      start += max(script_size(text[start..]), first.utf8_size())
    } else {
      token = token_at(text, start, first)
      tokens.push(token)
      start = token.end
    }
  }

  tokens
}

const max_bracketed = 5

fn token_at(text: Str, start: Size, first: Char) -> Token {
  if first == '(' {
    (inside, after) = unicode.split_prefix_where(text[start + 1..], is_word_char)
    if after.starts_with(")") and 1 <= inside.char_count() <= max_bracketed {
      return Token { shape: :bracketed, text: inside, start, end: start + inside.size + 2 }
    }
  }

  var shape = Shape.punctuation, end = start + first.utf8_size()
  if unicode.is_digit(first) {
    shape = :numeral
    end = end_of_word(text, start, ".–", unicode.is_digit)
    end += script_size(text[end..])
  } else if unicode.is_letter(first) {
    shape = :word
    end = end_of_word(text, start, "'’", unicode.is_letter)
  }

  Token { shape, text: text[start..end], start, end }
}

// A word goes on past a hyphen, or one of the joiners, if the character after that `resumes` it.
fn end_of_word(text: Str, start: Size, joiners: Str, resumes: fn(Char) -> Bool) -> Size {
  var end = start
  loop {
    end += unicode.split_prefix_where(text[end..], is_word_char).0.size
    mark = text[end..].chars.first() else return end
    next = text[end + mark.utf8_size()..].chars.first() else return end
    if not (resumes(next) and (is_hyphen(mark) or joiners.chars.has(mark))) { return end }
    end += mark.utf8_size()
  }
}

fn is_word_char(char: Char) -> Bool { unicode.is_letter(char) or unicode.is_digit(char) }

// The size of the superscript or subscript that the text begins with, or 0.
fn script_size(text: Str) -> Size {
  if not script_labels.any(label => text.starts_with(label)) { return 0 }
  text.find(']').map(at => at + 1) else 0
}
