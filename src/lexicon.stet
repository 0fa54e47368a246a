// Finds terms in running text, as whole words, in any case, and in the singular or the plural.
import unicode
import ./punctuation { is_hyphen }
import ./vocabulary { script_labels }

pub type Term = Size  // Terms are numbered from 0, in the order in which they're added.

pub type Lexicon {
  by_words: Map<List<Text>, Term> = Map(),
  forms: List<List<Set<Text>>> = [],  // for each term, the ways to write each of its words
  by_first_word: Map<Text, List<Term>> = Map(),
}

// A term's place in a text, in bytes.
pub data Occurrence { term: Term, start: Size, end: Size, is_in_script: Bool }

// Whether its words are among those of the longer term, and not in a superscript or a subscript.
pub fn Occurrence.is_part_of(self, longer: Occurrence) -> Bool {
  longer.start <= @start
    and @end <= longer.end
    and @end - @start < longer.end - longer.start
    and @is_in_script == longer.is_in_script
}

pub fn Lexicon.new() -> Lexicon { Lexicon {} }

// A term that differs from an earlier one only in case, spacing or hyphens gets the same number.
pub fn Lexicon.add(edit self, phrase: Str) -> Term {
  words = lexemes_of(phrase).map(lexeme => lexeme.key)
  if @by_words.get(words) is some(known) { return known }

  term = @forms.size
  @forms.push(words.map(forms_of))
  if @forms[term].first() is some(first) {
    for form in first { @by_first_word.get_or_insert(form, []).push(term) }
  }

  @by_words[words] = term
  term
}

// Every occurrence of every term, even where they overlap, in the order of their starts.
pub fn Lexicon.find_in(self, text: Str) -> List<Occurrence> {
  lexemes = lexemes_of(text)
  var found = List<Occurrence>()
  for at, lexeme in lexemes {
    terms = @by_first_word.get(lexeme.key) else continue
    for term in terms {
      if end_of_match(lexemes[at..], @forms[term]) is some(end) {
        found.push(Occurrence { term, start: lexeme.start, end, is_in_script: lexeme.is_in_script })
      }
    }
  }

  found
}

// Where the term ends, if the lexemes start with it. A raised note mark may come between its words.
fn end_of_match(lexemes: [Lexeme], forms: [Set<Text>]) -> Size? {
  var matched = 0
  for lexeme in lexemes {
    if forms[matched].has(lexeme.key) {
      matched += 1
      if matched == forms.size { return lexeme.end }
    } else if lexemes[0].is_in_script or not lexeme.is_in_script {
      return none
    }
  }

  none
}

// English singular endings, each with its plural.
const endings: List<(Text, Text)> = [
  ("", "s"),
  ("s", "ses"),
  ("x", "xes"),
  ("z", "zes"),
  ("ch", "ches"),
  ("sh", "shes"),
  ("o", "oes"),
  ("y", "ies"),
  ("f", "ves"),
  ("fe", "ves"),
  ("man", "men"),
  ("child", "children"),
  ("person", "people"),
  ("sis", "ses"),
  ("dex", "dices"),
  ("dix", "dices"),
  ("ndum", "nda"),
  ("ula", "ulae"),
  ("eau", "eaux"),
  ("criterion", "criteria"),
  ("datum", "data"),
  ("medium", "media"),
  ("money", "monies"),
  ("foot", "feet"),
  ("tooth", "teeth"),
]

// Most of the forms aren't words, which does no harm, since no law contains them.
fn forms_of(word: Text) -> Set<Text> {
  var forms = Set.of([word])
  for (singular, plural) in endings {
    if word.strip_suffix(singular) is some(stem) { forms.add(stem + plural) }
    if word.strip_suffix(plural) is some(stem) { forms.add(stem + singular) }
  }

  forms
}

// A word, or one mark of punctuation, so that a term can't match across a comma or a full stop.
// These aren't tokens.stet's tokens, which keep a citation's exact spelling. A term has to match
// loosely, so a lexeme's key has no case, and a hyphen parts two lexemes as a space does.
type Lexeme { key: Text, start: Size, end: Size, is_in_script: Bool }

// Square brackets aren't lexemes, since publishers put them around any words that were amended.
fn lexemes_of(text: Str) -> List<Lexeme> {
  var lexemes = List<Lexeme>(), start: Size = 0, is_in_script = false
  while text[start..].chars.first() is some(first) {
    if first == '['
        and script_labels.first_where(each => text[start..].starts_with(each)) is some(label) {
      is_in_script = true
      start += label.size
      continue
    }

    if first == ']' { is_in_script = false }
    (word, _) = unicode.split_prefix_where(text[start..], is_word_char)
    end = start + max(word.size, first.utf8_size())
    is_separator = first.is_space() or is_hyphen(first) or first is '[' | ']'
    if is_possessive_s(text[..start], word) {
      lexemes[lexemes.size - 1].end = end
    } else if not is_separator {
      lexemes.push(Lexeme { key: key_of(text[start..end]), start, end, is_in_script })
    }

    start = end
  }

  lexemes
}

// It goes with its apostrophe, so "tenant's" differs from "tenants'" as any singular and plural do.
fn is_possessive_s(before: Str, word: Str) -> Bool {
  if word is not "s" | "S" { return false }
  owner = before.strip_suffix("'") else before.strip_suffix("’") else return false
  not unicode.split_suffix_where(owner, is_word_char).1.is_empty()
}

// A wide character stands alone, since Chinese and Japanese put no spaces between words.
fn is_word_char(char: Char) -> Bool {
  unicode.category(char) is :nonspacing_mark | :spacing_mark | :format | :decimal_number
    or (unicode.is_letter(char) and unicode.char_width(char) < 2)
}

fn key_of(lexeme: Str) -> Text {
  if lexeme.is_ascii() { return lexeme.lower_ascii() }
  if lexeme == "’" { return "'" }
  unicode.name_key(unicode.split_where(lexeme, unicode.is_default_ignorable).join(""))
}
