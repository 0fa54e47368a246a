// Reads the numbers in a citation, such as "3(1)(b)", "IV" and "(2)".
import unicode
import ./tokens { Token, tokens_of }

// Its steps are written without their brackets. Each after the first has them.
pub data Number { steps: List<Text>, is_bracketed: Bool } where steps.size > 0

pub fn Number.written(self) -> Text {
  first = if @is_bracketed { "({@steps[0]})" } else { @steps[0] }
  first + @steps[1..].map(step => "({step})").join("")
}

const latin_suffixes: List<Text> = [
  "bis", "ter", "quater", "quinquies", "sexies", "septies", "octies", "novies", "nonies", "decies",
]

pub fn is_suffix(token: Token) -> Bool { latin_suffixes.any(suffix => token.spells(suffix)) }

// The number that begins at this token, and the position after it.
pub fn read(tokens: [Token], at: Size) -> (Number, Size)? {
  first = try tokens.get(at)
  if first.shape is not :numeral | :bracketed and not is_roman(first.text) { return none }

  var steps: List<Text> = [first.text], end: Size = at + 1
  if first.shape == :numeral and tokens.get(end) is some(next) and is_suffix(next) {
    steps[0].add(" {next.text}")
    end += 1
  }

  // After a space, a word in brackets is a description, as in "section 4 (fees)".
  while tokens.get(end) is some(next)
      and next.shape == :bracketed
      and (next.start == tokens[end - 1].end or not may_be_word(next.text)) {
    steps.push(next.text)
    end += 1
  }

  (Number { steps, is_bracketed: first.shape == :bracketed }, end)
}

// Whether the text has a number anywhere.
pub fn is_in(text: Str) -> Bool { tokens_of(text).any(token => read([token], 0) is not none) }

fn may_be_word(step: Str) -> Bool { step.char_count() > 1 and style_of(step) is :letters(_) }

// After "3(1)(a)", "(b)" stands for 3(1)(b), and "(2)" for 3(2).
pub fn Number.completed_from(self, previous: Number) -> Number {
  fixed = if previous.is_bracketed { 0 } else { 1 }
  styles = previous.steps[fixed..].map(step => style_of(step))
  if not @is_bracketed or styles.is_empty() { return self }

  // With no Roman numeral before it, "(i)" is the letter after "(h)".
  own = style_of(@steps[0])
  replaced = styles.find_last_where(style => style == own)
    else styles.find_last_where(style => style != :digits)
    else (styles.size - 1)
  Number { ..previous, steps: copy previous.steps[..fixed + replaced] + @steps }
}

// Whether it begins with a bracket such as "(a)" or "(iv)", and the number before it has none.
pub fn Number.is_new_level_after(self, previous: Number) -> Bool {
  fixed = if previous.is_bracketed { 0 } else { 1 }
  @is_bracketed
    and style_of(@steps[0]) != :digits
    and previous.steps[fixed..].all(step => style_of(step) == :digits)
}

type Case = lower | upper
type Style = digits | roman(Case) | letters(Case)

// "(c)" and "(d)" are Roman numerals too, but no list is numbered that far.
fn style_of(step: Str) -> Style {
  if step.chars.first() is some(first) and unicode.is_digit(first) { return :digits }
  capitals = step.upper_ascii()
  case: Case = if step == capitals { :upper } else { :lower }
  if capitals.bytes.all(byte => byte is 'I' | 'V' | 'X') { :roman(case) } else { :letters(case) }
}

// The ways to write each decimal place, each before any that it begins with.
const roman_places: List<List<Text>> = [
  ["MMM", "MM", "M"],
  ["CM", "DCCC", "DCC", "DC", "D", "CD", "CCC", "CC", "C"],
  ["XC", "LXXX", "LXX", "LX", "L", "XL", "XXX", "XX", "X"],
  ["IX", "VIII", "VII", "VI", "V", "IV", "III", "II", "I"],
]

pub fn is_roman(word: Str) -> Bool {
  if not word.bytes.all(byte => "IVXLCDM".bytes.has(byte)) { return false }
  var rest = word
  for digits in roman_places {
    if digits.first_where(digit => rest.starts_with(digit)) is some(digit) {
      rest = rest[digit.size..]
    }
  }

  rest.is_empty()
}
