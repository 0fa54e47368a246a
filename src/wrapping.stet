// Breaks text into lines, without changing its words.
import unicode

const page_width = 78
const min_text_width = 40  // Text that's indented very far runs over the page's width instead.

// A word is a run of anything but ASCII white space, so it includes its punctuation.
pub spec fn words_in(lines: [Text]) -> [List<u8>] { lines.flat_map(line => line.word_list()) }

// Whether what's written after it will begin a new word.
pub spec fn ends_open(text: [u8]) -> Bool { text.size == 0 or text[text.size - 1] == ' ' }

// The first line begins with `start`, and the rest line up with it.
pub fn wrap(start: Str, text: Str) -> List<Text> {
  proved require ends_open(start)
  claim words_in(result) == start.word_list() + text.word_list()

  column = unicode.display_width(start)
  width = max(page_width - column, min_text_width)
  var lines = List<Text>(), line = copy start, used: Int? = none
  for word in text.words() {
    invariant words_in(lines) + line.word_list() + _rest.remaining()
      == start.word_list() + text.word_list()
    invariant used is not none or ends_open(line)

    spec before = words_in(lines) + line.word_list()
    size = unicode.display_width(word)
    if used is some(so_far) and so_far + 1 + size <= width {
      line.add(" ")
      used = so_far + 1 + size
    } else {
      if used is not none { lines.push(replace(edit line, spaces(column))) }
      used = size
    }

    prove words_in(lines) + line.word_list() == before and ends_open(line)
    line.add(word)
  }

  lines.push(line)
  lines
}

pub fn spaces(count: Int) -> Text {
  claim result.word_list().size == 0 and ends_open(result)

  " ".repeat(count)
}

pub proof fn words_apart(left: [u8], right: [u8]) {
  require ends_open(left) or right.size == 0 or right[0] == ' '
  claim (left + right).word_list() == left.word_list() + right.word_list()
  decreases left.size

  start = left.word_start(0)
  if start < left.size { words_apart(left[left.word_end(start + 1)..], right) }
}
