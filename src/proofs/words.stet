// How the words of a text follow from those of its pieces.
part of wrapping

pub proof fn words_apart(left: [u8], right: [u8]) {
  require ends_open(left) or right.size == 0 or right[0] == ' '
  claim (left + right).word_list() == left.word_list() + right.word_list()
  decreases left.size

  both = left + right
  start = left.word_start(0)
  if start == left.size {
    leading_spaces(left, right)
  } else {
    end = left.word_end(start + 1)
    prove both[start] == left[start]
    prove both.word_start(0) == start
    prove end < left.size or right.size == 0 or both[end] == ' '
    prove both.word_end(start + 1) == end
    prove both[end..] == left[end..] + right and both[start..end] == left[start..end]
    words_apart(left[end..], right)
  }
}

proof fn leading_spaces(left: [u8], right: [u8]) {
  require left.word_start(0) == left.size
  claim (left + right).word_list() == right.word_list()

  both = left + right
  start = right.word_start(0)
  prove every i, byte in right { both[left.size + i] == byte }
  prove both.word_start(0) == left.size + start
  if start < right.size {
    end = right.word_end(start + 1)
    prove both.word_end(left.size + start + 1) == left.size + end
    prove both[left.size + end..] == right[end..]
    prove both[left.size + start..left.size + end] == right[start..end]
  }
}

pub proof fn no_words(text: [u8]) {
  require every byte in text { byte == ' ' }
  claim text.word_list().size == 0
}

pub proof fn one_word(word: [u8]) {
  require word.size > 0 and every byte in word { not byte.is_space() }
  claim word.word_list() == [word]
}
