// Works out what a term, a number, a heading, a reference or the law's title is called. A name has
// no notes, deleted words or labels for repeals, so each kind has a rule for its repealed words.
import unicode
import ../law { Repeal }
import ../numbers
import ../plain_text
import ../punctuation { collapse_spaces, without_quotes }
import ../repeals { has_repealed_words, in_force }
import ../xml { Element }

// An element that names something.
pub type Name {
  element: read Element,
  repeal: Repeal?,  // the one that's marked on the element, or around it
  written: Text,    // its words, whether they're repealed or not
}

pub fn Name.new(element: Element, repeal: Repeal?) -> Name {
  Name { element, repeal, written: shown_for(element) }
}

pub fn Name.is_empty(self) -> Bool { @written.is_empty() }

pub fn Name.is_all_repealed(self) -> Bool {
  @repeal is not none or (not @is_empty() and shown_for(in_force(@element)).is_empty())
}

// A term goes by its words in force, unless they're all repealed.
pub fn Name.as_term(self) -> Text {
  if not has_repealed_words(@element) { return @written }
  standing = words_in(in_force(@element))
  has_words = standing.chars.any(char => unicode.is_letter(char) or unicode.is_digit(char))
  if has_words { standing } else { @written }
}

// So does a number, but "Part 3" is still Part 3 if its "3" is repealed and not replaced.
pub fn Name.as_number(self) -> Text {
  standing = @as_term()
  loses_number = standing != @written and numbers.is_in(@written) and not numbers.is_in(standing)
  if loses_number { @written } else { standing }
}

// A title has only words in force. But a law that's repealed as a whole keeps its title, since
// every excerpt says so.
pub fn Name.as_title(self) -> Text? {
  if @repeal is some(:whole(0)) { return @written }
  if @is_all_repealed() { none } else { shown_for(in_force(@element)) }
}

// A reference's or a heading's words, as a packet's lists give them.
pub data Listing { words: Text, has_repealed_words: Bool }

// It keeps its repealed words, and is flagged, unless they'd run into others, as 3 does into 4.
pub fn Name.as_listing(self) -> Listing {
  is_repealed = @repeal is not none
  if not has_repealed_words(@element) {
    return Listing { words: @written, has_repealed_words: is_repealed }
  }

  standing = @as_term()
  written_words = Set.of(@written.words().map(word => without_quotes(word)) + [""])
  if standing.words().all(word => written_words.has(without_quotes(word))) {
    Listing { words: @written, has_repealed_words: true }
  } else {
    Listing { words: standing, has_repealed_words: is_repealed }
  }
}

fn words_in(element: Element) -> Text { collapse_spaces(plain_text.inside(element)) }

// An element with no words may say what to show in their place.
pub fn shown_for(element: Element) -> Text {
  words = words_in(element)
  if words.is_empty() and element.attribute("showAs") is some(label) { label } else { words }
}
