// Writes one passage at a time, both as it's quoted and as it's searched for terms.
import ../asides { Aside }
import ../law { Id, Passage, Repeal, Role, SearchText }
import ../punctuation { collapse_spaces }
import ../repeals { gap_left_by }
import ../xml { Element }

pub type Draft {
  words: Words = Words {},  // those of the innermost aside that's open, or else the passage's own
  asides: List<SearchText> = [],
  repeals: List<Repeal> = [],
}

pub type Words { quoted: Text = "", searched: SearchText = SearchText() }

pub fn Draft.new() -> Draft { Draft {} }

pub fn Draft.add(edit self, text: Str, is_name: Bool = false) {
  @words.quoted.add(text)
  @words.searched.add(text, is_name)
}

// It stands for something that has no words to quote, such as a picture.
pub fn Draft.add_placeholder(edit self, label: Str) {
  @words.quoted.add("[{label}]")
  @words.searched.add(" ")
}

pub fn Draft.add_cell_span(edit self, count: Int, unit: Str) {
  @words.quoted.add(" [spans {count} {unit}]")
}

pub fn Draft.add_repeal(edit self, repeal: Repeal) { @repeals.push_unique(repeal) }

// A superscript or a subscript is labeled as an aside is, but stays in its sentence.
pub fn Draft.begin_script(edit self, label: Str) { @add("[{label}: ") }

pub fn Draft.end_script(edit self, element: Element) {
  @close_label(keeps_space: owns_last_space(element))
  @words.searched.add("]")
}

// Returns the sentence that the aside interrupts, which end_aside takes back.
pub fn Draft.begin_aside(edit self) -> Words { replace(edit @words, Words {}) }

pub fn Draft.end_aside(edit self, take sentence: Words, aside: Aside, element: Element) {
  Words { quoted, searched } = replace(edit @words, sentence)
  is_repeal = aside == :repeal
  if not (is_repeal and quoted.is_blank()) {
    @words.quoted.add("[{aside.label}: {quoted}")
    @close_label(keeps_space: is_repeal or owns_last_space(element))
  } else if quoted.trim_end() != quoted {
    @words.quoted.add(" ")
  }

  @words.searched.add(if is_repeal { gap_left_by(element) } else { aside.gap(searched.text) })
  @asides.push(searched)
}

// A space that ends the labeled words is moved outside the bracket, or is dropped.
fn Draft.close_label(edit self, keeps_space: Bool) {
  edit quoted = @words.quoted
  end = quoted.trim_end().size
  is_spaced = keeps_space and end < quoted.size
  quoted.truncate(end)
  quoted.add(if is_spaced { "] " } else { "]" })
}

// The space after a note's <p> is ours, and not the law's.
fn owns_last_space(element: Element) -> Bool { not element.has_child("p") }

// Returns the passage, unless it has nothing to quote, and begins the next.
pub fn Draft.finish(edit self, owner: Id, role: Role) -> Passage? {
  passage = Passage {
    owner,
    role,
    text: collapse_spaces(@words.quoted),
    standing: replace(edit @words.searched, SearchText()),
    asides: replace(edit @asides, []),
    repeals: replace(edit @repeals, []),
  }

  @words.quoted.clear()
  if passage.text.is_empty() { none } else { passage }
}
