// Collects the words that --wording reads. They differ from a passage's in that each <p> and each
// cell is by itself, and in that it's known which of them are marked or repealed.
import ./law { Id }
import ./vocabulary { has_repealed_words, is_aside, treatment_of, wording_of }
import ./xml { Element }

// What the elements around some words say about them.
pub data Setting {
  owner: Id,
  row: Size?,  // If they're in a <td>, this tells its row from any other.
  is_repealed: Bool,
  is_marked: Bool,  // They're in a marked reference.
}

// A <def>. `mark` is its position among the DefinitionMarks, of which a repealed one has none.
pub data Def { offset: Size, mark: Size? }

pub data Paragraph {
  owner: Id = 0,
  row: Size? = none,
  position: Size = 0,
  text: Text = "",
  marked: List<(Size, Size)> = [],  // the start and end of each piece that's in a marked reference
  repealed: List<(Size, Size)> = [],  // the same for each piece that has repealed words
  in_force: Text = "",  // the text without its repealed words
  defs: List<Def> = [],  // Their offsets are in `in_force`.
}

// Whether any of the words between these two offsets in the text are repealed.
pub fn Paragraph.has_repealed_words(self, start: Size, end: Size) -> Bool {
  next = @repealed.partition_point(piece => piece.1 <= start)
  @repealed.get(next) is some(piece) and piece.0 < end
}

pub type Prose { pub readonly paragraphs: List<Paragraph> = [], open: Paragraph = Paragraph {} }

pub fn Prose.new() -> Prose { Prose {} }

// How many bytes have been added so far.
pub fn Prose.position(self) -> Size { @open.position + @open.text.size }

// Whether the words inside the element are read, supposing that those around it are.
pub fn is_read_inside(name: Str) -> Bool {
  not is_aside(name)
    and name != "crossHeading"
    and treatment_of(name) is not :number | :heading | :script(_)
}

pub fn Prose.add_words(edit self, text: Str, setting: Setting) {
  @locate(setting)
  start = @open.text.size
  @open.text.add(text)
  if setting.is_marked { @open.marked.push((start, @open.text.size)) }
  if not setting.is_repealed {
    @open.in_force.add(text)
  } else if not text.is_blank() {
    @open.repealed.push((start, @open.text.size))
  }
}

pub fn Prose.add_def(edit self, mark: Size?, setting: Setting) {
  @locate(setting)
  @open.defs.push(Def { offset: @open.in_force.size, mark })
}

fn Prose.locate(edit self, setting: Setting) {
  @open.owner = setting.owner
  @open.row = setting.row
}

// No phrase or citation reaches across words that are quoted for another law.
const quotation = "“”"

// Adds what stands in for an element that has no words, or whose words aren't read.
pub fn Prose.enter(edit self, element: Element, setting: Setting) {
  match treatment_of(element.name) {
    :provision | :number | :heading | :block | :row | :cell => @end_paragraph()
    :space | :placeholder(_) => @add_words(" ", setting)
    :aside(_) => {
      // Letters may be deleted from the middle of a word, but a note ends one.
      words = wording_of(element.content)
      if element.name != "del" or words.trim() != words { @add_words(" ", setting) }
    }
    :script(_) => {
      is_repealed = setting.is_repealed or has_repealed_words(element)
      @add_words(wording_of([:element(element)]), Setting { ..setting, is_repealed })
    }
    :inline => if is_aside(element.name) { @add_words(quotation, setting) }
    :skipped => {}
  }
}

pub fn Prose.leave(edit self, element: Element) {
  if treatment_of(element.name) is :provision | :number | :heading | :block | :row | :cell {
    @end_paragraph()
  }
}

pub fn Prose.end_paragraph(edit self) {
  next = Paragraph { position: @position() }
  paragraph = replace(edit @open, next)
  if not paragraph.text.is_blank() or not paragraph.defs.is_empty() { @paragraphs.push(paragraph) }
}
