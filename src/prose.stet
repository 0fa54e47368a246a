// Collects the words that --wording reads. They differ from a passage's in that each <p> and each
// cell is by itself, and in that it's known which of them are marked or repealed.
import ./law { Id }
import ./markup/context { Context }
import ./plain_text
import ./repeals
import ./vocabulary { is_block, is_quoted_for_another_law, treatment_of }
import ./xml { Element }

// A <def>. `mark` is its position among the DefinitionMarks, of which a repealed one has none.
pub data Def { offset: Size, mark: Size? }

// Words that are searched together for citations: those of one repeal, or the rest of a paragraph.
pub data Strand {
  is_repealed: Bool,
  text: Text = "",
  marked: List<(Size, Size)> = [],  // the start and end of each piece that's in a marked reference
  // each piece's offset in the text, and its position in the Prose
  starts: List<(Size, Size)> = [],
}

pub fn Strand.position_of(self, offset: Size) -> Size {
  (start, position) = @starts[@starts.partition_point(piece => piece.0 <= offset) - 1]
  position + offset - start
}

pub data Paragraph {
  owner: Id = 0,
  row: Size? = none,
  strands: Map<(Size, Bool), Strand> = Map(),  // by their number, and whether they're repealed
  in_force: Text = "",                         // the text without its repealed words
  defs: List<Def> = [],                        // Their offsets are in `in_force`.
}

pub type Prose {
  pub readonly paragraphs: List<Paragraph> = [],
  pub readonly position: Size = 0,  // how many bytes have been added so far
  open: Paragraph = Paragraph {},
  last_strand: Size = 0,
}

pub fn Prose.new() -> Prose { Prose {} }

// A number for the words of one more repeal in mid-sentence.
pub fn Prose.new_strand(edit self) -> Size {
  @last_strand += 1
  @last_strand
}

pub fn Prose.add_words(edit self, text: Str, context: Context) {
  @locate(context)
  is_repealed = context.repeal is not none
  edit strand =
    @open.strands.get_or_insert((context.wording.strand, is_repealed), Strand { is_repealed })
  start = strand.text.size
  strand.text.add(text)
  strand.starts.push((start, @position))
  if context.wording.is_in_reference { strand.marked.push((start, strand.text.size)) }
  if not is_repealed { @open.in_force.add(text) }
  @position += text.size
}

pub fn Prose.add_def(edit self, mark: Size?, context: Context) {
  @locate(context)
  @open.defs.push(Def { offset: @open.in_force.size, mark })
}

fn Prose.locate(edit self, context: Context) {
  @open.owner = context.owner
  @open.row = context.wording.row
}

// No phrase or citation reaches across words that are quoted for another law.
const quotation = "“”"

// Adds what stands in for an element that has no words, or whose words aren't read.
pub fn Prose.enter(edit self, element: Element, context: Context) {
  match treatment_of(element.name) {
    :provision | :number | :heading | :block | :row | :cell => @end_paragraph()
    :space | :placeholder(_) => @add_words(" ", context)
    // A Draft judges the gap by the words that it searches, where a picture or a note is a space.
    :aside(aside) => @add_words(aside.gap(plain_text.inside(element)), context)
    :script(_) => @add_words(plain_text.of(repeals.in_force(element)), context)
    :inline => if is_quoted_for_another_law(element.name) { @add_words(quotation, context) }
    :skipped => {}
  }
}

pub fn Prose.leave(edit self, element: Element) {
  if is_block(element.name) { @end_paragraph() }
}

pub fn Prose.end_paragraph(edit self) {
  paragraph = replace(edit @open, Paragraph {})
  has_words = paragraph.strands.any((_, strand) => not strand.text.is_blank())
  if has_words or not paragraph.defs.is_empty() { @paragraphs.push(paragraph) }
}
