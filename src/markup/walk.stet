// Walks a law's XML once, in order, and hands each thing in it to the module that records it.
import unicode
import ../asides { Aside }
import ../interpretation
import ../law { Id, Law, Role }
import ../prose { Prose }
import ../repeals { is_removed }
import ../vocabulary { address_attribute, e_id_of, is_title_of_law, span_of, treatment_of }
import ../xml { Element, Node }
import ./context { Context }
import ./draft { Draft }
import ./marks { Marks }
import ./names { Name, shown_for }
import ./outline { Outline }

// The law has only its title, provisions, passages and eIds so far.
pub data Findings { law: Law, marks: Marks, prose: Prose }

pub fn through(root: Element, is_wording_read: Bool) -> Findings {
  claim result.law.definitions.is_empty() and result.law.lists_everything()

  var reader = Reader { outline: Outline(is_wording_read) }
  context = Context.of_law(root, is_wording_read)
  reader.read_nodes(root.content, context)
  reader.close_provision(context)
  reader.prose.end_paragraph()
  Reader { outline, marks, prose, .. } = take reader
  Findings { law: outline.into_law(), marks, prose }
}

type Reader {
  outline: Outline,
  draft: Draft = Draft(),
  marks: Marks = Marks {},
  prose: Prose = Prose(),  // It stays empty without --wording.
}

fn Reader.read_nodes(edit self, nodes: [Node], context: Context) {
  for node in nodes {
    match node {
      :text(text) => @add_words(text, context)
      :element(element) if is_removed(element) => @read_repealed(element, context)
      :element(element) => @read_element(element, context)
    }
  }
}

// Only a repeal in mid-sentence is an aside. A repealed block is read as any other is.
fn Reader.read_repealed(edit self, element: Element, outer: Context) {
  if not repeals.holds_block(element) {
    @read_aside(:repeal, element, outer.in_strand(@prose.new_strand()))
    if outer.wording.is_read { @prose.add_words(repeals.gap_left_by(element), outer) }
  } else if outer.layout.is_in_sentence and treatment_of(element.name) is not :provision {
    @read_element(repeals.marked_throughout(element), outer)
  } else {
    @read_element(element, outer)
  }
}

fn Reader.read_element(edit self, element: Element, outer: Context) {
  context = outer.inside(element)
  if outer.wording.is_read { @prose.enter(element, context) }
  match treatment_of(element.name) {
    :provision | :number | :heading | :block if context.is_inline() =>
      @read_between(" ", element, " ", context)
    :row if context.is_inline() => @read_between(" | ", element, "", context)
    :provision => @read_provision(element, outer)
    :number => @read_block(element, :number, context)
    :heading => @read_block(element, :heading, context)
    :block => @read_block(element, :prose, context)
    // A row of column headings introduces the other rows, so it belongs to the table itself.
    :row if not element.has_child("td") => @read_row(element, context)
    :row if context.layout.flow == :joined_rows => @read_row(element, context)
    :row => @read_provision(element, outer)
    :cell => @read_cell(element, context.inlined())
    :space => @read_between(" ", element, "", context)
    :aside(aside) => @read_aside(aside, element, context.inlined())
    :script(label) => {
      @draft.begin_script(label)
      @read_content(element, context.inlined())
      @draft.end_script(element)
    }
    :placeholder(what) => @add_placeholder("{what} not shown", context)
    :skipped => {}
    :inline => @read_content(element, context)
  }

  if outer.wording.is_read { @prose.leave(element) }
}

fn Reader.read_provision(edit self, element: Element, outer: Context) {
  kind = element.attribute("name") else element.name
  owner = @open_provision(kind, e_id_of(element), outer)
  var inner = outer.inside(element).owned_by(owner)
  if outer.is_repealed_by(element) { inner.repeal = :whole(owner) }
  if element.name == "tr" { @read_row(element, inner) } else { @read_content(element, inner) }
  @close_provision(inner)
}

fn Reader.read_block(edit self, element: Element, role: Role, context: Context) {
  @end_passage(context)
  if role == :number {
    @outline.offer_number(context.owner, Name(element, context.repeal))
  }

  if role == :heading {
    @outline.offer_heading(context.owner, Name(element, context.repeal))
  }

  inner = Context { ..context, role }
  @read_content(element, inner)
  @end_passage(inner)
}

fn Reader.read_row(edit self, element: Element, context: Context) {
  @end_passage(context)
  @read_between("| ", element, "", context.inlined())
  @end_passage(context)
}

fn Reader.read_cell(edit self, element: Element, context: Context) {
  inner = if element.name == "td" { context.in_row(@outline.law.passages.size) } else { context }
  @read_content(element, inner)
  if span_of(element, "rowspan") is some(count) { @draft.add_cell_span(count, "rows") }
  if span_of(element, "colspan") is some(count) { @draft.add_cell_span(count, "columns") }
  @draft.add(" | ")
}

fn Reader.read_aside(edit self, aside: Aside, element: Element, context: Context) {
  sentence = @draft.begin_aside()

  // A repeal is marked on an element that has a treatment of its own, and may even be a note.
  if aside == :repeal { @read_element(element, context) } else { @read_content(element, context) }
  @draft.end_aside(sentence, aside, element)
}

fn Reader.read_between(edit self, before: Str, element: Element, after: Str, context: Context) {
  @draft.add(before)
  @read_content(element, context)
  @draft.add(after)
}

// Adds the law's own text, as opposed to the spaces and bars that lay it out.
fn Reader.add_words(edit self, text: Str, context: Context) {
  @draft.add(text, is_name: context.source == :defined_term)
  if context.wording.is_read { @prose.add_words(text, context) }
  if unicode.trim(text).is_empty() { return }
  @marks.add_piece(context)
  if context.repeal is some(repeal) { @draft.add_repeal(repeal) }
}

fn Reader.add_placeholder(edit self, label: Str, context: Context) {
  @draft.add_placeholder(label)
  if context.repeal is some(repeal) { @draft.add_repeal(repeal) }
}

// Every element that's read passes through here once, whatever its treatment.
fn Reader.read_content(edit self, element: Element, context: Context) {
  if e_id_of(element) is some(e_id) { @outline.add_e_id(context.owner, e_id) }
  @read_meaning(element, context)

  first = @marks.pieces.size
  @add_words(element.attribute("startQuote") else "", context)
  @read_children(element, context)
  @add_words(element.attribute("endQuote") else "", context)
  if e_id_of(element) is some(e_id) { @marks.add_anchor(e_id, first, context) }
}

// Records what the element says besides its words.
fn Reader.read_meaning(edit self, element: Element, context: Context) {
  match element.name {
    name if is_title_of_law(name) and context.source.is_own_text =>
      @outline.offer_title(Name(element, context.repeal))
    "def" if context.source.is_own_text => @mark_definition(element, context)
    "term" => @marks.add_term(element, context)
    "omissis" if shown_for(element).is_empty() => @add_placeholder("words omitted", context)
    "fillIn" if shown_for(element).is_empty() => @add_placeholder("blank", context)
    else => if address_attribute(element.name) is some(attribute) {
      @marks.add_reference(element, attribute, @prose.position, context)
    }
  }
}

fn Reader.read_children(edit self, element: Element, context: Context) {
  if context.is_inline() { return @read_nodes(element.content, context) }
  for run in interpretation.runs_in(element) {
    if run.is_definition {
      @read_definition(run.nodes, context)
    } else {
      @read_nodes(run.nodes, context)
    }
  }
}

fn Reader.read_definition(edit self, nodes: [Node], context: Context) {
  inner = context.owned_by(@open_provision("definition", none, context))
  @read_nodes(nodes, inner)
  @close_provision(inner)
}

// A repealed <def> defines nothing, but can still give its provision a name.
fn Reader.mark_definition(edit self, element: Element, context: Context) {
  name = Name(element, context.repeal)
  (words, is_repealed) = (name.as_term(), name.is_all_repealed())
  @outline.offer_term(context.owner, words, is_repealed)
  if @outline.law.is_wording_read {
    @prose.add_def(if is_repealed { none } else { @marks.definitions.size }, context)
  }

  if is_repealed { return }
  is_before_items = context.role == :prose and not @outline.has_begun_items(context.owner)
  @marks.add_definition(element, words, is_before_items, context)
}

fn Reader.open_provision(edit self, kind: Str, e_id: Str?, outer: Context) -> Id {
  @end_passage(outer)
  @outline.open_provision(kind, e_id, outer)
}

fn Reader.close_provision(edit self, context: Context) {
  @end_passage(context)
  @outline.close_provision(context.owner)
}

fn Reader.end_passage(edit self, context: Context) {
  passage = @draft.finish(context.owner, context.role) else return
  @outline.add_passage(passage)
}
