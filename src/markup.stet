// Reads a Law from Akoma Ntoso.
import unicode
import ./asides { Aside }
import ./citation
import ./definition_list
import ./extent { Anchor, Piece }
import ./glossary { DefinitionMark, TermMark }
import ./law { Id, Law, Passage, Provision, Reference, Repeal, Role, Span, SearchText }
import ./lead_ins
import ./list_definitions
import ./markup/context { Context }
import ./markup/draft { Draft }
import ./markup/names { Name }
import ./prose { Paragraph, Prose }
import ./references { Placed, ReferenceMark }
import ./repeals { has_repealed_words, in_force, is_law_removed, is_removed }
import ./vocabulary { address_attribute, e_id_of, is_frame, scope_mark, span_of, treatment_of }
import ./worded_references
import ./worded_scopes
import ./xml { Element, Node }
import ./punctuation { collapse_spaces, without_quotes }

pub data NotAkomaNtoso { root: Text }

pub fn read(source: [u8], is_wording_read: Bool = false) -> Law {
  claim if succeeds { result.lists_everything() and glossary.is_linked(result) }

  root = xml.parse(source)
  if root.name != "akomaNtoso" { fail NotAkomaNtoso { root: root.name } }

  var reader = Reader { law: Law { is_wording_read } }
  _ = reader.open_provision("law", none, none)
  context = Context.of_law(root, is_wording_read)
  reader.read_nodes(root.content, context)
  reader.close_provision(context)
  reader.prose.end_paragraph()
  for at, id in worded_scopes.find(reader.law, reader.prose.paragraphs, reader.definitions) {
    reader.definitions[at].worded_scope = id
  }

  var law = take reader.law
  law.addresses = addresses_of(root) else []
  for order, placed in references_in(law, reader.references, reader.prose.paragraphs) {
    law.provisions[placed.owner].references.push(Reference { ..placed.reference, order })
  }

  for id, lead_in in lead_ins.find(law) { law.provisions[id].lead_in = lead_in }
  list_definitions.widen(edit law, edit reader.definitions)
  law.extents = extent.measure(law, reader.anchors, reader.pieces)
  law.namesakes = citation.namesakes_in(law)
  glossary.link(edit law, reader.definitions, reader.terms)
  law
}

// Those that are marked and those that are read from wording, in the order of their words.
fn references_in(law: Law, marks: [ReferenceMark], paragraphs: [Paragraph]) -> List<Placed> {
  var found = marks.map(mark => Placed {
    owner: mark.owner,
    position: mark.position,
    reference: references.resolve(law, mark),
  })

  if law.is_wording_read {
    found.append(worded_references.find(law, paragraphs))
    found.sort_by_int(placed => placed.position)
  }

  found
}

type Reader {
  law: Law = Law {},
  draft: Draft = Draft(),
  last_strand: Size = 0,
  references: List<ReferenceMark> = [],
  definitions: List<DefinitionMark> = [],
  terms: List<TermMark> = [],
  anchors: List<Anchor> = [],
  pieces: List<Piece> = [],
  prose: Prose = Prose(),  // It stays empty without --wording.
}
  claim @law.definitions.is_empty() and @law.lists_everything()

fn Reader.read_nodes(edit self, nodes: [Node], context: Context) {
  for node in nodes {
    match node {
      :text(text) => @add_words(text, context)
      :element(element) if is_removed(element) => @read_repealed(element, context)
      :element(element) => @read_element(element, context)
    }
  }
}

fn Reader.read_repealed(edit self, element: Element, outer: Context) {
  if not repeals.holds_block(element) {
    @last_strand += 1
    @read_aside(:repeal, element, outer.in_strand(@last_strand))
    if outer.wording.is_read { @prose.add_words(repeals.gap_left_by(element), outer) }
  } else if outer.layout.is_in_sentence and treatment_of(element.name) is not :provision {
    @read_element(repeals.marked_throughout(element), outer)
  } else {
    @read_element(element, outer)
  }
}

fn Reader.read_element(edit self, element: Element, outer: Context) {
  context = outer.inside(element)
  if outer.wording.is_read { @prose.enter(element, context) }
  match treatment_of(element.name) {
    :provision | :number | :heading | :block if context.is_inline() =>
      @read_between(" ", element, " ", context)
    :row if context.is_inline() => @read_between(" | ", element, "", context)
    :provision => @read_provision(element, outer)
    :number => @read_block(element, :number, context)
    :heading => @read_block(element, :heading, context)
    :block => @read_block(element, :prose, context)
    // A row of column headings introduces the other rows, so it belongs to the table itself.
    :row if not element.has_child("td") => @read_row(element, context)
    :row if context.layout.flow == :joined_rows => @read_row(element, context)
    :row => @read_provision(element, outer)
    :cell => @read_cell(element, context.inlined())
    :space => @read_between(" ", element, "", context)
    :aside(aside) => @read_aside(aside, element, context.inlined())
    :script(label) => {
      @draft.begin_script(label)
      @read_content(element, context.inlined())
      @draft.end_script(element)
    }
    :placeholder(what) => @add_placeholder("{what} not shown", context)
    :skipped => {}
    :inline => @read_content(element, context)
  }

  if outer.wording.is_read { @prose.leave(element) }
}

fn Reader.read_provision(edit self, element: Element, outer: Context) {
  kind = element.attribute("name") else element.name
  owner = @open_provision(kind, e_id_of(element), outer)
  var inner = outer.inside(element).owned_by(owner)
  if outer.is_repealed_by(element) { inner.repeal = :whole(owner) }
  if element.name == "tr" { @read_row(element, inner) } else { @read_content(element, inner) }
  @close_provision(inner)
}

fn Reader.read_block(edit self, element: Element, role: Role, context: Context) {
  @end_passage(context)
  if role != :prose { @name_provision(element, role, context) }
  inner = Context { ..context, role }
  @read_content(element, inner)
  @end_passage(inner)
}

fn Reader.name_provision(edit self, element: Element, role: Role, context: Context) {
  name = Name(element, context.repeal)
  if name.is_empty() { return }
  edit provision = @law.provisions[context.owner]
  if role == :number and provision.number is none { provision.number = name.as_number() }
  if role == :heading and provision.heading is none {
    listed = name.as_listing()
    provision.heading = listed.words
    provision.has_repealed_heading = listed.has_repealed_words
  }
}

fn Reader.read_row(edit self, element: Element, context: Context) {
  @end_passage(context)
  @read_between("| ", element, "", context.inlined())
  @end_passage(context)
}

fn Reader.read_cell(edit self, element: Element, context: Context) {
  inner = if element.name == "td" { context.in_row(@law.passages.size) } else { context }
  @read_content(element, inner)
  if span_of(element, "rowspan") is some(count) { @draft.add_cell_span(count, "rows") }
  if span_of(element, "colspan") is some(count) { @draft.add_cell_span(count, "columns") }
  @draft.add(" | ")
}

fn Reader.read_aside(edit self, aside: Aside, element: Element, context: Context) {
  sentence = @draft.begin_aside()

  // A repeal is marked on an element that has a treatment of its own, and may even be a note.
  if aside == :repeal { @read_element(element, context) } else { @read_content(element, context) }
  @draft.end_aside(sentence, aside, element)
}

fn Reader.read_between(edit self, before: Str, element: Element, after: Str, context: Context) {
  @draft.add(before)
  @read_content(element, context)
  @draft.add(after)
}

// Adds the law's own text, as opposed to the spaces and bars that lay it out.
fn Reader.add_words(edit self, text: Str, context: Context) {
  @draft.add(text, is_name: context.source == :defined_term)
  if context.wording.is_read { @prose.add_words(text, context) }
  if unicode.trim(text).is_empty() { return }
  @pieces.push(Piece { owner: context.owner, role: context.role })
  if context.repeal is some(repeal) { @draft.add_repeal(repeal) }
}

fn Reader.add_placeholder(edit self, label: Str, context: Context) {
  @draft.add_placeholder(label)
  if context.repeal is some(repeal) { @draft.add_repeal(repeal) }
}

// Every element that's read passes through here once, whatever its treatment.
fn Reader.read_content(edit self, element: Element, context: Context) {
  if e_id_of(element) is some(e_id) {
    @law.e_ids.get_or_insert(e_id, []).push_unique(context.owner)
  }

  match element.name {
    "docTitle" | "shortTitle" if context.source.is_own_text and @law.title is none =>
      @law.title = Name(element, context.repeal).as_title()
    "def" if context.source.is_own_text => @mark_definition(element, context)
    "term" => @terms.push(TermMark {
      owner: context.owner,
      words: Name(element, context.repeal).as_term(),
      concept: element.attribute("refersTo"),
      is_in_heading: context.role != :prose,
    })
    "omissis" if Name(element, context.repeal).is_empty() =>
      @add_placeholder("words omitted", context)
    "fillIn" if Name(element, context.repeal).is_empty() => @add_placeholder("blank", context)
    else => if address_attribute(element.name) is some(name) {
      @mark_reference(element, name, context)
    }
  }

  first = @pieces.size
  @add_words(element.attribute("startQuote") else "", context)
  @read_children(element, context)
  @add_words(element.attribute("endQuote") else "", context)
  if e_id_of(element) is some(e_id) {
    @anchors.push(Anchor { e_id, owner: context.owner, first, end: @pieces.size })
  }
}

fn Reader.read_children(edit self, element: Element, context: Context) {
  if context.is_inline() { return @read_nodes(element.content, context) }
  for run in definition_list.runs_in(element) {
    if run.is_definition {
      @read_definition(run.nodes, context)
    } else {
      @read_nodes(run.nodes, context)
    }
  }
}

fn Reader.read_definition(edit self, nodes: [Node], context: Context) {
  inner = context.owned_by(@open_provision("definition", none, context))
  @read_nodes(nodes, inner)
  @close_provision(inner)
}

fn Reader.mark_definition(edit self, element: Element, context: Context) {
  name = Name(element, context.repeal)
  words = name.as_term()
  is_repealed = name.is_all_repealed()
  term = without_quotes(words)
  edit provision = @law.provisions[context.owner]
  if provision.term is none or (provision.term == term and provision.has_repealed_term) {
    provision.term = term
    provision.has_repealed_term = is_repealed
  }

  is_before_items = context.role == :prose and provision.children.size == provision.frame.size
  if @law.is_wording_read {
    @prose.add_def(if is_repealed { none } else { @definitions.size }, context)
  }

  if is_repealed { return }
  @definitions.push(DefinitionMark {
    owner: context.owner,
    words,
    concept: element.attribute("refersTo"),
    scope: context.scope,
    is_before_items,
  })
}

fn Reader.mark_reference(edit self, element: Element, attribute: Str, context: Context) {
  listed = Name(element, context.repeal).as_listing()
  @references.push(ReferenceMark {
    owner: context.owner,
    words: listed.words,
    href: element.attribute(attribute) else "",
    up_to: element.attribute("upTo"),
    position: @prose.position,
    is_deleted: context.source == :deletion
      or (listed.words.is_empty() and element.has_child("del")),
    has_repealed_words: listed.has_repealed_words,
  })
}

fn Reader.open_provision(edit self, kind: Str, e_id: Str?, outer: Context?) -> Id {
  id = @law.provisions.size
  if outer is some(context) {
    @end_passage(context)
    @law.provisions[context.owner].children.push(id)
    if context.layout.is_in_frame { @law.provisions[context.owner].frame.push(id) }
  }

  span = Span { first: id, end: id + 1 }
  is_own_text = outer?.source.is_own_text else true
  @law.provisions.push(Provision { kind, e_id, parent: outer?.owner, span, is_own_text })
  id
}

fn Reader.close_provision(edit self, context: Context) {
  @end_passage(context)
  @law.provisions[context.owner].span.end = @law.provisions.size
}

fn Reader.end_passage(edit self, context: Context) {
  passage = @draft.finish(context.owner, context.role) else return
  @law.provisions[context.owner].passages.push(@law.passages.size)
  @law.passages.push(passage)
}

// An attachment or a component has metadata of its own, which isn't the main document's.
fn addresses_of(root: Element) -> List<Text>? {
  document = try root.first_child(name => name != "components")
  meta = try document.first_child(name => name == "meta")
  identification = try meta.first_child(name => name == "identification")
  ["FRBRthis", "FRBRuri"].flat_map(name => identification.values_inside(name, "value"))
}
