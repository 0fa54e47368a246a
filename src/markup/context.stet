// What the elements around a node say about it.
import ../law { Id, Repeal, Role }
import ../repeals { is_law_removed, is_removed }
import ../vocabulary {
  address_attribute, is_own_text, marks_introduction, scope_mark, span_of, treatment_of,
}
import ../xml { Element }

pub data Context {
  owner: Id,
  role: Role = :prose,
  layout: Layout = Layout {},
  source: Source = :law,
  scope: Text? = none,  // the nearest mark of a scope
  repeal: Repeal?,
  wording: WordingContext,
}

// How the words are set out in their provision.
pub data Layout {
  flow: Flow = :blocks,
  is_in_sentence: Bool = false,      // They're in one of its <p>s, numbers or headings.
  is_in_introduction: Bool = false,  // They're in its intro, its wrapUp or the like.
}

pub type Flow =
  | blocks       // Each block is a passage, and each of a table's rows is a provision.
  | joined_rows  // Rows that may share a cell can't be quoted apart.
  | inline       // In a note or a table's row, everything stays in one passage.

// Whose words they are.
pub table Source    | is_own_text: Bool {
  law               | true
  defined_term      | true
  note_or_quotation | false
  deletion          | false
}

// What only --wording needs to know.
pub data WordingContext {
  is_read: Bool,
  is_in_reference: Bool = false,
  row: Size? = none,  // In a <td>, this tells its row from any other.
  strand: Size = 0,   // It tells the innermost repeal in mid-sentence from any other.
}

pub fn Context.of_law(root: Element, is_wording_read: Bool) -> Context {
  Context {
    owner: 0,
    repeal: if is_law_removed(root) { :whole(0) } else { none },
    wording: WordingContext { is_read: is_wording_read },
  }
}

pub fn Context.inside(self, element: Element) -> Context {
  Context {
    owner: @owner,
    role: @role,
    layout: @layout.inside(element),
    source: @source.inside(element.name),
    scope: scope_mark(element) else @scope,
    repeal: if @is_repealed_by(element) { :part_of(@owner) } else { @repeal },
    wording: @wording.inside(element.name),
  }
}

// Only the outermost mark counts.
pub fn Context.is_repealed_by(self, element: Element) -> Bool {
  @repeal is none and is_removed(element)
}

pub fn Context.owned_by(self, owner: Id) -> Context {
  Context { ..self, owner, layout: Layout { ..@layout, is_in_introduction: false } }
}

pub fn Context.is_inline(self) -> Bool { @layout.flow == :inline }

pub fn Context.inlined(self) -> Context {
  Context { ..self, layout: Layout { ..@layout, flow: :inline } }
}

pub fn Context.in_row(self, row: Size) -> Context {
  Context { ..self, wording: WordingContext { ..@wording, row } }
}

pub fn Context.in_strand(self, strand: Size) -> Context {
  Context { ..self, wording: WordingContext { ..@wording, strand } }
}

fn Layout.inside(self, element: Element) -> Layout {
  Layout {
    flow: @flow.inside(element),
    is_in_sentence: match treatment_of(element.name) {
      :provision => false
      :number | :heading => true
      else => @is_in_sentence or element.name == "p"
    },
    is_in_introduction: @is_in_introduction or marks_introduction(element.name),
  }
}

fn Flow.inside(self, element: Element) -> Flow {
  if self == :inline or element.name != "table" { return self }
  if joins_rows(element) { :joined_rows } else { :blocks }
}

fn joins_rows(element: Element) -> Bool {
  span_of(element, "rowspan") is not none
    or element.content.any(node => node is :element(child) and joins_rows(child))
}

fn Source.inside(self, name: Str) -> Source {
  if name == "del" { return :deletion }
  if not @is_own_text { return self }
  if not is_own_text(name) { return :note_or_quotation }
  if name == "def" { :defined_term } else { self }
}

fn WordingContext.inside(self, name: Str) -> WordingContext {
  WordingContext {
    ..self,
    is_read: @is_read
      and is_own_text(name)
      and name != "crossHeading"
      and treatment_of(name) is not :number | :heading | :script(_),
    is_in_reference: @is_in_reference or address_attribute(name) is not none,
  }
}
