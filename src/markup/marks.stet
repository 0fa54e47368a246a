// Collects what the file marks. A mark may point to anywhere in the law, so none can be resolved
// until all of that has been read.
import ../extent { Anchor, Piece }
import ../glossary { DefinitionMark, TermMark }
import ../references { ReferenceMark }
import ../xml { Element }
import ./context { Context }
import ./names { Name }

pub data Marks {
  references: List<ReferenceMark> = [],
  definitions: List<DefinitionMark> = [],
  terms: List<TermMark> = [],
  anchors: List<Anchor> = [],
  pieces: List<Piece> = [],
}

// `attribute` has its address, and `position` is its place in the Prose.
pub fn Marks.add_reference(
  edit self,
  element: Element,
  attribute: Str,
  position: Size,
  context: Context,
) {
  listed = Name(element, context.repeal).as_listing()
  is_all_deleted = listed.words.is_empty() and element.has_child("del")
  @references.push(ReferenceMark {
    owner: context.owner,
    words: listed.words,
    href: element.attribute(attribute) else "",
    up_to: element.attribute("upTo"),
    position,
    is_deleted: context.source == :deletion or is_all_deleted,
    has_repealed_words: listed.has_repealed_words,
  })
}

pub fn Marks.add_definition(
  edit self,
  element: Element,
  take words: Text,
  is_before_items: Bool,
  context: Context,
) {
  @definitions.push(DefinitionMark {
    owner: context.owner,
    words,
    concept: element.attribute("refersTo"),
    scope: context.scope,
    is_before_items,
  })
}

pub fn Marks.add_term(edit self, element: Element, context: Context) {
  @terms.push(TermMark {
    owner: context.owner,
    words: Name(element, context.repeal).as_term(),
    concept: element.attribute("refersTo"),
    is_in_heading: context.role != :prose,
  })
}

pub fn Marks.add_piece(edit self, context: Context) {
  @pieces.push(Piece { owner: context.owner, role: context.role })
}

// The element with this eId has just ended, and holds the pieces from `first` on.
pub fn Marks.add_anchor(edit self, e_id: Str, first: Size, context: Context) {
  @anchors.push(Anchor { e_id, owner: context.owner, first, end: @pieces.size })
}
