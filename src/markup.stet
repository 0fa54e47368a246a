// Reads a Law from Akoma Ntoso. The modules in markup/ walk the XML, and this one links up what
// they found.
import ./citation
import ./continued_definitions
import ./extent
import ./glossary
import ./introductions
import ./law { Law, Reference }
import ./markup/marks { Marks }
import ./markup/walk
import ./prose { Paragraph }
import ./references { Placed, ReferenceMark }
import ./worded_references
import ./worded_scopes
import ./xml { Element }

pub data NotAkomaNtoso { root: Text }

pub fn read(source: [u8], is_wording_read: Bool = false) -> Law {
  claim if succeeds { result.lists_everything() and glossary.is_linked(result) }

  root = xml.parse(source)
  if root.name != "akomaNtoso" { fail NotAkomaNtoso { root: root.name } }

  found = walk.through(root, is_wording_read)
  var law = take found.law, marks = take found.marks

  // The first two steps need only the walk. The last needs the second, which settles the provision
  // that holds each definition.
  link_references(edit law, root, marks.references, found.prose.paragraphs)
  settle_structure(edit law, edit marks)
  link_definitions(edit law, edit marks, found.prose.paragraphs)
  law
}

// Gives each provision its references, both marked and read from wording, in their words' order.
fn link_references(edit law: Law, root: Element, marks: [ReferenceMark], paragraphs: [Paragraph]) {
  // A marked reference may begin with one of these.
  law.addresses = references.own_addresses(root) else []
  var found = marks.map(mark => Placed {
    owner: mark.owner,
    position: mark.position,
    reference: references.resolve(law, mark),
  })

  if law.is_wording_read {
    found.append(worded_references.find(law, paragraphs))
    found.sort_by_int(placed => placed.position)
  }

  for order, placed in found {
    law.provisions[placed.owner].references.push(Reference { ..placed.reference, order })
  }
}

// Each of these needs the one before it. A definition may begin in an unnumbered introduction, and
// the provision that's found to hold it may then be cited by its term.
fn settle_structure(edit law: Law, edit marks: Marks) {
  for id, introduction in introductions.find_unnumbered(law) {
    law.provisions[id].unnumbered_introduction = introduction
  }

  continued_definitions.widen(edit law, edit marks.definitions)
  law.namesakes = citation.namesakes_in(law)
}

// The glossary gives each definition its scope, so it needs the extents of the eIds that a mark may
// name, and what the wording says.
fn link_definitions(edit law: Law, edit marks: Marks, paragraphs: [Paragraph]) {
  proved require law.definitions.is_empty()
  claim if succeeds { glossary.is_linked(law) }

  law.extents = extent.measure(law, marks.anchors, marks.pieces)
  for at, id in worded_scopes.find(law, paragraphs, marks.definitions) {
    marks.definitions[at].worded_scope = id
  }

  glossary.link(edit law, marks.definitions, marks.terms)
}
