// A definition that begins in a list's introduction may go on after that list, as with "but does
// not include". So it belongs to the provision that would hold a <p> before the list.
import ./citation
import ./glossary { DefinitionMark }
import ./law { Id, Law }
import ./vocabulary { is_list }

// Gives each such definition to the provision that holds all of it.
pub fn widen(edit law: Law, edit marks: List<DefinitionMark>) {
  introductions = Set.of(law.provisions.filter_map(provision => provision.unnumbered_introduction))
  for edit mark in marks {
    start = mark.owner
    if introductions.has(start) {
      mark.owner = holder_of(law, start)
    } else if mark.is_before_items and is_bare_list(law, start) {
      mark.owner = holder_of(law, start)
      if not law.is_marked_introduction(start) { law.provisions[start].continues_in = mark.owner }
    }

    if takes_term(law, mark.owner, start) {
      law.provisions[mark.owner].term = law.provisions[start].term.take()
      law.provisions[mark.owner].has_repealed_term = law.provisions[start].has_repealed_term
    }
  }
}

fn holder_of(law: Law, start: Id) -> Id {
  parent = law.provisions[start].parent else return start
  if is_bare_list(law, parent) and law.is_marked_introduction(start) {
    return holder_of(law, parent)
  }

  if is_only_introduced_by(law, start, parent) { start } else { parent }
}

// A numbered list is a provision in its own right, as a subsection is.
fn is_bare_list(law: Law, id: Id) -> Bool {
  is_list(law.provisions[id].kind) and not law.is_numbered(id)
}

// Whether the parent has nothing else but words before the list, which come with it anyway.
fn is_only_introduced_by(law: Law, list: Id, parent: Id) -> Bool {
  last = law.provisions[parent].passages.last() else -1
  law.provisions[parent].children.size == 1 and law.provisions[list].passages.all(at => last < at)
}

// An entry with one definition is cited by its term, in place of the list that it begins in.
fn takes_term(law: Law, holder: Id, start: Id) -> Bool {
  law.provisions[holder].term is none
    and citation.is_entry(law, holder)
    and law.provisions[holder].children.all(id => id == start or law.provisions[id].term is none)
}
