// Finds the definitions that a packet lacks because of a scope that was read from wording. That
// reading may be wrong, so the reader is told of each.
import ./law { Id, Law }
import ./lexicon { Term }
import ./packet { Packet }

// Their positions in Law.definitions, in the law's order.
pub fn definitions(law: Law, packet: Packet) -> List<Size> {
  users = users_in(law, packet)
  var found = List<Size>()
  for at, definition in law.definitions {
    if definition.basis != :worded or packet.quotes_all_of(definition.provision) { continue }
    if users.get(definition.term) is some(ids) and ids.any(id => not definition.scope.has(id)) {
      found.push(at)
    }
  }

  found
}

// The quoted provisions that use each term.
fn users_in(law: Law, packet: Packet) -> Map<Term, List<Id>> {
  var users = Map<Term, List<Id>>()
  for id, provision in law.provisions {
    if not packet.quotes(id) { continue }
    for term in provision.uses.flat_map(use => use.terms) { users.get_or_insert(term, []).push(id) }
  }

  users
}
