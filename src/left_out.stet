// Finds the definitions that a packet lacks because of a scope that was read from wording. That
// reading may be wrong, so the reader is told of each.
import ./competitors { competes, is_right_choice }
import ./law { Id, Law, Use }
import ./lexicon { Term }
import ./packet { Packet }
import ./scope { Place, is_narrower, reaches }

spec fn quotes_use(law: Law, packet: Packet, id: Id, term: Term) -> Bool {
  packet.quotes(id)
    and law.provisions.get(id) is some(provision)
    and any use in provision.uses { use.terms.has(term) }
}

spec fn is_left_out(law: Law, packet: Packet, at: Size) -> Bool {
  definition = law.definitions.get(at) else return false
  definition.basis == :worded and not packet.quotes_all_of(definition.provision) and any id: Id {
    quotes_use(law, packet, id, definition.term) and not reaches(definition.scope, id)
  }
}

// Their positions in Law.definitions, in the law's order.
pub fn definitions(law: Law, packet: Packet) -> List<Size> {
  claim every i in 1..result.size { result[i - 1] < result[i] }
  claim every at: Size { result.has(at) == is_left_out(law, packet, at) }

  users = users_in(law, packet)
  var found = List<Size>()
  for at, definition in law.definitions {
    invariant every each: Size {
      found.has(each) == (each < at and is_left_out(law, packet, each))
    }

    if definition.basis != :worded or packet.quotes_all_of(definition.provision) { continue }
    if users.get(definition.term) is some(ids) and ids.any(id => not definition.scope.has(id)) {
      found.push(at)
    }
  }

  found
}

// A definition of a quoted word is never lost to its wording in silence. If it's neither chosen,
// quoted nor named, then it did reach the word, and gave way to a narrower one.
pub proof fn none_drops_out(law: Law, packet: Packet, place: Place, use: Use, at: Size) {
  require packet.quotes(place.provision)
  require law.provisions.get(place.provision) is some(provision) and provision.uses.has(use)
  require is_right_choice(use.definitions, use.terms, place, law.definitions)
  require law.definitions.get(at) is some(it) and use.terms.has(it.term) and it.basis == :worded
  require law.definitions[at].scope.headings_left_out.is_empty()
  claim use.definitions.has(at)
    or packet.quotes_all_of(law.definitions[at].provision)
    or definitions(law, packet).has(at)
    or any rival in law.definitions {
      competes(rival, use.terms, place) and is_narrower(rival.scope, law.definitions[at].scope)
    }
}

spec fn lists(users: Map<Term, List<Id>>, term: Term, id: Id) -> Bool {
  users.get(term) is some(ids) and ids.has(id)
}

// The quoted provisions that use each term.
fn users_in(law: Law, packet: Packet) -> Map<Term, List<Id>> {
  claim every term: Term {
    every id: Id { lists(result, term, id) == quotes_use(law, packet, id, term) }
  }

  var users = Map<Term, List<Id>>()
  for id, provision in law.provisions {
    invariant every term: Term {
      every user: Id {
        lists(users, term, user) == (user < id and quotes_use(law, packet, user, term))
      }
    }

    if packet.quotes(id) {
      add_user(edit users, id, provision.uses.flat_map(use => use.terms))
    }
  }

  users
}

fn add_user(edit users: Map<Term, List<Id>>, id: Id, terms: [Term]) {
  claim every term: Term {
    every user: Id {
      lists(users, term, user) == (lists(old users, term, user) or (user == id and terms.has(term)))
    }
  }

  for at, used in terms {
    invariant every term: Term {
      every user: Id {
        lists(users, term, user)
          == (lists(old users, term, user) or (user == id and terms[..at].has(term)))
      }
    }

    users.get_or_insert(used, []).push(id)
  }
}
