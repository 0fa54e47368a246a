// Finds the references that lead to the requested provision from words that a packet doesn't quote.
import ./excerpt
import ./law { Id, Law, Reference }
import ./packet { Packet }

// Whether the inner provision is the outer one, or is inside it.
spec fn is_within(law: Law, inner: Id, outer: Id) -> Bool {
  law.provisions.get(outer) is some(provision)
    and provision.span.first <= inner < provision.span.end
}

// Whether the reference stands in `id`, and leads to the requested provision, into it or around it.
spec fn is_referrer(law: Law, requested: Id, id: Id, reference: Reference) -> Bool {
  law.provisions.get(id) is some(provision)
    and provision.references.has(reference)
    and reference.target is :provisions(targets)
    and any target in targets {
      is_within(law, target, requested) or is_within(law, requested, target)
    }
}

spec fn is_due(law: Law, packet: Packet, id: Id, reference: Reference) -> Bool {
  is_referrer(law, packet.requested, id, reference) and not excerpt.quotes_words_of(law, packet, id)
}

// Each comes with the provision that it stands in, and they're in the law's order.
pub fn find(law: Law, packet: Packet) -> List<(Id, Reference)> {
  claim every id: Id {
    every reference: Reference {
      result.has((id, reference)) == is_due(law, packet, id, reference)
    }
  }

  claim every i in 1..result.size { result[i - 1].1.order <= result[i].1.order }

  var found = List<(Id, Reference)>()
  for id, provision in law.provisions {
    invariant every each: Id {
      every reference: Reference {
        found.has((each, reference)) == (each < id and is_due(law, packet, each, reference))
      }
    }

    if excerpt.quotes_words_of(law, packet, id) { continue }
    leading = provision.references.filter(reference => leads_to(law, reference, packet.requested))
    found.append(leading.map(reference => (id, reference)))
  }

  // A provision's closing words come after the provisions inside it.
  found.sort_by(((_, reference)) => reference.order)
  found
}

// A reference to the provision is listed unless the words that it stands in are in a quotation.
pub proof fn is_quoted_or_listed(law: Law, packet: Packet, id: Id, reference: Reference, at: Size) {
  require law.lists_everything() and is_referrer(law, packet.requested, id, reference)
  require law.passages.get(at) is some(passage) and passage.owner == id
  require packet.passages.has(at) == packet.quotes(id)  // as packet.assemble claims

  // The conditions only suppose that the calls don't panic. Printing a packet makes all three.
  claim if excerpt.quotes_words_of(law, packet, id) returns _
      and find(law, packet) returns listed
      and excerpt.divide(law, packet) returns parts {
    listed.has((id, reference)) != any part in parts { part.passages.has(at) }
  }
}

// Whether it leads to the provision, to one inside it, or to one around it.
fn leads_to(law: Law, reference: Reference, id: Id) -> Bool {
  :provisions(targets) = reference.target else return false
  span = law.provisions[id].span
  targets.any(target => span.has(target) or law.provisions[target].span.has(id))
}
