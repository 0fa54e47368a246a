// Finds the references that lead to the requested provision from words that a packet doesn't quote.
import ./excerpt
import ./law { Id, Law, Reference }
import ./packet { Packet }

// Each comes with the provision that it stands in, and they're in the law's order.
pub fn find(law: Law, packet: Packet) -> List<(Id, Reference)> {
  var found = List<(Id, Reference)>()
  for id, provision in law.provisions {
    if excerpt.quotes_words_of(law, packet, id) { continue }
    for reference in provision.references {
      if leads_to(law, reference, packet.requested) { found.push((id, reference)) }
    }
  }

  // A provision's closing words come after the provisions inside it.
  found.sort_by(((_, reference)) => reference.order)
  found
}

// Whether it leads to the provision, to one inside it, or to one around it.
fn leads_to(law: Law, reference: Reference, id: Id) -> Bool {
  reference.target is :provisions(targets)
    and targets.any(
      target => law.provisions[id].span.has(target) or law.provisions[target].span.has(id)
    )
}
