// Finds introductions that aren't marked as such. A lead-in is an unnumbered provision that ends in
// a dash or a colon, directly before a list or a run of numbered provisions.
import ./definition_list { leads_on }
import ./law { Id, Law, Passage }
import ./tokens { tokens_of }
import ./vocabulary { is_grouping, is_list }

// The lead-in of each list, and of each numbered provision, that has one.
pub fn find(law: Law) -> Map<Id, Id> {
  var lead_ins = Map<Id, Id>(), previous: Size? = none
  for at, passage in law.passages {
    if previous is some(earlier)
        and link(law, lead_ins, law.passages[earlier], passage) is some((id, lead_in)) {
      lead_ins[id] = lead_in
    }

    // A note doesn't part a lead-in from its list.
    if not passage.standing.text.is_blank() or ends_open(passage) { previous = at }
  }

  lead_ins
}

// The list or numbered provision that begins with `next`, and its lead-in. `last` is just before
// it.
fn link(law: Law, found: Map<Id, Id>, last: Passage, next: Passage) -> (Id, Id)? {
  if last.owner == next.owner { return none }
  ended = try around_only(law, last.owner, next.owner).first()
  begun = around_only(law, next.owner, last.owner)
  neighbor = try begun.first()
  if law.is_numbered(ended) {
    return if law.is_numbered(neighbor) { (neighbor, try found.get(ended)) } else { none }
  }

  if not ends_open(last) { return none }
  for id in begun {
    if is_list(law.provisions[id].kind) or law.is_numbered(id) { return (id, ended) }

    // A preamble's "as follows:" doesn't introduce each section of the body.
    if is_grouping(law.provisions[id].kind) { break }
  }

  none
}

// The provision and those around it, outermost first, without any that holds the other.
fn around_only(law: Law, id: Id, other: Id) -> List<Id> {
  law.path_to(id).filter(step => not law.provisions[step].span.has(other))
}

// Whether it ends in a dash or a colon, with or without its repealed words.
fn ends_open(passage: Passage) -> Bool {
  ends_in_lead(passage.standing.text)
    or (not passage.repeals.is_empty() and ends_in_lead(passage.text))
}

fn ends_in_lead(text: Str) -> Bool { tokens_of(text).last() is some(last) and leads_on(last.text) }
