// An item's introductions are the words that it can't be read without, including any that complete
// its list. Most are the own words of a provision around it. The rest are provisions themselves:
// - A marked introduction stands in an intro, a wrapUp or the like. The walk of the XML finds it.
// - An unnumbered introduction has no number, ends in a dash or a colon, and is directly before a
//   list or a run of numbered provisions. This module finds those.
import ./law { Id, Law, Passage }
import ./punctuation { ends_in_dash_or_colon }
import ./tokens { tokens_of }
import ./vocabulary { is_grouping, is_list }

// The unnumbered introduction of each list, and of each numbered provision, that has one.
pub fn find_unnumbered(law: Law) -> Map<Id, Id> {
  var introductions = Map<Id, Id>(), previous: Size? = none
  for at, passage in law.passages {
    if previous is some(earlier)
        and link(law, introductions, law.passages[earlier], passage) is some((id, introduction)) {
      introductions[id] = introduction
    }

    // A note doesn't part an introduction from its list.
    if not passage.standing.text.is_blank() or may_introduce(passage) { previous = at }
  }

  introductions
}

// The list or numbered provision that begins with `next`, and its introduction. `last` is just
// before it.
fn link(law: Law, found: Map<Id, Id>, last: Passage, next: Passage) -> (Id, Id)? {
  if last.owner == next.owner { return none }
  ended = try around_only(law, last.owner, next.owner).first()
  begun = around_only(law, next.owner, last.owner)
  neighbor = try begun.first()
  if law.is_numbered(ended) {
    return if law.is_numbered(neighbor) { (neighbor, try found.get(ended)) } else { none }
  }

  if not may_introduce(last) { return none }
  for id in begun {
    if is_list(law.provisions[id].kind) or law.is_numbered(id) { return (id, ended) }

    // A preamble's "as follows:" doesn't introduce each section of the body.
    if is_grouping(law.provisions[id].kind) { break }
  }

  none
}

// The provision and those around it, outermost first, without any that holds the other.
fn around_only(law: Law, id: Id, other: Id) -> List<Id> {
  law.path_to(id).filter(step => not law.provisions[step].span.has(other))
}

// The dash or the colon may end either its standing words or its repealed ones. Going by the last
// token looks past a square bracket or a note's mark.
fn may_introduce(passage: Passage) -> Bool {
  ends_in_dash_or_colon(last_token_of(passage.standing.text))
    or (not passage.repeals.is_empty() and ends_in_dash_or_colon(last_token_of(passage.text)))
}

fn last_token_of(text: Str) -> Text { tokens_of(text).last()?.text else "" }
