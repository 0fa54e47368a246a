// Works out which provisions a reference points to.
import ./extent { Extent }
import ./law { BadAddress, Id, Law, Reference, Target }
import ./xml { Element }

// A reference as the file marks it. One with `up_to` is to a range of provisions.
pub data ReferenceMark {
  owner: Id,
  words: Text,
  href: Text,
  up_to: Text?,
  position: Size = 0,
  is_deleted: Bool = false,
  has_repealed_words: Bool = false,
}

// A reference, with the provision that it's in, and a Prose position that orders it among others.
pub data Placed { owner: Id, position: Size, reference: Reference }

pub fn resolve(law: Law, mark: ReferenceMark) -> Reference {
  address = if mark.up_to is some(last) { "{mark.href} to {last}" } else { mark.href }
  target = Target.provisions(targets_of(law, mark)) catch problem { Target.unreachable(problem) }
  Reference {
    words: mark.words,
    address,
    target,
    is_deleted: mark.is_deleted,
    has_repealed_words: mark.has_repealed_words,
  }
}

fn targets_of(law: Law, mark: ReferenceMark) -> List<Id> {
  first = locate(law, as_fragment(law, mark.href))
  last = if mark.up_to is some(href) { locate(law, as_fragment(law, href)) } else { first }
  range_of(law, first, last)
}

pub fn range_of(law: Law, first: Id, last: Id) -> List<Id> {
  end = law.provisions[last].span.end
  if end <= first { fail BadAddress.backward }

  // A range may end partway through a provision, such as a Part, which then isn't a target itself.
  var targets = List<Id>(), next = first
  while next < end {
    span = law.provisions[next].span
    if span.end <= end {
      targets.push(next)
      next = span.end
    } else {
      next += 1
    }
  }

  targets
}

// Writes "~sec_5" as "#sec_5", and drops the law's own address from before either.
fn as_fragment(law: Law, href: Str) -> Text {
  if href.trim().strip_prefix("~") is some(e_id) { return "#{e_id}" }
  for address in law.addresses {
    rest = href.trim().strip_prefix(address) else continue
    if (rest.strip_prefix("~") else rest.strip_prefix("#")) is some(e_id) { return "#{e_id}" }
  }

  href
}

// A reference to part of a provision is to all of it, but a scope can't be widened like that.
pub fn locate_scope(law: Law, href: Str) -> (Id, Extent) {
  id = locate(law, href)
  held = law.extents[e_id_in(href)]
  if held == :partial { fail BadAddress.partial }
  (id, held)
}

fn locate(law: Law, href: Str) -> Id {
  match law.with_e_id(e_id_in(href)) {
    [id] => id
    [] => fail BadAddress.missing
    else => fail BadAddress.ambiguous
  }
}

fn e_id_in(href: Str) -> Str {
  if href.is_blank() { fail BadAddress.missing }
  href.trim().strip_prefix("#") else fail BadAddress.outside
}

// An attachment or a component has metadata of its own, which isn't the main document's.
pub fn own_addresses(root: Element) -> List<Text>? {
  document = try root.first_child(name => name != "components")
  meta = try document.first_child(name => name == "meta")
  identification = try meta.first_child(name => name == "identification")
  ["FRBRthis", "FRBRuri"].flat_map(name => identification.values_inside(name, "value"))
}
