// Decides what goes in a packet.
part proofs/depth

import ./law { Id, Law, Reference }

pub type Portion =
  | whole(Id)      // a provision, with all that's inside it
  | own_words(Id)  // a provision's words, without those of its children

pub type Packet {
  pub readonly requested: Id,
  pub readonly depth: Size,
  pub readonly portions: Set<Portion>,
  pub readonly passages: List<Size>,  // positions in Law.passages
  introduction_parents: Set<Id>,
}
  // Nothing is quoted twice, and the law's order is kept.
  claim every i in 1..@passages.size { @passages[i - 1] < @passages[i] }

pub fn Packet.quotes(self, id: Id) -> Bool { @portions.has(:own_words(id)) }
pub fn Packet.quotes_all_of(self, id: Id) -> Bool { @portions.has(:whole(id)) }

// Whether one of the provision's children is quoted as the introduction to another.
pub fn Packet.quotes_introduction_inside(self, id: Id) -> Bool { @introduction_parents.has(id) }

// The provisions whose own words are quoted, in the law's order.
pub fn Packet.provisions(self) -> List<Id> {
  claim every id: Id { result.has(id) == @quotes(id) }

  @portions.filter_map(portion => if portion is :own_words(id) { some(id) } else { none }).sorted()
}

// `depth` is how many references in a row may be followed.
pub fn assemble(law: Law, requested: Id, depth: Size) -> Packet {
  claim result.requested == requested and result.depth == depth and result.quotes_all_of(requested)

  // References are followed as deep as was asked and no deeper, and nothing else is quoted.
  claim every portion: Portion {
    result.portions.has(portion) == is_called_for(law, requested, portion, depth)
  }

  claim every id, provision in law.provisions {
    if result.quotes_all_of(id) {
      result.quotes(id) and every child in provision.children { result.quotes_all_of(child) }
    }
  }

  // An item comes with the words that introduce it, and so on up to the top of the law.
  claim every id, provision in law.provisions {
    if result.quotes(id) and provision.parent is some(parent) { result.quotes(parent) }
  }

  // It also comes with all of each provision beside it that introduces or completes its list.
  claim every id in 0..law.provisions.size {
    every other: Id {
      if result.quotes(id) and is_introduced_by(law, id, other) { result.quotes_all_of(other) }
    }
  }

  // Each term in quoted words comes with all the definitions that were chosen for it.
  claim every id in 0..law.provisions.size {
    every defining: Id {
      if result.quotes(id) and relies_on(law, id, defining) { result.quotes_all_of(defining) }
    }
  }

  claim every at, passage in law.passages {
    result.passages.has(at) == result.quotes(passage.owner)
  }

  portions = gather(law, requested, depth)
  passages = passages_in(law, portions)
  introduction_parents = introduction_parents_in(law, portions)
  Packet { requested, depth, portions, passages, introduction_parents }
}

fn introduction_parents_in(law: Law, portions: Set<Portion>) -> Set<Id> {
  var parents = Set<Id>()
  for portion in portions {
    :own_words(id) = portion else continue
    parents.extend(law.introductions_to(id).filter_map(other => law.provisions[other].parent))
  }

  parents
}

fn gather(law: Law, requested: Id, depth: Size) -> Set<Portion> {
  claim is_complete(law, result) and result.has(:whole(requested))
  claim every portion: Portion {
    result.has(portion) == is_called_for(law, requested, portion, depth)
  }

  var portions = Set<Portion>()
  var newest =
    include(law, edit portions, [:whole(requested)], proof_only(requested), proof_only(0))
  proof closed_has_all(law, requested, portions, 0)
  for hops in 0..depth {
    invariant is_complete(law, portions) and portions.has(:whole(requested))
    invariant is_exact(law, requested, portions, hops)
    invariant every portion in newest { portions.has(portion) }
    invariant every portion in portions {
      newest.has(portion) or is_followed(law, portion, portions)
    }

    if newest.is_empty() {
      proof last_round(law, requested, portions, hops, depth)
      break
    }

    wanted = newest.flat_map(portion => referred_to_by(law, portion))
    prove every portion in portions { is_called_for(law, requested, portion, hops + 1) } by {
      deeper(law, requested, portion, hops, hops + 1)
    }

    prove every portion in newest {
      every target in referred_to_by(law, portion) {
        is_called_for(law, requested, target, hops + 1)
      }
    } by {
      by_reference(law, requested, portion, target, hops)
    }

    prove every portion in newest {
      every target: Portion {
        if refers(law, portion, target) { wanted.has(target) }
      }
    }

    spec before = portions
    newest = include(law, edit portions, wanted, proof_only(requested), proof_only(hops + 1))
    prove every portion in before { is_followed(law, portion, portions) }
    proof closed_has_all(law, requested, portions, hops + 1)
  }

  portions
}

// The references in quoted words whose targets aren't quoted in full, each with its provision.
pub fn Packet.unfollowed(self, law: Law) -> List<(Id, Reference)> {
  claim every id, provision in law.provisions {
    every reference in provision.references {
      if @quotes(id) and not result.has((id, reference)) {
        reference.target is :provisions(targets)
          and every target in targets { @quotes_all_of(target) }
      }
    }
  }

  // Nothing else is listed, so a reference that was followed never is.
  claim every (id, reference) in result {
    @quotes(id)
      and law.provisions.get(id) is some(provision)
      and provision.references.has(reference)
      and match reference.target {
        :provisions(targets) => any target in targets { not @quotes_all_of(target) }
        :unreachable(_) => true
      }
  }

  var listed = List<(Id, Reference)>()
  for id, provision in law.provisions {
    if not @quotes(id) { continue }
    for reference in provision.references {
      if not @satisfies(reference) { listed.push((id, reference)) }
    }
  }

  listed
}

fn Packet.satisfies(self, reference: Reference) -> Bool {
  reference.target is :provisions(targets) and targets.all(target => @quotes_all_of(target))
}

fn referred_to_by(law: Law, portion: Portion) -> List<Portion> {
  claim every other: Portion { result.has(other) == refers(law, portion, other) }

  :own_words(id) = portion else return []
  law.provisions[id].targets().map(target => Portion.whole(target))
}

spec data Steps { count: Int }

// Whether a chain leads from the requested provision to the portion, with at most `hops`
// references.
spec fn is_called_for(law: Law, requested: Id, portion: Portion, hops: Int) -> Bool {
  opaque

  any steps: Steps { leads_to(law, requested, portion, hops, steps.count) }
}

// Each step of a chain is to something that's needed, which is free, or along a reference.
spec fn leads_to(law: Law, requested: Id, portion: Portion, hops: Int, steps: Int) -> Bool {
  decreases steps

  if steps <= 0 { return portion == :whole(requested) and hops >= 0 }
  any from: Portion {
    (needs(law, from, portion) and leads_to(law, requested, from, hops, steps - 1))
      or (refers(law, from, portion)
        and hops > 0
        and leads_to(law, requested, from, hops - 1, steps - 1))
  }
}

spec fn refers(law: Law, portion: Portion, other: Portion) -> Bool {
  (:own_words(id), :whole(target)) = (portion, other) else return false
  law.provisions.get(id) is some(provision) and any reference in provision.references {
    reference.target is :provisions(targets) and targets.has(target)
  }
}

// Whether a reader of `portion` has to be shown `other` too.
spec fn needs(law: Law, portion: Portion, other: Portion) -> Bool {
  match (portion, other) {
    (:whole(id), :own_words(same)) => id == same
    (:whole(id), :whole(needed)) =>
      law.provisions.get(id) is some(it) and (it.children.has(needed) or it.continues_in == needed)
    (:own_words(id), :own_words(parent)) =>
      law.provisions.get(id) is some(it) and it.parent == parent
    (:own_words(id), :whole(needed)) =>
      relies_on(law, id, needed) or is_introduced_by(law, id, needed)
  }
}

spec fn is_introduced_by(law: Law, id: Id, other: Id) -> Bool {
  item = law.provisions.get(id) else return false
  if item.unnumbered_introduction == other { return true }
  item.parent is some(parent)
    and law.provisions.get(parent) is some(list)
    and list.marked_introductions.has(other)
    and not list.marked_introductions.has(id)
}

spec fn relies_on(law: Law, id: Id, defining: Id) -> Bool {
  law.provisions.get(id) is some(provision) and any use in provision.uses {
    any at in use.definitions {
      law.definitions.get(at) is some(it) and it.provision == defining
    }
  }
}

spec fn is_complete(law: Law, portions: Set<Portion>) -> Bool {
  every portion in portions {
    every other: Portion {
      if needs(law, portion, other) { portions.has(other) }
    }
  }
}

fn needed_by(law: Law, portion: Portion) -> List<Portion> {
  claim every other: Portion { result.has(other) == needs(law, portion, other) }

  match portion {
    :whole(id) => {
      var needed = law.provisions[id].children.map(child => Portion.whole(child))
      if law.provisions[id].continues_in is some(holder) { needed.push(:whole(holder)) }
      needed + [:own_words(id)]
    }
    :own_words(id) => {
      provision = law.provisions[id]
      var needed = law.introductions_to(id).map(other => Portion.whole(other))
      for use in provision.uses {
        for at in use.definitions { needed.push(:whole(law.definitions[at].provision)) }
      }

      if provision.parent is some(parent) { needed.push(:own_words(parent)) }
      needed
    }
  }
}

// Adds the wanted portions, and all that they need. Returns those that are new.
fn include(
  law: Law,
  edit portions: Set<Portion>,
  wanted: [Portion],
  requested: ProofOnly<Id>,
  hops: ProofOnly<Int>,
) -> List<Portion> {
  proved require is_complete(law, portions)
  proved require every portion in portions { is_called_for(law, requested, portion, hops) }
  proved require every portion in wanted { is_called_for(law, requested, portion, hops) }
  claim every portion in portions { is_called_for(law, requested, portion, hops) }
  claim every portion: Portion {
    result.has(portion) == (portions.has(portion) and not (old portions).has(portion))
  }

  claim is_complete(law, portions)
  claim every portion in old portions { portions.has(portion) }
  claim every portion in wanted { portions.has(portion) }

  var pending = copy wanted, added = List<Portion>()
  while pending.pop() is some(next) {
    invariant every portion in old portions { portions.has(portion) }
    invariant every portion in portions { is_called_for(law, requested, portion, hops) }
    invariant every portion in pending { is_called_for(law, requested, portion, hops) }
    invariant every portion: Portion {
      added.has(portion) == (portions.has(portion) and not (old portions).has(portion))
    }

    invariant every portion in wanted { portions.has(portion) or pending.has(portion) }
    invariant every portion in portions {
      every other: Portion {
        if needs(law, portion, other) { portions.has(other) or pending.has(other) }
      }
    }

    if portions.add(next) {
      added.push(next)
      proof by_need(law, requested, next, hops)
      pending.append(needed_by(law, next))
    }
  }

  added
}

fn passages_in(law: Law, portions: Set<Portion>) -> List<Size> {
  claim every i in 1..result.size { result[i - 1] < result[i] }
  claim every at, passage in law.passages {
    result.has(at) == portions.has(:own_words(passage.owner))
  }

  var quoted = List<Size>()
  for at, passage in law.passages {
    if portions.has(:own_words(passage.owner)) { quoted.push(at) }
  }

  quoted
}
