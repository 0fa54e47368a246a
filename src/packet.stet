// Decides what goes in a packet.
import ./law { Id, Law, Reference }

pub type Portion =
  | whole(Id)      // a provision, with all that's inside it
  | own_words(Id)  // a provision's words, without those of its children

pub type Packet {
  pub readonly requested: Id,
  pub readonly depth: Size,
  pub readonly portions: Set<Portion>,
  pub readonly passages: List<Size>,  // positions in Law.passages
}
  // Nothing is quoted twice, and the law's order is kept.
  claim every i in 1..@passages.size { @passages[i - 1] < @passages[i] }

pub fn Packet.quotes(self, id: Id) -> Bool { @portions.has(:own_words(id)) }
pub fn Packet.quotes_all_of(self, id: Id) -> Bool { @portions.has(:whole(id)) }

// The provisions whose own words are quoted, in the law's order.
pub fn Packet.provisions(self) -> List<Id> {
  @portions.filter_map(portion => if portion is :own_words(id) { some(id) } else { none }).sorted()
}

// `depth` is how many references in a row may be followed.
pub fn assemble(law: Law, requested: Id, depth: Size) -> Packet {
  claim result.requested == requested and result.quotes_all_of(requested)
  claim every id, provision in law.provisions {
    if result.quotes_all_of(id) {
      result.quotes(id) and every child in provision.children { result.quotes_all_of(child) }
    }
  }

  // An item comes with the words that introduce it, and so on up to the top of the law.
  claim every id, provision in law.provisions {
    if result.quotes(id) and provision.parent is some(parent) { result.quotes(parent) }
  }

  // Each term in quoted words comes with all the definitions that were chosen for it.
  claim every id in 0..law.provisions.size {
    every defining: Id {
      if result.quotes(id) and relies_on(law, id, defining) { result.quotes_all_of(defining) }
    }
  }

  claim every at, passage in law.passages {
    result.passages.has(at) == result.quotes(passage.owner)
  }

  var portions = Set<Portion>()
  var newest = include(law, edit portions, [:whole(requested)])
  for _ in 0..depth {
    invariant is_complete(law, portions) and portions.has(:whole(requested))

    if newest.is_empty() { break }
    newest = include(law, edit portions, newest.flat_map(portion => referred_to_by(law, portion)))
  }

  passages = passages_in(law, portions)
  Packet { requested, depth, portions, passages }
}

// The references in quoted words whose targets aren't quoted in full, each with its provision.
pub fn Packet.unfollowed(self, law: Law) -> List<(Id, Reference)> {
  claim every id, provision in law.provisions {
    every reference in provision.references {
      if @quotes(id) and not result.has((id, reference)) {
        reference.target is :provisions(targets)
          and every target in targets { @quotes_all_of(target) }
      }
    }
  }

  var listed = List<(Id, Reference)>()
  for id, provision in law.provisions {
    if not @quotes(id) { continue }
    for reference in provision.references {
      if not @satisfies(reference) { listed.push((id, reference)) }
    }
  }

  listed
}

fn Packet.satisfies(self, reference: Reference) -> Bool {
  reference.target is :provisions(targets) and targets.all(target => @quotes_all_of(target))
}

fn referred_to_by(law: Law, portion: Portion) -> List<Portion> {
  :own_words(id) = portion else return []
  law.provisions[id].targets().map(target => Portion.whole(target))
}

// Whether a reader of `portion` has to be shown `other` too.
spec fn needs(law: Law, portion: Portion, other: Portion) -> Bool {
  match (portion, other) {
    (:whole(id), :own_words(same)) => id == same
    (:whole(id), :whole(child)) => law.provisions.get(id) is some(it) and it.children.has(child)
    (:own_words(id), :own_words(parent)) =>
      law.provisions.get(id) is some(it) and it.parent == parent
    (:own_words(id), :whole(defining)) => relies_on(law, id, defining)
  }
}

spec fn relies_on(law: Law, id: Id, defining: Id) -> Bool {
  law.provisions.get(id) is some(provision) and any use in provision.uses {
    any at in use.definitions {
      law.definitions.get(at) is some(it) and it.provision == defining
    }
  }
}

spec fn is_complete(law: Law, portions: Set<Portion>) -> Bool {
  every portion in portions {
    every other: Portion {
      if needs(law, portion, other) { portions.has(other) }
    }
  }
}

fn needed_by(law: Law, portion: Portion) -> List<Portion> {
  claim every other: Portion {
    if needs(law, portion, other) { result.has(other) }
  }

  match portion {
    :whole(id) => law.provisions[id].children.map(child => Portion.whole(child)) + [:own_words(id)]
    :own_words(id) => {
      provision = law.provisions[id]
      var needed = List<Portion>()
      for use in provision.uses {
        for at in use.definitions { needed.push(:whole(law.definitions[at].provision)) }
      }

      if provision.parent is some(parent) { needed.push(:own_words(parent)) }
      needed
    }
  }
}

// Adds the wanted portions, and all that they need. Returns those that are new.
fn include(law: Law, edit portions: Set<Portion>, wanted: [Portion]) -> List<Portion> {
  proved require is_complete(law, portions)
  claim is_complete(law, portions)
  claim every portion in old portions { portions.has(portion) }
  claim every portion in wanted { portions.has(portion) }

  var pending = copy wanted, added = List<Portion>()
  while pending.pop() is some(next) {
    invariant every portion in old portions { portions.has(portion) }
    invariant every portion in wanted { portions.has(portion) or pending.has(portion) }
    invariant every portion in portions {
      every other: Portion {
        if needs(law, portion, other) { portions.has(other) or pending.has(other) }
      }
    }

    if portions.add(next) {
      added.push(next)
      pending.append(needed_by(law, next))
    }
  }

  added
}

fn passages_in(law: Law, portions: Set<Portion>) -> List<Size> {
  claim every i in 1..result.size { result[i - 1] < result[i] }
  claim every at, passage in law.passages {
    result.has(at) == portions.has(:own_words(passage.owner))
  }

  var quoted = List<Size>()
  for at, passage in law.passages {
    if portions.has(:own_words(passage.owner)) { quoted.push(at) }
  }

  quoted
}
