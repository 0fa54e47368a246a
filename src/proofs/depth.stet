// Why each round of `gather` adds exactly what one more reference calls for.
part of packet

spec fn is_exact(law: Law, requested: Id, portions: Set<Portion>, hops: Int) -> Bool {
  every portion: Portion {
    portions.has(portion) == is_called_for(law, requested, portion, hops)
  }
}

spec fn is_followed(law: Law, portion: Portion, portions: Set<Portion>) -> Bool {
  every target: Portion {
    if refers(law, portion, target) { portions.has(target) }
  }
}

proof fn by_chain(law: Law, requested: Id, portion: Portion, hops: Int, steps: Steps) {
  require leads_to(law, requested, portion, hops, steps.count)
  claim is_called_for(law, requested, portion, hops)
}

proof fn by_need(law: Law, requested: Id, from: Portion, hops: Int) {
  require is_called_for(law, requested, from, hops)
  claim every portion: Portion {
    if needs(law, from, portion) { is_called_for(law, requested, portion, hops) }
  }

  prove every portion: Portion {
    every steps: Steps {
      if needs(law, from, portion) and leads_to(law, requested, from, hops, steps.count) {
        is_called_for(law, requested, portion, hops)
      }
    }
  } by {
    prove leads_to(law, requested, from, hops, max(steps.count, 0))
    by_chain(law, requested, portion, hops, Steps { count: max(steps.count, 0) + 1 })
  }
}

proof fn by_reference(law: Law, requested: Id, from: Portion, portion: Portion, hops: Int) {
  require hops >= 0, is_called_for(law, requested, from, hops), refers(law, from, portion)
  claim is_called_for(law, requested, portion, hops + 1)

  prove every steps: Steps {
    if leads_to(law, requested, from, hops, steps.count) {
      is_called_for(law, requested, portion, hops + 1)
    }
  } by {
    prove leads_to(law, requested, from, hops, max(steps.count, 0))
    by_chain(law, requested, portion, hops + 1, Steps { count: max(steps.count, 0) + 1 })
  }
}

proof fn chain_fits_deeper(
  law: Law,
  requested: Id,
  portion: Portion,
  hops: Int,
  more: Int,
  steps: Int,
) {
  require hops <= more, leads_to(law, requested, portion, hops, steps)
  claim leads_to(law, requested, portion, more, steps)
  decreases steps

  if steps > 0 {
    prove every from: Portion {
      if leads_to(law, requested, from, hops, steps - 1) {
        leads_to(law, requested, from, more, steps - 1)
      }
    } by {
      chain_fits_deeper(law, requested, from, hops, more, steps - 1)
    }

    prove every from: Portion {
      if leads_to(law, requested, from, hops - 1, steps - 1) {
        leads_to(law, requested, from, more - 1, steps - 1)
      }
    } by {
      chain_fits_deeper(law, requested, from, hops - 1, more - 1, steps - 1)
    }
  }
}

proof fn deeper(law: Law, requested: Id, portion: Portion, hops: Int, more: Int) {
  require hops <= more, is_called_for(law, requested, portion, hops)
  claim is_called_for(law, requested, portion, more)

  prove every steps: Steps {
    if leads_to(law, requested, portion, hops, steps.count) {
      is_called_for(law, requested, portion, more)
    }
  } by {
    chain_fits_deeper(law, requested, portion, hops, more, steps.count)
  }
}

// A chain can't leave a set that has what it needs, and the targets of the references that are due.
spec fn is_closed(law: Law, requested: Id, portions: Set<Portion>, hops: Int) -> Bool {
  is_complete(law, portions) and portions.has(:whole(requested)) and every portion in portions {
    if hops > 0 and is_called_for(law, requested, portion, hops - 1) {
      is_followed(law, portion, portions)
    }
  }
}

proof fn chain_stays_inside(
  law: Law,
  requested: Id,
  portions: Set<Portion>,
  portion: Portion,
  hops: Int,
  steps: Int,
) {
  require is_closed(law, requested, portions, hops), leads_to(law, requested, portion, hops, steps)
  claim portions.has(portion)
  decreases steps

  if steps > 0 {
    prove every from: Portion {
      if leads_to(law, requested, from, hops, steps - 1) { portions.has(from) }
    } by {
      chain_stays_inside(law, requested, portions, from, hops, steps - 1)
    }

    prove every from: Portion {
      if hops > 0 and leads_to(law, requested, from, hops - 1, steps - 1) {
        is_followed(law, from, portions)
      }
    } by {
      chain_fits_deeper(law, requested, from, hops - 1, hops, steps - 1)
    }
  }
}

proof fn closed_has_all(law: Law, requested: Id, portions: Set<Portion>, hops: Int) {
  require is_closed(law, requested, portions, hops)
  claim every portion: Portion {
    if is_called_for(law, requested, portion, hops) { portions.has(portion) }
  }

  prove every portion: Portion {
    every steps: Steps {
      if leads_to(law, requested, portion, hops, steps.count) { portions.has(portion) }
    }
  } by {
    chain_stays_inside(law, requested, portions, portion, hops, steps.count)
  }
}

proof fn last_round(law: Law, requested: Id, portions: Set<Portion>, hops: Int, depth: Int) {
  require hops <= depth,
    is_exact(law, requested, portions, hops),
    is_closed(law, requested, portions, depth)
  claim is_exact(law, requested, portions, depth)

  closed_has_all(law, requested, portions, depth)
  prove every portion in portions { is_called_for(law, requested, portion, depth) } by {
    deeper(law, requested, portion, hops, depth)
  }
}
