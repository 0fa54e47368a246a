// The definitions that compete for a word, and the choice among them.
import ./law { Definition }
import ./lexicon { Term }
import ./scope { Place, Scope, applies, is_narrower, wins }

// Whether a use has exactly the narrowest of its terms' definitions that apply where it stands.
pub spec fn is_right_choice(
  chosen: [Size],
  terms: [Term],
  place: Place,
  all: [Definition],
) -> Bool {
  opaque

  (every at in chosen { at < all.size })
    and (every at, definition in all {
      chosen.has(at)
        == (competes(definition, terms, place) and every rival in all {
          not (competes(rival, terms, place) and is_narrower(rival.scope, definition.scope))
        })
    })
    and (chosen.size > 0) == (any definition in all { competes(definition, terms, place) })
}

pub spec fn competes(definition: Definition, terms: [Term], place: Place) -> Bool {
  terms.has(definition.term) and applies(definition.scope, place)
}

// Distinct scopes, and the definitions that have each. A law with no scope marks may define a term
// hundreds of times, and this saves comparing every pair of them at each use.
pub type Competitors { scopes: List<Scope> = [], definitions: Map<Scope, List<Size>> = Map() }
  claim every reach: Scope { @scopes.has(reach) == @definitions.has(reach) }
  claim every _, positions in @definitions { positions.size > 0 }

pub spec fn Competitors.has(self, at: Size, reach: Scope) -> Bool {
  @definitions.get(reach) is some(positions) and positions.has(at)
}

// Whether they're all the definitions of these terms, each under its own scope, and no others.
pub spec fn Competitors.are_those_of(self, terms: [Term], all: [Definition]) -> Bool {
  every at: Size {
    every reach: Scope {
      @has(at, reach) == (at < all.size and terms.has(all[at].term) and all[at].scope == reach)
    }
  }
}

pub fn Competitors.new() -> Competitors {
  claim every at: Size {
    every reach: Scope { not result.has(at, reach) }
  }

  Competitors {}
}

pub fn Competitors.add(edit self, definition: Size, its_reach: Scope) {
  claim every at: Size {
    every reach: Scope {
      @has(at, reach) == ((old self).has(at, reach) or (at == definition and reach == its_reach))
    }
  }

  if not @definitions.has(its_reach) { @scopes.push(its_reach) }
  @definitions.get_or_insert(its_reach, []).push(definition)
}

pub fn Competitors.add_all(edit self, others: Competitors) {
  claim every at: Size {
    every reach: Scope {
      @has(at, reach) == ((old self).has(at, reach) or others.has(at, reach))
    }
  }

  for reach, positions in others.definitions {
    invariant every at: Size {
      every each: Scope {
        @has(at, each)
          == ((old self).has(at, each) or (others.has(at, each) and not _rest.has(each)))
      }
    }

    if not @definitions.has(reach) { @scopes.push(reach) }
    @definitions.get_or_insert(reach, []).extend(positions)
  }
}

pub fn Competitors.chosen_at(self, place: Place) -> List<Size> {
  claim every terms: List<Term> {
    every all: List<Definition> {
      if @are_those_of(terms, all) { is_right_choice(result, terms, place, all) }
    }
  }

  winners = scope.narrowest(@scopes, place)
  chosen = winners.flat_map(
    at => @definitions.get(@scopes[at]) else panic("each scope comes from a definition")
  )
  prove every at: Size {
    chosen.has(at) == any winner in winners { @has(at, @scopes[winner]) }
  }

  // The same by scope and not by position, which is how winners_are_right needs it.
  prove every at: Size {
    chosen.has(at) == any reach in @scopes { @has(at, reach) and wins(reach, @scopes, place) }
  }

  prove every reach in @scopes {
    if applies(reach, place) { chosen.size > 0 }
  }

  prove every terms: List<Term> {
    every all: List<Definition> {
      if @are_those_of(terms, all) { is_right_choice(chosen, terms, place, all) }
    }
  } by {
    winners_are_right(self, chosen, terms, place, all)
  }

  chosen
}

proof fn winners_are_right(
  competitors: Competitors,
  chosen: [Size],
  terms: [Term],
  place: Place,
  all: [Definition],
) {
  require competitors.are_those_of(terms, all)
  require all.size <= 1 << 48
  require every at: Size {
    chosen.has(at) == any reach in competitors.scopes {
      competitors.has(at, reach) and wins(reach, competitors.scopes, place)
    }
  }

  require every reach in competitors.scopes {
    if applies(reach, place) { chosen.size > 0 }
  }

  claim is_right_choice(chosen, terms, place, all)

  scopes = competitors.scopes
  prove every at, definition in all {
    if terms.has(definition.term) {
      competitors.has(at, definition.scope) and scopes.has(definition.scope)
    }
  }

  prove every reach in scopes {
    any definition in all { terms.has(definition.term) and definition.scope == reach }
  } by {
    prove competitors.has(competitors.definitions[reach][0], reach)
  }

  prove every at in chosen {
    at < all.size and competes(all[at], terms, place) and wins(all[at].scope, scopes, place)
  }
}
