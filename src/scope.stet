// Chooses among the definitions of one term, by their scopes.
import ./law { Id, Span }

// The provisions for which a definition is made.
pub data Scope { spans: List<Span> }

// Where a word stands. If it's in a definition, `defines_for` is that definition's scope.
pub data Place { provision: Id, defines_for: Scope? = none }

fn Scope.has(self, id: Id) -> Bool { @spans.any(span => span.has(id)) }

fn Scope.covers(self, other: Scope) -> Bool {
  claim every id: Id {
    if result and other.has(id) { @has(id) }
  }

  other.spans.all(
    inner => @spans.any(outer => outer.first <= inner.first and inner.end <= outer.end)
  )
}

pub fn Scope.is_narrower_than(self, other: Scope) -> Bool {
  other.covers(self) and not @covers(other)
}

// The definitions for a Part often stand outside it, and still use one another's terms.
fn Scope.applies_at(self, place: Place) -> Bool {
  @has(place.provision) or (place.defines_for is some(scope) and @covers(scope))
}

// The positions of the scopes that apply, leaving out each that has a narrower competitor.
pub fn narrowest(scopes: [Scope], place: Place) -> List<Size> {
  claim every at in result { at < scopes.size }
  claim every at, scope in scopes { result.has(at) == wins(scope, scopes, place) }

  // A word never loses its meaning: a scope that applies is chosen, or else one inside it is.
  claim every scope in scopes {
    if scope.applies_at(place) {
      any chosen in result { scope.covers(scopes[chosen]) }
    }
  }

  applicable = applicable_at(scopes, place)
  winners =
    applicable.filter(at => not applicable.any(rival => scopes[rival].is_narrower_than(scopes[at])))
  prove every at, scope in scopes {
    if scope.applies_at(place) {
      any chosen in winners { scope.covers(scopes[chosen]) }
    }
  } by {
    one_inside_wins(scopes, place, at)
  }

  winners
}

fn applicable_at(scopes: [Scope], place: Place) -> List<Size> {
  claim every at in result { at < scopes.size and scopes[at].applies_at(place) }
  claim every at, scope in scopes {
    if scope.applies_at(place) { result.has(at) }
  }

  var applicable = List<Size>()
  for at, scope in scopes {
    if scope.applies_at(place) { applicable.push(at) }
  }

  applicable
}

spec fn wins(scope: Scope, scopes: [Scope], place: Place) -> Bool {
  scope.applies_at(place) and every rival in scopes {
    not (rival.applies_at(place) and rival.is_narrower_than(scope))
  }
}

proof fn one_inside_wins(scopes: [Scope], place: Place, start: Int) {
  require 0 <= start < scopes.size and scopes[start].applies_at(place)
  claim any at in 0..scopes.size {
    wins(scopes[at], scopes, place) and scopes[start].covers(scopes[at])
  }

  best = narrowed(scopes, place, start, scopes.size)
  prove wins(scopes[best], scopes, place)
}

// Starts at one scope, and moves to each narrower one that applies, among the first `count`.
spec fn narrowed(scopes: [Scope], place: Place, start: Int, count: Int) -> Int {
  require 0 <= start < scopes.size and 0 <= count <= scopes.size and scopes[start].applies_at(place)
  claim 0 <= result < scopes.size
  claim scopes[result].applies_at(place) and scopes[start].covers(scopes[result])
  claim every at in 0..count {
    not (scopes[at].applies_at(place) and scopes[at].is_narrower_than(scopes[result]))
  }

  if count == 0 { return start }
  best = narrowed(scopes, place, start, count - 1)
  next = scopes[count - 1]
  if next.applies_at(place) and next.is_narrower_than(scopes[best]) { count - 1 } else { best }
}
