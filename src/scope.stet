// Chooses among the definitions of one term, by their scopes.
import ./law { Id, Span }

// The provisions for which a definition is made. If it names a provision's only paragraph, it
// leaves out that provision's heading. Here a heading includes the number.
pub data Scope { spans: List<Span>, headings_left_out: List<Id> = [] }

// Where a word stands. If it's in a definition, `defines_for` is that definition's scope.
pub data Place { provision: Id, defines_for: Scope? = none, is_in_heading: Bool = false }

// The claims judge a scope only by the provisions that it reaches, and share nothing with the code.
pub spec fn reaches(scope: Scope, id: Id) -> Bool {
  any span in scope.spans { span.first <= id < span.end }
}

spec fn is_within(inner: Scope, outer: Scope) -> Bool {
  opaque
  every id: Id {
    if reaches(inner, id) { reaches(outer, id) }
  }
}

pub spec fn is_narrower(scope: Scope, other: Scope) -> Bool {
  is_within(scope, other) and not is_within(other, scope)
}

pub spec fn applies(scope: Scope, place: Place) -> Bool {
  (reaches(scope, place.provision)
      and not (place.is_in_heading and scope.headings_left_out.has(place.provision)))
    or (place.defines_for is some(made_for) and is_within(made_for, scope))
}

pub fn Scope.has(self, id: Id) -> Bool {
  claim result == reaches(self, id)

  @spans.any(span => span.has(id))
}

// A binary search usually finds it, if the spans are in the law's order.
fn Scope.span_with(self, id: Id) -> Span? {
  claim match result {
    some(span) => @spans.has(span) and span.first <= id < span.end
    none => not reaches(self, id)
  }

  after = @spans.partition_point(span => span.first <= id)
  if @spans.get(after - 1) is some(nearest) and nearest.has(id) { return nearest }
  @spans.first_where(span => span.has(id))
}

// The first provision in the span that the scope doesn't reach.
fn Scope.first_gap_in(self, span: Span) -> Id? {
  claim match result {
    some(gap) => span.first <= gap < span.end and not reaches(self, gap)
    none => every id in span.first..span.end { reaches(self, id) }
  }

  var next = span.first
  while next < span.end {
    own = @span_with(next) else return next
    next = own.end
  }

  none
}

fn Scope.covers(self, other: Scope) -> Bool {
  claim result == is_within(other, self)

  other.spans.all(span => @first_gap_in(span) is none)
}

pub fn Scope.is_narrower_than(self, other: Scope) -> Bool {
  claim result == is_narrower(self, other)

  other.covers(self) and not @covers(other)
}

// The definitions for a Part often stand outside it, and still use one another's terms.
fn Scope.applies_at(self, place: Place) -> Bool {
  claim result == applies(self, place)

  is_left_out = place.is_in_heading and @headings_left_out.has(place.provision)
  (@has(place.provision) and not is_left_out)
    or (place.defines_for is some(scope) and @covers(scope))
}

// The positions of the scopes that apply, leaving out each that has a narrower competitor.
pub fn narrowest(scopes: [Scope], place: Place) -> List<Size> {
  claim every at in result { at < scopes.size }
  claim every at, scope in scopes { result.has(at) == wins(scope, scopes, place) }

  // A word never loses its meaning: a scope that applies is chosen, or else one inside it is.
  claim every scope in scopes {
    if applies(scope, place) {
      any chosen in result { is_within(scopes[chosen], scope) }
    }
  }

  applicable = applicable_at(scopes, place)
  winners =
    applicable.filter(at => not applicable.any(rival => scopes[rival].is_narrower_than(scopes[at])))
  prove every at, scope in scopes {
    if applies(scope, place) {
      any chosen in winners { is_within(scopes[chosen], scope) }
    }
  } by {
    one_inside_wins(scopes, place, at)
  }

  winners
}

fn applicable_at(scopes: [Scope], place: Place) -> List<Size> {
  claim every at in result { at < scopes.size and applies(scopes[at], place) }
  claim every at, scope in scopes {
    if applies(scope, place) { result.has(at) }
  }

  var applicable = List<Size>()
  for at, scope in scopes {
    if scope.applies_at(place) { applicable.push(at) }
  }

  applicable
}

pub spec fn wins(scope: Scope, scopes: [Scope], place: Place) -> Bool {
  applies(scope, place)
    and every rival in scopes { not (applies(rival, place) and is_narrower(rival, scope)) }
}

proof fn one_inside_wins(scopes: [Scope], place: Place, start: Int) {
  require 0 <= start < scopes.size and applies(scopes[start], place)
  claim any at in 0..scopes.size {
    wins(scopes[at], scopes, place) and is_within(scopes[at], scopes[start])
  }

  best = narrowed(scopes, place, start, scopes.size)
  prove wins(scopes[best], scopes, place)
}

// Starts at one scope, and moves to each narrower one that applies, among the first `count`.
spec fn narrowed(scopes: [Scope], place: Place, start: Int, count: Int) -> Int {
  require 0 <= start < scopes.size and 0 <= count <= scopes.size and applies(scopes[start], place)
  claim 0 <= result < scopes.size
  claim applies(scopes[result], place) and is_within(scopes[result], scopes[start])
  claim every at in 0..count {
    not (applies(scopes[at], place) and is_narrower(scopes[at], scopes[result]))
  }

  if count == 0 { return start }
  best = narrowed(scopes, place, start, count - 1)
  next = scopes[count - 1]
  if applies(next, place) and is_narrower(next, scopes[best]) { count - 1 } else { best }
}
