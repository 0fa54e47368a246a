// A law with a Part, which holds sections 2 to 4, and a section 5 outside it.
const whole_law = Scope { spans: [Span { first: 0, end: 6 }] }
const the_part = Scope { spans: [Span { first: 1, end: 5 }] }

fn sections(ids: [Id]) -> Scope {
  Scope { spans: ids.map(id => Span { first: id, end: id + 1 }) }
}

fn chosen_at(provision: Id, scopes: [Scope]) -> List<Size> {
  narrowest(scopes, Place { provision })
}

test "the narrowest scope that reaches the word is chosen" {
  scopes = [the_part, sections([2]), whole_law]
  expect chosen_at(2, scopes) == [1]
  expect chosen_at(3, scopes) == [0]
  expect chosen_at(5, scopes) == [2]
  expect chosen_at(5, [the_part]).is_empty() and chosen_at(5, []).is_empty()
}

test "equal scopes are all chosen, however they're written" {
  expect chosen_at(2, [sections([2, 3]), whole_law, sections([3, 2, 2])]) == [0, 2]
}

test "one section is narrower than a list that has it" {
  expect chosen_at(2, [sections([2, 3]), sections([2])]) == [1]
}

test "spans that meet cover what lies across them" {
  across = Scope { spans: [Span { first: 2, end: 4 }] }
  expect chosen_at(2, [sections([3, 2]), across]) == [0, 1]
  expect chosen_at(2, [sections([2, 4]), across]) == [0, 1]
  expect chosen_at(2, [sections([3, 2, 4]), across]) == [1]
}

test "scopes that only overlap are both chosen" {
  expect chosen_at(2, [the_part, sections([2, 5])]) == [0, 1]
}

test "a definition for a Part is read with the Part's terms, wherever it stands" {
  place = Place { provision: 5, defines_for: the_part }
  expect narrowest([whole_law, the_part, sections([2])], place) == [1]
}
