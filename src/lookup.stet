// Finds the provision that a reader asks for. A citation in the law's own words is search.stet's
// job.
import unicode
import ./citation { cite, groupings_before, is_grouping, joined, keys_of, label_of, steps_of }
import ./law { Id, Law }
import ./vocabulary { is_attachment }

// The provisions that the name could mean. An eId wins. Otherwise there are four ways to read a
// citation, and the stricter come first, so that a name that fits one provision exactly isn't
// refused because it fits others loosely.
pub fn find(law: Law, name: Str) -> List<Id> {
  by_e_id = law.with_e_id(name.trim_prefix("#"))
  if not by_e_id.is_empty() { return by_e_id }

  keys = keys_of(name)
  wanted = keys.join("")
  ids = List
    .filled_by(law.provisions.size, id => Size(id))
    .filter(id => may_be_named(law, id, wanted))

  // 1. As it's cited, word for word. Only this tells "article 4A" from "article 4 A", or finds a
  // section 1 that's in no Chapter among others that are.
  as_cited = ids.filter(id => keys_of(cite(law, id)) == keys)
  if as_cited.size == 1 { return as_cited }

  // 2. As it's numbered. This takes "5 bis" for the provision with just that number, where the next
  // would find "Rule 5 bis" too.
  as_numbered = fitting(law, ids, wanted, id => steps_as_numbered(law, id))
  if as_numbered.size == 1 { return as_numbered }

  // Several provisions share this very citation, so they're the choices to offer.
  if not as_cited.is_empty() { return as_cited }

  // 3. Without the groupings that it's cited with, so "section 1" finds the one in each Chapter.
  without_groupings = fitting(law, ids, wanted, id => steps_of(law, id))
  if not without_groupings.is_empty() { return without_groupings }

  // 4. With groupings that its citation doesn't need, as in "Part 2, section 3".
  with_groupings = ids.filter(id => {
    steps = steps_of(law, id)
    keys_of(groupings_before(law, steps[0].0) + joined(law, steps)).join("") == wanted
  })

  // All that's left is the second reading, which found several provisions or none.
  if with_groupings.is_empty() { as_numbered } else { with_groupings }
}

// Those whose steps spell the name, or if there are none, spell it without their first word.
fn fitting(law: Law, ids: [Id], wanted: Str, steps_for: fn(Id) -> List<(Id, Text)>) -> List<Id> {
  var in_full = List<Id>(), by_number = List<Id>()
  for id in ids {
    steps = steps_for(id)
    words = keys_of(joined(law, steps))
    if words.join("") == wanted { in_full.push(id) }

    // A bare "1" means section 1, and not Part 1 or Schedule 1.
    first = steps[0].0
    if is_grouping(law, first) or is_attachment(law.provisions[first].kind) { continue }
    if words.size > 1 and words[1..].join("") == wanted { by_number.push(id) }
  }

  if in_full.is_empty() { by_number } else { in_full }
}

// A number of several words may stand without its kind at any level, as in "3 bis, 1 ter".
fn steps_as_numbered(law: Law, id: Id) -> List<(Id, Text)> {
  var steps = steps_of(law, id)
  for edit step in steps {
    if law.cited_number(step.0) is some(number)
        and unicode.words(number.trim_suffix(".")).size > 1 {
      step.1 = number.trim_suffix(".")
    }
  }

  steps
}

// A quick test that rules out most provisions: each name has the last word of its own label.
fn may_be_named(law: Law, id: Id, wanted: Str) -> Bool {
  label_of(law, id) is some(label)
    and keys_of(label).last_items(1).all(word => wanted.contains(word))
}
