// Names provisions as a lawyer would, as in "section 7(2)(a)", and finds them by those names.
import unicode
import ./law { Id, Law, Repeal }
import ./vocabulary { is_attachment, is_quoted_structure, may_be_entry }

pub fn cite(law: Law, id: Id) -> Text {
  steps = steps_of(law, id)
  if has_label(law, id) or steps.any(((step, _)) => not is_grouping(law, step)) {
    first = steps[0].0
    prefix = if law.namesakes.has(first) { groupings_before(law, first) } else { "" }
    return prefix + joined(law, steps)
  }

  if law.provisions[id].heading is some(heading) { return "“{heading}”" }
  law.provisions[id].e_id else "the {law.provisions[id].kind}"
}

fn joined(law: Law, steps: [(Id, Text)]) -> Text {
  var citation = ""
  for (step, label) in steps {
    if citation.is_empty() {
      citation = label
    } else if law.cited_number(step) is some(number) and number.starts_with("(") {
      citation.add(number)
    } else {
      citation.add(", {label}")
    }
  }

  citation
}

// The numbered groupings around a section, as in "Part 1, Chapter 2, ".
fn groupings_before(law: Law, section: Id) -> Text {
  parent = law.provisions[section].parent else return ""
  steps = steps_of(law, parent)
  if steps.is_empty() { "" } else { "{joined(law, steps)}, " }
}

// The sections and the like whose label is also that of one in another grouping.
pub fn namesakes_in(law: Law) -> Set<Id> {
  var by_label = Map<Text, List<Id>>()
  var id = 0
  while id < law.provisions.size {
    if not is_grouping(law, id) and label_of(law, id) is some(label) {
      by_label.get_or_insert(keys_of(label).join(""), []).push(id)
      id = law.provisions[id].span.end
    } else {
      id += 1
    }
  }

  var namesakes = Set<Id>()
  for _, ids in by_label {
    if ids[1..].any(other => grouping_of(law, other) != grouping_of(law, ids[0])) {
      namesakes.extend(ids)
    }
  }

  namesakes
}

fn grouping_of(law: Law, id: Id) -> Id? {
  law.path_to(id).last_where(step => is_grouping(law, step))
}

// The provisions that a citation names, with their labels. A section is cited without its Part.
fn steps_of(law: Law, id: Id) -> List<(Id, Text)> {
  steps = law.path_to(id).filter_map(step => label_of(law, step).map(label => (step, label)))
  first = steps.find_where(((step, _)) => not is_grouping(law, step)) else 0
  steps[first..]
}

fn is_grouping(law: Law, id: Id) -> Bool { vocabulary.is_grouping(law.provisions[id].kind) }

// For where it would mislead to give a provision the citation of the one around it.
pub fn cite_exactly(law: Law, id: Id) -> Text {
  citation = cite(law, id)
  is_borrowed = law.provisions[id].parent is some(parent) and cite(law, parent) == citation
  if is_borrowed { "part of {citation}" } else { citation }
}

pub fn cite_repeal(law: Law, repeal: Repeal) -> Text {
  match repeal {
    :whole(id) => cite_exactly(law, id)
    // "Part of" a repealed definition would suggest that the rest of it still defines.
    :part_of(id)
      if is_cited_by_repealed_term(law, id) and law.provisions[id].parent is some(parent) =>
        "part of {cite(law, parent)}"
    :part_of(id) => "part of {cite(law, id)}"
  }
}

fn is_cited_by_repealed_term(law: Law, id: Id) -> Bool {
  law.provisions[id].has_repealed_term and cited_term(law, id) is not none
}

// Citations have commas of their own, so a list of them has semicolons.
pub fn cite_all(law: Law, ids: [Id]) -> Text {
  Set.of(ids.map(id => cite(law, id))).keys().join("; ")
}

// A provision with no label, such as a list or a table's row, is cited by the one around it.
fn has_label(law: Law, id: Id) -> Bool { label_of(law, id) is not none }

pub fn label_of(law: Law, id: Id) -> Text? {
  kind = law.provisions[id].kind
  if law.cited_number(id) is some(written) {
    number = written.trim_suffix(".")
    return if names_its_kind(number) { number } else { "{kind} {number}" }
  }

  if is_attachment(kind) {
    return law.provisions[id].heading else law.provisions[id].e_id else kind
  }

  // The numbers inside these are another law's.
  if is_quoted_structure(kind) { return "quoted text" }

  "definition of “{try cited_term(law, id)}”"
}

// "Part 2", "§ 2" and "2 §" do, but "3 bis" doesn't.
fn names_its_kind(number: Str) -> Bool {
  starts_with_digit = number.chars.first() is some(char) and unicode.is_digit(char)
  if starts_with_digit and not number.contains("§") { return false }
  unicode.words(number).size > 1 or number.starts_with("§")
}

// A definition with no number is cited by its term.
fn cited_term(law: Law, id: Id) -> Str? {
  if is_entry(law, id) { try law.provisions[id].term } else { none }
}

pub fn is_entry(law: Law, id: Id) -> Bool {
  may_be_entry(law.provisions[id].kind) and law.cited_number(id) is none
}

// The provisions that a reader could mean by an eId or a citation. The citation may have its
// groupings or not, and if not, may lack its first word.
pub fn find(law: Law, name: Str) -> List<Id> {
  by_e_id = law.with_e_id(name.trim_prefix("#"))
  if not by_e_id.is_empty() { return by_e_id }

  keys = keys_of(name)
  wanted = keys.join("")
  ids = List
    .filled_by(law.provisions.size, id => Size(id))
    .filter(id => may_be_named(law, id, wanted))

  // This comes first, since a section 1 that's in no Chapter has no other name to set it apart.
  as_cited = ids.filter(id => keys_of(cite(law, id)) == keys)
  if as_cited.size == 1 { return as_cited }

  as_numbered = fitting(law, ids, wanted, id => steps_as_numbered(law, id))
  if as_numbered.size == 1 { return as_numbered }

  without_groupings = fitting(law, ids, wanted, id => steps_of(law, id))
  with_groupings = ids.filter(id => {
    steps = steps_of(law, id)
    keys_of(groupings_before(law, steps[0].0) + joined(law, steps)).join("") == wanted
  })

  [as_cited, without_groupings, with_groupings].first_where(found => not found.is_empty())
    else as_numbered
}

// Those whose steps spell the name, or if there are none, spell it without their first word.
fn fitting(law: Law, ids: [Id], wanted: Str, steps_for: fn(Id) -> List<(Id, Text)>) -> List<Id> {
  var in_full = List<Id>(), by_number = List<Id>()
  for id in ids {
    steps = steps_for(id)
    words = keys_of(joined(law, steps))
    if words.join("") == wanted { in_full.push(id) }

    // A bare "1" means section 1, and not Part 1 or Schedule 1.
    first = steps[0].0
    if is_grouping(law, first) or is_attachment(law.provisions[first].kind) { continue }
    if words.size > 1 and words[1..].join("") == wanted { by_number.push(id) }
  }

  if in_full.is_empty() { by_number } else { in_full }
}

// A number of several words may stand without its kind at any level, as in "3 bis, 1 ter".
fn steps_as_numbered(law: Law, id: Id) -> List<(Id, Text)> {
  var steps = steps_of(law, id)
  for edit step in steps {
    if law.cited_number(step.0) is some(number)
        and unicode.words(number.trim_suffix(".")).size > 1 {
      step.1 = number.trim_suffix(".")
    }
  }

  steps
}

// A quick test that rules out most provisions: each name has the last word of its own label.
fn may_be_named(law: Law, id: Id, wanted: Str) -> Bool {
  label_of(law, id) is some(label)
    and keys_of(label).last_items(1).all(word => wanted.contains(word))
}

// A citation's words, as they're compared. In "§2", the sign is a word of its own.
fn keys_of(citation: Str) -> List<Text> {
  key = unicode.name_key(citation).trim_suffix(".").replace("§", "§ ")
  unicode.words(key).map(word => copy word)
}

// A citation with the provision's heading, if it has one.
fn describe(law: Law, id: Id) -> Text {
  citation = cite(law, id)
  heading = law.own_text(id, :heading) else return citation
  if not law.is_numbered(id) { citation } else { "{citation}: {heading}" }
}

// Whether the heading or the term that describes it has repealed words.
fn has_repealed_name(law: Law, id: Id) -> Bool {
  heading = law.provisions[id].passages.first_where(at => law.passages[at].role == :heading)
  is_cited_by_repealed_term(law, id)
    or (heading is some(at) and not law.passages[at].repeals.is_empty())
}

// Whether its citation has a repealed term or heading, as one does where a step has no number.
pub fn cites_repealed_words(law: Law, id: Id) -> Bool {
  steps_of(law, id)
    .any(((step, _)) => law.cited_number(step) is none and has_repealed_name(law, step))
}

pub const repeal_flag = " (has repealed words)"

pub fn e_id_suffix(law: Law, id: Id) -> Text {
  law.provisions[id].e_id.map(name => " [{name}]") else ""
}

// A line for each provision that has a citation of its own.
pub fn contents(law: Law) -> List<Text> {
  var lines = List<Text>()
  for id in 0..law.provisions.size {
    if not has_label(law, id) { continue }
    indent = "  ".repeat(law.path_to(id).count(step => step != id and has_label(law, step)))
    flag = if has_repealed_name(law, id) { repeal_flag } else { "" }
    lines.push("{indent}{describe(law, id)}{e_id_suffix(law, id)}{flag}")
  }

  lines
}
