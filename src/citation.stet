// Names provisions as a lawyer would, as in "section 7(2)(a)".
import unicode
import ./law { Id, Law }
import ./vocabulary { is_attachment, is_quoted_structure, may_be_entry }

pub fn cite(law: Law, id: Id) -> Text {
  steps = steps_of(law, id)
  if has_label(law, id) or steps.any(((step, _)) => not is_grouping(law, step)) {
    first = steps[0].0
    prefix = if law.namesakes.has(first) { groupings_before(law, first) } else { "" }
    return prefix + joined(law, steps)
  }

  if law.provisions[id].heading is some(heading) { return "“{heading}”" }
  law.provisions[id].e_id else "the {law.provisions[id].kind}"
}

pub fn joined(law: Law, steps: [(Id, Text)]) -> Text {
  var citation = ""
  for (step, label) in steps {
    if citation.is_empty() {
      citation = label
    } else if law.cited_number(step) is some(number) and number.starts_with("(") {
      citation.add(number)
    } else {
      citation.add(", {label}")
    }
  }

  citation
}

// The numbered groupings around a section, as in "Part 1, Chapter 2, ".
pub fn groupings_before(law: Law, section: Id) -> Text {
  parent = law.provisions[section].parent else return ""
  steps = steps_of(law, parent)
  if steps.is_empty() { "" } else { "{joined(law, steps)}, " }
}

// The sections and the like whose label is also that of one in another grouping.
pub fn namesakes_in(law: Law) -> Set<Id> {
  var by_label = Map<Text, List<Id>>()
  var id = 0
  while id < law.provisions.size {
    if not is_grouping(law, id) and label_of(law, id) is some(label) {
      by_label.get_or_insert(keys_of(label).join(""), []).push(id)
      id = law.provisions[id].span.end
    } else {
      id += 1
    }
  }

  var namesakes = Set<Id>()
  for _, ids in by_label {
    if ids[1..].any(other => grouping_of(law, other) != grouping_of(law, ids[0])) {
      namesakes.extend(ids)
    }
  }

  namesakes
}

fn grouping_of(law: Law, id: Id) -> Id? {
  law.path_to(id).last_where(step => is_grouping(law, step))
}

// The provisions that a citation names, with their labels. A section is cited without its Part.
pub fn steps_of(law: Law, id: Id) -> List<(Id, Text)> {
  steps = law.path_to(id).filter_map(step => label_of(law, step).map(label => (step, label)))
  first = steps.find_where(((step, _)) => not is_grouping(law, step)) else 0
  steps[first..]
}

pub fn is_grouping(law: Law, id: Id) -> Bool { vocabulary.is_grouping(law.provisions[id].kind) }

// For where it would mislead to give a provision the citation of the one around it.
pub fn cite_exactly(law: Law, id: Id) -> Text {
  citation = cite(law, id)
  is_borrowed = law.provisions[id].parent is some(parent) and cite(law, parent) == citation
  if is_borrowed { "part of {citation}" } else { citation }
}

// Citations have commas of their own, so a list of them has semicolons.
pub fn cite_all(law: Law, ids: [Id]) -> Text {
  Set.of(ids.map(id => cite(law, id))).keys().join("; ")
}

// A provision with no label, such as a list or a table's row, is cited by the one around it.
pub fn has_label(law: Law, id: Id) -> Bool { label_of(law, id) is not none }

pub fn label_of(law: Law, id: Id) -> Text? {
  kind = law.provisions[id].kind
  if law.cited_number(id) is some(written) {
    number = written.trim_suffix(".")
    return if names_its_kind(number) { number } else { "{kind} {number}" }
  }

  if is_attachment(kind) {
    return law.provisions[id].heading else law.provisions[id].e_id else kind
  }

  // The numbers inside these are another law's.
  if is_quoted_structure(kind) { return "quoted text" }

  "definition of “{try cited_term(law, id)}”"
}

// "Part 2", "§ 2" and "2 §" do, but "3 bis" doesn't.
fn names_its_kind(number: Str) -> Bool {
  starts_with_digit = number.chars.first() is some(char) and unicode.is_digit(char)
  if starts_with_digit and not number.contains("§") { return false }
  unicode.words(number).size > 1 or number.starts_with("§")
}

// A definition with no number is cited by its term.
pub fn cited_term(law: Law, id: Id) -> Str? {
  if is_entry(law, id) { try law.provisions[id].term } else { none }
}

pub fn is_entry(law: Law, id: Id) -> Bool {
  may_be_entry(law.provisions[id].kind) and law.cited_number(id) is none
}

// A citation's words, as they're compared. In "§2", the sign is a word of its own.
pub fn keys_of(citation: Str) -> List<Text> {
  key = unicode.name_key(citation).trim_suffix(".").replace("§", "§ ")
  unicode.words(key).map(word => copy word)
}

pub fn e_id_suffix(law: Law, id: Id) -> Text {
  law.provisions[id].e_id.map(name => " [{name}]") else ""
}
