// Says what's repealed, in a packet's lists and in the list of provisions.
import ./citation { cite, cite_exactly, cited_term, steps_of }
import ./law { Id, Law, Repeal }

pub const repeal_flag = " (has repealed words)"

pub fn cite_repeal(law: Law, repeal: Repeal) -> Text {
  match repeal {
    :whole(id) => cite_exactly(law, id)
    // "Part of" a repealed definition would suggest that the rest of it still defines.
    :part_of(id)
      if is_cited_by_repealed_term(law, id) and law.provisions[id].parent is some(parent) =>
        "part of {cite(law, parent)}"
    :part_of(id) => "part of {cite(law, id)}"
  }
}

fn is_cited_by_repealed_term(law: Law, id: Id) -> Bool {
  law.provisions[id].has_repealed_term and cited_term(law, id) is not none
}

// Whether the heading or the term that describes it has repealed words.
pub fn has_repealed_name(law: Law, id: Id) -> Bool {
  heading = law.provisions[id].passages.first_where(at => law.passages[at].role == :heading)
  is_cited_by_repealed_term(law, id)
    or (heading is some(at) and not law.passages[at].repeals.is_empty())
}

// Whether its citation has a repealed term or heading, as one does where a step has no number.
pub fn cites_repealed_words(law: Law, id: Id) -> Bool {
  steps_of(law, id)
    .any(((step, _)) => law.cited_number(step) is none and has_repealed_name(law, step))
}
