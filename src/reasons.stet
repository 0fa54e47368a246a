// Says why each provision is in a packet.
import ./citation { cite_all, cite_exactly }
import ./law { Definition, Id, Law }
import ./packet { Packet }
import ./scope { Scope }

// A provision has no entry if it's only a heading above what's quoted, or is part of a larger one.
pub fn explain(law: Law, packet: Packet) -> Map<Id, List<Text>> {
  var users = Map<Size, List<Id>>(), tied = Set<Size>()
  var referrers = Map<Id, List<Id>>(), worded_referrers = Map<Id, List<Id>>()
  for id in packet.provisions() {
    for reference in law.provisions[id].references {
      :provisions(targets) = reference.target else continue
      edit by_target = if reference.is_worded { worded_referrers } else { referrers }
      for target in targets { by_target.get_or_insert(target, []).push(id) }
    }

    for use in law.provisions[id].uses {
      if law.is_tied(use) {
        tied.extend(use.definitions)
      } else {
        for at in use.definitions { users.get_or_insert(at, []).push(id) }
      }
    }
  }

  var explained = Map<Id, List<Text>>()
  for id in packet.provisions() {
    var reasons = List<Text>()
    if id == packet.requested { reasons.push("you asked for it.") }

    for at in law.provisions[id].defines {
      var usage = ""
      if users.get(at) is some(places) {
        usage.add(" The term is used in {cite_all(law, places)}.")
      }

      if tied.has(at) {
        usage.add(" It ties for the uses listed under “Competing definitions”.")
      }

      if not usage.is_empty() {
        reasons.push(explain_definition(law, law.definitions[at], usage))
      }
    }

    if packet.quotes_all_of(id) {
      if referrers.get(id) is some(places) {
        reasons.push("it is referred to in {cite_all(law, places)}.")
      }

      if worded_referrers.get(id) is some(places) {
        reasons.push("it seems to be referred to in {cite_all(law, places)}.")
      }
    } else if law.own_text(id, :prose) is not none or packet.quotes_introduction_inside(id) {
      reasons.push("its words introduce or complete what is quoted from it.")
    }

    if not reasons.is_empty() {
      explained[id] = reasons.map(reason => "{cite_exactly(law, id)}: {reason}")
    }
  }

  explained
}

pub fn cite_scope(law: Law, reach: Scope) -> Text {
  Set.of(reach.spans.map(span => cite_exactly(law, span.first))).keys().join("; ")
}

fn explain_definition(law: Law, definition: Definition, usage: Str) -> Text {
  reach = match definition.basis {
    :marked => cite_scope(law, definition.scope)
    :worded if definition.scope.spans[0].first == 0 => "the whole law (read from its wording)"
    :worded => "{cite_scope(law, definition.scope)} (read from its wording)"
    :assumed => "the whole law (no scope is marked)"
  }

  wider = law.definitions
    .filter(
      other => other.term == definition.term and definition.scope.is_narrower_than(other.scope)
    )
    .map(other => other.provision)
  choice = if wider.is_empty() { "" } else { " It is narrower than {cite_all(law, wider)}." }
  "it defines “{definition.words}” for {reach}.{usage}{choice}"
}
