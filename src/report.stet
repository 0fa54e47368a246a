// Writes a packet out. The law's own words are on the lines that begin with ">".
import ./citation { cite, cite_all }
import ./excerpt { Excerpt }
import ./law { Id, Law, Use }
import ./packet { Packet }
import ./reasons
import ./wrapping { wrap }

pub fn lines(law: Law, packet: Packet) -> List<Text> {
  proved require law.lists_everything()

  var report = wrap("", "Reading packet for {cite(law, packet.requested)}")
  if law.title is some(title) { report.append(wrap("", title)) }
  report.push("References are followed to depth {packet.depth}.")

  explained = reasons.explain(law, packet)
  for index, part in excerpt.divide(law, packet) {
    report.push("")
    report.append(wrap("[{index + 1}] ", title_of(law, part)))
    report.push("")
    report.append(part.lines(law).map(line => "> {line}"))
    report.append(
      list_under("Why it is here", part.provisions.flat_map(id => explained.get(id) else []))
    )
  }

  report
    + list_under("Competing definitions", ties(law, packet))
    + list_under("Marked terms with no definition that applies", undefined_terms(law, packet))
    + list_under("References not followed", unfollowed_references(law, packet))
}

fn list_under(heading: Str, items: [Text]) -> List<Text> {
  if items.is_empty() { return [] }
  ["", heading] + Set.of(items).keys().flat_map(item => wrap("- ", item))
}

// The terms in quoted words, each with its provision.
fn quoted_uses(law: Law, packet: Packet) -> List<(Id, Use)> {
  packet.provisions().flat_map(id => law.provisions[id].uses.map(use => (id, use)))
}

fn ties(law: Law, packet: Packet) -> List<Text> {
  var places = Map<List<Size>, List<Id>>()
  for (id, use) in quoted_uses(law, packet) {
    if use.definitions.size > 1 { places.get_or_insert(use.definitions, []).push(id) }
  }

  places.map((definitions, ids) => {
    term = law.definitions[definitions[0]].words
    competitors = cite_all(law, definitions.map(at => law.definitions[at].provision))
    "“{term}”, in {cite_all(law, ids)}: {definitions.size} definitions apply, and none is narrower "
      + "than another. They are quoted from {competitors}."
  })
}

fn undefined_terms(law: Law, packet: Packet) -> List<Text> {
  quoted_uses(law, packet)
    .filter(((_, use)) => use.definitions.is_empty())
    .map(((id, use)) => "“{use.words}”, in {cite(law, id)}.")
}

fn unfollowed_references(law: Law, packet: Packet) -> List<Text> {
  unfollowed = packet.unfollowed(law)
  if unfollowed.is_empty() { return ["None of those that the file marks."] }

  unfollowed.map(((id, reference)) => {
    why = match reference.target {
      :provisions(_) => "it is beyond depth {packet.depth}"
      :unreachable(problem) => problem.message
    }

    "“{reference.words}” <{reference.address}>, in {cite(law, id)}: {why}."
  })
}

fn title_of(law: Law, part: Excerpt) -> Text {
  signposts = part.signposts(law)
  place = if signposts.is_empty() { "" } else { " (under {signposts.join(" / ")})" }
  cite(law, part.top) + place
}
