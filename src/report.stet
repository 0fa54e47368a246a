// Writes a packet out. The law's own words are on the lines that begin with ">".
import ./citation { cite }
import ./excerpt { Excerpt, wrap }
import ./law { Id, Law, Use }
import ./packet { Packet }

pub fn lines(law: Law, packet: Packet) -> List<Text> {
  var report = wrap("", "Reading packet for {cite(law, packet.requested)}")
  if law.title is some(title) { report.append(wrap("", title)) }
  report.push("References are followed to depth {packet.depth}.")

  for index, part in excerpt.divide(law, packet) {
    report.push("")
    report.append(wrap("[{index + 1}] ", title_of(law, part)))
    report.push("")
    report.append(part.lines(law).map(line => "> {line}"))
  }

  report.append(
    list_under("Marked terms with no definition that applies", undefined_terms(law, packet))
  )
  unfollowed = unfollowed_references(law, packet)
  report.append(
    list_under(
      "References not followed",
      if unfollowed.is_empty() { ["None of those that the file marks."] } else { unfollowed },
    )
  )
  report
}

fn list_under(heading: Str, items: [Text]) -> List<Text> {
  if items.is_empty() { return [] }
  ["", heading] + Set.of(items).keys().flat_map(item => wrap("- ", item))
}

// The terms in quoted words, each with its provision.
fn quoted_uses(law: Law, packet: Packet) -> List<(Id, Use)> {
  packet.provisions().flat_map(id => law.provisions[id].uses.map(use => (id, use)))
}

fn undefined_terms(law: Law, packet: Packet) -> List<Text> {
  quoted_uses(law, packet)
    .filter(((_, use)) => use.definitions.is_empty())
    .map(((id, use)) => "“{use.words}”, in {cite(law, id)}.")
}

fn unfollowed_references(law: Law, packet: Packet) -> List<Text> {
  packet.unfollowed(law).map(((id, reference)) => {
    why = match reference.target {
      :provisions(_) => "it is beyond depth {packet.depth}"
      :unreachable(problem) => problem.message
    }

    "“{reference.words}” <{reference.address}>, in {cite(law, id)}: {why}."
  })
}

fn title_of(law: Law, part: Excerpt) -> Text {
  signposts = part.signposts(law)
  place = if signposts.is_empty() { "" } else { " (under {signposts.join(" / ")})" }
  cite(law, part.top) + place
}
