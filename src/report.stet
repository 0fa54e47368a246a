// Writes a packet out. The law's own words are on the lines that begin with ">".
import ./citation { cite }
import ./excerpt { Excerpt, wrap }
import ./law { Law }
import ./packet { Packet }

pub fn lines(law: Law, packet: Packet) -> List<Text> {
  var report = wrap("", "Reading packet for {cite(law, packet.requested)}")
  if law.title is some(title) { report.append(wrap("", title)) }

  for index, part in excerpt.divide(law, packet) {
    report.push("")
    report.append(wrap("[{index + 1}] ", title_of(law, part)))
    report.push("")
    report.append(part.lines(law).map(line => "> {line}"))
  }

  report
}

fn title_of(law: Law, part: Excerpt) -> Text {
  signposts = part.signposts(law)
  place = if signposts.is_empty() { "" } else { " (under {signposts.join(" / ")})" }
  cite(law, part.top) + place
}
