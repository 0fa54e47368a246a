// Writes a packet out. The law's own words are on the lines that begin with ">".
import ./citation { cite, cite_all, cite_exactly }
import ./excerpt { Excerpt }
import ./law { Id, Law, Use }
import ./left_out
import ./other_references
import ./packet { Packet }
import ./reasons
import ./repeal_flags { cite_repeal, cites_repealed_words, repeal_flag }
import ./wrapping { words_in, wrap }

// The words that a reader takes for the law's.
spec fn quoted_words(report: [Text]) -> [List<u8>] {
  report.flat_map(line => if line.bytes.first() == '>' { line.bytes[1..].word_list() } else { [] })
}

pub fn lines(law: Law, packet: Packet) -> List<Text> {
  proved require law.lists_everything()
  claim quoted_words(result) == excerpt.divide(law, packet).flat_map(part => part.words(law))

  var report = as_remarks(opening(law, packet))
  explained = reasons.explain(law, packet)
  parts = excerpt.divide(law, packet)
  for index, part in parts {
    invariant quoted_words(report) == parts[..index].flat_map(each => each.words(law))

    why = part.provisions.flat_map(id => explained.get(id) else [])
    report.append(entry(law, index + 1, part, why))
  }

  report + as_remarks(closing(law, packet))
}

fn entry(law: Law, number: Int, part: Excerpt, why: [Text]) -> List<Text> {
  claim quoted_words(result) == part.words(law)

  title = [""] + wrap("[{number}] ", title_of(law, part)) + [""]
  lists = list_under("Marked as repealed", repealed(law, part)) + list_under("Why it is here", why)
  as_remarks(title) + as_quotation(part.lines(law)) + as_remarks(lists)
}

fn as_quotation(text: [Text]) -> List<Text> {
  claim quoted_words(result) == words_in(text)

  var marked = List<Text>()
  for at, line in text {
    invariant quoted_words(marked) == words_in(text[..at])

    proof wrapping.words_apart(" ", line)
    marked.push("> {line}")
  }

  marked
}

// A title such as "Vehicles > 3 Tonnes Act" could wrap so as to pass for a quotation.
fn as_remarks(text: [Text]) -> List<Text> {
  claim quoted_words(result).size == 0

  text.map(line => if line.starts_with(">") { " {line}" } else { line })
}

fn opening(law: Law, packet: Packet) -> List<Text> {
  var text = wrap("", "Reading packet for {cite_exactly(law, packet.requested)}")
  if law.title is some(title) { text.append(wrap("", title)) }
  text + ["References are followed to depth {packet.depth}."]
}

fn closing(law: Law, packet: Packet) -> List<Text> {
  list_under("Competing definitions", ties(law, packet))
    + list_under("Marked terms with no definition that applies", undefined_terms(law, packet))
    + list_under("Definitions left out by their wording", definitions_left_out(law, packet))
    + list_under("References not followed", unfollowed_references(law, packet))
    + list_under("Other references to this provision", references_from_elsewhere(law, packet))
}

fn list_under(heading: Str, items: [Text]) -> List<Text> {
  if items.is_empty() { return [] }
  ["", heading] + Set.of(items).keys().flat_map(item => wrap("- ", item))
}

fn repealed(law: Law, part: Excerpt) -> List<Text> {
  part.repeals(law).map(repeal => "{cite_repeal(law, repeal)}.")
}

// The terms in quoted words, each with its provision.
fn quoted_uses(law: Law, packet: Packet) -> List<(Id, Use)> {
  packet.provisions().flat_map(id => law.provisions[id].uses.map(use => (id, use)))
}

fn ties(law: Law, packet: Packet) -> List<Text> {
  var places = Map<List<Size>, List<Id>>()
  for (id, use) in quoted_uses(law, packet) {
    if law.is_tied(use) { places.get_or_insert(use.definitions, []).push(id) }
  }

  places.map((definitions, ids) => {
    term = law.definitions[definitions[0]].words
    competitors = law.definers(definitions)
    "“{term}”, in {cite_all(law, ids)}: {competitors.size} definitions apply, and none is narrower "
      + "than another. They are quoted from {cite_all(law, competitors)}."
  })
}

fn undefined_terms(law: Law, packet: Packet) -> List<Text> {
  quoted_uses(law, packet)
    .filter(((_, use)) => use.is_undefined)
    .map(((id, use)) => "“{use.words}”, in {cite(law, id)}.")
}

fn definitions_left_out(law: Law, packet: Packet) -> List<Text> {
  left_out.definitions(law, packet).map(at => {
    definition = law.definitions[at]
    reach = reasons.cite_scope(law, definition.scope)
    "{cite_exactly(law, definition.provision)}: it defines “{definition.words}” only for {reach}."
  })
}

fn unfollowed_references(law: Law, packet: Packet) -> List<Text> {
  unfollowed = packet.unfollowed(law)
  if unfollowed.is_empty() {
    return [
      "None of those that {if law.is_wording_read { "were found" } else { "the file marks" }}.",
    ]
  }

  unfollowed.map(((id, reference)) => {
    why = match reference.target {
      :provisions(_) => "it is beyond depth {packet.depth}"
      :unreachable(problem) => problem.message
    }

    address = reference.address.map(text => " <{text}>") else ""
    "“{reference.words}”{address}, in {cite(law, id)}: {why}."
  })
}

fn references_from_elsewhere(law: Law, packet: Packet) -> List<Text> {
  // Citing a provision may read all its passages, so each is cited only once.
  var locations = Map<Id, Location>(), entries = List<Text>()
  for (id, reference) in other_references.find(law, packet) {
    location = locations.get_or_insert_by(id, () => location_of(law, id))
    deleted = if reference.is_deleted { " (in deleted words)" } else { "" }
    is_flagged = reference.has_repealed_words or location.has_repealed_words
    flag = if is_flagged { repeal_flag } else { "" }
    source = if reference.is_worded { " (read from its wording)" } else { "" }
    entries.push("“{reference.words}”, in {location.text}{deleted}{flag}{source}.")
  }

  entries
}

// A provision's citation, with the nearest heading.
type Location { text: Text, has_repealed_words: Bool }

fn location_of(law: Law, id: Id) -> Location {
  headed = law.nearest_with_heading(id)
  under = (headed?.heading).map(heading => ", under “{heading}”") else ""
  Location {
    text: cite(law, id) + under,
    has_repealed_words: cites_repealed_words(law, id) or headed?.has_repealed_heading == true,
  }
}

fn title_of(law: Law, part: Excerpt) -> Text {
  signposts = part.signposts(law)
  place = if signposts.is_empty() { "" } else { " (under {signposts.join(" / ")})" }
  cite(law, part.top) + place
}
