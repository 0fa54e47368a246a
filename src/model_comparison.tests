// Compares printed packets with those of the slow model in model.tests.
import ./glossary { BadScope }
import ./model { Expected, Model, Quotation, Referrer, Removals, Sketch }
import ./samples { law_of, on_one_line, packet_of }

type Sketches = List<Sketch> where 1 <= it.size <= 12
type Depth = Int where 0 <= it <= 3

test "what's printed matches the model" (sketches: Sketches, depth: Depth) {
  expect_packets_of(Model(sketches), depth)
}

test "what's printed matches the model, whatever is repealed" (
  sketches: Sketches,
  removals: Removals,
  depth: Depth,
) {
  expect_packets_of(Model(sketches, removals), depth)
}

test "what's printed matches the model, with --wording" (
  sketches: Sketches,
  removals: Removals,
  depth: Depth,
) {
  expect_packets_of(Model(sketches, removals, is_wording_read: true), depth)

  // Most definitions are drawn with a mark, which published laws don't have.
  unmarked = sketches.map(sketch => Sketch { ..sketch, scope: [] })
  expect_packets_of(Model(unmarked, removals, is_wording_read: true), depth)
}

fn expect_packets_of(drawn: Model, depth: Depth) {
  if drawn.is_refused() {
    expect law_of(drawn.xml(), drawn.is_wording_read) fails BadScope { .. }
  }

  sample = if drawn.is_refused() { drawn.mended() } else { drawn }
  law = law_of(sample.xml(), sample.is_wording_read)
  for requested in sample.ids() {
    report = packet_of(law, "p{requested}", depth).lines()
    expect read_back(report) == sample.packet(requested, depth)
  }
}

// Reads a printed packet back. Blank lines divide it into titles, quotations and lists.
fn read_back(report: [Text]) -> Expected {
  blocks = report.split_where(line => line.is_empty()).map(block => copy block)
  var quotations = List<Quotation>()
  for at, block in blocks {
    if not block[0].starts_with("[") { continue }
    (_, under) = on_one_line(block).cut_text(" (under ")
    expect blocks[at + 1].all(line => line.starts_with("> "))
    words = on_one_line(blocks[at + 1].map(line => copy line[2..]))
    is_flagged_repealed = blocks[at + 2][0] == "Marked as repealed"
    quotations.push(Quotation {
      under: (under else "").trim_suffix(")"),
      words,
      is_flagged_repealed,
    })

    expect blocks[if is_flagged_repealed { at + 3 } else { at + 2 }][0] == "Why it is here"
  }

  unfollowed = listed_under("References not followed", blocks)
  Expected {
    quotations,
    tied: Set.of(listed_under("Competing definitions", blocks)),
    undefined: listed_under("Marked terms with no definition that applies", blocks),
    left_out: Set.of(terms_left_out(blocks)),
    unfollowed: unfollowed.filter(words => words.starts_with("ref")),
    unfollowed_citations: Set.of(unfollowed.filter(words => not words.starts_with("ref"))),
    referrers: referrers_in(blocks[blocks.size - 1]),
  }
}

// Entries that differ only in where they stand are read as one.
fn referrers_in(list: [Text]) -> List<Referrer> {
  if list[0] != "Other references to this provision" { return [] }
  entries = on_one_line(list).split_text(" - “").map(entry => copy entry).split_off(1)
  expect not entries.is_empty() and Set.of(entries).size == entries.size
  referrers = entries.map(entry => Referrer {
    words: entry.cut_text("”").0,
    under: entry.cut_text(", under “").1.map(rest => copy rest.cut_text("”").0),
    is_flagged_repealed: entry.contains(" (has repealed words)"),
    is_worded: entry.ends_with(" (read from its wording)."),
  })

  Set.of(referrers).keys()
}

// The words in quotation marks that begin each item of a list.
fn listed_under(heading: Str, blocks: [List<Text>]) -> List<Text> {
  list = blocks.first_where(block => block[0] == heading) else return []
  list.filter_map(line => line.strip_prefix("- “").map(item => item.cut_text("”").0))
}

fn terms_left_out(blocks: [List<Text>]) -> List<Text> {
  list =
    blocks.first_where(block => block[0] == "Definitions left out by their wording") else return []
  text = on_one_line(list)
  text.split_text("it defines “").list()[1..].map(rest => copy rest.cut_text("”").0)
}
