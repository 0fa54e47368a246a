// Finds citations in running text, such as "subsections (1) and (2) of section 3".
import ./kinds { Enclosure, Kind, enclosure_at, kind_named }
import ./numbers { Number }
import ./tokens { Token, begins_with, tokens_of }

// A number, or a range of them.
pub data Entry { from: Number, up_to: Number? = none }
pub data Citation { kind: Kind, entries: List<Entry> }

// What follows an "of", and says where to look.
pub type Holder = cited(Citation) | enclosing(Enclosure)

// `start` and `end` are in bytes.
pub data Mention {
  citation: Citation,
  holders: List<Holder> = [],  // innermost first
  may_be_foreign: Bool = false,
  start: Size,
  end: Size,
}

pub fn Entry.address(self) -> Text {
  if @up_to is some(last) { "{@from.written()} to {last.written()}" } else { @from.written() }
}

// `marked` has the start and the end of each piece of the text that's in a marked reference, in
// order.
pub fn find_in(text: Str, marked: [(Size, Size)]) -> List<Mention> {
  tokens = tokens_of(text)
  words = Words { bracket_ends: bracket_ends_in(tokens), tokens, marked }
  var mentions = List<Mention>(), holder_starts = Set<Size>()
  for at in 0..words.tokens.size {
    if not holder_starts.has(at) and words.mention_at(at, edit holder_starts) is some(mention) {
      mentions.push(mention)
    }
  }

  mentions
}

// Its methods take a token's position, and return what begins there, and where that ends.
type Words { tokens: List<Token>, bracket_ends: Map<Size, Size>, marked: [(Size, Size)] }

fn Words.mention_at(self, at: Size, edit holder_starts: Set<Size>) -> Mention? {
  (citation, items) = try @citation_at(at)
  var holders = List<Holder>(), end = items[items.size - 1].end, may_be_foreign = false
  var is_after_schedule = citation.kind == :schedule
  while @after_of(end, is_after_schedule) is some(start) {
    (holder, next) = @holder_at(start) else {
      // "This" has settled which law it is, as in "notice under section 3 of this Act of a sale".
      may_be_foreign = not holders.any(each => each is :enclosing(_))
      break
    }

    is_after_schedule = holder is :cited(Citation { kind: :schedule, .. })
    holders.push(holder)
    holder_starts.add(start)
    end = next
  }

  Mention { citation, holders, may_be_foreign, start: @tokens[at].start, end: @tokens[end - 1].end }
}

// After a Schedule's number, "to" counts as "of", unless the citation took it for a range.
fn Words.after_of(self, at: Size, is_after_schedule: Bool) -> Size? {
  next = @after_descriptions(at)
  word = try @tokens.get(next)
  if word.spells("of") or (is_after_schedule and word.spells("to")) { next + 1 } else { none }
}

// A description is in brackets, as in "section 4 (late fees)".
fn Words.after_descriptions(self, at: Size) -> Size {
  var next = at
  while @bracket_ends.get(next) is some(end) { next = end }
  next
}

// For each token that opens a bracket, the position after the one that closes it, if any does.
fn bracket_ends_in(tokens: [Token]) -> Map<Size, Size> {
  var ends = Map<Size, Size>(), open = List<Size>()
  for at, token in tokens {
    if token.shape == :bracketed {
      ends[at] = at + 1
    } else if token.spells("(") {
      open.push(at)
    } else if token.spells(")") and open.pop() is some(start) {
      ends[start] = at + 1
    }
  }

  ends
}

// A marked reference isn't one, since its words may name this law's provision and mean another's.
fn Words.holder_at(self, at: Size) -> (Holder, Size)? {
  if enclosure_at(@tokens[at..]) is some(enclosure) {
    return if @has_mark(at, at + 2) { none } else { (Holder.enclosing(enclosure), Size(at + 2)) }
  }

  (citation, items) = try @citation_at(at)
  if items.any(item => @has_mark(item.start, item.end)) { return none }
  (Holder.cited(citation), items[items.size - 1].end)
}

fn Words.citation_at(self, at: Size) -> (Citation, List<Item>)? {
  name = try @tokens.get(at)
  if name.shape != :word { return none }
  (number, end) = try numbers.read(@tokens, at + 1)
  kind = try kind_named(name.text.lower_ascii().trim_suffix("s"))
  if @has_mark(at, at + 1) { return none }

  items = @list_from(Item { joiner: :conjunction, number, start: at + 1, end })
  entries = @entries_of(items)
  if entries.is_empty() { none } else { (Citation { kind, entries }, items) }
}

type Joiner = conjunction | range | comma

// One number in a list, with what joins it to the one before, and the positions of its tokens.
type Item { joiner: Joiner, number: Number, start: Size, end: Size }

const joiners: List<(List<Text>, Joiner)> = [
  ([",", "and"], :conjunction),
  ([",", "or"], :conjunction),
  (["and", "/", "or"], :conjunction),
  (["and"], :conjunction),
  (["or"], :conjunction),
  (["to"], :range),
  ([","], :comma),
]

// Commas have to lead to another joiner, as they don't in "under section 2, 5 weeks must pass".
fn Words.list_from(self, take first: Item) -> List<Item> {
  var items: List<Item> = [first], kept = 1
  while @item_after(items[items.size - 1]) is some(item) {
    items.push(item)
    if item.joiner != :comma { kept = items.size }
  }

  items.truncate(kept)
  items
}

fn Words.item_after(self, previous: Item) -> Item? {
  next = @after_descriptions(previous.end)
  (words, joiner) = try joiners.first_where(each => begins_with(@tokens[next..], each.0))
  start = next + words.size
  (number, end) = try numbers.read(@tokens, start)
  Item { joiner, number: number.completed_from(previous.number), start, end }
}

// A marked number is left to its mark.
fn Words.entries_of(self, items: [Item]) -> List<Entry> {
  var entries = List<Entry>(), is_after_mark = false
  for item in items {
    is_marked = @has_mark(item.start, item.end)
    if not is_marked {
      if item.joiner == :range and not is_after_mark {
        entries[entries.size - 1].up_to = item.number
      } else {
        entries.push(Entry { from: item.number })
      }
    }

    is_after_mark = is_marked
  }

  entries
}

// Whether any of the tokens from `first` up to `end` is in a marked reference.
fn Words.has_mark(self, first: Size, end: Size) -> Bool {
  @tokens[first..end].any(token => {
    next = @marked.partition_point(piece => piece.1 <= token.start)
    @marked.get(next) is some(piece) and piece.0 <= token.start
  })
}
