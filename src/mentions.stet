// Finds citations in running text, such as "subsections (1) and (2) of section 3".
import ./kinds { Enclosure, Kind, enclosure_at, kind_named }
import ./numbers { Number }
import ./tokens { Token, begins_with, tokens_of }

// A number, or a range of them.
pub data Entry { from: Number, up_to: Number? = none }
pub data Citation { kind: Kind, entries: List<Entry> }

// What follows an "of", and says where to look.
pub type Holder = cited(Citation) | enclosing(Enclosure)

// `start` and `end` are in bytes.
pub data Mention {
  citation: Citation,
  holders: List<Holder> = [],  // innermost first
  may_be_foreign: Bool = false,
  start: Size,
  end: Size,
}

pub fn Entry.address(self) -> Text {
  if @up_to is some(last) { "{@from.written()} to {last.written()}" } else { @from.written() }
}

// `marked` has the start and the end of each piece of the text that's in a marked reference, in
// order.
pub fn find_in(text: Str, marked: [(Size, Size)]) -> List<Mention> {
  tokens = with_ranges_parted(tokens_of(text))
  words = Words { bracket_ends: bracket_ends_in(tokens), tokens, marked }
  var mentions = List<Mention>(), taken = Set<Size>()
  for at in 0..words.tokens.size {
    if not taken.has(at) and words.mention_at(at, edit taken) is some(mention) {
      mentions.push(mention)
    }
  }

  mentions
}

// A hyphen makes one word of "II-III", and of "II-Part" in "Part II-Part III".
fn with_ranges_parted(tokens: [Token]) -> List<Token> {
  var parted = List<Token>()
  for token in tokens {
    if token.cut_at_hyphen() is some((before, hyphen, after))
        and (numbers.is_roman(before.text) or numbers.is_suffix(before))
        and (numbers.is_roman(after.text) or kind_cited_by(after) is not none) {
      parted.extend([before, hyphen, after])
    } else {
      parted.push(token)
    }
  }

  parted
}

fn kind_cited_by(name: Token) -> Kind? {
  if name.shape == :word { kind_named(name.text.lower_ascii().trim_suffix("s")) } else { none }
}

// Its methods take a token's position, and return what begins there, and where that ends.
type Words { tokens: List<Token>, bracket_ends: Map<Size, Size>, marked: [(Size, Size)] }

// It adds to `taken` each later token in the mention that could otherwise begin another.
fn Words.mention_at(self, at: Size, edit taken: Set<Size>) -> Mention? {
  // "A reference in section 9 to section 5" has no range.
  may_repeat = not (at > 0 and @tokens[at - 1].spells("in"))
  (citation, items) = try @citation_at(at, may_repeat)
  taken.extend(items.filter_map(item => item.kind_at))
  var holders = List<Holder>(), end = items[items.size - 1].end, may_be_foreign = false
  var is_after_schedule = citation.kind == :schedule
  while @after_of(end, is_after_schedule) is some(start) {
    (holder, next) = @holder_at(start, may_repeat, edit taken) else {
      // "This" has settled which law it is, as in "notice under section 3 of this Act of a sale".
      may_be_foreign = not holders.any(each => each is :enclosing(_))
      break
    }

    is_after_schedule = holder is :cited(Citation { kind: :schedule, .. })
    holders.push(holder)
    end = next
  }

  Mention { citation, holders, may_be_foreign, start: @tokens[at].start, end: @tokens[end - 1].end }
}

// After a Schedule's number, "to" counts as "of", unless the citation took it for a range.
fn Words.after_of(self, at: Size, is_after_schedule: Bool) -> Size? {
  next = @after_descriptions(at)
  word = try @tokens.get(next)
  if word.spells("of") or (is_after_schedule and word.spells("to")) { next + 1 } else { none }
}

// A description is in brackets, as in "section 4 (late fees)".
fn Words.after_descriptions(self, at: Size) -> Size {
  var next = at
  while @bracket_ends.get(next) is some(end) { next = end }
  next
}

// For each token that opens a bracket, the position after the one that closes it, if any does.
fn bracket_ends_in(tokens: [Token]) -> Map<Size, Size> {
  var ends = Map<Size, Size>(), open = List<Size>()
  for at, token in tokens {
    if token.shape == :bracketed {
      ends[at] = at + 1
    } else if token.spells("(") {
      open.push(at)
    } else if token.spells(")") and open.pop() is some(start) {
      ends[start] = at + 1
    }
  }

  ends
}

// A marked reference isn't one, since its words may name this law's provision and mean another's.
fn Words.holder_at(self, at: Size, may_repeat: Bool, edit taken: Set<Size>) -> (Holder, Size)? {
  if enclosure_at(@tokens[at..]) is some(enclosure) {
    return if @has_mark(at, at + 2) { none } else { (Holder.enclosing(enclosure), Size(at + 2)) }
  }

  (citation, items) = try @citation_at(at, may_repeat)
  if items.any(item => @is_marked(item)) { return none }
  taken.extend(items.filter_map(item => item.kind_at))
  (Holder.cited(citation), items[items.size - 1].end)
}

fn Words.citation_at(self, at: Size, may_repeat: Bool) -> (Citation, List<Item>)? {
  name = try @tokens.get(at)
  if name.shape != :word { return none }
  (number, end) = try numbers.read(@tokens, at + 1)
  kind = try kind_cited_by(name)
  if @has_mark(at, at + 1) { return none }

  first = Item { joiner: :conjunction, number, kind_at: at, start: at + 1, end }
  items = @list_from(first, repeatable: if may_repeat { kind } else { none })
  entries = @entries_of(items)
  if entries.is_empty() { none } else { (Citation { kind, entries }, items) }
}

type Joiner = conjunction | range | dash | comma

fn Joiner.makes_range(self) -> Bool { self is :range | :dash }

// One number in a list, with what joins it to the one before, and the positions of its tokens.
type Item {
  joiner: Joiner,
  number: Number,
  kind_at: Size?,  // that of the word before it, if that names its kind
  start: Size,
  end: Size,
}

const joiners: List<(List<Text>, Joiner)> = [
  ([",", "and"], :conjunction),
  ([",", "or"], :conjunction),
  (["and", "/", "or"], :conjunction),
  (["and"], :conjunction),
  (["or"], :conjunction),
  (["to"], :range),
  (["through"], :range),
  (["–"], :dash),
  (["—"], :dash),
  ([","], :comma),
]

// The joiner that the tokens begin with, and how many of them it takes.
fn joiner_at(tokens: [Token]) -> (Joiner, Size)? {
  if (try tokens.first()).is_lone_hyphen() { return (Joiner.dash, Size(1)) }
  (words, joiner) = try joiners.first_where(each => begins_with(tokens, each.0))
  (joiner, Size(words.size))
}

// Commas have to lead to another joiner, as they don't in "under section 2, 5 weeks must pass".
fn Words.list_from(self, take first: Item, repeatable: Kind?) -> List<Item> {
  var items: List<Item> = [first], kept = 1
  while @item_after(items[items.size - 1], repeatable) is some(item) {
    items.push(item)
    if item.joiner != :comma { kept = items.size }
  }

  items.truncate(kept)
  items
}

fn Words.item_after(self, previous: Item, repeatable: Kind?) -> Item? {
  next = @after_descriptions(previous.end)
  (joiner, size) = try joiner_at(@tokens[next..])
  var start: Size = next + size, kind_at: Size? = none
  if joiner.makes_range()
      and not previous.joiner.makes_range()
      and repeatable is some(kind)
      and kind_cited_by(try @tokens.get(start)) == kind {
    kind_at = start
    start += 1
  }

  (number, end) = try numbers.read(@tokens, start)

  // In "under section 3—(a) pay", the dash opens a list.
  if joiner == :dash and kind_at is none and number.is_new_level_after(previous.number) {
    return none
  }

  Item { joiner, number: number.completed_from(previous.number), kind_at, start, end }
}

// A marked number is left to its mark.
fn Words.entries_of(self, items: [Item]) -> List<Entry> {
  var entries = List<Entry>(), is_after_mark = false
  for item in items {
    is_marked = @is_marked(item)
    if not is_marked {
      if item.joiner.makes_range() and not is_after_mark {
        entries[entries.size - 1].up_to = item.number
      } else {
        entries.push(Entry { from: item.number })
      }
    }

    is_after_mark = is_marked
  }

  entries
}

fn Words.is_marked(self, item: Item) -> Bool { @has_mark(item.kind_at else item.start, item.end) }

// Whether any of the tokens from `first` up to `end` is in a marked reference.
fn Words.has_mark(self, first: Size, end: Size) -> Bool {
  @tokens[first..end].any(token => {
    next = @marked.partition_point(piece => piece.1 <= token.start)
    @marked.get(next) is some(piece) and piece.0 <= token.start
  })
}
