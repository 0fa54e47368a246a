// Finds the provisions that a citation in a law's wording names, starting from where it stands.
import ./kinds { Kind, kind_named, kinds_of, name_of }
import ./law { BadAddress, Id, Law, Target }
import ./mentions { Entry, Holder, Mention }
import ./numbers { Number }
import ./references
import ./tokens { Token, tokens_of }
import ./vocabulary { is_own_text }

// A provision's number, without its kind or any punctuation.
type Label { key: Text, is_bracketed: Bool }

// Only the law's own provisions are indexed, and not those that it quotes for another law.
pub type Index {
  // For each provision, the nearest Schedule that is it or is around it, or else the law.
  zones: List<Id> = [],
  by_label: Map<(Id, Kind, Label), List<Id>> = Map(),  // by the parent's zone, in the law's order
  by_level: Map<(Id, Text), List<Id>> = Map(),         // by the numbered provision around them
  keys: Set<Text> = Set(),
}

pub fn Index.new(law: Law) -> Index {
  var index = Index { zones: [0] }, levels: List<Id> = [0]
  for id, provision in law.provisions {
    parent = provision.parent else continue
    own_kinds = kinds_of(law, id)
    is_schedule = own_kinds.has(:schedule)
    index.zones.push(if is_schedule { id } else { index.zones[parent] })
    levels.push(if is_schedule or law.is_numbered(id) { id } else { levels[parent] })
    if not provision.is_own_text or not is_own_text(provision.kind) { continue }

    label = label_of(law, id, own_kinds) else continue
    index.keys.add(label.key)
    index.by_level.get_or_insert((levels[parent], label.key), []).push(id)
    for kind in own_kinds {
      index.by_label.get_or_insert((index.zones[parent], kind, label), []).push(id)
    }
  }

  index
}

fn label_of(law: Law, id: Id, own_kinds: [Kind]) -> Label? {
  name = try name_of(law, id)
  var words = tokens_of(name).filter(token => token.shape != :punctuation)
  if words.size > 1 and is_kind_word(words[0], own_kinds) { words.remove(0) }

  // A heading may go on after the number, as in "Schedule 1: Forms".
  if law.provisions[id].number is none { words.truncate(1) }
  first = try words.first()
  written = words.map(word => word.text).join(" ")
  Label { key: key_of(written), is_bracketed: first.shape == :bracketed }
}

// It may be shortened, as "Sec." and "Art." are.
fn is_kind_word(word: Token, own_kinds: [Kind]) -> Bool {
  kind_named(word.text) is not none
    or (word.text.size > 1
      and own_kinds.any(kind => kind.name.starts_with(word.text.lower_ascii())))
}

// "4a" is 4A, but "(a)" and "(A)" are different levels of a list.
fn key_of(step: Str) -> Text {
  if step.bytes.first() is some(first) and first.is_digit() { step.lower_ascii() } else { step }
}

// A superscript that's in no provision's number is taken for a note's mark.
fn Index.key_for(self, step: Str) -> Text {
  key = key_of(step)
  if @keys.has(key) { key } else { key.cut('[').0 }
}

// The target of one of a mention's entries, where the mention is in the words of `owner`.
pub fn Index.target_of(self, law: Law, owner: Id, mention: Mention, entry: Entry) -> Target {
  if mention.may_be_foreign { return :unreachable(:foreign) }
  found = {
    var place: Id? = none
    for holder in reverse mention.holders {
      place = @locate_holder(law, Start { owner, place }, holder)
    }

    @locate_entry(law, Start { owner, place }, mention.citation.kind, entry)
  } catch problem {
    return :unreachable(problem)
  }

  :provisions(found)
}

// The provision with the words, and the only place to look if an "of" gave one.
type Start { owner: Id, place: Id? }

fn Index.locate_holder(self, law: Law, start: Start, holder: Holder) -> Id {
  match holder {
    :cited(citation) => {
      [Entry { from, up_to: none }] = citation.entries else fail BadAddress.unfit
      @locate(law, start, citation.kind, from)
    }
    :enclosing(enclosure) => {
      id = enclosure.around(law, start.owner) else fail BadAddress.unfit
      if start.place is some(place) and not law.provisions[place].span.has(id) {
        fail BadAddress.unfit
      }

      id
    }
  }
}

fn Index.locate_entry(self, law: Law, start: Start, kind: Kind, entry: Entry) -> List<Id> {
  first = @locate(law, start, kind, entry.from)
  last = if entry.up_to is some(number) { @locate(law, start, kind, number) } else { first }
  references.range_of(law, first, last)
}

fn Index.locate(self, law: Law, start: Start, kind: Kind, number: Number) -> Id {
  label = Label { key: @key_for(number.steps[0]), is_bracketed: number.is_bracketed }
  var found = copy @search(law, start, kind, label)
  for step in number.steps[1..] {
    key = @key_for(step)
    found = found.flat_map(id => @by_level.get((id, key)) else [])
  }

  [id] = found else fail BadAddress.unfit
  id
}

// The provisions with this kind and label, in the nearest place that has any.
fn Index.search(self, law: Law, start: Start, kind: Kind, label: Label) -> [Id] {
  if start.place is some(place) { return @held_by(law, place, kind, label) }
  for place in reverse law.path_to(start.owner) {
    found = @held_by(law, place, kind, label)
    if not found.is_empty() { return found }
    if label.is_bracketed and kinds_of(law, place).any(each => each is :section | :article) {
      break
    }
  }

  []
}

// "Paragraph 2" finds a paragraph "(2)" only if the place has no paragraph "2".
fn Index.held_by(self, law: Law, place: Id, kind: Kind, label: Label) -> [Id] {
  end = law.provisions[place].span.end
  for is_bracketed in [label.is_bracketed, not label.is_bracketed] {
    ids = @by_label.get((@zones[place], kind, Label { ..label, is_bracketed })) else continue
    found = ids[ids.partition_point(id => id <= place)..ids.partition_point(id => id < end)]
    if not found.is_empty() { return found }
  }

  []
}
