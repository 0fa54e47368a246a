// The kinds of provision that a law's wording can name, as in "this Part" or "section 3".
import ./citation { label_of }
import ./law { Id, Law }
import ./punctuation { is_hyphen }
import ./tokens { Token, tokens_of }
import ./vocabulary { is_attachment, is_list }

pub type Kind =
  | part
  | chapter
  | division
  | schedule
  | section
  | article
  | subsection
  | paragraph
  | subparagraph

pub fn kind_named(word: Str) -> Kind? {
  name = word.lower_ascii()
  if name.strip_prefix("sub") is some(rest)
      and rest.chars.first() is some(next)
      and is_hyphen(next) {
    return Kind.from_name("sub{rest[next.utf8_size()..]}")
  }

  Kind.from_name(name)
}

// What "this Act" or "this KIND" names.
pub type Enclosure = act | nearest(Kind)

// The one that the first two tokens name.
pub fn enclosure_at(tokens: [Token]) -> Enclosure? {
  [first, name, ..] = tokens else return none
  if not first.spells("this") or name.shape != :word { return none }
  if name.spells("act") { :act } else { :nearest(try kind_named(name.text)) }
}

// The provision that it stands for in the words of this one.
pub fn Enclosure.around(self, law: Law, id: Id) -> Id? {
  match self {
    :act => 0
    :nearest(kind) => law.path_to(id).last_where(step => kinds_of(law, step).has(kind))
  }
}

// What a provision is cited as counts for more than its element.
pub fn kinds_of(law: Law, id: Id) -> List<Kind> {
  if cited_kind(law, id) is some(kind) { return [kind] }
  own = kind_named(law.provisions[id].kind)
  var kinds = List<Kind>()
  if is_item(law, id) { kinds = [:paragraph, :subparagraph] }
  if own is some(kind) { kinds.push_unique(kind) }
  kinds
}

fn cited_kind(law: Law, id: Id) -> Kind? {
  name = try name_of(law, id)
  words = tokens_of(name).filter(token => token.shape == :word)
  first = try words.first()
  if law.provisions[id].number is not none and kind_named(first.text) is some(kind) { return kind }
  if first.spells("schedule") or words[words.size - 1].spells("schedule") { return :schedule }
  none
}

// Its number, or the heading that an attachment is cited by if it has none.
pub fn name_of(law: Law, id: Id) -> Text? {
  provision = law.provisions[id]
  if provision.number is none and is_attachment(provision.kind) { return label_of(law, id) }
  provision.number
}

fn is_item(law: Law, id: Id) -> Bool {
  provision = law.provisions[id]
  vocabulary.is_item(provision.kind)
    or (provision.parent is some(parent) and is_list(law.provisions[parent].kind))
}
