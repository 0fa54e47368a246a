// Builds a law's tree of provisions, with their passages and what they're called.
import ../law { Id, Law, Passage, Provision, Span }
import ../punctuation { without_quotes }
import ./context { Context }
import ./names { Name }

pub type Outline { pub readonly law: Law }
  claim @law.definitions.is_empty() and @law.lists_everything()

// It begins with provision 0, the law itself.
pub fn Outline.new(is_wording_read: Bool) -> Outline {
  whole = Provision { kind: "law", e_id: none, parent: none, span: Span { first: 0, end: 1 } }
  Outline { law: Law { is_wording_read, provisions: [whole] } }
}

pub fn Outline.into_law(take self) -> Law {
  claim result.definitions.is_empty() and result.lists_everything()

  @law
}

pub fn Outline.open_provision(edit self, kind: Str, e_id: Str?, outer: Context) -> Id {
  id = @law.provisions.size
  @law.provisions[outer.owner].children.push(id)
  if outer.layout.is_in_introduction { @law.provisions[outer.owner].marked_introductions.push(id) }

  span = Span { first: id, end: id + 1 }
  is_own_text = outer.source.is_own_text
  @law.provisions.push(Provision { kind, e_id, parent: outer.owner, span, is_own_text })
  id
}

pub fn Outline.close_provision(edit self, id: Id) {
  @law.provisions[id].span.end = @law.provisions.size
}

pub fn Outline.has_begun_items(self, id: Id) -> Bool {
  @law.provisions[id].children.size > @law.provisions[id].marked_introductions.size
}

pub fn Outline.add_passage(edit self, take passage: Passage) {
  @law.provisions[passage.owner].passages.push(@law.passages.size)
  @law.passages.push(passage)
}

pub fn Outline.add_e_id(edit self, id: Id, e_id: Str) {
  @law.e_ids.get_or_insert(e_id, []).push_unique(id)
}

// Of the titles, numbers, headings or terms that are offered, the first is kept.
pub fn Outline.offer_title(edit self, name: Name) {
  if @law.title is none { @law.title = name.as_title() }
}

pub fn Outline.offer_number(edit self, id: Id, name: Name) {
  if name.is_empty() or @law.provisions[id].number is not none { return }
  @law.provisions[id].number = name.as_number()
}

pub fn Outline.offer_heading(edit self, id: Id, name: Name) {
  if name.is_empty() or @law.provisions[id].heading is not none { return }
  listed = name.as_listing()
  @law.provisions[id].heading = listed.words
  @law.provisions[id].has_repealed_heading = listed.has_repealed_words
}

// A repealed term is in force after all if the provision defines it again.
pub fn Outline.offer_term(edit self, id: Id, words: Str, is_repealed: Bool) {
  term = without_quotes(words)
  edit provision = @law.provisions[id]
  if provision.term is none or (provision.term == term and provision.has_repealed_term) {
    provision.term = term
    provision.has_repealed_term = is_repealed
  }
}
