// A law as a tree of provisions, and the passages of text that belong to them.
import ./extent { Extent }
import ./lexicon { Occurrence, Term }
import ./scope { Scope }

// A provision's place in document order. The law itself is provision 0.
pub type Id = Size

// The provisions from `first` up to, but not including, `end`.
pub data Span { first: Id, end: Id }

pub fn Span.has(self, id: Id) -> Bool { @first <= id < @end }

pub data Provision {
  kind: Text,  // such as "section"
  e_id: Text?,
  parent: Id?,
  span: Span,                // the provision and all that's inside it
  is_own_text: Bool = true,  // It isn't inside text that's quoted for another law.
  // What it's cited by. Notes and deleted words are left out of these.
  number: Text? = none,
  heading: Text? = none,
  term: Text? = none,                  // that of its first <def>, even if that's repealed
  has_repealed_heading: Bool = false,  // Some of the words in `heading` are repealed.
  has_repealed_term: Bool = false,     // No <def> of `term` there is in force.
  children: List<Id> = [],
  // introductions.stet explains these two.
  marked_introductions: List<Id> = [],  // its children in its intro, its wrapUp or the like
  unnumbered_introduction: Id? = none,  // the provision before it that introduces it
  continues_in: Id? = none,             // For a list that begins a definition, this has it all.
  // Its own words, as positions in Law.passages: its number, its heading, and any text that isn't
  // in one of its children, such as the words that introduce or close a list.
  passages: List<Size> = [],
  references: List<Reference> = [],  // those in its own words
  uses: List<Use> = [],              // the terms in its own words
  defines: List<Size> = [],          // positions in Law.definitions
}

// To quote a definition is to quote its provision whole.
pub data Definition { provision: Id, words: Text, term: Term, scope: Scope, basis: Basis }

// Where a scope came from. With neither a mark nor wording, it's assumed to be the whole law.
pub type Basis = marked | worded | assumed

// A term as it's written somewhere. Only a marked one can stand for several terms, or for none.
pub data Use {
  words: Text,
  terms: List<Term>,
  definitions: List<Size>,  // the positions in Law.definitions of those chosen for it, if any
  is_in_heading: Bool,
  is_undefined: Bool = false,  // It's a marked term, and no reading of it has a definition.
}

// The provisions that its own words refer to.
pub fn Provision.targets(self) -> List<Id> {
  @references.flat_map(reference => if reference.target is :provisions(ids) { ids } else { [] })
}

// One that's read from wording has an address only to tell it from others with the same words.
pub data Reference {
  words: Text,
  address: Text?,
  target: Target,
  is_worded: Bool = false,
  is_deleted: Bool = false,  // It's in deleted words.
  has_repealed_words: Bool,
  order: Size = 0,  // how many of the law's references come before it
}

pub type Target = provisions(List<Id>) | unreachable(BadAddress)

pub table BadAddress | message: Str {
  outside            | "it points outside this file"
  missing            | "it names no provision of this law"
  ambiguous          | "several provisions have that eId"
  backward           | "the range ends before it starts"
  partial            | "it names only part of a provision"
  unfit              | "it doesn't fit exactly one provision"
  foreign            | "it may be in another law"
}

pub type Role = number | heading | prose

// A paragraph's worth of the law's words.
pub data Passage {
  owner: Id,
  role: Role,
  text: Text,                // as it's quoted
  standing: SearchText,      // the words that are left without its asides
  asides: List<SearchText>,  // each note, deletion and repeal in mid-sentence
  repeals: List<Repeal>,     // in the order of its words
}

pub fn Passage.search_texts(self) -> List<read SearchText> {
  var texts: List<read SearchText> = [@standing]
  for aside in @asides { texts.push(aside) }
  texts
}

// The outermost element with status="removed" around some words. It's a provision, or is in one.
pub type Repeal = whole(Id) | part_of(Id)

// Words that are searched together for terms. `names` has the start and the end of each piece of
// the text that's in a <def>.
pub type SearchText { pub readonly text: Text = "", names: List<(Size, Size)> = [] }

pub fn SearchText.new() -> SearchText { SearchText {} }

pub fn SearchText.add(edit self, text: Str, is_name: Bool = false) {
  start = @text.size
  @text.add(text)
  if is_name { @names.push((start, @text.size)) }
}

// The words in a <def> name a term without using it.
pub fn SearchText.only_names(self, occurrence: Occurrence) -> Bool {
  @names.any(((start, end)) => start <= occurrence.start < end)
    and @names.any(((start, end)) => start < occurrence.end <= end)
}

pub data Law {
  title: Text? = none,
  is_wording_read: Bool = false,
  addresses: List<Text> = [],  // its own, from FRBRthis and FRBRuri
  provisions: List<Provision> = [],
  passages: List<Passage> = [],  // in document order
  definitions: List<Definition> = [],
  // The provisions that each eId names. There are several only if the file repeats the eId.
  e_ids: Map<Text, List<Id>> = Map(),
  extents: Map<Text, Extent> = Map(),  // how much of its provision each eId's element holds
  namesakes: Set<Id> = Set(),  // the sections and the like that are cited with their groupings
}

// Whether each provision lists all the passages that it owns, and all the provisions under it.
pub spec fn Law.lists_everything(self) -> Bool {
  (every at, passage in @passages {
    @provisions.get(passage.owner) is some(owner) and owner.passages.has(at)
  })
    and every id, provision in @provisions {
      if provision.parent is some(parent) { parent < id and @provisions[parent].children.has(id) }
    }
}

// The provision's first passage with this role, as it's quoted.
pub fn Law.own_text(self, id: Id, role: Role) -> Str? {
  at = try @provisions[id].passages.first_where(each => @passages[each].role == role)
  @passages[at].text
}

// Whether a number is quoted for it, which is what counts for layout and structure. Its `number`
// is what the law's wording can cite it by. Nearly always it has both or neither, but
// <num><del>3</del></num> is only quoted, and <num showAs="3"/> is only its `number`.
pub fn Law.is_numbered(self, id: Id) -> Bool { @own_text(id, :number) is not none }

// The number in the citation that we give it: its `number`, or else the one that's quoted.
pub fn Law.cited_number(self, id: Id) -> Str? {
  if @provisions[id].number is some(number) { number } else { @own_text(id, :number) }
}

// The provisions around this one, outermost first, and then the provision itself.
pub fn Law.path_to(self, id: Id) -> List<Id> {
  claim result.has(id)

  var path: List<Id> = [id]
  while @provisions[path[path.size - 1]].parent is some(parent) { path.push(parent) }
  path.reverse()
  path
}

// Whether it stands in its parent's intro, wrapUp or the like.
pub fn Law.is_marked_introduction(self, id: Id) -> Bool {
  @provisions[id].parent is some(parent) and @provisions[parent].marked_introductions.has(id)
}

// The provisions beside this one that introduce or complete the list that it's in.
pub fn Law.introductions_to(self, id: Id) -> List<Id> {
  var found = List<Id>()
  if @provisions[id].parent is some(parent) and not @is_marked_introduction(id) {
    found = @provisions[parent].marked_introductions
  }

  if @provisions[id].unnumbered_introduction is some(introduction) { found.push(introduction) }
  found
}

// The provision if it has a heading, or else the nearest around it that has one.
pub fn Law.nearest_with_heading(self, id: Id) -> read Provision? {
  @provisions[try @path_to(id).last_where(step => @provisions[step].heading is not none)]
}

// The provisions that hold these definitions. One may hold several, as when it gives a synonym.
pub fn Law.definers(self, definitions: [Size]) -> List<Id> {
  Set.of(definitions.map(at => @definitions[at].provision)).keys()
}

pub fn Law.is_tied(self, use: Use) -> Bool { @definers(use.definitions).size > 1 }

pub fn Law.with_e_id(self, e_id: Str) -> List<Id> { @e_ids.get(e_id) else [] }
