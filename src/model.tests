// Small generated laws, and a slow model of their packets. The model is written from SPEC.md,
// README.md and NOTES.md, and calls none of the program.

table Word  | text: Str {
  dog       | "dog"
  guard_dog | "guard dog"
  cat       | "cat"
}

// A marked use is a <term> that reads "it3", so that only its refersTo says what's meant.
type Usage = singular(Word) | plural(Word) | marked(Word)
type Link = to(Pick) | range(Pick, Pick) | outside
type Pick = Int where 0 <= it < 12  // a provision, counted round if the law has fewer
type Nesting = Int where 0 <= it <= 4
type Few = Int where 0 <= it <= 2

// A glossary is a section with a run of unnumbered definitions.
type Shape = level | part | list | table | glossary
type Kind = level | part | list | item | table | row | glossary | definition

// The names that wording has for the kinds.
table Name  | text: Str   | kind: Kind {
  part      | "Part"      | :part
  section   | "section"   | :glossary
  paragraph | "paragraph" | :item
}

// "In this Part", or with no name, "In this Act".
type Phrase { name: Name?, runs_on: Bool }

// An unmarked reference, such as "paragraph (3) of this Part".
type Citation { name: Name, number: Pick, tail: Tail? }
type Tail = of_this(Name?) | of_another_law

// One provision of a law. With an empty `scope`, its definition has no mark.
pub data Sketch {
  nesting: Nesting = 0,
  shape: Shape = :level,
  defines: Word? = none,
  scope: List<Pick> = [],
  uses: Usage? = none,
  link: Link? = none,
  says: Phrase? = none,
  cites: Citation? = none,
  // how many of its children are in its opening words, and in its closing words
  introductions: (Few, Few) = (0, 0),
}

// What has status="removed": a provision's own element, or just its <def>.
type Removed = element | def
pub type Removals = List<(Pick, Removed)> where it.size <= 3

// `around` has the provisions that it's inside, outermost first.
type Node { kind: Kind, around: List<Int>, sketch: Sketch, removed: Removed? = none }

pub type Model { nodes: List<Node>, pub readonly is_wording_read: Bool }

// Some provisions can hold only one kind, whatever the sketch asks for.
table kind_inside(parent: Kind?, shape: Shape) -> Kind {
  some(:list)       | _         => :item
  some(:table)      | _         => :row
  some(:glossary)   | _         => :definition
  some(:definition) | _         => :list
  _                 | :level    => :level
  _                 | :part     => :part
  _                 | :list     => :list
  _                 | :table    => :table
  _                 | :glossary => :glossary
}

pub fn Model.new(
  sketches: [Sketch],
  removals: Removals = [],
  is_wording_read: Bool = false,
) -> Model {
  var nodes = List<Node>(), open = List<Int>()
  for sketch in sketches {
    open.truncate(sketch.nesting)
    parent = open.last().map(id => nodes[id].kind)
    var node = Node { kind: kind_inside(parent, sketch.shape), around: open, sketch }

    // Among bare paragraphs and lists, each one with a <def> begins a definition of its own. So a
    // glossary's entries always have one, and a list has one only where it's beside an <intro>.
    if node.kind == :definition { node.sketch.defines = sketch.defines else :cat }
    if node.kind == :list and parent != :level { node.sketch.defines = none }

    if node.kind != :row { open.push(nodes.size) }
    nodes.push(node)
    if node.kind == :glossary {
      // It takes two definitions to make a run.
      for word in [Word.guard_dog, :dog] {
        nodes.push(Node { kind: :definition, around: open, sketch: Sketch { defines: word } })
      }
    }
  }

  for (pick, removed) in removals { nodes[pick % nodes.size].removed = removed }
  Model { nodes, is_wording_read }
}

pub fn Model.ids(self) -> List<Int> { List.filled_by(@nodes.size, id => id) }

fn Model.children(self, parent: Int?) -> List<Int> {
  @ids().filter(id => @nodes[id].around.last() == parent)
}

// Its children: those in its opening words, those that they introduce, and those in its closing
// words.
fn Model.divided(self, id: Int) -> (List<Int>, List<Int>, List<Int>) {
  (opening, closing) = if @nodes[id].kind is :level | :list {
    @nodes[id].sketch.introductions
  } else {
    (0, 0)
  }

  var first = @children(id)
  var items = first.split_off(min(opening, first.size))
  last = items.split_off(max(items.size - closing, 0))
  (first, items, last)
}

// The provisions in the opening and closing words of the list that it's an item of.
fn Model.introductions_to(self, id: Int) -> List<Int> {
  parent = @nodes[id].around.last() else return []
  (first, items, last) = @divided(parent)
  if items.has(id) { first + last } else { [] }
}

// Words after a glossary's last definition could close the whole list, so that one has none.
fn Model.is_last(self, id: Int) -> Bool { @children(@nodes[id].around.last()).last() == id }

fn Model.inside(self, outer: Int) -> List<Int> {
  @ids().filter(id => id == outer or @nodes[id].around.has(outer))
}

fn Model.picked(self, pick: Pick) -> Int { pick % @nodes.size }

fn Model.status(self, id: Int, removed: Removed) -> Str {
  if @nodes[id].removed == removed { "status='removed'" } else { "" }
}

// Whether its first words are repealed. An unnumbered definition's element is only its first <p>.
fn Model.is_repealed(self, id: Int) -> Bool {
  @nodes[id].removed == :element or @nodes[id].around.any(outer => {
    @nodes[outer].removed == :element and @nodes[outer].kind != :definition
  })
}

fn Model.has_repealed_words(self, id: Int) -> Bool {
  @is_repealed(id) or (@nodes[id].removed == :def and @nodes[id].sketch.defines is not none)
}

fn Model.defines(self, id: Int) -> Word? {
  if @has_repealed_words(id) { none } else { @nodes[id].sketch.defines }
}

// The provision that has all of a definition. One in a list's introduction goes on after the list.
fn Model.holder(self, definer: Int) -> Int {
  begins_in_list = @nodes[definer].kind == :list and @defines(definer) is not none
  if begins_in_list { @outward(definer)[1] } else { definer }
}

// A list brings the rest of the definition that it begins, unless it's in opening or closing words.
fn Model.rest_of(self, id: Int) -> Int? {
  holder = @holder(id)
  if @divided(holder).1.has(id) { holder } else { none }
}

// What the provision refers to, or none if its reference can't be followed.
fn Model.targets(self, id: Int) -> List<Int>? {
  match @nodes[id].sketch.link {
    none => some([])
    some(:to(pick)) => @inside(@picked(pick))
    some(:outside) => none
    some(:range(from, up_to)) => {
      first = @picked(from)
      last = try @inside(@picked(up_to)).last()
      if last < first { return none }
      @ids().filter(target => @inside(target).all(inner => first <= inner <= last))
    }
  }
}

fn this(name: Name?) -> Text { "this {name?.text else "Act"}" }

// The words that a citation is listed by.
fn Model.words_of(self, citation: Citation) -> Text {
  words = "{citation.name.text} ({@picked(citation.number)})"
  if citation.tail is some(:of_this(name)) { "{words} of {this(name)}" } else { words }
}

// The provision and those around it, nearest first.
fn Model.outward(self, id: Int) -> List<Int> { (@nodes[id].around + [id]).reversed() }

// All that's in "this Part" or the like, as it's meant in a provision's words.
fn Model.in_this(self, name: Name?, id: Int) -> List<Int>? {
  kind = name?.kind else return @ids() + [the_law_itself]
  @inside(try @outward(id).first_where(outer => @nodes[outer].kind == kind))
}

// A Part's words are a heading.
fn Model.is_read(self, id: Int) -> Bool { @is_wording_read and @nodes[id].kind != :part }

fn Model.citation(self, id: Int) -> Citation? {
  if @is_read(id) { @nodes[id].sketch.cites } else { none }
}

// No two provisions share a number, and each number has brackets.
fn Model.cited(self, id: Int) -> Int? {
  citation = try @citation(id)
  searched = match citation.tail {
    none => @in_this(:section, id) else (@ids() + [the_law_itself])
    some(:of_this(name)) => try @in_this(name, id)
    some(:of_another_law) => return none
  }

  target = @picked(citation.number)
  parent = @nodes[target].around.last() else the_law_itself
  if @nodes[target].kind == citation.name.kind and searched.has(parent) { target } else { none }
}

// The scope that a definition gets from wording.
fn Model.worded_reach(self, definer: Int) -> List<Int>? {
  if not @nodes[definer].sketch.scope.is_empty() { return none }
  for id in @outward(definer) {
    if @is_read(id) and not @is_repealed(id) and @nodes[id].sketch.says is some(phrase) {
      return if phrase.runs_on { none } else { @in_this(phrase.name, id) }
    }
  }

  none
}

// The first words of a provision. Those of provision 3 include "opens3", and its reference reads
// "ref3".
type Opening { xml: Text, words: Text, quoted: Text }

fn Model.opening(self, id: Int) -> Opening {
  sketch = @nodes[id].sketch
  var phrases: List<(Text, Text, Text)> = [("", "opens{id}", "")]  // each between its two tags
  if sketch.defines is some(word) {
    hrefs = sketch.scope.map(pick => "#p{@picked(pick)}").join(" ")
    mark = if hrefs.is_empty() { "" } else { "scope='{hrefs}'" }
    phrases.push(("<def refersTo='#{word.name}' {mark} {@status(id, :def)}>", word.text, "</def>"))
  }

  if sketch.uses is some(usage) {
    phrases.push(match usage {
      :singular(word) => ("", word.text, "")
      :plural(word) => ("", "{word.text}s", "")
      :marked(word) => ("<term refersTo='#{word.name}'>", "it{id}", "</term>")
    })
  }

  if sketch.link is some(link) {
    phrases.push(match link {
      :to(pick) => ("<ref href='#p{@picked(pick)}'>", "ref{id}", "</ref>")
      :range(from, up_to) =>
        ("<rref from='#p{@picked(from)}' upTo='#p{@picked(up_to)}'>", "ref{id}", "</rref>")
      :outside => ("<ref href='/other#p0'>", "ref{id}", "</ref>")
    })
  }

  if sketch.says is some(phrase) {
    more = if phrase.runs_on { " and the next" } else { "" }
    phrases.insert(0, ("", "In {this(phrase.name)}{more}", ""))
  }

  if sketch.cites is some(citation) {
    more = if citation.tail == :of_another_law { " of the Rates Act" } else { "" }
    phrases.push(("", @words_of(citation) + more, ""))
  }

  Opening {
    xml: phrases.map(((start, words, end)) => start + words + end).join(", "),
    words: phrases.map(phrase => phrase.1).join(", "),
    quoted: phrases
      .map(((tag, words, _)) => if tag.contains("removed") { "[repealed: {words}]" } else { words })
      .join(", "),
  }
}

pub fn Model.xml(self) -> Text { @xml_of(@children(none)) }

fn Model.xml_of(self, ids: [Int]) -> Text {
  ids
    .map(id => {
      opens = @opening(id).xml
      closes = "closes{id}"
      (first, items, last) = @divided(id)
      (above, inner, below) = (@xml_of(first), @xml_of(items), @xml_of(last))
      marks = "eId='p{id}' {@status(id, :element)}"
      head = "{marks}><num>({id})</num>"
      match @nodes[id].kind {
        :level => "<level {head}<intro><p>{opens}</p>{above}</intro>{inner}"
          + "<wrapUp>{below}<p>{closes}</p></wrapUp></level>"
        :part => "<part {head}<heading>{opens}</heading>{inner}</part>"
        :list => "<blockList {marks}><listIntroduction>{opens}{above}</listIntroduction>{inner}"
          + "<listWrapUp>{below}{closes}</listWrapUp></blockList>"
        :item => "<item {head}<p>{opens}</p>{inner}</item>"
        :table => "<table {marks}><tr><th><p>{opens}</p></th></tr>{inner}</table>"
        :row => "<tr {marks}><td><p>{opens}</p></td></tr>"
        :glossary => "<section {head}<content><p>{opens}:</p>{inner}</content></section>"
        :definition if @is_last(id) => "<p {marks}>{opens}</p>{inner}"
        :definition => "<p {marks}>{opens}</p>{inner}<p>{closes}</p>"
      }
    })
    .join("")
}

// All the text in a provision, as pieces that each name the provision whose own words they are.
fn Model.text(self, id: Int) -> List<(Int, Text)> {
  opens = @opening(id).quoted
  kind = @nodes[id].kind
  before = match kind {
    :level | :part | :item => "({id}) {opens}"
    :glossary => "({id}) {opens}:"
    :table | :row => "| {opens} |"
    :list | :definition => opens
  }

  var pieces: List<(Int, Text)> = [(id, before)]
  for child in @children(id) { pieces.append(@text(child)) }
  if kind is :level | :list or (kind == :definition and not @is_last(id)) {
    pieces.push((id, "closes{id}"))
  }

  pieces
}

// An unnumbered definition's eId is on its first <p>, which may not have all its words.
fn Model.is_partial(self, pick: Pick) -> Bool {
  id = @picked(pick)
  @nodes[id].kind == :definition and @text(id).size > 1
}

pub fn Model.is_refused(self) -> Bool {
  @ids()
    .any(id => @defines(id) is not none and @nodes[id].sketch.scope.any(pick => @is_partial(pick)))
}

// The same law, with each scope on part of a definition moved to the glossary around it.
pub fn Model.mended(self) -> Model {
  var nodes = @nodes
  for edit node in nodes {
    for edit pick in node.sketch.scope {
      if @is_partial(pick) {
        pick = @nodes[@picked(pick)].around.last() else panic("it's in a glossary")
      }
    }
  }

  Model { ..self, nodes }
}

// The law is wider than any list of its provisions, as a provision is than a list of its children.
const the_law_itself = -1

fn Model.reach(self, definer: Int) -> Set<Int> {
  picks = @nodes[definer].sketch.scope
  Set.of(
    if picks.is_empty() {
      @worded_reach(definer) else (@ids() + [the_law_itself])
    } else {
      picks.flat_map(pick => @inside(@picked(pick)))
    }
  )
}

// The provisions whose definitions the provision's words call for.
fn Model.definers_for(self, id: Int) -> List<Int> {
  @readings(id).flat_map(definers => @holders(definers))
}

fn Model.holders(self, definers: [Int]) -> List<Int> {
  Set.of(definers.map(id => @holder(id))).keys()
}

fn Model.readings(self, id: Int) -> List<List<Int>> {
  @settings(id).map(enclosing => @reading(id, enclosing))
}

// Its words are read once for each definition that they're in.
fn Model.settings(self, id: Int) -> List<Int?> {
  enclosing = @ids().filter(each => @defines(each) is not none and @outward(id).has(@holder(each)))
  if enclosing.is_empty() { return [none] }
  enclosing.map(outer => some(outer))
}

fn Model.uses(self, id: Int, term: Word) -> Bool {
  match @nodes[id].sketch.uses {
    none => false
    some(:marked(word)) => word == term
    some(_) if @nodes[id].kind == :part => false
    some(:singular(:guard_dog) | :plural(:guard_dog)) if term == :dog =>
      @settings(id).any(enclosing => @definers_of(:guard_dog, id, enclosing).is_empty())
    some(:singular(word) | :plural(word)) => word == term
  }
}

// The term of the provision's definition, if quoted words use it outside a scope from wording.
fn Model.missed_term(self, definer: Int, quoted: [Int]) -> Text? {
  term = try @defines(definer)
  reach = try @worded_reach(definer)
  if quoted.any(id => @uses(id, term) and not reach.has(id)) { term.text } else { none }
}

fn Model.reading(self, id: Int, enclosing: Int?) -> List<Int> {
  match @nodes[id].sketch.uses {
    none => []
    some(:marked(word)) => @definers_of(word, id, enclosing)
    some(_) if @nodes[id].kind == :part => []  // Its words are a heading.
    some(:singular(word) | :plural(word)) => {
      definers = @definers_of(word, id, enclosing)
      if definers.is_empty() and word == :guard_dog {
        @definers_of(:dog, id, enclosing)
      } else {
        definers
      }
    }
  }
}

fn Model.definers_of(self, word: Word, id: Int, enclosing: Int?) -> List<Int> {
  applicable = @ids().filter(definer => {
    if @defines(definer) != word { return false }
    @reach(definer).has(id) or (enclosing is some(outer) and @reach(definer).has_all(@reach(outer)))
  })

  applicable.filter(definer => not applicable.any(rival => {
    @reach(rival).size < @reach(definer).size and @reach(definer).has_all(@reach(rival))
  }))
}

// An excerpt's words, and those of the Parts in its title, each with single spaces.
pub data Quotation { under: Text, words: Text, is_flagged_repealed: Bool }

// An entry under "Other references to this provision", without the citation of where it stands.
pub data Referrer { words: Text, under: Text?, is_flagged_repealed: Bool, is_worded: Bool }

// The five in the middle have the words that name each entry in the lists at a packet's end.
pub data Expected {
  quotations: List<Quotation>,
  tied: Set<Text>,
  undefined: List<Text>,
  left_out: Set<Text>,
  unfollowed: List<Text>,
  unfollowed_citations: Set<Text>,
  referrers: List<Referrer>,
}

pub fn Model.packet(self, requested: Int, depth: Int) -> Expected {
  whole = @quoted_whole(requested, depth)
  quoted = @with_context(whole)
  tops = quoted.filter(id => {
    (whole.has(id) or @nodes[id].kind != :part)
      and @nodes[id].around.all(outer => @nodes[outer].kind == :part and not whole.has(outer))
  })

  Expected {
    quotations: tops
      .sorted_by(top => not @inside(top).has(requested))
      .map(top => @quotation(top, quoted)),
    tied: Set.of(
      quoted
        .flat_map(id => @readings(id))
        .filter(definers => @holders(definers).size > 1)
        .filter_map(definers => @nodes[definers[0]].sketch.defines?.text)
    ),
    undefined: quoted
      .filter(id => @nodes[id].sketch.uses is some(:marked(_)) and @definers_for(id).is_empty())
      .map(id => "it{id}"),
    left_out: Set.of(
      @ids().filter(id => not whole.has(@holder(id))).filter_map(id => @missed_term(id, quoted))
    ),
    unfollowed: quoted
      .filter(id => not (@targets(id) is some(targets) and targets.all(each => whole.has(each))))
      .map(id => "ref{id}"),
    unfollowed_citations: Set.of(
      quoted
        .filter(id => not (@cited(id) is some(target) and whole.has(target)))
        .filter_map(id => @words_of(try @citation(id)))
    ),
    referrers: @referrers(requested, quoted.filter(id => tops.any(top => @inside(top).has(id)))),
  }
}

// `shown` has the provisions whose own words are in a quotation.
fn Model.referrers(self, requested: Int, shown: [Int]) -> List<Referrer> {
  related = @inside(requested) + @nodes[requested].around
  var found = List<Referrer>()
  for id in @ids().filter(id => not shown.has(id)) {
    if @targets(id) is some(targets) and targets.any(target => related.has(target)) {
      found.push(@referrer(id, "ref{id}", is_worded: false))
    }

    if @cited(id) is some(target) and related.has(target) and @citation(id) is some(citation) {
      found.push_unique(@referrer(id, @words_of(citation), is_worded: true))
    }
  }

  found
}

// Only a Part has a heading. A definition, a list or a row is cited by its term.
fn Model.referrer(self, id: Int, words: Str, is_worded: Bool) -> Referrer {
  part = @outward(id).first_where(outer => @nodes[outer].kind == :part)
  named = @outward(id).filter(outer => {
    outer == part
      or (@nodes[outer].kind is :definition | :list | :row
        and @nodes[outer].sketch.defines is not none)
  })

  Referrer {
    words,
    under: part.map(outer => @opening(outer).words),
    is_flagged_repealed: @is_repealed(id) or named.any(outer => @has_repealed_words(outer)),
    is_worded,
  }
}

fn Model.quoted_whole(self, requested: Int, depth: Int) -> Set<Int> {
  var whole = Set.of(@inside(requested))
  for hop in 0..=depth {
    if hop > 0 {
      for id in @with_context(whole) {
        whole.extend(@targets(id) else [])
        if @cited(id) is some(target) { whole.extend(@inside(target)) }
      }
    }

    loop {
      needed = @with_context(whole).flat_map(id => @definers_for(id) + @introductions_to(id))
        + whole.filter_map(id => @rest_of(id))
      if needed.all(id => whole.has(id)) { break }
      whole.extend(needed.flat_map(id => @inside(id)))
    }
  }

  whole
}

fn Model.with_context(self, whole: Set<Int>) -> List<Int> {
  @ids().filter(id => @inside(id).any(inner => whole.has(inner)))
}

fn Model.quotation(self, top: Int, quoted: [Int]) -> Quotation {
  var pieces = @text(top).map(((owner, text)) => if quoted.has(owner) { text } else { "[...]" })
  pieces.dedup()
  under = @nodes[top].around.map(id => @text(id)[0].1).join(" / ")
  shown = @nodes[top].around + @inside(top).filter(id => quoted.has(id))
  is_flagged_repealed = shown.any(id => @has_repealed_words(id))
  Quotation { under, words: pieces.join(" "), is_flagged_repealed }
}
