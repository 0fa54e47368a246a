// Small generated laws, and a slow model of their packets. The model is written from SPEC.md and
// NOTES.md, and calls none of the program.

type Word = cat | dog | eel
type Pick = Int where 0 <= it < 12  // a provision, counted round if the law has fewer
type Nesting = Int where 0 <= it <= 4

// A glossary is a section with a run of unnumbered definitions.
type Shape = level | part | list | table | glossary
type Kind = level | part | list | item | table | row | glossary | definition

// One provision of a law. With an empty `scope`, its definition has no mark.
pub data Sketch {
  nesting: Nesting = 0,
  shape: Shape = :level,
  defines: Word? = none,
  scope: List<Pick> = [],
  uses: Word? = none,
  refers_to: Pick? = none,
}

// `around` has the provisions that it's inside, outermost first.
type Node { kind: Kind, around: List<Int>, sketch: Sketch }

pub type Model { nodes: List<Node> }

// Some provisions can hold only one kind, whatever the sketch asks for.
table kind_inside(parent: Kind?, shape: Shape) -> Kind {
  some(:list)       | _         => :item
  some(:table)      | _         => :row
  some(:glossary)   | _         => :definition
  some(:definition) | _         => :list
  _                 | :level    => :level
  _                 | :part     => :part
  _                 | :list     => :list
  _                 | :table    => :table
  _                 | :glossary => :glossary
}

pub fn Model.new(sketches: [Sketch]) -> Model {
  var nodes = List<Node>(), open = List<Int>()
  for sketch in sketches {
    open.truncate(sketch.nesting)
    parent = open.last().map(id => nodes[id].kind)
    var node = Node { kind: kind_inside(parent, sketch.shape), around: open, sketch }

    // Among bare paragraphs and lists, each one with a <def> begins a definition of its own. So a
    // glossary's entries always have one, and a list has one only where it's beside an <intro>.
    if node.kind == :definition { node.sketch.defines = sketch.defines else :cat }
    if node.kind == :list and parent != :level { node.sketch.defines = none }

    if node.kind != :row { open.push(nodes.size) }
    nodes.push(node)
    if node.kind == :glossary {
      // It takes two definitions to make a run.
      for word in [Word.eel, :dog] {
        nodes.push(Node { kind: :definition, around: open, sketch: Sketch { defines: word } })
      }
    }
  }

  Model { nodes }
}

pub fn Model.ids(self) -> List<Int> { List.filled_by(@nodes.size, id => id) }

fn Model.children(self, parent: Int?) -> List<Int> {
  @ids().filter(id => @nodes[id].around.last() == parent)
}

fn Model.inside(self, outer: Int) -> List<Int> {
  @ids().filter(id => id == outer or @nodes[id].around.has(outer))
}

fn Model.target(self, id: Int) -> Int? {
  @nodes[id].sketch.refers_to.map(pick => pick % @nodes.size)
}

// Provision 3 opens with the word "opens3", and its reference reads "ref3".
fn Model.opening(self, id: Int) -> (Text, Text) {
  sketch = @nodes[id].sketch
  var xml = "opens{id}", text = "opens{id}"
  if sketch.defines is some(word) {
    hrefs = sketch.scope.map(pick => "#p{pick % @nodes.size}").join(" ")
    xml.add(", <def {if hrefs.is_empty() { "" } else { "scope='{hrefs}'" }}>{word.name}</def>")
    text.add(", {word.name}")
  }

  if sketch.uses is some(word) {
    xml.add(", {word.name}")
    text.add(", {word.name}")
  }

  if @target(id) is some(target) {
    xml.add(", <ref href='#p{target}'>ref{id}</ref>")
    text.add(", ref{id}")
  }

  (xml, text)
}

pub fn Model.xml(self, parent: Int? = none) -> Text {
  @children(parent)
    .map(id => {
      (opens, _) = @opening(id)
      closes = "closes{id}"
      inner = @xml(id)
      head = "eId='p{id}'><num>({id})</num>"
      match @nodes[id].kind {
        :level => "<level {head}<intro><p>{opens}</p></intro>{inner}<wrapUp><p>{closes}</p></wrapUp></level>"
        :part => "<part {head}<heading>{opens}</heading>{inner}</part>"
        :list => "<blockList eId='p{id}'><listIntroduction>{opens}</listIntroduction>{inner}"
          + "<listWrapUp>{closes}</listWrapUp></blockList>"
        :item => "<item {head}<p>{opens}</p>{inner}</item>"
        :table => "<table eId='p{id}'><tr><th><p>{opens}</p></th></tr>{inner}</table>"
        :row => "<tr eId='p{id}'><td><p>{opens}</p></td></tr>"
        :glossary => "<section {head}<content><p>{opens}:</p>{inner}</content></section>"
        :definition => "<p eId='p{id}'>{opens}</p>{inner}<p>{closes}</p>"
      }
    })
    .join("")
}

// All the text in a provision, as pieces that each name the provision whose own words they are.
fn Model.text(self, id: Int) -> List<(Int, Text)> {
  (_, opens) = @opening(id)
  kind = @nodes[id].kind
  before = match kind {
    :level | :part | :item => "({id}) {opens}"
    :glossary => "({id}) {opens}:"
    :table | :row => "| {opens} |"
    :list | :definition => opens
  }

  var pieces: List<(Int, Text)> = [(id, before)]
  for child in @children(id) { pieces.append(@text(child)) }
  if kind is :level | :list | :definition { pieces.push((id, "closes{id}")) }
  pieces
}

// The law is wider than any list of its provisions, as a provision is than a list of its children.
const the_law_itself = -1

fn Model.reach(self, definer: Int) -> Set<Int> {
  picks = @nodes[definer].sketch.scope
  Set.of(
    if picks.is_empty() {
      @ids() + [the_law_itself]
    } else {
      picks.flat_map(pick => @inside(pick % @nodes.size))
    }
  )
}

fn Model.definers_for(self, id: Int) -> List<Int> {
  word = @nodes[id].sketch.uses else return []
  if @nodes[id].kind == :part { return [] }  // Its words are a heading.

  outward = @nodes[id].around + [id]
  enclosing = outward.last_where(each => @nodes[each].sketch.defines is not none)
  applicable = @ids().filter(definer => {
    if @nodes[definer].sketch.defines != word { return false }
    @reach(definer).has(id) or (enclosing is some(outer) and @reach(definer).has_all(@reach(outer)))
  })

  applicable.filter(definer => not applicable.any(rival => {
    @reach(rival).size < @reach(definer).size and @reach(definer).has_all(@reach(rival))
  }))
}

// An excerpt's words, and those of the Parts in its title, each with single spaces.
pub data Quotation { under: Text, words: Text }

pub data Expected { quotations: List<Quotation>, unfollowed: List<Text> }

pub fn Model.packet(self, requested: Int, depth: Int) -> Expected {
  whole = @quoted_whole(requested, depth)
  quoted = @with_context(whole)
  tops = quoted.filter(id => {
    (whole.has(id) or @nodes[id].kind != :part)
      and @nodes[id].around.all(outer => @nodes[outer].kind == :part and not whole.has(outer))
  })

  Expected {
    quotations: tops
      .sorted_by(top => not @inside(top).has(requested))
      .map(top => @quotation(top, quoted)),
    unfollowed: quoted
      .filter(id => @target(id) is some(target) and not whole.has(target))
      .map(id => "ref{id}"),
  }
}

fn Model.quoted_whole(self, requested: Int, depth: Int) -> Set<Int> {
  var whole = Set.of(@inside(requested))
  for hop in 0..=depth {
    if hop > 0 {
      for id in @with_context(whole) {
        if @target(id) is some(target) { whole.extend(@inside(target)) }
      }
    }

    loop {
      definers = @with_context(whole).flat_map(id => @definers_for(id))
      if definers.all(definer => whole.has(definer)) { break }
      whole.extend(definers.flat_map(definer => @inside(definer)))
    }
  }

  whole
}

fn Model.with_context(self, whole: Set<Int>) -> List<Int> {
  @ids().filter(id => @inside(id).any(inner => whole.has(inner)))
}

fn Model.quotation(self, top: Int, quoted: [Int]) -> Quotation {
  var pieces = @text(top).map(((owner, text)) => if quoted.has(owner) { text } else { "[...]" })
  pieces.dedup()
  under = @nodes[top].around.map(id => @text(id)[0].1).join(" / ")
  Quotation { under, words: pieces.join(" ") }
}
