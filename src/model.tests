// Small generated laws, and a slow model of their packets that's written from SPEC.md alone.

type Word = cat | dog
type Pick = Int where 0 <= it < 12  // a provision, counted round if the law has fewer
type Nesting = Int where 0 <= it <= 3

// One provision of a law. With an empty `scope`, its definition has no mark.
pub data Sketch {
  nesting: Nesting,
  defines: Word?,
  scope: List<Pick>,
  uses: Word?,
  refers_to: Pick?,
}

pub type Model { sketches: List<Sketch>, around: List<List<Int>> }

pub fn Model.new(sketches: [Sketch]) -> Model {
  var around = List<List<Int>>(), open = List<Int>()
  for id, sketch in sketches {
    open.truncate(sketch.nesting)
    around.push(open)
    open.push(id)
  }

  Model { sketches, around }
}

pub fn Model.ids(self) -> List<Int> { List.filled_by(@sketches.size, id => id) }

// Provision 3 opens with the word "opens3." and closes with "closes3.". Its reference reads "ref3".
pub fn Model.xml(self, parent: Int? = none) -> Text {
  var xml = ""
  for id, sketch in @sketches {
    if @around[id].last() != parent { continue }
    xml.add("<level eId='p{id}'><num>({id})</num><intro><p>opens{id}. ")
    if sketch.defines is some(word) {
      hrefs = sketch.scope.map(pick => "#p{pick % @sketches.size}").join(" ")
      xml.add("<def {if hrefs.is_empty() { "" } else { "scope='{hrefs}'" }}>{word.name}</def>, ")
    }

    if sketch.uses is some(word) { xml.add("{word.name}, ") }
    if @target(id) is some(target) { xml.add("<ref href='#p{target}'>ref{id}</ref>") }
    xml.add("</p></intro>{@xml(id)}<wrapUp><p>closes{id}.</p></wrapUp></level>")
  }

  xml
}

fn Model.target(self, id: Int) -> Int? {
  @sketches[id].refers_to.map(pick => pick % @sketches.size)
}

fn Model.inside(self, outer: Int) -> List<Int> {
  @ids().filter(id => id == outer or @around[id].has(outer))
}

// The law is wider than any list of its provisions, as a provision is than a list of its children.
const the_law_itself = -1

fn Model.reach(self, definer: Int) -> Set<Int> {
  picks = @sketches[definer].scope
  Set.of(
    if picks.is_empty() {
      @ids() + [the_law_itself]
    } else {
      picks.flat_map(pick => @inside(pick % @sketches.size))
    }
  )
}

fn Model.definers_for(self, id: Int) -> List<Int> {
  word = @sketches[id].uses else return []
  outward = @around[id] + [id]
  enclosing = outward.last_where(each => @sketches[each].defines is not none)
  applicable = @ids().filter(definer => {
    is_for_same_provisions = enclosing is some(outer) and @reach(definer).has_all(@reach(outer))
    @sketches[definer].defines == word and (@reach(definer).has(id) or is_for_same_provisions)
  })

  applicable.filter(definer => not applicable.any(rival => {
    @reach(rival).size < @reach(definer).size and @reach(definer).has_all(@reach(rival))
  }))
}

pub data Expected { quoted: Set<Int>, unfollowed: List<Int> }

pub fn Model.packet(self, requested: Int, depth: Int) -> Expected {
  var whole = Set.of(@inside(requested))
  for hop in 0..=depth {
    if hop > 0 {
      for id in @with_context(whole) {
        if @target(id) is some(target) { whole.extend(@inside(target)) }
      }
    }

    for _ in @sketches {
      for id in @with_context(whole) {
        for definer in @definers_for(id) { whole.extend(@inside(definer)) }
      }
    }
  }

  quoted = @with_context(whole)
  unfollowed = quoted.keys().filter(id => @target(id) is some(target) and not whole.has(target))
  Expected { quoted, unfollowed }
}

fn Model.with_context(self, whole: Set<Int>) -> Set<Int> {
  Set.of(whole.keys().flat_map(id => @around[id] + [id]))
}
