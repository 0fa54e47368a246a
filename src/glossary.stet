// Works out which definitions each provision's words call for.
import ./competitors { Competitors, is_right_choice }
import ./law { BadAddress, Basis, Definition, Id, Law, Use }
import ./lexicon { Lexicon, Occurrence, Term }
import ./punctuation { without_quotes }
import ./references
import ./scope { Place, Scope }

// A <term> and a <def> as the file marks them. `concept` is the refersTo attribute.
pub data TermMark { owner: Id, words: Text, concept: Text?, is_in_heading: Bool }

pub data DefinitionMark {
  owner: Id,
  words: Text,
  concept: Text?,
  scope: Text?,
  is_before_items: Bool,  // It's in its provision's prose, and none of that one's items has begun.
  worded_scope: Id? = none,  // the provision that words such as "In this Part" make it for
}

pub data BadScope { words: Text, href: Text, problem: BadAddress }

// Whether each use of a term has exactly the narrowest definitions that apply where it stands.
pub spec fn is_linked(law: Law) -> Bool {
  every id, provision in law.provisions {
    any places: List<Place> {
      are_places_of(law, id, places) and are_right(provision.uses, places, law.definitions)
    }
  }
}

spec fn are_places_of(law: Law, id: Int, places: [Place]) -> Bool {
  every place: Place { places.has(place) == is_place_of(law, id, place) }
}

// The places are those of a provision's prose. Each use says whether it's in the heading instead.
spec fn are_right(uses: [Use], places: [Place], all: [Definition]) -> Bool {
  every use in uses {
    any place in places {
      is_right_choice(
        use.definitions,
        use.terms,
        Place { ..place, is_in_heading: use.is_in_heading },
        all,
      )
    }
  }
}

// What's inside a definition is read for all that the definition is made for.
spec fn is_place_of(law: Law, id: Int, place: Place) -> Bool {
  place.provision == id and not place.is_in_heading and match place.defines_for {
    none => every reach: Scope { not is_defining_for(law, id, reach) }
    some(reach) => is_defining_for(law, id, reach)
  }
}

// Whether the provision, or one around it, has a definition with this scope.
spec fn is_defining_for(law: Law, id: Int, reach: Scope) -> Bool {
  decreases id

  provision = law.provisions.get(id) else return false
  (any at in provision.defines { law.definitions.get(at) is some(it) and it.scope == reach })
    or (provision.parent is some(parent) and parent < id and is_defining_for(law, parent, reach))
}

// Fills in the law's definitions, and what each provision defines and uses.
pub fn link(edit law: Law, definition_marks: [DefinitionMark], term_marks: [TermMark]) {
  proved require law.definitions.is_empty()
  claim if succeeds { is_linked(law) }
  claim if succeeds and (old law).lists_everything() { law.lists_everything() }

  var glossary = Glossary {}
  for mark in definition_marks { glossary.define(edit law, mark) }

  places = places_in(law)
  var uses = glossary.uses_at_each(law, places, term_marks)
  spec found = uses
  spec unlinked = law
  for id, own in take uses {
    invariant every done in 0..id { law.provisions[done].uses == found[done] }

    law.provisions[id].uses = own
  }

  prove every id in 0..law.provisions.size {
    every reach: Scope {
      is_defining_for(law, id, reach) == is_defining_for(unlinked, id, reach)
    }
  } by {
    uses_leave_scopes(unlinked, law, id, reach)
  }
}

proof fn uses_leave_scopes(before: Law, after: Law, id: Int, reach: Scope) {
  require before.definitions == after.definitions
    and before.provisions.size == after.provisions.size
  require every at, provision in before.provisions {
    provision.parent == after.provisions[at].parent
      and provision.defines == after.provisions[at].defines
  }

  claim is_defining_for(before, id, reach) == is_defining_for(after, id, reach)
  decreases id

  if before.provisions.get(id) is some(provision)
      and provision.parent is some(parent)
      and parent < id {
    uses_leave_scopes(before, after, parent, reach)
  }
}

type Glossary {
  lexicon: Lexicon = Lexicon(),
  by_term: Map<Term, Competitors> = Map(),
  by_concept: Map<Text, List<Term>> = Map(),
}

// Whether it has every definition, under its own term.
spec fn Glossary.indexes(self, all: [Definition]) -> Bool {
  (every definition in all { @by_term.has(definition.term) })
    and every term, competitors in @by_term { competitors.are_those_of([term], all) }
}

fn Glossary.define(edit self, edit law: Law, mark: DefinitionMark) {
  proved require @indexes(law.definitions)
  claim if succeeds { @indexes(law.definitions) }

  words = without_quotes(mark.words)
  (reach, basis) = scope_of(law, words, mark)
  term = @lexicon.add(words)
  at = law.definitions.size
  @by_term.get_or_insert(term, Competitors()).add(at, reach)
  if mark.concept is some(concept) { @by_concept.get_or_insert(concept, []).push_unique(term) }
  law.provisions[mark.owner].defines.push(at)
  law.definitions.push(Definition { provision: mark.owner, words, term, scope: reach, basis })
}

fn Glossary.competitors_of(self, term: Term) -> read Competitors {
  @by_term.get(term) else panic("each term comes from a definition")
}

// A refersTo says which term is meant. Which of its definitions applies still depends on scope.
// Each reading lists the terms whose definitions compete. A singular and its plural get one each.
fn Glossary.readings_of(self, mark: TermMark) -> List<List<Term>> {
  var named = List<Term>()
  if mark.concept is some(concept) and @by_concept.get(concept) is some(terms) { named = terms }

  words = without_quotes(mark.words)
  written = @lexicon.find_in(words).filter(found => found.start == 0 and found.end == words.size)
  if written.is_empty() { return [named] }
  written.map(found => if named.has(found.term) { named } else { named + [found.term] })
}

fn Glossary.pool(self, law: Law, terms: [Term]) -> Competitors {
  proved require @indexes(law.definitions)
  claim result.are_those_of(terms, law.definitions)

  var competitors = Competitors()
  for at, term in terms {
    invariant competitors.are_those_of(terms[..at], law.definitions)

    competitors.add_all(@competitors_of(term))
  }

  competitors
}

fn scope_of(law: Law, words: Str, mark: DefinitionMark) -> (Scope, Basis) {
  // Wording never overrides a mark, and never narrows a scope without that being recorded.
  claim if succeeds and mark.scope is some(hrefs) {
    result.0 == read_scope(law, words, hrefs) and result.1 == :marked
  }

  claim if succeeds and mark.scope is none {
    result.0.headings_left_out.is_empty()
      and (result.1 == :worded or result.0.spans == [law.provisions[0].span])
  }

  if mark.scope is some(hrefs) { return (read_scope(law, words, hrefs), :marked) }
  if mark.worded_scope is some(id) { return (Scope { spans: [law.provisions[id].span] }, :worded) }
  (Scope { spans: [law.provisions[0].span] }, :assumed)
}

fn read_scope(law: Law, words: Str, hrefs: Str) -> Scope {
  if hrefs.is_blank() { fail BadScope { words, href: hrefs, problem: :missing } }

  named = hrefs.words().map(href => references.locate_scope(law, href) catch problem {
    fail BadScope { words, href, problem }
  })

  ids = named.map(((id, _)) => id).sorted()
  spans = ids.map(id => law.provisions[id].span)
  headings_left_out = named
    .filter(((_, held)) => held == :without_heading)
    .map(((id, _)) => id)
    .filter(id => not named.has((id, :whole)) and not spans.any(span => span.first < id < span.end))
  Scope { spans, headings_left_out }
}

// The places of each provision. Its words are read once for each scope that they define a term for.
fn places_in(law: Law) -> List<List<Place>> {
  claim result.size == law.provisions.size
  claim every id, places in result { are_places_of(law, id, places) }

  var places = List<List<Place>>()
  for id, scopes in scopes_defined_for(law) {
    if scopes.is_empty() {
      places.push([Place { provision: id }])
    } else {
      places.push(scopes.map(reach => Place { provision: id, defines_for: reach }))
    }
  }

  places
}

fn scopes_defined_for(law: Law) -> List<List<Scope>> {
  claim result.size == law.provisions.size
  claim every id, scopes in result {
    every reach: Scope { scopes.has(reach) == is_defining_for(law, id, reach) }
  }

  var found = List<List<Scope>>()
  for provision in law.provisions {
    var scopes = List<Scope>()
    if provision.parent is some(parent) { scopes = found[parent] }
    for at in provision.defines { scopes.push_unique(law.definitions[at].scope) }
    found.push(scopes)
  }

  found
}

fn Glossary.uses_at_each(
  self,
  law: Law,
  places: [List<Place>],
  marks: [TermMark],
) -> List<List<Use>> {
  proved require @indexes(law.definitions)
  claim result.size == places.size
  claim every id, own in places { are_right(result[id], own, law.definitions) }

  var uses = places.map(own => own.flat_map(place => @uses_at(law, place)))
  var pools = Map<List<Term>, Competitors>()
  for mark in marks {
    invariant every id, own in places { are_right(uses[id], own, law.definitions) }

    for use in @marked_uses(law, mark, places[mark.owner], edit pools) {
      uses[mark.owner].push_unique(use)
    }
  }

  uses
}

spec fn are_pools(pools: Map<List<Term>, Competitors>, all: [Definition]) -> Bool {
  every terms, competitors in pools { competitors.are_those_of(terms, all) }
}

fn Glossary.marked_uses(
  self,
  law: Law,
  mark: TermMark,
  places: [Place],
  edit pools: Map<List<Term>, Competitors>,
) -> List<Use> {
  proved require @indexes(law.definitions) and are_pools(pools, law.definitions)
  claim are_pools(pools, law.definitions)
  claim are_right(result, places, law.definitions)

  var uses = List<Use>()
  for terms in @readings_of(mark) {
    invariant are_pools(pools, law.definitions) and are_right(uses, places, law.definitions)

    competitors = pools.get_or_insert_by(terms, () => @pool(law, terms))
    for place in places {
      is_in_heading = mark.is_in_heading
      definitions = competitors.chosen_at(Place { ..place, is_in_heading })
      uses.push(Use { words: mark.words, terms, definitions, is_in_heading })
    }
  }

  // The term is undefined only if every reading of it is.
  is_undefined = uses.all(use => use.definitions.is_empty())
  uses.filter(use => is_undefined or is_recorded(law, use)).map(use => Use { ..use, is_undefined })
}

// A use with no definition matters if a scope that was read from wording may have left one out.
fn is_recorded(law: Law, use: Use) -> Bool { law.is_wording_read or not use.definitions.is_empty() }

// The definitions that have been chosen for each term at one place.
type Choices = Map<Term, List<Size>>

spec fn are_choices_at(choices: Choices, place: Place, all: [Definition]) -> Bool {
  every term, chosen in choices { is_right_choice(chosen, [term], place, all) }
}

fn Glossary.uses_at(self, law: Law, place: Place) -> List<Use> {
  proved require @indexes(law.definitions)
  claim every use in result {
    is_right_choice(use.definitions, use.terms, place, law.definitions)
      and use.is_in_heading == place.is_in_heading
  }

  var uses = List<Use>(), choices = Choices()
  for at in law.provisions[place.provision].passages {
    passage = law.passages[at]
    if passage.role != :prose { continue }
    for searched in passage.search_texts() {
      for (occurrence, use) in @uses_in(law, searched.text, place, edit choices) {
        if not searched.only_names(occurrence) { uses.push_unique(use) }
      }
    }
  }

  uses
}

// Where "working day" has a meaning, its "day" isn't a term of its own.
fn Glossary.uses_in(
  self,
  law: Law,
  text: Str,
  place: Place,
  edit choices: Choices,
) -> List<(Occurrence, Use)> {
  proved require @indexes(law.definitions) and are_choices_at(choices, place, law.definitions)
  claim are_choices_at(choices, place, law.definitions)
  claim every found in result {
    is_right_choice(found.1.definitions, found.1.terms, place, law.definitions)
      and found.1.is_in_heading == place.is_in_heading
  }

  var occurrences = @lexicon.find_in(text), uses = List<(Occurrence, Use)>()
  occurrences.sort_by(occurrence => (occurrence.start, -occurrence.end))
  var open = List<Occurrence>()  // the uses that reach past the start of this one
  for occurrence in occurrences {
    invariant are_choices_at(choices, place, law.definitions)

    open.retain(earlier => earlier.end > occurrence.start)
    if open.any(earlier => occurrence.is_part_of(earlier)) { continue }
    term = occurrence.term
    definitions = choices.get_or_insert_by(term, () => @competitors_of(term).chosen_at(place))
    if not definitions.is_empty() { open.push(occurrence) }
    words = text[occurrence.start..occurrence.end]
    use = Use { words, terms: [term], definitions, is_in_heading: place.is_in_heading }
    if is_recorded(law, use) { uses.push((occurrence, use)) }
  }

  uses
}
