// Works out which definitions each provision's words call for.
import unicode
import ./competitors { Competitors }
import ./law { BadAddress, Definition, Id, Law, Use }
import ./lexicon { Lexicon, Occurrence, Term }
import ./references
import ./scope { Place, Scope }

// A <term> and a <def> as the file marks them. `concept` is the refersTo attribute.
pub data TermMark { owner: Id, words: Text, concept: Text? }

pub data DefinitionMark {
  owner: Id,
  words: Text,
  concept: Text?,
  scope: Text?,
  is_in_prose: Bool,  // whether its words are in the text that's searched for terms
}

pub data BadScope { words: Text, href: Text, problem: BadAddress }

// Fills in the law's definitions, and what each provision defines and uses.
pub fn link(edit law: Law, definition_marks: [DefinitionMark], term_marks: [TermMark]) {
  var glossary = Glossary {}
  for mark in definition_marks { glossary.define(edit law, mark) }

  places = places_in(law)
  for id, place in places {
    uses = glossary.uses_at(law, place)
    law.provisions[id].uses = uses
  }

  var pools = Map<List<Term>, Competitors>()
  for mark in term_marks {
    var uses = List<Use>()
    for terms in glossary.readings_of(mark) {
      competitors = pools.get_or_insert_by(terms, () => glossary.pool(terms))
      uses.push(Use {
        words: mark.words,
        terms,
        definitions: competitors.chosen_at(places[mark.owner]),
      })
    }

    // The term is undefined only if every reading of it is.
    if uses.any(use => not use.definitions.is_empty()) {
      uses.retain(use => not use.definitions.is_empty())
    }

    for use in uses { law.provisions[mark.owner].uses.push_unique(use) }
  }
}

type Glossary {
  lexicon: Lexicon = Lexicon(),
  by_term: Map<Term, Competitors> = Map(),
  by_concept: Map<Text, List<Term>> = Map(),
  named_in: Map<Id, List<Term>> = Map(),  // the terms of each provision's <def>s that are in prose
}

fn Glossary.define(edit self, edit law: Law, mark: DefinitionMark) {
  words = without_quotes(mark.words)
  reach = read_scope(law, words, mark.scope)
  term = @lexicon.add(words)
  at = law.definitions.size
  @by_term.get_or_insert(term, Competitors()).add(at, reach)
  if mark.concept is some(concept) { @by_concept.get_or_insert(concept, []).push_unique(term) }
  if mark.is_in_prose { @named_in.get_or_insert(mark.owner, []).push(term) }
  law.provisions[mark.owner].defines.push(at)
  law.definitions.push(Definition {
    provision: mark.owner,
    words,
    term,
    scope: reach,
    is_scope_marked: mark.scope is not none,
  })
}

fn Glossary.competitors_of(self, term: Term) -> read Competitors {
  @by_term.get(term) else panic("each term comes from a definition")
}

// A refersTo says which term is meant. Which of its definitions applies still depends on scope.
// Each reading lists the terms whose definitions compete. A singular and its plural get one each.
fn Glossary.readings_of(self, mark: TermMark) -> List<List<Term>> {
  var named = List<Term>()
  if mark.concept is some(concept) and @by_concept.get(concept) is some(terms) { named = terms }

  words = without_quotes(mark.words)
  written = @lexicon.find_in(words).filter(found => found.start == 0 and found.end == words.size)
  if written.is_empty() { return [named] }
  written.map(found => if named.has(found.term) { named } else { named + [found.term] })
}

fn Glossary.pool(self, terms: [Term]) -> Competitors {
  var competitors = Competitors()
  for term in terms { competitors.add_all(@competitors_of(term)) }
  competitors
}

// Publishers differ on whether the quotation marks, and a comma inside them, are in the <def>.
fn without_quotes(words: Str) -> Text {
  unicode.trim_where(words, char => {
    char.is_space()
      or char is '"' | '\'' | '„' | '‚' | '「' | '」' | ',' | '.' | ':' | ';'
      or unicode.category(char) is :initial_punctuation | :final_punctuation
  })
}

fn read_scope(law: Law, words: Str, mark: Str?) -> Scope {
  hrefs = mark else return Scope { spans: [law.provisions[0].span] }
  if hrefs.is_blank() { fail BadScope { words, href: hrefs, problem: :missing } }

  ids = hrefs.words().map(href => references.locate(law, href) catch problem {
    fail BadScope { words, href, problem }
  })

  Scope { spans: ids.map(id => law.provisions[id].span) }
}

// The place of each provision. What's inside a definition is read as part of it.
fn places_in(law: Law) -> List<Place> {
  var places = List<Place>()
  for id, provision in law.provisions {
    var place = Place { provision: id }
    if not provision.defines.is_empty() {
      place.defines_for = Scope {
        spans: provision.defines.flat_map(at => law.definitions[at].scope.spans),
      }
    } else if provision.parent is some(parent) {
      place.defines_for = places[parent].defines_for
    }

    places.push(place)
  }

  places
}

fn Glossary.uses_at(self, law: Law, place: Place) -> List<Use> {
  provision = law.provisions[place.provision]

  // The words in a <def> name a term without using it, so each cancels one occurrence.
  var named = copy (@named_in.get(place.provision) else []), uses = List<Use>()
  for at in provision.passages {
    passage = law.passages[at]
    if passage.role != :prose { continue }
    for (occurrence, use) in @uses_in(passage.text, place) {
      if named.find(occurrence.term) is some(index) {
        _ = named.remove(index)
      } else {
        uses.push_unique(use)
      }
    }
  }

  uses
}

// Where "working day" has a meaning, its "day" isn't a term of its own.
fn Glossary.uses_in(self, text: Str, place: Place) -> List<(Occurrence, Use)> {
  var occurrences = @lexicon.find_in(text), uses = List<(Occurrence, Use)>()
  occurrences.sort_by(occurrence => (occurrence.start, -occurrence.end))
  var open = List<Occurrence>()  // the uses that reach past the start of this one
  for occurrence in occurrences {
    open.retain(earlier => earlier.end > occurrence.start)
    if open.any(earlier => occurrence.is_part_of(earlier, text)) { continue }
    definitions = @competitors_of(occurrence.term).chosen_at(place)
    if not definitions.is_empty() {
      open.push(occurrence)
      uses.push(
        (
          occurrence,
          Use {
            words: text[occurrence.start..occurrence.end],
            terms: [occurrence.term],
            definitions,
          },
        )
      )
    }
  }

  uses
}
