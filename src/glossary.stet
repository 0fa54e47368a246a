// Works out which definitions each provision's words call for.
import unicode
import ./law { BadAddress, Definition, Id, Law, Use }
import ./lexicon { Lexicon, Occurrence, Term }
import ./references
import ./scope { Place, Scope }

// A <def> as the file marks it. `scope` is the attribute's text.
pub data DefinitionMark { owner: Id, words: Text, scope: Text? }

pub data BadScope { words: Text, href: Text, problem: BadAddress }

// Fills in the law's definitions, and what each provision defines and uses.
pub fn link(edit law: Law, definition_marks: [DefinitionMark]) {
  var glossary = Glossary {}
  for mark in definition_marks { glossary.define(edit law, mark) }

  for id, place in places_in(law) {
    uses = glossary.uses_at(law, place)
    law.provisions[id].uses = uses
  }
}

type Glossary { lexicon: Lexicon = Lexicon(), by_term: Map<Term, Competitors> = Map() }

// Positions in Law.definitions, and the scope of each.
type Competitors { definitions: List<Size> = [], scopes: List<Scope> = [] }

fn Competitors.add(edit self, definition: Size, take reach: Scope) {
  @definitions.push(definition)
  @scopes.push(reach)
}

fn Competitors.chosen_at(self, place: Place) -> List<Size> {
  scope.narrowest(@scopes, place).map(at => @definitions[at])
}

fn Glossary.define(edit self, edit law: Law, mark: DefinitionMark) {
  words = without_quotes(mark.words)
  reach = read_scope(law, words, mark.scope)
  term = @lexicon.add(words)
  at = law.definitions.size
  @by_term.get_or_insert(term, Competitors {}).add(at, reach)
  law.provisions[mark.owner].defines.push(at)
  law.definitions.push(Definition {
    provision: mark.owner,
    words,
    term,
    scope: reach,
    is_scope_marked: mark.scope is not none,
  })
}

// Publishers differ on whether the quotation marks, and a comma inside them, are in the <def>.
fn without_quotes(words: Str) -> Text {
  unicode.trim_where(words, char => {
    char.is_space()
      or char is '"' | '\'' | '„' | '‚' | '「' | '」' | ',' | '.' | ':' | ';'
      or unicode.category(char) is :initial_punctuation | :final_punctuation
  })
}

fn read_scope(law: Law, words: Str, mark: Str?) -> Scope {
  hrefs = mark else return Scope { spans: [law.provisions[0].span] }
  if hrefs.is_blank() { fail BadScope { words, href: hrefs, problem: :missing } }

  ids = hrefs.words().map(href => references.locate(law, href) catch problem {
    fail BadScope { words, href, problem }
  })

  Scope { spans: ids.map(id => law.provisions[id].span) }
}

// The place of each provision. What's inside a definition is read as part of it.
fn places_in(law: Law) -> List<Place> {
  var places = List<Place>()
  for id, provision in law.provisions {
    var place = Place { provision: id }
    if not provision.defines.is_empty() {
      place.defines_for = Scope {
        spans: provision.defines.flat_map(at => law.definitions[at].scope.spans),
      }
    } else if provision.parent is some(parent) {
      place.defines_for = places[parent].defines_for
    }

    places.push(place)
  }

  places
}

fn Glossary.uses_at(self, law: Law, place: Place) -> List<Use> {
  provision = law.provisions[place.provision]

  // The words in a <def> name a term without using it, so each cancels one occurrence.
  var named = provision.defines.map(at => law.definitions[at].term), uses = List<Use>()
  for at in provision.passages {
    passage = law.passages[at]
    if passage.role != :prose { continue }
    for (occurrence, use) in @uses_in(passage.text, place) {
      if named.find(occurrence.term) is some(index) {
        _ = named.remove(index)
      } else {
        uses.push_unique(use)
      }
    }
  }

  uses
}

// Where "working day" has a meaning, its "day" isn't a term of its own.
fn Glossary.uses_in(self, text: Str, place: Place) -> List<(Occurrence, Use)> {
  var occurrences = @lexicon.find_in(text), uses = List<(Occurrence, Use)>()
  occurrences.sort_by(occurrence => (occurrence.start, -occurrence.end))
  for occurrence in occurrences {
    if uses.last() is some((previous, _)) and occurrence.is_part_of(previous) { continue }
    competitors = @by_term.get(occurrence.term) else panic("each term comes from a definition")
    definitions = competitors.chosen_at(place)
    if not definitions.is_empty() {
      uses.push((occurrence, Use { words: text[occurrence.start..occurrence.end], definitions }))
    }
  }

  uses
}
