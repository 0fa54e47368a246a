// Reads a definition's scope from words such as "In this Part".
import ./glossary { DefinitionMark }
import ./kinds { Enclosure, enclosure_at }
import ./law { Id, Law }
import ./prose { Paragraph }
import ./punctuation { ends_in_dash_or_colon, without_quotes }
import ./tokens { Token, begins_with, tokens_of }

// "In this KIND" or "for the purposes of this KIND".
type Phrase {
  enclosure: Enclosure,
  paragraph: Size,
  end: Size,      // its offset in the paragraph's words in force
  runs_on: Bool,  // A word follows it, with no punctuation between them.
}

// For each definition, the provision that its wording makes it for, whether or not it has a mark.
pub fn find(law: Law, paragraphs: [Paragraph], marks: [DefinitionMark]) -> List<Id?> {
  var scopes: List<Id?> = marks.map(_ => none)
  var by_provision = Map<Id, List<Phrase>>()  // those so far in each provision's own words
  for at, paragraph in paragraphs {
    phrases = phrases_in(paragraph.in_force, at)
    for def in paragraph.defs {
      mark = def.mark else continue
      phrase = phrases.last_where(each => each.end <= def.offset)
        else nearest_phrase(law, paragraph, paragraphs, by_provision)
        else continue
      source = paragraphs[phrase.paragraph]
      if not phrase.runs_on or begins_with_term(source.in_force[phrase.end..], marks[mark].words) {
        scopes[mark] = phrase.enclosure.around(law, source.owner)
      }
    }

    if not phrases.is_empty() {
      by_provision.get_or_insert(paragraph.owner, []).append(phrases)
    }
  }

  scopes
}

// The nearest phrase in the words that introduce a paragraph.
fn nearest_phrase(
  law: Law,
  paragraph: Paragraph,
  all: [Paragraph],
  by_provision: Map<Id, List<Phrase>>,
) -> Phrase? {
  for id in reverse law.path_to(paragraph.owner) {
    phrases = by_provision.get(id) else continue
    if phrases.last_where(phrase => introduces(all, phrase.paragraph, paragraph)) is some(phrase) {
      return phrase
    }
  }

  none
}

// Definitions, or a table's rows, may be side by side in one provision without introducing others.
fn introduces(all: [Paragraph], at: Size, later: Paragraph) -> Bool {
  earlier = all[at]
  if earlier.row is not none and earlier.row != later.row { return false }
  earlier.owner != later.owner
    or earlier.defs.is_empty()
    or (ends_in_dash_or_colon(earlier.in_force) and not all[at + 1].defs.is_empty())
}

const openings: List<List<Text>> = [
  ["in"],
  ["for", "the", "purpose", "of"],
  ["for", "the", "purposes", "of"],
]

fn phrases_in(text: Str, paragraph: Size) -> List<Phrase> {
  tokens = tokens_of(text)
  var phrases = List<Phrase>()
  for at in 0..tokens.size {
    enclosure = enclosure_at(tokens[at..]) else continue
    if openings.any(words => begins_with(tokens[..at].last_items(words.size), words)) {
      runs_on = tokens.get(at + 2) is some(next) and next.shape is :word | :numeral
      phrases.push(Phrase { enclosure, paragraph, end: tokens[at + 1].end, runs_on })
    }
  }

  phrases
}

fn begins_with_term(text: Str, term: Str) -> Bool {
  words = without_quotes(term)
  wanted = spelling_of(tokens_of(words))
  not wanted.is_empty() and spelling_of(tokens_of(text).first_items(wanted.size)) == wanted
}

fn spelling_of(tokens: [Token]) -> List<Text> { tokens.map(token => token.text.lower_ascii()) }
