// Reads references from words such as "subject to subsection (2)".
import ./law { Id, Law, Reference }
import ./mentions { Entry, Mention }
import ./prose { Paragraph, Strand }
import ./punctuation { collapse_spaces }
import ./references { Placed }
import ./search { Index }

pub fn find(law: Law, paragraphs: [Paragraph]) -> List<Placed> {
  index = Index(law)
  var found = List<Placed>()
  for paragraph in paragraphs {
    for _, strand in paragraph.strands {
      found.append(find_in(law, index, paragraph.owner, strand))
    }
  }

  found
}

fn find_in(law: Law, index: Index, owner: Id, strand: Strand) -> List<Placed> {
  var found = List<Placed>()
  for mention in mentions.find_in(strand.text, strand.marked) {
    for entry in mention.citation.entries {
      found.push(Placed {
        owner,
        position: strand.position_of(mention.start),
        reference: reference_for(law, index, owner, strand, mention, entry),
      })

      if mention.may_be_foreign { break }
    }
  }

  found
}

// A citation that may be in another law is one reference, however many numbers it has.
fn reference_for(
  law: Law,
  index: Index,
  owner: Id,
  strand: Strand,
  mention: Mention,
  entry: Entry,
) -> Reference {
  claim result.is_worded
  claim if mention.may_be_foreign { result.target == :unreachable(:foreign) }

  is_one_of_several = mention.citation.entries.size > 1 and not mention.may_be_foreign
  Reference {
    words: collapse_spaces(strand.text[mention.start..mention.end]),
    address: if is_one_of_several { entry.address() } else { none },
    target: index.target_of(law, owner, mention, entry),
    is_worded: true,
    has_repealed_words: strand.is_repealed,
  }
}
