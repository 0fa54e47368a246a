// Reads references from words such as "subject to subsection (2)".
import ./law { Law, Reference }
import ./mentions { Entry, Mention }
import ./prose { Paragraph }
import ./references { Placed }
import ./search { Index }

pub fn find(law: Law, paragraphs: [Paragraph]) -> List<Placed> {
  index = Index(law)
  var found = List<Placed>()
  for paragraph in paragraphs {
    for mention in mentions.find_in(paragraph.text, paragraph.marked) {
      for entry in mention.citation.entries {
        found.push(Placed {
          owner: paragraph.owner,
          position: paragraph.position + mention.start,
          reference: reference_for(law, index, paragraph, mention, entry),
        })

        if mention.may_be_foreign { break }
      }
    }
  }

  found
}

// A citation that may be in another law is one reference, however many numbers it has.
fn reference_for(
  law: Law,
  index: Index,
  paragraph: Paragraph,
  mention: Mention,
  entry: Entry,
) -> Reference {
  claim result.is_worded
  claim if mention.may_be_foreign { result.target == :unreachable(:foreign) }

  is_one_of_several = mention.citation.entries.size > 1 and not mention.may_be_foreign
  Reference {
    words: paragraph.text[mention.start..mention.end].words().list().join(" "),
    address: if is_one_of_several { entry.address() } else { none },
    target: index.target_of(law, paragraph.owner, mention, entry),
    is_worded: true,
    has_repealed_words: paragraph.has_repealed_words(mention.start, mention.end),
  }
}
