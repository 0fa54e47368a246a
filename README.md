# Statute Reading Packet

Quotes one provision of a law together with the definitions and cross-references needed to read it, and says why each is there. The law is a file in Akoma Ntoso XML. Python's xml.etree.ElementTree parses it, in a sandbox, and the rest is written in Stet.

## Running it
Building needs Python 3.11 or later and a C compiler. Keep the folder main.foreign beside the program.

    stet build
    tmp/main examples/tenancies.xml                    # lists the provisions
    tmp/main examples/tenancies.xml '3(1)(b)'          # prints examples/narrowest.txt
    tmp/main examples/tenancies.xml '4(2)' --depth 0   # prints examples/competing.txt

Name the provision by its citation or its eId. Where numbers restart, the citations that would be shared begin with the numbered Parts, Chapters and the like around them, as in "Chapter 2, section 1(a)". Any section can be asked for that way.

`--depth` is how many references in a row to follow, 1 by default. Part of a packet:

    [3] section 2 (under Part 2 Deposits)

    > 2.  Counting time
    >     In this Part, “day” does not include a holiday under the Holidays Act.

    Why it is here
    - section 2: it defines “day” for Part 2. The term is used in section 3(1). It
      is narrower than section 1, definition of “day”.

Lines that begin with `>` are the law's words, with labels such as `[note: …]`, and `[...]` marks what's left out. The packet ends with any competing definitions, and the references that weren't followed.

It exits with 1 if the law can't be used or the name doesn't fit exactly one provision, 2 for a wrong option or an unreadable file, and 3 if the output can't be written. A closed pipe ends it quietly, with 141.

## What it reads
| Markup | Meaning |
|-|-|
| `part`, `section`, `blockList`, `item`, `attachment` and the like | A provision. src/vocabulary.stet lists them. |
| `intro`, `listIntroduction`, `wrapUp`, a `p` beside a list, a row of `th` | Words that come with any item or row that's quoted |
| `<def>day</def>` | Defines a term, which is then found in the text without further markup |
| `scope="#part_2 #sec_9"`, on a `def` or an element around it | Where the definition applies. **With no mark it applies to the whole law,** even if it says "In this Part". This attribute is our addition to Akoma Ntoso, and may be in any namespace. A scope that names only some of a provision's words, such as one `p` of two, gets the law refused. On a table's cell, `row`, `col`, `rowgroup` and `colgroup` are no mark, so the nearest other one applies. |
| `<term refersTo="#x">` | Uses the term whose `def` has the same `refersTo`, whatever the words |
| `<ref href="#sec_4">`, `<rref from="#sec_4" upTo="#sec_6">` | A reference. **One that isn't marked is neither followed nor listed.** |
| `status="removed"` | Repeals the element's words, and all inside it. A repealed `def` defines nothing. Repealed provisions can still be asked for and followed, and an excerpt that shows their words lists them under "Marked as repealed". **Other statuses, and dates, are ignored.** |

## What's proved
The proofs start from what was read from the file: its provisions, their words, and the definitions, terms and references found in them. They don't rule out a crash.

**Choosing definitions** (src/scope.stet, competitors.stet and glossary.stet)
- Each use of a term that was found gets exactly the definitions of it that apply there and have no narrower rival that applies. So ties are all kept, and if any applies, at least one is chosen.
- A definition applies only if its scope reaches the word, or if the word is in another definition and the scope reaches all that that one is made for. A word that's in several definitions counts as a use in each. A scope that was read as leaving out a heading doesn't reach a use that was recorded as being in it.
- One scope is narrower than another exactly when the other reaches all its provisions, and more.

**Selecting** (src/packet.stet)
- The provision that you ask for is selected whole.
- Whatever is selected comes with the words of every provision around it, so an item has its introductory words.
- Every definition that was chosen for a term in the selected words is selected whole.
- References are followed as deep as you asked and no deeper. Nothing is selected that these rules don't call for.
- A reference in the selected words counts as not followed exactly when its address is unusable, or one of its targets isn't selected whole.

**Quoting** (src/excerpt.stet, wrapping.stet, report.stet and main.stet)
- Each selected passage is in exactly one excerpt, and each excerpt is in the law's order. The exception is the number or heading of a provision that isn't selected whole, which may be left to the excerpts' titles.
- The lines that begin with `>` have the words of those passages, whole and in order, and nothing else but `[...]`. Only spaces and line breaks may differ.
- Within an excerpt, `[...]` is added wherever passages are left out, and nowhere else. One that's in the law's own text looks the same.
- Each mark of repeal that was read on an excerpt's passages is collected for its list. Printing that list is only tested.
- A line with no control characters, line separators or direction marks is printed unchanged.

## What's only tested
- Reading the XML: keeping its words exact, dividing it into provisions, and so which words introduce an item and which provisions lie inside another.
- Finding terms and their definitions (code that found no uses would meet the claims), reading a scope's mark, refusing one that holds only part of a provision, telling which uses are in headings, and finding the targets of references.
- Telling which words are repealed, leaving out repealed definitions, and flagging repealed words in titles and in the list of provisions.
- Finding the provision that you name, and the command's passing of it, `--depth` and the packet from one step to the next.
- Everything in a packet but its quotations: the titles, citations and reasons, and the printing of the lists at its end.
- Where each excerpt begins and ends, their order, indentation, and spelling out control characters.

Printed packets are compared with a slow model (src/model.tests), word for word in their quotations, and by the entries in their lists. Its generated laws have Parts, block lists, tables, runs of unnumbered definitions, ranges, marked terms, plurals, a term inside a longer one, and repealed provisions and definitions. No published law has been tried.

A law of 3,000 sections (5.6 MB) takes a second or two. Time grows with a term's uses times its scopes, so one of 20,000 sections that each redefine the same word takes about 3 seconds, and one of 40,000 takes 9.
