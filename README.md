# Statute Reading Packet

Quotes one provision of a law together with the definitions and cross-references needed to read it, and says why each is there. The law is a file in Akoma Ntoso XML. Python's xml.etree.ElementTree parses it, in a sandbox, and the rest is written in Stet.

## Running it
Building needs Python 3.11 or later and a C compiler. Keep the folder main.foreign beside the program.

    stet build
    tmp/main examples/tenancies.xml                    # lists the provisions
    tmp/main examples/tenancies.xml '3(1)(b)'          # prints examples/narrowest.txt
    tmp/main examples/tenancies.xml '4(2)' --depth 0   # prints examples/competing.txt

Name the provision by its citation or its eId. `--depth` is how many references in a row to follow, 1 by default. Part of a packet:

    [3] section 2 (under Part 2 Deposits)

    > 2.  Counting time
    >     In this Part, “day” does not include a holiday under the Holidays Act.

    Why it is here
    - section 2: it defines “day” for Part 2. The term is used in section 3(1). It
      is narrower than section 1, definition of “day”.

Lines that begin with `>` are the law's words, and `[...]` marks what's left out. The packet ends with any competing definitions, and the references that weren't followed.

It exits with 1 if the law can't be used or the name doesn't fit exactly one provision, 2 for a wrong option or an unreadable file, and 3 if the output can't be written.

## What it reads
| Markup | Meaning |
|-|-|
| `part`, `section`, `blockList`, `item`, `attachment` and the like | A provision. src/vocabulary.stet lists them. |
| `intro`, `listIntroduction`, `wrapUp`, a `p` beside a list, a row of `th` | Words that come with any item or row that's quoted |
| `<def>day</def>` | Defines a term, which is then found in the text without further markup |
| `scope="#part_2 #sec_9"`, on a `def` or an element around it | Where the definition applies. **With no mark it applies to the whole law,** even if it says "In this Part". This attribute is our addition to Akoma Ntoso, and may be in any namespace. |
| `<term refersTo="#x">` | Uses the term whose `def` has the same `refersTo`, whatever the words |
| `<ref href="#sec_4">`, `<rref from="#sec_4" upTo="#sec_6">` | A reference. **One that isn't marked is neither followed nor listed.** |

## What's proved
These hold of what's selected for a packet, given the provisions, terms and references that were read from the file (src/packet.stet and src/scope.stet).
- The provision that you ask for is selected whole.
- Whatever is selected comes with the words of every provision around it, so an item has its introductory words.
- Every definition that was chosen for a term in the selected words is selected whole.
- No passage is selected twice.
- Each reference in the selected words has all its targets selected, or is listed as not followed.
- Of the scopes that compete for a word, those chosen are exactly the ones that apply and have no narrower rival that applies. If any applies, at least one is chosen.

## What's only tested
Reading the XML and keeping its words exact, finding terms and the targets of references, the tests of whether one scope applies or is narrower, counting depth, leaving out what isn't needed, and all of the printing. Printed packets are compared with a slow model, on generated laws.

A law of 3,000 sections (5.6 MB) takes a second or two.
