# Statute Reading Packet

Quotes one provision of a law together with the definitions and cross-references needed to read it, and says why each is there. The law is a file in Akoma Ntoso XML. Python's xml.etree.ElementTree parses it, in a sandbox, and the rest is written in Stet.

## Running it
Building needs Python 3.11 or later and a C compiler. Keep the folder main.foreign beside the program.

    stet build
    tmp/main examples/tenancies.xml                    # lists the provisions
    tmp/main examples/tenancies.xml '3(1)(b)'          # prints examples/narrowest.txt
    tmp/main examples/tenancies.xml '4(2)' --depth 0   # prints examples/competing.txt
    tmp/main law.xml 3 --wording                       # for a law with few marks

Name the provision by its citation or its eId. Where numbers restart, the citations that would be shared begin with the numbered Parts, Chapters and the like around them, as in "Chapter 2, section 1(a)". Any section can be asked for that way.

`--depth` is how many references in a row to follow, 1 by default. Part of a packet:

    [3] section 2 (under Part 2 Deposits)

    > 2.  Counting time
    >     In this Part, “day” does not include a holiday under the Holidays Act.

    Why it is here
    - section 2: it defines “day” for Part 2. The term is used in section 3(1). It
      is narrower than section 1, definition of “day”.

Lines that begin with `>` are the law's words, with labels such as `[note: …]`, and `[...]` marks what's left out. The packet ends with any competing definitions, any that their wording left out, the references that weren't followed, and those that lead to your provision from words that aren't quoted:

    Other references to this provision
    - “section 3(1)”, in section 5(2), under “Hardship”.

That list includes references to a provision inside yours or around it, and ranges that take one in. It doesn't say what they do, so read each one. An entry has "(in deleted words)" if its reference was deleted, and then "(has repealed words)" if it shows any. **A reference that wasn't found, or can't be followed, isn't in it,** so a packet with no such list doesn't show that nothing overrides your provision.

It exits with 1 if the law can't be used or the name doesn't fit exactly one provision, 2 for a wrong option or an unreadable file, and 3 if the output can't be written. A closed pipe ends it quietly, with 141.

## What it reads
| Markup | Meaning |
|-|-|
| `part`, `section`, `blockList`, `item`, `attachment` and the like | A provision. src/vocabulary.stet lists them. |
| `intro`, `listIntroduction`, `wrapUp`, a `p` beside a list, a row of `th` | Words that come with any item or row that's quoted. So does everything inside an `intro`, `listIntroduction`, `wrapUp` or `listWrapUp`, including inner lists and text quoted for another law. |
| An unnumbered provision that ends in a dash or a colon | Comes with any item of the list, or the run of numbered provisions, directly after it. **It's left out if it has a number or ends another way, if other words come between, or if what follows is a table.** |
| `<def>day</def>` | Defines a term, which is then found in the text without further markup. A definition that begins in a list's introduction reaches as far as it would from a `p` before that list. |
| `scope="#part_2 #sec_9"`, on a `def` or an element around it | Where the definition applies. **With no mark it applies to the whole law,** even if it says "In this Part", unless you give `--wording`. This attribute is our addition to Akoma Ntoso, and may be in any namespace. A scope that names only some of a provision's words, such as one `p` of two, gets the law refused. On a table's cell, `row`, `col`, `rowgroup` and `colgroup` are no mark, so the nearest other one applies. |
| `<term refersTo="#x">` | Uses the term whose `def` has the same `refersTo`, whatever the words |
| `<ref href="#sec_4">`, `<rref from="#sec_4" upTo="#sec_6">` | A reference. `~sec_4` is followed too, and so is either form after the main document's own `FRBRthis` or `FRBRuri`. **Without `--wording`, one that isn't marked is neither followed nor listed.** |
| `status="removed"` | Repeals the element's words, and all inside it. A repealed `def` defines nothing. Repealed provisions can still be asked for and followed, and an excerpt that shows their words lists them under "Marked as repealed". A repeal inside a `p`, a number or a heading is also labeled, as in `[repealed: 3]`. The words around it are read as if it weren't there, and its own are searched by themselves. **Other statuses, and dates, are ignored.** |

## Reading the wording
Published laws mark no scopes, and few references. `--wording` reads both from the words, and they then obey the rules for marked ones. A mark always wins. The packet says "(read from its wording)" of such a scope, and of such a reference among the "Other references to this provision". Where one is followed, it says "it seems to be referred to".

A KIND is Part, Chapter, Division, Schedule, section, article, subsection, paragraph or subparagraph, in any case. A list's item counts as either of the last two.

| Words | Meaning |
|-|-|
| "In this KIND", "for the purpose(s) of this KIND", or the same with "this Act" | A definition's scope. The last one before its `def` in the same `p` counts, or else the nearest in the words that introduce it. If quoted words outside that scope use the term, and the definition isn't quoted, it's named under "Definitions left out by their wording". |
| "section 3(1)(b)", "Part IV", "subsection (2)" | A reference. It's sought in the provision around the words, and then in each wider one until one holds that kind and first number. A bracketed first number isn't sought beyond its section or article, and no search enters a Schedule from outside. It's only listed unless it fits exactly one provision. |
| "sections 2, 9 and 3 to 5", "section 3(1) and (2)" | A reference for each number or range |
| "section 3(1)–(3)", "Parts II-III", "sections 3 through 5", "section 3 to section 5" | A range, as with "to". The dash may be a hyphen, an en dash or an em dash, spaced or not, and the same kind may be repeated. |
| "sections 4 (fees (general)) and 5 (costs)" | A description in brackets ends no list or range, and hides no "of" or "to". Citations inside it are read too. |
| "paragraph 2 of Schedule 1", "section 3 of this Part" | The only place to look |
| "section 4 of the Rates Act", or any other "of" | Only listed, since it may be in another law |
| "Schedule 1 to this Act", "Schedule 1 to the Rates Act" | After a Schedule's number, a "to" that makes no range counts as "of". |

Its limits:
- It knows only these English words. **"Rule 4", "s. 4", "§ 4", "Schedule A", "Part IVA", "the Schedule" and "the next section" are neither followed nor listed.**
- Numbers, headings, notes, deleted words and text quoted for another law aren't read. Repealed words give no scope. A citation that's repealed in mid-sentence is read by itself, so it's taken for this law's even if "of the Rates Act" follows the repeal.
- **A definition still applies to the whole law** if its phrase runs on, as in "In this Part and Part 4", if no such provision is around it, or if it's worded another way, as in "In section 4".
- It doesn't understand sentences. "In this Part, and in Part 4," and "Except in this Part," both give this Part, and "section 2 and 5 weeks" refers to section 5.
- **Only an "of" right after a citation, or a "to" after a Schedule's number, shows that it may be another law's.** So "section 4 thereof" and "the Rates Act, section 4" bring in this law's section 4, and "section 3 and section 4 of the Rates Act" its section 3. "Notice under section 3 of a sale" and "send the form in Schedule 1 to the owner" are only listed.
- "Sections 3-5" and "sections 3–5", with no space or bracket beside the dash, are taken for one number, so they're only listed.
- **Directly after "in", a repeated kind makes no range.** So "a reference in section 9 to section 5" is two citations, but "the duties in section 3 to section 5" leaves out section 4, even with "through" or a dash for its "to". "In Schedule 1 to Schedule 3" is only listed. Anywhere else it makes one, even in "apply section 3 to section 5".
- Up to five letters or digits in brackets are taken for part of the number, and not for a description, if no space comes first or if they could number an item. So "section 4(fees)" and "section 4 (1990)" are only listed.
- A term still needs its `def`.

## What's proved
The proofs start from what was read from the file: its provisions, their words, and the definitions, scopes, terms and references found in them. **Reading the file is only tested, so no proof shows that every term or reference is found, or is read rightly.** Nor do they rule out a crash.

A packet is made in two steps. Provisions are first *selected*, and then printed in numbered *excerpts*. A *passage* is a number, a heading or a paragraph's worth of words.

**Choosing definitions** (src/scope.stet, competitors.stet and glossary.stet)
- Each use of a term gets exactly the narrowest definitions that apply to it. So ties are all kept, and if any applies, at least one is chosen.
- A definition applies only where its scope reaches, or in the words of another definition whose whole scope it covers. A scope that leaves out a heading doesn't reach a term in that heading.
- A word that's inside several definitions is read for each of them. It's proved that each reading is right for one of them, and only tested that none is skipped.
- One scope is narrower than another exactly when the other reaches all its provisions, and more.

**Selecting** (src/packet.stet)
- The provision that you ask for is selected whole.
- Whatever is selected comes with the words of every provision around it, so an item has its introductory words.
- Each provision that was found in a list's opening or closing words, or found to be its unnumbered introduction, is selected whole with any of its items. A list that's selected whole brings the provision that its definition was found to go on in.
- Every definition that was chosen for a term in the selected words is selected whole.
- References are followed as deep as you asked and no deeper. Nothing is selected that these rules don't call for.
- A reference in the selected words counts as not followed exactly when it can't be followed, or something that it points to isn't selected whole.

**Wording** (src/glossary.stet, left_out.stet and worded_references.stet)
- A marked scope wins, whatever the wording. With no mark, the scope is the whole law, or else is noted as read from wording. That's proved of the step that works out a scope. Storing its answer is only tested.
- A definition counts as left out by its wording exactly when its scope was read from wording, it isn't selected whole, and selected words outside that scope use its term. So wording never drops a definition of a selected word unnoticed: it's selected, counts as left out, or gives way to a narrower one.
- A reference that's read from wording is noted as such. If it was taken for perhaps another law's, it points to nothing in this one.

**Other references** (src/other_references.stet and excerpt.stet)
- A reference that leads to your provision, to one inside it or to one around it is either in a quoted provision or picked for this list, and never both. No other reference is picked. One that can't be followed leads nowhere, so it's never picked.
- The list keeps the order that the references were given when the file was read. That this is the law's order is only tested.
- The list never changes what's quoted.

**Quoting** (src/excerpt.stet, wrapping.stet, report.stet and main.stet)
- Each selected passage is in exactly one excerpt, and each excerpt is in the law's order. But if a provision isn't selected whole, its number and heading may be left to the excerpts' titles.
- The lines that begin with `>` have the words of those passages, whole and in order, and nothing else but `[...]`. Only spaces and line breaks may differ. Labels such as `[note: …]` count as a passage's words.
- Within an excerpt, `[...]` is added wherever passages are left out, and nowhere else. One that's in the law's own text looks the same.
- Every repeal that's marked on an excerpt's words is picked for its "Marked as repealed" list.
- A line with no control characters, line separators or direction marks is printed unchanged.

Where a rule says that something is noted, is picked or counts as left out or not followed, printing that in the packet is only tested.

## What's only tested
- Reading the XML: keeping its words exact, dividing it into provisions, and so which words and provisions introduce an item, how far a definition reaches, and which provisions lie inside another.
- Finding terms and their definitions (code that found no uses would meet the claims), reading a scope's mark, refusing one that holds only part of a provision, telling which uses are in headings, and finding the targets of references and their order.
- Reading wording: finding phrases and citations, with their ranges and descriptions, leaving marked references alone, telling which citations may be another law's, and finding the provisions that they name.
- Telling which words are repealed, labeling them and reading past them, leaving out repealed definitions, and flagging repealed words in titles, among the other references and in the list of provisions.
- Finding the provision that you name, and the command's passing of it, `--depth` and the packet from one step to the next.
- Everything in a packet but its quotations: the titles, citations and reasons, and the printing of the lists at its end.
- Where each excerpt begins and ends, their order, indentation, and spelling out control characters.

Printed packets are compared with a slow model (src/model.tests), word for word in their quotations, and by the entries in their lists. Its generated laws have Parts, block lists, provisions inside opening and closing words, tables, runs of unnumbered definitions, ranges, marked terms, plurals, a term inside a longer one, repealed provisions and definitions, and scopes and references in their wording. A second model (src/search.tests) checks the search for a citation where numbers repeat. Other generated tests check that a repeal or a description changes nothing around it, and that a definition reaches as far from a list's introduction as from a `p`. No published law has been tried.

A law of 3,000 sections (5.6 MB) takes a second or two, and so does listing 48,000 other references. Time grows with a term's uses times its scopes, so one of 20,000 sections that each redefine the same word takes about 3 seconds, and one of 40,000 takes 9.
