# Statute Reading Packet

A section of a law can mislead you if you read it alone. An ordinary word such as "day" may have a special meaning that is given somewhere else, and another section may make an exception to it.

This program helps legal aid volunteers with that. You give it a law and name one provision, such as a section or an item in a list. It prints a *packet*, which quotes that provision together with the definitions and cross-references that you need to read it, and says why each one is there. The law has to be a file in Akoma Ntoso, which is an XML format for legislation.

**For a published law, always add `--wording`.** Published files don't mark where their definitions apply, and they mark few of their references. With `--wording`, the program reads both from words such as "In this Part" and "section 4".

A packet can miss things, so read the [limits](#limits) before you rely on one.

## Making a packet
First build the program, in this folder. You need Stet, Python 3.11 or later, and a C compiler.

    stet build

That writes tmp/main. If you move it, keep the folder main.foreign beside it.

To see a list of a law's provisions, give just the file:

    tmp/main examples/repairs.xml

To make a packet, name a provision too:

    tmp/main examples/repairs.xml '3(b)' --wording

That prints:

    Reading packet for section 3(b)
    Example Repairs Act
    References are followed to depth 1.

    [1] section 3 (under Part 2 Repairs)

    > 3.  Within 5 days of a request, a landlord must—
    >     [...]
    >     (b) mend any fault listed in section 4.

    Why it is here
    - section 3: its words introduce or complete what is quoted from it.
    - section 3(b): you asked for it.

    [2] section 2 (under Part 2 Repairs)

    > 2.  In this Part, “day” means Monday to Friday.

    Why it is here
    - section 2: it defines “day” for Part 2 (read from its wording). The term is
      used in section 3. It is narrower than section 1.

    [3] section 4 (under Part 2 Repairs)

    > 4.  The faults are leaks, damp and broken locks.

    Why it is here
    - section 4: it seems to be referred to in section 3(b).

    References not followed
    - None of those that were found.

    Other references to this provision
    - “Section 3”, in section 5, under “Hotels” (read from its wording).

You can name a provision by its citation, or by its *eId*, which is the name that the file gives it. The list shows any eId in square brackets. If the numbers start again in each Part or Chapter, put that first, as in `'Chapter 2, section 1(a)'`. Any section can be asked for that way.

The program follows the references in your provision, but not those in the provisions that they lead to. To follow two in a row, add `--depth 2`. To follow none, add `--depth 0`.

The law in examples/tenancies.xml is fully marked up, so it needs no `--wording`:

    tmp/main examples/tenancies.xml '3(1)(b)'          # prints examples/narrowest.txt
    tmp/main examples/tenancies.xml '4(2)' --depth 0   # prints examples/competing.txt

## Reading a packet
A packet is made of numbered *excerpts*, and yours comes first. The lines that begin with `>` are the law's own words, and `[...]` shows where some were left out. Labels such as `[note: …]`, `[deleted: …]` and `[repealed: …]` show words that aren't part of the sentence around them. If an excerpt shows any repealed words, it says so under "Marked as repealed".

A definition's *scope* is the part of the law that it applies to. If several definitions of a word apply, you get the narrowest. If they are equally narrow, you get them all.

The packet tells you when it has relied on wording. It says "(read from its wording)", or that a provision "seems to be referred to".

Up to five lists come at the end:
- **Competing definitions** names those that are equally narrow, so that you can choose between them.
- **Marked terms with no definition that applies** names words that the file marks as terms, but that have no definition where they are used.
- **Definitions left out by their wording** names unquoted definitions of a quoted word that seem to be meant for another part of the law.
- **References not followed** gives each one with the reason.
- **Other references to this provision** names the unquoted places that refer to your provision, to one inside it or around it, or to a range that takes it in. Read each one, since it may override yours. An entry is flagged if its reference was deleted, or if it shows repealed words.

## Limits
**No published law has been tried yet.** The program knows only English, and it doesn't understand sentences. In most of the cases below, the packet gives no warning.

### It can miss an override
"Other references" has only the references that were found and could be followed. **So a packet without that list doesn't show that nothing overrides your provision.** Even with `--wording`, the packet for section 4 misses all of these:
- "A reference in Schedule 1 to section 4", which is read as "Schedule 1 of section 4".
- "Despite s. 4" and "Despite section 4 of this Ordinance".
- "Sections 3, 4, 5", with no "and" or "or", which is read as section 3 alone.
- "The duties in section 3 to section 5", even with "through" or a dash for the "to". Directly after "in", those are read as two citations.
- "Sections 3 to 5", if the file marks the 3 and the 5 as separate references, or no longer has a section 5.
- "Section 4", if the file keeps a repealed section 4 beside the new one.
- A reference inside a `foreign` element, such as an embedded table.

### It can miss a definition, or give the wrong one
- A term is known only if the file marks its definition with `def`, even with `--wording`.
- A term is found in the singular or the plural, but not in other forms. So "employ" isn't found in "employed", nor "sub-tenant" in "subtenant", nor `CO<sub>2</sub>` in "CO2".
- Some terms are never found in ordinary words. Those include "tenant(s)", a term with a footnote's number inside its `def`, and "landlord–tenant agreement" where it's written with a hyphen.
- A longer term hides one inside it. If "tenant notice" is defined, "give the tenant notice" doesn't bring in "tenant".
- **A definition is applied to the whole law if no scope is found for it.** Without `--wording`, that happens even if it says "In this Part". With `--wording`, it happens for "In this Part and Part 4", for "In section 4", and for "In this Part" where there is no Part.
- "Except in this Part," and "In this Part, and in Part 4," are both read as "In this Part".
- In an Act that is set out in a Schedule, "this Act" is taken for the outer law. So its definitions are applied to the outer law, and "section 3 of this Act" brings in the outer law's section 3.
- If a general definition stands in Part 1, its words are read with Part 1's special meanings, even in a packet for Part 2.

### Some words don't come along
- A proviso beside a subsection isn't quoted with that subsection.
- An introduction that is a provision of its own comes with the items after it only if it has no number, ends in a dash or a colon, and stands directly before them. It doesn't come with a table's rows.
- A table's row comes without the next row, even if that carries it on with "but not a holiday". It also comes without the column headings if their row has a `td`, such as an empty corner.
- A run of unnumbered definitions is divided by its capitals and punctuation, so an unusual style can be cut wrongly. For example, "and “let” is to be read accordingly" can be quoted without the definition before it.
- The items of an `ol` are shown without their numbers.
- An `xi:include` is dropped with no `[...]`, so a section can look complete when it isn't.

### It can misread a citation
These apply with `--wording`. Without it, a reference that the file doesn't mark is neither followed nor listed.
- "Rule 4", "s. 4", "§ 4", "Schedule A", "Part IVA", "the Schedule" and "the next section" are neither followed nor listed.
- **Another law's section can be taken for this law's.** Only an "of" right after a citation, or a "to" after a Schedule's number, shows that it may be another law's. So "section 4 thereof", "the Rates Act, section 4" and "section 4 and section 5 of the Rates Act" all bring in this law's section 4. So does "In section 4, omit…" in a list of amendments to another law.
- A citation that is repealed in mid-sentence is read by itself. So "[repealed: section 3] section 4 of the Rates Act" brings in this law's section 3.
- In "section 3, subsection (2)", the subsection is sought in the section that has those words.
- "Section 2 and 5 weeks" brings in section 5, and "apply section 3 to section 5" is taken for a range.
- Some good citations are only listed as not followed. Those include "notice under section 3 of a sale", "send the form in Schedule 1 to the owner", "in Schedule 1 to Schedule 3", "sections 3-5", "sections 3–5", "section 4(fees)" and "section 4 (1990)".
- The wording of numbers, headings, notes, deleted words and text quoted for another law isn't read. A marked reference in a note does count, and is listed like any other.

### It knows little about what is in force
- Only `status="removed"` counts as a repeal. Other statuses, and all dates, are ignored.
- If a section's `content` is marked as removed and is empty, you see only its number and heading, with no word of the repeal.

### Titles and names can be wrong
Check the first lines of a packet, which name the provision that was chosen and the law.
- If the law has no `docTitle` or `shortTitle` of its own, an attachment's title is given as the law's.
- An eId wins over a number. If the file calls section 5 "1", then asking for "1" gives you section 5.
- Case is ignored, so "1(A)" and "1(a)" are both refused if the law has both. Those, and any other provisions that share a citation, can be asked for only by their eIds.
- If the law has both "3A" and "3 A", asking for "3A" gives you "3 A". Ask for "section 3A" instead.
- Some names have to be copied from the list. "3A" doesn't find "[3A.", "Part 2" doesn't find "Part 2—", and "Article 5" doesn't find an article inside a section. A definition's name needs its curly quotation marks.

### A very large law takes a few seconds
A law of 3,000 sections (5.6 MB) takes a second or two. Time grows with a term's uses times its scopes, so one of 20,000 sections that each redefine the same word takes about 3 seconds, and one of 40,000 takes 9. A file is refused if its elements are nested more than 1,000 deep, or if it uses an external entity.

## What's proved
Stet's compiler proves some of the program's rules for every possible input. A test tries only some inputs.

The proofs start from what was read from the file. **Reading the file is only tested, so no proof shows that every term or reference is found, or is read rightly.** Nor do the proofs rule out a crash.

A packet is made in two steps. Provisions are first *selected*, and then their words are printed. A *passage* is a number, a heading or a paragraph's worth of words, as it was read from the file.

**Choosing definitions**
- Each use of a term that was found gets exactly the narrowest definitions that apply to it. So ties are all kept, and if any definition applies, at least one is chosen.
- One scope is narrower than another exactly when the other reaches all its provisions, and more.
- A definition applies only where its scope reaches, or in the words of another definition whose whole scope it covers. A scope that leaves out a heading doesn't reach a term in that heading.

**Selecting provisions**
- The provision that you ask for is selected whole, and so is every definition that was chosen for a term in the selected words.
- Whatever is selected comes with the words of every provision around it, and with each provision that was found to introduce or complete its list. A list that is selected whole brings the provision that its definition was found to go on in.
- References are followed as deep as you asked, and no deeper. Nothing is selected that these rules don't call for.

**Quoting**
- Each selected passage is in exactly one excerpt, and each excerpt is in the law's order. But if a provision isn't selected whole, its number and heading may be left to the excerpts' titles.
- The lines that begin with `>` have the words of those passages, with their labels, whole and in order, and nothing else but `[...]`. Only spaces and line breaks may differ.
- Within an excerpt, `[...]` is added wherever passages are left out, and nowhere else. One in the law's own text looks the same.
- A line with no control characters, line separators or direction marks is printed unchanged.

**Picking what goes in the lists**
- Every repeal that was found on an excerpt's words is picked for "Marked as repealed".
- A reference in the selected words is picked as not followed exactly when it can't be followed, or something that it points to isn't selected whole.
- A reference that leads to your provision, into it or around it is either in a quoted provision or picked for "Other references", and never both. No other reference is picked. That list keeps the order that the references were given when the file was read, and never changes what is quoted.
- A definition is picked as left out exactly when its scope was read from wording, it isn't selected whole, and selected words outside that scope were found to use its term. So wording never drops a definition of such a word unnoticed. The definition is selected, is picked for that list, or gives way to a narrower one.

**Relying on wording**
- In the step that works out a scope, a mark always wins over wording. With no mark, the scope is the whole law, or else is noted as read from wording.
- A reference that is read from wording is noted as such. If it was taken for perhaps another law's, it points to nothing in this one.

## What's only tested
- Reading the XML is only tested. That includes keeping its words exact, dividing it into provisions, and finding what introduces an item and how far a definition goes on.
- So is finding terms, definitions, scopes and references, whether from marks or from wording, and storing each scope once it's worked out. A program that found no terms at all would still pass the proofs.
- A word inside several definitions is read once for each. It's proved that each reading is right for one of them, but only tested that none is skipped.
- Only tests check where a reference leads, whether it may be another law's, and that references are in the law's order.
- Telling which words are repealed is only tested, as are labeling them, reading past them and leaving out repealed definitions.
- Finding the provision that you name is only tested, as is passing it and your options from one step to the next.
- Everything that is printed besides the quotations is only tested. That includes the titles, citations, reasons and lists, and also the layout and where each excerpt begins and ends.

The tests include many generated laws. Their packets are compared with those of a slow, simple model that shares no code with the program.

## Preparing a law's file
You need this section only if you mark up laws yourself. NOTES.md has the finer rules.

| Markup | What it does |
|-|-|
| `part`, `section`, `blockList`, `item`, `attachment` and the like | Each makes a provision. src/vocabulary.stet lists them. |
| `intro`, `listIntroduction`, `wrapUp` and `listWrapUp` | Everything inside them comes with any item that is quoted. So does a `p` beside a list, and a row of `th` comes with any other row. |
| `<def>day</def>` | It defines a term, which is then found in the text without further markup. |
| `scope="#part_2 #sec_9"` | On a `def`, or on the nearest element around it, it says where the definition applies. This attribute is our addition to Akoma Ntoso. A scope that names only some of a provision's words gets the law refused. |
| `<term refersTo="#x">` | It uses the term whose `def` has the same `refersTo`, whatever its words are. |
| `<ref href="#sec_4">` and `<rref from="#sec_4" upTo="#sec_6">` | They refer to a provision, or to a range. |
| `status="removed"` | It repeals all the words inside the element. A repealed `def` defines nothing, but a repealed provision can still be asked for and referred to. |

`--wording` reads the words below, which then obey the same rules as marks. A KIND is Part, Chapter, Division, Schedule, section, article, subsection, paragraph or subparagraph, in any case.

| Words | What they do |
|-|-|
| "In this KIND", "for the purpose(s) of this KIND", or the same with "this Act" | Before a definition, they give its scope. |
| "section 3(1)(b)", "Part IV" or "subsection (2)" | They refer to the nearest provision of that kind and number. The reference is only listed unless it fits exactly one. |
| "sections 2, 9 and 3 to 5" or "section 3(1) and (2)" | They make a reference for each number or range. |
| "section 3(1)–(3)", "Parts II-III", "sections 3 through 5" or "section 3 to section 5" | They refer to a range. |
| "paragraph 2 of Schedule 1", "section 3 of this Part" or "Schedule 1 to this Act" | They give the only place to look. |
| "section 4 of the Rates Act", "Schedule 1 to the Rates Act", or any other "of" | The reference is only listed, since it may be in another law. |

## Working on the program
Python's xml.etree.ElementTree parses the XML, in a sandbox, and the rest is written in Stet. Start with src/law.stet, which has the types. Then src/markup.stet reads a law, src/lookup.stet finds the provision, src/packet.stet selects what to quote, and src/report.stet prints it.

Each .tests file in src/ is named for its subject, such as introductions.tests or repeals.tests, and samples.tests has the helpers that they share. The scripts in test/ run the built program, mostly on very large laws. To check a change, run:

    stet prove --thorough
    stet test --thorough --scripts

The program exits with 1 if the law can't be used or the name doesn't fit exactly one provision, with 2 for a wrong option or an unreadable file, and with 3 if the output can't be written. A closed pipe ends it quietly, with 141.
