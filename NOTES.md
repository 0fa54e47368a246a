# Notes

## Rules that must always hold
1. What is quoted is what the law says, word for word, and I can see where something was left out.
2. If a quoted word has a special meaning there, I am shown its definition. A definition is never applied to words that its scope leaves out, except to the words of other definitions, as below.
3. The narrowest definition that applies is used. If several are equally narrow, I see them all.
4. A list item never comes without its introductory words, or without anything else that's marked as introducing or completing its list.
5. No provision is quoted twice.
6. References are followed as deep as I asked and no deeper, and each one that wasn't followed is listed.
7. Every reference that was found to my provision is either in the quotations or under "Other references to this provision". That list never changes which provisions are quoted.
8. A repealed definition is never chosen, and never hides or ties with one in force. Repealed words in a sentence never change which terms and citations are found in the rest of it.
9. I'm never shown repealed words without being told so.
10. Wording never overrides a mark, and the packet tells me whenever a scope or a reason comes from wording. A definition of a word in my provision never drops out because of its wording without being named.
11. Words that are listed as perhaps citing another law never bring in a provision of this one.
12. Adding a description after a cited number never loses a reference, or turns another law's into this one's.

## Other rules
These are the rules that neither SPEC.md nor README.md gives.

### Scopes
- Two scopes tie if they overlap and neither holds the other. A Part, or the whole law, is wider than any list of provisions inside it, even a complete one.
- Scope is judged where the word stands. The words of a definition are also read with any definition that covers all of its scope, so definitions for Part 3 use one another even if they stand in section 2.
- The `scope` attribute may be in any namespace, and each address in it has to begin with `#`. On a table's cell, `row`, `col`, `rowgroup` and `colgroup` are no mark, so the nearest other one applies. If a definition has no scope, the packet says that none is marked.
- A scope that names a missing or repeated eId makes the whole law unusable, since guessing could show the wrong meaning. A reference to one is only listed.
- An eId on something that isn't a provision, such as a `p`, stands for the provision around it. As a scope, it has to hold all that provision's words but its number and heading, or the law is refused. It then counts as that provision, but doesn't reach a marked term in the number or heading. Notes, deleted words and punctuation count as words, and pictures don't. An entry in a run of definitions counts as a provision, and a row of a table whose cells span rows doesn't.

### Terms and definitions
- Terms match as whole words, whatever their case, with a hyphen or a space between them. Square brackets in the law, as around amended words, don't part a term. src/lexicon.stet lists the plurals that are known. Numbers and headings are searched only for marked terms.
- Notes and deleted words are no part of a term, a citation, a heading in a list of references, the law's title or a reference's name. A subscript or a superscript is. Each note, deletion and repeal in mid-sentence is searched for terms by itself, and our own labels aren't searched.
- A longer term hides one inside it only where the longer one applies, and not in a note that interrupts it. The words of a marked `<term>` are searched too, so "business day", marked as "working day", also brings in "day".
- A singular and a plural that are both defined, such as "damage" and "damages", don't displace each other.
- A definition is the whole provision that holds its `<def>`, so two `<def>`s in one provision aren't listed as competing.
- A `<def>` in a list's introduction, or in an unnumbered introduction, reaches as far as it would from a `p` before the list. So it's held by the provision around that list, unless the list has a number or is all that follows. Asking for a list that has such a `<def>`, or following a reference to it, brings the whole definition.
- In a run of unnumbered definitions, each reaches up to the next. The run is quoted whole if it isn't plain where a paragraph belongs: a sentence between two definitions, words after the last, a list or a table after a finished clause, or a `<def>` partway through another definition.
- A `<def>` in a note, in deleted text or in text that's quoted for another law defines nothing.

### Introductions
- An item of a list inside an `intro` or a `wrapUp` is no item of the outer list, so it can be quoted without its neighbors.
- An unnumbered introduction is quoted whole, and the reason for it is given under the provision around it. It may end in a hyphen, and notes, deleted or repealed words and a square bracket may follow its dash. Its list may open an unnumbered provision, but not the body or another grouping, so a preamble introduces no section.

### References
- Definitions cost no depth, so those of the terms inside a definition are included too. A reference costs one wherever it's quoted, even in a definition or in introductory words.
- Links (`a`), `componentRef`, `documentRef`, `affectedDocument` and `relatedDocument` count as references.
- A reference's address may be `#sec_4` or `~sec_4`, alone or after one of the law's own addresses. Those are the `FRBRthis` and `FRBRuri` values at any level of the main document's `identification`, and not an attachment's. They're compared exactly, and one with no `~` or `#` after it points outside the file.
- A marked reference counts among the "Other references to this provision" even in text that's quoted for another law. Only the lines that begin with `>` count as quotations. So a reference in a heading that's shown only in a title is in that list, though it's also followed, or listed as not followed.
- That list is left out if it's empty. Its entries are in the order of their words, and those that are alike appear once. Each gives the reference's words, its provision, and that one's heading or else the nearest around it.
- An entry has "(in deleted words)" if the reference is in deleted words, or its own are all deleted. Then it has "(has repealed words)" if any of the reference's words, of the heading, or of a term or heading in its citation are repealed. "(read from its wording)" comes last.

### Repeals
- A repealed `<def>`, or one whose words are all repealed, has no scope to check and isn't a use of its term. It still begins an entry in a run of definitions, which can be asked for by that term.
- A repeal in mid-sentence is labeled wherever the sentence stands, even in a cell, a bare `li` or another repeal, and a heading keeps that label in a title and in the list of provisions. A mark on a provision isn't labeled, and nor is one on a whole `p`, number, heading or cell, unless that's in a note.
- A repeal that has a space at each end still parts the words around it.
- A number or a marked `<term>` goes by its words in force, as a defined term does, unless that leaves it no number or no words. Repealed words in a `<def>` aren't a use of a term.
- A marked reference's words and an entry's heading keep their repealed words, unless those would run into others, as a repealed "3" does into an inserted "4". Then only the words in force are given.
- "Marked as repealed" names the outermost marked element around each repealed word in an excerpt or its title, in the law's order. One with no citation of its own, such as a `p`, is "part of section 4", and several with one name share a line. A mark on the whole document is "the law".
- Repealed words are no part of the law's title, unless the whole law is repealed. In the list of provisions, a line that shows a repealed heading or term ends in "(has repealed words)". A citation is a name, and not the law's words, so a bare "section 4" isn't flagged there or in a packet's reasons.

### Citations
- A citation, as it's listed, finds its own provision, even if a law has both "4A" and "4 A". There are two exceptions. It's refused if another provision has the same citation, or one that differs only in case, as "1(A)" does from "1(a)". And if it's spelled just as an eId is, it finds the provision with that eId.
- Sections get their numbered groupings in their citations only if a namesake, whatever its case or spacing, is in another grouping. So two in one Chapter, or in Chapters with no numbers, share a citation. If a section 1 is in no Chapter, "section 1" finds that one, and "1" lists them all.
- A number that begins with a digit and has no "§" is cited with its kind, as in "article 3 bis". One of several words can be asked for without its kind, even a Part's.
- A provision that's quoted for another law is cited as in "section 1, quoted text(3)", and never gives this law its title.

### Printing
- Quotations are rewrapped at spaces. Notes, deletions, superscripts and subscripts are labeled in square brackets, pictures and formulas are marked as not shown, and a table's cells are set between bars. The law's own omissions and blanks are labeled too, as are merged cells. A table with a cell that spans rows is only quoted whole. Control characters and direction marks are spelled out, as in `[U+202E]`. Metadata and tables of contents are left out.
- A line of a title that would begin with `>` is indented by a space, so that it can't pass for a quotation.
- After the first excerpt, the others are in the law's order.

### Reading with `--wording`
- A provision is of the kind that its number names, as in "Part 2", or else of its element's. An attachment with no number is a Schedule if its citation begins or ends with that word, so an Annex isn't one. A list's item counts as a paragraph and as a subparagraph. An item is an `item`, `li`, `point` or `indent`, or any provision directly in a list.
- "Sub-paragraph" and "sub-section" are read as one word. Notes, square brackets and raised note marks don't part a phrase or a citation, but the end of a `p` or a cell does, and so does text quoted for another law. A `crossHeading` is a heading, and a superscript's or subscript's own words aren't read.
- A scope is read as if repealed words weren't there. A reference in repealed words is followed, as a marked one is.

### Scopes from wording
- The last phrase before a `<def>` in the same `p` gives its scope, or else the nearest in the words that introduce it. If that one runs on with no punctuation, an earlier one isn't tried. A quotation mark or a round bracket is punctuation.
- The words that introduce a definition are those before it in its own provision, and then in each one around it. Another definition's paragraph in its own provision doesn't count, unless it ends in a dash or a colon just before a definition. Nor does another row's `td`.
- "This paragraph" is the one around the phrase, and not around the definition. So "In this paragraph—" over a list of definitions doesn't confine each to its own item.
- A definition that's only partly quoted can be named as left out by its wording. A term inside a longer one that applies isn't a use for that list either.

### References from wording
- A citation is sought in the provision around its words, and then in each wider one until one holds that kind and first number. No search enters a Schedule from outside.
- A bracketed first number isn't sought beyond its section or article. From words that are in neither, it's sought through the whole law. So "subsection (2)" in a Schedule finds the law's subsection (2) if it has just one.
- A number that begins with a digit takes in "3A", "3.1", "3-5" and "3 bis". A superscript on it is part of it if any provision is numbered so. Case matters only in numbers that begin with a letter, and "Part IV" isn't Part 4.
- A first number finds a provision whether or not that one's number has brackets, but in one place to look, those that are written alike come first. Each later bracket goes down one numbered level, so "section 3(b)" doesn't find 3(1)(b).
- The place after an "of" has to be one provision, so "subsection (1) of sections 2 and 3" is listed as not fitting.
- After a Schedule's number, a "to" that makes no range counts as "of" in all these rules, even in "paragraph 2 of Schedule 1 to the Rates Act". After "of this Act" or "of this KIND", a further "of" doesn't point to another law.
- "And/or" joins numbers too. A bracket that's joined to a number replaces the last of its style in that number, so in "section 3(1)(a) and (2)" the second is 3(2).
- A range's dash may be a hyphen, an en dash or an em dash, spaced or not. It makes no range before a bracket with letters, unless the number before it has one too. So "under section 3(1)—(a) pay" cites just 3(1).
- A repeated kind makes no range anywhere in a citation that's directly after "in", even after its "of". Nor does it carry a range on, so "sections 1 to 3 to section 5" is two citations.
- A description in brackets, as in "sections 4 (fees (general)) and 5 (costs)", ends no list or range, and citations inside it are read too. A number may have several, but a bracket that's never closed isn't one. A description before an "of" is listed if the place after it is, as in "section 4 (fees) of this Part".
- Up to five letters or digits in brackets are part of the number, and not a description, if no space comes first or if they could number an item.
- A marked number in a list of numbers is left to its mark. A marked reference after "of" gives no place to look, so the citation before it may be in another law.
- A citation is listed with the places that follow its "of", in the order of the words, among the marked references. It has a number in angle brackets only if it makes several references. One that may be in another law is listed once. A range that runs backward is listed as a marked one is.
