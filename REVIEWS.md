# Reviews

## 2027-01-07, of commit 890b382
I ran the built program on about 60 ways to word a citation, and on other references in headings, notes, tables, Schedules, deleted and repealed words and text quoted for another law. I also tried one law inside another, repeated numbers, UTF-16, entities, a file cut short, deep nesting and its own output. 1,500 randomly nested laws gave no panic, and the slowest large law (a Schedule of 40,000 paragraphs) took 5 seconds. No published law was at hand.

### Bugs, worst first
Bugs 1 and 2 use this law, with other words in place of WORDS, and `--wording`:

```xml
<akomaNtoso><act><body>
<section><num>1.</num><content><p>WORDS</p></content></section>
<section><num>3.</num>
  <subsection><num>(1)</num><content><p>One.</p></content></subsection>
  <subsection><num>(2)</num><content><p>Two.</p></content></subsection>
  <subsection><num>(3)</num><content><p>Three.</p></content></subsection>
</section>
<section><num>4.</num><content><p>Four.</p></content></section>
<section><num>5.</num><content><p>Five.</p></content></section>
</body></act></akomaNtoso>
```

**1. A range with a dash after a bracket is cut to its first number, with no warning.**
- Input: "Section 3(1)–(3) does not apply to a hotel.", and `tmp/main law.xml 1 --wording`.
- Right answer: the range is under "References not followed", since README.md says that a range with a dash is "only listed". Following all of it would do too.
- What it did: it quotes 3(1) alone, and under "References not followed" says "None of those that were found". The packets for 3(2) and 3(3) don't mention section 1, and that for 3(1) gives the words as “Section 3(1)”.
- With "See section 3(1)–(3) of the Rates Act.", it should only list the citation, as perhaps another law's. It quotes this law's 3(1), and puts section 1 among 3(1)'s other references.
- "3(1)-(3)", "3(1)(a)–(c)", "sections 3 – 5", "sections 3—5" and "Parts II–III" are cut the same way. "Sections 3–5" is listed, as promised.

**2. A description in brackets ends a list of numbers, and hides its "of".**
- Input: "See sections 4 (fees) and 5 (costs) of the Rates Act.", and `tmp/main law.xml 1 --wording`.
- Right answer: it's only listed, as perhaps another law's. NOTES.md says that words in brackets after a space "don't hide an 'of'", and README.md that any such "of" makes a citation only listed.
- What it did: it quotes this law's section 4, and lists nothing. Section 4's packet has “sections 4”, in section 1, among its other references. "Schedules 1 (forms) and 2 (fees) to the Rates Act" brings in Schedule 1 likewise, and "section 4 (fees (general)) of the Rates Act" section 4.
- With "Sections 4 (fees) and 5 (costs) do not apply to a hotel.", each number should be a reference. Section 5 is neither quoted nor listed, and its own packet doesn't mention section 1.

**3. Repealed words inside a term hide its definition, and are shown with no flag.**
```xml
<akomaNtoso><act><body><section><num>1.</num><content>
<p>“<def>dwelling<span status="removed"> house</span></def>” means a home let under <ref href="#s3">section 3</ref>;</p>
<p>“<def>pet</def>” means a cat.</p></content></section>
<section eId="s3"><num>3.</num><content><p>A dwelling must be dry.</p></content></section>
</body></act></akomaNtoso>
```
- Input: that law, and `tmp/main law.xml 3`.
- Right answer: the term in force is "dwelling", so its definition is quoted (NOTES.md's rule 2), as it is if `del` replaces the `span`. Any line that shows the repealed "house" says so (rule 8). NOTES.md asks for "(has repealed words)" if any words of a cited term are repealed.
- What it did: it quotes no definition, and ends with `- “section 3”, in section 1, definition of “dwelling house”.` The list of provisions has that name with no flag too.

### For the owner to decide
I saw each of these. They follow the written rules, or fall where those are silent, but could hurt a reader.

**An override that its provision's packet doesn't mention.** The packet then looks just like one that nothing refers to, and only README.md warns of that. Should the packet warn too, or list doubtful references?
- "A reference in Schedule 1 to section 4 includes a hotel" is read as "Schedule 1 of section 4", so section 4 isn't told of it. That's a common turn of phrase, and a cost of the new rule for "to".
- `Sections <ref href="#s3">3</ref> to <ref href="#s5">5</ref>` and "section 3 to section 5" leave out section 4. "Sections 3 through 5" and "sections 3, 4, 5" give only section 3. What's left out isn't under "References not followed" either, and README.md names none of these limits.
- "Sections 3 to 5 don't apply" isn't listed for section 3 if the file no longer has a section 5. Nor is "Despite section 3" if the file keeps a repealed section 3 beside the new one.
- "Despite s. 4" and "Despite section 4 of this Ordinance" aren't listed for section 4.

**A wrong provision or meaning.**
- `<del>Despite <ref href="#s3">section 3</ref>,</del>` is listed just as a live override is, and so is a reference in a note. Should those entries have a label? If only the words inside the `ref` are deleted, the entry begins with an empty “”.
- "Section 5 thereof" brings in this law's section 5, and "section 3, subsection (2)" the citing section's own subsection (2). After "The Rates Act is amended as follows", "In section 3, omit…" is listed for this law's section 3.
- In an Act that's set out in a Schedule, "In this Act" and "section 3 of this Act" mean the outer law, so its definitions are applied to the outer law's sections.
- "Except in this Part, “day” means…" is applied to just that Part. Without `--wording`, an "In this Part" definition is applied to every Part. A definition with a status other than "removed" is used with no warning.

**Missing words.** Introductory words that are in a provision of their own, such as an unnumbered `subparagraph` before a `list`, don't come with an item. So "(a) change the locks" is quoted after `[...]`, without "A landlord must not—". A `proviso` beside a subsection is left out the same way.

**Names that are refused.** "3A" doesn't find a section numbered "[3A.", nor "Part 2" one numbered "Part 2—", nor "Article 5" an article that's grouped in a `section`.

## 2027-01-08, of commit 06e28f4
The code is as it was for the last review, so that one's bugs still stand. It dwelt on citations, and this one on definitions, lists and names. I ran the built program on about 40 small laws, with runs of definitions, lists in odd places, amended terms, tables, scopes, titles and numbers that look alike. I also timed 16 runs on large ones, such as 15,000 definitions that use one another, 3,000 ties for one word, and a table of 30,000 rows. None panicked, and the slowest took 4 seconds. No published law was at hand.

### Bugs, worst first
**1. A definition that's written as a list loses the exceptions that follow it.**
```xml
<akomaNtoso><act><body><section><num>1.</num><content><p>In this Act—</p>
<blockList><listIntroduction>“<def>dwelling</def>” means—</listIntroduction>
  <item><num>(a)</num><p>a house, or</p></item><item><num>(b)</num><p>a flat,</p></item></blockList>
<blockList><listIntroduction>but does not include—</listIntroduction>
  <item><num>(c)</num><p>a hotel;</p></item></blockList>
<p>“<def>pet</def>” means a cat.</p></content></section>
<section><num>2.</num><content><p>A dwelling must be dry.</p></content></section>
</body></act></akomaNtoso>
```
- Input: that law, and `tmp/main law.xml 2`.
- Right answer: the definition is quoted with "but does not include— (c) a hotel;". NOTES.md says that in a run of definitions "each reaches up to the next". It is so quoted if "“dwelling” means—" is a `p` before its list.
- What it did: the quotation ends at "(b) a flat," and `[...]`. That mark would be there anyway, for "pet", so nothing tells the reader that hotels are excepted.
- With "a flat." and "But it does not include—", the run should be "quoted whole", as it isn't plain where the second list belongs. That list is still left out, and "pet" is quoted instead.

**2. Words that are repealed in the middle of a sentence bring in the wrong definition or section.** The last review's bug 3 is about a term where it's defined. This is about where it's used.
```xml
<akomaNtoso><act><body><section><num>1.</num><content>
<p>“<def>day</def>” includes a Sunday;</p>
<p>“<def>working day</def>” means Monday to Friday.</p></content></section>
<section><num>2.</num><content><p>Pay within 5 <span status="removed">working </span>days.</p></content></section>
<section><num>3.</num><content><p>Three.</p></content></section>
<section><num>4.</num><content><p>Four.</p></content></section>
<section><num>34.</num><content><p>Thirty-four.</p></content></section>
</body></act></akomaNtoso>
```
- Input: that law, and `tmp/main law.xml 2`.
- Right answer: the words in force are "5 days", so the definition of "day" is quoted (NOTES.md's rule 2), as it is if `del` replaces the `span`.
- What it did: it quotes only "working day", so a reader would miscount the deadline. It does say that "part of section 2" is repealed, but not which part.
- With `5 working <span status="removed">or banking </span>days`, the term in force is "working day", and it quotes only "day". With `5 <span status="removed">weeks</span><ins>days</ins>`, it quotes neither.
- With `Despite section <span status="removed">3</span><ins>4</ins>, pay.` and `--wording`, section 4 should be followed. It prints "Despite section 34", and quotes section 34. With a space before the `ins`, it follows only section 3. Either way section 4 isn't listed, and its own packet doesn't mention section 2.

**3. An item comes without a list that's inside its `intro` or `wrapUp`.**
```xml
<akomaNtoso><act><body><section><num>1.</num>
<intro><p>If the tenant—</p>
  <blockList><item><num>(i)</num><p>keeps a pet, and</p></item><item><num>(ii)</num><p>has been warned,</p></item></blockList>
  <p>the landlord may—</p></intro>
<paragraph><num>(a)</num><content><p>end the lease,</p></content></paragraph>
<wrapUp><p>unless—</p><ul><li>the tenant is ill.</li></ul></wrapUp>
</section></body></act></akomaNtoso>
```
- Input: that law, and `tmp/main law.xml '1(a)'`.
- Right answer: all those words are quoted. SPEC.md says that an item "always comes with its introductory words", and README.md that the words of an `intro` or a `wrapUp` "come with any item". Its exception is only for an introduction that's "beside the list", and not marked as one.
- What it did: it quotes "If the tenant— [...] the landlord may— (a) end the lease, unless— [...]", so every condition is missing. The terms and references in the missing words are neither followed nor listed. A `quotedStructure` in a `listIntroduction` is dropped too.

**4. An attachment's title is given as the law's.**
```xml
<akomaNtoso><act><preface><longTitle><p>An Act about housing</p></longTitle></preface>
<body><section><num>1.</num><content><p>One.</p></content></section></body>
<attachments><attachment><doc name="schedule">
<preface><p><docTitle>Convention on Road Traffic</docTitle></p></preface>
<mainBody><p>Text.</p></mainBody></doc></attachment></attachments></act></akomaNtoso>
```
- Input: that law, and `tmp/main law.xml 1`.
- Right answer: no title, or the Act's own, since section 1 isn't in the Convention.
- What it did: the packet begins "Reading packet for section 1", and then "Convention on Road Traffic".

**5. A citation that's listed doesn't find its provision, if another differs from it only in case.** It's a small matter, since the program says so.
```xml
<akomaNtoso><act><body><section><num>1.</num><content>
<blockList><item><num>(a)</num><p>Small.</p></item></blockList>
<blockList><item><num>(A)</num><p>Capital.</p></item></blockList>
</content></section></body></act></akomaNtoso>
```
- Input: that law, and `tmp/main law.xml 'section 1(A)'`.
- Right answer: the packet for (A). NOTES.md says that "a citation, as it's listed, finds its own provision".
- What it did: it exits with 1, and says "“section 1(A)” could be section 1(a) or section 1(A)". With no eIds, neither can be asked for.

### For the owner to decide
I saw each of these. They follow the written rules, or fall where those are silent or disagree, but could hurt a reader.

**A wrong or missing meaning.**
- NOTES.md says both that "a Part's meaning doesn't reach into a general definition" and that "scope is judged where the word stands". The second wins. So if the general definition of "tenant" stands in Part 1, a packet for Part 2 reads its "dwelling" with Part 1's special meaning, and leaves out the general one. Which rule should win?
- If "tenant" and "tenant notice" are defined, "give the tenant notice of it" brings in only "tenant notice". Should the shorter term be shown too?
- `<def>dwelling<sup>1</sup></def>`, with a note's mark in it, isn't found in "a dwelling". Nor is "tenant(s)" in "a tenant", nor "landlord–tenant agreement" where it's written with a hyphen. Nothing warns of a term that's never found.
- "and “let” is to be read accordingly", in a `p` of its own, is quoted without the definition before it. A definition in a table is quoted without a next row that carries it on, such as "| | but not a holiday |".

**Missing words.**
- A row comes without the column headings if their row has an empty `td` in its corner. So "| Flat | 5 | 9 |" is quoted without "Least" and "Most".
- The items of an `ol` have no numbers or bullets, so "Item 2 is optional" can't be matched to one.
- An `xi:include` is dropped with no `[...]` or label, so a section looks complete when it isn't. A marked reference in a `foreign` table isn't among its target's other references.

**Repeals.** "Part of section 2" doesn't say which words are repealed, and they look like the rest. Should they have a label, as deleted words do? A section whose `content` is marked as removed, and is empty, is shown as just its heading, with no word of the repeal.

**Names.**
- An eId wins over a number. In a file with `id="1"` on section 5, asking for "1" gives section 5, and not section 1. In a law with both "3A" and "3 A", asking for "3A" gives "3 A". The packet's first line does name the one that it chose.
- `section 1, definition of "day"` is refused unless it's typed with curly quotation marks.
