# Reviews

## 2027-01-07, of commit 890b382
I ran the built program on about 60 ways to word a citation, and on other references in headings, notes, tables, Schedules, deleted and repealed words and text quoted for another law. I also tried one law inside another, repeated numbers, UTF-16, entities, a file cut short, deep nesting and its own output. 1,500 randomly nested laws gave no panic, and the slowest large law (a Schedule of 40,000 paragraphs) took 5 seconds. No published law was at hand.

### Bugs, worst first
Bugs 1 and 2 use this law, with other words in place of WORDS, and `--wording`:

```xml
<akomaNtoso><act><body>
<section><num>1.</num><content><p>WORDS</p></content></section>
<section><num>3.</num>
  <subsection><num>(1)</num><content><p>One.</p></content></subsection>
  <subsection><num>(2)</num><content><p>Two.</p></content></subsection>
  <subsection><num>(3)</num><content><p>Three.</p></content></subsection>
</section>
<section><num>4.</num><content><p>Four.</p></content></section>
<section><num>5.</num><content><p>Five.</p></content></section>
</body></act></akomaNtoso>
```

**1. A range with a dash after a bracket is cut to its first number, with no warning.**
- Input: "Section 3(1)–(3) does not apply to a hotel.", and `tmp/main law.xml 1 --wording`.
- Right answer: the range is under "References not followed", since README.md says that a range with a dash is "only listed". Following all of it would do too.
- What it did: it quotes 3(1) alone, and under "References not followed" says "None of those that were found". The packets for 3(2) and 3(3) don't mention section 1, and that for 3(1) gives the words as “Section 3(1)”.
- With "See section 3(1)–(3) of the Rates Act.", it should only list the citation, as perhaps another law's. It quotes this law's 3(1), and puts section 1 among 3(1)'s other references.
- "3(1)-(3)", "3(1)(a)–(c)", "sections 3 – 5", "sections 3—5" and "Parts II–III" are cut the same way. "Sections 3–5" is listed, as promised.

**2. A description in brackets ends a list of numbers, and hides its "of".**
- Input: "See sections 4 (fees) and 5 (costs) of the Rates Act.", and `tmp/main law.xml 1 --wording`.
- Right answer: it's only listed, as perhaps another law's. NOTES.md says that words in brackets after a space "don't hide an 'of'", and README.md that any such "of" makes a citation only listed.
- What it did: it quotes this law's section 4, and lists nothing. Section 4's packet has “sections 4”, in section 1, among its other references. "Schedules 1 (forms) and 2 (fees) to the Rates Act" brings in Schedule 1 likewise, and "section 4 (fees (general)) of the Rates Act" section 4.
- With "Sections 4 (fees) and 5 (costs) do not apply to a hotel.", each number should be a reference. Section 5 is neither quoted nor listed, and its own packet doesn't mention section 1.

**3. Repealed words inside a term hide its definition, and are shown with no flag.**
```xml
<akomaNtoso><act><body><section><num>1.</num><content>
<p>“<def>dwelling<span status="removed"> house</span></def>” means a home let under <ref href="#s3">section 3</ref>;</p>
<p>“<def>pet</def>” means a cat.</p></content></section>
<section eId="s3"><num>3.</num><content><p>A dwelling must be dry.</p></content></section>
</body></act></akomaNtoso>
```
- Input: that law, and `tmp/main law.xml 3`.
- Right answer: the term in force is "dwelling", so its definition is quoted (NOTES.md's rule 2), as it is if `del` replaces the `span`. Any line that shows the repealed "house" says so (rule 8). NOTES.md asks for "(has repealed words)" if any words of a cited term are repealed.
- What it did: it quotes no definition, and ends with `- “section 3”, in section 1, definition of “dwelling house”.` The list of provisions has that name with no flag too.

### For the owner to decide
I saw each of these. They follow the written rules, or fall where those are silent, but could hurt a reader.

**An override that its provision's packet doesn't mention.** The packet then looks just like one that nothing refers to, and only README.md warns of that. Should the packet warn too, or list doubtful references?
- "A reference in Schedule 1 to section 4 includes a hotel" is read as "Schedule 1 of section 4", so section 4 isn't told of it. That's a common turn of phrase, and a cost of the new rule for "to".
- `Sections <ref href="#s3">3</ref> to <ref href="#s5">5</ref>` and "section 3 to section 5" leave out section 4. "Sections 3 through 5" and "sections 3, 4, 5" give only section 3. What's left out isn't under "References not followed" either, and README.md names none of these limits.
- "Sections 3 to 5 don't apply" isn't listed for section 3 if the file no longer has a section 5. Nor is "Despite section 3" if the file keeps a repealed section 3 beside the new one.
- "Despite s. 4" and "Despite section 4 of this Ordinance" aren't listed for section 4.

**A wrong provision or meaning.**
- `<del>Despite <ref href="#s3">section 3</ref>,</del>` is listed just as a live override is, and so is a reference in a note. Should those entries have a label? If only the words inside the `ref` are deleted, the entry begins with an empty “”.
- "Section 5 thereof" brings in this law's section 5, and "section 3, subsection (2)" the citing section's own subsection (2). After "The Rates Act is amended as follows", "In section 3, omit…" is listed for this law's section 3.
- In an Act that's set out in a Schedule, "In this Act" and "section 3 of this Act" mean the outer law, so its definitions are applied to the outer law's sections.
- "Except in this Part, “day” means…" is applied to just that Part. Without `--wording`, an "In this Part" definition is applied to every Part. A definition with a status other than "removed" is used with no warning.

**Missing words.** Introductory words that are in a provision of their own, such as an unnumbered `subparagraph` before a `list`, don't come with an item. So "(a) change the locks" is quoted after `[...]`, without "A landlord must not—". A `proviso` beside a subsection is left out the same way.

**Names that are refused.** "3A" doesn't find a section numbered "[3A.", nor "Part 2" one numbered "Part 2—", nor "Article 5" an article that's grouped in a `section`.
