import server/scenarios { CommandResult }
import ./main { run_on }
import ./samples { act, law_of }

// The eId of the scope of the last definition, or else its basis. % stands for a <def> of "fee".
fn scope_in(inside: Str, intro: Str = "", is_wording_read: Bool = true) -> Text {
  body = """
    <part eId='part'><section eId='section'><intro>{intro}</intro>
    <subsection eId='subsection'>{inside.replace("%", "<def>fee</def>")}</subsection>
    <wrapUp><p>That is all in this Part.</p></wrapUp></section></part>
    """
  law = law_of(body, is_wording_read)
  definition = law.definitions[law.definitions.size - 1]
  if definition.basis != :worded { return definition.basis.name }
  law.provisions[definition.scope.spans[0].first].e_id else "act"
}

test "the last phrase before a <def> gives its scope" {
  (words, wanted) = each(
    ("In this Part, % means", "part"),
    ("FOR THE PURPOSE OF THIS SECTION: %", "section"),
    ("For the\n purposes of this\u{a0}subsection, a %", "subsection"),
    ("In this Act, %", "act"),
    ("In this Act, but only in this Part, % is as in this section.", "part"),
    ("In <ref href='#section'>this <b>P</b>art</ref>, %", "part"),
    ("A % is named in this section.", "assumed"),
    ("Within this Part, %", "assumed"),
    ("Because of this Part, %", "assumed"),
  )
  expect scope_in("<p>{words}</p>") == wanted
  expect scope_in("<p>{words}</p>", is_wording_read: false) == "assumed"
}

test "a phrase that runs on, or names nothing around it, leaves the definition as it was" {
  words = each(
    "In this Part and Part 4, %",
    "In this Part [and Part 4], %",
    "In this Part<remark>Added.</remark> and the next, %",
    "In this Part<sup>1</sup> and the next, %",
    "In this Part 4, %",
    "In this section a %",
    "In this section feet are a %",
    "In this section <def>rent</def> is a sum, and %",
    "In this section, and in this Part of the Act, %",
    "In this Chapter, %",
  )
  expect scope_in("<p>{words}</p>", each("", "In this section—")) == "assumed"
}

test "a phrase may run on into the term" {
  term = each("%", "“%”", "<def>“late fee”</def>", "<i>%</i>", "(as amended) a %")
  expect scope_in("<p>In this Part {term} means</p>") == "part"
}

test "the words that introduce a definition are read, nearest first" {
  (inside, wanted) = each(
    ("<p>%</p>", "part"),
    ("<p>In this section—</p><p>%</p>", "section"),
    ("<p>These apply in this section.</p><p><def>a</def>;</p><p>%</p>", "section"),
    ("<p>In this Act—</p><p><def>a</def>;</p><p>In this section—</p><p>%</p>", "section"),
    ("<p>In this Act (the <def>Code</def>)—</p><p>%</p><p>Unless agreed.</p>", "act"),
    ("<p>In this section</p><ul><li>%</li></ul><p>All in this Act.</p>", "section"),
    (
      "<table><tr><th>In this section</th><th>It is</th></tr><tr><td>%</td></tr></table>",
      "section",
    ),
    ("<paragraph eId='p'><p>In this paragraph—</p><ul><li>%</li></ul></paragraph>", "p"),
    ("<ul><li eId='item'>In this subparagraph, %</li></ul>", "item"),
    ("<heading>In this section, %</heading>", "part"),
  )
  expect scope_in(inside, "In this Part—") == wanted
}

test "a neighbor doesn't introduce a definition" {
  inside = each(
    "<p>In this section, <def>a</def> is b.</p><p>%</p>",
    "<p>In this section, <def>a</def> is b.</p><p>%</p><p>Unless agreed.</p>",
    "<p>In this section, <def status='removed'>a</def> is b.</p><p>%</p><p>Unless agreed.</p>",
    "<p>In this section, <def>a</def> is—</p><p>(a) b.</p><p>%</p><p>Unless agreed.</p>",
    "<ul><li>In this section—</li><li>%</li></ul>",
    "<table><tr><td><p>In this section, <def>a</def> is b.</p><p>%</p></td></tr></table>",
    "<table><tr><td rowspan='2'/><td>As in this section.</td></tr><tr><td>%</td></tr></table>",
  )
  expect scope_in(inside) == "assumed"
}

test "words that aren't read, or are repealed, give no scope" {
  inside = each(
    "<num>In this Part,</num><p>%</p>",
    "<heading>In this Part,</heading><p>%</p>",
    "<p><authorialNote><p>In this Part,</p></authorialNote> %</p>",
    "<p><del>In this Part,</del> %</p>",
    "<p><quotedText>In this Part,</quotedText> %</p>",
    "<p>In <quotedText>all of</quotedText> this Part, %</p>",
    "<p><span status='removed'>In this Part,</span> %</p>",
    "<p>In this <span status='removed'>Part</span>, %</p>",
    "<p status='removed'>In this Part—</p><p>%</p>",
  )
  expect scope_in(inside) == "assumed"
  expect scope_in(inside, "In this section—") == "section"
}

test "a phrase is read past a note, and past deleted or repealed words" {
  aside = each(
    "<authorialNote><p>Act,</p></authorialNote>",
    "<del>Act,</del>",
    "<span status='removed'>Act,</span>",
  )
  expect scope_in("<p>In this {aside}Part {aside}, %</p>") == "part"
}

test "wording never overrides a mark" {
  inside = each(
    "<p>In this Part, <def scope='#section'>fee</def></p>",
    "<content scope='#section'><p>In this Part, %</p></content>",
  )
  expect scope_in(inside) == "marked"
}

test "--wording reads scopes, and names the definitions that they leave out" with scenarios {
  body = """
    <section><num>1.</num><content><p>In this Act, unless the context otherwise requires—</p>
      <p>“<def>notice</def>” means a letter;</p>
      <p>“<def>rent</def>” means any sum paid for a home.</p></content></section>
    <part><num>Part 2</num>
    <section><num>2.</num><content>
      <p>In this Part, “<def>rent</def>” does not include a service charge.</p></content></section>
    <section><num>3.</num><content>
      <p>Rent may be raised on notice, without a fee.</p></content></section></part>
    <part><num>Part 3</num>
    <section><num>4.</num><content><p>For the purposes of this Part—</p>
      <p>“<def>rent</def>” includes a pitch charge;</p>
      <p>“<def>site</def>” means land for caravans.</p></content></section>
    <section><num>5.</num><content>
      <p>In this section “<def>fee</def>” includes a gift.</p></content></section></part>
    """
  stdout = """
    Reading packet for section 3
    References are followed to depth 1.

    [1] section 3 (under Part 2)

    > 3.  Rent may be raised on notice, without a fee.

    Why it is here
    - section 3: you asked for it.

    [2] section 1

    > 1.  In this Act, unless the context otherwise requires—
    >     “notice” means a letter;
    >     [...]

    Why it is here
    - section 1: its words introduce or complete what is quoted from it.
    - section 1, definition of “notice”: it defines “notice” for the whole law
      (read from its wording). The term is used in section 3.

    [3] section 2 (under Part 2)

    > 2.  In this Part, “rent” does not include a service charge.

    Why it is here
    - section 2: it defines “rent” for Part 2 (read from its wording). The term is
      used in section 3. It is narrower than section 1, definition of “rent”.

    Definitions left out by their wording
    - section 4, definition of “rent”: it defines “rent” only for Part 3.
    - section 5: it defines “fee” only for section 5.

    References not followed
    - None of those that were found.

    """
  expect run_on(act(body), "3 --wording") == CommandResult { stdout }
}

test "--wording leaves a marked scope, and one that it can't read" with scenarios {
  body = """
    <part><num>Part 1</num>
    <section><num>1.</num><content>
      <p>In this section, “<def scope='#part_2'>rent</def>” means any sum.</p></content></section>
    <section><num>2.</num><content>
      <p>In this Part and the next, “<def>day</def>” means a weekday.</p></content></section>
    <section><num>3.</num><content>
      <p>An “<def>owner</def>” is a person named in this section.</p></content></section></part>
    <part eId='part_2'><num>Part 2</num>
    <section><num>4.</num><content>
      <p>Rent is paid to the owner each day.</p></content></section></part>
    """
  stdout = """
    Reading packet for section 4
    References are followed to depth 1.

    [1] section 4 (under Part 2)

    > 4.  Rent is paid to the owner each day.

    Why it is here
    - section 4: you asked for it.

    [2] section 1 (under Part 1)

    > 1.  In this section, “rent” means any sum.

    Why it is here
    - section 1: it defines “rent” for Part 2. The term is used in section 4.

    [3] section 2 (under Part 1)

    > 2.  In this Part and the next, “day” means a weekday.

    Why it is here
    - section 2: it defines “day” for the whole law (no scope is marked). The term
      is used in section 4.

    [4] section 3 (under Part 1)

    > 3.  An “owner” is a person named in this section.

    Why it is here
    - section 3: it defines “owner” for the whole law (no scope is marked). The
      term is used in section 4.

    References not followed
    - None of those that were found.

    """
  expect run_on(act(body), "4 --wording") == CommandResult { stdout }
}
