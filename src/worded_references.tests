import server/scenarios { CommandResult }
import ./main { run_on }
import ./samples { act, law_of, prose, report_on, section, see }

// The words of each reference in section 1, in order, with a question mark if it can't be followed.
fn references_in(inside: Str, is_wording_read: Bool = true) -> Text {
  law = law_of(section(1, inside) + section(2, "") + section(3, ""), is_wording_read)
  law.provisions
    .flat_map(provision => provision.references)
    .map(reference => reference.words + if reference.target is :provisions(_) { "" } else { "?" })
    .join("; ")
}

test "numbers, headings, notes, deleted words and quoted text make no references" {
  element = each(
    "num",
    "heading",
    "subheading",
    "crossHeading",
    "authorialNote",
    "remark",
    "del",
    "quotedText",
    "embeddedText",
    "quotedStructure",
    "toc",
  )
  expect references_in("<{element}>{each("section 2", "<p>section 2</p>")}</{element}>") == ""
}

test "a citation is read across markup, notes and deletions" {
  words = each(
    "<i>sec</i>tion\n  <b>2</b>",
    "section<br/>2",
    "section<authorialNote><p>3</p></authorialNote>2",
    "section <del>3</del><ins>2</ins>",
    "<del>sub</del>section 2",
    "section 2<sup><noteRef href='#n'/></sup>",
    "section <span status='removed'>3</span><ins>2</ins>",
  )
  expect references_in(prose(words)) == "section 2"
  expect references_in(prose("{words} of the Rates Act")) == "section 2?"
  expect references_in(prose(words), is_wording_read: false) == ""
}

test "a citation in repealed words is read by itself, and keeps its place among the others" {
  words = "section 1, <b %>section 2, {see(1)}, <i %>section 3</i>,</b> {see(2)}, section 9"
  expect references_in(prose(words.replace("%", "status='removed'")))
    == "section 1; section 2; see 1; section 3; see 2; section 9?"

  repealed = "<span status='removed'>section 2</span>"
  expect references_in(prose("{repealed} of the Rates Act")) == "section 2"
  expect references_in(prose(repealed), is_wording_read: false) == ""
}

test "nothing hides the of that leads to another law" {
  words = each(
    "section 2<remark>Amended.</remark> of the Rates Act",
    "[section 2] of the Rates Act",
    "section 2 of <ref href='#s3'>this Act</ref>",
    "section 2 <ref href='/rates'>of the Rates Act</ref>",
    "section 2 of <quotedText>this Act</quotedText>",
    "section 2 of <del>this Act</del> the Rates Act",
  )
  expect references_in(prose(words)).starts_with("section 2?")
}

test "a citation ends with its paragraph or its cell" {
  inside = each(
    "<p>this section</p><p>2 weeks</p>",
    "<table><tr><td>section</td><td>2</td></tr></table>",
    "<table><tr><td><p>this section</p><p>2 weeks</p></td></tr></table>",
    "<p>section <quotedText>3</quotedText> 2</p>",
  )
  expect references_in(inside) == ""
}

test "a marked reference isn't read again, and keeps its place among the others" {
  words = "section 3, <ref href='/rates'>section <b>2</b></ref>, Section 2<remark>{see(3)}</remark>"
  expect references_in(prose(words) + prose("section 9"))
    == "section 3; section 2?; Section 2; see 3; section 9?"
}

test "a list of another law's sections is one reference" {
  expect references_in(prose("sections 2 and 3 of the Rates Act")) == "sections 2 and 3?"
}

test "a reference from wording is listed by all its words" {
  (words, why) = each(
    ("sections 1 to 2", "it is beyond depth 0"),
    ("sections 2 to 1", "the range ends before it starts"),
    ("subsection (1) of section 2", "it doesn't fit exactly one provision"),
  )
  expect report_on(section(1, prose("See {words}.")) + section(2, ""), is_wording_read: true)
    .ends_with("References not followed - “{words}”, in section 1: {why}.")
}

test "--wording follows references to the depth, even to a repealed provision" with scenarios {
  body = """
    <section><num>1.</num>
      <subsection><num>(1)</num><content>
      <p>Subject to subsection (2), a lease ends under section 2(b).</p></content></subsection>
      <subsection status='removed'><num>(2)</num><content>
      <p>No lease ends in winter.</p></content></subsection>
      <subsection><num>(3)</num><content>
      <p>Keys are given back.</p></content></subsection></section>
    <section><num>2.</num>
      <content><blockList><listIntroduction>A lease is ended—</listIntroduction>
      <item><num>(a)</num><p>by hand; or</p></item>
      <item><num>(b)</num>
      <p>if paragraph (a) fails, under section 3.</p></item></blockList></content></section>
    <section><num>3.</num>
      <subsection><num>(1)</num><content><p>Post may be used.</p></content></subsection>
      <subsection><num>(2)</num><content><p>Email may not.</p></content></subsection></section>
    """
  stdout = """
    Reading packet for section 1(1)
    References are followed to depth 1.

    [1] section 1

    > 1.
    >     (1) Subject to subsection (2), a lease ends under section 2(b).
    >     (2) No lease ends in winter.
    >     [...]

    Marked as repealed
    - section 1(2).

    Why it is here
    - section 1(1): you asked for it.
    - section 1(2): it seems to be referred to in section 1(1).

    [2] section 2

    > 2.  A lease is ended—
    >     [...]
    >     (b) if paragraph (a) fails, under section 3.

    Why it is here
    - part of section 2: its words introduce or complete what is quoted from it.
    - section 2(b): it seems to be referred to in section 1(1).

    References not followed
    - “paragraph (a)”, in section 2(b): it is beyond depth 1.
    - “section 3”, in section 2(b): it is beyond depth 1.

    """
  expect run_on(act(body), "1(1) --wording") == CommandResult { stdout }
}

test "--wording makes a reference of each number or range" with scenarios {
  body = """
    <section><num>1.</num><content><p>See sections 2, 9 and 3 to 5.</p>
      <p>Section 6(1) and (2) apply.</p>
      <p>Under section 2, 5 weeks must pass.</p></content></section>
    <section><num>2.</num><content><p>Text.</p></content></section>
    <section><num>3.</num><content><p>Text.</p></content></section>
    <section><num>4.</num><content><p>Text.</p></content></section>
    <section><num>5.</num><content><p>Text.</p></content></section>
    <section><num>6.</num>
      <subsection><num>(1)</num><content><p>One.</p></content></subsection>
      <subsection><num>(2)</num><content><p>Two.</p></content></subsection></section>
    """
  stdout = """
    Reading packet for section 1
    References are followed to depth 0.

    [1] section 1

    > 1.  See sections 2, 9 and 3 to 5.
    >     Section 6(1) and (2) apply.
    >     Under section 2, 5 weeks must pass.

    Why it is here
    - section 1: you asked for it.

    References not followed
    - “sections 2, 9 and 3 to 5” <2>, in section 1: it is beyond depth 0.
    - “sections 2, 9 and 3 to 5” <9>, in section 1: it doesn't fit exactly one
      provision.
    - “sections 2, 9 and 3 to 5” <3 to 5>, in section 1: it is beyond depth 0.
    - “Section 6(1) and (2)” <6(1)>, in section 1: it is beyond depth 0.
    - “Section 6(1) and (2)” <6(2)>, in section 1: it is beyond depth 0.
    - “section 2”, in section 1: it is beyond depth 0.

    """
  expect run_on(act(body), "1 --wording --depth 0") == CommandResult { stdout }
}

test "--wording looks where an of says to, and only lists another law's section" with scenarios {
  body = """
    <section><num>1.</num><content>
      <p>See subsection (2) of section 2, and section 3 of this Act.</p>
      <p>See also section 4 of the Rates Act.</p>
      <p>This is subject to subsection (1).</p></content></section>
    <section><num>2.</num>
      <subsection><num>(1)</num><content><p>One.</p></content></subsection>
      <subsection><num>(2)</num><content><p>Two.</p></content></subsection></section>
    <section><num>3.</num><content><p>Three.</p></content></section>
    <section><num>4.</num><content><p>Four.</p></content></section>
    """
  stdout = """
    Reading packet for section 1
    References are followed to depth 1.

    [1] section 1

    > 1.  See subsection (2) of section 2, and section 3 of this Act.
    >     See also section 4 of the Rates Act.
    >     This is subject to subsection (1).

    Why it is here
    - section 1: you asked for it.

    [2] section 2

    > 2.
    >     [...]
    >     (2) Two.

    Why it is here
    - section 2(2): it seems to be referred to in section 1.

    [3] section 3

    > 3.  Three.

    Why it is here
    - section 3: it seems to be referred to in section 1.

    References not followed
    - “section 4”, in section 1: it may be in another law.
    - “subsection (1)”, in section 1: it doesn't fit exactly one provision.

    """
  expect run_on(act(body), "1 --wording") == CommandResult { stdout }
}

test "--wording takes the nearest section with a number, and finds a Schedule's paragraph"
    with scenarios {
  body = """
    <chapter><num>Chapter 1</num>
    <section><num>1.</num><content><p>Homes are dry.</p></content></section>
    <section><num>3.</num><content><p>Homes are warm.</p></content></section></chapter>
    <chapter><num>Chapter 2</num>
    <section><num>1.</num><content><p>Shops are lit.</p></content></section>
    <section><num>2.</num><content>
      <p>See section 1, section 3 and paragraph 2 of Schedule 1.</p></content></section></chapter>
    <chapter><num>Chapter 3</num>
    <section><num>3.</num><content><p>Farms are fenced.</p></content></section></chapter>
    <hcontainer name='schedule'><num>Schedule 1</num>
      <paragraph><num>1.</num><content><p>Gas is checked.</p></content></paragraph>
      <paragraph><num>2.</num><content><p>Wires are checked.</p></content></paragraph></hcontainer>
    """
  stdout = """
    Reading packet for section 2
    References are followed to depth 1.

    [1] section 2 (under Chapter 2)

    > 2.  See section 1, section 3 and paragraph 2 of Schedule 1.

    Why it is here
    - section 2: you asked for it.

    [2] Chapter 2, section 1 (under Chapter 2)

    > 1.  Shops are lit.

    Why it is here
    - Chapter 2, section 1: it seems to be referred to in section 2.

    [3] Schedule 1

    > Schedule 1
    >     [...]
    >     2.  Wires are checked.

    Why it is here
    - Schedule 1, paragraph 2: it seems to be referred to in section 2.

    References not followed
    - “section 3”, in section 2: it doesn't fit exactly one provision.

    """
  expect run_on(act(body), "2 --wording") == CommandResult { stdout }
}

test "--wording only lists a Schedule to another law" with scenarios {
  body = """
    <section><num>1.</num><content><p>See Schedule 1 to the Rates Act.</p>
      <p>See also Schedule 2 to this Act.</p>
      <p>Send notice under section 2 to the owner.</p></content></section>
    <section><num>2.</num><content><p>Two.</p></content></section>
    <hcontainer name='schedule'><num>Schedule 1</num>
      <paragraph><num>1.</num><content><p>Gas is checked.</p></content></paragraph></hcontainer>
    <hcontainer name='schedule'><num>Schedule 2</num>
      <paragraph><num>1.</num><content><p>Wires are checked.</p></content></paragraph></hcontainer>
    """
  stdout = """
    Reading packet for section 1
    References are followed to depth 1.

    [1] section 1

    > 1.  See Schedule 1 to the Rates Act.
    >     See also Schedule 2 to this Act.
    >     Send notice under section 2 to the owner.

    Why it is here
    - section 1: you asked for it.

    [2] section 2

    > 2.  Two.

    Why it is here
    - section 2: it seems to be referred to in section 1.

    [3] Schedule 2

    > Schedule 2
    >     1.  Wires are checked.

    Why it is here
    - Schedule 2: it seems to be referred to in section 1.

    References not followed
    - “Schedule 1”, in section 1: it may be in another law.

    """
  expect run_on(act(body), "1 --wording") == CommandResult { stdout }
}

test "--wording reads a citation past its descriptions" with scenarios {
  body = """
    <section><num>1.</num>
      <content><p>Sections 6 (fees under section 3) and 7 (costs) do not apply.</p>
      <p>See sections 4 (fees) and 5 (costs) of the Rates Act.</p>
      <p>See section 4 (fees (general)) of the Rates Act.</p>
      <p>See Schedules 1 (forms) and 2 (fees) to the Rates Act.</p></content></section>
    <section><num>3.</num><content><p>Three.</p></content></section>
    <section><num>4.</num><content><p>Four.</p></content></section>
    <section><num>5.</num><content><p>Five.</p></content></section>
    <section><num>6.</num><content><p>Six.</p></content></section>
    <section><num>7.</num><content><p>Seven.</p></content></section>
    <hcontainer name='schedule'><num>Schedule 1</num><content><p>Forms.</p></content></hcontainer>
    <hcontainer name='schedule'><num>Schedule 2</num><content><p>Fees.</p></content></hcontainer>
    <hcontainer name='schedule'><num>Schedule 3</num><content><p>Maps.</p></content></hcontainer>
    """
  stdout = """
    Reading packet for section 1
    References are followed to depth 1.

    [1] section 1

    > 1.  Sections 6 (fees under section 3) and 7 (costs) do not apply.
    >     See sections 4 (fees) and 5 (costs) of the Rates Act.
    >     See section 4 (fees (general)) of the Rates Act.
    >     See Schedules 1 (forms) and 2 (fees) to the Rates Act.

    Why it is here
    - section 1: you asked for it.

    [2] section 3

    > 3.  Three.

    Why it is here
    - section 3: it seems to be referred to in section 1.

    [3] section 6

    > 6.  Six.

    Why it is here
    - section 6: it seems to be referred to in section 1.

    [4] section 7

    > 7.  Seven.

    Why it is here
    - section 7: it seems to be referred to in section 1.

    References not followed
    - “sections 4 (fees) and 5”, in section 1: it may be in another law.
    - “section 4”, in section 1: it may be in another law.
    - “Schedules 1 (forms) and 2”, in section 1: it may be in another law.

    """
  expect run_on(act(body), "1 --wording") == CommandResult { stdout }
}

test "--wording reads a range with a dash, a through or a repeated kind" with scenarios {
  body = """
    <section><num>1.</num><content><p>Section 2(1)–(3) does not apply to a hotel.</p>
      <p>See section 2(1)-(3) of the Rates Act.</p><p>See sections 3 – 5.</p>
      <p>See sections 3 through 5.</p><p>See section 3 to section 5.</p>
      <p>See Schedule 1 to Schedule 3.</p><p>See sections 3–5.</p>
      <p>A reference in section 7 to section 3 includes a hotel.</p></content></section>
    <section><num>2.</num><subsection><num>(1)</num><content><p>One.</p></content></subsection>
      <subsection><num>(2)</num><content><p>Two.</p></content></subsection>
      <subsection><num>(3)</num><content><p>Three.</p></content></subsection></section>
    <section><num>3.</num><content><p>Three.</p></content></section>
    <section><num>4.</num><content><p>Four.</p></content></section>
    <section><num>5.</num><content><p>Five.</p></content></section>
    <section><num>6.</num><content><p>Six.</p></content></section>
    <section><num>7.</num><content><p>Seven.</p></content></section>
    <hcontainer name='schedule'><num>Schedule 1</num><content><p>Forms.</p></content></hcontainer>
    <hcontainer name='schedule'><num>Schedule 2</num><content><p>Fees.</p></content></hcontainer>
    <hcontainer name='schedule'><num>Schedule 3</num><content><p>Maps.</p></content></hcontainer>
    """
  stdout = """
    Reading packet for section 1
    References are followed to depth 0.

    [1] section 1

    > 1.  Section 2(1)–(3) does not apply to a hotel.
    >     See section 2(1)-(3) of the Rates Act.
    >     See sections 3 – 5.
    >     See sections 3 through 5.
    >     See section 3 to section 5.
    >     See Schedule 1 to Schedule 3.
    >     See sections 3–5.
    >     A reference in section 7 to section 3 includes a hotel.

    Why it is here
    - section 1: you asked for it.

    References not followed
    - “Section 2(1)–(3)”, in section 1: it is beyond depth 0.
    - “section 2(1)-(3)”, in section 1: it may be in another law.
    - “sections 3 – 5”, in section 1: it is beyond depth 0.
    - “sections 3 through 5”, in section 1: it is beyond depth 0.
    - “section 3 to section 5”, in section 1: it is beyond depth 0.
    - “Schedule 1 to Schedule 3”, in section 1: it is beyond depth 0.
    - “sections 3–5”, in section 1: it doesn't fit exactly one provision.
    - “section 7”, in section 1: it is beyond depth 0.
    - “section 3”, in section 1: it is beyond depth 0.

    """
  expect run_on(act(body), "1 --wording --depth 0") == CommandResult { stdout }
}

test "a repealed citation sees no later of, and a repeated kind after in makes no range"
    with scenarios {
  body = """
    <section><num>1.</num>
      <content><p>See <span status='removed'>section 2 </span>section 4 of the Rates Act.</p>
      <p>The duties in section 3 through section 5 apply.</p></content></section>
    <section><num>2.</num><content><p>Two.</p></content></section>
    <section><num>3.</num><content><p>Three.</p></content></section>
    <section><num>4.</num><content><p>Four.</p></content></section>
    <section><num>5.</num><content><p>Five.</p></content></section>
    """
  stdout = """
    Reading packet for section 1
    References are followed to depth 0.

    [1] section 1

    > 1.  See [repealed: section 2] section 4 of the Rates Act.
    >     The duties in section 3 through section 5 apply.

    Marked as repealed
    - part of section 1.

    Why it is here
    - section 1: you asked for it.

    References not followed
    - “section 2”, in section 1: it is beyond depth 0.
    - “section 4”, in section 1: it may be in another law.
    - “section 3”, in section 1: it is beyond depth 0.
    - “section 5”, in section 1: it is beyond depth 0.

    """
  expect run_on(act(body), "1 --wording --depth 0") == CommandResult { stdout }
}
