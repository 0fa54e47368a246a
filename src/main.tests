// These tests run the real main on a simulated machine.
import server/scenarios { CommandResult, run_command }
import ./samples { act, define, prose, section, see }

const tenancies: [u8] = embed "../examples/tenancies.xml"
const narrowest: [u8] = embed "../examples/narrowest.txt"
const competing: [u8] = embed "../examples/competing.txt"

fn with_tool(scene: fn()) {
  scenarios.run(main, autostart: false, files: [("law.xml", tenancies)], scene)
}

// Runs the command on a law, which it reads from standard input.
pub fn run_on(source: Str, arguments: Str) -> CommandResult {
  var outcome = CommandResult {}
  with_tool(() => { outcome = run_command("- {arguments}", input: source) })
  outcome
}

pub fn refusal(exit_code: u8, message: Str) -> CommandResult {
  CommandResult { exit_code, stderr: "packet: {message}\n" }
}

test "a law's provisions are listed" with scenarios {
  with_tool(() => {
    expect run_command("law.xml").stdout.lines().first_items(7) == [
      "Part 1: General [part_1]",
      "  section 1: Interpretation [sec_1]",
      "    section 1, definition of “day”",
      "    section 1, definition of “home”",
      "    section 1, definition of “landlord”",
      "    section 1, definition of “visitor”",
      "Part 2: Deposits [part_2]",
    ]
  })
}

test "a law can't control the terminal" with scenarios {
  with_tool(() => {
    expect run_command("-", input: act(section(1, "<heading>a&#x9b;2J&#x202e;b</heading>")))
      == CommandResult { stdout: "section 1: a[U+009B]2J[U+202E]b [s1]\n" }
  })
}

test "a law that can't be used is refused" with scenarios {
  with_tool(() => {
    expect run_command("x") == refusal(2, "\"x\": no such file or folder")
    expect run_command("-", input: "<a>")
      == refusal(1, "the law can't be read as XML: no element found: line 1, column 3")
    expect run_command("-", input: "<a/>")
      == refusal(1, "the law's root is <a>, and not <akomaNtoso>")
    expect run_command("-", input: act(section(1, define("day", "#s9"))))
      == refusal(1, "the scope of “day” can't be <#s9>: it names no provision of this law")
    expect run_command("-", input: "<a>".repeat(1001) + "</a>".repeat(1001))
      == refusal(1, "the law's elements are nested more than 1000 deep")
  })
}

test "a name has to fit exactly one provision" with scenarios {
  with_tool(() => {
    expect run_command("law.xml '3(2)'").stdout.starts_with("Reading packet for section 3(2)\n")
    expect run_command("law.xml 9")
      == refusal(1, "the law has no provision “9”; leave it out to list them")
    expect run_command("- 1", input: act(section(1, "") + "<rule eId='r1'><num>1</num></rule>"))
      == refusal(1, "“1” could be section 1 [s1] or rule 1 [r1]")
  })
}

test "the command follows references to the depth that it's given, or else to 1" with scenarios {
  chain = act(List.filled_by(5, n => section(n, prose(see((n + 1) % 5)))).join(""))
  (option, depth) = each(("", 1), ("-d 0", 0), ("--depth 2", 2), ("--depth 3", 3))
  with_tool(() => {
    printed = run_command("- s0 {option}", input: chain).stdout.lines()
    expect printed.filter(line => line.starts_with(">")).map(line => copy line)
      == List.filled_by(depth + 1, n => "> {n}   see {n + 1}")
    expect printed.last_items(4).map(line => copy line) == [
      "- “see {depth + 1}” <#s{depth + 1}>, in section {depth}: it is beyond depth {depth}.",
      "",
      "Other references to this provision",
      "- “see 0”, in section 4.",
    ]
  })
}

test "the example packets are printed in full" with scenarios {
  with_tool(() => {
    expect run_command("law.xml '3(1)(b)'") == CommandResult { stdout: narrowest.utf8_lossy() }
    expect run_command("law.xml '4(2)' -d 0") == CommandResult { stdout: competing.utf8_lossy() }
  })
}

test "a repealed definition displaces nothing, and a repealed section is flagged" with scenarios {
  body = """
    <section eId='sec_1'><num>1.</num>
      <content><p>In this Act, “<def>rent</def>” means any sum paid for a home.</p></content></section>
    <part eId='part_2'><num>Part 2</num>
    <section eId='sec_2' status='removed'><num>2.</num>
      <content><p>In this Part, “<def scope='#part_2'>rent</def>” does not include a service charge.</p></content></section>
    <section eId='sec_3'><num>3.</num>
      <content><p>Rent may be raised under <ref href='#sec_4'>section 4</ref>.</p></content></section>
    <section eId='sec_4' status='removed'><num>4.</num>
      <content><p>No notice is needed.</p></content></section>
    </part>
    """
  stdout = """
    Reading packet for section 3
    References are followed to depth 1.

    [1] section 3 (under Part 2)

    > 3.  Rent may be raised under section 4.

    Why it is here
    - section 3: you asked for it.

    [2] section 1

    > 1.  In this Act, “rent” means any sum paid for a home.

    Why it is here
    - section 1: it defines “rent” for the whole law (no scope is marked). The
      term is used in section 3.

    [3] section 4 (under Part 2)

    > 4.  No notice is needed.

    Marked as repealed
    - section 4.

    Why it is here
    - section 4: it is referred to in section 3.

    References not followed
    - None of those that the file marks.

    """
  expect run_on(act(body), "3") == CommandResult { stdout }
}

test "the outermost repealed elements are named" with scenarios {
  body = """
    <section eId='sec_1'><num>1.</num><heading>Entry</heading>
    <subsection eId='sec_1__subsec_1'><num>(1)</num>
      <content><p>An owner may enter by day.</p><p status='removed'>No warning is needed.</p></content></subsection>
    <subsection eId='sec_1__subsec_2' status='removed'><num>(2)</num>
      <content><p>An owner may enter by night.</p></content></subsection>
    <subsection eId='sec_1__subsec_3' status='edited'><num>(3)</num>
      <content><p>See <ref href='#sec_2'>section 2</ref>.</p></content></subsection></section>
    <part eId='part_2' status='removed'><num>Part 2</num><heading>Keys</heading>
    <section eId='sec_2' status='removed'><num>2.</num>
      <content><p>An owner may keep a key.</p></content></section>
    <section eId='sec_3'><num>3.</num><content><p>Locks may be changed.</p></content></section>
    </part>
    """
  stdout = """
    Reading packet for section 1
    References are followed to depth 1.

    [1] section 1

    > 1.  Entry
    >     (1) An owner may enter by day.
    >         No warning is needed.
    >     (2) An owner may enter by night.
    >     (3) See section 2.

    Marked as repealed
    - part of section 1(1).
    - section 1(2).

    Why it is here
    - section 1: you asked for it.

    [2] section 2 (under Part 2 Keys)

    > 2.  An owner may keep a key.

    Marked as repealed
    - Part 2.

    Why it is here
    - section 2: it is referred to in section 1(3).

    References not followed
    - None of those that the file marks.

    """
  expect run_on(act(body), "1") == CommandResult { stdout }
}

const two_chapters = """
  <chapter><num>Chapter 1</num><heading>Homes</heading>
  <section><num>1.</num><content><p>“<def>rent</def>” means any sum paid.</p></content></section>
  <section><num>2.</num><content><p>A home must be dry.</p></content></section>
  </chapter>
  <chapter><num>Chapter 2</num><heading>Shops</heading>
  <section><num>1.</num><content><p>“<def>rent</def>” includes a fee.</p></content></section>
  <section><num>2.</num><content><p>Rent is due monthly.</p></content></section>
  <section><num>3.</num><content><p>A shop must be lit.</p></content></section>
  </chapter>
  """

test "where numbers restart, a packet names each section's Chapter" with scenarios {
  stdout = """
    Reading packet for Chapter 2, section 2
    References are followed to depth 1.

    [1] Chapter 2, section 2 (under Chapter 2 Shops)

    > 2.  Rent is due monthly.

    Why it is here
    - Chapter 2, section 2: you asked for it.

    [2] Chapter 1, section 1 (under Chapter 1 Homes)

    > 1.  “rent” means any sum paid.

    Why it is here
    - Chapter 1, section 1: it defines “rent” for the whole law (no scope is
      marked). It ties for the uses listed under “Competing definitions”.

    [3] Chapter 2, section 1 (under Chapter 2 Shops)

    > 1.  “rent” includes a fee.

    Why it is here
    - Chapter 2, section 1: it defines “rent” for the whole law (no scope is
      marked). It ties for the uses listed under “Competing definitions”.

    Competing definitions
    - “rent”, in Chapter 2, section 2: 2 definitions apply, and none is narrower
      than another. They are quoted from Chapter 1, section 1; Chapter 2, section
      1.

    References not followed
    - None of those that the file marks.

    """
  expect run_on(act(two_chapters), "'Chapter 2, section 2'") == CommandResult { stdout }
}

test "the list names a section's Chapter only where its number repeats" with scenarios {
  stdout = """
    Chapter 1: Homes
      Chapter 1, section 1
      Chapter 1, section 2
    Chapter 2: Shops
      Chapter 2, section 1
      Chapter 2, section 2
      section 3

    """
  expect run_on(act(two_chapters), "") == CommandResult { stdout }
}

test "a number that repeats is answered with names that can be asked for" with scenarios {
  expect run_on(act(two_chapters), "1")
    == refusal(1, "“1” could be Chapter 1, section 1 or Chapter 2, section 1")
}

test "article 3 bis is cited and found by that name" with scenarios {
  body = """
    <article><num>3</num><content><p>A lease is in writing.</p></content></article>
    <article><num>3 bis</num><content><p>An email is writing.</p></content></article>
    """
  stdout = """
    Reading packet for article 3 bis
    References are followed to depth 1.

    [1] article 3 bis

    > 3 bis An email is writing.

    Why it is here
    - article 3 bis: you asked for it.

    References not followed
    - None of those that the file marks.

    """
  expect run_on(act(body), "'article 3 bis'") == CommandResult { stdout }
}

test "words that are repealed in mid-sentence are labeled, and read past" with scenarios {
  body = """
    <section><num>1.</num><content><p>“<def>day</def>” includes a Sunday;</p>
      <p>“<def>working day</def>” means Monday to Friday.</p></content></section>
    <section><num>2.</num>
      <content><p>Despite section <span status='removed'>3</span><ins>4</ins>, pay within 5 <span status='removed'>working </span>days.</p></content></section>
    <section><num>3.</num><content><p>Three.</p></content></section>
    <section><num>4.</num><content><p>Four.</p></content></section>
    <section><num>34.</num><content><p>Thirty-four.</p></content></section>
    """
  stdout = """
    Reading packet for section 2
    References are followed to depth 1.

    [1] section 2

    > 2.  Despite section [repealed: 3]4, pay within 5 [repealed: working] days.

    Marked as repealed
    - part of section 2.

    Why it is here
    - section 2: you asked for it.

    [2] section 1

    > 1.  “day” includes a Sunday;
    >     [...]

    Why it is here
    - section 1, definition of “day”: it defines “day” for the whole law (no scope
      is marked). The term is used in section 2.

    [3] section 4

    > 4.  Four.

    Why it is here
    - section 4: it seems to be referred to in section 2.

    References not followed
    - None of those that were found.

    """
  expect run_on(act(body), "2 --wording") == CommandResult { stdout }
}

test "a term is found across repealed words" with scenarios {
  body = """
    <section><num>1.</num><content><p>“<def>day</def>” includes a Sunday;</p>
      <p>“<def>working day</def>” means Monday to Friday.</p></content></section>
    <section><num>2.</num>
      <content><p>Pay within 5 working <span status='removed'>or banking </span>days.</p></content></section>
    <section><num>3.</num><content><p>Three.</p></content></section>
    <section><num>4.</num><content><p>Four.</p></content></section>
    <section><num>34.</num><content><p>Thirty-four.</p></content></section>
    """
  stdout = """
    Reading packet for section 2
    References are followed to depth 1.

    [1] section 2

    > 2.  Pay within 5 working [repealed: or banking] days.

    Marked as repealed
    - part of section 2.

    Why it is here
    - section 2: you asked for it.

    [2] section 1

    > 1.
    >     [...]
    >     “working day” means Monday to Friday.

    Why it is here
    - section 1, definition of “working day”: it defines “working day” for the
      whole law (no scope is marked). The term is used in section 2.

    References not followed
    - None of those that the file marks.

    """
  expect run_on(act(body), "2") == CommandResult { stdout }
}

test "repealed words are still searched, and a reference in deleted words is flagged"
    with scenarios {
  body = """
    <section><num>1.</num>
      <content><p>“<def><span status='removed'>private </span>dwelling</def>” means a home;</p>
      <p>“<def>pet</def>” means a cat.</p></content></section>
    <section eId='s2'><num>2.</num>
      <content><p>A dwelling must be dry <span status='removed'>under section 3 </span>all year.</p></content></section>
    <section><num>3.</num><content><p>Three.</p></content></section>
    <section><num>4.</num>
      <content><p><del>Despite <ref href='#s2'>section 2</ref>, </del>cellars may be damp.</p></content></section>
    """
  stdout = """
    Reading packet for section 2
    References are followed to depth 1.

    [1] section 2

    > 2.  A dwelling must be dry [repealed: under section 3] all year.

    Marked as repealed
    - part of section 2.

    Why it is here
    - section 2: you asked for it.

    [2] section 1

    > 1.  “[repealed: private] dwelling” means a home;
    >     [...]

    Marked as repealed
    - part of section 1, definition of “dwelling”.

    Why it is here
    - section 1, definition of “dwelling”: it defines “dwelling” for the whole law
      (no scope is marked). The term is used in section 2.

    [3] section 3

    > 3.  Three.

    Why it is here
    - section 3: it seems to be referred to in section 2.

    References not followed
    - None of those that were found.

    Other references to this provision
    - “section 2”, in section 4 (in deleted words).

    """
  expect run_on(act(body), "2 --wording") == CommandResult { stdout }
}
