import server/scenarios { CommandResult }
import ./main { run_on }
import ./samples { act, define, id_of, law_of, prose, report_on, section }

// The eIds of the provisions whose definitions are chosen for the words of section 1.
// `intro` opens the Part that it's in.
fn chosen(words: Str, others: Str, intro: Str = "") -> List<Text> {
  part = "<part eId='part'><intro>{intro}</intro>{section(1, prose(words))}</part>"
  law = law_of(part + others)
  law.provisions[id_of(law, "s1")].uses
    .flat_map(use => use.definitions)
    .filter_map(at => law.provisions[law.definitions[at].provision].e_id)
}

test "a marked scope beats the whole law, but only inside it" {
  general = section(2, define("day"))
  expect chosen("two days", general + section(3, define("“Day,”", "#part"))) == ["s3"]
  expect chosen("two days", general + section(3, define("day", "#s2 #s3"))) == ["s2"]
  expect chosen("two days", general + section(3, define("day"))) == ["s2", "s3"]
}

test "a scope that lists every provision is still narrower than the whole law" {
  others = section(2, define("day")) + section(3, define("day", "#part #s2 #s3"))
  expect chosen("day", others) == ["s3"]
}

test "a scope may be marked around the definition, and the nearest mark counts" {
  expect chosen("day", "<section eId='s2' scope='#s2'>{define("day")}</section>").is_empty()
  expect chosen("day", "<section eId='s2' scope='#s2'>{define("day", "#s1")}</section>") == ["s2"]
}

test "a longer term hides one inside it, unless it doesn't apply" {
  day = section(2, define("day"))
  expect chosen("a working day", day + section(3, define("working day"))) == ["s3"]
  expect chosen("a working day", day + section(3, define("working day", "#s3"))) == ["s2"]
}

test "a longer term doesn't hide a use in a note that interrupts it" {
  others = section(2, define("day")) + section(3, define("working day"))
  expect chosen("a working<remark>Not every day.</remark> day", others) == ["s3", "s2"]
  expect chosen("a working<remark>See [1990] 2.</remark> day", others) == ["s3"]
  expect chosen("a working <remark>day</remark> week", others) == ["s2"]
}

test "terms that only overlap, or differ in number, don't hide each other" {
  expect chosen(
    "fixed term lease",
    section(2, define("fixed term")) + section(3, define("term lease")),
  ) == ["s2", "s3"]
  expect chosen("damage", section(2, define("damage")) + section(3, define("damages", "#s1")))
    == ["s2", "s3"]
}

test "defining a term isn't using it" {
  expect chosen("<def>day</def> is 24 hours", section(2, define("day", "#part"))).is_empty()
}

test "a <def> outside the running text doesn't cancel a use in it" {
  def = each("<heading><def>Day</def></heading>", "<def showAs='day'/>")
  expect chosen("{def}<p>Each day counts.</p>", section(2, define("day", "#part"))) == ["s2"]
}

test "a definition that's made for another section is read with that section's terms" {
  others = section(2, define("home")) + section(3, define("home", "#s3"))
  expect chosen("<def scope='#s3'>pitch</def> is land for a home", others) == ["s3"]
}

test "a definition in an amendment or a note isn't this law's" {
  name = each("quotedStructure", "authorialNote", "del")
  expect chosen("day", section(2, prose("<{name} eId='aside'>{define("day")}</{name}>"))).is_empty()
}

test "a scope that can't be found is refused, and not widened" {
  expect chosen("", section(2, define("day", each("", "#s1 #s9", "part")))) fails BadScope { .. }
}

test "a marked term is found by what it refers to, and still gets the narrowest definition" {
  lessor = "<term refersTo='#owner'>lessor</term>"
  general = section(2, prose("<def refersTo='#owner'>landlord</def>"))
  expect chosen(lessor, general) == ["s2"]
  expect chosen(lessor, general + section(3, define("landlord", "#part"))) == ["s3"]
  expect chosen("<term refersTo='#unknown'>landlords</term>", general) == ["s2"]
}

test "markup inside a <def> doesn't hide the term's uses" {
  (defined, used) = each(
    ("working<br/>day", "a working day"),
    ("day<authorialNote><p>Added in 1990.</p></authorialNote>", "a day"),
    ("day<noteRef href='#n1'/>", "a day"),
    ("<del>lessee</del><ins>tenant</ins>", "a tenant"),
    ("CO<sub>2</sub> limit", "the CO<sub>2</sub> limits"),
  )
  expect chosen(used, section(2, define(defined))) == ["s2"]
}

test "a marked singular isn't displaced by its plural, or undefined for lack of it" {
  heading = "<heading><term>damage</term></heading>"
  general = section(2, define("damage"))
  expect chosen(heading, general + section(3, define("damages", "#s1"))) == ["s2", "s3"]

  law = law_of(section(1, heading) + general + section(3, define("damages", "#s3")))
  expect law.provisions[id_of(law, "s1")].uses.map(use => use.definitions.size) == [1]
}

test "a term is found in amended words" {
  (term, used) = each(
    ("working day", "a [working] day"),
    ("working day", "a working [day]"),
    ("tenancy", "a tenan<del>t</del><ins>cy</ins>"),
    ("day<sup><noteRef/></sup>", "a day"),
  )
  expect chosen(used, section(2, define(term))) == ["s2"]
}

test "words in the law's own brackets can part a longer term" {
  others = section(2, define("day")) + section(3, define("working day"))
  expect chosen("a working [half] day", others) == ["s2"]
}

test "our labels aren't the law's words" {
  expect chosen("rent<noteRef/>", section(2, define("note"))).is_empty()
}

// Ways to write a word that leave it standing in the law.
table Dress   | before: Str          | inside: Str    | after: Str {
  plain       | ""                   | ""             | ""
  bracketed   | "["                  | ""             | "]"
  opening     | "["                  | ""             | ""
  closing     | ""                   | ""             | "]"
  inserted    | "<ins>"              | ""             | "</ins>"
  replacing   | "<del>old</del>"     | ""             | ""
  respelled   | ""                   | "<del>x</del>" | ""
  cut_short   | ""                   | ""             | "<del> or so </del>"
  noted       | ""                   | ""             | "<authorialNote><p>1] a</p></authorialNote>"
  remarked    | "<remark>[</remark>" | ""             | ""
  note_marked | ""                   | ""             | "<sup><noteRef/></sup>"
  illustrated | "<img/>"             | ""             | "<foreign/>"
}

fn Dress.word(self, word: Str) -> Text { "{@before}{word[..2]}{@inside}{word[2..]}{@after}" }

test "the words that stand decide which terms are used, whatever is around them" (
  defined: (Dress, Dress),
  used: (Dress, Dress),
) {
  labels = ["note", "remark", "deleted", "superscript", "image", "formula", "content", "shown"]
  others = section(2, define("{defined.0.word("working")} {defined.1.word("day")}"))
    + section(3, prose(labels.map(label => "<def>{label}</def>").join(", ")))
    + section(4, define("day"))
  expect chosen("a {used.0.word("working")} {used.1.word("day")}", others) == ["s2"]
  expect chosen("a working {used.0.word("half")} {used.1.word("day")}", others) == ["s4"]
}

test "a <def> neither cancels another use nor counts as one" {
  others = section(2, define("working day")) + section(3, define("day", "#s1"))
  expect chosen("A working <def>day</def> is long. Each day counts.", others) == ["s2", "s3"]
  expect chosen("<def>damages</def> means money", section(2, define("damage"))).is_empty()
}

test "a term is used just if it's written outside a <def>" {
  (before, after) = each(("", ""), ("working ", ""), ("", "light"), ("<heading>", "</heading>"))
  def = "{before}<def>{each("day", "Days", "<b>d</b>ay", "day off")}</def>{after}"
  (words, is_used) = each(("{def}", false), ("{def}, each day", true), ("each day, {def}", true))
  others = section(2, define("working day")) + section(3, define("day", "#s1"))
  expect chosen(words, others).has("s3") == is_used
}

test "a definition keeps its section's terms when another shares its paragraph" {
  others = section(2, define("home")) + section(3, define("home", "#s3"))
  words = "<def scope='#s3'>pitch</def> is land for a home, and <def scope='#s2'>berth</def> isn't"
  expect chosen(words, others).has("s3")
}

test "words that are in two definitions get the meanings that each would give them alone" {
  others = section(2, define("home"))
    + section(3, define("home", "#s3"))
    + section(4, define("home", "#s4"))
  scopes = ["#s2", "#s3", "#s4", "#s3 #s4"]
  pitch = define("pitch", each(scopes))
  berth = define("berth", each(scopes))
  alone = chosen("{pitch} a home", others) + chosen("{berth} a home", others)

  (around, beside) = each(("", pitch + berth), (pitch, berth), (pitch + berth, ""))
  expect Set.of(chosen("{beside} a home", others, intro: around)) == Set.of(alone)
}

test "a cell's direction has no effect on which mark applies" {
  cell = each("th", "td")
  direction = "{each("", "html:")}scope='{each("row", "col", "rowgroup", "colgroup")}'"
  table = "<table xmlns:x='urn:x' xmlns:html='urn:html' %1><tr eId='entry' %2>"
    + "<{cell} %3 {direction} %4><def %5>day</def></{cell}><td>24 hours</td></tr></table>"

  (spot, scope) = (each(0..=5), each("#s1", "#s2"))  // At spot 0, there's no mark.
  var marked = table.replace("%{spot}", "x:scope='{scope}'")
  for other in 1..=5 { marked = marked.replace("%{other}", "") }
  expect chosen("day", section(2, marked)).has("entry") == (spot == 0 or scope == "#s1")
}

test "only a direction on a cell is ignored" {
  expect chosen("day", section(2, "<tr eId='entry'><td scope='#s2'>{define("day")}</td></tr>"))
    .is_empty()
  (name, scope) = each(("td", "rows"), ("th", ""), ("tr", "row"), ("p", "col"))
  expect chosen(
    "day",
    section(2, "<{name} scope='{scope}'><def>day</def></{name}>"),
  ) fails BadScope { .. }
}

test "a marked term whose definition doesn't reach it is listed" {
  body = section(1, prose("<term>day</term>")) + section(2, define("day", "#s2"))
  expect report_on(body).contains("no definition that applies - “day”, in section 1. References")
}

test "a packet has the definition that a marked term refers to, or says that none applies"
    with scenarios {
  source = """
    <akomaNtoso><act><preface><p><docTitle>Rented Homes Act</docTitle></p></preface>
    <body>
    <section><num>1.</num>
      <content><p>A <term refersTo='#owner'>lessor</term> must repay a <term>deposit</term>.</p></content></section>
    <section><num>2.</num>
      <content><p>“<def refersTo='#owner'>landlord</def>” includes an agent.</p></content></section>
    <section eId='s3'><num>3.</num>
      <content><p>Here, “<def scope='#s3'>deposit</def>” means silt.</p></content></section></body></act></akomaNtoso>
    """
  stdout = """
    Reading packet for section 1
    Rented Homes Act
    References are followed to depth 1.

    [1] section 1

    > 1.  A lessor must repay a deposit.

    Why it is here
    - section 1: you asked for it.

    [2] section 2

    > 2.  “landlord” includes an agent.

    Why it is here
    - section 2: it defines “landlord” for the whole law (no scope is marked). The
      term is used in section 1.

    Marked terms with no definition that applies
    - “deposit”, in section 1.

    References not followed
    - None of those that the file marks.

    """
  expect run_on(source, "1") == CommandResult { stdout }
}

test "a packet labels notes and deleted words, and defines the terms that are left" with scenarios {
  body = """
    <section><num>1.</num>
      <content><p>Pay in 5 <del>working </del>days<authorialNote><p>See section 3.</p></authorialNote>.</p>
      <p>A tenan<del>t</del><ins>cy</ins> needs 9 m<sup>2</sup>. <img src='plan'/></p></content></section>
    <section><num>2.</num><content><p>“<def>day</def>” includes a Sunday;</p>
      <p>“<def>tenancy</def>” includes a licence;</p><p>“<def>tenant</def>” includes a lodger;</p>
      <p>“<def>working day</def>” means Monday to Friday.</p></content></section>
    <section><num>3.</num><content><p>Three.</p></content></section>
    """
  stdout = """
    Reading packet for section 1
    References are followed to depth 1.

    [1] section 1

    > 1.  Pay in 5 [deleted: working] days[note: See section 3.].
    >     A tenan[deleted: t]cy needs 9 m[superscript: 2]. [image not shown]

    Why it is here
    - section 1: you asked for it.

    [2] section 2

    > 2.  “day” includes a Sunday;
    >     “tenancy” includes a licence;
    >     [...]

    Why it is here
    - section 2, definition of “day”: it defines “day” for the whole law (no scope
      is marked). The term is used in section 1.
    - section 2, definition of “tenancy”: it defines “tenancy” for the whole law
      (no scope is marked). The term is used in section 1.

    References not followed
    - None of those that were found.

    """
  expect run_on(act(body), "1 --wording") == CommandResult { stdout }
}
