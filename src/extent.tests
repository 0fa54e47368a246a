import server/scenarios { CommandResult }
import ./glossary { BadScope }
import ./main { refusal, run_on }
import ./markup
import ./samples { act, define, id_of, law_of, prose, section }

const element_names: List<Text> = [
  "section", "num", "heading", "content", "intro", "p", "blockList", "item", "table", "tr", "th",
  "td", "remark", "span",
]

type NameIndex = Int where 0 <= it < element_names.size
type Step = open(NameIndex) | close | word | filled(NameIndex) | space | picture
type Steps = List<Step> where it.size <= 5

// Each word is a marked use of one term. Those in the element whose eId is "it" begin with "in".
fn written(before: Steps, name: NameIndex, after: Steps) -> Text {
  var xml = "", open = List<(Text, Bool)>()
  for at, step in before + [:open(name)] + after {
    side = if open.any(element => element.1) { "in" } else { "out" }
    word = " <term refersTo='#x'>{side}{at}</term> "
    match step {
      :open(index) => {
        xml.add("<{element_names[index]} {if at == before.size { "eId='it'" } else { "" }}>")
        open.push((element_names[index], at == before.size))
      }
      :close => if open.pop() is some(element) { xml.add("</{element.0}>") }
      :word => xml.add(word)
      :filled(index) => xml.add("<{element_names[index]}>{word}</{element_names[index]}>")
      :space => xml.add("\n&#160;")
      :picture => xml.add("<img/>")
    }
  }

  for element in reverse open { xml.add("</{element.0}>") }
  xml
}

test "a scope reaches only the words that it holds, or is refused" (
  before: Steps,
  name: NameIndex,
  after: Steps,
) {
  body = section(1, written(before, name, after))
  plain = law_of(body)
  id = id_of(plain, "it")
  left_out = plain.passages.filter(passage => {
    plain.provisions[id].span.has(passage.owner) and passage.text.contains("out")
  })

  scoped = act(body + section(2, prose("<def refersTo='#x' scope='#it'>day</def>")))
  if left_out.any(passage => passage.owner != id or passage.role == :prose) {
    expect markup.read(scoped) fails BadScope { words: "day", href: "#it", .. }
    return
  }

  law = markup.read(scoped)
  for passage in law.passages {
    for use in law.provisions[passage.owner].uses {
      if not passage.text.replace("]", "").words().has(use.words) { continue }
      if use.words.starts_with("out") {
        expect use.definitions.is_empty()
      } else if passage.owner != id or passage.role == :prose or law.provisions[id].e_id == "it" {
        expect use.definitions == [0]
      }
    }
  }
}

test "a marked term in a heading gets a definition only if its scope holds the heading" {
  (scope, is_defined) = each(("#p", false), ("#s1", true), ("#p #s1", true), ("#part #p", true))
  inside = section(1, "<heading><term>Days</term></heading><p eId='p'>Reply soon.</p>")
  law = law_of("<part eId='part'>{inside}</part>" + section(2, define("day", scope)))
  expect law.provisions[id_of(law, "s1")].uses.map(use => use.definitions.size > 0) == [is_defined]
}

test "a row that can't be quoted by itself can be referred to, but can't be a scope" {
  rows = "<tr eId='row'><td rowspan='2'>Flat</td><td>£5</td></tr><tr><td>£9</td></tr>"
  body = section(1, prose("<ref href='#row'/>")) + section(2, "<table eId='fees'>{rows}</table>")
  law = law_of(body)
  expect law.provisions[id_of(law, "s1")].targets() == law.with_e_id("fees")
  expect law_of(body + section(3, define("flat", "#s1 #row"))) fails BadScope { href: "#row", .. }
}

test "a scope on one paragraph of two is refused" with scenarios {
  body = """
    <section eId='sec_1'><num>1.</num>
      <content><p>“<def>day</def>” means any of the seven.</p></content></section>
    <section eId='sec_2'><num>2.</num>
      <content><p>For a reply, “<def scope='#first_p'>day</def>” means a weekday.</p></content></section>
    <section eId='sec_3'><num>3.</num>
      <content><p eId='first_p'>Reply in 5 days.</p><p>Leave in 30 days.</p></content></section>
    """
  expect run_on(act(body), "3")
    == refusal(1, "the scope of “day” can't be <#first_p>: it names only part of a provision")
}

test "a scope on a provision's only paragraph is accepted" with scenarios {
  body = """
    <section eId='sec_1'><num>1.</num>
      <content><p>“<def>day</def>” means any of the seven.</p></content></section>
    <section eId='sec_2'><num>2.</num>
      <content><p>For a reply, “<def scope='#first_p'>day</def>” means a weekday.</p></content></section>
    <section eId='sec_3'><num>3.</num><heading>Replies</heading>
      <content><p eId='first_p'>Reply in 5 days.</p></content></section>
    """
  stdout = """
    Reading packet for section 3
    References are followed to depth 1.

    [1] section 3

    > 3.  Replies
    >     Reply in 5 days.

    Why it is here
    - section 3: you asked for it.

    [2] section 2

    > 2.  For a reply, “day” means a weekday.

    Why it is here
    - section 2: it defines “day” for section 3. The term is used in section 3. It
      is narrower than section 1.

    References not followed
    - None of those that the file marks.

    """
  expect run_on(act(body), "3") == CommandResult { stdout }
}
