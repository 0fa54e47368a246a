import ./lookup
import ./samples { define, id_of, law_of, on_one_line, packet_of, prose, section }

table Fragment | xml: Str                                 | text: Str {
  word         | "tenancy"                                | "tenancy"
  long_words   | "notwithstanding anything hereinbefore " | "notwithstanding anything hereinbefore "
  space        | "\n\t "                                  | " "
  hard_space   | "&#160;"                                 | "\u{a0}"
  escaped      | "&lt;&amp;"                              | "<&"
  bold         | "<b>not</b>"                             | "not"
  wide         | "住宅—"                                  | "住宅—"
  reference    | "<ref href='/x'>§ 5</ref>"               | "§ 5"
}

test "a quotation has exactly the law's words" (fragments: List<Fragment>) {
  law = law_of(section(1, prose(fragments.map(each => each.xml).join(""))))
  report = packet_of(law).lines()
  printed = report.filter_map(line => line.strip_prefix(">")).join("")
  written = "1 " + fragments.map(each => each.text).join("")
  expect printed.words().list() == written.words().list()
}

test "what's quoted for another law isn't passed off as this one's" {
  inserted = "<subsection><num>(3)</num><p><shortTitle>Other Act</shortTitle></p></subsection>"
  law = law_of(section(1, prose("Add <quotedStructure>{inserted}</quotedStructure>")))
  expect (law.title, lookup.find(law, "1(3)").size) == (none, 0)
}

test "the name that a packet gives a provision or a scope is no other provision's" {
  inner = each(
    "<ul><li eId='it'>day</li></ul>",
    "<table><tr eId='it'><td>day</td></tr></table>",
    "<proviso eId='it'>day</proviso>",
    "<quotedStructure eId='it'>day</quotedStructure>",
    "<quotedStructure><subsection eId='it'><num>(1)</num>day</subsection></quotedStructure>",
    "<embeddedStructure><point eId='it'><num>(1)</num>day</point></embeddedStructure>",
  )
  own = "<subsection><num>(1)</num>week</subsection>"
  law = law_of(section(1, own + inner) + section(2, define("day", "#it")))
  id = id_of(law, "it")
  report = on_one_line(packet_of(law, "it").lines())
  (before, after) = each(("packet for ", " References"), ("“day” for ", ". The term"))
  name = report.split_text(before).list()[1].cut_text(after).0
  expect lookup.find(law, name).filter(other => other != id) == []
}

const element_names: List<Text> = [
  "part", "section", "attachment", "num", "heading", "content", "intro", "p", "blockList",
  "listIntroduction", "item", "table", "tr", "th", "td", "br", "remark", "del", "sup", "def",
  "term", "ref", "quotedStructure", "fillIn", "mystery",
]

type NameIndex = Int where 0 <= it < element_names.size
type Step = open(NameIndex) | close | word | filler(Filler)

table Filler | xml: Str {
  term       | "day"
  definition | "<p><def>day</def> is this;</p>"
  lead_in    | "<p>Here—</p>"
  possessive | "’s"
  bracket    | "["
  full_stop  | "."
  picture    | "<img/>"
}

test "however elements are nested, each word is quoted once and in order" (steps: List<Step>) {
  var body = "", open = List<Text>(), expected = List<Text>()
  for at, step in steps {
    match step {
      :open(index) => {
        body.add("<{element_names[index]}>")
        open.push(element_names[index])
      }
      :close => if open.pop() is some(name) { body.add("</{name}>") }
      :word => {
        body.add("@{at}=")
        expected.push("{at}")
      }
      :filler(filler) => body.add(filler.xml)
    }
  }

  for name in reverse open { body.add("</{name}>") }
  law = law_of(section(1, body))
  report = packet_of(law).lines()
  printed = report.filter_map(line => line.strip_prefix(">")).join("")
  expect printed.split('@').list()[1..].map(rest => copy rest.cut('=').0) == expected
  expect lookup.find(law, "section 1").has(id_of(law, "s1"))
}
