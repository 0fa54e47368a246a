// A quotation has exactly the law's words.
import ./lookup
import ./samples { id_of, law_of, packet_of, prose, section }

table Fragment | xml: Str                                 | text: Str {
  word         | "tenancy"                                | "tenancy"
  long_words   | "notwithstanding anything hereinbefore " | "notwithstanding anything hereinbefore "
  space        | "\n\t "                                  | " "
  hard_space   | "&#160;"                                 | "\u{a0}"
  escaped      | "&lt;&amp;"                              | "<&"
  bold         | "<b>not</b>"                             | "not"
  wide         | "住宅—"                                  | "住宅—"
  reference    | "<ref href='/x'>§ 5</ref>"               | "§ 5"
}

test "a quotation has exactly the law's words" (fragments: List<Fragment>) {
  law = law_of(section(1, prose(fragments.map(each => each.xml).join(""))))
  report = packet_of(law).lines()
  printed = report.filter_map(line => line.strip_prefix(">")).join("")
  written = "1 " + fragments.map(each => each.text).join("")
  expect printed.words().list() == written.words().list()
}

const element_names: List<Text> = [
  "part", "section", "attachment", "num", "heading", "content", "intro", "p", "blockList",
  "listIntroduction", "item", "table", "tr", "th", "td", "br", "remark", "del", "sup", "def",
  "term", "ref", "quotedStructure", "fillIn", "mystery",
]

type NameIndex = Int where 0 <= it < element_names.size
type Step = open(NameIndex) | close | word | filler(Filler)

table Filler | xml: Str {
  term       | "day"
  definition | "<p><def>day</def> is this;</p>"
  opening    | "<p>Here—</p>"
  possessive | "’s"
  bracket    | "["
  full_stop  | "."
  picture    | "<img/>"
}

test "however elements are nested, each word is quoted once and in order" (steps: List<Step>) {
  var body = "", open = List<Text>(), expected = List<Text>()
  for at, step in steps {
    match step {
      :open(index) => {
        body.add("<{element_names[index]}>")
        open.push(element_names[index])
      }
      :close => if open.pop() is some(name) { body.add("</{name}>") }
      :word => {
        body.add("@{at}=")
        expected.push("{at}")
      }
      :filler(filler) => body.add(filler.xml)
    }
  }

  for name in reverse open { body.add("</{name}>") }
  law = law_of(section(1, body))
  report = packet_of(law).lines()
  printed = report.filter_map(line => line.strip_prefix(">")).join("")
  expect printed.split('@').list()[1..].map(rest => copy rest.cut('=').0) == expected
  expect lookup.find(law, "section 1").has(id_of(law, "s1"))
}
