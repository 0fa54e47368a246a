import ./samples { id_of, law_of }

// The eIds that the first entry in the words finds, from the provision with this eId, or why none.
fn found_at(law: Law, e_id: Str, words: Str) -> Text {
  mention = mentions.find_in(words, [])[0]
  match Index(law).target_of(law, id_of(law, e_id), mention, mention.citation.entries[0]) {
    :provisions(ids) => ids.filter_map(id => law.provisions[id].e_id).join(" ")
    :unreachable(problem) => problem.name
  }
}

fn found_in(body: Str, e_id: Str, words: Str) -> Text { found_at(law_of(body), e_id, words) }

const code = """
  <chapter eId='I'><num>CHAPTER I</num>
    <section eId='I.1'><num>1.</num></section>
    <section eId='I.2'><num>2.</num>
      <subsection eId='I.2.1'><num>(1)</num><blockList>
        <item eId='I.2.1.a'><num>(a)</num><ul><li eId='I.2.1.a.A'><num>(A)</num></li></ul></item>
        <item eId='I.2.1.b'><num>(b)</num></item>
      </blockList></subsection>
      <subsection eId='I.2.2'><num>(2)</num><paragraph eId='I.2.2.a'><num>(a)</num></paragraph></subsection>
    </section>
  </chapter>
  <chapter eId='II'><num>II</num>
    <section eId='II.1'><num>1.</num></section>
    <article eId='II.3'><num>Article 3</num><paragraph eId='II.3.1'><num>1.</num></paragraph></article>
    <section eId='II.4'><num>4.</num>
      <p><quotedStructure><section><num>9.</num><subsection><num>(1)</num></subsection></section>
      <subsection><num>(2)</num></subsection></quotedStructure></p>
      <p><quotedStructure><num>(3)</num></quotedStructure></p>
    </section>
  </chapter>
  <attachment eId='S'><heading>Schedule 1: Forms</heading><doc><mainBody>
    <part eId='S.I'><num>Part I</num>
      <paragraph eId='S.1'><num>1.</num><ul><li eId='S.1.2'><num>(2)</num></li></ul></paragraph>
      <paragraph eId='S.2'><num>2.</num></paragraph>
    </part>
  </mainBody></doc></attachment>
  """

test "a search widens until it finds the kind and the first number" {
  (from, words, wanted) = each(
    ("I.2.1", "section 1", "I.1"),
    ("II.4", "section 1", "II.1"),
    ("S.2", "section 1", "unfit"),
    ("S.2", "section 2(1)(b)", "I.2.1.b"),
    ("I.1", "article 3(1)", "II.3.1"),
    ("I.1", "section 3", "unfit"),
    ("I.1", "section 2(b)", "unfit"),
    ("I.1", "Chapter II", "II"),
    ("I.1", "Chapter 2", "unfit"),
    ("I.2.1.b", "subparagraph (a)", "I.2.1.a"),
    ("I.2.1.a", "paragraph (a)", "I.2.1.a"),
    ("I.2.2", "paragraph (a)(A)", "unfit"),
    ("I.2", "paragraph (a)", "unfit"),
  )
  expect found_in(code, from, words) == wanted
}

test "a search stays out of other sections, Schedules and quoted text" {
  (from, words, wanted) = each(
    ("I.1", "subsection (2)", "unfit"),
    ("II.3.1", "paragraph (b)", "unfit"),
    ("I.1", "Part I", "unfit"),
    ("I.1", "Schedule 1", "S"),
    ("S.2", "Part I", "S.I"),
    ("II.4", "section 9", "unfit"),
    ("II.4", "subsection (1)", "unfit"),
    ("I.1", "section 4(2)", "unfit"),
    ("I.1", "section 4(3)", "unfit"),
  )
  expect found_in(code, from, words) == wanted
}

test "an of gives the only place to look" {
  (from, words, wanted) = each(
    ("II.4", "section 1 of Chapter I", "I.1"),
    ("II.4", "section 2 of this Chapter", "unfit"),
    ("II.4", "section 1 of this Act", "unfit"),
    ("II.4", "section 1 of this Part", "unfit"),
    ("II.4", "paragraph (a) of subsection (2) of section 2", "I.2.2.a"),
    ("II.4", "subsection (1) of sections 2 and 4", "unfit"),
    ("II.4", "paragraph 2 of Part I of Schedule 1", "S.2"),
    ("S.1", "paragraph 2 of this Part of this Schedule", "S.2"),
    ("S.1", "paragraph 2 of this Part of Chapter I", "unfit"),
    ("S.1", "paragraph 1 of this Act", "II.3.1"),
    ("I.1", "subsection (1) of section 2 of the Rates Act", "foreign"),
  )
  expect found_in(code, from, words) == wanted
}

test "a range is read as a marked one is" {
  (words, wanted) = each(
    ("sections 2 to 4", "I.2 II"),
    ("section 2(1)(a) to (b)", "I.2.1.a I.2.1.b"),
    ("sections 4 to 2", "backward"),
    ("sections 2 to 8", "unfit"),
  )
  expect found_in(code, "I.1", words) == wanted
}

test "a number is found however it's set out, but not inside another" {
  (number, words, is_found) = each(
    ("Art. 3.", "3", true),
    ("§\u{a0}3", "3", true),
    ("[3A.—", "3a", true),
    ("(3)", "3", true),
    ("3 bis", "3 bis", true),
    ("3<sup>1</sup>", "3[superscript: 1]", true),
    ("3", "3[superscript: 1]", true),
    ("3<sup>1</sup>", "3", false),
    ("3 bis", "3", false),
    ("3", "3 bis", false),
    ("3.1", "3", false),
    ("<del>3</del>", "3", false),
    ("Rule 3", "3", false),
  )
  expect found_in("<article eId='it'><num>{number}</num></article>", "it", "article {words}")
    == if is_found { "it" } else { "unfit" }
}

type Unit = part | schedule | section | paragraph | item | quotation
type Digit = Int where 1 <= it <= 2
type Nesting = Int where 0 <= it <= 3
type Outline = List<(Nesting, Unit, Digit)> where 1 <= it.size <= 12

// A slow model of a law. Its first node is the law itself.
type Node { unit: Unit?, number: Int, parent: Int?, children: List<Int> = [] }

fn tree_of(outline: Outline) -> List<Node> {
  var nodes: List<Node> = [Node { unit: none, number: 0, parent: none }], open: List<Int> = [0]
  for (nesting, unit, number) in outline {
    open.truncate(nesting + 1)
    parent = open[open.size - 1]
    id = nodes.size
    nodes[parent].children.push(id)
    nodes.push(Node { unit, number, parent })
    open.push(id)
  }

  nodes
}

fn xml_of(nodes: [Node], id: Int) -> Text {
  inside = nodes[id].children.map(child => xml_of(nodes, child)).join("")
  unit = nodes[id].unit else return inside
  if unit == :quotation {
    return "<quotedStructure eId='n{id}'>{inside}</quotedStructure>"
  }

  "<hcontainer name='{unit.name}' eId='n{id}'><num>{nodes[id].number}</num>{inside}</hcontainer>"
}

fn is_quoted(nodes: [Node], id: Int) -> Bool {
  nodes[id].unit == :quotation or (nodes[id].parent is some(parent) and is_quoted(nodes, parent))
}

fn held(nodes: [Node], place: Int, unit: Unit, number: Int) -> List<Int> {
  var found = List<Int>()
  for id in nodes[place].children {
    node = nodes[id]
    is_of_kind = node.unit == unit or (node.unit == :item and unit == :paragraph)
    if is_of_kind and node.number == number { found.push(id) }
    if node.unit != :schedule and node.unit != :quotation {
      found.append(held(nodes, id, unit, number))
    }
  }

  found
}

fn sought(nodes: [Node], place: Int, unit: Unit, number: Int, is_bracketed: Bool) -> List<Int> {
  found = held(nodes, place, unit, number)
  if not found.is_empty() or (is_bracketed and nodes[place].unit == :section) { return found }
  wider = nodes[place].parent else return []
  sought(nodes, wider, unit, number, is_bracketed)
}

test "a search matches a slow model, where numbers repeat" (outline: Outline, number: Digit) {
  nodes = tree_of(outline)
  law = law_of(xml_of(nodes, 0))
  for from in 1..nodes.size {
    if is_quoted(nodes, from) { continue }  // Its words aren't read, so no search starts there.
    for unit in [Unit.part, :schedule, :section, :paragraph] {
      for is_bracketed in [false, true] {
        words = if is_bracketed { "{unit.name} ({number})" } else { "{unit.name} {number}" }
        found = sought(nodes, from, unit, number, is_bracketed)
        expect found_at(law, "n{from}", words) == if found is [id] { "n{id}" } else { "unfit" }
      }
    }
  }
}
