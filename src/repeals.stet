// Tells which of the XML's words are in force, and which are repealed by status="removed".
import ./asides { Aside }
import ./plain_text
import ./vocabulary { is_block, treatment_of }
import ./xml { Element, Node }

pub fn is_removed(element: Element) -> Bool { element.attribute("status") == "removed" }

// The mark may be on the root, or on the document in it, such as <act>.
pub fn is_law_removed(root: Element) -> Bool {
  documents = root.content.count(node => node is :element(_))
  is_removed(root)
    or (documents == 1 and root.content.any(node => node is :element(child) and is_removed(child)))
}

// Whether something inside the element repeals any of the words in its plain text.
pub fn has_repealed_words(element: Element) -> Bool {
  element.content.any(node => {
    :element(child) = node else return false
    if is_removed(child) { return not plain_text.of(child).is_blank() }
    treatment_of(child.name) is not :aside(_) | :placeholder(_) | :skipped
      and has_repealed_words(child)
  })
}

// The element without whatever is repealed inside it.
pub fn in_force(element: Element) -> Element {
  element.holding(element.content.map(node => match node {
    :text(_) => node
    :element(child) if is_removed(child) => Node.text(gap_left_by(child))
    :element(child) => Node.element(in_force(child))
  }))
}

pub fn gap_left_by(repealed: Element) -> Text { Aside.repeal.gap(plain_text.of(repealed)) }

// Whether it's a block, or has one that isn't in a note or the like.
pub fn holds_block(element: Element) -> Bool {
  is_block(element.name)
    or (treatment_of(element.name) is :inline and element.content.any(node => breaks_line(node)))
}

fn breaks_line(node: Node) -> Bool { node is :element(element) and holds_block(element) }

// One label can't reach across passages, so this marks each stretch of words between its blocks.
pub fn marked_throughout(repealed: Element) -> Element {
  var content = List<Node>()
  for run in repealed.content.chunks_by(node => breaks_line(node)) {
    if run.all(node => breaks_line(node) or (node is :text(text) and text.is_blank())) {
      content.append(run.map(node => match node {
        :element(child) if not is_removed(child) => Node.element(marked_throughout(child))
        else => node
      }))
    } else {
      attributes: Map<Text, Text> = Map.of_pairs([("status", "removed")])
      content.push(:element(Element { name: "span", attributes, content: run }))
    }
  }

  repealed.holding(content)
}
