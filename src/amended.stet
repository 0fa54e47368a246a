// Tells the words in force from those that are repealed in the middle of a sentence.
import ./plain_text
import ./vocabulary { is_block, is_removed, treatment_of }
import ./xml { Element, Node }

// The element without whatever is repealed inside it.
pub fn in_force(element: Element) -> Element {
  element.holding(element.content.map(node => match node {
    :text(_) => node
    :element(child) if is_removed(child) => Node.text(gap_left_by(child))
    :element(child) => Node.element(in_force(child))
  }))
}

// A repeal that takes the spaces on both its sides doesn't join the words around it.
pub fn gap_left_by(repealed: Element) -> Text {
  words = plain_text.of(repealed)
  if words.trim_start() != words and words.trim_end() != words { " " } else { "" }
}

// Whether it's a block, or has one that isn't in a note or the like.
pub fn holds_block(element: Element) -> Bool {
  is_block(element.name)
    or (treatment_of(element.name) is :inline and element.content.any(node => breaks_line(node)))
}

fn breaks_line(node: Node) -> Bool { node is :element(element) and holds_block(element) }

// One label can't reach across passages, so this marks each stretch of words between its blocks.
pub fn marked_throughout(repealed: Element) -> Element {
  var content = List<Node>()
  for run in repealed.content.chunks_by(node => breaks_line(node)) {
    if run.all(node => breaks_line(node) or (node is :text(text) and text.is_blank())) {
      content.append(run.map(node => match node {
        :element(child) if not is_removed(child) => Node.element(marked_throughout(child))
        else => node
      }))
    } else {
      attributes: Map<Text, Text> = Map.of_pairs([("status", "removed")])
      content.push(:element(Element { name: "span", attributes, content: run }))
    }
  }

  repealed.holding(content)
}
