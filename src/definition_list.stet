// An interpretation section often lists its definitions as bare paragraphs. This tells them apart,
// so that one can be quoted without the rest.
import ./vocabulary { is_aside, treatment_of, wording_of }
import ./xml { Element, Node }

pub data Run { nodes: [Node], is_definition: Bool }

// Divides an element's content into runs. A definition runs from the paragraph with its <def> up to
// the next definition, so it keeps any list or exception that follows it.
pub fn runs_in(element: Element) -> List<Run> {
  nodes = element.content[..]
  if not is_definition_list(element) { return [Run { nodes, is_definition: false }] }

  var runs = List<Run>(), start = 0, is_definition = false
  for at, node in nodes {
    :element(child) = node else continue
    is_lead_in = introduces_definition(child, nodes[at + 1..])
    if is_lead_in or begins_definition(child) {
      runs.push(Run { nodes: nodes[start..at], is_definition })
      start = at
      is_definition = not is_lead_in
    }
  }

  runs.push(Run { nodes: nodes[start..], is_definition })
  runs
}

// Introductory and closing words are never divided, since every item needs all of them.
fn is_definition_list(element: Element) -> Bool {
  (element.name == "content" or treatment_of(element.name) is :provision)
    and element.content.count(node => node is :element(child) and begins_definition(child)) > 1
    and not element.content.any(node => node is :element(child) and not is_plain_block(child.name))
    and not has_stray_list(element)
}

// A list that follows a finished sentence may be introduced by any of the paragraphs before it.
fn has_stray_list(element: Element) -> Bool {
  var follows_full_stop = false
  for node in element.content {
    :element(child) = node else continue
    is_bare_list =
      child.name is "blockList" | "ul" | "ol" and not child.has_child("listIntroduction")
    if is_bare_list and follows_full_stop { return true }
    follows_full_stop = wording_of(child.content).trim().ends_with(".")
  }

  false
}

fn is_plain_block(name: Str) -> Bool {
  name is "num" | "heading" | "subheading" | "p" | "blockList" | "ul" | "ol" | "table"
}

fn begins_definition(element: Element) -> Bool {
  match element.name {
    "p" => has_def(element)
    "blockList" => element.content.any(node => {
      node is :element(child) and child.name == "listIntroduction" and has_def(child)
    })
    else => false
  }
}

fn has_def(element: Element) -> Bool {
  if is_aside(element.name) { return false }
  element.name == "def" or element.content.any(node => node is :element(child) and has_def(child))
}

// Whether it's a paragraph such as "In this Part—", with a definition straight after it.
fn introduces_definition(element: Element, following: [Node]) -> Bool {
  if element.name != "p" { return false }
  some(:element(next)) = following.first_where(node => node is :element(_)) else return false
  text = wording_of(element.content)
  begins_definition(next) and [":", "—", "–", "-"].any(mark => text.trim().ends_with(mark))
}
