// An XML document as a tree.
import ./element_tree { ElementTree, Tag }

// The tree is walked by recursion, so deeper input is refused before it can overflow the stack.
pub const max_nesting = 1000

pub data Element { name: Text, attributes: Map<Text, Text>, content: List<Node> }
pub type Node = text(Text) | element(Element)

pub fn parse(source: [u8]) -> Element {
  var open = List<Element>()
  for event in take ElementTree.parse(source) {
    match take event {
      :start(Tag { name, attributes }) => {
        if open.size == max_nesting { fail TooDeep {} }
        open.push(Element { name, attributes, content: [] })
      }
      :text(text) => open[open.size - 1].content.push(:text(text))
      :end => {
        element = open.pop() else panic("ElementTree ends only what it has started")
        if open.is_empty() { return element }
        open[open.size - 1].content.push(:element(element))
      }
    }
  }

  panic("ElementTree refuses a document whose root doesn't end")
}

pub fn Element.holding(self, take content: List<Node>) -> Element {
  Element { name: @name, attributes: @attributes, content }
}

pub fn Element.attribute(self, name: Str) -> Str? { try @attributes.get(name) }

// The attribute's value, and then those that it hides in other namespaces.
pub fn Element.values_of(self, name: Str) -> List<Text> {
  first = @attribute(name) else return []
  var values: List<Text> = [first]
  for key, value in @attributes {
    if key.cut_last('}').1 == name { values.push_unique(value) }
  }

  values
}

// The values of an attribute on each element with this name, at any depth inside this one.
pub fn Element.values_inside(self, name: Str, attribute: Str) -> List<Text> {
  var values = List<Text>()
  for node in @content {
    :element(child) = node else continue
    if child.name == name and child.attribute(attribute) is some(value) { values.push(value) }
    values.append(child.values_inside(name, attribute))
  }

  values
}

pub fn Element.first_child(self, is_wanted: fn(Str) -> Bool) -> read Element? {
  for node in @content {
    if node is :element(child) and is_wanted(child.name) { return child }
  }

  none
}

pub fn Element.has_child(self, name: Str) -> Bool {
  @content.any(node => node is :element(child) and child.name == name)
}
