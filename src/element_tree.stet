// Parses XML with Python's xml.etree.ElementTree. element_tree.py answers the port.

// Names come without their namespaces. An attribute that has one is also under "{namespace}name".
pub data Tag { name: Text, attributes: Map<Text, Text> }

// A document crosses as a flat list, so that deep nesting can't exhaust Python's stack.
pub type Event = start(Tag) | text(Text) | end

pub data NotXml { reason: Text }

pub port ElementTree {
  parse(source: [u8]) readonly -> List<Event> fails NotXml
}
