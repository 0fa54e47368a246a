"""The Python side of element_tree.stet."""
from xml.etree import ElementTree

from stet import Event, NotXml, Tag


def local_name(name):
    return name.rpartition("}")[2]


class EventRecorder:
    """A parser target that lists what the parser reports, in document order."""

    def __init__(self):
        self.events = []

    def start(self, name, attributes):
        # Where two have the same local name, the one with no namespace is Akoma Ntoso's own.
        attributes = attributes | {
            local_name(key): attributes.get(local_name(key), value)
            for key, value in attributes.items()
        }
        self.events.append(Event.start(Tag(local_name(name), attributes)))

    def data(self, text):
        self.events.append(Event.text(text))

    def end(self, _name):
        self.events.append(Event.end)

    def close(self):
        return self.events


def parse(source: bytes) -> list[Event]:
    parser = ElementTree.XMLParser(target=EventRecorder())
    try:
        parser.feed(source)
        return parser.close()
    # An encoding that's unknown is a LookupError, and one that's unsupported is a ValueError.
    except (ElementTree.ParseError, LookupError, ValueError) as error:
        raise NotXml(str(error)) from error
