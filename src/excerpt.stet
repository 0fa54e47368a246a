// Divides a packet into excerpts, typically one for each section, and lays out their words.
import unicode
import ./law { Id, Law }
import ./packet { Packet }
import ./vocabulary { groupings }
import ./wrapping { ends_open, spaces, wrap }

const indent_width = 4
const omission = "[...]"

pub data Excerpt { top: Id, provisions: List<Id> = [], passages: List<Size> = [] }

// The excerpt with the requested provision is first, and the others are in the law's order.
pub fn divide(law: Law, packet: Packet) -> List<Excerpt> {
  var by_top = Map<Id, Excerpt>()
  for id in packet.provisions() {
    if top_of(law, packet, id) is some(top) {
      by_top.get_or_insert(top, Excerpt { top }).provisions.push(id)
    }
  }

  for at in packet.passages {
    top = top_of(law, packet, law.passages[at].owner) else continue
    by_top.get_or_insert(top, Excerpt { top }).passages.push(at)
  }

  var excerpts = by_top.values()
  excerpts.sort_by(excerpt => not excerpt.provisions.has(packet.requested))
  excerpts
}

// The top of the excerpt that the provision is in, or none if it only appears in titles.
fn top_of(law: Law, packet: Packet, id: Id) -> Id? {
  law.path_to(id).first_where(step => packet.quotes_all_of(step) or not is_signpost(law, step))
}

// A signpost, such as most Parts, has a number and a heading at most. It goes in the titles of the
// excerpts inside it.
fn is_signpost(law: Law, id: Id) -> Bool {
  law.own_text(id, :prose) is none
    and (groupings.has(law.provisions[id].kind) or law.own_text(id, :number) is none)
}

// The words of the signposts above the excerpt, outermost first.
pub fn Excerpt.signposts(self, law: Law) -> List<Text> {
  law.path_to(@top)
    .filter(id => id != @top and not law.provisions[id].passages.is_empty())
    .map(id => law.provisions[id].passages.map(at => law.passages[at].text).join(" "))
}

pub fn Excerpt.lines(self, law: Law) -> List<Text> {
  var lines = List<Text>(), hanging_number = ""
  for index, at in @passages {
    passage = law.passages[at]
    if index == 0 and @covers(law, at - 1) { lines.push(omission) }

    continues = @passages.get(index + 1) == at + 1
    if continues and hangs_beside_next(law, at) {
      hanging_number = @padded_number(law, at)
      continue
    }

    start = if hanging_number.is_empty() {
      @margin(law, at)
    } else {
      replace(edit hanging_number, "")
    }

    lines.append(wrap(start, passage.text))
    if not continues and @covers(law, at + 1) { lines.push(@margin(law, at + 1) + omission) }
  }

  lines
}

// Whether the passage is in the stretch of the law that the excerpt is taken from.
fn Excerpt.covers(self, law: Law, at: Int) -> Bool {
  law.passages.get(at) is some(passage) and law.provisions[@top].span.has(passage.owner)
}

// A number shares a line with the first words of its provision.
fn hangs_beside_next(law: Law, at: Size) -> Bool {
  passage = law.passages[at]
  next = law.passages[at + 1]
  passage.role == :number
    and next.role != :number
    and law.provisions[passage.owner].span.has(next.owner)
}

// The number, with spaces up to where the words beside it begin.
fn Excerpt.padded_number(self, law: Law, at: Size) -> Text {
  claim ends_open(result)

  number = @margin(law, at) + law.passages[at].text + " "
  number + spaces(@text_column(law, at) - unicode.display_width(number))
}

fn Excerpt.text_column(self, law: Law, at: Size) -> Size {
  indent_width * law.path_to(law.passages[at].owner).count(id => {
    is_indented = law.own_text(id, :number) is not none or law.provisions[id].kind is "item" | "li"
    id >= @top and is_indented
  })
}

fn Excerpt.margin(self, law: Law, at: Size) -> Text {
  outdent = if law.passages[at].role == :number { indent_width } else { 0 }
  spaces(@text_column(law, at) - outdent)
}
