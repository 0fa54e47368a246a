// Divides a packet into excerpts, typically one for each section, and lays out their words.
import unicode
import ./law { Id, Law, Repeal }
import ./packet { Packet }
import ./vocabulary { is_block_item, is_grouping }
import ./wrapping { ends_open, spaces, words_in, wrap }

const indent_width = 4
const omission = "[...]"

pub data Excerpt { top: Id, provisions: List<Id> = [], passages: List<Size> = [] }

// The excerpt with the requested provision is first, and the others are in the law's order.
pub fn divide(law: Law, packet: Packet) -> List<Excerpt> {
  proved require law.lists_everything()

  // Each excerpt has only passages that were selected, in the law's order.
  claim every excerpt in result {
    is_in_order(excerpt.passages) and every at in excerpt.passages { packet.passages.has(at) }
  }

  // No passage is in two excerpts.
  claim every i, excerpt in result {
    every j, other in result {
      every at in excerpt.passages { i == j or not other.passages.has(at) }
    }
  }

  // Only a number or a heading above what's quoted may be left to a title.
  claim every at in packet.passages {
    is_for_title(law, packet, at) or any excerpt in result { excerpt.passages.has(at) }
  }

  // A selected passage is in an excerpt exactly when its provision's words are said to be quoted.
  claim every at in packet.passages {
    law.passages.get(at) is some(passage)
      and (top_of(law, packet, passage.owner) is not none)
        == any excerpt in result { excerpt.passages.has(at) }
  }

  var by_top = Map<Id, Excerpt>()
  for id in packet.provisions() {
    if top_of(law, packet, id) is some(top) {
      by_top.get_or_insert(top, Excerpt { top }).provisions.push(id)
    }
  }

  for index, at in packet.passages {
    invariant every top, excerpt in by_top { excerpt.top == top and is_in_order(excerpt.passages) }
    invariant every top, excerpt in by_top {
      every each in excerpt.passages {
        packet.passages[..index].has(each)
          and each < law.passages.size
          and top_of(law, packet, law.passages[each].owner) == top
      }
    }

    invariant every each in packet.passages[..index] {
      is_for_title(law, packet, each) or any _, excerpt in by_top { excerpt.passages.has(each) }
    }

    invariant every each in packet.passages[..index] {
      law.passages.get(each) is some(passage)
        and (top_of(law, packet, passage.owner) is none
          or any _, excerpt in by_top { excerpt.passages.has(each) })
    }

    prove every each in packet.passages[..index] { each < at }
    top = top_of(law, packet, law.passages[at].owner) else continue
    spec before = by_top
    by_top.get_or_insert(top, Excerpt { top }).passages.push(at)
    prove by_top[top].passages.has(at)
    prove every key, excerpt in before {
      by_top.has(key) and every each in excerpt.passages { by_top[key].passages.has(each) }
    }
  }

  var excerpts = by_top.values()
  excerpts.sort_by(excerpt => not excerpt.provisions.has(packet.requested))
  excerpts
}

spec fn is_for_title(law: Law, packet: Packet, at: Size) -> Bool {
  law.passages.get(at) is some(passage)
    and passage.role != :prose
    and not packet.quotes_all_of(passage.owner)
}

spec fn is_in_order(positions: [Size]) -> Bool {
  every i in 1..positions.size { positions[i - 1] < positions[i] }
}

// Whether the provision's own words are in a quotation, and not just in a title.
pub fn quotes_words_of(law: Law, packet: Packet, id: Id) -> Bool {
  packet.quotes(id) and top_of(law, packet, id) is not none
}

// The top of the excerpt that the provision is in, or none if it only appears in titles.
fn top_of(law: Law, packet: Packet, id: Id) -> Id? {
  claim if result is none {
    not packet.quotes_all_of(id)
      and law.provisions.get(id) is some(provision)
      and every at in provision.passages {
        law.passages.get(at) is some(passage) and passage.role != :prose
      }
  }

  law.path_to(id)
    .first_where(step => packet.quotes_all_of(step) or not is_signpost(law, packet, step))
}

// A signpost, such as most Parts, has a number and a heading at most. It goes in the titles of the
// excerpts inside it.
fn is_signpost(law: Law, packet: Packet, id: Id) -> Bool {
  law.own_text(id, :prose) is none
    and not packet.quotes_introduction_inside(id)
    and (is_grouping(law.provisions[id].kind) or not law.is_numbered(id))
}

// The words of the signposts above the excerpt, outermost first.
pub fn Excerpt.signposts(self, law: Law) -> List<Text> {
  law.path_to(@top)
    .filter(id => id != @top and not law.provisions[id].passages.is_empty())
    .map(id => law.provisions[id].passages.map(at => law.passages[at].text).join(" "))
}

// What repeals any of its words, or those of the signposts in its title, in the law's order.
pub fn Excerpt.repeals(self, law: Law) -> List<Repeal> {
  claim every repeal: Repeal {
    result.has(repeal) == any at, passage in law.passages {
      passage.repeals.has(repeal) and (@passages.has(at) or @title_passages(law).has(at))
    }
  }

  (@title_passages(law) + @passages).sorted().flat_map(at => law.passages[at].repeals)
}

fn Excerpt.title_passages(self, law: Law) -> List<Size> {
  law.path_to(@top).filter(id => id != @top).flat_map(id => law.provisions[id].passages)
}

// What the excerpt has to say: each of its passages once, and a mark for each gap.
pub spec fn Excerpt.words(self, law: Law) -> [List<u8>] {
  opaque

  @words_up_to(law, @passages.size)
    + mark_if(@passages.last() is some(last) and @spans(law, last + 1))
}

spec fn Excerpt.words_up_to(self, law: Law, count: Int) -> [List<u8>] {
  decreases count

  at = @passages.get(count - 1) else return []
  is_after_gap = if count == 1 { @spans(law, at - 1) } else { @passages[count - 2] != at - 1 }
  @words_up_to(law, count - 1) + mark_if(is_after_gap) + words_of(law, at)
}

spec fn words_of(law: Law, at: Int) -> [List<u8>] {
  passage = law.passages.get(at) else return []
  passage.text.word_list()
}

spec fn mark_if(is_gap: Bool) -> [List<u8>] {
  if is_gap { ["[...]".bytes] } else { [] }
}

// Whether the passage belongs to the excerpt's top, or to a provision inside it.
spec fn Excerpt.spans(self, law: Law, at: Int) -> Bool {
  law.passages.get(at) is some(passage)
    and law.provisions.get(@top) is some(top)
    and top.span.first <= passage.owner < top.span.end
}

pub fn Excerpt.lines(self, law: Law) -> List<Text> {
  claim words_in(result) == @words(law)

  var lines = List<Text>(), hanging_number = ""
  for index, at in @passages {
    invariant words_in(lines) + hanging_number.word_list() == @words_up_to(law, index)
    invariant hanging_number.is_empty()
      or (0 < index < @passages.size
        and @passages[index - 1] + 1 == @passages[index]
        and law.passages.get(@passages[index]) is some(next)
        and next.role != :number)

    passage = law.passages[at]
    if index == 0 {
      if @covers(law, at - 1) { lines.push(omission_after("")) }
    } else if @passages[index - 1] + 1 != at {
      lines.push(omission_after(@margin(law, @passages[index - 1] + 1)))
    }

    prove words_in(lines) + hanging_number.word_list() + passage.text.word_list()
      == @words_up_to(law, index + 1)
    if @passages.get(index + 1) == at + 1 and hangs_beside_next(law, at) {
      hanging_number = @padded_number(law, at)
      continue
    }

    start = if hanging_number.is_empty() {
      @margin(law, at)
    } else {
      replace(edit hanging_number, "")
    }

    lines.append(wrap(start, passage.text))
  }

  if @passages.last() is some(last) and @covers(law, last + 1) {
    lines.push(omission_after(@margin(law, last + 1)))
  }

  lines
}

fn omission_after(margin: Str) -> Text {
  proved require ends_open(margin) and margin.word_list().size == 0
  claim result.word_list() == mark_if(true)

  margin + omission
}

// Whether the passage is in the stretch of the law that the excerpt is taken from.
fn Excerpt.covers(self, law: Law, at: Int) -> Bool {
  law.passages.get(at) is some(passage) and law.provisions[@top].span.has(passage.owner)
}

// A number shares a line with the first words of its provision.
fn hangs_beside_next(law: Law, at: Size) -> Bool {
  passage = law.passages[at]
  next = law.passages[at + 1]
  passage.role == :number
    and next.role != :number
    and law.provisions[passage.owner].span.has(next.owner)
}

// The number, with spaces up to where the words beside it begin.
fn Excerpt.padded_number(self, law: Law, at: Size) -> Text {
  claim ends_open(result) and result.word_list() == law.passages[at].text.word_list()

  margin = @margin(law, at)
  number = margin + law.passages[at].text
  padding = spaces(max(@text_column(law, at) - unicode.display_width(number), 1))
  number + padding
}

fn Excerpt.text_column(self, law: Law, at: Size) -> Size {
  indent_width * law.path_to(law.passages[at].owner).count(id => {
    is_indented = law.is_numbered(id) or is_block_item(law.provisions[id].kind)
    id >= @top and is_indented
  })
}

fn Excerpt.margin(self, law: Law, at: Size) -> Text {
  claim ends_open(result) and result.word_list().size == 0

  outdent = if law.passages[at].role == :number { indent_width } else { 0 }
  spaces(@text_column(law, at) - outdent)
}
