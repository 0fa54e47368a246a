// Short ways to write a law, read it and make its packet, for the other tests.
import ./law { Id, Law }
import ./markup
import ./packet { Packet }
import ./report

pub fn act(body: Str) -> Text { "<akomaNtoso><act><body>{body}</body></act></akomaNtoso>" }

// Its eId is "s" and its number.
pub fn section(number: Int, inside: Str) -> Text {
  "<section eId='s{number}'><num>{number}</num>{inside}</section>"
}

pub fn prose(words: Str) -> Text { "<content><p>{words}</p></content>" }

// A reference to a section.
pub fn see(number: Int) -> Text { "<ref href='#s{number}'>see {number}</ref>" }

pub fn define(term: Str, scope: Str? = none, meaning: Str = "something") -> Text {
  mark = scope.map(hrefs => " scope='{hrefs}'") else ""
  "<p><def{mark}>{term}</def> is {meaning}</p>"
}

pub fn law_of(body: Str, is_wording_read: Bool = false) -> Law {
  markup.read(act(body), is_wording_read)
}

pub fn id_of(law: Law, e_id: Str) -> Id { law.with_e_id(e_id)[0] }

// A packet, with the law that it was made from.
pub data Sample { law: Law, packet: Packet }

pub fn packet_of(take law: Law, e_id: Str = "s1", depth: Size = 0) -> Sample {
  Sample { packet: packet.assemble(law, id_of(law, e_id), depth), law }
}

pub fn Sample.lines(self) -> List<Text> { report.lines(@law, @packet) }

pub fn on_one_line(text: [Text]) -> Text { text.join(" ").words().list().join(" ") }

// The printed packet for section 1, on one line.
pub fn report_on(body: Str, depth: Size = 0, is_wording_read: Bool = false) -> Text {
  on_one_line(packet_of(law_of(body, is_wording_read), "s1", depth).lines())
}

// A section with no number, whose eId is "asked".
pub fn asked(words: Str) -> Text { "<section eId='asked'>{prose(words)}</section>" }

// The text of each passage in the packet for the provision whose eId is "asked".
pub fn quoted(body: Str, depth: Size = 0) -> List<Text> {
  sample = packet_of(law_of(body), "asked", depth)
  sample.packet.passages.map(at => sample.law.passages[at].text)
}

pub const variously_numbered = """
  <part eId="p1"><num>PART 1</num><heading>General</heading>
    <chapter eId="c1"><num>I</num>
      <section eId="s1"><num>1.</num>
        <subsection eId="s1_2"><num>(2)</num>
          <blockList eId="list"><item eId="s1_2_a"><num>(a)</num></item></blockList>
        </subsection>
      </section>
    </chapter>
  </part>
  <hcontainer name="crossheading" eId="cross"><heading>Fees</heading>
    <section eId="s2"><num>§ 2</num></section>
  </hcontainer>
  <attachment><heading>Schedule 1</heading><paragraph eId="para"><num>1</num></paragraph></attachment>
  """
