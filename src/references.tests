import server/scenarios { CommandResult }
import ./glossary { BadScope }
import ./main { run_on }
import ./markup
import ./samples { act, define, law_of, prose, report_on, section, see }

fn range(first: Str, last: Str) -> List<Text> {
  law = law_of("""
    <part eId="a">{section(1, "")}{section(2, "")}</part>
    <part eId="b">{section(3, "")}</part>
    <part eId="c">{section(4, "")}{section(5, "")}</part>
    """)
  mark = ReferenceMark { owner: 0, words: "", href: first, up_to: last }
  targets_of(law, mark).filter_map(id => law.provisions[id].e_id)
}

test "a range has both its ends and all between them, even across Parts" {
  expect range("#s1", "#s2") == ["s1", "s2"]
  expect range("#s2", "#s4") == ["s2", "b", "s4"]
  expect range("#s3", "#s3") == ["s3"]
  expect range("#s2", "#s1") fails :backward
  expect range("#s2", "#s9") fails :missing
}

fn metadata(address: Str) -> Text {
  """
    <meta><identification>
      <FRBRWork><FRBRthis value="{address}/!main"/><FRBRuri value="{address}"/>
        <FRBRalias value="/alias"/></FRBRWork>
      <FRBRExpression><FRBRuri value="{address}/eng@"/></FRBRExpression>
    </identification></meta>
    """
}

test "only the main document's own addresses lead into this file" {
  (address, is_own) = each(
    ("", true),
    ("/act/7", true),
    ("/act/7/!main", true),
    ("/act/7/eng@", true),
    ("/act/70", false),
    ("/act", false),
    ("/alias", false),
    ("/annex", false),
  )
  law = markup.read("""
    <akomaNtoso><act>{metadata("/act/7")}<body>{section(1, "")}{section(2, "")}</body>
    <attachments><attachment><doc>{metadata("/annex")}</doc></attachment></attachments>
    </act></akomaNtoso>
    """)
  start = address + each("~", "#")
  mark = ReferenceMark { owner: 0, words: "", href: "{start}s1", up_to: "{start}s2" }
  reference = resolve(law, mark)
  both = law.with_e_id("s1") + law.with_e_id("s2")
  expect reference.address == "{start}s1 to {start}s2"
  expect reference.target == if is_own { :provisions(both) } else { :unreachable(:outside) }
  expect targets_of(law, ReferenceMark { ..mark, href: "/act/7" }) fails :outside
  expect targets_of(law, ReferenceMark { ..mark, href: "/act/7~s9" }) fails :missing
}

test "a scope's address has to begin with #" {
  expect law_of(section(1, define("day", "~s1"))) fails BadScope { problem: :outside, .. }
}

test "a reference that isn't followed is listed with the reason" {
  (href, why) = each(
    ("#s2", "it is beyond depth 0"),
    ("#s9", "it names no provision of this law"),
    ("", "it names no provision of this law"),
    ("#s3", "several provisions have that eId"),
    ("/akn/xx/act/1#s2", "it points outside this file"),
  )
  body =
    section(1, prose("<ref href='{href}'>that</ref>")) + section(2, "") + section(3, "").repeat(2)
  expect report_on(body)
    .ends_with("References not followed - “that” <{href}>, in section 1: {why}.")
}

test "whatever points to a provision or a document counts as a reference" {
  link = each(
    "<ref href='#s2'>that</ref>",
    "<mref><ref href='#s2'>that</ref></mref>",
    "<rref from='#s2'>that</rref>",
    "<a href='#s2'>that</a>",
    "<componentRef src='#s2' showAs='that'/>",
    "<documentRef href='#s2' showAs='that'/>",
    "<affectedDocument href='#s2'>that</affectedDocument>",
    "<relatedDocument href='#s2'>that</relatedDocument>",
  )
  body = section(1, prose(link)) + section(2, prose("End."))
  expect report_on(body).ends_with("- “that” <#s2>, in section 1: it is beyond depth 0.")
  expect report_on(body, depth: 1).contains("> 2 End.")
}

test "a reference to an attached document is listed" {
  expect report_on(section(1, "<documentRef href='/annex' showAs='Annex'/>"))
    .ends_with("- “Annex” </annex>, in section 1: it points outside this file.")
}

test "a reference with no address is listed" {
  expect report_on(section(1, prose("<ref>that</ref>")), depth: 1)
    .ends_with("- “that” <>, in section 1: it names no provision of this law.")
}

test "a reference to what's already quoted isn't listed" {
  expect report_on(section(1, prose(see(2))) + section(2, prose(see(1))), depth: 1)
    .ends_with("References not followed - None of those that the file marks.")
}

test "a range is listed unless all of it is quoted" {
  body = section(1, prose("<rref from='#s1' upTo='#s2'>both</rref>")) + section(2, "")
  expect report_on(body).ends_with("- “both” <#s1 to #s2>, in section 1: it is beyond depth 0.")
}

test "a reference by the law's own address is followed" with scenarios {
  source = """
    <akomaNtoso><act><meta><identification source='#x'><FRBRWork>
      <FRBRthis value='/akn/xx/act/2004/7/!main'/><FRBRuri value='/akn/xx/act/2004/7'/></FRBRWork></identification></meta>
    <body>
    <section eId='sec_1'><num>1.</num><content>
      <p>See <ref href='~sec_2'>section 2</ref>, <ref href='/akn/xx/act/2004/7/!main~sec_3'>section 3</ref> and section 4.</p>
      <p>See also <ref href='/akn/xx/act/2004/70~sec_4'>the Rates Act</ref>.</p></content></section>
    <section eId='sec_2'><num>2.</num><content><p>Two.</p></content></section>
    <section eId='sec_3'><num>3.</num><content><p>Three.</p></content></section>
    <section eId='sec_4'><num>4.</num><content>
      <p>Four.</p></content></section></body></act></akomaNtoso>
    """
  stdout = """
    Reading packet for section 1
    References are followed to depth 1.

    [1] section 1

    > 1.  See section 2, section 3 and section 4.
    >     See also the Rates Act.

    Why it is here
    - section 1: you asked for it.

    [2] section 2

    > 2.  Two.

    Why it is here
    - section 2: it is referred to in section 1.

    [3] section 3

    > 3.  Three.

    Why it is here
    - section 3: it is referred to in section 1.

    References not followed
    - “the Rates Act” </akn/xx/act/2004/70~sec_4>, in section 1: it points outside
      this file.

    """
  expect run_on(source, "1") == CommandResult { stdout }
}

test "each reference that can't be followed is listed with its own reason" with scenarios {
  body = """
    <section><num>1.</num>
      <content><p>See <ref href='#s9'>section 9</ref>, <ref href='#twice'>section 4</ref> and <rref from='#s3' upTo='#s2'>sections 3 to 2</rref>.</p></content></section>
    <section eId='s2'><num>2.</num><content><p>Two.</p></content></section>
    <section eId='s3'><num>3.</num><content><p>Three.</p></content></section>
    <section eId='twice'><num>4.</num><content><p>Four.</p></content></section>
    <section eId='twice'><num>5.</num><content><p>Five.</p></content></section>
    """
  stdout = """
    Reading packet for section 1
    References are followed to depth 1.

    [1] section 1

    > 1.  See section 9, section 4 and sections 3 to 2.

    Why it is here
    - section 1: you asked for it.

    References not followed
    - “section 9” <#s9>, in section 1: it names no provision of this law.
    - “section 4” <#twice>, in section 1: several provisions have that eId.
    - “sections 3 to 2” <#s3 to #s2>, in section 1: the range ends before it
      starts.

    """
  expect run_on(act(body), "1") == CommandResult { stdout }
}
