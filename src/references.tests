import ./glossary { BadScope }
import ./markup
import ./samples { define, law_of, section }

fn range(first: Str, last: Str) -> List<Text> {
  law = law_of("""
    <part eId="a">{section(1, "")}{section(2, "")}</part>
    <part eId="b">{section(3, "")}</part>
    <part eId="c">{section(4, "")}{section(5, "")}</part>
    """)
  mark = ReferenceMark { owner: 0, words: "", href: first, up_to: last }
  targets_of(law, mark).filter_map(id => law.provisions[id].e_id)
}

test "a range has both its ends and all between them, even across Parts" {
  expect range("#s1", "#s2") == ["s1", "s2"]
  expect range("#s2", "#s4") == ["s2", "b", "s4"]
  expect range("#s3", "#s3") == ["s3"]
  expect range("#s2", "#s1") fails :backward
  expect range("#s2", "#s9") fails :missing
}

fn metadata(address: Str) -> Text {
  """
    <meta><identification>
      <FRBRWork><FRBRthis value="{address}/!main"/><FRBRuri value="{address}"/>
        <FRBRalias value="/alias"/></FRBRWork>
      <FRBRExpression><FRBRuri value="{address}/eng@"/></FRBRExpression>
    </identification></meta>
    """
}

test "only the main document's own addresses lead into this file" {
  (address, is_own) = each(
    ("", true),
    ("/act/7", true),
    ("/act/7/!main", true),
    ("/act/7/eng@", true),
    ("/act/70", false),
    ("/act", false),
    ("/alias", false),
    ("/annex", false),
  )
  law = markup.read("""
    <akomaNtoso><act>{metadata("/act/7")}<body>{section(1, "")}{section(2, "")}</body>
    <attachments><attachment><doc>{metadata("/annex")}</doc></attachment></attachments>
    </act></akomaNtoso>
    """)
  start = address + each("~", "#")
  mark = ReferenceMark { owner: 0, words: "", href: "{start}s1", up_to: "{start}s2" }
  reference = resolve(law, mark)
  both = law.with_e_id("s1") + law.with_e_id("s2")
  expect reference.address == "{start}s1 to {start}s2"
  expect reference.target == if is_own { :provisions(both) } else { :unreachable(:outside) }
  expect targets_of(law, ReferenceMark { ..mark, href: "/act/7" }) fails :outside
  expect targets_of(law, ReferenceMark { ..mark, href: "/act/7~s9" }) fails :missing
}

test "a scope's address has to begin with #" {
  expect law_of(section(1, define("day", "~s1"))) fails BadScope { problem: :outside, .. }
}
