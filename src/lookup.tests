// Which provisions a name finds.
import server/scenarios
import ./main { refusal, run_on }
import ./samples { act, law_of, section, variously_numbered }

test "a provision is found by its eId or its citation" {
  (name, e_id) = each(
    ("list", "list"),
    ("#s1", "s1"),
    ("Section 1 (2)", "s1_2"),
    ("1(2)(a)", "s1_2_a"),
    ("1", "s1"),
    ("2", "s2"),
    ("part 1", "p1"),
    ("schedule 1, paragraph 1", "para"),
  )
  law = law_of(variously_numbered)
  expect find(law, name) == law.with_e_id(e_id)
}

test "a name may fit no provision, or several" {
  law = law_of(section(1, "") + section(1, ""))
  expect find(law, each("", "3", "section")).is_empty()
  expect find(law, each("s1", "1")).size == 2
}

test "a bare number finds a section's subdivision, and nothing in a Schedule" {
  law = law_of(
    section(1, "<subdivision eId='a'><num>(a)</num></subdivision>")
      + "<attachment><heading>Schedule 1</heading><point><num>(a)</num></point></attachment>"
  )
  expect find(law, "1(a)") == law.with_e_id("a")
}

test "a citation's first word may be left out unless it names a Part or a Schedule" {
  (outer, is_optional) =
    each(("section", true), ("article", true), ("part", false), ("attachment", false))
  number = each("1", "1.", "§ 1", "§1")
  inner = each("subsection", "subdivision", "division", "item")
  law = law_of(
    "<{outer} eId='1st'><num>{number}</num><{inner} eId='2nd'><num>(a)</num></{inner}></{outer}>"
  )
  (name, e_id) = each(("1", "1st"), ("1.", "1st"), ("1(a)", "2nd"))
  expect find(law, name) == if is_optional { law.with_e_id(e_id) } else { [] }
}

test "a number of several words can be asked for with or without its kind, at any level" {
  law = law_of("""
    <chapter eId="chapter"><num>3 bis</num>
      <article eId="article"><num>3 bis</num>
        <paragraph eId="inner"><num>1 ter</num></paragraph>
      </article>
      <article eId="closed"><num>4A</num></article>
      <article eId="spaced"><num>4 A</num></article>
      <article eId="bare"><num>5 bis</num></article>
      <rule eId="named"><num>Rule 5 bis</num></rule>
    </chapter>
    """)
  (name, e_id) = each(
    ("chapter 3 bis", "chapter"),
    ("3 bis", "article"),
    ("chapter 3 bis, article 3 bis", "article"),
    ("article 3 bis, paragraph 1 ter", "inner"),
    ("3 bis, paragraph 1 ter", "inner"),
    ("3 bis, 1 ter", "inner"),
    ("article 4A", "closed"),
    ("article 4 A", "spaced"),
    ("4 A", "spaced"),
    ("5 bis", "bare"),
    ("rule 5 bis", "named"),
  )
  expect find(law, name) == law.with_e_id(e_id)
}

test "a number that two kinds share is refused, with both names" with scenarios {
  body = """
    <section><num>1.</num><content><p>One.</p></content></section>
    <rule><num>1.</num><content><p>Another.</p></content></rule>
    """
  expect run_on(act(body), "1") == refusal(1, "“1” could be section 1 or rule 1")
}
