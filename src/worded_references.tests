import ./samples { law_of, prose, section, see }

// The words of each reference in section 1, in order, with a question mark if it can't be followed.
fn references_in(inside: Str, is_wording_read: Bool = true) -> Text {
  law = law_of(section(1, inside) + section(2, "") + section(3, ""), is_wording_read)
  law.provisions
    .flat_map(provision => provision.references)
    .map(reference => reference.words + if reference.target is :provisions(_) { "" } else { "?" })
    .join("; ")
}

test "numbers, headings, notes, deleted words and quoted text make no references" {
  element = each(
    "num",
    "heading",
    "subheading",
    "crossHeading",
    "authorialNote",
    "remark",
    "del",
    "quotedText",
    "embeddedText",
    "quotedStructure",
    "toc",
  )
  expect references_in("<{element}>{each("section 2", "<p>section 2</p>")}</{element}>") == ""
}

test "a citation is read across markup, notes and deletions" {
  words = each(
    "<i>sec</i>tion\n  <b>2</b>",
    "section<br/>2",
    "section<authorialNote><p>3</p></authorialNote>2",
    "section <del>3</del><ins>2</ins>",
    "<del>sub</del>section 2",
    "section 2<sup><noteRef href='#n'/></sup>",
    "section <span status='removed'>3</span><ins>2</ins>",
  )
  expect references_in(prose(words)) == "section 2"
  expect references_in(prose("{words} of the Rates Act")) == "section 2?"
  expect references_in(prose(words), is_wording_read: false) == ""
}

test "a citation in repealed words is read by itself, and keeps its place among the others" {
  words = "section 1, <b %>section 2, {see(1)}, <i %>section 3</i>,</b> {see(2)}, section 9"
  expect references_in(prose(words.replace("%", "status='removed'")))
    == "section 1; section 2; see 1; section 3; see 2; section 9?"

  repealed = "<span status='removed'>section 2</span>"
  expect references_in(prose("{repealed} of the Rates Act")) == "section 2"
  expect references_in(prose(repealed), is_wording_read: false) == ""
}

test "nothing hides the of that leads to another law" {
  words = each(
    "section 2<remark>Amended.</remark> of the Rates Act",
    "[section 2] of the Rates Act",
    "section 2 of <ref href='#s3'>this Act</ref>",
    "section 2 <ref href='/rates'>of the Rates Act</ref>",
    "section 2 of <quotedText>this Act</quotedText>",
    "section 2 of <del>this Act</del> the Rates Act",
  )
  expect references_in(prose(words)).starts_with("section 2?")
}

test "a citation ends with its paragraph or its cell" {
  inside = each(
    "<p>this section</p><p>2 weeks</p>",
    "<table><tr><td>section</td><td>2</td></tr></table>",
    "<table><tr><td><p>this section</p><p>2 weeks</p></td></tr></table>",
    "<p>section <quotedText>3</quotedText> 2</p>",
  )
  expect references_in(inside) == ""
}

test "a marked reference isn't read again, and keeps its place among the others" {
  words = "section 3, <ref href='/rates'>section <b>2</b></ref>, Section 2<remark>{see(3)}</remark>"
  expect references_in(prose(words) + prose("section 9"))
    == "section 3; section 2?; Section 2; see 3; section 9?"
}

test "a list of another law's sections is one reference" {
  expect references_in(prose("sections 2 and 3 of the Rates Act")) == "sections 2 and 3?"
}
