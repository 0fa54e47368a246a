import ./samples { define, law_of, packet_of, prose, report_on, section, see }

// The eIds of the definitions that are left out of the packet for section 1.
fn left_out_of(inside: Str, others: Str) -> List<Text> {
  law = law_of(section(1, inside) + others, is_wording_read: true)
  definitions(law, packet_of(law, depth: 1).packet)
    .filter_map(at => law.provisions[law.definitions[at].provision].e_id)
}

// A section that defines a term for itself.
fn local(number: Int, term: Str) -> Text {
  section(number, prose("In this section, <def refersTo='#x'>{term}</def> is something."))
}

test "a definition is named however its term is used, and whether or not another applies" {
  inside = each(
    "<p>Fees</p>",
    "<p>This<remark>A fee.</remark></p>",
    "<p><term refersTo='#x'>it</term></p>",
    "<heading><term>Fee</term></heading>",
  )
  other = each("", section(3, define("fee")), section(3, define("fees")))
  expect left_out_of(inside, local(2, "fee") + other) == ["s2"]
}

test "a use in any quoted words counts" {
  expect left_out_of(prose(see(3)), local(2, "fee") + section(3, prose("fee"))) == ["s2"]
  expect left_out_of(prose("rent"), local(2, "fee") + section(3, prose("fee"))) == []
}

test "a definition isn't named if it's quoted, or if its scope is marked" {
  expect left_out_of(prose("fee, {see(2)}"), local(2, "fee")) == []
  expect left_out_of(prose("fee"), section(2, define("fee", "#s2"))) == []
}

test "a definition that's only partly quoted is named" {
  list = "<p>In this section, <def>fee</def> is—</p><ul><li eId='a'>this</li><li>that</li></ul>"
  expect left_out_of(prose("fee <ref href='#a'/>"), section(2, list)) == ["s2"]
}

test "a definition that only gives way to a narrower one isn't named" {
  general = section(2, prose("In this Act, <def>fee</def> is something."))
  expect left_out_of(prose("In this section, <def>fee</def> is a low fee."), general) == []
}

test "words that are no use of a term name no definition" {
  expect left_out_of(each(define("fee"), "<heading>Fees</heading>"), local(2, "fee")) == []
  expect left_out_of(prose("late fee"), local(2, "fee") + section(3, define("late fee"))) == []
  expect left_out_of(prose("late fee"), local(2, "fee") + local(3, "late fee")) == ["s2", "s3"]
}

test "a marked term whose definition is left out by wording is undefined unless another applies" {
  (other, is_undefined) = each(("", true), (section(3, define("days")), false))
  body = section(1, prose("<term>day</term>")) + section(2, prose("In this section <def>day</def>"))
  report = report_on(body + other, is_wording_read: true)
  expect report.contains("no definition that applies") == is_undefined
  expect report.contains("wording - section 2: it defines “day” only for section 2. References not")
}
