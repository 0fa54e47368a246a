// What a packet says under "Why it is here".
import ./samples { define, prose, report_on, section, see }

test "a provision that's needed twice is quoted once, with both reasons" {
  report =
    report_on(section(1, prose("days, {see(2)}")) + section(2, define("day", "#s1")), depth: 1)
  expect report.count("day is something") == 1
  expect report.contains(
    "- section 2: it defines “day” for section 1. The term is used in section 1."
  )
  expect report.contains("- section 2: it is referred to in section 1.")
}

test "a reason from wording is told from a marked one, and comes after it" {
  body = section(1, prose("section 2, {see(2)}")) + section(2, prose("End."))
  expect report_on(body, depth: 1, is_wording_read: true).contains(
    "- section 2: it is referred to in section 1. "
      + "- section 2: it seems to be referred to in section 1."
  )
}

test "an unnumbered item isn't passed off as its whole section" {
  body = section(1, prose("<ref href='#a'/>")) + section(2, "<ul><li eId='a'>x</li></ul>")
  expect report_on(body, depth: 1).contains("- part of section 2: it is referred to in section 1.")
}

test "a scope of one item isn't passed off as its whole section" {
  body = section(1, "<ul><li eId='a'>day</li><li>day</li></ul>") + section(2, define("day", "#a"))
  expect report_on(body).contains("it defines “day” for part of section 1.")
}
