// Definitions that tie.
import ./samples { define, prose, report_on, section }

test "a tie names every competitor" {
  body = section(1, prose("day")) + [2, 3, 4].map(number => section(number, define("day"))).join("")
  expect report_on(body).contains(
    "- “day”, in section 1: 3 definitions apply, and none is narrower than another. "
      + "They are quoted from section 2; section 3; section 4."
  )
}

test "a definition doesn't compete with itself" {
  heading = "<heading>Meaning of <def>day</def></heading>"
  report = report_on(section(1, prose("day")) + section(2, heading + define("day")))
  expect not report.contains("Competing")
}

test "a tie is between provisions, however many <def>s each has" {
  marks = [each(1..=3), each(0..=3), each(0..=3)]
  defs = ["day", "Day", "date"].map(term => "<def refersTo='#day'>{term}</def>")
  definers = [0, 1, 2].map(at => section(at + 2, prose(defs[..marks[at]].join(" or "))))
  use = each("day", "<term refersTo='#day'>it</term>")
  report = report_on(section(1, prose(use)) + definers.join(""))

  competitors = marks.count(count => count > 0)
  expect report.contains("Competing") == (competitors > 1)
  expect report.contains("{competitors} definitions apply") == (competitors > 1)
  expect report.contains("The term is used in section 1.") == (competitors == 1)
}
