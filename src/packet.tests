// How far references and definitions are followed.
import ./samples { asked, define, prose, quoted, section, see }

test "a provision is quoted whole, without its neighbors" {
  asked = "<section eId='asked'><num>2</num><point><num>(a)</num>{prose("Yes.")}</point></section>"
  expect quoted(section(1, prose("No.")) + asked) == ["2", "(a)", "Yes."]
}

test "references are followed to the depth and no further" {
  chain = asked(see(1)) + section(1, prose(see(2))) + section(2, prose("End."))
  expect quoted(chain, 0) == ["see 1"]
  expect quoted(chain, 1) == ["see 1", "1", "see 2"]
  expect quoted(chain, 2) == ["see 1", "1", "see 2", "2", "End."]
}

test "a circle of references ends, at any depth" {
  circle = asked(see(1)) + section(1, prose(see(2))) + section(2, prose(see(1)))
  expect quoted(circle, 1 << 50) == ["see 1", "1", "see 2", "2", "see 1"]
}

test "definitions bring their own definitions, at no cost in depth" {
  body = asked("tenant")
    + section(1, define("tenant", meaning: "in a home"))
    + section(2, define("home", meaning: "for a tenant, {see(3)}"))
    + section(3, prose("End."))
    + section(4, define("visitor"))
  definitions: List<Text> = [
    "tenant",
    "1",
    "tenant is in a home",
    "2",
    "home is for a tenant, see 3",
  ]
  expect quoted(body, 0) == definitions
  expect quoted(body, 1) == definitions + ["3", "End."]
}
