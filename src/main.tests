// The command's options, messages and exit codes. These tests run the real main on a simulated
// machine, and `run_on` lets those of each other subject do so too.
import server/scenarios { CommandResult, run_command }
import ./samples { act, define, prose, section, see }

const tenancies: [u8] = embed "../examples/tenancies.xml"
const narrowest: [u8] = embed "../examples/narrowest.txt"
const competing: [u8] = embed "../examples/competing.txt"

fn with_tool(scene: fn()) {
  scenarios.run(main, autostart: false, files: [("law.xml", tenancies)], scene)
}

// Runs the command on a law, which it reads from standard input.
pub fn run_on(source: Str, arguments: Str) -> CommandResult {
  var outcome = CommandResult {}
  with_tool(() => { outcome = run_command("- {arguments}", input: source) })
  outcome
}

pub fn refusal(exit_code: u8, message: Str) -> CommandResult {
  CommandResult { exit_code, stderr: "packet: {message}\n" }
}

test "a law's provisions are listed" with scenarios {
  with_tool(() => {
    expect run_command("law.xml").stdout.lines().first_items(7) == [
      "Part 1: General [part_1]",
      "  section 1: Interpretation [sec_1]",
      "    section 1, definition of “day”",
      "    section 1, definition of “home”",
      "    section 1, definition of “landlord”",
      "    section 1, definition of “visitor”",
      "Part 2: Deposits [part_2]",
    ]
  })
}

test "a law can't control the terminal" with scenarios {
  with_tool(() => {
    expect run_command("-", input: act(section(1, "<heading>a&#x9b;2J&#x202e;b</heading>")))
      == CommandResult { stdout: "section 1: a[U+009B]2J[U+202E]b [s1]\n" }
  })
}

test "a law that can't be used is refused" with scenarios {
  with_tool(() => {
    expect run_command("x") == refusal(2, "\"x\": no such file or folder")
    expect run_command("-", input: "<a>")
      == refusal(1, "the law can't be read as XML: no element found: line 1, column 3")
    expect run_command("-", input: "<a/>")
      == refusal(1, "the law's root is <a>, and not <akomaNtoso>")
    expect run_command("-", input: act(section(1, define("day", "#s9"))))
      == refusal(1, "the scope of “day” can't be <#s9>: it names no provision of this law")
    expect run_command("-", input: "<a>".repeat(1001) + "</a>".repeat(1001))
      == refusal(1, "the law's elements are nested more than 1000 deep")
  })
}

test "a name has to fit exactly one provision" with scenarios {
  with_tool(() => {
    expect run_command("law.xml '3(2)'").stdout.starts_with("Reading packet for section 3(2)\n")
    expect run_command("law.xml 9")
      == refusal(1, "the law has no provision “9”; leave it out to list them")
    expect run_command("- 1", input: act(section(1, "") + "<rule eId='r1'><num>1</num></rule>"))
      == refusal(1, "“1” could be section 1 [s1] or rule 1 [r1]")
  })
}

test "the command follows references to the depth that it's given, or else to 1" with scenarios {
  chain = act(List.filled_by(5, n => section(n, prose(see((n + 1) % 5)))).join(""))
  (option, depth) = each(("", 1), ("-d 0", 0), ("--depth 2", 2), ("--depth 3", 3))
  with_tool(() => {
    printed = run_command("- s0 {option}", input: chain).stdout.lines()
    expect printed.filter(line => line.starts_with(">")).map(line => copy line)
      == List.filled_by(depth + 1, n => "> {n}   see {n + 1}")
    expect printed.last_items(4).map(line => copy line) == [
      "- “see {depth + 1}” <#s{depth + 1}>, in section {depth}: it is beyond depth {depth}.",
      "",
      "Other references to this provision",
      "- “see 0”, in section 4.",
    ]
  })
}

test "the example packets are printed in full" with scenarios {
  with_tool(() => {
    expect run_command("law.xml '3(1)(b)'") == CommandResult { stdout: narrowest.utf8_lossy() }
    expect run_command("law.xml '4(2)' -d 0") == CommandResult { stdout: competing.utf8_lossy() }
  })
}
