// packet LAW [PROVISION] [--depth N] [--wording]
//
// Prints a reading packet for one provision of a law, or lists the law's provisions.
import cli
import io
import ./citation
import ./contents
import ./element_tree { NotXml }
import ./glossary { BadScope }
import ./law { Id, Law }
import ./lookup
import ./markup { NotAkomaNtoso }
import ./packet
import ./report
import ./xml

// Quotes one provision of a law, with the definitions and cross-references needed to read it.
data Options {
  law: cli.FileOrDash,  // the law in Akoma Ntoso XML, or - for standard input
  provision: Text?,     // a citation, such as "3(1)(b)", or an eId; leave it out to list them
  depth: Size = 1,      // how many references in a row to follow
  wording: Bool,        // also read scopes and references from the law's words
}

Options is cli.Cli {
  law as "LAW", provision as "PROVISION", depth as "-d --depth N"
}

type Failure = unusable_law(Text) | unknown_provision(Text) | read_failed(Text) | write_failed(Text)

fn read_law(path: Path?, is_wording_read: Bool) -> Law {
  source = io.reader_or_stdin(path).read_all() catch e { fail Failure.read_failed("{e}") }
  markup.read(source, is_wording_read) catch e {
    fail Failure.unusable_law(match e {
      NotXml(problem) => "the law can't be read as XML: {problem.reason}"
      NotAkomaNtoso(problem) => "the law's root is <{problem.root}>, and not <akomaNtoso>"
      BadScope(bad) => "the scope of “{bad.words}” can't be <{bad.href}>: {bad.problem.message}"
      TooDeep(_) => "the law's elements are nested more than {xml.max_nesting} deep"
    })
  }
}

fn find_provision(law: Law, name: Str) -> Id {
  found = lookup.find(law, name)
  match found {
    [id] => id
    [] => fail Failure.unknown_provision(
      "the law has no provision “{name}”; leave it out to list them"
    )
    else => {
      choices = found.map(id => citation.cite(law, id) + citation.e_id_suffix(law, id))
      fail Failure.unknown_provision("“{name}” could be {choices.join(" or ")}")
    }
  }
}

// Spells out any character that could control a terminal, or reorder the words on it.
fn printable(line: Str) -> Text {
  claim if every char in line.chars { not char.is_unsafe_to_print() } { result == line }

  var shown = ""
  for char in line.chars {
    invariant if every each in line.chars { not each.is_unsafe_to_print() } {
      shown + _rest == line and every each in _rest.chars { not each.is_unsafe_to_print() }
    }

    if char.is_unsafe_to_print() {
      shown.add("[U+{Int(char).hex(4).upper_ascii()}]")
    } else {
      shown.push_char(char)
    }
  }

  shown
}

fn print_lines(lines: [Text]) fails io.Error {
  claim if succeeds {
    io.printed() == lines.flat_map(line => "{printable(line)}\n".bytes)
  }

  io.with_stdout(add => for line in lines { add("{printable(line)}\n") })
}

fn run(options: Options) {
  law = read_law(options.law.path(), options.wording)
  lines = if options.provision is some(name) {
    report.lines(law, packet.assemble(law, find_provision(law, name), options.depth))
  } else {
    contents.lines(law)
  }

  print_lines(lines) catch e { fail Failure.write_failed("the output is incomplete: {e}") }
}

fn main() -> u8 {
  options = cli.read<Options>("packet") catch e { return cli.report(e) }
  run(options) catch failure {
    return match failure {
      :unusable_law(message) | :unknown_provision(message) => report_error(1, message)
      :read_failed(message) => report_error(2, message)
      :write_failed(message) => report_error(3, message)
    }
  }

  0
}

fn report_error(exit_code: u8, message: Str) -> u8 {
  io.print_error("packet: {message}")
  exit_code
}
