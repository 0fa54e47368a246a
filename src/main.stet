// packet LAW
//
// Lists the provisions of a law.
import cli
import io
import ./citation
import ./element_tree { NotXml }
import ./law { Law }
import ./markup { NotAkomaNtoso }
import ./xml

// Lists the provisions of a law.
data Options {
  law: cli.FileOrDash,  // the law in Akoma Ntoso XML, or - for standard input
}

Options is cli.Cli { law as "LAW" }

type Failure = unusable_law(Text) | read_failed(Text) | write_failed(Text)

fn read_law(path: Path?) -> Law {
  source = io.reader_or_stdin(path).read_all() catch e { fail Failure.read_failed("{e}") }
  markup.read(source) catch e {
    fail Failure.unusable_law(match e {
      NotXml(problem) => "the law can't be read as XML: {problem.reason}"
      NotAkomaNtoso(problem) => "the law's root is <{problem.root}>, and not <akomaNtoso>"
      TooDeep(_) => "the law's elements are nested more than {xml.max_nesting} deep"
    })
  }
}

// Spells out any character that could control a terminal, or reorder the words on it.
fn printable(line: Str) -> Text {
  var shown = ""
  for char in line.chars {
    if char.is_unsafe_to_print() {
      shown.add("[U+{Int(char).hex(4).upper_ascii()}]")
    } else {
      shown.push_char(char)
    }
  }

  shown
}

fn run(options: Options) {
  law = read_law(options.law.path())
  lines = citation.contents(law)
  io.with_stdout(add => for line in lines { add("{printable(line)}\n") }) catch e {
    fail Failure.write_failed("the output is incomplete: {e}")
  }
}

fn main() -> u8 {
  options = cli.read<Options>("packet") catch e { return cli.report(e) }
  run(options) catch failure {
    return match failure {
      :unusable_law(message) => report_error(1, message)
      :read_failed(message) => report_error(2, message)
      :write_failed(message) => report_error(3, message)
    }
  }

  0
}

fn report_error(exit_code: u8, message: Str) -> u8 {
  io.print_error("packet: {message}")
  exit_code
}
