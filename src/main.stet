// railroad MANUAL [--example WORDS]... [--diagram NAME] [--color WHEN]
//
// Exits with 1 if the manual has a problem or an example isn't accepted, with 2 if the command line
// is wrong or the manual can't be read, and with 3 if output was lost.
import cli
import io
import printf
import terminal
import ./checking { Verdict }
import ./examples { Example }
import ./journey { Railway }
import ./manual { Manual }
import ./report
import ./words

// Prints the grammar of a manual's railroad diagrams, and traces its examples through them.
data Options {
  manual: cli.FileOrDash,  // a text file, or - for standard input
  examples: List<Text>,    // trace these words, and not the manual's examples
  diagram: Text?,          // the diagram for --example, if it isn't the first
  color: When = :auto,     // whether to color the track
} where diagram is none or examples.size > 0, "--diagram needs an --example"

type When = auto | on | off

Options is cli.Cli {
  manual as "MANUAL",
  examples as "-e --example WORDS",
  diagram as "-d --diagram NAME",
  color as "--color"
}

fn main() -> u8 {
  options = cli.read<Options>("railroad") catch e { return cli.report(e) }
  contents = io.reader_or_stdin(options.manual.path()).read_all() catch e {
    return io.report(2, "railroad: {e}")
  }

  text = contents.utf8() else return io.report(2, "railroad: {options.manual} isn't UTF-8 text")

  parsed = manual.parse(text)
  for problem in parsed.problems.sorted_by(problem => problem.at) {
    io.print_error(printf.replace_control_chars("{options.manual.text()}:{problem.describe()}"))
  }

  if not parsed.has_drawing {
    return io.report(1, "railroad: found no diagram. A track starts with >>- and ends with -><")
  }

  verdicts = print_report(parsed, options) catch e {
    return io.report(3, "railroad: the output is incomplete: {e}")
  }

  if parsed.problems.is_empty() and verdicts.all(verdict => verdict is :accepted) { 0 } else { 1 }
}

fn print_report(parsed: Manual, options: Options) -> List<Verdict> {
  has_color = match options.color {
    :auto => terminal.palette(:output) is not :plain | :no_color
    :on => true
    :off => false
  }

  railway = Railway(parsed.diagrams)
  var verdicts = List<Verdict>()
  io.with_stdout(add => {
    add(report.rules(parsed.diagrams))
    for example in chosen_examples(parsed, options) {
      outcome = checking.check_with_or_without_semicolon(parsed.diagrams, railway, example)
      verdicts.push(outcome.verdict())
      add(report.paragraph(parsed.diagrams, example, outcome, has_color))
    }

    add(report.summary(verdicts))
  })

  verdicts
}

fn chosen_examples(parsed: Manual, options: Options) -> List<Example> {
  if options.examples.is_empty() { return parsed.examples }

  diagram =
    options.diagram.map(name => words.diagram_name(name)) else parsed.diagrams.keys().first()
  options.examples.map(text => Example { row: none, diagram, text })
}
