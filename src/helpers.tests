// What several files of tests share. None of it is a model, since it calls the program's own code.
import ./checking { Verdict }
import ./examples { Example }
import ./journey { Railway }
import ./manual { Manual }
import ./report

// A manual whose one diagram, x, has this text on a straight track.
pub fn on_track(text: Str, line: Str = "-") -> Text { "x:\n>>{line}{text}{line}><" }

pub data Checked { verdict: Verdict, paragraph: Text }

// Checks these examples against the manual's diagrams, as main does.
pub fn check_all(parsed: Manual, given: [Example], has_color: Bool = false) -> List<Checked> {
  railway = Railway(parsed.diagrams)
  given.map(example => {
    outcome = checking.check_with_or_without_semicolon(parsed.diagrams, railway, example)
    paragraph = report.paragraph(parsed.diagrams, example, outcome, has_color)
    Checked { verdict: outcome.verdict(), paragraph }
  })
}

// The verdicts on the manual's own examples.
pub fn verdicts_in(parsed: Manual) -> List<Verdict> {
  check_all(parsed, parsed.examples).map(checked => checked.verdict)
}

// An example of the diagram x, as it comes from the command line.
pub fn example_of_x(text: Str) -> Example { Example { row: none, diagram: "x", text } }

// Checks one example against the diagram x, in a manual that has to be sound.
pub fn check_in_x(text: Str, example: Str) -> Checked {
  parsed = manual.parse(text)
  expect parsed.problems.is_empty()
  check_all(parsed, [example_of_x(example)])[0]
}
