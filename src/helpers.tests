// What several files of tests share. It makes inputs and calls the program, and has no model.
import random { Rng }
import ./checking { Verdict }
import ./examples { Example }
import ./journey { Railway }
import ./manual { Manual }
import ./report

pub fn pick<T: Copy>(edit rng: Rng, items: [T]) -> T { items[rng.below(items.size)] }

// Replaces each character of `from` with the one at the same place in `to`.
pub fn translated(text: Str, from: Str, to: Str) -> Text {
  (olds, news) = (from.char_list(), to.char_list())
  var result = ""
  for char in text.chars {
    result.push_char(if olds.find(char) is some(at) { news[at] } else { char })
  }

  result
}

pub fn in_ascii(picture: Str) -> Text { translated(picture, "─│╭╮╰╯┬┴├┤┼◄►▲▼", "-|..''+++++<>^V") }

// A manual whose one diagram, x, has this text on a straight track.
pub fn on_track(text: Str, line: Str = "-") -> Text { "x:\n>>{line}{text}{line}><" }

// The rules that are printed for a manual.
pub fn rules_in(text: Str) -> Text { report.rules(manual.parse(text).diagrams) }

pub data Checked { verdict: Verdict, paragraph: Text }

// Checks these examples against the manual's diagrams, as main does.
pub fn check_all(parsed: Manual, given: [Example], has_color: Bool = false) -> List<Checked> {
  railway = Railway(parsed.diagrams)
  given.map(example => {
    outcome = checking.check_with_or_without_semicolon(parsed.diagrams, railway, example)
    paragraph = report.paragraph(parsed.diagrams, example, outcome, has_color)
    Checked { verdict: outcome.verdict(), paragraph }
  })
}

// The verdicts on the manual's own examples.
pub fn verdicts_in(parsed: Manual) -> List<Verdict> {
  check_all(parsed, parsed.examples).map(checked => checked.verdict)
}

// An example of the diagram x, as it comes from the command line.
pub fn example_of_x(text: Str) -> Example { Example { row: none, diagram: "x", text } }

// Checks one example against the diagram x, in a manual that has to be sound.
pub fn check_in_x(text: Str, example: Str) -> Checked {
  parsed = manual.parse(text)
  expect parsed.problems.is_empty()
  check_all(parsed, [example_of_x(example)])[0]
}
