// The text that the command prints.
import printf
import ./checking { Outcome, Verdict }
import ./examples { Example }
import ./grammar
import ./highlight
import ./journey { Journey, Stop }
import ./manual { Diagram }
import ./words { Word }

pub fn rules(diagrams: Map<Text, Diagram>) -> Text {
  var text = ""
  for name, diagram in diagrams {
    if diagram.is_broken() { continue }
    for rule in grammar.rules_for(name, diagram.route) { text.add(line(rule.spelling())) }
  }

  text
}

// An example's verdict, and why it got that.
pub fn paragraph(
  diagrams: Map<Text, Diagram>,
  example: Example,
  outcome: Outcome,
  has_color: Bool,
) -> Text {
  title = "{outcome.verdict().text}{source(example.row)}: {outcome.text.replace("\t", " ")}"
  var text = "\n" + line(title.trim_end())
  match outcome.finding {
    :unchecked(reason) => text.add(line("  {reason}"))
    :traced(given, journey) => {
      if journey.stop is some(stop) { text.add(line("  {explain(stop, example, given)}")) }
      add_tracks(edit text, diagrams, journey, has_color)
    }
  }

  text
}

fn add_tracks(edit text: Text, diagrams: Map<Text, Diagram>, journey: Journey, has_color: Bool) {
  for index in journey.taken.keys().sorted() {
    text.add(line("  {diagrams.key_at(index)}:"))
    diagram = diagrams.value_at(index)
    for row in highlight.draw(diagram, journey.taken[index], journey.stop?.at, has_color) {
      text.add(if row.is_empty() { "\n" } else { "    {row}\n" })
    }
  }
}

fn source(row: Int?) -> Text {
  if row is some(known) { " (line {known + 1})" } else { "" }
}

fn explain(stop: Stop, example: Example, given: [Word]) -> Text {
  place = match given.get(stop.consumed) {
    some(word) => "stopped at word {stop.consumed + 1}, {words.quoted(word.text)}"
      + source(example.command?.row_of(word.start))
    none => "ran out of words"
  }

  match stop.expected {
    [] => "{place}: no word leads on from here"
    [only] => "{place}: expected {only}"
    else => "{place}: expected one of {stop.expected.join(", ")}"
  }
}

pub fn summary(verdicts: [Verdict]) -> Text {
  if verdicts.is_empty() { return "\nno examples\n" }

  counts = Verdict.all
    .filter(kind => verdicts.has(kind))
    .map(kind => "{verdicts.count(verdict => verdict == kind)} {kind.text}")
  "\n{verdicts.size.with_noun("example", "examples")}: {counts.join(", ")}\n"
}

// A manual may be someone else's, so none of its control characters are passed on.
fn line(text: Str) -> Text { printf.replace_control_chars(text) + "\n" }
