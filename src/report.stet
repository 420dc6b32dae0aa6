// The text that the command prints.
import printf
import ./examples { Example }
import ./grammar
import ./highlight
import ./journey { Railway, Stop }
import ./manual { Diagram }
import ./paths { allows }
import ./words { Reading, Word }

pub table Verdict | text: Str {
  accepted        | "accepted"
  rejected        | "rejected"
  unchecked       | "not checked"
}

pub fn rules(diagrams: Map<Text, Diagram>) -> Text {
  var text = ""
  for name, diagram in diagrams {
    if diagram.is_broken() { continue }
    for rule in grammar.rules_for(name, diagram.route) { text.add(line(rule.spelling())) }
  }

  text
}

// An example gets the verdict of its first reading, unless it has a second that's accepted.
spec fn is_verdict_on(verdict: Verdict, diagrams: Map<Text, Diagram>, example: Example) -> Bool {
  unclosed_texts = manual.unclosed_texts(diagrams)
  if example.text.has('\'')
      and not unclosed_texts.is_empty()
      and is_verdict_on_reading(:accepted, diagrams, example, :second(unclosed_texts)) {
    verdict == :accepted
  } else {
    is_verdict_on_reading(verdict, diagrams, example, :first)
  }
}

// An example that can be checked is accepted if a complete path consumes all its words, and is
// rejected if none does.
spec fn is_verdict_on_reading(
  verdict: Verdict,
  diagrams: Map<Text, Diagram>,
  example: Example,
  reading: Reading,
) -> Bool {
  if example.is_finished()
      and example.diagram is some(name)
      and diagrams.get(name) is some(diagram)
      and not diagram.is_broken()
      and words.split(example.text, reading) returns given {
    verdict == if allows(diagrams, diagram.route, given) { :accepted } else { :rejected }
  } else {
    verdict == :unchecked
  }
}

// An example's verdict, and the paragraph that shows why.
pub fn check(
  diagrams: Map<Text, Diagram>,
  railway: Railway,
  example: Example,
  has_color: Bool,
) -> (Verdict, Text) {
  proved require identical(railway.diagrams, diagrams)

  // An example that isn't from a block is checked just as it's written.
  claim if example.command is none { is_verdict_on(result.0, diagrams, example) }

  // A command's final semicolon is left off, unless the diagram accepts the command with it.
  claim if example.without_semicolon() is some(shorter)
      and not is_verdict_on(:accepted, diagrams, example) {
    is_verdict_on(result.0, diagrams, shorter)
  } else {
    is_verdict_on(result.0, diagrams, example)
  }

  as_written = check_as_written(diagrams, railway, example, has_color)
  if as_written.0 is not :accepted and example.without_semicolon() is some(shorter) {
    return check_as_written(diagrams, railway, shorter, has_color)
  }

  as_written
}

fn check_as_written(
  diagrams: Map<Text, Diagram>,
  railway: Railway,
  example: Example,
  has_color: Bool,
) -> (Verdict, Text) {
  proved require identical(railway.diagrams, diagrams)
  claim is_verdict_on(result.0, diagrams, example)

  first = check_reading(diagrams, railway, example, :first, has_color)
  has_second = example.text.has('\'') and not railway.unclosed_texts.is_empty()
  if first.0 is :accepted or not has_second { return first }

  // Quoted text on a track accepts the same text written bare, even if that would open a string.
  second = check_reading(diagrams, railway, example, :second(railway.unclosed_texts), has_color)
  if second.0 is :accepted { second } else { first }
}

fn check_reading(
  diagrams: Map<Text, Diagram>,
  railway: Railway,
  example: Example,
  reading: Reading,
  has_color: Bool,
) -> (Verdict, Text) {
  proved require identical(railway.diagrams, diagrams)
  claim is_verdict_on_reading(result.0, diagrams, example, reading)

  if not example.is_finished() { return unchecked(example, "it's never finished") }
  name = example.diagram else return unchecked(example, "it has no diagram")
  given = words.split(example.text, reading) catch _ {
    return unchecked(example, "a quote is never closed")
  }

  if not diagrams.has(name) { return unchecked(example, "there's no diagram named {name}") }
  journey =
    railway.travel(name, given) else return unchecked(example, "the diagram {name} is broken")

  verdict: Verdict = if journey.stop is none { :accepted } else { :rejected }
  var text = title(example, verdict)
  if journey.stop is some(stop) { text.add(line("  {explain(stop, example, given)}")) }

  for index in journey.taken.keys().sorted() {
    text.add(line("  {diagrams.key_at(index)}:"))
    for row in highlight.draw(
      diagrams.value_at(index),
      journey.taken[index],
      journey.stop?.at,
      has_color,
    ) {
      text.add(if row.is_empty() { "\n" } else { "    {row}\n" })
    }
  }

  (verdict, text)
}

fn unchecked(example: Example, reason: Str) -> (Verdict, Text) {
  (:unchecked, title(example, :unchecked) + line("  {reason}"))
}

fn title(example: Example, verdict: Verdict) -> Text {
  "\n" + line("{verdict.text}{source(example.row)}: {example.text.replace("\t", " ")}".trim_end())
}

fn source(row: Int?) -> Text {
  if row is some(known) { " (line {known + 1})" } else { "" }
}

fn explain(stop: Stop, example: Example, given: [Word]) -> Text {
  place = match given.get(stop.consumed) {
    some(word) => "stopped at word {stop.consumed + 1}, {words.quoted(word.text)}"
      + source(example.command?.row_of(word.start))
    none => "ran out of words"
  }

  match stop.expected {
    [] => "{place}: no word leads on from here"
    [only] => "{place}: expected {only}"
    else => "{place}: expected one of {stop.expected.join(", ")}"
  }
}

pub fn summary(verdicts: [Verdict]) -> Text {
  if verdicts.is_empty() { return "\nno examples\n" }

  counts = Verdict.all
    .filter(kind => verdicts.has(kind))
    .map(kind => "{verdicts.count(verdict => verdict == kind)} {kind.text}")
  "\n{verdicts.size.with_noun("example", "examples")}: {counts.join(", ")}\n"
}

// A manual may be someone else's, so none of its control characters are passed on.
fn line(text: Str) -> Text { printf.replace_control_chars(text) + "\n" }
