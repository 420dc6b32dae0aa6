// Decides an example's verdict. One that isn't accepted may be tried again in two ways: in its
// second reading, and without its final semicolon.
import ./examples { Example }
import ./journey { Journey, Railway }
import ./manual { Diagram }
import ./paths { allows }
import ./words { Reading, Word }

pub table Verdict | text: Str {
  accepted        | "accepted"
  rejected        | "rejected"
  unchecked       | "not checked"
}

// `text` is what was checked, which may lack the example's final semicolon.
pub data Outcome { text: Text, finding: Finding }

pub type Finding = traced(List<Word>, Journey) | unchecked(reason: Text)

pub fn Outcome.verdict(self) -> Verdict {
  match @finding {
    :traced(_, journey) => if journey.stop is none { :accepted } else { :rejected }
    :unchecked(_) => :unchecked
  }
}

// An example gets the verdict of its first reading, unless it has a second that's accepted.
spec fn is_verdict_on(verdict: Verdict, diagrams: Map<Text, Diagram>, example: Example) -> Bool {
  unclosed_texts = manual.unclosed_texts(diagrams)
  if example.text.has('\'')
      and not unclosed_texts.is_empty()
      and is_verdict_on_reading(:accepted, diagrams, example, :second(unclosed_texts)) {
    verdict == :accepted
  } else {
    is_verdict_on_reading(verdict, diagrams, example, :first)
  }
}

// An example that can be checked is accepted if a complete path consumes all its words, and is
// rejected if none does.
spec fn is_verdict_on_reading(
  verdict: Verdict,
  diagrams: Map<Text, Diagram>,
  example: Example,
  reading: Reading,
) -> Bool {
  if example.is_finished()
      and example.diagram is some(name)
      and diagrams.get(name) is some(diagram)
      and not diagram.is_broken()
      and words.split(example.text, reading) returns given {
    verdict == if allows(diagrams, diagram.route, given) { :accepted } else { :rejected }
  } else {
    verdict == :unchecked
  }
}

pub fn check_with_or_without_semicolon(
  diagrams: Map<Text, Diagram>,
  railway: Railway,
  example: Example,
) -> Outcome {
  proved require identical(railway.diagrams, diagrams)

  // An example that isn't from a block is checked just as it's written.
  claim if example.command is none { is_verdict_on(result.verdict(), diagrams, example) }

  // A command's final semicolon is left off, unless the diagram accepts the command with it.
  claim if example.without_semicolon() is some(shorter)
      and not is_verdict_on(:accepted, diagrams, example) {
    is_verdict_on(result.verdict(), diagrams, shorter)
  } else {
    is_verdict_on(result.verdict(), diagrams, example)
  }

  as_written = check_in_either_reading(diagrams, railway, example)
  if as_written.verdict() is not :accepted and example.without_semicolon() is some(shorter) {
    return check_in_either_reading(diagrams, railway, shorter)
  }

  as_written
}

fn check_in_either_reading(
  diagrams: Map<Text, Diagram>,
  railway: Railway,
  example: Example,
) -> Outcome {
  proved require identical(railway.diagrams, diagrams)
  claim is_verdict_on(result.verdict(), diagrams, example)

  first = check_in_one_reading(diagrams, railway, example, :first)
  has_second = example.text.has('\'') and not railway.unclosed_texts.is_empty()
  if first.verdict() is :accepted or not has_second { return first }

  // Quoted text on a track accepts the same text written bare, even if that would open a string.
  second = check_in_one_reading(diagrams, railway, example, :second(railway.unclosed_texts))
  if second.verdict() is :accepted { second } else { first }
}

fn check_in_one_reading(
  diagrams: Map<Text, Diagram>,
  railway: Railway,
  example: Example,
  reading: Reading,
) -> Outcome {
  proved require identical(railway.diagrams, diagrams)
  claim is_verdict_on_reading(result.verdict(), diagrams, example, reading)

  if not example.is_finished() { return unchecked(example, "it's never finished") }
  name = example.diagram else return unchecked(example, "it has no diagram")
  given = words.split(example.text, reading) catch _ {
    return unchecked(example, "a quote is never closed")
  }

  if not diagrams.has(name) { return unchecked(example, "there's no diagram named {name}") }
  journey =
    railway.travel(name, given) else return unchecked(example, "the diagram {name} is broken")

  Outcome { text: example.text, finding: :traced(given, journey) }
}

fn unchecked(example: Example, take reason: Text) -> Outcome {
  Outcome { text: example.text, finding: :unchecked(reason) }
}
