// Writes manuals with slips in them, and checks that no drawing is passed over in silence.
import ./helpers { verdicts_in }
import ./manual { Manual }
import ./report

// A drawing of one word, which is in ASCII until it's written into a manual.
data OneWord { start: Str, word: Str, end: Str, shape: Shape }
type Shape = straight | branch_below | loop_above

type Slip =
  | start_lost
  | space_after_start
  | end_lost
  | space_before_end
  | note_after_end
  | colon_for_end
  | colon_after_end

fn OneWord.lines(self, slip: Slip? = none) -> List<Text> {
  track = if @shape is :straight { "--{@word}--" } else { "--+-{@word}-+--" }
  line = match slip {
    none => "{@start}{track}{@end}"
    some(:start_lost) => "{track}{@end}"
    some(:space_after_start) => "{@start} {track}{@end}"
    some(:end_lost) => "{@start}{track}"
    some(:space_before_end) => "{@start}{track} {@end}"
    some(:note_after_end) => "{@start}{track}{@end}  (1)"
    some(:colon_for_end) => "{@start}{track}:"
    some(:colon_after_end) => "{@start}{track}{@end}:"
  }

  indent = " ".repeat(@start.size + 2)
  match @shape {
    :straight => [line]
    :branch_below => [line, "{indent}'---'"]
    :loop_above => ["{indent}.-<-.", line]
  }
}

fn in_style(lines: [Text], is_ascii: Bool) -> List<Text> {
  lines.map(line => {
    if is_ascii { return line }

    var text = line.replace("+", if lines[0].contains(".") { "┴" } else { "┬" })
    for (plain, drawn) in [("|-", "├-"), ("-|", "-┤"), ("| -", "├ -"), ("- |", "- ┤")] {
      text = text.replace(plain, drawn)
    }

    for (plain, drawn) in [(".-", "╭-"), (".", "╮"), ("'-", "╰-"), ("'", "╯")] {
      text = text.replace(plain, drawn)
    }

    text.replace("-", "─").replace(">", "►").replace("<", "◄")
  })
}

// The diagram under test is x. Its neighbors are sound, and the first accepts any word.
const opening: List<Text> = ["before:", ">>-<word>-><", "", "Some prose.", "", "x:"]
const closing: List<Text> = ["", "example: A", "More prose.", "", "after:", "|-Z-|"]

fn parse(lines: [Text]) -> Manual { manual.parse(lines.join("\n")) }

fn expect_only_x_is_broken(parsed: Manual) {
  expect report.rules(parsed.diagrams) == "before ::= <word>\nafter ::= \"Z\"\n"
  expect parsed.diagrams["x"].is_broken()
  expect parsed.examples.all(example => example.diagram == "x")
}

// What a writer might leave between two drawings.
type Filler = blank | backticks | tildes | example | stray(Stray)
type Stray = prose | name | table | middle(Shape, Slip)
type Gap = List<Filler> where it.size <= 3

fn Filler.lines(self, is_ascii: Bool) -> List<Text> {
  match self {
    :blank => [" \t"]
    :backticks => ["```text"]
    :tildes => ["~~~"]
    :example => ["example: A B"]
    :stray(:prose) => ["And so", "it goes on."]
    :stray(:name) => ["Continued:"]
    :stray(:table) => ["| a | b |", "|---|---|"]
    :stray(:middle(shape, slip)) =>
      in_style(OneWord { start: ">", word: "M", end: ">", shape }.lines(slip), is_ascii)
  }
}

test "a long diagram is read whole, or is reported at its first stray line" (
  gaps: [Gap; 2],
  is_ascii: Bool,
) {
  var lines = opening + in_style([">>-A-->"], is_ascii), first_stray: Int? = none
  for index, gap in gaps {
    for filler in gap {
      lines.push("")
      if filler is :stray(_) and first_stray is none { first_stray = lines.size + 1 }
      lines += filler.lines(is_ascii)
    }

    lines += in_style(["", if index == 0 { ">--B-->" } else { ">--C-><" }], is_ascii)
  }

  parsed = parse(lines + closing)
  problems = parsed.problems.map(problem => problem.describe())
  if first_stray is some(line) {
    expect problems
      == ["{line}:1: this line stands between two drawings of x and can't be read as one"]
    expect_only_x_is_broken(parsed)
  } else {
    expect problems.is_empty()
    expect report.rules(parsed.diagrams).contains("\nx ::= \"A\" \"B\" \"C\"\n")
  }
}

// What may stand between a name and its drawing.
const lead_ins: List<List<Text>> = [[], [""], ["", "```text", ""], ["~~~"]]

test "a short diagram with a slip is reported on its drawing, and keeps its example" {
  start = each(">>", "|")
  end = each("><", "|")
  is_ascii = each(true, false)
  for lead_in in lead_ins {
    for shape in Shape.all {
      above = opening + lead_in
      drawing = OneWord { start, word: "A", end, shape }
      expect parse(above + in_style(drawing.lines(), is_ascii) + closing).problems.is_empty()

      for slip in Slip.all {
        drawn = in_style(drawing.lines(slip), is_ascii)
        parsed = parse(above + drawn + closing)
        expect parsed.problems is [only] and above.size <= only.at.row < above.size + drawn.size
        expect_only_x_is_broken(parsed)
      }
    }
  }
}

test "a slip in any drawing of a long diagram is reported, and nothing is read from it" {
  ends = [each(">>", "|"), ">", ">", each("><", "|")]
  is_ascii = each(true, false)
  damaged = each(0..3)
  for shape in Shape.all {
    for slip in Slip.all {
      var lines = copy opening
      for index in 0..3 {
        drawing = OneWord { start: ends[index], word: "A", end: ends[index + 1], shape }
        lines += in_style(drawing.lines(if index == damaged { slip } else { none }), is_ascii)
        lines.push("")
      }

      parsed = parse(lines + closing)
      expect not parsed.problems.is_empty()
      expect not report.rules(parsed.diagrams).contains("\"A\"")
      expect verdicts_in(parsed) is [:unchecked]
    }
  }
}

test "a diagram with no name of its own is reported once, however many drawings it has" {
  above: List<Text> = each([], ["x:", ">>-><", ""], ["x:", ">>-><", "x:"])
  joins = each(0..4)
  is_ascii = each(true, false)
  var lines = copy above
  for index in 0..=joins {
    start = if index == 0 { ">>" } else { ">" }
    end = if index == joins { "><" } else { ">" }
    lines += in_style(
      OneWord { start, word: "A", end, shape: :loop_above }.lines() + [""],
      is_ascii,
    )
  }

  parsed = parse(lines + closing)
  expect parsed.problems.map(problem => problem.at.row) == [above.size]
  expect not report.rules(parsed.diagrams).contains("\"A\"")
  expect parsed.examples is [example] and example.diagram is none
}
