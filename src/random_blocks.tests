// Writes random manuals a line at a time, and compares their examples with a slow model's. The
// model goes by each line's kind, and so shares no test of text with the program.
import random
import ./helpers { check_all }
import ./manual
import ./report

// `adds` is what the line adds to a command that it carries on.
table Kind         | text: Str        | adds: Str     | weight: Int {
  blank            | ""               | ""            | 6
  word             | "A"              | "A"           | 6
  quoted           | "\"b\tc\""       | "\"b c\""     | 2
  ended            | "A ;"            | "A ;"         | 3
  carried          | "A \\"           | "A"           | 3
  prompted         | "$ A"            | "$ A"         | 1
  prompted_carried | "$ A\\"          | "$ A"         | 1
  ended_comment    | "-- A;"          | "-- A;"       | 1
  carried_comment  | "#A \\"          | "#A"          | 1
  bars             | "| - |"          | "| - |"       | 1
  short_fence      | "```"            | "```"         | 6
  long_fence       | "````"           | "````"        | 1
  heading          | "Example:"       | ""            | 2
  plural_heading   | "Examples of y:" | ""            | 2
  section          | "## Examples"    | "## Examples" | 2
  other_section    | "## Notes"       | "## Notes"    | 1
  example_line     | "example: A"     | ""            | 1
  name             | "x:"             | "x:"          | 1
  drawing          | ">>-[z]-><"      | ""            | 1
}

data Line { kind: Kind, indent: Int }

// Since x is taken, a random drawing's diagram is refused, unless a plural heading names it.
const diagrams = """

  x:
      .-<---------.
  >>--+-+-A-----+-+-><
        '-"b c"-'

  y:
  >>-A--;-><


  """
const top = diagrams.lines().size

fn random_lines(edit rng: random.Rng) -> List<Line> {
  kinds = Kind.all.flat_map(kind => List.filled(kind.weight, kind))
  var lines = List<Line>(), indent = 0
  for _ in 0..rng.below(25) {
    kind = rng.choice(kinds) else panic("there are kinds")
    if rng.below(6) == 0 { indent = rng.below(2) }
    added: List<Kind> = if kind is :bars { [:blank, :bars, :bars] } else { [kind] }
    lines += added.map(next => Line { kind: next, indent })
    if kind.is_heading() { indent += 1 }
  }

  lines
}

fn written(lines: [Line]) -> Text {
  diagrams + lines.map(line => " ".repeat(line.indent) + line.kind.text + "\n").join("")
}

fn Kind.is_heading(self) -> Bool { self is :heading | :plural_heading }
fn Kind.is_fence(self) -> Bool { self is :short_fence | :long_fence }

fn Kind.is_comment(self) -> Bool {
  self is :ended_comment | :carried_comment | :section | :other_section
}

fn Kind.has_prompt(self) -> Bool { self is :prompted | :prompted_carried }
fn Kind.has_backslash(self) -> Bool { self is :carried | :prompted_carried | :carried_comment }

fn Kind.ends_paragraph(self) -> Bool {
  self is :blank | :example_line | :name or @is_fence() or @is_heading()
}

fn rows(from: Int, to: Int) -> List<Int> { List.filled_by(to - from, offset => from + offset) }

fn paragraph_at(lines: [Line], row: Int) -> [Line] {
  if lines[row].kind.ends_paragraph() { return lines[..0] }

  before = lines[..row].find_last_where(line => line.kind.ends_paragraph()) else -1
  rest = lines[before + 1..]
  rest[..rest.find_where(line => line.kind.ends_paragraph()) else rest.size]
}

fn is_skipped(lines: [Line], row: Int) -> Bool {
  paragraph = paragraph_at(lines, row)
  is_table = paragraph.size > 1 and paragraph.all(line => line.kind is :bars)
  is_table or lines[row].kind is :blank or lines[row].kind.is_comment()
}

fn is_drawn(lines: [Line], row: Int) -> Bool {
  paragraph_at(lines, row).any(line => line.kind is :drawing)
}

fn names_drawing(lines: [Line], row: Int) -> Bool {
  below = rows(row + 1, lines.size)
    .first_where(next => lines[next].kind is not :blank and not lines[next].kind.is_fence())
  lines[row].kind is :name | :plural_heading and below is some(next) and is_drawn(lines, next)
}

fn spoils_block(lines: [Line], row: Int) -> Bool {
  kind = lines[row].kind
  kind is :example_line or kind.is_heading() or is_drawn(lines, row) or names_drawing(lines, row)
}

// The row that closes each opening fence, or else the end of the manual.
fn fence_pairs(lines: [Line]) -> Map<Int, Int> {
  var pairs = Map<Int, Int>(), open: Int? = none
  for row, line in lines {
    if open is some(opening) {
      if line.kind == lines[opening].kind or line.kind is :long_fence {
        pairs[opening] = row
        open = none
      }
    } else if line.kind.is_fence() {
      pairs[row] = lines.size
      open = row
    }
  }

  pairs
}

fn is_markdown_heading(lines: [Line], row: Int) -> Bool {
  lines[row].kind is :section | :other_section
    and lines[row].indent == 0
    and not fence_pairs(lines).any((from, to) => from < row < to)
}

fn heading_of_fence(lines: [Line], opening: Int) -> Int? {
  above = try lines[..opening].find_last_where(line => line.kind is not :blank)
  if lines[above].kind.is_heading() { return above }

  section = try rows(0, opening).last_where(row => is_markdown_heading(lines, row))
  if lines[section].kind is :section { section } else { none }
}

// Each block's heading and rows.
fn blocks_in(lines: [Line]) -> List<(Int, List<Int>)> {
  var found = List<(Int, List<Int>)>()
  for opening, closing in fence_pairs(lines) {
    if closing < lines.size and heading_of_fence(lines, opening) is some(heading) {
      found.push((heading, rows(opening + 1, closing)))
    }
  }

  for row, heading in lines {
    if not heading.kind.is_heading() { continue }

    below = lines[row + 1..]
    size = below.find_where(
      line => line.kind.is_fence() or (line.kind is not :blank and line.indent <= heading.indent)
    )
    found.push((row, rows(row + 1, row + 1 + (size else below.size))))
  }

  found.filter(((_, block)) => not block.any(row => spoils_block(lines, row)))
}

fn unclosed_fences(lines: [Line]) -> List<Int> {
  fence_pairs(lines).filter_map((opening, closing) => {
    if closing < lines.size or heading_of_fence(lines, opening) is none { return none }

    inside = rows(opening + 1, closing).filter(row => lines[row].kind is not :blank)
    if inside is [first, ..] and spoils_block(lines, first) { none } else { top + opening }
  })
}

// Each command's rows.
fn commands_in(lines: [Line], block: [Int]) -> List<List<Int>> {
  kept = block.filter(row => not is_skipped(lines, row))
  has_prompts = kept.any(row => lines[row].kind.has_prompt())
  has_statements = not has_prompts and kept.any(row => lines[row].kind is :ended)
  var found = List<List<Int>>()
  for first in kept {
    if found.any(command => command.has(first)) { continue }
    if has_prompts and not lines[first].kind.has_prompt() { continue }

    var command: List<Int> = [first]
    for row in block.filter(later => later > first) {
      last = lines[command[command.size - 1]].kind
      if lines[row].kind is :blank or last is :ended | :ended_comment { break }
      if last.has_backslash() or (has_statements and kept.has(row)) { command.push(row) }
    }

    found.push(command)
  }

  found
}

data Seen { rows: List<Int>, diagram: Text?, text: Text, is_finished: Bool = true }

fn diagram_above(lines: [Line], row: Int) -> Text? {
  if lines[..row].all(line => line.kind is not :drawing) { return "y" }

  // Which diagram an example line belongs to has tests of its own.
  manual.parse(written(lines[..row]) + "example: A").examples.last()?.diagram
}

fn model_examples(lines: [Line]) -> List<Seen> {
  var seen = List<Seen>(), used_headings = Set<Int>()
  for (heading, block) in blocks_in(lines) {
    for command in commands_in(lines, block) {
      used_headings.add(heading)
      seen.push(Seen {
        rows: command.map(row => top + row),
        diagram: if lines[heading].kind is :plural_heading {
          "y"
        } else {
          diagram_above(lines, command[0])
        },
        text: command.map(row => lines[row].kind.adds).join(" ").trim_prefix("$ "),
        is_finished: not lines[command[command.size - 1]].kind.has_backslash(),
      })
    }
  }

  for row, line in lines {
    if line.kind is :example_line | :heading and not used_headings.has(row) {
      text = if line.kind is :heading { "" } else { "A" }
      seen.push(Seen { rows: [top + row], diagram: diagram_above(lines, row), text })
    }
  }

  seen.sorted_by(example => example.rows[0])
}

test "a manual has the model's commands, and its unclosed fence" (seed: u64) {
  var rng = random.new(seed)
  for _ in 0..30 {
    lines = random_lines(edit rng)
    parsed = manual.parse(written(lines))
    seen = parsed.examples.map(example => {
      var used: List<Int> = [example.row else panic("a manual's example has a row")]
      if example.command is some(command) { used += command.parts[1..].map(part => part.row) }
      Seen {
        rows: used,
        diagram: example.diagram,
        text: example.text,
        is_finished: example.is_finished(),
      }
    })

    expect seen == model_examples(lines)

    on_fences = parsed.problems.filter(problem => problem.message.contains("fence"))
    expect on_fences.map(problem => problem.at.row) == unclosed_fences(lines)
  }
}

fn headings_of_examples(lines: [Line]) -> List<Int> {
  rows(0, lines.size).filter(row => {
    kind = lines[row].kind
    (kind.is_heading() and not names_drawing(lines, row))
      or (kind is :section and is_markdown_heading(lines, row))
  })
}

// Whether an example is on this row, or below it with no drawing beginning first.
fn leads_to_example(lines: [Line], from: Int, example_rows: [Int]) -> Bool {
  for row in from..lines.size {
    if example_rows.has(top + row) { return true }
    if is_drawn(lines, row) and (row == 0 or not is_drawn(lines, row - 1)) { return false }
  }

  false
}

test "a heading is reported just if it leads to no example, and its fence isn't reported" (
  seed: u64,
) {
  var rng = random.new(seed)
  for _ in 0..30 {
    lines = random_lines(edit rng)
    example_rows = model_examples(lines).map(example => example.rows[0])
    with_commands = blocks_in(lines)
      .filter(((_, block)) => not commands_in(lines, block).is_empty())
      .map(((heading, _)) => heading)
    with_open_fence = unclosed_fences(lines).filter_map(row => heading_of_fence(lines, row - top))
    expected = headings_of_examples(lines).filter(
      row => not (with_commands + with_open_fence).has(row)
        and not leads_to_example(lines, row, example_rows)
    )

    reports = manual.parse(written(lines)).problems.map(problem => problem.describe())
    expect reports.filter(line => line.contains("heading"))
      == expected.map(row => "{top + row + 1}:1: this heading gets no examples")
  }
}

fn without_line_numbers(paragraph: Str) -> Text {
  pieces = paragraph.split_text(" (line ")
  pieces[0] + pieces[1..].map(piece => piece.cut(')').1 else panic("the number is closed")).join("")
}

test "a finished command is reported as its printed text is on an example line" (seed: u64) {
  var rng = random.new(seed)
  for _ in 0..10 {
    parsed = manual.parse(written(random_lines(edit rng)))
    checked = check_all(parsed, parsed.examples, has_color: true)
    for index, example in parsed.examples {
      if example.command is none or not example.is_finished() { continue }

      name = example.diagram else continue
      paragraph = checked[index].paragraph
      printed = paragraph.lines()[1].cut(':').1 else panic("a title has a colon")
      retyped = manual.parse("example of {name}:{printed}").examples[0]
      expected = check_all(parsed, [retyped], has_color: true)[0].paragraph
      expect without_line_numbers(paragraph) == without_line_numbers(expected)
    }
  }
}

fn rules_and_reports(text: Str) -> Text {
  parsed = manual.parse(text)
  reports = parsed.problems.map(problem => problem.describe())
  on_diagrams = reports.filter(line => not line.contains("fence") and not line.contains("heading"))
  report.rules(parsed.diagrams) + on_diagrams.join("\n")
}

expect rules_and_reports(diagrams) == "x ::= (\"A\" | \"b c\")+\ny ::= \"A\" \";\"\n"

test "the rules and the reports on diagrams are the same with no headings" (seed: u64) {
  var rng = random.new(seed)
  for drawn in [">>-[z]-><", ">>-A-->", ">--A-><", "|--A--", "--A--|"] {
    text = written(random_lines(edit rng)).replace(Kind.drawing.text, drawn)
    with_no_headings = text.replace("Example:", "Example: A").replace("Examples", "Samples")
    expect rules_and_reports(text).replace("Examples", "Samples")
      == rules_and_reports(with_no_headings)
  }
}
