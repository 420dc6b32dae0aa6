// Collects a manual's examples, and reports the unclosed fences and the headings that give none.
import unicode
import ./commands { Command }
import ./example_blocks { Section }
import ./grid { Position }
import ./passages { Passage }
import ./problem { Problem }
import ./titles { ExampleLine, Heading }

// One that's given on the command line has no row. One from a block has a `command`.
pub data Example { row: Int?, diagram: Text?, text: Text, command: Command? = none }

fn Example.row_in_manual(self) -> Int { @row else panic("a manual's example has a row") }

pub fn Example.is_finished(self) -> Bool { @command?.is_finished != false }

// Returns none unless this is a block's command that ends in a semicolon.
pub fn Example.without_semicolon(self) -> Example? {
  if @command is none { return none }

  Example { ..self, text: unicode.trim(try @text.strip_suffix(";")) }
}

// The row of a diagram's first drawing. There's no name if it has none of its own.
pub data Beginning { row: Int, name: Text? }

// The example lines, the commands and the empty examples, in the manual's order.
pub fn collect(split: [Passage], sections: [Section], beginnings: [Beginning]) -> List<Example> {
  var examples = List<Example>()
  for passage in split {
    if passage is :example_line(ExampleLine { row, of, text }) {
      examples.push(Example { row, diagram: of else diagram_above(row, beginnings), text })
    }
  }

  for section in sections {
    Heading { row, of, form } = section.heading
    if form is :singular and section.commands.is_empty() {
      examples.push(Example { row, diagram: of else diagram_above(row, beginnings), text: "" })
    }

    for command in section.commands {
      diagram = of else diagram_above(command.row(), beginnings)
      examples.push(Example { row: command.row(), diagram, text: command.joined(), command })
    }
  }

  examples.sort_by_int(example => example.row_in_manual())
  examples
}

pub fn unclosed_fences(sections: [Section]) -> List<Problem> {
  sections.filter_map(section => Problem {
    at: Position { row: try section.unclosed_fence, column: 0 },
    message: "this fence is never closed, so its examples aren't checked",
  })
}

// A heading needs a command of its own, or else any example before the next drawing. It's excused
// if its unclosed fence is reported instead, or if it's a drawing's name.
pub fn headings_without_examples(
  split: [Passage],
  sections: [Section],
  examples: [Example],
) -> List<Problem> {
  names = passages.drawing_names(split)
  example_rows = examples.map(example => example.row_in_manual())
  drawing_rows =
    split.filter_map(passage => if passage is :drawing(grid) { grid.top } else { none })
  sections.filter_map(section => {
    row = section.heading.row
    if not section.commands.is_empty() { return none }
    if section.unclosed_fence is not none or names.has(row) { return none }

    end = first_from(row, drawing_rows) else Int.max_value()
    if first_from(row, example_rows) is some(next) and next < end { return none }

    Problem { at: Position { row, column: 0 }, message: "this heading gets no examples" }
  })
}

fn first_from(row: Int, sorted_rows: [Int]) -> Int? {
  sorted_rows.get(sorted_rows.partition_point(other => other < row))
}

fn diagram_above(row: Int, beginnings: [Beginning]) -> Text? {
  beginnings[..beginnings.partition_point(beginning => beginning.row < row)].last()?.name
}
