// Collects a manual's examples, and reports the headings that get none.
import unicode
import ./commands { Command }
import ./example_blocks { ExampleBlock, Heading }
import ./grid { Position }
import ./passages { Passage }
import ./problem { Problem }

// One that's given on the command line has no row. One from a block has a `command`.
pub data Example { row: Int?, diagram: Text?, text: Text, command: Command? = none }

fn Example.row_in_manual(self) -> Int { @row else panic("a manual's example has a row") }

pub fn Example.is_finished(self) -> Bool { @command?.is_finished != false }

// Returns none unless this is a block's command that ends in a semicolon.
pub fn Example.without_semicolon(self) -> Example? {
  if @command is none { return none }

  Example { ..self, text: unicode.trim(try @text.strip_suffix(";")) }
}

// The row of a diagram's first drawing. There's no name if it has none of its own.
pub data Beginning { row: Int, name: Text? }

// The example lines and the commands of the blocks, in the manual's order.
pub fn examples_in(
  split: [Passage],
  set_out: [ExampleBlock],
  beginnings: [Beginning],
) -> List<Example> {
  var examples = List<Example>()
  heading_rows = Set.of(set_out.map(block => block.heading.row))
  for passage in split {
    if passage is :example(row, of, text) and not heading_rows.has(row) {
      examples.push(Example { row, diagram: of else diagram_above(row, beginnings), text })
    }
  }

  for block in set_out {
    for command in block.commands {
      diagram = block.heading.of else diagram_above(command.row(), beginnings)
      examples.push(Example { row: command.row(), diagram, text: command.joined(), command })
    }
  }

  examples.sort_by_int(example => example.row_in_manual())
  examples
}

// Reports those of these headings that have no example before the next drawing. `Example:` is its
// own example, and a drawing's name needs none.
pub fn without_examples(
  headings: [Heading],
  split: [Passage],
  examples: [Example],
) -> List<Problem> {
  names = passages.drawing_names(split)
  example_rows = examples.map(example => example.row_in_manual())
  drawing_rows =
    split.filter_map(passage => if passage is :drawing(grid) { grid.top } else { none })
  headings.filter_map(heading => {
    end = first_from(heading.row, drawing_rows) else Int.max_value()
    has_example = first_from(heading.row, example_rows) is some(row) and row < end
    if has_example or names.has(heading.row) { return none }

    Problem {
      at: Position { row: heading.row, column: 0 },
      message: "this heading gets no examples",
    }
  })
}

fn first_from(row: Int, sorted_rows: [Int]) -> Int? {
  sorted_rows.get(sorted_rows.partition_point(other => other < row))
}

fn diagram_above(row: Int, beginnings: [Beginning]) -> Text? {
  beginnings[..beginnings.partition_point(beginning => beginning.row < row)].last()?.name
}
