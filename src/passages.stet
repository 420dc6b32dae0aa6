// Splits a manual into passages: names, drawings, example lines, headings and the prose around
// them. A Markdown heading is no passage of its own, since it doesn't end a paragraph.
import unicode
import ./grid { Grid }
import ./markers
import ./tables
import ./titles { ExampleLine, Heading }
import ./words

pub type Passage =
  | name(row: Int, name: Text)  // copy:
  | drawing(Grid)
  | example_line(ExampleLine)  // example: COPY a
  | heading(Heading)           // Examples:
  | table(top: Int, bottom: Int)
  | prose(row: Int)

pub fn split(lines: [Str]) -> List<Passage> {
  var found = List<Passage>(), top = 0, table_bottom: Int? = none
  for row, line in lines {
    is_under_name = ends_with_name(found)

    // A table's row isn't a name, even if it ends in a colon.
    if row == top { table_bottom = bottom_of_table(lines, top, is_under_name) }
    if table_bottom is some(bottom) and row < bottom { continue }

    one_liner = one_liner_on(row, line, is_under_name)
    if one_liner is none and not is_blank_or_fence(line) { continue }

    if top < row { found.push(paragraph(top, lines[top..row], is_under_name)) }
    if one_liner is some(passage) { found.push(passage) }
    top = row + 1
  }

  if top < lines.size {
    found.push(paragraph(top, lines[top..], ends_with_name(found)))
  }

  found
}

// Returns none unless the passage could name a drawing.
fn Passage.row_of_name(self) -> Int? {
  match self {
    :name(row, _) | :heading(Heading { row, form: :plural(_), .. }) => row
    :drawing(_) | :example_line(_) | :heading(_) | :table(_, _) | :prose(_) => none
  }
}

// The rows of the names that have a drawing under them.
pub fn drawing_names(passages: [Passage]) -> Set<Int> {
  var rows = Set<Int>()
  for index, passage in passages {
    if passage.row_of_name() is some(row) and passages.get(index + 1) is some(:drawing(_)) {
      rows.add(row)
    }
  }

  rows
}

// Blank lines and fences make no passage, so they don't part a name from its paragraph.
fn ends_with_name(passages: [Passage]) -> Bool { passages.last()?.row_of_name() is not none }

// The row after the paragraph that begins at `top`, if that paragraph is a table.
fn bottom_of_table(lines: [Str], top: Int, is_under_name: Bool) -> Int? {
  bottom = try tables.bottom_of_bars(lines, top)
  is_whole_paragraph = bottom == lines.size
    or is_blank_or_fence(lines[bottom])
    or one_liner_on(bottom, lines[bottom], is_under_name) is not none
  if is_whole_paragraph and tables.is_table(lines[top..bottom]) { bottom } else { none }
}

fn is_blank_or_fence(line: Str) -> Bool { unicode.trim(line).is_empty() or is_fence(line) }

pub fn is_fence(line: Str) -> Bool {
  text = unicode.trim(line)
  text.starts_with("```") or text.starts_with("~~~")
}

fn one_liner_on(row: Int, line: Str, is_under_name: Bool) -> Passage? {
  text = unicode.trim(line)
  if titles.heading_on(row, text) is some(heading) { return :heading(heading) }
  if titles.example_on(row, text) is some(example) { return :example_line(example) }

  name_on(row, text, is_under_name)
}

fn paragraph(top: Int, lines: [Str], is_under_name: Bool) -> Passage {
  if tables.is_table(lines) { return :table(top, top + lines.size) }

  grid = Grid(top, lines)
  if markers.is_drawing(grid, is_under_name) { :drawing(grid) } else { :prose(top) }
}

fn name_on(row: Int, line: Str, is_under_name: Bool) -> Passage? {
  name = try line.strip_suffix(":")
  if is_under_name and is_track_or_branch(line) { return none }

  :name(row, words.diagram_name(name))
}

// Taking such a line for a name would hide a damaged drawing, such as `|--KB--:`, or would cut a
// file tree down to one line, which looks like a drawing.
fn is_track_or_branch(line: Str) -> Bool {
  markers.start_of(Grid(0, [line]), 0)?.carries_on == false
    or ["│", "└─", "| ", "`-- "].any(branch => line.starts_with(branch))
}
