// Splits a manual into passages: names, drawings, example lines and the prose around them.
import unicode
import ./grid { Grid }
import ./markers
import ./tables
import ./words

pub type Passage =
  | name(row: Int, name: Text)  // copy:
  | drawing(Grid)
  | example(row: Int, of: Text?, text: Text)  // example: COPY a, or example of copy: COPY a
  | table(top: Int, bottom: Int)
  | prose(row: Int)

pub fn split(lines: [Str]) -> List<Passage> {
  var found = List<Passage>(), top = 0, table_bottom: Int? = none
  for row, line in lines {
    is_under_name = ends_with_name(found)

    // A table's row isn't a name, even if it ends in a colon.
    if row == top { table_bottom = bottom_of_table(lines, top, is_under_name) }
    if table_bottom is some(bottom) and row < bottom { continue }

    one_liner = one_liner_on(row, line, is_under_name)
    if one_liner is none and not is_blank_or_fence(line) { continue }

    if top < row { found.push(paragraph(top, lines[top..row], is_under_name)) }
    if one_liner is some(passage) { found.push(passage) }
    top = row + 1
  }

  if top < lines.size {
    found.push(paragraph(top, lines[top..], ends_with_name(found)))
  }

  found
}

// The rows of the names that have a drawing under them.
pub fn drawing_names(passages: [Passage]) -> Set<Int> {
  var rows = Set<Int>()
  for index, passage in passages {
    if passage is :name(row, _) and passages.get(index + 1) is some(:drawing(_)) { rows.add(row) }
  }

  rows
}

// Blank lines and fences make no passage, so they don't part a name from its paragraph.
fn ends_with_name(passages: [Passage]) -> Bool { passages.last() is some(:name(_, _)) }

// The row after the paragraph that begins at `top`, if that paragraph is a table.
fn bottom_of_table(lines: [Str], top: Int, is_under_name: Bool) -> Int? {
  bottom = try tables.bottom_of_bars(lines, top)
  is_whole_paragraph = bottom == lines.size
    or is_blank_or_fence(lines[bottom])
    or one_liner_on(bottom, lines[bottom], is_under_name) is not none
  if is_whole_paragraph and tables.is_table(lines[top..bottom]) { bottom } else { none }
}

fn is_blank_or_fence(line: Str) -> Bool { unicode.trim(line).is_empty() or is_fence(line) }

pub fn is_fence(line: Str) -> Bool {
  text = unicode.trim(line)
  text.starts_with("```") or text.starts_with("~~~")
}

fn one_liner_on(row: Int, line: Str, is_under_name: Bool) -> Passage? {
  text = unicode.trim(line)
  example_on(row, text) else name_on(row, text, is_under_name)
}

fn paragraph(top: Int, lines: [Str], is_under_name: Bool) -> Passage {
  if tables.is_table(lines) { return :table(top, top + lines.size) }

  grid = Grid(top, lines)
  if markers.is_drawing(grid, is_under_name) { :drawing(grid) } else { :prose(top) }
}

fn name_on(row: Int, line: Str, is_under_name: Bool) -> Passage? {
  name = try line.strip_suffix(":")
  if is_under_name and is_track_or_branch(line) { return none }

  :name(row, words.diagram_name(name))
}

// Taking such a line for a name would hide a damaged drawing, such as `|--KB--:`, or would cut a
// file tree down to one line, which looks like a drawing.
fn is_track_or_branch(line: Str) -> Bool {
  markers.start_of(Grid(0, [line]), 0)?.carries_on == false
    or ["│", "└─", "| ", "`-- "].any(branch => line.starts_with(branch))
}

// If no spaced colon ends a title, the first colon may, as in `example:COPY a`.
fn example_on(row: Int, line: Str) -> Passage? {
  example_of(row, cut_at_spaced_colon(line)) else example_of(row, line.cut(':'))
}

fn example_of(row: Int, parts: (Str, Str?)) -> Passage? {
  (lead, some(text)) = parts else return none
  title = try title_of(lead)
  if title.is_plural { none } else { :example(row, title.of, unicode.trim(text)) }
}

// Cuts at the first colon that has white space or the line's end after it. An earlier one may be
// part of a name, as in `db:migrate`.
pub fn cut_at_spaced_colon(line: Str) -> (Str, Str?) {
  for at, byte in line.bytes {
    if byte != ':' { continue }

    rest = line[at + 1..]
    if rest.chars.first()?.is_space() != false { return (line[..at], rest) }
  }

  (line, none)
}

// The words that lead in to examples. They may have a number, as in "Example 2.1 of copy".
pub data Title { is_plural: Bool, of: Text? }

pub fn title_of(lead: Str) -> Title? {
  spaced = unicode.words(lead).join(" ")
  lowered = spaced.lower_ascii()
  (title, lowered_name) = lowered.cut_text(" of ")
  ending = try title.strip_prefix("example")
  number = ending.trim_prefix("s")
  if not number.chars.all(char => char is '0'..='9' | '.' | '-' | ' ') { return none }

  name = lowered_name.map(tail => words.diagram_name(spaced.last_bytes(tail.size)))
  Title { is_plural: ending.starts_with("s"), of: name }
}
