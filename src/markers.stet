// The marks with which a drawing's track starts and ends.
import ./glyphs { Style }
import ./grid { Grid, Position }

// A marker that `carries_on` joins two drawings of one long diagram.
pub data Marker { at: Position, width: Int, style: Style, carries_on: Bool }

const starts: List<Text> = [">>", "►►", "▶▶", "|", "├", ">", "►", "▶"]
const ends: List<Text> = ["><", "►◄", "▶◀", "|", "┤", ">", "►", "▶"]

// A start marker is the first thing on its line.
pub fn start_of(grid: Grid, row: Int) -> Marker? {
  at = Position { row, column: try grid.row(row).find_where(cell => cell.char != ' ') }
  for text in starts {
    if marker_at(grid, at, text, at.right(text.char_count())) is some(marker) { return marker }
  }

  none
}

// An end marker is the last thing on its line.
pub fn end_of(grid: Grid, row: Int) -> Marker? {
  for text in ends {
    at = Position { row, column: grid.row(row).size - text.char_count() }
    if marker_at(grid, at, text, at.step(:west)) is some(marker) { return marker }
  }

  none
}

fn marker_at(grid: Grid, at: Position, text: Str, track: Position) -> Marker? {
  style: Style = match grid.char(track) {
    '-' | '+' => :ascii
    '─' | '┬' | '┴' | '┼' => :box_drawing
    else => return none
  }

  for offset, char in text.char_list() {
    if grid.char(at.right(offset)) != char { return none }
  }

  // Otherwise it's part of an upright, or of a table or a tree in the prose.
  stands_alone = grid.beside(at, :north) == ' ' and grid.beside(at, :south) == ' '
  if text is "|" | "├" | "┤" and not stands_alone { return none }

  Marker { at, width: text.char_count(), style, carries_on: text is ">" | "►" | "▶" }
}

// A bar is the only marker of one character that doesn't carry on.
fn Marker.is_bar(self) -> Bool { @width == 1 and not @carries_on }

// Whether a paragraph is meant as a drawing, even if it has lost one of its markers.
pub fn is_drawing(grid: Grid, is_under_name: Bool) -> Bool {
  var has_start = false, has_end = false
  for row in grid.top..grid.bottom() {
    start = start_of(grid, row)
    end = end_of(grid, row)
    line = grid.text(Position { row, column: 0 }, grid.row(row).size)

    // Prose may well begin with `>-` or `|-`, but a marker of two characters is no accident.
    if start?.width == 2 or ends.any(text => text.char_count() == 2 and line.ends_with(text)) {
      return true
    }

    if is_under_name and (start?.is_bar() == true or end?.is_bar() == true) { return true }

    has_start = has_start or start is not none
    has_end = has_end or end is not none
  }

  has_start and has_end
}
