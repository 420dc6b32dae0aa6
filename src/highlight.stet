// Redraws a diagram with a path marked on it. The path is heavier, so it shows without color too.
import printf
import unicode
import ./glyphs
import ./grid { Cell, Grid, Heading, Position }
import ./manual { Diagram }
import ./markers
import ./pieces { Arms, Pose, arms_where }

// A character's index has a digit in base 3 for each of north, east, south and west, which is 0 for
// no arm, 1 for a light one and 2 for a heavy one.
const box_characters: List<Char> =
  " ╴╸╷┐┑╻┒┓╶─╾┌┬┭┎┰┱╺╼━┍┮┯┏┲┳╵┘┙│┤┥╽┧┪└┴┵├┼┽┟╁╅┕┶┷┝┾┿┢╆╈╹┚┛╿┦┩┃┨┫┖┸┹┞╀╃┠╂╉┗┺┻┡╄╇┣╊╋".char_list()

table Ink  | code: Str {
  plain    | "\u{1b}[0m"
  accepted | "\u{1b}[1;32m"
  rejected | "\u{1b}[1;33m"
  stopped  | "\u{1b}[1;31m"
}

// `stop` is where a rejected example stopped, which may be in another diagram.
pub fn draw(diagram: Diagram, path: Set<Pose>, stop: Position?, has_color: Bool) -> List<Text> {
  labeled = label_cells(diagram)
  path_ink: Ink = if stop is none { :accepted } else { :rejected }
  var lines = List<Text>()
  for grid in diagram.drawings {
    if not lines.is_empty() { lines.push("") }

    for row in grid.top..grid.bottom() {
      var inked = List<(Ink, Text)>()
      for column, cell in grid.row(row) {
        if cell.text.is_empty() { continue }  // This is the right half of a wide character.

        at = Position { row, column }
        arms = arms_taken(path, at)
        if stop is some(place) and covers(cell, at, place) {
          inked.push((:stopped, stop_mark(grid, cell)))
        } else if arms == Arms {} {
          inked.push((:plain, cell.text))
        } else {
          inked.push((path_ink, if labeled.has(at) { cell.text } else { heavy(cell, arms) }))
        }
      }

      lines.push(line_of(inked, has_color))
    }
  }

  lines
}

// Whether the character in the cell at `at` is drawn over this place.
fn covers(cell: Cell, at: Position, place: Position) -> Bool {
  place == at or at < place < at.right(unicode.display_width(cell.text))
}

// It's as wide as the character that it covers.
fn stop_mark(grid: Grid, cell: Cell) -> Text {
  is_ascii = any row in grid.top..grid.bottom() {
    markers.start_of(grid, row)?.style is some(:ascii)
  }

  unicode.pad_end(if is_ascii { "X" } else { "✗" }, unicode.display_width(cell.text))
}

fn label_cells(diagram: Diagram) -> Set<Position> {
  var cells = Set<Position>()
  for stretch in diagram.route {
    label = stretch.label else continue
    for offset in 0..label.width { cells.add(label.at.right(offset)) }
  }

  cells
}

// The sides by which the path comes into a cell or goes out of it.
fn arms_taken(path: Set<Pose>, at: Position) -> Arms {
  if not goes_over(path, at) { return Arms {} }

  arms_where(side => {
    comes_in = path.has(Pose { at, heading: side.opposite() }) and goes_over(path, at.step(side))
    comes_in or path.has(Pose { at: at.step(side), heading: side })
  })
}

fn goes_over(path: Set<Pose>, at: Position) -> Bool {
  Heading.all.any(heading => path.has(Pose { at, heading }))
}

fn heavy(cell: Cell, taken: Arms) -> Text {
  // An = would look better, but it's a common word.
  if cell.char is '-' | '|' { return "#" }

  glyph = glyphs.drawn_glyph(cell.char) else return cell.text
  if glyph is :arrow(_) { return cell.text }

  var index = 0
  for side in Heading.all {
    weight = if taken.has(side) { 2 } else if glyph.reaches(side) { 1 } else { 0 }
    index = index * 3 + weight
  }

  "{box_characters[index]}"
}

fn line_of(inked: [(Ink, Text)], has_color: Bool) -> Text {
  var line = "", current = Ink.plain
  for (ink, text) in inked {
    if has_color and ink != current {
      line.add(ink.code)
      current = ink
    }

    line.add(printf.replace_control_chars(text))
  }

  if current != :plain { line.add(Ink.plain.code) }

  line
}
