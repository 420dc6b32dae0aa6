// Text as it looks on a screen: rows of cells, each one column wide.
import unicode

const tab_width = 8

pub type Heading = north | east | south | west

pub fn Heading.opposite(self) -> Heading {
  match self {
    :north => :south
    :east => :west
    :south => :north
    :west => :east
  }
}

pub fn Heading.is_level(self) -> Bool { self is :east | :west }

// A place in the manual. Both parts count from 0.
pub data Position { row: Int, column: Int }

pub Position is Ordered

pub fn Position.step(self, heading: Heading) -> Position {
  match heading {
    :north => Position { row: @row - 1, column: @column }
    :east => Position { row: @row, column: @column + 1 }
    :south => Position { row: @row + 1, column: @column }
    :west => Position { row: @row, column: @column - 1 }
  }
}

pub fn Position.right(self, columns: Int) -> Position {
  Position { row: @row, column: @column + columns }
}

// A wide character fills two cells. The second has the same `char`, and no text.
pub data Cell { char: Char, text: Text }

// Some consecutive lines of the manual, of which the first is row `top`.
pub type Grid { pub readonly top: Int, pub readonly rows: List<List<Cell>> }

pub fn Grid.new(top: Int, lines: [Str]) -> Grid {
  Grid { top, rows: lines.map(line => cells_of(line)) }
}

pub fn width_of(word: Str) -> Int { cells_of(word).size }

// The column of the first character that isn't a space.
pub fn indent_of(line: Str) -> Int {
  (indent, _) = unicode.split_prefix_where(line, char => char.is_space())
  width_of("{indent}|") - 1
}

fn cells_of(line: Str) -> List<Cell> {
  var cells = List<Cell>()

  // A quote has a cell of its own, even beside a mark that would otherwise cling to it.
  for index, piece in line.split('"').list() {
    if index > 0 { cells.push(Cell { char: '"', text: "\"" }) }
    add_cells(edit cells, piece)
  }

  while cells.last() is some(last) and last.char == ' ' { _ = cells.pop() }

  cells
}

fn add_cells(edit cells: List<Cell>, text: Str) {
  for grapheme in unicode.graphemes(text) {
    char = grapheme.chars.first() else panic("a grapheme has a character")
    if char == '\t' {
      cells.grow_by(tab_width - cells.size % tab_width, Cell { char: ' ', text: " " })
      continue
    }

    // What takes no column belongs to the character before it. A control character is shown as �.
    width = unicode.display_width(grapheme)
    if width == 0 and not char.is_unsafe_to_print() {
      if edit cells.last_where(cell => not cell.text.is_empty()) is some(before) {
        before.text.add(grapheme)
      }

      continue
    }

    // Text that's copied from a web page often has no-break spaces.
    seen_as = if unicode.trim(grapheme).is_empty() { ' ' } else { char }
    cells.push(Cell { char: seen_as, text: grapheme })
    for _ in 1..width { cells.push(Cell { char: seen_as, text: "" }) }
  }
}

// Everything beyond the text is blank.
pub fn Grid.char(self, at: Position) -> Char {
  row = @rows.get(at.row - @top) else return ' '
  row.get(at.column)?.char else ' '
}

pub fn Grid.beside(self, at: Position, side: Heading) -> Char { @char(at.step(side)) }

pub fn Grid.row(self, row: Int) -> [Cell] { @rows[row - @top] }

pub fn Grid.bottom(self) -> Int { @top + @rows.size }

pub fn Grid.cells(self, from: Position, width: Int) -> [Cell] {
  @row(from.row)[from.column..from.column + width]
}

pub fn Grid.text(self, from: Position, width: Int) -> Text {
  var text = ""
  for cell in @cells(from, width) { text.add(cell.text) }
  text
}
