// Tells the characters that draw track from those that spell words.
import unicode
import ./grid { Grid, Heading, Position }
import ./pieces { Arms, four_ways, level, upright }

// In a drawing of box-drawing characters, `-`, `+`, `|`, `.` and `'` are free for use in words.
pub type Style = ascii | box_drawing

// A cell of track as it's drawn, before it's joined to its neighbors.
pub type Glyph =
  | line(Arms)  // another line may cross it, or an arrow join it
  | arrow(Heading)
  | corner(Heading, Heading)  // it may be set into a line
  | joint(Arms)               // it has whichever of these arms meet some track
  | fixed(Arms)

pub fn Glyph.reaches(self, side: Heading) -> Bool {
  match self {
    :line(arms) | :joint(arms) | :fixed(arms) => arms.has(side)
    :arrow(heading) => heading.is_level() == side.is_level()
    :corner(one, other) => side == one or side == other
  }
}

pub fn Glyph.is_ascii_corner(self) -> Bool { self is :joint(arms) and arms != four_ways }

// These characters are track wherever they stand.
pub table drawn_glyph(char: Char) -> Glyph? {
  '─'               => :line(level)
  '│'               => :line(upright)
  '┌' or '╭'        => :corner(:east, :south)
  '┐' or '╮'        => :corner(:west, :south)
  '└' or '╰'        => :corner(:east, :north)
  '┘' or '╯'        => :corner(:west, :north)
  '┬'               => :fixed(Arms { ..level, south: true })
  '┴'               => :fixed(Arms { ..level, north: true })
  '├'               => :fixed(Arms { ..upright, east: true })
  '┤'               => :fixed(Arms { ..upright, west: true })
  '┼'               => :fixed(four_ways)
  '►' or '▶' or '→' => :arrow(:east)
  '◄' or '◀' or '←' => :arrow(:west)
  '▲' or '↑'        => :arrow(:north)
  '▼' or '↓'        => :arrow(:south)
  else              => none
}

// Returns none for a blank, and for a character of a word. It does so for `<` and `>` too, which
// are left to `angle_brackets`.
pub fn glyph_at(grid: Grid, style: Style, at: Position) -> Glyph? {
  if drawn_glyph(grid.char(at)) is some(glyph) { return glyph }
  if upright_arrow(grid, at) is some(heading) { return :arrow(heading) }
  if style is :box_drawing { return none }

  match grid.char(at) {
    '-' if not is_hyphen(grid, at) => :line(level)
    '|' => :line(upright)
    '+' => :joint(four_ways)
    '.' if is_ascii_corner(grid, at, :south) => :joint(Arms { ..level, south: true })
    '\'' if is_ascii_corner(grid, at, :north) => :joint(Arms { ..level, north: true })
    else => none
  }
}

fn upright_arrow(grid: Grid, at: Position) -> Heading? {
  match grid.char(at) {
    'v' | 'V' if stands_alone(grid, at) and may_reach(grid.beside(at, :north), :south) => :south
    '^' if stands_alone(grid, at) and may_reach(grid.beside(at, :south), :north) => :north
    else => none
  }
}

fn stands_alone(grid: Grid, at: Position) -> Bool {
  [grid.beside(at, :west), grid.beside(at, :east)].all(char => char is ' ' | '|' | '│')
}

// Whether the character can have an arm on this side, which is north or south.
fn may_reach(char: Char, side: Heading) -> Bool {
  match char {
    '|' | '+' => true
    '.' => side is :south
    '\'' => side is :north
    else => drawn_glyph(char) is some(glyph) and glyph.reaches(side)
  }
}

fn is_ascii_corner(grid: Grid, at: Position, toward: Heading) -> Bool {
  meets_level(grid, at) and meets_upright(grid, at, toward)
}

// Whether this is a `.` or `'` that meets just one of the two tracks that a corner needs.
pub fn is_half_corner(grid: Grid, at: Position) -> Bool {
  match grid.char(at) {
    '.' => meets_level(grid, at) != meets_upright(grid, at, :south)
    '\'' => meets_level(grid, at) != meets_upright(grid, at, :north)
    else => false
  }
}

fn meets_level(grid: Grid, at: Position) -> Bool {
  [grid.beside(at, :west), grid.beside(at, :east)].any(char => char is '-' | '<' | '>')
}

fn meets_upright(grid: Grid, at: Position, toward: Heading) -> Bool {
  next = at.step(toward)
  may_reach(grid.char(next), toward.opposite()) or upright_arrow(grid, next) is not none
}

// As in `table-name`.
fn is_hyphen(grid: Grid, at: Position) -> Bool {
  is_name_char(grid.beside(at, :west)) and is_name_char(grid.beside(at, :east))
}

pub fn is_name_char(char: Char) -> Bool {
  unicode.is_letter(char) or char.is_digit() or char == '_'
}

// The width of the name that opens at this cell, with the brackets or bars around it. A name needs
// a letter, a digit or `_`, and holds no glyph and nothing that opens another label.
pub fn enclosed_name_width(grid: Grid, style: Style, opening: Position) -> Int? {
  closer = try closer_of(grid.char(opening))
  for column in opening.column + 1..grid.row(opening.row).size {
    at = Position { row: opening.row, column }
    char = grid.char(at)
    if char == closer {
      name = grid.cells(opening.right(1), column - opening.column - 1)
      is_name = name.any(cell => cell.text.chars.any(part => is_name_char(part)))
      return if is_name { name.size + 2 } else { none }
    }

    if char == '"' or closer_of(char) is not none or glyph_at(grid, style, at) is not none { break }
  }

  none
}

table closer_of(opener: Char) -> Char? {
  '<'  => '>'
  '['  => ']'
  '|'  => '|'
  '│'  => '│'
  '┤'  => '├'
  else => none
}
