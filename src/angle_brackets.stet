// Decides what a `<` or a `>` in a drawing means.
import ./glyphs { Style }
import ./grid { Grid, Heading, Position }

pub type Meaning =
  | placeholder         // either end of `<file>`
  | faulty_placeholder  // the `<` of `=<on|off>`, which would otherwise be taken for an operator
  | operator            // part of a word, such as `<=` or `>>`
  | arrow(Heading)

// Returns none for any other character.
pub fn meaning_at(grid: Grid, style: Style, at: Position) -> Meaning? {
  char = grid.char(at)
  if char is not '<' | '>' { return none }
  if is_placeholder_bracket(grid, style, at) { return :placeholder }
  if char == '<' and grid.beside(at, :west) == '=' { return :faulty_placeholder }

  // A placeholder's bracket makes no operator, so the first `>` of `-><file>` is an arrow.
  is_operator = [at.step(:west), at.step(:east)].any(
    next => is_sign(grid.char(next)) and not is_placeholder_bracket(grid, style, next)
  )
  if is_operator { return :operator }

  :arrow(if char == '<' { :west } else { :east })
}

// The width of the placeholder that opens at this cell, with its brackets.
pub fn placeholder_width(grid: Grid, style: Style, at: Position) -> Int? {
  if grid.char(at) != '<' { return none }

  width = try glyphs.enclosed_name_width(grid, style, at)
  if are_two_operators(grid, at, width) or holds_half_a_box(grid, at, width) { none } else { width }
}

// `<=` and a later `=>`, `>=` or `>>`, as in `a <= b AND c >= d`.
fn are_two_operators(grid: Grid, opening: Position, width: Int) -> Bool {
  closing = opening.right(width - 1)
  grid.beside(opening, :east) == '='
    and (grid.beside(closing, :west) == '=' or grid.beside(closing, :east) is '=' | '>')
}

// A `]` is what's left of a box if the `<` could be part of an operator, as in `<= max] >=`.
// Otherwise it's part of the name, as in `<(0,1]>`.
fn holds_half_a_box(grid: Grid, opening: Position, width: Int) -> Bool {
  (is_sign(grid.beside(opening, :west)) or is_sign(grid.beside(opening, :east)))
    and grid.cells(opening.right(1), width - 2).any(cell => cell.text.has(']'))
}

fn is_placeholder_bracket(grid: Grid, style: Style, at: Position) -> Bool {
  if grid.char(at) != '>' { return placeholder_width(grid, style, at) is not none }

  // A name holds no angle bracket, so only the nearest one could have opened it.
  column =
    grid.row(at.row)[..at.column].find_last_where(cell => cell.char is '<' | '>') else return false
  placeholder_width(grid, style, Position { row: at.row, column }) is not none
}

// Two of these side by side make an operator.
fn is_sign(char: Char) -> Bool { char is '<' | '=' | '>' }
