import printf

test "cells line up as they do on a screen" {
  grid = Grid(5, ["a\tb", "日本x", "e\u{301}\u{a0}x  "])
  expect grid.char(Position { row: 5, column: 8 }) == 'b'
  expect grid.char(Position { row: 6, column: 4 }) == 'x'
  expect grid.text(Position { row: 6, column: 0 }, 4) == "日本"
  expect grid.row(7).map(cell => cell.char) == ['e', ' ', 'x']
}

const odd_texts: List<Text> = [
  "a",
  "─",
  " ",
  "日",
  "\u{3000}",
  "👍🏽",
  "\u{301}",
  "\u{ad}",
  "\u{200b}",
  "\u{2060}",
  "\u{feff}",
  "\u{200e}",
  "\u{1b}",
]

test "a line has a cell for each column that it's printed in, and keeps its text" {
  line = "<{each(odd_texts)}{each(odd_texts)}{each(odd_texts)}>"
  grid = Grid(0, [line])
  width = unicode.display_width(printf.replace_control_chars(line))
  expect grid.row(0).size == width
  expect grid.text(Position { row: 0, column: 0 }, width) == line
}

test "everything beyond the text is blank" {
  expect Grid(5, ["a"]).beside(Position { row: 5, column: 0 }, each(Heading.all)) == ' '
}
