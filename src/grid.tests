test "cells line up as they do on a screen" {
  grid = Grid(5, ["a\tb", "日本x", "e\u{301}\u{a0}x  "])
  expect grid.char(Position { row: 5, column: 8 }) == 'b'
  expect grid.char(Position { row: 6, column: 4 }) == 'x'
  expect grid.text(Position { row: 6, column: 0 }, 4) == "日本"
  expect grid.row(7).map(cell => cell.char) == ['e', ' ', 'x']
}

test "everything beyond the text is blank" {
  expect Grid(5, ["a"]).beside(Position { row: 5, column: 0 }, each(Heading.all)) == ' '
}
