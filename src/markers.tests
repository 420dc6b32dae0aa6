test "each kind of marker makes a drawing" {
  line = each(">>-a", "a-><", " |--a--|", "├─a─┤", ">--a-->", "▶▶─a─▶◀")
  expect is_drawing(Grid(0, [line]), is_under_name: each(false, true))
}

test "a drawing in an unknown style is still a drawing, so that it's reported" {
  expect is_drawing(Grid(0, [each(">> a ><", "►►══a══►◄")]), is_under_name: each(false, true))
}

test "prose, tables and trees aren't drawings" {
  text = each(
    ">> quoted",
    "<!-- a comment -->",
    "| a | b |\n|---|---|",
    "┌─┬─┐\n├─┼─┤\n└─┴─┘",
    "├── src\n└── test",
    ".\n|-- src\n`-- test",
    ">- quoted",
  )
  expect not is_drawing(Grid(0, text.lines()), is_under_name: each(false, true))
}

test "one bar makes a drawing only under a name" {
  grid = Grid(0, [each("|--a", "a--|", "├─a", "a─┤", "|--a--| (1)")])
  expect is_drawing(grid, is_under_name: true)
  expect not is_drawing(grid, is_under_name: false)
}

test "a bar with something directly above or below it is no marker" {
  text = each("+-a-+-|\n  '-b-'", "  .-<-.\n+-a-+-|")
  expect not is_drawing(Grid(0, text.lines()), is_under_name: true)
}

test "an arrowhead alone makes no drawing, even under a name" {
  expect not is_drawing(Grid(0, [each("--a-->", "──a──►")]), is_under_name: true)
}
