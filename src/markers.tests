test "each kind of marker makes a drawing" {
  expect is_drawing(Grid(0, [each(">>-a", "a-><", " |--a--|", "├─a─┤", ">--a-->", "▶▶─a─▶◀")]))
}

test "a drawing in an unknown style is still a drawing, so that it's reported" {
  expect is_drawing(Grid(0, [each(">> a ><", "►►══a══►◄")]))
}

test "prose, tables and trees aren't drawings" {
  text = each(
    ">> quoted",
    "<!-- a comment -->",
    "| a | b |\n|---|---|",
    "┌─┬─┐\n├─┼─┤\n└─┴─┘",
    "├── src\n└── test",
  )
  expect not is_drawing(Grid(0, text.lines()))
}
