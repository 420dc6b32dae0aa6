import ./labels

// Shows each cell of track as #.
fn track_in(style: Style, picture: [Str]) -> List<Text> {
  grid = Grid(0, picture)
  List.filled_by(picture.size, row => {
    List
      .filled_by(grid.row(row).size, column => {
        at = Position { row, column }
        if labels.track_at(grid, style, at) is none { grid.text(at, 1) } else { "#" }
      })
      .join("")
  })
}

test "ASCII track is told from the same characters in words" {
  expect track_in(:ascii, [".-a-b--<-.", "V        |", "+-x.y--V-+-<=-it's-.-"])
    == ["##a-b#####", "#        #", "##x.y##V###<=#it's#.#"]
}

test "box-drawing track leaves ASCII's lines to the words" {
  expect track_in(:box_drawing, ["─┬─--dry-run─c++─a|b─>─", " v", " ╰─ v ─"])
    == ["###--dry-run#c++#a|b###", " #", " ## v #"]
}
