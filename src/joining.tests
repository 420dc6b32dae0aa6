import ./grid { Grid }
import ./pieces { level }

fn piece(picture: [Str], row: Int, column: Int) -> Piece {
  piece_at(drawing.scan(Grid(0, picture)).glyphs, Position { row, column })
}

fn complaint(picture: [Str]) -> Text {
  _ = join(drawing.scan(Grid(0, picture))) catch e { return e.describe() }
  ""
}

test "a plus has an arm for each track that meets it" {
  expect piece([">>-+---+-><", "   '-a-'"], 0, 3) == Piece { arms: Arms { ..level, south: true } }
}

test "an arrow joins the line that it lands on" {
  expect piece(["   .---.", "   V   |", ">>---a-+-><"], 2, 3).arms == Arms { ..level, north: true }
}

test "a corner in a line is a switch" {
  expect piece([">>─╮───╭─><", "   ╰─a─╯"], 0, 3)
    == Piece { arms: Arms { ..level, south: true }, shape: :curve(:west, :south) }
}

test "a line that's drawn over another crosses it" {
  expect piece(["   |", each(">>-|-><", ">>---><"), "   |"], 1, 3).shape == :crossing
}

test "loose ends and stray text are reported" {
  expect complaint([">>── a b ──><"]) == ""
  expect complaint([">>── ──><"]) == "1:4: no track joins this on its right"
  expect complaint([">>─┬───┬─><", "    ╰a─╯"]) == "1:4: no track joins this from below"
  expect complaint([">>──a──><", "  note"]) == "2:3: no track joins this on its left"
  expect complaint([">>-a-+-b-><"])
    == "1:6: no track turns here. If this is a word, put it in quotes"
}

test "one space beside a placeholder doesn't break the track, but two do" {
  expect complaint([each(">>-COPY <from> <to>-><", ">>-- <file> --><", "►►── <file> ──►◄")]) == ""
  expect complaint([">>-<from>  <to>-><"]) == "1:9: no track joins this on its right"
  expect complaint([">>--> <to>  -><"]) == "1:10: no track joins this on its right"
  expect complaint([">>-<a>--> --><"]) == "1:9: no track joins this on its right"
}

test "the end of one branch isn't joined to the start of the next" {
  picture = [">>-+---++---+-><", "   '-a-''-b-'"]
  expect piece(picture, 1, 7).arms == Arms { north: true, west: true }
  expect piece(picture, 1, 8).arms == Arms { north: true, east: true }
}

test "a box with half a frame is reported" {
  expect complaint(["   ┌───┐", ">>─┤ x ├─><"]) == "1:4: no track joins this from below"
  expect complaint([">>─┤ x ├─><", "   └───┘"]) == "2:4: no track joins this from above"
}

test "a zero-width space doesn't move the track after it" {
  expect complaint([">>-+-a\u{200b}b-+-><", "   '-cd-'"]) == ""
}
