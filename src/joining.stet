// Makes each glyph a piece of track, by looking at its neighbors.
import ./drawing { Drawing }
import ./glyphs { Glyph }
import ./grid { Heading, Position }
import ./pieces { Arms, Piece, Pieces, arms_where, four_ways }
import ./problem { Problem }

// Fails unless every arm meets another, apart from those where the path comes in and goes out.
pub fn join(drawn: Drawing) -> Pieces {
  var joined = Map<Position, Piece>()
  for at in drawn.glyphs.keys().sorted() { joined[at] = piece_at(drawn.glyphs, at) }

  open_ends = [(drawn.start.at, Heading.west), (drawn.last_cell(), Heading.east)]
  for at, piece in joined {
    for side in Heading.all {
      is_met = joined.get(at.step(side)) is some(other) and other.arms.has(side.opposite())
      if piece.arms.has(side) and not is_met and not open_ends.has((at, side)) {
        fail Problem { at, message: "no track joins this {describe(side)}" }
      }
    }

    if drawn.glyphs[at] is :joint(_) and not piece.arms.has_turn() {
      fail Problem { at, message: "no track turns here. If this is a word, put it in quotes" }
    }
  }

  joined
}

table describe(side: Heading) -> Str {
  :north => "from above"
  :east  => "on its right"
  :south => "from below"
  :west  => "on its left"
}

fn piece_at(cells: Map<Position, Glyph>, at: Position) -> Piece {
  arms = arms_at(cells, at)
  match cells[at] {
    :arrow(heading) => Piece { arms, flow: heading }
    :corner(one, other) => Piece { arms, shape: :curve(one, other) }
    :line(_) | :joint(_) | :fixed(_) => {
      is_crossing = arms == four_ways and not is_between_arrowheads(cells, at)
      Piece { arms, shape: if is_crossing { :crossing } else { :junction } }
    }
  }
}

fn arms_at(cells: Map<Position, Glyph>, at: Position) -> Arms {
  glyph = cells[at]
  drawn_or_met = arms_where(side => glyph.reaches(side) or is_run_into(cells, at, side))
  match glyph {
    :fixed(_) | :arrow(_) => arms_where(side => glyph.reaches(side))
    :joint(_) => arms_where(side => glyph.reaches(side) and meets_joint(cells, at, side))
    :corner(_, _) => drawn_or_met
    :line(_) if drawn_or_met == four_ways => four_ways
    :line(_) => arms_where(side => glyph.reaches(side) or has_arrow(cells, at, side))
  }
}

// Whether the neighbor on this side is certain to have an arm toward this cell.
fn is_run_into(cells: Map<Position, Glyph>, at: Position, side: Heading) -> Bool {
  cells.get(at.step(side)) is some(other)
    and other is not :joint(_)
    and other.reaches(side.opposite())
}

fn has_arrow(cells: Map<Position, Glyph>, at: Position, side: Heading) -> Bool {
  is_run_into(cells, at, side) and cells[at.step(side)] is :arrow(_)
}

// Two return loops may land on one cell, from above and from below.
fn is_between_arrowheads(cells: Map<Position, Glyph>, at: Position) -> Bool {
  cells.get(at.step(:north)) == Glyph.arrow(:south)
    and cells.get(at.step(:south)) == Glyph.arrow(:north)
}

fn meets_joint(cells: Map<Position, Glyph>, at: Position, side: Heading) -> Bool {
  other = cells.get(at.step(side)) else return false

  // `''` is the end of one branch and the start of the next.
  are_corners = [cells[at], other].all(glyph => glyph.is_ascii_corner())
  other.reaches(side.opposite()) and not (are_corners and side.is_level())
}
