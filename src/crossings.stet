// Tells a fork with four arms from a crossing, and refuses the junctions that could be either.
//
// That depends on which way the branches run, which in turn depends on the forks. So whatever looks
// like a fork is opened before `flow` directs the track, and is closed again if that proves it
// wrong.
import ./glyphs { Glyph }
import ./grid { Heading, Position }
import ./pieces { Pieces, arms_where, beyond, four_ways, level, upright }
import ./problem { Problem }

// Makes a junction of each crossing that looks like a fork, and returns their cells.
pub fn open_forks(edit track: Pieces, cells: Map<Position, Glyph>) -> List<Position> {
  forks = track.keys().filter(at => cells[at] is not :line(_) and looks_like_fork(track, at))
  for at in forks { track[at].shape = :junction }
  forks
}

// If a branch runs the other way, it's really one track that crosses the line and turns back.
pub fn close_false_forks(edit track: Pieces, forks: [Position]) {
  for at in forks {
    if branches(track, at).any(branch => track[branch].flow != track[at].flow) {
      track[at].shape = :crossing
    }
  }
}

pub fn refuse_unclear(track: Pieces, cells: Map<Position, Glyph>) {
  for at, piece in track {
    if piece.shape is :crossing { check_crossing(cells, at) }
    check_touching(cells, track, at)
  }
}

// Whether this is a crossing whose upright has only branches on it, all to the same side.
fn looks_like_fork(track: Pieces, at: Position) -> Bool {
  if track[at].shape != :crossing { return false }

  others = branches(track, at)
  others.all(other => not track[other].arms.west) or others.all(other => not track[other].arms.east)
}

// The other cells at which level track meets this cell's upright.
fn branches(track: Pieces, at: Position) -> List<Position> {
  (beyond(track, at, :north) + beyond(track, at, :south)).filter(
    cell => track[cell].arms != upright
  )
}

// Fails at a crossing that's just as likely to be meant as a junction.
fn check_crossing(cells: Map<Position, Glyph>, at: Position) {
  if cells[at] is :line(_) { return }

  if [at, at.step(:south)].all(cell => cells[cell] == :joint(four_ways)) {
    fail Problem { at, message: "can't tell if this + joins the one below. Put a row between them" }
  }

  if cells[at.step(:north)] == :arrow(:south) or cells[at.step(:south)] == :arrow(:north) {
    fail Problem { at, message: "can't tell if the arrow joins this track or crosses it" }
  }
}

// ASCII doesn't show whether two joints that touch are joined. This fails if neither needs the
// other, and joining them makes a crossing, or makes track of both a `.` and a `'`.
fn check_touching(cells: Map<Position, Glyph>, track: Pieces, at: Position) {
  for side in Heading.all {
    other = at.step(side)
    if can_spare(cells, track, at, side)
        and can_spare(cells, track, other, side.opposite())
        and (track[at].shape is :crossing
          or [at, other].all(cell => cells[cell].is_ascii_corner())) {
      fail Problem {
        at: other,
        message: "can't tell if this joins the track that it touches. Move them apart, or quote it",
      }
    }
  }
}

// Whether this is a joint that would still be a turn, or a word, without its arm on this side.
fn can_spare(cells: Map<Position, Glyph>, track: Pieces, at: Position, side: Heading) -> Bool {
  if cells[at] is not :joint(_) or not track[at].arms.has(side) { return false }

  rest = arms_where(other => other != side and track[at].arms.has(other))
  rest.has_turn() or (cells[at].is_ascii_corner() and rest == level)
}
