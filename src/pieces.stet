// Pieces of track, one to a cell, and the moves that a path may make over them.
import ./grid { Heading, Position }

// The sides of a cell that its track touches.
pub data Arms { north: Bool = false, east: Bool = false, south: Bool = false, west: Bool = false }

pub const level = Arms { east: true, west: true }
pub const upright = Arms { north: true, south: true }
pub const four_ways = Arms { north: true, east: true, south: true, west: true }

pub fn arms_where(has: fn(Heading) -> Bool) -> Arms {
  Arms { north: has(:north), east: has(:east), south: has(:south), west: has(:west) }
}

pub fn Arms.has(self, side: Heading) -> Bool {
  match side {
    :north => @north
    :east => @east
    :south => @south
    :west => @west
  }
}

pub fn Arms.has_turn(self) -> Bool { (@north or @south) and (@east or @west) }

// A path can go straight over a piece of any shape. The shape says where it can turn.
pub type Shape =
  | junction                 // from any arm to any other
  | curve(Heading, Heading)  // only between these two sides
  | crossing                 // nowhere

// No path runs against a piece's `flow`.
pub data Piece { arms: Arms, shape: Shape = :junction, flow: Heading? = none }

// Whether tracks part or merge here.
pub fn Piece.is_junction(self) -> Bool {
  @shape != :crossing and Heading.all.count(side => @arms.has(side)) > 2
}

// Whether a path that comes in with one heading may go out with the other.
pub fn Piece.allows(self, entering: Heading, leaving: Heading) -> Bool {
  behind = entering.opposite()
  if leaving == behind or not @arms.has(behind) or not @arms.has(leaving) { return false }
  if @flow == behind or @flow == leaving.opposite() { return false }

  leaving == entering or match @shape {
    :junction => true
    :curve(one, other) => (behind, leaving) == (one, other) or (behind, leaving) == (other, one)
    :crossing => false
  }
}

pub type Pieces = Map<Position, Piece>

// The cells that lie straight ahead, as far as the track goes.
pub fn beyond(track: Pieces, from: Position, heading: Heading) -> List<Position> {
  var cells = List<Position>(), at = from
  while track[at].arms.has(heading) and track.has(at.step(heading)) {
    at = at.step(heading)
    cells.push(at)
  }

  cells
}

// A cell on a path, and the heading with which the path came into it.
pub data Pose { at: Position, heading: Heading }

// The move goes to the next cell, doesn't turn back, and doesn't turn at all on a crossing.
pub spec fn is_lawful(pieces: Pieces, from: Pose, to: Pose) -> Bool {
  down = to.at.row - from.at.row
  right = to.at.column - from.at.column
  goes_forward = match to.heading {
    :north => down == -1 and right == 0 and from.heading != :south
    :east => down == 0 and right == 1 and from.heading != :west
    :south => down == 1 and right == 0 and from.heading != :north
    :west => down == 0 and right == -1 and from.heading != :east
  }

  goes_forward
    and pieces.get(from.at) is some(piece)
    and (piece.shape != :crossing or to.heading == from.heading)
}

// The move is lawful, and the piece's arms, curve and flow allow it.
pub spec fn can_move(pieces: Pieces, from: Pose, to: Pose) -> Bool {
  opaque

  claim if result { is_lawful(pieces, from, to) }

  is_lawful(pieces, from, to) and pieces[from.at].allows(from.heading, to.heading)
}

// Where a path can go next.
pub fn moves(pieces: Pieces, from: Pose) -> List<Pose> {
  claim every to in result { is_lawful(pieces, from, to) }
  claim every to: Pose { result.has(to) == can_move(pieces, from, to) }

  piece = pieces.get(from.at) else return []
  var found = List<Pose>()
  for heading in Heading.all {
    if piece.allows(from.heading, heading) {
      found.push(Pose { at: from.at.step(heading), heading })
    }
  }

  found
}
