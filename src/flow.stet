// Decides which way each run goes. A run is an unbroken length of level track.
//
// A branch and a return loop can have the same shape, so this is what keeps a path from coming to
// the end of one branch and backing into another.
import graph
import ./drawing { Drawing }
import ./glyphs { Glyph }
import ./grid { Heading, Position }
import ./pieces { Pieces, arms_where, four_ways, level, upright }
import ./problem { Problem }

// Gives a flow to every run that a path could get to.
pub fn direct(edit track: Pieces, drawn: Drawing) {
  forks = track.keys().filter(at => drawn.glyphs[at] is not :line(_) and looks_like_fork(track, at))
  for at in forks { track[at].shape = :junction }

  direct_runs(edit track)

  // If a branch runs the other way, it's really one track that crosses the line and turns back.
  for at in forks {
    if branches(track, at).any(branch => track[branch].flow != track[at].flow) {
      track[at].shape = :crossing
    }
  }

  for at, piece in track {
    if piece.shape is :crossing { check_crossing(drawn.glyphs, at) }
    check_touching(drawn.glyphs, track, at)
  }
}

// Whether this is a crossing whose upright has only branches on it, all to the same side.
fn looks_like_fork(track: Pieces, at: Position) -> Bool {
  if track[at].shape != :crossing { return false }

  others = branches(track, at)
  others.all(other => not track[other].arms.west) or others.all(other => not track[other].arms.east)
}

// The other cells at which level track meets this cell's upright.
fn branches(track: Pieces, at: Position) -> List<Position> {
  (beyond(track, at, :north) + beyond(track, at, :south)).filter(
    cell => track[cell].arms != upright
  )
}

// The cells that lie straight ahead, as far as the track goes.
fn beyond(track: Pieces, from: Position, heading: Heading) -> List<Position> {
  var cells = List<Position>(), at = from
  while track[at].arms.has(heading) and track.has(at.step(heading)) {
    at = at.step(heading)
    cells.push(at)
  }

  cells
}

// Fails at a crossing that's just as likely to be meant as a junction.
fn check_crossing(cells: Map<Position, Glyph>, at: Position) {
  if cells[at] is :line(_) { return }

  if [at, at.step(:south)].all(cell => cells[cell] == :joint(four_ways)) {
    fail Problem { at, message: "can't tell if this + joins the one below. Put a row between them" }
  }

  if cells[at.step(:north)] == :arrow(:south) or cells[at.step(:south)] == :arrow(:north) {
    fail Problem { at, message: "can't tell if the arrow joins this track or crosses it" }
  }
}

// ASCII doesn't show whether two joints that touch are joined. This fails if neither needs the
// other, and joining them makes a crossing, or makes track of both a `.` and a `'`.
fn check_touching(cells: Map<Position, Glyph>, track: Pieces, at: Position) {
  for side in Heading.all {
    other = at.step(side)
    if can_spare(cells, track, at, side)
        and can_spare(cells, track, other, side.opposite())
        and (track[at].shape is :crossing
          or [at, other].all(cell => cells[cell].is_ascii_corner())) {
      fail Problem {
        at: other,
        message: "can't tell if this joins the track that it touches. Move them apart, or quote it",
      }
    }
  }
}

// Whether this is a joint that would still be a turn, or a word, without its arm on this side.
fn can_spare(cells: Map<Position, Glyph>, track: Pieces, at: Position, side: Heading) -> Bool {
  if cells[at] is not :joint(_) or not track[at].arms.has(side) { return false }

  rest = arms_where(other => other != side and track[at].arms.has(other))
  rest.has_turn() or (cells[at].is_ascii_corner() and rest == level)
}

// A cell of a run, and a way for that run to go.
data Entry { at: Position, heading: Heading }

// A run follows its arrows, and the others take their flow from those. But one that then leads
// nowhere is a loop's return that was taken for a branch. It's turned round, as if it had an arrow,
// and the rest are directed afresh.
fn direct_runs(edit track: Pieces) {
  var settled = replace(edit track, Map()), settled_cells = Deque<Entry>()
  for arrow in arrows(settled) {
    // The first arrow of a run directs all of it, so the others can be skipped.
    if settled.get(arrow.at.step(:west)) is some(before) and before.flow is not none { continue }
    direct_run(edit settled, edit settled_cells, arrow)
  }

  loop {
    track = copy settled
    spread(edit track, copy settled_cells)
    turned = dead_ends(track).flat_map(end => way_back(settled, end))
    if turned.is_empty() { return }

    direct_free_runs(edit settled, edit settled_cells, turned)
  }
}

// A run with no flow keeps the heading of the run that it branches from. Only the runs that are
// left over after that are entered by a U-turn. One from the end of a run is the last resort, since
// it may be backing into a track that merges with that run.
fn spread(edit track: Pieces, take unexplored: Deque<Entry>) {
  var u_turns_from_ends = List<Entry>()
  while not unexplored.is_empty() {
    var u_turns = List<Entry>()
    while unexplored.pop_front() is some(from) {
      for turning in turnings(track, from, :north) + turnings(track, from, :south) {
        if turning.entry.heading == from.heading or turning.is_only_way {
          direct_free_runs(edit track, edit unexplored, [turning.entry])
        } else if track[from.at].arms.has(from.heading) {
          u_turns.push(turning.entry)
        } else {
          u_turns_from_ends.push(turning.entry)
        }
      }
    }

    direct_free_runs(edit track, edit unexplored, u_turns)
    if unexplored.is_empty() {
      direct_free_runs(edit track, edit unexplored, replace(edit u_turns_from_ends, []))
    }
  }
}

// Directs those of these runs that have no flow yet.
fn direct_free_runs(edit track: Pieces, edit unexplored: Deque<Entry>, entries: [Entry]) {
  for entry in entries {
    if track[entry.at].flow is none { direct_run(edit track, edit unexplored, entry) }
  }
}

// The level arrows, in reading order. They include the start and the end.
fn arrows(track: Pieces) -> List<Entry> {
  track
    .filter_map((at, piece) => piece.flow.map(heading => Entry { at, heading }))
    .filter(entry => entry.heading.is_level())
}

// Runs to the east are explored first, so a run that could go either way goes east.
fn direct_run(edit track: Pieces, edit unexplored: Deque<Entry>, entry: Entry) {
  heading = entry.heading
  for at in beyond(track, entry.at, :west) + [entry.at] + beyond(track, entry.at, :east) {
    if track[at].flow == heading.opposite() {
      fail Problem { at, message: "the arrows on this track point both ways" }
    }

    track[at].flow = heading
    cell = Entry { at, heading }
    if heading is :east { unexplored.push_front(cell) } else { unexplored.push_back(cell) }
  }
}

// A way onto the end of another run. It's the only way if the track bends there with no junction.
data Turning { entry: Entry, is_only_way: Bool }

fn turnings(track: Pieces, from: Entry, along: Heading) -> List<Turning> {
  if not track[from.at].allows(from.heading, along) { return [] }

  var found = List<Turning>(), is_only_way = not track[from.at].is_junction()
  for at in beyond(track, from.at, along) {
    piece = track[at]
    if piece.flow == along.opposite() { break }

    is_only_way = is_only_way and not piece.is_junction()
    for heading in [Heading.east, Heading.west] {
      is_end_of_run = not piece.arms.has(heading.opposite())
      if piece.flow is none and is_end_of_run and piece.allows(along, heading) {
        found.push(Turning { entry: Entry { at, heading }, is_only_way })
      }
    }
  }

  found
}

fn dead_ends(track: Pieces) -> List<Entry> {
  track.filter_map((at, piece) => {
    cell = Entry { at, heading: try piece.flow }
    if not piece.arms.has(cell.heading) and is_dead_end(track, cell) { cell } else { none }
  })
}

// Whether a path that comes to this end of a run has no way onto another.
fn is_dead_end(track: Pieces, end: Entry) -> Bool {
  for along in [Heading.north, Heading.south] {
    var at = end.at, entering = end.heading
    while track[at].allows(entering, along) {
      at = at.step(along)
      entering = along
      piece = track[at]
      if piece.allows(along, :east) or piece.allows(along, :west) { return false }
    }
  }

  true
}

// The runs that a path would take from a dead end, as far as it has no choice. There are none if
// arrows show that it's the run ahead that's wrong, or if they'd lead nowhere too.
fn way_back(settled: Pieces, dead_end: Entry) -> List<Entry> {
  if settled[dead_end.at].flow is not none or arrows_lead_away(settled, dead_end.at) { return [] }

  first = Entry { at: dead_end.at, heading: dead_end.heading.opposite() }
  entries = graph.reachable([first], entry => {
    end = end_of_run(settled, entry)
    ways = turnings(settled, end, :north) + turnings(settled, end, :south)
    ways.filter(turning => turning.is_only_way).map(turning => turning.entry)
  })

  if entries.any(entry => is_dead_end(settled, end_of_run(settled, entry))) {
    []
  } else {
    entries.keys()
  }
}

// Whether this cell's upright has an arrow that points away from it, and none that points to it.
fn arrows_lead_away(track: Pieces, at: Position) -> Bool {
  above = beyond(track, at, :north).filter_map(cell => track[cell].flow)
  below = beyond(track, at, :south).filter_map(cell => track[cell].flow)
  (above.has(:north) or below.has(:south)) and not (above.has(:south) or below.has(:north))
}

fn end_of_run(track: Pieces, entry: Entry) -> Entry {
  Entry { ..entry, at: beyond(track, entry.at, entry.heading).last() else entry.at }
}
