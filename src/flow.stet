// Decides which way each run goes. A run is an unbroken length of level track.
//
// A branch and a return loop can have the same shape, so this is what keeps a path from coming to
// the end of one branch and backing into another.
import graph
import ./grid { Heading, Position }
import ./pieces { Pieces, beyond }
import ./problem { Problem }

// A cell of a run, and a way for that run to go.
data Entry { at: Position, heading: Heading }

// Track on which some of the runs have a flow. `unexplored` has the cells of those runs that
// haven't yet passed it on to their branches.
data Draft { track: Pieces, unexplored: Deque<Entry> = Deque() }

// Gives a flow to every run that a path could get to.
//
// A run follows its arrows, and the others take their flow from those. But one that then leads
// nowhere is a loop's return that was taken for a branch. It's turned round, as if it had an arrow.
// Other runs may have taken their flow from it, so each round starts afresh from what's settled.
pub fn directed(take track: Pieces) -> Pieces {
  var settled = Draft { track }
  settled.follow_arrows()
  loop {
    var attempt = copy settled
    attempt.spread()
    turned = dead_ends(attempt.track).flat_map(end => way_back(settled.track, end))
    if turned.is_empty() { return attempt.track }

    // A way back begins with a run that isn't settled. So each round settles at least one more, and
    // the loop ends.
    settled.fill_in(turned)
  }
}

fn Draft.follow_arrows(edit self) {
  for arrow in arrows(@track) {
    // The first arrow of a run directs all of it, so the others can be skipped.
    if @track.get(arrow.at.step(:west)) is some(before) and before.flow is not none { continue }
    @set_flow(arrow)
  }
}

// The level arrows, in reading order. They include the start and the end.
fn arrows(track: Pieces) -> List<Entry> {
  track
    .filter_map((at, piece) => piece.flow.map(heading => Entry { at, heading }))
    .filter(entry => entry.heading.is_level())
}

// A run with no flow keeps the heading of the run that it branches from. Only the runs that are
// left over after that are entered by a U-turn. One from the end of a run is the last resort, since
// it may be backing into a track that merges with that run.
fn Draft.spread(edit self) {
  var u_turns_from_ends = List<Entry>()
  while not @unexplored.is_empty() {
    var u_turns = List<Entry>()
    while @unexplored.pop_front() is some(from) {
      for turning in turnings(@track, from, :north) + turnings(@track, from, :south) {
        if turning.entry.heading == from.heading or turning.is_only_way {
          @fill_in([turning.entry])
        } else if @track[from.at].arms.has(from.heading) {
          u_turns.push(turning.entry)
        } else {
          u_turns_from_ends.push(turning.entry)
        }
      }
    }

    @fill_in(u_turns)
    if @unexplored.is_empty() { @fill_in(replace(edit u_turns_from_ends, [])) }
  }
}

// Sets the flow of those of these runs that have none yet.
fn Draft.fill_in(edit self, entries: [Entry]) {
  for entry in entries {
    if @track[entry.at].flow is none { @set_flow(entry) }
  }
}

// Sets the flow of the entry's whole run. Runs to the east are explored first, so a run that could
// go either way goes east.
fn Draft.set_flow(edit self, entry: Entry) {
  heading = entry.heading
  for at in beyond(@track, entry.at, :west) + [entry.at] + beyond(@track, entry.at, :east) {
    if @track[at].flow == heading.opposite() {
      fail Problem { at, message: "the arrows on this track point both ways" }
    }

    @track[at].flow = heading
    cell = Entry { at, heading }
    if heading is :east { @unexplored.push_front(cell) } else { @unexplored.push_back(cell) }
  }
}

// A way onto the end of another run. It's the only way if the track bends there with no junction.
data Turning { entry: Entry, is_only_way: Bool }

fn turnings(track: Pieces, from: Entry, along: Heading) -> List<Turning> {
  if not track[from.at].allows(from.heading, along) { return [] }

  var found = List<Turning>(), is_only_way = not track[from.at].is_junction()
  for at in beyond(track, from.at, along) {
    piece = track[at]
    if piece.flow == along.opposite() { break }

    is_only_way = is_only_way and not piece.is_junction()
    for heading in [Heading.east, Heading.west] {
      is_end_of_run = not piece.arms.has(heading.opposite())
      if piece.flow is none and is_end_of_run and piece.allows(along, heading) {
        found.push(Turning { entry: Entry { at, heading }, is_only_way })
      }
    }
  }

  found
}

fn dead_ends(track: Pieces) -> List<Entry> {
  track.filter_map((at, piece) => {
    cell = Entry { at, heading: try piece.flow }
    if not piece.arms.has(cell.heading) and is_dead_end(track, cell) { cell } else { none }
  })
}

// Whether a path that comes to this end of a run has no way onto another.
fn is_dead_end(track: Pieces, end: Entry) -> Bool {
  for along in [Heading.north, Heading.south] {
    var at = end.at, entering = end.heading
    while track[at].allows(entering, along) {
      at = at.step(along)
      entering = along
      piece = track[at]
      if piece.allows(along, :east) or piece.allows(along, :west) { return false }
    }
  }

  true
}

// The runs that a path would take from a dead end, as far as it has no choice. There are none if
// arrows show that it's the run ahead that's wrong, or if they'd lead nowhere too.
fn way_back(settled: Pieces, dead_end: Entry) -> List<Entry> {
  if settled[dead_end.at].flow is not none or arrows_lead_away(settled, dead_end.at) { return [] }

  first = Entry { at: dead_end.at, heading: dead_end.heading.opposite() }
  entries = graph.reachable([first], entry => {
    end = end_of_run(settled, entry)
    ways = turnings(settled, end, :north) + turnings(settled, end, :south)
    ways.filter(turning => turning.is_only_way).map(turning => turning.entry)
  })

  if entries.any(entry => is_dead_end(settled, end_of_run(settled, entry))) {
    []
  } else {
    entries.keys()
  }
}

// Whether this cell's upright has an arrow that points away from it, and none that points to it.
fn arrows_lead_away(track: Pieces, at: Position) -> Bool {
  above = beyond(track, at, :north).filter_map(cell => track[cell].flow)
  below = beyond(track, at, :south).filter_map(cell => track[cell].flow)
  (above.has(:north) or below.has(:south)) and not (above.has(:south) or below.has(:north))
}

fn end_of_run(track: Pieces, entry: Entry) -> Entry {
  Entry { ..entry, at: beyond(track, entry.at, entry.heading).last() else entry.at }
}
