// Follows a drawing's track from its start to its end, and cuts the paths into stretches.
import graph
import ./drawing { Drawing, Label }
import ./flow
import ./grid { Position }
import ./joining
import ./pieces { Pieces, Pose, is_lawful, moves }
import ./problem { Problem }

// Cells that a path goes over in order, with no way on or off between them. Any label is on the
// first of them, and `next` has the positions of the stretches that may follow.
pub data Stretch { label: Label?, poses: List<Pose>, next: List<Size> } where poses.size > 0

// Every path starts with the first stretch and ends with the last, which is just one cell.
pub type Route = List<Stretch>

pub fn follow(drawn: Drawing) -> Route {
  var track = joining.join(drawn)
  flow.direct(edit track, drawn)

  start = Pose { at: drawn.start.at, heading: :east }
  end = Pose { at: drawn.last_cell(), heading: :east }
  live = poses_between(track, start, end)
  if live.is_empty() {
    fail Problem { at: start.at, message: "no path leads from here to the end" }
  }

  traveled = Set.of(live.map(pose => pose.at))
  for at, _ in track {
    if not traveled.has(at) {
      fail Problem { at, message: "no path from the start to the end goes over this track" }
    }

    // A run that's entered at neither end has no flow, and a path could back into its branches.
    if is_two_way(live, at) {
      fail Problem { at, message: "can't tell which way this track runs. Give it an arrow" }
    }
  }

  labels = by_first_pose(drawn.labels)
  var heads = Set.of([start])
  heads.extend(inner_heads(track, live, labels).filter(pose => pose != end))
  heads.add(end)
  cut(track, live, heads, labels)
}

// The poses that lie on some path from the start to the end.
fn poses_between(track: Pieces, start: Pose, end: Pose) -> Set<Pose> {
  var sources = Map<Pose, List<Pose>>()
  for from in graph.reachable([start], pose => moves(track, pose)) {
    for to in moves(track, from) { sources.get_or_insert(to, []).push(from) }
  }

  if not sources.has(end) { return Set() }

  graph.reachable([end], pose => sources.get(pose) else [])
}

// Whether paths go both ways between this cell and the one on its right.
fn is_two_way(live: Set<Pose>, at: Position) -> Bool {
  live.has(Pose { at, heading: :west }) and live.has(Pose { at: at.step(:east), heading: :east })
}

// A path meets a label at whichever end it comes to.
fn by_first_pose(labels: [Label]) -> Map<Pose, Label> {
  var found = Map<Pose, Label>()
  for label in labels {
    found[Pose { at: label.at, heading: :east }] = label
    found[Pose { at: label.at.right(label.width - 1), heading: :west }] = label
  }

  found
}

// The poses at a label, after a fork or at a merge, in reading order.
fn inner_heads(track: Pieces, live: Set<Pose>, labels: Map<Pose, Label>) -> List<Pose> {
  var heads = List<Pose>(), entered = Set<Pose>()
  for from in live {
    ways = live_moves(track, live, from)
    for to in ways {
      is_merge = not entered.add(to)
      if is_merge or ways.size > 1 or labels.has(to) { heads.push(to) }
    }
  }

  heads.sorted_by(pose => pose.at)
}

fn live_moves(track: Pieces, live: Set<Pose>, from: Pose) -> List<Pose> {
  claim every to in result { is_lawful(track, from, to) }

  moves(track, from).filter(to => live.has(to))
}

// Makes a stretch for each head.
fn cut(track: Pieces, live: Set<Pose>, heads: Set<Pose>, labels: Map<Pose, Label>) -> Route {
  // No path reverses or jumps tracks, within a stretch or from one to the next.
  claim every stretch in result {
    is_smooth(track, stretch.poses) and every next in stretch.next {
      next < result.size and is_lawful(track, stretch.last_pose(), result[next].poses[0])
    }
  }

  List.filled_by(heads.size, index => stretch_from(track, live, heads, labels, heads.key_at(index)))
}

spec fn is_smooth(track: Pieces, poses: [Pose]) -> Bool {
  every i in 1..poses.size { is_lawful(track, poses[i - 1], poses[i]) }
}

fn stretch_from(
  track: Pieces,
  live: Set<Pose>,
  heads: Set<Pose>,
  labels: Map<Pose, Label>,
  head: Pose,
) -> Stretch {
  claim result.poses[0] == head and is_smooth(track, result.poses)
  claim every next in result.next {
    next < heads.size and is_lawful(track, result.last_pose(), heads.key_at(next))
  }

  var poses: List<Pose> = [head]
  loop {
    ways = live_moves(track, live, poses[poses.size - 1])
    if ways is [only] and not heads.has(only) {
      poses.push(only)
    } else {
      next = ways.map(way => Size(heads.position(way) else panic("a fork's branches are heads")))
      return Stretch { label: labels.get(head), poses, next }
    }
  }
}

pub fn Stretch.last_pose(self) -> Pose { @poses[@poses.size - 1] }

// Adds the next drawing of a long diagram.
pub fn extend(edit route: Route, take more: Route) {
  offset = route.size
  if offset > 0 { route[offset - 1].next.push(offset) }
  for edit stretch in more {
    for edit next in stretch.next { next += offset }
  }

  route.append(more)
}
