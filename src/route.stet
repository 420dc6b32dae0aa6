// Follows a drawing's track from its start to its end, and cuts the paths into stretches.
part route_lemmas

import graph
import ./crossings
import ./drawing { Drawing }
import ./flow
import ./grid { Position }
import ./joining
import ./labels { Label }
import ./pieces { Pieces, Pose, can_move, is_lawful, moves }
import ./problem { Problem }
import ./walks {
  carries, is_joined, is_labeled, is_moved, is_smooth, is_well_formed, keeps_to_track, leads_to,
  meets,
}

// Cells that a path goes over in order, with no way on or off between them. Any label is on the
// first of them, and `next` has the positions of the stretches that may follow.
pub data Stretch { label: Label?, poses: List<Pose>, next: List<Size> } where poses.size > 0

// Every path starts with the first stretch and ends with the last, which is just one cell.
pub type Route = List<Stretch>

pub fn follow(drawn: Drawing) -> Route {
  claim if succeeds { result.size > 0 and is_well_formed(result) }
  claim if succeeds { keeps_to_track(result, track_of(drawn)) }

  // The route has every path over the track from its start to its end, and no other.
  claim if succeeds {
    every walk: List<Pose> {
      carries(result, walk, 0, 0)
        == (leads_to(track_of(drawn), walk, end_pose(drawn)) and walk[0] == start_pose(drawn))
    }
  }

  claim if succeeds {
    every at in 0..result.size - 1 { is_labeled(result[at], drawn.labels) }
  }

  route_over(track_of(drawn), start_pose(drawn), end_pose(drawn), drawn.labels)
}

// The drawing's pieces, with their flows and with the forks told from the crossings.
pub fn track_of(drawn: Drawing) -> Pieces {
  var track = joining.join(drawn)
  forks = crossings.open_forks(edit track, drawn.glyphs)
  track = flow.directed(track)
  crossings.close_false_forks(edit track, forks)
  crossings.refuse_unclear(track, drawn.glyphs)
  track
}

fn start_pose(drawn: Drawing) -> Pose { Pose { at: drawn.start.at, heading: :east } }

fn end_pose(drawn: Drawing) -> Pose { Pose { at: drawn.last_cell(), heading: :east } }

fn route_over(track: Pieces, start: Pose, end: Pose, labels: [Label]) -> Route {
  require start != end
  claim if succeeds { result.size > 0 and is_well_formed(result) }
  claim if succeeds { keeps_to_track(result, track) }
  claim if succeeds {
    every walk: List<Pose> {
      carries(result, walk, 0, 0) == (leads_to(track, walk, end) and walk[0] == start)
    }
  }

  claim if succeeds {
    every at in 0..result.size - 1 { is_labeled(result[at], labels) }
  }

  live = poses_between(track, start, end)
  if not live.has(start) {
    fail Problem { at: start.at, message: "no path leads from here to the end" }
  }

  check_traffic(track, live)

  met = by_first_pose(labels)
  route = cut(track, live, heads_of(track, live, met, start, end), met, end)
  prove every walk: List<Pose> {
    if carries(route, walk, 0, 0) { leads_to(track, walk, end) and walk[0] == start }
  } by {
    carried_walk_leads(route, track, live, end, walk, 0, 0)
  }

  prove every walk: List<Pose> {
    if leads_to(track, walk, end) and walk[0] == start { carries(route, walk, 0, 0) }
  } by {
    live_walk_is_carried(route, track, live, end, walk, 0, 0)
  }

  route
}

// The end, and the poses that lie on some path to it from the start.
fn poses_between(track: Pieces, start: Pose, end: Pose) -> Set<Pose> {
  claim result.has(end) and has_no_dead_end(track, result, end)
  claim every walk: List<Pose> {
    if leads_to(track, walk, end) and walk[0] == start {
      every pose in walk { result.has(pose) }
    }
  }

  reached = graph.reachable([start], pose => moves(track, pose))
  sources = sources_among(track, reached)
  live = graph.reachable([end], pose => sources.get(pose) else [])
  prove every walk: List<Pose> {
    if leads_to(track, walk, end) and walk[0] == start {
      every pose in walk { live.has(pose) }
    }
  } by {
    walk_is_live(track, reached, live, end, walk)
  }

  live
}

// For each pose, those of these poses that lead straight to it.
fn sources_among(track: Pieces, poses: Set<Pose>) -> Map<Pose, List<Pose>> {
  claim every from: Pose {
    every to: Pose {
      is_source(result, from, to) == (poses.has(from) and can_move(track, from, to))
    }
  }

  var sources = Map<Pose, List<Pose>>()
  for pose in poses {
    invariant every from: Pose {
      every to: Pose {
        is_source(sources, from, to)
          == (poses.has(from) and not _rest.has(from) and can_move(track, from, to))
      }
    }

    add_source(edit sources, pose, moves(track, pose))
  }

  sources
}

fn add_source(edit sources: Map<Pose, List<Pose>>, pose: Pose, ways: [Pose]) {
  claim every from: Pose {
    every to: Pose {
      is_source(sources, from, to)
        == (is_source(old sources, from, to) or (from == pose and ways.has(to)))
    }
  }

  for way in ways { sources.get_or_insert(way, []).push(pose) }
}

// Fails at track that no path goes over, or that paths go along in both directions.
fn check_traffic(track: Pieces, live: Set<Pose>) {
  traveled = Set.of(live.map(pose => pose.at))
  for at, _ in track {
    if not traveled.has(at) {
      fail Problem { at, message: "no path from the start to the end goes over this track" }
    }

    // A run that's entered at neither end has no flow, and a path could back into its branches.
    if is_two_way(live, at) {
      fail Problem { at, message: "can't tell which way this track runs. Give it an arrow" }
    }
  }
}

// Whether paths go both ways between this cell and the one on its right.
fn is_two_way(live: Set<Pose>, at: Position) -> Bool {
  live.has(Pose { at, heading: :west }) and live.has(Pose { at: at.step(:east), heading: :east })
}

// A path meets a label at whichever end it comes to.
fn by_first_pose(labels: [Label]) -> Map<Pose, Label> {
  claim every pose, label in result { labels.has(label) and meets(pose, label) }
  claim every label in labels {
    every pose: Pose {
      if meets(pose, label) { result.has(pose) }
    }
  }

  var found = Map<Pose, Label>()
  for label in labels {
    found[Pose { at: label.at, heading: :east }] = label
    found[Pose { at: label.at.right(label.width - 1), heading: :west }] = label
  }

  found
}

// The poses at which stretches begin.
fn heads_of(
  track: Pieces,
  live: Set<Pose>,
  labels: Map<Pose, Label>,
  start: Pose,
  end: Pose,
) -> Set<Pose> {
  proved require start != end and live.has(start) and live.has(end)
  claim result.size > 0 and result.key_at(0) == start and result.key_at(result.size - 1) == end
  claim are_heads(track, live, result, labels)

  var heads = Set.of([start])
  heads.extend(inner_heads(track, live, labels).filter(pose => pose != end))
  heads.add(end)
  heads
}

// The poses at a label, after a fork or at a merge, in reading order.
fn inner_heads(track: Pieces, live: Set<Pose>, labels: Map<Pose, Label>) -> List<Pose> {
  claim every head in result { live.has(head) }
  claim every from in live {
    every to: Pose {
      if is_live_move(track, live, from, to) and labels.has(to) { result.has(to) }
    }
  }

  var heads = List<Pose>(), entered = Set<Pose>()
  for from in live {
    ways = live_moves(track, live, from)
    for to in ways {
      is_merge = not entered.add(to)
      if is_merge or ways.size > 1 or labels.has(to) { heads.push(to) }
    }
  }

  heads.sorted_by(pose => pose.at)
}

fn live_moves(track: Pieces, live: Set<Pose>, from: Pose) -> List<Pose> {
  claim every to in result { is_lawful(track, from, to) }
  claim every to: Pose { result.has(to) == is_live_move(track, live, from, to) }

  moves(track, from).filter(to => live.has(to))
}

// Makes a stretch for each head. The last of them is the end, where every path stops.
fn cut(
  track: Pieces,
  live: Set<Pose>,
  heads: Set<Pose>,
  labels: Map<Pose, Label>,
  end: Pose,
) -> Route {
  proved require heads.size > 0 and heads.key_at(heads.size - 1) == end
  proved require has_no_dead_end(track, live, end) and are_heads(track, live, heads, labels)
  claim result.size == heads.size and result[0].poses[0] == heads.key_at(0)
  claim keeps_to_track(result, track)
  claim is_well_formed(result)
  claim is_cut_from(result, track, live, end)
  claim every at in 0..result.size - 1 { has_label_of(result[at], labels) }

  var route = List.filled_by(
    heads.size - 1,
    index => stretch_from(track, live, heads, labels, heads.key_at(index)),
  )
  route.push(Stretch { label: none, poses: [end], next: [] })
  prove every at in 0..route.size { route[at].poses[0] == heads.key_at(at) }
  prove every at in 0..route.size - 1 {
    is_faithful(route, route[at], track, live, end) and route[at].next.size > 0
  } by {
    stretch = route[at]
    prove heads.key_at(at) != end and heads.has(end)
    prove every pose in stretch.poses { pose != end }
    prove has_no_fork(track, live, stretch.poses)
    prove live.has(stretch.last_pose()) and stretch.last_pose() != end
    prove any to in live { is_live_move(track, live, stretch.last_pose(), to) }
    prove every to: Pose {
      if is_live_move(track, live, stretch.last_pose(), to) {
        any next in stretch.next { next < heads.size and heads.key_at(next) == to }
      }
    }
  }

  route
}

fn stretch_from(
  track: Pieces,
  live: Set<Pose>,
  heads: Set<Pose>,
  labels: Map<Pose, Label>,
  head: Pose,
) -> Stretch {
  proved require live.has(head) and are_heads(track, live, heads, labels)
  claim result.poses[0] == head and is_smooth(track, result.poses)
  claim every next in result.next {
    next < heads.size and can_move(track, result.last_pose(), heads.key_at(next))
  }

  claim every to: Pose {
    if is_live_move(track, live, result.last_pose(), to) {
      any next in result.next { next < heads.size and heads.key_at(next) == to }
    }
  }

  claim has_no_fork(track, live, result.poses) and has_label_of(result, labels)
  claim live.has(result.last_pose())
    and every pose in result.poses { pose == head or not heads.has(pose) }

  var poses: List<Pose> = [head]
  loop {
    invariant poses.size > 0 and poses[0] == head and has_no_fork(track, live, poses)
    invariant every i in 1..poses.size { not heads.has(poses[i]) and not labels.has(poses[i]) }

    ways = live_moves(track, live, poses[poses.size - 1])
    if ways is [only] and not heads.has(only) {
      poses.push(only)
    } else {
      next = ways.map(way => Size(heads.position(way) else panic("a fork's branches are heads")))
      return Stretch { label: labels.get(head), poses, next }
    }
  }
}

pub fn Stretch.last_pose(self) -> Pose { @poses[@poses.size - 1] }

// Adds the next drawing of a long diagram.
pub fn extend(edit route: Route, take more: Route) {
  proved require is_well_formed(route) and is_well_formed(more) and more.size > 0
  claim is_joined(route, old route, old more)
  claim is_well_formed(route)

  offset = route.size
  if offset > 0 { route[offset - 1].next.push(offset) }
  for edit stretch in more { stretch.move_by(offset) }
  route.append(more)
}

fn Stretch.move_by(edit self, offset: Int) {
  claim is_moved(self, old self, offset)

  for edit next in @next { next += offset }
}
