part of route

spec fn is_source(sources: Map<Pose, List<Pose>>, from: Pose, to: Pose) -> Bool {
  sources.get(to) is some(found) and found.has(from)
}

spec fn has_no_dead_end(track: Pieces, live: Set<Pose>, end: Pose) -> Bool {
  every from in live {
    from == end or any to in live { can_move(track, from, to) }
  }
}

// A walk from a pose that was reached stays among those that lead to the end.
proof fn walk_is_live(track: Pieces, reached: Set<Pose>, live: Set<Pose>, end: Pose, walk: [Pose]) {
  require every from in reached {
    every to: Pose {
      if can_move(track, from, to) { reached.has(to) and (live.has(from) or not live.has(to)) }
    }
  }

  require live.has(end) and leads_to(track, walk, end) and reached.has(walk[0])
  claim every pose in walk { live.has(pose) }
  decreases walk.size

  if walk.size > 1 { walk_is_live(track, reached, live, end, walk[1..]) }
}

spec fn is_live_move(track: Pieces, live: Set<Pose>, from: Pose, to: Pose) -> Bool {
  can_move(track, from, to) and live.has(to)
}

// The heads are live, and a path can't come to a label anywhere else.
spec fn are_heads(
  track: Pieces,
  live: Set<Pose>,
  heads: Set<Pose>,
  labels: Map<Pose, Label>,
) -> Bool {
  (every head in heads { live.has(head) }) and every from in live {
    every to: Pose {
      if is_live_move(track, live, from, to) and labels.has(to) { heads.has(to) }
    }
  }
}

spec fn has_label_of(stretch: Stretch, labels: Map<Pose, Label>) -> Bool {
  stretch.label == labels.get(stretch.poses[0])
    and every i in 1..stretch.poses.size { not labels.has(stretch.poses[i]) }
}

// Each pose is the only way on from the one before.
spec fn has_no_fork(track: Pieces, live: Set<Pose>, poses: [Pose]) -> Bool {
  every i in 1..poses.size {
    is_live_move(track, live, poses[i - 1], poses[i]) and every to: Pose {
      if is_live_move(track, live, poses[i - 1], to) { to == poses[i] }
    }
  }
}

// The stretch has just the live moves from each of its poses, none of which is the end.
spec fn is_faithful(
  route: Route,
  stretch: Stretch,
  track: Pieces,
  live: Set<Pose>,
  end: Pose,
) -> Bool {
  has_no_fork(track, live, stretch.poses)
    and (every pose in stretch.poses { pose != end })
    and (every next in stretch.next {
      next < route.size and can_move(track, stretch.last_pose(), route[next].poses[0])
    })
    and every to: Pose {
      if is_live_move(track, live, stretch.last_pose(), to) {
        any next in stretch.next { next < route.size and route[next].poses[0] == to }
      }
    }
}

spec fn is_cut_from(route: Route, track: Pieces, live: Set<Pose>, end: Pose) -> Bool {
  route.size > 0
    and route[route.size - 1].poses == [end]
    and every at in 0..route.size - 1 { is_faithful(route, route[at], track, live, end) }
}

proof fn carried_walk_leads(
  route: Route,
  track: Pieces,
  live: Set<Pose>,
  end: Pose,
  walk: [Pose],
  at: Int,
  offset: Int,
) {
  require is_cut_from(route, track, live, end) and carries(route, walk, at, offset)
  claim leads_to(track, walk, end)
  decreases walk.size

  if at < route.size - 1 {
    if offset + 1 < route[at].poses.size {
      carried_walk_leads(route, track, live, end, walk[1..], at, offset + 1)
    } else {
      prove every next in route[at].next {
        if carries(route, walk[1..], next, 0) { leads_to(track, walk, end) }
      } by {
        carried_walk_leads(route, track, live, end, walk[1..], next, 0)
      }
    }
  }
}

proof fn live_walk_is_carried(
  route: Route,
  track: Pieces,
  live: Set<Pose>,
  end: Pose,
  walk: [Pose],
  at: Int,
  offset: Int,
) {
  require is_cut_from(route, track, live, end)
  require leads_to(track, walk, end) and every pose in walk { live.has(pose) }
  require route.get(at) is some(stretch) and stretch.poses.get(offset) == walk[0]
  claim carries(route, walk, at, offset)
  decreases walk.size

  if at < route.size - 1 {
    if offset + 1 < route[at].poses.size {
      live_walk_is_carried(route, track, live, end, walk[1..], at, offset + 1)
    } else {
      prove every next in route[at].next {
        if route[next].poses[0] == walk[1] { carries(route, walk[1..], next, 0) }
      } by {
        live_walk_is_carried(route, track, live, end, walk[1..], next, 0)
      }
    }
  }
}
