// What it means for a route to have just the paths of a drawing. Only proofs use this.
// A walk is a path that's spelled out a cell at a time.
import ./labels { Label }
import ./pieces { Pieces, Pose, can_move, is_lawful }
import ./route { Route, Stretch }

// The walk goes over the track, and stops when it comes to `end`.
pub spec fn leads_to(track: Pieces, walk: [Pose], end: Pose) -> Bool {
  if walk.is_empty() { return false }
  if walk[0] == end { return walk.size == 1 }

  walk.size > 1 and can_move(track, walk[0], walk[1]) and leads_to(track, walk[1..], end)
}

// The walk goes through the route, from one of the poses of the stretch `at` to the route's end.
pub spec fn carries(route: Route, walk: [Pose], at: Int, offset: Int) -> Bool {
  decreases walk.size

  stretch = route.get(at) else return false
  if walk.is_empty() or stretch.poses.get(offset) != walk[0] { return false }
  if offset + 1 < stretch.poses.size { return carries(route, walk[1..], at, offset + 1) }
  if at == route.size - 1 { return walk.size == 1 }

  any next in stretch.next { carries(route, walk[1..], next, 0) }
}

// Every stretch leads on to others, apart from the last, which is bare track.
pub spec fn is_well_formed(route: Route) -> Bool {
  every at in 0..route.size {
    (every next in route[at].next { next < route.size })
      and route[at].next.is_empty() == (at == route.size - 1)
      and (at < route.size - 1 or route[at].label is none)
  }
}

// No path reverses or jumps tracks, within a stretch or from one to the next.
pub spec fn keeps_to_track(route: Route, track: Pieces) -> Bool {
  every stretch in route {
    is_smooth(track, stretch.poses) and every next in stretch.next {
      next < route.size and is_lawful(track, stretch.last_pose(), route[next].poses[0])
    }
  }
}

pub spec fn is_smooth(track: Pieces, poses: [Pose]) -> Bool {
  every i in 1..poses.size { is_lawful(track, poses[i - 1], poses[i]) }
}

// A path in this pose has just come onto the label, at one end or the other.
pub spec fn meets(pose: Pose, label: Label) -> Bool {
  pose.at.row == label.at.row and match pose.heading {
    :east => pose.at.column == label.at.column
    :west => pose.at.column == label.at.column + label.width - 1
    :north | :south => false
  }
}

// The stretch has the label that its first pose meets, if there is one, and it passes over no
// other.
pub spec fn is_labeled(stretch: Stretch, labels: [Label]) -> Bool {
  (if stretch.label is some(label) { labels.has(label) and meets(stretch.poses[0], label) })
    and every offset, pose in stretch.poses {
      every label in labels {
        if meets(pose, label) { offset == 0 and stretch.label is not none }
      }
    }
}

// The route is `first` and then `second`, with one more step from the end of one to the start of
// the other.
pub spec fn is_joined(route: Route, first: Route, second: Route) -> Bool {
  route.size == first.size + second.size
    and (every at, stretch in first {
      route[at].label == stretch.label
        and route[at].poses == stretch.poses
        and if at < first.size - 1 {
          route[at].next == stretch.next
        } else {
          route[at].next is [next] and next == first.size
        }
    })
    and every at, stretch in second { is_moved(route[first.size + at], stretch, first.size) }
}

pub spec fn is_moved(moved: Stretch, stretch: Stretch, offset: Int) -> Bool {
  moved.label == stretch.label
    and moved.poses == stretch.poses
    and moved.next.size == stretch.next.size
    and every i, next in stretch.next { moved.next[i] == next + offset }
}
