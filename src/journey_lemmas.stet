part of journey

// The network has each usable diagram, at the node that `starts` gives, and no other has a start.
spec fn mirrors(network: Network, starts: Map<Text, Size>, diagrams: Map<Text, Diagram>) -> Bool {
  every name: Text {
    starts.has(name) == (diagrams.has(name) and diagrams[name].route.size > 0)
      and if starts.has(name) { is_laid(network, starts, diagrams[name].route, starts[name]) }
  }
}

// The stretches of the diagram with this index stand in order from its start.
spec fn is_placed(
  places: [Place],
  starts: Map<Text, Size>,
  diagrams: Map<Text, Diagram>,
  index: Int,
) -> Bool {
  if not 0 <= index < diagrams.size { return false }

  route = diagrams.value_at(index).route
  start = starts.get(diagrams.key_at(index)) else return route.is_empty()
  start + route.size <= places.size and every at in 0..route.size {
    places[start + at].diagram == index and places[start + at].stretch == route[at]
  }
}

// From `start` on, the network has a node for each stretch of the route.
spec fn is_laid(network: Network, starts: Map<Text, Size>, route: Route, start: Int) -> Bool {
  route.size > 0 and 0 <= start <= network.nodes.size - route.size and every at in 0..route.size {
    stands_for(network.nodes[start + at], starts, route, start, at)
  }
}

spec fn stands_for(node: Node, starts: Map<Text, Size>, route: Route, start: Int, at: Int) -> Bool {
  0 <= at < route.size
    and node.next.size == route[at].next.size
    and (every i in 0..node.next.size {
      node.next[i] == start + route[at].next[i] and route[at].next[i] < route.size
    })
    and (node.action is :finish) == (at == route.size - 1)
    and match route[at].label?.symbol {
      none => node.action is :pass or (node.action is :finish and node.next.is_empty())
      some(:reference(name)) => if starts.get(name) is some(inner) {
        node.action == :call(inner)
      } else {
        node.action is :blocked
      }
      some(symbol) => node.action == :consume(symbol)
    }
}

proof fn consumes_no_more(network: Network, start: Size, example: [Word], states: Chart, at: Int) {
  require is_sound(network, start, example, states) and 0 <= at < states.size
  claim states.key_at(at).consumed <= example.size
  decreases at

  if states.value_at(at) is :stepped(from) | :entered(from) | :returned(_, from) {
    consumes_no_more(network, start, example, states, from)
  }
}

// Each state in the chart is the head of a path through the route that it's in.
proof fn state_has_path(
  railway: Railway,
  start: Size,
  example: [Word],
  states: Chart,
  at: Int,
  route: Route,
  steps: Int,
) {
  require is_sound(railway.network, start, example, states)
    and 0 <= at < states.size
    and at <= steps
  require is_laid(railway.network, railway.starts, route, states.key_at(at).visit.start)
  claim has_path(railway.diagrams, example, route, states.key_at(at), steps)
  decreases at

  consumes_no_more(railway.network, start, example, states, at)
  state = states.key_at(at)
  first = state.visit.start
  match states.value_at(at) {
    :began | :entered(_) => {}
    :stepped(from) => {
      state_has_path(railway, start, example, states, from, route, steps - 1)
    }
    :returned(box, end) => {
      state_has_path(railway, start, example, states, box, route, steps - 1)
      before = states.key_at(box).node - first
      if route[before].label?.symbol is some(:reference(name)) {
        inner = railway.diagrams[name].route
        state_has_path(railway, start, example, states, end, inner, steps - 1)
      }
    }
  }
}

spec fn has_path(
  diagrams: Map<Text, Diagram>,
  example: [Word],
  route: Route,
  state: State,
  steps: Int,
) -> Bool {
  at = state.node - state.visit.start
  0 <= at < route.size
    and state.consumed <= example.size
    and reaches(diagrams, example, route, at, state.visit.origin, state.consumed, steps)
}

// Once the chart has entered a route, it has the head of every path through that route.
proof fn path_has_state(
  railway: Railway,
  start: Size,
  example: [Word],
  states: Chart,
  state: State,
  route: Route,
  length: Length,
) {
  require is_explored(railway.network, start, example, states, states.size)
  require is_laid(railway.network, railway.starts, route, state.visit.start)
  require states.has(State {
    visit: state.visit,
    node: state.visit.start,
    consumed: state.visit.origin,
  })

  require has_path(railway.diagrams, example, route, state, length.steps)
  claim states.has(state)
  decreases max(length.steps, 0)

  first = state.visit.start
  shorter = Length { steps: length.steps - 1 }
  if length.steps > 0 {
    prove every before in 0..route.size {
      every middle in 0..=example.size {
        if (any next in route[before].next { next == state.node - first })
            and reaches(
              railway.diagrams, example, route, before, state.visit.origin, middle, shorter.steps,
            )
            and passes(
              railway.diagrams,
              example,
              route[before],
              middle,
              state.consumed,
              shorter.steps,
            ) {
          states.has(state)
        }
      }
    } by {
      previous = State { visit: state.visit, node: first + before, consumed: middle }
      path_has_state(railway, start, example, states, previous, route, shorter)

      // The path's last step is an edge of the network, so the search took it.
      prove stands_for(railway.network.nodes[first + before], railway.starts, route, first, before)
        and is_just_past(railway.network, previous, state)

      from = states.position(previous) else 0
      if route[before].label?.symbol is some(:reference(name)) {
        inner = railway.diagrams[name].route
        visit = Visit { start: railway.starts[name], origin: middle }
        entry = State { visit, node: visit.start, consumed: middle }
        exit = State { visit, node: visit.start + (inner.size - 1), consumed: state.consumed }
        prove follows(railway.network, start, example, states, states.size, entry, :entered(from))
        path_has_state(railway, start, example, states, exit, inner, shorter)
        end = states.position(exit) else 0
        prove follows(
          railway.network,
          start,
          example,
          states,
          states.size,
          state,
          :returned(from, end),
        )
      } else {
        prove follows(railway.network, start, example, states, states.size, state, :stepped(from))
      }
    }
  }
}

// The search accepts an example if the diagram allows it, and only then.
proof fn search_is_exact(
  railway: Railway,
  start: Size,
  route: Route,
  example: [Word],
  states: Chart,
) {
  require is_laid(railway.network, railway.starts, route, start) and example.size <= 1 << 56
  require is_sound(railway.network, start, example, states)
  require is_explored(railway.network, start, example, states, states.size)
  claim allows(railway.diagrams, route, example) == any at in 0..states.size {
    is_accepting(railway.network, start, example, states.key_at(at))
  }

  prove every at in 0..states.size {
    if is_accepting(railway.network, start, example, states.key_at(at)) {
      allows(railway.diagrams, route, example)
    }
  } by {
    length = Length { steps: at }
    state_has_path(railway, start, example, states, at, route, length.steps)
  }

  visit = Visit { start, origin: 0 }
  end = State { visit, node: start + (route.size - 1), consumed: example.size }
  prove follows(
    railway.network,
    start,
    example,
    states,
    states.size,
    State { visit, node: start, consumed: 0 },
    :began,
  )
  prove every length: Length {
    if reaches(railway.diagrams, example, route, route.size - 1, 0, example.size, length.steps) {
      states.has(end)
    }
  } by {
    path_has_state(railway, start, example, states, end, route, length)
  }
}
