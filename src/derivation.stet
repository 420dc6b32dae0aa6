// What it means for a chart to hold just the states that paths can reach. Only proofs use this.
import ./chart { Cause, Chart, State, Visit }
import ./network { Network }
import ./words { Word }

pub spec fn is_entrance(state: State, start: Int, consumed: Int) -> Bool {
  state.node == start
    and state.visit.start == start
    and state.consumed == consumed
    and state.visit.origin == consumed
}

// The state is at a box, which this visit goes through.
pub spec fn waits_for(network: Network, box: State, visit: Visit) -> Bool {
  box.node < network.nodes.size
    and network.nodes[box.node].action is :call(start)
    and visit.start == start
    and visit.origin == box.consumed
}

pub spec fn finishes(network: Network, end: State, visit: Visit) -> Bool {
  end.node < network.nodes.size and network.nodes[end.node].action is :finish and end.visit == visit
}

// The path has gone from the start of the example's own diagram to its end, and used every word.
pub spec fn is_accepting(network: Network, start: Size, example: [Word], state: State) -> Bool {
  finishes(network, state, Visit { start, origin: 0 }) and state.consumed == example.size
}

// A path can go over plain track as it is, and over a symbol if that matches the next words.
pub spec fn is_plain(network: Network, state: State) -> Bool {
  state.node < network.nodes.size and network.nodes[state.node].action is :pass
}

pub spec fn is_match(network: Network, example: [Word], state: State, consumed_after: Int) -> Bool {
  state.node < network.nodes.size
    and network.nodes[state.node].action is :consume(symbol)
    and symbol.consumes(example, state.consumed, consumed_after)
}

pub spec fn is_just_past(network: Network, from: State, to: State) -> Bool {
  from.node < network.nodes.size
    and network.nodes[from.node].next.has(to.node)
    and to.visit == from.visit
}

// The state follows in one move from some of the first `known` states.
pub spec fn follows(
  network: Network,
  start: Size,
  example: [Word],
  states: Chart,
  known: Int,
  state: State,
  cause: Cause,
) -> Bool {
  known <= states.size and match cause {
    :began => is_entrance(state, start, 0)
    :stepped(from) => from < known
      and is_just_past(network, states.key_at(from), state)
      and ((is_plain(network, states.key_at(from))
          and state.consumed == states.key_at(from).consumed)
        or is_match(network, example, states.key_at(from), state.consumed))
    :entered(box) => box < known
      and waits_for(network, states.key_at(box), state.visit)
      and is_entrance(state, state.visit.start, state.visit.origin)
    :returned(box, end) => box < known
      and end < known
      and waits_for(network, states.key_at(box), states.key_at(end).visit)
      and finishes(network, states.key_at(end), states.key_at(end).visit)
      and is_just_past(network, states.key_at(box), state)
      and state.consumed == states.key_at(end).consumed
  }
}

// A path reaches every state in the chart.
pub spec fn is_sound(network: Network, start: Size, example: [Word], states: Chart) -> Bool {
  every at in 0..states.size {
    follows(network, start, example, states, at, states.key_at(at), states.value_at(at))
  }
}

// The chart has every state that follows from its first `known` states.
pub spec fn is_explored(
  network: Network,
  start: Size,
  example: [Word],
  states: Chart,
  known: Int,
) -> Bool {
  every state: State {
    every cause: Cause {
      if follows(network, start, example, states, known, state, cause) { states.has(state) }
    }
  }
}

// A state and its visit each have a node and a count of words.
pub spec fn max_states(network: Network, example: [Word]) -> Int {
  network.nodes.size * (example.size + 1) * network.nodes.size * (example.size + 1)
}
