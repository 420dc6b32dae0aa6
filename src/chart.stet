// Finds everywhere that an example can get to in a network. As in Earley's parser, a state records
// where its diagram was entered and not the whole stack of boxes, and each state is explored once.
// So empty loops and left recursion need no special care.
part chart_lemmas

import ./derivation {
  finishes, follows, is_accepting, is_explored, is_just_past, is_sound, max_states, waits_for,
}
import ./network { Network }
import ./words { Word }

// A trip into the diagram that starts at the node `start`, after `origin` words.
pub data Visit { start: Size, origin: Size }

// A path has come to `node`, and has yet to do what it says. It has consumed `consumed` words.
pub data State { visit: Visit, node: Size, consumed: Size }

// How a state was first reached. Each number is the position of an earlier state in the chart.
pub type Cause = began | stepped(from: Size) | entered(box: Size) | returned(box: Size, end: Size)

// Every state that's reached, in the order they were found.
pub type Chart = Map<State, Cause>

fn entrance(start: Size, consumed: Size) -> State {
  State { visit: Visit { start, origin: consumed }, node: start, consumed }
}

fn explore(network: Network, start: Size, example: [Word]) -> Chart {
  require start < network.nodes.size
  claim is_sound(network, start, example, result)
  claim is_explored(network, start, example, result, result.size)
  claim result.size <= max_states(network, example)

  var chart = Map<State, Cause>(), meetings = Meetings {}, at: Size = 0
  chart[entrance(start, 0)] = :began
  while at < chart.size {
    invariant at <= chart.size and is_sound(network, start, example, chart)
    invariant is_explored(network, start, example, chart, at)
    invariant meetings.covers(network, chart, at)
    invariant every i in 0..chart.size { is_in_range(network, example, chart.key_at(i)) }
    decreases max_states(network, example) - at

    proof few_states(network, example, chart)
    meetings.note(network, chart, at)
    moves = moves_from(network, start, example, chart, meetings, at)
    spec before = chart
    add_all(edit chart, moves)
    proof still_follows(network, start, example, before, chart)
    at += 1
  }

  chart
}

// For each visit, the positions of the explored states that wait for it, and of those that end it.
data Meetings { boxes: Map<Visit, List<Size>> = Map(), ends: Map<Visit, List<Size>> = Map() }

spec fn Meetings.covers(self, network: Network, chart: Chart, known: Int) -> Bool {
  known <= chart.size and every visit: Visit {
    every at: Size {
      listed(@boxes, visit).has(at) == (at < known and waits_for(network, chart.key_at(at), visit))
        and listed(@ends, visit).has(at)
          == (at < known and finishes(network, chart.key_at(at), visit))
    }
  }
}

fn listed(positions: Map<Visit, List<Size>>, visit: Visit) -> [Size] {
  if positions.get(visit) is some(found) { found } else { [] }
}

fn Meetings.note(edit self, network: Network, chart: Chart, at: Size) {
  proved require at < chart.size and @covers(network, chart, at)
  claim @covers(network, chart, at + 1)

  state = chart.key_at(at)
  match network.nodes[state.node].action {
    :call(start) => @boxes.get_or_insert(Visit { start, origin: state.consumed }, []).push(at)
    :finish => @ends.get_or_insert(state.visit, []).push(at)
    :pass | :consume(_) | :blocked => {}
  }
}

data Move { state: State, cause: Cause }

// What follows from the state at this position, alone or together with an earlier one.
fn moves_from(
  network: Network,
  start: Size,
  example: [Word],
  chart: Chart,
  meetings: Meetings,
  at: Size,
) -> List<Move> {
  proved require at < chart.size and meetings.covers(network, chart, at + 1)
  claim every move in result {
    follows(network, start, example, chart, at + 1, move.state, move.cause)
  }

  claim every state: State {
    every cause: Cause {
      if follows(network, start, example, chart, at + 1, state, cause) {
        follows(network, start, example, chart, at, state, cause)
          or result.has(Move { state, cause })
      }
    }
  }

  here = chart.key_at(at)
  match network.nodes[here.node].action {
    :pass => moves_past(network, here, here.consumed, :stepped(at))
    :consume(symbol) if symbol.matches(example[here.consumed..]) =>
      moves_past(network, here, here.consumed + symbol.word_count(), :stepped(at))
    :consume(_) | :blocked => []
    :call(inner) => {
      first = entrance(inner, here.consumed)
      [Move { state: first, cause: :entered(at) }]
        + returns(network, chart, [at], listed(meetings.ends, first.visit))
    }
    :finish => returns(network, chart, listed(meetings.boxes, here.visit), [at])
  }
}

// Carries on past each of these boxes, from each of these ends of its diagram.
fn returns(network: Network, chart: Chart, boxes: [Size], ends: [Size]) -> List<Move> {
  claim every move: Move {
    result.has(move)
      == (move.cause is :returned(box, end)
        and boxes.has(box)
        and ends.has(end)
        and is_return(network, chart, move))
  }

  var moves = List<Move>()
  for box in boxes {
    spec before = moves
    for j, end in ends {
      invariant every move: Move {
        moves.has(move)
          == (before.has(move)
            or (move.cause is :returned(b, e)
              and b == box
              and ends[..j].has(e)
              and is_return(network, chart, move)))
      }

      moves += moves_past(
        network,
        chart.key_at(box),
        chart.key_at(end).consumed,
        :returned(box, end),
      )
    }
  }

  moves
}

spec fn is_return(network: Network, chart: Chart, move: Move) -> Bool {
  move.cause is :returned(box, end)
    and box < chart.size
    and end < chart.size
    and is_just_past(network, chart.key_at(box), move.state)
    and move.state.consumed == chart.key_at(end).consumed
}

fn moves_past(network: Network, from: State, consumed: Size, cause: Cause) -> List<Move> {
  claim every move: Move {
    result.has(move)
      == (is_just_past(network, from, move.state)
        and move.state.consumed == consumed
        and move.cause == cause)
  }

  network.nodes[from.node].next.map(node => Move {
    state: State { visit: from.visit, node, consumed },
    cause,
  })
}

// A state keeps the cause by which it was first reached.
fn add_all(edit chart: Chart, moves: [Move]) {
  claim grew_by(old chart, chart, moves)
  claim every move in moves { chart.has(move.state) }

  for move in moves {
    if not chart.has(move.state) { chart[move.state] = move.cause }
  }
}

spec fn begins_with(chart: Chart, before: Chart) -> Bool {
  before.size <= chart.size and every at in 0..before.size {
    chart.key_at(at) == before.key_at(at) and chart.value_at(at) == before.value_at(at)
  }
}

spec fn grew_by(before: Chart, chart: Chart, moves: [Move]) -> Bool {
  begins_with(chart, before)
    and (every state, _ in before { chart.has(state) })
    and every at in before.size..chart.size {
      moves.has(Move { state: chart.key_at(at), cause: chart.value_at(at) })
    }
}

// Whether this is the end of the diagram that the example began in, and not of a visit inside it.
pub fn State.is_complete(self, network: Network, start: Size) -> Bool {
  @visit == Visit { start, origin: 0 } and network.nodes[@node].action is :finish
}

// `accepted_at` is the position in the chart of a state that ends a path through all the words.
pub data Search { chart: Chart, accepted_at: Size? }

pub fn search(network: Network, start: Size, example: [Word]) -> Search {
  require start < network.nodes.size

  // No loop causes a hang, since each state is explored once and there are only so many.
  claim terminates
  claim result.chart.size <= max_states(network, example)

  // The chart has just the states that a path can reach.
  claim is_sound(network, start, example, result.chart)
  claim is_explored(network, start, example, result.chart, result.chart.size)

  // The example is accepted if one of them ends a path through all its words, and only then.
  claim match result.accepted_at {
    some(at) =>
      at < result.chart.size and is_accepting(network, start, example, result.chart.key_at(at))
    none => every at in 0..result.chart.size {
      not is_accepting(network, start, example, result.chart.key_at(at))
    }
  }

  chart = explore(network, start, example)
  for at in 0..chart.size {
    state = chart.key_at(at)
    if state.consumed == example.size and state.is_complete(network, start) {
      return Search { chart, accepted_at: at }
    }
  }

  Search { chart, accepted_at: none }
}
