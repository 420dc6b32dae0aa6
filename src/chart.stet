// Finds everywhere that an example can get to in a network. As in Earley's parser, a state records
// where its diagram was entered and not the whole stack of boxes, and each state is explored once.
// So empty loops and left recursion need no special care.
import ./network { Network }
import ./words { Word }

// A trip into the diagram that starts at the node `start`, after `origin` words.
pub data Visit { start: Size, origin: Size }

// A path has come to `node`, and has yet to do what it says. It has consumed `consumed` words.
pub data State { visit: Visit, node: Size, consumed: Size }

// How a state was first reached. Each number is the position of an earlier state in the chart.
pub type Cause = began | stepped(from: Size) | entered(box: Size) | returned(box: Size, end: Size)

// Every state that's reached, in the order they were found.
pub type Chart = Map<State, Cause>

fn entrance(start: Size, consumed: Size) -> State {
  State { visit: Visit { start, origin: consumed }, node: start, consumed }
}

pub fn explore(network: Network, start: Size, example: [Word]) -> Chart {
  require start < network.nodes.size

  var chart = Map<State, Cause>()
  chart[entrance(start, 0)] = :began

  // For each visit, the explored states that wait for it, and those that finish it.
  var boxes = Map<Visit, List<Size>>(), ends = Map<Visit, List<Size>>()
  var at: Size = 0
  while at < chart.size {
    state = chart.key_at(at)
    match network.nodes[state.node].action {
      :pass => advance(edit chart, network, state, state.consumed, :stepped(at))
      :consume(symbol) => if example.get(state.consumed) is some(word) and symbol.matches(word) {
        advance(edit chart, network, state, state.consumed + 1, :stepped(at))
      }
      :call(inner) => {
        first = entrance(inner, state.consumed)
        if not chart.has(first) { chart[first] = :entered(at) }
        boxes.get_or_insert(first.visit, []).push(at)
        if ends.get(first.visit) is some(found) {
          for end in found { resume(edit chart, network, at, end) }
        }
      }
      :finish => {
        ends.get_or_insert(state.visit, []).push(at)
        if boxes.get(state.visit) is some(found) {
          for box in found { resume(edit chart, network, box, at) }
        }
      }
      :blocked => {}
    }

    at += 1
  }

  chart
}

// Carries on past a box, now that its diagram has been finished.
fn resume(edit chart: Chart, network: Network, box: Size, end: Size) {
  advance(edit chart, network, chart.key_at(box), chart.key_at(end).consumed, :returned(box, end))
}

// Adds the states just past `from`'s node.
fn advance(edit chart: Chart, network: Network, from: State, consumed: Size, cause: Cause) {
  for node in network.nodes[from.node].next {
    state = State { visit: from.visit, node, consumed }
    if not chart.has(state) { chart[state] = cause }
  }
}

// Whether this is the end of the diagram that the example began in, and not of a visit inside it.
pub fn State.is_complete(self, network: Network, start: Size) -> Bool {
  @visit == Visit { start, origin: 0 } and network.nodes[@node].action is :finish
}

// `accepted_at` is the position in the chart of a state that ends a path through all the words.
pub data Search { chart: Chart, accepted_at: Size? }

pub fn search(network: Network, start: Size, example: [Word]) -> Search {
  require start < network.nodes.size

  chart = explore(network, start, example)
  for at in 0..chart.size {
    state = chart.key_at(at)
    if state.consumed == example.size and state.is_complete(network, start) {
      return Search { chart, accepted_at: at }
    }
  }

  Search { chart, accepted_at: none }
}
