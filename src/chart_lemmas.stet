part of chart

// Adding states doesn't change what follows from the earlier ones.
proof fn still_follows(
  network: Network,
  start: Size,
  example: [Word],
  before: Chart,
  chart: Chart,
) {
  require begins_with(chart, before)
  claim every known in 0..=before.size {
    every state: State {
      every cause: Cause {
        follows(network, start, example, chart, known, state, cause)
          == follows(network, start, example, before, known, state, cause)
      }
    }
  }
}

spec fn is_in_range(network: Network, example: [Word], state: State) -> Bool {
  state.node < network.nodes.size
    and state.visit.start < network.nodes.size
    and state.consumed <= example.size
    and state.visit.origin <= example.size
}

// Reads a state's four parts as the digits of one number.
spec fn serial(nodes: Int, gaps: Int, state: State) -> Int {
  ((state.visit.start * gaps + state.visit.origin) * nodes + state.node) * gaps + state.consumed
}

proof fn digit_fits(high: Int, limit: Int, digit: Int, base: Int) {
  require 0 <= high < limit and 0 <= digit < base
  claim 0 <= high * base + digit < limit * base
  claim (high * base + digit) / base == high and (high * base + digit) % base == digit
}

proof fn serial_is_unique(network: Network, example: [Word], a: State, b: State) {
  require is_in_range(network, example, a) and is_in_range(network, example, b)
  claim 0 <= serial(network.nodes.size, example.size + 1, a) < max_states(network, example)
  claim a == b
    or serial(network.nodes.size, example.size + 1, a)
      != serial(network.nodes.size, example.size + 1, b)

  nodes = network.nodes.size
  gaps = example.size + 1
  digit_fits(a.visit.start * gaps + a.visit.origin, nodes * gaps, a.node, nodes)
  digit_fits(b.visit.start * gaps + b.visit.origin, nodes * gaps, b.node, nodes)
  digit_fits(
    (a.visit.start * gaps + a.visit.origin) * nodes + a.node,
    nodes * gaps * nodes,
    a.consumed,
    gaps,
  )
  digit_fits(
    (b.visit.start * gaps + b.visit.origin) * nodes + b.node,
    nodes * gaps * nodes,
    b.consumed,
    gaps,
  )
}

proof fn few_states(network: Network, example: [Word], chart: Chart) {
  require every at in 0..chart.size { is_in_range(network, example, chart.key_at(at)) }
  claim chart.size <= max_states(network, example)

  nodes = network.nodes.size
  gaps = example.size + 1
  prove every a in chart.keys() {
    0 <= serial(nodes, gaps, a) < max_states(network, example)
      and every b in chart.keys() { a == b or serial(nodes, gaps, a) != serial(nodes, gaps, b) }
  } by {
    serial_is_unique(network, example, a, a)
    prove every b in chart.keys() {
      a == b or serial(nodes, gaps, a) != serial(nodes, gaps, b)
    } by {
      serial_is_unique(network, example, a, b)
    }
  }

  pigeonhole_in_range(
    chart.keys(),
    state => serial(nodes, gaps, state),
    0,
    max_states(network, example),
  )
}
