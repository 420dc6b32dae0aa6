import ./network { Action, Node }

const the_end = Node { action: :finish, next: [] }

fn word(text: Str, take next: List<Size>) -> Node {
  Node { action: :consume(:literal(text)), next }
}

fn accepts(nodes: [Node], example: Str) -> Bool {
  search(Network { nodes }, 0, words.split(example)).accepted_at is not none
}

test "a path has to reach the end, and consume every word" {
  nodes = [word("a", [1]), word("b", [2]), the_end]
  expect accepts(nodes, "a b")
  expect not accepts(nodes, each("", "a", "b", "b a", "a b b"))
}

test "a loop that consumes nothing ends" {
  nodes = [Node { action: :pass, next: [0, 1, 2] }, word("a", [0]), the_end]
  expect accepts(nodes, "") and accepts(nodes, "a a") and not accepts(nodes, "a b")
}

test "left recursion ends" {
  nodes = [
    Node { action: :pass, next: [1, 3] },
    Node { action: :call(0), next: [2] },
    word("a", [3]),
    the_end,
  ]
  expect accepts(nodes, "a a a") and not accepts(nodes, "a b")
}

test "finishing an inner visit doesn't accept the example" {
  nodes = [word("(", [1, 2]), Node { action: :call(0), next: [2] }, word(")", [3]), the_end]
  expect accepts(nodes, "(())") and not accepts(nodes, "(()")
}

type NodeId = Int where 0 <= it < 5
type Kind = pass | a | b | call(NodeId) | finish | blocked

fn Kind.action(self) -> Action {
  match self {
    :pass => :pass
    :a => :consume(:literal("a"))
    :b => :consume(:literal("b"))
    :call(start) => :call(start)
    :finish => :finish
    :blocked => :blocked
  }
}

// Works backward from the ends. It has (node, from, to) if a path from that node to the end of its
// diagram can consume just those words.
fn model_accepts(nodes: [Node], example: [Word]) -> Bool {
  var spans = Set<(Int, Int, Int)>()
  loop {
    known = copy spans
    for id, node in nodes {
      if node.action is :finish {
        for at in 0..=example.size { spans.add((id, at, at)) }
      }

      for (next, from, to) in known {
        if not node.next.any(each_next => each_next == next) { continue }
        match node.action {
          :pass => spans.add((id, from, to))
          :consume(symbol) => if from > 0 and symbol == :literal(example[from - 1].text) {
            spans.add((id, from - 1, to))
          }
          :call(start) => for before in 0..=from {
            if known.has((start, before, from)) { spans.add((id, before, to)) }
          }
          :finish | :blocked => {}
        }
      }
    }

    if spans.size == known.size { return spans.has((0, 0, example.size)) }
  }
}

test "the search agrees with a model on any network" (drawn: [(Kind, NodeId, NodeId); 4]) {
  var nodes = drawn.map(((kind, one, other)) => Node { action: kind.action(), next: [one, other] })
  nodes.push(the_end)
  for example in ["", "a", "b", "a a", "a b", "b a", "a b a", "a a b b"] {
    expect accepts(nodes, example) == model_accepts(nodes, words.split(example))
  }
}
