// What it means for a path through a manual's diagrams to consume an example. This is in terms of
// their routes alone, and knows nothing of the network or its search. Only proofs use it.
import ./manual { Diagram }
import ./route { Route, Stretch }
import ./words { Word }

// A limit on how long a path is. It can be as large as you like.
pub spec data Length { steps: Int }

// Some path from the start of the route to its end consumes all the words.
pub spec fn allows(diagrams: Map<Text, Diagram>, route: Route, example: [Word]) -> Bool {
  any length: Length {
    reaches(diagrams, example, route, route.size - 1, 0, example.size, length.steps)
  }
}

// Some path from the start of the route comes to the stretch `at`, having consumed just the words
// `example[from..to]`. It takes no more than `steps` steps, and fewer inside each box.
pub spec fn reaches(
  diagrams: Map<Text, Diagram>,
  example: [Word],
  route: Route,
  at: Int,
  from: Int,
  to: Int,
  steps: Int,
) -> Bool {
  decreases (max(steps, 0), 0)

  if at == 0 and from == to { return true }
  if steps <= 0 { return false }

  any before in 0..route.size {
    any middle in 0..=example.size {
      (any next in route[before].next { next == at })
        and reaches(diagrams, example, route, before, from, middle, steps - 1)
        and passes(diagrams, example, route[before], middle, to, steps - 1)
    }
  }
}

// A path can get past the stretch by consuming just the words `example[from..to]`.
pub spec fn passes(
  diagrams: Map<Text, Diagram>,
  example: [Word],
  stretch: Stretch,
  from: Int,
  to: Int,
  steps: Int,
) -> Bool {
  decreases (max(steps, 0), 1)

  match stretch.label?.symbol {
    none => to == from
    some(:reference(name)) => diagrams.get(name) is some(inner)
      and inner.route.size > 0
      and reaches(diagrams, example, inner.route, inner.route.size - 1, from, to, steps)
    some(symbol) => symbol.consumes(example, from, to)
  }
}
