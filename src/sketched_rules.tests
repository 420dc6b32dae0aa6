// Reads the printed rules back as a person would, and compares them with what was sketched.
import graph
import ./grid { Position }
import ./helpers { rules_in }
import ./manual
import ./report
import ./sketches { Depth, Link, Mark, Sketch, text_of, toward }

// Its paths lead from state 0 to state 1. A box is just a symbol here.
data Automaton { edges: List<List<Edge>> = [[], []] }
data Edge { to: Int, symbol: Text? = none }

fn Automaton.add_state(edit self) -> Int {
  @edges.push([])
  @edges.size - 1
}

// Returns the new state that the edge leads to.
fn Automaton.add_edge(edit self, from: Int, take symbol: Text? = none) -> Int {
  to = @add_state()
  @edges[from].push(Edge { to, symbol })
  to
}

fn sketched(sketch: Sketch, name: Str) -> Automaton {
  cells = graph.reachable([sketch.starts[name]], at => sketch.links_from(at).map(link => link.to))
  var automaton = Automaton { edges: [[Edge { to: 2 }], []] }
  automaton.edges.grow_by(cells.size, [])
  for index, at in cells.keys() {
    if sketch.links_from(at).is_empty() { automaton.edges[2 + index].push(Edge { to: 1 }) }

    for link in sketch.links_from(at) {
      var state = 2 + index
      for symbol in link.mark?.symbols() else [] { state = automaton.add_edge(state, symbol) }
      to = 2 + (cells.position(link.to) else panic("it was reached"))
      automaton.edges[state].push(Edge { to })
    }
  }

  automaton
}

fn printed(rules: Str, name: Str) -> Automaton {
  var automaton = Automaton {}, unread = tokens_of(rules, name).reversed()
  end = automaton.read_choice(edit unread, 0)
  expect unread.is_empty()
  automaton.edges[end].push(Edge { to: 1 })
  automaton
}

// The right-hand side of a rule, with each helper such as x#1 written out.
fn tokens_of(rules: Str, name: Str) -> List<Text> {
  [body] = rules.lines().filter_map(line => line.strip_prefix("{name} ::= "))
    else panic("{name} needs one rule")
  var spaced = "{body}"
  for sign in "()?*+".chars { spaced = spaced.replace("{sign}", " {sign} ") }

  var tokens = List<Text>()
  for token in spaced.words() {
    if token.contains("#") {
      tokens += ["("] + tokens_of(rules, token) + [")"]
    } else {
      tokens.push(token)
    }
  }

  tokens
}

// The next token is the last of `unread`. Returns the state at which the choice ends.
fn Automaton.read_choice(edit self, edit unread: List<Text>, from: Int) -> Int {
  end = @add_state()
  var at = from
  while unread.pop() is some(token) and token != ")" {
    if token == "|" {
      @edges[at].push(Edge { to: end })
      at = from
    } else {
      at = @read_item(token, edit unread, at)
    }
  }

  @edges[at].push(Edge { to: end })
  end
}

fn Automaton.read_item(edit self, token: Str, edit unread: List<Text>, from: Int) -> Int {
  before = @add_edge(from)
  after = if token == "(" { @read_choice(edit unread, before) } else { @add_edge(before, token) }
  end = @add_edge(after)
  if unread.last() is some("?" | "*" | "+") {
    suffix = unread.pop()
    if suffix != "+" { @edges[from].push(Edge { to: end }) }
    if suffix != "?" { @edges[after].push(Edge { to: before }) }
  }

  end
}

fn Automaton.targets(self, from: Int, symbol: Str?) -> List<Int> {
  @edges[from].filter_map(edge => if edge.symbol == symbol { edge.to } else { none })
}

fn Automaton.closure(self, states: [Int]) -> List<Int> {
  graph.reachable(states, state => @targets(state, none)).keys().sorted()
}

fn Automaton.after(self, states: [Int], symbol: Str) -> List<Int> {
  @closure(states.flat_map(state => @targets(state, symbol)))
}

// This is exact, for sentences of any length.
fn allow_the_same(one: Automaton, other: Automaton) -> Bool {
  symbols = Mark.all.flat_map(mark => mark.symbols())
  pairs = graph.reachable([(one.closure([0]), other.closure([0]))], ((left, right)) => {
    symbols.map(symbol => (one.after(left, symbol), other.after(right, symbol)))
  })

  pairs.all(((left, right)) => left.has(1) == right.has(1))
}

fn are_equivalent(take one: Text, take other: Text) -> Bool {
  allow_the_same(printed("x ::= {one}", "x"), printed("x ::= {other}", "x"))
}

test are_equivalent {
  "y (z y)*", "(y z)* y"             => true
  "y+ | ()", "x#1*\nx#1 ::= y | y y" => true
  "y+", "y*"                         => false
  "y?", "y*"                         => false
  "x y | z", "x (y | z)"             => false
}

fn missing_boxes(sketch: Sketch) -> List<Position> {
  var found = List<Position>()
  for from, links in sketch.links {
    if links is [Link { to, mark: some(:z) }] { found.push(min(from.step(toward(from, to)), to)) }
  }

  found.sorted()
}

test "the printed rules allow just what was sketched, and each missing box is reported" (
  seed: u32,
  depth: Depth,
  is_ascii: Bool,
) {
  sketch = Sketch(seed, depth, is_ascii)
  parsed = manual.parse(text_of(sketch.rows()))
  expect parsed.problems.map(problem => problem.describe())
    == missing_boxes(sketch).map(at => "{at.row + 1}:{at.column + 1}: there's no diagram named z")

  rules = report.rules(parsed.diagrams)
  for name in ["x", "y"] {
    expect allow_the_same(printed(rules, name), sketched(sketch, name))
  }
}

// The diagram that a token names, or none if a reader would take some of it for notation.
fn name_in(token: Str) -> Text? {
  var name = "", unread = token.char_list().reversed()
  while unread.pop() is some(char) {
    is_helper = char == '#' and unread.last()?.is_digit() == true
    if is_helper or `"<>()|?*+`.chars.has(char) { return none }
    name.push_char(if char == '\\' { try unread.pop() } else { char })
  }

  name
}

test "any name can be read back from its rule, and from a rule that has its box" {
  sign = Char(u8(each(0x21..0x7f)))
  name = each("{sign}a", "a{sign}", "a{sign}1", "a\\{sign}")
  own = rules_in("{name}:\n>>─><")
  expect own.strip_suffix(" ::= ()\n") is some(token) and name_in(token) == name

  // The other signs can't stand in a box.
  if sign is not '"' | '<' | '>' | '[' | '|' {
    boxed = rules_in("{name}:\n>>─┤ {name} ├─><")
    expect boxed.words().map(token => name_in(token)) == [name, "::=", name]
  }
}
