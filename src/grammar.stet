// Turns a route into grammar rules, by state elimination. The route becomes a graph with an
// expression on each edge, whose vertices are removed until only the start and the end are left.
import graph
import ./expression { Expression, empty }
import ./labels { Label }
import ./route { Route, Stretch }

// A longer part gets a rule of its own when it has to be written twice. Otherwise nested loops or
// tangled branches would double a rule's length again and again.
const max_repeated_symbols = 8

pub data Rule { name: Text, body: Expression }

pub fn Rule.spelling(self) -> Text { "{@name} ::= {@body.spelling()}" }

// The diagram's own rule comes first.
pub fn rules_for(diagram: Str, route: Route) -> List<Rule> {
  name = rule_name(diagram)
  var reduction = Reduction.new(name, route)
  reduction.reduce()
  [Rule { name, body: reduction.vertices[0].outgoing.value_at(0) }] + reduction.helpers
}

// A backslash keeps a sign in a diagram's name from being read as notation, or as a helper's
// number.
fn rule_name(diagram: Str) -> Text {
  var name = ""
  chars = diagram.char_list()
  for at, char in chars {
    is_notation = char is '"' | '<' | '>' | '(' | ')' | '|' | '?' | '*' | '+' | '\\'
    if is_notation or (char == '#' and chars.get(at + 1) is some('0'..='9')) { name.push('\\') }
    name.push_char(char)
  }

  name
}

fn expression_for(label: Label) -> Expression {
  match label.symbol {
    :phrase(texts) => :sequence(texts.map(text => Expression.symbol(:literal(text), label.at)))
    :reference(diagram) => :symbol(:reference(rule_name(diagram)), label.at)
    :literal(_) | :placeholder(_) => :symbol(label.symbol, label.at)
  }
}

// An edge from a vertex to itself is kept in `around`, and not with the others.
data Vertex {
  outgoing: Map<Size, Expression> = Map(),
  incoming: Set<Size> = Set(),
  around: Expression = empty(),
}

data Reduction { name: Text, vertices: List<Vertex>, helpers: List<Rule> = [] }

// There's a vertex before each stretch, and one for each set of stretches that can come next. So an
// upright is just one vertex, however many branches meet it.
fn Reduction.new(name: Str, route: Route) -> Reduction {
  var reduction = Reduction { name, vertices: List.filled(route.size, Vertex {}) }
  var hubs = Map<List<Size>, Size>()
  for index, stretch in route {
    if is_upright(stretch) { continue }

    next = landings(route, stretch)
    if not hubs.has(next) {
      hubs[next] = reduction.vertices.size
      reduction.vertices.push(Vertex {})
      for landing in next { reduction.connect(hubs[next], landing, empty()) }
    }

    symbol = stretch.label.map(label => expression_for(label))
    reduction.connect(index, hubs[next], symbol else empty())
  }

  reduction
}

fn is_upright(stretch: Stretch) -> Bool { stretch.poses.all(pose => not pose.heading.is_level()) }

// The stretches that can come next, past any that only go up or down.
fn landings(route: Route, from: Stretch) -> List<Size> {
  reached =
    graph.reachable(from.next, at => if is_upright(route[at]) { route[at].next } else { [] })
  reached.keys().filter(at => not is_upright(route[at])).sorted()
}

fn Reduction.connect(edit self, from: Size, to: Size, take way: Expression) {
  if from == to {
    @vertices[from].around = replace(edit @vertices[from].around, empty()).or_else(way)
    return
  }

  @vertices[to].incoming.add(from)
  edit edges = @vertices[from].outgoing
  edges[to] = match take edges.swap_remove(to) {
    some(other) => other.or_else(way)
    none => way
  }
}

fn Reduction.disconnect(edit self, from: Size, to: Size) -> Expression {
  @vertices[to].incoming.swap_remove(from)
  @vertices[from].outgoing.swap_remove(to) else panic("the vertices are connected")
}

fn Reduction.take_loop(edit self, at: Size) -> Expression {
  replace(edit @vertices[at].around, empty()).repeated(:any_number)
}

// Any order would give a correct rule. Going by `rank` gives one that looks like the drawing.
fn Reduction.reduce(edit self) {
  var queue = Heap<(Int, Size)>(), changed = List.filled_by(@vertices.size, at => Size(at))
  loop {
    for at in replace(edit changed, []) {
      if @rank(at) is some(rank) { queue.push((rank, at), (a, b) => a < b) }
    }

    (rank, at) = queue.pop((a, b) => a < b) else return
    changed.push(at)
    if @rank(at) != rank { continue }

    changed += @vertices[at].incoming.keys() + @vertices[at].outgoing.keys()
    if @loop_head(at) is some(head) { @fold_loop(head, at) } else { @eliminate(at) }
  }
}

// The lowest goes first. The start, the end and the vertices that are gone have none.
fn Reduction.rank(self, at: Size) -> Int? {
  vertex = @vertices[at]
  ways_through = vertex.incoming.size * vertex.outgoing.size
  if ways_through == 0 { return none }
  if ways_through == 1 { return 0 }
  if @loop_head(at) is not none { return 1 }

  // If its only way in or out is empty, removing it repeats nothing.
  is_bare_fork =
    vertex.incoming.size == 1 and @vertices[vertex.incoming.key_at(0)].outgoing[at].is_empty()
  is_bare_merge = vertex.outgoing.size == 1 and vertex.outgoing.value_at(0).is_empty()
  if is_bare_fork or is_bare_merge { 2 } else { 2 + ways_through }
}

// Where a return track from this vertex leads, if there's a single edge from there to here.
fn Reduction.loop_head(self, tail: Size) -> Size? {
  if @vertices[tail].incoming.size != 1 { return none }

  head = @vertices[tail].incoming.key_at(0)
  if @vertices[head].outgoing.size == 1 and @vertices[tail].outgoing.has(head) {
    head
  } else {
    none
  }
}

fn Reduction.fold_loop(edit self, head: Size, tail: Size) {
  body = @take_loop(head).then(@disconnect(head, tail)).then(@take_loop(tail))
  separator = @disconnect(tail, head)
  if separator.is_empty() { return @connect(head, tail, body.repeated(:at_least_once)) }

  item = @shortened(body, copies: 2)
  @connect(head, tail, item.then(separator.then(item).repeated(:any_number)))
}

// Replaces each way through a vertex with an edge.
fn Reduction.eliminate(edit self, at: Size) {
  sources = @vertices[at].incoming.keys()
  targets = @vertices[at].outgoing.keys()
  around = @shortened(@take_loop(at), copies: sources.size * targets.size)

  // This is the common case, and copies nothing.
  if sources is [from] and targets is [to] {
    return @connect(from, to, @disconnect(from, at).then(around).then(@disconnect(at, to)))
  }

  exits = targets.map(to => (to, @shortened(@disconnect(at, to), copies: sources.size)))
  for from in sources {
    entry = @shortened(@disconnect(from, at), copies: targets.size)
    for (to, exit) in exits { @connect(from, to, entry.then(around).then(exit)) }
  }
}

// What to write for a part that's used this many times.
fn Reduction.shortened(edit self, take part: Expression, copies: Int) -> Expression {
  if copies == 1 or part.symbol_count() <= max_repeated_symbols { return part }

  name = "{@name}#{@helpers.size + 1}"
  at = part.position()
  @helpers.push(Rule { name, body: part })
  :symbol(:reference(name), at)
}
