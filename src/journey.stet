// Traces an example through a manual's diagrams: the track that it takes, and where it stops.
part journey_lemmas

import ./chart { Chart, State, Visit }
import ./derivation { follows, is_accepting, is_explored, is_just_past, is_sound }
import ./grid { Position }
import ./labels { Label }
import ./manual { Diagram }
import ./network { Action, Network, Node }
import ./paths { Length, allows, passes, reaches }
import ./pieces { Pose }
import ./route { Route, Stretch }
import ./words { Word }

// All the usable diagrams. Each node of the network stands for the place with the same index.
pub type Railway {
  network: Network,
  places: List<Place>,
  starts: Map<Text, Size>,
  pub readonly diagrams: ProofOnly<Map<Text, Diagram>>,
  pub readonly unclosed_texts: Set<Text>,
}
  claim mirrors(@network, @starts, @diagrams)
  claim identical(@unclosed_texts, manual.unclosed_texts(@diagrams))

data Place { diagram: Size, stretch: Stretch }

pub fn Railway.new(diagrams: Map<Text, Diagram>) -> Railway {
  claim identical(result.diagrams, diagrams)

  (places, starts) = lay_out(diagrams)
  nodes =
    places.map(place => node_for(place.stretch, starts[diagrams.key_at(place.diagram)], starts))
  network = Network { nodes }

  // From a diagram's start on, each node stands for the stretch with the same place in its route.
  prove every name: Text {
    if starts.has(name) {
      diagrams.has(name) and is_laid(network, starts, diagrams[name].route, starts[name])
    }
  } by {
    index = diagrams.position(name) else 0
    route = diagrams[name].route
    prove every at in 0..route.size {
      stands_for(network.nodes[starts[name] + at], starts, route, starts[name], at)
    } by {
      prove places[starts[name] + at].stretch == route[at]
        and places[starts[name] + at].diagram == index
    }
  }

  unclosed_texts = manual.unclosed_texts(diagrams)
  Railway { network, places, starts, diagrams: proof_only(diagrams), unclosed_texts }
}

// Every diagram's stretches in one list, and where each usable diagram starts in it.
fn lay_out(diagrams: Map<Text, Diagram>) -> (List<Place>, Map<Text, Size>) {
  claim every name: Text {
    result.1.has(name) == (diagrams.has(name) and diagrams[name].route.size > 0)
  }

  claim every index in 0..diagrams.size { is_placed(result.0, result.1, diagrams, index) }

  var places = List<Place>(), starts = Map<Text, Size>()
  for index in 0..diagrams.size {
    invariant every name: Text {
      starts.has(name)
        == (diagrams.position(name) is some(at) and at < index and diagrams[name].route.size > 0)
    }

    invariant every done in 0..index { is_placed(places, starts, diagrams, done) }

    diagram = diagrams.value_at(index)
    if not diagram.is_broken() { starts[diagrams.key_at(index)] = places.size }
    places += diagram.route.map(stretch => Place { diagram: index, stretch })
  }

  (places, starts)
}

// `start` is the first node of the stretch's own diagram.
fn node_for(stretch: Stretch, start: Size, starts: Map<Text, Size>) -> Node {
  Node { action: action_of(stretch, starts), next: stretch.next.map(next => Size(start + next)) }
}

fn action_of(stretch: Stretch, starts: Map<Text, Size>) -> Action {
  match stretch.label?.symbol {
    none => if stretch.next.is_empty() { :finish } else { :pass }
    some(:reference(name)) => if starts.get(name) is some(start) { :call(start) } else { :blocked }
    some(symbol) => :consume(symbol)
  }
}

// `taken` has the path's poses in each diagram that it visits, by the diagram's index. There's no
// stop if the example is accepted.
pub data Journey { taken: Map<Size, Set<Pose>>, stop: Stop? }

// The furthest point that a rejected example reached, and what would have let it go on.
pub data Stop { at: Position, consumed: Size, expected: List<Text> }

// Returns none if the diagram is missing or broken.
pub fn Railway.travel(self, diagram: Str, example: [Word]) -> Journey? {
  claim (result is none) == (not @diagrams.has(diagram) or @diagrams[diagram].route.is_empty())

  // The example is accepted if a complete path consumes all its words, and only then.
  claim if result is some(journey) {
    (journey.stop is none) == allows(@diagrams, @diagrams[diagram].route, example)
  }

  start = try @starts.get(diagram)
  found = chart.search(@network, start, example)
  proof search_is_exact(self, start, @diagrams[diagram].route, example, found.chart)
  if found.accepted_at is some(end) {
    return Journey { taken: @poses_of(path_to(found.chart, end)), stop: none }
  }

  consumed =
    found.chart.map((state, _) => @reach(state, example)).max() else panic("a chart has a start")
  path = @furthest_path(found.chart, example, consumed)
  expected = @expected(found.chart, start, example, consumed)
  stop = Stop { at: path.stop_in_phrase else @end_of(path.tip), consumed, expected }
  Journey { taken: @poses_of(path), stop }
}

// The words that a state has consumed, and any that take it just part of the way through a phrase.
fn Railway.reach(self, state: State, example: [Word]) -> Size {
  :consume(symbol) = @network.nodes[state.node].action else return state.consumed
  matched = symbol.matched_count(example[state.consumed..])
  if matched < symbol.word_count() { state.consumed + matched } else { state.consumed }
}

// A path isn't spelled out in order, since boxes that consume nothing can make it exponentially
// long.
data Trail {
  nodes: Set<Size>,                  // those that it has left behind
  tip: Size,                         // the node that it has come to
  open_boxes: List<Size>,            // the boxes that it's still in, from the outermost
  stop_in_phrase: Position? = none,  // if it gets only part of the way through its tip
}

fn path_to(states: Chart, last: Size) -> Trail {
  var path = Trail { nodes: Set(), tip: states.key_at(last).node, open_boxes: [] }
  var is_on_path = List.filled(last + 1, false)

  // This goes back through the unfinished visits. A finished one may be shared, so the box that
  // first entered it needn't be on this path.
  var unfinished = last
  for at in reverse 0..=last {
    if at != unfinished and not is_on_path[at] { continue }
    if is_on_path[at] { path.nodes.add(states.key_at(at).node) }

    match states.value_at(at) {
      :began => {}
      :stepped(from) => {
        is_on_path[from] = true
        if at == unfinished { unfinished = from }
      }
      :returned(box, end) => {
        is_on_path[box] = true
        is_on_path[end] = true
        if at == unfinished { unfinished = box }
      }
      :entered(box) => if at == unfinished {
        path.open_boxes.push(states.key_at(box).node)
        unfinished = box
      }
    }
  }

  path.open_boxes.reverse()
  path
}

fn Railway.furthest_path(self, states: Chart, example: [Word], consumed: Size) -> Trail {
  last = @last_match(states, example, consumed)
  var path = path_to(states, last)
  state = states.key_at(last)
  matched = @reach(state, example) - state.consumed
  if matched > 0 {
    path.stop_in_phrase = @phrase_at(path.tip).word_starts[matched]
  } else {
    @roll_on(edit path)
  }

  path
}

fn Railway.phrase_at(self, node: Size) -> read Label {
  @places[node].stretch.label else panic("a phrase is a label")
}

// The state that matched the last of the words that were consumed, or else the start. A path that
// took the word as a keyword is likelier to be the one that was meant.
fn Railway.last_match(self, states: Chart, example: [Word], consumed: Size) -> Size {
  var matches = states.filter_map((state, cause) => {
    :stepped(from) = cause else return none
    if state.consumed == consumed and states.key_at(from).consumed < consumed { from } else { none }
  })

  // No state follows from one that matched only part of a phrase.
  for at in 0..states.size {
    state = states.key_at(at)
    if state.consumed < consumed and @reach(state, example) == consumed { matches.push(at) }
  }

  matches.sort()
  best =
    matches.min_by(at => @network.nodes[states.key_at(at).node].action is :consume(:placeholder(_)))
  best else 0
}

// Carries on as far as the next fork or label.
fn Railway.roll_on(self, edit path: Trail) {
  loop {
    next = match @network.nodes[path.tip].next {
      [] => path.open_boxes.pop() else return
      [only] if @places[only].stretch.label is none => only
      else => return
    }

    path.nodes.add(replace(edit path.tip, next))
  }
}

// The last cell of a node's stretch, or the one after if that's part of its label.
fn Railway.end_of(self, node: Size) -> Position {
  stretch = @places[node].stretch
  last = stretch.last_pose()
  if stretch.label?.width == stretch.poses.size { last.at.step(last.heading) } else { last.at }
}

fn Railway.poses_of(self, path: Trail) -> Map<Size, Set<Pose>> {
  var taken = Map<Size, Set<Pose>>()
  for node in path.nodes {
    place = @places[node]
    taken.get_or_insert(place.diagram, Set()).extend(place.stretch.poses)
  }

  taken.get_or_insert(@places[path.tip].diagram, Set()).extend(@poses_of_tip(path))
  for node in path.open_boxes {
    place = @places[node]
    box = place.stretch.label else panic("a box is a label")
    taken.get_or_insert(place.diagram, Set()).extend(place.stretch.poses[..box.width])
  }

  taken
}

// A path that stops in a phrase has come in over one quote, and has read the text up to the stop.
fn Railway.poses_of_tip(self, path: Trail) -> List<Pose> {
  stretch = @places[path.tip].stretch
  stop = path.stop_in_phrase else return stretch.poses
  phrase = @phrase_at(path.tip)
  [stretch.poses[0]] + stretch.poses[1..phrase.width].filter(pose => pose.at <= stop)
}

fn Railway.expected(
  self,
  states: Chart,
  start: Size,
  example: [Word],
  consumed: Size,
) -> List<Text> {
  var symbols = Set<Text>(), could_end = false
  furthest =
    states.filter_map((state, _) => if @reach(state, example) == consumed { state } else { none })
  for state in furthest.sorted_by(state => (state.node, consumed - state.consumed)) {
    could_end = could_end or state.is_complete(@network, start)
    label = @places[state.node].stretch.label else continue
    match @network.nodes[state.node].action {
      :consume(symbol) => symbols.add(symbol.word(consumed - state.consumed).spelling())
      :blocked => symbols.add("{label.symbol.spelling()} (which is missing or broken)")
      :pass | :call(_) | :finish => {}
    }
  }

  if could_end { symbols.add("the end") }

  symbols.into_list()
}
