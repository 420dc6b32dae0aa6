// Reads a whole manual. This module gathers the drawings into diagrams, and reports what's wrong
// with those. It leaves the examples, and the reports on their headings and fences, to `examples`.
import ./drawing
import ./example_blocks
import ./examples { Beginning, Example }
import ./grid { Grid, Position }
import ./markers
import ./passages { Passage }
import ./problem { Problem }
import ./route { Route }
import ./titles { Heading }
import ./walks { is_joined, is_well_formed }

// A diagram that couldn't be read has an empty route. `stray_row` is the first line of prose, or
// name, that stands between two of its drawings. It may be a drawing that has lost a marker.
pub type Diagram {
  pub readonly drawings: List<Grid>,
  stray_row: Int? = none,
  pub readonly route: Route,
}
  claim is_well_formed(@route)

pub fn Diagram.is_broken(self) -> Bool { @route.is_empty() }

// The quoted text on the diagrams' tracks, such as "'", that would leave a string open in an
// example. An example's second reading needs them.
pub fn unclosed_texts(diagrams: Map<Text, Diagram>) -> Set<Text> {
  var found = Set<Text>()
  for _, diagram in diagrams {
    for stretch in diagram.route {
      label = stretch.label else continue
      if label.is_quoted and label.symbol.unclosed_text() is some(text) { found.add(text) }
    }
  }

  found
}

pub data Manual {
  diagrams: Map<Text, Diagram>,
  examples: List<Example>,
  problems: List<Problem>,
  has_drawing: Bool = false,
}

pub fn parse(text: Str) -> Manual {
  // Every box that names no diagram is reported.
  claim every _, diagram in result.diagrams {
    are_reported(diagram.route, result.diagrams, result.problems)
  }

  // A diagram that can be used has all of its drawings.
  claim every _, diagram in result.diagrams {
    diagram.is_broken() or is_read_from(diagram.route, diagram.drawings)
  }

  lines = text.trim_prefix("\u{feff}").lines()
  split = passages.split(lines)
  var manual = Manual { diagrams: Map(), examples: [], problems: [] }
  beginnings = manual.gather(split)
  manual.has_drawing = not beginnings.is_empty()

  sections = example_blocks.find(lines, split)
  manual.examples = examples.collect(split, sections, beginnings)
  manual.problems += examples.unclosed_fences(sections)
  manual.problems += examples.headings_without_examples(split, sections, manual.examples)

  for name, edit diagram in manual.diagrams {
    diagram.route = route_through(name, diagram) catch problem {
      manual.problems.push(problem)
      []
    }
  }

  manual.problems += missing_references(manual.diagrams)
  manual
}

// Finds each diagram's drawings. This knows nothing of blocks of examples, so that they can't
// change a diagram.
fn Manual.gather(edit self, split: [Passage]) -> List<Beginning> {
  var beginnings = List<Beginning>()
  var last_name: Text? = none, current: Text? = none
  var first_text_row: Int? = none  // of the names and prose since the last drawing
  var is_refused = false           // whether the last diagram had no name of its own
  for passage in split {
    name_above = last_name.take()
    match passage {
      :name(row, name) | :heading(Heading { row, form: :plural(name), .. }) => {
        last_name = name
        first_text_row = first_text_row else row
      }
      :example_line(_) | :heading(_) => {}
      :drawing(grid) => {
        text_above = first_text_row.take()
        if current is some(name) and is_continuation(grid) {
          edit diagram = @diagrams[name]
          diagram.drawings.push(grid)
          diagram.stray_row = diagram.stray_row else text_above
        } else if not (is_refused and name_above is none and is_continuation(grid)) {
          current = @begin_diagram(name_above, grid)
          is_refused = current is none
          beginnings.push(Beginning { row: grid.top, name: current })
        }
      }
      :prose(row) | :table(row, _) => first_text_row = first_text_row else row
    }
  }

  beginnings
}

fn is_continuation(grid: Grid) -> Bool {
  any row in grid.top..grid.bottom() { markers.start_of(grid, row)?.carries_on == true }
}

// Returns the name, if it can be used.
fn Manual.begin_diagram(edit self, name_above: Text?, grid: Grid) -> Text? {
  at = Position { row: grid.top, column: 0 }
  name = name_above else {
    @problems.push(Problem {
      at,
      message: "this diagram has no name. Put a line such as \"copy:\" above it",
    })

    return none
  }

  if @diagrams.has(name) {
    @problems.push(Problem { at, message: "there's already a diagram named {name}" })
    return none
  }

  @diagrams[name] = Diagram { drawings: [grid], route: [] }
  name
}

// The whole is made of each drawing's route, in order, and of nothing else.
spec fn is_read_from(whole: Route, drawings: [Grid]) -> Bool {
  last = drawings.last() else return whole.is_empty()
  drawing.scan(last) returns drawn and route.follow(drawn) returns part and any earlier: Route {
    is_joined(whole, earlier, part) and is_read_from(earlier, drawings[..drawings.size - 1])
  }
}

fn route_through(name: Str, diagram: Diagram) -> Route {
  claim if succeeds {
    is_well_formed(result) and is_read_from(result, diagram.drawings)
  }

  var whole: Route = []
  for index, grid in diagram.drawings {
    // Each drawing so far has been joined on.
    invariant is_well_formed(whole) and is_read_from(whole, diagram.drawings[..index])

    // A fault in an earlier drawing comes first.
    if diagram.stray_row is some(row) and row < grid.top {
      fail Problem {
        at: Position { row, column: 0 },
        message: "this line stands between two drawings of {name} and can't be read as one",
      }
    }

    drawn = drawing.scan(grid)
    if index == 0 and drawn.start.carries_on {
      fail Problem { at: drawn.start.at, message: "there's no track for this to carry on from" }
    }

    is_last = index == diagram.drawings.size - 1
    if drawn.end.carries_on and is_last {
      fail Problem { at: drawn.end.at, message: "no drawing carries on from here" }
    }

    if not drawn.end.carries_on and not is_last {
      fail Problem {
        at: drawn.end.at,
        message: "the track ends here, but the next drawing carries on",
      }
    }

    route.extend(edit whole, route.follow(drawn))
  }

  whole
}

spec fn are_reported(route: Route, diagrams: Map<Text, Diagram>, problems: [Problem]) -> Bool {
  every stretch in route {
    if stretch.label is some(label) and label.symbol is :reference(name) {
      diagrams.has(name) or any problem in problems { problem.at == label.at }
    }
  }
}

fn missing_references(diagrams: Map<Text, Diagram>) -> List<Problem> {
  claim every _, diagram in diagrams { are_reported(diagram.route, diagrams, result) }

  var problems = List<Problem>()
  for _, diagram in diagrams { problems += missing_from(diagram.route, diagrams) }
  problems
}

fn missing_from(route: Route, diagrams: Map<Text, Diagram>) -> List<Problem> {
  claim are_reported(route, diagrams, result)

  route.filter_map(stretch => {
    label = try stretch.label
    :reference(name) = label.symbol else return none
    if diagrams.has(name) { return none }

    Problem { at: label.at, message: "there's no diagram named {name}" }
  })
}
