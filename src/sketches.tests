// Draws manuals at random, of the kind that people write: branches with no arrows, nested loops,
// placeholders, boxes and long diagrams. Each comes with a record of where its track leads, which
// the tests use as a model, so none of this calls the code that reads a drawing.
import random { Rng }
import ./grid { Heading, Position }
import ./helpers { pick }

// There's no diagram named z.
pub table Mark | spelling: Str | ascii: Str | drawn: Str {
  a            | `"a"`         | "a"        | "a"
  b            | `"b-2"`       | "b-2"      | `"b-2"`
  comma        | `","`         | ","        | ","
  phrase       | `"a" "," "A"` | `"a,A"`    | `"a,A"`
  placeholder  | "<w>"         | "<w>"      | "<w>"
  x            | "x"           | "[x]"      | "│ x │"
  y            | "y"           | "| y |"    | "[y]"
  framed_y     | "y"           | "| y |"    | "┤ y ├"
  z            | "z"           | "[z]"      | "┤ z ├"
}

// How a rule spells each of the mark's symbols. Only a phrase has more than one.
pub fn Mark.symbols(self) -> List<Text> { @spelling.words().map(symbol => "{symbol}") }

// The tracks beside a main one are branches, or else are returns that are shown in one of four
// ways. An `arrowhead` is where they land, and a `leaving_arrow` is where they leave.
type Siding = branches | level_arrows | arrowhead | leaving_arrow | curves

type Part =
  | bare
  | mark(Mark)
  | pair(Part, Part)
  | sidings(Siding, main: Part, above: List<Part>, below: List<Part>)

// A move to the next cell, or over a mark to its last cell.
pub data Link { to: Position, mark: Mark? = none }

pub data Sketch {
  is_ascii: Bool,
  spacing: Int,  // the blank rows between two tracks
  links: Map<Position, List<Link>> = Map(),
  arms: Map<Position, Set<Heading>> = Map(),
  lettering: Map<Position, Char> = Map(),  // what's drawn in place of a cell's arms
  labeled: Set<Position> = Set(),  // the cells of the marks
  framed: Set<Position> = Set(),  // the left edges of the boxes that have a top and a bottom
  starts: Map<Text, Position> = Map(),
  height: Int = 0,
}

pub type Depth = Int where 1 <= it <= 4

// A manual with two diagrams, x and y.
pub fn Sketch.new(seed: u32, depth: Depth, is_ascii: Bool) -> Sketch {
  tight = sketch_with(seed, depth, Sketch { is_ascii, spacing: 0 })
  if tight.has_stacked_pluses() {
    sketch_with(seed, depth, Sketch { is_ascii, spacing: 1 })
  } else {
    tight
  }
}

// Nobody could tell that two such pluses aren't joined.
fn Sketch.has_stacked_pluses(self) -> Bool {
  @arms.any(
    (at, arms) => not arms.has(:south) and @char(at) == '+' and @char(at.step(:south)) == '+'
  )
}

fn sketch_with(seed: u32, depth: Depth, take blank: Sketch) -> Sketch {
  var sketch = blank, rng = random.new(seed)
  for (name, levels) in [("x", Int(depth)), ("y", min(depth, 2))] {
    sketch.write(Position { row: sketch.height, column: 0 }, "{name}:")
    sketch.height += 1
    var parts = List<Part>()
    for _ in 0..pick(edit rng, [1, 1, 1, 2, 3]) {
      parts.push(random_part(edit rng, name, levels, sketch.is_ascii))
    }

    sketch.draw_diagram(name, parts, has_bars: rng.chance(0.3))
  }

  sketch
}

fn random_part(edit rng: Rng, diagram: Str, depth: Int, is_ascii: Bool) -> Part {
  if depth == 0 { return random_leaf(edit rng, diagram) }

  first = random_part(edit rng, diagram, rng.below(depth), is_ascii)
  second = random_part(edit rng, diagram, depth - 1, is_ascii)
  (main, other) = if rng.chance(0.5) { (first, second) } else { (second, first) }
  if rng.chance(0.3) { return :pair(main, other) }

  var siding = pick(edit rng, [
    Siding.branches,
    :branches,
    :branches,
    :level_arrows,
    :arrowhead,
    :leaving_arrow,
    :curves,
  ])
  if is_ascii and siding is :curves { siding = :arrowhead }

  var one_side: List<Part> = [other], other_side = List<Part>()

  // Of two returns that share a leaving arrow, either could be a branch that leads into the other.
  if siding is not :leaving_arrow and rng.chance(0.3) {
    one_side.push(random_leaf(edit rng, diagram))
  }

  if siding is :branches and rng.chance(0.3) { other_side.push(random_leaf(edit rng, diagram)) }
  if rng.chance(0.5) { swap(edit one_side, edit other_side) }
  :sidings(siding, main, one_side, other_side)
}

// y consumes a word before it goes back into x, so a model's stack of boxes can't grow forever.
fn random_leaf(edit rng: Rng, diagram: Str) -> Part {
  match rng.below(20) {
    0..=3 => :bare
    4 => :mark(:z)
    5..=8 if diagram == "x" => :mark(pick(edit rng, [Mark.y, :framed_y]))
    5..=7 => :pair(:mark(:a), :mark(:x))
    else => :mark(pick(edit rng, [Mark.a, :b, :comma, :phrase, :placeholder]))
  }
}

// How far a part reaches along its track, and to each side of it. Its end cells are plain track.
data Extent { width: Int, above: Int = 0, below: Int = 0 }

fn Sketch.extent(self, part: Part) -> Extent {
  match part {
    :bare => Extent { width: 0 }
    :mark(mark) => {
      frame = if mark is :framed_y { 1 } else { 0 }
      Extent { width: @label(mark).char_count() + 2, above: frame, below: frame }
    }
    :pair(first, second) => {
      (one, other) = (@extent(first), @extent(second))
      Extent {
        width: one.width + other.width,
        above: max(one.above, other.above),
        below: max(one.below, other.below),
      }
    }
    :sidings(siding, main, above, below) => {
      inner = @clearance(siding, main, is_below: above.is_empty())
      var width = inner.width
      for track in above + below { width = max(width, @extent(track).width) }
      Extent {
        width: width + if siding is :level_arrows { 6 } else { 4 },
        above: inner.above + above.sum(track => @rows_for(track)),
        below: inner.below + below.sum(track => @rows_for(track)),
      }
    }
  }
}

// An arrow on an upright needs a row beside the main track.
fn Sketch.clearance(self, siding: Siding, main: Part, is_below: Bool) -> Extent {
  var inner = @extent(main)
  if siding is :arrowhead | :leaving_arrow {
    if is_below { inner.below = max(inner.below, 1) } else { inner.above = max(inner.above, 1) }
  }

  inner
}

fn Sketch.rows_for(self, track: Part) -> Int {
  extent = @extent(track)
  @spacing + extent.above + 1 + extent.below
}

fn Sketch.label(self, mark: Mark) -> Text { @styled(mark.ascii, mark.drawn) }

fn Sketch.styled(self, ascii: Str, drawn: Str) -> Text {
  if @is_ascii { ascii } else { drawn }
}

fn Sketch.draw_diagram(edit self, name: Str, parts: [Part], has_bars: Bool) {
  opening = if has_bars { @styled("|", "├") } else { @styled(">>", "►►") }
  closing = if has_bars { @styled("|", "┤") } else { @styled("><", "►◄") }
  var carried_from: Position? = none
  for index, part in parts {
    extent = @extent(part)
    start_marker = if index == 0 { opening } else { @arrow(:east) }
    end_marker = if index == parts.size - 1 { closing } else { @arrow(:east) }
    start = Position { row: @height + extent.above, column: 0 }
    end = start.right(extent.width + 3 + end_marker.char_count())
    @run(start, start.right(2))
    @run(@draw(part, start.right(2), :east), end)
    @write(start, start_marker)
    @write(end.right(1 - end_marker.char_count()), end_marker)

    if carried_from is some(from) {
      @links[from] = [Link { to: start }]
    } else {
      @starts[name] = start
    }

    carried_from = end
    @height = start.row + extent.below + 2
  }
}

fn ahead(at: Position, heading: Heading, cells: Int) -> Position {
  at.right(if heading is :east { cells } else { -cells })
}

// Returns the cell at which the part ends.
fn Sketch.draw(edit self, part: Part, from: Position, heading: Heading) -> Position {
  end = ahead(from, heading, @extent(part).width)
  near = ahead(from, heading, 1)
  far = ahead(end, heading, -1)
  match part {
    :bare => return end
    :pair(first, second) => return @draw(second, @draw(first, from, heading), heading)
    :mark(mark) => @draw_mark(mark, near, far, heading)
    :sidings(siding, main, above, below) => {
      @draw_track(main, near, far)
      inner = @clearance(siding, main, is_below: above.is_empty())
      @draw_sidings(siding, above, near, far, :north, inner.above)
      @draw_sidings(siding, below, near, far, :south, inner.below)
    }
  }

  @run(from, near)
  @run(far, end)
  end
}

fn Sketch.draw_mark(edit self, mark: Mark, before: Position, last: Position, heading: Heading) {
  @links.get_or_insert(before, []).push(Link { to: last, mark })
  @arms.get_or_insert(before, Set()).add(heading)
  left = min(before.step(heading), last)
  @write(left, @label(mark))
  for offset in 0..@label(mark).char_count() { @labeled.add(left.right(offset)) }
  if mark is :framed_y {
    @framed.extend([left.step(:north), left, left.step(:south)])
    @write(left.step(:north), @styled(".---.", "┌───┐"))
    @write(left.step(:south), @styled("'---'", "└───┘"))
  }
}

// Draws a part between two uprights.
fn Sketch.draw_track(edit self, part: Part, from: Position, to: Position) {
  heading = toward(from, to)
  @run(from, from.step(heading))
  @run(@draw(part, from.step(heading), heading), to)
}

fn Sketch.draw_sidings(
  edit self,
  siding: Siding,
  tracks: [Part],
  near: Position,
  far: Position,
  side: Heading,
  clearance: Int,
) {
  if tracks.is_empty() { return }

  (fork, merge) = if siding is :branches { (near, far) } else { (far, near) }
  heading = toward(fork, merge)
  var leaves = fork, joins = merge, rows_used = clearance
  for track in tracks {
    extent = @extent(track)
    rows_used += @rows_for(track)
    row = fork.row
      + if side is :north { extent.above - rows_used } else { rows_used - extent.below }
    from = Position { row, column: fork.column }
    to = Position { row, column: merge.column }
    @run(leaves, from)
    @draw_track(track, from, to)
    @run(to, joins)
    if siding is :level_arrows { @write(ahead(to, heading, -2), @arrow(heading)) }
    leaves = from
    joins = to
  }

  if siding is :arrowhead {
    @write(merge, @styled("-", "─"))
    @write(merge.step(side), @arrow(side.opposite()))
  } else if siding is :leaving_arrow {
    @write(fork.step(side), @arrow(side))
  } else if siding is :curves {
    @lettering[fork] = @track_char(Set.of([side, heading]))
    @lettering[merge] = @track_char(Set.of([side, heading.opposite()]))
  }
}

pub fn toward(from: Position, to: Position) -> Heading {
  if from.row != to.row {
    return if to.row < from.row { :north } else { :south }
  }

  if to.column < from.column { :west } else { :east }
}

// Lays straight track that leads one way.
fn Sketch.run(edit self, from: Position, to: Position) {
  heading = toward(from, to)
  var at = from
  while at != to {
    @links.get_or_insert(at, []).push(Link { to: at.step(heading) })
    @arms.get_or_insert(at, Set()).add(heading)
    at = at.step(heading)
    @arms.get_or_insert(at, Set()).add(heading.opposite())
  }
}

fn Sketch.write(edit self, at: Position, text: Str) {
  for offset, char in text.char_list() { @lettering[at.right(offset)] = char }
}

fn Sketch.arrow(self, heading: Heading) -> Text {
  "{@styled("^>V<", "▲►▼◄").char_list()[Int(heading)]}"
}

// The index has a bit for each of north, east, south and west, from the lowest.
fn Sketch.track_char(self, arms: Set<Heading>) -> Char {
  @styled("   ' |.+ '-+.+++", "   ╰ │╭├ ╯─┴╮┤┬┼")
    .char_list()[arms.keys().sum(side => 1 << Int(side))]
}

pub fn Sketch.char(self, at: Position) -> Char {
  if @lettering.get(at) is some(char) { return char }
  if @arms.get(at) is some(arms) { @track_char(arms) } else { ' ' }
}

pub fn Sketch.rows(self) -> List<List<Char>> {
  var rows = List.filled(@height, List<Char>())
  for at in @arms.keys() + @lettering.keys() {
    if rows[at.row].size <= at.column { rows[at.row].grow_to(at.column + 1, ' ') }
    rows[at.row][at.column] = @char(at)
  }

  rows
}

pub fn text_of(rows: [List<Char>]) -> Text {
  var text = ""
  for row in rows {
    for char in row { text.push_char(char) }
    text.push('\n')
  }

  text
}

// A diagram's last cell is the only one with no links.
pub fn Sketch.links_from(self, at: Position) -> [Link] {
  if @links.get(at) is some(links) { links } else { [] }
}

test "a part is drawn as a manual would have it" {
  choice: Part = :sidings(:branches, :mark(:placeholder), [], [:mark(:y)])
  list: Part = :sidings(:arrowhead, choice, [:mark(:comma)], [])
  var sketch = Sketch { is_ascii: true, spacing: 0 }
  sketch.draw_diagram("x", [:pair(:mark(:a), list)], has_bars: false)
  expect text_of(sketch.rows()).trim_end() == """
          .---------,--.
          V            |
    >>--a---+--<w>---+-+--><
            '--| y |-'
    """
}
