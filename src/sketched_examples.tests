// Traces examples through sketched manuals, and compares all that's printed with a model that walks
// the sketch a cell at a time.
import graph
import random
import ./grid { Heading, Position }
import ./helpers { check_all, example_of_x, pick }
import ./manual
import ./sketches { Depth, Mark, Sketch, text_of, toward }

// The head of a path. `boxes` has the last cell of each box that it's in. It waits in front of a
// phrase until it has all the words, and `matched` counts those that it has so far.
data Walker { at: Position, boxes: List<Position> = [], consumed: Int = 0, matched: Int = 0 }

// A way for a walker to go on, and the cells that this adds to its path.
data Step { walker: Walker, cells: List<Position> }

fn takes(symbol: Str, word: Str) -> Bool {
  if symbol == Mark.placeholder.spelling { word != "," } else { symbol == "\"{word}\"" }
}

data Trial { sketch: read Sketch, words: [Text] }

fn Trial.start(self) -> Walker { Walker { at: @sketch.starts["x"] } }

fn Trial.steps(self, from: Walker) -> List<Step> {
  links = @sketch.links_from(from.at)
  if links.is_empty() {
    var boxes = from.boxes
    at = boxes.pop() else return []
    return [Step { walker: Walker { ..from, at, boxes }, cells: [] }]
  }

  links.filter_map(link => {
    past = Walker { ..from, at: link.to }
    mark = link.mark else return Step { walker: past, cells: [link.to] }
    cells = cells_after(from.at, link.to)
    if @sketch.starts.get(mark.spelling) is some(at) {
      return Step {
        walker: Walker { ..from, at, boxes: from.boxes + [link.to] },
        cells: cells + [at],
      }
    }

    if not takes(mark.symbols()[from.matched], try @words.get(from.consumed)) { return none }

    (consumed, matched) = (from.consumed + 1, from.matched + 1)
    if matched == mark.symbols().size {
      return Step { walker: Walker { ..past, consumed, matched: 0 }, cells }
    }

    // It has come in over a quote, and read from the left as far as the next word.
    walker = Walker { ..from, consumed, matched }
    Step { walker, cells: cells.filter(at => at == cells[0] or at <= @shown_at(walker)) }
  })
}

// Each word of a phrase is one cell wide, and so is its opening quote.
fn Trial.shown_at(self, walker: Walker) -> Position {
  if walker.matched == 0 { return walker.at }

  cells_after(walker.at, @sketch.links[walker.at][0].to).sorted()[1 + walker.matched]
}

fn cells_after(from: Position, last: Position) -> List<Position> {
  next = from.step(toward(from, last))
  if next == last { [last] } else { [next] + cells_after(next, last) }
}

fn Trial.walkers(self) -> List<Walker> {
  graph.reachable([@start()], walker => @steps(walker).map(step => step.walker)).into_list()
}

fn Trial.furthest_walkers(self) -> List<Walker> {
  walkers = @walkers()
  most = walkers.map(walker => walker.consumed).max()
  walkers.filter(walker => walker.consumed == most)
}

fn Trial.is_at_end(self, walker: Walker) -> Bool {
  walker.boxes.is_empty() and @sketch.links_from(walker.at).is_empty()
}

fn Trial.is_accepted(self) -> Bool {
  @walkers().any(walker => @is_at_end(walker) and walker.consumed == @words.size)
}

// The symbols that the furthest paths have come to, in reading order.
fn Trial.next_symbols(self) -> List<Text> {
  places = @furthest_walkers().map(walker => (walker.at, walker.matched)).sorted()
  places.filter_map(((at, matched)) => {
    mark = try @sketch.links_from(at).first()?.mark
    mark.symbols()[matched]
  })
}

fn Trial.explanation(self) -> Text {
  var expected = List<Text>()
  for symbol in @next_symbols() {
    if symbol == "z" {
      expected.push_unique("z (which is missing or broken)")
    } else if not @sketch.starts.has(symbol) {
      expected.push_unique(symbol)
    }
  }

  furthest = @furthest_walkers()
  if furthest.any(walker => @is_at_end(walker)) { expected.push("the end") }

  place = match @words.get(furthest[0].consumed) {
    some(word) => "stopped at word {furthest[0].consumed + 1}, \"{word}\""
    none => "ran out of words"
  }

  "  {place}: expected {if expected.size > 1 { "one of " } else { "" }}{expected.join(", ")}"
}

// A path, with the cells that it has gone over. It `has_halted` if it's been at a fork, a mark or
// the end since its last word.
data Tour { walker: Walker, cells: List<Position>, has_halted: Bool = false }

fn Trial.is_halt(self, walker: Walker) -> Bool {
  links = @sketch.links_from(walker.at)
  @is_at_end(walker) or links.size > 1 or links.any(link => link.mark is not none)
}

// The paths that go over all of these cells and no others.
fn Trial.tours_of(self, inked: Set<Position>) -> List<Tour> {
  tours = graph.reachable([Tour { walker: @start(), cells: [@start().at] }], tour => {
    steps = @steps(tour.walker).filter(step => step.cells.all(at => inked.has(at)))
    steps.map(step => Tour {
      walker: step.walker,
      cells: (tour.cells + step.cells.filter(at => not tour.cells.has(at))).sorted(),
      has_halted: step.walker.consumed == tour.walker.consumed
        and (tour.has_halted or @is_halt(tour.walker)),
    })
  })

  wanted = inked.keys().sorted()
  tours.keys().filter(tour => tour.cells == wanted)
}

// What an example's paragraph shows, by each cell's place in the manual.
data Picture {
  chars: Map<Position, Char> = Map(),
  inked: Set<Position> = Set(),
  stops: List<Position> = [],
}

fn Picture.new(lines: [Str], manual_lines: [Str]) -> Picture {
  var picture = Picture {}, row = 0
  for line in lines {
    if line.ends_with(":") {
      row = manual_lines.find(line.trim()) else panic("the manual has this name")
    } else {
      row += 1
      picture.read_row(row, line.trim_prefix("    "))
    }
  }

  picture
}

fn Picture.read_row(edit self, row: Int, line: Str) {
  var at = Position { row, column: 0 }
  colored = "0m{line}"
  for run in colored.split_text("\u{1b}[") {
    (color, some(text)) = run.cut('m') else panic("a color ends in m")
    for char in text.chars {
      @chars[at] = char
      if color != "0" { @inked.add(at) }
      if color == "1;31" { @stops.push(at) }
      at = at.step(:east)
    }
  }
}

// These two tables come from the characters' names in Unicode.
table with_heavy_arm(side: Heading) -> Str {
  :north => "┃┖┗┚┛┞┠┡┣┦┨┩┫┸┹┺┻╀╂╃╄╇╉╊╋╿"
  :east  => "━┍┏┕┗┝┡┢┣┮┯┲┳┶┷┺┻┾┿╄╆╇╈╊╋╼"
  :south => "┃┎┏┒┓┟┠┢┣┧┨┪┫┰┱┲┳╁╂╅╆╈╉╊╋╽"
  :west  => "━┑┓┙┛┥┩┪┫┭┯┱┳┵┷┹┻┽┿╃╅╇╈╉╋╾"
}

table with_light_arm(side: Heading) -> Str {
  :north => "│└┕┘┙├┝┟┢┤┥┧┪┴┵┶┷┼┽┾┿╁╅╆╈╯╰╽"
  :east  => "─┌┎└┖├┞┟┠┬┭┰┱┴┵┸┹┼┽╀╁╂╃╅╉╭╰╾"
  :south => "│┌┍┐┑├┝┞┡┤┥┦┩┬┭┮┯┼┽┾┿╀╃╄╇╭╮╿"
  :west  => "─┐┒┘┚┤┦┧┨┬┮┰┲┴┶┸┺┼┾╀╁╂╄╆╊╮╯╼"
}

// The path shows without color too, and nothing else in the drawing changes.
fn expect_heavy_path(sketch: Sketch, picture: Picture) {
  for at, shown in picture.chars {
    drawn = sketch.char(at)
    arms = Heading.all.filter(side => with_light_arm(side).chars.has(drawn))
    if picture.stops.has(at) {
      expect shown == if sketch.is_ascii { 'X' } else { '✗' }
    } else if not picture.inked.has(at) or sketch.labeled.has(at) {
      expect shown == drawn
    } else if arms.is_empty() {
      expect shown == if drawn is '-' | '|' { '#' } else { drawn }
    } else {
      for side in Heading.all {
        is_taken = sketch.arms[at].has(side) and picture.inked.has(at.step(side))
        expect with_heavy_arm(side).chars.has(shown) == is_taken
        expect with_light_arm(side).chars.has(shown) == (arms.has(side) and not is_taken)
      }
    }
  }
}

fn Trial.expect_paragraph(self, paragraph: Str, manual_text: Str) {
  lines = paragraph.lines()
  is_accepted = @is_accepted()
  expect lines[1]
    == "{if is_accepted { "accepted" } else { "rejected" }}: {@words.join(" ")}".trim()
  if not is_accepted { expect lines[2] == @explanation() }

  picture = Picture(lines[if is_accepted { 2 } else { 3 }..], manual_text.lines())
  expect_heavy_path(@sketch, picture)

  most = @furthest_walkers()[0].consumed
  tours = @tours_of(picture.inked).filter(tour => tour.walker.consumed == most)
  if is_accepted {
    expect picture.stops.is_empty() and tours.any(tour => @is_at_end(tour.walker))
  } else {
    expect tours.any(
      tour => picture.stops == [@shown_at(tour.walker)]
        and @is_halt(tour.walker)
        and not tour.has_halted
    )
  }
}

const vocabulary: List<Text> = ["a", "b-2", ",", "A"]
const max_words = 7

// The model keeps each stack of boxes apart, so ambiguous recursion multiplies its work at each
// word.
const max_walkers = 1000

// The example grows by a word that some path takes. At each length, every next word is tried.
test "an example's verdict, track, furthest point and expected words are the model's" (
  seed: u32,
  depth: Depth,
  is_ascii: Bool,
) {
  sketch = Sketch(seed, depth, is_ascii)
  text = text_of(sketch.rows())
  var rng = random.stream(seed, 1), begun = List<Text>(), examples: List<List<Text>> = [[]]
  while begun.size < max_words {
    for word in vocabulary { examples.push(begun + [word]) }
    trial = Trial { sketch, words: begun }
    symbols = trial.next_symbols()
    fitting = vocabulary.filter(word => symbols.any(symbol => takes(symbol, word)))
    if fitting.is_empty() or trial.walkers().size > max_walkers { break }
    begun.push(pick(edit rng, fitting))
  }

  given = examples.map(words => example_of_x(words.join(" ")))
  for index, checked in check_all(manual.parse(text), given, has_color: true) {
    Trial { sketch, words: examples[index] }.expect_paragraph(checked.paragraph, text)
  }
}
