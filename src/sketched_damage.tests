// Damages the track of a sketched manual, and checks that the damage is reported.
import random
import ./grid { Heading, Position }
import ./helpers { pick, rules_in }
import ./journey { Railway }
import ./manual { Manual }
import ./report
import ./sketches { Depth, Sketch, text_of }

type Damage =
  | erased        // a cell of track becomes a space
  | thickened     // or a line of the wrong kind
  | made_level    // a cell on an upright becomes a plain line across it
  | made_upright  // and the other way round
  | overwritten   // a cell on an upright becomes a letter
  | dropped       // a cell is deleted, which moves the rest of its row
  | doubled       // or is typed twice
  | indented      // a row is moved one column to the right
  | stray_word    // a blank cell gets a letter
  | stray_track   // or a scrap of line

fn Damage.apply(self, edit row: List<Char>, column: Int, is_ascii: Bool) {
  match self {
    :erased => row[column] = ' '
    :thickened => row[column] = '═'
    :made_level | :stray_track => row[column] = if is_ascii { '-' } else { '─' }
    :made_upright => row[column] = if is_ascii { '|' } else { '│' }
    :overwritten | :stray_word => row[column] = 'q'
    :dropped => row.remove(column)
    :doubled => row.insert(column, row[column])
    :indented => row.insert(column, ' ')
  }
}

// Whether this is damage to the track, and doesn't make a sound drawing of something else, as a
// letter on level track would.
fn Damage.suits(self, sketch: Sketch, at: Position) -> Bool {
  arms = sketch.arms.get(at) else Set()
  is_track = not arms.is_empty() and not sketch.labeled.has(at) and not is_by_marker(sketch, at)
  is_level_line = sketch.char(at) is '-' | '─'
  match self {
    // Erasing the hyphen of `+-+` leaves two sound corners.
    :erased => is_track and not neighbors(at).all(other => sketch.char(other) == '+')
    :thickened => is_track
    :made_level => is_on_upright(sketch, at) and not is_level_line
    :overwritten => is_on_upright(sketch, at) and not would_bridge(sketch, at)
    :made_upright => is_track and arms.any(side => side.is_level()) and not would_cross(sketch, at)
    :doubled => is_track and is_level_line and not is_on_upright(sketch, at)
    :dropped => Damage.doubled.suits(sketch, at) and not would_hyphenate(sketch, at)
    :indented => at.column == 0
    :stray_word | :stray_track =>
      is_blank(sketch, at) and not would_bridge(sketch, at) and not spoils_opening_bar(sketch, at)
  }
}

// Whether the drawing still means what it did.
fn Damage.is_harmless(self, sketch: Sketch, at: Position) -> Bool {
  match self {
    // One space may stand beside a label with no bars, but an ASCII corner needs its hyphen.
    :erased => not is_beside(sketch, at, ".'") and neighbors(at).any(other => {
      sketch.labeled.has(other) and sketch.char(other) is not '|' | '│' | '┤' | '├'
    })
    :dropped | :doubled | :indented => {
      anchors =
        sketch.arms.keys().filter(cell => is_on_upright(sketch, cell)) + sketch.framed.keys()
      not anchors.any(anchor => anchor.row == at.row and anchor.column > at.column)
    }
    // In box-drawing characters, an arrow joins a plain line as well as a junction.
    :made_level => (sketch.char(at) == '┬' and sketch.char(at.step(:south)) == '▼')
      or (sketch.char(at) == '┴' and sketch.char(at.step(:north)) == '▲')
    :thickened | :made_upright | :overwritten | :stray_word | :stray_track => false
  }
}

fn neighbors(at: Position) -> List<Position> { [at.step(:west), at.step(:east)] }

fn is_beside(sketch: Sketch, at: Position, chars: Str) -> Bool {
  neighbors(at).any(other => chars.chars.has(sketch.char(other)))
}

fn is_blank(sketch: Sketch, at: Position) -> Bool {
  not sketch.arms.has(at) and not sketch.lettering.has(at)
}

fn is_on_upright(sketch: Sketch, at: Position) -> Bool {
  sketch.arms.get(at) is some(arms) and arms.any(side => not side.is_level())
}

// An upright line here would be a sound crossing, which joins two uprights that were apart.
fn would_cross(sketch: Sketch, at: Position) -> Bool {
  sides = [Heading.north, Heading.south]
  sides.all(side => is_on_upright(sketch, at.step(side)))
    and not sides.all(side => sketch.arms[at].has(side))
}

// A word here, with at most a space on each side, would close the gap between two level tracks.
fn would_bridge(sketch: Sketch, at: Position) -> Bool {
  is_in_gap = is_blank(sketch, at) or neighbors(at).any(other => is_blank(sketch, other))
  is_in_gap and [Heading.west, Heading.east].all(side => {
    next = at.step(side)
    nearest = if is_blank(sketch, next) { next.step(side) } else { next }
    sketch.arms.get(nearest) is some(arms) and arms.any(arm => arm.is_level())
  })
}

// Without this cell, `a--a` would be the sound word `a-a`.
fn would_hyphenate(sketch: Sketch, at: Position) -> Bool {
  sketch.is_ascii
    and is_beside(sketch, at, "ab2")
    and neighbors(at).any(other => sketch.char(other) == '-' and is_beside(sketch, other, "ab2"))
}

// src/damage.tests has the slips at the markers.
fn is_by_marker(sketch: Sketch, at: Position) -> Bool {
  at.column < 3 or any ahead in 0..3 { sketch.arms.get(at.right(ahead)) == Set.of([Heading.west]) }
}

// A bar with something directly above or below it is no marker, which is a slip of that kind too.
fn spoils_opening_bar(sketch: Sketch, at: Position) -> Bool {
  start = sketch.starts["x"]
  sketch.char(start) is '|' | '├' and [start.step(:north), start.step(:south)].has(at)
}

// The rows of the problems, apart from the boxes of missing diagrams.
fn faulty_rows(parsed: Manual) -> List<Int> {
  parsed.problems
    .filter(problem => not problem.message.starts_with("there's no diagram named"))
    .map(problem => problem.at.row)
}

fn rules_of(rows: [List<Char>]) -> Text { rules_in(text_of(rows)) }

const cells_per_damage = 3

test "damage inside the track is reported, unless the drawing still means the same" (
  seed: u32,
  depth: Depth,
  is_ascii: Bool,
) {
  sketch = Sketch(seed, depth, is_ascii)
  rows = sketch.rows()
  rules = rules_of(rows)
  rules_of_y = rules[(try rules.find_bytes("y ::="))..]
  end_of_x = try rows.find(['y', ':'])
  var rng = random.stream(seed, 1), cells = List<Position>()
  for row in 1..end_of_x {
    for column in 0..rows[row].size { cells.push(Position { row, column }) }
  }

  for damage in Damage.all {
    suited = cells.filter(at => damage.suits(sketch, at))
    for at in rng.sample(suited, min(suited.size, cells_per_damage)) {
      var damaged = copy rows
      damage.apply(edit damaged[at.row], at.column, is_ascii)
      parsed = manual.parse(text_of(damaged))
      if damage.is_harmless(sketch, at) {
        expect faulty_rows(parsed).is_empty() and report.rules(parsed.diagrams) == rules
      } else {
        expect faulty_rows(parsed) is [row] and row < end_of_x
        expect report.rules(parsed.diagrams) == rules_of_y
        expect Railway(parsed.diagrams).travel("x", []) is none
      }
    }
  }
}

// The cells that are just a level line, away from its markers.
fn plain_track(sketch: Sketch) -> List<Position> {
  sketch.links.keys().filter(at => Damage.doubled.suits(sketch, at))
}

test "an arrow that points the way its track runs changes no rule, wherever it stands" (
  seed: u32,
  depth: Depth,
  is_ascii: Bool,
) {
  sketch = Sketch(seed, depth, is_ascii)
  var rows = sketch.rows(), rng = random.stream(seed, 1)
  rules = rules_of(rows)

  // With few arrows, most tracks have none, and have to take their direction from the others.
  density = pick(edit rng, [0.02, 0.05, 0.1, 0.5])
  for at in plain_track(sketch) {
    // Two arrows side by side are an operator, such as `>>`.
    is_by_arrow = neighbors(at)
      .any(other => rows[at.row][other.column] is '<' | '>' and not sketch.labeled.has(other))
    if is_by_arrow or not rng.chance(density) { continue }

    rows[at.row][at.column] = if sketch.links[at][0].to.column > at.column { '>' } else { '<' }
  }

  expect rules_of(rows) == rules
}

fn expect_rules_or_report(rows: [List<Char>], rules: Str) {
  parsed = manual.parse(text_of(rows))
  if faulty_rows(parsed).is_empty() { expect report.rules(parsed.diagrams) == rules }
}

test "a . or ' on level track is a word or is reported, whatever is above and below it" (
  seed: u32,
  depth: Depth,
) {
  sketch = Sketch(seed, depth, is_ascii: true)
  for (word, side) in [('.', Heading.south), ('\'', Heading.north)] {
    for at in plain_track(sketch) {
      if sketch.char(at.step(side)) is ' ' | '-'
          or neighbors(at).any(other => sketch.char(other) != '-') {
        continue
      }

      var rows = sketch.rows()
      rows[at.row][at.column] = ';'
      rules = rules_of(rows).replace(";", "{word}")
      rows[at.row][at.column] = word
      expect_rules_or_report(rows, rules)
    }
  }
}

// The lines of a choice, whose main track is the third of five.
fn choice(above: Int, below: Int, corners: Str) -> List<Text> {
  List.filled_by(5, row => {
    if not 2 - above <= row <= 2 + below { return "     " }

    edge = if row == 2 {
      "+"
    } else if row == 2 - above {
      corners[..1]
    } else if row == 2 + below {
      corners[1..]
    } else {
      "+"
    }

    "{edge}-{row}-{edge}"
  })
}

fn side_by_side(left: [Text], right: [Text], gap: Int) -> List<List<Char>> {
  lines = List.filled_by(5, row => {
    (start, filler, end) = if row == 2 { (">>-", "-", "-><") } else { ("   ", " ", "") }
    "{start}{left[row]}{filler.repeat(gap)}{right[row]}{end}".char_list()
  })

  ["x:".char_list()] + lines
}

test "two choices that touch are read as if they didn't, or are reported" {
  left = choice(each(0..=2), each(1..=2), each(".'", "++"))
  right = choice(each(0..=2), each(1..=2), each(".'", "++"))
  rules = rules_of(side_by_side(left, right, gap: 1))
  expect not rules.is_empty()
  expect_rules_or_report(side_by_side(left, right, gap: 0), rules)
}
