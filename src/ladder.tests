// Draws tangles of track at random, and compares the whole program with a model of what was drawn.
import ./expression { Expression }
import ./grammar { Rule }
import ./helpers { check_all, in_ascii }
import ./journey { Railway }
import ./manual
import ./report
import ./words

// Four rungs join two outer uprights, and the top rung runs from the start to the end. Three ties
// each join two rungs, and cross those in between:
//
//   >>─┬─>─a─┬─>───────>─b─┬─>───┬─><
//      │     │             │     │
//      ├─<───┼─<─b─┬───<───┴─<─c─┤
data Ladder { rungs: [Rung; 4], ties: [Tie; 3] }
data Rung { is_return: Bool, has_arrows: Bool, letters: [Letter?; 4] }
data Tie { top: RungIndex, bottom: RungIndex }
type RungIndex = Int where 0 <= it < 4
type Letter = a | b | c

fn Ladder.goes_west(self, rung: Int) -> Bool { rung > 0 and @rungs[rung].is_return }

// Only a return needs its arrows.
fn Ladder.arrow(self, rung: Int) -> Str {
  if @goes_west(rung) { "<" } else if @rungs[rung].has_arrows { ">" } else { "─" }
}

// Post 0 and post 4 are the outer uprights. A tie from a rung to itself isn't drawn.
fn Ladder.span(self, post: Int) -> (Int, Int) {
  if post is 0 | 4 { return (0, 3) }

  tie = @ties[post - 1]
  (min(tie.top, tie.bottom), max(tie.top, tie.bottom))
}

fn Ladder.joint(self, rung: Int, post: Int) -> Str {
  (top, bottom) = @span(post)
  if top == bottom or rung < top or rung > bottom { return "─" }
  if rung == top { return "┬" }

  match (post, rung == bottom) {
    (0, true) => "╰"
    (0, false) => "├"
    (4, true) => "╯"
    (4, false) => "┤"
    (_, true) => "┴"
    (_, false) => "┼"
  }
}

fn Ladder.draw(self, is_ascii: Bool) -> Text {
  var text = "x:\n"
  for rung in 0..4 {
    var level = if rung == 0 { ">>─" } else { "   " }, below = "   "
    for post in 0..=4 {
      (top, bottom) = @span(post)
      level += @joint(rung, post)
      below += if top <= rung < bottom { "│     " } else { "      " }
      if post < 4 {
        level += "─{@arrow(rung)}─{@rungs[rung].letters[post]?.name else "─"}─"
      }
    }

    text += "{level}{if rung == 0 { "─><" } else { "" }}\n{below}\n"
  }

  if is_ascii { in_ascii(text) } else { text }
}

// Walks the ladder's description, and not its picture.
fn Ladder.accepts(self, sentence: [Letter]) -> Bool {
  var seen = Set<(Int, Int, Int)>(), pending: List<(Int, Int, Int)> = [(0, 0, 0)]
  while pending.pop() is some((rung, post, done)) {
    if not seen.add((rung, post, done)) { continue }

    (top, bottom) = @span(post)
    for other in 0..4 {
      is_tied = (min(rung, other), max(rung, other)) == (top, bottom)
      if post is 0 | 4 or is_tied { pending.push((other, post, done)) }
    }

    next = if @goes_west(rung) { post - 1 } else { post + 1 }
    if not 0 <= next <= 4 { continue }
    match @rungs[rung].letters[min(post, next)] {
      none => pending.push((rung, next, done))
      some(letter) => if sentence.get(done) == letter { pending.push((rung, next, done + 1)) }
    }
  }

  seen.has((0, 4, sentence.size))
}

// How far into the sentence an expression can get, from any of these starts.
fn ends(rules: [Rule], part: Expression, sentence: [Letter], starts: Set<Int>) -> Set<Int> {
  var found = Set<Int>()
  if starts.is_empty() { return found }

  match part {
    :symbol(:reference(name), _) => {
      helper = rules.first_where(rule => rule.name == name) else panic("no rule for {name}")
      found = ends(rules, helper.body, sentence, starts)
    }
    :symbol(symbol, _) => for at in starts {
      if sentence.get(at) is some(letter) and symbol == :literal(letter.name) { found.add(at + 1) }
    }
    :sequence(items) => {
      found = starts
      for item in items { found = ends(rules, item, sentence, found) }
    }
    :choice(options) => for option in options {
      found.add_all(ends(rules, option, sentence, starts))
    }
    :repeat(body, times) => {
      var latest = ends(rules, body, sentence, starts)
      while not latest.is_empty() {
        found.add_all(latest)
        if times is :optional { break }
        latest = ends(rules, body, sentence, latest).difference(found)
      }

      if times is not :at_least_once { found.add_all(starts) }
    }
  }

  found
}

fn sentences(max_size: Int) -> List<List<Letter>> {
  var found: List<List<Letter>> = [[]]
  if max_size == 0 { return found }

  for rest in sentences(max_size - 1) {
    for letter in Letter.all { found.push(rest + [letter]) }
  }

  found
}

test "the tracer and the rules allow just what was drawn" (ladder: Ladder, is_ascii: Bool) {
  parsed = manual.parse(ladder.draw(is_ascii))
  expect parsed.problems.is_empty()

  railway = Railway(parsed.diagrams)
  rules = grammar.rules_for("x", parsed.diagrams["x"].route)
  for sentence in sentences(4) {
    is_allowed = ladder.accepts(sentence)
    example = sentence.map(letter => words.Word { text: letter.name })
    journey = railway.travel("x", example) else panic("the diagram is broken")
    expect (journey.stop is none) == is_allowed
    expect ends(rules, rules[0].body, sentence, Set.of([0])).has(sentence.size) == is_allowed
  }
}

const smudges: List<Char> = " \n\t-|+.'<>V^\"[]:=─│╭╮╰╯┬┴├┤┼▲▼◄►z日".char_list()

test "a smudged drawing is read or reported, with no crash or hang" (
  ladder: Ladder,
  is_ascii: Bool,
  edits: [(u16, u8); 3],
) {
  var chars = ladder.draw(is_ascii).char_list()
  for (at, smudge) in edits {
    chars[Int(at) % chars.size] = smudges[Int(smudge) % smudges.size]
    parsed = manual.parse(chars.map(char => "{char}").join("") + "example: a b\nexample:")
    _ = report.rules(parsed.diagrams)
    _ = check_all(parsed, parsed.examples, has_color: true)
  }
}
