// Takes a bracket from a box, and checks that the loss is reported and that sound words aren't.
import random
import ./helpers { on_track, pick, rules_in }
import ./manual
import ./report
import ./sketches { Depth, Sketch, text_of }

fn is_broken(text: Str) -> Bool { manual.parse(text).diagrams["x"].is_broken() }

const names: List<Text> = ["a", "7", "v", "日本", "a b", "a-b", "a,b", "a=b", "f(x)y", "a.b c#d"]

// What may touch a box. A lone bracket isn't here if it could take the place of the lost one.
const neighbors: List<Text> = ["", " ", "GO", "GO ", ",", "=", "<w>", `"["`, `"]"`, "[y]", "int[]"]

test "a box that loses a bracket is reported, whatever its name and whatever touches it" (
  seed: u32,
) {
  var rng = random.new(seed)
  name = pick(edit rng, names)
  before = pick(edit rng, neighbors + ["]", "]]", "[<i>]"])
  after = pick(edit rng, neighbors + ["[", "[[", "[<i>]"])
  for line in ["-", "─"] {
    expect not is_broken(on_track("{before}[{name}]{after}", line))
    for gap in ["", " ", line] {
      expect is_broken(on_track("{before}{gap}{name}]{after}", line))
      expect is_broken(on_track("{before}[{name}{gap}{after}", line))
    }
  }
}

test "a lost bracket is reported at what's left of its box, on any track" (
  seed: u32,
  depth: Depth,
  is_ascii: Bool,
) {
  sketch = Sketch(seed, depth, is_ascii)
  for at in sketch.labeled.keys().filter(at => sketch.char(at) is '[' | ']') {
    var rows = sketch.rows()
    rows[at.row][at.column] = if is_ascii { '-' } else { '─' }

    // The names in a sketch have one letter.
    remains = at.right(if sketch.char(at) == '[' { 1 } else { -2 })
    problems = manual.parse(text_of(rows)).problems
    expect problems.any(problem => problem.at == remains and problem.message.contains("half a box"))

    // If the rest of the row closes up, the first fault may be in the track that has moved.
    rows[at.row].remove(at.column)
    name = if rows[..at.row].has(['y', ':']) { "y" } else { "x" }
    expect manual.parse(text_of(rows)).diagrams[name].is_broken()
  }
}

// A `*` can't name a diagram, so none of these words has a box in it.
test "a word is refused just if its brackets differ in number, and it has more than brackets" {
  var word = ""
  for _ in 0..each(1..=5) { word += each("[", "]", "*") }

  parsed = manual.parse(on_track(word, each("-", "─")))
  if word.contains("*") and word.count("[") != word.count("]") {
    expect parsed.problems is [problem]
      and problem.describe().starts_with("2:4: this is half a box")
  } else {
    expect report.rules(parsed.diagrams) == "x ::= \"{word}\"\n"
  }
}

test "letters among as many [ as ] are a word, if no box could have left them" {
  word = each("]a[", "a][b", "].a[", "[]a", "a[][]", "[a|b]")
  expect rules_in(on_track(word, "─")) == "x ::= \"{word}\"\n"
}

test "half a box between two operators isn't taken for a placeholder" {
  (before, after) = (each("<=", "<= ", "k=<", "<<<"), each(">", " >=", "=>", ">>>"))
  line = each("-", "─")

  // An unquoted `=<` is refused even before a whole box.
  expect is_broken(on_track("{before}[max]{after}", line)) == (before == "k=<")
  expect is_broken(on_track("{before}{each("max]", "[max")}{after}", line))
}

test "any other placeholder may have a bracket in it" {
  expect rules_in(on_track("<(0,1]>", "-")) == "x ::= <(0,1]>\n"
}
