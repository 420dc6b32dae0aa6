// Puts angle brackets on a track, and checks that operators and placeholders aren't mixed up.
import random
import ./helpers { on_track, pick, rules_in }
import ./manual
import ./words

// The right-hand side of the track's rule, if it has one.
fn rule_for(text: Str, line: Str) -> Text? {
  rules = rules_in(on_track(text, line))
  Text((try rules.strip_prefix("x ::= ")).trim_end())
}

fn faulty_columns(text: Str, line: Str) -> List<Int> {
  manual.parse(on_track(text, line)).problems.map(problem => problem.at.column)
}

const scraps: List<Text> = [
  "on", "20", "a-b", " ", "-", "─", "|", "+", ".", "...", "#", ",", "=", "(", "<", "[", "►",
]

test "what follows = is the placeholder that it would be alone, or is reported at its <" (
  seed: u32,
) {
  var rng = random.new(seed), name = ""
  for _ in 0..rng.below(5) { name += pick(edit rng, scraps) }

  for before in ["=", "k=", "k =", "k==", "k!=", "k<=", "k>=", "<k>=", `"k"=`, "[x]="] {
    for line in ["-", "─"] {
      text = "{before}<{name}>"
      if rule_for("<{name}>", line) == "<{name}>" {
        expect rule_for(text, line) == "{try rule_for(before, line)} <{name}>"
      } else {
        expect faulty_columns(text, line) == [">>-{before}".size]
        expect rule_for(text, line) is none
      }
    }
  }
}

test "=< is reported at its <, even in a word that's half a box" {
  expect faulty_columns("k==<[>", "-") == [6]
}

test "=< is reported at its <, even if the word that it begins has an unclosed quote" {
  expect faulty_columns(`k=<a"b`, "-") == [5]
}

test "a box may hold an operator, but not an arrow" {
  expect rule_for("[a>=b]", "-") == "a\\>=b"
  expect rule_for("[a>b]", "-") is none
}

const operators: List<Text> = [
  "<=", "<=", "<=", ">=", "=>", ">>", ">>=", "==", "!=", "<>", "=", ",",
]

const operands: List<Text> = ["a", "10", "b AND c", "f(x)", "a-b", "日本"]

test "operands and operators on a track have the words that they have in an example" (seed: u32) {
  var rng = random.new(seed), text = pick(edit rng, operands)
  for _ in 0..=rng.below(5) {
    for choices in [operators, operands] {
      text += pick(edit rng, ["", " "]) + pick(edit rng, choices)
    }
  }

  spelled = words.split(text).map(word => "\"{word.text}\"").join(" ")
  for line in ["-", "─"] { expect rule_for(text, line) == spelled }
}

test "a placeholder is still one if an operator could be made of only one of its brackets" {
  (text, rule) = each(
    ("<=a>", "<=a>"),
    ("<a=>", "<a=>"),
    ("<a>=<b>", `<a> "=" <b>`),
    ("<a> <= <b> >= <c>", `<a> "<=" <b> ">=" <c>`),
  )
  expect rule_for(text, each("-", "─")) == rule
}
