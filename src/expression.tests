fn drawn(name: Str, row: Int) -> Expression {
  :symbol(:reference(name), Position { row, column: 0 })
}

fn a() -> Expression { drawn("a", 0) }

fn b() -> Expression { drawn("b", 1) }

test "a choice is written in the order that it's drawn, with each option once" {
  expect b().or_else(a()).or_else(b()).spelling() == "a | b"
}

test "an empty option makes a choice optional" {
  expect a().or_else(empty()).or_else(b()).spelling() == "(a | b)?"
  expect empty().or_else(empty()).spelling() == "()"
}

test "parentheses are written only where they're needed" {
  expect a().or_else(b()).then(a()).spelling() == "(a | b) a"
  expect a().then(b()).or_else(b()).spelling() == "a b | b"
}

test "repeats are merged" {
  pair = a().then(b())
  expect b().then(pair).then(pair.repeated(:any_number)).spelling() == "b (a b)+"
  expect a().repeated(:at_least_once).or_else(empty()).spelling() == "a*"
  expect empty().repeated(each(Times.all)).is_empty()
}
