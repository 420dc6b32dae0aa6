fn texts(example: Str) -> List<Text> { split(example).map(word => word.text) }

test "an example is split at spaces and punctuation" {
  expect texts("  ").is_empty()
  expect texts("cp -r\ta.txt\u{a0}b/") == ["cp", "-r", "a.txt", "b/"]
  expect texts("f(a,b=1);") == ["f", "(", "a", ",", "b", "=", "1", ")", ";"]
  expect texts("a >= b == c") == ["a", ">=", "b", "==", "c"]
}

test "quotes keep a word whole" {
  expect texts(`say "a, b" "" x"y z"`) == ["say", "a, b", "", "xy z"]
  expect texts(`say "a`) fails OpenQuote {}
}

test "a word starts at its first character, even if that's a quote" {
  expect split(` é,"a b" ""`).map(word => word.start) == [1, 2, 3, 9]
}

test "a placeholder matches any word but bare punctuation" {
  expect split(`a , ","`).map(word => Symbol.placeholder("x").matches([word]))
    == [true, false, true]
}

test "a literal matches only its exact text, and a reference matches no word" {
  expect split("TO to TOO").map(word => Symbol.literal("TO").matches([word]))
    == [true, false, false]
  expect not Symbol.reference("a").matches([Word { text: "a" }])
}

expect diagram_name(" common  options ") == "common-options"
