fn texts(example: Str) -> List<Text> { split(example).map(word => word.text) }

test "an example is split at spaces and punctuation" {
  expect texts("  ").is_empty()
  expect texts("cp -r\ta.txt\u{a0}b/") == ["cp", "-r", "a.txt", "b/"]
  expect texts("f(a,b=1);") == ["f", "(", "a", ",", "b", "=", "1", ")", ";"]
  expect texts("a >= b == c") == ["a", ">=", "b", "==", "c"]
}

test "quotes keep a word whole" {
  expect texts(`say "a, b" "" x"y z"`) == ["say", "a, b", "", "xy z"]
  expect texts(`say "a`) fails OpenQuote {}
}

test "a string is one word, and keeps its quotes" {
  string = each("'a, (b); c=d'", "'O''Brien, Pat'", "''", "''''", `'C:\'`, `'5" a'`, "' \t '")
  expect texts("a {string} b") == ["a", string, "b"]
  expect texts("f({string},a={string})") == ["f", "(", string, ",", "a", "=", string, ")"]
}

test "text that touches a closing quote is part of the same word" {
  expect texts(`'a b'.txt 'a'"b c" 'a'b'c d'`) == ["'a b'.txt", "'a'b c", "'a'b'c", "d'"]
}

test "a single quote is ordinary later in a word, or between double quotes" {
  expect texts(`o'clock "'a b" ""'a b' c<='d e'`) == ["o'clock", "'a b", "'a", "b'", "c<='d", "e'"]
}

test "a string has to be closed" {
  expect texts(each("'", "a 'b", "a='b", "'a''", "'''", `'a\'' b`, `'a'"`)) fails OpenQuote {}
}

test "a track's text opens no string between spaces, and no placeholder takes it" {
  unclosed_texts: Set<Text> = Set.of(["'a,b"])
  found = split("'a,b 'c 'a,b d' ('a,b '", :second(unclosed_texts))
  expect found.map(word => word.text) == ["'a", ",", "b", "'c 'a", ",", "b", "d'", "(", "'a,b '"]
  expect found[..4].map(word => Symbol.placeholder("x").matches([word]))
    == [false, false, false, true]
}

test "a word starts at its first character, even if that's a quote" {
  expect split(` é,"a b" ""`).map(word => word.start) == [1, 2, 3, 9]
}

test "a placeholder matches any word but bare punctuation" {
  expect split(`a , ","`).map(word => Symbol.placeholder("x").matches([word]))
    == [true, false, true]
}

test "a literal matches only its exact text, and a reference matches no word" {
  expect split("TO to TOO").map(word => Symbol.literal("TO").matches([word]))
    == [true, false, false]
  expect not Symbol.reference("a").matches([Word { text: "a" }])
}

expect diagram_name(" common  options ") == "common-options"
