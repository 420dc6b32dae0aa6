const copying = """
  copy:
  >>─COPY─┬─<file>─┬─TO─[target]─NOW─><
          ╰───<────╯
  target:
  >>─┬─DISK─<name>─┬─><
     ╰─TAPE─[reel]─╯
  """

fn verdict(text: Str, example: Str) -> Text {
  diagrams = manual.parse(text).diagrams
  journey = Railway(diagrams).travel(diagrams.key_at(0), words.split(example)) else return "broken"
  stop = journey.stop else return "accepted"
  "{stop.consumed} words, {stop.at.row + 1}:{stop.at.column + 1}: {stop.expected.join(" ")}"
}

test "an example goes round loops and through boxes" {
  expect verdict(copying, each("COPY a TO DISK d NOW", "COPY TO TO TO DISK NOW NOW")) == "accepted"
}

test "a rejected example stops at the next fork or label" {
  expect verdict(copying, "MOVE a") == `0 words, 2:3: "COPY"`
  expect verdict(copying, "COPY a") == `2 words, 2:18: <file> "TO"`
  expect verdict(copying, "COPY a TO DISK") == `4 words, 5:10: <file> "TO" <name>`
  expect verdict("a:\n>>-x-><", "x y") == "1 words, 2:7: the end"
  expect verdict("a:\n>>-f()-><", "f x") == `1 words, 2:5: "("`
}

test "a rejected example leaves the boxes that it has finished" {
  expect verdict("a:\n>>-[b]--y-><\nb:\n>>-x-><", "x") == `1 words, 2:8: "y"`
}

test "no path gets through a missing or broken diagram" {
  expect verdict("a:\n>>-[b]-><" + each("", "\nb:\n>>- -><"), each("", "b"))
    == "0 words, 2:3: b (which is missing or broken)"
  expect verdict("a:\n>>- -><", "") == "broken"
}

test "a diagram that's only itself accepts nothing" {
  expect verdict("a:\n>>-[a]-><", each("", "a")) == "0 words, 2:3: "
}

test "a path through 2^60 empty boxes is traced at once" {
  var text = ""
  for n in 0..60 { text += "d{n}:\n>>-[d{n + 1}]-[d{n + 1}]-><\n" }
  expect verdict(text + "d60:\n>>-><", "") == "accepted"
}

test "a stop is shown on a path that took the last word as quoted text, not as a placeholder" {
  text = "a:\n>>─┬─<w>─=─<w>─x─┬─><\n   ╰─\"k=v\"─y─────╯"
  expect verdict(text, "k") == `1 words, 3:8: "="`
  expect verdict(text, "k=v") == `3 words, 3:11: "x" "y"`
}
