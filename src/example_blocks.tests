import ./manual

// Each example's line, diagram and text.
fn examples(text: Str) -> List<Text> {
  manual.parse(text).examples.map(example => {
    row = example.row else panic("a manual's example has a row")
    "{row + 1} {example.diagram else "?"}: {example.text}".trim_end()
  })
}

test "a heading may be plural, numbered or in capitals, and may name a diagram" {
  lead = each("example", "Examples", "EXAMPLES 1-3", "Example 2.1")
  expect examples("{lead}:\n\n  A\n\n  B") == ["3 ?: A", "5 ?: B"]
  expect examples("{lead} of My x : \r\n  A\r\n") == ["2 My-x: A"]
}

test "other lines that speak of examples are no headings" {
  expect examples(
    "{each("Examples", "For example:", "Examples: a", "Exampless:", "Examples of x: a:")}\n  A"
  ).is_empty()
}

test "an indented block ends at a fence, or at a line that's no further in than its heading" {
  expect examples("  Examples:\n   A\n{each("  B", "B", "   ```", "   ~~~")}\n   C") == ["2 ?: A"]
}

test "indents are measured as on a screen" {
  expect examples("       Examples:\n\tA") == ["2 ?: A"]
  expect examples("\tExamples:\n        A").is_empty()
  expect examples("\u{feff}Examples:\n\u{a0}A") == ["2 ?: A"]
}

test "text that holds a drawing, its name, an example line or a heading is no block" {
  expect examples(
    "Examples:\n  A\n\n{each("  >>-B-><", "  x:\n\n>>-B-><", "   .-<-.\n>>-+-B-+-><")}"
  ).is_empty()
  expect examples("Examples:\n  A\n  example: B") == ["3 ?: B"]
  expect examples("Examples:\n  A\n  {each("Example", "Examples")}:\n    B") == ["4 ?: B"]
}

test "a command may end in a colon" {
  expect examples("Examples:\n  A c:\n  B d:\n\nx:\n>>-><") == ["2 ?: A c:", "3 ?: B d:"]
}

test "a heading that gets no command is the empty example, unless it's plural" {
  below = each("", "A", "  # A", "  | a |\n  |---|", "  A\n\n  >>-><")
  expect examples("Example:\n{below}") == ["1 ?:"]
  expect examples("Examples:\n{below}").is_empty()
}

test "commands and example lines keep the manual's order, each with the diagram above it" {
  text = "x:\n>>-><\nExample:\n A\nexample: B\ny:\n>>-><\nExamples:\n C\n\n>>-><\nExamples:\n D"
  expect examples(text) == ["4 x: A", "5 x: B", "9 y: C", "13 ?: D"]
}

test "a fenced block begins on the first line after its heading that isn't blank" {
  fence = each("```", "~~~", "    ````")
  expect examples("Example:\n\n{fence}sh\nA\n\n  B\n{fence}\n  C") == ["4 ?: A", "6 ?: B"]
  expect examples("Examples:\n{fence}\nA\n{fence}\n{fence}\nB\n{fence}") == ["3 ?: A"]
  expect examples("Examples:\nProse.\n{fence}\nA\n{fence}").is_empty()
}

test "a fence is closed by a line of only its own character, at least as many" {
  other = each("```", "~~~~", "````sh", "```` `")
  closing = each("````", " ````` ")
  expect examples("Examples:\n````\n{other}\nA\n{closing}\nB") == ["3 ?: {other}", "4 ?: A"]
}

test "a heading between fences may have an indented block, but no fenced one" {
  expect examples("Examples:\n```\nA\nExample:\n  B\n```") == ["5 ?: B"]
  expect examples("````\nExamples:\n```\nA\n```\n````").is_empty()
}

test "a fenced drawing, name or example line makes no block" {
  expect examples("Examples:\n```\nA\n{each("x:\n>>-><\n```", "x:\n```\n>>-><")}").is_empty()
  expect examples("Examples:\n```\nA\nexample: B\n```") == ["4 ?: B"]
}

fn problem_lines(text: Str) -> List<Int> {
  manual.parse(text).problems.map(problem => problem.at.row + 1)
}

test "an unclosed fence under a heading is reported, whatever comes later" {
  expect problem_lines("Examples:\n\n```{each("", "\nA", "\nA\n\nx:\n>>-><\nexample: B")}") == [3]
  expect examples("Example:\n```\nA\nexample: B\nExamples:\n  C") == ["1 ?:", "4 ?: B", "6 ?: C"]
}

test "an unclosed fence that would open no block isn't reported" {
  text = each("```\nA", "Notes:\n```\nA", "examples:\n```\n\n>>-><", "Examples:\n```\nexample: A")
  expect problem_lines(text).is_empty()
}

test "a Markdown heading has every fenced block up to the next, and no indented one" {
  title = each("# Examples", "## Example 2:", "#######  EXAMPLES : ")
  next = each("# Notes", "#### Notes", "# ")
  expect examples("{title}\n  A\n```\nB\n```\nProse.\n~~~\nC\n~~~\n{next}\n```\nD\n```")
    == ["4 ?: B", "8 ?: C"]
}

test "a Markdown heading is unindented, has a space and is outside fences" {
  other = each(" ## Examples", "##Examples", "##", "~~~\n## Examples\n~~~")
  expect examples("{other}\n```\nA\n```").is_empty()
  expect examples("## Examples of x\n{other}\n```\nA\n```") == ["{other.lines().size + 3} x: A"]
}

test "a Markdown heading with other words has no block, and none is the empty example" {
  title = each("## More examples", "## Example: A", "## Examples of x: A")
  expect examples("{title}\n```\nA\n```\n## Example:").is_empty()
}

test "a block is read once, for its nearest heading" {
  expect examples("y:\n>>-><\n\n## Examples of x\nExample:\n```\nA\n```\n```\nB\n```")
    == ["7 y: A", "10 x: B"]
  expect problem_lines("## Examples\nExample:\n```\nA") == [3]
}

test "a diagram under a Markdown heading takes the commands below it" {
  expect examples("## Examples\n```\nA\n```\n```\nx:\n>>-><\n```\n```\nB\n```")
    == ["3 ?: A", "10 x: B"]
}

test "a heading that gets no command needs an example before the next drawing" {
  heading = each("Examples:", "Examples 2 of x:", "## Examples", "# Example of x:")
  expect problem_lines("{heading}\nProse.{each("", "\nx:\n>>-><\nexample: A")}") == [1]
  expect problem_lines("{heading}\n{each("example: A", "Example:", "Examples:\n A")}").is_empty()
}

test "a Markdown heading isn't reported if it names a drawing, or has a command below one" {
  expect problem_lines(each("## Examples:\n>>-><", "## Examples\nx:\n>>-><\n```\nA\n```"))
    .is_empty()
}

test "an unclosed fence excuses only its nearest heading" {
  expect problem_lines("## Examples\nExamples:\n```\nA").sorted() == [1, 3]
}
