import ./journey { Railway }

fn problems(text: Str) -> List<Text> { parse(text).problems.map(problem => problem.describe()) }

test "diagrams and examples are found among prose" {
  manual = parse("""
    Example: too early
    # Copying
    copy file:

    ```text
    >>-COPY-->

    >--[source]-><
    ```
    For instance:
    example: COPY a:b
    source:
      |--<name>--|
    Example of copy file: COPY b
    """)
  expect manual.diagrams.keys() == ["copy-file", "source"]
  expect manual.diagrams["copy-file"].drawings.size == 2
  expect manual.problems.is_empty()
  expect manual.examples == [
    Example { row: 0, diagram: none, text: "too early" },
    Example { row: 10, diagram: "copy-file", text: "COPY a:b" },
    Example { row: 13, diagram: "copy-file", text: "COPY b" },
  ]
}

test "an example may be numbered or in capitals" {
  expect parse(each("EXAMPLE: a", "Example 2.1: a", "example 3 of x: a")).examples[0].text == "a"
  expect parse(each("Examples: a", "For example: a")).examples.is_empty()
}

test "an example of another diagram may be in capitals too" {
  expect parse("EXAMPLE OF x: b").examples == [Example { row: 0, diagram: "x", text: "b" }]
}

test "an example is found whatever the case and spacing of the words that lead in to it" {
  lead = [each("example", "Example", "EXAMPLE"), each("", "2.1"), each("of", "Of", "OF"), "My", "x"]
  line = lead.join(each(" ", "  ", "\t", "\u{a0}")) + each(":", " :", "\u{a0}:") + " One of: 2"
  expect parse(line).examples == [Example { row: 0, diagram: "My-x", text: "One of: 2" }]
}

test "each reference to a missing diagram is reported" {
  expect problems("a:\n>>-[b]-[a]-[c]-[b]-><") == [
    "2:4: there's no diagram named b",
    "2:12: there's no diagram named c",
    "2:16: there's no diagram named b",
  ]
}

test "a broken diagram is reported once, and the others are still read" {
  text = "\u{feff}a:\r\n>>-[b]-><\r\nb:\r\n>>- -><\r\n"
  expect problems(text) == ["4:3: no track joins this on its right"]
  expect not parse(text).diagrams["a"].is_broken() and parse(text).diagrams["b"].is_broken()
}

test "a diagram needs a name of its own" {
  expect problems("a:\nprose\n\n>>-><")
    == [`4:1: this diagram has no name. Put a line such as "copy:" above it`]
  expect problems("a:\n>>-><\na:\n>>-><") == ["4:1: there's already a diagram named a"]
}

test "the second drawing of a duplicate isn't told to take a name" {
  expect problems("a:\n>>-><\na:\n>>-->\n\n>--><") == ["4:1: there's already a diagram named a"]
}

test "the example of a nameless diagram isn't given to the one before" {
  expect parse("a:\n>>-><\n\n>>-b-><\nexample: b").examples[0].diagram is none
}

test "the drawings of a long diagram have to join up" {
  expect problems("a:\n>--><") == ["2:1: there's no track for this to carry on from"]
  expect problems("a:\n>>-->") == ["2:5: no drawing carries on from here"]
  expect problems("a:\n>>-><\n\n>--><")
    == ["2:4: the track ends here, but the next drawing carries on"]
}

test "a stray line is reported only if it's the diagram's first fault" {
  expect problems("a:\n>>- -->\n\nprose\n\n>--><") == ["2:3: no track joins this on its right"]
  expect problems("a:\n>>-><\n\nprose\n\n>--><")
    == ["2:4: the track ends here, but the next drawing carries on"]
  expect problems("a:\n>>-->\n\nprose\n\n>- -><")
    == ["4:1: this line stands between two drawings of a and can't be read as one"]
}

test "no path gets through the box of a diagram with a stray line" {
  parsed = parse("a:\n>>-[b]-><\nb:\n>>-->\n\nprose\n\n>--><")
  stop = Railway(parsed.diagrams).travel("a", [])?.stop
  expect stop?.expected == ["b (which is missing or broken)"]
}

test "one bar is prose if an example or other prose parts it from the name" {
  expect parse("a:\n{each("example: b", "prose")}\n\n|--b--").diagrams.is_empty()
}

test "a file tree is still prose if one of its lines ends in a colon" {
  tree = each(
    "├── a\n├── b:\n└── c",
    "├── a\n└── b:\n    └── c",
    "├── a\n│   └── b:\n└── c",
    "|-- a\n`-- b:",
    "|-- a\n|   `-- b:\n`-- c",
  )
  expect problems("The files:\n{tree}").is_empty()
}

test "an example's name ends at the first colon with a space after it, or else at the first" {
  (line, diagram, text) = each(
    ("example of a:b: c:d: e", "a:b", "c:d: e"),
    ("example of a:b:", "a:b", ""),
    ("example of a:b c: d", "a:b-c", "d"),
    ("example of a:b:c d", "a", "b:c d"),
  )
  expect parse(line).examples == [Example { row: 0, diagram, text }]
}

test "an example that names no diagram begins after its first colon" {
  text = each("a", "a: b", "a:", "a of b: c")
  expect parse("example:{text}").examples == [Example { row: 0, diagram: none, text }]
}
