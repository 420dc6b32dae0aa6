fn commands_in(block: Str) -> List<Command> {
  split(0, block.lines().map(text => Line { text, is_in_table: text.starts_with("|") }))
}

fn texts(block: Str) -> List<Text> { commands_in(block).map(command => command.joined()) }

test "blank lines, tables and comments are skipped" {
  expect texts("A\n{each("", "| a |", "#", "#a", "# a", "--", "-- a", "--\ta")}\nB") == ["A", "B"]
}

test "an option is no comment, and nor is the end of a line" {
  expect texts("--all\n---\nA # b\nA -- b") == ["--all", "---", "A # b", "A -- b"]
}

test "a command is just what will be printed" {
  expect texts("A  \"b\tc\" \u{1b}") == ["A  \"b c\" �"]
}

test "if any line has a prompt, those without one are output" {
  expect texts("out\n{each("$ ", "$  \t", "a> ", "MySQL> ")}A\nC:\\\n$ $ B\nout") == ["A", "$ B"]
}

test "what's nearly a prompt is part of a command" {
  line = each("$", "$A", "> A", "sql>A", "db2> A", "é> A", "a$ A", "$> A", "a > A")
  expect texts("{line}\nB") == [line, "B"]
}

test "a backslash carries on with the next line, whatever that begins with" {
  next = each("b", "#b", "-- b", "|b")
  expect texts("A{each("", " ", " \t ")}\\\n{next}\nC") == ["A {next}", "C"]
  expect texts("$ A \\\n{next} \\\n$ c\nout") == ["A {next} $ c"]
}

test "a line loses just one backslash, and one with nothing else adds no space" {
  expect texts("\\\nA\\\\\n\\\nb") == ["A\\ b"]
}

test "a command is unfinished if a blank line or the block's end follows its backslash" {
  found = commands_in("A \\\n\nB \\\nb\nC \\\nc \\")
  expect found.map(command => command.joined()) == ["A", "B b", "C c"]
  expect found.map(command => command.is_finished) == [false, true, false]
}

test "if any line ends in a semicolon, a command runs to the next, a blank line or the end" {
  expect texts("A\n# a;\nb;\nC; D\nd\n\nE\ne") == ["A b;", "C; D d", "E e"]
  expect texts("A; \\\n# a\nb \\\n# c;\nD;") == ["A; # a b # c;", "D;"]
}

test "a semicolon joins no lines if it's in a comment or a table, or if there's a prompt" {
  expect texts("A\nB\n{each("# a;", "-- a;", "| a;")}") == ["A", "B"]
  expect texts("sql> A\nb;\nsql> C;") == ["A", "C;"]
}
