fn commands_in(block: Str) -> List<Command> {
  split(0, block.lines().map(text => Line { text, is_in_table: text.starts_with("|") }))
}

fn texts(block: Str) -> List<Text> { commands_in(block).map(command => command.text) }

test "blank lines, tables and comments are skipped" {
  expect texts("A\n{each("", "| a |", "#", "#a", "# a", "--", "-- a", "--\ta")}\nB") == ["A", "B"]
}

test "an option is no comment, and nor is the end of a line" {
  expect texts("--all\n---\nA # b\nA -- b") == ["--all", "---", "A # b", "A -- b"]
}

test "a command is just what will be printed" {
  expect texts("A  \"b\tc\" \u{1b}") == ["A  \"b c\" �"]
}
