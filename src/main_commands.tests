// Runs the real main on the commands in a block.
import server/scenarios { CommandResult, run_command }
import ./main { copy_complete, copy_diagram, copy_rule, expect_result, report_on, with_tool }

test "a session's prompts and output are left out" with scenarios {
  text = """
    {copy_diagram}

    Example 1:
    ```console
    $ COPY \\
        #notes \\
        TO b
    Copied to C:\\
    tsm> COPY c TO d;
    1 file copied;
    ```
    """
  stdout = """
    {copy_rule}

    accepted (line 6): COPY #notes TO b
    {copy_complete}

    accepted (line 10): COPY c TO d
    {copy_complete}

    2 examples: 2 accepted

    """
  expect_result(text, CommandResult { stdout })
}

test "statements run over several lines, up to their semicolons" with scenarios {
  text = """
    select:
               .-,--------.
               V          |
    >>-SELECT----<column>-+--FROM--<table>-><

    Examples:
      -- One comma too many.
      SELECT name,
        FROM people;
      SELECT name,
        -- in years;
        age
      FROM people ;
      SELECT name
      FROM

      SELECT age FROM pets
    """
  stdout = """
    select ::= "SELECT" <column> ("," <column>)* "FROM" <table>

    rejected (line 8): SELECT name, FROM people
      stopped at word 5, "people" (line 9): expected one of ",", "FROM"
      select:
                   .#,########.
                   V          #
        >>#SELECT####<column>#X--FROM--<table>-><

    accepted (line 10): SELECT name, age FROM people
      select:
                   .#,########.
                   V          #
        >>#SELECT####<column>#+##FROM##<table>#><

    rejected (line 14): SELECT name FROM
      ran out of words: expected <table>
      select:
                   .-,--------.
                   V          |
        >>#SELECT####<column>#+##FROM#X<table>-><

    accepted (line 17): SELECT age FROM pets
      select:
                   .-,--------.
                   V          |
        >>#SELECT####<column>#+##FROM##<table>#><

    4 examples: 2 accepted, 2 rejected

    """
  expect_result(text, CommandResult { exit_code: 1, stdout })
}

test "a stop in a command of several lines gives the line where its word begins" with scenarios {
  (block, stop) = each(
    ("B \\\nb", `1, "B" (line 5)`),
    ("\\\n\\\nB", `1, "B" (line 7)`),
    ("sql> A 名前名前 \\\nc", `3, "c" (line 6)`),
    ("A b,\\\nc", `3, "," (line 5)`),
    ("A b \"\\\nc\"", `3, " c" (line 5)`),
    ("A \"b \\\nb\" c \\\nd", `3, "c" (line 6)`),
    ("A b c", `3, "c"`),
  )
  with_tool(() => {
    expect report_on("A--<b>", block)[1].starts_with("  stopped at word {stop}: ")
  })
}

test "one final semicolon is left off, unless the command is accepted with it" with scenarios {
  (track, block, title) = each(
    ("A--;", "A ;", "accepted (line 5): A ;"),
    ("A--;", "A;;", "accepted (line 5): A;"),
    ("A--;", "B;", "rejected (line 5): B"),
    ("A", "A\n;", "accepted (line 5): A"),
    ("A", "A;;", "rejected (line 5): A;"),
    ("", ";", "accepted (line 5):"),
    ("A", "\"A;", "not checked (line 5): \"A"),
    ("A--;", "A; \\", "not checked (line 5): A"),
  )
  with_tool(() => { expect report_on(track, block)[0] == title })
}

test "an example line and --example keep their semicolons, and --example replaces blocks"
    with scenarios {
  text = "x:\n>>-A-><\nexample: A;\nExamples:\n  A"
  with_tool(() => {
    expect run_command("-", input: text).stdout.contains("\nrejected (line 3): A;\n")
    stdout = run_command("- -e A;", input: text).stdout
    expect stdout.contains("\nrejected: A;\n") and stdout.ends_with("\n1 example: 1 rejected\n")
  })
}
