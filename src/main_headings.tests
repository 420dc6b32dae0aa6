// Runs the real main on headings and fences, which decide where the blocks of examples are.
import server/scenarios { CommandResult, run_command }
import ./main {
  copy_complete, copy_diagram, copy_rule, copy_stopped_at_to, expect_result, stray_line, unchecked,
  with_tool,
}

const unclosed_fence = "this fence is never closed, so its examples aren't checked\n"

fn heading_without_examples(line: Int) -> Text { "-:{line}:1: this heading gets no examples\n" }

test "the commands that are indented under a heading are checked" with scenarios {
  text = """
    {copy_diagram}

    stop:
    >>-STOP-><

    Examples of copy:

        # The usual way
        COPY a TO b

        | File | Place |
        |---|---|
        | a | b |

        COPY a b

    That is all.

        This is indented prose.

    example: STOP
    """
  stdout = """
    {copy_rule}
    stop ::= "STOP"

    accepted (line 10): COPY a TO b
    {copy_complete}

    rejected (line 16): COPY a b
      stopped at word 3, "b": expected "TO"
    {copy_stopped_at_to}

    accepted (line 22): STOP
      stop:
        >>#STOP#><

    3 examples: 2 accepted, 1 rejected

    """
  expect_result(text, CommandResult { exit_code: 1, stdout })
}

test "a section of examples has its fenced blocks, but not another heading's" with scenarios {
  text = """
    {copy_diagram}

    ## Examples

    Copy one file:

    ```sh
    # Example 1
    COPY a TO b
    ```

    Example of commit:

    ```
    COMMIT;
    ```

    And another file:

    ~~~
    COPY c TO d
    ~~~

    ## Committing

    ```
    Not an example.
    ```

    commit:
    >>-COMMIT--;-><
    """
  stdout = """
    {copy_rule}
    commit ::= "COMMIT" ";"

    accepted (line 10): COPY a TO b
    {copy_complete}

    accepted (line 16): COMMIT;
      commit:
        >>#COMMIT##;#><

    accepted (line 22): COPY c TO d
    {copy_complete}

    3 examples: 3 accepted

    """
  expect_result(text, CommandResult { stdout })
}

test "examples can name a diagram that has a colon in its name" with scenarios {
  text = """
    db:
    >>-db--<arg>-><

    db:migrate:
    >>-db:migrate--<version>-><

    example of db:migrate: db:migrate 3
    example of db:db x

    Examples of db:migrate:

        db junk

    ## Examples of db:seed

    ```
    db:seed
    ```
    """
  stdout = """
    db ::= "db" <arg>
    db:migrate ::= "db:migrate" <version>

    accepted (line 7): db:migrate 3
      db:migrate:
        >>#db:migrate##<version>#><

    accepted (line 8): db x
      db:
        >>#db##<arg>#><

    rejected (line 12): db junk
      stopped at word 1, "db": expected "db:migrate"
      db:migrate:
        >>Xdb:migrate--<version>-><

    not checked (line 17): db:seed
      there's no diagram named db:seed

    4 examples: 2 accepted, 1 rejected, 1 not checked

    """
  expect_result(text, CommandResult { exit_code: 1, stdout })
}

test "a diagram may still be named examples" with scenarios {
  text = """
    help:
    >>-HELP--[examples]-><

    examples:
        >>-EXAMPLES-><

    Example of help:
    \tHELP EXAMPLES
    """
  stdout = """
    help ::= "HELP" examples
    examples ::= "EXAMPLES"

    accepted (line 8): HELP EXAMPLES
      help:
        >>#HELP##[examples]#><
      examples:
            >>#EXAMPLES#><

    1 example: 1 accepted

    """
  expect_result(text, CommandResult { stdout })
}

test "a closing fence opens no block, and a block holds no heading" with scenarios {
  text = """
    ```text
    list:
    >>-+------+-><
       '-LIST-'

    example:
    ```
    This is prose.
    ```
    So is this.
    ```

    Examples:
      List everything.
      Example 1:
        LIST
    """
  stdout = """
    list ::= "LIST"?

    accepted (line 6):
      list:
        >>#+######+#><
           '-LIST-'

    accepted (line 16): LIST
      list:
        >>#+------+#><
           '#LIST#'

    2 examples: 2 accepted

    """
  expect_result(text, CommandResult { stdout })
}

test "a block between two drawings breaks their diagram" with scenarios {
  expect_result("copy:\n>>-COPY-->\n\nExample:\n    COPY a\n\n>--<file>-><\n", CommandResult {
    exit_code: 1,
    stdout: unchecked(5, "COPY a", "copy"),
    stderr: stray_line(5, "copy"),
  })
}

test "an unclosed fence fails the run" with scenarios {
  expect_result("{copy_diagram}\n\nExamples:\n```\nCOPY a\n", CommandResult {
    exit_code: 1,
    stdout: "{copy_rule}\n\nno examples\n",
    stderr: "-:5:1: {unclosed_fence}",
  })
}

test "an unclosed fence doesn't hide that there's no diagram" with scenarios {
  expect_result("Examples:\n```\nCOPY a\n", CommandResult {
    exit_code: 1,
    stderr: "-:2:1: {unclosed_fence}"
      + "railroad: found no diagram. A track starts with >>- and ends with -><\n",
  })
}

test "an unfinished command isn't checked, and an unclosed fence gives none" with scenarios {
  text = """
    {copy_diagram}

    Examples:
      COPY a TO \\

      COPY c TO d

    Examples:
    ````
    COPY e TO f
    ```
    """
  stdout = """
    {copy_rule}

    not checked (line 5): COPY a TO
      it's never finished

    accepted (line 7): COPY c TO d
    {copy_complete}

    2 examples: 1 accepted, 1 not checked

    """
  expect_result(text, CommandResult { exit_code: 1, stdout, stderr: "-:10:1: {unclosed_fence}" })
}

test "a heading whose block is skipped fails the run" with scenarios {
  skipped = each("### Basic\n\n```\njunk\n```", "    junk", "```\n# COPY a TO b\n```")
  expect_result("{copy_diagram}\n\n## Examples\n\n{skipped}\n", CommandResult {
    exit_code: 1,
    stdout: "{copy_rule}\n\nno examples\n",
    stderr: heading_without_examples(4),
  })
}

test "an example of the next diagram doesn't make up for a heading that gets none" with scenarios {
  text = "{copy_diagram}\n\nExamples:\n    # COPY a b\n\nstop:\n>>-STOP-><\n\nexample: STOP\n"
  stdout = """
    {copy_rule}
    stop ::= "STOP"

    accepted (line 10): STOP
      stop:
        >>#STOP#><

    1 example: 1 accepted

    """
  expect_result(text, CommandResult { exit_code: 1, stdout, stderr: heading_without_examples(4) })
}

test "a heading that gets no examples is reported even with --example" with scenarios {
  with_tool(() => {
    ran = run_command(`- -e "COPY a TO b"`, input: "{copy_diagram}\n\n  Examples:\n")
    expect ran.stdout.ends_with("\n1 example: 1 accepted\n")
    expect ran.exit_code == 1 and ran.stderr == heading_without_examples(4)
  })
}

test "a heading isn't reported if an example follows it, or if it names a drawing" with scenarios {
  text = """
    {copy_diagram}

    ## Examples

    ### Basic

    Example 1:

        COPY a TO b

    ## Help

    Examples:
    >>-EXAMPLES-><
    """
  stdout = """
    {copy_rule}
    Examples ::= "EXAMPLES"

    accepted (line 10): COPY a TO b
    {copy_complete}

    1 example: 1 accepted

    """
  expect_result(text, CommandResult { stdout })
}
