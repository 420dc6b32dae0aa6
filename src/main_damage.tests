// Runs the real main on damaged drawings, and on the prose and tables that look like them.
import server/scenarios { CommandResult }
import ./main { copy_complete, copy_diagram, copy_rule, expect_result, stray_line, unchecked }

// The prose stands between a diagram and its example.
fn expect_ignored(prose: Str) {
  stdout = """
    {copy_rule}

    accepted (line {prose.lines().size + 5}): COPY a TO b
    {copy_complete}

    1 example: 1 accepted

    """
  expect_result("{copy_diagram}\n\n{prose}\n\nexample: COPY a TO b\n", CommandResult { stdout })
}

test "fences and examples may stand between the drawings of a long diagram" with scenarios {
  text = """
    copy:
    ```
    >>-COPY-->
    ```

    example: COPY NOW

    ```
    >--NOW-><
    ```

    Use --force with care.
    """
  stdout = """
    copy ::= "COPY" "NOW"

    accepted (line 6): COPY NOW
      copy:
        >>#COPY##>

        >##NOW#><

    1 example: 1 accepted

    """
  expect_result(text, CommandResult { stdout })
}

test "a long diagram whose middle has lost a marker is broken" with scenarios {
  expect_result(
    "copy:\n>>-COPY--<file>-->\n\n>--TO--<place>----\n\n>--NOW-><\n\nexample: COPY a NOW\n",
    CommandResult {
      exit_code: 1,
      stdout: unchecked(8, "COPY a NOW", "copy"),
      stderr: stray_line(4, "copy"),
    },
  )
}

test "a damaged middle in box-drawing characters is reported on its first line" with scenarios {
  text = """
    copy:
    ►►──COPY──►

    ───┬──────┬──►
       ╰─FAST─╯

    ►──<file>──►◄

    example: COPY FAST a
    """
  stdout = unchecked(9, "COPY FAST a", "copy")
  expect_result(text, CommandResult { exit_code: 1, stdout, stderr: stray_line(4, "copy") })
}

test "a note after an arrowhead breaks only its own diagram" with scenarios {
  text = "copy:\n>>-COPY-->\n\n>--TO--<place>-->  (1)\n\n>--NOW-><\n\nstop:\n>>-STOP-><\n"
  stdout = "stop ::= \"STOP\"\n\nno examples\n"
  expect_result(text, CommandResult { exit_code: 1, stdout, stderr: stray_line(4, "copy") })
}

test "a middle that ends in a colon isn't passed over as a name" with scenarios {
  text = "open:\n>>-OPEN-->\n\n>--<host>--:\n\n>--<port>-><\n\nexample: OPEN 80\n"
  stdout = unchecked(8, "OPEN 80", "open")
  expect_result(text, CommandResult { exit_code: 1, stdout, stderr: stray_line(4, "open") })
}

test "a short diagram with no closing bar is broken, and keeps its example" with scenarios {
  expect_result(
    "show:\n>>-<name>-><\n\nunit:\n{each("|--KB--", "|--KB--:", ">>--KB--:")}\n\nexample: MB\n",
    CommandResult {
      exit_code: 1,
      stdout: "show ::= <name>\n" + unchecked(7, "MB", "unit"),
      stderr: "-:5:1: this drawing has no end, such as ><\n",
    },
  )
}

test "a short diagram with no opening bar is broken" with scenarios {
  expect_result("show:\n>>-<name>-><\n\nunit:\n\n───KB──┤\n", CommandResult {
    exit_code: 1,
    stdout: "show ::= <name>\n\nno examples\n",
    stderr: "-:6:1: this drawing has no start, such as >>\n",
  })
}

test "a table or a file tree under a name is still prose" with scenarios {
  text = """
    show:
    >>-SHOW-><

    The options:

    | a | b |
    |---|---|
    | 1 | 2 |

    The files:
    ├── src
    └── test

    example: SHOW
    """
  stdout = """
    show ::= "SHOW"

    accepted (line 14): SHOW
      show:
        >>#SHOW#><

    1 example: 1 accepted

    """
  expect_result(text, CommandResult { stdout })
}

test "a table is prose, even if its columns don't line up" with scenarios {
  expect_ignored(
    each(
      "The options are:\n\n| Type | Default |\n|---|---|\n| file | yes |",
      "Options:\n| Flag | Use |\n|:------------|------------|\n| -v | talk |",
      "1. The defaults are:\n\n   |Name|Default|\n   |-|-|\n   |days-to-keep|-|",
    )
  )
}

test "a table is prose, even if a cell holds a marker" with scenarios {
  expect_ignored("Each sign means this.\n\n| Meaning | Sign\n| --- | ---\n| the end | -><")
}

test "a table is prose, even if a row ends in a colon" with scenarios {
  expect_ignored(
    each(
      "| Name | Default:\n|---|---|",
      "Sizes:\n|Name|Size\n|---|---:\n|-|-",
      "| Sign | Meaning\n|---|---\n| -> | see:\n| the end | -><",
    )
  )
}

test "a table between two drawings breaks their diagram" with scenarios {
  rows = "| Type | Default |\n|---|---|\n| file | yes |"
  expect_result("copy:\n>>-COPY-->\n\n{rows}\n\n>--<file>-><\n\nexample: COPY a\n", CommandResult {
    exit_code: 1,
    stdout: unchecked(10, "COPY a", "copy"),
    stderr: stray_line(4, "copy"),
  })
}

test "a damaged drawing is no table just because its lines begin with bars" with scenarios {
  (drawn, example, fault) = each(
    ("|--+-KB-+--\n   |    |\n   '-MB-'", "MB", "end, such as ><"),
    ("|--KB--|\n|--BYTES--|", "KB", "start, such as >>"),
  )
  expect_result("{copy_diagram}\n\nunit:\n{drawn}\n\nexample: {example}\n", CommandResult {
    exit_code: 1,
    stdout: "{copy_rule}\n" + unchecked(drawn.lines().size + 6, example, "unit"),
    stderr: "-:5:1: this drawing has no {fault}\n",
  })
}

test "one line of bars and hyphens is a drawing" with scenarios {
  stdout = "{copy_rule}\nnothing ::= ()\n\nno examples\n"
  expect_result("{copy_diagram}\n\nnothing:\n|------|\n", CommandResult { stdout })
}
