// Runs the real main on a simulated machine. This file has the helpers for that, and tests the
// command line and the exit codes. Each main_*.tests file tests one part of a manual in the same
// way.
import server/scenarios { CommandResult, run_command, start_command, write_file }

const going = """
  go:
  >>-GO--[way]-><

  example: GO UP

  way:
  >>-+-UP---+-><
     '-DOWN-'
  """

const going_rules = "go ::= \"GO\" way\nway ::= \"UP\" | \"DOWN\"\n"

pub fn with_tool(scene: fn()) {
  scenarios.run(main, autostart: false, files: [("in", going)], scene)
}

// Runs the tool on this manual, with no options.
pub fn expect_result(text: Str, expected: CommandResult) {
  with_tool(() => { expect run_command("-", input: text) == expected })
}

// The report on a block of commands, after its rule. The block begins on line 5.
pub fn report_on(track: Str, block: Str) -> List<Text> {
  stdout = run_command("-", input: "x:\n>>-{track}-><\nExamples:\n```\n{block}\n```").stdout
  stdout.lines()[2..].map(line => "{line}")
}

// What follows the rules, if the manual's one example is of a broken diagram.
pub fn unchecked(line: Int, example: Str, name: Str) -> Text {
  "\nnot checked (line {line}): {example}\n  the diagram {name} is broken\n"
    + "\n1 example: 1 not checked\n"
}

pub fn stray_line(line: Int, name: Str) -> Text {
  "-:{line}:1: this line stands between two drawings of {name} and can't be read as one\n"
}

// A diagram of two lines, its rule, and two of the ways in which a paragraph shows its track.
pub const copy_diagram = "copy:\n>>-COPY--<file>--TO--<place>-><"
pub const copy_rule = `copy ::= "COPY" <file> "TO" <place>`
pub const copy_complete = "  copy:\n    >>#COPY##<file>##TO##<place>#><"
pub const copy_stopped_at_to = "  copy:\n    >>#COPY##<file>#XTO--<place>-><"

test "the rules are printed, and each example is traced" with scenarios {
  traces = """

    accepted (line 4): GO UP
      go:
        >>#GO##[way]#><
      way:
        >>#+#UP###+#><
           '-DOWN-'

    1 example: 1 accepted

    """
  with_tool(() => {
    expect run_command("in") == CommandResult { stdout: going_rules + traces }
  })
}

test "examples on the command line replace the manual's" with scenarios {
  traces = """

    accepted: DOWN
      way:
        >>#+-UP---+#><
           '#DOWN#'

    rejected: OUT
      stopped at word 1, "OUT": expected one of "UP", "DOWN"
      way:
        >>#X-UP---+-><
           '-DOWN-'

    2 examples: 1 accepted, 1 rejected

    """
  with_tool(() => {
    expect run_command("in -d way -e DOWN -e OUT")
      == CommandResult { exit_code: 1, stdout: going_rules + traces }
    expect run_command("in -e GO").stdout.contains(`ran out of words: expected one of "UP", "DOWN"`)
  })
}

test "--diagram may spell a name with a space, and --example replaces even a wrong block"
    with scenarios {
  text = """
    stop:
    >>-STOP-><

    copy file:
    |--COPY--<file>--|

    Examples:
        junk
    """
  stdout = """
    stop ::= "STOP"
    copy-file ::= "COPY" <file>

    accepted: COPY a
      copy-file:
        ###COPY##<file>###

    rejected: COPY a;
      stopped at word 3, ";": expected the end
      copy-file:
        ###COPY##<file>##X

    2 examples: 1 accepted, 1 rejected

    """
  with_tool(() => {
    expect run_command(`- -d "copy file" -e "COPY a" -e "COPY a;"`, input: text)
      == CommandResult { exit_code: 1, stdout }
  })
}

test "a missing diagram fails the run, even if no example needs it" with scenarios {
  with_tool(() => {
    expect run_command("-", input: "a:\n>>-[b]-><") == CommandResult {
      exit_code: 1,
      stdout: "a ::= b\n\nno examples\n",
      stderr: "-:2:4: there's no diagram named b\n",
    }
  })
}

test "an example that can't be checked says why" with scenarios {
  text = "example: a\nx:\n>>- -><\nexample: b\nexample of y: c\nexample: \"d"
  stdout = """

    not checked (line 1): a
      it has no diagram

    not checked (line 4): b
      the diagram x is broken

    not checked (line 5): c
      there's no diagram named y

    not checked (line 6): "d
      a quote is never closed

    4 examples: 4 not checked

    """
  stderr = "-:3:3: no track joins this on its right\n"
  with_tool(() => {
    expect run_command("-", input: text) == CommandResult { exit_code: 1, stdout, stderr }
    expect run_command("in -d nothing -e GO").exit_code == 1
  })
}

test "color can be asked for in a pipe" with scenarios {
  with_tool(() => {
    expect run_command("in --color on").stdout.contains("\u{1b}[1;32m>>#GO")
  })
}

test "a wrong command line or file is refused" with scenarios {
  with_tool(() => {
    write_file("binary", [u8(0xff)])
    expect run_command("x")
      == CommandResult { exit_code: 2, stderr: "railroad: \"x\": no such file or folder\n" }
    expect run_command("binary")
      == CommandResult { exit_code: 2, stderr: "railroad: binary isn't UTF-8 text\n" }
    expect run_command("in -d way").exit_code == 2
    expect run_command("-", input: "Just prose.") == CommandResult {
      exit_code: 1,
      stderr: "railroad: found no diagram. A track starts with >>- and ends with -><\n",
    }
  })
}

test "a reader that goes away ends the tool with 141" with scenarios {
  with_tool(() => {
    process = start_command("in")
    process.close_output()
    expect process.wait_for_exit(1m) == 141
  })
}
