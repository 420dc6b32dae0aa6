// These tests run the real main on a simulated machine.
import server/scenarios { CommandResult, run_command, start_command, write_file }

const going = """
  go:
  >>-GO--[way]-><

  example: GO UP

  way:
  >>-+-UP---+-><
     '-DOWN-'
  """

const going_rules = "go ::= \"GO\" way\nway ::= \"UP\" | \"DOWN\"\n"

fn with_tool(scene: fn()) {
  scenarios.run(main, autostart: false, files: [("in", going)], scene)
}

// Runs the tool on this manual, with no options.
fn expect_result(text: Str, expected: CommandResult) {
  with_tool(() => { expect run_command("-", input: text) == expected })
}

// The report on a block of commands, after its rule. The block begins on line 5.
fn report_on(track: Str, block: Str) -> List<Text> {
  stdout = run_command("-", input: "x:\n>>-{track}-><\nExamples:\n```\n{block}\n```").stdout
  stdout.lines()[2..].map(line => "{line}")
}

// What follows the rules, if the manual's one example is of a broken diagram.
fn unchecked(line: Int, example: Str, name: Str) -> Text {
  "\nnot checked (line {line}): {example}\n  the diagram {name} is broken\n"
    + "\n1 example: 1 not checked\n"
}

fn stray_line(line: Int, name: Str) -> Text {
  "-:{line}:1: this line stands between two drawings of {name} and can't be read as one\n"
}

fn heading_without_examples(line: Int) -> Text { "-:{line}:1: this heading gets no examples\n" }

// A diagram of two lines, its rule, and two of the ways in which a paragraph shows its track.
const copy_diagram = "copy:\n>>-COPY--<file>--TO--<place>-><"
const copy_rule = `copy ::= "COPY" <file> "TO" <place>`
const copy_complete = "  copy:\n    >>#COPY##<file>##TO##<place>#><"
const copy_stopped_at_to = "  copy:\n    >>#COPY##<file>#XTO--<place>-><"

test "the rules are printed, and each example is traced" with scenarios {
  traces = """

    accepted (line 4): GO UP
      go:
        >>#GO##[way]#><
      way:
        >>#+#UP###+#><
           '-DOWN-'

    1 example: 1 accepted

    """
  with_tool(() => {
    expect run_command("in") == CommandResult { stdout: going_rules + traces }
  })
}

test "examples on the command line replace the manual's" with scenarios {
  traces = """

    accepted: DOWN
      way:
        >>#+-UP---+#><
           '#DOWN#'

    rejected: OUT
      stopped at word 1, "OUT": expected one of "UP", "DOWN"
      way:
        >>#X-UP---+-><
           '-DOWN-'

    2 examples: 1 accepted, 1 rejected

    """
  with_tool(() => {
    expect run_command("in -d way -e DOWN -e OUT")
      == CommandResult { exit_code: 1, stdout: going_rules + traces }
    expect run_command("in -e GO").stdout.contains(`ran out of words: expected one of "UP", "DOWN"`)
  })
}

test "a missing diagram fails the run, even if no example needs it" with scenarios {
  with_tool(() => {
    expect run_command("-", input: "a:\n>>-[b]-><") == CommandResult {
      exit_code: 1,
      stdout: "a ::= b\n\nno examples\n",
      stderr: "-:2:4: there's no diagram named b\n",
    }
  })
}

test "an example that can't be checked says why" with scenarios {
  text = "example: a\nx:\n>>- -><\nexample: b\nexample of y: c\nexample: \"d"
  stdout = """

    not checked (line 1): a
      it has no diagram

    not checked (line 4): b
      the diagram x is broken

    not checked (line 5): c
      there's no diagram named y

    not checked (line 6): "d
      a quote is never closed

    4 examples: 4 not checked

    """
  stderr = "-:3:3: no track joins this on its right\n"
  with_tool(() => {
    expect run_command("-", input: text) == CommandResult { exit_code: 1, stdout, stderr }
    expect run_command("in -d nothing -e GO").exit_code == 1
  })
}

test "color can be asked for in a pipe" with scenarios {
  with_tool(() => {
    expect run_command("in --color on").stdout.contains("\u{1b}[1;32m>>#GO")
  })
}

test "a diagram that's only itself rejects its example, and expects nothing" with scenarios {
  stdout = """
    a ::= a

    rejected (line 3): b
      stopped at word 1, "b": no word leads on from here
      a:
        >>X[a]-><

    1 example: 1 rejected

    """
  expect_result("a:\n>>-[a]-><\nexample: b", CommandResult { exit_code: 1, stdout })
}

test "a wrong command line or file is refused" with scenarios {
  with_tool(() => {
    write_file("binary", [u8(0xff)])
    expect run_command("x")
      == CommandResult { exit_code: 2, stderr: "railroad: \"x\": no such file or folder\n" }
    expect run_command("binary")
      == CommandResult { exit_code: 2, stderr: "railroad: binary isn't UTF-8 text\n" }
    expect run_command("in -d way").exit_code == 2
    expect run_command("-", input: "Just prose.") == CommandResult {
      exit_code: 1,
      stderr: "railroad: found no diagram. A track starts with >>- and ends with -><\n",
    }
  })
}

test "a reader that goes away ends the tool with 141" with scenarios {
  with_tool(() => {
    process = start_command("in")
    process.close_output()
    expect process.wait_for_exit(1m) == 141
  })
}

test "a long diagram whose middle has lost a marker is broken" with scenarios {
  expect_result(
    "copy:\n>>-COPY--<file>-->\n\n>--TO--<place>----\n\n>--NOW-><\n\nexample: COPY a NOW\n",
    CommandResult {
      exit_code: 1,
      stdout: unchecked(8, "COPY a NOW", "copy"),
      stderr: stray_line(4, "copy"),
    },
  )
}

test "a damaged middle in box-drawing characters is reported on its first line" with scenarios {
  text = """
    copy:
    ►►──COPY──►

    ───┬──────┬──►
       ╰─FAST─╯

    ►──<file>──►◄

    example: COPY FAST a
    """
  stdout = unchecked(9, "COPY FAST a", "copy")
  expect_result(text, CommandResult { exit_code: 1, stdout, stderr: stray_line(4, "copy") })
}

test "a note after an arrowhead breaks only its own diagram" with scenarios {
  text = "copy:\n>>-COPY-->\n\n>--TO--<place>-->  (1)\n\n>--NOW-><\n\nstop:\n>>-STOP-><\n"
  stdout = "stop ::= \"STOP\"\n\nno examples\n"
  expect_result(text, CommandResult { exit_code: 1, stdout, stderr: stray_line(4, "copy") })
}

test "a middle that ends in a colon isn't passed over as a name" with scenarios {
  text = "open:\n>>-OPEN-->\n\n>--<host>--:\n\n>--<port>-><\n\nexample: OPEN 80\n"
  stdout = unchecked(8, "OPEN 80", "open")
  expect_result(text, CommandResult { exit_code: 1, stdout, stderr: stray_line(4, "open") })
}

test "fences and examples may stand between the drawings of a long diagram" with scenarios {
  text = """
    copy:
    ```
    >>-COPY-->
    ```

    example: COPY NOW

    ```
    >--NOW-><
    ```

    Use --force with care.
    """
  stdout = """
    copy ::= "COPY" "NOW"

    accepted (line 6): COPY NOW
      copy:
        >>#COPY##>

        >##NOW#><

    1 example: 1 accepted

    """
  expect_result(text, CommandResult { stdout })
}

test "a short diagram with no closing bar is broken, and keeps its example" with scenarios {
  expect_result(
    "show:\n>>-<name>-><\n\nunit:\n{each("|--KB--", "|--KB--:", ">>--KB--:")}\n\nexample: MB\n",
    CommandResult {
      exit_code: 1,
      stdout: "show ::= <name>\n" + unchecked(7, "MB", "unit"),
      stderr: "-:5:1: this drawing has no end, such as ><\n",
    },
  )
}

test "a short diagram with no opening bar is broken" with scenarios {
  expect_result("show:\n>>-<name>-><\n\nunit:\n\n───KB──┤\n", CommandResult {
    exit_code: 1,
    stdout: "show ::= <name>\n\nno examples\n",
    stderr: "-:6:1: this drawing has no start, such as >>\n",
  })
}

test "a table or a file tree under a name is still prose" with scenarios {
  text = """
    show:
    >>-SHOW-><

    The options:

    | a | b |
    |---|---|
    | 1 | 2 |

    The files:
    ├── src
    └── test

    example: SHOW
    """
  stdout = """
    show ::= "SHOW"

    accepted (line 14): SHOW
      show:
        >>#SHOW#><

    1 example: 1 accepted

    """
  expect_result(text, CommandResult { stdout })
}

// The prose stands between a diagram and its example.
fn expect_ignored(prose: Str) {
  stdout = """
    {copy_rule}

    accepted (line {prose.lines().size + 5}): COPY a TO b
    {copy_complete}

    1 example: 1 accepted

    """
  expect_result("{copy_diagram}\n\n{prose}\n\nexample: COPY a TO b\n", CommandResult { stdout })
}

test "a table is prose, even if its columns don't line up" with scenarios {
  expect_ignored(
    each(
      "The options are:\n\n| Type | Default |\n|---|---|\n| file | yes |",
      "Options:\n| Flag | Use |\n|:------------|------------|\n| -v | talk |",
      "1. The defaults are:\n\n   |Name|Default|\n   |-|-|\n   |days-to-keep|-|",
    )
  )
}

test "a table is prose, even if a cell holds a marker" with scenarios {
  expect_ignored("Each sign means this.\n\n| Meaning | Sign\n| --- | ---\n| the end | -><")
}

test "a table is prose, even if a row ends in a colon" with scenarios {
  expect_ignored(
    each(
      "| Name | Default:\n|---|---|",
      "Sizes:\n|Name|Size\n|---|---:\n|-|-",
      "| Sign | Meaning\n|---|---\n| -> | see:\n| the end | -><",
    )
  )
}

test "a table between two drawings breaks their diagram" with scenarios {
  rows = "| Type | Default |\n|---|---|\n| file | yes |"
  expect_result("copy:\n>>-COPY-->\n\n{rows}\n\n>--<file>-><\n\nexample: COPY a\n", CommandResult {
    exit_code: 1,
    stdout: unchecked(10, "COPY a", "copy"),
    stderr: stray_line(4, "copy"),
  })
}

test "a damaged drawing is no table just because its lines begin with bars" with scenarios {
  (drawn, example, fault) = each(
    ("|--+-KB-+--\n   |    |\n   '-MB-'", "MB", "end, such as ><"),
    ("|--KB--|\n|--BYTES--|", "KB", "start, such as >>"),
  )
  expect_result("{copy_diagram}\n\nunit:\n{drawn}\n\nexample: {example}\n", CommandResult {
    exit_code: 1,
    stdout: "{copy_rule}\n" + unchecked(drawn.lines().size + 6, example, "unit"),
    stderr: "-:5:1: this drawing has no {fault}\n",
  })
}

test "one line of bars and hyphens is a drawing" with scenarios {
  stdout = "{copy_rule}\nnothing ::= ()\n\nno examples\n"
  expect_result("{copy_diagram}\n\nnothing:\n|------|\n", CommandResult { stdout })
}

const listing = "ls:\n>>-ls--\"--color=auto\"-><\n\n"

test "a quoted option accepts the same text in an example" with scenarios {
  stdout = """
    ls ::= "ls" "--color" "=" "auto"

    accepted (line 4): ls --color=auto
      ls:
        >>#ls##"--color=auto"#><

    1 example: 1 accepted

    """
  expect_result("{listing}example: ls --color=auto\n", CommandResult { stdout })
}

test "a stop is marked before a quoted option, or on one of its later words" with scenarios {
  text = "{listing}example: ls --color=never\nexample: ls --colour=auto\n"
  stdout = """
    ls ::= "ls" "--color" "=" "auto"

    rejected (line 4): ls --color=never
      stopped at word 4, "never": expected "auto"
      ls:
        >>#ls##"--color=Xuto"-><

    rejected (line 5): ls --colour=auto
      stopped at word 2, "--colour": expected "--color"
      ls:
        >>#ls#X"--color=auto"-><

    2 examples: 2 rejected

    """
  expect_result(text, CommandResult { exit_code: 1, stdout })
}

test "a quoted operator matches the bare one, and not one that the example quotes" with scenarios {
  text = "set:\n►►─SET──<v>──\"+=\"──<n>─►◄\n\nexample: SET a += 1\nexample: SET a \"+=\" 1\n"
  stdout = """
    set ::= "SET" <v> "+" "=" <n>

    accepted (line 4): SET a += 1
      set:
        ►►━SET━━<v>━━"+="━━<n>━►◄

    rejected (line 5): SET a "+=" 1
      stopped at word 3, "+=": expected "+"
      set:
        ►►━SET━━<v>━✗"+="──<n>─►◄

    2 examples: 1 accepted, 1 rejected

    """
  expect_result(text, CommandResult { exit_code: 1, stdout })
}

test "quoted text is only words, and is just one if it's empty or has a space" with scenarios {
  text = """
    test:
    >>-"COUNT(*)"--"<="--"<n>,[m]"--"read only"--""-><

    example: COUNT(*) <= <n>,[m] "read only" ""
    """
  stdout = """
    test ::= "COUNT" "(" "*" ")" "<=" "<n>" "," "[m]" "read only" ""

    accepted (line 4): COUNT(*) <= <n>,[m] "read only" ""
      test:
        >>#"COUNT(*)"##"<="##"<n>,[m]"##"read only"##""#><

    1 example: 1 accepted

    """
  expect_result(text, CommandResult { stdout })
}

const half_a_box = "this is half a box. If it's meant as a word, put it in quotes\n"

test "a box that has lost its closing bracket is reported" with scenarios {
  expect_result("backup:\n>>-BACKUP--[target--><\n\nexample: BACKUP TAPE\n", CommandResult {
    exit_code: 1,
    stdout: unchecked(4, "BACKUP TAPE", "backup"),
    stderr: "-:2:12: {half_a_box}",
  })
}

test "a box that has lost its opening bracket breaks only its own diagram" with scenarios {
  text =
    "backup:\n►►─BACKUP──target]──►◄\n\ntarget:\n├──TAPE──┤\n\nexample of backup: BACKUP TAPE\n"
  expect_result(text, CommandResult {
    exit_code: 1,
    stdout: "target ::= \"TAPE\"\n" + unchecked(7, "BACKUP TAPE", "backup"),
    stderr: "-:2:12: {half_a_box}",
  })
}

test "a box with track inside it is reported" with scenarios {
  (box, column) = each(("[-l]", 10), ("[c#-x]", 8))
  expect_result("ls:\n>>-ls--{box}--<file>-><\n\nexample: ls -l a\n", CommandResult {
    exit_code: 1,
    stdout: unchecked(4, "ls -l a", "ls"),
    stderr: "-:2:{column}: {half_a_box}",
  })
}

test "brackets are still words if they're alone, in pairs or in quotes" with scenarios {
  text = "index:\n>>-int[]--[--<i>--]]--\"[x\"-><\n\nexample: int[] [ 3 ]] [x\n"
  stdout = """
    index ::= "int[]" "[" <i> "]]" "[x"

    accepted (line 4): int[] [ 3 ]] [x
      index:
        >>#int[]##[##<i>##]]##"[x"#><

    1 example: 1 accepted

    """
  expect_result(text, CommandResult { stdout })
}

test "the commands that are indented under a heading are checked" with scenarios {
  text = """
    {copy_diagram}

    stop:
    >>-STOP-><

    Examples of copy:

        # The usual way
        COPY a TO b

        | File | Place |
        |---|---|
        | a | b |

        COPY a b

    That is all.

        This is indented prose.

    example: STOP
    """
  stdout = """
    {copy_rule}
    stop ::= "STOP"

    accepted (line 10): COPY a TO b
    {copy_complete}

    rejected (line 16): COPY a b
      stopped at word 3, "b": expected "TO"
    {copy_stopped_at_to}

    accepted (line 22): STOP
      stop:
        >>#STOP#><

    3 examples: 2 accepted, 1 rejected

    """
  expect_result(text, CommandResult { exit_code: 1, stdout })
}

test "a diagram may still be named examples" with scenarios {
  text = """
    help:
    >>-HELP--[examples]-><

    examples:
        >>-EXAMPLES-><

    Example of help:
    \tHELP EXAMPLES
    """
  stdout = """
    help ::= "HELP" examples
    examples ::= "EXAMPLES"

    accepted (line 8): HELP EXAMPLES
      help:
        >>#HELP##[examples]#><
      examples:
            >>#EXAMPLES#><

    1 example: 1 accepted

    """
  expect_result(text, CommandResult { stdout })
}

test "a block between two drawings breaks their diagram" with scenarios {
  expect_result("copy:\n>>-COPY-->\n\nExample:\n    COPY a\n\n>--<file>-><\n", CommandResult {
    exit_code: 1,
    stdout: unchecked(5, "COPY a", "copy"),
    stderr: stray_line(5, "copy"),
  })
}

test "a closing fence opens no block, and a block holds no heading" with scenarios {
  text = """
    ```text
    list:
    >>-+------+-><
       '-LIST-'

    example:
    ```
    This is prose.
    ```
    So is this.
    ```

    Examples:
      List everything.
      Example 1:
        LIST
    """
  stdout = """
    list ::= "LIST"?

    accepted (line 6):
      list:
        >>#+######+#><
           '-LIST-'

    accepted (line 16): LIST
      list:
        >>#+------+#><
           '#LIST#'

    2 examples: 2 accepted

    """
  expect_result(text, CommandResult { stdout })
}

const unclosed_fence = "this fence is never closed, so its examples aren't checked\n"

test "an unclosed fence fails the run" with scenarios {
  expect_result("{copy_diagram}\n\nExamples:\n```\nCOPY a\n", CommandResult {
    exit_code: 1,
    stdout: "{copy_rule}\n\nno examples\n",
    stderr: "-:5:1: {unclosed_fence}",
  })
}

test "an unclosed fence doesn't hide that there's no diagram" with scenarios {
  expect_result("Examples:\n```\nCOPY a\n", CommandResult {
    exit_code: 1,
    stderr: "-:2:1: {unclosed_fence}"
      + "railroad: found no diagram. A track starts with >>- and ends with -><\n",
  })
}

test "an unfinished command isn't checked, and an unclosed fence gives none" with scenarios {
  text = """
    {copy_diagram}

    Examples:
      COPY a TO \\

      COPY c TO d

    Examples:
    ````
    COPY e TO f
    ```
    """
  stdout = """
    {copy_rule}

    not checked (line 5): COPY a TO
      it's never finished

    accepted (line 7): COPY c TO d
    {copy_complete}

    2 examples: 1 accepted, 1 not checked

    """
  expect_result(text, CommandResult { exit_code: 1, stdout, stderr: "-:10:1: {unclosed_fence}" })
}

test "a stop in a command of several lines gives the line where its word begins" with scenarios {
  (block, stop) = each(
    ("B \\\nb", `1, "B" (line 5)`),
    ("\\\n\\\nB", `1, "B" (line 7)`),
    ("sql> A 名前名前 \\\nc", `3, "c" (line 6)`),
    ("A b,\\\nc", `3, "," (line 5)`),
    ("A b \"\\\nc\"", `3, " c" (line 5)`),
    ("A \"b \\\nb\" c \\\nd", `3, "c" (line 6)`),
    ("A b c", `3, "c"`),
  )
  with_tool(() => {
    expect report_on("A--<b>", block)[1].starts_with("  stopped at word {stop}: ")
  })
}

test "a session's prompts and output are left out" with scenarios {
  text = """
    {copy_diagram}

    Example 1:
    ```console
    $ COPY \\
        #notes \\
        TO b
    Copied to C:\\
    tsm> COPY c TO d;
    1 file copied;
    ```
    """
  stdout = """
    {copy_rule}

    accepted (line 6): COPY #notes TO b
    {copy_complete}

    accepted (line 10): COPY c TO d
    {copy_complete}

    2 examples: 2 accepted

    """
  expect_result(text, CommandResult { stdout })
}

test "statements run over several lines, up to their semicolons" with scenarios {
  text = """
    select:
               .-,--------.
               V          |
    >>-SELECT----<column>-+--FROM--<table>-><

    Examples:
      -- One comma too many.
      SELECT name,
        FROM people;
      SELECT name,
        -- in years;
        age
      FROM people ;
      SELECT name
      FROM

      SELECT age FROM pets
    """
  stdout = """
    select ::= "SELECT" <column> ("," <column>)* "FROM" <table>

    rejected (line 8): SELECT name, FROM people
      stopped at word 5, "people" (line 9): expected one of ",", "FROM"
      select:
                   .#,########.
                   V          #
        >>#SELECT####<column>#X--FROM--<table>-><

    accepted (line 10): SELECT name, age FROM people
      select:
                   .#,########.
                   V          #
        >>#SELECT####<column>#+##FROM##<table>#><

    rejected (line 14): SELECT name FROM
      ran out of words: expected <table>
      select:
                   .-,--------.
                   V          |
        >>#SELECT####<column>#+##FROM#X<table>-><

    accepted (line 17): SELECT age FROM pets
      select:
                   .-,--------.
                   V          |
        >>#SELECT####<column>#+##FROM##<table>#><

    4 examples: 2 accepted, 2 rejected

    """
  expect_result(text, CommandResult { exit_code: 1, stdout })
}

test "a section of examples has its fenced blocks, but not another heading's" with scenarios {
  text = """
    {copy_diagram}

    ## Examples

    Copy one file:

    ```sh
    # Example 1
    COPY a TO b
    ```

    Example of commit:

    ```
    COMMIT;
    ```

    And another file:

    ~~~
    COPY c TO d
    ~~~

    ## Committing

    ```
    Not an example.
    ```

    commit:
    >>-COMMIT--;-><
    """
  stdout = """
    {copy_rule}
    commit ::= "COMMIT" ";"

    accepted (line 10): COPY a TO b
    {copy_complete}

    accepted (line 16): COMMIT;
      commit:
        >>#COMMIT##;#><

    accepted (line 22): COPY c TO d
    {copy_complete}

    3 examples: 3 accepted

    """
  expect_result(text, CommandResult { stdout })
}

test "one final semicolon is left off, unless the command is accepted with it" with scenarios {
  (track, block, title) = each(
    ("A--;", "A ;", "accepted (line 5): A ;"),
    ("A--;", "A;;", "accepted (line 5): A;"),
    ("A--;", "B;", "rejected (line 5): B"),
    ("A", "A\n;", "accepted (line 5): A"),
    ("A", "A;;", "rejected (line 5): A;"),
    ("", ";", "accepted (line 5):"),
    ("A", "\"A;", "not checked (line 5): \"A"),
    ("A--;", "A; \\", "not checked (line 5): A"),
  )
  with_tool(() => { expect report_on(track, block)[0] == title })
}

test "an example line and --example keep their semicolons, and --example replaces blocks"
    with scenarios {
  text = "x:\n>>-A-><\nexample: A;\nExamples:\n  A"
  with_tool(() => {
    expect run_command("-", input: text).stdout.contains("\nrejected (line 3): A;\n")
    stdout = run_command("- -e A;", input: text).stdout
    expect stdout.contains("\nrejected: A;\n") and stdout.ends_with("\n1 example: 1 rejected\n")
  })
}

test "a placeholder takes a string, whatever it holds" with scenarios {
  text = """
    insert:
               .-,-------.
               V         |
    >>-INSERT----<value>-+--INTO--<table>-><

    example: INSERT 'John Smith' INTO people
    example: INSERT 'a,b' INTO people
    example: INSERT '(x); y = z',',' INTO people
    """
  stdout = """
    insert ::= "INSERT" <value> ("," <value>)* "INTO" <table>

    accepted (line 6): INSERT 'John Smith' INTO people
      insert:
                   .-,-------.
                   V         |
        >>#INSERT####<value>#+##INTO##<table>#><

    accepted (line 7): INSERT 'a,b' INTO people
      insert:
                   .-,-------.
                   V         |
        >>#INSERT####<value>#+##INTO##<table>#><

    accepted (line 8): INSERT '(x); y = z',',' INTO people
      insert:
                   .#,#######.
                   V         #
        >>#INSERT####<value>#+##INTO##<table>#><

    3 examples: 3 accepted

    """
  expect_result(text, CommandResult { stdout })
}

test "a keyword doesn't take a string, and a stop shows it whole" with scenarios {
  text = """
    {copy_diagram}

    example: COPY 'TO' TO b
    example: COPY a 'TO' b
    example: COPY 'a b' 'c, d'
    example: COPY 'a TO b'
    """
  stdout = """
    {copy_rule}

    accepted (line 4): COPY 'TO' TO b
    {copy_complete}

    rejected (line 5): COPY a 'TO' b
      stopped at word 3, "'TO'": expected "TO"
    {copy_stopped_at_to}

    rejected (line 6): COPY 'a b' 'c, d'
      stopped at word 3, "'c, d'": expected "TO"
    {copy_stopped_at_to}

    rejected (line 7): COPY 'a TO b'
      ran out of words: expected "TO"
    {copy_stopped_at_to}

    4 examples: 1 accepted, 3 rejected

    """
  expect_result(text, CommandResult { exit_code: 1, stdout })
}

test "a string may be empty, or hold a doubled quote or a backslash" with scenarios {
  text = """
    set:
    >>-SET--<name>--=--<value>-><

    example: SET name='O''Brien, Pat'
    example: SET name=''
    example: SET 'my dir'='C:\\'
    example: SET o'clock = five's
    """
  stdout = """
    set ::= "SET" <name> "=" <value>

    accepted (line 4): SET name='O''Brien, Pat'
      set:
        >>#SET##<name>##=##<value>#><

    accepted (line 5): SET name=''
      set:
        >>#SET##<name>##=##<value>#><

    accepted (line 6): SET 'my dir'='C:\\'
      set:
        >>#SET##<name>##=##<value>#><

    accepted (line 7): SET o'clock = five's
      set:
        >>#SET##<name>##=##<value>#><

    4 examples: 4 accepted

    """
  expect_result(text, CommandResult { stdout })
}

test "a string may hold a double quote, and have text after it" with scenarios {
  text = """
    {copy_diagram}

    example: COPY '5" disk' TO "the '90s"
    example: COPY 'my notes'.txt TO b
    example: COPY a 'it''s b'.txt
    """
  stdout = """
    {copy_rule}

    accepted (line 4): COPY '5" disk' TO "the '90s"
    {copy_complete}

    accepted (line 5): COPY 'my notes'.txt TO b
    {copy_complete}

    rejected (line 6): COPY a 'it''s b'.txt
      stopped at word 3, "'it''s b'.txt": expected "TO"
    {copy_stopped_at_to}

    3 examples: 2 accepted, 1 rejected

    """
  expect_result(text, CommandResult { exit_code: 1, stdout })
}

test "an example whose string is never closed isn't checked" with scenarios {
  text = """
    {copy_diagram}

    example: COPY 'a TO b
    example: COPY a TO 'b''
    example: COPY a TO b'
    """
  stdout = """
    {copy_rule}

    not checked (line 4): COPY 'a TO b
      a quote is never closed

    not checked (line 5): COPY a TO 'b''
      a quote is never closed

    accepted (line 6): COPY a TO b'
    {copy_complete}

    3 examples: 1 accepted, 2 not checked

    """
  expect_result(text, CommandResult { exit_code: 1, stdout })
}

test "a string may run over the lines of a command" with scenarios {
  text = """
    insert:
               .-,-------.
               V         |
    >>-INSERT----<value>-+--INTO--<table>-><

    Examples:
      INSERT 'one; two
        three' INTO notes;
      INSERT 'a, b'
        'c
        d' INTO notes;
    """
  stdout = """
    insert ::= "INSERT" <value> ("," <value>)* "INTO" <table>

    accepted (line 7): INSERT 'one; two three' INTO notes
      insert:
                   .-,-------.
                   V         |
        >>#INSERT####<value>#+##INTO##<table>#><

    rejected (line 9): INSERT 'a, b' 'c d' INTO notes
      stopped at word 3, "'c d'" (line 10): expected one of ",", "INTO"
      insert:
                   .-,-------.
                   V         |
        >>#INSERT####<value>#X--INTO--<table>-><

    2 examples: 1 accepted, 1 rejected

    """
  expect_result(text, CommandResult { exit_code: 1, stdout })
}

test "--example may have strings" with scenarios {
  stdout = """
    {copy_rule}

    accepted: COPY 'a  b' TO '(c)'
    {copy_complete}

    1 example: 1 accepted

    """
  with_tool(() => {
    expect run_command(`- -e "COPY 'a  b' TO '(c)'"`, input: copy_diagram)
      == CommandResult { stdout }
  })
}

test "quoted text that would open a string is still accepted bare" with scenarios {
  (track, example) = each(
    (`A--"'"`, "A '"),
    (`"'"--<a>--"'"`, "' a '"),
    (`"'tis"--<a>`, "'tis 'a, b'"),
    (`"a='"--<a>`, "a=' b"),
    (`"'"--<a>--<b>`, `"'" ' a' b`),
    (`"'"--<a>`, "' 'a b'"),
  )
  with_tool(() => {
    expect report_on(track, example)[0] == "accepted (line 5): {example}"
  })
}

// This is the limit that README.md gives.
test "an example can't have the same bare text both for a track and to open a string"
    with scenarios {
  (example, verdict) = each(("'a b' 'a", "not checked"), (`'a b' "'a"`, "accepted"))
  with_tool(() => {
    expect report_on(`<a>--"'a"`, example)[0] == "{verdict} (line 5): {example}"
  })
}

test "a track's quoted text changes nothing for an example that it doesn't accept" with scenarios {
  (track, example, reason) = each(
    (`<a>--"'"`, "' '", `ran out of words: expected "'"`),
    (`<a>--<b>--"'"`, "' a '", "ran out of words: expected <b>"),
    (`A--"'"`, "B '", "a quote is never closed"),
    (`"'"--<a>`, "'a", "a quote is never closed"),
    (`<a>--=--"'"`, "a='", "a quote is never closed"),
    (`'tis`, "'tis", "a quote is never closed"),
  )
  with_tool(() => { expect report_on(track, example)[1] == "  {reason}" })
}

test "a heading whose block is skipped fails the run" with scenarios {
  skipped = each("### Basic\n\n```\njunk\n```", "    junk", "```\n# COPY a TO b\n```")
  expect_result("{copy_diagram}\n\n## Examples\n\n{skipped}\n", CommandResult {
    exit_code: 1,
    stdout: "{copy_rule}\n\nno examples\n",
    stderr: heading_without_examples(4),
  })
}

test "an example of the next diagram doesn't make up for a heading that gets none" with scenarios {
  text = "{copy_diagram}\n\nExamples:\n    # COPY a b\n\nstop:\n>>-STOP-><\n\nexample: STOP\n"
  stdout = """
    {copy_rule}
    stop ::= "STOP"

    accepted (line 10): STOP
      stop:
        >>#STOP#><

    1 example: 1 accepted

    """
  expect_result(text, CommandResult { exit_code: 1, stdout, stderr: heading_without_examples(4) })
}

test "a heading that gets no examples is reported even with --example" with scenarios {
  with_tool(() => {
    ran = run_command(`- -e "COPY a TO b"`, input: "{copy_diagram}\n\n  Examples:\n")
    expect ran.stdout.ends_with("\n1 example: 1 accepted\n")
    expect ran.exit_code == 1 and ran.stderr == heading_without_examples(4)
  })
}

test "a heading isn't reported if an example follows it, or if it names a drawing" with scenarios {
  text = """
    {copy_diagram}

    ## Examples

    ### Basic

    Example 1:

        COPY a TO b

    ## Help

    Examples:
    >>-EXAMPLES-><
    """
  stdout = """
    {copy_rule}
    Examples ::= "EXAMPLES"

    accepted (line 10): COPY a TO b
    {copy_complete}

    1 example: 1 accepted

    """
  expect_result(text, CommandResult { stdout })
}

test "examples can name a diagram that has a colon in its name" with scenarios {
  text = """
    db:
    >>-db--<arg>-><

    db:migrate:
    >>-db:migrate--<version>-><

    example of db:migrate: db:migrate 3
    example of db:db x

    Examples of db:migrate:

        db junk

    ## Examples of db:seed

    ```
    db:seed
    ```
    """
  stdout = """
    db ::= "db" <arg>
    db:migrate ::= "db:migrate" <version>

    accepted (line 7): db:migrate 3
      db:migrate:
        >>#db:migrate##<version>#><

    accepted (line 8): db x
      db:
        >>#db##<arg>#><

    rejected (line 12): db junk
      stopped at word 1, "db": expected "db:migrate"
      db:migrate:
        >>Xdb:migrate--<version>-><

    not checked (line 17): db:seed
      there's no diagram named db:seed

    4 examples: 2 accepted, 1 rejected, 1 not checked

    """
  expect_result(text, CommandResult { exit_code: 1, stdout })
}

const no_placeholder =
  "this < opens no placeholder. " + "Use a plain name, such as <when>, or put the text in quotes\n"

test "a placeholder after = is reported if it has a sign that it can't hold" with scenarios {
  expect_result("ls:\n►►──ls──--color=<on|off>──►◄\n\nexample: ls --color=on\n", CommandResult {
    exit_code: 1,
    stdout: unchecked(4, "ls --color=on", "ls"),
    stderr: "-:2:17: {no_placeholder}",
  })
}

test "=< is refused unless it's quoted or opens a placeholder" with scenarios {
  text = """
    nice:
    >>-nice--level=<-20..19>-><

    less:
    >>-k=<n>--"=<"--<m>-><

    example: k=1 =< 2
    """
  stdout = """
    less ::= "k" "=" <n> "=" "<" <m>

    accepted (line 7): k=1 =< 2
      less:
        >>#k=<n>##"=<"##<m>#><

    1 example: 1 accepted

    """
  expect_result(text, CommandResult { exit_code: 1, stdout, stderr: "-:2:16: {no_placeholder}" })
}

test "two comparisons aren't the ends of a placeholder" with scenarios {
  text = """
    check:
    >>-CHECK--a <= b AND c >= d-><

    example: CHECK a <= b AND c >= d
    example: CHECK a junk = d

    rule:
    ►►──x <= max => ok──►◄
    """
  stdout = """
    check ::= "CHECK" "a" "<=" "b" "AND" "c" ">=" "d"
    rule ::= "x" "<=" "max" "=" ">" "ok"

    accepted (line 4): CHECK a <= b AND c >= d
      check:
        >>#CHECK##a <= b AND c >= d#><

    rejected (line 5): CHECK a junk = d
      stopped at word 3, "junk": expected "<="
      check:
        >>#CHECK##aX<= b AND c >= d-><

    2 examples: 1 accepted, 1 rejected

    """
  expect_result(text, CommandResult { exit_code: 1, stdout })
}

test "a loop's arrow may stand where it leaves the track, as a branch's may" with scenarios {
  text = """
    list:
       .---,----.
       |        ^
    >>-+-<file>-+-><

    example: a, b

    below:
    ►►─┬─<file>─┬─►◄
       │        ▼
       ╰───,────╯

    example: a, b

    either:
    >>-+-a-+-><
       V   |
       '-b-'
    """
  stdout = """
    list ::= <file> ("," <file>)*
    below ::= <file> ("," <file>)*
    either ::= "a" | "b"

    accepted (line 6): a, b
      list:
           .###,####.
           #        ^
        >>#+#<file>#+#><

    accepted (line 13): a, b
      below:
        ►►━┳━<file>━┳━►◄
           ┃        ▼
           ┗━━━,━━━━┛

    2 examples: 2 accepted

    """
  expect_result(text, CommandResult { stdout })
}

test "an example that avoids a missing diagram is accepted, and one that needs it says so"
    with scenarios {
  text = """
    backup:
    >>-BACKUP--+-TAPE----+-><
               '-[cloud]-'

    example: BACKUP TAPE
    example: BACKUP S3
    """
  stdout = """
    backup ::= "BACKUP" ("TAPE" | cloud)

    accepted (line 5): BACKUP TAPE
      backup:
        >>#BACKUP##+#TAPE####+#><
                   '-[cloud]-'

    rejected (line 6): BACKUP S3
      stopped at word 2, "S3": expected one of "TAPE", cloud (which is missing or broken)
      backup:
        >>#BACKUP##X-TAPE----+-><
                   '-[cloud]-'

    2 examples: 1 accepted, 1 rejected

    """
  stderr = "-:3:14: there's no diagram named cloud\n"
  expect_result(text, CommandResult { exit_code: 1, stdout, stderr })
}

test "a path goes straight over a crossing, and only its own track is heavy there" with scenarios {
  text = """
    move:
    >>─┬─GET─╮ ╭─TO─┬─><
       ╰─PUT─┼─╯    │
             ╰─FROM─╯

    example: PUT TO
    example: GET TO
    """
  stdout = """
    move ::= "GET" "FROM" | "PUT" "TO"

    accepted (line 6): PUT TO
      move:
        >>━┱─GET─╮ ┏━TO━┯━><
           ┗━PUT━┿━┛    │
                 ╰─FROM─╯

    rejected (line 7): GET TO
      stopped at word 2, "TO": expected "FROM"
      move:
        >>━┯━GET━┓ ╭─TO─┬─><
           ╰─PUT─╂─╯    │
                 ┗✗FROM─╯

    2 examples: 1 accepted, 1 rejected

    """
  expect_result(text, CommandResult { exit_code: 1, stdout })
}

test "left recursion and a loop that consumes nothing are traced" with scenarios {
  text = """
    sum:
    >>-+-[sum]--"+"-+--<n>-><
       '------------'

    example: 1 + 2 + 3

    idle:
       .-<-.
    >>-+---+--GO-><

    example: GO
    """
  stdout = """
    sum ::= (sum "+")? <n>
    idle ::= "GO"

    accepted (line 5): 1 + 2 + 3
      sum:
        >>#+#[sum]##"+"#+##<n>#><
           '############'

    accepted (line 11): GO
      idle:
           .-<-.
        >>#+###+##GO#><

    2 examples: 2 accepted

    """
  expect_result(text, CommandResult { stdout })
}

test "--diagram may spell a name with a space, and --example replaces even a wrong block"
    with scenarios {
  text = """
    stop:
    >>-STOP-><

    copy file:
    |--COPY--<file>--|

    Examples:
        junk
    """
  stdout = """
    stop ::= "STOP"
    copy-file ::= "COPY" <file>

    accepted: COPY a
      copy-file:
        ###COPY##<file>###

    rejected: COPY a;
      stopped at word 3, ";": expected the end
      copy-file:
        ###COPY##<file>##X

    2 examples: 1 accepted, 1 rejected

    """
  with_tool(() => {
    expect run_command(`- -d "copy file" -e "COPY a" -e "COPY a;"`, input: text)
      == CommandResult { exit_code: 1, stdout }
  })
}

test "a command is read a second time with and without its semicolon" with scenarios {
  text = """
    quote:
    >>-QUOTE--"'"--<text>-><

    Examples:
        QUOTE ' 'a b';
        UNQUOTE ' a;
    """
  stdout = """
    quote ::= "QUOTE" "'" <text>

    accepted (line 5): QUOTE ' 'a b'
      quote:
        >>#QUOTE##"'"##<text>#><

    not checked (line 6): UNQUOTE ' a
      a quote is never closed

    2 examples: 1 accepted, 1 not checked

    """
  expect_result(text, CommandResult { exit_code: 1, stdout })
}

test "a long part of a loop gets a rule of its own, and a box may have a frame" with scenarios {
  text = """
    grant:
       ╭───────────────◄─;────────────────────╮
       │                             ┌──────┐ │
    ►►─┴─GRANT a b c d e f g─ON──────┤ item ├─┴─►◄
                                     └──────┘

    item:
    ├──<name>──┤
    """
  stdout = """
    grant ::= grant#1 (";" grant#1)*
    grant#1 ::= "GRANT" "a" "b" "c" "d" "e" "f" "g" "ON" item
    item ::= <name>

    no examples

    """
  expect_result(text, CommandResult { stdout })
}

test "arrows and operators may touch placeholders" with scenarios {
  text = """
    copy:
    >>-->COPY--><file>-->TO--<place>>--><

    list:
    >>-+-<item>-+-><
       '-<<sep>-'

    test:
    >>-<a> <= <b> >= <c>--<(0,1]>-><
    """
  stdout = """
    {copy_rule}
    list ::= <item> (<sep> <item>)*
    test ::= <a> "<=" <b> ">=" <c> <(0,1]>

    no examples

    """
  expect_result(text, CommandResult { stdout })
}

test "a diagram with an unclear junction or a name that's taken checks no example" with scenarios {
  text = """
    pick:
       .-,---.
       V     |
    >>-+-a-+-+-><
       '-b-'

    example: a

    stop:
    >>-STOP-><

    stop:
    >>-HALT-><

    example: HALT
    """
  stdout = """
    stop ::= "STOP"

    not checked (line 7): a
      the diagram pick is broken

    not checked (line 15): HALT
      it has no diagram

    2 examples: 2 not checked

    """
  stderr = "-:4:4: can't tell if the arrow joins this track or crosses it\n"
    + "-:13:1: there's already a diagram named stop\n"
  expect_result(text, CommandResult { exit_code: 1, stdout, stderr })
}
