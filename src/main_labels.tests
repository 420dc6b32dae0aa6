// Runs the real main on quoted text, square brackets and angle brackets.
import server/scenarios { CommandResult }
import ./main { copy_rule, expect_result, unchecked }

const listing = "ls:\n>>-ls--\"--color=auto\"-><\n\n"

const half_a_box = "this is half a box. If it's meant as a word, put it in quotes\n"

const no_placeholder =
  "this < opens no placeholder. " + "Use a plain name, such as <when>, or put the text in quotes\n"

test "a quoted option accepts the same text in an example" with scenarios {
  stdout = """
    ls ::= "ls" "--color" "=" "auto"

    accepted (line 4): ls --color=auto
      ls:
        >>#ls##"--color=auto"#><

    1 example: 1 accepted

    """
  expect_result("{listing}example: ls --color=auto\n", CommandResult { stdout })
}

test "a stop is marked before a quoted option, or on one of its later words" with scenarios {
  text = "{listing}example: ls --color=never\nexample: ls --colour=auto\n"
  stdout = """
    ls ::= "ls" "--color" "=" "auto"

    rejected (line 4): ls --color=never
      stopped at word 4, "never": expected "auto"
      ls:
        >>#ls##"--color=Xuto"-><

    rejected (line 5): ls --colour=auto
      stopped at word 2, "--colour": expected "--color"
      ls:
        >>#ls#X"--color=auto"-><

    2 examples: 2 rejected

    """
  expect_result(text, CommandResult { exit_code: 1, stdout })
}

test "a quoted operator matches the bare one, and not one that the example quotes" with scenarios {
  text = "set:\n►►─SET──<v>──\"+=\"──<n>─►◄\n\nexample: SET a += 1\nexample: SET a \"+=\" 1\n"
  stdout = """
    set ::= "SET" <v> "+" "=" <n>

    accepted (line 4): SET a += 1
      set:
        ►►━SET━━<v>━━"+="━━<n>━►◄

    rejected (line 5): SET a "+=" 1
      stopped at word 3, "+=": expected "+"
      set:
        ►►━SET━━<v>━✗"+="──<n>─►◄

    2 examples: 1 accepted, 1 rejected

    """
  expect_result(text, CommandResult { exit_code: 1, stdout })
}

test "quoted text is only words, and is just one if it's empty or has a space" with scenarios {
  text = """
    test:
    >>-"COUNT(*)"--"<="--"<n>,[m]"--"read only"--""-><

    example: COUNT(*) <= <n>,[m] "read only" ""
    """
  stdout = """
    test ::= "COUNT" "(" "*" ")" "<=" "<n>" "," "[m]" "read only" ""

    accepted (line 4): COUNT(*) <= <n>,[m] "read only" ""
      test:
        >>#"COUNT(*)"##"<="##"<n>,[m]"##"read only"##""#><

    1 example: 1 accepted

    """
  expect_result(text, CommandResult { stdout })
}

test "a box that has lost its closing bracket is reported" with scenarios {
  expect_result("backup:\n>>-BACKUP--[target--><\n\nexample: BACKUP TAPE\n", CommandResult {
    exit_code: 1,
    stdout: unchecked(4, "BACKUP TAPE", "backup"),
    stderr: "-:2:12: {half_a_box}",
  })
}

test "a box that has lost its opening bracket breaks only its own diagram" with scenarios {
  text =
    "backup:\n►►─BACKUP──target]──►◄\n\ntarget:\n├──TAPE──┤\n\nexample of backup: BACKUP TAPE\n"
  expect_result(text, CommandResult {
    exit_code: 1,
    stdout: "target ::= \"TAPE\"\n" + unchecked(7, "BACKUP TAPE", "backup"),
    stderr: "-:2:12: {half_a_box}",
  })
}

test "a box with track inside it is reported" with scenarios {
  (box, column) = each(("[-l]", 10), ("[c#-x]", 8))
  expect_result("ls:\n>>-ls--{box}--<file>-><\n\nexample: ls -l a\n", CommandResult {
    exit_code: 1,
    stdout: unchecked(4, "ls -l a", "ls"),
    stderr: "-:2:{column}: {half_a_box}",
  })
}

test "brackets are still words if they're alone, in pairs or in quotes" with scenarios {
  text = "index:\n>>-int[]--[--<i>--]]--\"[x\"-><\n\nexample: int[] [ 3 ]] [x\n"
  stdout = """
    index ::= "int[]" "[" <i> "]]" "[x"

    accepted (line 4): int[] [ 3 ]] [x
      index:
        >>#int[]##[##<i>##]]##"[x"#><

    1 example: 1 accepted

    """
  expect_result(text, CommandResult { stdout })
}

test "arrows and operators may touch placeholders" with scenarios {
  text = """
    copy:
    >>-->COPY--><file>-->TO--<place>>--><

    list:
    >>-+-<item>-+-><
       '-<<sep>-'

    test:
    >>-<a> <= <b> >= <c>--<(0,1]>-><
    """
  stdout = """
    {copy_rule}
    list ::= <item> (<sep> <item>)*
    test ::= <a> "<=" <b> ">=" <c> <(0,1]>

    no examples

    """
  expect_result(text, CommandResult { stdout })
}

test "a placeholder after = is reported if it has a sign that it can't hold" with scenarios {
  expect_result("ls:\n►►──ls──--color=<on|off>──►◄\n\nexample: ls --color=on\n", CommandResult {
    exit_code: 1,
    stdout: unchecked(4, "ls --color=on", "ls"),
    stderr: "-:2:17: {no_placeholder}",
  })
}

test "=< is refused unless it's quoted or opens a placeholder" with scenarios {
  text = """
    nice:
    >>-nice--level=<-20..19>-><

    less:
    >>-k=<n>--"=<"--<m>-><

    example: k=1 =< 2
    """
  stdout = """
    less ::= "k" "=" <n> "=" "<" <m>

    accepted (line 7): k=1 =< 2
      less:
        >>#k=<n>##"=<"##<m>#><

    1 example: 1 accepted

    """
  expect_result(text, CommandResult { exit_code: 1, stdout, stderr: "-:2:16: {no_placeholder}" })
}

test "two comparisons aren't the ends of a placeholder" with scenarios {
  text = """
    check:
    >>-CHECK--a <= b AND c >= d-><

    example: CHECK a <= b AND c >= d
    example: CHECK a junk = d

    rule:
    ►►──x <= max => ok──►◄
    """
  stdout = """
    check ::= "CHECK" "a" "<=" "b" "AND" "c" ">=" "d"
    rule ::= "x" "<=" "max" "=" ">" "ok"

    accepted (line 4): CHECK a <= b AND c >= d
      check:
        >>#CHECK##a <= b AND c >= d#><

    rejected (line 5): CHECK a junk = d
      stopped at word 3, "junk": expected "<="
      check:
        >>#CHECK##aX<= b AND c >= d-><

    2 examples: 1 accepted, 1 rejected

    """
  expect_result(text, CommandResult { exit_code: 1, stdout })
}
