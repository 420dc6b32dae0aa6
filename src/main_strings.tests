// Runs the real main on strings, and on an example's second reading.
import server/scenarios { CommandResult, run_command }
import ./main {
  copy_complete, copy_diagram, copy_rule, copy_stopped_at_to, expect_result, report_on, with_tool,
}

test "a placeholder takes a string, whatever it holds" with scenarios {
  text = """
    insert:
               .-,-------.
               V         |
    >>-INSERT----<value>-+--INTO--<table>-><

    example: INSERT 'John Smith' INTO people
    example: INSERT 'a,b' INTO people
    example: INSERT '(x); y = z',',' INTO people
    """
  stdout = """
    insert ::= "INSERT" <value> ("," <value>)* "INTO" <table>

    accepted (line 6): INSERT 'John Smith' INTO people
      insert:
                   .-,-------.
                   V         |
        >>#INSERT####<value>#+##INTO##<table>#><

    accepted (line 7): INSERT 'a,b' INTO people
      insert:
                   .-,-------.
                   V         |
        >>#INSERT####<value>#+##INTO##<table>#><

    accepted (line 8): INSERT '(x); y = z',',' INTO people
      insert:
                   .#,#######.
                   V         #
        >>#INSERT####<value>#+##INTO##<table>#><

    3 examples: 3 accepted

    """
  expect_result(text, CommandResult { stdout })
}

test "a keyword doesn't take a string, and a stop shows it whole" with scenarios {
  text = """
    {copy_diagram}

    example: COPY 'TO' TO b
    example: COPY a 'TO' b
    example: COPY 'a b' 'c, d'
    example: COPY 'a TO b'
    """
  stdout = """
    {copy_rule}

    accepted (line 4): COPY 'TO' TO b
    {copy_complete}

    rejected (line 5): COPY a 'TO' b
      stopped at word 3, "'TO'": expected "TO"
    {copy_stopped_at_to}

    rejected (line 6): COPY 'a b' 'c, d'
      stopped at word 3, "'c, d'": expected "TO"
    {copy_stopped_at_to}

    rejected (line 7): COPY 'a TO b'
      ran out of words: expected "TO"
    {copy_stopped_at_to}

    4 examples: 1 accepted, 3 rejected

    """
  expect_result(text, CommandResult { exit_code: 1, stdout })
}

test "a string may be empty, or hold a doubled quote or a backslash" with scenarios {
  text = """
    set:
    >>-SET--<name>--=--<value>-><

    example: SET name='O''Brien, Pat'
    example: SET name=''
    example: SET 'my dir'='C:\\'
    example: SET o'clock = five's
    """
  stdout = """
    set ::= "SET" <name> "=" <value>

    accepted (line 4): SET name='O''Brien, Pat'
      set:
        >>#SET##<name>##=##<value>#><

    accepted (line 5): SET name=''
      set:
        >>#SET##<name>##=##<value>#><

    accepted (line 6): SET 'my dir'='C:\\'
      set:
        >>#SET##<name>##=##<value>#><

    accepted (line 7): SET o'clock = five's
      set:
        >>#SET##<name>##=##<value>#><

    4 examples: 4 accepted

    """
  expect_result(text, CommandResult { stdout })
}

test "a string may hold a double quote, and have text after it" with scenarios {
  text = """
    {copy_diagram}

    example: COPY '5" disk' TO "the '90s"
    example: COPY 'my notes'.txt TO b
    example: COPY a 'it''s b'.txt
    """
  stdout = """
    {copy_rule}

    accepted (line 4): COPY '5" disk' TO "the '90s"
    {copy_complete}

    accepted (line 5): COPY 'my notes'.txt TO b
    {copy_complete}

    rejected (line 6): COPY a 'it''s b'.txt
      stopped at word 3, "'it''s b'.txt": expected "TO"
    {copy_stopped_at_to}

    3 examples: 2 accepted, 1 rejected

    """
  expect_result(text, CommandResult { exit_code: 1, stdout })
}

test "an example whose string is never closed isn't checked" with scenarios {
  text = """
    {copy_diagram}

    example: COPY 'a TO b
    example: COPY a TO 'b''
    example: COPY a TO b'
    """
  stdout = """
    {copy_rule}

    not checked (line 4): COPY 'a TO b
      a quote is never closed

    not checked (line 5): COPY a TO 'b''
      a quote is never closed

    accepted (line 6): COPY a TO b'
    {copy_complete}

    3 examples: 1 accepted, 2 not checked

    """
  expect_result(text, CommandResult { exit_code: 1, stdout })
}

test "a string may run over the lines of a command" with scenarios {
  text = """
    insert:
               .-,-------.
               V         |
    >>-INSERT----<value>-+--INTO--<table>-><

    Examples:
      INSERT 'one; two
        three' INTO notes;
      INSERT 'a, b'
        'c
        d' INTO notes;
    """
  stdout = """
    insert ::= "INSERT" <value> ("," <value>)* "INTO" <table>

    accepted (line 7): INSERT 'one; two three' INTO notes
      insert:
                   .-,-------.
                   V         |
        >>#INSERT####<value>#+##INTO##<table>#><

    rejected (line 9): INSERT 'a, b' 'c d' INTO notes
      stopped at word 3, "'c d'" (line 10): expected one of ",", "INTO"
      insert:
                   .-,-------.
                   V         |
        >>#INSERT####<value>#X--INTO--<table>-><

    2 examples: 1 accepted, 1 rejected

    """
  expect_result(text, CommandResult { exit_code: 1, stdout })
}

test "--example may have strings" with scenarios {
  stdout = """
    {copy_rule}

    accepted: COPY 'a  b' TO '(c)'
    {copy_complete}

    1 example: 1 accepted

    """
  with_tool(() => {
    expect run_command(`- -e "COPY 'a  b' TO '(c)'"`, input: copy_diagram)
      == CommandResult { stdout }
  })
}

test "quoted text that would open a string is still accepted bare" with scenarios {
  (track, example) = each(
    (`A--"'"`, "A '"),
    (`"'"--<a>--"'"`, "' a '"),
    (`"'tis"--<a>`, "'tis 'a, b'"),
    (`"a='"--<a>`, "a=' b"),
    (`"'"--<a>--<b>`, `"'" ' a' b`),
    (`"'"--<a>`, "' 'a b'"),
  )
  with_tool(() => {
    expect report_on(track, example)[0] == "accepted (line 5): {example}"
  })
}

test "a command is read a second time with and without its semicolon" with scenarios {
  text = """
    quote:
    >>-QUOTE--"'"--<text>-><

    Examples:
        QUOTE ' 'a b';
        UNQUOTE ' a;
    """
  stdout = """
    quote ::= "QUOTE" "'" <text>

    accepted (line 5): QUOTE ' 'a b'
      quote:
        >>#QUOTE##"'"##<text>#><

    not checked (line 6): UNQUOTE ' a
      a quote is never closed

    2 examples: 1 accepted, 1 not checked

    """
  expect_result(text, CommandResult { exit_code: 1, stdout })
}

// This is the limit that README.md gives.
test "an example can't have the same bare text both for a track and to open a string"
    with scenarios {
  (example, verdict) = each(("'a b' 'a", "not checked"), (`'a b' "'a"`, "accepted"))
  with_tool(() => {
    expect report_on(`<a>--"'a"`, example)[0] == "{verdict} (line 5): {example}"
  })
}

test "a track's quoted text changes nothing for an example that it doesn't accept" with scenarios {
  (track, example, reason) = each(
    (`<a>--"'"`, "' '", `ran out of words: expected "'"`),
    (`<a>--<b>--"'"`, "' a '", "ran out of words: expected <b>"),
    (`A--"'"`, "B '", "a quote is never closed"),
    (`"'"--<a>`, "'a", "a quote is never closed"),
    (`<a>--=--"'"`, "a='", "a quote is never closed"),
    (`'tis`, "'tis", "a quote is never closed"),
  )
  with_tool(() => { expect report_on(track, example)[1] == "  {reason}" })
}
