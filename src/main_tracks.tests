// Runs the real main on branches, loops, crossings and boxes.
import server/scenarios { CommandResult }
import ./main { expect_result }

test "a path goes straight over a crossing, and only its own track is heavy there" with scenarios {
  text = """
    move:
    >>─┬─GET─╮ ╭─TO─┬─><
       ╰─PUT─┼─╯    │
             ╰─FROM─╯

    example: PUT TO
    example: GET TO
    """
  stdout = """
    move ::= "GET" "FROM" | "PUT" "TO"

    accepted (line 6): PUT TO
      move:
        >>━┱─GET─╮ ┏━TO━┯━><
           ┗━PUT━┿━┛    │
                 ╰─FROM─╯

    rejected (line 7): GET TO
      stopped at word 2, "TO": expected "FROM"
      move:
        >>━┯━GET━┓ ╭─TO─┬─><
           ╰─PUT─╂─╯    │
                 ┗✗FROM─╯

    2 examples: 1 accepted, 1 rejected

    """
  expect_result(text, CommandResult { exit_code: 1, stdout })
}

test "a loop's arrow may stand where it leaves the track, as a branch's may" with scenarios {
  text = """
    list:
       .---,----.
       |        ^
    >>-+-<file>-+-><

    example: a, b

    below:
    ►►─┬─<file>─┬─►◄
       │        ▼
       ╰───,────╯

    example: a, b

    either:
    >>-+-a-+-><
       V   |
       '-b-'
    """
  stdout = """
    list ::= <file> ("," <file>)*
    below ::= <file> ("," <file>)*
    either ::= "a" | "b"

    accepted (line 6): a, b
      list:
           .###,####.
           #        ^
        >>#+#<file>#+#><

    accepted (line 13): a, b
      below:
        ►►━┳━<file>━┳━►◄
           ┃        ▼
           ┗━━━,━━━━┛

    2 examples: 2 accepted

    """
  expect_result(text, CommandResult { stdout })
}

test "left recursion and a loop that consumes nothing are traced" with scenarios {
  text = """
    sum:
    >>-+-[sum]--"+"-+--<n>-><
       '------------'

    example: 1 + 2 + 3

    idle:
       .-<-.
    >>-+---+--GO-><

    example: GO
    """
  stdout = """
    sum ::= (sum "+")? <n>
    idle ::= "GO"

    accepted (line 5): 1 + 2 + 3
      sum:
        >>#+#[sum]##"+"#+##<n>#><
           '############'

    accepted (line 11): GO
      idle:
           .-<-.
        >>#+###+##GO#><

    2 examples: 2 accepted

    """
  expect_result(text, CommandResult { stdout })
}

test "a diagram that's only itself rejects its example, and expects nothing" with scenarios {
  stdout = """
    a ::= a

    rejected (line 3): b
      stopped at word 1, "b": no word leads on from here
      a:
        >>X[a]-><

    1 example: 1 rejected

    """
  expect_result("a:\n>>-[a]-><\nexample: b", CommandResult { exit_code: 1, stdout })
}

test "a long part of a loop gets a rule of its own, and a box may have a frame" with scenarios {
  text = """
    grant:
       ╭───────────────◄─;────────────────────╮
       │                             ┌──────┐ │
    ►►─┴─GRANT a b c d e f g─ON──────┤ item ├─┴─►◄
                                     └──────┘

    item:
    ├──<name>──┤
    """
  stdout = """
    grant ::= grant#1 (";" grant#1)*
    grant#1 ::= "GRANT" "a" "b" "c" "d" "e" "f" "g" "ON" item
    item ::= <name>

    no examples

    """
  expect_result(text, CommandResult { stdout })
}

test "an example that avoids a missing diagram is accepted, and one that needs it says so"
    with scenarios {
  text = """
    backup:
    >>-BACKUP--+-TAPE----+-><
               '-[cloud]-'

    example: BACKUP TAPE
    example: BACKUP S3
    """
  stdout = """
    backup ::= "BACKUP" ("TAPE" | cloud)

    accepted (line 5): BACKUP TAPE
      backup:
        >>#BACKUP##+#TAPE####+#><
                   '-[cloud]-'

    rejected (line 6): BACKUP S3
      stopped at word 2, "S3": expected one of "TAPE", cloud (which is missing or broken)
      backup:
        >>#BACKUP##X-TAPE----+-><
                   '-[cloud]-'

    2 examples: 1 accepted, 1 rejected

    """
  stderr = "-:3:14: there's no diagram named cloud\n"
  expect_result(text, CommandResult { exit_code: 1, stdout, stderr })
}

test "a diagram with an unclear junction or a name that's taken checks no example" with scenarios {
  text = """
    pick:
       .-,---.
       V     |
    >>-+-a-+-+-><
       '-b-'

    example: a

    stop:
    >>-STOP-><

    stop:
    >>-HALT-><

    example: HALT
    """
  stdout = """
    stop ::= "STOP"

    not checked (line 7): a
      the diagram pick is broken

    not checked (line 15): HALT
      it has no diagram

    2 examples: 2 not checked

    """
  stderr = "-:4:4: can't tell if the arrow joins this track or crosses it\n"
    + "-:13:1: there's already a diagram named stop\n"
  expect_result(text, CommandResult { exit_code: 1, stdout, stderr })
}
