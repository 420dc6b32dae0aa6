# railroad

Reads the railroad syntax diagrams in a text manual, prints them as grammar rules, and traces the
manual's examples through them.

    stet build
    tmp/main samples/backup.txt                          # the manual's own examples
    tmp/main samples/select.txt -d condition -e 'a = 1'  # yours, in a diagram that you choose
    tmp/main samples/backup.txt -e 'BACKUP a, b TO CLOUD'

The last of those prints the track that was taken, and the furthest point that it reached:

```text
backup ::= "BACKUP" "--dry-run"? <file> ("," <file>)* "TO" target
target ::= "DISK" <name> | "TAPE"

rejected: BACKUP a, b TO CLOUD
  stopped at word 6, "CLOUD": expected one of "DISK", "TAPE"
  backup:
                               ┏━━━,━◄━━┓
    ►►━━BACKUP━━┯━━━━━━━━━━━┯━━┻━<file>━┻━━TO━✗┤ target ├──►◄
                ╰─--dry-run─╯

1 example: 1 rejected
```

In ASCII the path is `#` and the stop is `X`. A terminal gets color too (`--color on|off|auto`).
Broken drawings and missing diagrams go to standard error, as `FILE:LINE:COLUMN: message`. The exit
code is 0 if all is well, 1 for such a problem or an example that isn't accepted, 2 for a wrong
command line or an unreadable file, and 3 if output was lost.

## Writing a manual

A diagram is a line such as `list:` and then a drawing, with a blank line before any more prose. A
line `example: WORDS` is checked against the diagram above it, and `example of NAME: WORDS` against
any other. The rest of the manual is ignored.

```text
list:
                    .-,------.
                    V        |
>>-LIST--+-------+----<file>-+-><
         '-"-l"--'

example: LIST -l a.txt, "my notes"
```

| For | In ASCII | In box-drawing characters |
|-|-|-|
| the start and the end | `>>-` and `-><`, or `\|-` and `-\|` | `►►─` and `─►◄`, or `├─` and `─┤` |
| carrying on in the next drawing | `->`, a blank line, and `>-` | `─►`, a blank line, and `►─` |
| a word, matched exactly | `COPY`, `dry-run`, `"--all"` | `COPY`, `--all` |
| any one word | `<file>` | `<file>` |
| another diagram | `\| name \|` or `[name]` | `┤ name ├`, `│ name │` or `[name]` |
| curves and junctions | `.` `'` `+` | `╭╮╰╯` `┌┐└┘` `┬┴├┤` |
| arrows | `<` `>` `^` `V` | `◄►▲▼` `←→↑↓` |
| a crossing | `+` or `-\|-` | `┼` or `─│─` |

ASCII's markers and arrows work with box-drawing characters too, and a box may have a top and a
bottom. A branch runs left to right, so **a return loop needs an arrow**, unless its curves allow
only one way round. A curve that's set into a line can be taken only as it bends:

```text
curves:
>>─╮─a─╭──╭─c─╮─><
   ╰─b─╯  ╰─d─╯

example: b c d c
```

**A lone `<` or `>` on a track is an arrow,** so an operator has to be quoted, as in `"<"`.

**A table is prose,** wherever it stands and whatever its cells hold. A paragraph of two lines or
more is a table if every line begins with `|` in the same column, and its second line has only `|`,
`-`, `:` and spaces. Like any prose, it breaks a long diagram if it stands between two drawings.

## Damaged drawings

Damaged track can look like prose, so **only blank lines, code fences and example lines may stand
between a drawing and the one that carries on from it.** Anything else there, even plain prose or a
name, breaks the diagram, and is reported on its first line.

**The paragraph after a name is a drawing if it has even one bar marker** (`|-`, `-|`, `├─` or
`─┤`), so long as it's no table and only blank lines or code fences come between. A bar is a marker
only if it's first or last on its line and has nothing directly above or below it in its paragraph.

Some damage still can't be told from prose, and isn't reported. Such a diagram gets no rule, and its
examples go to the diagram before it:
- A diagram of one or two drawings that has lost both its start and its end.
- A drawing that has only a bar left, if it isn't under a name, or if the slip has moved that bar
  directly above or below a branch.
- A drawing that's so damaged that it's a table, such as `|--KB--|` directly over `|------|`.

The first or last drawing of a long diagram may be taken for prose too. It's then reported at the
join that it leaves open, as in "no drawing carries on from here". If it's the first, the rest seems
to carry on from the diagram before, which is the one that's reported.

## Prose that's taken for a drawing

Some prose can't be told from a drawing. It's then reported, and the examples after it are no longer
checked against the diagram before it.

- **A paragraph with one bar marker, after a line that ends in a colon,** since that line is a name.
  A file tree is one, if it has a single line or is indented by hand, so that a `├` or `|` has
  nothing directly above or below it. A code fence doesn't help. End the line with a full stop, or
  put a paragraph of prose between the two. If one of the tree's own lines ends in a colon, reword
  that too.

  ```text
  The files:
  ├── src
    ├── main.c
  ```
- **A table that doesn't meet the rule,** such as one that's quoted with `>`, or that shares its
  paragraph with a sentence or a heading. Begin each row with `|` in the same column, and leave a
  blank line above and below the table.
- **Any other paragraph with a line that begins with `>>-` or ends in `><`,** or that has both a
  start and an end marker, such as `|-` and `->`. The same goes for their box-drawing forms. Put the
  marker in backticks, so that it isn't first or last on its line.

## What's proved, and what's tested

Proved for every input:
- Once a drawing has been read as pieces of track, no path over them reverses, skips a cell, or
  turns on a crossing (src/pieces.stet, src/route.stet).
- Once the tracks have been made into one graph, an example is accepted if a complete path consumes
  all its words, and only then (src/chart.stet, src/derivation.stet).
- That search always ends, whatever empty loops or recursion the graph has, after a number of states
  that's polynomial in the sizes of the graph and the example.
- Every box on a diagram's paths that names a missing diagram gets an entry in the list of problems
  (src/manual.stet).

The rest is only tested: which characters are track and which cells are crossings, which way a track
runs, making the graph, splitting and matching words, the rules, the highlighting, the printing, and
that these steps end. Random tangles of track compare both the verdicts and the rules with an
independent model (src/ladder.tests), and test/large.py tries very large manuals. Telling drawings
from prose is only tested too, by manuals with a slip at either end of each drawing, or with stray
lines between them (src/damage.tests), and by adding random tables to a manual (src/tables.tests).
