# Reviews

## 2027-01-08, of d755c31

One bug was found. The program wasn't changed.

**Tried on the built program:**
- About 100 small manuals: strings at their edges, blocks with real tools' prompts and output,
  Markdown around and inside them, operators as words, and loops and choices that share a junction.
- A manual given twice, through a link, and with CRLF and a byte order mark. Both samples cut short
  at every byte, the output piped back in, and a full disk.
- 60,000 manuals smudged with track, control, wide and zero-width characters. None crashed or hung.
  As many random quoted texts each accepted the same text written bare.
- Large input. A line of 10 MB and a choice of 2,000 branches each took under a second. An ambiguous
  expression of 1,000 terms took 6 s, and a right-recursive list of 4,000 items 5 s and 1.2 GB.

### Bug: two comparisons on a track become a placeholder

```text
check:
>>-CHECK--a <= b AND c >= d-><

example: CHECK a <= b AND c >= d
example: CHECK a junk = d
```

**The right answer** is `check ::= "CHECK" "a" "<=" "b" "AND" "c" ">=" "d"`, with the first example
accepted and the second rejected. README.md says that `<=` and `>=` aren't arrows, and NOTES.md that
one space beside a word doesn't break the track. The program gives this answer for
`a <= b--AND--c >= d`, and reads `a >= b AND c <= d` as words too.

**The program** prints `check ::= "CHECK" "a" <= b AND c > "=" "d"`, rejects the first example and
accepts the second. It reports no problem, and without the examples it exits with 0. It does the
same in box-drawing characters, and makes a placeholder in `x <= max => ok` too.

### For the owner to decide

Each of these follows from README.md or NOTES.md, but could hurt a user. The worst come first.

1. **A junction of four arms may be read as a crossing, which gives another rule with no report.**
   The first of these looks like a list of `a` or `b`, but is read as `("b" ",")* "a"`. The second
   looks like `"b"*`, but is read as `"b"`. Should such a `+` or `┼` be refused as unclear?

   ```text
      .-,-----.            .-------.
      V       |            |       |
   >>---+-a---+-><      >>-+--b--+-+-><
        '-b---'            |     |
                           '--<--'
   ```
2. **A wrong command is skipped without a word, and the exit code is 0,** in each of these cases.
   Should a heading of examples that gets no command be reported?
   - Its block's output has a line `Examples:`, as a tool's help does, or `example: …`. All of the
     block's own commands are lost.
   - Under `## Examples`, it's below a subheading such as `### Basic`, or is indented, not fenced.
   - It's in the second of two fenced blocks under `Examples:`.
   - Its heading is `**Example:**` or `## Examples ##`, or its prompt is root's `#`.
   - An earlier line has put the fences out of step. README.md warns of tildes under a title. Prose
     that begins with code in three backticks does it too, and so does a fence that opens after a
     list's `1. `.
3. **An example that has lost a quote is still accepted if another string follows.**
   `ADD ('John, 'Smith')` is a list of one value, since the last quote is later in a word. Should a
   quote that's left over after a string make the example "not checked"?
4. **A diagram with a bar at each end vanishes if a longer sentence is directly above or below it,**
   even under a name. `|--MOVE--[nowhere]--|` then gets no rule, its missing diagram isn't reported,
   and the exit code is 0.
5. **An unquoted sign changes a rule with no report.** A choice of `=`, `<` and `>` is read as
   `"="*`, which accepts `= = =`. In ASCII, a branch `'--all-'` is the word `all`.
6. **A line with a continuation prompt is skipped as output.** `mysql> COPY a TO b` and then
   `-> junk;` is accepted, while `mysql> COPY a` and then `-> TO b;` is rejected.
7. **A track that draws a string's quotes doesn't take that string.** `>>-BY--','-><` rejects
   `BY ','`, and `>>-BY--"'"--<s>--"'"-><` rejects `BY 'a'`.
8. **Some sound SQL and shell is turned down.** `a !='b c'`, `N'a b'` and `'it'\''s here'` are split
   at the space between the quotes. A string's later line is dropped if it begins with `#`. A
   statement with a comment after its `;` is joined to the next one.
9. **Sound prose can fail a manual,** such as `The files:` over `├── src`. The examples after it
   aren't checked. README.md lists these cases, and they're always reported.

## 2027-01-08, second review, of a243ead

Three more bugs were found. The program wasn't changed, and the bug above is still there.

**Tried on the built program:**
- 100,000 random tangles in both styles, with the arrows placed in five ways. Each printed rule, and
  one example's colored track, was compared with a model. All were right where each track had an
  arrow on its level part, or just before it lands. Arrows where a track leaves found bug 3.
- About 60 small manuals: signs in names and placeholders, framed boxes, odd spaces, and other ways
  to write a name or a heading. Wrong command lines, and color on a terminal.
- Large input. A manual of 3,000 diagrams and 15,000 examples took 2 s. A left-recursive list of
  50,000 items and 50,000 missing boxes each took less.

### Bug 1: examples can't name a diagram that has a colon in its name

```text
db:migrate:
>>-db:migrate--<version>-><

Examples of db:migrate:

    junk
```

**The right answer** is that `junk` is rejected, with exit code 1, as it is if the diagram is called
`db-migrate`. README.md says that a command is an example of the diagram that its heading names, and
puts no limit on names. Many tools name their commands like this, and the program takes the name in
a rule, in a box and after `--diagram`.

**The program** prints the rule for `db:migrate` and `no examples`, reports nothing, and exits
with 0. It skips a fenced block under `## Examples of db:migrate` too.

An example line goes to the wrong diagram. The sound `example of db:migrate: db:migrate 3` is read
as the words `migrate: db:migrate 3` for a diagram `db`. If the manual has a `db` that takes a list
of `<arg>`, then `example of db:migrate: junk junk junk` is accepted, with exit code 0.

### Bug 2: after `=`, a placeholder with a sign in it becomes a keyword and loses its `>`

```text
ls:
►►──ls──--color=<on|off>──►◄

example: ls --color=on
example: ls --color=<on|off
```

**The right answer** is either a placeholder, so that the first example is accepted, or a report.
The program does refuse `--color──=──<on|off>`. Rule 7 in NOTES.md says that a broken drawing is
never read as if part of it weren't there. README.md's rule for a lone `>` may describe what happens,
but nothing says that this isn't a placeholder, and no owner would want the keyword `<on|off`.

**The program** prints `ls ::= "ls" "--color" "=" "<on|off"`, rejects the first example and accepts
the second. It reports no problem, and without the examples it exits with 0. In ASCII,
`>>-nice--level=<-20..19>-><` gives `"nice" "level" "=" "<" "20..19"` and rejects `nice level=5`,
which the same drawing in box-drawing characters accepts. `=<#-of-days>` and `=<...>` go wrong too.

### Bug 3: a sound loop is refused if its arrow is on the upright by which it leaves

```text
list:
   .---,----.
   |        ^
>>-+-<file>-+-><

example: a, b
```

**The right answer** is `list ::= <file> ("," <file>)*`, with the example accepted. README.md says
that a return loop needs an arrow, lists `^` as one, and doesn't say where it has to stand. This one
leaves just one way round. The program gives this answer for a `V` on the left upright instead.

**The program** reports `2:4: no path from the start to the end goes over this track`, which is
untrue. It prints no rule, the example is "not checked", and the exit code is 1. It does the same
for a loop below the track with `▼`, in box-drawing characters.

### For the owner to decide

These follow from README.md or NOTES.md, and carry on from the list above.

10. **More examples are skipped without a word, with exit code 0.** That's a block under
    `Example #1:`, `Example 1a:`, a man page's `EXAMPLES` or reStructuredText's `Examples::`, and a
    list item `- example: …`. In a block that has one `$ ` prompt, it's also a command whose prompt
    is `user@box:~$`, or whose `$` is followed by a tab or a no-break space.
11. **A diagram with a bar at each end vanishes if its name is on the same line,** as in
    `move: |--MOVE--[nowhere]--|`. The exit code is 0. With `>>-` and `-><` it's reported.
12. **More signs change a rule with no report.** `>>-git commit --amend -m <msg>-><` has the words
    `amend` and `m`. A return whose arrow is `<<` or `◂` is a branch with that word on it. Track that
    an editor has turned into dashes joins a word, as in `COPY——`.
13. **Text that touches a placeholder has to be spaced out in an example.** `<host>:<port>` rejects
    `box:22`, and accepts `box : 22`. A diagram that takes `a=1` and has a branch for `"<="` rejects
    `a<=1`.
14. **An arrow on each return isn't always enough.** Of 20,000 tangles with no arrow on their plain
    branches, 231 got another rule than was meant, and 8 more another track, with no report.
    README.md gives this limit. Should such a tangle be refused?
