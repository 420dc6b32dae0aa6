# Reviews

## 2027-01-08, of d755c31

One bug was found. The program wasn't changed.

**Tried on the built program:**
- About 100 small manuals: strings at their edges, blocks with real tools' prompts and output,
  Markdown around and inside them, operators as words, and loops and choices that share a junction.
- A manual given twice, through a link, and with CRLF and a byte order mark. Both samples cut short
  at every byte, the output piped back in, and a full disk.
- 60,000 manuals smudged with track, control, wide and zero-width characters. None crashed or hung.
  As many random quoted texts each accepted the same text written bare.
- Large input. A line of 10 MB and a choice of 2,000 branches each took under a second. An ambiguous
  expression of 1,000 terms took 6 s, and a right-recursive list of 4,000 items 5 s and 1.2 GB.

### Bug: two comparisons on a track become a placeholder

```text
check:
>>-CHECK--a <= b AND c >= d-><

example: CHECK a <= b AND c >= d
example: CHECK a junk = d
```

**The right answer** is `check ::= "CHECK" "a" "<=" "b" "AND" "c" ">=" "d"`, with the first example
accepted and the second rejected. README.md says that `<=` and `>=` aren't arrows, and NOTES.md that
one space beside a word doesn't break the track. The program gives this answer for
`a <= b--AND--c >= d`, and reads `a >= b AND c <= d` as words too.

**The program** prints `check ::= "CHECK" "a" <= b AND c > "=" "d"`, rejects the first example and
accepts the second. It reports no problem, and without the examples it exits with 0. It does the
same in box-drawing characters, and makes a placeholder in `x <= max => ok` too.

### For the owner to decide

Each of these follows from README.md or NOTES.md, but could hurt a user. The worst come first.

1. **A junction of four arms may be read as a crossing, which gives another rule with no report.**
   The first of these looks like a list of `a` or `b`, but is read as `("b" ",")* "a"`. The second
   looks like `"b"*`, but is read as `"b"`. Should such a `+` or `┼` be refused as unclear?

   ```text
      .-,-----.            .-------.
      V       |            |       |
   >>---+-a---+-><      >>-+--b--+-+-><
        '-b---'            |     |
                           '--<--'
   ```
2. **A wrong command is skipped without a word, and the exit code is 0,** in each of these cases.
   Should a heading of examples that gets no command be reported?
   - Its block's output has a line `Examples:`, as a tool's help does, or `example: …`. All of the
     block's own commands are lost.
   - Under `## Examples`, it's below a subheading such as `### Basic`, or is indented, not fenced.
   - It's in the second of two fenced blocks under `Examples:`.
   - Its heading is `**Example:**` or `## Examples ##`, or its prompt is root's `#`.
   - An earlier line has put the fences out of step. README.md warns of tildes under a title. Prose
     that begins with code in three backticks does it too, and so does a fence that opens after a
     list's `1. `.
3. **An example that has lost a quote is still accepted if another string follows.**
   `ADD ('John, 'Smith')` is a list of one value, since the last quote is later in a word. Should a
   quote that's left over after a string make the example "not checked"?
4. **A diagram with a bar at each end vanishes if a longer sentence is directly above or below it,**
   even under a name. `|--MOVE--[nowhere]--|` then gets no rule, its missing diagram isn't reported,
   and the exit code is 0.
5. **An unquoted sign changes a rule with no report.** A choice of `=`, `<` and `>` is read as
   `"="*`, which accepts `= = =`. In ASCII, a branch `'--all-'` is the word `all`.
6. **A line with a continuation prompt is skipped as output.** `mysql> COPY a TO b` and then
   `-> junk;` is accepted, while `mysql> COPY a` and then `-> TO b;` is rejected.
7. **A track that draws a string's quotes doesn't take that string.** `>>-BY--','-><` rejects
   `BY ','`, and `>>-BY--"'"--<s>--"'"-><` rejects `BY 'a'`.
8. **Some sound SQL and shell is turned down.** `a !='b c'`, `N'a b'` and `'it'\''s here'` are split
   at the space between the quotes. A string's later line is dropped if it begins with `#`. A
   statement with a comment after its `;` is joined to the next one.
9. **Sound prose can fail a manual,** such as `The files:` over `├── src`. The examples after it
   aren't checked. README.md lists these cases, and they're always reported.
