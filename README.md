# railroad

A manual often shows a command's syntax as a railroad diagram that's drawn in text. This program
reads those diagrams, prints them as grammar rules, and checks the manual's examples against them.
It tells a manual's writer when a diagram is broken, or when an example doesn't follow its diagram.

Here is a whole manual, samples/copy.txt. Its second example has a mistake in it.

```text
COPY copies one or more files.

copy:
           .-,------.
           V        |
>>-COPY------<file>-+--TO--+-DISK-+-><
                           '-TAPE-'

example: COPY a.txt, b.txt TO TAPE
example: COPY a.txt TO CLOUD
```

Build the program, and run it on that manual:

```sh
stet build
tmp/main samples/copy.txt
```

It prints the diagram's rule, and then the track that each example takes. The path is drawn with
`#`, and an `X` marks the furthest point that a rejected example reached.

```text
copy ::= "COPY" <file> ("," <file>)* "TO" ("DISK" | "TAPE")

accepted (line 9): COPY a.txt, b.txt TO TAPE
  copy:
               .#,######.
               V        #
    >>#COPY######<file>#+##TO##+-DISK-+#><
                               '#TAPE#'

rejected (line 10): COPY a.txt TO CLOUD
  stopped at word 4, "CLOUD": expected one of "DISK", "TAPE"
  copy:
               .-,------.
               V        |
    >>#COPY######<file>#+##TO##X-DISK-+-><
                               '-TAPE-'

2 examples: 1 accepted, 1 rejected
```

In a rule, `|` is a choice, `?` is optional, `*` is any number, `+` is at least one and `()` is
nothing. In a drawing of box-drawing characters, the path is a heavy line and the stop is `✗`.

The everyday rules come first on this page. After them come
[what's proved and what's only tested](#whats-proved-and-whats-tested), the
[finer rules](#finer-rules), and the [limits](#limits).

## Running it

To try examples of your own in place of the manual's, give each with `-e` or `--example`. They're
checked against the first diagram, unless you choose another with `-d` or `--diagram`.

```sh
tmp/main samples/backup.txt -e 'BACKUP a, b TO TAPE'
tmp/main samples/select.txt -d condition -e 'a = 1'
```

An example that begins with a hyphen has to be joined to its option, as in `--example=--all`. A
manual named `-` is read from standard input. The track is colored on a terminal, and
`--color on|off|auto` changes that.

Broken drawings, missing diagrams, unclosed fences and headings that get no examples are reported on
standard error, as `FILE:LINE:COLUMN: message`.

| Exit code | What it means |
|-|-|
| 0 | All is well. |
| 1 | A problem was reported, or an example wasn't accepted. |
| 2 | The command line is wrong, or the manual can't be read. |
| 3 | Output was lost. |
| 141 | The output's pipe was closed. |

## Writing a manual

A diagram is a line such as `copy:` and then a drawing, with a blank line before any more prose. A
line `example: WORDS` is checked against the diagram above it, and `example of NAME: WORDS` against
any other. Examples may also be [set out in blocks](#examples-in-blocks). The rest of the manual is
ignored, and that includes its tables.

| For | In ASCII | In box-drawing characters |
|-|-|-|
| the start and the end | `>>-` and `-><`, or `\|-` and `-\|` | `►►─` and `─►◄`, or `├─` and `─┤` |
| carrying on in the next drawing | `->`, a blank line, and `>-` | `─►`, a blank line, and `►─` |
| a word, matched exactly | `COPY`, `dry-run`, `"--all"` | `COPY`, `--all` |
| any one word | `<file>` | `<file>` |
| another diagram | `\| name \|` or `[name]` | `┤ name ├`, `│ name │` or `[name]` |
| curves and junctions | `.` `'` `+` | `╭╮╰╯` `┌┐└┘` `┬┴├┤` |
| arrows | `<` `>` `^` `V` | `◄►▲▼` `←→↑↓` |
| a crossing | `+` or `-\|-` | `┼` or `─│─` |

ASCII's markers and arrows work with box-drawing characters too, and a box may have a top and a
bottom. Words and names are case-sensitive, and a space in a name is the same as a hyphen.

**Put a word in double quotes if it could be taken for track.** The track after the start marker
sets the style, so after `>>-` a word such as `--all` has to be quoted, and after `>>─` it needn't
be. In ASCII, one hyphen between letters or digits is part of a word, so two words need `--` or a
space between them. A lone `<` or `>` is an arrow, so that operator is written `"<"` or `">"`.

A branch runs left to right, so **a return loop needs an arrow**, unless its curves allow only one
way round. The arrow may stand anywhere on the return, on its level part or on either upright. A
curve that's set into a line can be taken only as it bends:

```text
curves:
>>─╮─a─╭──╭─c─╮─><
   ╰─b─╯  ╰─d─╯

example: b c d c
```

**A long diagram may carry on in another drawing,** as the one in samples/select.txt does. Only
blank lines, code fences and example lines may stand between the two, since damaged track can look
like prose. Anything else there, even plain prose, a name, a table or a block of examples, breaks
the diagram, and is reported on its first line.

## The words of an example

An example is split into words at its spaces. Each of `,` `;` `(` `)` and `=` is a word of its own,
except in double quotes, in a string or in a comparison such as `<=`. Double quotes keep a word
whole, as in `"my notes"`. A placeholder takes one whole word, even a keyword, but it doesn't take
bare punctuation.

```text
set:
>>-SET--<name>--=--<value>-><

example: SET name='O''Brien, Pat'
```

**A single quote at the start of a word opens a string,** and the next one closes it. Two in a row
inside a string don't close it, and `''` alone is an empty one. A backslash escapes nothing. This
goes for example lines, commands in blocks and `--example`.

- Spaces, punctuation and double quotes inside a string are ordinary characters.
- A string is one word, and keeps its quotes. So a placeholder takes `'TO'`, but the keyword `TO`
  doesn't. A stop shows it whole.
- Punctuation beside a string is a word of its own, so `name='a b'` is three words. Other text that
  touches the closing quote is part of the same word, as in `'my notes'.txt`.
- A single quote later in a word, as in `o'clock`, or between double quotes, is ordinary.
- An example with a string that's never closed is "not checked", as `a quote is never closed`.
- A string may run over the lines of one command. It has no say in where the command ends, so a
  line of it that ends in `;` still ends a statement.

## Examples in blocks

```text
Examples of copy:

    # Two files
    $ COPY a.txt, \
           b.txt TO TAPE
    2 files copied
```

**A heading** is an example line with nothing after its colon, or its plural, such as `Example 2:`
or `Examples of copy:`. Its block begins on the next line that isn't blank. That's either a fenced
block, or the run of lines that are blank or indented further than the heading, up to any fence.

**A Markdown heading** is `#`s and a space, unindented and outside fences. One with those same
words, colon or not, such as `## Examples`, has every fenced block up to the next Markdown heading.
A block is read once, for its nearest heading.

A block's lines are trimmed. Blank lines, tables and comments are skipped. A comment begins with
`#`, or with `--` standing alone. For the rest of the block, the first of these that applies
decides:

1. If any line begins with a prompt, each such line is a command, less its prompt. The others are
   output, and are skipped. A prompt is `$`, or ASCII letters and then `>`, followed by a space.
2. If any line ends in `;`, a command runs through the next such line, or up to a blank line or the
   block's end.
3. Each line is a command.

In all three, a command's line that ends in a backslash loses it, and carries on with the next line,
whatever that begins with. If that's blank or outside the block, the command is "not checked", as
`it's never finished`. A command's lines are joined by one space. A final `;` is left off, unless
the diagram accepts the command with it.

Each command is an example of the diagram that its heading names, or else of the one above it. It's
printed as joined, with the number of its first line, in the manual's order, and counts in the
summary and the exit code. If it has several lines, a stop at a word gives the line where that word
begins, as in `stopped at word 3, "b" (line 9): expected "TO"`.

**A heading that gets no examples is reported,** even with `--example`. That's a plural or Markdown
heading that gets no command, if no other example comes between it and the next drawing or the
manual's end. Look for a block that's under a subheading, is indented under a Markdown heading, or
has root's `#` prompt, which makes comments.

## What's proved, and what's tested

These rules are proved for every input. The reading that comes before them is only tested, so a
misread drawing or a missed example can still give a wrong answer. The [limits](#limits) list the
known cases.

**Drawings** (src/route.stet, src/walks.stet, src/manual.stet)
- If a drawing isn't refused, every path along its track from the start to the end is found, and no
  other. A path has just the words, placeholders and boxes that it passes before its last cell.
- No path turns straight back, skips a cell, or turns on a crossing.
- A diagram is either broken, or is made of all the drawings that were found for it, in order.
- In a diagram that isn't broken, every box that names a missing diagram has a problem listed at its
  place.

It's only tested which paragraphs are drawings, which characters are track, crossings, words,
placeholders or boxes, and which way a track runs. The same goes for a path obeying the arrows and
curves, and never backing from the end of one branch into another. It's also only tested that a
damaged drawing is refused and reported, and that a sound drawing or box gets no report.

Every run checks that a drawing has no loose end, no track that's off every path, and no level track
that can be taken in both directions.

**Verdicts** (src/checking.stet, src/journey.stet, src/paths.stet, src/words.stet, src/chart.stet)
- An example is "not checked" just if its diagram is missing or broken, it can't be split into
  words, or it was found to be unfinished.
- Any other is accepted if a complete path through its diagram, and through the diagrams in the
  boxes, consumes all its words. If there's no such path it's rejected.
- There's one exception to both rules. If a track has quoted text that leaves a string open, such as
  `"'"`, an example with a single quote is also accepted if its
  [second reading](#the-second-reading) is.
- On a path, a word takes just its own text, and quoted text takes its words in order. A placeholder
  takes any one word that hasn't been marked as needing an exact match.
- Except in a second reading, a placeholder takes a word that begins with a single quote, and the
  next word doesn't begin until that string has closed.
- The search for a path always ends, whatever empty loops or recursion there are. The number of
  states that it visits is polynomial in the sizes of the diagrams and the example.

The rest of splitting examples and quoted text into words is only tested, in both readings. That
includes which quotes open a string, what text a word has, and that splitting fails just when a
quote is never closed. So is finding the quoted text that leaves a string open, and that just bare
punctuation, and that text in a second reading, need an exact match.

**Blocks** (src/commands.stet, src/checking.stet)
- Each line of a block is in exactly one command, unless it's blank, a table's, a comment or output.
  Those are in none, except that a command's backslash takes in the next line if it isn't blank.
- A command that ends in `;` is accepted if its diagram accepts it with the `;`. Otherwise it gets
  the verdict of what's left without it.

It's only tested which lines are a table's, comments or output, which command a line goes to, what
text it adds, and that a final `;` is noticed and taken off.

**It's only tested that every example gets checked:** that example lines and blocks are found, and
that each example and command is then checked against the right diagram. These are only tested too:
- The printed rules, the highlighting, the furthest point, the messages and the exit code are right.
- Blocks change no diagram, and a command gets the verdict and track of its printed text.
- A heading that gets no examples is reported.
- Strings change nothing for an example with no single quote.
- The program never crashes, and the steps other than the search always end.

These are the broadest of the tests. Besides them, src/main.tests and the src/main_*.tests files run
the whole command on manuals that are written by hand.

| Test | Its input | What it expects |
|-|-|-|
| src/sketched_rules.tests | random manuals with branches, nested loops, boxes and long diagrams | only missing diagrams are reported, and each printed rule allows just what was drawn, at any length |
| src/sketched_examples.tests | examples of up to seven words in those | a model's verdict and expected words, and one path highlighted, up to the end or the furthest point |
| src/sketched_damage.tests | those manuals, with one of ten kinds of damage inside the track | a report and no rule, or the same rules if it's harmless |
| src/sketched_damage.tests | those manuals with arrows added | the same rules |
| src/sketched_damage.tests | a `.` or `'` as a word on their track, and two choices that touch | the right rules, or a report |
| src/arrows.tests | loops and branches of several shapes, with one arrow in each place in turn | the same rule |
| src/quotes.tests | random quoted text, on a main track, a branch and a return | the same text is accepted, the rule has its words, and a stop is marked on the right one |
| src/strings.tests | random examples, with and without single quotes | a model's words, the same words as before strings if it has none, and one placeholder for each string |
| src/names.tests | names with colons and other signs, in each kind of example line and heading | the same verdicts as for a plain name |
| src/angle_brackets.tests | random text in angle brackets after `=` | the placeholder that it is alone, or a report at its `<` |
| src/angle_brackets.tests | random runs of comparisons on a track | the words that they have in an example |
| src/half_boxes.tests | boxes that have lost a bracket, and short words with brackets | a report for half a box, and none for a sound word |
| src/ladder.tests | random tangles with crossings | a model's verdicts and rules, and no crash when they're smudged |
| src/damage.tests | a slip at either end of a drawing, or stray lines between two | a report |
| src/tables.tests | random tables, added to a manual with no headings of examples | no change |
| src/random_blocks.tests | random manuals with headings, fences, prompts and drawings | a model's commands, each reported as on an example line, a report on just the headings that get no examples, and the same diagrams as with no headings |
| test/large.py | very large manuals | the right verdict, in good time |

## Finer rules

Most manuals never meet these rules.

### Names and boxes

A name may have colons in it, as in `example of db:migrate: WORDS`. In an example line or a heading,
it ends at the first colon that has white space or the line's end after it. With no such colon, a
Markdown heading's name is the rest of its line, and an example line's ends at its first colon.

Every box that names a missing diagram is reported, unless its own diagram is broken, nameless or a
duplicate. That fault is reported first, and the boxes are checked once it's mended.

**Half a box is refused.** That's an unquoted word whose numbers of `[` and `]` differ, unless it's
nothing but such brackets. So `[target` is reported, and so are `[-l]` and `[c#-x]` in ASCII, where
the hyphen is track. `[`, `]]`, `int[]` and `"[x"` are words. A bracket that only touched the box
doesn't make up the number, so `target][` and `][target` are refused too. Nor do two operators make
a placeholder of half a box, as in `<= max] >=`.

### Angle brackets

**A `<` or `>` is lone, and so is an arrow,** unless it touches a `<`, `=` or `>` that's no part of
a placeholder. So `"->"`, `"2>&1"` and `"2>"<file>` need their quotes.

**`<=` and a later `>=`, `=>` or `>>` are two operators,** spaced or not, and never the ends of a
placeholder. So `a <= b AND c >= d` is seven words. Any other `<` and `>` may enclose a placeholder
if there's no track between them, so `a << b AND c >> d` needs quotes around its operators.

**An unquoted `=<` is refused, unless its `<` opens a placeholder,** as in `--color=<when>`. A
placeholder's name needs a letter, a digit or `_`, and can't hold track, `"`, `<`, `[` or `|`. After
`=` it can't hold `]` either. So `=<on|off>` is reported at its `<`, and so is `=<-20..19>` in
ASCII. Give the placeholder a plain name, or quote the text, as in `"=<"`.

### Quoted text on a track

**Quoted text is split into words** just as it would be without its quotes in an example, so
`"--color=auto"` is `"--color" "=" "auto"`, and `"<="` is one word. Each is matched exactly, and is
never a placeholder, a box or track. They're read from the left, even on a return loop. Quoted text
that's empty or has a space in it, such as `"read only"`, is one word. In an example, double quotes
always keep a word whole, so `"+="` on a track matches `+=` there, and not `"+="`.

### The second reading

On a track, `"'a,b'"` is one word, as in an example. Quoted text that leaves a string open, such as
`"'"` or `"'tis"`, is split as if its single quotes were ordinary, and still accepts that text
written bare between spaces. An example that isn't accepted is read a second time for this, and in
that second reading no such text opens a string.

### Fences and headings

**Fences** are three or more backticks or tildes, and pair up from the top of the manual. Each is
closed by a line of only its own character, at least as many. One that's never closed runs to the
end of the manual. If it would open a block, it's reported as a problem, and gives no commands.

Text that holds a drawing, a drawing's name, an example line or a heading is no block. If a heading
gets no command, `Example:` is the empty example, and `Examples:` may name a drawing, like any line
that ends in a colon. A drawing's name isn't reported as a heading that gets no examples, and nor is
a heading whose unclosed fence is reported.

### Drawings, tables and prose

**The paragraph after a name is a drawing if it has even one bar marker** (`|-`, `-|`, `├─` or
`─┤`), so long as it's no table and only blank lines or code fences come between. A bar is a marker
only if it's first or last on its line and has nothing directly above or below it in its paragraph.

**A table is prose,** wherever it stands and whatever its cells hold. A paragraph of two lines or
more is a table if every line begins with `|` in the same column, and its second line has only `|`,
`-`, `:` and spaces.

## Limits

### Drawings that give another rule, with no report

Read the printed rule of each new diagram, since that's where these show.

- **A `+` or `┼` that a loop and a branch share may be read as a crossing.** The first of these is
  read as `("b" ",")* "a"`. Give the loop and the branch a junction each, as the second does, and
  it's a list of `a` or `b`.

  ```text
     .-,-----.            .-,-------.
     V       |            V         |
  >>---+-a---+-><      >>---+-a---+-+-><
       '-b---'              '-b---'
  ```
- **A tangle with too few arrows isn't refused,** and may not be read as it was meant. A track with
  no arrow may continue one track round a bend, and also be a branch of another that runs the
  opposite way. It then takes its direction from one of them, and may read differently upside down.
  An arrow on each track settles it. An arrow that two returns share where they leave is enough for
  both, but if just one of them has another, the second is read as a branch that leads into it.
- **In ASCII, an unquoted `--amend` is the word `amend`,** since its hyphens are track. Write
  `"--amend"`.
- **A return whose arrow is `<<` is a branch** with that word on it. Use a single `<`.
- **A slip isn't reported if what's left is a sound drawing of something else.** A loop that has
  lost its only arrow may be a branch, and a stray character between two corners may join them. A
  lone bracket may take the place of one that a box has lost, as when `[[name]]` becomes `[name]]`.
  Two corners that are drawn as `++` are joined.

### Diagrams that vanish, with no report

These can't be told from prose. Such a diagram gets no rule, and its examples go to the diagram
before it. Using `>>-` and `-><` in place of bars avoids all but the first.

- A diagram of one or two drawings vanishes if it has lost both its start and its end.
- A diagram with a bar at each end vanishes if its name is on the same line, as in
  `move: |--MOVE--|`. Put the name on a line of its own.
- So does a drawing with a bar at each end, if a line of prose runs directly above or below both of
  them. Leave a blank line between the prose and the drawing.
- So does a drawing that has only a bar left, if it isn't under a name, or if the slip has moved
  that bar directly above or below a branch.
- So does a drawing that's so damaged that it's a table, such as `|--KB--|` directly over
  `|------|`.

The first or last drawing of a long diagram may be taken for prose too. It's then reported at the
join that it leaves open, as in "no drawing carries on from here". If it's the first, the rest seems
to carry on from the diagram before, which is the one that's reported.

### Examples that are skipped, with no report

- **Examples are skipped under a heading of any other form,** such as `Example #1:`, `**Example:**`
  or a man page's `EXAMPLES`. Write `Example 1:` or `## Examples`.
- **A second fenced block under `Examples:` is skipped.** Give each block a heading of its own, or
  use `## Examples`, which takes them all.
- **A command after `user@box:~$` or `->` is skipped in a block that has prompts,** since neither is
  a prompt, and so the line is output. Shorten the first to `$`. In place of the second, end the
  line before it with a backslash.
- **One example is enough for a heading,** so a skipped block beside it still goes unreported. Check
  the count of examples in the last line of the output.
- **A line of tildes under a title is a fence,** and can hide the fenced blocks after it. It runs to
  the next such line that's at least as long, or else to the end of the manual, and no fence in
  between opens a block. It's reported only if it's left open under a heading of examples. Underline
  titles with another character.

### Examples that get an unexpected verdict

- **`ADD ('John, 'Smith')` has lost a quote, but is accepted** as a list of one value. Its second
  quote closes the string, and its third is later in a word, so it's ordinary. There's no way to
  have this reported.
- **`<host>:<port>` rejects `box:22`,** since the track has three words and the example has one.
  Draw one placeholder, such as `<address>`, or write `box : 22`.
- **The track `BY--','` rejects `BY ','`,** since its quotes and its comma are three words, and the
  example's string is one. Draw `BY--"','"`.
- **An example can't need both [readings](#the-second-reading) at once.** If one of its strings
  begins with a track's quoted text and a space, as `' '` does with `'`, put the track's word in
  double quotes in the example, as in `"'"`. Do so too for a word that begins with a single quote
  and isn't quoted on its track.
- **Prose or output in a block with no prompt is taken for commands.** Give the commands prompts,
  make the other lines comments, or move them out of the block.

### Prose that's taken for a drawing

Some prose can't be told from a drawing. It's then reported, and the examples after it are no longer
checked against the diagram before it.

- **A paragraph with one bar marker is a drawing after a line that ends in a colon,** since that
  line is a name. A file tree is one, if it has a single line or is indented by hand, so that a `├`
  or `|` has nothing directly above or below it. A code fence doesn't help. End the line with a full
  stop, or put a paragraph of prose between the two. If one of the tree's own lines ends in a colon,
  reword that too.

  ```text
  The files:
  ├── src
    ├── main.c
  ```
- **A table may be a drawing if it doesn't meet [the rule](#drawings-tables-and-prose),** as when
  it's quoted with `>`, or shares its paragraph with a sentence or a heading. Begin each row with
  `|` in the same column, and leave a blank line above and below the table.
- **Any other paragraph is a drawing if a line of it begins with `>>-` or ends in `><`,** or if it
  has both a start and an end marker, such as `|-` and `->`. The same goes for their box-drawing
  forms. Put the marker in backticks, so that it isn't first or last on its line.
