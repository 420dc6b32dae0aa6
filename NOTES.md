# Notes

## Open questions
None.

## Rules that must always hold
1. A path never reverses at a junction.
2. A path never jumps between crossing tracks.
3. An example is accepted when a complete path consumes all its words, and only then.
4. Loops that consume nothing never cause a hang.
5. Every reference to a missing diagram is reported, unless it's in a broken, nameless or duplicate
   diagram. The boxes of such a diagram are checked once it's mended.
6. A printed rule allows just the sentences that its diagram does.
7. A broken drawing is reported, and never read as if part of it weren't there.
8. No rule is printed, and no example is accepted, from a diagram with one of its drawings left out.
9. A drawing that has lost just one of its two markers is reported, if it's under a name or is part
   of a long diagram. The exception is a diagram of one drawing that has only a bar left, with
   something directly above or below it. In a long diagram the report may fall on the drawing before
   or after, and if the first drawing has only `->` left, the diagram before is reported instead.
10. Adding a table, with or without a line ending in a colon before it, changes no rule, verdict or
    exit code, unless it parts a drawing from its name or from the drawing before it. An example
    line is still an example, even if it ends in a colon. Headings and blocks are an exception: a
    table may part a heading from its block, or end a block or a command, and the line before it
    may be a heading or a command.
11. Text with no space in it that's quoted on a track accepts that same text, written without quotes
    and between spaces, in an example. The one exception is an example that needs both readings at
    once, since some track's quoted text stands between spaces in it and has to open a string there.
    So `"'" <x>` doesn't accept `' ' a'` without double quotes around the track's word.
12. A box such as `[target]`, with a letter or digit just inside each bracket, is reported if it
    loses one of the two. The exception is where another `[` before it, or `]` after it, takes the
    lost one's place, with no track between.
13. A finished command in a block gets the verdict and the track that its printed text gets on an
    example line.
14. Every line of a block belongs to exactly one command, unless it's blank, a table's, a comment or
    output.
15. Reading blocks never changes a printed rule, and never hides or adds a report on a diagram.
16. A placeholder takes a whole string, whatever spaces and punctuation it holds.
17. An example with no single quote in it gets the verdict that it would if there were no strings.
18. With exit code 0, every heading of examples has a command, or an example after it and before the
    next drawing, or is itself the empty example. A drawing's name is no such heading.
19. Putting a colon between two letters of a diagram's name, wherever it's named, changes no verdict,
    if the name is still its own and each example line has a space after its colon.
20. A plain loop gives the same rule wherever on its return its one arrow stands.

## Other rules
- The notation is the style of IBM's manuals, in ASCII or in box-drawing characters, and curves that
  are set into a line. No other style is read.
- `┼` is a crossing, unless everything else on its upright is a branch that runs beside the line
  through it, so that the upright could have no traffic of its own. Then it's a three-way choice.
- `<file>` on a track stands for any one word.
- An upright with no arrow can be taken either way, and joins every branch that meets it.
- A branch with no arrow keeps the heading of the track that it leaves, so a branch of a return loop
  runs right to left. A track that can only be entered from the right runs left.
- A track that would lead nowhere as a branch, since an arrow or a curve bars its far end, runs the
  other way. One that can be a branch is one.
- A loop's return with no arrow runs against the track that it leaves, even if that one runs left.
- A tangle with too few arrows isn't refused. If a track with no arrow could take its direction from
  either of two others, the one that's found first decides.
- Level track that could still be taken in both directions is refused as unclear. That can happen if
  a track with no arrow is entered only in its middle.
- Everything in a drawing's paragraph has to lie on a path from the start to the end. One space
  beside a word, a placeholder or `[name]` doesn't break the track. A box's bars have to touch it.
- In ASCII, a `.` or `'` has to be quoted where it could be a damaged corner. That's if it meets one
  of a corner's two tracks, and stands beside another corner, or one space from a corner or a `+`.
  So does one that lines up with a sign in a word on the next track, such as a `.` over a
  quoted `+`.
- A `+` or `┼` crossing is refused as unclear if an arrow lands on it. So is a `+` crossing that's
  directly above another `+`.
- So is a `+` crossing that touches a `+`, `.` or `'` which would be a turn or a word without it,
  and a `.` directly above a `'` if both could be words.
- Only the first fault of a broken diagram is reported. It has no rule, and its examples are "not
  checked".
- A bar with something directly above or below it is no marker. So a drawing with prose directly
  above or below both of its bars is prose.
- A word, placeholder or box that runs into the end marker is refused. `►►──GO-><` is one, since a
  hyphen isn't track in a drawing that starts in box-drawing characters.
- `->` alone under a name makes no drawing.
- A table's row isn't a name, even if it ends in a colon.
- In the paragraph after a name, a line that starts a track with `>>-`, `|-` or their box-drawing
  forms isn't a name, even if it ends in a colon. Nor is a branch of a file tree.
- No path gets through the box of a missing or broken diagram. An example that avoids it can still
  be accepted, but the exit code is 1. So it is for a manual with no diagram.
- In ASCII, one hyphen between letters or digits is part of a word. Two words need `--` or a space.
- Words and names are case-sensitive. A space in a name is the same as a hyphen. Of two diagrams
  with one name, the second is reported, once, and not used.
- `,` `;` `(` `)` and `=` are words of their own, except in double quotes, in a string or in a
  comparison such as `<=`. A placeholder matches one whole word, even a keyword, but not such bare
  punctuation.
- A single quote that touches a comparison or a closing double quote is later in a word, so
  `a<='b c'` and `""'b c'` hold no string. So is one in the text after a string, as in `'a'b'c`.
- The second reading for rule 11 knows the quoted text of every diagram that isn't broken. No
  placeholder takes a word of such text, and the reading is only shown if it's accepted.
- `a][b` and `]a[` are words, and a lone bracket beside a box needs no quotes.
- An example line or a heading may be numbered, as in `Example 2:`. `example` and `of` may be in any
  case. `Example:` is the empty example if it gets no command, even above a table.
- An example line that names no diagram begins after its first colon, spaced or not. So
  `example:run:` is an example, and a drawing under it is reported as having no name.
- A fence is any line that begins with three backticks or tildes, however it's indented. Inside a
  fenced block, one that doesn't close it is a line like any other, but it ends an indented block.
- An unclosed fence is reported in column 1, even with `--example` or in a manual with no diagram.
  Under a heading of examples it's reported whatever comes later, unless the first thing in it is a
  drawing, a drawing's name, an example line or a heading. Under no such heading, it isn't.
- A heading that gets no examples is reported in column 1, even in a manual with no diagram. An
  unclosed fence excuses only its nearest heading, and not a Markdown heading further up.
- A line that ends in a colon is a drawing's name if only blank lines and fences part it from a
  drawing. Any other may be a command.
- A command whose heading names no diagram belongs to the diagram above the command, even if that's
  below the heading, or if a Markdown heading further up names another.
- Which of the three ways a block is read is decided before any backslash is followed. A line that a
  backslash carries on to keeps any prompt that it has.
- A command that's never finished loses a final `;`, like any other that isn't accepted.
- A command is checked as it's printed, with a space for a tab and `�` for a control character.
- If several paths would do, one is shown. A diagram that's visited several times is drawn once,
  with all those visits on it.
- The furthest point is on a path that consumed the most words, at the next fork, word, box or end.
- A stop at a later word of quoted text is marked on that word's first character, even on a track
  that runs left.
- In a rule, `?` is optional, `*` is any number, `+` is at least one and `()` is nothing. A long
  part that would be written twice gets a rule of its own, such as `copy#1`. A sign in a name gets
  a backslash if it could be read as notation, as in `item\(s\)`.
- Columns are counted as on a screen, with tab stops 8 apart. A control character or a direction
  mark takes one column, and is shown as `�`.
