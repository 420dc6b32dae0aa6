# Notes

## Rules that must always hold
1. A path never reverses at a junction, and never jumps between crossing tracks.
2. An example is accepted when a complete path consumes all its words, and only then.
3. Loops that consume nothing never cause a hang.
4. Every reference to a missing diagram is reported, unless it's in a broken, nameless or duplicate
   diagram. The boxes of such a diagram are checked once it's mended.
5. A printed rule allows just the sentences that its diagram does. A plain loop gives the same rule
   wherever on its return its one arrow stands.
6. Damage is reported, and no rule or accepted example comes from a diagram that's read with a part
   or a whole drawing left out. That includes a drawing that has lost one of its two markers, if
   it's under a name or is part of a long diagram, and a box such as `[target]` that has lost one
   bracket, if a letter or digit stood just inside each. README.md's limits give the exceptions.
7. Adding a table, with or without a line ending in a colon before it, changes no rule, verdict or
   exit code, unless it parts a drawing from its name or from the drawing before it. An example
   line is still an example, even if it ends in a colon. Headings and blocks are an exception: a
   table may part a heading from its block, or end a block or a command, and the line before it
   may be a heading or a command.
8. Text with no space in it that's quoted on a track accepts that same text, written without quotes
   and between spaces, in an example. The one exception is an example that needs both readings at
   once, as `' ' a'` does for the track `"'" <x>`.
9. A placeholder takes a whole string, whatever spaces and punctuation it holds.
10. Every line of a block belongs to exactly one command, unless it's blank, a table's, a comment or
    output. A finished command gets the verdict and the track that its printed text gets on an
    example line.
11. With exit code 0, every heading of examples has a command, or an example after it and before the
    next drawing, or is itself the empty example. A drawing's name is no such heading.
12. Putting a colon between two letters of a diagram's name, wherever it's named, changes no
    verdict, if the name is still its own and each example line has a space after its colon.

## Other rules

### Tracks
- The notation is the style of IBM's manuals, in ASCII or in box-drawing characters, and curves that
  are set into a line. No other style is read.
- Everything in a drawing's paragraph has to lie on a path from the start to the end. One space
  beside a word, a placeholder or `[name]` doesn't break the track. A box's bars have to touch it.
- `┼` is a crossing, unless everything else on its upright is a branch that runs beside the line
  through it, so that the upright could have no traffic of its own. Then it's a three-way choice.
- An upright with no arrow can be taken either way, and joins every branch that meets it.
- A track with no arrow is a branch if it can be, and keeps the heading of the track that it leaves,
  so a branch of a return loop runs right to left. It runs the other way if it would lead nowhere as
  a branch, since an arrow or a curve bars its far end. A loop's return runs against the track that
  it leaves, even if that one runs left. A track that can only be entered from the right runs left.
  If two others could give a track its direction, the one that's found first decides.
- Level track that could still be taken in both directions is refused as unclear. That can happen if
  a track with no arrow is entered only in its middle.
- A `+` or `┼` crossing is refused as unclear if an arrow lands on it. So is a `+` crossing that's
  directly above another `+`, or that touches a `+`, `.` or `'` which would be a turn or a word
  without it. So is a `.` directly above a `'`, if both could be words.
- In ASCII, a `.` or `'` has to be quoted where it could be a damaged corner. That's if it meets one
  of a corner's two tracks, and stands beside another corner, or one space from a corner or a `+`.
  So does one that lines up with a sign in a word on the next track, such as a `.` over a
  quoted `+`.
- A word, placeholder or box that runs into the end marker is refused. `►►──GO-><` is one, since a
  hyphen isn't track in a drawing that starts in box-drawing characters.
- `a][b` and `]a[` are words, and a lone bracket beside a box needs no quotes. A lone `[` before a
  box, or `]` after it, takes a lost bracket's place only if there's no track between them.

### Diagrams and their names
- Only the first fault of a broken diagram is reported. It has no rule, and its examples are "not
  checked".
- No path gets through the box of a missing or broken diagram. An example that avoids it can still
  be accepted, but the exit code is 1. So it is for a manual with no diagram.
- Of two diagrams with one name, the second is reported, once, and not used.
- `->` alone under a name makes no drawing.
- A line that ends in a colon is a drawing's name if only blank lines and fences part it from a
  drawing. Any other may be a command. A table's row is never a name. In the paragraph after a name,
  nor is a branch of a file tree, or a line that starts a track with `>>-`, `|-` or their
  box-drawing forms.

### Examples
- An example line may be numbered, as a heading may. In both, `example` and `of` may be in any case.
  `Example:` is the empty example if it gets no command, even above a table.
- An example line that names no diagram begins after its first colon, spaced or not. So
  `example:run:` is an example, and a drawing under it is reported as having no name.
- A single quote that touches a comparison or a closing double quote is later in a word, so
  `a<='b c'` and `""'b c'` hold no string. So is one in the text after a string, as in `'a'b'c`.
- The second reading knows the quoted text of every diagram that isn't broken. No placeholder takes
  a word of such text, and the reading is only shown if it's accepted.

### Blocks
- A fence is any line that begins with three backticks or tildes, however it's indented. Inside a
  fenced block, one that doesn't close it is a line like any other, but it ends an indented block.
- Under a heading of examples, an unclosed fence is reported whatever comes later, unless the first
  thing in it is a drawing, a drawing's name, an example line or a heading. Under no such heading,
  it isn't. It excuses only its nearest heading, and not a Markdown heading further up.
- An unclosed fence and a heading that gets no examples are both reported in column 1, even with
  `--example` or in a manual with no diagram.
- A command whose heading names no diagram belongs to the diagram above the command, even if that's
  below the heading, or if a Markdown heading further up names another.
- Which of the three ways a block is read is decided before any backslash is followed. A line that a
  backslash carries on to keeps any prompt that it has.
- A command that's never finished loses a final `;`, like any other that isn't accepted.
- A command is checked as it's printed, with a space for a tab and `�` for a control character.

### Output
- If several paths would do, one is shown. A diagram that's visited several times is drawn once,
  with all those visits on it.
- The furthest point is on a path that consumed the most words, at the next fork, word, box or end.
  A stop at a later word of quoted text is marked on that word's first character, even on a track
  that runs left.
- A long part of a rule that would be written twice gets a rule of its own, such as `copy#1`. A sign
  in a name gets a backslash if it could be read as notation, as in `item\(s\)`.
- Columns are counted as on a screen, with tab stops 8 apart. A control character or a direction
  mark takes one column, and is shown as `�`.
