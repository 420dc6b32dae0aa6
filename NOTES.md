# Notes

## Open questions
- Rule 9 has one exception, because a bar with something directly above or below it is no marker.
  If deleting a start marker moves the closing bar over a branch, as `+-a-+-|` over `  '-b-'`, the
  drawing is prose. Should such a bar count, at the risk of reporting some tables?
- If a long diagram's first drawing loses its start and has only `->` left, it's prose. The rest then
  seems to carry on from the diagram before, so that one is reported and broken. Should `->` under a
  name make a drawing, as a bar does?

## Rules that must always hold
1. A path never reverses at a junction.
2. A path never jumps between crossing tracks.
3. An example is accepted when a complete path consumes all its words, and only then.
4. Loops that consume nothing never cause a hang.
5. Every reference to a missing diagram is reported.
6. A printed rule allows just the sentences that its diagram does.
7. A broken drawing is reported, and never read as if part of it weren't there.
8. No rule is printed, and no example is accepted, from a diagram with one of its drawings left out.
9. A drawing that has lost just one of its two markers is reported, if it's under a name or is part
   of a long diagram.

## Other rules
- The notation is the style of IBM's manuals, in ASCII or in box-drawing characters, and curves that
  are set into a line. No other style is read.
- `┼` is a crossing, unless everything else on its upright is a branch that runs beside the line
  through it, so that the upright could have no traffic of its own. Then it's a three-way choice.
- `<file>` on a track stands for any one word.
- An upright with no arrow can be taken either way, and joins every branch that meets it.
- A branch with no arrow keeps the heading of the track that it leaves, so a branch of a return loop
  runs right to left. A track that can only be entered from the right runs left.
- Everything in a drawing's paragraph has to lie on a path from the start to the end. One space
  beside a word doesn't break the track.
- A `+` or `┼` crossing is refused as unclear if an arrow lands on it. So is a `+` crossing that's
  directly above another `+`.
- Only the first fault of a broken diagram is reported, so its references are checked once it's
  mended. It has no rule, and its examples are "not checked".
- In the paragraph after a name, a line that starts a track with `>>-`, `|-` or their box-drawing
  forms isn't a name, even if it ends in a colon. Nor is a branch of a file tree.
- No path gets through the box of a missing or broken diagram. An example that avoids it can still
  be accepted, but the exit code is 1. So it is for a manual with no diagram.
- In ASCII, one hyphen between letters or digits is part of a word. Two words need `--` or a space.
- Words and names are case-sensitive. A space in a name is the same as a hyphen. Of two diagrams
  with one name, the second is reported and not used.
- `,` `;` `(` `)` and `=` are words of their own, except in double quotes or in a comparison such as
  `<=`. A placeholder matches one whole word, even a keyword, but not such bare punctuation.
- An example is one line, and may be numbered, as in `Example 2:`. With no words after the colon,
  it's the empty example.
- If several paths would do, one is shown. A diagram that's visited several times is drawn once,
  with all those visits on it.
- The furthest point is on a path that consumed the most words, at the next fork, word, box or end.
- In a rule, `?` is optional, `*` is any number, `+` is at least one and `()` is nothing. A long
  part that would be written twice gets a rule of its own, such as `copy#1`.
- Columns are counted as on a screen, with tab stops 8 apart.
