# Notes

## Open questions
- SPEC.md gives no notation. The program reads the style of IBM's manuals, in ASCII or in
  box-drawing characters, and curves that are set into a line. Is another style needed?
- Manuals draw both a crossing and a three-way choice as `┼`. It's read as a crossing, unless
  everything else on its upright is a branch that runs beside the line through it, so that the
  upright could have no traffic of its own.
- SPEC.md doesn't say how an example supplies a value such as a file's name. Here `<file>` on a
  track stands for any one word.

## Rules that must always hold
1. A path never reverses at a junction.
2. A path never jumps between crossing tracks.
3. An example is accepted when a complete path consumes all its words, and only then.
4. Loops that consume nothing never cause a hang.
5. Every reference to a missing diagram is reported.
6. A printed rule allows just the sentences that its diagram does.
7. A broken drawing is reported, and never read as if part of it weren't there.
