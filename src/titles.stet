// Reads the lines that begin with a title such as "Example 2.1 of copy": example lines, which have
// words after the title, and headings, which don't.
import unicode
import ./words

// `of` is the diagram that it names, as it is in a heading.
pub data ExampleLine { row: Int, of: Text?, text: Text }

pub data Heading { row: Int, of: Text?, form: Form }

pub type Form =
  | singular            // `Example:`, which is the empty example if it gets no command
  | plural(name: Text)  // `Examples:`, which may name a drawing, like any line that ends in a colon
  | markdown            // `## Examples`

// `Example:` would be read as an example line too, so ask for a heading first.
pub fn example_on(row: Int, line: Str) -> ExampleLine? {
  // If no spaced colon ends a title, the first colon may, as in `example:COPY a`.
  example_from(row, cut_at_spaced_colon(line)) else example_from(row, line.cut(':'))
}

fn example_from(row: Int, parts: (Str, Str?)) -> ExampleLine? {
  (lead, some(text)) = parts else return none
  title = try title_of(lead)
  if title.is_plural { none } else { ExampleLine { row, of: title.of, text: unicode.trim(text) } }
}

pub fn heading_on(row: Int, line: Str) -> Heading? {
  name = try line.strip_suffix(":")
  title = try whole_title(line)
  form: Form = if title.is_plural { :plural(words.diagram_name(name)) } else { :singular }
  Heading { row, of: title.of, form }
}

// `text` is what follows the `#`s. It needs no colon.
pub fn markdown_heading(row: Int, text: Str) -> Heading? {
  Heading { row, of: (try whole_title(text)).of, form: :markdown }
}

data Title { is_plural: Bool, of: Text? }

// Returns none if anything follows the title's colon.
fn whole_title(text: Str) -> Title? {
  (lead, none | some("")) = cut_at_spaced_colon(text) else return none
  title_of(lead)
}

fn title_of(lead: Str) -> Title? {
  spaced = unicode.words(lead).join(" ")
  lowered = spaced.lower_ascii()
  (title, lowered_name) = lowered.cut_text(" of ")
  ending = try title.strip_prefix("example")
  number = ending.trim_prefix("s")
  if not number.chars.all(char => char is '0'..='9' | '.' | '-' | ' ') { return none }

  name = lowered_name.map(tail => words.diagram_name(spaced.last_bytes(tail.size)))
  Title { is_plural: ending.starts_with("s"), of: name }
}

// Cuts at the first colon that has white space or the line's end after it. An earlier one may be
// part of a name, as in `db:migrate`.
fn cut_at_spaced_colon(line: Str) -> (Str, Str?) {
  for at, byte in line.bytes {
    if byte != ':' { continue }

    rest = line[at + 1..]
    if rest.chars.first()?.is_space() != false { return (line[..at], rest) }
  }

  (line, none)
}
