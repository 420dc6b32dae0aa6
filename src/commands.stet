// Splits the lines of a block of examples into commands.
import printf
import unicode

// A line of a block, trimmed.
pub data Line { text: Str, is_in_table: Bool }

// What one line adds to its command. It's empty if the line has only a backslash.
pub data Part { row: Int, text: Text }

pub data Command { parts: List<Part>, is_finished: Bool } where parts.size > 0

pub fn Command.row(self) -> Int { @parts[0].row }

pub fn Command.joined(self) -> Text {
  @parts.map(part => part.text).filter(text => not text.is_empty()).join(" ")
}

// The row that a character of the joined text comes from, if the command has several.
pub fn Command.row_of(self, char_index: Int) -> Int? {
  if @parts.size == 1 { return none }

  var end = 0
  for part in @parts {
    if not part.text.is_empty() { end += part.text.char_count() + 1 }
    if char_index < end { return part.row }
  }

  panic("the character is in the joined text")
}

// What marks off the commands of a block.
type Layout = prompts | semicolons | lines

// How many times the commands use a row.
spec fn uses_of(row: Int, found: [Command]) -> Int {
  found.sum(command => command.parts.count(part => part.row == row))
}

// Any line but a blank one is in a command if a backslash in a command carries on to it. Otherwise
// it is unless it's a table's, a comment or output.
spec fn is_in_command(lines: [Line], index: Int) -> Bool {
  line = lines.get(index) else return false
  if line.text.is_empty() { return false }
  if index > 0 and lines[index - 1].carries_on() and is_in_command(lines, index - 1) { return true }

  has_output = any other in lines { not other.is_skipped() and other.has_prompt() }
  not line.is_in_table and not is_comment(line.text) and (line.has_prompt() or not has_output)
}

// The block's first line is row `top` of the manual.
pub fn split(top: Int, lines: [Line]) -> List<Command> {
  // No line of a command is lost or used twice, and no other line is used.
  claim every row: Int {
    uses_of(row, result) == if is_in_command(lines, row - top) { 1 } else { 0 }
  }

  layout = layout_of(lines)
  var found = List<Command>()
  var is_open = false        // whether the last command may have more lines
  var is_carried_on = false  // whether it takes the next line, even if that's a comment or output
  for index, line in lines {
    // The claim holds of the lines so far, and no later one is used yet.
    invariant every row: Int {
      uses_of(row, found)
        == if row < top + index and is_in_command(lines, row - top) { 1 } else { 0 }
    }

    invariant is_carried_on
      == (index > 0 and lines[index - 1].carries_on() and is_in_command(lines, index - 1))

    if line.text.is_empty() {
      is_open = false
      is_carried_on = false
    }

    if not is_carried_on and (line.is_skipped() or line.is_output(layout)) { continue }

    text = if is_open { line.text } else { after_prompt(line.text) else line.text }
    part = Part { row: top + index, text: as_printed(unicode.trim(text.trim_suffix("\\"))) }
    is_finished = not line.carries_on()
    if is_open {
      edit command = found[found.size - 1]
      command.parts.push(part)
      command.is_finished = is_finished
    } else {
      found.push(Command { parts: [part], is_finished })
    }

    is_carried_on = line.carries_on()
    is_open = is_carried_on or (layout is :semicolons and not line.has_semicolon())
  }

  found
}

fn layout_of(lines: [Line]) -> Layout {
  if lines.any(line => not line.is_skipped() and line.has_prompt()) { return :prompts }
  if lines.any(line => not line.is_skipped() and line.has_semicolon()) { return :semicolons }

  :lines
}

fn Line.carries_on(self) -> Bool { @text.ends_with("\\") }

fn Line.has_semicolon(self) -> Bool { @text.ends_with(";") }

fn Line.has_prompt(self) -> Bool { after_prompt(@text) is not none }

fn Line.is_output(self, layout: Layout) -> Bool { layout is :prompts and not @has_prompt() }

fn Line.is_skipped(self) -> Bool { @text.is_empty() or @is_in_table or is_comment(@text) }

fn is_comment(text: Str) -> Bool {
  (first_word, _) = unicode.split_prefix_where(text, char => not char.is_space())
  first_word.starts_with("#") or first_word == "--"
}

const letters = ascii_set_where(char => char is 'a'..='z' | 'A'..='Z')

// Returns none unless the text begins with a prompt, such as "$ " or "sql> ".
fn after_prompt(text: Str) -> Str? {
  rest = text.trim_start_chars(letters)
  rest.strip_prefix(if rest.size == text.size { "$ " } else { "> " })
}

// What's checked has to be what's printed, even if there's a tab between quotes.
fn as_printed(text: Str) -> Text { printf.replace_control_chars(text.replace("\t", " ")) }
