// Splits the lines of a block of examples into commands.
import printf
import unicode

// A line of a block, trimmed.
pub data Line { text: Str, is_in_table: Bool }

pub data Command { row: Int, text: Text }

// The block's first line is row `top` of the manual.
pub fn split(top: Int, lines: [Line]) -> List<Command> {
  var found = List<Command>()
  for index, line in lines {
    if not line.is_skipped() {
      found.push(Command { row: top + index, text: as_printed(line.text) })
    }
  }

  found
}

fn Line.is_skipped(self) -> Bool { @text.is_empty() or @is_in_table or is_comment(@text) }

fn is_comment(text: Str) -> Bool {
  (first_word, _) = unicode.split_prefix_where(text, char => not char.is_space())
  first_word.starts_with("#") or first_word == "--"
}

// What's checked has to be what's printed, even if there's a tab between quotes.
fn as_printed(text: Str) -> Text { printf.replace_control_chars(text.replace("\t", " ")) }
