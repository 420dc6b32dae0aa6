// Recognizes Markdown tables, whose bars and hyphens can look like track.
import unicode
import ./grid { Grid }

pub fn is_table(paragraph: [Str]) -> Bool {
  [header, underline, ..] = paragraph else return false
  column = bar_column(header) else return false
  Grid(0, [underline]).row(0).all(cell => cell.char is '|' | '-' | ':' | ' ')
    and paragraph.all(line => bar_column(line) == column)
}

// Returns none unless the line begins with a bar.
fn bar_column(line: Str) -> Int? {
  (indent, some(_)) = line.cut('|') else return none
  if not unicode.trim(indent).is_empty() { return none }

  Grid(0, ["{indent}|"]).row(0).size - 1
}
