// Recognizes Markdown tables, whose bars and hyphens can look like track.
import unicode
import ./grid { Grid }

pub fn is_table(paragraph: [Str]) -> Bool {
  [header, underline, ..] = paragraph else return false
  column = bar_column(header) else return false
  Grid(0, [underline]).row(0).all(cell => cell.char is '|' | '-' | ':' | ' ')
    and paragraph.all(line => bar_column(line) == column)
}

// The row after a run of lines that begin with a bar in one column, if `top` is the first of them.
// For the others it's none, so that asking about every line takes linear time.
pub fn bottom_of_bars(lines: [Str], top: Int) -> Int? {
  column = try bar_column(lines[top])
  if top > 0 and bar_column(lines[top - 1]) == column { return none }

  var bottom = top + 1
  while bottom < lines.size and bar_column(lines[bottom]) == column { bottom += 1 }
  bottom
}

// Returns none unless the line begins with a bar.
fn bar_column(line: Str) -> Int? {
  (indent, some(_)) = line.cut('|') else return none
  if not unicode.trim(indent).is_empty() { return none }

  Grid(0, ["{indent}|"]).row(0).size - 1
}
