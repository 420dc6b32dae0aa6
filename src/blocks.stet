// Splits a manual into names, drawings, examples and the prose around them.
import unicode
import ./grid { Grid }
import ./markers
import ./words

pub type Block =
  | heading(name: Text)  // copy:
  | drawing(Grid)
  | example(row: Int, of: Text?, text: Text)  // example: COPY a, or example of copy: COPY a
  | prose

pub fn split(manual: Str) -> List<Block> {
  lines = manual.trim_prefix("\u{feff}").lines()
  var found = List<Block>(), top = 0
  for row, line in lines {
    text = unicode.trim(line)
    one_liner = example_on(row, text) else heading_on(text)
    is_fence = text.starts_with("```") or text.starts_with("~~~")
    if one_liner is none and not is_fence and not text.is_empty() { continue }

    if top < row { found.push(paragraph(top, lines[top..row])) }
    if one_liner is some(block) { found.push(block) }
    top = row + 1
  }

  if top < lines.size { found.push(paragraph(top, lines[top..])) }

  found
}

fn paragraph(top: Int, lines: [Str]) -> Block {
  grid = Grid(top, lines)
  if markers.is_drawing(grid) { :drawing(grid) } else { :prose }
}

fn heading_on(line: Str) -> Block? { :heading(words.diagram_name(try line.strip_suffix(":"))) }

fn example_on(row: Int, line: Str) -> Block? {
  (lead, some(text)) = line.cut(':') else return none
  rest = try (lead.strip_prefix("example") else lead.strip_prefix("Example"))
  if rest.is_blank() { return :example(row, none, unicode.trim(text)) }

  :example(row, words.diagram_name(try rest.strip_prefix(" of ")), unicode.trim(text))
}
