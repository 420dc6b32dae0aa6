// Finds the blocks of commands that a manual sets out under headings such as `Examples:`.
import unicode
import ./commands { Command, Line }
import ./grid
import ./passages { Passage }
import ./titles { Heading }

// A heading, and the commands of all its blocks. `unclosed_fence` is the row of a fence that would
// have opened one of them.
pub data Section { heading: Heading, commands: List<Command> = [], unclosed_fence: Int? = none }

// No block holds a `reserved` line, which is a drawing's, its name, an example line or a heading.
type Role = plain | in_table | reserved

data Page { lines: [Str], roles: List<Role> }

// Returns a section for every heading, in the manual's order.
pub fn find(lines: [Str], split: [Passage]) -> List<Section> {
  page = Page { lines, roles: roles_of(lines, split) }
  headings = headings_by_row(split)
  var sections = List<Section>()
  var just_begun: Size? = none  // the last section, if only blank lines have followed its heading
  var markdown: Size? = none    // that of the latest Markdown heading, if it's one of examples
  var fence_bottom = 0          // the row after the latest pair of fences
  for row, line in lines {
    if is_blank(line) { continue }

    above = just_begun.take()
    if headings.get(row) is some(heading) {
      just_begun = sections.size
      sections.push(Section { heading, commands: page.indented_block(row) })
    }

    if row < fence_bottom { continue }

    if markdown_text(line) is some(text) {
      markdown = none
      if titles.markdown_heading(row, text) is some(heading) {
        markdown = sections.size
        sections.push(Section { heading })
      }
    } else if passages.is_fence(line) {
      closing = closing_row(lines, row)
      fence_bottom = if closing is some(last) { last + 1 } else { lines.size }
      if (above else markdown) is some(nearest) { sections[nearest].add_fenced(page, row, closing) }
    }
  }

  sections
}

fn Section.add_fenced(edit self, page: Page, opening: Int, closing: Int?) {
  if closing is some(bottom) {
    @commands.append(page.block(opening + 1, bottom))
  } else if page.could_begin_block(opening + 1) {
    @unclosed_fence = opening
  }
}

fn headings_by_row(split: [Passage]) -> Map<Int, Heading> {
  var found = Map<Int, Heading>()
  for passage in split {
    if passage is :heading(heading) { found[heading.row] = heading }
  }

  found
}

fn roles_of(lines: [Str], split: [Passage]) -> List<Role> {
  var roles = List.filled(lines.size, Role.plain)
  for row in passages.drawing_names(split) { roles[row] = :reserved }
  for passage in split {
    match passage {
      :drawing(drawn) => for row in drawn.top..drawn.bottom() { roles[row] = :reserved }
      :example_line(line) => roles[line.row] = :reserved
      :heading(heading) => roles[heading.row] = :reserved
      :table(top, bottom) => for row in top..bottom { roles[row] = :in_table }
      :name(_, _) | :prose(_) => {}
    }
  }

  roles
}

// What follows the `#`s and the space of a Markdown heading.
fn markdown_text(line: Str) -> Str? {
  if not line.starts_with("#") { return none }

  unicode.trim(try line.trim_start_chars("#").strip_prefix(" "))
}

fn Page.indented_block(self, heading_row: Int) -> List<Command> {
  margin = grid.indent_of(@lines[heading_row])
  var bottom = heading_row + 1
  while @lines.get(bottom) is some(line) and is_within(line, margin) {
    // Giving up at once keeps the time linear, however deeply headings are nested.
    if @roles[bottom] is :reserved { return [] }
    bottom += 1
  }

  @block(heading_row + 1, bottom)
}

fn is_within(line: Str, margin: Int) -> Bool {
  is_blank(line) or (grid.indent_of(line) > margin and not passages.is_fence(line))
}

fn is_blank(line: Str) -> Bool { unicode.trim(line).is_empty() }

// A fence is closed by a line of only its own character, at least as many.
fn closing_row(lines: [Str], opening: Int) -> Int? {
  text = unicode.trim(lines[opening])
  sign = Char(text[0])
  (fence, _) = unicode.split_prefix_where(text, char => char == sign)
  for row in opening + 1..lines.size {
    other = unicode.trim(lines[row])
    if other.starts_with(fence) and other.chars.all(char => char == sign) { return row }
  }

  none
}

// Text that begins with a reserved line is no block, wherever it was meant to end.
fn Page.could_begin_block(self, top: Int) -> Bool {
  offset = @lines[top..].find_where(line => not is_blank(line)) else return true
  @roles[top + offset] is not :reserved
}

fn Page.block(self, top: Int, bottom: Int) -> List<Command> {
  if @roles[top..bottom].has(:reserved) { return [] }

  var lines = List<Line>()
  for row in top..bottom {
    lines.push(Line { text: unicode.trim(@lines[row]), is_in_table: @roles[row] is :in_table })
  }

  commands.split(top, lines)
}
