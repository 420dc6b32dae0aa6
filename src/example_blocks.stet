// Finds the blocks of commands that a manual sets out under headings such as `Examples:`.
import unicode
import ./commands { Command, Line }
import ./grid { Position }
import ./passages { Passage }
import ./problem { Problem }

// `of` is the diagram that it names.
pub data Heading { row: Int, of: Text? }

pub data ExampleBlock { heading: Heading, commands: List<Command> }

// No block holds a `reserved` line, which is a drawing's, its name, an example line or a heading.
type Role = plain | in_table | reserved

data Page { lines: [Str], roles: List<Role> }

pub data UnclosedFence { heading: Heading, problem: Problem }

// Every heading, and the blocks that have a command, in order. An unclosed fence runs to the end of
// the manual, so there's at most one.
pub data Found {
  headings: List<Heading> = [],
  blocks: List<ExampleBlock> = [],
  unclosed_fence: UnclosedFence? = none,
}

// The headings that get no command and no report on their fence.
pub fn Found.idle_headings(self) -> List<Heading> {
  used_rows = Set.of(@blocks.map(block => block.heading.row))
  @headings.filter(
    heading => not used_rows.has(heading.row) and @unclosed_fence?.heading != heading
  )
}

// `split` is what `passages.split` made of the lines.
pub fn find(lines: [Str], split: [Passage]) -> Found {
  page = Page { lines, roles: roles_of(lines, split) }
  var found = Found {}
  var last_heading: Heading? = none  // if only blank lines have followed it
  var section: Heading? = none       // the latest Markdown heading, if it's one of examples
  var fence_bottom = 0               // the row after the latest pair of fences
  for row, line in lines {
    if is_blank(line) { continue }

    heading_above = replace(edit last_heading, heading_on(row, line))
    if last_heading is some(heading) {
      found.headings.push(heading)
      if page.indented_block(heading) is some(block) { found.blocks.push(block) }
    }

    if row < fence_bottom { continue }

    if markdown_title(line) is some(title) {
      section = heading_of(row, title)
      if section is some(heading) { found.headings.push(heading) }
    } else if passages.is_fence(line) {
      closing = closing_row(lines, row)
      fence_bottom = if closing is some(last) { last + 1 } else { lines.size }
      if (heading_above else section) is some(heading) {
        found.add_fenced(page, heading, row, closing)
      }
    }
  }

  found
}

fn Found.add_fenced(edit self, page: Page, heading: Heading, opening: Int, closing: Int?) {
  if closing is some(bottom) {
    if page.block(heading, opening + 1, bottom) is some(block) { @blocks.push(block) }
  } else if page.could_begin_block(opening + 1) {
    problem = Problem {
      at: Position { row: opening, column: 0 },
      message: "this fence is never closed, so its examples aren't checked",
    }

    @unclosed_fence = UnclosedFence { heading, problem }
  }
}

fn roles_of(lines: [Str], split: [Passage]) -> List<Role> {
  var roles = List.filled(lines.size, Role.plain)
  for row in passages.drawing_names(split) { roles[row] = :reserved }
  for passage in split {
    match passage {
      :name(row, _) => if heading_on(row, lines[row]) is not none { roles[row] = :reserved }
      :drawing(drawn) => for row in drawn.top..drawn.bottom() { roles[row] = :reserved }
      :example(row, _, _) => roles[row] = :reserved
      :table(top, bottom) => for row in top..bottom { roles[row] = :in_table }
      :prose(_) => {}
    }
  }

  roles
}

fn heading_on(row: Int, line: Str) -> Heading? {
  text = unicode.trim(line)
  if text.ends_with(":") { heading_of(row, text) } else { none }
}

// Nothing follows a heading's colon, if it has one.
fn heading_of(row: Int, text: Str) -> Heading? {
  (lead, none | some("")) = passages.cut_at_spaced_colon(text) else return none

  Heading { row, of: (try passages.title_of(lead)).of }
}

// What follows the `#`s and the space of a Markdown heading.
fn markdown_title(line: Str) -> Str? {
  if not line.starts_with("#") { return none }

  unicode.trim(try line.trim_start_chars("#").strip_prefix(" "))
}

fn Page.indented_block(self, heading: Heading) -> ExampleBlock? {
  margin = grid.indent_of(@lines[heading.row])
  var bottom = heading.row + 1
  while @lines.get(bottom) is some(line) and is_within(line, margin) {
    // Giving up at once keeps the time linear, however deeply headings are nested.
    if @roles[bottom] is :reserved { return none }
    bottom += 1
  }

  @block(heading, heading.row + 1, bottom)
}

fn is_within(line: Str, margin: Int) -> Bool {
  is_blank(line) or (grid.indent_of(line) > margin and not passages.is_fence(line))
}

fn is_blank(line: Str) -> Bool { unicode.trim(line).is_empty() }

// A fence is closed by a line of only its own character, at least as many.
fn closing_row(lines: [Str], opening: Int) -> Int? {
  text = unicode.trim(lines[opening])
  sign = Char(text[0])
  (fence, _) = unicode.split_prefix_where(text, char => char == sign)
  for row in opening + 1..lines.size {
    other = unicode.trim(lines[row])
    if other.starts_with(fence) and other.chars.all(char => char == sign) { return row }
  }

  none
}

// Text that begins with a reserved line is no block, wherever it was meant to end.
fn Page.could_begin_block(self, top: Int) -> Bool {
  offset = @lines[top..].find_where(line => not is_blank(line)) else return true
  @roles[top + offset] is not :reserved
}

fn Page.block(self, heading: Heading, top: Int, bottom: Int) -> ExampleBlock? {
  if @roles[top..bottom].has(:reserved) { return none }

  var lines = List<Line>()
  for row in top..bottom {
    lines.push(Line { text: unicode.trim(@lines[row]), is_in_table: @roles[row] is :in_table })
  }

  found = commands.split(top, lines)
  if found.is_empty() { none } else { ExampleBlock { heading, commands: found } }
}
