// Finds the blocks of commands that a manual sets out under headings such as `Examples:`.
import unicode
import ./blocks { Block }
import ./commands { Command, Line }
import ./grid

// `of` is the diagram that it names.
pub data Heading { row: Int, of: Text? }

pub data ExampleBlock { heading: Heading, commands: List<Command> }

// No block holds a `reserved` line, which is a drawing's, its name, an example line or a heading.
type Role = plain | in_table | reserved

data Page { lines: [Str], roles: List<Role> }

// Returns the blocks that have a command, in order. `split` is what `blocks.split` made of the
// lines.
pub fn find(lines: [Str], split: [Block]) -> List<ExampleBlock> {
  page = Page { lines, roles: roles_of(lines, split) }
  var found = List<ExampleBlock>()
  for row, line in lines {
    if heading_on(row, line) is some(heading) and page.indented_block(heading) is some(block) {
      found.push(block)
    }
  }

  found
}

fn roles_of(lines: [Str], split: [Block]) -> List<Role> {
  var roles = List.filled(lines.size, Role.plain)
  for index, block in split {
    match block {
      :name(row, _) => {
        names_drawing = split.get(index + 1) is some(:drawing(_))
        if names_drawing or heading_on(row, lines[row]) is not none { roles[row] = :reserved }
      }
      :drawing(drawn) => for row in drawn.top..drawn.bottom() { roles[row] = :reserved }
      :example(row, _, _) => roles[row] = :reserved
      :table(top, bottom) => for row in top..bottom { roles[row] = :in_table }
      :prose(_) => {}
    }
  }

  roles
}

fn heading_on(row: Int, line: Str) -> Heading? {
  (lead, some("")) = unicode.trim(line).cut(':') else return none
  Heading { row, of: (try blocks.title_of(lead)).of }
}

fn Page.indented_block(self, heading: Heading) -> ExampleBlock? {
  margin = grid.indent_of(@lines[heading.row])
  var bottom = heading.row + 1
  while @lines.get(bottom) is some(line) and is_within(line, margin) {
    // Giving up at once keeps the time linear, however deeply headings are nested.
    if @roles[bottom] is :reserved { return none }
    bottom += 1
  }

  @block(heading, heading.row + 1, bottom)
}

fn is_within(line: Str, margin: Int) -> Bool {
  unicode.trim(line).is_empty() or (grid.indent_of(line) > margin and not blocks.is_fence(line))
}

fn Page.block(self, heading: Heading, top: Int, bottom: Int) -> ExampleBlock? {
  var lines = List<Line>()
  for row in top..bottom {
    lines.push(Line { text: unicode.trim(@lines[row]), is_in_table: @roles[row] is :in_table })
  }

  found = commands.split(top, lines)
  if found.is_empty() { none } else { ExampleBlock { heading, commands: found } }
}
