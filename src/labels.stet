// Reads the labels that stand on a track: words, quoted text, placeholders and boxes.
import ./glyphs { Glyph, Style, glyph_at }
import ./grid { Grid, Heading, Position, width_of }
import ./problem { Problem }
import ./words { Symbol }

// A symbol as it's drawn, from its leftmost cell. A phrase has the first cell of each word too.
pub data Label {
  symbol: Symbol,
  at: Position,
  width: Int,
  is_quoted: Bool = false,
  word_starts: List<Position> = [],
}

// The label that begins at this cell.
pub fn label_at(grid: Grid, style: Style, at: Position) -> Label? {
  enclosed_label(grid, style, at) else bare_word(grid, style, at)
}

fn bare_word(grid: Grid, style: Style, at: Position) -> Label? {
  if not is_text(grid, style, at) { return none }
  if is_loose_corner(grid, style, at) {
    fail Problem { at, message: "no track joins this corner. If it's a word, put it in quotes" }
  }

  var width = 1
  if not words.is_punctuation(' ', grid.char(at), grid.beside(at, :east)) {
    while continues_word(grid, style, at.right(width)) { width += 1 }
  }

  for offset in 1..=width { check_after_equals(grid, style, at.right(offset)) }

  // A heavy, double or dashed line is hardly meant as a word.
  text = grid.text(at, width)
  if text.chars.first_where(char => char is '─'..='╿') is some(line) {
    fail Problem { at, message: "track can't be drawn with {line}. Use light lines, such as ─" }
  }

  if is_half_box(text.char_list()) {
    fail Problem { at, message: "this is half a box. If it's meant as a word, put it in quotes" }
  }

  Label { symbol: :literal(text), at, width }
}

// After `=` a `<` is no arrow, so a faulty placeholder such as `<on|off>` would be taken for words.
fn check_after_equals(grid: Grid, style: Style, at: Position) {
  is_after_equals = grid.char(at) == '<' and grid.beside(at, :west) == '='
  if is_after_equals and not begins_placeholder(grid, style, at) {
    fail Problem {
      at,
      message: "this < opens no placeholder. "
        + "Use a plain name, such as <when>, or put the text in quotes",
    }
  }
}

// A word that's more than just brackets needs as many `[` as `]`.
fn is_half_box(word: [Char]) -> Bool {
  first = word.find_where(char => char is not '[' | ']') else return false
  last = word.find_last_where(char => char is not '[' | ']') else panic("it has a first")

  // A bracket that touches a box can make up the number, as when `[a][` becomes `a][`.
  opens = word.get(first - 1) == '[' and glyphs.is_name_char(word[first])
  closes = word.get(last + 1) == ']' and glyphs.is_name_char(word[last])
  open_brackets(word) != 0
    or (opens and open_brackets(word[first - 1..]) > 0)
    or (closes and open_brackets(word[..last + 2]) < 0)
}

fn open_brackets(chars: [Char]) -> Int {
  chars.count(char => char == '[') - chars.count(char => char == ']')
}

// A corner that has lost a track reads as a word, which would tie its branch to the one beside it.
fn is_loose_corner(grid: Grid, style: Style, at: Position) -> Bool {
  glyphs.is_half_corner(grid, at) and [Heading.west, Heading.east].any(side => {
    next = at.step(side)
    neighbor = if grid.char(next) == ' ' { next.step(side) } else { next }
    grid.char(next) != '+' and glyph_at(grid, style, neighbor) is some(:joint(_))
  })
}

fn continues_word(grid: Grid, style: Style, at: Position) -> Bool {
  is_text(grid, style, at)
    and not words.is_punctuation(grid.beside(at, :west), grid.char(at), grid.beside(at, :east))
    and enclosed_label(grid, style, at) is none
}

// Quoted text, a placeholder or a box.
fn enclosed_label(grid: Grid, style: Style, at: Position) -> Label? {
  closer = try closer_of(grid.char(at))
  var width = 2
  while grid.char(at.right(width - 1)) != closer {
    inner = at.right(width - 1)
    is_past_end = inner.column >= grid.row(at.row).size
    if closer == '"' {
      if is_past_end { fail Problem { at, message: "this quote is never closed" } }
    } else if is_past_end
        or closer_of(grid.char(inner)) is not none
        or glyph_at(grid, style, inner) is not none {
      return none
    }

    width += 1
  }

  if closer == '"' { return quoted_label(grid, at, width) }

  text = grid.text(at.right(1), width - 2)
  if not text.chars.any(char => glyphs.is_name_char(char)) { return none }

  // `<=` and a later `=>`, `>=` or `>>` are two operators.
  if closer == '>' and grid.beside(at, :east) == '=' {
    last = at.right(width - 1)
    if grid.beside(last, :west) == '=' or grid.beside(last, :east) is '=' | '>' { return none }
  }

  // If the `<` could be part of an operator, this is what's left of a box, as in `<= [max] >=`.
  if closer == '>' and text.has(']') and glyph_at(grid, style, at) is none { return none }

  symbol: Symbol = if closer == '>' {
    :placeholder(text)
  } else {
    :reference(words.diagram_name(text))
  }

  Label { symbol, at, width }
}

fn quoted_label(grid: Grid, at: Position, width: Int) -> Label {
  // The opening quote's cell also holds any start of the text that takes no column.
  symbol = words.in_quotes(grid.text(at, width - 1)[1..])
  var word_starts = List<Position>(), next = at.right(1)
  if symbol is :phrase(texts) {
    for text in texts {
      word_starts.push(next)
      next = next.right(width_of(text))
    }
  }

  Label { symbol, at, width, is_quoted: true, word_starts }
}

table closer_of(opener: Char) -> Char? {
  '"'  => '"'
  '<'  => '>'
  '['  => ']'
  '|'  => '|'
  '│'  => '│'
  '┤'  => '├'
  else => none
}

// A placeholder's bracket makes no operator, so the first `>` of `-><file>` is an arrow too.
pub fn track_at(grid: Grid, style: Style, at: Position) -> Glyph? {
  if grid.char(at) is not '<' | '>' { return glyph_at(grid, style, at) }

  free_sides =
    [Heading.west, Heading.east].filter(side => not touches_placeholder(grid, style, at, side))
  :arrow(try glyphs.level_arrow(grid.char(at), free_sides.map(side => grid.beside(at, side))))
}

// Whether a placeholder begins or ends in the next cell on this side, which is east or west.
pub fn touches_placeholder(grid: Grid, style: Style, at: Position, side: Heading) -> Bool {
  next = at.step(side)
  if side is :east { return begins_placeholder(grid, style, next) }
  if grid.char(next) != '>' { return false }

  column = grid.row(at.row)[..next.column].find_last_where(cell => cell.char is '<' | '>')
    else return false
  begins_placeholder(grid, style, Position { row: at.row, column })
}

fn begins_placeholder(grid: Grid, style: Style, at: Position) -> Bool {
  grid.char(at) == '<' and enclosed_label(grid, style, at) is not none
}

pub fn is_text(grid: Grid, style: Style, at: Position) -> Bool {
  grid.char(at) != ' ' and track_at(grid, style, at) is none
}
