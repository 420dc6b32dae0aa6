// Reads the labels that stand on a track: words, quoted text, placeholders and boxes.
import ./angle_brackets
import ./glyphs { Glyph, Style, glyph_at }
import ./grid { Grid, Heading, Position, width_of }
import ./problem { Problem }
import ./words { Symbol }

// A symbol as it's drawn, from its leftmost cell. A phrase has the first cell of each word too.
pub data Label {
  symbol: Symbol,
  at: Position,
  width: Int,
  is_quoted: Bool = false,
  word_starts: List<Position> = [],
}

// The label that begins at this cell.
pub fn label_at(grid: Grid, style: Style, at: Position) -> Label? {
  if grid.char(at) == ' ' { return none }

  enclosed_label(grid, style, at) else bare_word(grid, style, at)
}

fn bare_word(grid: Grid, style: Style, at: Position) -> Label? {
  if not is_text(grid, style, at) { return none }
  if is_loose_corner(grid, style, at) {
    fail Problem { at, message: "no track joins this corner. If it's a word, put it in quotes" }
  }

  var width = 1
  if not words.is_punctuation(' ', grid.char(at), grid.beside(at, :east)) {
    while continues_word(grid, style, at.right(width)) { width += 1 }
  }

  // The `<` of `=<` may begin the next word, since `=` is often a word by itself. It's checked with
  // its `=`, so that it's reported ahead of any other fault there, such as an unclosed quote.
  for offset in 0..width {
    cell = at.right(offset)
    if grid.char(cell) == '=' { refuse_faulty_placeholder(grid, style, cell.step(:east)) }
  }

  // A heavy, double or dashed line is hardly meant as a word.
  text = grid.text(at, width)
  if text.chars.first_where(char => char is '─'..='╿') is some(line) {
    fail Problem { at, message: "track can't be drawn with {line}. Use light lines, such as ─" }
  }

  if is_half_box(text.char_list()) {
    fail Problem { at, message: "this is half a box. If it's meant as a word, put it in quotes" }
  }

  Label { symbol: :literal(text), at, width }
}

fn refuse_faulty_placeholder(grid: Grid, style: Style, at: Position) {
  if angle_brackets.meaning_at(grid, style, at) is some(:faulty_placeholder) {
    fail Problem {
      at,
      message: "this < opens no placeholder. "
        + "Use a plain name, such as <when>, or put the text in quotes",
    }
  }
}

// A word that's more than just brackets needs as many `[` as `]`.
fn is_half_box(word: [Char]) -> Bool {
  first = word.find_where(char => char is not '[' | ']') else return false
  last = word.find_last_where(char => char is not '[' | ']') else panic("it has a first")

  // A bracket that touches a box can make up the number, as when `[a][` becomes `a][`.
  opens = word.get(first - 1) == '[' and glyphs.is_name_char(word[first])
  closes = word.get(last + 1) == ']' and glyphs.is_name_char(word[last])
  open_brackets(word) != 0
    or (opens and open_brackets(word[first - 1..]) > 0)
    or (closes and open_brackets(word[..last + 2]) < 0)
}

fn open_brackets(chars: [Char]) -> Int {
  chars.count(char => char == '[') - chars.count(char => char == ']')
}

// A corner that has lost a track reads as a word, which would tie its branch to the one beside it.
fn is_loose_corner(grid: Grid, style: Style, at: Position) -> Bool {
  glyphs.is_half_corner(grid, at) and [Heading.west, Heading.east].any(side => {
    next = at.step(side)
    neighbor = if grid.char(next) == ' ' { next.step(side) } else { next }
    grid.char(next) != '+' and glyph_at(grid, style, neighbor) is some(:joint(_))
  })
}

fn continues_word(grid: Grid, style: Style, at: Position) -> Bool {
  is_text(grid, style, at)
    and not words.is_punctuation(grid.beside(at, :west), grid.char(at), grid.beside(at, :east))
    and enclosed_label(grid, style, at) is none
}

// Quoted text, a placeholder or a box.
fn enclosed_label(grid: Grid, style: Style, at: Position) -> Label? {
  match grid.char(at) {
    '"' => quoted_label(grid, at)
    '<' => placeholder_label(grid, style, at)
    else => box_label(grid, style, at)
  }
}

fn placeholder_label(grid: Grid, style: Style, at: Position) -> Label? {
  width = try angle_brackets.placeholder_width(grid, style, at)
  Label { symbol: :placeholder(grid.text(at.right(1), width - 2)), at, width }
}

fn box_label(grid: Grid, style: Style, at: Position) -> Label? {
  width = try glyphs.enclosed_name_width(grid, style, at)

  // An arrow is track, so `[a>b]` is no box.
  for offset in 1..width - 1 {
    if angle_brackets.meaning_at(grid, style, at.right(offset)) is some(:arrow(_)) { return none }
  }

  Label { symbol: :reference(words.diagram_name(grid.text(at.right(1), width - 2))), at, width }
}

fn quoted_label(grid: Grid, at: Position) -> Label {
  text_width = grid.row(at.row)[at.column + 1..].find_where(cell => cell.char == '"')
    else fail Problem { at, message: "this quote is never closed" }
  width = text_width + 2

  // The opening quote's cell also holds any start of the text that takes no column.
  symbol = words.in_quotes(grid.text(at, width - 1)[1..])
  var word_starts = List<Position>(), next = at.right(1)
  if symbol is :phrase(texts) {
    for text in texts {
      word_starts.push(next)
      next = next.right(width_of(text))
    }
  }

  Label { symbol, at, width, is_quoted: true, word_starts }
}

// Returns none for a blank, and for a character of a word or a placeholder.
pub fn track_at(grid: Grid, style: Style, at: Position) -> Glyph? {
  meaning = angle_brackets.meaning_at(grid, style, at) else return glyph_at(grid, style, at)
  if meaning is :arrow(heading) { :arrow(heading) } else { none }
}

pub fn is_text(grid: Grid, style: Style, at: Position) -> Bool {
  grid.char(at) != ' ' and track_at(grid, style, at) is none
}
