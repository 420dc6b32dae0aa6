// Reads a paragraph of the manual as cells of track, and the labels that stand on them.
import ./glyphs { Glyph, Style }
import ./grid { Grid, Heading, Position }
import ./labels { Label }
import ./markers { Marker }
import ./pieces { level }
import ./problem { Problem }

// Track runs through the labels and the markers, so their cells have glyphs too.
pub data Drawing { glyphs: Map<Position, Glyph>, labels: List<Label>, start: Marker, end: Marker }

pub fn Drawing.last_cell(self) -> Position { @end.at.right(@end.width - 1) }

pub fn scan(grid: Grid) -> Drawing {
  start = only_marker(grid, "start, such as >>", row => markers.start_of(grid, row))
  end = only_marker(grid, "end, such as ><", row => markers.end_of(grid, row))
  var drawing = Drawing { glyphs: Map(), labels: [], start, end }
  for row in grid.top..grid.bottom() {
    var column = 0
    while column < grid.row(row).size { column += drawing.scan_at(grid, Position { row, column }) }
  }

  for label in drawing.labels { erase_frame(edit drawing.glyphs, label) }

  drawing
}

fn only_marker(grid: Grid, what: Str, find: fn(Int) -> Marker?) -> Marker {
  var found: Marker? = none
  for row in grid.top..grid.bottom() {
    marker = find(row) else continue
    if found is not none {
      fail Problem { at: marker.at, message: "a drawing can have only one {what}" }
    }

    found = marker
  }

  top = Position { row: grid.top, column: 0 }
  found else fail Problem { at: top, message: "this drawing has no {what}" }
}

// Adds whatever begins at this cell, and returns its width.
fn Drawing.scan_at(edit self, grid: Grid, at: Position) -> Int {
  for marker in [@start, @end] {
    if at == marker.at { return @lay(:arrow(:east), at, marker.width) }
  }

  style = @start.style
  if labels.label_at(grid, style, at) is some(found) {
    // Among box-drawing characters, the hyphen of `-><` is text, so a word can run on over it.
    if at.row == @end.at.row and at.column + found.width > @end.at.column {
      fail Problem { at, message: "this runs into the end marker. Put some track between them" }
    }

    @labels.push(found)
    return @lay(:fixed(level), at, found.width)
  }

  if labels.track_at(grid, style, at) is some(glyph) { return @lay(glyph, at, 1) }

  if is_padding(grid, style, at) { @lay(:fixed(level), at, 1) } else { 1 }
}

fn Drawing.lay(edit self, glyph: Glyph, from: Position, width: Int) -> Int {
  for offset in 0..width { @glyphs[from.right(offset)] = glyph }
  width
}

// One space beside a word or a placeholder doesn't break the track.
fn is_padding(grid: Grid, style: Style, blank: Position) -> Bool {
  sides = [Heading.west, Heading.east]
  sides.all(side => grid.beside(blank, side) != ' ')
    and sides.any(side => labels.is_text(grid, style, blank.step(side)))
}

// A box may have a top and a bottom, which aren't track.
fn erase_frame(edit cells: Map<Position, Glyph>, label: Label) {
  if label.symbol is not :reference(_) { return }
  if not has_edge(cells, label, :north) or not has_edge(cells, label, :south) { return }

  for offset in 0..label.width {
    cells.swap_remove(label.at.right(offset).step(:north))
    cells.swap_remove(label.at.right(offset).step(:south))
  }
}

fn has_edge(cells: Map<Position, Glyph>, box: Label, side: Heading) -> Bool {
  for offset in 0..box.width {
    glyph = cells.get(box.at.right(offset).step(side)) else return false
    fits = if 0 < offset < box.width - 1 {
      glyph == :line(level)
    } else {
      glyph is :corner(_, _) | :joint(_) and glyph.reaches(side.opposite())
    }

    if not fits { return false }
  }

  true
}
