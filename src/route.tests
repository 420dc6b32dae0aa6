import ./grid { Grid }

fn route_of(picture: Str) -> Route { follow(drawing.scan(Grid(0, picture.lines()))) }

// What each path spells, in a route with no loops.
fn sentences(route: Route, from: Size = 0) -> List<Text> {
  if from == route.size - 1 { return [""] }

  word = if route[from].label?.symbol is some(:literal(text)) { text } else { "" }
  route[from].next.flat_map(next => sentences(route, next)).map(rest => word + rest).sorted()
}

test "a path doesn't back into one branch from the end of another" {
  picture = """
    >>─┬─a─┬─c─><
       ╰─b─╯
    """
  expect sentences(route_of(picture)) == ["ac", "bc"]
}

test "a path goes straight over a crossing" {
  picture = """
    >>─┬─a─╮ ╭─d─┬─><
       ╰─b─{each("┼", "│", "─")}─╯   │
           ╰──c──╯
    """
  expect sentences(route_of(picture)) == ["ac", "bd"]
}

test "words are read in the order that the path meets them" {
  picture = """
    >>──a──╮
    ╭─c b──╯
    ╰──d──><
    """
  expect sentences(route_of(picture)) == ["abcd"]
}

test "one drawing carries on from another" {
  var route = route_of(">>-a-->")
  extend(edit route, route_of(">--b-><"))
  expect sentences(route) == ["ab"]
}

test "track that no complete path uses is reported" {
  ring = """
       ╭─<─╮
    >>─┼─a─┼─><
       ╰───╯
    """
  message = "no path from the start to the end goes over this track"
  expect route_of(ring) fails Problem { at: Position { row: 0, column: 3 }, message }

  blocked = """
    >>─╮
       ▲
       ╰─><
    """
  expect route_of(blocked) fails Problem { message: "no path leads from here to the end", .. }
}

// The middle row is entered at neither of its ends, so only an arrow can say which way it runs.
fn entered_midway(arrow: Str) -> Text {
  """
    >>──╮
      ╭─┴─{arrow}┬─a─┬─╮
      │    ╰─b─╯ │
      ╰─c─┬──────╯
          ╰─><
    """
}

test "track that a path could take in both directions is reported" {
  message = "can't tell which way this track runs. Give it an arrow"
  expect route_of(entered_midway("─")) fails Problem { at: Position { row: 1, column: 2 }, message }
  expect route_of(entered_midway(">")) succeeds
}

test "a track may part to both sides, if each side leads only one way" {
  picture = """
    >>────╮
      ╭─a─┴─b─╮
      ▼       ▼
      ╰───┬───╯
          ╰──><
    """
  expect sentences(route_of(picture)) == ["a", "b"]
  expect route_of(picture.replace("▼", "│")) fails Problem {
    at: Position { row: 1, column: 2 },
    ..,
  }
}
