import ./grid { Grid }

fn route_of(picture: Str) -> Route { follow(drawing.scan(Grid(0, picture.lines()))) }

// What each path spells, in a route with no loops.
fn sentences(route: Route, from: Size = 0) -> List<Text> {
  if from == route.size - 1 { return [""] }

  word = if route[from].label?.symbol is some(:literal(text)) { text } else { "" }
  route[from].next.flat_map(next => sentences(route, next)).map(rest => word + rest).sorted()
}

test "a path doesn't back into one branch from the end of another" {
  picture = """
    >>─┬─a─┬─c─><
       ╰─b─╯
    """
  expect sentences(route_of(picture)) == ["ac", "bc"]
}

test "a path goes straight over a crossing" {
  picture = """
    >>─┬─a─╮ ╭─d─┬─><
       ╰─b─{each("┼", "│", "─")}─╯   │
           ╰──c──╯
    """
  expect sentences(route_of(picture)) == ["ac", "bd"]
}

test "words are read in the order that the path meets them" {
  picture = """
    >>──a──╮
    ╭─c b──╯
    ╰──d──><
    """
  expect sentences(route_of(picture)) == ["abcd"]
}

test "one drawing carries on from another" {
  var route = route_of(">>-a-->")
  extend(edit route, route_of(">--b-><"))
  expect sentences(route) == ["ab"]
}

test "track that no complete path uses is reported" {
  ring = """
       ╭─<─╮
    >>─┼─a─┼─><
       ╰───╯
    """
  message = "no path from the start to the end goes over this track"
  expect route_of(ring) fails Problem { at: Position { row: 0, column: 3 }, message }

  blocked = """
    >>─╮
       ▲
       ╰─><
    """
  expect route_of(blocked) fails Problem { message: "no path leads from here to the end", .. }
}
