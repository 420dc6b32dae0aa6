import ./drawing
import ./grid { Grid }
import ./route

// The heading of each label, and then where the crossings are.
pub fn survey(picture: Str) -> Text {
  drawn = drawing.scan(Grid(0, picture.lines()))
  track = route.track_of(drawn) catch e { return e.describe() }

  headings = drawn.labels.filter_map(label => track[label.at].flow.map(heading => "{heading.name}"))
  crossings = track.keys().filter(at => track[at].shape is :crossing)
  (headings + crossings.map(at => "{at.row + 1}:{at.column + 1}")).join(" ")
}

test "a branch runs left to right, unless it has an arrow" {
  picture = """
    >>─┬─a──┬─><
       ├─b──┤
       ╰─c<─╯
    """
  expect survey(picture) == "east east west"
}

test "runs that can only be entered from the right go left" {
  picture = """
       .-,-.
       +-;-+
       V   |
    >>---a-+-><
    """
  expect survey(picture) == "west west east"
}

test "a branch of a return track goes left too" {
  picture = """
    >>─┬────a─────┬─><
       ╰─┬─,─┬──<─╯
         ╰─;─╯
    """
  expect survey(picture) == "east west west"
}

test "one arrow is enough for two returns of a loop that's on a return track" {
  picture = """
         .-b---.
         +-c->-+
         |     V
       .-+--d----.
       V         |
    >>-----a-----+-><
    """
  expect survey(picture) == "east east west east"
}

test "a winding track needs no arrows" {
  picture = """
    >>─┬──a──╮
       │ ╭─b─╯
       │ ╰─c─╮
       ╰──d──┴─><
    """
  expect survey(picture) == "east west east east"
}

test "arrows that disagree are reported" {
  expect survey(">>──a──<──><") == "1:8: the arrows on this track point both ways"
}

test "a branch between a track and its return runs left to right" {
  picture = """
       ╭─<───┬─╮
       │ ╭─b─╯ │
    >>─┴─┴─a───┴─><
    """
  expect survey(picture) == "east east"
}
