import ./grid { Grid }
import ./joining

// The heading of each label, and then where the crossings are.
fn survey(picture: Str) -> Text {
  drawn = drawing.scan(Grid(0, picture.lines()))
  var track = joining.join(drawn)
  direct(edit track, drawn) catch e { return e.describe() }

  headings = drawn.labels.filter_map(label => track[label.at].flow.map(heading => "{heading.name}"))
  crossings = track.keys().filter(at => track[at].shape is :crossing)
  (headings + crossings.map(at => "{at.row + 1}:{at.column + 1}")).join(" ")
}

test "a branch runs left to right, unless it has an arrow" {
  picture = """
    >>─┬─a──┬─><
       ├─b──┤
       ╰─c<─╯
    """
  expect survey(picture) == "east east west"
}

test "runs that can only be entered from the right go left" {
  picture = """
       .-,-.
       +-;-+
       V   |
    >>---a-+-><
    """
  expect survey(picture) == "west west east"
}

test "a branch of a return track goes left too" {
  picture = """
    >>─┬────a─────┬─><
       ╰─┬─,─┬──<─╯
         ╰─;─╯
    """
  expect survey(picture) == "east west west"
}

test "one arrow is enough for two returns of a loop that's on a return track" {
  picture = """
         .-b---.
         +-c->-+
         |     V
       .-+--d----.
       V         |
    >>-----a-----+-><
    """
  expect survey(picture) == "east east west east"
}

test "a winding track needs no arrows" {
  picture = """
    >>─┬──a──╮
       │ ╭─b─╯
       │ ╰─c─╮
       ╰──d──┴─><
    """
  expect survey(picture) == "east west east east"
}

test "four arms are a fork only if the upright has no traffic of its own" {
  fork = """
       ╭─a─╮
    >>─┼─b─┼─><
       ╰─c─╯
    """
  crossing = """
       ╭──a──<──╮
    >>─┼──b──┬──┴─><
       ╰──c──╯
    """
  expect survey(fork) == "east east east"
  expect survey(crossing) == "west east east 2:4"
}

test "what can't be decided is reported" {
  stacked = """
         .---.
         V   |
    >>-+---a-+-+-><
       '-+-b-+-'
         '-c-'
    """
  expect survey(stacked) == "3:10: can't tell if this + joins the one below. Put a row between them"
  landing = """
       .-,---.
       V     |
    >>-+-a-+-+-><
       '-b-'
    """
  expect survey(landing) == "3:4: can't tell if the arrow joins this track or crosses it"
  expect survey(">>──a──<──><") == "1:8: the arrows on this track point both ways"
}

const touching = "can't tell if this joins the track that it touches. Move them apart, or quote it"

test "junctions that touch aren't taken for a crossing" {
  picture = """
    >>-+---++---+-><
       +-a-++-b-+
       '-c-''-d-'
    """
  expect survey(picture) == "2:9: {touching}"
}

test "a full stop that happens to be above a junction or an apostrophe isn't taken for track" {
  junction = """
    >>-+-<a>.<b>-----+-><
       '----+-x-+----'
            '-y-'
    """
  apostrophe = """
    >>-+-<a>.<b>-----+-><
       '----'<c>'----'
    """
  expect survey(junction) == "1:9: {touching}"
  expect survey(apostrophe) == "2:9: {touching}"
}

test "a crossing may touch the corners and junctions that need it" {
  picture = """
    >>-+-a-{each("+-+", ". .")}-d-+-><
       '-b-+-'   |
           '--c--'
    """
  expect survey(picture) == "east east east east 2:8"
}

test "a branch between a track and its return runs left to right" {
  picture = """
       ╭─<───┬─╮
       │ ╭─b─╯ │
    >>─┴─┴─a───┴─><
    """
  expect survey(picture) == "east east"
}

test "two loops that land on one cell don't cross there" {
  picture = """
       .-b-.
       V   |
    >>---a-+-+-><
       ^     |
       '--c--'
    """
  expect survey(picture) == "west east west"
}
