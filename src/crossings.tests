import ./flow { survey }

test "four arms are a fork only if the upright has no traffic of its own" {
  fork = """
       ╭─a─╮
    >>─┼─b─┼─><
       ╰─c─╯
    """
  crossing = """
       ╭──a──<──╮
    >>─┼──b──┬──┴─><
       ╰──c──╯
    """
  expect survey(fork) == "east east east"
  expect survey(crossing) == "west east east 2:4"
}

test "what can't be decided is reported" {
  stacked = """
         .---.
         V   |
    >>-+---a-+-+-><
       '-+-b-+-'
         '-c-'
    """
  expect survey(stacked) == "3:10: can't tell if this + joins the one below. Put a row between them"
  landing = """
       .-,---.
       V     |
    >>-+-a-+-+-><
       '-b-'
    """
  expect survey(landing) == "3:4: can't tell if the arrow joins this track or crosses it"
}

const touching = "can't tell if this joins the track that it touches. Move them apart, or quote it"

test "junctions that touch aren't taken for a crossing" {
  picture = """
    >>-+---++---+-><
       +-a-++-b-+
       '-c-''-d-'
    """
  expect survey(picture) == "2:9: {touching}"
}

test "a full stop that happens to be above a junction or an apostrophe isn't taken for track" {
  junction = """
    >>-+-<a>.<b>-----+-><
       '----+-x-+----'
            '-y-'
    """
  apostrophe = """
    >>-+-<a>.<b>-----+-><
       '----'<c>'----'
    """
  expect survey(junction) == "1:9: {touching}"
  expect survey(apostrophe) == "2:9: {touching}"
}

test "a crossing may touch the corners and junctions that need it" {
  picture = """
    >>-+-a-{each("+-+", ". .")}-d-+-><
       '-b-+-'   |
           '--c--'
    """
  expect survey(picture) == "east east east east 2:8"
}

test "two loops that land on one cell don't cross there" {
  picture = """
       .-b-.
       V   |
    >>---a-+-+-><
       ^     |
       '--c--'
    """
  expect survey(picture) == "west east west"
}
