import ./journey { Railway }
import ./words

fn traced(picture: Str, example: Str, has_color: Bool = false) -> Text {
  diagrams = manual.parse("x:\n{picture}").diagrams
  journey = Railway(diagrams).travel("x", words.split(example)) else panic("the diagram is broken")
  draw(diagrams["x"], journey.taken[0], journey.stop?.at, has_color).join("\n")
}

test "the track that's taken is heavy, and a track that it crosses isn't" {
  picture = """
    >>─┬─a─╮ ╭─d─┬─><
       ╰─b─┼─╯   │
           ╰──c──╯
    """
  expect traced(picture, "a c") == """
    >>━┯━a━┓ ╭─d─┲━><
       ╰─b─╂─╯   ┃
           ┗━━c━━┛
    """
  expect traced(picture, "b c") == """
    >>━┱─a─╮ ┏✗d─┬─><
       ┗━b━┿━┛   │
           ╰──c──╯
    """
}

test "ASCII stays ASCII, and words are left alone" {
  picture = """
    >>-+-a---+-->
       '-b-c-'

    >--d-><
    """
  expect traced(picture, "b-c") == """
    >>#+-a---+##>
       '#b-c#'

    >#Xd-><
    """
}

test "color tells an accepted path from a rejected one" {
  expect traced(">>-a-><", "a", has_color: true) == "\u{1b}[1;32m>>#a#><\u{1b}[0m"
  expect traced(">>-a-><", "b", has_color: true) == "\u{1b}[1;33m>>\u{1b}[1;31mX\u{1b}[0ma-><"
}

test "a manual's control characters don't reach the terminal" {
  expect traced(">>-a\u{1b}-><", "") == ">>Xa\u{fffd}-><"
}

test "a left-recursive box is marked only if the path goes through it" {
  picture = ">>-+-[x]--b-+-><\n   '-a------'"
  expect traced(picture, "a") == ">>#+-[x]--b-+#><\n   '#a######'"
  expect traced(picture, "a b") == ">>#+#[x]##b#+#><\n   '#a######'"
}

test "a bar at the start gains no arm" { expect traced("├─a─┤", "a") == "┝━a━┥" }

test "a stop on the right half of a wide character doesn't move the rest of its row" {
  expect traced(">>─┬─a──────┬─><\n   ╰─日本,─<╯", "a , q") == ">>━┯━a━━━━━━┱─><\n   ╰─日✗ ,━<┛"
}

test "a stop is marked once and every row keeps its width, wherever the example stops" {
  word = each("b", "日", "日本", "e\u{301}", "👍🏽")
  gap = each("", " ", "─")
  labels = "{word},{word}{gap};{word}"
  picture = ">>─┬─{labels}──┬─><\n   ╰─{labels}─<╯"
  sentence = [word, ",", word, ";", word, word, ";", word, ",", word]
  shown = traced(picture, sentence[..each(0..=10)].join(" ") + " q")
  expect shown.count("✗") == 1
  expect shown.lines().map(line => unicode.display_width(line))
    == picture.lines().map(line => unicode.display_width(line))
}

test "quoted text is colored only as far as the stop, and the track past it stays light" {
  expect traced(`>>-"a=bc"-><`, "a=", has_color: true)
    == "\u{1b}[1;33m>>#\"a=\u{1b}[1;31mX\u{1b}[0mc\"-><"
}

test "the track past a stop in quoted text is heavy if an earlier lap went over it" {
  picture = ">>─┬─a──────┬─><\n   ╰─\"+=\"─<─╯"
  expect traced(picture, "a + a") == ">>━┯━a━━━━━━┱─><\n   ╰─\"+✗\"━<━┛"
  expect traced(picture, "a += a + a") == ">>━┳━a━━━━━━┱─><\n   ┗━\"+✗\"━<━┛"
}
