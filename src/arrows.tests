// Moves a drawing's one arrow to each place where it could stand, and checks the rule.
import unicode
import ./helpers { in_ascii, rules_in, translated }

fn without_arrows(picture: Str) -> Text { translated(picture, "◄►▲▼", "──││") }

fn upside_down(picture: Str) -> Text {
  translated(picture.lines().reversed().join("\n"), "╭╮╰╯┬┴▲▼", "╰╯╭╮┴┬▼▲")
}

// Keeps each of the picture's arrows in turn, and tries that either way up and in both styles.
fn expect_rule(picture: Str, rule: Str) {
  for (at, char) in unicode.char_indices(picture) {
    if char is not '◄' | '►' | '▲' | '▼' { continue }

    drawn =
      "{without_arrows(picture[..at])}{char}{without_arrows(picture[at + char.utf8_size()..])}"
    for turned in [drawn, upside_down(drawn)] {
      for styled in [turned, in_ascii(turned)] {
        expect rules_in("x:\n{styled}") == "x ::= {rule}\n"
      }
    }
  }
}

const list = `"a" ("," "a")*`

test "a loop has the same rule wherever on its return its arrow stands" {
  picture = each(
    """
         ╭◄◄,◄◄╮
         ▼     ▲
      >>─┴──a──┴─><
      """,
    """
         ╭◄◄,◄◄╮
         ▼     ▲
         ▼     ▲
         ▼     ▲
      >>─┴──a──┴─><
      """,
    """
         ╭◄,◄╮
         ▼   ▲
         ▼   ╰◄◄◄╮
         ▼       ▲
         ▼       ╰◄◄◄╮
         ▼           ▲
      >>─┴─────a─────┴─><
      """,
    """
         ╭◄◄◄◄,◄◄◄◄╮
         ▼         ▲
         ╰►►╮   ╭►►╯
            ▼   ▲
      >>────┴─a─┴─><
      """,
  )
  expect_rule(picture, list)
}

test "so has a loop on a track that runs left" {
  picture = """
    >>─────────╮
      ╭─┬─a─┬──╯
      │ ▼   ▲
      │ ▼   ╰◄◄╮
      │ ▼      ▲
      │ ╰►►,►►►╯
      ╰─><
    """
  expect_rule(picture, list)
}

test "so has a loop whose return has branches" {
  picture = each(
    """
           ╭─,─╮
         ╭◄┴───┴◄╮
         ▼       ▲
      >>─┴───a───┴─><
      """,
    """
         ╭───,───╮
         │       │
         ├───────┤
         ▼       ▲
      >>─┴───a───┴─><
      """,
  )
  expect_rule(picture, `"a" (","? "a")*`)
}

test "two loops may share the arrow by which they leave" {
  picture = """
       ╭─────;─────╮
       │     ╭──,──┤
       │     │     ▲
    >>─┴──a──┴──b──┴─><
    """
  expect_rule(picture, `"a" "b" ("," "b")* (";" "a" "b" ("," "b")*)*`)
}

test "a branch is one wherever its arrow stands" {
  picture = each(
    """
      >>─┬──a──┬─><
         ▼     ▲
         ╰►►►►►╯
      """,
    """
      >>─┬──a──╮
         ▼     ▼
         ╰►►►►►┤
               ▼
        ╭◄◄◄◄◄◄╯
        ╰─><
      """,
  )
  expect_rule(picture, `"a"?`)
}

test "a track with no arrow is still a branch if it leads into a return that has one" {
  picture = """
       ╭───b───╮
       ├──◄,───┤
       │       ▲
    >>─┴───a───┴─><
    """
  expect rules_in("x:\n{picture}").trim_end() == `x ::= ("b" ",")* "a" ("," ("b" ",")* "a")*`
}

test "a loop needs no arrow if the curve at either end allows only one way round" {
  track = each(">>─╰──a──┴─><", ">>─┴──a──╯─><")
  expect rules_in("x:\n   ╭──,──╮\n{track}") == "x ::= {list}\n"
}
