// Moves a drawing's one arrow to each place where it could stand, and checks the rule.
import unicode
import ./manual
import ./report

// Replaces each character of `from` with the one at the same place in `to`.
fn translated(text: Str, from: Str, to: Str) -> Text {
  (olds, news) = (from.char_list(), to.char_list())
  var result = ""
  for char in text.chars {
    result.push_char(if olds.find(char) is some(at) { news[at] } else { char })
  }

  result
}

fn without_arrows(picture: Str) -> Text { translated(picture, "◄►▲▼", "──││") }

fn upside_down(picture: Str) -> Text {
  translated(picture.lines().reversed().join("\n"), "╭╮╰╯┬┴▲▼", "╰╯╭╮┴┬▼▲")
}

fn in_ascii(picture: Str) -> Text { translated(picture, "─│╭╮╰╯┬┴├┤◄►▲▼", "-|..''++++<>^V") }

// Keeps each of the picture's arrows in turn, and tries that either way up and in both styles.
fn expect_rule(picture: Str, rule: Str) {
  for (at, char) in unicode.char_indices(picture) {
    if char is not '◄' | '►' | '▲' | '▼' { continue }

    drawn =
      "{without_arrows(picture[..at])}{char}{without_arrows(picture[at + char.utf8_size()..])}"
    for turned in [drawn, upside_down(drawn)] {
      for styled in [turned, in_ascii(turned)] {
        expect report.rules(manual.parse("x:\n{styled}").diagrams) == "x ::= {rule}\n"
      }
    }
  }
}

const list = `"a" ("," "a")*`

test "a loop has the same rule wherever on its return its arrow stands" {
  picture = each(
    """
         ╭◄◄,◄◄╮
         ▼     ▲
      >>─┴──a──┴─><
      """,
    """
         ╭◄◄,◄◄╮
         ▼     ▲
         ▼     ▲
         ▼     ▲
      >>─┴──a──┴─><
      """,
    """
         ╭◄,◄╮
         ▼   ▲
         ▼   ╰◄◄◄╮
         ▼       ▲
         ▼       ╰◄◄◄╮
         ▼           ▲
      >>─┴─────a─────┴─><
      """,
    """
         ╭◄◄◄◄,◄◄◄◄╮
         ▼         ▲
         ╰►►╮   ╭►►╯
            ▼   ▲
      >>────┴─a─┴─><
      """,
  )
  expect_rule(picture, list)
}

test "so has a loop on a track that runs left" {
  picture = """
    >>─────────╮
      ╭─┬─a─┬──╯
      │ ▼   ▲
      │ ▼   ╰◄◄╮
      │ ▼      ▲
      │ ╰►►,►►►╯
      ╰─><
    """
  expect_rule(picture, list)
}

test "so has a loop whose return has branches" {
  picture = each(
    """
           ╭─,─╮
         ╭◄┴───┴◄╮
         ▼       ▲
      >>─┴───a───┴─><
      """,
    """
         ╭───,───╮
         │       │
         ├───────┤
         ▼       ▲
      >>─┴───a───┴─><
      """,
  )
  expect_rule(picture, `"a" (","? "a")*`)
}

test "two loops may share the arrow by which they leave" {
  picture = """
       ╭─────;─────╮
       │     ╭──,──┤
       │     │     ▲
    >>─┴──a──┴──b──┴─><
    """
  expect_rule(picture, `"a" "b" ("," "b")* (";" "a" "b" ("," "b")*)*`)
}

test "a branch is one wherever its arrow stands" {
  picture = each(
    """
      >>─┬──a──┬─><
         ▼     ▲
         ╰►►►►►╯
      """,
    """
      >>─┬──a──╮
         ▼     ▼
         ╰►►►►►┤
               ▼
        ╭◄◄◄◄◄◄╯
        ╰─><
      """,
  )
  expect_rule(picture, `"a"?`)
}

test "a track with no arrow is still a branch if it leads into a return that has one" {
  picture = """
       ╭───b───╮
       ├──◄,───┤
       │       ▲
    >>─┴───a───┴─><
    """
  expect report.rules(manual.parse("x:\n{picture}").diagrams).trim_end()
    == `x ::= ("b" ",")* "a" ("," ("b" ",")* "a")*`
}

test "a loop needs no arrow if the curve at either end allows only one way round" {
  track = each(">>─╰──a──┴─><", ">>─┴──a──╯─><")
  expect report.rules(manual.parse("x:\n   ╭──,──╮\n{track}").diagrams) == "x ::= {list}\n"
}
