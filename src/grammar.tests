import ./drawing
import ./grid { Grid }

fn rules_of(picture: Str) -> List<Rule> {
  rules_for("x", route.follow(drawing.scan(Grid(0, picture.lines()))))
}

fn spelled(picture: Str) -> Text { rules_of(picture).map(rule => rule.spelling()).join("\n") }

test "a straight track is a sequence" {
  expect spelled(">>--GO--<far>--[how]--><") == `x ::= "GO" <far> how`
  expect spelled(">>--><") == "x ::= ()"
}

test "branches are choices" {
  picture = """
       .-A-.
    >>-+---+--+-C--------+--+---+-><
       '-B-'  +-D--+---+-+  '-G-'
              |    '-E-' |
              '-F--------'
    """
  expect spelled(picture) == `x ::= ("A" | "B")? ("C" | "D" "E"? | "F") "G"?`
}

test "return loops are repeats" {
  picture = """
       .-;-------.
       | .-,-.   |  .-------.
       V V   |   |  V       |
    >>-----A-+-B-+----+-C-+-+--+-------+-><
                      '-D-'    | .---. |
                               | V   | |
                               '---E-+-'
    """
  expect spelled(picture) == `x ::= "A" ("," "A")* "B" (";" "A" ("," "A")* "B")* ("C" | "D")+ "E"*`
}

test "a loop can share its uprights with a choice" {
  picture = """
    >>─┬─a─┬─><
       ├─b─┤
       ├─c─┤
       ╰─<─╯
    """
  expect spelled(picture) == `x ::= ("a" | "b" | "c")+`
}

test "the way that the curves bend tells a branch from a loop" {
  picture = """
    >>─╮─a─╭──╭─c─╮─><
       ╰─b─╯  ╰─d─╯
    """
  expect spelled(picture) == `x ::= ("a" | "b") "c" ("d" "c")*`
}

test "a loop that consumes nothing leaves no trace" {
  picture = """
    >>─┬───┬─a─><
       ╰─<─╯
    """
  expect spelled(picture) == `x ::= "a"`
}

test "branches may overlap" {
  picture = """
           ╭───────╮
    >>─┬─a─┴─b─┬─c─┴─><
       ╰───────╯
    """
  expect spelled(picture) == `x ::= "a" | ("a" "b")? "c"`
}

test "a long part that's needed twice gets its own rule" {
  picture = """
    >>─┬─a b c d e f g h i─┬─><
       ╰────────,───<──────╯
    """
  expect spelled(picture) == """
    x ::= x#1 ("," x#1)*
    x#1 ::= "a" "b" "c" "d" "e" "f" "g" "h" "i"
    """
}

test "a name isn't mistaken for a repeat, a placeholder or a helper" {
  expect spelled(">>-[a*]--[item(s)]--[x#1]--[c#]-><") == `x ::= a\* item\(s\) x\#1 c#`
  track = route.follow(drawing.scan(Grid(0, [">>-<e>-><"])))
  expect rules_for("<e>", track)[0].spelling() == `\<e\> ::= <e>`
}
