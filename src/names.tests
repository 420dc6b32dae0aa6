// Names a diagram in every way that a manual can, and checks that its spelling changes no verdict.
import ./checking { Verdict }
import ./helpers { verdicts_in }
import ./manual

// Each of these gives the command `_` to the diagram NAME, or to one that has its box.
const namings: List<Text> = [
  "example of NAME: _",
  "EXAMPLE 2.1 OF NAME :\t_",
  "example of NAME:\u{a0}_",
  "example of boxed: _",
  "Example of NAME:\n  _",
  "Examples of NAME: \n\n```\n_\n```",
  "## Examples of NAME\n```\n_\n```",
  "# Example 2 of NAME:\n```\n_\n```",
]

// The last diagram takes any words, and has the name that's left if this one is cut short.
fn verdicts(name: Str, cut_short: Str, command: Str) -> List<Verdict> {
  diagrams = """
    {name}:
    >>-GO--<a>--<b>-><
    boxed:
    >>-[{name}]-><
    {cut_short}:
    >>-+-<w>-+-><
       '--<--'
    """
  examples = namings.map(naming => naming.replace("_", command).replace("NAME", name))
  parsed = manual.parse("{diagrams}\n\n{examples.join("\n")}")
  expect parsed.problems.is_empty()
  verdicts_in(parsed)
}

fn expect_verdicts(name: Str, cut_short: Str) {
  for command in ["GO a b", "GO a:b c", "GO a: b", "GO : b:"] {
    expect verdicts(name, cut_short, command) == List.filled(namings.size, Verdict.accepted)
  }

  expect verdicts(name, cut_short, "STOP a: b") == List.filled(namings.size, Verdict.rejected)
}

test "a colon between any letters of a name changes no verdict" {
  letters = each("rake", "My db", "a of b", "日本語").char_list()
  var name = "{letters[0]}"
  for at in 1..letters.size {
    if letters[at - 1] != ' ' and letters[at] != ' ' { name += each("", ":") }
    name.push_char(letters[at])
  }

  expect_verdicts(name, if name.has(':') { name.cut(':').0 } else { "other" })
}

test "examples can name a diagram with any sign that can stand in a box" {
  sign = Char(u8(each(0x21..0x7f)))
  if sign is not '"' | '<' | '>' | '[' | ']' | '|' | '+' | '-' {
    expect_verdicts(each("a{sign}b", "a{sign}{sign}b", "{sign}b"), "a")
  }
}
