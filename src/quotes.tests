// Quotes random text on every kind of track, and writes the same text bare in an example.
import random
import unicode
import ./helpers { check_in_x, pick, rules_in }
import ./words

// Punctuation, and what would be a placeholder, a box or track if it weren't quoted.
const scraps = `a b2 = = , ; ( ) ! : * < > <n> [x] [ ] | - -- + . ' V ^ >< ─ ┤x├ ► ═ 日本 👍🏽`

fn random_text(seed: u32) -> Text {
  var rng = random.new(seed), text = ""
  for _ in 0..=rng.below(6) { text.add(pick(edit rng, scraps.words().list())) }
  text
}

// The words that an example needs on either side of the text, and the diagram's rule.
table Track | around: Str | rule: Str {
  main      | ""          | "_"
  branch    | ""          | `"GO" | _`
  back      | "GO"        | `"GO" (_ "GO")*`
}

// The diagram x. The quoted text is on the last row, and begins in the column `text_column`.
fn Track.diagram(self, text: Str, is_ascii: Bool) -> Text {
  (line, fork, left, right) = if is_ascii { ("-", "+", "'", "'") } else { ("─", "┬", "╰", "╯") }
  if self is :main { return "x:\n>>{line.repeat(3)}\"{text}\"{line}><" }

  arrow = if self is :back { "<" } else { line }
  "x:\n>>{line}{fork}{line}GO{line.repeat(unicode.display_width(text) + 3)}{fork}{line}><\n"
    + "   {left}{line}\"{text}\"{line}{arrow}{line}{right}"
}

const text_column = 6

// If a string in the text is never closed, its single quotes are like any other character.
fn words_of(text: Str) -> List<Text> {
  (words.split(text).map(word => word.text)) catch _ {
    words.split(text.replace("'", "q")).map(word => word.text.replace("q", "'"))
  }
}

fn expect_accepted(text: Str, is_ascii: Bool) {
  spelled = words_of(text).map(word => "\"{word}\"").join(" ")
  for track in Track.all {
    diagram = track.diagram(text, is_ascii)
    shown = check_in_x(diagram, "{track.around} {text} {track.around}").paragraph
    expect shown.starts_with("\naccepted") and shown.contains("\"{text}\"")
    expect rules_in(diagram) == "x ::= {track.rule.replace("_", spelled)}\n"
  }
}

test "quoted text accepts the same text, and its rule has the same words" (
  seed: u32,
  is_ascii: Bool,
) {
  expect_accepted(random_text(seed), is_ascii)
}

test "an example that leaves quoted text is stopped at the word that it lacks" (
  seed: u32,
  track: Track,
  is_ascii: Bool,
  runs_out: Bool,
) {
  text = random_text(seed)
  texts = words_of(text)
  written = texts.map(word => if word.starts_with("'") { "\"{word}\"" } else { word })
  for index, lacking in texts {
    example = "{track.around} {written[..index].join(" ")} {if runs_out { "" } else { "other" }}"
    shown = check_in_x(track.diagram(text, is_ascii), example).paragraph
    lines = shown.lines()

    // An example needn't go round the loop at all.
    if track is :back and index == 0 and runs_out {
      expect lines[1] == "accepted: GO"
      continue
    }

    expect lines[1].starts_with("rejected") and lines[2].contains("\"{lacking}\"")
    if index == 0 { continue }

    expect lines[2].ends_with(": expected \"{lacking}\"")
    row = lines[lines.size - 1].trim_prefix("    ")
    (before_stop, _) = row.cut_text(if is_ascii { "X" } else { "✗" })
    matched = texts[..index].join("")
    expect before_stop.ends_with("\"{matched}")
    expect unicode.display_width(before_stop) == text_column + unicode.display_width(matched)
  }
}

// The verdict on text with a space in it, where a track needs it as one word.
fn verdict_if_bare(text: Str) -> Str {
  if not text.has('\'') { return "rejected" }

  found = words.split(text) catch _ { return "not checked" }
  if found is [only] and only.text == text { "accepted" } else { "rejected" }
}

test "quoted text with a space in it is one word" (seed: u32, track: Track, is_ascii: Bool) {
  scrap = random_text(seed)
  for text in ["{scrap} {scrap}", " {scrap}", "{scrap} ", "{scrap}\u{a0}{scrap}"] {
    diagram = track.diagram(text, is_ascii)
    quoted = check_in_x(diagram, "{track.around} \"{text}\" {track.around}")
    bare = check_in_x(diagram, "{track.around} {text} {track.around}")
    expect quoted.paragraph.starts_with("\naccepted")
    expect bare.paragraph.starts_with("\n{verdict_if_bare(text)}")
  }
}

test "quoted text accepts the same text, whether or not it closes its strings" {
  text = each("'", "''", "'''", "'a", "'a,b", "'a,b'", "a='", "('a','b)", "'a'b'", "'a''")
  expect_accepted(text, each(true, false))
}

test "a zero-width space after the opening quote is part of the text" {
  expect_accepted("\u{200b}--all", is_ascii: true)
}

// These cling to the character before them, apart from the last, which clings to the one after.
test "quoted text accepts the same text, even if a mark clings to a quote or to punctuation" {
  mark = each("\u{200b}", "\u{301}", "\u{fe0f}", "\u{93e}", "\u{1f3fd}", "\u{600}")
  text = each("_", "_a", "a_", "_=a", "a=_b", "f(_)", "_,_,_").replace("_", mark)
  expect_accepted(text, each(true, false))
}
