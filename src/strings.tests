// Tries strings in single quotes on random examples, and compares their words with a slow model's.
import random
import ./helpers { check_in_x, on_track, pick }
import ./words { Word }

const scraps: List<Str> = [
  "a",
  "TO",
  "名",
  " ",
  " ",
  "\t",
  "\u{a0}",
  ",",
  ";",
  "(",
  ")",
  "=",
  "<",
  "!",
  "\\",
  "\"",
]

fn random_text(edit rng: random.Rng, single_quotes: Size) -> Text {
  choices = scraps + List.filled(single_quotes, "'")
  var text = ""
  for _ in 0..rng.below(14) { text.add(pick(edit rng, choices)) }
  text
}

// Where the string that opens at `from` ends.
fn string_end(chars: [Char], from: Int) -> Int? {
  end = from + 2 + try chars[from + 1..].find('\'')
  if chars.get(end) == '\'' { string_end(chars, end) } else { end }
}

fn stands_alone(chars: [Char], at: Int) -> Bool {
  words.is_punctuation(chars.get(at - 1) else ' ', chars[at], chars.get(at + 1) else ' ')
}

fn text_of(chars: [Char]) -> Text { chars.map(char => "{char}").join("") }

// Takes a word at a time, and jumps to each closing quote. Returns none if there isn't one.
fn model_words(example: Str) -> List<Word>? {
  chars = example.char_list()
  var found = List<Word>(), at = 0
  while at < chars.size {
    start = at
    if chars[at].is_space() {
      at += 1
    } else if stands_alone(chars, at) {
      at += 1
      found.push(Word { text: text_of(chars[start..at]), needs_literal: true, start })
    } else {
      if chars[at] == '\'' { at = try string_end(chars, at) }
      rest = at
      while at < chars.size and not chars[at].is_space() and not stands_alone(chars, at) {
        at += if chars[at] == '"' { 2 + try chars[at + 1..].find('"') } else { 1 }
      }

      text = text_of(chars[start..rest]) + text_of(chars[rest..at]).replace("\"", "")
      found.push(Word { text, start })
    }
  }

  found
}

fn words_in(example: Str) -> List<Word>? {
  found = words.split(example) catch _ { return none }
  found
}

test "an example has the model's words" (seed: u64) {
  var rng = random.new(seed)
  for single_quotes in 0..20 {
    example = random_text(edit rng, single_quotes)
    expect words_in(example) == model_words(example)
  }
}

// How an example was split before there were strings.
fn words_without_strings(example: Str) -> List<Word>? {
  var found = List<Word>(), current: Word? = none, is_quoted = false
  chars = example.char_list()
  for at, char in chars {
    if not is_quoted and (char.is_space() or stands_alone(chars, at)) {
      if current.take() is some(word) { found.push(word) }
      if not char.is_space() {
        found.push(Word { text: "{char}", needs_literal: true, start: at })
      }
    } else {
      var word = current.take() else Word { text: "", start: at }
      if char == '"' { is_quoted = not is_quoted } else { word.text.push_char(char) }
      current = word
    }
  }

  if current is some(word) { found.push(word) }
  if is_quoted { none } else { found }
}

test "an example with no single quote has the words that it would without strings" (seed: u64) {
  var rng = random.new(seed)
  for _ in 0..20 {
    example = random_text(edit rng, single_quotes: 0)
    expect words_in(example) == words_without_strings(example)
  }
}

// Its quoted text would open a string, so an example that isn't accepted is read a second time.
const with_quotes = "\nother:\n>>-\"'\"--\"'a\"--\"'a,\"--\"a='\"-><\n"

test "a placeholder takes a whole string, and two placeholders never share one" (seed: u64) {
  var rng = random.new(seed)
  string = "'{random_text(edit rng, single_quotes: 3).replace("'", "''")}'"
  for others in ["", with_quotes] {
    expect check_in_x(on_track("<a>") + others, string).verdict == :accepted
    expect check_in_x(on_track("F--(--<a>--=--<b>--)") + others, "F({string}={string})").verdict
      == :accepted
    expect check_in_x(on_track("<a>--<b>") + others, string).verdict == :rejected
  }
}

test "a string that has lost its closing quote isn't checked" (seed: u64) {
  var rng = random.new(seed)
  example = "COPY '{random_text(edit rng, single_quotes: 3).replace("'", "''")} TO b"
  for others in ["", with_quotes] {
    expect check_in_x(on_track("COPY--<a>--TO--<b>") + others, example).verdict == :unchecked
  }
}

test "a track's quoted text changes no verdict in a diagram that lacks it" (seed: u64) {
  var rng = random.new(seed)
  for track in ["<a>", "<a>--<b>", "<a>--,--<b>", "<a>--=--<b>", "<a>--<b>--<c>"] {
    example = random_text(edit rng, single_quotes: 5)
    diagram = on_track(track)
    expect check_in_x(diagram + with_quotes, example).verdict
      == check_in_x(diagram, example).verdict
  }
}
