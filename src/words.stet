// The words of an example, and the symbols on a track that they're matched with.
import unicode

// Punctuation is a word of its own even with no space around it, on a track or in an example. The
// `=` of a comparison, such as `<=` or `==`, isn't punctuation.
pub fn is_punctuation(before: Char, char: Char, after: Char) -> Bool {
  is_comparison = before is '<' | '>' | '!' | '=' or after == '='
  char is ',' | ';' | '(' | ')' or (char == '=' and not is_comparison)
}

// No placeholder takes a word that `needs_literal`, as bare punctuation does. `start` is how many
// characters of the example come before the word.
pub data Word { text: Text, needs_literal: Bool = false, start: Int = 0 }

// The words of some quoted text. They're read from the left, whichever way its track runs.
pub type Phrase = List<Text> where it.size > 1

pub type Symbol =
  | literal(Text)      // COPY
  | phrase(Phrase)     // "+="
  | placeholder(Text)  // <file>
  | reference(Text)    // the name of a diagram, in a box

// Quoted text on a track is split as it would be in an example, unless it has a space in it.
pub fn in_quotes(text: Str) -> Symbol {
  if text.chars.any(char => char.is_space()) { return :literal(text) }

  // Text that leaves a string open is split as it is in a second reading.
  found = split(text) catch _ {
    unclosed_texts = Set.of([Text(text)])
    split(text, :second(unclosed_texts)) catch _ {
      panic("a double quote would have ended the text")
    }
  }

  if found.size > 1 { :phrase(found.map(word => word.text)) } else { :literal(text) }
}

fn is_unclosed(text: Str) -> Bool {
  _ = split(text) catch _ { return true }
  false
}

// The symbol's text, if it would open a string in an example and never close it.
pub fn Symbol.unclosed_text(self) -> Text? {
  text = match self {
    :literal(word) => word
    :phrase(texts) => texts.join("")
    :placeholder(_) | :reference(_) => return none
  }

  if is_unclosed(text) { text } else { none }
}

pub fn Symbol.word_count(self) -> Size {
  if self is :phrase(texts) { texts.size } else { 1 }
}

// One of the symbol's words, as a symbol of its own.
pub fn Symbol.word(self, index: Int) -> Symbol {
  if self is :phrase(texts) { :literal(texts[index]) } else { self }
}

// How many of the symbol's words the rest of an example begins with.
pub fn Symbol.matched_count(self, rest: [Word]) -> Size {
  claim result <= rest.size and result <= @word_count()

  // A phrase's words are matched exactly and in order, as far as the first that's wrong or missing.
  claim if self is :phrase(texts) {
    (every index in 0..result { rest[index].text == texts[index] })
      and (result == min(texts.size, rest.size) or rest[result].text != texts[result])
  }

  first = rest.first() else return 0
  match self {
    :literal(text) => if first.text == text { 1 } else { 0 }
    :phrase(texts) => {
      for index, text in texts {
        if index == rest.size or rest[index].text != text { return index }
      }

      texts.size
    }
    :placeholder(_) => if first.needs_literal { 0 } else { 1 }
    :reference(_) => 0
  }
}

pub fn Symbol.matches(self, rest: [Word]) -> Bool { @matched_count(rest) == @word_count() }

// The symbol stands for just the words `example[from..to]`.
pub spec fn Symbol.consumes(self, example: [Word], from: Int, to: Int) -> Bool {
  0 <= from < to <= example.size and match self {
    :literal(text) => to == from + 1 and example[from].text == text
    :phrase(texts) => to == from + texts.size
      and every index, text in texts { example[from + index].text == text }
    :placeholder(_) => to == from + 1 and not example[from].needs_literal
    :reference(_) => false
  }
}

// How a rule spells the symbol.
pub fn Symbol.spelling(self) -> Text {
  match self {
    :literal(text) => quoted(text)
    :phrase(texts) => texts.map(text => quoted(text)).join(" ")
    :placeholder(name) => "<{name}>"
    :reference(name) => name
  }
}

pub fn quoted(text: Str) -> Text { "\"{text}\"" }

// A name's words are joined by hyphens, so that it's one symbol in a rule.
pub fn diagram_name(text: Str) -> Text { unicode.words(text).join("-") }

pub data OpenQuote {}

// The character at `at` is part of a string that opens at `from`. Inside a string the quotes come
// in pairs, so it's closed once there's an even number of them, unless another follows.
spec fn is_in_string(chars: [Char], from: Int, at: Int) -> Bool {
  if not 0 <= from <= at < chars.size { return false }
  if at == from { return chars[at] == '\'' }

  is_in_string(chars, from, at - 1) and (has_odd_quotes(chars[from..at]) or chars[at] == '\'')
}

spec fn has_odd_quotes(chars: [Char]) -> Bool { chars.count(char => char == '\'') % 2 == 1 }

spec fn keeps_strings_whole(chars: [Char], found: [Word]) -> Bool {
  (every word in found {
    if chars.get(word.start) == '\'' { not word.needs_literal }
  })
    and every index in 1..found.size {
      found[index - 1].start < found[index].start
        and not is_in_string(chars, found[index - 1].start, found[index].start)
    }
}

// In an example's first reading, a single quote at the start of a word opens a string. Its second
// reading knows the quoted text on the tracks that would leave one open, such as "'". Where such
// text stands between spaces it holds no string, and only a track's own words take it.
pub type Reading = first | second(unclosed_texts: read Set<Text>)

// Splits an example at spaces and punctuation, except between double quotes or in a string.
pub fn split(example: Str, reading: Reading = :first) -> List<Word> {
  // No word begins inside another's string, and a placeholder can take a word that has one.
  claim if succeeds and reading is :first { keeps_strings_whole(example.char_list(), result) }

  var found = List<Word>(), current: Word? = none, quoting = Quoting.bare
  var unclosed_text_end = 0
  chars = example.char_list()
  for at, char in chars {
    invariant if reading is :first { unclosed_text_end == 0 and keeps_strings_whole(chars, found) }

    invariant if reading is :first and found.last() is some(last) {
      next = current?.start else at
      last.start < next and not is_in_string(chars, last.start, next)
    }

    invariant if current is none { quoting is :bare }
    invariant if reading is :first and current is some(word) {
      0 <= word.start < at
        and not word.needs_literal
        and if is_in_string(chars, word.start, at - 1) {
          quoting == if has_odd_quotes(chars[word.start..at]) { :in_string } else { :just_closed }
        }
    }

    before = chars.get(at - 1) else ' '
    if reading is :second(unclosed_texts) and not quoting.is_open and before.is_space() {
      text = up_to_space(chars[at..])
      if unclosed_texts.has(text) { unclosed_text_end = at + text.char_count() }
    }

    is_unclosed_text = at < unclosed_text_end
    stands_alone = is_punctuation(before, char, chars.get(at + 1) else ' ')
    if not quoting.is_open and (char.is_space() or stands_alone) {
      if current.take() is some(word) { found.push(word) }
      if stands_alone {
        found.push(Word { text: "{char}", needs_literal: true, start: at })
      }

      quoting = :bare
    } else {
      quoting = after(quoting, char, may_open_string: current is none and not is_unclosed_text)
      var word = current.take() else Word { text: "", needs_literal: is_unclosed_text, start: at }
      if char != '"' or quoting is :in_string { word.text.push_char(char) }
      current = word
    }
  }

  if quoting.is_open { fail OpenQuote {} }
  if current is some(word) { found.push(word) }

  found
}

// A string has `just_closed` until the next character, since a second quote carries it on.
table Quoting      | is_open: Bool {
  bare             | false
  in_double_quotes | true
  in_string        | true
  just_closed      | false
}

table after(quoting: Quoting, char: Char, may_open_string: Bool) -> Quoting {
  :in_double_quotes | '"'  | _    => :bare
  :in_double_quotes | _    | _    => :in_double_quotes
  :in_string        | '\'' | _    => :just_closed
  :in_string        | _    | _    => :in_string
  :just_closed      | '\'' | _    => :in_string
  :bare             | '\'' | true => :in_string
  _                 | '"'  | _    => :in_double_quotes
  _                 | _    | _    => :bare
}

fn up_to_space(chars: [Char]) -> Text {
  var text = ""
  for char in chars {
    if char.is_space() { break }
    text.push_char(char)
  }

  text
}
