// The words of an example, and the symbols on a track that they're matched with.
import unicode

// Punctuation is a word of its own even with no space around it, on a track or in an example. The
// `=` of a comparison, such as `<=` or `==`, isn't punctuation.
pub fn is_punctuation(before: Char, char: Char, after: Char) -> Bool {
  is_comparison = before is '<' | '>' | '!' | '=' or after == '='
  char is ',' | ';' | '(' | ')' or (char == '=' and not is_comparison)
}

// `start` is how many characters of the example come before the word.
pub data Word { text: Text, is_punctuation: Bool = false, start: Int = 0 }

// The words of some quoted text. They're read from the left, whichever way its track runs.
pub type Phrase = List<Text> where it.size > 1

pub type Symbol =
  | literal(Text)      // COPY
  | phrase(Phrase)     // "+="
  | placeholder(Text)  // <file>
  | reference(Text)    // the name of a diagram, in a box

// Quoted text on a track is split as it would be in an example, unless it has a space in it.
pub fn in_quotes(text: Str) -> Symbol {
  if text.chars.any(char => char.is_space()) { return :literal(text) }

  found = split(text) catch _ { panic("a quote would have ended the text") }
  if found.size > 1 { :phrase(found.map(word => word.text)) } else { :literal(text) }
}

pub fn Symbol.word_count(self) -> Size {
  if self is :phrase(texts) { texts.size } else { 1 }
}

// One of the symbol's words, as a symbol of its own.
pub fn Symbol.word(self, index: Int) -> Symbol {
  if self is :phrase(texts) { :literal(texts[index]) } else { self }
}

// How many of the symbol's words the rest of an example begins with.
pub fn Symbol.matched_count(self, rest: [Word]) -> Size {
  claim result <= rest.size and result <= @word_count()

  // A phrase's words are matched exactly and in order, as far as the first that's wrong or missing.
  claim if self is :phrase(texts) {
    (every index in 0..result { rest[index].text == texts[index] })
      and (result == min(texts.size, rest.size) or rest[result].text != texts[result])
  }

  first = rest.first() else return 0
  match self {
    :literal(text) => if first.text == text { 1 } else { 0 }
    :phrase(texts) => {
      for index, text in texts {
        if index == rest.size or rest[index].text != text { return index }
      }

      texts.size
    }
    :placeholder(_) => if first.is_punctuation { 0 } else { 1 }
    :reference(_) => 0
  }
}

pub fn Symbol.matches(self, rest: [Word]) -> Bool { @matched_count(rest) == @word_count() }

// The symbol stands for just the words `example[from..to]`.
pub spec fn Symbol.consumes(self, example: [Word], from: Int, to: Int) -> Bool {
  0 <= from < to <= example.size and match self {
    :literal(text) => to == from + 1 and example[from].text == text
    :phrase(texts) => to == from + texts.size
      and every index, text in texts { example[from + index].text == text }
    :placeholder(_) => to == from + 1 and not example[from].is_punctuation
    :reference(_) => false
  }
}

// How a rule spells the symbol.
pub fn Symbol.spelling(self) -> Text {
  match self {
    :literal(text) => quoted(text)
    :phrase(texts) => texts.map(text => quoted(text)).join(" ")
    :placeholder(name) => "<{name}>"
    :reference(name) => name
  }
}

pub fn quoted(text: Str) -> Text { "\"{text}\"" }

// A name's words are joined by hyphens, so that it's one symbol in a rule.
pub fn diagram_name(text: Str) -> Text { unicode.words(text).join("-") }

pub data OpenQuote {}

// Splits an example at spaces and punctuation, except between double quotes.
pub fn split(example: Str) -> List<Word> {
  var found = List<Word>(), current: Word? = none, is_quoted = false
  chars = example.char_list()
  for at, char in chars {
    stands_alone = is_punctuation(chars.get(at - 1) else ' ', char, chars.get(at + 1) else ' ')
    if not is_quoted and (char.is_space() or stands_alone) {
      if current.take() is some(word) { found.push(word) }
      if stands_alone {
        found.push(Word { text: "{char}", is_punctuation: true, start: at })
      }
    } else {
      var word = current.take() else Word { text: "", start: at }
      if char == '"' { is_quoted = not is_quoted } else { word.text.push_char(char) }
      current = word
    }
  }

  if is_quoted { fail OpenQuote {} }
  if current is some(word) { found.push(word) }

  found
}
