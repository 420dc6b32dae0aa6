// The words of an example, and the symbols on a track that they're matched with.
import unicode

// Punctuation is a word of its own even with no space around it, on a track or in an example. The
// `=` of a comparison, such as `<=` or `==`, isn't punctuation.
pub fn is_punctuation(before: Char, char: Char, after: Char) -> Bool {
  is_comparison = before is '<' | '>' | '!' | '=' or after == '='
  char is ',' | ';' | '(' | ')' or (char == '=' and not is_comparison)
}

pub data Word { text: Text, is_punctuation: Bool = false }

pub type Symbol =
  | literal(Text)      // COPY
  | placeholder(Text)  // <file>
  | reference(Text)    // the name of a diagram, in a box

pub fn Symbol.matches(self, word: Word) -> Bool {
  match self {
    :literal(text) => word.text == text
    :placeholder(_) => not word.is_punctuation
    :reference(_) => false
  }
}

// How a rule spells the symbol.
pub fn Symbol.spelling(self) -> Text {
  match self {
    :literal(text) => quoted(text)
    :placeholder(name) => "<{name}>"
    :reference(name) => name
  }
}

pub fn quoted(text: Str) -> Text { "\"{text}\"" }

// A name's words are joined by hyphens, so that it's one symbol in a rule.
pub fn diagram_name(text: Str) -> Text { unicode.words(text).join("-") }

pub data OpenQuote {}

// Splits an example at spaces and punctuation, except between double quotes.
pub fn split(example: Str) -> List<Word> {
  var found = List<Word>(), current: Text? = none, is_quoted = false
  chars = example.char_list()
  for at, char in chars {
    stands_alone = is_punctuation(chars.get(at - 1) else ' ', char, chars.get(at + 1) else ' ')
    if not is_quoted and (char.is_space() or stands_alone) {
      if current.take() is some(text) { found.push(Word { text }) }
      if stands_alone { found.push(Word { text: "{char}", is_punctuation: true }) }
    } else {
      var text = current.take() else ""
      if char == '"' { is_quoted = not is_quoted } else { text.push_char(char) }
      current = text
    }
  }

  if is_quoted { fail OpenQuote {} }
  if current is some(text) { found.push(Word { text }) }

  found
}
