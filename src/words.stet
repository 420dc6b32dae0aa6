// The words of an example, and the symbols on a track that they're matched with.
import unicode

// These are words of their own even with no space around them, on a track or in an example.
pub fn is_punctuation(char: Char) -> Bool { char is ',' | ';' | '(' | ')' | '=' }

pub data Word { text: Text, is_punctuation: Bool = false }

pub type Symbol =
  | literal(Text)      // COPY
  | placeholder(Text)  // <file>
  | reference(Text)    // the name of a diagram, in a box

pub fn Symbol.matches(self, word: Word) -> Bool {
  match self {
    :literal(text) => word.text == text
    :placeholder(_) => not word.is_punctuation
    :reference(_) => false
  }
}

// How a rule spells the symbol.
pub fn Symbol.spelling(self) -> Text {
  match self {
    :literal(text) => quoted(text)
    :placeholder(name) => "<{name}>"
    :reference(name) => name
  }
}

pub fn quoted(text: Str) -> Text { "\"{text}\"" }

// A name's words are joined by hyphens, so that it's one symbol in a rule.
pub fn diagram_name(text: Str) -> Text { unicode.words(text).join("-") }

pub data OpenQuote {}

// Splits an example at spaces and punctuation, except between double quotes.
pub fn split(example: Str) -> List<Word> {
  var found = List<Word>(), current: Text? = none, is_quoted = false
  for char in example.chars {
    if not is_quoted and (char.is_space() or is_punctuation(char)) {
      if current.take() is some(text) { found.push(Word { text }) }
      if is_punctuation(char) { found.push(Word { text: "{char}", is_punctuation: true }) }
    } else {
      var text = current.take() else ""
      if char == '"' { is_quoted = not is_quoted } else { text.push_char(char) }
      current = text
    }
  }

  if is_quoted { fail OpenQuote {} }
  if current is some(text) { found.push(Word { text }) }

  found
}
