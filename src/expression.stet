// The right-hand side of a grammar rule. The functions that build one keep it tidy.
import ./grid { Position }
import ./words { Symbol }

pub table Times | suffix: Str {
  optional      | "?"
  any_number    | "*"
  at_least_once | "+"
}

// A symbol keeps its position, so that a choice can be written in the order that it's drawn.
pub type Expression =
  | symbol(Symbol, Position)
  | sequence(List<Expression>)
  | choice(List<Expression>)
  | repeat(Expression, Times)

pub fn empty() -> Expression { :sequence([]) }

pub fn Expression.is_empty(self) -> Bool { self is :sequence([]) }

pub fn Expression.then(take self, take rest: Expression) -> Expression {
  var items = @into_items()
  for item in take rest.into_items() {
    // x x* is x+.
    if item is :repeat(body, :any_number) {
      once = body.into_items()
      if items.last_items(once.size) == once {
        items.truncate(items.size - once.size)
        items.push(body.repeated(:at_least_once))
        continue
      }
    }

    items.push(item)
  }

  if items.size == 1 { items.remove(0) } else { :sequence(items) }
}

fn Expression.into_items(take self) -> List<Expression> {
  match take self {
    :sequence(items) => items
    other => [other]
  }
}

pub fn Expression.or_else(take self, take other: Expression) -> Expression {
  var options = List<Expression>()
  is_optional = @add_options(edit options)
  is_other_optional = other.add_options(edit options)
  if options.is_empty() { return empty() }

  choice: Expression = if options.size == 1 { options.remove(0) } else { :choice(options) }
  if is_optional or is_other_optional { choice.repeated(:optional) } else { choice }
}

// Returns whether there's an empty option too, which isn't added.
fn Expression.add_options(take self, edit options: List<Expression>) -> Bool {
  match take self {
    :sequence([]) => return true
    :repeat(body, :optional) => {
      _ = body.add_options(edit options)
      return true
    }
    :choice(more) => if options.is_empty() {
      options = more
    } else {
      for option in take more { options.push_unique(option) }
    }
    other => options.push_unique(other)
  }

  false
}

pub fn Expression.repeated(take self, times: Times) -> Expression {
  match take self {
    :sequence([]) => empty()
    :repeat(body, inner) => :repeat(body, if inner == times { times } else { :any_number })
    other => :repeat(other, times)
  }
}

pub fn Expression.symbol_count(self) -> Int {
  match self {
    :symbol(_, _) => 1
    :sequence(parts) | :choice(parts) => parts.sum(part => part.symbol_count())
    :repeat(body, _) => body.symbol_count()
  }
}

// Where its first symbol is drawn. No part of a larger expression is empty.
pub fn Expression.position(self) -> Position {
  match self {
    :symbol(_, at) => at
    :sequence(parts) | :choice(parts) => parts[0].position()
    :repeat(body, _) => body.position()
  }
}

pub fn Expression.spelling(self) -> Text {
  match self {
    :symbol(symbol, _) => symbol.spelling()
    :sequence([]) => "()"
    :sequence(items) => items.map(item => item.grouped_if(item is :choice(_))).join(" ")
    :choice(options) => {
      drawn = options.map(option => (option.position(), option.spelling()))
      drawn.sorted().map(((_, text)) => text).join(" | ")
    }
    :repeat(body, times) => body.grouped_if(body is not :symbol(_, _)) + times.suffix
  }
}

fn Expression.grouped_if(self, is_needed: Bool) -> Text {
  if is_needed { "({@spelling()})" } else { @spelling() }
}
