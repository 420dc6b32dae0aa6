// Writes tables into a manual, and checks that it reads as it did without them.
import ./checking { Verdict }
import ./helpers { rules_in, verdicts_in }
import ./manual
import ./report

table Content | text: Str {
  empty       | ""
  word        | "file"
  padded      | " Default "
  wide        | " 名前 "
  hyphen      | "-"
  option      | "--all"
  joint       | "+"
  start       | ">>-"
  end         | "-><"
  arrow       | " ->"
  drawn_bar   | "─┤"
  drawn_end   | "─►◄"
  example     | "example: A"
  name        | " see:"
}

table Underline | text: Str {
  short         | "-"
  long          | "------------"
  spaced        | " --- "
  left          | ":---"
  right         | "---:"
  centered      | " :-: "
}

data Row<T> { cells: List<T>, is_closed: Bool } where cells.size <= 3

data Table { header: Row<Content>, underlines: Row<Underline>, body: List<Row<Content>> }
  where body.size <= 3

fn line_of(cells: [Str], is_closed: Bool) -> Text {
  "|{cells.join("|")}{if is_closed { "|" } else { "" }}"
}

fn Table.lines(self) -> List<Text> {
  var lines =
    ([@header] + @body).map(row => line_of(row.cells.map(cell => cell.text), row.is_closed))
  lines.insert(1, line_of(@underlines.cells.map(cell => cell.text), @underlines.is_closed))
  lines
}

// What stands around a table, and the indents of its even and odd lines.
table Setting | before: Str       | after: Str          | even: Str | odd: Str {
  alone       | "\n"              | "\n"                | ""        | ""
  under_name  | "Options:\n"      | "\n"                | ""        | ""
  wedged      | "Options:\n"      | "\nNotes:\nNone.\n" | ""        | ""
  indented    | "Options:\n\n"    | "\n"                | "   "     | "   "
  fenced      | "Options:\n```\n" | "\n```"             | "\t"      | "        "
}

fn Table.written(self, setting: Setting) -> Text {
  var lines = @lines()
  for index, edit line in lines {
    line.insert(0, if index % 2 == 0 { setting.even } else { setting.odd })
  }

  "{setting.before}{lines.join("\n")}{setting.after}"
}

// A table after any of these parts no drawing from its name, or from the drawing before it.
const sections: List<Text> = [
  "example: too early",
  "x:\n>>-A-->\n\n>--[y]-><",
  "example: A B",
  "y:\n|--B--|",
  "example: C",
  "\n|--prose--",
  "\n>>-nameless-><",
  "example: nameless",
  "z:\n|--KB--",
  "example: KB",
]

// The rules, the verdicts and the problems, which together decide the exit code.
fn outcome(text: Str) -> (Text, List<Verdict>, List<Text>) {
  parsed = manual.parse(text)
  (
    report.rules(parsed.diagrams),
    verdicts_in(parsed),
    parsed.problems.map(problem => "{problem.message}"),
  )
}

test "adding a table changes no rule, verdict or problem" (added: Table, setting: Setting) {
  expected = outcome(sections.join("\n"))
  for place in 0..=sections.size {
    var parts = copy sections
    parts.insert(place, added.written(setting))
    expect outcome(parts.join("\n")) == expected
  }
}

test "any table between two drawings breaks their diagram, on its first line" (added: Table) {
  parsed = manual.parse("x:\n>>-A-->\n\n{added.lines().join("\n")}\n\n>--B-><")
  expect parsed.diagrams.keys() == ["x"] and parsed.diagrams["x"].is_broken()
  expect parsed.problems.map(problem => problem.describe())
    == ["4:1: this line stands between two drawings of x and can't be read as one"]
}

test "a damaged drawing that's nearly a table is still reported" {
  drawn = each(
    "|------",            // It has one line.
    "|--KB--\n |------",  // Its bars are in different columns.
    "\t|--KB--\n |------",
    "|--KB-><\n|---\n'--'",  // One line has no bar.
    "|--KB-><\n|--+--|",     // Its second line has something else.
    "|--KB-><\n|--MB--|\n|-----|",
    "│--KB-><\n│-----",  // Its bars are in box-drawing characters.
  )
  parsed = manual.parse("x:\n{drawn}")
  expect parsed.problems.size == 1 and parsed.diagrams["x"].is_broken()
}

test "a name that begins with a bar is still a name outside a table" {
  above = each("", "|---|\n", "| a |\n| b |\n", "| a |\n|---|\n")
  expect rules_in("{above}|x:\n>>-A-><") == "\\|x ::= \"A\"\n"
}
