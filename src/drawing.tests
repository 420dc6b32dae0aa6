fn symbols(picture: [Str]) -> Text {
  drawing = scan(Grid(0, picture)) catch e { return e.describe() }
  drawing.labels.map(label => label.symbol.spelling()).join(" ")
}

test "words, placeholders and boxes are read" {
  expect symbols([`>>-DROP--table-name--"--all"--<a file>--| x y |--[z]-><`])
    == `"DROP" "table-name" "--all" <a file> x-y z`
  expect symbols(["►►── ORDER BY ──--color=<when>──f(<x>,)──>=──┤ x ├──│y│──日本──►◄"])
    == `"ORDER" "BY" "--color" "=" <when> "f" "(" <x> "," ")" ">=" x y "日本"`
}

test "brackets and arrows with track between them enclose nothing" {
  expect symbols([">>──[──a──]──<b──c>──><"]) == `"[" "a" "]" "b" "c"`
}

test "a lone < or > is an arrow, unless it's quoted" {
  expect symbols([`>>-a-->--b--">"--c--<--d--"<"-><`]) == `"a" "b" ">" "c" "d" "<"`
}

test "a lone < or > is still an arrow if it touches a placeholder" {
  expect symbols([">>-->COPY--><file>-->TO--<place>>--><"]) == `"COPY" <file> "TO" <place>`
  expect symbols([">>-+-a------+-><", "   '-<<sep>-'"]) == `"a" <sep>`
}

test "an operator of two characters is no arrow, even if it touches a placeholder" {
  expect symbols([">>-<a><=<b>-<c>=><d>-<<<e>>>-><"])
    == `<a> "<=" <b> <c> "=" ">" <d> "<<" <e> ">>"`
  expect symbols([">>-a>>b--c<<d--e<>f-><"]) == `"a>>b" "c<<d" "e<>f"`
}

test "a box's frame isn't track" {
  picture = each(
    ["   ┌───┐", ">>─┤ x ├─><", "   └───┘"],
    ["   +---+", ">>-| x |-><", "   +---+"],
    ["   .---.", ">>-| x |-><", "   '---'"],
  )
  expect symbols(picture) == "x"
  expect scan(Grid(0, picture)).glyphs.all((at, _) => at.row == 1)
}

test "a drawing needs one start, one end and closed quotes" {
  expect symbols(["--a--><"]) == "1:1: this drawing has no start, such as >>"
  expect symbols([">>--a--"]) == "1:1: this drawing has no end, such as ><"
  expect symbols([">>-a-><", ">>-b-><"]) == "2:1: a drawing can have only one start, such as >>"
  expect symbols([`>>-"a-><`]) == "1:4: this quote is never closed"
}

test "an unknown kind of line isn't taken for a word" {
  expect symbols([">>──══──><"]) == "1:5: track can't be drawn with ═. Use light lines, such as ─"
}

test "a label can't swallow the end marker" {
  complaint = "1:5: this runs into the end marker. Put some track between them"
  expect symbols(["►►──" + each("GO-><", "-><", "GO-|", "<a-><", "<c++>", "|a-|")]) == complaint
  expect symbols(["►►──GO-►◄"]) == `"GO-"`
}

test "a corner that has lost a track isn't taken for a word on the branch beside it" {
  (picture, place) = each(
    ([">>-+---+-----+-><", "   '-a-' '-b-'", ""], "2:10"),
    ([">>-+---+----+-><", "   '-a-''-b-'", ""], "2:9"),
    (["   .-a-. .-b-.", ">>-+-----+---+-><", ""], "1:8"),
    ([">>-+---+-----+-><", "   +-a-+ '<--'", "   '-c-'"], "2:10"),
    ([">>-+---+-+----+-><", "   +-a-+ +--b-+", "   '-c-' ' -d-'"], "3:10"),
  )
  expect symbols(picture) == "{place}: no track joins this corner. If it's a word, put it in quotes"
}

test "a full stop can still be a word" {
  expect symbols([">>-+" + each("-.-", ".-", " . ", ` "."-`, "- .-") + "+-><"]) == `"."`
}
