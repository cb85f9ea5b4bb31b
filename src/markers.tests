test "markers are found, and other brackets are left alone" {
  layout = split("[@a] x[1] \\[@b] é[@c\r\nd][@e] ] [")
  expect layout.markers == ["[@a]", "[@c\r\nd]", "[@e]"]
  expect layout.fill(["1", "2", "3"]) == "1 x[1] \\[@b] é23 ] ["
}

test "a marker that isn't closed is refused, so that it can't swallow any text" {
  expect split(each("one\ntwo [@smith", "one\ntwo [@smith said [@lee]")) fails Refusal {
    code: :bad,
    reason: "the marker on line 2 isn't closed",
  }
}

table Piece | text: Str {
  open      | "[@"
  close     | "]"
  marker    | "[@smith]"
  bracket   | "["
  backslash | "\\"
  newline   | "\r\n"
  word      | "é@"
}

test "putting the markers back gives the same text" (pieces: List<Piece>) {
  text = pieces.map(piece => piece.text).join("")
  layout = split(text) catch _ {
    expect pieces.has(:open)
    return
  }

  expect layout.fill(layout.markers) == text
}
