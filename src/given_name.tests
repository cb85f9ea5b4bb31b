import ./dialogue { send, session_with }
import ./source
import ./style { Style }

test "each name gives an initial, and a hyphen is kept" {
  source =
    source.parse("k | A, John Ronald; A, J.R.; A, Jean-Paul; A, J.-P.; A, Émile (Milo); A | 1 | T")
  expect source.authors.map(author => author.given.initials())
    == ["J. R.", "J. R.", "J.-P.", "J.-P.", "É.", ""]
}

test "a note in brackets is in the entry, and nowhere else" {
  var session = session_with([
    "kelp | Smith, John (Ed.) | 2019 | Kelp",
    "tides | Smith, John | 2019 | Tides",
    "sand | Smith, Kate | 2019 | Sand",
    "reefs | Lee, Ann; Park, Min (Eds.) | 2020 | Reefs",
  ])
  _ = send(edit session, "CHAPTER 1\n[@kelp] [@tides] [@sand] [@reefs]\n")
  expect send(edit session, "FINISH").lines()[1..7] == [
    "(J. Smith, 2019a) (J. Smith, 2019b) (K. Smith, 2019) (Lee & Park, 2020)",
    "BIBLIOGRAPHY 4",
    "Lee, A., & Park, M. (Eds.). (2020). Reefs.",
    "Smith, J. (Ed.). (2019a). Kelp.",
    "Smith, J. (2019b). Tides.",
    "Smith, K. (2019). Sand.",
  ]
  _ = send(edit session, "STYLE harvard")
  expect send(edit session, "FINISH").lines()[3] == "Lee, A. and Park, M. (Eds.) (2020) Reefs."
  _ = send(edit session, "STYLE chicago")
  expect send(edit session, "FINISH").lines()[3] == "Lee, Ann, and Min Park (Eds.). 2020. Reefs."
}

test "two or three capitals are initials, unless the surname is in capitals too" {
  var session = session_with(["rings | Tolkien, JRR | 1954 | Rings", "fog | WU, ANN | 2001 | Fog"])
  expect send(edit session, "CHAPTER 1\n[@JRR Tolkien] [@J. R. R. Tolkien] [@wu]\n")
    == "OK 0 open\n"
  expect send(edit session, "FINISH").lines()[1..5] == [
    "(Tolkien, 1954) (Tolkien, 1954) (WU, 2001)",
    "BIBLIOGRAPHY 2",
    "Tolkien, J. R. R. (1954). Rings.",
    "WU, A. (2001). Fog.",
  ]
}

test "only two or three capitals alone are initials" {
  (name, listed) = each(
    ("Smith, JOHN", "Smith, J."),
    ("Smith, Jo", "Smith, J."),
    ("Smith, JO Ann", "Smith, J. A."),
    ("O'DEA-WU, JO", "O'DEA-WU, J."),
    ("McDEA, JO", "McDEA, J. O."),
    ("Smith, John (Ed.", "Smith, J. (Ed."),
    ("Smith, John \"J.J.\"", "Smith, J. J. J."),
    ("Acme (U.K.), Ann", "Acme (U.K.), A."),
  )
  var session = session_with(["k | {name} | 2019 | Kelp"])
  _ = send(edit session, "CHAPTER 1\n[@k]\n")
  expect send(edit session, "FINISH").lines()[3] == "{listed} (2019). Kelp."
}

test "options show given names as they were typed, and a correction drops their initials" {
  var session = session_with([
    "rings | Tolkien, JRR | 1954 | Rings",
    "hobbit | Tolkien, J. R. R. (Ed.) | 1937 | Hobbit",
  ])
  expect send(edit session, "CHAPTER 1\n[@JRR Tolkien]\n") == """
    ASK 1.1 | line 1 | JRR Tolkien | 2 sources fit
    OPTION hobbit | Tolkien, J. R. R. (Ed.) | 1937 | Hobbit
    OPTION rings | Tolkien, JRR | 1954 | Rings
    OK 1 open

    """
  expect send(edit session, "CORRECT hobbit | Tolkien, Christopher (Ed.) | 1937 | Hobbit")
    == "AFFECTED hobbit | 1\nOK 0 open\n"
  expect send(edit session, "FINISH").lines()[1] == "(Tolkien, 1954)"
}

test "a correction that only adds a note affects no chapter" {
  var session = session_with(["kelp | Smith, John | 2019 | Kelp"])
  _ = send(edit session, "CHAPTER 1\n[@Smith kelp] [@+Smith kelp]\n")
  expect send(edit session, "CORRECT kelp | Smith, John (Ed.) | 2019 | Kelp") == "OK 0 open\n"
  expect send(edit session, "FINISH").lines()[1..4]
    == ["(Smith, 2019) Smith (2019)", "BIBLIOGRAPHY 1", "Smith, J. (Ed.). (2019). Kelp."]
}

// ## Drawn names, against the same names typed plainly

// `typed` means just what `plain` does. A note may go at its "_".
table Given | typed: Str     | plain: Str {
  john      | "John_"        | "John"
  before    | "_ John"       | "John"
  between   | "John_ Ronald" | "John Ronald"
  jane      | "Jane_"        | "Jane"
  barrelled | "Jean-Paul_"   | "Jean-Paul"
  dotted    | "J. R._"       | "J. R."
  two       | "JR_"          | "J. R."
  three     | "ÉRR_"         | "É. R. R."
  missing   | "_"            | ""
}

table Note | text: Str {
  no_note  | ""
  editor   | "(Ed.)"
  pasted   | "(Eds.)."
  nickname | "(Jack)"
  letters  | "[R.J.]"
  nested   | "(née (Van) Dam)"
  wide     | "（編）"
  several  | "(Jack) \{trans.}"
}

type Typed = (Given, Note)
type Bylines = List<(Typed, Typed?)> where it.size <= 5

// Cites each work in parentheses and in a sentence, and returns the reply to FINISH.
fn finished_with(style: Style, bylines: Bylines, name: fn(Typed) -> Text) -> List<Text> {
  var session = session_with([]), text = "Text"
  _ = send(edit session, "STYLE {style.name}")
  for at, (first, second) in bylines {
    co_author = if second is some(noted) { "; Lee, {name(noted)}" } else { "" }
    _ = send(edit session, "SOURCE k{at} | Smith, {name(first)}{co_author} | 2019 | Part {at}")
    text += " [@k{at}] [@+k{at}]"
  }

  _ = send(edit session, "CHAPTER 1\n{text}\n")
  send(edit session, "FINISH").lines().map(line => copy line)
}

test "notes and missing dots change no citation, and an entry only by its notes" (
  style: Style,
  bylines: Bylines,
) {
  plain = finished_with(style, bylines, ((given, _)) => given.plain)
  typed = finished_with(style, bylines, ((given, note)) => given.typed.replace("_", " {note.text}"))
  expect typed.size == plain.size and typed[..3] == plain[..3]

  for at, (first, second) in bylines {
    line = plain.find_where(it => it.ends_with("Part {at}.")) else panic("it has an entry")
    var entry = copy typed[line]
    for note in [first.1, second?.1 else :no_note] {
      if note is :no_note { continue }
      (before, after) = entry.cut_text(" {note.text}")
      entry = before + (after else panic("the entry keeps the note"))
    }

    // The list of authors may have got a full stop, or had one already.
    expect entry.replace(".", "") == plain[line].replace(".", "")
  }
}
