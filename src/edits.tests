import ./dialogue { kelp, send, session_with, tides }
import ./session { Session }
import ./words

const options =
  "OPTION kelp | Smith, John | 2019 | Kelp\nOPTION tides | Smith, John | 2019 | Tides\n"

test "an answer follows its citation until its setting changes" {
  var session = session_with([kelp, tides])
  _ = send(edit session, """
    CHAPTER 1
    The cold water feeds the beds, and kelp grows fast [@smith] in the long days of early summer.

    """)
  _ = send(edit session, "ANSWER 1.1 kelp")
  _ = send(edit session, "CHAPTER 2\nTides turn [@smith tides].\n")

  edited = """
    CHAPTER 1
    Storms matter [@smith]. The icy water feeds the beds and kelp
    grows fast [@Smith | p. 4] in the long days of late summer.

    """
  expect send(edit session, edited)
    == "ASK 1.1 | line 1 | smith | 2 sources fit\n{options}OK 1 open\n"
  _ = send(edit session, "ANSWER 1.1 tides")
  expect send(edit session, "FINISH").starts_with("""
    CHAPTER 1 2
    Storms matter (Smith, 2019b). The icy water feeds the beds and kelp
    grows fast (Smith, 2019a, p. 4) in the long days of late summer.
    """)

  expect send(edit session, edited.replace("fast", "slowly")) == """
    REVISED tides | Smith, 2019b | Smith, 2019 | 2
    LOST 1.2 | Smith | kelp
    ASK 1.2 | line 2 | Smith | 2 sources fit
    {options}OK 1 open

    """
}

test "citations that share a setting keep their answers only while the text is unchanged" {
  var session = session_with([kelp, tides])
  request = "CHAPTER 1\nTwo studies agree [@smith; smith] on the depth of the beds.\n"
  _ = send(edit session, request)
  _ = send(edit session, "ANSWER 1.2 tides")
  _ = send(edit session, "ANSWER 1.1 kelp")
  expect send(edit session, request) == "OK 0 open\n"
  expect send(edit session, "{request}More follows.\n") == """
    LOST 1.1 | smith | kelp
    LOST 1.2 | smith | tides
    ASK 1.1 | line 1 | smith | 2 sources fit
    {options}ASK 1.2 | line 1 | smith | 2 sources fit
    {options}OK 2 open

    """
}

test "a setting that's shared in just one of the texts carries no answer" {
  (earlier, later) =
    each(("[@smith]", "[@smith][@smith]"), ("[@smith][@smith][@smith]", "[@smith]"))
  var session = session_with([kelp, tides])
  _ = send(edit session, "CHAPTER 1\n{earlier}\n")
  _ = send(edit session, "ANSWER 1.1 kelp")
  expect send(edit session, "CHAPTER 1\n{later}\n").starts_with("LOST 1.1 | smith | kelp\nASK 1.1 ")
}

test "an answer that overruled a match is carried over, or else reported" {
  var session = session_with([kelp, tides])
  _ = send(edit session, "CHAPTER 1\nSee [@kelp].\n")
  _ = send(edit session, "ANSWER 1.1 tides")
  expect send(edit session, "CHAPTER 1\nSee [@kelp]!\n") == "OK 0 open\n"
  expect send(edit session, "FINISH").ends_with("(2019). Tides.\nOK 0 open\n")
  expect send(edit session, "CHAPTER 1\nRead [@kelp]!\n") == "LOST 1.1 | kelp | tides\nOK 0 open\n"
  expect send(edit session, "FINISH").ends_with("(2019). Kelp.\nOK 0 open\n")
}

test "a marker's + isn't in ASK, LOST or a setting" {
  var session = session_with([kelp, tides])
  expect send(edit session, "CHAPTER 1\nSee [@+smith].\n")
    == "ASK 1.1 | line 1 | smith | 2 sources fit\n{options}OK 1 open\n"
  _ = send(edit session, "ANSWER 1.1 tides")
  expect send(edit session, "CHAPTER 1\nSee [@smith]!\n") == "OK 0 open\n"
  expect send(edit session, "CHAPTER 1\nSee [@+smith]?\n") == "OK 0 open\n"
  expect send(edit session, "CHAPTER 1\n") == "LOST 1.1 | smith | tides\nOK 0 open\n"
}

test "adding or removing only a + keeps every answer, even in a shared setting" {
  var session = session_with([kelp, tides])
  _ = send(edit session, "CHAPTER 1\nBoth [@smith; smith] agree.\n")
  _ = send(edit session, "ANSWER 1.1 tides")
  _ = send(edit session, "ANSWER 1.2 kelp")
  expect send(edit session, "CHAPTER 1\nBoth [@+smith; smith] agree.\n") == "OK 0 open\n"
  expect send(edit session, "FINISH").lines()[1] == "Both Smith (2019b) and Smith (2019a) agree."
  expect send(edit session, "CHAPTER 1\nBoth [@smith; smith] agree.\n") == "OK 0 open\n"
  expect send(edit session, "FINISH").lines()[1] == "Both (Smith, 2019b; Smith, 2019a) agree."

  // Any other change is an edit.
  text = each("[@smith; +smith] agree.", "[@++smith; smith] agree.", "[@+smith; smith] agree!")
  expect send(edit session, "CHAPTER 1\nBoth {text}\n")
    .starts_with("LOST 1.1 | smith | tides\nLOST 1.2 | smith | kelp\n")
}

test "an answer doesn't pass to another chapter, or come back with a removed one" {
  var session = session_with([kelp, tides])
  _ = send(edit session, "CHAPTER 1\n{"See [@smith].\n".repeat(25)}")
  for position in 1..=25 { _ = send(edit session, "ANSWER 1.{position} kelp") }

  expect send(edit session, "CHAPTER 2\n{"See [@smith].\n".repeat(25)}").ends_with("OK 25 open\n")
  expect send(edit session, "CHAPTER 1\n")
    == List.filled_by(25, at => "LOST 1.{at + 1} | smith | kelp\n").join("") + "OK 25 open\n"
  expect send(edit session, "CHAPTER 1\n{"See [@smith].\n".repeat(25)}").ends_with("OK 50 open\n")
}

test "a work that stays cited by a carried answer isn't new, and LOST follows AFFECTED" {
  var session = session_with([kelp, tides, "waves | Smith, John | 2019 | Waves"])
  _ = send(edit session, "CHAPTER 1\n[@waves]\n")
  _ = send(edit session, "CHAPTER 2\n[@smith] [@john]\n")
  _ = send(edit session, "ANSWER 2.1 kelp")
  _ = send(edit session, "ANSWER 2.2 kelp")
  expect send(edit session, "CHAPTER 2\n[@tides] [@smith]\n") == """
    REVISED waves | Smith, 2019b | Smith, 2019c | 1
    AFFECTED tides | 1
    LOST 2.2 | john | kelp
    OK 0 open

    """
}

test "a refused chapter loses nothing" {
  var session = session_with([kelp, tides])
  _ = send(edit session, "CHAPTER 1\nSee [@smith].\n")
  _ = send(edit session, "ANSWER 1.1 tides")
  _ = send(edit session, "CHAPTER 2\n[@kelp]\n")
  before = copy session
  expect send(edit session, "CHAPTER 1\nRead {each("[@smith", "[@a]".repeat(20_000))}\n")
    .starts_with("ERR ")
  expect session == before
}

// ## Drawn edits

// What the writer types, with the word of text or the rough citations that it comes to.
table Piece | typed: Str             | word: Str | roughs: Str {
  sea       | "sea"                  | "sea"     | ""
  loud_sea  | "SÉA,"                 | "sea"     | ""
  bed       | "bed"                  | "bed"     | ""
  last_bed  | "bed.\n"               | "bed"     | ""
  dash      | "—"                    | ""        | ""
  vague     | "[@smith]"             | ""        | "smith"
  with_page | "[@Smith | p. 4]"      | ""        | "Smith"
  certain   | "[@kelp]"              | ""        | "kelp"
  pair      | "[@john smith; smith]" | ""        | "john smith;smith"
}

type Pieces = [Piece; 20]
type Spot = Int where 0 <= it < 20
type Edit = insert(Spot, Piece) | replace(Spot, Piece) | rotate(Spot) | repeat(Spot)
type Edits = List<Edit> where it.size <= 4

fn edited_by(pieces: [Piece], change: Edit) -> List<Piece> {
  match change {
    :insert(at, piece) => pieces[..at] + [piece] + pieces[at..]
    :replace(at, piece) => pieces[..at] + [piece] + pieces[at + 1..]
    :rotate(at) => pieces[at..] + pieces[..at]
    :repeat(at) => pieces + pieces[at..]
  }
}

// Each citation's rough words, and its setting as README.md words it.
fn plain_citations(pieces: [Piece]) -> List<(Text, Text)> {
  var citations = List<(Text, Text)>()
  for at, piece in pieces {
    before = pieces[..at].filter(it => it.word != "").last_items(5).map(it => it.word).join(" ")
    after = pieces[at..].filter(it => it.word != "").first_items(5).map(it => it.word).join(" ")
    for rough in piece.roughs.split(';') {
      if rough != "" {
        citations.push((rough, "{before}/{rough.lower_ascii()}/{after}"))
      }
    }
  }

  citations
}

fn send_pieces(edit session: Session, pieces: [Piece]) -> Text {
  send(edit session, "CHAPTER 1\n{pieces.map(piece => piece.typed).join(" ")}\n")
}

test "through any edits, each answer stays with its setting or is reported" (
  first: Pieces,
  changes: Edits,
) {
  var session = session_with([kelp, tides]), pieces: List<Piece> = copy first[..]
  _ = send_pieces(edit session, pieces)

  // Each answer names a work of its own, so FINISH shows where it went.
  var years = List<Int?>()
  for at, _ in plain_citations(pieces) {
    _ = send(edit session, "SOURCE k{1900 + at} | Lee | {1900 + at} | Ice")
    _ = send(edit session, "ANSWER 1.{at + 1} k{1900 + at}")
    years.push(1900 + at)
  }

  for change in changes {
    next = edited_by(pieces, change)
    if next == pieces { continue }
    (earlier, later) = (plain_citations(pieces), plain_citations(next))
    var carried = List<Int?>.filled(later.size, none), lost = List<Text>()
    for at, (rough, setting) in earlier {
      year = years[at] else continue
      if earlier.count(it => it.1 == setting) == 1 and later.count(it => it.1 == setting) == 1 {
        carried[later.find_where(it => it.1 == setting) else panic("it's there once")] = year
      } else {
        lost.push("LOST 1.{at + 1} | {rough} | k{year}")
      }
    }

    reply = send_pieces(edit session, next)
    expect reply.lines().filter(line => line.starts_with("LOST ")).join("\n") == lost.join("\n")
    (pieces, years) = (next, carried)
  }

  var expected = List<Text>()
  for at, year in years {
    expected.push("{year else 2019}")
    if year is none and plain_citations(pieces)[at].0 != "kelp" {
      expect send(edit session, "QUESTIONS").starts_with("ASK 1.{at + 1} ")
      _ = send(edit session, "ANSWER 1.{at + 1} kelp")
    }
  }

  text = send(edit session, "FINISH").cut_text("BIBLIOGRAPHY").0
  expect words.split(text).filter(word => word.size == 4 and word.to_int() is not none) == expected
}
