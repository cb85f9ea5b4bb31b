import ./dialogue { kelp, send, session_with, tides }

const options =
  "OPTION kelp | Smith, John | 2019 | Kelp\nOPTION tides | Smith, John | 2019 | Tides\n"

test "an answer follows its citation until its setting changes" {
  var session = session_with([kelp, tides])
  _ = send(edit session, """
    CHAPTER 1
    The cold water feeds the beds, and kelp grows fast [@smith] in the long days of early summer.

    """)
  _ = send(edit session, "ANSWER 1.1 kelp")
  _ = send(edit session, "CHAPTER 2\nTides turn [@smith tides].\n")

  edited = """
    CHAPTER 1
    Storms matter [@smith]. The icy water feeds the beds and kelp
    grows fast [@Smith | p. 4] in the long days of late summer.

    """
  expect send(edit session, edited)
    == "ASK 1.1 | line 1 | smith | 2 sources fit\n{options}OK 1 open\n"
  _ = send(edit session, "ANSWER 1.1 tides")
  expect send(edit session, "FINISH").starts_with("""
    CHAPTER 1 2
    Storms matter (Smith, 2019b). The icy water feeds the beds and kelp
    grows fast (Smith, 2019a, p. 4) in the long days of late summer.
    """)

  expect send(edit session, edited.replace("fast", "slowly")) == """
    REVISED tides | Smith, 2019b | Smith, 2019 | 2
    LOST 1.2 | Smith | kelp
    ASK 1.2 | line 2 | Smith | 2 sources fit
    {options}OK 1 open

    """
}

test "citations that share a setting keep their answers only while the text is unchanged" {
  var session = session_with([kelp, tides])
  request = "CHAPTER 1\nTwo studies agree [@smith; smith] on the depth of the beds.\n"
  _ = send(edit session, request)
  _ = send(edit session, "ANSWER 1.2 tides")
  _ = send(edit session, "ANSWER 1.1 kelp")
  expect send(edit session, request) == "OK 0 open\n"
  expect send(edit session, "{request}More follows.\n") == """
    LOST 1.1 | smith | kelp
    LOST 1.2 | smith | tides
    ASK 1.1 | line 1 | smith | 2 sources fit
    {options}ASK 1.2 | line 1 | smith | 2 sources fit
    {options}OK 2 open

    """
}

test "a setting that's shared in just one of the texts carries no answer" {
  (earlier, later) =
    each(("[@smith]", "[@smith][@smith]"), ("[@smith][@smith][@smith]", "[@smith]"))
  var session = session_with([kelp, tides])
  _ = send(edit session, "CHAPTER 1\n{earlier}\n")
  _ = send(edit session, "ANSWER 1.1 kelp")
  expect send(edit session, "CHAPTER 1\n{later}\n").starts_with("LOST 1.1 | smith | kelp\nASK 1.1 ")
}

test "an answer that overruled a match is carried over, or else reported" {
  var session = session_with([kelp, tides])
  _ = send(edit session, "CHAPTER 1\nSee [@kelp].\n")
  _ = send(edit session, "ANSWER 1.1 tides")
  expect send(edit session, "CHAPTER 1\nSee [@kelp]!\n") == "OK 0 open\n"
  expect send(edit session, "FINISH").ends_with("(2019). Tides.\nOK 0 open\n")
  expect send(edit session, "CHAPTER 1\nRead [@kelp]!\n") == "LOST 1.1 | kelp | tides\nOK 0 open\n"
  expect send(edit session, "FINISH").ends_with("(2019). Kelp.\nOK 0 open\n")
}

test "an answer doesn't pass to another chapter, or come back with a removed one" {
  var session = session_with([kelp, tides])
  _ = send(edit session, "CHAPTER 1\n{"See [@smith].\n".repeat(25)}")
  for position in 1..=25 { _ = send(edit session, "ANSWER 1.{position} kelp") }

  expect send(edit session, "CHAPTER 2\n{"See [@smith].\n".repeat(25)}").ends_with("OK 25 open\n")
  expect send(edit session, "CHAPTER 1\n")
    == List.filled_by(25, at => "LOST 1.{at + 1} | smith | kelp\n").join("") + "OK 25 open\n"
  expect send(edit session, "CHAPTER 1\n{"See [@smith].\n".repeat(25)}").ends_with("OK 50 open\n")
}

test "a work that stays cited by a carried answer isn't new, and LOST follows AFFECTED" {
  var session = session_with([kelp, tides, "waves | Smith, John | 2019 | Waves"])
  _ = send(edit session, "CHAPTER 1\n[@waves]\n")
  _ = send(edit session, "CHAPTER 2\n[@smith] [@john]\n")
  _ = send(edit session, "ANSWER 2.1 kelp")
  _ = send(edit session, "ANSWER 2.2 kelp")
  expect send(edit session, "CHAPTER 2\n[@tides] [@smith]\n") == """
    REVISED waves | Smith, 2019b | Smith, 2019c | 1
    AFFECTED tides | 1
    LOST 2.2 | john | kelp
    OK 0 open

    """
}

test "a refused chapter loses nothing" {
  var session = session_with([kelp, tides])
  _ = send(edit session, "CHAPTER 1\nSee [@smith].\n")
  _ = send(edit session, "ANSWER 1.1 tides")
  _ = send(edit session, "CHAPTER 2\n[@kelp]\n")
  before = copy session
  expect send(edit session, "CHAPTER 1\nRead {each("[@smith", "[@a]".repeat(20_000))}\n")
    .starts_with("ERR ")
  expect session == before
}
