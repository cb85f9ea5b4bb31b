import ./dialogue { kelp, send, session_with, tides }

test "each uncertain citation gets a question that says why" {
  var session = session_with([tides, kelp])
  expect send(edit session, "CHAPTER 2\n[@smith kelp]\n[@Smith; smyth kelp]\n[@2019 kelp; lee]\n")
    == """
      ASK 2.2 | line 2 | Smith | 2 sources fit
      OPTION kelp | Smith, John | 2019 | Kelp
      OPTION tides | Smith, John | 2019 | Tides
      ASK 2.3 | line 2 | smyth kelp | no source fits exactly
      OPTION kelp | Smith, John | 2019 | Kelp
      ASK 2.4 | line 3 | 2019 kelp | the first author isn't named
      OPTION kelp | Smith, John | 2019 | Kelp
      ASK 2.5 | line 3 | lee | no source fits
      OK 4 open

      """
}

test "a question names the word that may mean another work" {
  var session = session_with(["pair | Smith, John; Lee, Kate | 2019 | Kelp"])
  expect send(edit session, "CHAPTER 1\n[@K. Smith] [@Smith and K. Lee]\n") == """
    ASK 1.1 | line 1 | K. Smith | "k" may mean another work
    OPTION pair | Smith, John; Lee, Kate | 2019 | Kelp
    OK 1 open

    """
}

test "an answer settles only the citation that it names" {
  var session = session_with([kelp, tides])
  expect send(edit session, "CHAPTER 1\n[@smith] [@smith]\n").ends_with("OK 2 open\n")
  expect send(edit session, "ANSWER 1.2 kelp") == "OK 1 open\n"
  expect send(edit session, "QUESTIONS").starts_with("ASK 1.1 ")
  expect send(edit session, "QUESTIONS 2") == "OK 1 open\n"
  expect send(edit session, "ANSWER 1.1 nope") == "ERR missing no source has the key nope\n"
  expect send(edit session, each("ANSWER 1.3 kelp", "ANSWER 2.1 kelp")).starts_with("ERR missing")
  expect send(edit session, each("ANSWER 1.0 kelp", "ANSWER 1 kelp", "ANSWER 1.1", "QUESTIONS x"))
    .starts_with("ERR bad")
}

test "a new source can settle a question or raise one, but doesn't undo an answer" {
  var session = session_with([])
  expect send(edit session, "CHAPTER 1\n[@smith] [@smith]\n").ends_with("OK 2 open\n")
  expect send(edit session, "SOURCE {kelp}") == "AFFECTED kelp | 1\nOK 0 open\n"
  expect send(edit session, "ANSWER 1.1 kelp") == "OK 0 open\n"
  reply = send(edit session, "SOURCE {tides}")
  expect reply.contains("ASK 1.2 ") and reply.ends_with("OK 1 open\n")
}

test "a chapter that's sent again is asked about again if its citation's setting has changed" {
  var session = session_with([kelp, tides])
  _ = send(edit session, "CHAPTER 1\n[@smith]\n")
  _ = send(edit session, "ANSWER 1.1 kelp")
  expect send(edit session, "CHAPTER 1\n[@smith]\n") == "OK 0 open\n"
  expect send(edit session, "CHAPTER 1\nBut [@smith]\n").ends_with("OK 1 open\n")
  expect send(edit session, "CHAPTER 1\n") == "OK 0 open\n"
}

test "a reply shows 20 questions with 10 options each, and counts the rest" {
  var session = session_with([])
  for n in 0..12 {
    _ = send(edit session, "SOURCE k{n} | Smith | 2019 | Volume {n}")
  }

  reply = send(edit session, "CHAPTER 1\n{"[@smith]".repeat(25)}\n")
  expect reply.count("12 sources fit") == 20 and reply.count("OPTION") == 200
  expect reply.ends_with("OK 25 open\n")
  _ = send(edit session, "ANSWER 1.1 k11")
  expect send(edit session, "QUESTIONS").contains("ASK 1.21 ")
}
