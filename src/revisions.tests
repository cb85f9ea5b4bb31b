import ./dialogue { kelp, sand, send, session_with, tides }

test "each newly cited source is reported with the earlier chapters that it affects" {
  var session = session_with([
    kelp,
    sand,
    "a | Lee | 2001 | Ice",
    "b | Lee | 2001 | Fog",
    "wu | Wu | 2001 | Salt",
  ])
  _ = send(edit session, "CHAPTER 1\n[@smith kelp] [@smith kelp]\n")
  _ = send(edit session, "CHAPTER 2\n[@lee ice]\n")
  _ = send(edit session, "CHAPTER 7\n[@smith kelp]\n")
  expect send(edit session, "CHAPTER 3\n[@smith sand; lee fog; wu; smith kelp]\n") == """
    REVISED a | Lee, 2001 | Lee, 2001b | 2
    REVISED kelp | Smith, 2019 | J. Smith, 2019 | 1 7
    AFFECTED b | 2
    AFFECTED sand | 1 7
    OK 0 open

    """
}

test "a source that isn't cited affects nothing until an answer cites it" {
  var session = session_with([kelp])
  _ = send(edit session, "CHAPTER 1\n[@smith kelp]\n")
  expect send(edit session, "SOURCE {tides}") == "OK 0 open\n"
  expect send(edit session, "CHAPTER 2\n[@smith]\n").starts_with("ASK 2.1")
  expect send(edit session, "ANSWER 2.1 tides")
    == "REVISED kelp | Smith, 2019 | Smith, 2019a | 1\nAFFECTED tides | 1\nOK 0 open\n"
}

test "a source affects the chapters whose questions it settles or raises" {
  var session = session_with([kelp])
  _ = send(edit session, "CHAPTER 1\n[@smith kelp]\n")
  _ = send(edit session, "CHAPTER 2\n[@smith tides]\n")
  expect send(edit session, "SOURCE {tides}")
    == "REVISED kelp | Smith, 2019 | Smith, 2019a | 1\nAFFECTED tides | 1 2\nOK 0 open\n"
  expect send(edit session, "SOURCE more | Smith, Kate | 2001 | More tides")
    .starts_with("REVISED kelp | Smith, 2019a | Smith, 2019 | 1\nAFFECTED more | 1 2\nASK 2.1")
}

test "a short form goes back when its rival is no longer cited, and follows the style" {
  var session = session_with([kelp, sand])
  _ = send(edit session, "CHAPTER 1\n[@smith kelp]\n")
  _ = send(edit session, "CHAPTER 2\n[@smith sand]\n")
  expect send(edit session, "CHAPTER 2\n")
    == "REVISED kelp | J. Smith, 2019 | Smith, 2019 | 1\nOK 0 open\n"
  expect send(edit session, "STYLE chicago")
    == "REVISED kelp | Smith, 2019 | Smith 2019 | 1\nOK 0 open\n"
}

test "a corrected source keeps its answers, and is matched by its new words" {
  var session = session_with([kelp, tides])
  _ = send(edit session, "CHAPTER 1\n[@smith]\n")
  _ = send(edit session, "ANSWER 1.1 kelp")
  _ = send(edit session, "CHAPTER 2\n[@smith 2019]\n")
  expect send(edit session, "CORRECT kelp | Smith, John | 2018 | Kelp") == """
    REVISED kelp | Smith, 2019 | Smith, 2018 | 1
    AFFECTED kelp | 1 2
    OK 0 open

    """
  expect send(edit session, "CHAPTER 3\n[@smith 2018]\n") == "OK 0 open\n"
  expect send(edit session, "CORRECT {sand}") == "ERR missing no source has the key sand\n"
  expect send(edit session, "CORRECT kelp | Smith, J. | 2019 | Tides").starts_with("ERR duplicate")
  expect send(edit session, "FINISH").contains("CHAPTER 2 1\n(Smith, 2019)\n")
}

test "a new source also affects a work that only shared its rival's letters" {
  var session = session_with([
    "team | Smith, John; Lee; Wu | 2019 | Ice",
    "body | Smith et al. | 2019 | Fog",
    sand,
  ])
  _ = send(edit session, "CHAPTER 1\n[@body]\n")
  _ = send(edit session, "CHAPTER 2\n[@team]\n")
  expect send(edit session, "CHAPTER 3\n[@sand]\n").ends_with("AFFECTED sand | 1 2\nOK 0 open\n")
}
