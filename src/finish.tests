import ./dialogue { kelp, sand, send, session_with, tides }

test "the chapters come back in order, with a bibliography of the cited works" {
  var session = session_with([tides, sand, "unused | Smith, John | 2019 | Algae", kelp])
  _ = send(edit session, "CHAPTER 10\nSee [@smith sand;\nsmith kelp | pp. 3–4].\n")
  _ = send(edit session, "CHAPTER 2\n\t[@smith tides]  [1] \\[@x]\r\n\n[@smith kelp]\n")
  expect send(edit session, "FINISH") == """
    CHAPTER 2 3
    \t(J. Smith, 2019b)  [1] \\[@x]\r

    (J. Smith, 2019a)
    CHAPTER 10 1
    See (K. Smith, 2019; J. Smith, 2019a, pp. 3–4).
    BIBLIOGRAPHY 3
    Smith, J. (2019a). Kelp.
    Smith, J. (2019b). Tides.
    Smith, K. (2019). Sand.
    OK 0 open

    """
}

test "a thesis isn't finished while a question is open" {
  var session = session_with([kelp, tides])
  expect send(edit session, "FINISH") == "BIBLIOGRAPHY 0\nOK 0 open\n"
  _ = send(edit session, "CHAPTER 1\n[@smith]\n")
  expect send(edit session, "FINISH").starts_with("ERR open citation 1.1 ")
  _ = send(edit session, "ANSWER 1.1 tides")
  expect send(edit session, "FINISH")
    == "CHAPTER 1 1\n(Smith, 2019)\nBIBLIOGRAPHY 1\nSmith, J. (2019). Tides.\nOK 0 open\n"
}

test "the style can be changed at any time" {
  var session = session_with([kelp])
  _ = send(edit session, "CHAPTER 1\n[@smith]\n")
  expect send(edit session, "STYLE mla") == "ERR bad the styles are apa, harvard, chicago\n"
  expect send(edit session, "STYLE Chicago").ends_with("OK 0 open\n")
  expect send(edit session, "FINISH")
    == "CHAPTER 1 1\n(Smith 2019)\nBIBLIOGRAPHY 1\nSmith, John. 2019. Kelp.\nOK 0 open\n"
}

test "the bibliography is alphabetical, whatever the accents, case or leading articles" {
  var session = session_with([
    "k1 | Zhou | 2001 | Sand",
    "k2 | Ørsted; Lee | 999 | Sand",
    "k3 | Ørsted | in press | Sand",
    "k4 | Ørsted | 2001 | Sand",
    "k5 | Ørsted | 2001 | The reef",
    "k6 | Ørsted | n.d. | Sand",
    "k7 | éluard | 2001 | Sand",
  ])
  _ = send(edit session, "CHAPTER 1\n[@k1; k2; k3; k4; k5; k6; k7]\n")
  expect send(edit session, "FINISH").lines()[3..10] == [
    "éluard. (2001). Sand.",
    "Ørsted. (n.d.). Sand.",
    "Ørsted. (2001a). The reef.",
    "Ørsted. (2001b). Sand.",
    "Ørsted. (in press). Sand.",
    "Ørsted, & Lee. (999). Sand.",
    "Zhou. (2001). Sand.",
  ]
}
