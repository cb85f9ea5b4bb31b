import ./dialogue { send, session_with }

test "the bibliography is alphabetical, whatever the accents, case or leading articles" {
  var session = session_with([
    "k1 | Zhou | 2001 | Sand",
    "k2 | Ørsted; Lee | 999 | Sand",
    "k3 | Ørsted | in press | Sand",
    "k4 | Ørsted | 2001 | Sand",
    "k5 | Ørsted | 2001 | The reef",
    "k6 | Ørsted | n.d. | Sand",
    "k7 | éluard | 2001 | Sand",
  ])
  _ = send(edit session, "CHAPTER 1\n[@k1; k2; k3; k4; k5; k6; k7]\n")
  expect send(edit session, "FINISH").lines()[3..10] == [
    "éluard. (2001). Sand.",
    "Ørsted. (n.d.). Sand.",
    "Ørsted. (2001a). The reef.",
    "Ørsted. (2001b). Sand.",
    "Ørsted. (in press). Sand.",
    "Ørsted, & Lee. (999). Sand.",
    "Zhou. (2001). Sand.",
  ]
}
