import ./dialogue { send, session_with }

test "options show given names as they were typed, and a correction drops their initials" {
  var session = session_with([
    "rings | Tolkien, JRR | 1954 | Rings",
    "hobbit | Tolkien, J. R. R. (Ed.) | 1937 | Hobbit",
  ])
  expect send(edit session, "CHAPTER 1\n[@JRR Tolkien]\n") == """
    ASK 1.1 | line 1 | JRR Tolkien | 2 sources fit
    OPTION hobbit | Tolkien, J. R. R. (Ed.) | 1937 | Hobbit
    OPTION rings | Tolkien, JRR | 1954 | Rings
    OK 1 open

    """
  expect send(edit session, "CORRECT hobbit | Tolkien, Christopher (Ed.) | 1937 | Hobbit")
    == "AFFECTED hobbit | 1\nOK 0 open\n"
  expect send(edit session, "FINISH").lines()[1] == "(Tolkien, 1954)"
}

test "a correction that only adds a note affects no chapter" {
  var session = session_with(["kelp | Smith, John | 2019 | Kelp"])
  _ = send(edit session, "CHAPTER 1\n[@Smith kelp] [@+Smith kelp]\n")
  expect send(edit session, "CORRECT kelp | Smith, John (Ed.) | 2019 | Kelp") == "OK 0 open\n"
  expect send(edit session, "FINISH").lines()[1..4]
    == ["(Smith, 2019) Smith (2019)", "BIBLIOGRAPHY 1", "Smith, J. (Ed.). (2019). Kelp."]
}
