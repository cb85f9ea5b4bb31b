// Which work a rough citation means, and which are offered, as the writer sees it.
import ./dialogue { send, session_with }

// ## Apostrophes

test "a title's word counts after an apostrophe" {
  var session = session_with([
    "savoir | Foucault, Michel | 1969 | L'archéologie du savoir",
    "mots | Foucault, Michel | 1966 | Les mots et les choses: une archéologie des sciences humaines",
  ])
  expect send(
    edit session,
    "CHAPTER 1\n[@Foucault archéologie | p. 12] [@Foucault l'archéologie]\n",
  ) == """
    ASK 1.1 | line 1 | Foucault archéologie | 2 sources fit
    OPTION mots | Foucault, Michel | 1966 | Les mots et les choses: une archéologie des sciences humaines
    OPTION savoir | Foucault, Michel | 1969 | L'archéologie du savoir
    OK 1 open

    """
  _ = send(edit session, "ANSWER 1.1 savoir")
  expect send(edit session, "FINISH").lines()[1..4] == [
    "(Foucault, 1969, p. 12) (Foucault, 1969)",
    "BIBLIOGRAPHY 1",
    "Foucault, M. (1969). L'archéologie du savoir.",
  ]
}

test "a title's word counts before an apostrophe, and a later source raises the question" {
  var session = session_with(["finches | Lack, David | 1947 | Darwin's finches"])
  expect send(edit session, "CHAPTER 1\n[@Lack Darwin]\n") == "OK 0 open\n"
  expect send(edit session, "SOURCE belief | Lack, David | 1957 | Belief after Darwin") == """
    AFFECTED belief | 1
    ASK 1.1 | line 1 | Lack Darwin | 2 sources fit
    OPTION belief | Lack, David | 1957 | Belief after Darwin
    OPTION finches | Lack, David | 1947 | Darwin's finches
    OK 1 open

    """
}
