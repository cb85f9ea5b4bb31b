import ./books { Book, Finished }
import ./dialogue { kelp, sand, send, session_with, tides }
import ./people { Person }
import ./session { Session }
import ./style { Style }

test "the chapters come back in order, with a bibliography of the cited works" {
  var session = session_with([tides, sand, "unused | Smith, John | 2019 | Algae", kelp])
  _ = send(edit session, "CHAPTER 10\nSee [@smith sand;\nsmith kelp | pp. 3–4].\n")
  _ = send(edit session, "CHAPTER 2\n\t[@smith tides]  [1] \\[@x]\r\n\n[@smith kelp]\n")
  expect send(edit session, "FINISH") == """
    CHAPTER 2 3
    \t(J. Smith, 2019b)  [1] \\[@x]\r

    (J. Smith, 2019a)
    CHAPTER 10 1
    See (K. Smith, 2019; J. Smith, 2019a, pp. 3–4).
    BIBLIOGRAPHY 3
    Smith, J. (2019a). Kelp.
    Smith, J. (2019b). Tides.
    Smith, K. (2019). Sand.
    OK 0 open

    """
}

test "a thesis isn't finished while a question is open" {
  var session = session_with([kelp, tides])
  expect send(edit session, "FINISH") == "BIBLIOGRAPHY 0\nOK 0 open\n"
  _ = send(edit session, "CHAPTER 1\n[@smith]\n")
  expect send(edit session, "FINISH").starts_with("ERR open citation 1.1 ")
  _ = send(edit session, "ANSWER 1.1 tides")
  expect send(edit session, "FINISH")
    == "CHAPTER 1 1\n(Smith, 2019)\nBIBLIOGRAPHY 1\nSmith, J. (2019). Tides.\nOK 0 open\n"
}

test "the style can be changed at any time" {
  var session = session_with([kelp])
  _ = send(edit session, "CHAPTER 1\n[@smith]\n")
  expect send(edit session, "STYLE mla") == "ERR bad the styles are apa, harvard, chicago\n"
  expect send(edit session, "STYLE Chicago").ends_with("OK 0 open\n")
  expect send(edit session, "FINISH")
    == "CHAPTER 1 1\n(Smith 2019)\nBIBLIOGRAPHY 1\nSmith, John. 2019. Kelp.\nOK 0 open\n"
}

// ## Names in a sentence

test "a marker that begins with + has its names outside the parentheses" {
  var session = session_with([
    kelp,
    sand,
    "fog | Marks & Spencer; Lee | n.d. | Fog",
    "ice | Marks & Spencer; Lee | n.d. | Ice",
  ])
  _ = send(edit session, "CHAPTER 1\n[@+kelp | p. 12] [@+ice | §2; fog]\n[@fog; +sand] \\[@+x]\n")
  expect send(edit session, "FINISH").lines()[1..3] == [
    "J. Smith (2019, p. 12) Marks & Spencer and Lee (n.d.-b, §2) and Marks & Spencer and Lee (n.d.-a)",
    "(Marks & Spencer & Lee, n.d.-a; K. Smith, 2019) \\[@+x]",
  ]
}

test "only Harvard has no comma before the last of three works in a sentence" {
  (style, comma) = each(("apa", ","), ("harvard", ""), ("chicago", ","))
  var session = session_with(["a | Wu | 2001 | Ice", "b | Lee | in press | Fog", kelp])
  _ = send(edit session, "STYLE {style}")
  _ = send(edit session, "CHAPTER 1\n[@+wu; kelp]\n[@+wu; kelp; lee]\n")
  expect send(edit session, "FINISH").lines()[1..3]
    == ["Wu (2001) and Smith (2019)", "Wu (2001), Smith (2019){comma} and Lee (in press)"]
}

// Three chapters that cite in both ways, and leave no question open.
fn with_sentences() -> Session {
  var session = session_with([
    "kelp | Smith, John | 2019 | Kelp forests",
    "reef | Lee, Ann; Park, Min | 2020 | Reefs",
    "fog | Wang, Wei; Diaz, Luis; Khan, Omar | n.d. | Fog",
    "fish | Marks & Spencer | 2021 | Sourcing fish",
  ])
  for chapter in [
    "1\nAs [@+smith kelp | p. 12] shows, it grows fast [@smith kelp].",
    "2\nUnlike [@+marks], [@+lee] count them [@lee; +wang].",
    "3\nBoth [@+smith kelp; wang] agree.\nSee [@+smith kelp; lee | ch. 2; wang] for more.",
  ] {
    expect send(edit session, "CHAPTER {chapter}\n") == "OK 0 open\n"
  }

  session
}

test "authors are named in sentences in each style" {
  var session = with_sentences()
  expect send(edit session, "FINISH") == """
    CHAPTER 1 1
    As Smith (2019, p. 12) shows, it grows fast (Smith, 2019).
    CHAPTER 2 1
    Unlike Marks & Spencer (2021), Lee and Park (2020) count them (Lee & Park, 2020; Wang et al., n.d.).
    CHAPTER 3 2
    Both Smith (2019) and Wang et al. (n.d.) agree.
    See Smith (2019), Lee and Park (2020, ch. 2), and Wang et al. (n.d.) for more.
    BIBLIOGRAPHY 4
    Lee, A., & Park, M. (2020). Reefs.
    Marks & Spencer. (2021). Sourcing fish.
    Smith, J. (2019). Kelp forests.
    Wang, W., Diaz, L., & Khan, O. (n.d.). Fog.
    OK 0 open

    """

  _ = send(edit session, "STYLE harvard")
  expect send(edit session, "FINISH").lines()[6]
    == "See Smith (2019), Lee and Park (2020, ch. 2) and Wang, Diaz and Khan (n.d.) for more."

  _ = send(edit session, "STYLE chicago")
  chicago = send(edit session, "FINISH").lines()
  expect chicago[1] == "As Smith (2019, p. 12) shows, it grows fast (Smith 2019)."
  expect chicago[6]
    == "See Smith (2019), Lee and Park (2020, ch. 2), and Wang, Diaz, and Khan (n.d.) for more."
}

test "a sentence gets the letters and initials that later sources call for" {
  var session = with_sentences()
  _ = send(edit session, "SOURCE {tides}")
  expect send(edit session, "CHAPTER 4\nBut [@+smith] disagrees.\n") == """
    ASK 4.1 | line 1 | smith | 2 sources fit
    OPTION kelp | Smith, John | 2019 | Kelp forests
    OPTION tides | Smith, John | 2019 | Tides
    OK 1 open

    """
  expect send(edit session, "ANSWER 4.1 tides")
    == "REVISED kelp | Smith, 2019 | Smith, 2019a | 1 3\nAFFECTED tides | 1 3\nOK 0 open\n"
  lettered = send(edit session, "FINISH")
  expect lettered.contains("As Smith (2019a, p. 12) shows")
  expect lettered.lines()[8] == "But Smith (2019b) disagrees."

  expect send(edit session, "CHAPTER 4\nBut [@smith] disagrees.\n") == "OK 0 open\n"
  expect send(edit session, "FINISH").lines()[8] == "But (Smith, 2019b) disagrees."
  expect send(edit session, "CHAPTER 4\nBut [@+smith] disagrees.\n") == "OK 0 open\n"
  expect send(edit session, "FINISH") == lettered

  _ = send(edit session, "SOURCE sand | Smith, Kate | 2018 | Sand")
  _ = send(edit session, "CHAPTER 5\nSo does [@+smith sand], in \\[@+notes].\n")
  expect send(edit session, "FINISH").lines()[8..11] == [
    "But J. Smith (2019b) disagrees.",
    "CHAPTER 5 1",
    "So does K. Smith (2018), in \\[@+notes].",
  ]
  expect send(edit session, "CHAPTER 6\n[@+]\n") == "ERR bad a citation on line 1 has no words\n"
}

// ## A reader who looks each citation up in the bibliography

data Name { surname: Text, given: Text }

// The authors and the date that an entry begins with.
data Heading { names: List<Name>, date: Text }

fn read_heading(entry: Str) -> Heading {
  at = entry.bytes.find_where(c => c.is_digit()) else panic("there's a year")
  authors = entry[..at].replace(".", "").replace("(", "").replace(" & ", ",").replace(" and ", ",")
  var names = List<Name>()
  for part in authors.split(',') {
    (word, rest) = part.trim().cut(' ')
    if word.is_empty() { continue }
    if word.size > 1 and not Person.all.any(person => person.given == word) {
      names.push(Name { surname: part.trim(), given: "" })
    } else if rest is some(surname) {
      names.push(Name { surname, given: word })
    } else {
      names[names.size - 1].given = word
    }
  }

  Heading { names, date: entry[at..].split_in(ascii_set(").")).first() else "" }
}

// Returns none if the citation can't mean this entry. Otherwise says whether it shows all that the
// entry does of each name, and then whether it has all the names.
fn fit(style: Style, citation: Str, entry: Heading) -> List<Bool>? {
  (authors, date) = citation.cut_last(if style is :chicago { ' ' } else { ',' })
  if date?.trim() != entry.date { return none }

  plain = authors.replace(".", "").replace(" and ", " & ").replace(", & ", " & ")
  var rest = plain[..], is_whole = List<Bool>()
  for at, name in entry.names {
    if at > 0 {
      rest = try rest.strip_prefix(if at < entry.names.size - 1 { ", " } else { " & " })
    }

    (word, after) = rest.cut(' ')
    has_given = name.given.starts_with(word)
    is_whole.push(name.given == if has_given { word } else { "" })
    rest = try (if has_given { try after } else { rest }).strip_prefix(name.surname)

    is_long = entry.names.size > max(at + 2, if style is :apa { 2 } else { 3 })
    if is_long and rest is " et al" | ", et al" { return is_whole + [false] }
  }

  if rest.is_empty() { is_whole + [true] } else { none }
}

test "a citation's names and year letter lead to its own entry" (style: Style, shelf: List<Book>) {
  var by_key = Map<Text, Book>()
  for at, book in shelf { by_key["k{at}"] = book }

  Finished { forms, entries } = books.finish_with(style, by_key)
  for key, form in forms {
    heading = read_heading(entries[key])
    expect heading.date.starts_with("{by_key[key].year()}")
    expect heading.names.map(name => name.surname)
      == by_key[key].authors().map(person => person.surname.replace(".", ""))
    own = fit(style, form, heading) else panic("{form} doesn't fit {entries[key]}")

    for other_key, entry in entries {
      if other_key == key { continue }
      other = fit(style, form, read_heading(entry)) else continue

      // "J. Smith" could be "Smith, John", but not if there's also a "Smith, J.".
      expect any at, is_whole in own { is_whole and other.get(at) == false }
    }
  }
}
