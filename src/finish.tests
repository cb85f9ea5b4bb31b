import ./books { Book, Finished, Person }
import ./dialogue { kelp, sand, send, session_with, tides }
import ./style { Style }

test "the chapters come back in order, with a bibliography of the cited works" {
  var session = session_with([tides, sand, "unused | Smith, John | 2019 | Algae", kelp])
  _ = send(edit session, "CHAPTER 10\nSee [@smith sand;\nsmith kelp | pp. 3–4].\n")
  _ = send(edit session, "CHAPTER 2\n\t[@smith tides]  [1] \\[@x]\r\n\n[@smith kelp]\n")
  expect send(edit session, "FINISH") == """
    CHAPTER 2 3
    \t(J. Smith, 2019b)  [1] \\[@x]\r

    (J. Smith, 2019a)
    CHAPTER 10 1
    See (K. Smith, 2019; J. Smith, 2019a, pp. 3–4).
    BIBLIOGRAPHY 3
    Smith, J. (2019a). Kelp.
    Smith, J. (2019b). Tides.
    Smith, K. (2019). Sand.
    OK 0 open

    """
}

test "a marker that begins with + has its names outside the parentheses" {
  var session = session_with([
    kelp,
    sand,
    "fog | Marks & Spencer; Lee | n.d. | Fog",
    "ice | Marks & Spencer; Lee | n.d. | Ice",
  ])
  _ = send(edit session, "CHAPTER 1\n[@+kelp | p. 12] [@+ice | §2; fog]\n[@fog; +sand] \\[@+x]\n")
  expect send(edit session, "FINISH").lines()[1..3] == [
    "J. Smith (2019, p. 12) Marks & Spencer and Lee (n.d.-b, §2) and Marks & Spencer and Lee (n.d.-a)",
    "(Marks & Spencer & Lee, n.d.-a; K. Smith, 2019) \\[@+x]",
  ]
}

test "only Harvard has no comma before the last of three works in a sentence" {
  (style, comma) = each(("apa", ","), ("harvard", ""), ("chicago", ","))
  var session = session_with(["a | Wu | 2001 | Ice", "b | Lee | in press | Fog", kelp])
  _ = send(edit session, "STYLE {style}")
  _ = send(edit session, "CHAPTER 1\n[@+wu; kelp]\n[@+wu; kelp; lee]\n")
  expect send(edit session, "FINISH").lines()[1..3]
    == ["Wu (2001) and Smith (2019)", "Wu (2001), Smith (2019){comma} and Lee (in press)"]
}

test "a thesis isn't finished while a question is open" {
  var session = session_with([kelp, tides])
  expect send(edit session, "FINISH") == "BIBLIOGRAPHY 0\nOK 0 open\n"
  _ = send(edit session, "CHAPTER 1\n[@smith]\n")
  expect send(edit session, "FINISH").starts_with("ERR open citation 1.1 ")
  _ = send(edit session, "ANSWER 1.1 tides")
  expect send(edit session, "FINISH")
    == "CHAPTER 1 1\n(Smith, 2019)\nBIBLIOGRAPHY 1\nSmith, J. (2019). Tides.\nOK 0 open\n"
}

test "the style can be changed at any time" {
  var session = session_with([kelp])
  _ = send(edit session, "CHAPTER 1\n[@smith]\n")
  expect send(edit session, "STYLE mla") == "ERR bad the styles are apa, harvard, chicago\n"
  expect send(edit session, "STYLE Chicago").ends_with("OK 0 open\n")
  expect send(edit session, "FINISH")
    == "CHAPTER 1 1\n(Smith 2019)\nBIBLIOGRAPHY 1\nSmith, John. 2019. Kelp.\nOK 0 open\n"
}

test "one author's works get letters, though her name is punctuated in two ways" {
  (one, other) = each(
    ("Acme Inc.", "Acme Inc"),
    ("U.S. Navy", "US Navy"),
    ("O’Dea, Jo", "OʼDea, Jo"),
    ("Smith, Jean-Paul", "Smith, Jean\u{2010}Paul"),
  )
  var session = session_with(["a1 | {one} | 2019 | Kelp", "a2 | {other} | 2019 | Tides", sand])
  _ = send(edit session, "CHAPTER 1\n[@a1]\n[@a2]\n[@sand]\n")
  lines = send(edit session, "FINISH").lines()
  expect lines[1].ends_with("2019a)") and lines[2].ends_with("2019b)")
}

// ## Works that only look alike in a sentence

const pair = "pair | Lee, Ann; Park, Min | 2020 | Reefs"
const firm = "firm | Lee and Park | 2020 | Accounts"

test "works that would be the same in a sentence get letters, once either is cited in one" {
  var session = session_with([pair, firm])
  _ = send(edit session, "CHAPTER 1\n[@pair; firm]\n")
  unlettered = send(edit session, "FINISH")
  expect unlettered.lines()[1] == "(Lee & Park, 2020; Lee and Park, 2020)"

  (marker, finished) = each(
    ("[@+pair]", "Lee and Park (2020a)"),
    ("[@+firm]", "Lee and Park (2020b)"),
    ("[@+pair; firm]", "Lee and Park (2020a) and Lee and Park (2020b)"),
  )
  expect send(edit session, "CHAPTER 2\n{marker}\n") == """
    REVISED pair | Lee & Park, 2020 | Lee & Park, 2020a | 1
    REVISED firm | Lee and Park, 2020 | Lee and Park, 2020b | 1
    OK 0 open

    """
  expect send(edit session, "FINISH") == """
    CHAPTER 1 1
    (Lee & Park, 2020a; Lee and Park, 2020b)
    CHAPTER 2 1
    {finished}
    BIBLIOGRAPHY 2
    Lee, A., & Park, M. (2020a). Reefs.
    Lee and Park. (2020b). Accounts.
    OK 0 open

    """

  _ = send(edit session, "CHAPTER 2\n")
  expect send(edit session, "FINISH") == unlettered
}

test "a new source that looks like one in a sentence is reported" {
  var session = session_with([pair, firm])
  _ = send(edit session, "CHAPTER 1\n[@+pair]\n")
  expect send(edit session, "CHAPTER 2\n[@firm]\n")
    == "REVISED pair | Lee & Park, 2020 | Lee & Park, 2020a | 1\nAFFECTED firm | 1\nOK 0 open\n"
}

test "an author's own & keeps its work apart, unless a third looks like both" {
  var session = session_with([pair, firm, "shop | Lee & Park | 2020 | Wares"])
  _ = send(edit session, "CHAPTER 1\n[@+firm; shop]\n")
  expect send(edit session, "FINISH").lines()[1] == "Lee and Park (2020) and Lee & Park (2020)"
  _ = send(edit session, "CHAPTER 2\n[@pair]\n")
  expect send(edit session, "FINISH").lines()[1] == "Lee and Park (2020b) and Lee & Park (2020c)"
}

table Byline | text: Str {
  two        | "Lee; Park"
  with_and   | "Lee and Park"
  loud_and   | "LEE AND PARK"
  with_sign  | "Lee & Park"
  sign_first | "Lee & Park; Wu"
  sign_last  | "Lee; Park & Wu"
  and_first  | "Lee and Park; Wu"
  and_last   | "Lee; Park and Wu"
}

fn Byline.spoken(self) -> Text { @text.replace(";", " and") }

test "no two works read alike in a sentence, and each has its names and letter there" (
  style: Style,
  works: List<(Byline, Bool)>,
) {
  var session = session_with([]), text = "Text\n"
  _ = send(edit session, "STYLE {style.name}")
  for at, (byline, has_plus) in works {
    _ = send(edit session, "SOURCE k{at} | {byline.text} | 2020 | Part {at}")
    text += "[@k{at}]/{if has_plus { "[@+k{at}]" } else { "" }}\n"
  }

  _ = send(edit session, "CHAPTER 1\n{text}")
  var readings = Set<Text>()
  for at, line in send(edit session, "FINISH").lines()[2..2 + works.size] {
    (bracketed, in_sentence) = line.cut('/')
    date = bracketed.trim_suffix(")").cut_last(' ').1 else panic("there's a date")
    expect readings.add(bracketed.lower_ascii())

    (byline, has_plus) = works[at]
    spoken = "{byline.spoken()} ({date})"
    if has_plus { expect in_sentence == spoken }

    // A reader may also take a citation in a sentence for a work that's only in parentheses.
    if works.any(it => it.1 and it.0.spoken().equals_no_case_ascii(byline.spoken())) {
      expect readings.add(spoken.lower_ascii())
    }
  }
}

// ## A reader who looks each citation up in the bibliography

data Name { surname: Text, given: Text }

// The authors and the date that an entry begins with.
data Heading { names: List<Name>, date: Text }

fn read_heading(entry: Str) -> Heading {
  at = entry.bytes.find_where(c => c.is_digit()) else panic("there's a year")
  authors = entry[..at].replace(".", "").replace("(", "").replace(" & ", ",").replace(" and ", ",")
  var names = List<Name>()
  for part in authors.split(',') {
    (word, rest) = part.trim().cut(' ')
    if word.is_empty() { continue }
    if word.size > 1 and not Person.all.any(person => person.given == word) {
      names.push(Name { surname: part.trim(), given: "" })
    } else if rest is some(surname) {
      names.push(Name { surname, given: word })
    } else {
      names[names.size - 1].given = word
    }
  }

  Heading { names, date: entry[at..].split_in(ascii_set(").")).first() else "" }
}

// Returns none if the citation can't mean this entry. Otherwise says whether it shows all that the
// entry does of each name, and then whether it has all the names.
fn fit(style: Style, citation: Str, entry: Heading) -> List<Bool>? {
  (authors, date) = citation.cut_last(if style is :chicago { ' ' } else { ',' })
  if date?.trim() != entry.date { return none }

  plain = authors.replace(".", "").replace(" and ", " & ").replace(", & ", " & ")
  var rest = plain[..], is_whole = List<Bool>()
  for at, name in entry.names {
    if at > 0 {
      rest = try rest.strip_prefix(if at < entry.names.size - 1 { ", " } else { " & " })
    }

    (word, after) = rest.cut(' ')
    has_given = name.given.starts_with(word)
    is_whole.push(name.given == if has_given { word } else { "" })
    rest = try (if has_given { try after } else { rest }).strip_prefix(name.surname)

    is_long = entry.names.size > max(at + 2, if style is :apa { 2 } else { 3 })
    if is_long and rest is " et al" | ", et al" { return is_whole + [false] }
  }

  if rest.is_empty() { is_whole + [true] } else { none }
}

test "a citation's names and year letter lead to its own entry" (style: Style, shelf: List<Book>) {
  var by_key = Map<Text, Book>()
  for at, book in shelf { by_key["k{at}"] = book }

  Finished { forms, entries } = books.finish_with(style, by_key)
  for key, form in forms {
    heading = read_heading(entries[key])
    expect heading.date.starts_with("{by_key[key].year()}")
    expect heading.names.map(name => name.surname)
      == by_key[key].authors().map(person => person.surname.replace(".", ""))
    own = fit(style, form, heading) else panic("{form} doesn't fit {entries[key]}")

    for other_key, entry in entries {
      if other_key == key { continue }
      other = fit(style, form, read_heading(entry)) else continue

      // "J. Smith" could be "Smith, John", but not if there's also a "Smith, J.".
      expect any at, is_whole in own { is_whole and other.get(at) == false }
    }
  }
}
