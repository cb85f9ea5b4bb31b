import ./dialogue { sand, send, session_with }
import ./people { byline, Namesake }

// Each work is "authors | year".
fn forms_of(style: Style, lines: [Str]) -> List<Text> {
  sources = lines.map(line => source.parse("k | {line} | Title"))
  var works = List<CitedWork>()
  for source in sources { works.push(CitedWork { source, is_in_sentence: false }) }
  assign(style, works).map(form => form.text)
}

test "works that already differ are left alone" {
  expect forms_of(:apa, ["Smith, J | 2019", "Smith, J | 2020", "Smith, J; Lee | 2019"])
    == ["Smith, 2019", "Smith, 2020", "Smith & Lee, 2019"]
}

test "namesakes get initials, and one author's works in a year get letters" {
  expect forms_of(:apa, ["Smith, John | 2019", "Smith, John | 2019", "Smith, Kate | 2019"])
    == ["J. Smith, 2019a", "J. Smith, 2019b", "K. Smith, 2019"]
}

test "given names are spelled out only where initials aren't enough" {
  expect forms_of(:apa, ["Smith, Jane | 2019", "Smith, John | 2019", "Smith, Kate | 2019"])
    == ["Jane Smith, 2019", "John Smith, 2019", "K. Smith, 2019"]
}

test "only Harvard lets the year tell namesakes apart" {
  works: List<Str> = ["Smith, John | 2019", "Smith, Kate | 2020"]
  expect forms_of(:harvard, works) == ["Smith, 2019", "Smith, 2020"]
  expect forms_of(:chicago, works) == ["J. Smith 2019", "K. Smith 2020"]
}

test "authors are added up to the first that differs" {
  expect forms_of(:apa, [
    "A; B; C | 2019",
    "A; B; C; D; E; F | 2019",
    "A; B; X; Y; Z | 2019",
    "A; M; N; O | 2019",
    "A; M; N; O | 2019",
  ])
    == [
      "A, B, & C, 2019",
      "A, B, C, D, et al., 2019",
      "A, B, X, et al., 2019",
      "A, M, et al., 2019a",
      "A, M, et al., 2019b",
    ]
}

test "a co-author gets initials if nothing before them differs" {
  expect forms_of(:apa, ["Smith; Lee, Ann | 2019", "Smith; Lee, Bo | 2019"])
    == ["Smith & A. Lee, 2019", "Smith & B. Lee, 2019"]
}

test "names that only look the same, or only look different, get letters" {
  expect forms_of(:apa, ["Smith & Lee | 2019", "Smith; Lee | 2019"])
    == ["Smith & Lee, 2019a", "Smith & Lee, 2019b"]
  expect forms_of(:apa, ["O'Dea, J.R. | 2019", "O’DEA, J R | 2019", "O'D\u{ad}ea, J. R. | 2019"])
    == ["O'Dea, 2019a", "O’DEA, 2019b", "O'D\u{ad}ea, 2019c"]
}

test "one author's works get letters, though her name is punctuated in two ways" {
  (one, other) = each(
    ("Acme Inc.", "Acme Inc"),
    ("U.S. Navy", "US Navy"),
    ("O’Dea, Jo", "OʼDea, Jo"),
    ("Smith, Jean-Paul", "Smith, Jean\u{2010}Paul"),
  )
  var session = session_with(["a1 | {one} | 2019 | Kelp", "a2 | {other} | 2019 | Tides", sand])
  _ = send(edit session, "CHAPTER 1\n[@a1]\n[@a2]\n[@sand]\n")
  lines = send(edit session, "FINISH").lines()
  expect lines[1].ends_with("2019a)") and lines[2].ends_with("2019b)")
}

test "an initial doesn't run into a surname, and a short name isn't taken for initials" {
  expect forms_of(:apa, ["Hu, Zed | 2019", "Hu, Al | 2019", "Hu, A. L. | 2019", "Zhu | 2019"])
    == ["Z. Hu, 2019", "A. Hu, 2019", "A. L. Hu, 2019", "Zhu, 2019"]
}

test "letters follow a date in words, and go on past z" {
  expect forms_of(:apa, ["A | n.d.", "A | n.d.", "A | in press", "A | in press"])
    == ["A, n.d.-a", "A, n.d.-b", "A, in press-a", "A, in press-b"]
  lines: List<Str> = List.filled(28, "A | 2019")
  expect forms_of(:apa, lines)[25..] == ["A, 2019z", "A, 2019aa", "A, 2019ab"]
}

test "a sentence has the letters past z too" {
  var session = session_with([])
  for n in 1..=27 {
    _ = send(edit session, "SOURCE k{n} | Lee, Ann; Park, Min | n.d. | Part {n.zero_pad(2)}")
  }

  _ = send(edit session, "CHAPTER 1\n{List.filled_by(26, at => "[@k{at + 1}]").join(" ")}\n")
  expect send(edit session, "CHAPTER 2\n[@+k27 | p. 3; k26]\n") == "OK 0 open\n"
  finished = send(edit session, "FINISH")
  expect finished.lines()[3] == "Lee and Park (n.d.-aa, p. 3) and Lee and Park (n.d.-z)"
  expect finished.ends_with("\nLee, A., & Park, M. (n.d.-aa). Part 27.\nOK 0 open\n")
}

data Work { first: Namesake, others: List<Namesake>, is_later: Bool }

fn Work.line(self) -> Text {
  "{byline([@first] + @others)} | {if @is_later { 2020 } else { 2019 }}"
}

test "short forms differ, and letters are a last resort" (style: Style, works: List<Work>) {
  lines = works.map(work => work.line())
  forms = forms_of(style, lines.map(line => line[..]))
  expect Set.of(forms).size == works.size
  for at, work in works {
    has_letter = not (forms[at].ends_with("2019") or forms[at].ends_with("2020"))
    expect has_letter == (works.count(other => other == work) > 1)
  }
}

// ## Works that only look alike in a sentence

const pair = "pair | Lee, Ann; Park, Min | 2020 | Reefs"
const firm = "firm | Lee and Park | 2020 | Accounts"

test "works that would be the same in a sentence get letters, once either is cited in one" {
  var session = session_with([pair, firm])
  _ = send(edit session, "CHAPTER 1\n[@pair; firm]\n")
  unlettered = send(edit session, "FINISH")
  expect unlettered.lines()[1] == "(Lee & Park, 2020; Lee and Park, 2020)"

  (marker, finished) = each(
    ("[@+pair]", "Lee and Park (2020a)"),
    ("[@+firm]", "Lee and Park (2020b)"),
    ("[@+pair; firm]", "Lee and Park (2020a) and Lee and Park (2020b)"),
  )
  expect send(edit session, "CHAPTER 2\n{marker}\n") == """
    REVISED pair | Lee & Park, 2020 | Lee & Park, 2020a | 1
    REVISED firm | Lee and Park, 2020 | Lee and Park, 2020b | 1
    OK 0 open

    """
  expect send(edit session, "FINISH") == """
    CHAPTER 1 1
    (Lee & Park, 2020a; Lee and Park, 2020b)
    CHAPTER 2 1
    {finished}
    BIBLIOGRAPHY 2
    Lee, A., & Park, M. (2020a). Reefs.
    Lee and Park. (2020b). Accounts.
    OK 0 open

    """

  _ = send(edit session, "CHAPTER 2\n")
  expect send(edit session, "FINISH") == unlettered
}

test "a new source that looks like one in a sentence is reported" {
  var session = session_with([pair, firm])
  _ = send(edit session, "CHAPTER 1\n[@+pair]\n")
  expect send(edit session, "CHAPTER 2\n[@firm]\n")
    == "REVISED pair | Lee & Park, 2020 | Lee & Park, 2020a | 1\nAFFECTED firm | 1\nOK 0 open\n"
}

test "an author's own & keeps its work apart, unless a third looks like both" {
  var session = session_with([pair, firm, "shop | Lee & Park | 2020 | Wares"])
  _ = send(edit session, "CHAPTER 1\n[@+firm; shop]\n")
  expect send(edit session, "FINISH").lines()[1] == "Lee and Park (2020) and Lee & Park (2020)"
  _ = send(edit session, "CHAPTER 2\n[@pair]\n")
  expect send(edit session, "FINISH").lines()[1] == "Lee and Park (2020b) and Lee & Park (2020c)"
}

table Credit | text: Str {
  two        | "Lee; Park"
  with_and   | "Lee and Park"
  loud_and   | "LEE AND PARK"
  with_sign  | "Lee & Park"
  sign_first | "Lee & Park; Wu"
  sign_last  | "Lee; Park & Wu"
  and_first  | "Lee and Park; Wu"
  and_last   | "Lee; Park and Wu"
}

fn Credit.spoken(self) -> Text { @text.replace(";", " and") }

test "no two works read alike in a sentence, and each has its names and letter there" (
  style: Style,
  works: List<(Credit, Bool)>,
) {
  var session = session_with([]), text = "Text\n"
  _ = send(edit session, "STYLE {style.name}")
  for at, (credit, has_plus) in works {
    _ = send(edit session, "SOURCE k{at} | {credit.text} | 2020 | Part {at}")
    text += "[@k{at}]/{if has_plus { "[@+k{at}]" } else { "" }}\n"
  }

  _ = send(edit session, "CHAPTER 1\n{text}")
  var readings = Set<Text>()
  for at, line in send(edit session, "FINISH").lines()[2..2 + works.size] {
    (bracketed, in_sentence) = line.cut('/')
    date = bracketed.trim_suffix(")").cut_last(' ').1 else panic("there's a date")
    expect readings.add(bracketed.lower_ascii())

    (credit, has_plus) = works[at]
    spoken = "{credit.spoken()} ({date})"
    if has_plus { expect in_sentence == spoken }

    // A reader may also take a citation in a sentence for a work that's only in parentheses.
    if works.any(it => it.1 and it.0.spoken().equals_no_case_ascii(credit.spoken())) {
      expect readings.add(spoken.lower_ascii())
    }
  }
}
