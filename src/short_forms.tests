import ./dialogue { send, session_with }

// Each work is "authors | year".
fn forms_of(style: Style, lines: [Str]) -> List<Text> {
  sources = lines.map(line => source.parse("k | {line} | Title"))
  var works = List<CitedWork>()
  for source in sources { works.push(CitedWork { source, is_in_sentence: false }) }
  assign(style, works).map(form => form.text)
}

test "works that already differ are left alone" {
  expect forms_of(:apa, ["Smith, J | 2019", "Smith, J | 2020", "Smith, J; Lee | 2019"])
    == ["Smith, 2019", "Smith, 2020", "Smith & Lee, 2019"]
}

test "namesakes get initials, and one author's works in a year get letters" {
  expect forms_of(:apa, ["Smith, John | 2019", "Smith, John | 2019", "Smith, Kate | 2019"])
    == ["J. Smith, 2019a", "J. Smith, 2019b", "K. Smith, 2019"]
}

test "given names are spelled out only where initials aren't enough" {
  expect forms_of(:apa, ["Smith, Jane | 2019", "Smith, John | 2019", "Smith, Kate | 2019"])
    == ["Jane Smith, 2019", "John Smith, 2019", "K. Smith, 2019"]
}

test "only Harvard lets the year tell namesakes apart" {
  works: List<Str> = ["Smith, John | 2019", "Smith, Kate | 2020"]
  expect forms_of(:harvard, works) == ["Smith, 2019", "Smith, 2020"]
  expect forms_of(:chicago, works) == ["J. Smith 2019", "K. Smith 2020"]
}

test "authors are added up to the first that differs" {
  expect forms_of(:apa, [
    "A; B; C | 2019",
    "A; B; C; D; E; F | 2019",
    "A; B; X; Y; Z | 2019",
    "A; M; N; O | 2019",
    "A; M; N; O | 2019",
  ])
    == [
      "A, B, & C, 2019",
      "A, B, C, D, et al., 2019",
      "A, B, X, et al., 2019",
      "A, M, et al., 2019a",
      "A, M, et al., 2019b",
    ]
}

test "a co-author gets initials if nothing before them differs" {
  expect forms_of(:apa, ["Smith; Lee, Ann | 2019", "Smith; Lee, Bo | 2019"])
    == ["Smith & A. Lee, 2019", "Smith & B. Lee, 2019"]
}

test "names that only look the same, or only look different, get letters" {
  expect forms_of(:apa, ["Smith & Lee | 2019", "Smith; Lee | 2019"])
    == ["Smith & Lee, 2019a", "Smith & Lee, 2019b"]
  expect forms_of(:apa, ["O'Dea, J.R. | 2019", "O’DEA, J R | 2019", "O'D\u{ad}ea, J. R. | 2019"])
    == ["O'Dea, 2019a", "O’DEA, 2019b", "O'D\u{ad}ea, 2019c"]
}

test "an initial doesn't run into a surname, and a short name isn't taken for initials" {
  expect forms_of(:apa, ["Hu, Zed | 2019", "Hu, Al | 2019", "Hu, A. L. | 2019", "Zhu | 2019"])
    == ["Z. Hu, 2019", "A. Hu, 2019", "A. L. Hu, 2019", "Zhu, 2019"]
}

test "letters follow a date in words, and go on past z" {
  expect forms_of(:apa, ["A | n.d.", "A | n.d.", "A | in press", "A | in press"])
    == ["A, n.d.-a", "A, n.d.-b", "A, in press-a", "A, in press-b"]
  lines: List<Str> = List.filled(28, "A | 2019")
  expect forms_of(:apa, lines)[25..] == ["A, 2019z", "A, 2019aa", "A, 2019ab"]
}

test "a sentence has the letters past z too" {
  var session = session_with([])
  for n in 1..=27 {
    _ = send(edit session, "SOURCE k{n} | Lee, Ann; Park, Min | n.d. | Part {n.zero_pad(2)}")
  }

  _ = send(edit session, "CHAPTER 1\n{List.filled_by(26, at => "[@k{at + 1}]").join(" ")}\n")
  expect send(edit session, "CHAPTER 2\n[@+k27 | p. 3; k26]\n") == "OK 0 open\n"
  finished = send(edit session, "FINISH")
  expect finished.lines()[3] == "Lee and Park (n.d.-aa, p. 3) and Lee and Park (n.d.-z)"
  expect finished.ends_with("\nLee, A., & Park, M. (n.d.-aa). Part 27.\nOK 0 open\n")
}

table Person | name: Str {
  john       | "Smith, John"
  jane       | "Smith, Jane"
  initial    | "Smith, J."
  kate       | "Smith, Kate"
  only_smith | "Smith"
  lee        | "Lee, Ann"
}

data Work { first: Person, others: List<Person>, is_later: Bool }

fn Work.line(self) -> Text {
  names = [@first.name] + @others.map(person => person.name)
  "{names.join("; ")} | {if @is_later { 2020 } else { 2019 }}"
}

test "short forms differ, and letters are a last resort" (style: Style, works: List<Work>) {
  lines = works.map(work => work.line())
  forms = forms_of(style, lines.map(line => line[..]))
  expect Set.of(forms).size == works.size
  for at, work in works {
    has_letter = not (forms[at].ends_with("2019") or forms[at].ends_with("2020"))
    expect has_letter == (works.count(other => other == work) > 1)
  }
}
