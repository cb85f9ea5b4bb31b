const people = ["Smith, John R.", "Lee, Ann", "Wu, Bo", "Diaz, Eva"]

fn work_by(count: Int) -> Source {
  source.parse("k | {people[..count].join(";")} | 2019 | Kelp | Tide Press")
}

fn usual_citations(style: Style) -> List<Text> {
  [1, 2, 3, 4].map(count => {
    work = work_by(count)
    style.cite(work, List.filled(style.usual_count(work), Detail.surname))
  })
}

test "each style cites one to four authors" {
  expect usual_citations(:apa)
    == ["Smith, 2019", "Smith & Lee, 2019", "Smith et al., 2019", "Smith et al., 2019"]
  expect usual_citations(:harvard)
    == ["Smith, 2019", "Smith and Lee, 2019", "Smith, Lee and Wu, 2019", "Smith et al., 2019"]
  expect usual_citations(:chicago)
    == ["Smith 2019", "Smith and Lee 2019", "Smith, Lee, and Wu 2019", "Smith et al. 2019"]
}

test "a citation can show initials, given names and further authors" {
  expect Style.apa.cite(work_by(4), [:initials, :full_name]) == "J. R. Smith, Ann Lee, et al., 2019"
  expect Style.harvard.cite(work_by(4), [:surname, :surname]) == "Smith, Lee et al., 2019"
  expect Style.apa.cite(work_by(3), [:surname, :surname]) == "Smith, Lee, & Wu, 2019"
}

test "a sentence has the same names, joined by \"and\"" {
  forms = Style.all.map(style => style.cite_in_sentence(work_by(3), [:initials, :full_name]))
  expect forms.map(form => form.text()) == [
    "J. R. Smith, Ann Lee, and Wu (2019)",
    "J. R. Smith, Ann Lee and Wu (2019)",
    "J. R. Smith, Ann Lee, and Wu (2019)",
  ]
  expect Style.apa.cite_in_sentence(work_by(4), [:surname, :surname]).text(", p. 3")
    == "Smith, Lee, et al. (2019, p. 3)"
}

test "each style writes an entry" {
  expect Style.all.map(style => style.entry(work_by(2), [:surname], "b")) == [
    "Smith, J. R., & Lee, A. (2019b). Kelp. Tide Press.",
    "Smith, J. R. and Lee, A. (2019b) Kelp. Tide Press.",
    "Smith, John R., and Ann Lee. 2019b. Kelp. Tide Press.",
  ]
  expect Style.apa.entry(work_by(1), [:full_name], "") == "Smith, John R. (2019). Kelp. Tide Press."
}

test "an entry doesn't double its punctuation or spoil a web address" {
  report = source.parse("k | World Bank | n.d. | Why kelp? | https://example.org/kelp")
  expect Style.apa.entry(report, [:surname], "")
    == "World Bank. (n.d.). Why kelp? https://example.org/kelp"
  expect Style.chicago.entry(report, [:surname], "")
    == "World Bank. n.d. Why kelp? https://example.org/kelp"
}
