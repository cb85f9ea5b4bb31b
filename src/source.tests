test "a source is read with its spacing tidied" {
  source = parse(" kelp |Smith ,  John R.;World Bank| 2019 |  Kelp   forests | Tide Press ")
  expect source.key == "kelp" and source.date == :year(2019)
  expect source.authors.map(author => "{author.surname}/{author.given.text()}")
    == ["Smith/John R.", "World Bank/"]
  expect source.title == "Kelp forests" and source.details == "Tide Press"
}

test "a malformed source is refused" {
  line = each(
    "",
    "k | Smith | 2019",
    "k | Smith | 2019 | Title | Press | more",
    "two words | Smith | 2019 | Title",
    "k | | 2019 | Title",
    "k | Smith; | 2019 | Title",
    "k | Smith, John and Lee, Ann | 2019 | Title",
    "k | Smith | 2019a | Title",
    "k | Smith | 10000 | Title",
    "k | Smith | 2019 | ",
    "k | Smith | 2019 | Ti\u{1b}tle",
  )
  expect parse(line) fails Refusal { code: :bad, .. }
}
