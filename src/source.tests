test "a source is read with its spacing tidied" {
  source = parse(" kelp |Smith ,  John R.;World Bank| 2019 |  Kelp   forests | Tide Press ")
  expect source.key == "kelp" and source.date == :year(2019)
  expect source.authors.map(author => "{author.surname}/{author.given}")
    == ["Smith/John R.", "World Bank/"]
  expect source.title == "Kelp forests" and source.details == "Tide Press"
}

test "a malformed source is refused" {
  line = each(
    "",
    "k | Smith | 2019",
    "k | Smith | 2019 | Title | Press | more",
    "two words | Smith | 2019 | Title",
    "k | | 2019 | Title",
    "k | Smith; | 2019 | Title",
    "k | Smith, John and Lee, Ann | 2019 | Title",
    "k | Smith | 2019a | Title",
    "k | Smith | 10000 | Title",
    "k | Smith | 2019 | ",
    "k | Smith | 2019 | Ti\u{1b}tle",
  )
  expect parse(line) fails Refusal { code: :bad, .. }
}

fn is_kelp_book(rest: Str) -> Bool {
  parse("a | Müller, John R. | 2019 | Kelp | Tide Press").is_same_work(parse("b | {rest}"))
}

test "a work is recognized however it's spelled" {
  expect is_kelp_book("MÜLLER, J.R. | 2019 | kelp. | Tide Press Ltd")
  expect is_kelp_book("Mu\u{308}ller | 2019 | Kelp")
  expect not is_kelp_book("Müller, Jane | 2019 | Kelp")
  expect not is_kelp_book("Müller, John R. | 2020 | Kelp")
  expect not is_kelp_book("Müller, John R. | 2019 | Kelp, vol. 2")
  expect not is_kelp_book("Müller, John R.; Lee | 2019 | Kelp")
}

test "initials" {
  source = parse("k | A, John Ronald; A, J.R.; A, Jean-Paul; A, J.-P.; A, Émile (Milo); A | 1 | T")
  expect source.authors.map(author => author.initials())
    == ["J. R.", "J. R.", "J.-P.", "J.-P.", "É.", ""]
}

// A saved thesis may have any pair that was once accepted, and has to open.
test "duplicates go by the given name as it was typed" {
  (one, other, is_same) = each(
    ("John (Ed.)", "John", true),
    ("John (Ed.)", "John (Trans.)", false),
    ("(Jack) John", "John", false),
    ("JRR", "J. R. R.", true),
    ("JRR", "John Ronald Reuel", false),
    ("JRR", "Jrr", true),
  )
  a = parse("a | Smith, {one} | 2019 | Kelp")
  expect a.is_same_work(parse("b | Smith, {other} | 2019 | Kelp")) == is_same
}
