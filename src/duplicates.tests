import ./dialogue { send, session_with }
import ./source { parse }

fn is_kelp_book(rest: Str) -> Bool {
  is_same_work(parse("a | Müller, John R. | 2019 | Kelp | Tide Press"), parse("b | {rest}"))
}

test "a work is recognized however it's spelled" {
  expect is_kelp_book("MÜLLER, J.R. | 2019 | kelp. | Tide Press Ltd")
  expect is_kelp_book("Mu\u{308}ller | 2019 | Kelp")
  expect not is_kelp_book("Müller, Jane | 2019 | Kelp")
  expect not is_kelp_book("Müller, John R. | 2020 | Kelp")
  expect not is_kelp_book("Müller, John R. | 2019 | Kelp, vol. 2")
  expect not is_kelp_book("Müller, John R.; Lee | 2019 | Kelp")
}

test "a work isn't listed twice for the shape of its title's quotes" {
  var session = session_with(["a1 | Smith | 2019 | The \"kelp\" wars"])
  expect send(edit session, "SOURCE a2 | Smith | 2019 | The “kelp” wars")
    == "ERR duplicate that work is already listed as a1\n"
}

// A saved thesis may have any pair that was once accepted, and has to open.
test "duplicates go by the given name as it was typed" {
  (one, other, is_same) = each(
    ("John (Ed.)", "John", true),
    ("John (Ed.)", "John (Trans.)", false),
    ("(Jack) John", "John", false),
    ("JRR", "J. R. R.", true),
    ("JRR", "John Ronald Reuel", false),
    ("JRR", "Jrr", true),
  )
  a = parse("a | Smith, {one} | 2019 | Kelp")
  expect is_same_work(a, parse("b | Smith, {other} | 2019 | Kelp")) == is_same
}

test "a title is another work if it differs by the dots of a longer abbreviation" {
  (one, other, is_same) =
    each(("The U.S. coast", "The US coast", true), ("The Ph.D. glut", "The PhD glut", false))
  a = parse("a | Smith | 2019 | {one}")
  expect is_same_work(a, parse("b | Smith | 2019 | {other}")) == is_same
}
