import ./matching { certain_match, question }
import ./words

fn shelf() -> References {
  var references = References()
  for line in [
    "a | Smith, John | 2019 | Kelp forests",
    "b | Smith, John | 2019 | Tides",
    "c | Smith, Kate; Lee, Ann; Müller, Eva | 2020 | Tides and sand",
    "rev-1 | Jones, Mary | n.d. | Reading Darwin",
  ] {
    _ = references.add(source.parse(line))
  }

  references
}

fn matched_key(rough: Str) -> Text {
  references = shelf()
  references.sources[certain_match(references, words.terms(rough)) else return "?"].key
}

fn offered_keys(rough: Str) -> Text {
  references = shelf()
  question(references, words.terms(rough)).options.map(id => references.sources[id].key).join(" ")
}

test "a citation that fits one source, and names its first author or key, is certain" {
  expect matched_key(each("smith kelp", "KELP, Smith (2019)")) == "a"
  expect matched_key("b") == "b"
  expect matched_key(each("smith 2020", "K. Smith", "Smith et al.", "smith & muller")) == "c"
  expect matched_key(each("jones", "Jones n.d.", "rev-1")) == "rev-1"
}

test "any other citation is uncertain, and the closest sources are offered" {
  for (rough, offered) in [
    ("smith", "a b c"),
    ("smith 2019", "a b"),
    ("smith tides", "b c"),
    ("darwin", "rev-1"),
    ("lee 2020", "c"),
    ("smyth kelp", "a"),
    ("smith forest", "a"),
    ("smith 2019a", "a b"),
    ("a", "a c"),  // It's one source's key, and Ann Lee's initial.
    ("nobody", ""),
  ] {
    expect matched_key(rough) == "?"
    expect offered_keys(rough) == offered
  }
}

fn is_certain(rough: Str, line: Str) -> Bool {
  var references = References()
  _ = references.add(source.parse("k | {line}"))
  certain_match(references, words.terms(rough)) is not none
}

test "part of a surname doesn't name its author if the title or a co-author has that word too" {
  expect not is_certain(
    "darwin origin of species",
    "Museum of Kent | 2009 | Darwin: Origin of Species",
  )
  expect not is_certain("smith and lee", "Food and Sea Office; Smith; Lee | 2019 | Kelp")
  expect not is_certain("bank of kent", "Office of Tides; Bank of Kent | 2019 | Kelp")
  expect not is_certain("kelp", "??? | 2019 | Kelp")

  expect is_certain("berg kelp", "van der Berg, Eva | 2019 | Kelp")
  expect is_certain("museum of kent", "Museum of Kent | 2009 | A museum of Kent")
  expect is_certain("darwin", "Darwin, Charles; Darwin, Francis | 1887 | Life of Darwin")
}

test "a small word doesn't name an organization, even if the title lacks it" {
  expect not is_certain(
    "darwin origin of species",
    "Museum of Kent | 2009 | Darwin: origin, species",
  )
  expect not is_certain("darwin the beagle", "The Royal Society | 2009 | Darwin and his Beagle")
}

table Body | surname: Str                      | known_as: Str {
  museum   | "Museum of Kent"                  | "museum"
  society  | "The Royal Society"               | "royal"
  center   | "Center For Birds In The Wild"    | "birds"
  panel    | "Panel on Access to Water at Sea" | "sea"
  charity  | "A Home by an Oak"                | "oak"
  friends  | "Friends with Boats from Kent"    | "boats"
  news     | "BBC News"                        | "bbc"
}

type SmallWord = a | an | at | by | from | of | on | the | to | for_ | in_ | with_

test "a title's words never cite a work without its author, whatever joins them" (
  body: Body,
  joiners: List<SmallWord>,
) {
  line = "{body.surname} | 2009 | Darwin: species"
  joined = joiners.map(word => word.name.trim_suffix("_")).join(" ")
  expect not is_certain("darwin {joined} species", line)
  expect is_certain("{body.known_as} darwin", line)
}

test "another person's initial or name, or another year, isn't found elsewhere in a source" {
  expect not is_certain(
    each("K. Smith 2019", "Kate Smith", "A. Smith 2019"),
    "Smith, John; Lee, Kate | 2019 | A history of kelp",
  )
  expect not is_certain("K. Smith", "Smith, John; Smith, Kate | 2019 | Kelp")
  expect not is_certain("D. Smith", "Smith, John | n.d. | Kelp")
  expect not is_certain("Smith 2019", "Smith, John | 2021 | The 2019 floods")
}

table Writer | surname: Str | given: Str {
  john       | "Smith"      | "John"
  kate       | "Smith"      | "Kate Ruth"
  ann        | "Smith"      | "Ann"
  dan        | "Smith"      | "Dan"
  sam        | "Smith"      | "Sam"
  lee        | "Lee"        | "Kate"
  berg       | "van Berg"   | "Ann Ruth"
}

table Topic | title: Str {
  kelp      | "Kelp"
  history   | "A history of kelp"
  floods    | "The 2019 floods"
  vitamin   | "Vitamin K"
  policy    | "U.S. policy in 2020"
}

table When | text: Str {
  earlier  | "2019"
  later    | "2020"
  undated  | "n.d."
}

type CoAuthors = List<Writer> where it.size <= 4

data Work { first: Writer, others: CoAuthors, when: When, topic: Topic }

fn Work.line(self) -> Text {
  names = ([@first] + @others).map(writer => "{writer.surname}, {writer.given}")
  "{names.join("; ")} | {@when.text} | {@topic.title}"
}

test "a name and a year cite only a work whose first author and year they are" (work: Work) {
  for writer in Writer.all {
    for given in [writer.given, writer.given.first_bytes(1)] {
      name = "{given} {writer.surname}"
      expect is_certain(name, work.line()) == (writer == work.first)
      for when in When.all {
        expect is_certain("{name} {when.text}", work.line())
          == (writer == work.first and when == work.when)
      }
    }
  }
}

test "a citation may also give the title, and a co-author's name or initial" (work: Work) {
  name = "{work.first.given} {work.first.surname}"
  expect is_certain("{work.topic.title} {name} {work.when.text}", work.line())
  for other in work.others {
    if other.surname == work.first.surname { continue }
    for given in [other.given, other.given.first_bytes(1)] {
      expect is_certain("{name} and {given} {other.surname}", work.line())
    }
  }
}

test "the list's size is limited, and a correction replaces its source's share" {
  var references = References()
  line = "| Smith | 2019 | Volume"
  press = "p".repeat(8_000)
  for n in 0..130 {
    _ = references.add(source.parse("k{n} {line} {n} | {press}"))
  }

  extra = source.parse("extra {line} | {press}")
  expect references.add(extra) fails Refusal { code: :limit, .. }
  _ = references.correct(source.parse("k0 {line} 0"))
  expect references.add(extra) == 130
}
