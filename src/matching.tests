// Which work a rough citation means, and which are offered, as the writer sees it.
import ./dialogue { send, session_with }
import ./people { byline, Person }
import ./session { Session }

// The key that a citation is matched with, or "?" and the keys that fit, or "~" and the closest. It
// mustn't matter which source was sent first, or whether the chapter came before them.
fn outcome(rough: Str, sources: [Text]) -> Text {
  chapter = "CHAPTER 1\n[@{rough}]\n"
  requests = sources.map(source => "SOURCE {source}")
  found = outcome_of(requests + [chapter])
  expect outcome_of([chapter] + requests.reversed()) == found
  found
}

fn outcome_of(requests: [Text]) -> Text {
  var session = Session()
  for request in requests { expect not send(edit session, request).starts_with("ERR") }

  question = send(edit session, "QUESTIONS")
  if question.starts_with("ASK") {
    keys = question.lines().filter_map(line => line.strip_prefix("OPTION ")?.cut(' ').0)
    sign = if question.contains("no source fits") { "~" } else { "?" }
    return "{sign} {keys.join(" ")}"
  }

  // Answering with the work that's already meant changes nothing.
  finished = send(edit session, "FINISH")
  for source in copy session.thesis.references.sources {
    _ = send(edit session, "ANSWER 1.1 {source.key}")
    if send(edit session, "FINISH") == finished { return source.key }
  }

  panic("a finished citation is of some source")
}

// Whether a citation is matched with the only source, which is "authors | year | title".
fn cites(rough: Str, line: Str) -> Bool { outcome(rough, ["k | {line}"]) == "k" }

// ## Certain or not

const listed: List<Text> = [
  "a | Smith, John | 2019 | Kelp forests",
  "b | Smith, John | 2019 | Tides",
  "c | Smith, Kate; Lee, Ann; Müller, Eva | 2020 | Tides and sand",
  "rev-1 | Jones, Mary | n.d. | Reading Darwin",
]

test "a citation that fits one source, and names its first author or key, is certain" {
  (rough, key) = each(
    ("smith kelp", "a"),
    ("KELP, Smith (2019)", "a"),
    ("b", "b"),
    ("smith 2020", "c"),
    ("K. Smith", "c"),
    ("Smith et al.", "c"),
    ("smith & muller", "c"),
    ("jones", "rev-1"),
    ("Jones n.d.", "rev-1"),
    ("rev-1", "rev-1"),
  )
  expect outcome(rough, listed) == key
}

test "any other citation is uncertain, and the closest sources are offered" {
  (rough, offered) = each(
    ("smith", "? a b c"),
    ("smith 2019", "? a b"),
    ("smith tides", "? b c"),
    ("darwin", "? rev-1"),
    ("lee 2020", "? c"),
    ("smyth kelp", "~ a"),
    ("smith forest", "~ a"),
    ("smith 2019a", "~ a b"),
    ("a", "? a c"),  // It's one source's key, and Ann Lee's initial.
    ("nobody", "~ "),
  )
  expect outcome(rough, listed) == offered
}

// ## Naming the first author

test "part of a surname doesn't name its author if the title or a co-author has that word too" {
  expect not cites("darwin origin of species", "Museum of Kent | 2009 | Darwin: Origin of Species")
  expect not cites("smith and lee", "Food and Sea Office; Smith; Lee | 2019 | Kelp")
  expect not cites("bank of kent", "Office of Tides; Bank of Kent | 2019 | Kelp")
  expect not cites("kelp", "??? | 2019 | Kelp")

  expect cites("berg kelp", "van der Berg, Eva | 2019 | Kelp")
  expect cites("museum of kent", "Museum of Kent | 2009 | A museum of Kent")
  expect cites("darwin", "Darwin, Charles; Darwin, Francis | 1887 | Life of Darwin")
}

test "a small word doesn't name an organization, even if the title lacks it" {
  expect not cites("darwin origin of species", "Museum of Kent | 2009 | Darwin: origin, species")
  expect not cites("darwin the beagle", "The Royal Society | 2009 | Darwin and his Beagle")
}

table Body | surname: Str                      | known_as: Str {
  museum   | "Museum of Kent"                  | "museum"
  society  | "The Royal Society"               | "royal"
  center   | "Center For Birds In The Wild"    | "birds"
  panel    | "Panel on Access to Water at Sea" | "sea"
  charity  | "A Home by an Oak"                | "oak"
  friends  | "Friends with Boats from Kent"    | "boats"
  news     | "BBC News"                        | "bbc"
}

// A citation of more than 40 words is refused.
type Joiners = List<Small> where it.size <= 38

test "a title's words never cite a work without its author, whatever joins them" (
  body: Body,
  joiners: Joiners,
) {
  line = "{body.surname} | 2009 | Darwin: species"
  expect not cites("darwin {spaced(joiners)} species", line)
  expect cites("{body.known_as} darwin", line)
}

// ## Strays

test "another person's initial or name, or another year, isn't found elsewhere in a source" {
  expect not cites(
    each("K. Smith 2019", "Kate Smith", "A. Smith 2019"),
    "Smith, John; Lee, Kate | 2019 | A history of kelp",
  )
  expect not cites("K. Smith", "Smith, John; Smith, Kate | 2019 | Kelp")
  expect not cites("D. Smith", "Smith, John | n.d. | Kelp")
  expect not cites("Smith 2019", "Smith, John | 2021 | The 2019 floods")
}

// No two with one surname share an initial, but each initial may be found elsewhere in a work.
const writers: List<Person> = [:john, :kate_ruth, :ann, :dan, :sam, :kate_lee, :berg]

type Writer = Person where writers.has(it)

table Topic | title: Str {
  kelp      | "Kelp"
  history   | "A history of kelp"
  floods    | "The 2019 floods"
  vitamin   | "Vitamin K"
  policy    | "U.S. policy in 2020"
}

table When | text: Str {
  earlier  | "2019"
  later    | "2020"
  undated  | "n.d."
}

type CoAuthors = List<Writer> where it.size <= 4

data Work { first: Writer, others: CoAuthors, when: When, topic: Topic }

fn Work.line(self) -> Text {
  "{byline([@first] + @others)} | {@when.text} | {@topic.title}"
}

test "a name and a year cite only a work whose first author and year they are" (work: Work) {
  for writer in writers {
    for given in [writer.given, writer.given.first_bytes(1)] {
      name = "{given} {writer.surname}"
      expect cites(name, work.line()) == (writer == work.first)
      for when in When.all {
        expect cites("{name} {when.text}", work.line())
          == (writer == work.first and when == work.when)
      }
    }
  }
}

test "a citation may also give the title, and a co-author's name or initial" (work: Work) {
  name = "{work.first.given} {work.first.surname}"
  expect cites("{work.topic.title} {name} {work.when.text}", work.line())
  for other in work.others {
    if other.surname == work.first.surname { continue }
    for given in [other.given, other.given.first_bytes(1)] {
      expect cites("{name} and {given} {other.surname}", work.line())
    }
  }
}

// ## Apostrophes

test "a title's word counts after an apostrophe" {
  var session = session_with([
    "savoir | Foucault, Michel | 1969 | L'archéologie du savoir",
    "mots | Foucault, Michel | 1966 | Les mots et les choses: une archéologie des sciences humaines",
  ])
  expect send(
    edit session,
    "CHAPTER 1\n[@Foucault archéologie | p. 12] [@Foucault l'archéologie]\n",
  ) == """
    ASK 1.1 | line 1 | Foucault archéologie | 2 sources fit
    OPTION mots | Foucault, Michel | 1966 | Les mots et les choses: une archéologie des sciences humaines
    OPTION savoir | Foucault, Michel | 1969 | L'archéologie du savoir
    OK 1 open

    """
  _ = send(edit session, "ANSWER 1.1 savoir")
  expect send(edit session, "FINISH").lines()[1..4] == [
    "(Foucault, 1969, p. 12) (Foucault, 1969)",
    "BIBLIOGRAPHY 1",
    "Foucault, M. (1969). L'archéologie du savoir.",
  ]
}

test "a title's word counts before an apostrophe, and a later source raises the question" {
  var session = session_with(["finches | Lack, David | 1947 | Darwin's finches"])
  expect send(edit session, "CHAPTER 1\n[@Lack Darwin]\n") == "OK 0 open\n"
  expect send(edit session, "SOURCE belief | Lack, David | 1957 | Belief after Darwin") == """
    AFFECTED belief | 1
    ASK 1.1 | line 1 | Lack Darwin | 2 sources fit
    OPTION belief | Lack, David | 1957 | Belief after Darwin
    OPTION finches | Lack, David | 1947 | Darwin's finches
    OK 1 open

    """
}

table Piece | text: Str | is_word: Bool {
  l         | "L"       | false
  accented  | "ç"       | false
  qu        | "qu"      | true
  dell      | "dell"    | true
  ete       | "Été"     | true
  darwin    | "Darwin"  | true
}

table Apostrophe | text: Str {
  straight       | "'"
  curly          | "’"
  modifier       | "ʼ"
}

type Pieces = List<Piece> where 2 <= it.size <= 4

test "a title's word counts whole, and as each part of two letters or more" (
  pieces: Pieces,
  apostrophe: Apostrophe,
  typed: Piece,
) {
  word = pieces.map(piece => piece.text).join(apostrophe.text)
  sources = ["k1 | Smith | 2019 | On ({word}) now", "k2 | Smith | 2020 | {typed.text} now"]
  expect outcome("Smith {word}", sources) == "k1"
  expect outcome("Smith {typed.text} now", sources)
    == if typed.is_word and pieces.has(typed) { "? k1 k2" } else { "k2" }
}

test "a word before an apostrophe is as doubtful as it is alone" {
  (rough, line, expected) = each(
    ("Smith 2019", "Smith | 2021 | 2019_ floods", "? k"),
    ("Smith 2019 floods", "Smith | 2021 | 2019_ floods", "k"),
    ("Smith Darwin 1859", "Smith | 2021 | Darwin_ 1859 voyage", "k"),
    ("Kate Smith", "Smith, John; Lee, Kate | 2021 | Kate_ kelp", "? k"),
    ("Kent history", "Museum of Kent | 2021 | Kent_ history", "? k"),
  )
  expect outcome(rough, ["k | {line.replace("_", each("", "'s"))}"]) == expected
}

test "a title's word isn't counted without just its last part" {
  sources: List<Text> = [
    "life | Smith | 2019 | Life of O'Brien",
    "war | Smith | 2020 | O'Brien's war",
  ]
  expect outcome("Smith O'Brien", sources) == "life"
  expect outcome("Smith Brien", sources) == "? life war"
}

// ## Small words

test "a small word in one title doesn't choose that work" {
  var session = session_with([
    "poverty | World Bank | 2019 | Poverty in Africa",
    "work | World Bank | 2019 | The future of work",
    "fish | Marks & Spencer | 2021 | Sourcing fish",
    "food | Marks & Spencer | 2021 | Food and drink",
  ])
  text = "[@the World Bank 2019] [@Marks and Spencer 2021] [@World Bank the future]"
  expect send(edit session, "CHAPTER 1\n{text}\n") == """
    ASK 1.1 | line 1 | the World Bank 2019 | 2 sources fit
    OPTION poverty | World Bank | 2019 | Poverty in Africa
    OPTION work | World Bank | 2019 | The future of work
    ASK 1.2 | line 1 | Marks and Spencer 2021 | 2 sources fit
    OPTION fish | Marks & Spencer | 2021 | Sourcing fish
    OPTION food | Marks & Spencer | 2021 | Food and drink
    OK 2 open

    """
  _ = send(edit session, "ANSWER 1.1 poverty")
  _ = send(edit session, "ANSWER 1.2 fish")
  expect send(edit session, "FINISH").lines()[1]
    == "(World Bank, 2019b) (Marks & Spencer, 2021) (World Bank, 2019a)"
}

test "an initial and \"et al.\" still choose" {
  var session = session_with([
    "solo | Lee, Ann | 2020 | A reef",
    "team | Lee, Bo; Park, Min; Kim, Jo | 2020 | Sand",
  ])
  expect send(edit session, "CHAPTER 1\n[@A. Lee] [@Lee et al.]\n") == "OK 0 open\n"
  expect send(edit session, "FINISH").lines()[1] == "(A. Lee, 2020) (B. Lee et al., 2020)"
}

table Small | text: Str {
  a         | "a"
  an        | "an"
  and_      | "and"
  at        | "at"
  by        | "by"
  for_      | "for"
  from      | "from"
  in_       | "in"
  of        | "of"
  on        | "on"
  the       | "the"
  to        | "to"
  with_     | "with"
}

type Smalls = List<Small> where it.size <= 3
type Reports = List<(Smalls, Bool)> where 2 <= it.size <= 4

fn spaced(smalls: [Small]) -> Text { smalls.map(small => small.text).join(" ") }

test "works whose titles' small words are all that tells them apart are all offered" (
  reports: Reports,
) {
  var sources = List<Text>(), on_kelp = ""
  for at, (smalls, is_on_kelp) in reports {
    topic = if is_on_kelp or at < 2 { "kelp" } else { "sand" }
    sources.push("k{at} | Bank | 2019 | Part {at}: {spaced(smalls)} {topic}")
    if topic == "kelp" { on_kelp += " k{at}" }
  }

  for (smalls, _) in reports[..2] {
    expect outcome("Bank {spaced(smalls)} kelp", sources) == "?{on_kelp}"
  }
}

test "a small word chooses a source that has it outside its title, and no other word is small" {
  word = each(Small.all).text
  other = "other | Lee, Bo | 2020 | Sand"
  expect outcome("Lee {word} reef", ["k | Lee | 2020 | {word} reef", other]) == "k"
  expect outcome("Lee {word}", ["k | Lee {word} | 2020 | {word} reef", other]) == "k"
  expect outcome("Lee {word}", ["k | Lee, {word} | 2020 | {word} reef", other]) == "k"
  expect outcome("Lee {word} k", ["k-{word} | Lee | 2020 | {word} reef", "k | Lee | 2020 | Ice"])
    == "k-{word}"
  for large in ["et", "al", "or", "la"] {
    expect outcome("Lee {large}", ["k | Lee | 2020 | {large} reef", other]) == "k"
  }
}

test "a small word that's in the title of a source that doesn't fit changes nothing" {
  sources: List<Text> = [
    "ann | Lee, Ann | 2020 | Reefs",
    "pair | Lee, Bo; Park | 2020 | Sand",
    "life | Lee, Bo | 2020 | Park",
    "wu | Wu | 2020 | A park and its trees",
  ]
  expect outcome("A. Lee", sources) == "ann"
  expect outcome("Lee and Park", sources) == "pair"
  expect outcome("its", sources) == "? wu" and outcome("a and", sources) == "? wu"
}

// ## Abbreviations

test "an abbreviation's dots don't choose between two works" {
  var session =
    session_with(["air | U.S. EPA | 2019 | Air quality", "water | US EPA | 2019 | Water quality"])
  text = "[@US EPA 2019] [@U.S. EPA 2019] [@US EPA air] [@U.S. EPA water]"
  expect send(edit session, "CHAPTER 1\n{text}\n") == """
    ASK 1.1 | line 1 | US EPA 2019 | 2 sources fit
    OPTION air | U.S. EPA | 2019 | Air quality
    OPTION water | US EPA | 2019 | Water quality
    ASK 1.2 | line 1 | U.S. EPA 2019 | 2 sources fit
    OPTION air | U.S. EPA | 2019 | Air quality
    OPTION water | US EPA | 2019 | Water quality
    OK 2 open

    """
  _ = send(edit session, "ANSWER 1.1 air")
  _ = send(edit session, "ANSWER 1.2 water")
  expect send(edit session, "FINISH").lines()[1]
    == "(U.S. EPA, 2019a) (US EPA, 2019b) (U.S. EPA, 2019a) (US EPA, 2019b)"
}

table Abbreviation | spellings: Str {
  us               | "US/U.S./U.S/U. S./U\u{ff0e}S\u{ff0e}"
  usa              | "USA/U.S.A./U. S. A./U.S.A/u.s.a."
  epa              | "EPA/E.P.A./E. P. A./E.P.A/EPA."
  phd              | "PhD/Ph.D./Ph.D/PH.D./PHD"
  dphil            | "DPhil/D.Phil./D.Phil/d.phil./DPHIL"
  ussr             | "СССР/С.С.С.Р./С. С. С. Р./с.с.с.р./ссср"
}

type Spelling = Int where 0 <= it < 5

// Each "_" is an abbreviation.
table Reference | line: Str {
  body          | "_ | 2019 | Kelp"
  navy          | "_ Navy | 2019 | Kelp"
  surname       | "Smith _, Sam | 2019 | Kelp"
  co_author     | "Smith, Jo; _ Navy | 2019 | Kelp"
  title         | "Smith, Jo | 2019 | A _ view of kelp"
  possessive    | "Smith, Jo | 2019 | The Navy and l'_"
  many_initials | "Smith, Jo; Wu, Uma Sue; Li, Eva Pia Ann | 2019 | _ kelp"
  none_at_all   | "Smith, Sam | 2019 | Kelp"
}

table Rough | text: Str {
  alone     | "_"
  year      | "_ 2019"
  navy      | "the _ Navy"
  smith     | "Smith _"
  view      | "Smith a _ view"
  initial   | "S. Smith"
}

type Written = (Reference, Spelling)
type Shelf = List<Written> where 1 <= it.size <= 4

fn Abbreviation.put_in(self, text: Str, spelling: Spelling) -> Text {
  text.replace("_", @spellings.split('/').list()[spelling])
}

test "an abbreviation's dots change no match, in a marker, a name or a title" (
  short: Abbreviation,
  rough: Rough,
  typed: Spelling,
  shelf: Shelf,
) {
  var as_written = List<Text>(), undotted = List<Text>()
  for at, (reference, spelling) in shelf {
    line = "k{at} | {reference.line}, {at}"
    as_written.push(short.put_in(line, spelling))
    undotted.push(short.put_in(line, 0))
  }

  // When nothing fits, the closest may be a source that has one of the letters as an initial.
  expected = outcome(short.put_in(rough.text, 0), undotted)
  found = outcome(short.put_in(rough.text, typed), as_written)
  expect found == expected or (found.starts_with("~") and expected.starts_with("~"))
}

test "a citation with a wrong year is offered the works with either spelling" {
  sources: List<Text> = [
    "k1 | U.S. EPA | 2019 | Air",
    "k2 | US EPA | 2019 | Ice",
    "k3 | EPA | 2019 | Sand",
  ]
  expect outcome("{each("US", "U.S.")} EPA 1850", sources) == "~ k1 k2"
}

test "abbreviations are found beside each other, and beside other words and initials" {
  spellings = each(
    ["U.S. E.P.A.", "US EPA", "U. S. EPA", "U.S.EPA", "U S EPA", "US E.P.A."],
    ["A U.S. view", "A US view", "A U. S. view"],
    ["U.S.-U.K. trade", "US-UK trade"],
    ["The U.S.'s role", "The US’s role"],
    ["T.S.Eliot", "T. S. Eliot", "TS Eliot"],
  )
  sources = List.filled_by(spellings.size, at => "k{at} | Smith, Jo | {at + 1} | {spellings[at]}")
  for spelling in spellings {
    expect outcome("J. Smith {spelling}", sources)
      == "?{List.filled_by(spellings.size, at => " k{at}").join("")}"
    for source in sources { expect outcome("Smith {spelling}", [source]) == source[..2] }
  }
}

test "letters with dots all the way are one abbreviation, and not two" {
  sources: List<Text> = ["one | U.S.E.P.A. | 2019 | Air", "two | US EPA | 2019 | Water"]
  expect outcome(each("U.S.E.P.A.", "U. S. E. P. A.", "USEPA"), sources) == "one"
  expect outcome("US EPA", sources) == "two"
}

test "a corrected title loses its old abbreviations, and is matched by its new ones" {
  var session = session_with(["a | Smith, Jo | 2019 | The U.S. Navy's kelp"])
  expect send(edit session, "CHAPTER 1\n[@Smith US navy]\n") == "OK 0 open\n"
  expect send(edit session, "CORRECT a | Smith, Jo | 2019 | Kelp") == """
    AFFECTED a | 1
    ASK 1.1 | line 1 | Smith US navy | no source fits exactly
    OPTION a | Smith, Jo | 2019 | Kelp
    OK 1 open

    """
  expect send(edit session, "CORRECT a | Smith, Jo | 2019 | L'US Navy")
    == "AFFECTED a | 1\nOK 0 open\n"
}

test "a small word beside a single letter is still small" {
  sources: List<Text> = ["k1 | Smith | 2019 | A K-selected kelp", "k2 | Smith | 2019 | K-selected"]
  expect outcome("Smith a K-selected", sources) == "? k1 k2"
}

test "a dot between longer words or digits still parts them" {
  expect outcome("Smith node", ["k | Smith | 2019 | Node.js"]) == "k"
  expect outcome("Smith E. coli", ["k | Smith | 2019 | E.coli"]) == "k"
  expect outcome("J.Smith.2019", ["k | Smith, Jo | 2019 | Kelp"]) == "k"
  expect outcome("Amazon.com", ["k | Amazon.com | 2019 | Amazon.com today"]) == "k"
  expect outcome("Smith 20", ["k1 | Smith | 2019 | Web 2.0", "k2 | Smith | 2019 | Web 20"]) == "k2"
}

test "initials aren't a given name, or the end of \"et al.\"" {
  sources: List<Text> = [
    "al | Smith, Al | 2019 | Kelp",
    "amy | Smith, A. L. | 2019 | Tides",
    "team | Smith, Jo; Wu; Kim | 2019 | Sand",
  ]
  expect outcome(each("A. L. Smith", "A.L. Smith", "A L Smith"), sources) == "amy"
  expect outcome("Al Smith", sources[..2]) == "al"
  expect outcome("Al Smith", sources[1..2]) == "~ amy"
  expect outcome("A.L. Smith", sources[..1]) == "~ al"
}

test "initials that happen to spell a word don't cite another person's work" {
  (rough, line, expected) = each(
    ("A. N. Smith", "Smith, Jo | 2019 | An atlas", "? k"),
    ("M.A. Smith", "Smith, Jo; Ma, Li | 2019 | Kelp", "? k"),
    ("M.A. Smith", "Ma, Li; Smith, Jo | 2019 | Kelp", "? k"),
    ("A. N. Smith", "Smith, Ann Nell | 2019 | An atlas", "k"),
    ("U.S. E.P.A.", "Us Epa | 2019 | Air", "k"),
    ("Smith U.S.", "Smith, Jo | 2019 | The US and us", "k"),
    ("Smith N.A.T.O.", "Smith, Jo | 2019 | Nato", "k"),
  )
  expect outcome(rough, ["k | {line}"]) == expected
}

// ## Given names

test "a marker may use a note or capitals as they were typed, but a note gives no initial" {
  sources: List<Text> = [
    "john | Smith, John (Jack) (Ed.) | 2019 | Kelp",
    "eva | Smith, Eva | 2019 | Sand",
    "both | Wu, Li; Tolkien, JRR | 2019 | Ice",
  ]
  expect outcome(each("Jack Smith", "Smith (Ed.)", "J. Smith"), sources) == "john"
  expect outcome("E. Smith", sources) == "eva"
  expect outcome(each("Wu and JRR Tolkien", "Wu and R. Tolkien"), sources) == "both"
}

test "initials that were typed without dots don't choose between one author's works" {
  sources: List<Text> = [
    "hobbit | Tolkien, J. R. R. | 1937 | Hobbit",
    "rings | Tolkien, JRR | 1954 | Rings",
    "maps | Tolkien, Christopher | 1977 | Maps",
  ]
  expect outcome(each("JRR Tolkien", "J.R.R. Tolkien"), sources) == "? hobbit rings"
  expect outcome("JRR Tolkien", sources[1..]) == "rings"
  expect outcome("Al Smith", ["a | Smith, AL | 1 | Kelp", "b | Smith, Al | 2 | Ice"]) == "? a b"
}

test "when nothing fits, a word that's one typo from an author's initials offers the work" {
  expect outcome("jar", ["k | Smith, John Ronald | 2019 | Kelp"]) == "~ k"
  expect outcome("jar", ["k | Smith, John | 2019 | Kelp"]) == "~ "
}
