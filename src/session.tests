// The rules in NOTES.md, tried on generated dialogues. These tests judge only the replies.
import random
import ./books { Finished }
import ./dialogue { send }
import ./model { Model, Script }
import ./style { Style }

// Each title is one word, which no other work has.
table Work | authors: Str                     | year: Str {
  algae    | "Smith, John"                    | "2019"
  brine    | "Smith, John"                    | "2019"
  coral    | "Smith, Jane"                    | "2019"
  dunes    | "Smith, Kate"                    | "2020"
  eddies   | "Smith, John; Lee, Ann"          | "2019"
  fjords   | "Smith, John; Lee, Bo"           | "2019"
  gulls    | "Smith, John; Lee; Wu; Diaz"     | "2019"
  herring  | "Smith, John; Lee; Wu; Diaz; Ng" | "2019"
  inlets   | "Smith et al."                   | "2019"
}

fn Work.request(self) -> Text { "SOURCE {@name} | {@authors} | {@year} | {@name}" }

// A vague marker says only "smith", and needs an answer.
data Mention { work: Work, is_vague: Bool }

type Number = Int where 0 <= it <= 3

// Each marker is on a line of its own, after its work's name.
fn chapter_request(number: Int, mentions: [Mention]) -> Text {
  lines =
    mentions.map(it => "{it.work.name} [@smith {if it.is_vague { "" } else { it.work.name }}]\n")
  "CHAPTER {number}\n{lines.join("")}"
}

fn send_ok(edit session: Session, request: Str) -> Text {
  reply = send(edit session, request)
  expect reply.lines().last()?.starts_with("OK") == true
  reply
}

fn send_chapter(edit session: Session, number: Int, mentions: [Mention]) -> Text {
  var replies = send_ok(edit session, chapter_request(number, mentions))
  for at, mention in mentions {
    if mention.is_vague {
      replies += send_ok(edit session, "ANSWER {number}.{at + 1} {mention.work.name}")
    }
  }

  replies
}

fn stocked(style: Style) -> Session {
  var session = Session()
  _ = send_ok(edit session, "STYLE {style.name}")
  for work in Work.all { _ = send_ok(edit session, work.request()) }

  session
}

// Each citation in a finished thesis.
data Found { chapter: Text, work: Text, form: Text }

fn citations_in(finished: Str) -> List<Found> {
  var found = List<Found>(), chapter = ""
  for line in finished.cut_text("BIBLIOGRAPHY").0.lines() {
    (first, rest) = line.cut(' ')
    if first == "CHAPTER" {
      chapter = (rest else "").cut(' ').0
    } else {
      found.push(Found {
        chapter,
        work: first,
        form: (rest else "").trim_prefix("(").trim_suffix(")"),
      })
    }
  }

  found
}

test "each cited work has a short form and an entry of its own" (
  style: Style,
  uploads: List<(Number, List<Mention>)>,
) {
  var session = stocked(style), latest = Map<Int, List<Mention>>()
  for (number, mentions) in uploads {
    _ = send_chapter(edit session, number, mentions)
    latest[number] = mentions
  }

  finished = send_ok(edit session, "FINISH")
  found = citations_in(finished)
  expect found.size == latest.values().sum(mentions => mentions.size)
  for a in Set.of(found) {
    for b in Set.of(found) { expect (a.form == b.form) == (a.work == b.work) }
  }

  entries = finished.cut_text("BIBLIOGRAPHY").1 else panic("there's a bibliography")
  for work in Work.all {
    expect entries.count(" {work.name}.\n") == Int(found.any(it => it.work == work.name))
  }
}

test "the order of the chapters and the sources doesn't matter" (
  style: Style,
  chapters: [List<Mention>; 4],
  seed: Int,
) {
  var in_order = stocked(style)
  for number, mentions in chapters { _ = send_chapter(edit in_order, number, mentions) }

  var requests = Work.all.map(work => work.request()) + ["STYLE {style.name}"]
  for number, mentions in chapters { requests.push(chapter_request(number, mentions)) }

  var rng = random.new(u64.wrap(seed)), shuffled = Session()
  rng.shuffle(edit requests)
  for request in requests { _ = send_ok(edit shuffled, request) }

  // Sending a chapter again changes nothing, so this only gives the answers.
  for number, mentions in reverse chapters { _ = send_chapter(edit shuffled, number, mentions) }

  expect send_ok(edit shuffled, "FINISH") == send_ok(edit in_order, "FINISH")
}

test "a new source is reported with just the chapters that it changes" (
  style: Style,
  chapters: [List<Mention>; 3],
  work: Work,
) {
  var session = stocked(style)
  for number, mentions in chapters { _ = send_chapter(edit session, number, mentions) }

  before = citations_in(send_ok(edit session, "FINISH"))
  reply = send_chapter(edit session, 9, [Mention { work, is_vague: false }])
  after = citations_in(send_ok(edit session, "FINISH"))

  var changed = List<Text>()
  for at, earlier in before {
    if earlier.form == after[at].form { continue }
    changed.push_unique(earlier.chapter)
    start = "REVISED {earlier.work} | {earlier.form} | {after[at].form} | "
    line = reply.lines().first_where(line => line.starts_with(start)) else panic("not reported")
    expect line.trim_prefix(start).words().has(earlier.chapter)
  }

  if changed.is_empty() {
    expect reply == "OK 0 open\n"
  } else {
    expect reply.ends_with("AFFECTED {work.name} | {changed.join(" ")}\nOK 0 open\n")
  }
}

fn open_places(plain: Model) -> List<(Int, Int)> {
  plain.meanings().filter_map((place, key) => if key is none { place } else { none })
}

fn expect_asked(reply: Str, places: [(Int, Int)]) {
  asked = reply.lines().filter_map(line => line.strip_prefix("ASK ")?.words().first())
  expect asked.join(" ") == places.map(((number, position)) => "{number}.{position}").join(" ")
}

// The short forms and the entries are those of a new session, which has no history.
fn expect_finished(reply: Str, plain: Model) {
  Finished { forms, entries } = books.finish_with(plain.style, plain.cited_books())
  var expected = ""
  for number, chapter in plain.chapters {
    text = plain.finished_text(chapter, forms)
    if not text.is_empty() { expected += "CHAPTER {number} {text.lines().size}\n{text}" }
  }

  expected += "BIBLIOGRAPHY {entries.size}\n"
  for _, entry in entries { expected += "{entry}\n" }
  expect reply == expected + "OK 0 open\n"
}

test "the server asks just when the model does, and cites what was meant" (script: Script) {
  var session = Session(), plain = Model { shelf: script.shelf }
  for step in script.steps() {
    was_open = open_places(plain)
    turn = plain.take_step(step)
    reply = send(edit session, turn.request)
    open = open_places(plain)
    expect reply.lines().filter(line => line.starts_with("LOST ")).join("\n")
      == turn.lost.join("\n")
    if turn.refusal is some(code) {
      expect reply.starts_with("ERR {code} ")
    } else {
      expect reply.ends_with("OK {open.size} open\n")
      expect_asked(reply, open.filter(place => {
        not was_open.has(place) or turn.request.starts_with("CHAPTER {place.0}")
      }))
    }

    expect_asked(send(edit session, "QUESTIONS"), open)
    finished = send(edit session, "FINISH")
    if open.is_empty() {
      expect_finished(finished, plain)
    } else {
      expect finished.starts_with("ERR open ")
    }
  }

  // She answers what's left, so that every other citation is seen in a finished thesis too.
  key = plain.listed.keys()[0]
  for (number, position) in open_places(plain) {
    _ = send_ok(edit session, "ANSWER {number}.{position} {key}")
    plain.chapters[number][position - 1].answer = key
  }

  expect_finished(send(edit session, "FINISH"), plain)
}

// No two books that are drawn differ only by "&" and "and", so a "+" changes no letter either.
test "a dialogue gets the same replies with no + in its markers" (script: Script) {
  var session = Session(), without = Session(), plain = Model { shelf: script.shelf }
  for step in script.steps() {
    request = plain.take_step(step).request
    expect send(edit session, request) == send(edit without, model.without_plus(request))
  }
}

table Token | text: Str {
  source    | "SOURCE k|"
  correct   | "CORRECT k|"
  chapter   | "CHAPTER 1\n"
  answer    | "ANSWER 1.1 k"
  finish    | "FINISH"
  fields    | "|2019|"
  open      | "[@"
  plus      | "+"
  close     | "]"
  dots      | ".-"
  comma     | ","
  next      | ";"
  bar       | "|"
  accent    | "\u{301}"
  word      | "é "
}

test "any request gets an answer, and a refused one changes nothing" (
  requests: List<(List<Token>, Text)>,
) {
  var session = Session()
  for (tokens, tail) in requests {
    before = copy session
    reply = send(edit session, tokens.map(token => token.text).join("") + tail)
    if reply.starts_with("ERR") { expect session == before }
  }
}
