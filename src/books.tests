// Sources to draw in tests. There are few names and years, so that works often look alike.
import ./dialogue { send }
import ./people { byline, Namesake, Person }
import ./session { Session }
import ./style { Style }

// The model knows only given names of one word.
type Author = Person where Namesake.of(it) is not none or it is :bo_lee | :lookalike | :office

pub table Title | text: Str {
  kelp          | "Kelp"
  tides         | "Tides"
  sand          | "Sand"
  life          | "Life of Smith"
  the_tides     | "The tides"
  dotted        | "U.S. sand"
  undotted      | "US sand"
  edge          | "Kelp's edge"
}

pub type CoAuthors = List<Author> where it.size <= 4

pub data Book { first: Author, others: CoAuthors, is_later: Bool, title: Title }

pub fn Book.authors(self) -> List<Person> { [@first] + @others }

pub fn Book.year(self) -> Int {
  if @is_later { 2020 } else { 2019 }
}

// What follows SOURCE or CORRECT. The details repeat the key, which shows whose entry is whose.
pub fn Book.line(self, key: Str) -> Text {
  "{key} | {byline(@authors())} | {@year()} | {@title.text} | {key}"
}

// The short form and the entry of each cited work, by its key.
pub data Finished { forms: Map<Text, Text>, entries: Map<Text, Text> }

// Finishes a new thesis that cites just these works, apart from any that's refused as a duplicate.
pub fn finish_with(style: Style, books: Map<Text, Book>) -> Finished {
  var session = Session(), keys = List<Text>()
  _ = send(edit session, "STYLE {style.name}")
  for key, book in books {
    reply = send(edit session, "SOURCE {book.line(key)}")
    if not reply.starts_with("ERR duplicate") { keys.push(key) }
  }

  _ = send(edit session, "CHAPTER 1\nText\n{keys.map(key => "[@{key}]\n").join("")}")
  lines = send(edit session, "FINISH").lines()
  expect lines.size == 2 * keys.size + 4

  var finished = Finished { forms: Map(), entries: Map() }
  for at, key in keys {
    finished.forms[key] = lines[2 + at].trim_chars(ascii_set("()"))
    entry = lines[3 + keys.size + at]
    finished.entries[(entry.cut_last(' ').1 else "").trim_suffix(".")] = entry
  }

  finished
}
