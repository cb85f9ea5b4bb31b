// The citation styles, and how each one writes a citation and an entry in the bibliography.
import ./author { Author }
import ./source { Source }

// max_named: a work with more authors than this is cited with "et al.".
// always_initials: first authors who share a surname get initials even in different years.
pub table Style | max_named: Int | conjunction: Str | serial_comma: Str | before_date: Str
    | always_initials: Bool {
  apa     | 2 | "&"   | "," | ", " | true
  harvard | 3 | "and" | ""  | ", " | false
  chicago | 3 | "and" | "," | " "  | true
}

// How much of an author's name a citation shows.
pub type Detail = surname | initials | full_name

// How many authors are named when nothing has to be told apart.
pub fn Style.usual_count(self, source: Source) -> Int {
  if source.authors.size <= @max_named { source.authors.size } else { 1 }
}

// Writes "J. Smith, Lee, et al., 2019", with one author for each item of `details`.
pub fn Style.cite(self, source: Source, details: [Detail]) -> Text {
  "{@authors(source, details, @conjunction)}{@before_date}{source.date.text()}"
}

// A citation whose names are part of the sentence, and whose date is in parentheses.
pub data SentenceForm { names: Text, date: Text }

pub fn Style.cite_in_sentence(self, source: Source, details: [Detail]) -> SentenceForm {
  SentenceForm { names: @authors(source, details, "and"), date: source.date.text() }
}

// Writes "J. Smith and Lee (2019a, p. 12)", where `after_date` is ", p. 12".
pub fn SentenceForm.text(self, after_date: Str = "") -> Text { "{@names} ({@date}{after_date})" }

// Writes "Smith (2019), Lee (2020), and Wu (2021)".
pub fn Style.list_in_sentence(self, citations: [Text]) -> Text {
  list(citations, if citations.size > 2 { @serial_comma } else { "" }, "and")
}

fn Style.authors(self, source: Source, details: [Detail], conjunction: Str) -> Text {
  var names = List<Text>()
  for at, detail in details {
    author = source.authors[at]
    names.push(author.surname_last(given_name(author, detail)))
  }

  // "et al." stands for at least two people.
  if source.authors.size == names.size + 1 { names.push(source.authors[names.size].surname) }

  comma = if names.size == 1 or (names.size == source.authors.size == 2) {
    ""
  } else {
    @serial_comma
  }

  if names.size == source.authors.size {
    list(names, comma, conjunction)
  } else {
    "{names.join(", ")}{comma} et al."
  }
}

// Writes a bibliography's entry. It spells out any given name that the citation does, so that a
// reader can get from one to the other.
pub fn Style.entry(self, source: Source, details: [Detail], letter: Str) -> Text {
  var names = List<Text>()
  for at, author in source.authors {
    is_full = self is :chicago or details.get(at) == :full_name
    given = given_name(author, if is_full { :full_name } else { :initials })
    is_inverted = at == 0 or self is not :chicago
    name = if is_inverted { author.surname_first(given) } else { author.surname_last(given) }
    names.push(if author.given.note.is_empty() { name } else { "{name} {author.given.note}" })
  }

  authors = list(names, @serial_comma, @conjunction)
  date = "{source.date.text()}{letter}"
  head = match self {
    :apa => "{sentence(authors)} ({date})."
    :harvard => "{authors} ({date})"
    :chicago => "{sentence(authors)} {sentence(date)}"
  }

  entry = "{head} {sentence(source.title)}"
  if source.details.is_empty() { entry } else { "{entry} {sentence(source.details)}" }
}

fn given_name(author: Author, detail: Detail) -> Text {
  match detail {
    :surname => ""
    :initials => author.given.initials()
    :full_name => author.given.text()
  }
}

fn list(items: [Text], comma: Str, conjunction: Str) -> Text {
  last = items.size - 1
  if last == 0 { return items[0] }
  "{items[..last].join(", ")}{comma} {conjunction} {items[last]}"
}

// A full stop after a web address would break it.
fn sentence(text: Str) -> Text {
  is_closed = [".", "?", "!"].any(mark => text.ends_with(mark))
  ends_in_address = text.words().last()?.contains("://") == true
  if is_closed or ends_in_address { text } else { "{text}." }
}
