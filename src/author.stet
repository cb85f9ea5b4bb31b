// A person or an organization that wrote a work.
import ./given_name
import ./refusal { Refusal }
import ./spelling { comparable, simplified }

// An organization has only a surname.
pub data Author {
  surname: Text,
  given: Text,        // Without any note, and with dots if it's initials.
  note: Text,         // What the given name had in brackets, which only the bibliography shows.
  typed: Text,        // The given name and its note, as the writer typed them.
  surname_key: Text,  // From `comparable`.
  given_key: Text,    // From `simplified`.
  typed_key: Text,    // Likewise.
}

// Authors are cited as one person if this is the same.
pub fn Author.person(self) -> (Text, Text) { (@surname_key, @given_key) }

pub fn Author.initials(self) -> Text { given_name.initials(@given) }

pub fn Author.surname_first(self, given: Str) -> Text {
  if given.is_empty() { @surname } else { "{@surname}, {given}" }
}

pub fn Author.surname_last(self, given: Str) -> Text {
  if given.is_empty() { @surname } else { "{given} {@surname}" }
}

pub type Authors = List<Author> where it.size >= 1

// Reads "Surname, Given".
pub fn parse(name: Str) -> Author {
  (before, after) = name.cut(',')
  surname = before.trim()
  typed = (after else "").trim()
  if surname.is_empty() or typed.has(',') {
    fail Refusal(:bad, "authors are: Surname, Given; Surname, Given")
  }

  noted = given_name.split_note(typed)
  is_initials = given_name.is_undotted_initials(noted.name, surname)
  given = if is_initials { given_name.with_dots(noted.name) } else { copy noted.name }
  Author {
    surname,
    given,
    note: noted.note,
    typed,
    surname_key: comparable(surname),
    given_key: simplified(given),
    typed_key: simplified(typed),
  }
}
