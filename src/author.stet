// A person or an organization that wrote a work.
import ./given_name { GivenName }
import ./refusal { Refusal }
import ./spelling { comparable }

// An organization has only a surname, and its given name is empty.
pub data Author {
  surname: Text,
  surname_key: Text,  // From `comparable`.
  given: GivenName,
}

// Authors are cited as one person if this is the same.
pub fn Author.person(self) -> (Text, Text) { (@surname_key, @given.key) }

pub fn Author.surname_first(self, given: Str) -> Text {
  if given.is_empty() { @surname } else { "{@surname}, {given}" }
}

pub fn Author.surname_last(self, given: Str) -> Text {
  if given.is_empty() { @surname } else { "{given} {@surname}" }
}

pub type Authors = List<Author> where it.size >= 1

// Reads "Surname, Given".
pub fn parse(name: Str) -> Author {
  (before, after) = name.cut(',')
  surname = before.trim()
  typed = (after else "").trim()
  if surname.is_empty() or typed.has(',') {
    fail Refusal(:bad, "authors are: Surname, Given; Surname, Given")
  }

  Author { surname, surname_key: comparable(surname), given: given_name.parse(typed, surname) }
}
