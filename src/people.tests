// The authors that tests draw from. Each test takes the few that clash in the way that it's about,
// since a draw from all of them seldom would.

pub table Person | surname: Str      | given: Str {
  john           | "Smith"           | "John"
  jane           | "Smith"           | "Jane"
  initial        | "Smith"           | "J."
  kate           | "Smith"           | "Kate"
  kate_ruth      | "Smith"           | "Kate Ruth"
  ann            | "Smith"           | "Ann"
  dan            | "Smith"           | "Dan"
  sam            | "Smith"           | "Sam"
  only_smith     | "Smith"           | ""
  ann_lee        | "Lee"             | "Ann"
  bo_lee         | "Lee"             | "Bo"
  kate_lee       | "Lee"             | "Kate"
  berg           | "van Berg"        | "Ann Ruth"
  lookalike      | "Smith et al."    | ""
  office         | "Office of Tides" | ""
}

// A source's list of authors.
pub fn byline(people: List<Person>) -> Text {
  people.map(person => "{person.surname}, {person.given}").join("; ")
}

// These people's short forms need initials or given names, but never look like another's.
pub type Namesake = Person where it is :john | :jane | :initial | :kate | :only_smith | :ann_lee
