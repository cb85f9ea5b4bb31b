// Which sources are one work, and so can't both be in the reference list. OPEN adds a saved
// thesis's sources again, so counting more of them as one could keep it from opening.
import ./author { Author }
import ./given_name { initial }
import ./source { Source }

// Details don't count, since one work's publisher is often spelled in two ways.
pub fn is_same_work(a: Source, b: Source) -> Bool {
  a.title_key == b.title_key
    and a.date == b.date
    and a.authors.size == b.authors.size
    and every i in 0..a.authors.size { may_be_same_author(a.authors[i], b.authors[i]) }
}

// It doesn't matter which of two sources was submitted first.
pub proof fn same_work_is_mutual(a: Source, b: Source) {
  claim is_same_work(a, b) == is_same_work(b, a)
}

// "J. Smith" may be "John R. Smith", but "Jane Smith" isn't. This goes by what was typed, since a
// saved thesis may have both "John (Ed.)" and "John (Trans.)".
fn may_be_same_author(a: Author, b: Author) -> Bool {
  if a.surname_key != b.surname_key { return false }
  other_names = b.given.typed_key.words().list()
  for i, name in a.given.typed_key.words().list() {
    other_name = other_names.get(i) else break
    if name != other_name and name != initial(other_name) and initial(name) != other_name {
      return false
    }
  }

  true
}
