// One work in the reference list, and the line that describes it.
import ./author { Authors }
import ./date { Date }
import ./order { Order }
import ./refusal { Refusal }
import ./spelling { comparable, tidy }
import ./vocabulary { Vocabulary }

// The writer's own name for a source.
pub type SourceKey = Text where is_key(it)

fn is_key(text: Str) -> Bool {
  1 <= text.size <= 64
    and text.bytes.all(c => c.is_letter() or c.is_digit() or c is '-' | '_' | ':' | '.')
}

// A source's position in the reference list, which never changes.
pub type SourceId = Size

pub data Source {
  key: SourceKey,
  authors: Authors,
  date: Date,
  title: Text,
  title_key: Text,
  details: Text,  // The publisher or the journal, which may be empty.
  order: Order,
  vocabulary: Vocabulary,
  line: Text,  // What it was read from, which is what gets saved.
}

// Reads "key | Surname, Given; Surname, Given | year | title | details".
pub fn parse(line: Str) -> Source {
  var fields = line.split('|').map(field => tidy(field))
  if fields.size == 4 { fields.push("") }
  [name, names, year, title, details] = fields[..]
    else fail Refusal(:bad, "a source is: key | authors | year | title | optional details")
  if fields.any(field => field.char_list().any(c => c.is_unsafe_to_print())) {
    fail Refusal(:bad, "a source can't hold control characters")
  }

  if title.is_empty() { fail Refusal(:bad, "a source needs a title") }

  key = parse_key(name)
  authors = names.split(';').map(it => author.parse(it))
  date = date.parse(year)
  Source {
    key,
    authors,
    date,
    title,
    title_key: comparable(title),
    details,
    order: Order(key, authors, date, title),
    vocabulary: Vocabulary(key, authors, date, title),
    line,
  }
}

pub fn parse_key(text: Str) -> SourceKey {
  SourceKey.of(text) else fail Refusal(:bad, "a key is 1 to 64 ASCII letters, digits or -_:.")
}
