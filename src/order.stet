// The order of the bibliography, which year letters follow too.
import ./author { Author }
import ./date { Date, max_year }
import ./words

// Where a work goes in the bibliography. No two sources tie, so it doesn't matter which came first.
pub data Order { authors: List<(Text, Text, Text)>, year: Int, title: Text, key: Text }

pub Order is Ordered

pub fn Order.new(key: Str, authors: [Author], date: Date, title: Str) -> Order {
  var title_words = words.split(title)
  if title_words.size > 1 and title_words[0] is "a" | "an" | "the" { _ = title_words.remove(0) }

  Order {
    // The last part keeps Müller's works from being mixed with Muller's.
    authors: authors.map(
      author => (
        alphabetized(author.surname_key),
        alphabetized(author.given.key),
        author.surname_key,
      )
    ),
    year: match date {
      :undated => 0
      :year(year) => year
      :in_press => max_year + 1
    },
    title: title_words.join(" "),
    key,
  }
}

// A name without its case, accents or punctuation.
fn alphabetized(name: Str) -> Text { words.split(name).join(" ") }
