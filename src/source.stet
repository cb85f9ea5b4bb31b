// One work in the reference list, and the line that describes it.
import ./author { Author, Authors }
import ./date { Date }
import ./given_name { max_initials }
import ./order { Order }
import ./refusal { Refusal }
import ./spelling { comparable, tidy }
import ./words { is_initial, Term }

// The writer's own name for a source.
pub type SourceKey = Text where is_key(it)

fn is_key(text: Str) -> Bool {
  1 <= text.size <= 64
    and text.bytes.all(c => c.is_letter() or c.is_digit() or c is '-' | '_' | ':' | '.')
}

// A source's position in the reference list, which never changes.
pub type SourceId = Size

// Two initials or more, as in "j r r". A source has this among its words, where only `widened` can
// reach it, since no typed word has a space.
fn spaced_initials(author: Author) -> Text? {
  spaced = letters(author.initials())
  if spaced.has(' ') { spaced } else { none }
}

pub data Source {
  key: SourceKey,
  authors: Authors,
  date: Date,
  title: Text,
  title_key: Text,
  details: Text,  // The publisher or the journal, which may be empty.
  order: Order,
  words: Set<Text>,  // All that a writer might cite it by.
  weak_words: Set<Text>,  // The small words that it has only in its title.
  literal_words: Set<Text>,  // Those that can't be typed with dots, such as the given name "Al".
  abbreviations: Set<Text>,  // Those that a few letters with dots wouldn't just spell by chance.
  undotted_initials: Map<Text, Text>,  // "jrr" has "j r r", if the given name was typed as "JRR".
  // The words of the first author's surname, and those of them that could mean nothing else here.
  surname_words: Set<Text>,
  telling_words: Set<Text>,
  // Its words that could pass for another work's initial, given name or year. Each has the words
  // that would show it to be this work's, as "lee" does for the "k" of Kate Lee.
  doubtful_words: Map<Text, Set<Text>>,
  line: Text,  // What it was read from, which is what gets saved.
}

// Whether it has this word of a citation, or the abbreviation that the word is part of.
pub fn Source.has(self, term: Term) -> Bool { @words.has(term.word) or @has_whole(term) }

pub fn Source.has_whole(self, term: Term) -> Bool {
  term.whole is some(whole) and @words.has(whole) and not @literal_words.has(whole)
}

// What a term stands for here. That's "us" for the "u" of "U.S.", but the letters of "A. N." stay
// initials even if the title has "an".
pub fn Source.sense(self, term: Term) -> read Text {
  if term.whole is some(whole) and @has_whole(term) {
    if @abbreviations.has(whole) { return whole }
    if whole.char_count() > max_initials and not @words.has(term.word) { return whole }
  }

  term.word
}

// If this source has "JRR" as a given name, that word also fits one that has "J. R. R.".
pub fn Source.widened(self, term: Term) -> Term {
  if term.whole is none and @undotted_initials.get(term.word) is some(spaced) {
    return Term { word: term.word, whole: Frozen.of(spaced) }
  }

  term
}

fn letters(name: Str) -> Text { words.split(name).join(" ") }

// Reads "key | Surname, Given; Surname, Given | year | title | details".
pub fn parse(line: Str) -> Source {
  var fields = line.split('|').map(field => tidy(field))
  if fields.size == 4 { fields.push("") }
  [name, names, year, title, details] = fields[..]
    else fail Refusal(:bad, "a source is: key | authors | year | title | optional details")
  if fields.any(field => field.char_list().any(c => c.is_unsafe_to_print())) {
    fail Refusal(:bad, "a source can't hold control characters")
  }

  if title.is_empty() { fail Refusal(:bad, "a source needs a title") }

  key = parse_key(name)
  authors = names.split(';').map(it => author.parse(it))
  date = date.parse(year)
  order = Order(key, authors, date, title)
  surname = words.phrases(authors[0].surname)
  title_phrases = words.title_phrases(title)
  in_title = words_in(title_phrases)
  in_surnames = words_in(authors.flat_map(author => words.phrases(author.surname)))
  literal = literal_words(authors, date)
  elsewhere = in_surnames.union(literal).union(Set.of(words.split(key)))
  Source {
    key,
    authors,
    date,
    title,
    title_key: comparable(title),
    details,
    order,
    words: in_title.union(elsewhere).union(Set.of(authors.filter_map(it => spaced_initials(it)))),
    weak_words: small_words.intersection(in_title).difference(elsewhere),
    literal_words: literal.difference(in_title).difference(in_surnames),
    abbreviations: abbreviations(authors, title),
    undotted_initials: undotted_initials(authors),
    surname_words: Set.of(surname[0]),
    telling_words: words_in(surname).difference(other_words(in_title, authors[1..])),
    doubtful_words: doubtful_words(key, authors, date, title_phrases),
    line,
  }
}

const small_words = Set.of(words.split("a an and at by for from in of on the to with"))

fn words_in(phrases: [List<Text>]) -> Set<Text> { Set.of(phrases.flat_map(phrase => phrase)) }

// The words of the date and the given names, and those that join the authors.
fn literal_words(authors: Authors, date: Date) -> Set<Text> {
  var text = date.text()
  if authors.size >= 2 { text.add(" and") }
  if authors.size >= 3 { text.add(" et al") }
  Set.of(words.split(text) + authors.flat_map(author => given_words(author)))
}

// Any word of an organization's name may be one, as in "Us Epa".
fn abbreviations(authors: Authors, title: Str) -> Set<Text> {
  var found = Set.of(words.abbreviations(title))
  for author in authors {
    found.extend(words.abbreviations(author.surname))
    if author.given.is_empty() { found.extend(words.split(author.surname)) }
  }

  found
}

fn undotted_initials(authors: Authors) -> Map<Text, Text> {
  Map.of_pairs(authors.filter_map(author => {
    name = given_name.split_note(author.typed).name
    if name == author.given { none } else { (letters(name), try spaced_initials(author)) }
  }))
}

// The words that a citation may hold without meaning the first author.
fn other_words(in_title: Set<Text>, co_authors: [Author]) -> Set<Text> {
  names = co_authors.flat_map(author => words.phrases(author.surname) + [words.split(author.typed)])
  in_title.union(small_words).union(words_in(names + [["et", "al"]]))
}

fn doubtful_words(
  key: Str,
  authors: Authors,
  date: Date,
  title_phrases: [List<Text>],
) -> Map<Text, Set<Text>> {
  var own = words_in(words.phrases(authors[0].surname) + [given_words(authors[0])])
  if date is :year(_) { own.add(date.text()) }

  // A co-author's given name goes with her surname.
  var doubtful = Map<Text, Set<Text>>()
  phrases = [key, date.text()].map(text => words.split(text))
    + title_phrases
    + authors[1..].flat_map(author => words.phrases(author.surname))
  for author in authors[1..] {
    surname = words.phrases(author.surname)[0].last_items(1).filter(word => not own.has(word))
    for word in given_words(author) {
      if not own.has(word) { doubtful.get_or_insert(word, Set()).extend(surname) }
    }
  }

  // Any other word goes with its neighbors. The first author's names and the year show nothing, but
  // the "d" of "n.d." counts even if it's his initial too.
  for phrase in phrases {
    for at, word in phrase {
      if own.has(word) or not (doubtful.has(word) or is_initial(word) or is_year(word)) { continue }
      edit companions = doubtful.get_or_insert(word, Set())
      for neighbor in phrase[max(at - 1, 0)..min(at + 2, phrase.size)] {
        if neighbor != word and (is_initial(neighbor) or not own.has(neighbor)) {
          companions.add(neighbor)
        }
      }
    }
  }

  doubtful
}

fn given_words(author: Author) -> List<Text> { words.split("{author.typed} {author.initials()}") }

fn is_year(word: Str) -> Bool { word.size == 4 and word.bytes.all(c => c.is_digit()) }

pub fn parse_key(text: Str) -> SourceKey {
  SourceKey.of(text) else fail Refusal(:bad, "a key is 1 to 64 ASCII letters, digits or -_:.")
}
