// The words that one source can be cited by, and what a citation's words show about that source.
// Each section has a rule, and then finds the words that it reads. matching.stet puts them
// together.
import ./author { Author, Authors }
import ./date { Date }
import ./given_name { max_initials }
import ./words { is_initial, Term }

pub data Vocabulary {
  // All that a writer might cite it by.
  words: Set<Text>,
  // The words that letters with dots do stand for, as "U.S." does for "US".
  abbreviations: Set<Text>,
  // The words that they never stand for, as "A. L." doesn't for the given name "Al".
  never_abbreviations: Set<Text>,
  // The words of the first author's surname, and those of them that could mean nothing else here.
  surname_words: Set<Text>,
  telling_words: Set<Text>,
  // The words that could pass for another work's initial, given name or year. Each has the words
  // that would show it to be this work's, as "lee" does for the "k" of Kate Lee.
  doubtful_words: Map<Text, Set<Text>>,
  // The small words that it has only in its title.
  small_title_words: Set<Text>,
  // The initials of each author who has several, as in "j r r".
  initials: Set<Text>,
  // Those that were typed without dots, by the word that they make: "jrr" has "j r r".
  undotted_initials: Map<Text, Text>,
}

pub fn Vocabulary.new(key: Str, authors: Authors, date: Date, title: Str) -> Vocabulary {
  surname = words.phrases(authors[0].surname)
  title_phrases = words.title_phrases(title)
  in_title = words_in(title_phrases)
  in_surnames = words_in(authors.flat_map(author => words.phrases(author.surname)))
  around_surnames = words_around_surnames(authors, date)
  outside_title = in_surnames.union(around_surnames).union(Set.of(words.split(key)))
  Vocabulary {
    words: in_title.union(outside_title),
    abbreviations: abbreviations(authors, title),
    never_abbreviations: around_surnames.difference(in_title).difference(in_surnames),
    surname_words: Set.of(surname[0]),
    telling_words: words_in(surname).difference(untelling_words(in_title, authors[1..])),
    doubtful_words: doubtful_words(key, authors, date, title_phrases),
    small_title_words: small_words.intersection(in_title).difference(outside_title),
    initials: Set.of(authors.filter_map(author => spaced_initials(author))),
    undotted_initials: undotted_initials(authors),
  }
}

fn words_in(phrases: [List<Text>]) -> Set<Text> { Set.of(phrases.flat_map(phrase => phrase)) }

// ## Having a word

// A source has a word of a citation if that's among its words, or if this holds: it has the whole
// abbreviation that the word is part of.
pub fn Vocabulary.has_whole(self, term: Term) -> Bool {
  term.whole is some(whole) and @words.has(whole) and not @refuses_dots(term)
}

pub fn Vocabulary.refuses_dots(self, term: Term) -> Bool {
  term.whole is some(whole) and @never_abbreviations.has(whole)
}

// What a term stands for here. That's "us" for the "u" of "U.S.", but the letters of "A. N." stay
// initials even if the title has "an".
pub fn Vocabulary.sense(self, term: Term) -> read Text {
  if term.whole is some(whole) and @has_whole(term) {
    if @abbreviations.has(whole) { return whole }
    if whole.char_count() > max_initials and not @words.has(term.word) { return whole }
  }

  term.word
}

// The words of the given names and the date, and those that join the authors.
fn words_around_surnames(authors: Authors, date: Date) -> Set<Text> {
  var text = date.text()
  if authors.size >= 2 { text.add(" and") }
  if authors.size >= 3 { text.add(" et al") }
  Set.of(words.split(text) + authors.flat_map(author => given_words(author)))
}

fn given_words(author: Author) -> List<Text> {
  words.split("{author.given.typed} {author.given.initials()}")
}

// Any word of an organization's name may be one, as in "Us Epa".
fn abbreviations(authors: Authors, title: Str) -> Set<Text> {
  var found = Set.of(words.abbreviations(title))
  for author in authors {
    found.extend(words.abbreviations(author.surname))
    if author.given.plain.is_empty() { found.extend(words.split(author.surname)) }
  }

  found
}

// ## Naming the first author

// "berg" names van der Berg, but the "of" in "origin of species" doesn't name the Museum of Kent.
pub fn Vocabulary.is_first_author_in(self, rough: [Term]) -> Bool {
  has_surname =
    @surname_words.size > 0 and @surname_words.all(word => rough.any(term => @sense(term) == word))
  has_surname or rough.any(term => @telling_words.has(@sense(term)))
}

// A citation may hold any of these without meaning the first author.
fn untelling_words(in_title: Set<Text>, co_authors: [Author]) -> Set<Text> {
  names =
    co_authors.flat_map(author => words.phrases(author.surname) + [words.split(author.given.typed)])
  in_title.union(small_words).union(words_in(names + [["et", "al"]]))
}

// ## Strays

// Returns a word that may be another work's initial, given name or year. One that comes twice may
// be both that and this work's, like the "d" in "d smith n d".
pub fn Vocabulary.stray_in(self, rough: [Term]) -> read Term? {
  rough.first_where(term => {
    word = @sense(term)

    // "A. N." may fit only by spelling "an".
    if term.whole is not none and not @words.has(word) { return true }

    companions = @doubtful_words.get(word) else return false
    rough.count(other => @sense(other) == word) != 1
      or not rough.any(other => companions.has(@sense(other)))
  })
}

fn doubtful_words(
  key: Str,
  authors: Authors,
  date: Date,
  title_phrases: [List<Text>],
) -> Map<Text, Set<Text>> {
  var own = words_in(words.phrases(authors[0].surname) + [given_words(authors[0])])
  if date is :year(_) { own.add(date.text()) }

  // A co-author's given name goes with her surname.
  var doubtful = Map<Text, Set<Text>>()
  phrases = [key, date.text()].map(text => words.split(text))
    + title_phrases
    + authors[1..].flat_map(author => words.phrases(author.surname))
  for author in authors[1..] {
    surname = words.phrases(author.surname)[0].last_items(1).filter(word => not own.has(word))
    for word in given_words(author) {
      if not own.has(word) { doubtful.get_or_insert(word, Set()).extend(surname) }
    }
  }

  // Any other word goes with its neighbors. The first author's names and the year show nothing, but
  // the "d" of "n.d." counts even if it's his initial too.
  for phrase in phrases {
    for at, word in phrase {
      if own.has(word) or not (doubtful.has(word) or is_initial(word) or is_year(word)) { continue }
      edit companions = doubtful.get_or_insert(word, Set())
      for neighbor in phrase[max(at - 1, 0)..min(at + 2, phrase.size)] {
        if neighbor != word and (is_initial(neighbor) or not own.has(neighbor)) {
          companions.add(neighbor)
        }
      }
    }
  }

  doubtful
}

fn is_year(word: Str) -> Bool { word.size == 4 and word.bytes.all(c => c.is_digit()) }

// ## Rivals

const small_words = Set.of(words.split("a an and at by for from in of on the to with"))

// What a source needs for one word of a citation: that term, or else an author with these initials.
pub data Need { term: read Term, initials: read Text? = none }

// What's left of a need that this source meets, for another source to be offered beside it. A small
// word of its title rules out nothing, and its "JRR" doesn't rule out "J. R. R.".
pub fn Vocabulary.loosen(self, need: Need) -> Need? {
  term = need.term
  if @small_title_words.has(@sense(term)) { return none }
  if term.whole is not none or need.initials is not none { return need }
  Need { term, initials: @undotted_initials.get(term.word) }
}

fn spaced_initials(author: Author) -> Text? {
  letters = words.split(author.given.initials())
  if letters.size >= 2 { letters.join(" ") } else { none }
}

fn undotted_initials(authors: Authors) -> Map<Text, Text> {
  Map.of_pairs(authors.filter_map(author => {
    if not author.given.is_undotted { return none }
    (words.split(author.given.plain).join(" "), try spaced_initials(author))
  }))
}
