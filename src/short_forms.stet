// Tells the cited works apart, first by initials, then by further authors, and last by year
// letters.
import graph { UnionFind }
import ./author { Author }
import ./date { Date }
import ./source { Source }
import ./spelling { comparable }
import ./style { Detail, Style }

pub data ShortForm {
  text: Text,             // "J. Smith, 2019a"
  in_sentence: Text?,     // "J. Smith (2019a", if the work is cited in a sentence.
  details: List<Detail>,  // One for each author that had to be named.
  letter: Text,           // What follows the year, which may be nothing.
  stem_key: Text,         // Works that have the same one share a run of letters.
}

pub spec fn differ_in_sentences(a: ShortForm, b: ShortForm) -> Bool {
  a.in_sentence is none or a.in_sentence != b.in_sentence
}

spec fn are_distinct_in_sentences(forms: [ShortForm]) -> Bool {
  every i, a in forms {
    every j, b in forms { i == j or differ_in_sentences(a, b) }
  }
}

// Returns a short form for each work. Letters are given in the order of `works`.
pub fn assign(style: Style, works: [read Source], in_sentence: [Bool]) -> List<ShortForm> {
  claim result.size == works.size and result.all_distinct(form => form.text)
  claim every at, form in result {
    form.text == style.cite(works[at], form.details) + form.letter
  }

  // A sentence has the same details and letter, and tells the works apart too.
  claim are_distinct_in_sentences(result)
  claim every at, form in result {
    (form.in_sentence is not none) == in_sentence[at]
      and if form.in_sentence is some(opening) {
        opening == style.cite_in_sentence(works[at], form.details) + form.letter
      }
  }

  details = choose_details(style, works)
  stems = List.filled_by(works.size, at => style.cite(works[at], details[at]))
  sentence_stems: List<Text?> = List.filled_by(works.size, at => {
    if in_sentence[at] { style.cite_in_sentence(works[at], details[at]) } else { none }
  })

  keys = stems.map(stem => comparable(stem))
  if not in_sentence.has(true) { return add_letters(stems, sentence_stems, details, keys) }

  sentence_keys =
    List.filled_by(works.size, at => comparable(style.cite_in_sentence(works[at], details[at])))
  add_letters(stems, sentence_stems, details, join_keys(keys, sentence_keys, in_sentence))
}

// ## Names

// What a reader sees of a work before anything is added.
pub data Outline { surnames: List<Text>, has_more: Bool, date: Date }

pub fn outline(style: Style, work: Source) -> Outline {
  count = style.usual_count(work)
  Outline {
    surnames: work.authors[..count].map(author => author.surname_key),
    has_more: count < work.authors.size,
    date: work.date,
  }
}

// Whether these works' first authors make each other need initials, even in different years.
pub fn are_namesakes(style: Style, a: Source, b: Source) -> Bool {
  style.always_initials
    and a.authors[0].surname_key == b.authors[0].surname_key
    and a.authors[0].given.key != b.authors[0].given.key
}

fn choose_details(style: Style, works: [read Source]) -> List<List<Detail>> {
  var details = works.map(work => List.filled(style.usual_count(work), Detail.surname))
  positions = List.filled_by(works.size, at => at)
  if style.always_initials {
    for _, namesakes in positions.group_by(at => works[at].authors[0].surname_key) {
      show_author(edit details, works, namesakes, 0)
    }
  }

  // Each group's works look alike, and have the same authors before position `depth`.
  var groups = positions.group_by(at => outline(style, works[at])).values().map(group => (group, 0))
  while groups.pop() is some((group, depth)) {
    branches = group.group_by(at => works[at].authors.get(depth).map(author => author.person()))
    if branches.size > 1 { show_author(edit details, works, group, depth) }
    for person, branch in branches {
      if person is not none and branch.size > 1 { groups.push((branch, depth + 1)) }
    }
  }

  details
}

// Has each work in the group name its authors up to `position`, and show as much of that one's name
// as sets them apart from the others there.
fn show_author(
  edit details: List<List<Detail>>,
  works: [read Source],
  group: [Int],
  position: Int,
) {
  var census = Census {}
  for at in group { census.add(works[at].authors.get(position) else continue) }

  for at in group {
    authors = works[at].authors
    details[at].grow_to(min(position + 1, authors.size), :surname)
    needed = census.detail_for(authors.get(position) else continue)
    if Int(needed) > Int(details[at][position]) { details[at][position] = needed }
  }
}

// Counts the different people who have each surname, and each surname with the same initials.
type Census {
  people: Set<(Text, Text)> = Set(),
  by_surname: Map<Text, Int> = Map(),
  by_initials: Map<(Text, Text), Int> = Map(),
}

fn Census.add(edit self, author: Author) {
  if not @people.add(author.person()) { return }
  @by_surname.increment(author.surname_key)
  @by_initials.increment(with_initials(author))
}

fn Census.detail_for(self, author: Author) -> Detail {
  if @by_surname.get(author.surname_key) == 1 { return :surname }
  if @by_initials.get(with_initials(author)) == 1 { :initials } else { :full_name }
}

fn with_initials(author: Author) -> (Text, Text) {
  (author.surname_key, comparable(author.given.initials()))
}

// ## Letters

// In a sentence, APA's "Smith & Lee" looks like an organization called "Smith and Lee". Once either
// is cited there, they get one key, and so does any work that had the key of either.
fn join_keys(keys: [Text], sentence_keys: [Text], in_sentence: [Bool]) -> List<Text> {
  positions = List.filled_by(keys.size, at => at)
  lookalikes = positions.group_by(at => keys[at]).values()
    + positions
      .group_by(at => sentence_keys[at])
      .values()
      .filter(group => group.any(at => in_sentence[at]))

  var runs = UnionFind()
  for group in lookalikes {
    for at in group { _ = runs.union(group[0], at) }
  }

  positions.map(at => keys[runs.find(at)])
}

// Works that share a key get letters. Keys go by the text and not by the authors, so this also
// separates an organization called "Smith & Lee" from the two people.
fn add_letters(
  stems: [Text],
  sentence_stems: [Text?],
  details: [List<Detail>],
  keys: [Text],
) -> List<ShortForm> {
  claim result.size == stems.size and result.all_distinct(form => form.text)
  claim every at, form in result {
    form.text == stems[at] + form.letter and form.details == details[at]
  }

  claim are_distinct_in_sentences(result)
  claim every at, form in result {
    (form.in_sentence is none) == (sentence_stems[at] is none)
      and if sentence_stems[at] is some(stem) { form.in_sentence == stem + form.letter }
  }

  var totals = Map<Text, Int>(), used = Map<Text, Int>()
  for key in keys { totals.increment(key) }

  var forms = List<ShortForm>(), taken = Set<Text>(), taken_in_sentences = Set<Text>()
  for at, stem in stems {
    invariant forms.size == at and forms.all_distinct(form => form.text)
    invariant every form in forms { taken.has(form.text) }
    invariant every form in forms {
      if form.in_sentence is some(opening) { taken_in_sentences.has(opening) }
    }

    edit number = used.get_or_insert(keys[at], if totals.get(keys[at]) == 1 { 0 } else { 1 })
    var letter = suffix(stem, number), text = stem + letter

    // The first letter should always be free. Passing over any that isn't keeps the short forms
    // distinct however a style writes its stems.
    while taken.has(text)
        or (sentence_stems[at] is some(it) and taken_in_sentences.has(it + letter)) {
      number += 1
      letter = suffix(stem, number)
      text = stem + letter
    }

    number += 1
    taken.add(text)
    in_sentence = sentence_stems[at].map(it => it + letter)
    if in_sentence is some(opening) { taken_in_sentences.add(opening) }
    forms.push(ShortForm { text, in_sentence, details: details[at], letter, stem_key: keys[at] })
  }

  forms
}

// 0 has no letter, 1 is "a", 26 is "z" and 27 is "aa". A date in words takes a hyphen: "n.d.-a".
fn suffix(stem: Str, number: Int) -> Text {
  var letters = "", rest = number
  while rest > 0 {
    letters.insert(0, "{Char(u8(Int('a') + (rest - 1) % 26))}")
    rest = (rest - 1) / 26
  }

  ends_in_year = stem.bytes.last()?.is_digit() == true
  if letters.is_empty() or ends_in_year { letters } else { "-{letters}" }
}
