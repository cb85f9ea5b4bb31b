// Tells the cited works apart, first by initials, then by further authors, and last by year
// letters.
import graph { UnionFind }
import ./author { Author }
import ./date { Date }
import ./source { Source }
import ./spelling { comparable }
import ./style { Detail, SentenceForm, Style }

pub data CitedWork { source: read Source, is_in_sentence: Bool }

pub data ShortForm {
  text: Text,               // "J. Smith, 2019a"
  sentence: SentenceForm?,  // "J. Smith (2019a)", if the work is cited in a sentence.
  details: List<Detail>,    // One for each author that had to be named.
  letter: Text,             // What follows the year, which may be nothing.
  run_key: Text,            // Works that have the same one share a run of letters.
}

pub spec fn differ_in_sentences(a: ShortForm, b: ShortForm) -> Bool {
  a.sentence is none or a.sentence?.text() != b.sentence?.text()
}

pub spec fn is_lettered(form: SentenceForm, stem: SentenceForm, letter: Text) -> Bool {
  form.names == stem.names and form.date == stem.date + letter
}

spec fn are_distinct_in_sentences(forms: [ShortForm]) -> Bool {
  every i, a in forms {
    every j, b in forms { i == j or differ_in_sentences(a, b) }
  }
}

// Returns a short form for each work. Letters are given in the order of `works`.
pub fn assign(style: Style, works: [CitedWork]) -> List<ShortForm> {
  claim result.size == works.size and result.all_distinct(form => form.text)
  claim every at, form in result {
    form.text == style.cite(works[at].source, form.details) + form.letter
  }

  // A sentence has the same details and letter, and tells the works apart too.
  claim are_distinct_in_sentences(result)
  claim every at, form in result {
    (form.sentence is not none) == works[at].is_in_sentence
      and if form.sentence is some(sentence) {
        is_lettered(sentence, style.cite_in_sentence(works[at].source, form.details), form.letter)
      }
  }

  details = choose_details(style, works)
  has_sentences = works.any(work => work.is_in_sentence)
  add_letters(List.filled_by(works.size, at => {
    CitedWork { source, is_in_sentence } = works[at]
    Stem {
      text: style.cite(source, details[at]),
      sentence: if has_sentences { style.cite_in_sentence(source, details[at]) } else { none },
      is_in_sentence,
      details: details[at],
    }
  }))
}

// ## Names

// What a reader sees of a work before anything is added.
pub data Outline { surnames: List<Text>, has_more: Bool, date: Date }

pub fn outline(style: Style, work: Source) -> Outline {
  count = style.usual_count(work)
  Outline {
    surnames: work.authors[..count].map(author => author.surname_key),
    has_more: count < work.authors.size,
    date: work.date,
  }
}

// Whether these works' first authors make each other need initials, even in different years.
pub fn are_namesakes(style: Style, a: Source, b: Source) -> Bool {
  style.always_initials
    and a.authors[0].surname_key == b.authors[0].surname_key
    and a.authors[0].given.key != b.authors[0].given.key
}

fn choose_details(style: Style, works: [CitedWork]) -> List<List<Detail>> {
  var details = works.map(work => List.filled(style.usual_count(work.source), Detail.surname))
  positions = List.filled_by(works.size, at => at)
  if style.always_initials {
    for _, namesakes in positions.group_by(at => works[at].source.authors[0].surname_key) {
      show_author(edit details, works, namesakes, 0)
    }
  }

  // Each group's works look alike, and have the same authors before position `depth`.
  var groups =
    positions.group_by(at => outline(style, works[at].source)).values().map(group => (group, 0))
  while groups.pop() is some((group, depth)) {
    branches =
      group.group_by(at => works[at].source.authors.get(depth).map(author => author.person()))
    if branches.size > 1 { show_author(edit details, works, group, depth) }
    for person, branch in branches {
      if person is not none and branch.size > 1 { groups.push((branch, depth + 1)) }
    }
  }

  details
}

// Has each work in the group name its authors up to `position`, and show as much of that one's name
// as sets them apart from the others there.
fn show_author(edit details: List<List<Detail>>, works: [CitedWork], group: [Int], position: Int) {
  var census = Census {}
  for at in group {
    census.add(works[at].source.authors.get(position) else continue)
  }

  for at in group {
    authors = works[at].source.authors
    details[at].grow_to(min(position + 1, authors.size), :surname)
    needed = census.detail_for(authors.get(position) else continue)
    if Int(needed) > Int(details[at][position]) { details[at][position] = needed }
  }
}

// Counts the different people who have each surname, and each surname with the same initials.
type Census {
  people: Set<(Text, Text)> = Set(),
  by_surname: Map<Text, Int> = Map(),
  by_initials: Map<(Text, Text), Int> = Map(),
}

fn Census.add(edit self, author: Author) {
  if not @people.add(author.person()) { return }
  @by_surname.increment(author.surname_key)
  @by_initials.increment(with_initials(author))
}

fn Census.detail_for(self, author: Author) -> Detail {
  if @by_surname.get(author.surname_key) == 1 { return :surname }
  if @by_initials.get(with_initials(author)) == 1 { :initials } else { :full_name }
}

fn with_initials(author: Author) -> (Text, Text) {
  (author.surname_key, comparable(author.given.initials()))
}

// ## Letters

// A short form before it has its letter.
data Stem {
  text: Text,
  // Once any work is cited in a sentence, every stem has this, since a reader may confuse them.
  sentence: SentenceForm?,
  is_in_sentence: Bool,
  details: List<Detail>,
}

// The run of letters that a work is in, and its number there, which is 0 if it's alone.
data Rank { run_key: Text, number: Int }

// Works that look alike share a run. That goes by the text and not by the authors, so it also
// separates an organization called "Smith & Lee" from the two people. A work that looks like one
// work in parentheses and another in a sentence joins their runs.
fn ranks(stems: [Stem]) -> List<Rank> {
  keys = stems.map(stem => comparable(stem.text))
  var runs = UnionFind(), first_with_key = Map<Str, Int>()
  for at, key in keys { _ = runs.union(first_with_key.get_or_insert(key, at), at) }

  for group in lookalikes_in_sentences(stems) {
    for at in group { _ = runs.union(group[0], at) }
  }

  positions = List.filled_by(stems.size, at => at)
  members = positions.group_by(at => runs.find(at))
  positions.map(at => {
    run = members[runs.find(at)]
    number = if run.size == 1 { 0 } else { run.partition_point(other => other <= at) }
    Rank { run_key: keys[run[0]], number }
  })
}

// In a sentence, APA's "Smith & Lee" looks like an organization called "Smith and Lee". That only
// matters once either is cited there.
fn lookalikes_in_sentences(stems: [Stem]) -> List<List<Int>> {
  var groups = Map<Text, List<Int>>()
  for at, stem in stems {
    if stem.sentence is some(form) { groups.get_or_insert(comparable(form.text()), []).push(at) }
  }

  groups.values().filter(group => group.any(at => stems[at].is_in_sentence))
}

fn add_letters(stems: [Stem]) -> List<ShortForm> {
  claim result.size == stems.size and result.all_distinct(form => form.text)
  claim every at, form in result {
    form.text == stems[at].text + form.letter and form.details == stems[at].details
  }

  claim are_distinct_in_sentences(result)
  claim every at, form in result {
    if stems[at].is_in_sentence and stems[at].sentence is some(stem) {
      form.sentence is some(sentence) and is_lettered(sentence, stem, form.letter)
    } else {
      form.sentence is none
    }
  }

  var forms = List<ShortForm>(), taken = Set<Text>()
  for at, rank in ranks(stems) {
    invariant forms.size == at and forms.all_distinct(form => form.text)
    invariant every form in forms {
      taken.has(form.text) and if form.sentence is some(sentence) { taken.has(sentence.text()) }
    }

    // A work's own letter should always be free. Passing over any that isn't keeps the short forms
    // distinct however a style writes its stems.
    var number = rank.number
    loop {
      form = stems[at].lettered(rank.run_key, number)
      in_sentence = form.sentence?.text()
      if not taken.has(form.text) and not (in_sentence is some(text) and taken.has(text)) {
        taken.add(form.text)
        if in_sentence is some(text) { taken.add(text) }
        forms.push(form)
        break
      }

      number += 1
    }
  }

  forms
}

fn Stem.lettered(self, run_key: Text, number: Int) -> ShortForm {
  letter = suffix(@text, number)
  sentence: SentenceForm? = if @is_in_sentence and @sentence is some(stem) {
    SentenceForm { ..stem, date: stem.date + letter }
  } else {
    none
  }

  ShortForm { text: @text + letter, sentence, details: @details, letter, run_key }
}

// 0 has no letter, 1 is "a", 26 is "z" and 27 is "aa". A date in words takes a hyphen: "n.d.-a".
fn suffix(stem: Str, number: Int) -> Text {
  var letters = "", rest = number
  while rest > 0 {
    letters.insert(0, "{Char(u8(Int('a') + (rest - 1) % 26))}")
    rest = (rest - 1) / 26
  }

  ends_in_year = stem.bytes.last()?.is_digit() == true
  if letters.is_empty() or ends_in_year { letters } else { "-{letters}" }
}
