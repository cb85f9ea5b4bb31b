// The words by which a marker is matched with a source.
import unicode
import ./spelling { with_plain_marks }

// Splits text at anything that isn't part of a word, ignoring case, accents and apostrophes.
pub fn split(text: Str) -> List<Text> { spaced(text).words().map(word => copy word) }

// The same words with spaces between them, for a text that has too many to list.
pub fn spaced(text: Str) -> Text {
  folded(text, mark => if mark == '\'' { "" } else { " " })
}

// Drops case and accents, and rewrites each character that isn't part of a word.
fn folded(text: Str, rewrite: fn(Char) -> Str) -> Text {
  var plain = ""
  for c in unicode.fold_full(unicode.nfkd(with_plain_marks(text))).chars {
    if c is '\u{300}'..='\u{36f}' or unicode.is_default_ignorable(c) { continue }
    if is_in_word(c) { plain.push_char(without_stroke(c)) } else { plain.add(rewrite(c)) }
  }

  plain
}

// Unicode doesn't take these apart into a letter and an accent.
table without_stroke(c: Char) -> Char {
  'ø'  => 'o'
  'ł'  => 'l'
  'đ'  => 'd'
  'ı'  => 'i'
  else => c
}

// Many scripts write their vowels as marks.
fn is_in_word(c: Char) -> Bool {
  unicode.is_letter(c)
    or unicode.is_digit(c)
    or unicode.category(c) is :nonspacing_mark | :spacing_mark
}

expect split("O’Brien & MÜLLER-Voß, 2019") == ["obrien", "muller", "voss", "2019"]
expect split("हिन्दी 潮汐") == ["हिन्दी", "潮汐"]
expect split(" … ").is_empty()

// ## Abbreviations and apostrophes

// One word, or several that may be meant as one: "U.S.", "U. S.", "U S", "Ph.D." or "Node.js".
// Duplicates and year letters go by a narrower rule, and spelling.stet says why.
data Run { parts: List<Text>, has_dots: Bool = false }

fn Run.whole(self) -> Text { @parts.join("") }

// Its parts aren't words by themselves, as those of "Node.js" or "vitamins A B" are.
fn Run.is_abbreviation(self) -> Bool { @has_dots and @parts.all(part => is_letters(part, 2)) }

// Numbers aren't joined, and "U.S.Navy" is "U.S. Navy".
fn Run.goes_on_with(self, part: Str) -> Bool {
  not (@parts[0].chars.any(c => unicode.is_digit(c))
    or part.chars.any(c => unicode.is_digit(c))
    or (part.char_count() > 2 and @is_abbreviation()))
}

// Only letters that have capitals count, since in Chinese two make a whole word.
fn is_letters(word: Str, most: Int) -> Bool {
  1 <= word.char_count() <= most and word.chars.all(c => unicode.is_lower(c))
}

pub fn is_initial(word: Str) -> Bool { is_letters(word, 1) }

// Groups the words that `split` finds.
fn runs(text: Str) -> List<Run> {
  dotted = folded(text, mark => match mark {
    '\'' => ""
    '.' => "."
    ' ' | '-' => " "
    else => " . "
  })

  var found = List<Run>(), previous: Str = ""
  for chunk in dotted.words() {
    // Letters with a space between them are joined if both have dots, or neither has.
    var is_joined = chunk.ends_with(".") == previous.ends_with(".")
      and is_initial(chunk.trim_suffix("."))
      and is_initial(previous.trim_suffix("."))
    for part in chunk.split('.') {
      if is_joined and not part.is_empty() and found[found.size - 1].goes_on_with(part) {
        edit run = found[found.size - 1]
        run.parts.push(part)
        run.has_dots = chunk.has('.')
      } else if not part.is_empty() {
        found.push(Run { parts: [part] })
      }

      is_joined = not part.is_empty()
    }

    previous = chunk
  }

  found
}

// A word of a citation. The "u" and the "s" of "U.S." each have "us" as their whole, which they
// share, since it may be 40 times as long.
pub data Term { word: Text, whole: Frozen<Text>? = none }

pub fn terms(rough: Str) -> List<Term> {
  runs(rough).flat_map(run => {
    whole: Frozen<Text>? = if run.parts.size > 1 { Frozen.of(run.whole()) } else { none }
    run.parts.map(word => Term { word, whole })
  })
}

test "a citation's terms are its words" (rough: Text) {
  expect terms(rough).map(term => term.word) == split(rough)
}

// A name's words in order, read in two ways. "U.S." is "us" in both, and "Node.js" is two words in
// the first and one in the second.
pub fn phrases(name: Str) -> List<List<Text>> { phrases_of(runs(name)) }

fn phrases_of(found: [Run]) -> List<List<Text>> {
  [
    found.flat_map(run => if run.is_abbreviation() { [run.whole()] } else { copy run.parts }),
    found.map(run => run.whole()),
  ]
}

// A title is also read with its words cut at their apostrophes.
pub fn title_phrases(title: Str) -> List<List<Text>> {
  uncut = phrases(title)
  marked = with_plain_marks(title)
  if not marked.has('\'') { return uncut }

  // The "s a" of "it's a" isn't an abbreviation.
  cut = phrases_of(runs(marked.replace("'", ",")).flat_map(run => {
    if run.has_dots { [run] } else { run.parts.map(part => Run { parts: [part] }) }
  }))

  // A letter has to stand alone both ways, unlike the "l" of "l'été" or the "N" of "l'O.N.U.".
  in_both = Set.of(uncut[0]).intersection(Set.of(cut[0]))
  (uncut + cut).map(phrase => phrase.filter(word => word.char_count() > 1 or in_both.has(word)))
}

// The words that are written as abbreviations, with dots or with two capitals or more.
pub fn abbreviations(text: Str) -> List<Text> {
  marked = with_plain_marks(text)
  both_ways = "{marked.replace("'", "")}, {marked.replace("'", ",")}"
  runs(both_ways).filter(run => run.is_abbreviation()).map(run => run.whole())
    + unicode
      .split_where(both_ways, c => not is_in_word(c))
      .filter(word => word.char_list().count(c => unicode.is_upper(c)) >= 2)
      .flat_map(word => split(word))
}

// ## Near misses

// Whether `typed` is this word, the start of it, or one typo away. A short word has to be exact.
pub fn is_near(typed: Str, word: Str) -> Bool {
  if typed.size < 3 { return typed == word }
  if word.starts_with(typed) { return true }

  // Chinese and Japanese titles have no spaces, so any part of one counts.
  if not typed.is_ascii() and word.contains(typed) { return true }

  word.size >= 3 and is_one_typo_apart(typed, word)
}

// A typo adds, drops or changes a character, or swaps two neighbors. This runs on every word in the
// reference list, so it doesn't allocate.
fn is_one_typo_apart(a: Str, b: Str) -> Bool {
  var x = a, y = b
  loop {
    x_first = x.next_char() else return y.char_count() <= 1
    y_first = y.next_char() else return x.is_empty()
    if x_first == y_first { continue }
    if x == y { return true }

    var x_tail = x, y_tail = y
    has_extra_in_a = x_tail.next_char() == y_first
    has_extra_in_b = y_tail.next_char() == x_first
    return (has_extra_in_a and x_tail == y)
      or (has_extra_in_b and x == y_tail)
      or (has_extra_in_a and has_extra_in_b and x_tail == y_tail)
  }
}

expect is_near(each("smith", "smi", "smyth", "smth", "smiith", "smiths", "smtih"), "smith")
expect not is_near(each("sm", "smythe", "mits", "jones"), "smith")
expect is_near("moller", "møller") and is_near("潮汐", "论潮汐的成因")
