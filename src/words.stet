// The words by which a marker is matched with a source.
import unicode

// Splits text at anything that isn't part of a word, ignoring case, accents and apostrophes.
pub fn split(text: Str) -> List<Text> { spaced(text).words().map(word => copy word) }

// The same words with spaces between them, for a text that has too many to list.
pub fn spaced(text: Str) -> Text {
  folded(text, mark => if mark == '\'' { "" } else { " " })
}

// The words that a title may be cited by, some of them twice.
pub fn of_title(title: Str) -> List<Text> { title_phrases(title).flat_map(phrase => phrase) }

// A title's words in order, once as they're written and once cut at their apostrophes.
pub fn title_phrases(title: Str) -> List<List<Text>> {
  written = folded(title, mark => if mark == '\'' { "'" } else { " " })
  [split(title), written.words().list().flat_map(word => apostrophe_parts(word))]
}

// The "l" of "l'été" and the "s" of "Darwin's" aren't words.
fn apostrophe_parts(word: Str) -> List<Text> {
  if not word.has('\'') { return [copy word] }
  word.split('\'').filter(part => part.char_count() >= 2).map(part => copy part)
}

// Drops case and accents, and rewrites each character that isn't part of a word.
fn folded(text: Str, rewrite: fn(Char) -> Str) -> Text {
  var plain = ""
  for c in unicode.fold_full(unicode.nfkd(with_plain_marks(text))).chars {
    if c is '\u{300}'..='\u{36f}' or unicode.is_default_ignorable(c) { continue }
    if is_in_word(c) { plain.push_char(without_stroke(c)) } else { plain.add(rewrite(c)) }
  }

  plain
}

// Writes each kind of dash, apostrophe and double quote as the one on a keyboard.
pub fn with_plain_marks(text: Str) -> Text {
  var plain = ""
  for c in text.chars {
    plain.push_char(match c {
      '‘' | '’' | '‚' | '‛' | 'ʻ' | 'ʼ' | 'ʹ' | '′' | '´' | '`' => '\''
      '“' | '”' | '„' | '\u{201f}' => '"'
      '\u{2212}' => '-'
      else => if unicode.category(c) is :dash_punctuation { '-' } else { c }
    })
  }

  plain
}

// Unicode doesn't take these apart into a letter and an accent.
table without_stroke(c: Char) -> Char {
  'ø'  => 'o'
  'ł'  => 'l'
  'đ'  => 'd'
  'ı'  => 'i'
  else => c
}

// Many scripts write their vowels as marks.
fn is_in_word(c: Char) -> Bool {
  unicode.is_letter(c)
    or unicode.is_digit(c)
    or unicode.category(c) is :nonspacing_mark | :spacing_mark
}

expect split("O’Brien & MÜLLER-Voß, 2019") == ["obrien", "muller", "voss", "2019"]
expect split("हिन्दी 潮汐") == ["हिन्दी", "潮汐"]
expect split(" … ").is_empty()

// Whether `typed` is this word, the start of it, or one typo away. A short word has to be exact.
pub fn is_near(typed: Str, word: Str) -> Bool {
  if typed.size < 3 { return typed == word }
  if word.starts_with(typed) { return true }

  // Chinese and Japanese titles have no spaces, so any part of one counts.
  if not typed.is_ascii() and word.contains(typed) { return true }

  word.size >= 3 and is_one_typo_apart(typed, word)
}

// A typo adds, drops or changes a character, or swaps two neighbors. This runs on every word in the
// reference list, so it doesn't allocate.
fn is_one_typo_apart(a: Str, b: Str) -> Bool {
  var x = a, y = b
  loop {
    x_first = x.next_char() else return y.char_count() <= 1
    y_first = y.next_char() else return x.is_empty()
    if x_first == y_first { continue }
    if x == y { return true }

    var x_tail = x, y_tail = y
    has_extra_in_a = x_tail.next_char() == y_first
    has_extra_in_b = y_tail.next_char() == x_first
    return (has_extra_in_a and x_tail == y)
      or (has_extra_in_b and x == y_tail)
      or (has_extra_in_a and has_extra_in_b and x_tail == y_tail)
  }
}

expect is_near(each("smith", "smi", "smyth", "smth", "smiith", "smiths", "smtih"), "smith")
expect not is_near(each("sm", "smythe", "mits", "jones"), "smith")
expect is_near("moller", "møller") and is_near("潮汐", "论潮汐的成因")
