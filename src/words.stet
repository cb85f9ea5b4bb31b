// The words by which a marker is matched with a source.
import unicode

// Splits text at anything that isn't part of a word, ignoring case, accents and apostrophes.
pub fn split(text: Str) -> List<Text> {
  var plain = ""
  for c in unicode.fold_full(unicode.nfkd(text)).chars {
    if c is '\u{300}'..='\u{36f}' | '\'' | '’' or unicode.is_default_ignorable(c) { continue }
    plain.push_char(if is_in_word(c) { without_stroke(c) } else { ' ' })
  }

  plain.words().map(word => copy word)
}

// Unicode doesn't take these apart into a letter and an accent.
table without_stroke(c: Char) -> Char {
  'ø'  => 'o'
  'ł'  => 'l'
  'đ'  => 'd'
  'ı'  => 'i'
  else => c
}

// Many scripts write their vowels as marks.
fn is_in_word(c: Char) -> Bool {
  unicode.is_letter(c)
    or unicode.is_digit(c)
    or unicode.category(c) is :nonspacing_mark | :spacing_mark
}

expect split("O’Brien & MÜLLER-Voß, 2019") == ["obrien", "muller", "voss", "2019"]
expect split("हिन्दी 潮汐") == ["हिन्दी", "潮汐"]
expect split(" … ").is_empty()

// Whether `typed` is this word, the start of it, or one typo away. A short word has to be exact.
pub fn is_near(typed: Str, word: Str) -> Bool {
  if typed.size < 3 { return typed == word }
  if word.starts_with(typed) { return true }

  // Chinese and Japanese titles have no spaces, so any part of one counts.
  if not typed.is_ascii() and word.contains(typed) { return true }

  // A typo adds or drops at most one character, which is at most 4 bytes.
  (typed.size - word.size).abs() <= 4
    and word.size >= 3
    and is_one_typo_apart(typed.char_list(), word.char_list())
}

// A typo adds, drops or changes a character, or swaps two neighbors.
fn is_one_typo_apart(a: [Char], b: [Char]) -> Bool {
  var at = 0
  while at < a.size and at < b.size and a[at] == b[at] { at += 1 }

  x = a[at..]
  y = b[at..]
  if x.is_empty() or y.is_empty() { return x.size + y.size <= 1 }
  if x[1..] == y or x == y[1..] or x[1..] == y[1..] { return true }
  x.size >= 2 and y.size >= 2 and x[0] == y[1] and x[1] == y[0] and x[2..] == y[2..]
}

expect is_near(each("smith", "smi", "smyth", "smth", "smiith", "smiths", "smtih"), "smith")
expect not is_near(each("sm", "smythe", "mits", "jones"), "smith")
expect is_near("moller", "møller") and is_near("潮汐", "论潮汐的成因")
