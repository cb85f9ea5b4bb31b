// The words by which a marker is matched with a source.
import unicode

// Splits text at anything that isn't part of a word, ignoring case, accents and apostrophes.
pub fn split(text: Str) -> List<Text> {
  var plain = ""
  for c in unicode.fold_full(unicode.nfkd(text)).chars {
    if c is '\u{300}'..='\u{36f}' | '\'' | '’' or unicode.is_default_ignorable(c) { continue }
    plain.push_char(if is_in_word(c) { c } else { ' ' })
  }

  plain.words().map(word => copy word)
}

// Many scripts write their vowels as marks.
fn is_in_word(c: Char) -> Bool {
  unicode.is_letter(c)
    or unicode.is_digit(c)
    or unicode.category(c) is :nonspacing_mark | :spacing_mark
}

expect split("O’Brien & MÜLLER-Voß, 2019") == ["obrien", "muller", "voss", "2019"]
expect split("हिन्दी 潮汐") == ["हिन्दी", "潮汐"]
expect split(" … ").is_empty()
