// Which differences in spelling count, when names, titles and short forms are compared.
import unicode

// Leaves one space between words, and gives each accented letter one spelling.
pub fn tidy(text: Str) -> Text { unicode.nfc(unicode.words(text).join(" ")) }

// Writes each kind of dash, apostrophe and double quote as the one on a keyboard.
pub fn with_plain_marks(text: Str) -> Text {
  var plain = ""
  for c in text.chars {
    plain.push_char(match c {
      '‘' | '’' | '‚' | '‛' | 'ʻ' | 'ʼ' | 'ʹ' | '′' | '´' | '`' => '\''
      '“' | '”' | '„' | '\u{201f}' => '"'
      '\u{2212}' => '-'
      else => if unicode.category(c) is :dash_punctuation { '-' } else { c }
    })
  }

  plain
}

// Drops the differences that a reader wouldn't notice or couldn't rely on: case, dots, hyphens, the
// shapes of quotes, and invisible characters. Accents still count.
pub fn simplified(text: Str) -> Text {
  var plain = ""
  for c in unicode.name_key(unicode.nfkc(with_plain_marks(text))).chars {
    if c is '.' | '-' {
      plain.push(' ')
    } else if not unicode.is_default_ignorable(c) {
      plain.push_char(if c is '"' { '\'' } else { c })
    }
  }

  tidy(plain)
}

// As well as being simplified, "Inc., 2019" is "Inc, 2019" and "U.S." is "US". That wouldn't do for
// a given name, since "A. L." isn't "Al".
pub fn comparable(text: Str) -> Text {
  var spaced = ""
  for c in simplified(text).chars {
    is_mark = c != '\'' and unicode.is_punctuation_or_symbol(c)
    if is_mark { spaced.add(" {c} ") } else { spaced.push_char(c) }
  }

  with_single_letters_joined(spaced)
}

// This makes "u s" into "us", but leaves "ph d", which `words.runs` reads as "phd". The two have to
// stay apart. Reading more as an abbreviation there only lets more sources fit a citation. Here it
// would make "The Ph.D. glut" a duplicate of "The PhD glut", and a saved thesis that has both would
// no longer open.
fn with_single_letters_joined(text: Str) -> Text {
  var joined = "", was_letter = false
  for word in text.words() {
    is_letter = word.char_count() == 1 and word.chars.all(c => unicode.is_letter(c))
    if not joined.is_empty() and not (was_letter and is_letter) { joined.push(' ') }
    joined.add(word)
    was_letter = is_letter
  }

  joined
}
