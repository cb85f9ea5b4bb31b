// Reads a given name as it's typed in a reference.
import unicode
import ./spelling { simplified, with_plain_marks }

pub data GivenName {
  typed: Text,        // "JRR (Ed.)"
  plain: Text,        // "JRR"
  note: Text,         // "(Ed.)", which only the bibliography shows.
  is_undotted: Bool,  // Whether it's initials that were typed without their dots.
  key: Text,          // Its `text`, simplified.
  typed_key: Text,    // What was typed, simplified.
}

pub fn parse(typed: Str, surname: Str) -> GivenName {
  Noted { name: plain, note } = split_note(typed)
  is_undotted = is_undotted_initials(plain, surname)
  key = simplified(spelled_out(plain, is_undotted))
  GivenName { typed, plain, note, is_undotted, key, typed_key: simplified(typed) }
}

// The name as a citation or an entry gives it in full.
pub fn GivenName.text(self) -> Text { spelled_out(@plain, @is_undotted) }

// "JRR" is "J. R. R.".
fn spelled_out(plain: Str, is_undotted: Bool) -> Text {
  if is_undotted { plain.char_list().map(c => "{c}.").join(" ") } else { plain }
}

// "John (Ed.)" is the name "John" and the note "(Ed.)".
data Noted { name: Text, note: Text }

// Anything in brackets is a note. So is a dot just after them, and all that follows a bracket that
// isn't closed.
fn split_note(typed: Str) -> Noted {
  var name = "", note = "", depth = 0, was_closing = false
  for c in typed.chars {
    is_closing = depth > 0 and unicode.category(c) is :close_punctuation
    if is_opening(c) {
      if depth == 0 and not note.is_empty() { note.push(' ') }
      depth += 1
    }

    if depth > 0 or (was_closing and c == '.') { note.push_char(c) } else { name.push_char(c) }
    if is_closing { depth -= 1 }
    was_closing = is_closing
  }

  Noted { name: name.words().list().join(" "), note }
}

// Unicode counts the low quotes of German with the brackets.
fn is_opening(c: Char) -> Bool {
  unicode.category(c) is :open_punctuation and c is not '„' | '‚'
}

pub const max_initials = 3

// "JRR" is initials after "Tolkien", but "ANN" is a name after "WU".
fn is_undotted_initials(name: Str, surname: Str) -> Bool {
  2 <= name.char_count() <= max_initials
    and name.chars.all(c => unicode.is_upper(c))
    and surname.chars.any(c => unicode.is_letter(c) and not unicode.is_upper(c))
}

// "John Ronald" gives "J. R.", and "Jean-Paul" gives "J.-P.".
pub fn GivenName.initials(self) -> Text {
  if @is_undotted { initials_of(@text()) } else { initials_of(@plain) }
}

fn initials_of(name: Str) -> Text {
  // The quote that ends "J.J." isn't one more name.
  plain = unicode.nfkc(with_plain_marks(name)).replace(".\"", ".").replace(".'", ".")
  parts = plain.replace(".", " ").split('-').filter(part => not part.is_blank())
  parts.map(part => part.words().map(word => dotted_initial(word)).join(" ")).join("-")
}

// A nickname's quotes aren't its initial.
fn dotted_initial(name: Str) -> Text {
  letters = unicode.split_prefix_where(name, c => not unicode.is_letter(c)).1
  if letters.is_empty() { name } else { "{initial(letters)}." }
}

pub fn initial(name: Str) -> Str { unicode.first_graphemes(name, 1) }
