import ./dialogue { send, session_with }
import ./style { Style }
import ./words

test "only single letters are joined here, though matching joins more" {
  expect comparable("U.S.") == comparable("US") and comparable("Ph.D.") != comparable("PhD")
  expect words.phrases("U.S.") == words.phrases("US")
  expect words.phrases("Ph.D.") == words.phrases("PhD")
}

// ## References that were copied from different places

table Credit | text: Str {
  company    | "Acme Inc."
  branch     | "Acme (U.K.)"
  navy       | "U.S. Navy"
  body       | "W.H.O."
  uganda     | "Uganda"
  junior     | "King Jr., Martin"
  irish      | "O'Dea, Jo"
  barrelled  | "Lloyd-Jones, Ann"
  jean_paul  | "Smith, Jean-Paul"
  shortened  | "Smith, J.-P."
  john       | "Smith, John"
  two_names  | "Smith, K. R."
}

table Subject | text: Str {
  plain       | "Kelp"
  quoted      | "The \"kelp\" wars"
  subtitled   | "Darwin's kelp: a sea-shore study."
}

// Each of these writes one mark in another way.
table Respelling | mark: Str | written: Str {
  no_dot         | "."       | ""
  spaced_dot     | "."       | ". "
  wide_dot       | "."       | "\u{ff0e}"
  no_hyphen      | "-"       | " "
  spaced_hyphen  | "-"       | " - "
  typeset_hyphen | "-"       | "\u{2010}"
  dash           | "-"       | "–"
  minus          | "-"       | "\u{2212}"
  closing_quote  | "'"       | "’"
  opening_quote  | "'"       | "‘"
  modifier       | "'"       | "ʼ"
  acute          | "'"       | "´"
  prime          | "'"       | "′"
  curly_quotes   | "\""      | "”"
  single_quotes  | "\""      | "'"
  spaced_colon   | ":"       | " :"
  capital        | "e"       | "E"
  soft_hyphen    | "a"       | "a\u{ad}"
}

data Copied { first: Credit, second: Credit?, subject: Subject, respellings: List<Respelling> }

// The replies to submitting and citing these works, with only their letters and digits.
fn as_read_aloud(style: Style, works: [Copied]) -> Text {
  var session = session_with([]), replies = "", markers = ""
  _ = send(edit session, "STYLE {style.name}")
  for at, work in works {
    names = if work.second is some(second) { "; {second.text}" } else { "" }
    var line = "{work.first.text}{names} | 2019 | {work.subject.text}"
    for it in work.respellings { line = line.replace(it.mark, it.written) }

    reply = send(edit session, "SOURCE k{at} | {line}")
    if reply.starts_with("OK") { markers += "[@k{at}]\n" }
    replies += reply
  }

  _ = send(edit session, "CHAPTER 1\n{markers}")
  replies += send(edit session, "FINISH")
  kept = replies.bytes.filter(c => c.is_letter() or c.is_digit() or c == '\n')
  kept.utf8_lossy().lower_ascii()
}

test "punctuation and case change no duplicate, initial, letter or order" (
  style: Style,
  works: List<Copied>,
) {
  expect as_read_aloud(style, works)
    == as_read_aloud(style, works.map(work => Copied { ..work, respellings: [] }))
}
