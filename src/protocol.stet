// Parses a request. README.md lists the commands.
import ./chapter { Chapter, ChapterNumber, Place }
import ./refusal { Refusal }
import ./source { Source, SourceKey }
import ./style { Style }

pub type Request =
  | set_style(Style)
  | add_source(Source)
  | correct_source(Source)
  | put_chapter(number: ChapterNumber, chapter: Chapter)
  | questions(ChapterNumber?)
  | answer(place: Place, key: SourceKey)
  | finish
  | save
  | open(code: Text)
  | forget
  | quit

const commands: List<Text> = [
  "STYLE", "SOURCE", "CORRECT", "CHAPTER", "QUESTIONS", "ANSWER", "FINISH", "SAVE", "OPEN",
  "FORGET", "QUIT",
]

// The rest of the line may be anything, and needn't be UTF-8.
pub fn begins_with_command(line: [u8]) -> Bool {
  first = line.words().first() else return false
  commands.any(command => first.equals_no_case_ascii(command))
}

// If text follows this command, returns the line that will end it. That goes for a malformed
// CHAPTER too, so that its text is never run as commands.
pub fn end_of_text(line: [u8]) -> List<u8>? {
  (head, after) = line.cut_bytes("<<")
  if not (try head.words().first()).equals_no_case_ascii("CHAPTER") { return none }
  end = (after else "").trim()
  if end.is_empty() { copy ".".bytes } else { copy end }
}

// `text` is empty unless the command is one that text follows.
pub fn parse(line: [u8], text: [u8]) -> Request {
  (command, rest) = split_command(utf8(line))
  match (command.upper_ascii()[..], rest) {
    ("STYLE", _) => :set_style(parse_style(rest))
    ("SOURCE", _) => :add_source(source.parse(rest))
    ("CORRECT", _) => :correct_source(source.parse(rest))
    ("CHAPTER", _) => {
      (number, _) = rest.cut_text("<<")
      :put_chapter(parse_chapter_number(number.trim()), chapter.parse(utf8(text)))
    }
    ("QUESTIONS", "") => :questions(none)
    ("QUESTIONS", _) => :questions(parse_chapter_number(rest))
    ("ANSWER", _) => {
      [place, key] = rest.words().list()[..] else fail Refusal(:bad, "an answer is: ANSWER 3.1 key")
      :answer(parse_place(place), source.parse_key(key))
    }
    ("FINISH", "") => :finish
    ("SAVE", "") => :save
    ("OPEN", "") => fail Refusal(:bad, "OPEN needs the code that SAVE gave")
    ("OPEN", _) => :open(rest)
    ("FORGET", "") => :forget
    ("QUIT", "") => :quit
    else => fail Refusal(:unknown, "the commands are {commands.join(", ")}")
  }
}

fn split_command(line: Str) -> (Str, Str) {
  command = line.words().first() else ""
  (command, line.trim().trim_prefix(command).trim())
}

fn utf8(bytes: [u8]) -> Str {
  bytes.utf8() else fail Refusal(:bad, "a request has to be UTF-8")
}

fn parse_style(name: Str) -> Style {
  Style.from_name(name.lower_ascii())
    else fail Refusal(:bad, "the styles are {Style.all.map(style => style.name).join(", ")}")
}

fn parse_chapter_number(text: Str) -> ChapterNumber {
  if text.parse_digits(10) is some(digits) and ChapterNumber.of(digits) is some(number) {
    return number
  }

  fail Refusal(:bad, "a chapter's number is 0 to {chapter.chapter_count - 1}")
}

fn parse_place(text: Str) -> Place {
  (number, after) = text.cut('.')
  if after?.parse_digits(10) is some(position) and 1 <= position <= chapter.max_citations {
    return Place { chapter: parse_chapter_number(number), index: position - 1 }
  }

  fail Refusal(:bad, "a citation is named by its chapter and position, as in 3.1")
}
