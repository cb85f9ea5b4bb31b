// A slow, plain model of a dialogue, written from README.md and NOTES.md. It says which requests
// are refused and which work each citation means, and shares no code with the server.
import ./books { Book }
import ./people { Person }
import ./style { Style }

// The writer has a few books on her shelf, which she may cite before she submits them.
pub type Shelf = [Book; 6]
type Slot = Int where 0 <= it < 6
type Number = Int where 0 <= it < 4

// The words that she cites a book by.
pub type Habit =
  | key
  | surname
  | surname_and_title
  | everything
  | part_of_surname
  | title
  | last_author

pub data Mention {
  slot: Slot,
  habit: Habit,
  shares_marker: Bool = false,
  has_page: Bool = false,
  has_plus: Bool = false,  // This only counts at the start of a marker.
}

type Mentions = List<Mention> where it.size <= 6

pub type Step =
  | set_style(Style)
  | add_source(Slot)
  | correct_source(Slot, Book)
  | put_chapter(Number, Mentions)
  | resend_chapter(Number)
  | switch_plus(Number)
  | answer(Number, Number, Slot)

pub type Steps = List<Step> where it.size <= 16

// A dialogue that begins with some of the sources and three chapters, so that its steps matter.
pub data Script { shelf: Shelf, held_back: Number, chapters: [Mentions; 3], rest: Steps }

pub fn Script.steps(self) -> List<Step> {
  List.filled_by(@shelf.size - @held_back, slot => Step.add_source(slot))
    + List.filled_by(3, number => Step.put_chapter(number, @chapters[number]))
    + @rest
}

pub data Cited {
  rough: Text,
  locator: Text,
  shares_marker: Bool,
  has_plus: Bool,
  answer: Text? = none,
}

pub data Model {
  shelf: Shelf,
  style: Style = :apa,
  listed: Map<Text, Book> = Map(),
  chapters: [List<Cited>; 4] = [[], [], [], []],
}

// A request, and the code that it has to be refused with, if any, or else its LOST lines.
pub data Turn { request: Text, refusal: Text? = none, lost: List<Text> = [] }

pub fn Model.take_step(edit self, step: Step) -> Turn {
  match step {
    :set_style(style) => {
      @style = style
      Turn { request: "STYLE {style.name}" }
    }
    :add_source(slot) => {
      request = "SOURCE {@shelf[slot].line("k{slot}")}"
      if @listed.has("k{slot}") { return Turn { request, refusal: "exists" } }
      Turn { request, refusal: @list(slot, @shelf[slot]) }
    }
    :correct_source(slot, book) => {
      request = "CORRECT {book.line("k{slot}")}"
      if not @listed.has("k{slot}") { return Turn { request, refusal: "missing" } }
      Turn { request, refusal: @list(slot, book) }
    }
    :put_chapter(number, mentions) =>
      @put_chapter(number, mentions.map(mention => cite(mention, @shelf[mention.slot])))
    :resend_chapter(number) => @put_chapter(number, copy @chapters[number])
    :switch_plus(number) =>
      @put_chapter(number, @chapters[number].map(it => Cited { ..it, has_plus: not it.has_plus }))
    :answer(number, index, slot) => {
      request = "ANSWER {number}.{index + 1} k{slot}"
      if not @listed.has("k{slot}") or index >= @chapters[number].size {
        return Turn { request, refusal: "missing" }
      }

      @chapters[number][index].answer = "k{slot}"
      Turn { request }
    }
  }
}

fn Model.put_chapter(edit self, number: Number, take cited: List<Cited>) -> Turn {
  var turn = Turn { request: "CHAPTER {number}\n{rough_text(cited)}" }
  if without_plus(rough_text(cited)) == without_plus(rough_text(@chapters[number])) {
    for at, sent in cited { @chapters[number][at].has_plus = sent.has_plus }
    return turn
  }

  (old_settings, new_settings) = (settings_of(@chapters[number]), settings_of(cited))
  for at, earlier in @chapters[number] {
    key = earlier.answer else continue
    setting = old_settings[at]
    if old_settings.count(it => it == setting) == 1
        and new_settings.count(it => it == setting) == 1 {
      cited[new_settings.find(setting) else panic("it's there once")].answer = key
    } else {
      turn.lost.push("LOST {number}.{at + 1} | {earlier.rough.words().list().join(" ")} | {key}")
    }
  }

  @chapters[number] = cited
  turn
}

pub fn without_plus(text: Str) -> Text { text.replace("[@+", "[@") }

// The only word of text is the "See" before each marker, so it's enough to count them.
fn settings_of(chapter: [Cited]) -> List<(Int, List<Text>, Int)> {
  List.filled_by(chapter.size, at => {
    before = 1 + chapter[1..at + 1].count(cited => not cited.shares_marker)
    after = chapter[at + 1..].count(cited => not cited.shares_marker)
    (min(before, 5), words_in(chapter[at].rough.replace(".", " ")), min(after, 5))
  })
}

fn Model.list(edit self, slot: Slot, book: Book) -> Text? {
  if @listed.any((key, other) => key != "k{slot}" and is_same(book, other)) { return "duplicate" }
  @listed["k{slot}"] = book
  @shelf[slot] = book
  none
}

fn is_same(a: Book, b: Book) -> Bool {
  words_in(a.title.text) == words_in(b.title.text)
    and a.year() == b.year()
    and a.others.size == b.others.size
    and every at, person in a.authors() {
      could_be(person, b.authors()[at]) or could_be(b.authors()[at], person)
    }
}

fn could_be(vague: Person, exact: Person) -> Bool {
  vague.surname == exact.surname and exact.given.starts_with(vague.given.trim_suffix("."))
}

fn cite(mention: Mention, book: Book) -> Cited {
  rough: Text = match mention.habit {
    :key => "k{mention.slot}"
    :surname => book.first.surname
    :surname_and_title => "{book.first.surname} {book.title.text}"
    :everything => "{book.year()} {book.title.text} {book.first.given} {book.first.surname}"
    :part_of_surname => "{words_in(book.first.surname).last() else ""} k{mention.slot}"
    :title => book.title.text
    :last_author => "{book.authors()[book.others.size].surname} {book.year()}"
  }

  Cited {
    rough,
    locator: if mention.has_page { "p. {mention.slot}" } else { "" },
    shares_marker: mention.shares_marker,
    has_plus: mention.has_plus,
  }
}

fn markers_in(chapter: [Cited]) -> List<List<Cited>> {
  var markers = List<List<Cited>>()
  for at, cited in chapter {
    if at == 0 or not cited.shares_marker { markers.push([]) }
    markers[markers.size - 1].push(cited)
  }

  markers
}

fn Cited.page(self, separator: Str) -> Text {
  if @locator.is_empty() { "" } else { "{separator}{@locator}" }
}

fn rough_text(chapter: [Cited]) -> Text {
  var text = ""
  for marker in markers_in(chapter) {
    citations = marker.map(cited => cited.rough + cited.page(" | "))
    text += "See [@{if marker[0].has_plus { "+" } else { "" }}{citations.join("; ")}].\n"
  }

  text
}

// `forms` has each work as it's written in parentheses. No name here has an "&" of its own.
pub fn Model.finished_text(self, chapter: [Cited], forms: Map<Text, Text>) -> Text {
  var text = ""
  for marker in markers_in(chapter) {
    text += if marker[0].has_plus { "See " } else { "See (" }
    for at, cited in marker {
      form = forms[@meaning(cited) else panic("no question is open")]
      if not marker[0].has_plus {
        text += "{form}{cited.page(", ")}{if at == marker.size - 1 { ")" } else { "; " }}"
        continue
      }

      (names, date) = form.cut_last(' ')
      text += "{names.trim_suffix(",").replace("&", "and")} ({date else ""}{cited.page(", ")})"
      if at < marker.size - 2 { text += ", " }
      if at == marker.size - 2 {
        text += if at > 0 and @style is not :harvard { ", and " } else { " and " }
      }
    }

    text += ".\n"
  }

  text
}

fn words_in(text: Str) -> List<Text> {
  text.lower_ascii().replace(".", "").replace("'", "").words().map(word => copy word)
}

fn title_words(book: Book) -> List<Text> {
  parts = words_in(book.title.text.replace("'", " "))
  words_in(book.title.text) + parts.filter(part => part.size >= 2)
}

fn names_of(people: [Person]) -> Text {
  people.map(it => "{it.surname} {it.given} {it.given.first_bytes(1)}").join(" ")
}

fn other_words(key: Str, book: Book) -> List<Text> {
  joiners = ["", "and", "and et al"][min(book.others.size, 2)]
  words_in("{key} {book.year()} {names_of(book.authors())} {joiners}")
}

// The keys of the books that have all these words.
fn Model.having(self, rough: [Text]) -> List<Text> {
  @listed.keys().filter(key => {
    all = title_words(@listed[key]) + other_words(key, @listed[key])
    rough.all(word => all.has(word))
  })
}

// The key of the work that a citation means, or none if the server has to ask.
pub fn Model.meaning(self, cited: Cited) -> Text? {
  if cited.answer is some(key) { return key }

  rough = words_in(cited.rough)
  [key] = @having(rough)[..] else return none
  book = @listed[key]
  remaining = rough.filter(word => word is not "of" | "the" or other_words(key, book).has(word))
  if @having(remaining) != [key] { return none }

  surname = words_in(book.first.surname)
  elsewhere = title_words(book) + words_in("{names_of(book.others)} and et al of")
  is_named = surname.all(word => rough.has(word))
    or surname.any(word => rough.has(word) and not elsewhere.has(word))

  // A co-author's given name needs her surname. No title here has an initial or a year.
  own = words_in(names_of([book.first]))
  has_stray = rough.any(word => {
    bearers = book.others.filter(it => words_in("{it.given} {it.given.first_bytes(1)}").has(word))
    surnames = words_in(bearers.map(it => it.surname).join(" ")).filter(it => not own.has(it))
    not own.has(word) and not bearers.is_empty() and not surnames.any(it => rough.has(it))
  })

  if rough == [key] or (is_named and not has_stray) { key } else { none }
}

// What each citation means, by its chapter's number and its position from 1.
pub fn Model.meanings(self) -> Map<(Int, Int), Text?> {
  var meanings = Map<(Int, Int), Text?>()
  for number, chapter in @chapters {
    for at, cited in chapter { meanings[(number, at + 1)] = @meaning(cited) }
  }

  meanings
}

pub fn Model.cited_books(self) -> Map<Text, Book> {
  Map.of(@meanings().values().filter_map(key => key), key => (key, @listed[key]))
}
