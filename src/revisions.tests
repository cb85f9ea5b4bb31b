import ./books { Book }
import ./dialogue { kelp, sand, send, session_with, tides }
import ./model { Mention, Model, Script, Shelf, Step }
import ./session { Session }
import ./style { Style }

test "each newly cited source is reported with the earlier chapters that it affects" {
  var session = session_with([
    kelp,
    sand,
    "a | Lee | 2001 | Ice",
    "b | Lee | 2001 | Fog",
    "wu | Wu | 2001 | Salt",
  ])
  _ = send(edit session, "CHAPTER 1\n[@smith kelp] [@smith kelp]\n")
  _ = send(edit session, "CHAPTER 2\n[@lee ice]\n")
  _ = send(edit session, "CHAPTER 7\n[@smith kelp]\n")
  expect send(edit session, "CHAPTER 3\n[@smith sand; lee fog; wu; smith kelp]\n") == """
    REVISED a | Lee, 2001 | Lee, 2001b | 2
    REVISED kelp | Smith, 2019 | J. Smith, 2019 | 1 7
    AFFECTED b | 2
    AFFECTED sand | 1 7
    OK 0 open

    """
}

test "a source that isn't cited affects nothing until an answer cites it" {
  var session = session_with([kelp])
  _ = send(edit session, "CHAPTER 1\n[@smith kelp]\n")
  expect send(edit session, "SOURCE {tides}") == "OK 0 open\n"
  expect send(edit session, "CHAPTER 2\n[@smith]\n").starts_with("ASK 2.1")
  expect send(edit session, "ANSWER 2.1 tides")
    == "REVISED kelp | Smith, 2019 | Smith, 2019a | 1\nAFFECTED tides | 1\nOK 0 open\n"
}

test "a source affects the chapters whose questions it settles or raises" {
  var session = session_with([kelp])
  _ = send(edit session, "CHAPTER 1\n[@smith kelp]\n")
  _ = send(edit session, "CHAPTER 2\n[@smith tides]\n")
  expect send(edit session, "SOURCE {tides}")
    == "REVISED kelp | Smith, 2019 | Smith, 2019a | 1\nAFFECTED tides | 1 2\nOK 0 open\n"
  expect send(edit session, "SOURCE more | Smith, Kate | 2001 | More tides")
    .starts_with("REVISED kelp | Smith, 2019a | Smith, 2019 | 1\nAFFECTED more | 1 2\nASK 2.1")
}

test "a short form goes back when its rival is no longer cited, and follows the style" {
  var session = session_with([kelp, sand])
  _ = send(edit session, "CHAPTER 1\n[@smith kelp]\n")
  _ = send(edit session, "CHAPTER 2\n[@smith sand]\n")
  expect send(edit session, "CHAPTER 2\n")
    == "REVISED kelp | J. Smith, 2019 | Smith, 2019 | 1\nOK 0 open\n"
  expect send(edit session, "STYLE chicago")
    == "REVISED kelp | Smith, 2019 | Smith 2019 | 1\nOK 0 open\n"
}

test "a corrected source keeps its answers, and is matched by its new words" {
  var session = session_with([kelp, tides])
  _ = send(edit session, "CHAPTER 1\n[@smith]\n")
  _ = send(edit session, "ANSWER 1.1 kelp")
  _ = send(edit session, "CHAPTER 2\n[@smith 2019]\n")
  expect send(edit session, "CORRECT kelp | Smith, John | 2018 | Kelp") == """
    REVISED kelp | Smith, 2019 | Smith, 2018 | 1
    AFFECTED kelp | 1 2
    OK 0 open

    """
  expect send(edit session, "CHAPTER 3\n[@smith 2018]\n") == "OK 0 open\n"
  expect send(edit session, "CORRECT {sand}") == "ERR missing no source has the key sand\n"
  expect send(edit session, "CORRECT kelp | Smith, J. | 2019 | Tides").starts_with("ERR duplicate")
  expect send(edit session, "FINISH").contains("CHAPTER 2 1\n(Smith, 2019)\n")
}

test "a correction that only shows in a sentence affects just those chapters" {
  var session = session_with(["reef | Lee & Park | 2020 | Reefs"])
  _ = send(edit session, "CHAPTER 1\n[@reef]\n")
  _ = send(edit session, "CHAPTER 2\n[@+reef]\n")
  expect send(edit session, "CORRECT reef | Lee; Park | 2020 | Reefs")
    == "AFFECTED reef | 2\nOK 0 open\n"
  expect send(edit session, "CORRECT reef | Lee; Park | 2020 | Corals") == "OK 0 open\n"
  expect send(edit session, "CORRECT reef | Lee; Park | 2021 | Corals")
    == "REVISED reef | Lee & Park, 2020 | Lee & Park, 2021 | 1 2\nAFFECTED reef | 1 2\nOK 0 open\n"
}

test "a new source also affects a work that only shared its rival's letters" {
  var session = session_with([
    "team | Smith, John; Lee; Wu | 2019 | Ice",
    "body | Smith et al. | 2019 | Fog",
    sand,
  ])
  _ = send(edit session, "CHAPTER 1\n[@body]\n")
  _ = send(edit session, "CHAPTER 2\n[@team]\n")
  expect send(edit session, "CHAPTER 3\n[@sand]\n").ends_with("AFFECTED sand | 1 2\nOK 0 open\n")
}

test "a new source isn't blamed for a form that it neither was nor is like" {
  var session = session_with([
    "team | Smith, John; Lee; Wu | 2019 | Ice",
    "again | Smith, John; Lee; Wu | 2019 | Snow",
    "body | Smith et al. | 2019 | Fog",
    sand,
  ])
  _ = send(edit session, "CHAPTER 1\n[@team; sand]\n")
  expect send(edit session, "CHAPTER 2\n[@again; body]\n") == """
    REVISED team | J. Smith et al., 2019 | J. Smith et al., 2019a | 1
    AFFECTED again | 1
    OK 0 open

    """
}

test "a new source isn't blamed for keeping another new one from a clash" {
  var session = session_with([
    "team | Smith, John; Lee; Wu | 2019 | Ice",
    "again | Smith, John; Lee; Wu | 2019 | Snow",
    "body | Smith et al. | 2019 | Fog",
    sand,
  ])
  _ = send(edit session, "CHAPTER 1\n[@body]\n")
  _ = send(edit session, "CHAPTER 2\n[@team]\n")
  expect send(edit session, "CHAPTER 2\n[@again; sand]\n")
    == "REVISED body | Smith et al., 2019b | Smith et al., 2019 | 1\nOK 0 open\n"
}

// ## The reports in drawn dialogues

// The short forms that these works get in a new session, which has nothing to report.
fn forms_of(style: Style, cited: Map<Text, Book>) -> Map<Text, Text> {
  books.finish_with(style, cited).forms
}

// The earlier chapters of each work whose short form changed, in the bibliography's order.
fn revised_chapters(before: Model, after: Model, step: Step) -> Map<Text, List<Int>> {
  old_forms = forms_of(before.style, before.cited_books())
  now = books.finish_with(after.style, after.cited_books())
  meant = before.meanings()
  var revised = Map<Text, List<Int>>()
  for key, _ in now.entries {
    for place, meaning in after.meanings() {
      if step is :put_chapter(sent, _) and sent == place.0 { continue }
      if meaning == key and meant[place] == key and old_forms[key] != now.forms[key] {
        revised.get_or_insert(key, []).push_unique(place.0)
      }
    }
  }

  revised
}

fn affected_chapters(reply: Str) -> Map<Text, List<Int>> {
  var affected = Map<Text, List<Int>>()
  for line in reply.lines() {
    (key, numbers) = (line.strip_prefix("AFFECTED ") else continue).cut_text(" | ")
    expect not affected.has(key)
    affected[key] = (numbers else "").words().map(word => word.to_int() else panic("a number"))
  }

  affected
}

// A source that's added or corrected affects each chapter that would now come back differently.
fn expect_source_reported(reply: Str, key: Str, before: Model, after: Model) {
  old_forms = forms_of(before.style, before.cited_books())
  new_forms = forms_of(after.style, after.cited_books())
  meant = before.meanings()
  var changed = Map<Text, List<Int>>()
  for place, meaning in after.meanings() {
    if meant[place] != meaning or (meaning is some(work) and old_forms[work] != new_forms[work]) {
      changed.get_or_insert(key, []).push_unique(place.0)
    }
  }

  expect affected_chapters(reply) == changed
}

// Whether these works' first authors share a surname, and citing the later revises the earlier.
fn clash(style: Style, earlier: Book, later: Book) -> Bool {
  alone = forms_of(style, Map.of_pairs([("k0", earlier)]))
  both = forms_of(style, Map.of_pairs([("k0", earlier), ("k1", later)]))
  earlier.first.surname == later.first.surname and alone["k0"] != both["k0"]
}

const letters = ascii_set_where(c => c is 'a'..='z')

fn share_letters(forms: Map<Text, Text>, a: Str, b: Str) -> Bool {
  forms.get(a)?.trim_chars(letters) == forms[b].trim_chars(letters)
}

fn expect_newly_cited_reported(
  reply: Str,
  revised: Map<Text, List<Int>>,
  before: Model,
  after: Model,
) {
  (style, was_cited, cited) = (after.style, before.cited_books(), after.cited_books())
  affected = affected_chapters(reply)

  // Only a new source is blamed, and only where a work that begins with the same name was revised.
  for key, chapters in affected {
    expect cited.has(key) and not was_cited.has(key)
    name = cited[key].first.surname.cut(' ').0
    for number in chapters {
      expect revised.any(
        (work, numbers) => numbers.has(number) and cited[work].first.surname.starts_with(name)
      )
    }
  }

  // It's blamed for a revised form by an author of its name that would differ without it. It's also
  // blamed for one that shares its letters, before or after, with it or a work that it clashes
  // with.
  (old_forms, new_forms) = (forms_of(style, was_cited), forms_of(style, cited))
  for key, book in cited {
    if was_cited.has(key) { continue }
    var without = copy cited
    _ = without.swap_remove(key)
    rivals = cited.keys().filter(other => other == key or clash(style, cited[other], book))
    for work, numbers in revised {
      is_needed = cited[work].first.surname == book.first.surname
        and forms_of(style, without)[work] != new_forms[work]
      if is_needed
          or rivals.any(
            it => share_letters(old_forms, it, work) or share_letters(new_forms, it, work)
          ) {
        expect numbers.all(number => affected.get(key)?.has(number) == true)
      }
    }
  }

  // If no work was dropped, then the new ones explain every revision between them.
  if was_cited.all((key, _) => cited.has(key)) {
    expect Set.of(affected.values().flat_map(it => it))
      == Set.of(revised.values().flat_map(it => it))
  }
}

fn expect_reports(shelf: Shelf, steps: [Step]) {
  var session = Session(), plain = Model { shelf }
  for step in steps {
    before = copy plain
    reply = send(edit session, plain.take_step(step).request)

    old_forms = forms_of(before.style, before.cited_books())
    new_forms = forms_of(plain.style, plain.cited_books())
    revised = revised_chapters(before, plain, step)
    expect reply.lines().filter(line => line.starts_with("REVISED ")).join("\n")
      == revised
        .map((key, numbers) => {
          chapters = numbers.map(number => "{number}").join(" ")
          "REVISED {key} | {old_forms[key]} | {new_forms[key]} | {chapters}"
        })
        .join("\n")

    match step {
      :set_style(_) | :resend_chapter(_) | :switch_plus(_) => expect not reply.contains("AFFECTED")
      :add_source(slot) | :correct_source(slot, _) =>
        expect_source_reported(reply, "k{slot}", before, plain)
      :put_chapter(_, _) | :answer(_, _, _) =>
        expect_newly_cited_reported(reply, revised, before, plain)
    }
  }
}

test "every request is reported with the earlier chapters that it changes" (script: Script) {
  expect_reports(script.shelf, script.steps())
}

// Where a book is cited: in an earlier chapter, or in one of the two versions of chapter 3.
type Role = added | in_first | in_second | dropped

test "a replaced chapter that drops some works and cites several new ones is reported" (
  style: Style,
  shelf: Shelf,
  roles: [Role; 6],
) {
  var steps = [Step.set_style(style)] + List.filled_by(6, slot => Step.add_source(slot))
  for (number, role) in [(1, Role.in_first), (2, :in_second), (3, :dropped), (3, :added)] {
    slots = List.filled_by(6, slot => slot).filter(slot => roles[slot] == role)
    steps.push(:put_chapter(number, slots.map(slot => Mention { slot, habit: :key })))
  }

  expect_reports(shelf, steps)
}
