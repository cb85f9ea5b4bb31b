// One writer's dialogue. Nothing here waits, so its tests need no network.
import ./chapter { ChapterNumber }
import ./draft { Draft }
import ./finish
import ./protocol { Request }
import ./questions
import ./thesis { Thesis }

pub type Session { thesis: Thesis, draft: Draft }

pub fn Session.new() -> Session { Session { thesis: Thesis(), draft: Draft(Thesis()) } }

// Returns the reply, whose last line begins with OK.
pub fn Session.respond(edit self, take request: Request) -> Text {
  match take request {
    :set_style(style) => {
      @thesis.style = style
      @redraft()
    }
    :add_source(source) => {
      _ = @thesis.references.add(source)
      @redraft()
    }
    :put_chapter(number, chapter) => {
      @thesis.put_chapter(number, chapter)
      @redraft(sent: number)
    }
    :answer(place, key) => {
      @thesis.answer(place, key)
      @redraft()
    }
    :questions(number) => {
      places = @draft.open_questions().filter(place => number is none or place.chapter == number)
      questions.ask(@thesis, places) + @status()
    }
    :finish => finish.write(@thesis, @draft) + @status()
    :quit => "OK bye\n"
  }
}

// Brings the draft up to date, and says what changed. `sent` is the chapter that just arrived.
fn Session.redraft(edit self, sent: ChapterNumber? = none) -> Text {
  before = replace(edit @draft, Draft(@thesis))
  new_questions = @draft.open_questions()
    .filter(place => place.chapter == sent or before.work_at(place) is not none)
  questions.ask(@thesis, new_questions) + @status()
}

fn Session.status(self) -> Text { "OK {@draft.open_questions().size} open\n" }
