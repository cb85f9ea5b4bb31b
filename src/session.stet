// One writer's dialogue. Nothing here waits, so its tests need no network.
import ./draft { Draft }
import ./finish
import ./protocol { Request }
import ./questions
import ./revisions { Change }
import ./thesis { Thesis }

pub type Session { thesis: Thesis, draft: Draft }

pub fn Session.new() -> Session { Session { thesis: Thesis(), draft: Draft(Thesis()) } }

// Returns the reply, whose last line begins with OK.
pub fn Session.respond(edit self, take request: Request) -> Text {
  match take request {
    :set_style(style) => {
      @thesis.style = style
      @redraft(:style)
    }
    :add_source(source) => {
      id = @thesis.references.add(source)
      @redraft(:source(id))
    }
    :correct_source(source) => {
      id = @thesis.references.correct(source)
      @redraft(:source(id))
    }
    :put_chapter(number, chapter) => {
      @thesis.put_chapter(number, chapter)
      @redraft(:chapter(number))
    }
    :answer(place, key) => {
      @thesis.answer(place, key)
      @redraft(:answer)
    }
    :questions(number) => {
      places = @draft.open_questions().filter(place => number is none or place.chapter == number)
      questions.ask(@thesis, places) + @status()
    }
    :finish => finish.write(@thesis, @draft) + @status()
    :quit => "OK bye\n"
  }
}

// Brings the draft up to date, and says what changed.
fn Session.redraft(edit self, change: Change) -> Text {
  before = replace(edit @draft, Draft(@thesis))
  new_questions = @draft.open_questions()
    .filter(place => change == :chapter(place.chapter) or before.work_at(place) is not none)
  revisions.report(@thesis, before, @draft, change)
    + questions.ask(@thesis, new_questions)
    + @status()
}

fn Session.status(self) -> Text { "OK {@draft.open_questions().size} open\n" }
