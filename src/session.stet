// One writer's dialogue. Nothing here uses the network.
import cores
import server/listener
import ./draft { Draft }
import ./finish
import ./protocol { Request }
import ./questions
import ./refusal { Refusal }
import ./revisions { Change }
import ./thesis { Thesis }

pub type Session { thesis: Thesis, draft: Draft }

pub fn Session.new() -> Session { Session { thesis: Thesis(), draft: Draft(Thesis()) } }

// Returns the reply, whose last line begins with OK.
pub fn Session.respond(edit self, take request: Request) -> Text {
  match take request {
    :set_style(style) => {
      @thesis.style = style
      @redraft(:style)
    }
    :add_source(source) => {
      id = @thesis.references.add(source)
      @redraft(:source(id))
    }
    :correct_source(source) => {
      id = @thesis.references.correct(source)
      @redraft(:source(id))
    }
    :put_chapter(number, chapter) => {
      @thesis.put_chapter(number, chapter)
      @redraft(:chapter(number))
    }
    :answer(place, key) => {
      @thesis.answer(place, key)
      @redraft(:answer)
    }
    :questions(number) => {
      places = @draft.open_questions().filter(place => number is none or place.chapter == number)
      off_core(() => questions.ask(@thesis, places)) + @status()
    }
    :finish => off_core(() => finish.write(@thesis, @draft)) + @status()
    :quit => "OK bye\n"
  }
}

// Brings the draft up to date, and says what changed.
fn Session.redraft(edit self, change: Change) -> Text {
  before = replace(edit @draft, off_core(() => Draft(@thesis)))
  new_questions = @draft.open_questions()
    .filter(place => change == :chapter(place.chapter) or before.work_at(place) is not none)
  off_core(
    () => revisions.report(@thesis, before, @draft, change) + questions.ask(@thesis, new_questions)
  ) + @status()
}

fn Session.status(self) -> Text { "OK {@draft.open_questions().size} open\n" }

// Runs work on a helper thread, so that a large thesis doesn't hold up other writers.
fn off_core<R: Copy + Owned>(work: pure fn() -> R fails Refusal) -> R {
  cores.compute(() => work()) else fail listener.EndReason.aborted
}
