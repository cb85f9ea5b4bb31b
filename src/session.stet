// One writer's dialogue. Nothing here waits, so its tests need no network.
import ./protocol { Request }
import ./thesis { Thesis }

pub type Session { thesis: Thesis = Thesis() }

pub fn Session.new() -> Session { Session {} }

// Returns the reply, whose last line begins with OK.
pub fn Session.respond(edit self, take request: Request) -> Text {
  match take request {
    :add_source(source) => {
      _ = @thesis.references.add(source)
      "OK\n"
    }
    :put_chapter(number, chapter) => {
      @thesis.put_chapter(number, chapter)
      "OK\n"
    }
    :quit => "OK bye\n"
  }
}
