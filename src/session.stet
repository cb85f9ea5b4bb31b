// One writer's dialogue. Nothing here waits, so its tests need no network.
import ./protocol { Request }
import ./references { References }

pub type Session { references: References = References() }

pub fn Session.new() -> Session { Session {} }

// Returns the reply, whose last line begins with OK.
pub fn Session.respond(edit self, take request: Request) -> Text {
  match take request {
    :add_source(source) => {
      _ = @references.add(source)
      "OK\n"
    }
    :quit => "OK bye\n"
  }
}
