// Helpers for the tests that hold a dialogue without a network.
import ./protocol
import ./refusal { Refusal }
import ./session { Session }

// A CHAPTER's text is all the lines after its first.
pub fn send(edit session: Session, request: Str) -> Text {
  (line, text) = request.cut('\n')
  session.respond(protocol.parse(line, text else "")) catch Refusal(refusal) { refusal.reply() }
}

pub fn session_with(sources: [Str]) -> Session {
  var session = Session()
  for source in sources {
    expect send(edit session, "SOURCE {source}") == "OK 0 open\n"
  }

  session
}

pub const kelp = "kelp | Smith, John | 2019 | Kelp"
pub const tides = "tides | Smith, John | 2019 | Tides"
pub const sand = "sand | Smith, Kate | 2019 | Sand"
