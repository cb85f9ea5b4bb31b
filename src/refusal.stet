// Why a request was refused. A refused request changes nothing.

pub type Code =
  | unknown    // There's no such command.
  | bad        // An argument is malformed.
  | missing    // There's no such source, citation or saved thesis.
  | exists     // Another source has that key, or this connection has a thesis.
  | duplicate  // That work is already in the reference list, under another key.
  | open       // A question has to be answered first.
  | limit      // The request or the thesis would be too large.
  | storage    // The server has no folder for saved theses, or its disk failed.

pub data Refusal { code: Code, reason: Text }

pub fn Refusal.new(code: Code, reason: Str) -> Refusal { Refusal { code, reason } }

pub fn Refusal.reply(self) -> Text { "ERR {@code.name} {@reason}\n" }
