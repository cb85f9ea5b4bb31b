// Helpers for the tests that run the real main on a simulated network, clock and disk.
import server/scenarios { write_bytes }
import ./main

pub fn with_server(scenario: fn()) {
  scenarios.run(main.main, settings: ["--listen", "127.0.0.1:8090"], scenario)
}

// This one saves theses, in the folder "theses".
pub fn with_saving_server(scenario: fn()) {
  scenarios.run(main.main, settings: ["--listen", "127.0.0.1:8090", "--data", "theses"], scenario)
}

// Sends a request and its last line break on the named connection, which stays open, and returns
// the reply. Only a slow or failing disk should need more patience.
pub fn send(connection: Str, request: Str, patience: Duration = 1s) -> Text {
  send_raw(connection, "{request}\n", patience)
}

// Sends just this text, which may be part of a request or nothing, and returns what arrives.
pub fn send_raw(connection: Str, text: Str, patience: Duration = 1s) -> Text {
  write_bytes(connection, text, patience).bytes().utf8_lossy()
}
