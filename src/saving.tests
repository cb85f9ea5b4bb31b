// These tests run the real main on a simulated network, clock and disk.
import server/scenarios { count_writes_containing, kill, power_loss, start, write_bytes }
import ./main

with scenarios

fn with_server(scenario: fn()) {
  scenarios.run(main.main, settings: ["--listen", "127.0.0.1:8090", "--data", "theses"], scenario)
}

// Sends a request on the named connection, which stays open, and returns its reply.
fn send(connection: Str, request: Str) -> Text {
  write_bytes(connection, "{request}\n", 1m).bytes().utf8_lossy()
}

const options = """
  OPTION kelp | Smith, John | 2019 | Kelp forests
  OPTION tides | Smith, John | 2019 | Tides
  """

const prose = "The cold water feeds the beds, and kelp grows fast [@smith] in the long days"

// Begins a thesis with one question open.
fn begin(connection: Str) {
  expect send(connection, "SOURCE kelp | Smith, John | 2019 | Kelp forests") == "OK 0 open\n"
  expect send(connection, "SOURCE tides | Smith, John | 2019 | Tides") == "OK 0 open\n"
  expect send(connection, "CHAPTER 1\n{prose} of early summer.\n.").ends_with("OK 1 open\n")
}

fn save_code(connection: Str) -> Text {
  reply = send(connection, "SAVE")
  expect reply.starts_with("SAVED ")
  reply.lines()[0].trim_prefix("SAVED ")
}

test "a saved thesis comes back after a crash, with the changes since SAVE" {
  with_server(() => {
    begin("ann")
    code = save_code("ann")
    expect code.size == 32 and code.bytes.all(c => c.is_letter() or c.is_digit())
    expect send("ann", "SAVE") == "SAVED {code}\nOK 1 open\n"
    expect send("ann", "ANSWER 1.1 kelp") == "OK 0 open\n"
    if each(true, false) { kill() } else { power_loss() }
    start([])

    expect send("back", "OPEN {code}") == "THESIS apa | 2 | 1\nOK 0 open\n"
    expect send("back", "FINISH") == """
      CHAPTER 1 1
      {prose.replace("[@smith]", "(Smith, 2019)")} of early summer.
      BIBLIOGRAPHY 1
      Smith, J. (2019). Kelp forests.
      OK 0 open

      """
    expect send("back", "SAVE") == "SAVED {code}\nOK 0 open\n"
    expect send("back", "CHAPTER 2\nTides turn [@smith tides].\n.")
      == "REVISED kelp | Smith, 2019 | Smith, 2019a | 1\nAFFECTED tides | 1\nOK 0 open\n"
    expect send("back", "CHAPTER 1\nStorms matter [@smith]. {prose} of late summer.\n.")
      == "ASK 1.1 | line 1 | smith | 2 sources fit\n{options}\nOK 1 open\n"
    power_loss()
    start([])

    expect send("again", "OPEN {code}")
      == "THESIS apa | 2 | 1 2\nASK 1.1 | line 1 | smith | 2 sources fit\n{options}\nOK 1 open\n"
  })
}

test "OPEN needs a connection with no thesis, and then the exact code" {
  with_server(() => {
    expect send("ann", "STYLE chicago") == "OK 0 open\n"
    code = save_code("ann")
    _ = send("bea", each("SOURCE k | Lee | 2001 | Ice", "CHAPTER 0\nText\n.", "SAVE"))
    expect send("bea", "OPEN {code}").starts_with("ERR exists ")
    expect send("bea", "OPEN nope").starts_with("ERR exists ")

    for wrong in [copy code[1..], "{code}0", "{code} x", "../theses", ".", "x".repeat(8_000)] {
      expect send("cy", "OPEN {wrong}") == "ERR missing no thesis has that code\n"
    }

    expect send("cy", "OPEN").starts_with("ERR bad ")
    expect send("cy", "STYLE harvard") == "OK 0 open\n"
    expect send("cy", "open {code}") == "THESIS chicago | 0 | -\nOK 0 open\n"
  })
}

test "an unsaved thesis is never written, and a code never is" {
  with_server(() => {
    since = scenarios.checkpoint()
    begin("ann")
    expect count_writes_containing("cold water") == 0
    code = save_code("ann")
    expect count_writes_containing("cold water") == 1
    expect count_writes_containing(code) == 0 and since.places_reached(code).is_empty()
    expect save_code("bea") != code
  })
}
