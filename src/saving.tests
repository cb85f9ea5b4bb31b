// These tests run the real main on a simulated network, clock and disk.
import codec
import sha256
import tasks
import server/scenarios {
  close, count_files_containing, count_writes_containing, kill, power_loss, read_file,
  read_file_bytes, remove_file, set_disk_fault, start, write_bytes, write_bytes_until, write_file,
}
import ./server { send, with_saving_server }

with scenarios

const options = """
  OPTION kelp | Smith, John | 2019 | Kelp forests
  OPTION tides | Smith, John | 2019 | Tides
  """

const prose = "The cold water feeds the beds, and kelp grows fast [@smith] in the long days"

// Begins a thesis with one question open.
fn begin(connection: Str) {
  expect send(connection, "SOURCE kelp | Smith, John | 2019 | Kelp forests") == "OK 0 open\n"
  expect send(connection, "SOURCE tides | Smith, John | 2019 | Tides") == "OK 0 open\n"
  expect send(connection, "CHAPTER 1\n{prose} of early summer.\n.").ends_with("OK 1 open\n")
}

fn save_code(connection: Str) -> Text {
  reply = send(connection, "SAVE")
  expect reply.starts_with("SAVED ")
  reply.lines()[0].trim_prefix("SAVED ")
}

test "a saved thesis comes back after a crash, with the changes since SAVE" {
  with_saving_server(() => {
    begin("ann")
    code = save_code("ann")
    expect code.size == 32 and code.bytes.all(c => c.is_letter() or c.is_digit())
    expect send("ann", "SAVE") == "SAVED {code}\nOK 1 open\n"
    expect send("ann", "ANSWER 1.1 kelp") == "OK 0 open\n"
    if each(true, false) { kill() } else { power_loss() }
    start([])

    expect send("back", "OPEN {code}") == "THESIS apa | 2 | 1\nOK 0 open\n"
    expect send("back", "FINISH") == """
      CHAPTER 1 1
      {prose.replace("[@smith]", "(Smith, 2019)")} of early summer.
      BIBLIOGRAPHY 1
      Smith, J. (2019). Kelp forests.
      OK 0 open

      """
    expect send("back", "SAVE") == "SAVED {code}\nOK 0 open\n"
    expect send("back", "CHAPTER 2\nTides turn [@smith tides].\n.")
      == "REVISED kelp | Smith, 2019 | Smith, 2019a | 1\nAFFECTED tides | 1\nOK 0 open\n"
    expect send("back", "CHAPTER 1\nStorms matter [@smith]. {prose} of late summer.\n.")
      == "ASK 1.1 | line 1 | smith | 2 sources fit\n{options}\nOK 1 open\n"
    power_loss()
    start([])

    expect send("again", "OPEN {code}")
      == "THESIS apa | 2 | 1 2\nASK 1.1 | line 1 | smith | 2 sources fit\n{options}\nOK 1 open\n"
  })
}

test "names in a sentence come back after a restart, with their answers and letters" {
  with_saving_server(() => {
    begin("ann")
    _ = send("ann", "CHAPTER 1\nAs [@+smith kelp | p. 12] shows, but [@+smith] disagrees.\n.")
    expect send("ann", "ANSWER 1.2 tides")
      == "REVISED kelp | Smith, 2019 | Smith, 2019a | 1\nAFFECTED tides | 1\nOK 0 open\n"
    finished = send("ann", "FINISH")
    expect finished.lines()[1] == "As Smith (2019a, p. 12) shows, but Smith (2019b) disagrees."
    code = save_code("ann")
    close("ann")
    kill()
    start([])
    expect send("ann", "OPEN {code}") == "THESIS apa | 2 | 1\nOK 0 open\n"
    expect send("ann", "FINISH") == finished

    _ = send("ann", "SOURCE sand | Smith, Kate | 2018 | Sand")
    _ = send("ann", "CHAPTER 2\nSo does [@+smith sand].\n.")
    expect send("ann", "FINISH").lines()[1..4] == [
      "As J. Smith (2019a, p. 12) shows, but J. Smith (2019b) disagrees.",
      "CHAPTER 2 1",
      "So does K. Smith (2018).",
    ]
  })
}

test "OPEN needs a connection with no thesis, and then the exact code" {
  with_saving_server(() => {
    expect send("ann", "STYLE chicago") == "OK 0 open\n"
    code = save_code("ann")
    _ = send("bea", each("SOURCE k | Lee | 2001 | Ice", "CHAPTER 0\nText\n.", "SAVE"))
    expect send("bea", "OPEN {code}").starts_with("ERR exists ")
    expect send("bea", "OPEN nope").starts_with("ERR exists ")

    for wrong in [copy code[1..], "{code}0", "{code} x", "../theses", ".", "x".repeat(8_000)] {
      expect send("cy", "OPEN {wrong}") == "ERR missing no thesis has that code\n"
    }

    expect send("cy", "OPEN").starts_with("ERR bad ")
    expect send("cy", "STYLE harvard") == "OK 0 open\n"
    expect send("cy", "open {code}") == "THESIS chicago | 0 | -\nOK 0 open\n"
  })
}

test "an unsaved thesis is never written, and a code never is" {
  with_saving_server(() => {
    since = scenarios.checkpoint()
    begin("ann")
    expect count_writes_containing("cold water") == 0
    code = save_code("ann")
    expect count_writes_containing("cold water") == 1
    expect count_writes_containing(code) == 0 and since.places_reached(code).is_empty()
    expect save_code("bea") != code
  })
}

test "FORGET deletes the saved thesis for good, and the connection goes on with it" {
  with_saving_server(() => {
    begin("first")
    code = save_code("first")
    _ = send("ann", "OPEN {code}")
    expect count_files_containing("cold water") == 1
    expect send("ann", "FORGET") == "OK 1 open\n"
    expect send("ann", "QUESTIONS").starts_with("ASK 1.1 ")
    expect send("ann", "FORGET") == "ERR missing this thesis isn't saved\n"
    expect send("ann", "CHAPTER 2\nA secret\n.") == "OK 1 open\n"
    expect send("first", "STYLE harvard") == "BYE opened elsewhere\n"
    expect count_files_containing("cold water") == 0 and count_writes_containing("A secret") == 0

    new_code = save_code("ann")
    expect send("bea", "OPEN {code}").starts_with("ERR missing ")
    power_loss()
    start([])
    expect send("cy", "OPEN {code}").starts_with("ERR missing ")
    expect send("cy", "OPEN {new_code}").starts_with("THESIS apa | 2 | 1 2\n")
  })
}

// ## Several connections

test "the latest OPEN wins, whatever the earlier connection sends next" {
  with_saving_server(() => {
    begin("first")
    code = save_code("first")
    opened = "THESIS apa | 2 | 1\nASK 1.1 | line 1 | smith | 2 sources fit\n{options}\nOK 1 open\n"
    expect send("second", "OPEN {code}") == opened
    if each(true, false) { close("second") }

    request = each(
      "STYLE harvard",
      "CHAPTER 1\n.",
      "ANSWER 9.9 k",
      "FINISH",
      "SAVE",
      "OPEN {code}",
      "FORGET",
      "TYPO",
      "QUIT",
    )
    reply = write_bytes("first", "{request}\nSTYLE chicago\n", 1m)
    expect reply.bytes() == "BYE opened elsewhere\n" and reply.is_closed()
    expect send("third", "OPEN {code}") == opened
  })
}

test "neither a refused OPEN nor an earlier connection's end takes a thesis from its holder" {
  with_saving_server(() => {
    code = save_code("first")
    _ = send("second", "OPEN {code}")
    close("first")
    begin("other")
    expect send("other", "OPEN {code}").starts_with("ERR exists ")
    expect send("second", "STYLE harvard") == "OK 0 open\n"
  })
}

test "a change that races an OPEN either gets OK and is seen, or gets BYE and isn't made" {
  with_saving_server(() => {
    code = save_code("first")
    if each(true, false) { set_disk_fault(:slow(20ms)) }
    (changed, opened) = simulate(
      only: [],
      () => tasks.all(
        () => send("first", "STYLE harvard", 1m),
        () => send("second", "OPEN {code}", 1m),
      ),
    )

    expect changed == "OK 0 open\n" or changed == "BYE opened elsewhere\n"
    style = if changed == "OK 0 open\n" { "harvard" } else { "apa" }
    expect opened == "THESIS {style} | 0 | -\nOK 0 open\n"
    expect send("second", "CHAPTER 3\nText\n.") == "OK 0 open\n"
    expect send("third", "OPEN {code}") == "THESIS {style} | 0 | 3\nOK 0 open\n"
  })
}

test "when several connections open a thesis and add to it at once, every OK is kept" {
  with_saving_server(() => {
    code = save_code("first")
    replies = simulate(only: [], () => tasks.map_index(3, i => {
      write_bytes_until("writer-{i}", "OPEN {code}\nCHAPTER {i}\nText\n.\n", 1m, reply => {
        reply.is_closed() or reply.bytes().utf8_lossy().count("OK") == 2
      })
        .bytes()
        .utf8_lossy()
    }))

    kept = [0, 1, 2].filter(i => replies[i].ends_with("OK 0 open\nOK 0 open\n"))
    expect kept.size + replies.count(it => it.ends_with("OK 0 open\nBYE opened elsewhere\n")) == 3
    expect send("last", "OPEN {code}")
      == "THESIS apa | 0 | {kept.map(i => "{i}").join(" ")}\nOK 0 open\n"
  })
}

test "writers who save at once get back only their own theses" {
  with_saving_server(() => {
    codes = simulate(only: [], () => tasks.map_index(3, i => {
      code = save_code("writer-{i}")
      expect send("writer-{i}", "CHAPTER {i}\nText\n.") == "OK 0 open\n"
      code
    }))

    for i, code in codes {
      expect send("reader-{i}", "OPEN {code}") == "THESIS apa | 0 | {i}\nOK 0 open\n"
    }
  })
}

test "of a FORGET and an OPEN at once, just one is accepted" {
  with_saving_server(() => {
    code = save_code("first")
    if each(true, false) { set_disk_fault(:slow(20ms)) }
    (forgot, opened) = simulate(
      only: [],
      () => tasks.all(() => send("first", "FORGET", 1m), () => send("second", "OPEN {code}", 1m)),
    )

    if forgot == "OK 0 open\n" {
      expect opened.starts_with("ERR missing ")
    } else {
      expect forgot == "BYE opened elsewhere\n" and opened.starts_with("THESIS ")
    }

    expect send("third", "OPEN {code}") == opened
  })
}

// ## Crashes and a bad disk

// Where the thesis with this code is saved.
fn file_of(code: Str) -> Text { "theses/{codec.hex(sha256.sha256(code))}" }

fn is_ok(reply: Str) -> Bool { reply.lines().last()?.starts_with("OK ") == true }

// Each of these changes what FINISH returns. The long chapter has the file written afresh.
const changes: List<Text> = [
  "ANSWER 1.1 tides",
  "CHAPTER 1\nNow [@kelp]. {prose} of late summer.\n.",
  "CORRECT tides | Lee, Ann | 2001 | Tides",
  "CHAPTER 2\n{"-".repeat(70_000)}\n.",
  "STYLE chicago",
]

// What FINISH returns after the first `count` changes, on a connection that never saves.
fn finished_after(count: Int) -> Text {
  connection = "unsaved-{count}"
  begin(connection)
  for change in changes.first_items(count) { expect is_ok(send(connection, change)) }
  send(connection, "FINISH")
}

test "whatever fails, every change that got OK is kept, and the next is whole or absent" {
  set_time_limit(120s)
  with_saving_server(() => {
    begin("ann")
    code = save_code("ann")
    var accepted = 0
    simulate(
      () => for change in changes {
        reply = write_bytes("ann", "{change}\n", 1m)
        if not is_ok(reply.bytes().utf8_lossy()) { break }
        accepted += 1
        if reply.is_closed() { break }  // Another write would begin a new, unsaved thesis.
      }
    )

    expect is_ok(send("back", "OPEN {code}"))
    finished = send("back", "FINISH")
    expect finished == finished_after(accepted) or finished == finished_after(accepted + 1)

    // What OPEN found is built on, so it has to outlast a power failure too.
    expect is_ok(send("back", "SOURCE new | Wu | 2001 | Salt"))
    power_loss()
    start([])
    expect send("again", "OPEN {code}").contains(" | 3 | 1")
    expect send("again", "FINISH") == finished
  })
}

test "whatever fails, a code that SAVE gave works, and OPEN can't harm its thesis" {
  with_saving_server(() => {
    begin("ann")
    reply = simulate(() => {
      saved = send("ann", "SAVE", 1m)
      if is_ok(saved) {
        _ = send("bea", "OPEN {saved.lines()[0].trim_prefix("SAVED ")}", 1m)
      }

      saved
    })

    power_loss()
    start([])
    if is_ok(reply) {
      code = reply.lines()[0].trim_prefix("SAVED ")
      expect send("back", "OPEN {code}").starts_with("THESIS apa | 2 | 1\nASK 1.1 ")
      expect count_files_containing("cold water") == 1  // No half-written copy is left.
    }
  })
}

test "whatever fails, a FORGET that got OK is for good" {
  with_saving_server(() => {
    begin("ann")
    code = save_code("ann")
    reply = simulate(() => send("ann", "FORGET", 1m))
    power_loss()
    start([])
    opened = send("back", "OPEN {code}")
    if is_ok(reply) {
      expect opened.starts_with("ERR missing ") and count_files_containing("cold water") == 0
    } else {
      expect opened.starts_with("ERR missing ") or opened.starts_with("THESIS apa | 2 | 1\n")
    }
  })
}

test "on a bad disk a change gets BYE and SAVE is refused, but a thesis can still be read" {
  with_saving_server(() => {
    begin("ann")
    code = save_code("ann")
    begin("bea")
    set_disk_fault(each(:full, :error))
    reply = write_bytes("ann", "ANSWER 1.1 kelp\nQUESTIONS\n", 1m)
    expect reply.bytes() == "BYE that change couldn't be saved\n" and reply.is_closed()
    expect send("bea", "SAVE") == "ERR storage the thesis couldn't be saved\n"
    expect send("bea", "ANSWER 1.1 kelp") == "OK 0 open\n"
    expect send("back", "OPEN {code}").ends_with("OK 1 open\n")
    expect count_files_containing("cold water") == 1

    set_disk_fault(:ok)
    expect send("back", "ANSWER 1.1 tides") == "OK 0 open\n"
    power_loss()
    start([])
    expect send("again", "OPEN {code}") == "THESIS apa | 2 | 1\nOK 0 open\n"
  })
}

test "a thesis whose FORGET was refused goes on being saved" {
  with_saving_server(() => {
    code = save_code("ann")
    set_disk_fault(:error)
    expect send("ann", "FORGET") == "ERR storage the thesis couldn't be deleted\n"
    set_disk_fault(:ok)
    expect is_ok(send("ann", each("SAVE", "STYLE apa")))
    power_loss()
    start([])
    expect send("back", "OPEN {code}") == "THESIS apa | 0 | -\nOK 0 open\n"
  })
}

test "a damaged file is refused and left alone, and its holder's next change mends it" {
  with_saving_server(() => {
    begin("ann")
    code = save_code("ann")
    write_file(file_of(code), "not a thesis")
    expect send("bea", "OPEN {code}") == "ERR storage the thesis couldn't be read\n"
    expect read_file(file_of(code)) == "not a thesis"

    if each(true, false) { remove_file(file_of(code)) }
    expect send("ann", "ANSWER 1.1 kelp") == "OK 0 open\n"
    expect send("bea", "OPEN {code}") == "THESIS apa | 2 | 1\nOK 0 open\n"
  })
}

// Saves some chapters and stops the server. Returns the code and the file.
fn saved_chapters(count: Int) -> (Text, List<u8>) {
  code = save_code("ann")
  for number in 1..=count {
    expect is_ok(send("ann", "CHAPTER {number}\nChapter {number} text.\n."))
  }

  kill()
  (code, read_file_bytes(file_of(code)) else panic("it's saved"))
}

fn middle_of_chapter(number: Int, file: [u8]) -> Int {
  file.find_bytes("r {number} text") else panic("the chapter is in the file")
}

test "a file with more than its last change damaged is refused and left alone" {
  with_saving_server(() => {
    (code, good) = saved_chapters(5)
    var file = copy good
    if each(true, false) {
      for number in each(4, 1)..=5 { file[middle_of_chapter(number, good)] = 'x' }
    } else {
      for at in middle_of_chapter(3, good)..file.size { file[at] = 0 }
    }

    write_file(file_of(code), file)
    start([])
    expect send("back", "OPEN {code}") == "ERR storage the thesis couldn't be read\n"
    expect read_file_bytes(file_of(code)) == file
  })
}

test "a file with just its last change damaged or cut short opens without it" {
  with_saving_server(() => {
    (code, good) = saved_chapters(5)
    at = middle_of_chapter(5, good)
    write_file(file_of(code), each(concat([good[..at], "x", good[at + 1..]]), copy good[..at]))
    start([])
    expect send("back", "OPEN {code}") == "THESIS apa | 0 | 1 2 3 4\nOK 0 open\n"
  })
}

test "zeros after the last change don't stop OPEN, or hide the changes that follow" {
  with_saving_server(() => {
    (code, good) = saved_chapters(3)
    write_file(file_of(code), good + List.filled(4_096, u8(0)))
    start([])
    expect send("back", "OPEN {code}") == "THESIS apa | 0 | 1 2 3\nOK 0 open\n"
    expect send("back", "CHAPTER 4\nChapter 4 text.\n.") == "OK 0 open\n"
    kill()
    start([])
    expect send("again", "OPEN {code}") == "THESIS apa | 0 | 1 2 3 4\nOK 0 open\n"
  })
}

// An earlier version wrote this file, so never write it afresh. It was saved with three sources and
// a chapter, and then got an ANSWER and a STYLE.
const earlier_file: [u8] = embed "golden/notes_and_initials.thesis"
const earlier_code = "67add72dfefaad983ee999a759c76f76"

test "a thesis that an earlier version saved still opens" {
  with_saving_server(() => {
    write_file(file_of(earlier_code), earlier_file)
    expect send("ann", "OPEN {earlier_code}") == "THESIS harvard | 3 | 1\nOK 0 open\n"
    expect send("ann", "FINISH") == """
      CHAPTER 1 1
      (Smith, 2019a) (Smith, 2019b) Tolkien (1954)
      BIBLIOGRAPHY 3
      Smith, J. (Ed.) (2019a) Kelp.
      Smith, J. (Trans.) (2019b) Kelp.
      Tolkien, J. R. R. (1954) Rings.
      OK 0 open

      """
  })
}

test "a file doesn't keep growing as a chapter is sent again" {
  with_saving_server(() => {
    code = save_code("ann")
    for draft in 0..60 {
      expect is_ok(send("ann", "CHAPTER 1\n{"-".repeat(10_000)} draft {draft}\n."))
      expect (read_file_bytes(file_of(code)) else panic("it's saved")).size < 90_000
    }

    _ = send("back", "OPEN {code}")
    expect send("back", "FINISH").contains(" draft 59\n")
  })
}

test "a saved change's reply isn't held back while a later request waits for the disk" {
  with_saving_server(() => {
    begin("ann")
    _ = save_code("ann")
    _ = send("ann", "ANSWER 1.1 kelp")
    set_disk_fault(:slow(10s))
    expect send("ann", "CHAPTER 1\n.\nSTYLE harvard", 1m) == "LOST 1.1 | smith | kelp\nOK 0 open\n"
  })
}
