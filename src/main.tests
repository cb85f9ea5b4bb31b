// These tests run the real main on a simulated network and clock.
import tasks
import server/scenarios { checkpoint, send_sigterm, wait, write_bytes }
import ./server { send, send_raw, with_server }

with scenarios

const kelp = "SOURCE kelp | Smith, John | 2019 | Kelp"

test "a key or a work can be listed only once" {
  with_server(() => {
    expect send("ann", kelp) == "OK 0 open\n"
    expect send("ann", "SOURCE kelp | Lee | 2001 | Sand")
      == "ERR exists another source has the key kelp, and CORRECT would replace it\n"
    expect send("ann", "source again | Smith, J. | 2019 | Kelp\r")
      == "ERR duplicate that work is already listed as kelp\n"
    expect send("bea", kelp) == "OK 0 open\n"
  })
}

test "only a first line that isn't a command closes the connection" {
  with_server(() => {
    reply = write_bytes("stranger", "EHLO there\n{kelp}\n", 1s)
    expect reply.bytes().starts_with("ERR unknown") and not reply.bytes().contains("OK")
    expect reply.is_closed()

    expect send("ann", "\n{kelp}") == "OK 0 open\n"
    expect send("ann", "SUORCE").starts_with("ERR unknown")
    expect send("ann", "x".repeat(9_000)) == "ERR limit at most 8192 bytes in a command\n"
    goodbye = write_bytes("ann", "QUIT\n", 1s)
    expect goodbye.bytes() == "OK bye\n" and goodbye.is_closed()
  })
}

test "a stranger's first line closes the connection even if it's too long or isn't UTF-8" {
  line = each(concat([[0xff, 0xfd, 0x18]]), concat(["x".repeat(9_000)]))
  with_server(() => {
    reply = write_bytes("stranger", concat([line, "\n{kelp}\n"]), 1s)
    expect reply.bytes().starts_with("ERR ") and not reply.bytes().contains("OK")
    expect reply.is_closed()
  })
}

test "a first command isn't taken for HTTP, but a browser's request is still shut out" {
  with_server(() => {
    expect send("ann", "SOURCE rfc|Fielding|1999|On HTTP/1.1") == "OK 0 open\n"
    expect send("bea", "Answer  HTTP/").starts_with("ERR bad")

    reply = write_bytes("browser", "POST / HTTP/1.1\r\nHost: here\r\n\r\n{kelp}\n", 1s)
    expect reply.is_closed() and not reply.bytes().contains("OK")
  })
}

table FirstWord | text: Str | is_command: Bool {
  style         | "STYLE"   | true
  source        | " source" | true
  answer        | "Answer"  | true
  greeting      | "EHLO"    | false
  longer        | "STYLES"  | false
}

test "a first line's first word decides whether the connection stays open" (
  word: FirstWord,
  rest: List<u8>,
  is_long: Bool,
) {
  padding = "x".repeat(if is_long { 9_000 } else { 0 })
  line = concat(["{word.text} {padding}", rest.filter(byte => byte != '\n'), "\n"])
  with_server(() => {
    reply = write_bytes("ann", line, 1s)
    expect reply.is_closed() == not word.is_command

    // The reply is the one that it would get later in a session, where it never closes.
    expect send("bea", "STYLE apa") == "OK 0 open\n"
    later = write_bytes("bea", line, 1s)
    expect reply.bytes() == later.bytes() and not later.is_closed()
    expect reply.bytes().starts_with("ERR ") or (word.is_command and reply.bytes() == "OK 0 open\n")
  })
}

test "a chapter's text is never run as commands, even if the chapter is refused" {
  with_server(() => {
    expect send("ann", "CHAPTER 1\nQUIT\n.") == "OK 0 open\n"
    expect send("ann", "chapter 2 <<END\r\n.\r\nQUIT\r\nEND\r") == "OK 0 open\n"
    expect send("ann", "CHAPTER 100\nQUIT\n.") == "ERR bad a chapter's number is 0 to 99\n"
    expect send("ann", "CHAPTER 3\n[@smith\nQUIT\n.")
      == "ERR bad the marker on line 1 isn't closed\n"
    latin_1 = concat(["CHAPTER 4\ncaf", [0xe9], "\nQUIT\n.\n"])
    expect write_bytes("ann", latin_1, 1s).bytes() == "ERR bad a request has to be UTF-8\n"
  })
}

test "a CHAPTER line that's too long doesn't let its text replace another chapter" {
  with_server(() => {
    expect send("ann", "CHAPTER 2\nMy work.\n.") == "OK 0 open\n"
    expect send("ann", "CHAPTER 1 {"word ".repeat(2_000)}\nChapter 2\nis next.\n.")
      == "ERR limit at most 8192 bytes in a command\n"
    expect send("ann", "FINISH") == "CHAPTER 2 1\nMy work.\nBIBLIOGRAPHY 0\nOK 0 open\n"
  })
}

// How far one part of a CHAPTER line is drawn out.
table Stretch | size: Int {
  not_at_all  | 0
  almost_over | 8_170
  over        | 9_000
}

data Heading { indent: Stretch, gap: Stretch, has_bad_number: Bool, ending: Stretch? }

test "a CHAPTER and its text get one reply, whatever is wrong with its line" (heading: Heading) {
  Heading { indent, gap, has_bad_number, ending } = heading
  number = if has_bad_number { "one" } else { "1" }
  var line = "{" ".repeat(indent.size)}chapter {" ".repeat(gap.size)}{number}", end = "."
  var text = "STYLE chicago\nCHAPTER 2\nQUIT\n"
  if ending is some(stretch) {
    end = "END{"D".repeat(stretch.size)}"
    line += " <<{end}"
    text = ".\n{text}"
  }

  expected: Text = if line.size > 8_192 {
    "ERR limit at most 8192 bytes in a command\n"
  } else if has_bad_number {
    "ERR bad a chapter's number is 0 to 99\n"
  } else {
    "OK 0 open\n"
  }

  with_server(() => {
    expect send_raw("ann", "{line}\n{text}") == ""
    expect send("ann", end) == expected
    expect send("ann", kelp) == "OK 0 open\n"
  })
}

test "a chapter comes back byte for byte, however it was split on the way" {
  with_server(() => {
    expect send("ann", kelp) == "OK 0 open\n"
    expect send_raw("ann", "CHAPTER 1 <<END\n\u{feff}é \r\n.\n..\n END\n\u{0}[@smi") == ""
    expect send("ann", "th]\r\r\nEND") == "OK 0 open\n"
    expect send("ann", "FINISH").starts_with(
      "CHAPTER 1 5\n\u{feff}é \r\n.\n..\n END\n\u{0}(Smith, 2019)\r\r\nBIBLIOGRAPHY 1\n"
    )
  })
}

// What the writer types, and what she should get back for it.
table Piece | typed: Str   | finished: Str {
  marker    | "x[@smith]"  | "x(Smith, 2019)"
  broken    | "x[@\nkelp]" | "x(Smith, 2019)"
  escaped   | "\\[@smith]" | "\\[@smith]"
  brackets  | "][1"        | "][1"
  line_feed | "\n"         | "\n"
  carriage  | "\r"         | "\r"
  dot       | "."          | "."
  blank     | " \t"        | " \t"
  near_end  | "END "       | "END "
  command   | "QUIT"       | "QUIT"
  accented  | "e\u{301}é"  | "e\u{301}é"
}

test "any text comes back byte for byte, wherever it's split" (pieces: List<Piece>, cut: u8) {
  request = "CHAPTER 1 <<END\n{pieces.map(piece => piece.typed).join("")}\nEND\n"
  text = pieces.map(piece => piece.finished).join("") + "\n"
  at = cut % request.size
  with_server(() => {
    expect send("ann", kelp) == "OK 0 open\n"
    expect write_bytes("ann", request.bytes[..at], 1s).bytes().is_empty()
    expect write_bytes("ann", request.bytes[at..], 1s).bytes() == "OK 0 open\n"
    expect send("ann", "FINISH").starts_with("CHAPTER 1 {text.count("\n")}\n{text}BIBLIOGRAPHY ")
  })
}

test "writers who work at once see only their own theses" {
  with_server(() => {
    replies = simulate(only: [], () => tasks.map_index(3, i => {
      _ = send("writer-{i}", "SOURCE k | Smith | 200{i} | Kelp")
      _ = send("writer-{i}", "CHAPTER 1\n[@smith]\n.")
      send("writer-{i}", "FINISH")
    }))

    for i, reply in replies {
      expect reply
        == "CHAPTER 1 1\n(Smith, 200{i})\nBIBLIOGRAPHY 1\nSmith. (200{i}). Kelp.\nOK 0 open\n"
    }
  })
}

test "a writer may think for an hour, but not for ever" {
  with_server(() => {
    expect send("ann", kelp) == "OK 0 open\n"
    wait(1h)
    expect send("ann", kelp).starts_with("ERR exists")
    wait(2h)
    expect send_raw("ann", "") == "BYE silent for too long\n"
  })
}

test "a writer may pause within a chapter, but not for five minutes" {
  with_server(() => {
    expect send_raw("ann", "CHAPTER 1\nOne\n") == ""
    wait(4m)
    expect send_raw("ann", "Two\n") == ""
    wait(4m)
    expect send_raw("ann", "") == ""
    wait(1m)
    expect send_raw("ann", "") == "BYE silent for too long\n"
  })
}

test "a shutdown doesn't wait for an idle client" {
  with_server(() => {
    expect send("ann", kelp) == "OK 0 open\n"
    since = checkpoint()
    send_sigterm()
    expect since.exit_codes() == [0]
    expect checkpoint().at - since.at < 1000
    expect send_raw("ann", "") == "BYE the server is stopping\n"
  })
}

test "a server with no folder refuses to save, and keeps the connection" {
  with_server(() => {
    reply = write_bytes("ann", each("SAVE\n", "OPEN abc\n", "FORGET\n"), 1s)
    expect reply.bytes().starts_with("ERR storage ") and not reply.is_closed()
    expect send("ann", kelp) == "OK 0 open\n"
    expect send("ann", "OPEN abc").starts_with("ERR storage ")
  })
}
