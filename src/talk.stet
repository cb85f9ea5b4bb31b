// Handles one connection, which owns its thesis: it reads each request and sends the reply.
import net
import tasks
import server/listener
import ./chapter { max_chapter_size }
import ./helper_thread { off_core }
import ./protocol
import ./refusal { Refusal }
import ./saving { Goodbye, Saved }
import ./session { Session }

const max_line_size = 8_192

pub const options: listener.Options = listener.Options {
  idle_timeout: 2h,  // The writer may have to look a book up before she answers.
  read_timeout: 5m,
  shutdown_timeout: 4s,
  // A title may end in "HTTP/1.1". A browser is shut out by its first word, as any stranger is.
  http: true,
  memory_per_connection: 8 << 20,  // For a thesis of the usual size.
  limits: tasks.Limits { cpu: :per_slice(10s), memory: 512 << 20 },
}

// `folder` is where theses are saved, if anywhere.
pub fn handle_connection(edit connection: listener.Connection, folder: Path?) {
  converse(edit connection, folder) catch Goodbye { reason } { connection.send("BYE {reason}\n") }
}

fn converse(edit connection: listener.Connection, folder: Path?) {
  var session = Session(), saved: Saved? = none, has_begun = false
  loop {
    connection.mark_idle()  // A shutdown doesn't wait for a connection that is between requests.
    line = read_command(edit connection)
    request = read_request(edit connection, line) catch Refusal(refusal) {
      if saved is some(held) { held.check_held() }
      connection.send(refusal.reply())

      // A stranger may be speaking another protocol. But a later typo mustn't cost a thesis.
      if not has_begun and not protocol.begins_with_command(line) { return }
      has_begun = true
      continue
    }

    has_begun = true
    is_last = request is :quit
    reply = match folder {
      some(path) => saving.respond(edit session, edit saved, path, request)
      none => session.respond(request)
    } catch Refusal(refusal) {
      refusal.reply()
    }

    connection.send(reply)

    // A reply that waited for later requests could be lost in a crash, with its code or LOST lines.
    if saved is not none { connection.flush() }
    if is_last { return }
  }
}

// All of a request is read before it's refused, so that no text is left to be run as commands.
fn read_request(edit connection: listener.Connection, line: [u8]) -> protocol.Request {
  text = if protocol.end_of_text(line) is some(end) { read_text(edit connection, end) } else { [] }
  if line.size > max_line_size {
    fail Refusal(:limit, "at most {max_line_size} bytes in a command")
  }

  off_core(() => protocol.parse(line, text))
}

// Even a line that's too long for a command may say where some text ends. If it's too long to read
// at all, there's no telling where the next request begins, so the session ends.
fn read_command(edit connection: listener.Connection) -> List<u8> {
  loop {
    line = connection.read_line(max_chapter_size)
    if not line.trim().is_empty() { return line }
    connection.mark_idle()
  }
}

// Returns the lines before `end`, each with the ending that it came with. Text that's too large is
// still read to its end, so that the session can go on.
fn read_text(edit connection: listener.Connection, end: [u8]) -> List<u8> {
  var text = List<u8>(), is_too_large = false
  loop {
    line = connection.read_until('\n', max_chapter_size) catch :too_long {
      connection.skip_line()
      is_too_large = true
      continue
    }

    if (line.strip_suffix("\r") else line) == end { break }
    if text.size + line.size + 1 > max_chapter_size { is_too_large = true }
    if not is_too_large {
      text.extend(line)
      text.push('\n')
    }
  }

  if is_too_large {
    fail Refusal(:limit, "at most {max_chapter_size} bytes in a chapter")
  }

  text
}

pub fn send_goodbye(socket: net.Conn, reason: listener.EndReason) {
  match reason {
    :full => _ = Net.write(socket, "BYE the server is full\n")
    :idle => _ = Net.write(socket, "BYE silent for too long\n")
    :draining => _ = Net.write(socket, "BYE the server is stopping\n")
    :too_long => _ = Net.write(socket, "BYE that line is far too long\n")
    :stopped(_) | :closed | :aborted => {}
  }
}
