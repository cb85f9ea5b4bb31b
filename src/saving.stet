// Responds on a server that has a folder for saved theses. A change to a saved thesis is on the
// disk before its reply is returned.
import io
import ./saved_items
import ./holds { Hold, Turn }
import ./protocol { Request }
import ./refusal { Refusal }
import ./session { Session }
import ./thesis { Thesis }
import ./thesis_file { ThesisFile }

// The connection has to end, since its thesis may no longer be the one that's saved.
pub data Goodbye { reason: Text }

pub type Saved { file: ThesisFile, hold: Hold }

pub fn Saved.check_held(self) {
  if not @hold.is_current() { fail Goodbye { reason: "opened elsewhere" } }
}

// OPEN takes over during a turn of its own, so it reads all that this connection has saved, and
// this one can save nothing after that.
fn Saved.wait_for_turn(self) -> Turn {
  claim if succeeds {
    after holds.wait_for_turn returned _ { Hold.is_current returned true }
  }

  turn = holds.wait_for_turn(@file.code)
  @check_held()
  turn
}

spec fn is_change(request: Request) -> Bool {
  request is not :questions(_) | :finish | :save | :open(_) | :forget | :quit
}

// `saved` is none while the session's thesis is unsaved.
pub fn respond(
  edit session: Session,
  edit saved: Saved?,
  folder: Path,
  take request: Request,
) -> Text {
  proved require session.is_current()
  claim if succeeds { session.is_current() }
  claim if fails Refusal(_) { identical(session, old session) }

  // Saving alters neither a thesis nor a reply, and OPEN replaces only a thesis that's empty.
  claim if succeeds {
    match old request {
      :save | :forget => identical(session, old session)
      :open(_) => old saved is none and (old session).thesis.is_empty()
      else => last Session.respond returned reply and reply == result
    }
  }

  // A change to a saved thesis gets its reply only once it's been saved.
  claim if succeeds and old saved is not none and is_change(old request) {
    ThesisFile.add returned _
  }

  // An unsaved thesis stays off the disk.
  claim if old saved is none and old request is not :save | :open(_) {
    ThesisFile.add never called and ThesisFile.write never called
  }

  // A connection that no longer holds its thesis can't add to it or delete it.
  claim before ThesisFile.add { Saved.wait_for_turn returned _ }
  claim before ThesisFile.remove { old saved is none or Saved.wait_for_turn returned _ }

  if saved is some(held) { held.check_held() }
  if request is :save { return save(session, edit saved, folder) }
  if request is :open(code) { return open(edit session, edit saved, folder, code) }
  if request is :forget { return forget(session, edit saved, folder) }

  edit held = saved else return session.respond(request)
  reply = session.respond(request)
  change = saved_items.of_request(request, session.thesis)
  if change.is_empty() { return reply }

  _turn = held.wait_for_turn()
  held.file.add(folder, session.thesis, change) catch io.Error(e) {
    Log.line("couldn't save a change: {e}")
    fail Goodbye { reason: "that change couldn't be saved" }
  }

  reply
}

fn save(session: Session, edit saved: Saved?, folder: Path) -> Text {
  if edit saved is some(held) {
    _turn = held.wait_for_turn()
    if not try_write(edit held.file, folder, session.thesis) { fail not_saved() }
    return "SAVED {held.file.code}\n{session.status()}"
  }

  var file = ThesisFile(thesis_file.new_code())
  if not try_write(edit file, folder, session.thesis) {
    file.remove(folder) catch left { Log.line("it may have left a file: {left}") }
    fail not_saved()
  }

  reply = "SAVED {file.code}\n{session.status()}"
  saved = Saved { hold: Hold(file.code), file }
  reply
}

fn not_saved() -> Refusal { Refusal(:storage, "the thesis couldn't be saved") }

fn open(edit session: Session, edit saved: Saved?, folder: Path, code: Str) -> Text {
  if saved is not none or not session.thesis.is_empty() {
    fail Refusal(:exists, "this connection already has a thesis")
  }

  _turn = holds.wait_for_turn(code)
  var file = ThesisFile(code)
  found = file.read(folder) catch io.Error(e) {
    Log.line("couldn't read a thesis: {e}")
    fail Refusal(:storage, "the thesis couldn't be read")
  }

  session = Session.resume(found else fail Refusal(:missing, "no thesis has that code"))
  hold = Hold(code)

  // The old file may end in a torn record, or one that was never synced. If there's no room for a
  // new one, the thesis can still be read, and the next change tries again.
  _ = try_write(edit file, folder, session.thesis)
  saved = Saved { file, hold }
  summary(session.thesis) + session.questions(none)
}

fn forget(session: Session, edit saved: Saved?, folder: Path) -> Text {
  edit held = saved else fail Refusal(:missing, "this thesis isn't saved")
  _turn = held.wait_for_turn()
  held.file.remove(folder) catch e {
    Log.line("couldn't delete a thesis: {e}")
    _ = try_write(edit held.file, folder, session.thesis)  // It may be gone all the same.
    fail Refusal(:storage, "the thesis couldn't be deleted")
  }

  saved = none
  session.status()
}

// Writes the whole thesis, and returns whether that worked.
fn try_write(edit file: ThesisFile, folder: Path, thesis: Thesis) -> Bool {
  file.write(folder, thesis) catch io.Error(e) {
    Log.line("couldn't save a thesis: {e}")
    return false
  }

  true
}

fn summary(thesis: Thesis) -> Text {
  var numbers = List<Text>()
  for number, chapter in thesis.chapters {
    if chapter is not none { numbers.push("{number}") }
  }

  chapters: Text = if numbers.is_empty() { "-" } else { numbers.join(" ") }
  "THESIS {thesis.style.name} | {thesis.references.sources.size} | {chapters}\n"
}
