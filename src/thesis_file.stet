// The folder of saved theses, which has a file for each. Nothing else here uses the disk.
import codec
import file_changes
import io
import sha256
import system
import ./saved_items { Item }
import ./helper_thread { off_core }
import ./records
import ./refusal { Refusal }
import ./thesis { Thesis }

// A file is written afresh rather than grow past twice the size it began with, and this much more.
const spare_size = 64 << 10

// Creates the folder if need be, and keeps other servers out until the result is dropped.
pub fn take_folder(folder: Path) -> io.Lock {
  system.private_file_modes()
  io.make_folders(folder)
  lock = io.lock("{folder}/", wait: 5s)  // The last server may still be stopping.
  _ = file_changes.remove_temps(folder)
  lock
}

// The name is the code's hash, so a listing or a log gives no code away, and no code is a path.
// With no room left, the next change writes the whole file.
pub type ThesisFile { pub readonly code: Text, name: Text, size: Size = 0, room: Size = 0 }

pub fn ThesisFile.new(code: Str) -> ThesisFile {
  ThesisFile { code, name: codec.hex(sha256.sha256(code)) }
}

pub fn new_code() -> Text { codec.hex(Random.bytes(16)) }

// Returns none if no thesis is saved under this code. A damaged file fails with :invalid.
pub fn ThesisFile.read(self, folder: Path) -> Thesis? {
  path: Path = "{folder}/{@name}"
  file = io.read(path) catch io.Error { reason: :missing, .. } { return none }
  found = off_core(() => records.decode(file)) else fail io.error(path, :invalid)
  off_core(() => saved_items.restore(found)) catch Refusal(_) { fail io.error(path, :invalid) }
}

// Replaces the file in one step, even if the power fails.
pub fn ThesisFile.write(edit self, folder: Path, thesis: Thesis) {
  claim if succeeds { io.save returned _ }

  @room = 0
  record = off_core(() => records.encode(saved_items.of_thesis(thesis)))
  io.save("{folder}/{@name}", record)
  (@size, @room) = (record.size, record.size + spare_size)
}

// Returns once the change is on the disk. `thesis` is as that change left it.
pub fn ThesisFile.add(edit self, folder: Path, thesis: Thesis, take change: List<Item>) {
  claim if succeeds { io.save returned _ or io.Appender.sync returned _ }
  claim if succeeds {
    after io.Appender.add returned _ { io.Appender.sync returned _ }
  }

  record = records.encode(change)
  if record.size > @room { return @write(folder, thesis) }

  var log = io.open_appender("{folder}/{@name}")
  if log.size != @size { return @write(folder, thesis) }  // Something else has changed the file.
  log.add(record)
  log.sync()
  (@size, @room) = (log.size, @room - record.size)
}

pub fn ThesisFile.remove(edit self, folder: Path) {
  @room = 0
  io.remove("{folder}/{@name}")
}
