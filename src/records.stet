// The format of a saved thesis's file. Its first record holds the whole thesis, and each later one
// the entries of one request, so that a crash can't leave part of a request.
import bytes { Bytes }
import crc
import ./entries { Entry }

data Record { entries: List<Entry> }
Record is Bytes { is_saved = true }

// A record is this mark, its payload's size and checksum, and then the payload. UTF-8 has no 0xff,
// so a chapter's text can't pass for a record.
const mark: u32 = 0xff544353
const header_size = 12

pub fn encode(take entries: List<Entry>) -> List<u8> {
  payload = bytes.encode(Record { entries })
  concat([
    mark.be_bytes(),
    u32(payload.size).be_bytes(),
    crc.crc32c(0, payload).be_bytes(),
    payload,
  ])
}

// Returns none if the file is damaged. A crash can only tear the last record, which never got OK
// and is left out. It can't tear the first, since the file appears with that one whole.
pub fn decode(file: [u8]) -> List<Entry>? {
  var found = List<Entry>(), end = 0
  while payload_at(file, end) is some(payload) {
    record = try bytes.try_decode<Record>(payload)
    found.append(take record.entries)
    end += header_size + payload.size
  }

  if end == 0 or any later in end..file.size { payload_at(file, later) is not none } { return none }
  found
}

fn payload_at(file: [u8], at: Int) -> [u8]? {
  if file.be32(at) != mark { return none }
  size = try file.be32(at + 4)
  payload = try file.slice(at + header_size, at + header_size + size)

  // Zeros where a header was torn would pass for an empty payload and its checksum.
  if size > 0 and file.be32(at + 8) == crc.crc32c(0, payload) { payload } else { none }
}
