// The format of a saved thesis's file. Its first record holds the whole thesis, and each later one
// the entries of one request, so that a crash can't leave part of a request.
import bytes { Bytes }
import crc
import ./entries { Entry }

data Record { entries: List<Entry> }
Record is Bytes { is_saved = true }

// A record is this mark, its payload's size and checksum, and then the payload.
const mark: u32 = 0xff544353
const header_size = 12

// Every payload begins with these bytes, and then a list's tag.
const opening: [u8; 3] = [0x81, 0xab, 0xed]

pub fn encode(take entries: List<Entry>) -> List<u8> {
  payload = bytes.encode(Record { entries })
  concat([
    mark.be_bytes(),
    u32(payload.size).be_bytes(),
    crc.crc32c(0, payload).be_bytes(),
    payload,
  ])
}

// Returns none if the file is damaged. A crash can only tear the last record, which never got OK
// and is left out. It can't tear the first, since the file appears with that one whole.
pub fn decode(file: [u8]) -> List<Entry>? {
  var found = List<Entry>(), end = 0
  while payload_at(file, end) is some(payload) {
    record = try bytes.try_decode<Record>(payload)
    found.append(take record.entries)
    end += header_size + payload.size
  }

  if end == 0 or shows_second_record(file[end..]) { return none }
  found
}

// Whether there's more here than the one record that a crash may have torn.
fn shows_second_record(rest: [u8]) -> Bool {
  if size_by_payload(rest) is some(size) { return size < rest.size }
  if largest_size_by_header(rest) is some(size) and size <= rest.size { return size < rest.size }
  any later in 1..rest.size { begins_record(rest[later..]) }
}

// A record's size, if its payload is whole and only its header's mark or size is damaged.
fn size_by_payload(record: [u8]) -> Int? {
  if record.size < header_size { return none }
  var end = header_size
  _ = try bytes.try_decode_at<Record>(record, edit end)
  if record.be32(8) == crc.crc32c(0, record[header_size..end]) { end } else { none }
}

// A crash can leave zeros or older bytes in any stretch of a record, which may include part of its
// size. So the size is only believed as far as the bytes on each side of it bear it out.
fn largest_size_by_header(record: [u8]) -> Int? {
  found = record[..min(4, record.size)] + try record.slice(header_size, header_size + opening.size)
  expected = concat([mark.be_bytes(), opening])
  var foreign = 0
  for at, byte in found {
    if byte != expected[at] and byte != 0 { foreign += 1 }
  }

  if foreign > 1 or record[3] == 0 { return none }

  // Zeros that run on into the checksum may have been anything.
  var size = copy record[4..8]
  for at in reverse 4..8 {
    if record[at] != 0 or record[8] != 0 { break }
    size[at - 4] = 0xff
  }

  header_size + try size.be32(0)
}

// A text's size and first letters can spell the mark, but UTF-8 can't have the opening and a tag.
fn begins_record(data: [u8]) -> Bool {
  data.be32(0) == mark
    and data.slice(header_size, header_size + opening.size) == opening[..]
    and data.get(header_size + opening.size) is some(0x60..=0x7f)
}

fn payload_at(file: [u8], at: Int) -> [u8]? {
  if file.be32(at) != mark { return none }
  size = try file.be32(at + 4)
  payload = try file.slice(at + header_size, at + header_size + size)

  // Zeros where a header was torn would pass for an empty payload and its checksum.
  if size > 0 and file.be32(at + 8) == crc.crc32c(0, payload) { payload } else { none }
}
