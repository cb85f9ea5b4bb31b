// The format of a saved thesis's file. Its first record holds the whole thesis, and each later one
// the items of one request, so that a crash can't leave part of a request.
import bytes { Bytes }
import crc
import cursor
import ./saved_items { Item }

data Record { items: List<Item> }

Record is Bytes {
  is_saved = true
  items as "entries"
}

// ## A record's parts

// A record is this mark, its payload's size and checksum, and then the payload.
const mark: [u8; 4] = [0xff, 'T', 'C', 'S']
const header_size = 12

// Stet's binary format (`stet doc BYTES`) begins every payload in the same way. 0x81 is the tag of
// a record with one field, and the next two bytes are the hash of its name in the file, "entries".
const opening: [u8; 3] = [0x81, 0xab, 0xed]

// The field is a list, so one of the format's tags for a list comes next.
fn is_list_tag(byte: u8) -> Bool { byte is 0x60..=0x7f }

pub fn encode(take items: List<Item>) -> List<u8> {
  payload = bytes.encode(Record { items })
  concat([mark, u32(payload.size).be_bytes(), checksum(payload).be_bytes(), payload])
}

fn checksum(payload: [u8]) -> u32 { crc.crc32c(0, payload) }

// What a file holds where a header should be, any of which may be wrong, and all that follows it.
data Header { mark: [u8], size: u32, checksum: u32, after: [u8] }

fn read_header(data: [u8]) -> Header? {
  var reader = cursor.new(data)
  Header {
    mark: reader.bytes(mark.size),
    size: reader.be32(),
    checksum: reader.be32(),
    after: reader.rest,
  } catch cursor.Error(_) {
    none
  }
}

// The payload, if the whole record is undamaged.
fn Header.payload(self) -> [u8]? {
  // Zeros where a header was torn would pass for an empty payload and its checksum.
  if @mark != mark or @size == 0 { return none }
  payload = try @after.slice(0, @size)
  if checksum(payload) == @checksum { payload } else { none }
}

// Returns none if the file is damaged. A crash can only tear the last record, which never got OK
// and is left out. It can't tear the first, since the file appears with that one whole.
pub fn decode(file: [u8]) -> List<Item>? {
  var found = List<Item>(), end = 0
  while read_header(file[end..])?.payload() is some(payload) {
    record = try bytes.try_decode<Record>(payload)
    found.append(take record.items)
    end += header_size + payload.size
  }

  if end > 0 and remains_in(file[end..]).may_be_crash { found } else { none }
}

// ## Telling damage from a crash

// What a file has after its undamaged records. README.md gives the same kinds of damage.
table Remains    | may_be_crash: Bool {
  cut_short      | true   // There's less than the next record may have taken, or nothing at all.
  last_change    | true   // A damaged record ends where the file does.
  headers_lost   | true   // Nothing shows where a damaged record ends, or that another begins.
  earlier_change | false  // The file goes on past the end of a damaged record.
  later_header   | false  // Its end isn't known, but another record begins after it.
}

fn remains_in(rest: [u8]) -> Remains {
  header = read_header(rest) else return :cut_short
  size = header.size_by_payload() else header.largest_size()
  if size is some(known) and known <= header.after.size {
    return if known == header.after.size { :last_change } else { :earlier_change }
  }

  if any later in 1..rest.size { begins_record(rest[later..]) } { return :later_header }
  if size is none { :headers_lost } else { :cut_short }
}

// The payload's size, if the payload is whole and only the mark or the size is damaged.
fn Header.size_by_payload(self) -> Int? {
  var end = 0
  _ = try bytes.try_decode_at<Record>(@after, edit end)
  if checksum(@after[..end]) == @checksum { end } else { none }
}

// One wrong byte is damage, which leaves the size worth believing. But older bytes that a crash
// left over the size come in a stretch, which also covers the whole mark or the whole opening.
const max_wrong_bytes = 1

// The largest size that the payload can have, by its header. A crash can leave zeros or older bytes
// in any stretch of a record, so the size is only believed as far as the bytes on each side of it
// bear it out.
fn Header.largest_size(self) -> Int? {
  found_opening = try @after.slice(0, opening.size)
  if count_wrong(@mark, mark) + count_wrong(found_opening, opening) > max_wrong_bytes {
    return none
  }

  // Zeros that end the mark may run on into the size, and leave it any amount too small.
  if @mark.last() == 0 { return none }

  // Zeros that end the size and run on into the checksum may have been anything.
  var size = @size.be_bytes()
  if @checksum.be_bytes()[0] == 0 {
    for at in reverse 0..size.size {
      if size[at] != 0 { break }
      size[at] = 0xff
    }
  }

  Int(try size.be32(0))
}

// Zeros don't count, since they show for themselves how far they reach.
fn count_wrong(found: [u8], expected: [u8]) -> Int {
  var count = 0
  for at, byte in found {
    if byte != expected[at] and byte != 0 { count += 1 }
  }

  count
}

// A text's size and first letters can spell the mark, but UTF-8 can't have the opening and a tag.
fn begins_record(data: [u8]) -> Bool {
  data.starts_with(mark)
    and read_header(data)?.after.strip_prefix(opening)?.first() is some(tag)
    and is_list_tag(tag)
}
