import ./chapter { Place }

const first: List<Item> = [:style(:harvard), :source("k", "k | Lee | 2001 | Ice")]
const second: List<Item> = [:chapter(1, "[@lee]\n"), :answer(Place { chapter: 1, index: 0 }, "k")]
const third: List<Item> = [:style(:chicago)]

test "records read back as they were written" (whole: List<Item>, changes: List<List<Item>>) {
  file = encode(whole) + changes.flat_map(change => encode(change))
  expect decode(file) == whole + changes.flat_map(change => change)
}

test "a last record that's torn anywhere is left out whole" {
  last = encode(second)
  at = each(0..last.size)
  zeros = List.filled(last.size, u8(0))
  torn = each(copy last[..at], last[..at] + zeros[at..], zeros[..at + 1] + last[at + 1..])
  expect decode(encode(first) + torn) == first
}

test "damage to any earlier byte isn't taken for a torn end" {
  var file = encode(first) + encode(second)
  at = each(0..file.size)
  file[at] ^= each(0x01, 0x80)
  expect decode(file + encode(third)) is none
}

test "a file without the whole of its first record is damaged, and not an empty thesis" {
  whole = encode(first)
  expect decode(whole[..each(0..whole.size)]) is none
}

// ## Telling damage from a crash

type Change = List<Item> where not it.is_empty()

// What may become of a record. Each position is taken modulo its size.
type Harm = changed(at: u16, bits: u8) | zeroed(from: u16) | overwritten(from: u16) | cut(at: u16)

fn harmed(record: [u8], harm: Harm) -> List<u8> {
  var left = copy record
  match harm {
    :changed(at, bits) => left[at % left.size] ^= max(bits, 1)
    :zeroed(from) => for at in from % left.size..left.size { left[at] = 0 }
    :overwritten(from) => for at in from % left.size..left.size { left[at] = 0x05 }
    :cut(at) => left.truncate(1 + at % (left.size - 1))
  }

  left
}

test "each kind of damage is told from the others" {
  (change, next) = (encode(second), encode(third))
  damaged = harmed(change, :changed(20, 1))
  zeroed = List.filled(change.size, u8(0))
  expect remains_in(change[..each(0, 5, 20)]) is :cut_short
  expect remains_in(damaged) is :last_change
  expect remains_in(zeroed + harmed(next, :zeroed(0))) is :headers_lost
  expect remains_in(damaged + next[..1]) is :earlier_change
  expect remains_in(zeroed + next) is :later_header
}

test "a damaged change is never dropped if anything at all is left of a later one" (
  change: Change,
  at: u16,
  bits: u8,
  next: Change,
  harm: Harm,
) {
  damaged = harmed(encode(change), :changed(at, bits))
  expect decode(encode(first) + damaged + harmed(encode(next), harm)) is none
}

test "nor is one whose header is gone, if a later one's is left" {
  var file = encode(second) + harmed(encode(third), each(:changed(17, 1), :cut(16)))
  filler: u8 = each(0x00, 0x05)
  for at in 0..each(12, 30) { file[at] = filler }
  expect decode(encode(first) + file) is none
}

test "zeros from anywhere after a change's size to the end of a later change are damage" {
  from = each(8..encode(second).size)
  expect decode(encode(first) + harmed(encode(second) + encode(third), :zeroed(u16(from)))) is none
}

// A text of 255 bytes that begins with "TCS" spells a record's mark. This one goes on as much like
// a record as UTF-8 can.
fn awkward() -> List<Item> {
  [:chapter(2, "TCS\u{0}\u{0}\u{0}\u{3}123\u{206b}\u{d000}{"-".repeat(239)}")]
}

test "harm to just the last change loses just that change" (change: Change, harm: Harm) {
  for last in [encode(change), encode(awkward())] {
    if harmed(last, harm) != last { expect decode(encode(first) + harmed(last, harm)) == first }
  }
}

test "a power cut may lose any of the last change's disk blocks, wherever they begin" {
  last = encode(awkward() + [:chapter(3, "Kelp. ".repeat(200))])
  expect last[1..].contains(mark)

  second_block = each(1..=20)
  is_lost = [each(false, true), each(false, true), each(false, true), true]
  filler: u8 = each(0x00, 0x05)
  var torn = copy last
  for at in 0..last.size {
    if is_lost[(at + 512 - second_block) / 512] { torn[at] = filler }
  }

  for size in [last.size, second_block + 512] {
    expect decode(encode(first) + torn[..size]) == first
  }
}

test "every record begins in a way that's recognized, however many items it has" {
  expect begins_record(encode(List.filled(each(0, 1, 23, 24, 300, 70_000), Item.style(:apa))))
}

test "the opening has the hash of the field's name" {
  expect opening.le16(1) == bytes.number_of_name("entries")
}
