import ./chapter { Place }

const first: List<Entry> = [:style(:harvard), :source("k", "k | Lee | 2001 | Ice")]
const second: List<Entry> = [:chapter(1, "[@lee]\n"), :answer(Place { chapter: 1, index: 0 }, "k")]
const third: List<Entry> = [:style(:chicago)]

test "records read back as they were written" (whole: List<Entry>, changes: List<List<Entry>>) {
  file = encode(whole) + changes.flat_map(change => encode(change))
  expect decode(file) == whole + changes.flat_map(change => change)
}

test "a last record that's torn anywhere is left out whole" {
  last = encode(second)
  at = each(0..last.size)
  zeros = List.filled(last.size, u8(0))
  torn = each(copy last[..at], last[..at] + zeros[at..], zeros[..at + 1] + last[at + 1..])
  expect decode(encode(first) + torn) == first
}

test "damage to any earlier byte isn't taken for a torn end" {
  var file = encode(first) + encode(second)
  at = each(0..file.size)
  file[at] ^= each(0x01, 0x80)
  expect decode(file + encode(third)) is none
}

test "a file without the whole of its first record is damaged, and not an empty thesis" {
  whole = encode(first)
  expect decode(whole[..each(0..whole.size)]) is none
}
