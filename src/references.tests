test "the list's size is limited, and a correction replaces its source's share" {
  var references = References()
  line = "| Smith | 2019 | Volume"
  press = "p".repeat(8_000)
  for n in 0..130 {
    _ = references.add(source.parse("k{n} {line} {n} | {press}"))
  }

  extra = source.parse("extra {line} | {press}")
  expect references.add(extra) fails Refusal { code: :limit, .. }
  _ = references.correct(source.parse("k0 {line} 0"))
  expect references.add(extra) == 130
}
