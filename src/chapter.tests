test "a marker may hold several citations, have locators and run over a line's end" {
  chapter = parse("One.\nTwo [@Smith,\n2019 | p.  12; @lee].\n[@kelp]\n")
  expect chapter.citations.map(it => "{it.marker}/{it.line}/{it.words().join("+")}/{it.locator}")
    == ["0/2/smith+2019/p. 12", "0/2/lee/", "1/4/kelp/"]
}

test "a citation that can't be read is refused" {
  expect parse(each("[@]", "[@smith;]", "[@ | p. 3]", "[@smi\u{7}th]")) fails Refusal {
    code: :bad,
    ..,
  }

  expect parse("[@{"a ".repeat(41)}]") fails Refusal { code: :limit, .. }
  expect parse("[@{"a".repeat(501)}]") fails Refusal { code: :limit, .. }
}

test "only a + that begins a marker is left out of its citation" {
  chapter = parse("[@+smith; +lee][@ +wu][@++ng][@+ diaz+ | +1]\n")
  expect chapter.layout.markers.map(marker => is_in_sentence(marker)) == [true, false, true, true]
  expect chapter.citations.map(it => "{it.rough}/{it.words().join(" ")}/{it.locator}")
    == ["smith/smith/", "+lee/lee/", "+wu/wu/", "+ng/ng/", "diaz+/diaz/+1"]
}

test "that + is no word, and takes none of a citation's room" {
  expect parse(each("[@+]", "[@+;smith]", "[@+ | p. 3]")) fails Refusal { code: :bad, .. }
  expect parse("[@+{"a".repeat(500)}]").citations == parse("[@{"a".repeat(500)}]").citations
  expect parse("[@+{"a".repeat(501)}]") fails Refusal { code: :limit, .. }
}
