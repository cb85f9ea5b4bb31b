// Whether the first citations of the two texts have the same setting.
fn is_alike(earlier: Str, later: Str) -> Bool {
  settings = Settings(chapter.parse(earlier), chapter.parse(later))
  settings.earlier[0] == settings.later[0]
}

const sentence = "zero one two three four five [@smith kelp] six seven eight nine ten eleven\n"

test "a setting reaches five words each way, and no further" {
  word = each("one", "five", "smith", "kelp", "six", "ten")
  expect not is_alike(sentence, sentence.replace(word, "other"))
  expect is_alike(sentence, sentence.replace(each("zero", "eleven"), "other words"))
}

test "case, accents, punctuation, line breaks and locators aren't part of a setting" {
  expect is_alike(
    sentence,
    "ONE, twö—three\r\n“four” fi’ve[@Smith,\nKelp | p. 4]. Six; seven eight nine ten\n",
  )
}

test "other citations are skipped, in the same marker or another" {
  expect is_alike(sentence, sentence.replace("kelp]", "kelp; lee][@wu]"))
  expect is_alike(sentence, sentence.replace("seven eight", "seven[@lee]eight"))
  expect not is_alike(sentence, sentence.replace("seven eight", "seven \\[@lee] eight"))
}

test "the order of the words counts, and so does which side of the marker they're on" {
  expect not is_alike(sentence, sentence.replace("smith kelp", "kelp smith"))
  expect not is_alike(sentence, sentence.replace("two three", "three two"))
  expect not is_alike("one [@smith] two\n", each("one two [@smith]\n", "[@one smith] two\n"))
}

test "a setting has fewer words at a chapter's ends" {
  expect is_alike("[@smith]\n", "… [@smith].\n\n")
  expect not is_alike("[@smith]\n", each("But [@smith]\n", "[@smith]\nMore\n"))
}
