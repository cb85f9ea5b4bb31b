// A citation's setting, by which it's recognized after its chapter has been edited.
import ./chapter { Chapter }
import ./words

const words_on_each_side = 5

// The words of text are given by number, since one may be megabytes long and in every setting.
pub data Setting { before: List<Int>, own: List<Text>, after: List<Int> }

// The setting of each citation in two texts of a chapter. A word has the same number in both.
pub data Settings { earlier: List<Setting>, later: List<Setting> }

pub fn Settings.new(earlier: Chapter, later: Chapter) -> Settings {
  claim result.earlier.size == earlier.citations.size and result.later.size == later.citations.size
  claim every at, citation in earlier.citations { result.earlier[at].own == citation.words() }
  claim every at, citation in later.citations { result.later[at].own == citation.words() }

  var numbers = Map<Text, Int>()
  Settings { earlier: settings_in(earlier, edit numbers), later: settings_in(later, edit numbers) }
}

fn settings_in(chapter: Chapter, edit numbers: Map<Text, Int>) -> List<Setting> {
  var text = List<Int>(), gap_ends = List<Size>()
  for gap in chapter.layout.gaps {
    for word in words.spaced(gap).words() {
      unused = numbers.size
      text.push(numbers.get_or_insert(word, unused))
    }

    gap_ends.push(text.size)
  }

  chapter.citations.map(citation => {
    at = gap_ends[citation.marker]
    Setting {
      before: text[..at].last_items(words_on_each_side),
      own: citation.words(),
      after: text[at..].first_items(words_on_each_side),
    }
  })
}
