// Carries a chapter's answers over to its edited text, and tells the writer of those that are lost.
import ./chapter { Chapter, ChapterNumber, Citation, Place }
import ./setting { Setting, Settings }
import ./source { Source, SourceId }

// An answer that wasn't carried over, and its citation in the earlier text.
pub data Lost { index: Size, rough: Text, work: SourceId }

// The later text with the answers that followed their citations, and the rest in their old order.
pub data Edited { chapter: Chapter, lost: List<Lost> = [] }

spec fn is_only_at(settings: [Setting], setting: Setting, position: Int) -> Bool {
  0 <= position < settings.size
    and every at, other in settings { (other == setting) == (at == position) }
}

// These two citations, and no others in either text, have the same setting.
spec fn follows(settings: Settings, from: Int, to: Int) -> Bool {
  settings.earlier.get(from) is some(setting)
    and is_only_at(settings.earlier, setting, from)
    and is_only_at(settings.later, setting, to)
}

spec fn differs_only_in_answers(a: Chapter, b: Chapter) -> Bool {
  a.size == b.size
    and a.layout == b.layout
    and a.citations.size == b.citations.size
    and every at, citation in a.citations {
      citation == Citation { ..b.citations[at], answer: citation.answer }
    }
}

spec fn after_plus(marker: [u8]) -> [u8] {
  start = if marker.get(2) == '+' { 3 } else { 2 }
  if marker.size <= start { [] } else { marker[start..marker.size - 1] }
}

spec fn differ_only_in_plus(a: Chapter, b: Chapter) -> Bool {
  a.layout.gaps == b.layout.gaps and every at, marker in a.layout.markers {
    b.layout.markers.get(at) is some(other) and after_plus(marker.bytes) == after_plus(other.bytes)
  }
}

// A citation has no new answer but that of the citation that it follows, among the first `count`.
spec fn has_only_carried(
  chapter: Chapter,
  earlier: Chapter,
  sent: Chapter,
  settings: Settings,
  count: Int,
) -> Bool {
  every to, citation in chapter.citations {
    citation.answer == sent.citations.get(to)?.answer
      or any from in 0..min(count, earlier.citations.size) {
        follows(settings, from, to) and citation.answer == earlier.citations[from].answer
      }
  }
}

// Each answer in the first `count` citations is carried over if it can be, and is otherwise lost.
spec fn accounts_for(
  chapter: Chapter,
  lost: [Lost],
  earlier: Chapter,
  settings: Settings,
  count: Int,
) -> Bool {
  every index, citation in earlier.citations {
    if index < count and citation.answer is some(work) {
      if lost.has(Lost { index, rough: citation.rough, work }) {
        every to in 0..chapter.citations.size { not follows(settings, index, to) }
      } else {
        any to, later in chapter.citations { follows(settings, index, to) and later.answer == work }
      }
    }
  }
}

// `stored` is the chapter that `sent` replaces, if there is one.
pub fn carry_answers(stored: Chapter?, sent: Chapter) -> Edited {
  // A chapter keeps every answer if it's unchanged, or if only a "+" has changed. Any other is as
  // it was sent, apart from its answers.
  claim if stored is some(earlier) and earlier.layout == sent.layout {
    result == Edited { chapter: earlier }
  } else if stored is some(earlier) and differ_only_in_plus(earlier, sent) {
    result.chapter.size == sent.size
      and result.chapter.layout == sent.layout
      and result.chapter.citations == earlier.citations
      and result.lost.is_empty()
  } else {
    differs_only_in_answers(result.chapter, sent)
  }

  claim if stored is none { result == Edited { chapter: sent } }

  claim if stored is some(earlier) and not differ_only_in_plus(earlier, sent) {
    settings = Settings(earlier, sent)
    has_only_carried(result.chapter, earlier, sent, settings, earlier.citations.size)
      and accounts_for(result.chapter, result.lost, earlier, settings, earlier.citations.size)
  }

  // Whatever a setting is, an answer is either reported or stays with the same rough words.
  claim if stored is some(earlier) {
    every from, citation in earlier.citations {
      if citation.answer is some(work) {
        result.lost.has(Lost { index: from, rough: citation.rough, work })
          or any later in result.chapter.citations {
            later.answer == work and later.words() == citation.words()
          }
      }
    }
  }

  some(earlier) = stored else return Edited { chapter: sent }
  if earlier.layout == sent.layout { return Edited { chapter: earlier } }

  // A "+" never raises a question, even where citations share a setting.
  if earlier.is_same_but_for_plus(sent) { return Edited { chapter: sent.with_answers_of(earlier) } }

  // Settings take a pass over both texts.
  if earlier.citations.all(citation => citation.answer is none) { return Edited { chapter: sent } }

  settings = Settings(earlier, sent)
  (in_earlier, in_later) = (sole_positions(settings.earlier), sole_positions(settings.later))
  var chapter = copy sent, lost = List<Lost>()
  for index, citation in earlier.citations {
    invariant differs_only_in_answers(chapter, sent)
    invariant has_only_carried(chapter, earlier, sent, settings, index)
    invariant accounts_for(chapter, lost, earlier, settings, index)
    invariant every answer in lost { answer.index < index }

    work = citation.answer else continue
    setting = settings.earlier[index]
    if in_earlier.has(setting) and in_later.get(setting) is some(position) {
      chapter.answer(position, work)
    } else {
      lost.push(Lost { index, rough: citation.rough, work })
    }
  }

  Edited { chapter, lost }
}

// The position of each setting that's there exactly once.
fn sole_positions(settings: [Setting]) -> Map<Setting, Size> {
  claim every setting: Setting {
    every at: Size {
      (result.get(setting) == at) == is_only_at(settings, setting, at)
    }
  }

  var positions = Map<Setting, Size>(), seen = Set<Setting>()
  for at, setting in settings {
    invariant every it: Setting { seen.has(it) == settings[..at].has(it) }
    invariant every it: Setting {
      every position: Size {
        (positions.get(it) == position) == is_only_at(settings[..at], it, position)
      }
    }

    if seen.add(setting) { positions[setting] = at } else { _ = positions.swap_remove(setting) }
  }

  positions
}

pub fn report(sources: [Source], number: ChapterNumber, lost: [Lost]) -> Text {
  claim every answer in lost { result.contains(lost_line(sources, number, answer)) }

  var text = ""
  for answer in lost { text.add(lost_line(sources, number, answer)) }

  text
}

fn lost_line(sources: [Source], number: ChapterNumber, answer: Lost) -> Text {
  place = Place { chapter: number, index: answer.index }
  "LOST {place.text()} | {answer.rough} | {sources[answer.work].key}\n"
}
