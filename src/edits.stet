// Carries a chapter's answers over to its edited text, and tells the writer of those that are lost.
import ./chapter { Chapter, ChapterNumber, Place }
import ./setting { Setting, Settings }
import ./source { Source, SourceId }

// An answer that wasn't carried over, and its citation in the earlier text.
pub data Lost { index: Size, rough: Text, work: SourceId }

// The later text with the answers that followed their citations, and the rest in their old order.
pub data Edited { chapter: Chapter, lost: List<Lost> = [] }

// `stored` is the chapter that `sent` replaces, if there is one.
pub fn carry_answers(stored: Chapter?, sent: Chapter) -> Edited {
  some(earlier) = stored else return Edited { chapter: sent }
  if earlier.layout == sent.layout { return Edited { chapter: earlier } }

  // Settings take a pass over both texts.
  if earlier.citations.all(citation => citation.answer is none) { return Edited { chapter: sent } }

  settings = Settings(earlier, sent)
  (in_earlier, in_later) = (sole_positions(settings.earlier), sole_positions(settings.later))
  var chapter = copy sent, lost = List<Lost>()
  for index, citation in earlier.citations {
    work = citation.answer else continue
    setting = settings.earlier[index]
    if in_earlier.has(setting) and in_later.get(setting) is some(position) {
      chapter.answer(position, work)
    } else {
      lost.push(Lost { index, rough: citation.rough, work })
    }
  }

  Edited { chapter, lost }
}

// The position of each setting that's there exactly once.
fn sole_positions(settings: [Setting]) -> Map<Setting, Size> {
  var positions = Map<Setting, Size>(), seen = Set<Setting>()
  for at, setting in settings {
    if seen.add(setting) { positions[setting] = at } else { _ = positions.swap_remove(setting) }
  }

  positions
}

pub fn report(sources: [Source], number: ChapterNumber, lost: [Lost]) -> Text {
  var text = ""
  for answer in lost { text.add(lost_line(sources, number, answer)) }

  text
}

fn lost_line(sources: [Source], number: ChapterNumber, answer: Lost) -> Text {
  place = Place { chapter: number, index: answer.index }
  "LOST {place.text()} | {answer.rough} | {sources[answer.work].key}\n"
}
