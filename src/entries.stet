// A thesis as a list of entries to save. An entry holds what a request left in the thesis, so
// reading it back doesn't carry answers over again, or match anything.
import ./chapter { ChapterNumber, Place }
import ./protocol { Request }
import ./source { SourceKey }
import ./style { Style }
import ./thesis { Thesis }

// Each one replaces any earlier entry for the same thing.
pub type Entry =
  | style(Style)
  | source(key: SourceKey, line: Text)
  | chapter(number: ChapterNumber, text: Text)  // This drops its answers. With no text, it's gone.
  | answer(place: Place, key: SourceKey)

pub fn of_thesis(thesis: Thesis) -> List<Entry> {
  var entries: List<Entry> = [:style(thesis.style)]
  for source in thesis.references.sources { entries.push(:source(source.key, source.line)) }
  for number, place in thesis.chapters {
    if place is not none { entries.append(of_chapter(thesis, number)) }
  }

  entries
}

// What has to be saved once this request has been accepted. `thesis` is as the request left it.
pub fn of_request(request: Request, thesis: Thesis) -> List<Entry> {
  match request {
    :set_style(style) => [:style(style)]
    :add_source(source) | :correct_source(source) => [:source(source.key, source.line)]
    :put_chapter(number, _) => of_chapter(thesis, number)
    :answer(place, key) => [:answer(place, key)]
    :questions(_) | :finish | :save | :open(_) | :forget | :quit => []
  }
}

fn of_chapter(thesis: Thesis, number: ChapterNumber) -> List<Entry> {
  claim not result.is_empty()

  some(chapter) = thesis.chapters[number] else return [:chapter(number, "")]
  var entries: List<Entry> = [:chapter(number, chapter.layout.fill(chapter.layout.markers))]
  for index, citation in chapter.citations {
    key = thesis.references.sources[citation.answer else continue].key
    entries.push(:answer(Place { chapter: number, index }, key))
  }

  entries
}

// Only the latest entry for each thing is parsed, so a long history costs little.
pub fn restore(entries: [Entry]) -> Thesis {
  var thesis = Thesis(), lines = Map<SourceKey, Str>(), texts = Map<ChapterNumber, Str>()
  var answers = List.filled(chapter.chapter_count, Map<Place, Str>())
  for entry in entries {
    match entry {
      :style(style) => thesis.style = style
      :source(key, line) => lines[key] = line
      :chapter(number, text) => {
        texts[number] = text
        answers[number] = Map()
      }
      :answer(place, key) => answers[place.chapter][place] = key
    }
  }

  for _, line in lines { _ = thesis.references.add(source.parse(line)) }
  for number, text in texts {
    thesis.put_chapter(number, chapter.parse(text))
    for place, key in answers[number] { thesis.answer(place, key) }
  }

  thesis
}
