// A thesis as a list of items to save. An item holds what a request left in the thesis, so
// reading it back doesn't carry answers over again, or match anything.
import ./chapter { ChapterNumber, Place }
import ./protocol { Request }
import ./source { SourceKey }
import ./style { Style }
import ./thesis { Thesis }

// Each one replaces any earlier item for the same thing.
pub type Item =
  | style(Style)
  | source(key: SourceKey, line: Text)
  | chapter(number: ChapterNumber, text: Text)  // This drops its answers. With no text, it's gone.
  | answer(place: Place, key: SourceKey)

pub fn of_thesis(thesis: Thesis) -> List<Item> {
  var items: List<Item> = [:style(thesis.style)]
  for source in thesis.references.sources { items.push(:source(source.key, source.line)) }
  for number, stored in thesis.chapters {
    if stored is not none { items.append(of_chapter(thesis, number)) }
  }

  items
}

// What has to be saved once this request has been accepted. `thesis` is as the request left it.
pub fn of_request(request: Request, thesis: Thesis) -> List<Item> {
  match request {
    :set_style(style) => [:style(style)]
    :add_source(source) | :correct_source(source) => [:source(source.key, source.line)]
    :put_chapter(number, _) => of_chapter(thesis, number)
    :answer(place, key) => [:answer(place, key)]
    :questions(_) | :finish | :save | :open(_) | :forget | :quit => []
  }
}

fn of_chapter(thesis: Thesis, number: ChapterNumber) -> List<Item> {
  claim not result.is_empty()

  some(chapter) = thesis.chapters[number] else return [:chapter(number, "")]
  var items: List<Item> = [:chapter(number, chapter.layout.fill(chapter.layout.markers))]
  for index, citation in chapter.citations {
    key = thesis.references.sources[citation.answer else continue].key
    items.push(:answer(Place { chapter: number, index }, key))
  }

  items
}

// Only the latest item for each thing is parsed, so a long history costs little.
pub fn restore(items: [Item]) -> Thesis {
  var thesis = Thesis(), lines = Map<SourceKey, Str>(), texts = Map<ChapterNumber, Str>()
  var answers = List.filled(chapter.chapter_count, Map<Place, Str>())
  for item in items {
    match item {
      :style(style) => thesis.style = style
      :source(key, line) => lines[key] = line
      :chapter(number, text) => {
        texts[number] = text
        answers[number] = Map()
      }
      :answer(place, key) => answers[place.chapter][place] = key
    }
  }

  for _, line in lines { _ = thesis.references.add(source.parse(line)) }
  for number, text in texts {
    thesis.put_chapter(number, chapter.parse(text))
    for place, key in answers[number] { thesis.answer(place, key) }
  }

  thesis
}
