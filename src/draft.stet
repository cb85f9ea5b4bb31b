// What a thesis's citations come to. It's worked out afresh from the thesis after each change, so
// it can't depend on the order of the changes.
import ./chapter { Chapter, ChapterNumber, Place }
import ./references { References }
import ./source { SourceId }
import ./thesis { Thesis }

// For each chapter number, the work that each citation means, or none if that's an open question.
pub type Draft { pub readonly works: List<List<SourceId?>> }

pub fn Draft.new(thesis: Thesis) -> Draft {
  Draft { works: thesis.chapters.map(chapter => resolve(chapter, thesis.references)) }
}

fn resolve(place: Chapter?, references: References) -> List<SourceId?> {
  some(chapter) = place else return []
  chapter.citations.map(citation => citation.answer else references.certain_match(citation.words))
}

pub fn Draft.open_questions(self) -> List<Place> {
  var places = List<Place>()
  for number, works in @works {
    for index, work in works {
      if work is none { places.push(Place { chapter: number, index }) }
    }
  }

  places
}

pub fn Draft.work_at(self, place: Place) -> SourceId? { @works[place.chapter][place.index] }
