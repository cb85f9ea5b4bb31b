// What a thesis's citations come to. It's worked out afresh from the thesis after each change, so
// it can't depend on the order of the changes.
import ./chapter { Chapter, ChapterNumber, Place }
import ./references { References }
import ./short_forms { ShortForm }
import ./source { Source, SourceId }
import ./thesis { Thesis }

pub type Draft {
  // For each chapter number, the work that each citation means, or none if that's an open question.
  pub readonly works: List<List<SourceId?>>,
  // The cited works, in the bibliography's order.
  pub readonly cited: Map<SourceId, ShortForm>,
}

pub fn Draft.new(thesis: Thesis) -> Draft {
  works = thesis.chapters.map(chapter => resolve(chapter, thesis.references))
  ids = cited_ids(works, thesis.references)
  var sources = List<read Source>(), cited = Map<SourceId, ShortForm>()
  for id in ids { sources.push(thesis.references.sources[id]) }
  for at, form in short_forms.assign(thesis.style, sources) { cited[ids[at]] = form }

  Draft { works, cited }
}

fn cited_ids(works: [List<SourceId?>], references: References) -> List<SourceId> {
  var cited = Set<SourceId>()
  for chapter in works {
    for work in chapter { cited.add(work else continue) }
  }

  var ids = cited.keys()
  ids.sort_with((a, b) => references.sources[a].order < references.sources[b].order)
  ids
}

fn resolve(place: Chapter?, references: References) -> List<SourceId?> {
  some(chapter) = place else return []
  chapter.citations.map(citation => citation.answer else references.certain_match(citation.words))
}

pub fn Draft.open_questions(self) -> List<Place> {
  var places = List<Place>()
  for number, works in @works {
    for index, work in works {
      if work is none { places.push(Place { chapter: number, index }) }
    }
  }

  places
}

pub fn Draft.work_at(self, place: Place) -> SourceId? { @works[place.chapter][place.index] }
