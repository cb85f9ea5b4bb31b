// What a thesis's citations come to. It's worked out afresh from the thesis after each change, so
// it can't depend on the order of the changes.
import ./chapter { Chapter, ChapterNumber, Citation, Place }
import ./matching { certain_match, is_certain }
import ./references { References }
import ./short_forms { CitedWork, differ_in_sentences, is_lettered, ShortForm }
import ./source { Source, SourceId }
import ./thesis { Thesis }

pub type Draft {
  // For each chapter number, the work that each citation means, or none if that's an open question.
  pub readonly works: List<List<SourceId?>>,
  // The cited works, in the bibliography's order.
  pub readonly cited: Map<SourceId, ShortForm>,
}
  // Two different works never share a short form, in parentheses or in a sentence.
  claim are_distinct(@cited)
  // The bibliography has each cited work, and no other. Being a Map, it has none twice.
  claim every id: SourceId { @cited.has(id) == cites(@works, id) }

pub spec fn are_distinct(forms: Map<SourceId, ShortForm>) -> Bool {
  every a, form_a in forms {
    every b, form_b in forms {
      a == b or (form_a.text != form_b.text and differ_in_sentences(form_a, form_b))
    }
  }
}

pub spec fn cites(works: [List<SourceId?>], id: SourceId) -> Bool {
  any chapter in works {
    any work in chapter { work == id }
  }
}

// A citation means what the writer answered, or else its certain match. It's never a guess.
pub spec fn means(citation: Citation, sources: [Source], id: SourceId) -> Bool {
  if citation.answer is some(answer) {
    answer == id
  } else {
    is_certain(sources, citation.terms, id)
  }
}

spec fn are_meant(works: [SourceId?], stored: Chapter?, sources: [Source]) -> Bool {
  some(chapter) = stored else return works.size == 0
  works.size == chapter.citations.size and every at, citation in chapter.citations {
    every id: SourceId { (works[at] == id) == means(citation, sources, id) }
  }
}

pub fn Draft.new(thesis: Thesis) -> Draft {
  claim result.works.size == thesis.chapters.size
  claim every number, stored in thesis.chapters {
    are_meant(result.works[number], stored, thesis.references.sources)
  }

  // Each short form is written from its own work's authors and date.
  claim every id, form in result.cited {
    thesis.references.sources.get(id) is some(source)
      and form.text == thesis.style.cite(source, form.details) + form.letter
  }

  // In a sentence, it has the same authors, initials and letter.
  claim every id, form in result.cited {
    if form.sentence is some(sentence) {
      thesis.references.sources.get(id) is some(source)
        and is_lettered(sentence, thesis.style.cite_in_sentence(source, form.details), form.letter)
    }
  }

  works = thesis.chapters.map(chapter => resolve(chapter, thesis.references))
  ids = cited_ids(works, thesis.references)
  in_sentences = cited_in_sentences(thesis, works)
  var cited_works = List<CitedWork>(), cited = Map<SourceId, ShortForm>()
  for at, id in ids {
    invariant cited_works.size == at
    invariant every i, work in cited_works {
      ids[i] < thesis.references.sources.size
        and identical(work.source, thesis.references.sources[ids[i]])
    }

    source = thesis.references.sources[id]
    cited_works.push(CitedWork { source, is_in_sentence: in_sentences.has(id) })
  }

  forms = short_forms.assign(thesis.style, cited_works)
  for at, form in forms {
    invariant every id: SourceId { cited.has(id) == ids[..at].has(id) }
    invariant every _, earlier in cited {
      every later in at..forms.size {
        earlier.text != forms[later].text and differ_in_sentences(earlier, forms[later])
      }
    }

    invariant every id, earlier in cited {
      thesis.references.sources.get(id) is some(source)
        and earlier.text == thesis.style.cite(source, earlier.details) + earlier.letter
    }

    invariant every id, earlier in cited {
      if earlier.sentence is some(sentence) {
        thesis.references.sources.get(id) is some(source)
          and is_lettered(
            sentence,
            thesis.style.cite_in_sentence(source, earlier.details),
            earlier.letter,
          )
      }
    }

    cited[ids[at]] = form
  }

  Draft { works, cited }
}

fn cited_ids(works: [List<SourceId?>], references: References) -> List<SourceId> {
  claim every id: SourceId { result.has(id) == cites(works, id) }

  var cited = Set<SourceId>()
  for number, chapter in works {
    for at, work in chapter {
      invariant every id: SourceId {
        cited.has(id)
          == (cites(works[..number], id) or any earlier in chapter[..at] { earlier == id })
      }

      if work is some(id) { cited.add(id) }
    }
  }

  var ids = cited.keys()
  ids.sort_with((a, b) => references.sources[a].order < references.sources[b].order)
  ids
}

fn cited_in_sentences(thesis: Thesis, works: [List<SourceId?>]) -> Set<SourceId> {
  var cited = Set<SourceId>()
  for number, stored in thesis.chapters {
    some(chapter) = stored else continue
    for at, citation in chapter.citations {
      if chapter.has_in_sentence(citation) and works[number][at] is some(id) { cited.add(id) }
    }
  }

  cited
}

fn resolve(stored: Chapter?, references: References) -> List<SourceId?> {
  claim are_meant(result, stored, references.sources)

  some(chapter) = stored else return []
  chapter.citations.map(citation => citation.answer else certain_match(references, citation.terms))
}

pub fn Draft.open_questions(self) -> List<Place> {
  claim every place: Place {
    result.has(place)
      == (@works.get(place.chapter) is some(works)
        and place.index < works.size
        and works[place.index] is none)
  }

  var places = List<Place>()
  for number, works in @works {
    for index, work in works {
      if work is none { places.push(Place { chapter: number, index }) }
    }
  }

  places
}

pub fn Draft.work_at(self, place: Place) -> SourceId? { @works[place.chapter][place.index] }
