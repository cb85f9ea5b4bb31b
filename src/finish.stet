// Writes out the finished chapters and the bibliography.
import ./chapter { Chapter }
import ./draft { Draft }
import ./refusal { Refusal }
import ./source { SourceId }
import ./thesis { Thesis }

// A short marker can stand for a very long list of authors.
const max_total_citation_size = 16 << 20

// Returns the reply to FINISH, apart from its last line.
pub fn write(thesis: Thesis, draft: Draft) -> Text {
  // A thesis is never finished with a question open.
  claim if succeeds {
    every chapter in draft.works {
      every work in chapter { work is not none }
    }
  }

  if draft.open_questions().first() is some(place) {
    fail Refusal(:open, "citation {place.text()} needs an answer, and QUESTIONS lists the rest")
  }

  if total_citation_size(draft) > max_total_citation_size {
    fail Refusal(:limit, "at most {max_total_citation_size} bytes of finished citations")
  }

  var reply = ""
  for number, place in thesis.chapters {
    some(chapter) = place else continue
    text = finished_text(chapter, draft.works[number], draft)
    reply.add("CHAPTER {number} {text.count("\n")}\n")
    reply.add(text)
  }

  entries = bibliography(thesis, draft)
  reply.add("BIBLIOGRAPHY {entries.size}\n")
  for entry in entries { reply.add("{entry}\n") }

  reply
}

fn total_citation_size(draft: Draft) -> Int {
  draft.works.sum(works => works.sum(work => short_form(draft, work).size))
}

fn short_form(draft: Draft, work: SourceId?) -> Str {
  id = work else panic("no question is open")
  form = draft.cited.get(id) else panic("a cited work has a short form")
  form.text
}

fn finished_text(chapter: Chapter, works: [SourceId?], draft: Draft) -> Text {
  // The writer's text is all there, and differs only where its markers were.
  claim any fillings: List<Text> {
    fillings.size == chapter.layout.markers.size
      and result.bytes == chapter.layout.with_fillings(fillings)
  }

  var parts = List.filled(chapter.layout.markers.size, List<Text>())
  for at, citation in chapter.citations {
    form = short_form(draft, works[at])
    parts[citation.marker].push(
      if citation.locator.is_empty() { form } else { "{form}, {citation.locator}" }
    )
  }

  chapter.layout.fill(parts.map(citations => "({citations.join("; ")})"))
}

fn bibliography(thesis: Thesis, draft: Draft) -> List<Text> {
  claim result.size == draft.cited.size

  draft.cited.map(
    (id, form) => thesis.style.entry(thesis.references.sources[id], form.details, form.letter)
  )
}
