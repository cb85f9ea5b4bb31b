// Writes out the finished chapters and the bibliography.
import ./chapter { Chapter, Citation, is_in_sentence }
import ./draft { Draft }
import ./refusal { Refusal }
import ./short_forms { ShortForm }
import ./source { SourceId }
import ./style { Style }
import ./thesis { Thesis }

// A short marker can stand for a very long list of authors.
const max_total_citation_size = 16 << 20

// ## What the writer should get

spec fn has_plus(chapter: Chapter, marker: Int) -> Bool {
  chapter.layout.markers.get(marker) is some(typed) and typed.bytes.starts_with("[@+".bytes)
}

// A citation is its own work's short form, and then any locator. In a sentence, its date and
// locator have parentheses of their own.
spec fn right_citation(
  chapter: Chapter,
  citation: Citation,
  work: SourceId?,
  draft: Draft,
) -> [u8] {
  some(id) = work else return []
  some(form) = draft.cited.get(id) else return []
  locator = if citation.locator.size == 0 { [] } else { ", ".bytes + citation.locator.bytes }
  if not has_plus(chapter, citation.marker) { return form.text.bytes + locator }
  some(sentence) = form.sentence else return []
  sentence.names.bytes + " (".bytes + sentence.date.bytes + locator + ")".bytes
}

// Those of a chapter's first `count` citations that are in this marker.
spec fn right_citations(
  chapter: Chapter,
  works: [SourceId?],
  draft: Draft,
  marker: Int,
  count: Int,
) -> [[u8]] {
  if count <= 0 or count > chapter.citations.size or count > works.size { return [] }
  earlier = right_citations(chapter, works, draft, marker, count - 1)
  last = chapter.citations[count - 1]
  if last.marker == marker {
    earlier + [right_citation(chapter, last, works[count - 1], draft)]
  } else {
    earlier
  }
}

// Commas and a last "and". With three or more, only Harvard has no comma before that.
spec fn right_list(style: Style, citations: [[u8]]) -> [u8] {
  last = citations.size - 1
  if last <= 0 { return citations.first() else [] }
  joint = if last >= 2 and style is not :harvard { ", and ".bytes } else { " and ".bytes }
  citations[..last].join(", ".bytes) + joint + citations[last]
}

spec fn right_text(style: Style, chapter: Chapter, works: [SourceId?], draft: Draft) -> [u8] {
  chapter.layout.with_fillings(range_list(0, chapter.layout.markers.size).map(marker => {
    citations = right_citations(chapter, works, draft, marker, chapter.citations.size)
    if has_plus(chapter, marker) {
      right_list(style, citations)
    } else {
      "(".bytes + citations.join("; ".bytes) + ")".bytes
    }
  }))
}

// The chapters that are numbered below `count`, each after its heading.
spec fn right_chapters(thesis: Thesis, draft: Draft, count: Int) -> [u8] {
  if count <= 0 or count > thesis.chapters.size { return [] }
  number = count - 1
  earlier = right_chapters(thesis, draft, number)
  some(chapter) = thesis.chapters[number] else return earlier
  text = right_text(thesis.style, chapter, draft.works.get(number) else [], draft)
  earlier + "CHAPTER {number} {text.count_occurrences("\n")}\n".bytes + text
}

// A question is open, or the citations are too large.
pub spec fn may_refuse(draft: Draft) -> Bool {
  draft.works.any(works => works.has(none)) or total_citation_size(draft) > max_total_citation_size
}

// ## Writing it

// Returns the reply to FINISH, apart from its last line.
pub fn write(thesis: Thesis, draft: Draft) -> Text {
  // A thesis is never finished with a question open.
  claim if succeeds {
    every chapter in draft.works {
      every work in chapter { work is not none }
    }
  }

  // The reply is every chapter with the right citations, and then the bibliography.
  claim if succeeds {
    entries = bibliography(thesis, draft)
    result.bytes
      == right_chapters(thesis, draft, thesis.chapters.size)
        + "BIBLIOGRAPHY {entries.size}\n".bytes
        + entries.flat_map(entry => entry.bytes + "\n".bytes)
  }

  // Nothing else is a reason to refuse.
  claim if fails { may_refuse(draft) }

  if draft.open_questions().first() is some(place) {
    fail Refusal(:open, "citation {place.text()} needs an answer, and QUESTIONS lists the rest")
  }

  if total_citation_size(draft) > max_total_citation_size {
    fail Refusal(:limit, "at most {max_total_citation_size} bytes of finished citations")
  }

  var reply = ""
  for number, stored in thesis.chapters {
    invariant reply.bytes == right_chapters(thesis, draft, number)

    some(chapter) = stored else continue
    text = finished_text(thesis.style, chapter, draft.works[number], draft)
    reply.add("CHAPTER {number} {text.count("\n")}\n")
    reply.add(text)
  }

  entries = bibliography(thesis, draft)
  reply.add("BIBLIOGRAPHY {entries.size}\n")
  for entry in entries { reply.add("{entry}\n") }

  reply
}

fn total_citation_size(draft: Draft) -> Int {
  draft.works.sum(works => works.sum(work => short_form(draft, work).text.size))
}

fn short_form(draft: Draft, work: SourceId?) -> read ShortForm {
  id = work else panic("no question is open")
  draft.cited.get(id) else panic("a cited work has a short form")
}

fn finished_text(style: Style, chapter: Chapter, works: [SourceId?], draft: Draft) -> Text {
  claim result.bytes == right_text(style, chapter, works, draft)

  var parts = List.filled(chapter.layout.markers.size, List<Text>())
  for at, citation in chapter.citations {
    invariant parts.size == chapter.layout.markers.size and at <= works.size
    invariant every marker, citations in parts {
      citations == right_citations(chapter, works, draft, marker, at)
    }

    form = short_form(draft, works[at])
    parts[citation.marker].push(finished_citation(chapter, citation, form))
  }

  chapter.layout.fill(List.filled_by(parts.size, marker => {
    if is_in_sentence(chapter.layout.markers[marker]) {
      style.list_in_sentence(parts[marker])
    } else {
      "({parts[marker].join("; ")})"
    }
  }))
}

fn finished_citation(chapter: Chapter, citation: Citation, form: ShortForm) -> Text {
  locator: Text = if citation.locator.is_empty() { "" } else { ", {citation.locator}" }
  if not chapter.has_in_sentence(citation) { return form.text + locator }
  some(sentence) = form.sentence else panic("a work that's cited in a sentence has that form")
  sentence.text(locator)
}

fn bibliography(thesis: Thesis, draft: Draft) -> List<Text> {
  // Each cited work has its own entry, with the names and the letter of its short form.
  claim result.size == draft.cited.size
  claim every at, cited in draft.cited.entry_list() {
    thesis.references.sources.get(cited.key) is some(source)
      and result[at] == thesis.style.entry(source, cited.value.details, cited.value.letter)
  }

  draft.cited.map(
    (id, form) => thesis.style.entry(thesis.references.sources[id], form.details, form.letter)
  )
}
