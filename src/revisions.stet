// Tells the writer what a change did to the chapters that she had already sent.
import ./chapter { chapter_count, ChapterNumber }
import ./draft { Draft }
import ./short_forms { ShortForm }
import ./source { SourceId }
import ./thesis { Thesis }

// What a request changed in the thesis.
pub type Change = style | source(SourceId) | chapter(ChapterNumber) | answer

// A short form that changed, and the earlier chapters that had it.
data Revision { work: SourceId, from: ShortForm, to: ShortForm, chapters: List<Int> }

// Returns a REVISED line for each short form that changed, and an AFFECTED line for each source
// that changed earlier chapters.
pub fn report(thesis: Thesis, before: Draft, after: Draft, change: Change) -> Text {
  // Each revision is written out, and so is each chapter that an added or corrected source changes.
  claim every revision in find_revisions(before, after, change) {
    result.contains(revised_line(thesis, revision))
  }

  claim if change is :source(id) {
    chapters = changed_chapters(thesis, before, after, find_revisions(before, after, change))
    chapters.is_empty() or result.ends_with(affected_line(thesis, id, chapters))
  }

  revisions = find_revisions(before, after, change)
  var text = ""
  for revision in revisions { text.add(revised_line(thesis, revision)) }

  effects: List<(SourceId, List<Int>)> = match change {
    :style => []
    :source(id) => [(id, changed_chapters(thesis, before, after, revisions))]
    :chapter(_) | :answer => effects_of_newly_cited(thesis, before, after, revisions)
  }

  for (id, chapters) in effects {
    if not chapters.is_empty() { text.add(affected_line(thesis, id, chapters)) }
  }

  text
}

fn revised_line(thesis: Thesis, revision: Revision) -> Text {
  Revision { work, from, to, chapters } = revision
  "REVISED {thesis.references.sources[work].key} | {from.text} | {to.text} | {list(chapters)}\n"
}

fn affected_line(thesis: Thesis, id: SourceId, chapters: [Int]) -> Text {
  "AFFECTED {thesis.references.sources[id].key} | {list(chapters)}\n"
}

fn list(chapters: [Int]) -> Text { chapters.map(number => "{number}").join(" ") }

// The chapter wasn't just sent, and a citation in it means this work both before and after. Only
// the citations before position `end` count.
spec fn still_cites(
  before: Draft,
  after: Draft,
  change: Change,
  number: Int,
  id: SourceId,
  end: Int,
) -> Bool {
  not (change is :chapter(sent) and number == sent)
    and before.works.get(number) is some(meant)
    and after.works.get(number) is some(works)
    and any at in 0..min(end, min(meant.size, works.size)) { meant[at] == id and works[at] == id }
}

// A citation of this work in an earlier chapter now reads differently.
spec fn is_revised(before: Draft, after: Draft, change: Change, number: Int, id: SourceId) -> Bool {
  still_cites(before, after, change, number, id, Int.max_value())
    and before.cited.get(id)?.text != after.cited.get(id)?.text
}

fn find_revisions(before: Draft, after: Draft, change: Change) -> List<Revision> {
  // Each revision has the right forms and chapters, and none is missed.
  claim every revision in result {
    before.cited.get(revision.work) == revision.from
      and after.cited.get(revision.work) == revision.to
      and every number in revision.chapters {
        is_revised(before, after, change, number, revision.work)
      }
  }

  claim every number in 0..after.works.size {
    every id: SourceId {
      if is_revised(before, after, change, number, id) {
        any revision in result { revision.work == id and revision.chapters.has(number) }
      }
    }
  }

  var chapters_by_work = Map<SourceId, List<Int>>()
  for number, works in after.works {
    invariant every id: SourceId {
      every n: Int {
        (chapters_by_work.get(id)?.has(n) == true)
          == (n < number and still_cites(before, after, change, n, id, Int.max_value()))
      }
    }

    if change is :chapter(sent) and number == sent { continue }
    for at, work in works {
      invariant every id: SourceId {
        every n: Int {
          end = if n == number { at } else { Int.max_value() }
          (chapters_by_work.get(id)?.has(n) == true)
            == (n <= number and still_cites(before, after, change, n, id, end))
        }
      }

      if work is some(id) and before.works[number][at] == id {
        edit chapters = chapters_by_work.get_or_insert(id, [])
        if chapters.last() != number { chapters.push(number) }
      }
    }
  }

  after.cited.filter_map((work, form) => {
    earlier = try before.cited.get(work)
    if earlier.text == form.text { return none }
    Revision { work, from: earlier, to: form, chapters: try chapters_by_work.get(work) }
  })
}

// The chapters with a revised short form, a reworded sentence, or a question that was raised or
// settled.
fn changed_chapters(
  thesis: Thesis,
  before: Draft,
  after: Draft,
  revisions: [Revision],
) -> List<Int> {
  claim every number in 0..chapter_count {
    result.has(number)
      == (before.works.get(number) != after.works.get(number)
        or is_reworded(thesis, before, after, number)
        or any revision in revisions { revision.chapters.has(number) })
  }

  chapters_where(
    number => before.works[number] != after.works[number]
      or revisions.any(revision => revision.chapters.has(number))
      or is_reworded(thesis, before, after, number)
  )
}

// Whether a citation in a sentence now reads differently. Its form in parentheses may not, as when
// APA's "Lee & Park" is corrected from one author to two.
fn is_reworded(thesis: Thesis, before: Draft, after: Draft, number: ChapterNumber) -> Bool {
  some(chapter) = thesis.chapters[number] else return false
  any at, citation in chapter.citations {
    chapter.has_in_sentence(citation)
      and after.works[number][at] is some(id)
      and before.cited.get(id)?.sentence != after.cited.get(id)?.sentence
  }
}

// One chapter may cite several works for the first time. Each affects the works that it clashes
// with, and any others that share their year letters.
fn effects_of_newly_cited(
  thesis: Thesis,
  before: Draft,
  after: Draft,
  revisions: [Revision],
) -> List<(SourceId, List<Int>)> {
  if revisions.is_empty() { return [] }

  sources = thesis.references.sources
  ids = after.cited.keys()
  outlines = ids.map(id => short_forms.outline(thesis.style, sources[id]))
  var effects = List<(SourceId, List<Int>)>()
  for position, newcomer in ids {
    if before.cited.has(newcomer) { continue }

    var runs = Set<Text>(), is_affected = List.filled(chapter_count, false)
    for at, id in ids {
      if outlines[at] == outlines[position]
          or short_forms.are_namesakes(thesis.style, sources[id], sources[newcomer]) {
        if before.cited.get(id) is some(form) { runs.add(form.run_key) }
        if after.cited.get(id) is some(form) { runs.add(form.run_key) }
      }
    }

    for revision in revisions {
      if runs.has(revision.from.run_key) or runs.has(revision.to.run_key) {
        for number in revision.chapters { is_affected[number] = true }
      }
    }

    effects.push((newcomer, chapters_where(number => is_affected[number])))
  }

  effects
}

fn chapters_where(is_wanted: fn(Int) -> Bool) -> List<Int> {
  List.filled_by(chapter_count, number => number).filter(number => is_wanted(number))
}
