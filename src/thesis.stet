// All that the writer has sent. It keeps no trace of the order in which her chapters came.
import ./chapter { Chapter, chapter_count, ChapterNumber, Citation, max_citations, Place }
import ./references { References }
import ./refusal { Refusal }
import ./style { Style }

const max_thesis_size = 16 << 20

// The chapter that's stored under each number, if any.
pub type Chapters = List<Chapter?> where it.size == chapter_count

pub type Thesis {
  pub style: Style = :apa,
  pub references: References = References(),
  pub readonly chapters: Chapters = List.filled(chapter_count, none),
}

pub fn Thesis.new() -> Thesis { Thesis {} }

pub fn Thesis.is_empty(self) -> Bool {
  @references.sources.is_empty() and @chapters.all(chapter => chapter is none)
}

// The chapter is stored as it came, unless the same text was there. Nothing else is changed.
pub spec fn Thesis.is_after_upload(
  self,
  before: Thesis,
  number: ChapterNumber,
  chapter: Chapter,
) -> Bool {
  if before.chapters[number]?.layout == chapter.layout { return identical(self, before) }
  stored: Chapter? = if chapter.size > 0 { chapter } else { none }
  identical(self, Thesis { ..before, chapters: before.chapters.with_item_at(number, stored) })
}

// Adds a chapter or replaces it. An empty one is removed.
pub fn Thesis.put_chapter(edit self, number: ChapterNumber, take chapter: Chapter) {
  claim if succeeds {
    @is_after_upload(old self, number, old chapter)
  } else {
    identical(self, old self)
  }

  // Only the limits can keep it out.
  claim succeeds
    == (old @chapters[number]?.layout == old chapter.layout
      or are_within_limits((old @chapters).with_item_at(number, old chapter)))

  if @chapters[number] is some(earlier) and earlier.layout == chapter.layout { return }
  @check_room(number, chapter)
  @chapters[number] = if chapter.size == 0 { none } else { chapter }
}

// This is here for its claim. If two chapters are accepted in both orders, they leave the same
// thesis. Any order can be reached from any other by such swaps. This also holds while a question
// is open, when FINISH is refused and `session.uploads_finish_alike` says nothing.
pub fn uploads_commute(
  thesis: Thesis,
  m: ChapterNumber,
  a: Chapter,
  n: ChapterNumber,
  b: Chapter,
) -> ProofOnly<Bool> {
  require m != n
  claim if succeeds { result }

  var one_way = copy thesis, other_way = copy thesis
  one_way.put_chapter(m, a)
  one_way.put_chapter(n, b)
  other_way.put_chapter(n, b)
  other_way.put_chapter(m, a)
  proof_only(identical(one_way, other_way))
}

// This is here for its claim too. The limits take two new chapters in both orders, or in neither.
pub fn uploads_accepted_alike(
  thesis: Thesis,
  m: ChapterNumber,
  a: Chapter,
  n: ChapterNumber,
  b: Chapter,
) -> Bool {
  require m != n, thesis.chapters[m] is none, thesis.chapters[n] is none, a.size > 0, b.size > 0
  claim result

  var one_way = copy thesis, other_way = copy thesis
  takes_one_way = is_accepted(edit one_way, m, a) and is_accepted(edit one_way, n, b)
  takes_one_way == (is_accepted(edit other_way, n, b) and is_accepted(edit other_way, m, a))
}

fn is_accepted(edit thesis: Thesis, number: ChapterNumber, chapter: Chapter) -> Bool {
  thesis.put_chapter(number, chapter) catch _ { return false }
  true
}

spec fn are_within_limits(chapters: [Chapter?]) -> Bool {
  chapters.sum(stored => stored?.size else 0) <= max_thesis_size
    and chapters.sum(stored => stored?.citations.size else 0) <= max_citations
}

fn Thesis.check_room(self, number: ChapterNumber, chapter: Chapter) {
  claim succeeds == are_within_limits(@chapters.with_item_at(number, chapter))

  var size = chapter.size, citations = chapter.citations.size
  for other_number, stored in @chapters {
    spec done = @chapters.with_item_at(number, none)[..other_number]

    invariant size == chapter.size + done.sum(it => it?.size else 0)
    invariant citations == chapter.citations.size + done.sum(it => it?.citations.size else 0)

    if other_number != number and stored is some(other) {
      size += other.size
      citations += other.citations.size
    }
  }

  if size > max_thesis_size {
    fail Refusal(:limit, "at most {max_thesis_size} bytes in a thesis")
  }

  if citations > max_citations { fail Refusal(:limit, "at most {max_citations} citations") }
}

pub fn Thesis.citation_at(self, place: Place) -> read Citation? {
  some(chapter) = @chapters[place.chapter] else return none
  chapter.citations.get(place.index)
}

pub fn Thesis.answer(edit self, place: Place, key: Str) {
  // An answer is taken if its citation and its source exist, and is for that citation alone.
  claim succeeds
    == ((old self).citation_at(place) is not none
      and @references.sources.any(source => source.key == key))
  claim if fails { identical(self, old self) }
  claim if succeeds {
    @citation_at(place)?.answer is some(id) and @references.sources.get(id)?.key == key
  }

  claim every other: Place {
    other == place or @citation_at(other) == (old self).citation_at(other)
  }

  claim every number, chapter in @chapters { chapter?.layout == old @chapters[number]?.layout }

  work = @references.id_of(key)
  if edit @chapters[place.chapter] is some(chapter) and place.index < chapter.citations.size {
    return chapter.answer(place.index, work)
  }

  fail Refusal(:missing, "there's no citation {place.text()}")
}
