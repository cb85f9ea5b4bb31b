// All that the writer has sent. It keeps no trace of the order in which her chapters came.
import ./chapter { Chapter, chapter_count, ChapterNumber, max_citations }
import ./references { References }
import ./refusal { Refusal }

const max_thesis_size = 16 << 20

// There's a place for every chapter number.
pub type Chapters = List<Chapter?> where it.size == chapter_count

pub type Thesis {
  pub references: References = References(),
  pub readonly chapters: Chapters = List.filled(chapter_count, none),
}

pub fn Thesis.new() -> Thesis { Thesis {} }

// Adds a chapter or replaces it. An empty one is removed.
pub fn Thesis.put_chapter(edit self, number: ChapterNumber, take chapter: Chapter) {
  @check_room(number, chapter)
  @chapters[number] = if chapter.size == 0 { none } else { chapter }
}

fn Thesis.check_room(self, number: ChapterNumber, chapter: Chapter) {
  var size = chapter.size, citations = chapter.citations.size
  for other_number, place in @chapters {
    if other_number != number and place is some(other) {
      size += other.size
      citations += other.citations.size
    }
  }

  if size > max_thesis_size {
    fail Refusal(:limit, "at most {max_thesis_size} bytes in a thesis")
  }

  if citations > max_citations { fail Refusal(:limit, "at most {max_citations} citations") }
}
