// A chapter, and the rough citations in its markers.
import ./markers { Layout }
import ./refusal { Refusal }
import ./source { SourceId }
import ./words

pub const max_chapter_size = 4 << 20
pub const max_citations = 20_000
const max_citation_size = 500
const max_words = 40

pub const chapter_count = 100
pub type ChapterNumber = Int where 0 <= it < chapter_count

// "[@smith kelp | p. 12; lee]" is one marker with two citations.
pub data Citation {
  marker: Size,  // Its marker's position in the layout.
  line: Int,     // The line on which its marker begins.
  rough: Text,
  words: List<Text>,
  locator: Text,             // A page or a section, which may be empty.
  answer: SourceId? = none,  // The work that the writer says it means.
}

// Where a citation is. The writer counts from 1, so "3.1" is the first one in chapter 3.
pub data Place { chapter: ChapterNumber, index: Size }

pub fn Place.text(self) -> Text { "{@chapter}.{@index + 1}" }

pub type Chapter {
  pub readonly size: Size,
  pub readonly layout: Layout,
  pub readonly citations: List<Citation>,
}

pub fn Chapter.answer(edit self, index: Size, work: SourceId) { @citations[index].answer = work }

pub fn parse(text: Str) -> Chapter {
  claim if succeeds {
    result.layout.with_fillings(result.layout.markers) == text.bytes
  }

  layout = markers.split(text)
  var citations = List<Citation>(), line = 1
  for at, marker in layout.markers {
    line += layout.gaps[at].count("\n")
    for part in marker[2..marker.size - 1].split(';') {
      if citations.size >= max_citations {
        fail Refusal(:limit, "at most {max_citations} citations")
      }

      citations.push(parse_citation(part, at, line))
    }

    line += marker.count("\n")
  }

  Chapter { size: text.size, layout, citations }
}

fn parse_citation(text: Str, marker: Size, line: Int) -> Citation {
  if text.size > max_citation_size {
    fail Refusal(:limit, "a citation on line {line} is over {max_citation_size} bytes")
  }

  tidied = source.tidy(text)
  if tidied.char_list().any(c => c.is_unsafe_to_print()) {
    fail Refusal(:bad, "a citation on line {line} holds a control character")
  }

  (rough, locator) = tidied.cut('|')
  rough_words = words.split(rough)
  if rough_words.is_empty() { fail Refusal(:bad, "a citation on line {line} has no words") }
  if rough_words.size > max_words {
    fail Refusal(:limit, "a citation on line {line} has over {max_words} words")
  }

  Citation {
    marker,
    line,
    rough: rough.trim(),
    words: rough_words,
    locator: (locator else "").trim(),
  }
}
