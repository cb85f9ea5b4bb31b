// A chapter, and the rough citations in its markers.
import ./markers { Layout }
import ./refusal { Refusal }
import ./source { SourceId }
import ./spelling
import ./words { Term }

pub const max_chapter_size = 4 << 20
pub const max_citations = 20_000
const max_citation_size = 500
const max_words = 40

pub const chapter_count = 100
pub type ChapterNumber = Int where 0 <= it < chapter_count

// "[@smith kelp | p. 12; lee]" is one marker with two citations.
pub data Citation {
  marker: Size,  // Its marker's position in the layout.
  line: Int,     // The line on which its marker begins.
  rough: Text,
  terms: List<Term>,
  locator: Text,             // A page or a section, which may be empty.
  answer: SourceId? = none,  // The work that the writer says it means.
}

pub fn Citation.words(self) -> List<Text> { @terms.map(term => term.word) }

// Where a citation is. The writer counts from 1, so "3.1" is the first one in chapter 3.
pub data Place { chapter: ChapterNumber, index: Size }

pub fn Place.text(self) -> Text { "{@chapter}.{@index + 1}" }

pub type Chapter {
  pub readonly size: Size,
  pub readonly layout: Layout,
  pub readonly citations: List<Citation>,
}

pub fn Chapter.answer(edit self, index: Size, work: SourceId) { @citations[index].answer = work }

// This text with the citations of `earlier`, which differs from it only by "+".
pub fn Chapter.with_answers_of(self, earlier: Chapter) -> Chapter {
  Chapter { size: @size, layout: @layout, citations: earlier.citations }
}

pub fn Chapter.has_in_sentence(self, citation: Citation) -> Bool {
  is_in_sentence(@layout.markers[citation.marker])
}

// A marker that begins with "[@+" makes its authors part of the sentence.
pub fn is_in_sentence(marker: Str) -> Bool { marker.starts_with("[@+") }

// A marker's citations, without its brackets or that "+".
fn body(marker: Str) -> Str {
  marker[(if is_in_sentence(marker) { 3 } else { 2 })..marker.size - 1]
}

// Whether the texts are the same, apart from any "+" that begins a marker.
pub fn Chapter.is_same_but_for_plus(self, other: Chapter) -> Bool {
  @layout.gaps == other.layout.gaps
    and every at, marker in @layout.markers { body(marker) == body(other.layout.markers[at]) }
}

// One citation as the writer typed it, and its marker's position.
spec data Part { marker: Int, text: [u8] }

// What's between the brackets of the first `count` markers, after any "+", cut at each ";".
spec fn parts_of(typed: [Text], count: Int) -> [Part] {
  if count <= 0 or count > typed.size { return [] }
  parts_of(typed, count - 1)
    + inside(typed[count - 1].bytes).map(text => Part { marker: count - 1, text })
}

spec fn inside(marker: [u8]) -> [[u8]] {
  start = if marker.get(2) == '+' { 3 } else { 2 }
  if marker.size <= start { [] } else { marker[start..marker.size - 1].parts(';') }
}

spec fn is_read_from(citation: Citation, part: Part) -> Bool {
  citation.marker == part.marker
    and is_utf8(part.text)
    and parse_citation(part.text, citation.marker, citation.line) returns read_again
    and citation == read_again
}

pub fn parse(text: Str) -> Chapter {
  claim if succeeds {
    result.layout.with_fillings(result.layout.markers) == text.bytes and result.size == text.size
  }

  // Each part of each marker becomes a citation of that marker, in order.
  claim if succeeds {
    parts = parts_of(result.layout.markers, result.layout.markers.size)
    result.citations.size == parts.size
      and every at, part in parts { is_read_from(result.citations[at], part) }
  }

  // Only the writer can give an answer.
  claim if succeeds {
    every citation in result.citations { citation.answer is none }
  }

  layout = markers.split(text)
  var citations = List<Citation>(), line = 1
  for at, marker in layout.markers {
    invariant citations.size == parts_of(layout.markers, at).size
    invariant every i, part in parts_of(layout.markers, at) { is_read_from(citations[i], part) }

    line += layout.gaps[at].count("\n")
    spec parts = parts_of(layout.markers, at + 1)
    spec first = citations.size
    for part in body(marker).split(';') {
      invariant _rest.remaining() == inside(marker.bytes)[citations.size - first..]
      invariant every i, citation in citations { is_read_from(citation, parts[i]) }

      if citations.size >= max_citations {
        fail Refusal(:limit, "at most {max_citations} citations")
      }

      citations.push(parse_citation(part, at, line))
    }

    line += marker.count("\n")
  }

  Chapter { size: text.size, layout, citations }
}

fn parse_citation(text: Str, marker: Size, line: Int) -> Citation {
  claim if succeeds {
    result.marker == marker and result.line == line and result.answer is none
  }

  if text.size > max_citation_size {
    fail Refusal(:limit, "a citation on line {line} is over {max_citation_size} bytes")
  }

  tidied = spelling.tidy(text)
  if tidied.char_list().any(c => c.is_unsafe_to_print()) {
    fail Refusal(:bad, "a citation on line {line} holds a control character")
  }

  (rough, locator) = tidied.cut('|')
  terms = words.terms(rough)
  if terms.is_empty() { fail Refusal(:bad, "a citation on line {line} has no words") }
  if terms.size > max_words {
    fail Refusal(:limit, "a citation on line {line} has over {max_words} words")
  }

  Citation { marker, line, rough: rough.trim(), terms, locator: (locator else "").trim() }
}
