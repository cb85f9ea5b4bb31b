// Finds the markers in a chapter's text, and puts other text in their places. This is the only code
// that handles the writer's own text.
import ./refusal { Refusal }

// A text cut at its markers: gaps[0], markers[0], gaps[1], and so on to the last gap.
pub type Layout { pub readonly gaps: List<Text>, pub readonly markers: List<Text> }
  where gaps.size == markers.size + 1
  // No ordinary text is taken for a marker, and no marker is left in the ordinary text.
  claim every at, marker in @markers { is_marker(marker.bytes) and @gaps[at].bytes.last() != '\\' }
  claim every gap in @gaps {
    every at in 0..gap.size { not is_opening(gap.bytes, at) }
  }

// The first `count` gaps, each followed by its filling.
pub spec fn woven(gaps: [Text], fillings: [[u8]], count: Int) -> [u8] {
  if count <= 0 or count > gaps.size or count > fillings.size { return [] }
  woven(gaps, fillings, count - 1) + gaps[count - 1].bytes + fillings[count - 1]
}

pub spec fn Layout.with_fillings(self, fillings: [[u8]]) -> [u8] {
  woven(@gaps, fillings, @markers.size) + @gaps[@markers.size].bytes
}

spec fn is_marker(text: [u8]) -> Bool {
  text.size >= 3
    and text[0] == '['
    and text[1] == '@'
    and text[text.size - 1] == ']'
    and every at in 2..text.size - 1 { text[at] != '[' and text[at] != ']' }
}

spec fn is_opening(text: [u8], at: Int) -> Bool {
  text.get(at) == '[' and text.get(at + 1) == '@' and text.get(at - 1) != '\\'
}

// Whether another "[", or the text's end, comes before any "]".
spec fn is_unclosed(text: [u8], start: Int) -> Bool {
  any end in start + 2..=text.size {
    (end == text.size or text.get(end) == '[')
      and every at in start + 2..end { text.get(at) != ']' }
  }
}

// A marker runs from "[@" to the next "]". After a backslash, "[@" is ordinary text.
pub fn split(text: Str) -> Layout {
  // Nothing is lost, and a text is refused only for a marker that isn't closed.
  claim if succeeds { result.with_fillings(result.markers) == text.bytes }
  claim if fails {
    any at in 0..text.size { is_opening(text.bytes, at) and is_unclosed(text.bytes, at) }
  }

  var gaps = List<Text>(), markers = List<Text>(), done = 0
  while find_opening(text, done) is some(start) {
    invariant woven(gaps, markers, markers.size) == text.bytes[..done]

    end = find_closing(text, start)
      else fail Refusal(:bad, "the marker on line {text[..start].count("\n") + 1} isn't closed")

    gaps.push(text[done..start])
    markers.push(text[start..end])
    done = end
  }

  gaps.push(text[done..])
  Layout { gaps, markers }
}

fn opens_at(text: Str, at: Int) -> Bool {
  0 <= at < text.size - 1
    and text[at] == '['
    and text[at + 1] == '@'
    and (at == 0 or text[at - 1] != '\\')
}

fn find_opening(text: Str, from: Size) -> Size? {
  for at in from..text.size {
    if opens_at(text, at) { return at }
  }

  none
}

// Returns the position after the "]". A "[" before it means that the writer forgot to close this
// marker, and that bracket belongs to something else.
fn find_closing(text: Str, start: Size) -> Size? {
  for at in start + 2..text.size {
    if text[at] == '[' { return none }
    if text[at] == ']' { return at + 1 }
  }

  none
}

// Returns the text with each marker replaced by its filling.
pub fn Layout.fill(self, fillings: [Text]) -> Text {
  require fillings.size == @markers.size
  claim result.bytes == @with_fillings(fillings)

  var text = ""
  for at, filling in fillings {
    text.add(@gaps[at])
    text.add(filling)
  }

  text.add(@gaps[fillings.size])
  text
}
