// Finds the markers in a chapter's text, and puts other text in their places. This is the only code
// that handles the writer's own text.
import ./refusal { Refusal }

// A text cut at its markers: gaps[0], markers[0], gaps[1], and so on to the last gap.
pub type Layout { pub readonly gaps: List<Text>, pub readonly markers: List<Text> }
  where gaps.size == markers.size + 1

// A marker runs from "[@" to the next "]". After a backslash, "[@" is ordinary text.
pub fn split(text: Str) -> Layout {
  var gaps = List<Text>(), markers = List<Text>(), done = 0
  while find_opening(text, done) is some(start) {
    end = find_closing(text, start)
      else fail Refusal(:bad, "the marker on line {text[..start].count("\n") + 1} isn't closed")

    gaps.push(text[done..start])
    markers.push(text[start..end])
    done = end
  }

  gaps.push(text[done..])
  Layout { gaps, markers }
}

fn opens_at(text: Str, at: Int) -> Bool {
  0 <= at < text.size - 1
    and text[at] == '['
    and text[at + 1] == '@'
    and (at == 0 or text[at - 1] != '\\')
}

fn find_opening(text: Str, from: Size) -> Size? {
  for at in from..text.size {
    if opens_at(text, at) { return at }
  }

  none
}

// Returns the position after the "]". A "[" before it means that the writer forgot to close this
// marker, and that bracket belongs to something else.
fn find_closing(text: Str, start: Size) -> Size? {
  for at in start + 2..text.size {
    if text[at] == '[' { return none }
    if text[at] == ']' { return at + 1 }
  }

  none
}

// Returns the text with each marker replaced by its filling.
pub fn Layout.fill(self, fillings: [Text]) -> Text {
  require fillings.size == @markers.size

  var text = ""
  for at, filling in fillings {
    text.add(@gaps[at])
    text.add(filling)
  }

  text.add(@gaps[fillings.size])
  text
}
