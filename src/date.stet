// When a work was published.
import ./refusal { Refusal }

pub const max_year = 9999

pub type Date = undated | year(Int) | in_press

pub fn Date.text(self) -> Text {
  match self {
    :undated => "n.d."
    :year(year) => "{year}"
    :in_press => "in press"
  }
}

pub fn parse(text: Str) -> Date {
  if text == "n.d." { return :undated }
  if text == "in press" { return :in_press }
  if text.parse_digits(10) is some(year) and 1 <= year <= max_year { return :year(year) }
  fail Refusal(:bad, "a year is 1 to {max_year}, n.d. or in press")
}
