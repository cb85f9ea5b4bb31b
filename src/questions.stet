// Words the questions about uncertain citations.
import ./chapter { Place }
import ./matching { Question }
import ./thesis { Thesis }

// A reply shows no more than this, and its last line counts all the open questions.
const max_questions_shown = 20
const max_options_shown = 10

pub fn ask(thesis: Thesis, places: [Place]) -> Text {
  places.first_items(max_questions_shown).map(place => question(thesis, place)).join("")
}

fn question(thesis: Thesis, place: Place) -> Text {
  citation = thesis.citation_at(place) else panic("a question is about a citation")
  Question { doubt, options } = matching.question(thesis.references, citation.terms)
  why: Text = match doubt {
    :nothing_fits => "no source fits"
    :nothing_fits_exactly => "no source fits exactly"
    :several_fit => "{options.size} sources fit"
    :stray(word) => "\"{word}\" may mean another work"
    :first_author_unnamed => "the first author isn't named"
  }

  var text = "ASK {place.text()} | line {citation.line} | {citation.rough} | {why}\n"
  for id in options.first_items(max_options_shown) {
    source = thesis.references.sources[id]
    authors = source.authors.map(author => author.surname_first(author.given.typed)).join("; ")
    text.add("OPTION {source.key} | {authors} | {source.date.text()} | {source.title}\n")
  }

  text
}
