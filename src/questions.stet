// Words the questions about uncertain citations.
import ./chapter { Place }
import ./references
import ./source { Source }
import ./thesis { Thesis }
import ./words { Term }

// A reply shows no more than this, and its last line counts all the open questions.
const max_questions_shown = 20
const max_options_shown = 10

pub fn ask(thesis: Thesis, places: [Place]) -> Text {
  places.first_items(max_questions_shown).map(place => question(thesis, place)).join("")
}

fn question(thesis: Thesis, place: Place) -> Text {
  citation = thesis.citation_at(place) else panic("a question is about a citation")
  candidates = thesis.references.candidates(citation.terms)
  doubt: Text = match (candidates.do_fit, candidates.ids.size) {
    (_, 0) => "no source fits"
    (false, _) => "no source fits exactly"
    (true, 1) => why_not_certain(citation.terms, thesis.references.sources[candidates.ids[0]])
    (true, count) => "{count} sources fit"
  }

  var text = "ASK {place.text()} | line {citation.line} | {citation.rough} | {doubt}\n"
  for id in candidates.ids.first_items(max_options_shown) {
    source = thesis.references.sources[id]
    authors = source.authors.map(author => author.surname_first(author.typed)).join("; ")
    text.add("OPTION {source.key} | {authors} | {source.date.text()} | {source.title}\n")
  }

  text
}

fn why_not_certain(rough: [Term], source: Source) -> Text {
  stray = references.stray_word(rough, source) else return "the first author isn't named"
  "\"{stray.word}\" may mean another work"
}
