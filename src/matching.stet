// Decides which source a rough citation means, or else why the writer has to be asked.
//
// A match is certain when all of these hold:
// - Just one source has all the words.
// - It has no rival, or "the world bank" would choose among the bank's reports by their titles.
// - The words name its first author, or "smith" could cite someone else's book about Smith.
// - None of them is a stray, or "k smith" could cite John Smith and Kate Lee.
//
// Words that are the source's key needn't meet the last two. vocabulary.stet has the rule for each.
import ./references { max_sources, References }
import ./source { Source, SourceId }
import ./vocabulary { Need, Vocabulary }
import ./word_index { fits, has_term, meets_all }
import ./words { Term }

pub fn certain_match(references: References, rough: [Term]) -> SourceId? {
  claim every id: SourceId { (result == id) == is_certain(references.sources, rough, id) }

  [id] = references.index.with_all(references.sources, rough, 2)[..] else return none
  if has_rival(references, rough, id) { return none }

  Source { key, vocabulary, .. } = references.sources[id]
  is_named = vocabulary.is_first_author_in(rough) and vocabulary.stray_in(rough) is none
  if is_named or words.split(key) == rough.map(term => term.word) { id } else { none }
}

// `id` is the only source that has all the words, so it has a rival only if it loosens one.
fn has_rival(references: References, rough: [Term], id: SourceId) -> Bool {
  proved require fits_just(references.sources, rough, id)
  claim result == any at, other in references.sources {
    at != id and is_rival(rough, references.sources[id].vocabulary, other.vocabulary)
  }

  vocabulary = references.sources[id].vocabulary
  if rough.all(term => vocabulary.loosen(Need { term }) == Need { term }) { return false }

  found = references.index.meeting_all(references.sources, rival_needs(rough, vocabulary), 2)
  prove if found.size == 2 { found[0] != found[1] }

  found.any(other => other != id)
}

fn rival_needs(rough: [Term], source: Vocabulary) -> List<Need> {
  claim every other: Vocabulary { meets_all(other, result) == is_rival(rough, source, other) }

  rough.filter_map(term => source.loosen(Need { term }))
}

// ## Asking

pub type Doubt =
  | nothing_fits
  | nothing_fits_exactly
  | several_fit
  | stray(word: Text)
  | first_author_unnamed

// The options fit the citation, or else come the closest. They're in the order of their keys.
pub data Question { doubt: Doubt, options: List<SourceId> }

// `rough` has no certain match.
pub fn question(references: References, rough: [Term]) -> Question {
  var options = fitting_and_rivals(references, rough), doubt = Doubt.several_fit
  if options.is_empty() {
    options = closest(references, rough)
    doubt = if options.is_empty() { :nothing_fits } else { :nothing_fits_exactly }
  } else if options.size == 1 {
    stray = references.sources[options[0]].vocabulary.stray_in(rough)
    doubt = if stray is some(term) { :stray(term.word) } else { :first_author_unnamed }
  }

  options.sort_by(id => references.sources[id].key[..])
  Question { doubt, options }
}

fn fitting_and_rivals(references: References, rough: [Term]) -> List<SourceId> {
  fitting = references.index.with_all(references.sources, rough, max_sources)
  if fitting.is_empty() { return [] }

  var needs = rough.map(term => Need { term })
  for id in fitting {
    needs = needs.filter_map(need => references.sources[id].vocabulary.loosen(need))
  }

  if needs.is_empty() { return fitting }
  references.index.meeting_all(references.sources, needs, max_sources)
}

fn closest(references: References, rough: [Term]) -> List<SourceId> {
  scores = references.index.scores(references.sources, rough)
  best = scores.values().max()
  scores.filter_map((id, score) => if score == best { id } else { none })
}

// ## What's claimed of a certain match

pub spec fn is_certain(sources: [Source], rough: [Term], id: SourceId) -> Bool {
  some(matched) = sources.get(id) else return false
  fits_just(sources, rough, id)
    and (every at, source in sources {
      at == id or not is_rival(rough, matched.vocabulary, source.vocabulary)
    })
    and ((has_first_author(rough, matched.vocabulary) and has_no_stray(rough, matched.vocabulary))
      or words.split(matched.key) == rough.map(term => term.word))
}

spec fn fits_just(sources: [Source], rough: [Term], id: SourceId) -> Bool {
  id < sources.size and every at, source in sources { fits(rough, source.vocabulary) == (at == id) }
}

// `other` lacks nothing but small words that `source` has only in its title, and it may have the
// dots of initials that `source` has without.
spec fn is_rival(rough: [Term], source: Vocabulary, other: Vocabulary) -> Bool {
  (any term in rough { not source.small_title_words.has(source.sense(term)) })
    and every term in rough {
      has_term(other, term)
        or source.small_title_words.has(source.sense(term))
        or (term.whole is none
          and source.undotted_initials.get(term.word) is some(initials)
          and other.initials.has(initials))
    }
}

spec fn has_first_author(rough: [Term], source: Vocabulary) -> Bool {
  (source.surname_words.size > 0 and every word in source.surname_words {
    any term in rough { source.sense(term) == word }
  }) or any term in rough { source.telling_words.has(source.sense(term)) }
}

spec fn has_no_stray(rough: [Term], source: Vocabulary) -> Bool {
  every term in rough {
    word = source.sense(term)
    source.words.has(word)
      and if source.doubtful_words.get(word) is some(companions) {
        rough.count(other => source.sense(other) == word) == 1
          and any other in rough { companions.has(source.sense(other)) }
      }
  }
}
