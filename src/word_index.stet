// Finds the sources that a rough citation's words fit.
import ./source { Source, SourceId }
import ./words

pub type WordIndex { holders: Map<Text, Set<SourceId>> = Map() }

pub fn WordIndex.new() -> WordIndex { WordIndex {} }

pub fn WordIndex.add(edit self, id: SourceId, source: Source) {
  for word in words_of(source) { @holders.get_or_insert(word, Set()).add(id) }
}

pub fn WordIndex.remove(edit self, id: SourceId, source: Source) {
  for word in Set.of(words_of(source)) {
    edit ids = @holders.get(word) else panic("the source was added")
    ids.swap_remove(id)
    if ids.is_empty() { _ = @holders.swap_remove(word) }
  }
}

// The words that a writer might cite this source by.
fn words_of(source: Source) -> List<Text> {
  var text = "{source.key} {source.date.text()} {source.title}"
  for author in source.authors {
    text.add(" {author.surname} {author.given} {author.initials()}")
  }

  if source.authors.size >= 2 { text.add(" and") }
  if source.authors.size >= 3 { text.add(" et al") }
  words.split(text)
}

// Returns the sources that have every one of these words, or the first `limit` of them.
pub fn WordIndex.with_all(self, wanted: [Text], limit: Int) -> List<SourceId> {
  var sets = List<read Set<SourceId>>(), found = List<SourceId>()
  for word in wanted { sets.push(@holders.get(word) else return []) }

  // The rarest words rule out the most sources.
  sets.sort_by_int(set => set.size)
  for id in sets.first() else return [] {
    if found.size == limit { break }
    if sets.all(set => set.has(id)) { found.push(id) }
  }

  found
}

// Scores the sources that have any of these words: 2 for each that's exact, and 1 for a near miss.
pub fn WordIndex.scores(self, wanted: [Text]) -> Map<SourceId, Int> {
  var scores = Map<SourceId, Int>()
  for typed in wanted {
    var near = Set<SourceId>()
    for word, ids in @holders {
      if words.is_near(typed, word) { near.add_all(ids) }
    }

    for id in near { scores.increment(id) }
    for id in @holders.get(typed) else continue { scores.increment(id) }
  }

  scores
}
