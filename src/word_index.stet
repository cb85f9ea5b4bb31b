// Finds the sources that a rough citation's words fit.
import ./source { Source, SourceId }
import ./words

pub type WordIndex { holders: Map<Text, Set<SourceId>> = Map() }

pub fn WordIndex.new() -> WordIndex { WordIndex {} }

pub spec fn WordIndex.lists(self, word: Text, id: SourceId) -> Bool {
  @holders.get(word) is some(ids) and ids.has(id)
}

pub spec fn WordIndex.lists_all(self, wanted: [Text], id: SourceId) -> Bool {
  wanted.size > 0 and every word in wanted { @lists(word, id) }
}

pub fn WordIndex.add(edit self, id: SourceId, source: Source) {
  claim every word: Text {
    every any_id: SourceId {
      @lists(word, any_id)
        == ((old self).lists(word, any_id) or (any_id == id and source.words.has(word)))
    }
  }

  for word in source.words {
    invariant every any_word: Text {
      every any_id: SourceId {
        is_done = any_id == id and source.words.has(any_word) and not _rest.has(any_word)
        @lists(any_word, any_id) == ((old self).lists(any_word, any_id) or is_done)
      }
    }

    @holders.get_or_insert(word, Set()).add(id)
  }
}

pub fn WordIndex.remove(edit self, id: SourceId, source: Source) {
  claim every word: Text {
    every any_id: SourceId {
      @lists(word, any_id)
        == ((old self).lists(word, any_id) and not (any_id == id and source.words.has(word)))
    }
  }

  for word in source.words {
    invariant every any_word: Text {
      every any_id: SourceId {
        is_done = any_id == id and source.words.has(any_word) and not _rest.has(any_word)
        @lists(any_word, any_id) == ((old self).lists(any_word, any_id) and not is_done)
      }
    }

    edit ids = @holders.get(word) else panic("the source was added")
    ids.swap_remove(id)
    if ids.is_empty() { _ = @holders.swap_remove(word) }
  }
}

// Returns the sources that have every one of these words, or the first `limit` of them.
pub fn WordIndex.with_all(self, wanted: [Text], limit: Int) -> List<SourceId> {
  claim result.all_distinct(id => id)
  claim every id in result { @lists_all(wanted, id) }
  claim every id: SourceId {
    if @lists_all(wanted, id) { result.has(id) or result.size == limit }
  }

  var sets = List<read Set<SourceId>>(), found = List<SourceId>()
  for at, word in wanted {
    invariant sets.size == at
    invariant every i, set in sets { @holders.get(wanted[i]) is some(ids) and identical(ids, set) }

    sets.push(@holders.get(word) else return [])
  }

  // The rarest words rule out the most sources.
  sets.sort_by_int(set => set.size)
  rarest = sets.first() else return []
  for id in rarest {
    invariant found.all_distinct(it => it)
    invariant every any_id: SourceId {
      found.has(any_id) == (@lists_all(wanted, any_id) and not _rest.has(any_id))
    }

    if found.size == limit { break }
    if sets.all(set => set.has(id)) { found.push(id) }
  }

  found
}

// Scores the sources that have any of these words: 2 for each that's exact, and 1 for a near miss.
pub fn WordIndex.scores(self, wanted: [Text]) -> Map<SourceId, Int> {
  var scores = Map<SourceId, Int>()
  for typed in wanted {
    var near = Set<SourceId>()
    for word, ids in @holders {
      if words.is_near(typed, word) { near.add_all(ids) }
    }

    for id in near { scores.increment(id) }
    for id in @holders.get(typed) else continue { scores.increment(id) }
  }

  scores
}
