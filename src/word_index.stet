// Finds the sources that a rough citation's words fit.
import ./source { Source, SourceId }
import ./words { Term }

pub type WordIndex { holders: Map<Text, Set<SourceId>> = Map() }

pub fn WordIndex.new() -> WordIndex { WordIndex {} }

pub spec fn WordIndex.lists(self, word: Text, id: SourceId) -> Bool {
  @holders.get(word) is some(ids) and ids.has(id)
}

// It has these sources' words, and no others.
pub spec fn WordIndex.is_of(self, sources: [Source]) -> Bool {
  every word: Text {
    every id: SourceId {
      @lists(word, id) == (sources.get(id) is some(source) and source.vocabulary.words.has(word))
    }
  }
}

pub spec fn fits(rough: [Term], source: Source) -> Bool {
  rough.size > 0 and every term in rough { source.vocabulary.has(term) }
}

pub fn WordIndex.add(edit self, id: SourceId, source: Source) {
  claim every word: Text {
    every any_id: SourceId {
      @lists(word, any_id)
        == ((old self).lists(word, any_id) or (any_id == id and source.vocabulary.words.has(word)))
    }
  }

  for word in source.vocabulary.words {
    invariant every any_word: Text {
      every any_id: SourceId {
        is_done = any_id == id and source.vocabulary.words.has(any_word) and not _rest.has(any_word)
        @lists(any_word, any_id) == ((old self).lists(any_word, any_id) or is_done)
      }
    }

    @holders.get_or_insert(word, Set()).add(id)
  }
}

pub fn WordIndex.remove(edit self, id: SourceId, source: Source) {
  claim every word: Text {
    every any_id: SourceId {
      @lists(word, any_id)
        == ((old self).lists(word, any_id)
          and not (any_id == id and source.vocabulary.words.has(word)))
    }
  }

  for word in source.vocabulary.words {
    invariant every any_word: Text {
      every any_id: SourceId {
        is_done = any_id == id and source.vocabulary.words.has(any_word) and not _rest.has(any_word)
        @lists(any_word, any_id) == ((old self).lists(any_word, any_id) and not is_done)
      }
    }

    edit ids = @holders.get(word) else panic("the source was added")
    ids.swap_remove(id)
    if ids.is_empty() { _ = @holders.swap_remove(word) }
  }
}

const no_sources: Set<SourceId> = Set()

// The sources that have a term's word, and those that have its whole in any form.
type Holders { term: read Term, of_word: read Set<SourceId>, of_whole: read Set<SourceId> }

spec fn Holders.is_right(self, sources: [Source]) -> Bool {
  every id: SourceId {
    @of_word.has(id)
        == (sources.get(id) is some(source) and source.vocabulary.words.has(@term.word))
      and @of_whole.has(id)
        == (sources.get(id) is some(source)
          and @term.whole is some(whole)
          and source.vocabulary.words.has(whole))
  }
}

spec fn fits_at(rough: [Term], sources: [Source], id: SourceId) -> Bool {
  sources.get(id) is some(source) and fits(rough, source)
}

fn WordIndex.holders_of(self, term: Term) -> Holders {
  Holders {
    term,
    of_word: @holders.get(term.word) else no_sources,
    of_whole: if term.whole is some(whole) {
      @holders.get(whole) else no_sources
    } else {
      no_sources
    },
  }
}

fn Holders.include(self, sources: [Source], id: SourceId) -> Bool {
  @of_word.has(id) or (@of_whole.has(id) and sources[id].vocabulary.has_whole(@term))
}

// Returns the sources that have every one of these terms, or the first `limit` of them.
pub fn WordIndex.with_all(self, sources: [Source], wanted: [Term], limit: Int) -> List<SourceId> {
  proved require @is_of(sources)
  claim result.all_distinct(id => id)
  claim every id in result { id < sources.size and fits(wanted, sources[id]) }
  claim every id, source in sources {
    if fits(wanted, source) { result.has(id) or result.size == limit }
  }

  var needs = List<Holders>(), found = List<SourceId>()
  for at, term in wanted {
    invariant needs.size == at
    invariant every i, need in needs { need.term == wanted[i] and need.is_right(sources) }

    needs.push(@holders_of(term))
  }

  // The rarest words rule out the most sources.
  needs.sort_by_int(need => need.of_word.size + need.of_whole.size)
  rarest = needs.first() else return []
  for id in rarest.of_word {
    invariant found.all_distinct(it => it)
    invariant every any_id: SourceId {
      found.has(any_id)
        == (fits_at(wanted, sources, any_id)
          and rarest.of_word.has(any_id)
          and not _rest.has(any_id))
    }

    if found.size == limit { return found }
    if needs.all(need => need.include(sources, id)) { found.push(id) }
  }

  for id in rarest.of_whole {
    invariant found.all_distinct(it => it)
    invariant every any_id: SourceId {
      found.has(any_id)
        == (fits_at(wanted, sources, any_id)
          and (rarest.of_word.has(any_id) or not _rest.has(any_id)))
    }

    if found.size == limit { break }
    if not rarest.of_word.has(id) and needs.all(need => need.include(sources, id)) {
      found.push(id)
    }
  }

  found
}

// Scores the sources that have any of these terms: 2 for each that's exact, and 1 for a near miss.
pub fn WordIndex.scores(self, sources: [Source], wanted: [Term]) -> Map<SourceId, Int> {
  var scores = Map<SourceId, Int>()
  for term in wanted {
    holders = @holders_of(term)
    exact = holders.of_word.union(holders.of_whole).filter(id => holders.include(sources, id))
    var near = copy exact
    for word, ids in @holders {
      if words.is_near(term.word, word) { near.add_all(ids) }
    }

    for id in near { scores.increment(id) }
    for id in exact { scores.increment(id) }
  }

  scores
}
