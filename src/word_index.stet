// Finds the sources that have a citation's words, without looking through the whole list.
import ./source { Source, SourceId }
import ./vocabulary { Need, Vocabulary }
import ./words { Term }

// ## The sources that have each text

type Listing { holders: Map<Text, Set<SourceId>> = Map() }

spec fn Listing.lists(self, text: Text, id: SourceId) -> Bool {
  @holders.get(text) is some(ids) and ids.has(id)
}

const no_sources: Set<SourceId> = Set()

fn Listing.holders_of(self, text: Text) -> read Set<SourceId> { @holders.get(text) else no_sources }

fn Listing.add(edit self, id: SourceId, texts: Set<Text>) {
  claim every text: Text {
    every any_id: SourceId {
      @lists(text, any_id) == ((old self).lists(text, any_id) or (any_id == id and texts.has(text)))
    }
  }

  for text in texts {
    invariant every any_text: Text {
      every any_id: SourceId {
        is_done = any_id == id and texts.has(any_text) and not _rest.has(any_text)
        @lists(any_text, any_id) == ((old self).lists(any_text, any_id) or is_done)
      }
    }

    @holders.get_or_insert(text, Set()).add(id)
  }
}

fn Listing.remove(edit self, id: SourceId, texts: Set<Text>) {
  claim every text: Text {
    every any_id: SourceId {
      @lists(text, any_id)
        == ((old self).lists(text, any_id) and not (any_id == id and texts.has(text)))
    }
  }

  for text in texts {
    invariant every any_text: Text {
      every any_id: SourceId {
        is_done = any_id == id and texts.has(any_text) and not _rest.has(any_text)
        @lists(any_text, any_id) == ((old self).lists(any_text, any_id) and not is_done)
      }
    }

    edit ids = @holders.get(text) else panic("the source was added")
    ids.swap_remove(id)
    if ids.is_empty() { _ = @holders.swap_remove(text) }
  }
}

fn Listing.add_near(self, typed: Str, edit found: Set<SourceId>) {
  for text, ids in @holders {
    if words.is_near(typed, text) { found.add_all(ids) }
  }
}

// ## The index

pub type WordIndex { by_word: Listing = Listing {}, by_initials: Listing = Listing {} }

pub fn WordIndex.new() -> WordIndex { WordIndex {} }

// It has these sources' words and initials, and no others.
pub spec fn WordIndex.is_of(self, sources: [Source]) -> Bool {
  every text: Text {
    every id: SourceId {
      @by_word.lists(text, id)
          == (sources.get(id) is some(source) and source.vocabulary.words.has(text))
        and @by_initials.lists(text, id)
          == (sources.get(id) is some(source) and source.vocabulary.initials.has(text))
    }
  }
}

pub fn WordIndex.add(edit self, id: SourceId, source: Source) {
  @by_word.add(id, source.vocabulary.words)
  @by_initials.add(id, source.vocabulary.initials)
}

pub fn WordIndex.remove(edit self, id: SourceId, source: Source) {
  @by_word.remove(id, source.vocabulary.words)
  @by_initials.remove(id, source.vocabulary.initials)
}

// ## Looking words up

pub spec fn has_term(source: Vocabulary, term: Term) -> Bool {
  source.words.has(term.word) or source.has_whole(term)
}

pub spec fn fits(rough: [Term], source: Vocabulary) -> Bool {
  rough.size > 0 and every term in rough { has_term(source, term) }
}

// A source meets a need by its word, by the abbreviation that it's part of, or by the initials.
spec fn meets(source: Vocabulary, need: Need) -> Bool {
  source.words.has(need.term.word)
    or if need.term.whole is not none {
      source.has_whole(need.term)
    } else {
      need.initials is some(initials) and source.initials.has(initials)
    }
}

pub spec fn meets_all(source: Vocabulary, needs: [Need]) -> Bool {
  needs.size > 0 and every need in needs { meets(source, need) }
}

// The sources that have a need's word, and those that have its abbreviation or its initials.
type Holders { need: Need, of_word: read Set<SourceId>, others: read Set<SourceId> }

spec fn Holders.is_right(self, sources: [Source]) -> Bool {
  every id: SourceId {
    if sources.get(id) is some(source) {
      @of_word.has(id) == source.vocabulary.words.has(@need.term.word)
        and @others.has(id)
          == if @need.term.whole is some(whole) {
            source.vocabulary.words.has(whole)
          } else {
            @need.initials is some(initials) and source.vocabulary.initials.has(initials)
          }
    } else {
      not @of_word.has(id) and not @others.has(id)
    }
  }
}

fn WordIndex.holders_of(self, need: Need) -> Holders {
  Holders {
    need,
    of_word: @by_word.holders_of(need.term.word),
    others: if need.term.whole is some(whole) {
      @by_word.holders_of(whole)
    } else if need.initials is some(initials) {
      @by_initials.holders_of(initials)
    } else {
      no_sources
    },
  }
}

fn Holders.include(self, sources: [Source], id: SourceId) -> Bool {
  @of_word.has(id) or (@others.has(id) and not sources[id].vocabulary.refuses_dots(@need.term))
}

// Returns the sources that have every one of these terms, or the first `limit` of them.
pub fn WordIndex.with_all(self, sources: [Source], rough: [Term], limit: Int) -> List<SourceId> {
  proved require @is_of(sources)
  claim result.all_distinct(id => id)
  claim every id in result { id < sources.size and fits(rough, sources[id].vocabulary) }
  claim every id, source in sources {
    if fits(rough, source.vocabulary) { result.has(id) or result.size == limit }
  }

  in_all(sources, rough.map(term => @holders_of(Need { term })), limit)
}

// The same, for needs that may be looser than their terms.
pub fn WordIndex.meeting_all(self, sources: [Source], needs: [Need], limit: Int) -> List<SourceId> {
  proved require @is_of(sources)
  claim result.all_distinct(id => id)
  claim every id in result {
    id < sources.size and meets_all(sources[id].vocabulary, needs)
  }

  claim every id, source in sources {
    if meets_all(source.vocabulary, needs) { result.has(id) or result.size == limit }
  }

  in_all(sources, needs.map(need => @holders_of(need)), limit)
}

spec fn is_in_all(sources: [Source], holders: [Holders], id: SourceId) -> Bool {
  some(source) = sources.get(id) else return false
  holders.size > 0 and every it in holders { meets(source.vocabulary, it.need) }
}

fn in_all(sources: [Source], take holders: List<Holders>, limit: Int) -> List<SourceId> {
  proved require every it in holders { it.is_right(sources) }
  claim result.all_distinct(id => id)
  claim every id in result { is_in_all(sources, old holders, id) }
  claim every id in 0..sources.size {
    if is_in_all(sources, old holders, id) { result.has(id) or result.size == limit }
  }

  // The rarest words rule out the most sources.
  holders.sort_by_int(it => it.of_word.size + it.others.size)
  rarest = holders.first() else return []
  var found = List<SourceId>()
  for id in rarest.of_word {
    invariant found.all_distinct(it => it)
    invariant every any_id: SourceId {
      found.has(any_id)
        == (is_in_all(sources, old holders, any_id)
          and rarest.of_word.has(any_id)
          and not _rest.has(any_id))
    }

    if found.size == limit { return found }
    if holders[1..].all(it => it.include(sources, id)) { found.push(id) }
  }

  for id in rarest.others {
    invariant found.all_distinct(it => it)
    invariant every any_id: SourceId {
      found.has(any_id)
        == (is_in_all(sources, old holders, any_id)
          and (rarest.of_word.has(any_id) or not _rest.has(any_id)))
    }

    if found.size == limit { break }
    if not rarest.of_word.has(id) and holders.all(it => it.include(sources, id)) { found.push(id) }
  }

  found
}

// Scores the sources that have any of these terms: 2 for each that's exact, and 1 for a near miss,
// whether of a word or of an author's initials.
pub fn WordIndex.scores(self, sources: [Source], wanted: [Term]) -> Map<SourceId, Int> {
  var scores = Map<SourceId, Int>()
  for term in wanted {
    holders = @holders_of(Need { term })
    exact = holders.of_word.union(holders.others).filter(id => holders.include(sources, id))
    var near = copy exact
    @by_word.add_near(term.word, edit near)
    @by_initials.add_near(term.word, edit near)

    for id in near { scores.increment(id) }
    for id in exact { scores.increment(id) }
  }

  scores
}
