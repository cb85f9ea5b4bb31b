// The reference list, which holds each work once, and the rules for matching a citation with it.
import ./refusal { Refusal }
import ./source { same_work_is_mutual, Source, SourceId }
import ./word_index { WordIndex }
import ./words

const max_sources = 3_000
const max_list_size = 1 << 20

pub type References { pub readonly sources: List<Source> = [], index: WordIndex = WordIndex() }
  // No key is listed twice, and nor is a work.
  claim every i, a in @sources {
    every j, b in @sources { i == j or (a.key != b.key and not a.is_same_work(b)) }
  }
  // The index is never stale.
  claim every word: Text {
    every id: SourceId {
      @index.lists(word, id) == (@sources.get(id) is some(source) and source.words.has(word))
    }
  }

pub fn References.new() -> References { References {} }

pub fn References.add(edit self, take source: Source) -> SourceId {
  claim if fails {
    identical(self, old self)
  } else {
    result == old @sources.size and identical(@sources, old @sources + [old source])
  }

  if @sources.any(other => other.key == source.key) {
    fail Refusal(:exists, "another source has the key {source.key}, and CORRECT would replace it")
  }

  if @sources.size >= max_sources { fail Refusal(:limit, "at most {max_sources} sources") }
  @check_fits(source)

  @index.add(@sources.size, source)
  @sources.push(source)
  @sources.size - 1
}

// Replaces the source that has the same key.
pub fn References.correct(edit self, take source: Source) -> SourceId {
  claim if fails {
    identical(self, old self)
  } else {
    (old @sources).get(result)?.key == old source.key
      and identical(@sources, (old @sources).with_item_at(result, old source))
  }

  id = @id_of(source.key)
  @check_fits(source)

  @index.remove(id, @sources[id])
  @index.add(id, source)
  @sources[id] = source
  id
}

// Checks a source against all those that have other keys.
fn References.check_fits(self, source: Source) {
  claim if succeeds {
    every other in @sources {
      other.key == source.key or not (other.is_same_work(source) or source.is_same_work(other))
    }
  }

  var size = source.line.size
  for other in @sources {
    if other.key == source.key { continue }
    if other.is_same_work(source) {
      fail Refusal(:duplicate, "that work is already listed as {other.key}")
    }

    proof same_work_is_mutual(other, source)
    size += other.line.size
  }

  if size > max_list_size {
    fail Refusal(:limit, "at most {max_list_size} bytes of sources")
  }
}

pub fn References.id_of(self, key: Str) -> SourceId {
  claim succeeds == any source in @sources { source.key == key }
  claim if succeeds { @sources.get(result)?.key == key }

  @sources.find_where(source => source.key == key)
    else fail Refusal(:missing, "no source has the key {key}")
}

// A match is certain if just one source has all the words, and they name its first author or are
// its key. Otherwise "smith" could silently cite someone else's book about Smith. Nor may any of
// them be a stray, or "k smith" could cite John Smith and Kate Lee. And a small word of its title
// rules out no other source, or "the world bank" would choose among the bank's reports.
pub fn References.certain_match(self, rough: [Text]) -> SourceId? {
  claim every id: SourceId { (result == id) == is_certain(@sources, rough, id) }

  [id] = @index.with_all(rough, 2)[..] else return none
  source = @sources[id]
  if rough.any(word => source.weak_words.has(word))
      and @index.with_all(loosened(rough, source), 2).size > 1 {
    return none
  }

  is_named = names_first_author(rough, source) and stray_word(rough, source) is none
  if is_named or words.split(source.key) == rough { id } else { none }
}

pub spec fn is_certain(sources: [Source], rough: [Text], id: SourceId) -> Bool {
  id < sources.size
    and (every at, source in sources { fits(rough, source) == (at == id) })
    and (every at, source in sources { at == id or not is_rival(rough, sources[id], source) })
    and ((has_first_author(rough, sources[id]) and has_no_stray(rough, sources[id]))
      or words.split(sources[id].key) == rough)
}

spec fn fits(rough: [Text], source: Source) -> Bool {
  rough.size > 0 and every word in rough { source.words.has(word) }
}

// `other` lacks nothing but small words that `source` has only in its title.
spec fn is_rival(rough: [Text], source: Source, other: Source) -> Bool {
  (any word in rough { not source.weak_words.has(word) })
    and every word in rough { other.words.has(word) or source.weak_words.has(word) }
}

spec fn has_first_author(rough: [Text], source: Source) -> Bool {
  (source.surname_words.size > 0 and every word in source.surname_words { rough.has(word) })
    or any word in rough { source.telling_words.has(word) }
}

spec fn has_no_stray(rough: [Text], source: Source) -> Bool {
  every word in rough {
    if source.doubtful_words.get(word) is some(companions) {
      rough.count(other => other == word) == 1 and any other in rough { companions.has(other) }
    }
  }
}

// What another source needs, to be offered beside this one that has all the words.
fn loosened(rough: [Text], source: Source) -> List<Text> {
  rough.filter(word => not source.weak_words.has(word))
}

// "berg" names van der Berg, but the "of" in "origin of species" doesn't name the Museum of Kent.
fn names_first_author(rough: [Text], source: Source) -> Bool {
  has_surname = source.surname_words.size > 0 and source.surname_words.all(word => rough.has(word))
  has_surname or rough.any(word => source.telling_words.has(word))
}

// Returns a word that may be another work's initial, given name or year. One that comes twice may
// be both that and this work's, like the "d" in "d smith n d".
pub fn stray_word(rough: [Text], source: Source) -> read Text? {
  rough.first_where(word => {
    companions = source.doubtful_words.get(word) else return false
    rough.count(other => other == word) != 1 or not rough.any(other => companions.has(other))
  })
}

// The sources to offer for a citation. They fit it, or else come the closest.
pub data Candidates { ids: List<SourceId>, do_fit: Bool }

pub fn References.candidates(self, rough: [Text]) -> Candidates {
  var ids = @index.with_all(rough, max_sources)
  do_fit = not ids.is_empty()
  if do_fit {
    var needed = copy rough
    for id in ids { needed = loosened(needed, @sources[id]) }
    if not needed.is_empty() { ids = @index.with_all(needed, max_sources) }
  } else {
    scores = @index.scores(rough)
    best = scores.values().max()
    ids = scores.filter_map((id, score) => if score == best { id } else { none })
  }

  ids.sort_by(id => @sources[id].key[..])
  Candidates { ids, do_fit }
}
