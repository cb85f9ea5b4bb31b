// The reference list, which holds each work once, and the rules for matching a citation with it.
import ./duplicates { is_same_work, same_work_is_mutual }
import ./refusal { Refusal }
import ./source { Source, SourceId }
import ./word_index { fits, WordIndex }
import ./words { Term }

const max_sources = 3_000
const max_list_size = 1 << 20

pub type References { pub readonly sources: List<Source> = [], index: WordIndex = WordIndex() }
  // No key is listed twice, and nor is a work.
  claim every i, a in @sources {
    every j, b in @sources { i == j or (a.key != b.key and not is_same_work(a, b)) }
  }
  // The index is never stale.
  claim @index.is_of(@sources)

pub fn References.new() -> References { References {} }

pub fn References.add(edit self, take source: Source) -> SourceId {
  claim if fails {
    identical(self, old self)
  } else {
    result == old @sources.size and identical(@sources, old @sources + [old source])
  }

  if @sources.any(other => other.key == source.key) {
    fail Refusal(:exists, "another source has the key {source.key}, and CORRECT would replace it")
  }

  if @sources.size >= max_sources { fail Refusal(:limit, "at most {max_sources} sources") }
  @check_fits(source)

  @index.add(@sources.size, source)
  @sources.push(source)
  @sources.size - 1
}

// Replaces the source that has the same key.
pub fn References.correct(edit self, take source: Source) -> SourceId {
  claim if fails {
    identical(self, old self)
  } else {
    (old @sources).get(result)?.key == old source.key
      and identical(@sources, (old @sources).with_item_at(result, old source))
  }

  id = @id_of(source.key)
  @check_fits(source)

  @index.remove(id, @sources[id])
  @index.add(id, source)
  @sources[id] = source
  id
}

// Checks a source against all those that have other keys.
fn References.check_fits(self, source: Source) {
  claim if succeeds {
    every other in @sources {
      other.key == source.key or not (is_same_work(other, source) or is_same_work(source, other))
    }
  }

  var size = source.line.size
  for other in @sources {
    if other.key == source.key { continue }
    if is_same_work(other, source) {
      fail Refusal(:duplicate, "that work is already listed as {other.key}")
    }

    proof same_work_is_mutual(other, source)
    size += other.line.size
  }

  if size > max_list_size {
    fail Refusal(:limit, "at most {max_list_size} bytes of sources")
  }
}

pub fn References.id_of(self, key: Str) -> SourceId {
  claim succeeds == any source in @sources { source.key == key }
  claim if succeeds { @sources.get(result)?.key == key }

  @sources.find_where(source => source.key == key)
    else fail Refusal(:missing, "no source has the key {key}")
}

// A match is certain if just one source has all the words, and they name its first author or are
// its key. Otherwise "smith" could silently cite someone else's book about Smith. Nor may any of
// them be a stray, or "k smith" could cite John Smith and Kate Lee. And a small word of its title
// rules out no other source, or "the world bank" would choose among the bank's reports.
pub fn References.certain_match(self, rough: [Term]) -> SourceId? {
  claim every id: SourceId { (result == id) == is_certain(@sources, rough, id) }

  [id] = @index.with_all(@sources, rough, 2)[..] else return none
  source = @sources[id]
  if rough.any(term => is_loose(term, source)) and @has_rival(rough, id) { return none }

  is_named = names_first_author(rough, source) and stray_word(rough, source) is none
  if is_named or words.split(source.key) == rough.map(term => term.word) { id } else { none }
}

fn References.has_rival(self, rough: [Term], id: SourceId) -> Bool {
  require id < @sources.size
  claim result == any at, other in @sources { at != id and is_rival(rough, @sources[id], other) }

  found = @index.with_all(@sources, loosened(rough, @sources[id]), 2)
  prove if found.size == 2 { found[0] != found[1] }

  found.any(other => other != id)
}

pub spec fn is_certain(sources: [Source], rough: [Term], id: SourceId) -> Bool {
  id < sources.size
    and (every at, source in sources { fits(rough, source) == (at == id) })
    and (every at, source in sources { at == id or not is_rival(rough, sources[id], source) })
    and ((has_first_author(rough, sources[id]) and has_no_stray(rough, sources[id]))
      or words.split(sources[id].key) == rough.map(term => term.word))
}

// `other` lacks nothing but small words that `source` has only in its title, and it may have the
// dots of initials that `source` has without.
spec fn is_rival(rough: [Term], source: Source, other: Source) -> Bool {
  (any term in rough { not source.weak_words.has(source.sense(term)) }) and every term in rough {
    other.has(source.widened(term)) or source.weak_words.has(source.sense(term))
  }
}

spec fn has_first_author(rough: [Term], source: Source) -> Bool {
  (source.surname_words.size > 0 and every word in source.surname_words {
    any term in rough { source.sense(term) == word }
  }) or any term in rough { source.telling_words.has(source.sense(term)) }
}

spec fn has_no_stray(rough: [Term], source: Source) -> Bool {
  every term in rough {
    word = source.sense(term)
    source.words.has(word)
      and if source.doubtful_words.get(word) is some(companions) {
        rough.count(other => source.sense(other) == word) == 1
          and any other in rough { companions.has(source.sense(other)) }
      }
  }
}

// What another source needs, to be offered beside this one that has all the words.
fn loosened(rough: [Term], source: Source) -> List<Term> {
  claim every other: Source { fits(result, other) == is_rival(rough, source, other) }

  rough
    .filter(term => not source.weak_words.has(source.sense(term)))
    .map(term => source.widened(term))
}

// Whether `loosened` may drop or change this term.
fn is_loose(term: Term, source: Source) -> Bool {
  source.weak_words.has(source.sense(term)) or source.undotted_initials.has(term.word)
}

// "berg" names van der Berg, but the "of" in "origin of species" doesn't name the Museum of Kent.
fn names_first_author(rough: [Term], source: Source) -> Bool {
  has_surname = source.surname_words.size > 0
    and source.surname_words.all(word => rough.any(term => source.sense(term) == word))
  has_surname or rough.any(term => source.telling_words.has(source.sense(term)))
}

// Returns a word that may be another work's initial, given name or year. One that comes twice may
// be both that and this work's, like the "d" in "d smith n d".
pub fn stray_word(rough: [Term], source: Source) -> read Term? {
  rough.first_where(term => {
    word = source.sense(term)

    // "A. N." may fit only by spelling "an".
    if term.whole is not none and not source.words.has(word) { return true }

    companions = source.doubtful_words.get(word) else return false
    rough.count(other => source.sense(other) == word) != 1
      or not rough.any(other => companions.has(source.sense(other)))
  })
}

// The sources to offer for a citation. They fit it, or else come the closest.
pub data Candidates { ids: List<SourceId>, do_fit: Bool }

pub fn References.candidates(self, rough: [Term]) -> Candidates {
  var ids = @index.with_all(@sources, rough, max_sources)
  do_fit = not ids.is_empty()
  if do_fit {
    var needed = copy rough
    for id in ids { needed = loosened(needed, @sources[id]) }
    if not needed.is_empty() { ids = @index.with_all(@sources, needed, max_sources) }
  } else {
    scores = @index.scores(@sources, rough)
    best = scores.values().max()
    ids = scores.filter_map((id, score) => if score == best { id } else { none })
  }

  ids.sort_by(id => @sources[id].key[..])
  Candidates { ids, do_fit }
}
