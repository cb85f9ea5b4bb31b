// The reference list, which holds each work once, and the rules for matching a citation with it.
import ./refusal { Refusal }
import ./source { Source, SourceId }
import ./word_index { WordIndex }
import ./words

const max_sources = 3_000

pub type References { pub readonly sources: List<Source> = [], index: WordIndex = WordIndex() }

pub fn References.new() -> References { References {} }

pub fn References.add(edit self, take source: Source) -> SourceId {
  if @sources.any(other => other.key == source.key) {
    fail Refusal(:exists, "another source has the key {source.key}")
  }

  if @sources.first_where(other => other.is_same_work(source)) is some(twin) {
    fail Refusal(:duplicate, "that work is already listed as {twin.key}")
  }

  if @sources.size >= max_sources { fail Refusal(:limit, "at most {max_sources} sources") }

  @index.add(@sources.size, source)
  @sources.push(source)
  @sources.size - 1
}

pub fn References.id_of(self, key: Str) -> SourceId {
  @sources.find_where(source => source.key == key)
    else fail Refusal(:missing, "no source has the key {key}")
}

// A match is certain if just one source has all the words, and they name its first author or are
// its key. Otherwise "smith" could silently cite someone else's book about Smith.
pub fn References.certain_match(self, rough: [Text]) -> SourceId? {
  [id] = @index.with_all(rough, 2)[..] else return none
  source = @sources[id]
  names_author = words.split(source.authors[0].surname).any(word => rough.has(word))
  if names_author or words.split(source.key) == rough { id } else { none }
}

// The sources to offer for a citation. They have all of its words, or else come the closest.
pub data Candidates { ids: List<SourceId>, have_all_words: Bool }

pub fn References.candidates(self, rough: [Text]) -> Candidates {
  var ids = @index.with_all(rough, max_sources)
  have_all_words = not ids.is_empty()
  if not have_all_words {
    scores = @index.scores(rough)
    best = scores.values().max()
    ids = scores.filter_map((id, score) => if score == best { id } else { none })
  }

  ids.sort_by(id => @sources[id].key[..])
  Candidates { ids, have_all_words }
}
