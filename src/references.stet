// The reference list, which holds each work once.
import ./duplicates { is_same_work, same_work_is_mutual }
import ./refusal { Refusal }
import ./source { Source, SourceId }
import ./word_index { WordIndex }

pub const max_sources = 3_000
const max_list_size = 1 << 20

pub type References {
  pub readonly sources: List<Source> = [],
  pub readonly index: WordIndex = WordIndex(),
}
  // No key is listed twice, and nor is a work.
  claim every i, a in @sources {
    every j, b in @sources { i == j or (a.key != b.key and not is_same_work(a, b)) }
  }
  // The index is never stale.
  claim @index.is_of(@sources)

pub fn References.new() -> References { References {} }

pub fn References.add(edit self, take source: Source) -> SourceId {
  claim if fails {
    identical(self, old self)
  } else {
    result == old @sources.size and identical(@sources, old @sources + [old source])
  }

  if @sources.any(other => other.key == source.key) {
    fail Refusal(:exists, "another source has the key {source.key}, and CORRECT would replace it")
  }

  if @sources.size >= max_sources { fail Refusal(:limit, "at most {max_sources} sources") }
  @check_duplicates_and_size(source)

  @index.add(@sources.size, source)
  @sources.push(source)
  @sources.size - 1
}

// Replaces the source that has the same key.
pub fn References.correct(edit self, take source: Source) -> SourceId {
  claim if fails {
    identical(self, old self)
  } else {
    (old @sources).get(result)?.key == old source.key
      and identical(@sources, (old @sources).with_item_at(result, old source))
  }

  id = @id_of(source.key)
  @check_duplicates_and_size(source)

  @index.remove(id, @sources[id])
  @index.add(id, source)
  @sources[id] = source
  id
}

// Checks a source against all those that have other keys.
fn References.check_duplicates_and_size(self, source: Source) {
  claim if succeeds {
    every other in @sources {
      other.key == source.key or not (is_same_work(other, source) or is_same_work(source, other))
    }
  }

  var size = source.line.size
  for other in @sources {
    if other.key == source.key { continue }
    if is_same_work(other, source) {
      fail Refusal(:duplicate, "that work is already listed as {other.key}")
    }

    proof same_work_is_mutual(other, source)
    size += other.line.size
  }

  if size > max_list_size {
    fail Refusal(:limit, "at most {max_list_size} bytes of sources")
  }
}

pub fn References.id_of(self, key: Str) -> SourceId {
  claim succeeds == any source in @sources { source.key == key }
  claim if succeeds { @sources.get(result)?.key == key }

  @sources.find_where(source => source.key == key)
    else fail Refusal(:missing, "no source has the key {key}")
}
