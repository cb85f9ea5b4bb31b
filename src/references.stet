// The reference list, which holds each work once.
import ./refusal { Refusal }
import ./source { Source }

const max_sources = 3_000

// A source's position in the list, which never changes.
pub type SourceId = Size

pub type References { pub readonly sources: List<Source> = [] }

pub fn References.new() -> References { References {} }

pub fn References.add(edit self, take source: Source) -> SourceId {
  if @sources.any(other => other.key == source.key) {
    fail Refusal(:exists, "another source has the key {source.key}")
  }

  if @sources.first_where(other => other.is_same_work(source)) is some(twin) {
    fail Refusal(:duplicate, "that work is already listed as {twin.key}")
  }

  if @sources.size >= max_sources { fail Refusal(:limit, "at most {max_sources} sources") }

  @sources.push(source)
  @sources.size - 1
}
