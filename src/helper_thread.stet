// Runs work on a helper thread, so that a large thesis doesn't hold up other writers.
import cores
import server/listener

// The connection ends if the work is canceled, or if too much is already waiting.
pub fn off_core<R: Copy + Owned, E: Copy>(work: pure fn() -> R fails E) -> R {
  cores.compute(() => work()) else fail listener.EndReason.aborted
}
