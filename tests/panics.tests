// How a test expects a panic.
import runtime
import sim
import tasks

// Expects `work` to panic, with these words in its message.
pub fn expect_panic<E: Copy>(words: Str, work: concurrent fn() fails E) {
  sim.allow_panics(1)
  expect tasks.isolated(work) fails tasks.StopReport(_)
  stop = runtime.last_stop() else panic("a call that was stopped has a report")
  expect stop.message.contains(words)
}
