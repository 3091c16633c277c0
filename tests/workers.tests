// A test has only one thread, so this stands in for a frame's workers.
import ../cadence { Frame, Job }
import ../cells { Fields }
import ../components { Columns }

// The workers take jobs until all are busy or none can start. `end_some` then takes at least one
// job out of those that are running, and these are finished in its order before any more start.
pub fn play_workers<C: Columns, R: Fields>(
  take frame: Frame<C, R>,
  workers: Size,
  end_some: fn(edit List<Job<C, R>>) -> List<Job<C, R>>,
) -> Frame<C, R> {
  var running = List<Job<C, R>>()
  loop {
    while running.size < workers and frame.start_next() is some(job) { running.push(job) }
    if running.is_empty() { return frame }
    ended = end_some(edit running)
    for job in take ended { frame.finish(job.run()) }
  }
}
