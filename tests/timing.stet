// Timing for the programs in test/, which run side by side on a machine of any speed. So they go by
// the fastest of many runs, and compare it with another game's.

pub fn fastest(runs: Size, work: fn()) -> Duration {
  times = List.filled_by(runs, _ => {
    start = Clock.monotonic()
    work()
    Clock.monotonic() - start
  })

  times.min() else panic("there's at least one run")
}

// Prints both times, and returns whether the first is within a small factor of the second.
pub fn is_about_as_quick(label: Str, time: Duration, other: Duration) -> Bool {
  is_quick = time <= other * 3 + 2us
  Console.print(
    "{label}: {time} against {other}{if is_quick { "" } else { ", which is too slow" }}"
  )
  is_quick
}
