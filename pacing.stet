// Decides whether a frame is worth spreading over the workers.
//
// Passing a system and its columns to another core can take far longer than running it. So now and
// then a frame is timed, and while frames are short, their systems just run in turn. The package
// has no clock, which would need a grant, so a spare worker does the timing with an hourglass.
// None of this affects a frame's result.

import ./loans { Ledger }

// Roughly how long a frame has to be before spreading it pays, as measured on a four-core server.
const frame_ns = 20_000
const system_ns = 1_000
const loan_ns = 200

// A grain is a chain of multiplications, which each take about a nanosecond. A frame waits for its
// last grain, so they start small.
const first_grain_ns = 250
const max_grain_ns = 4_000

// How many frames go untimed: of those that run in turn, and at most of those that are spread. The
// second times one frame in 251, which is prime, so that it doesn't keep step with a game's cycle.
const check_interval = 31
const max_retry_interval = 250

// A system that's skipped in this many checks in a row is timed when it next runs. Doing that
// sooner would wake a worker several times as often in a game with many conditions.
const max_missed_checks = 8

// A frame tells its pacer when it begins and ends, and of each job that's asked for or finished.
internal type Pacer {
  internal always_spreads: Bool = false,
  workers: Workers = :unknown,
  history: History,
  unforeseen_loans: Int = 0,     // An allowance for tables that fill during a frame.
  // These are about the frame that's under way.
  jobs_out: Size = 0,            // Not counting a grain.
  hourglass: Hourglass? = none,  // Only a frame that's being timed has one.
  loans_before: Int = 0,         // The ledger's count as the frame began.
}

// There are several if a job was asked for while another was out.
type Workers = unknown | one | several

internal fn Pacer.new(system_count: Size) -> Pacer { Pacer { history: History(system_count) } }

// Returns whether to spread the frame. `foresee_loans` is slow, so only a timed frame calls it.
internal fn Pacer.begin_frame(
  edit self,
  should_run: [Bool],
  ledger: Ledger,
  foresee_loans: fn() -> Size,
) -> Bool {
  @loans_before = ledger.count
  Choice { spreads, is_timed } = @choose(should_run)
  if is_timed {
    @hourglass = Hourglass(should_run.count(runs => runs), foresee_loans() + @unforeseen_loans)
  }

  spreads
}

// It expects the workers that the last frame had.
fn Pacer.choose(edit self, should_run: [Bool]) -> Choice {
  if @always_spreads { return Choice { spreads: true, is_timed: false } }
  last_workers = @workers
  if should_run.has(true) { @workers = :one }  // A frame with no jobs shows nothing about them.
  match last_workers {
    :unknown => Choice { spreads: true, is_timed: false }
    :one => Choice { spreads: false, is_timed: false }
    :several => @history.choose(should_run)
  }
}

// Notes that a worker has asked for a job. If it's a spare one, it may get a grain instead.
internal fn Pacer.note_request(edit self) -> Grain? {
  if edit @hourglass is some(hourglass) { hourglass.note_request(@jobs_out) }
  if @jobs_out == 0 { return none }
  @workers = :several
  edit hourglass = @hourglass else return none
  hourglass.next_grain()
}

// These two are for any job but a grain.
internal fn Pacer.note_start(edit self) { @jobs_out += 1 }

internal fn Pacer.note_finish(edit self) {
  if edit @hourglass is some(hourglass) { hourglass.note_finish() }
  @jobs_out -= 1
}

internal fn Pacer.land(edit self, grain: Grain) {
  if edit @hourglass is some(hourglass) { hourglass.land(grain) }
}

internal fn Pacer.end_frame(edit self, should_run: [Bool], ledger: Ledger, was_spread: Bool) {
  hourglass = @hourglass.take() else return
  if @workers is not :several { return }
  loans = ledger.count - @loans_before
  if hourglass.was_long(loans) is some(was_long) {
    @history.learn(should_run, was_spread, was_long)
  } else {
    @unforeseen_loans += loans - hourglass.expected_loans
  }
}

// It runs out in about the time that makes a frame worth spreading, if the frame makes the loans
// that were expected.
type Hourglass {
  expected_loans: Size,
  left_ns: Int,
  grain_ns: Size = first_grain_ns,
  is_falling: Bool = false,
  sand: u64 = 1,
  has_just_finished: Bool = false,  // Whether the workers' last call finished a job.
  is_tended: Bool = false,
}

// Its sand goes back to the hourglass only so that the compiler can't leave the work out.
internal type Grain { internal readonly ns: Size, sand: u64 }

fn Hourglass.new(systems: Size, loans: Size) -> Hourglass {
  Hourglass { expected_loans: loans, left_ns: frame_ns + systems * system_ns + loans * loan_ns }
}

// Grains fall one at a time.
fn Hourglass.next_grain(edit self) -> Grain? {
  if @is_falling or @has_run_out() { return none }
  @is_falling = true
  Grain { ns: @grain_ns, sand: @sand }
}

internal fn Grain.fall(edit self) {
  for _ in 0..@ns { @sand = (@sand *% 0x9e37_79b9_7f4a_7c15).rotate_left(7) }
}

fn Hourglass.land(edit self, grain: Grain) {
  @left_ns -= grain.ns
  @grain_ns = min(2 * grain.ns, max_grain_ns)
  @is_falling = false
  @sand = grain.sand
  @note_finish()
}

fn Hourglass.note_finish(edit self) { @has_just_finished = true }

// It keeps time only if workers come back from one job for another while the rest are still out.
fn Hourglass.note_request(edit self, jobs_out: Size) {
  if @has_just_finished and (jobs_out > 0 or @is_falling) { @is_tended = true }
  @has_just_finished = false
}

fn Hourglass.has_run_out(self) -> Bool { @left_ns <= 0 }

// Judges a frame by the loans that it really made. Returns none if the sand ran out too soon to
// tell. A frame whose workers don't tend the hourglass can never be timed, so it counts as long.
fn Hourglass.was_long(self, loans: Size) -> Bool? {
  if not @is_tended or @left_ns + (loans - @expected_loans) * loan_ns <= 0 { return true }
  if @has_run_out() { none } else { false }
}

// A system is quick if it was in a short frame, stale if that has to be confirmed when it next
// runs, and slow if it's suspected of making a frame long. Each has its own pace, so that a slow
// one whose condition seldom holds isn't missed.
type Pace = quick(missed_checks: u8) | stale | untimed | slow

data Choice { spreads: Bool, is_timed: Bool }

// What the timed frames have shown. It chooses for a frame that has several workers.
type History {
  paces: List<Pace>,
  was_long: Bool = true,
  until_check: Size = 0,
  until_retry: Size = 0,
  retry_interval: Size = 0,
}

fn History.new(system_count: Size) -> History {
  History { paces: List<Pace>.filled(system_count, :untimed) }
}

fn History.choose(edit self, should_run: [Bool]) -> Choice {
  if @runs_any(should_run, :slow) {
    Choice { spreads: true, is_timed: count_down(edit @until_retry) }
  } else if @runs_any(should_run, :untimed) {
    Choice { spreads: @was_long, is_timed: true }
  } else {
    is_check = count_down(edit @until_check)
    if is_check { @begin_check() }
    Choice { spreads: false, is_timed: is_check or @runs_any(should_run, :stale) }
  }
}

// Counts the check as missed by every system, until `learn` hears which of them ran.
fn History.begin_check(edit self) {
  for edit pace in @paces {
    :quick(missed) = pace else continue
    pace = if missed + 1 < max_missed_checks { :quick(missed + 1) } else { :stale }
  }

  @until_check = check_interval
  @retry_interval /= 2
}

// Takes note of a frame that was timed.
fn History.learn(edit self, should_run: [Bool], was_spread: Bool, was_long: Bool) {
  @was_long = was_long
  has_suspect = @runs_any(should_run, :slow) or @runs_any(should_run, :untimed)
  for system, edit pace in @paces {
    if not should_run[system] or (pace is :quick(_) | :stale and has_suspect) { continue }

    // A frame may have been short only because it was spread.
    pace = if was_long { :slow } else if was_spread { :stale } else { :quick(0) }
  }

  if was_long {
    @until_retry = @retry_interval
    @retry_interval = min(2 * @retry_interval + 1, max_retry_interval)
  }
}

fn History.runs_any(self, should_run: [Bool], wanted: Pace) -> Bool {
  any system in 0..@paces.size { @paces[system] == wanted and should_run[system] }
}

// Returns true once the count has reached 0.
fn count_down(edit frames: Size) -> Bool {
  if frames == 0 { return true }
  frames -= 1
  false
}
