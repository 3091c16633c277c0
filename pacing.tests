import random

// Plays frames of two systems, of which the second runs if `is_due`. A frame is shown as s if it
// was spread and t if it ran in turn, in capitals if it was timed.
fn play(
  edit history: History,
  frames: Size,
  is_due: fn(frame: Size) -> Bool,
  is_long: fn(frame: Size, is_spread: Bool) -> Bool,
) -> Text {
  var shown = ""
  for frame in 0..frames {
    should_run = [true, is_due(frame)]
    Choice { spreads, is_timed } = history.choose(should_run)
    if is_timed { history.learn(should_run, spreads, is_long(frame, spreads)) }
    letter = if spreads { "s" } else { "t" }
    shown.add(if is_timed { letter.upper_ascii() } else { letter })
  }

  shown
}

test "short frames run in turn, and are spread within 32 frames of growing long" {
  var history = History(2)
  expect play(edit history, 37, _ => true, (frame, _) => frame >= 2) == "ST{"t".repeat(31)}TSsS"
}

test "long frames are all spread, and are timed less and less often" {
  var history = History(2)
  expect play(edit history, 16, _ => true, (_, _) => true) == "SSsSsssSsssssssS"
  expect not play(edit history, 2000, _ => true, (_, _) => true).lower_ascii().has('t')
  expect play(edit history, 258, _ => true, (_, _) => false).lower_ascii().ends_with("t")
}

test "a frame that's short only when it's spread seldom runs in turn" {
  var history = History(2)
  shown = play(edit history, 1000, _ => true, (_, is_spread) => not is_spread)
  expect shown.count("t") == 0 and shown.count("T") < 15
}

test "a slow system that seldom runs has just its own frames spread" {
  var history = History(2)
  expect play(edit history, 16, frame => frame % 4 == 3, (frame, _) => frame % 4 == 3)
    == "STtTtttStttstttS"
}

test "a system that runs in every other frame is spread once it grows slow" {
  var history = History(2)
  _ = play(edit history, 10, frame => frame % 2 == 0, (_, _) => false)
  shown = play(edit history, 300, frame => frame % 2 == 0, (frame, _) => frame % 2 == 0)
  expect shown.lower_ascii().ends_with("stststst")
}

test "every other frame runs in turn once it grows short" {
  var history = History(2)
  _ = play(edit history, 10, frame => frame % 2 == 1, (_, _) => true)
  shown = play(edit history, 1000, frame => frame % 2 == 1, (frame, _) => frame % 2 == 1)
  expect shown.lower_ascii().ends_with("tstststs")
}

test "a game of short frames is timed about once in 32, however many conditions it has" (
  seed: u64,
) {
  var history = History(100), rng = random.new(seed), timed = 0
  for frame in 0..64 + 32 * 20 {
    should_run = List.filled_by(100, _ => rng.below(2) == 0)
    Choice { spreads, is_timed } = history.choose(should_run)
    if is_timed { history.learn(should_run, spreads, was_long: false) }
    if is_timed and frame >= 64 { timed += 1 }
  }

  expect 20 <= timed <= 40
}

type Period = Int where 2 <= it <= 70
type Delay = Int where 0 <= it <= 300

// The second system runs once in each period, and the game's load changes at one frame.
data Cycle { period: Period, phase: Delay, change: Delay }

fn Cycle.is_due(self, frame: Size) -> Bool { (frame + @phase) % @period == 0 }

test "whatever its cycle, a system that grows slow runs in turn at most once after 256 frames" (
  cycle: Cycle,
) {
  var history = History(2)
  shown = play(
    edit history,
    1500,
    frame => cycle.is_due(frame),
    (frame, _) => frame >= cycle.change and cycle.is_due(frame),
  ).lower_ascii()

  var in_turn = 0
  for frame in cycle.change + 256..shown.size {
    if cycle.is_due(frame) and shown[frame] == 't' { in_turn += 1 }
  }

  expect in_turn <= 1
}

test "whatever its cycle, once one system is all that's slow, only its frames stay spread" (
  cycle: Cycle,
) {
  var history = History(2)
  shown = play(
    edit history,
    1500,
    frame => cycle.is_due(frame),
    (frame, _) => frame < cycle.change or cycle.is_due(frame),
  ).lower_ascii()

  for frame in cycle.change + 800..shown.size {
    expect (shown[frame] == 's') == cycle.is_due(frame)
  }
}

test "an hourglass drops one grain at a time, until it runs out" {
  var hourglass = Hourglass(systems: 4, loans: 20), fallen = 0
  while hourglass.next_grain() is some(grain) {
    expect hourglass.next_grain() is none and not hourglass.has_run_out()
    hourglass.land(grain)
    fallen += grain.ns
  }

  expect fallen == 250 + 500 + 1000 + 2000 + 7 * 4000 and hourglass.has_run_out()
}
