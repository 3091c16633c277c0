// Tables that have been emptied cost neither memory nor time.

import cadence { Entity }
import io
import random { Rng }
import unix { Process }
import ../tests/combinations {
  Context, Resources, Schedule, System, World, batch_of, health_readers, reshape,
}
import ../tests/lookups { value_of }
import ../tests/timing { fastest, is_about_as_quick }

const max_peak_mb = 60

// On Linux, the peak in `resource_usage` starts as that of whatever started the program.
fn peak_mb() -> Int {
  status = io.read_text("/proc/self/status") catch _ {
    :ok(_, _, bytes) = Process.resource_usage() else panic("a process can read its own usage")
    return bytes >> 20
  }

  line = status.lines().first_where(each => each.starts_with("VmHWM:"))
  kilobytes = line?.words().get(1)?.to_int() else panic("a process's status has its peak")
  kilobytes >> 10
}

// The peak is the whole program's, so once it's too high, every later check fails too.
fn has_stayed_small(label: Str) -> Bool {
  peak = peak_mb()
  Console.print("{label}: the peak is {peak} MB")
  peak < max_peak_mb
}

// Moves 100,000 entities through 200 combinations.
fn migrate(leaves_one_behind: Bool) {
  var world = World(Resources {})
  herd = world.spawn(batch_of(0, rows: 100_000))
  for combination in 1..200 {
    if leaves_one_behind { world.spawn(batch_of(combination - 1)) }
    for entity in herd { reshape(edit world, entity, combination - 1, combination) }
  }

  for health, entity in herd {
    if value_of(world, entity, columns => columns.health) != health {
      panic("an entity lost its number or its health")
    }
  }
}

// The world has one living entity.
fn time_frame(emptied: Size) -> Duration {
  var world = World(Resources {}), schedule = Schedule(health_readers(500))
  world.spawn(batch_of(0))
  for combination in 1..=emptied { world.despawn(world.spawn(batch_of(combination))[0]) }
  fastest(200, () => schedule.run_frame(edit world, max_threads: 1))
}

type Arrival = as_batch | one_by_one | by_system
type Departure = deleted | with_owner | reshaped

fn spawn_crowd(edit context: Context, combination: Size, count: Size) {
  context.commands.spawn(batch_of(combination, count))
}

fn arrive(edit world: World, arrival: Arrival, combination: Size, count: Size) {
  match arrival {
    :as_batch => world.spawn(batch_of(combination, count))
    :one_by_one => for _ in 0..count { world.spawn(batch_of(combination)) }
    :by_system => {
      var schedule =
        Schedule([System { name: "spawn", run: spawn_crowd(_, combination, count), defers: true }])
      schedule.run_frame(edit world)
    }
  }
}

fn depart(edit world: World, departure: Departure, combination: Size, crowd: [Entity]) {
  for entity in crowd {
    match departure {
      :deleted => {}
      :with_owner => world.attach(entity, crowd[0])
      :reshaped => reshape(edit world, entity, combination, combination ^ 1)
    }
  }

  for entity in crowd { world.despawn(entity) }
}

// Crowds come and go in every way, under a schedule that sees their tables full. The world that
// they leave has to be as quick as one that only ever had their survivors.
fn forgets_its_past(edit rng: Rng) -> Bool {
  var world = World(Resources {}), fresh = World(Resources {})
  var schedule = Schedule(health_readers(200))
  for _ in 0..2000 {
    combination = rng.below(4096)
    first = world.spawn(batch_of(combination))[0]
    count = if rng.below(20) == 0 { 50_000 } else { 2 + rng.below(100) }
    arrive(edit world, Arrival.all[rng.below(3)], combination, count)
    schedule.run_frame(edit world)

    survivors = if rng.below(200) == 0 { 2 } else { 0 }
    table = (world.find(first) else panic("it's alive")).table
    crowd = copy world.tables[table].entities().last_items(1 + count - survivors)
    depart(edit world, Departure.all[rng.below(3)], combination, crowd)
    if survivors > 0 { fresh.spawn(batch_of(combination, survivors)) }
  }

  is_about_as_quick(
    "crowds that came and went",
    fastest(200, () => schedule.run_frame(edit world, max_threads: 1)),
    fastest(200, () => schedule.run_frame(edit fresh, max_threads: 1)),
  )
}

// Fills a table with bullets one at a time, and deletes them. The `others` stay in it.
fn time_bullets(count: Size, others: Size) -> Duration {
  var world = World(Resources {})
  world.spawn(batch_of(3, others))
  bullet = batch_of(3)
  fastest(30, () => {
    bullets = List.filled_by(count, _ => world.spawn(bullet)[0])
    for entity in bullets { world.despawn(entity) }
  })
}

fn main() -> u8 {
  var rng = random.new(1)
  var passes = forgets_its_past(edit rng)
  passes &= has_stayed_small("crowds that came and went")
  passes &= is_about_as_quick("4,095 emptied tables", time_frame(4095), time_frame(0))
  for count in [100, 1000, 50_000] {
    passes &= is_about_as_quick(
      "{count} bullets",
      time_bullets(count, others: 0),
      time_bullets(count, others: count),
    )
  }

  for leaves_one_behind in [false, true] {
    migrate(leaves_one_behind)
    passes &= has_stayed_small("a herd that moves")
  }

  if passes { 0 } else { 1 }
}
