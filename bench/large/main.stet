// Times a large game: 500 systems, and 100,000 entities in 200 tables, with 1,500 changes a frame.
// It takes a number of frames, of threads and of passes over each row, or else tries several.

import cadence { Column, Entity, Frame, Job, Query }
import parallel
import random { Rng }
import ./kinds { Components, Resources, component_count, resource_count }

const system_count = 500
const table_count = 200
const entity_count = 100_000
const common_count = 4  // The first few components are in most tables.

// Every tenth system creates and deletes this many entities, and reshapes as many.
const changes_each = 10

type World = cadence.World<Components, Resources>
type System = cadence.System<Components, Resources>
type Context = cadence.Context<Components, Resources>
type Schedule = cadence.Schedule<Components, Resources>

// Two tables that one system changes, and whose sizes it keeps steady. The second has `extra` too.
// Each is found by its first entity, which is never changed.
data Herd { kinds: List<Size>, extra: Size, plain_leader: Entity, marked_leader: Entity }

data Role {
  target: Size,
  sources: List<Size>,
  input: Size?,
  output: Size?,
  herd: Herd?,
  passes: Size,
}

fn random_kinds(edit rng: Rng, count: Size, common_percent: Size) -> List<Size> {
  var kinds = List<Size>()
  while kinds.size < count {
    is_common = rng.below(100) < common_percent
    kinds.push_unique(rng.below(if is_common { common_count } else { component_count }))
  }

  kinds
}

fn batch_of(kinds: [Size], rows: Size) -> Components {
  var batch = Components {}
  for kind in kinds {
    batch.column(kind) = Column.of(List.filled_by(rows, row => F32(row)))
  }

  batch
}

// A few tables are large, and the others have 100 to 300 rows.
fn table_sizes(edit rng: Rng) -> List<Size> {
  var sizes = List<Size>.filled_by(table_count - 1, rank => if rank < 23 {
    17_000 / (rank + 2)
  } else {
    100 + rng.below(201)
  })

  sizes.push(entity_count - sizes.sum(size => Int(size)))
  rng.shuffle(edit sizes)
  sizes
}

fn populate(edit world: World, edit rng: Rng) -> List<Herd> {
  sizes = table_sizes(edit rng)
  herds = List.filled_by(system_count / 10, at => {
    kinds = random_kinds(edit rng, 9, 45)
    Herd {
      kinds: kinds[..8],
      extra: kinds[8],
      plain_leader: world.spawn(batch_of(kinds[..8], sizes[2 * at]))[0],
      marked_leader: world.spawn(batch_of(kinds, sizes[2 * at + 1]))[0],
    }
  })

  for rows in sizes[2 * herds.size..] {
    world.spawn(batch_of(random_kinds(edit rng, 6 + rng.below(9), 45), rows))
  }

  herds
}

fn random_system(edit rng: Rng, id: Size, herds: [Herd], passes: Size) -> System {
  herd = if id % 10 == 0 { herds.get(id / 10) } else { none }
  var kinds = random_kinds(edit rng, 2 + rng.below(3), 27)
  var needed = copy kinds
  if herd is some(own) {
    kinds = own.kinds.last_items(kinds.size)
    needed = own.kinds + [own.extra]
  }

  unneeded = random_kinds(edit rng, needed.size + 1, 0).filter(kind => not needed.has(kind))

  // r0 counts the frames, so no system writes it.
  role = Role {
    target: kinds[0],
    sources: kinds[1..],
    input: if rng.below(2) == 0 { rng.below(resource_count) } else { none },
    output: if rng.below(20) == 0 { 1 + rng.below(resource_count - 1) } else { none },
    herd,
    passes,
  }

  System {
    name: "{id}",
    run: play(_, role),
    queries: [
      Query {
        reads: role.sources.map(kind => "c{kind}"),
        writes: ["c{role.target}"],
        lacking: if id % 3 == 0 { ["c{unneeded[0]}"] } else { [] },
      },
    ],
    reads: if role.input is some(input) { ["r{input}"] } else { [] },
    writes: if role.output is some(output) { ["r{output}"] } else { [] },
    defers: herd is not none,
    after: if id > 0 and rng.below(10) < 6 { ["{rng.below(id)}"] } else { [] },
    conditions: if id % 5 == 1 { [is_due(_, u64(rng.below(1 << 62)))] } else { [] },
  }
}

fn is_due(world: World, salt: u64) -> Bool {
  ((u64(world.resources.r0.read().bits()) *% salt) >> 50) % 2 == 0
}

fn play(edit context: Context, role: Role) {
  for _ in 0..role.passes { work(edit context, role) }
  if role.herd is some(herd) { change_herd(edit context, herd) }
}

fn work(edit context: Context, role: Role) {
  base = if role.input is some(input) { context.resources.resource(input).read() } else { 1.0 }
  for edit table in context.tables() {
    var offset = base
    for source in role.sources { offset += table.columns.column(source).read()[0] / 8.0 }
    halve_and_add(edit table.columns.column(role.target).write(), offset)
  }

  if role.output is some(output) { context.resources.resource(output).write() += 1.0 }
}

fn halve_and_add(edit values: [F32], offset: F32) {
  for edit value in values { value = value * 0.5 + offset }
}

fn change_herd(edit context: Context, herd: Herd) {
  plain = (context.find(herd.plain_leader) else panic("a leader stays")).table
  marked = (context.find(herd.marked_leader) else panic("a leader stays")).table
  for at in 0..changes_each {
    var batch = Components {}
    for kind in herd.kinds { batch.column(kind) = Column.of([F32(at)]) }
    context.commands.spawn(batch)
    context.commands.despawn(pick(context.tables()[plain].entities(), at))
  }

  extra_name = "c{herd.extra}"
  for at in 0..changes_each / 2 {
    var batch = Components {}
    batch.column(herd.extra) = Column.of([F32(at)])
    context.commands.insert(pick(context.tables()[plain].entities(), changes_each + at), batch)
    context.commands.remove(pick(context.tables()[marked].entities(), at), extra_name)
  }
}

// Picks an entity from the nth sixteenth of a table, and never the first.
fn pick(entities: [Entity], nth: Size) -> Entity {
  stride = (entities.size - 1) / 16
  last = entities[entities.size - 1]
  entities[1 + nth * stride + (Int(last.index) + 7919 * Int(last.generation)) % stride]
}

// It depends on each entity's number, place and values.
fn checksum(world: World) -> u64 {
  var sum: u64 = 0
  for table in world.tables {
    for entity in table.entities() { sum = sum *% 31 +% u64(entity.index ^ entity.generation) }
    for kind in 0..component_count {
      if not table.columns.column(kind).is_present() { continue }
      for value in table.columns.column(kind).read() { sum = sum *% 31 +% u64(value.bits()) }
    }
  }

  sum
}

fn time_game(frames: Size, max_threads: Size, passes: Size) {
  var rng = random.new(1), world = World(Resources {})
  herds = populate(edit world, edit rng)
  systems = List.filled_by(system_count, id => random_system(edit rng, id, herds, passes))
  start = Clock.monotonic()
  var schedule = Schedule(systems)
  planned = Clock.monotonic()
  for tick in 0..frames {
    world.resources.r0.write() = F32(tick)
    schedule.run_frame_with(
      edit world,
      frame => parallel.work_through(frame, max_threads, Frame.start_next, Job.run, Frame.finish),
    )
  }

  mean = (Clock.monotonic() - planned) / frames
  Log.line(
    "{passes} passes, {max_threads} threads: {mean.micros()} us a frame, {(planned - start).micros()} us to plan"
  )
  Console.print("{world.tables.size} tables, {schedule.sync_count()} syncs, sum {checksum(world)}")
}

fn main() {
  if Env.args().filter_map(arg => arg.to_int()) is [frames, max_threads, passes] {
    time_game(frames, max_threads, passes)
    return
  }

  for passes in 0..2 {
    for max_threads in [1, 2, 4] { time_game(2000, max_threads, passes) }
  }
}
