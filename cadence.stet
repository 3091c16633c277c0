// A frame scheduler that runs a game's systems together, according to the data that they declare,
// and applies their deferred creations and deletions in a repeatable order.

pub module

import parallel
import ./ambiguities { find_ambiguities }
import ./cells { Fields }
import ./columns
import ./components { Columns }
import ./commands
import ./contexts
import ./entities
import ./frames
import ./ordering { Constraints }
import ./plans { Declaration, Plan }
import ./systems { Catalog }
import ./tables
import ./worlds

pub type Column<T> = columns.Column<T>
pub type Resource<T> = cells.Resource<T>
pub type Entity = entities.Entity
pub type Location = entities.Location
pub type Links = contexts.Links
pub type Query = systems.Query
pub type Problem = systems.Problem
pub type Ambiguity = ambiguities.Ambiguity

// C is the game's record of Columns, and R is its record of Resources.
pub type Table<C: Columns> = tables.Table<C>
pub type Commands<C: Columns> = commands.Commands<C>
pub type World<C: Columns, R: Fields> = worlds.World<C, R>
pub type Context<C: Columns, R: Fields> = contexts.Context<C, R>
pub type Frame<C: Columns, R: Fields> = frames.Frame<C, R>
pub type Job<C: Columns, R: Fields> = frames.Job<C, R>
pub type Outcome<C: Columns, R: Fields> = frames.Outcome<C, R>

// No program is given more threads than this.
pub const all_threads = 256

pub data System<C: Columns, R: Fields> {
  name: Text,
  run: fn(edit Context<C, R>),
  queries: List<Query> = [],
  // The resources that it uses, each named by its field in R.
  reads: List<Text> = [],
  writes: List<Text> = [],
  // Whether it creates, deletes, reshapes or links entities, through its context's `commands`.
  defers: Bool = false,
  // Whether it calls `commands.spawn_numbered`. It has to defer too.
  asks_for_numbers: Bool = false,
  // `after` and `before` name systems, or groups that systems say they're in.
  groups: List<Text> = [],
  after: List<Text> = [],
  before: List<Text> = [],
  // It's skipped unless all of these are true of the world as the frame begins. To depend on what
  // happens earlier in the same frame, have `run` return early.
  conditions: List<fn(World<C, R>) -> Bool> = [],
}

fn System.declaration(self, catalog: Catalog) -> Declaration fails Problem {
  Declaration {
    constraints: Constraints { name: @name, groups: @groups, after: @after, before: @before },
    access: catalog.access(@name, @queries, @reads, @writes),
    defers: @defers,
    asks_for_numbers: @asks_for_numbers,
  }
}

pub type Schedule<C: Columns, R: Fields> {
  conditions: List<Condition<C, R>>,
  catalog: Catalog,
  frame: Frame<C, R>,
}
  claim @frame.is_between_frames()

type Condition<C: Columns, R: Fields> { system: Size, holds: fn(World<C, R>) -> Bool }

// Checks the declarations and plans a frame, in time that grows with the square of their number.
pub fn Schedule.new(take declared: List<System<C, R>>) -> Schedule<C, R> fails Problem {
  catalog = Catalog { components: C.names(), resources: R.names() }
  plan = Plan(declared.map(system => system.declaration(catalog)))
  frame = Frame<C, R>(plan, declared.map(system => system.run))
  var conditions = List<Condition<C, R>>()
  for id, system in declared {
    for holds in system.conditions { conditions.push(Condition { system: id, holds }) }
  }

  Schedule { conditions, catalog, frame }
}

// Returns the names of each stage's systems. A frame has the result of running them in this order.
pub fn Schedule.stages(self) -> List<List<Text>> {
  @frame.plan.stages.map(stage => stage.map(id => @frame.plan.declared[id].constraints.name))
}

// There's a sync after each stage, except after the last if none of its systems defers changes.
pub fn Schedule.sync_count(self) -> Size { @frame.plan.nodes.count(node => node is :sync(_)) }

// Returns the conflicting pairs that no chain of `before` and `after` puts in order.
pub fn Schedule.ambiguities(self) -> List<Ambiguity> { find_ambiguities(@frame.plan, @catalog) }

// Makes every later frame follow the wait graph, even where running its systems in turn seems
// faster.
pub fn Schedule.always_spread(edit self) { @frame.always_spread() }

// Runs one frame on at most `max_threads` threads, of which one is the caller's. The others are the
// runtime's workers, which are started once and kept for later frames.
//
// A program can call this only if it trusts the package, since the port that it uses is private to
// std, and so can't be named in a grant.
pub fn Schedule.run_frame(edit self, edit world: World<C, R>, max_threads: Int = all_threads)
    uses parallel.AgendaSlots {
  require max_threads > 0

  @run_frame_with(
    edit world,
    frame => parallel.work_through(frame, max_threads, Frame.start_next, Job.run, Frame.finish),
  )
}

// Runs one frame on the caller's workers, and needs no grant or trust. `work_through` has to start,
// run and finish jobs until there are no more, and then return the frame. If it takes jobs in
// batches, and finishes each batch before it asks for more, even short frames are spread.
pub fn Schedule.run_frame_with(
  edit self,
  edit world: World<C, R>,
  work_through: fn(take Frame<C, R>) -> Frame<C, R>,
) {
  var should_run = List.filled(@frame.plan.declared.size, true)
  for condition in @conditions {
    if should_run[condition.system] { should_run[condition.system] = condition.holds(world) }
  }

  @frame.begin(edit world, should_run)
  @frame = work_through(@frame)
  @frame.end(edit world)
}
