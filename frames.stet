// A frame that's under way. The workers take turns with it, between one system and the next.

import ./cells { Fields }
import ./columns { Columns }
import ./contexts { Context }
import ./plans { Plan }
import ./signatures { components_in }
import ./waiting { Progress }
import ./worlds { World }

pub type Frame<C: Columns, R: Fields> {
  internal readonly plan: Plan,
  world: World<C, R>,  // This is empty between frames.
  runners: List<Box<Runner<C, R>>?>,  // A system's is none while it runs.
  known_tables: List<u64>,  // The signatures of the tables that the contexts were told of.
  progress: Progress,
}

type Runner<C: Columns, R: Fields> { run: fn(edit Context<C, R>), context: Context<C, R> }

// A system that has been started, with all that it was lent.
pub unique type Job<C: Columns, R: Fields> {
  node: Size,
  internal readonly system: Size,
  runner: Box<Runner<C, R>>,
}

// `bodies` has a function for each of the plan's systems.
internal fn Frame.new(take plan: Plan, bodies: [fn(edit Context<C, R>)]) -> Frame<C, R> {
  var runners = List<Box<Runner<C, R>>?>()
  for system, declared in plan.declared {
    context = Context<C, R>(declared.access, declared.defers)
    runners.push(Box.of(Runner { run: bodies[system], context }))
  }

  Frame {
    plan,
    world: World<C, R>(R.all_absent()),
    runners,
    known_tables: [],
    progress: Progress(),
  }
}

// Takes the world until `end` gives it back.
internal fn Frame.begin(edit self, edit world: World<C, R>, should_run: [Bool]) {
  // A world only gains tables, but this may be another world, or an earlier copy of the last one.
  if world.signatures.words.first_items(@known_tables.size) != @known_tables {
    for system in 0..@runners.size { @idle_context(system).forget_tables() }
    @known_tables.clear()
  }

  swap(edit @world, edit world)
  @match_new_tables()
  @progress.begin(@plan.graph, @plan.active_nodes(should_run))
}

internal fn Frame.end(edit self, edit world: World<C, R>) {
  if not @progress.is_done() {
    panic("a frame ended before all of its systems had finished")
  }

  swap(edit @world, edit world)
}

// Returns none if no system is left that can start yet. A sync is done here, and not as a job,
// since nothing could run beside it.
pub fn Frame.start_next(edit self) -> Job<C, R>? {
  while @progress.start_next() is some(node) {
    match @plan.nodes[node] {
      :system(system) => return @start(node, system)
      :sync(deferring) => {
        for system in deferring { @idle_context(system).commands.apply(edit @world) }
        @match_new_tables()
        @progress.finish(@plan.graph, node)
      }
    }
  }

  none
}

fn Frame.start(edit self, node: Size, system: Size) -> Job<C, R> {
  var runner = @runners[system].take() else panic("a system starts once in a frame")
  runner.context.borrow(@plan.declared[system].access, edit @world)
  Job { node, system, runner }
}

// Call this once for each job, on any thread, and then pass the job to `Frame.finish`.
pub fn Job.run(take self) -> Job<C, R> {
  @runner.run(edit @runner.context)
  self
}

pub fn Frame.finish(edit self, take job: Job<C, R>) {
  var runner = take job.runner
  runner.context.give_back(@plan.declared[job.system].access, edit @world)
  @runners[job.system] = runner
  @progress.finish(@plan.graph, job.node)
}

fn Frame.match_new_tables(edit self) {
  while @known_tables.size < @world.signatures.words.size {
    id = @known_tables.size / @world.signatures.width
    signature = components_in(@world.signatures.of(id))
    for system, declared in @plan.declared {
      @idle_context(system).add_table(declared.access, id, signature)
    }

    @known_tables.extend(@world.signatures.of(id))
  }
}

fn Frame.idle_context(self, system: Size) -> edit Context<C, R> {
  edit runner = @runners[system] else panic("no system runs while the tables change")
  runner.context
}
