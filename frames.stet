// A frame that's under way. The workers take turns with it, between one system and the next.

import ./cells { Fields }
import ./columns { Columns }
import ./commands { Commands }
import ./contexts { Context, Needs, QueryNeeds }
import ./plans { Plan }
import ./signatures { components_in }
import ./waiting { Progress }
import ./worlds { World }

pub type Frame<C: Columns, R: Fields> {
  internal readonly plan: Plan,
  world: World<C, R>,                 // This is empty between frames.
  runners: List<Box<Runner<C, R>>?>,  // A system's is none while it runs.
  known_tables: List<u64>,            // The signatures of the tables that the runners were told of.
  idle_contexts: List<Box<Context<C, R>>> = [],
  loans: Int = 0,
  progress: Progress,
}

type Runner<C: Columns, R: Fields> {
  run: fn(edit Context<C, R>),
  needs: Needs,
  commands: Commands<C>,
}

// A system that has been started, with all that it was lent.
pub unique type Job<C: Columns, R: Fields> {
  node: Size,
  internal readonly system: Size,
  runner: Box<Runner<C, R>>,
  context: Box<Context<C, R>>,
}

// `bodies` has a function for each of the plan's systems.
internal fn Frame.new(take plan: Plan, bodies: [fn(edit Context<C, R>)]) -> Frame<C, R> {
  var runners = List<Box<Runner<C, R>>?>()
  for system, declared in plan.declared {
    needs = Needs {
      resources: declared.access.resources,
      queries: declared.access.queries.map(query => QueryNeeds { columns: query.usage }),
    }

    runners.push(Box.of(Runner {
      run: bodies[system],
      needs,
      commands: Commands<C>(declared.defers),
    }))
  }

  Frame {
    plan,
    world: World<C, R>(R.all_absent()),
    runners,
    known_tables: [],
    progress: Progress(),
  }
}

// Takes the world until `end` gives it back.
internal fn Frame.begin(edit self, edit world: World<C, R>, should_run: [Bool]) {
  // A world only gains tables, but this may be another world, or an earlier copy of the last one.
  if world.signatures.words.first_items(@known_tables.size) != @known_tables {
    for system in 0..@runners.size {
      for edit query in @idle_runner(system).needs.queries { query.tables.clear() }
    }

    @known_tables.clear()
  }

  swap(edit @world, edit world)
  @match_new_tables()
  @progress.begin(@plan.graph, @plan.active_nodes(should_run))
}

internal fn Frame.end(edit self, edit world: World<C, R>) {
  if not @progress.is_done() {
    panic("a frame ended before all of its systems had finished")
  }

  swap(edit @world, edit world)
}

// Returns none if no system is left that can start yet. A sync is done here, and not as a job,
// since nothing could run beside it.
pub fn Frame.start_next(edit self) -> Job<C, R>? {
  while @progress.start_next() is some(node) {
    match @plan.nodes[node] {
      :system(system) => return @start(node, system)
      :sync(deferring) => {
        for system in deferring { @idle_runner(system).commands.apply(edit @world) }
        @match_new_tables()
        @progress.finish(@plan.graph, node)
      }
    }
  }

  none
}

fn Frame.start(edit self, node: Size, system: Size) -> Job<C, R> {
  var runner = @runners[system].take() else panic("a system starts once in a frame")
  var context = @idle_contexts.pop() else Box.of(Context<C, R>())
  context.borrow(runner.needs, edit @world, edit @loans)
  Job { node, system, runner, context }
}

// Call this once for each job, on any thread, and then pass the job to `Frame.finish`.
pub fn Job.run(take self) -> Job<C, R> {
  swap(edit @runner.commands, edit @context.commands)
  @runner.run(edit @context)
  swap(edit @runner.commands, edit @context.commands)
  self
}

pub fn Frame.finish(edit self, take job: Job<C, R>) {
  var runner = take job.runner, context = take job.context
  context.give_back(runner.needs, edit @world)
  @idle_contexts.push(context)
  @runners[job.system] = runner
  @progress.finish(@plan.graph, job.node)
}

fn Frame.match_new_tables(edit self) {
  while @known_tables.size < @world.signatures.words.size {
    id = @known_tables.size / @world.signatures.width
    signature = components_in(@world.signatures.of(id))
    for system, declared in @plan.declared {
      for at, query in declared.access.queries {
        if query.filter.matches(signature) {
          @idle_runner(system).needs.queries[at].tables.push(u32(id))
        }
      }
    }

    @known_tables.extend(@world.signatures.of(id))
  }
}

fn Frame.idle_runner(self, system: Size) -> edit Runner<C, R> {
  edit runner = @runners[system] else panic("no system runs while the tables change")
  runner
}
