// Runs a game's systems on a world, and applies their changes. The frame decides when.

import ./cells { Fields }
import ./columns { Columns }
import ./commands { Commands }
import ./contexts { Context, Needs }
import ./plans { Declaration }
import ./signatures { components_in }
import ./worlds { World }

internal type Engine<C: Columns, R: Fields> {
  world: World<C, R>,                 // This is empty between frames.
  runners: List<Box<Runner<C, R>>?>,  // A system's is none while it's out as a Run.
  // The signatures of the tables that the runners were told of.
  known_tables: List<u64> = [],
  idle_contexts: List<Box<Context<C, R>>> = [],
  internal readonly loans: Int = 0,  // How many columns it has ever lent.
}

type Runner<C: Columns, R: Fields> {
  run: fn(edit Context<C, R>),
  needs: Needs,
  commands: Commands<C>,
}

fn Runner.run_in(edit self, edit context: Context<C, R>) {
  swap(edit @commands, edit context.commands)
  @run(edit context)
  swap(edit @commands, edit context.commands)
}

// `bodies` has a function for each declaration.
internal fn Engine.new(declared: [Declaration], bodies: [fn(edit Context<C, R>)]) -> Engine<C, R> {
  var runners = List<Box<Runner<C, R>>?>()
  for id, system in declared {
    needs = Needs(system.access)
    runners.push(Box.of(Runner { run: bodies[id], needs, commands: Commands<C>(system.defers) }))
  }

  Engine { world: World<C, R>(R.all_absent()), runners }
}

// Takes the world until `end` gives it back.
internal fn Engine.begin(edit self, edit world: World<C, R>, declared: [Declaration]) {
  // A world only gains tables, but this may be another world, or an earlier copy of the last one.
  if world.signatures.words.first_items(@known_tables.size) != @known_tables {
    for system in 0..@runners.size {
      for edit query in @idle_runner(system).needs.queries { query.tables.clear() }
    }

    @known_tables.clear()
  }

  swap(edit @world, edit world)
  @match_new_tables(declared)
}

internal fn Engine.end(edit self, edit world: World<C, R>) { swap(edit @world, edit world) }

// No other system may be running.
internal fn Engine.run_in_turn(edit self, systems: [Size]) {
  var context = @take_context()
  context.borrow_directory(edit @world)
  for system in systems {
    edit runner = @runners[system] else panic("a system starts once in a frame")
    context.borrow(
      runner.needs,
      edit @world,
      edit @loans,
      is_exclusive: not runner.needs.has_overlap,
    )
    runner.run_in(edit context)
    context.give_back(runner.needs, edit @world, is_exclusive: not runner.needs.has_overlap)
  }

  context.give_back_directory(edit @world)
  @idle_contexts.push(context)
}

// A system that may run beside others, with all that it was lent.
internal type Run<C: Columns, R: Fields> {
  internal readonly system: Size,
  runner: Box<Runner<C, R>>,
  context: Box<Context<C, R>>,
}

internal fn Engine.start(edit self, system: Size) -> Run<C, R> {
  runner = @runners[system].take() else panic("a system starts once in a frame")
  var context = @take_context()
  context.borrow_directory(edit @world)
  context.borrow(runner.needs, edit @world, edit @loans, is_exclusive: false)
  Run { system, runner, context }
}

internal fn Run.run(edit self) { @runner.run_in(edit @context) }

internal fn Engine.finish(edit self, take run: Run<C, R>) {
  var context = take run.context
  context.give_back(run.runner.needs, edit @world, is_exclusive: false)
  context.give_back_directory(edit @world)
  @idle_contexts.push(context)
  @runners[run.system] = take run.runner
}

internal fn Engine.sync(edit self, deferring: [Size], declared: [Declaration]) {
  for system in deferring {
    @idle_runner(system).commands.prefetch(@world.directory_to_read())
  }

  for system in deferring { @idle_runner(system).commands.apply(edit @world) }
  @match_new_tables(declared)
}

fn Engine.take_context(edit self) -> Box<Context<C, R>> {
  @idle_contexts.pop() else Box.of(Context<C, R>())
}

fn Engine.match_new_tables(edit self, declared: [Declaration]) {
  while @known_tables.size < @world.signatures.words.size {
    id = @known_tables.size / @world.signatures.width
    signature = components_in(@world.signatures.of(id))
    for system, declaration in declared {
      for at, query in declaration.access.queries {
        if query.filter.matches(signature) {
          @idle_runner(system).needs.queries[at].tables.push(u32(id))
        }
      }
    }

    @known_tables.extend(@world.signatures.of(id))
  }
}

fn Engine.idle_runner(self, system: Size) -> edit Runner<C, R> {
  edit runner = @runners[system] else panic("no system runs while the tables change")
  runner
}
