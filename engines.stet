// Runs a game's systems on a world, and applies their changes. The frame decides when.

import ./cells { Fields }
import ./components { Columns }
import ./commands { Commands, Numbering }
import ./contexts { Context }
import ./lanes { Lane, assign_lanes }
import ./loans { Ledger }
import ./needs { Needs }
import ./plans { Plan }
import ./worlds { World }

internal type Engine<C: Columns, R: Fields> {
  world: World<C, R>,            // This is empty between frames.
  runners: List<Runner<C, R>?>,  // A system's is none while it's out as a Run.
  needs: Needs,
  idle_contexts: List<Box<Context<C, R>>> = [],
  internal readonly ledger: Ledger = Ledger(),  // It counts every loan that has ever been made.
}

type Runner<C: Columns, R: Fields> {
  run: fn(edit Context<C, R>),
  commands: Commands<C>,
  lane: Lane?,
}

// A context from another run would come with seals that agree with it, so it's refused here. So
// are commands that would give out another run's numbers.
fn Runner.run_in(edit self, edit context: Context<C, R>) {
  first_loan = context.first_loan
  defers = @commands.is_allowed()
  if @lane is some(lane) {
    @commands.begin_numbering(Numbering {
      run: first_loan,
      lane,
      directory: context.links.directory,
    })
  }

  swap(edit @commands, edit context.commands)
  @run(edit context)
  swap(edit @commands, edit context.commands)
  has_own_numbers = @commands.end_numbering() == @lane.map(_ => first_loan)
  if context.first_loan != first_loan or @commands.is_allowed() != defers or not has_own_numbers {
    panic("a system replaced its context or its commands with another run's")
  }
}

// `bodies` has a function for each of the plan's systems.
internal fn Engine.new(plan: Plan, bodies: [fn(edit Context<C, R>)]) -> Engine<C, R> {
  asks = plan.declared.map(system => system.defers and system.asks_for_numbers)
  lanes = assign_lanes(asks, plan.stages)
  var runners = List<Runner<C, R>?>()
  for id, system in plan.declared {
    runners.push(Runner { run: bodies[id], commands: Commands<C>(system.defers), lane: lanes[id] })
  }

  needs = Needs(plan.declared.map(system => system.access))
  Engine { world: World<C, R>(R.all_absent()), runners, needs }
}

// Takes the world until `end` gives it back.
internal fn Engine.begin(edit self, edit world: World<C, R>) {
  @needs.match_world(world.signatures)
  swap(edit @world, edit world)
}

internal fn Engine.end(edit self, edit world: World<C, R>) { swap(edit @world, edit world) }

// How many loans the frame would make if no table filled or emptied.
internal fn Engine.foresee_loans(self, should_run: [Bool]) -> Size {
  var ledger = Ledger()
  for id, system in @needs.systems {
    if should_run[id] { ledger.foresee(@needs, system, @world.occupied) }
  }

  ledger.count
}

// No other system may be running.
internal fn Engine.run_in_turn(edit self, systems: [Size]) {
  var context = @take_context()
  context.borrow_directory(edit @world)
  for system in systems {
    edit runner = @runners[system] else panic("a system starts once in a frame")
    needed = @needs.systems[system]
    is_exclusive = not needed.has_overlap
    context.borrow(@needs, needed, edit @world, edit @ledger, is_exclusive)
    runner.run_in(edit context)
    context.give_back(@needs, needed, edit @world, is_exclusive)
  }

  context.give_back_directory(edit @world)
  @idle_contexts.push(context)
}

// A system that may run beside others, with all that it was lent.
internal type Run<C: Columns, R: Fields> {
  internal readonly system: Size,
  runner: Runner<C, R>,
  context: Box<Context<C, R>>,
}

internal fn Engine.start(edit self, system: Size) -> Run<C, R> {
  claim result.system == system

  runner = @runners[system].take() else panic("a system starts once in a frame")
  var context = @take_context()
  context.borrow_directory(edit @world)
  context.borrow(@needs, @needs.systems[system], edit @world, edit @ledger, is_exclusive: false)
  Run { system, runner, context }
}

internal fn Run.run(edit self) { @runner.run_in(edit @context) }

internal fn Engine.finish(edit self, take run: Run<C, R>) {
  var context = take run.context
  context.give_back(@needs, @needs.systems[run.system], edit @world, is_exclusive: false)
  context.give_back_directory(edit @world)
  @idle_contexts.push(context)
  @runners[run.system] = take run.runner
}

internal fn Engine.sync(edit self, deferring: [Size]) {
  var was_told = List<Bool>()
  for system in deferring {
    runner = @idle_runner(system)
    runner.commands.prefetch(@world.directory_to_read())
    if runner.lane is some(lane) { runner.commands.flag_told(lane, edit was_told) }
  }

  // This comes before any change, while the line is still as the systems saw it.
  if not was_told.is_empty() { @world.promise(was_told) }
  for system in deferring { @idle_runner(system).commands.apply(edit @world) }
  @needs.match_new_tables(@world.signatures)
}

fn Engine.take_context(edit self) -> Box<Context<C, R>> {
  @idle_contexts.pop() else Box.of(Context<C, R>())
}

fn Engine.idle_runner(self, system: Size) -> edit Runner<C, R> {
  edit runner = @runners[system] else panic("no system runs while the tables change")
  runner
}
