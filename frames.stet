// All that changes during a frame. The workers take turns with it, between one system and the next.

import ./cells { Columns, Fields }
import ./contexts { Context }
import ./plans { Plan }
import ./waiting { Progress }
import ./worlds { World }

internal type Frame<C: Columns, R: Fields> {
  world: World<C, R>,  // This is empty between frames.
  contexts: List<Box<Context<C, R>>?>,  // A system's is none while it runs.
  known_tables: List<List<Size>>,  // The signatures of the tables that the contexts were told of.
  progress: Progress,
}

// A system that's ready to run, with all that it was lent.
internal data Job<C: Columns, R: Fields> { node: Size, system: Size, context: Box<Context<C, R>> }

internal fn Frame.new(plan: Plan) -> Frame<C, R> {
  Frame {
    world: World<C, R>(R.all_absent()),
    contexts: new_contexts<C, R>(plan),
    known_tables: [],
    progress: Progress(),
  }
}

fn new_contexts<C: Columns, R: Fields>(plan: Plan) -> List<Box<Context<C, R>>?> {
  plan.declared.map(system => some(Box.of(Context<C, R>(system.access, system.defers))))
}

// Takes the world until `end` gives it back.
internal fn Frame.begin(edit self, plan: Plan, edit world: World<C, R>, should_run: [Bool]) {
  // A world only gains tables, but this may be another world, or an earlier copy of the last one.
  if world.signatures.first_items(@known_tables.size) != @known_tables {
    @contexts = new_contexts<C, R>(plan)
    @known_tables.clear()
  }

  swap(edit @world, edit world)
  @match_new_tables(plan)
  @progress.begin(plan.graph, plan.active_nodes(should_run))
}

internal fn Frame.end(edit self, edit world: World<C, R>) {
  if not @progress.is_done() { panic("a frame ended while a system was still waiting") }
  swap(edit @world, edit world)
}

// Returns none if no system can start until another has finished. A sync is done here, and not as a
// job, since nothing could run beside it.
internal fn Frame.start_next(edit self, plan: Plan) -> Job<C, R>? {
  while @progress.start_next() is some(node) {
    match plan.nodes[node] {
      :system(system) => return @start(plan, node, system)
      :sync(deferring) => @sync(plan, node, deferring)
    }
  }

  none
}

fn Frame.sync(edit self, plan: Plan, node: Size, deferring: [Size]) {
  for system in deferring {
    edit context = @contexts[system] else panic("no system runs during a sync")
    context.commands.apply(edit @world)
  }

  @match_new_tables(plan)
  @progress.finish(plan.graph, node)
}

fn Frame.start(edit self, plan: Plan, node: Size, system: Size) -> Job<C, R> {
  var context = @contexts[system].take() else panic("a system starts once in a frame")
  context.borrow(plan.declared[system].access, edit @world)
  Job { node, system, context }
}

internal fn Frame.finish(edit self, plan: Plan, take job: Job<C, R>) {
  var context = take job.context
  context.give_back(plan.declared[job.system].access, edit @world)
  @contexts[job.system] = context
  @progress.finish(plan.graph, job.node)
}

fn Frame.match_new_tables(edit self, plan: Plan) {
  for id in @known_tables.size..@world.signatures.size {
    signature = @world.signatures[id]
    for system, declared in plan.declared {
      edit context = @contexts[system] else panic("no system runs while the tables change")
      context.add_table(declared.access, id, signature)
    }

    @known_tables.push(signature)
  }
}
