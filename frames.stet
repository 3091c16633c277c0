// A frame that's under way. The workers take turns with it, between one job and the next.
//
// This decides which systems may start. Whether the frame is spread is up to pacing.stet.

import ./cells { Fields }
import ./components { Columns }
import ./contexts { Context }
import ./engines { Engine, Run }
import ./frame_rules {
  has_nothing_to_start, is_idle, is_waiting, keeps_waits, moves_only, runs_no_clash,
}
import ./pacing { Grain, Pacer }
import ./plans { Plan, is_active }
import ./waiting { Progress }
import ./worlds { World }

pub type Frame<C: Columns, R: Fields> {
  internal readonly plan: Plan,
  engine: Box<Engine<C, R>>?,  // This is none while a job has it, to run a whole stage.
  course: Course = :spread,
  progress: Progress,
  should_run: List<Bool> = [],
  pacer: Pacer,
}
  claim @progress.follows(@plan.graph)
  claim @course is :spread or is_idle(@progress)
  claim runs_no_clash(@plan, @progress)
  claim keeps_waits(@plan, @progress, @should_run)

internal spec fn Frame.is_between_frames(self) -> Bool { is_idle(@progress) }

// A frame either follows the wait graph, with a job for each system, or has one job for each stage.
type Course = spread | in_turn(next_stage: Size)

// Some of a frame's work, with all that it needs.
pub unique type Job<C: Columns, R: Fields> { work: Work<C, R> }

// A job that has been run. Only this can be finished, and it can't be run again.
pub unique type Outcome<C: Columns, R: Fields> { work: Work<C, R> }

type Work<C: Columns, R: Fields> =
  | system(node: Size, Run<C, R>)
  | stage(systems: List<Size>, Box<Engine<C, R>>)
  | grain(Grain)

spec fn Work.node(self) -> Size? {
  if self is :system(node, _) { node } else { none }
}

// `bodies` has a function for each of the plan's systems.
internal fn Frame.new(take plan: Plan, bodies: [fn(edit Context<C, R>)]) -> Frame<C, R> {
  claim result.is_between_frames()

  engine = Box.of(Engine<C, R>(plan, bodies))
  pacer = Pacer(plan.declared.size)
  progress = Progress(plan.graph)
  Frame { plan, engine, progress, pacer }
}

internal fn Frame.always_spread(edit self) { @pacer.always_spreads = true }

// Takes the world until `end` gives it back.
internal fn Frame.begin(edit self, edit world: World<C, R>, take should_run: List<Bool>) {
  proved require @is_between_frames()
  claim @should_run == old should_run
  claim if @course is :spread {
    every at, node in @plan.nodes { is_waiting(@progress, at) == is_active(node, @should_run) }
  } else {
    @course == :in_turn(0)
  }

  @idle_engine().begin(edit world)
  engine = @idle_engine()
  spreads = @pacer.begin_frame(should_run, engine.ledger, () => engine.foresee_loans(should_run))
  @course = if spreads { :spread } else { :in_turn(0) }
  if @course is :spread { @progress.begin(@plan.graph, @plan.active_nodes(should_run)) }
  @should_run = should_run
}

internal fn Frame.end(edit self, edit world: World<C, R>) {
  claim @is_between_frames()
  claim (old self).is_between_frames()
  claim if old @course is :in_turn(next_stage) { next_stage == @plan.stages.size }

  if not @is_done() {
    panic("a frame ended before all of its systems had finished")
  }

  @idle_engine().end(edit world)
  @pacer.end_frame(@should_run, @idle_engine().ledger, was_spread: @course is :spread)
}

fn Frame.is_done(self) -> Bool {
  claim if result { is_idle(@progress) }

  match @course {
    :spread => @progress.is_done()
    :in_turn(next_stage) => next_stage == @plan.stages.size and @engine is not none
  }
}

// Returns none if nothing is left that can start yet.
pub fn Frame.start_next(edit self) -> Job<C, R>? {
  claim if result is some(job) and job.work is :system(node, run) {
    @has_just_started(old @progress, node, run.system)
  }

  claim if result is some(job) and job.work is :stage(systems, _) {
    old @engine is not none and @has_just_handed_out(old @course, systems)
  } else {
    @course == old @course and (@engine is none) == (old @engine is none)
  }

  claim if result is none {
    has_nothing_to_start(@plan, @progress) and @has_no_stage_to_start()
  }

  claim @should_run == old @should_run and identical(@plan, old @plan)
  claim moves_only(
    @plan,
    old @progress,
    @progress,
    if result is some(job) { job.work.node() } else { none },
  )

  if @pacer.note_request() is some(grain) { return Job { work: :grain(grain) } }
  work = try (if @course is :spread { @next_system() } else { @next_stage() })
  @pacer.note_start()
  Job { work }
}

// A sync is done here, and not as a job, since nothing could run beside it.
fn Frame.next_system(edit self) -> Work<C, R>? {
  proved require @course is :spread
  claim (@engine is none) == (old @engine is none)
  claim moves_only(
    @plan,
    old @progress,
    @progress,
    if result is some(work) { work.node() } else { none },
  )
  claim if result is none {
    has_nothing_to_start(@plan, @progress)
  } else {
    result is some(:system(node, run)) and @has_just_started(old @progress, node, run.system)
  }

  while @progress.start_next(@plan.graph) is some(node) {
    invariant @progress.follows(@plan.graph)
      and runs_no_clash(@plan, @progress)
      and keeps_waits(@plan, @progress, @should_run)
    invariant moves_only(@plan, old @progress, @progress, none)
    invariant @course is :spread and identical(@plan, old @plan)
    invariant (@engine is none) == (old @engine is none)
    invariant every other in 0..@plan.nodes.size {
      if is_waiting(@progress, other) { is_waiting(old @progress, other) }
    }

    match @plan.nodes[node] {
      :system(system) => return :system(node, @idle_engine().start(system))
      :sync(deferring) => {
        @idle_engine().sync(deferring)
        @progress.finish(@plan.graph, node)
      }
    }
  }

  none
}

spec fn Frame.has_just_started(self, before: Progress, node: Size, system: Size) -> Bool {
  node < @plan.nodes.size
    and @plan.nodes[node] == :system(system)
    and is_waiting(before, node)
    and @progress.running.has(node)
}

// A stage's job takes the engine, so no other can start until it's back.
fn Frame.next_stage(edit self) -> Work<C, R>? {
  claim if result is none { @has_no_stage_to_start() and identical(self, old self) }
  claim if result is some(work) {
    old @engine is not none
      and work is :stage(systems, _)
      and @has_just_handed_out(old @course, systems)
  }

  :in_turn(stage) = @course else return none
  if stage == @plan.stages.size { return none }
  engine = try @engine.take()
  @course = :in_turn(stage + 1)
  :stage(@plan.stages[stage].filter(system => @should_run[system]), engine)
}

spec fn Frame.has_no_stage_to_start(self) -> Bool {
  @engine is none or @course is :spread or @course == :in_turn(@plan.stages.size)
}

spec fn Frame.has_just_handed_out(self, before: Course, systems: [Size]) -> Bool {
  @engine is none
    and before is :in_turn(stage)
    and stage < @plan.stages.size
    and @course == :in_turn(stage + 1)
    and systems == @plan.stages[stage].filter(system => @should_run.get(system) == true)
}

// Call this on any thread, and then give the outcome to the frame that the job came from.
pub fn Job.run(take self) -> Outcome<C, R> {
  match edit @work {
    :system(_, run) => run.run()
    :stage(systems, engine) => engine.run_in_turn(systems)
    :grain(grain) => grain.fall()
  }

  Outcome { work: take @work }
}

// Only the tests call this, to see what a worker was given.
internal fn Job.systems(self) -> List<Size> {
  match @work {
    :system(_, run) => [run.system]
    :stage(systems, _) => systems
    :grain(_) => []
  }
}

pub fn Frame.finish(edit self, take outcome: Outcome<C, R>) {
  claim moves_only(@plan, old @progress, @progress, (old outcome).work.node())
  claim if (old outcome).work.node() is some(node) { not @progress.is_unfinished(node) }
  claim @course == old @course and @should_run == old @should_run and identical(@plan, old @plan)

  if outcome.work is not :grain(_) { @pacer.note_finish() }
  match take outcome.work {
    :grain(grain) => @pacer.land(grain)
    :system(node, run) => {
      @idle_engine().finish(run)
      @progress.finish(@plan.graph, node)
    }
    :stage(systems, engine) => {
      @engine = engine
      @idle_engine().sync(systems.into_filtered(id => @plan.declared[id].defers))
    }
  }
}

fn Frame.idle_engine(self) -> edit Engine<C, R> {
  edit engine = @engine else panic("nothing else happens while a whole stage runs")
  engine
}
