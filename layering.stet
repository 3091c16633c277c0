// Divides systems into stages. Buffered changes are applied at a sync after each stage that has a
// system which defers them.

// `after` has the positions of the systems that this one is ordered after.
internal data Step { defers: Bool, after: List<Size> }

// Puts each system in the earliest stage that it can have. Every stage but the last then ends in a
// sync, so no other layering has fewer.
internal fn assign_stages(steps: [Step]) -> List<Size> {
  require every at in 0..steps.size { steps[at].after.all(earlier => earlier < at) }
  claim is_layering(steps, result)
  claim every other: List<Size> {
    if is_layering(steps, other) {
      every at in 0..steps.size { result[at] <= other[at] }
    }
  }

  var stages = List<Size>()
  for at, step in steps {
    invariant every other: List<Size> {
      if is_layering(steps, other) {
        every done in 0..at { stages[done] <= other[done] }
      }
    }

    stages.push(earliest_stage(steps, stages, step.after))
  }

  stages
}

fn earliest_stage(steps: [Step], stages: [Size], after: [Size]) -> Size {
  require stages.size <= steps.size, after.all(earlier => earlier < stages.size)
  claim follows(steps, stages, after, result)
  claim result == 0
    or any earlier in after { result == stages[earlier] + Int(steps[earlier].defers) }

  var stage: Size = 0
  for earlier in after {
    stage = max(stage, stages[earlier] + Int(steps[earlier].defers))
  }

  stage
}

// No system comes before one that it's ordered after, and a sync separates them if that one defers.
internal spec fn is_layering(steps: [Step], stages: [Size]) -> Bool {
  stages.size == steps.size
    and every at in 0..steps.size { follows(steps, stages, steps[at].after, stages[at]) }
}

spec fn follows(steps: [Step], stages: [Size], after: [Size], stage: Int) -> Bool {
  every earlier in after {
    earlier < min(steps.size, stages.size)
      and if steps[earlier].defers { stages[earlier] < stage } else { stages[earlier] <= stage }
  }
}
