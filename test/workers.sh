#!/bin/sh
# A game's own workers have to run each job exactly once, and the compiler refuses any that don't.
set -eu
mkdir -p tmp
trap 'rm -f tmp/workers.stet tmp/workers.log' EXIT

# Checks a game whose worker does $1 with each job.
check() {
  cat > tmp/workers.stet <<END
import cadence { Column }

data Components { mass: Column<Int> }
data Resources {}

fn main() {
  var schedule = cadence.Schedule<Components, Resources>([])
  var world = cadence.World<Components, Resources>(Resources {})
  schedule.run_frame_with(edit world, frame => {
    while frame.start_next() is some(job) {
      $1
    }

    frame
  })
}
END
  stet check tmp/workers.stet > tmp/workers.log 2>&1
}

# Expects that worker to be refused, with $2 in the message.
refuse() {
  if check "$1" || ! grep -q "$2" tmp/workers.log; then
    echo "this wasn't refused as it should be: $1"
    cat tmp/workers.log
    exit 1
  fi
}

check 'frame.finish(job.run())' || { cat tmp/workers.log; exit 1; }
refuse 'frame.finish(job)' 'Outcome'
refuse 'frame.finish(job.run().run())' 'Outcome'
refuse '_ = job.run(); frame.finish(job.run())' 'moved'
refuse 'outcome = job.run(); frame.finish(outcome); frame.finish(outcome)' 'moved'
