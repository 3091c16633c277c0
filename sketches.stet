// A quick test that rules out most conflicts, before the full one.

import ./access { Access, Usage }
import ./signatures { sketch_of }

// All that a system touches and writes, folded into four words.
internal type Sketch { components: Folded, resources: Folded }

type Folded { touched: u64, written: u64 }

internal fn Sketch.new(access: Access) -> Sketch {
  claim result.covers(access)

  Sketch {
    components: Folded(access.queries.map(query => query.usage)),
    resources: Folded([access.resources]),
  }
}

fn Folded.new(usages: [Usage]) -> Folded {
  claim every usage in usages { result.covers(usage) }

  written = sketch_of(usages.flat_map(usage => usage.writes))
  Folded { touched: written | sketch_of(usages.flat_map(usage => usage.reads)), written }
}

internal fn Sketch.may_conflict(self, other: Sketch) -> Bool {
  @components.may_clash(other.components) or @resources.may_clash(other.resources)
}

fn Folded.may_clash(self, other: Folded) -> Bool {
  claim every at in 0..64 {
    if has_bit(@written, at) and has_bit(other.touched, at) { result }
  }

  claim every at in 0..64 {
    if has_bit(other.written, at) and has_bit(@touched, at) { result }
  }

  (@written & other.touched) | (other.written & @touched) != 0
}

internal spec fn Sketch.covers(self, access: Access) -> Bool {
  @resources.covers(access.resources)
    and every query in access.queries { @components.covers(query.usage) }
}

spec fn Folded.covers(self, usage: Usage) -> Bool {
  (every field in usage.reads { has_bit(@touched, field % 64) }) and every field in usage.writes {
    has_bit(@touched, field % 64) and has_bit(@written, field % 64)
  }
}

// The quick test lets through every pair that the full one finds.
internal proof fn no_conflict_is_ruled_out(a: Access, b: Access, of_a: Sketch, of_b: Sketch) {
  require of_a.covers(a), of_b.covers(b)
  claim if a.conflicts_with(b) { of_a.may_conflict(of_b) }
}
