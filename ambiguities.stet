// Finds the pairs of systems that conflict, and whose order the game never specified.

import ./access { Access, Usage }
import ./plans { Plan }
import ./systems { Catalog }

// `first` runs first, but an edit to the game's other systems could change that. The lists have
// what one of the two writes and the other touches.
pub data Ambiguity { first: Text, second: Text, components: List<Text>, resources: List<Text> }

Ambiguity is Shown {
  fn text(self) -> Text {
    "nothing orders {@first} and {@second}, which conflict on {(@components + @resources).join(", ")}"
  }
}

internal fn find_ambiguities(plan: Plan, catalog: Catalog) -> List<Ambiguity> {
  ambiguous_pairs(plan).map(((earlier, later)) => {
    first = plan.declared[earlier]
    second = plan.declared[later]
    Ambiguity {
      first: first.constraints.name,
      second: second.constraints.name,
      components: names_of(contested_components(first.access, second.access), catalog.components),
      resources: names_of(
        contested(first.access.resources, second.access.resources),
        catalog.resources,
      ),
    }
  })
}

// Lists each such pair once, with the one that runs first on the left.
fn ambiguous_pairs(plan: Plan) -> List<(Size, Size)> {
  claim every pair in result { max(pair.0, pair.1) < plan.declared.size }
  claim every a, first in plan.order {
    every b, second in plan.order {
      result.count_of((first, second)) == Int(a < b and is_ambiguous(plan, first, second))
    }
  }

  var pairs = List<(Size, Size)>()
  for at, earlier in plan.order {
    for next in at + 1..plan.order.size {
      invariant has_pairs_up_to(plan, pairs, at, next)

      later = plan.order[next]
      if not plan.ancestors[later].has(earlier)
          and plan.declared[earlier].access.conflicts_with(plan.declared[later].access) {
        pairs.push((earlier, later))
      }
    }
  }

  pairs
}

// Being in different stages doesn't count as an order, since it's the layering that chose that.
spec fn is_ambiguous(plan: Plan, a: Size, b: Size) -> Bool {
  max(a, b) < plan.declared.size
    and plan.declared[a].access.conflicts_with(plan.declared[b].access)
    and not plan.ancestors[a].has(b)
    and not plan.ancestors[b].has(a)
}

spec fn has_pairs_up_to(plan: Plan, pairs: [(Size, Size)], at: Int, next: Int) -> Bool {
  (every pair in pairs { max(pair.0, pair.1) < plan.declared.size })
    and every a, first in plan.order {
      every b, second in plan.order {
        pairs.count_of((first, second))
          == Int(a < b and (a < at or (a == at and b < next)) and is_ambiguous(plan, first, second))
      }
    }
}

fn contested_components(a: Access, b: Access) -> List<Size> {
  var found = List<Size>()
  for mine in a.queries {
    for theirs in b.queries {
      if mine.conflicts_with(theirs) { found.append(contested(mine.usage, theirs.usage)) }
    }
  }

  found
}

fn contested(a: Usage, b: Usage) -> List<Size> {
  (a.reads + a.writes).filter(field => a.clashes_on(b, field))
}

fn names_of(fields: [Size], names: [Text]) -> List<Text> {
  Set.of(fields.sorted()).map(field => names[field])
}
