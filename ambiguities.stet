// Finds the pairs of systems that conflict, and whose order the game never specified.

import ./access { Access, Usage }
import ./plans { Plan }
import ./systems { Catalog }

// `first` runs first, but an edit to the game's other systems could change that. The lists have
// what one of the two writes and the other touches.
pub data Ambiguity { first: Text, second: Text, components: List<Text>, resources: List<Text> }

Ambiguity is Shown {
  fn text(self) -> Text {
    "nothing orders {@first} and {@second}, which conflict on {(@components + @resources).join(", ")}"
  }
}

// Being in different stages doesn't count as an order, since it's the layering that chose that.
internal fn find_ambiguities(plan: Plan, catalog: Catalog) -> List<Ambiguity> {
  order = plan.order
  var found = List<Ambiguity>()
  for at, earlier in order {
    for later in order[at + 1..] {
      first = plan.declared[earlier]
      second = plan.declared[later]
      if plan.ancestors[later].has(earlier) or not first.access.conflicts_with(second.access) {
        continue
      }

      found.push(Ambiguity {
        first: first.constraints.name,
        second: second.constraints.name,
        components: names_of(contested_components(first.access, second.access), catalog.components),
        resources: names_of(
          contested(first.access.resources, second.access.resources),
          catalog.resources,
        ),
      })
    }
  }

  found
}

fn contested_components(a: Access, b: Access) -> List<Size> {
  var found = List<Size>()
  for mine in a.queries {
    for theirs in b.queries {
      if mine.conflicts_with(theirs) { found.append(contested(mine.usage, theirs.usage)) }
    }
  }

  found
}

fn contested(a: Usage, b: Usage) -> List<Size> {
  (a.reads + a.writes).filter(field => a.clashes_on(b, field))
}

fn names_of(fields: [Size], names: [Text]) -> List<Text> {
  Set.of(fields.sorted()).map(field => names[field])
}
