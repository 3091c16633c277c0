// What a game declares about each of its systems, and what can be wrong with that.

import ./access { Access, Filter, QueryAccess, Usage }

// Picks the entities that have every component in `reads`, `writes` and `having`, and none in
// `lacking`. A component is named by its field in the game's record of components.
pub data Query {
  reads: List<Text> = [],
  writes: List<Text> = [],  // These can be read too.
  having: List<Text> = [],
  lacking: List<Text> = [],
  // These don't pick entities. They're lent from the tables that have them, and a system asks which
  // those are with `is_present()`.
  optional_reads: List<Text> = [],
  optional_writes: List<Text> = [],  // These can be read too.
}

pub type Problem =
  | unknown_component(system: Text, name: Text)
  | unknown_resource(system: Text, name: Text)
  | impossible_query(system: Text, query: Size)
  | optional_and_lacking(system: Text, query: Size)
  | conflicting_queries(system: Text, first: Size, second: Size)
  | duplicate_name(Text)
  | unknown_system(system: Text, name: Text)
  | cycle(List<Text>)  // Each is ordered before the next, and the last before the first.

Problem is Shown {
  fn text(self) -> Text {
    match self {
      :unknown_component(system, name) => "{system} uses {name}, which isn't a component"
      :unknown_resource(system, name) => "{system} uses {name}, which isn't a resource"
      :impossible_query(system, query) =>
        "{system}'s query {query} both needs and excludes a component"
      :optional_and_lacking(system, query) =>
        "{system}'s query {query} names a component as optional, and also lacks it"
      :conflicting_queries(system, first, second) => "{system}'s queries {first} and {second} can match the same entity, and one writes what the other touches"
      :duplicate_name(name) => "{name} is the name of two systems, or of a system and a group"
      :unknown_system(system, name) => "{system} is ordered by {name}, which is no system or group"
      :cycle(names) => "these systems are ordered in a cycle: {names.join(", ")}"
    }
  }
}

// The names of a game's components and resources, by number.
internal data Catalog { components: List<Text>, resources: List<Text> }

internal fn Catalog.access(
  self,
  system: Str,
  queries: [Query],
  reads: [Text],
  writes: [Text],
) -> Access fails Problem {
  claim if succeeds { stands_for(result.resources, @resources, reads, writes) }
  claim if succeeds {
    result.queries.size == queries.size
      and every at, query in queries { @resolves_to(query, result.queries[at]) }
  }

  // Each query can match something, and can be lent each of its components. No column can be lent
  // to two of them if one writes it.
  claim if succeeds {
    every at, query in result.queries {
      not query.filter.excludes(query.filter)
        and not query.lacks_what_it_uses()
        and every earlier in 0..at { not result.queries[earlier].conflicts_with(query) }
    }
  }

  resolved = queries.map(query => @query_access(system, query))
  for at, query in resolved {
    if query.filter.excludes(query.filter) { fail :impossible_query(system, at) }
    if query.lacks_what_it_uses() { fail :optional_and_lacking(system, at) }
    if resolved[..at].find_where(earlier => earlier.conflicts_with(query)) is some(first) {
      fail :conflicting_queries(system, first, at)
    }
  }

  resources = usage_of(@resource_numbers(system, reads), @resource_numbers(system, writes))
  Access { queries: resolved, resources }
}

fn Catalog.query_access(self, system: Str, query: Query) -> QueryAccess fails Problem {
  claim if succeeds { @resolves_to(query, result) }

  reads = @component_numbers(system, query.reads)
  writes = @component_numbers(system, query.writes)
  required = reads + writes + @component_numbers(system, query.having)
  QueryAccess {
    usage: usage_of(
      reads + @component_numbers(system, query.optional_reads),
      writes + @component_numbers(system, query.optional_writes),
    ),
    filter: Filter { required, excluded: @component_numbers(system, query.lacking) },
  }
}

fn Catalog.component_numbers(self, system: Str, names: [Text]) -> List<Size> fails Problem {
  names.map(name => @components.find(name) else fail Problem.unknown_component(system, name))
}

fn Catalog.resource_numbers(self, system: Str, names: [Text]) -> List<Size> fails Problem {
  names.map(name => @resources.find(name) else fail Problem.unknown_resource(system, name))
}

fn usage_of(reads: [Size], writes: [Size]) -> Usage {
  claim every field: Size { result.writes.count_of(field) == Int(writes.has(field)) }
  claim every field: Size {
    result.reads.count_of(field) == Int(reads.has(field) and not writes.has(field))
  }

  written = Set.of(writes)
  Usage { reads: Set.of(reads).difference(written).keys(), writes: written.keys() }
}

spec fn Catalog.resolves_to(self, query: Query, access: QueryAccess) -> Bool {
  reads = query.reads + query.optional_reads
  writes = query.writes + query.optional_writes
  stands_for(access.usage, @components, reads, writes) and every field: Size {
    access.filter.required.has(field)
        == is_named(field, @components, query.reads + query.writes + query.having)
      and access.filter.excluded.has(field) == is_named(field, @components, query.lacking)
  }
}

// A query matches just the tables that it would match without its optional components.
internal proof fn optional_components_pick_nothing(
  catalog: Catalog,
  query: Query,
  with_them: QueryAccess,
  without: QueryAccess,
  signature: [Size],
) {
  require catalog.resolves_to(query, with_them)
  require catalog.resolves_to(Query { ..query, optional_reads: [], optional_writes: [] }, without)
  claim with_them.filter.matches(signature) == without.filter.matches(signature)
}

// When a query gains an optional read, its only new conflicts are with those that write that
// component, and whose filters it doesn't exclude.
internal proof fn an_optional_read_meets_only_its_writers(
  catalog: Catalog,
  query: Query,
  name: Text,
  field: Size,
  before: QueryAccess,
  after: QueryAccess,
  other: QueryAccess,
) {
  require catalog.components.find(name) == field, catalog.resolves_to(query, before)
  require catalog.resolves_to(
    Query { ..query, optional_reads: query.optional_reads + [name] },
    after,
  )
  claim after.conflicts_with(other) == other.conflicts_with(after)
  claim after.conflicts_with(other)
    == (before.conflicts_with(other)
      or (other.usage.writes.has(field) and not before.filter.excludes(other.filter)))
}

// Whether a usage has just the fields with these names.
spec fn stands_for(usage: Usage, fields: [Text], reads: [Text], writes: [Text]) -> Bool {
  every field: Size {
    usage.writes.has(field) == is_named(field, fields, writes)
      and usage.reads.has(field) == (is_named(field, fields, reads) and not usage.writes.has(field))
  }
}

spec fn is_named(field: Size, fields: [Text], names: [Text]) -> Bool {
  any name in names { fields.find(name) == field }
}
