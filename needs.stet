// What each system is lent, and from which of the world's tables.
//
// A frame goes through all of this, mostly in order, so it's packed into a few lists.

import ./access { Access, Filter, Usage }
import ./components { Columns }
import ./signatures { Signatures, components_in, sketch_of }
import ./table_sets { TableSet }

// Where a Usage is in `fields`: its reads, and then its writes.
internal type Packed { start: u32, first_write: u32, end: u32 }

internal fn Packed.is_empty(self) -> Bool { @start == @end }

// `has_overlap` says whether two of its queries can match the same table.
internal data SystemNeeds {
  resources: Packed,
  first_query: u32,
  query_count: u32,
  has_overlap: Bool,
}

// `tables` has the world's tables that pass the query's filter, empty or not. They all have
// `columns`, and each may have any of the `optional` ones.
internal data QueryNeeds { columns: Packed, optional: Packed, tables: TableSet = TableSet() }

internal type Needs {
  internal readonly systems: List<SystemNeeds> = [],
  queries: List<QueryNeeds> = [],
  fields: List<u32> = [],
  filters: List<Filter> = [],    // One for each query.
  sketches: List<u64> = [],      // What each filter requires, which quickly rules out most tables.
  known_tables: List<u64> = [],  // The signatures of the tables that have been matched.
}

internal fn Needs.new(declared: [Access]) -> Needs {
  var needs = Needs {}
  for access in declared { needs.add_system(access) }
  needs
}

fn Needs.add_system(edit self, access: Access) {
  queries = access.queries
  resources = @pack(access.resources)
  @systems.push(SystemNeeds {
    resources,
    first_query: u32(@queries.size),
    query_count: u32(queries.size),
    has_overlap: any at in 0..queries.size {
      queries[..at].any(earlier => not earlier.filter.excludes(queries[at].filter))
    },
  })

  for query in queries {
    columns = @pack(query.usage.only(field => query.filter.required.has(field)))
    optional = @pack(query.usage.only(field => not query.filter.required.has(field)))
    @queries.push(QueryNeeds { columns, optional })
    @filters.push(query.filter)
    @sketches.push(sketch_of(query.filter.required))
  }
}

fn Needs.pack(edit self, usage: Usage) -> Packed {
  start = @fields.size
  for field in usage.reads + usage.writes { @fields.push(u32(field)) }
  Packed { start: u32(start), first_write: u32(start + usage.reads.size), end: u32(@fields.size) }
}

internal fn Needs.reads(self, usage: Packed) -> [u32] { @fields[usage.start..usage.first_write] }

internal fn Needs.writes(self, usage: Packed) -> [u32] { @fields[usage.first_write..usage.end] }

internal fn Needs.touched(self, usage: Packed) -> [u32] { @fields[usage.start..usage.end] }

internal fn Needs.queries_of(self, system: SystemNeeds) -> [QueryNeeds] {
  @queries[system.first_query..][..system.query_count]
}

// A world only gains tables, but this may be another world, or an earlier copy of the last one.
internal fn Needs.match_world<C: Columns>(edit self, signatures: Signatures<C>) {
  if signatures.words.first_items(@known_tables.size) != @known_tables {
    for edit query in @queries { query.tables = TableSet() }
    @known_tables.clear()
  }

  @match_new_tables(signatures)
}

internal fn Needs.match_new_tables<C: Columns>(edit self, signatures: Signatures<C>) {
  while @known_tables.size < signatures.words.size {
    id = u32(@known_tables.size / C.signature_width())
    components = components_in(signatures.of(id))
    missing = ~sketch_of(components)
    for at, required in @sketches {
      if required & missing == 0 and @filters[at].matches(components) {
        @queries[at].tables.add(id)
      }
    }

    @known_tables.extend(signatures.of(id))
  }
}
