// What a system reads and writes, by number, and when two systems conflict.

// The components of one query, or the resources of one system. No field is in both lists, or in one
// twice, since it can only be lent once.
internal data Usage { reads: List<Size> = [], writes: List<Size> = [] }

internal fn Usage.touches(self, field: Size) -> Bool { @reads.has(field) or @writes.has(field) }

internal fn Usage.clashes_on(self, other: Usage, field: Size) -> Bool {
  (@writes.has(field) and other.touches(field)) or (other.writes.has(field) and @touches(field))
}

internal fn Usage.only(self, is_kept: fn(field: Size) -> Bool) -> Usage {
  Usage { reads: @reads.filter(is_kept), writes: @writes.filter(is_kept) }
}

fn Usage.clashes_with(self, other: Usage) -> Bool {
  claim result == any field: Size { @clashes_on(other, field) }

  @writes.any(field => other.touches(field)) or other.writes.any(field => @touches(field))
}

// `required` includes the components that the query reads or writes, unless they're optional.
internal data Filter { required: List<Size> = [], excluded: List<Size> = [] }

// Whether a table with these components passes.
internal fn Filter.matches(self, signature: [Size]) -> Bool {
  @required.all(component => signature.has(component))
    and not @excluded.any(component => signature.has(component))
}

internal fn Filter.excludes(self, other: Filter) -> Bool {
  @required.any(component => other.excluded.has(component))
    or other.required.any(component => @excluded.has(component))
}

// `usage` includes the optional components, since a table that passes the filter may have them.
internal data QueryAccess { usage: Usage, filter: Filter }

internal fn QueryAccess.lacks_what_it_uses(self) -> Bool {
  @filter.excluded.any(component => @usage.touches(component))
}

internal fn QueryAccess.conflicts_with(self, other: QueryAccess) -> Bool {
  @usage.clashes_with(other.usage) and not @filter.excludes(other.filter)
}

internal data Access { queries: List<QueryAccess> = [], resources: Usage = Usage {} }

internal fn Access.conflicts_with(self, other: Access) -> Bool {
  @resources.clashes_with(other.resources)
    or @queries.any(mine => other.queries.any(theirs => mine.conflicts_with(theirs)))
}

// Whether the system is lent this column, if it's there, of a table that has these components.
spec fn writes_column(access: Access, signature: [Size], component: Size) -> Bool {
  any query in access.queries {
    query.filter.matches(signature) and query.usage.writes.has(component)
  }
}

spec fn reads_column(access: Access, signature: [Size], component: Size) -> Bool {
  any query in access.queries {
    query.filter.matches(signature) and query.usage.reads.has(component)
  }
}

// If two systems don't conflict, neither writes a column or a resource that the other touches.
internal proof fn no_conflict_is_missed(a: Access, b: Access, signature: [Size], field: Size) {
  require not a.conflicts_with(b) or not b.conflicts_with(a)
  claim if writes_column(a, signature, field) {
    not writes_column(b, signature, field) and not reads_column(b, signature, field)
  }

  claim if a.resources.writes.has(field) {
    not b.resources.writes.has(field) and not b.resources.reads.has(field)
  }
}

// If two filters can each match something and don't exclude each other, some table passes both.
internal proof fn no_exclusion_is_missed(a: Filter, b: Filter, signature: [Size]) {
  require not a.excludes(a), not b.excludes(b), not a.excludes(b)
  require signature == a.required + b.required
  claim a.matches(signature) and b.matches(signature)
}

// Two systems conflict only if one writes a resource, or a column of some table that there could
// be, that the other touches. That table has the column, even if both name it as optional.
internal proof fn no_conflict_is_invented(a: Access, b: Access) {
  require a.conflicts_with(b)
  require every query in a.queries + b.queries {
    not query.filter.excludes(query.filter) and not query.lacks_what_it_uses()
  }

  claim any field: Size {
    contests(a.resources, b.resources, field) or any mine in a.queries {
      any theirs in b.queries {
        contests(mine.usage, theirs.usage, field)
          and passes_both(
            mine.filter,
            theirs.filter,
            mine.filter.required + theirs.filter.required + [field],
          )
      }
    }
  }
}

spec fn contests(a: Usage, b: Usage, field: Size) -> Bool {
  (a.writes.has(field) and (b.reads + b.writes).has(field))
    or (b.writes.has(field) and a.reads.has(field))
}

spec fn passes_both(a: Filter, b: Filter, signature: [Size]) -> Bool {
  (every component in a.required + b.required { signature.has(component) })
    and every component in a.excluded + b.excluded { not signature.has(component) }
}
