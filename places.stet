// What's claimed of where a world's entities are, and which own which.

part of worlds

spec fn World.place_of(self, entity: Entity) -> Location? {
  (try @directory.contents()).find(entity)
}

spec fn World.has_deleted(self, entity: Entity) -> Bool {
  @directory.contents() is some(directory) and directory.has_expired(entity)
}

spec fn World.revives_nothing(self, earlier: World<C, R>) -> Bool {
  every entity: Entity {
    if earlier.has_deleted(entity) { @has_deleted(entity) }
  }
}

spec fn World.members_of(self, table: u32) -> [Entity] {
  if table < @tables.size { @tables[table].members.contents() } else { [] }
}

spec fn World.entity_at(self, place: Location) -> Entity? {
  @members_of(place.table).get(place.row)
}

spec fn World.size_of(self, table: u32) -> Int {
  if table < @tables.size { @tables[table].rows } else { 0 }
}

// Each living number finds a row that has it, each row's number finds that row, and each table's
// size is its number of entities.
spec fn World.is_consistent(self) -> Bool { @is_consistent_but_for(none, none) }

// The same, if an entity that's on its way counts as being at `stop`.
spec fn World.is_consistent_but_for(self, moving: Entity?, stop: Location?) -> Bool {
  (every entity: Entity {
    if (if moving == entity { stop } else { @place_of(entity) }) is some(place) {
      @entity_at(place) == entity
    }
  })
    and (every table: u32 { @size_of(table) == @members_of(table).size })
    and every table: u32 {
      every row, entity in @members_of(table) {
        (if moving == entity { stop } else { @place_of(entity) }) is some(place)
          and place.table == table
          and place.row == row
      }
    }
}

spec fn World.has_same_places(self, earlier: World<C, R>) -> Bool {
  identical(@directory.contents(), earlier.directory.contents()) and every table: u32 {
    @members_of(table) == earlier.members_of(table) and @size_of(table) == earlier.size_of(table)
  }
}

spec fn World.moves_none(self, earlier: World<C, R>) -> Bool {
  every entity: Entity {
    earlier.place_of(entity) is none or @place_of(entity) == earlier.place_of(entity)
  }
}

spec fn World.keeps_tables(self, earlier: World<C, R>, entity: Entity) -> Bool {
  every other: Entity {
    other == entity or @place_of(other)?.table == earlier.place_of(other)?.table
  }
}

spec fn World.reshapes_only(self, earlier: World<C, R>, entity: Entity) -> Bool {
  @keeps_tables(earlier, entity)
    and (@place_of(entity) is none) == (earlier.place_of(entity) is none)
}

spec fn World.owner(self, entity: Entity) -> Entity? {
  (try @directory.contents()).owner_of(entity)
}

// Whether a living entity is `root`, or a part of it at any depth.
spec fn World.is_within(self, entity: Entity, root: Entity) -> Bool {
  @directory.contents() is some(directory) and directory.is_within(entity, root)
}

// Whether they have the same owner, and `a` is the earlier of its parts.
spec fn World.comes_before(self, a: Entity, b: Entity) -> Bool {
  @directory.contents() is some(directory) and directory.comes_before(a, b)
}

spec fn World.keeps_links(self, earlier: World<C, R>) -> Bool { @relinks_only(earlier, none) }

// All the others have the owners that they had, and are in the same order.
spec fn World.relinks_only(self, earlier: World<C, R>, part: Entity?) -> Bool {
  (every a: Entity { a == part or @owner(a) == earlier.owner(a) }) and every a: Entity {
    every b: Entity {
      a == part or b == part or @comes_before(a, b) == earlier.comes_before(a, b)
    }
  }
}

spec fn World.keeps_places(self, earlier: World<C, R>) -> Bool {
  every entity: Entity { @place_of(entity) == earlier.place_of(entity) }
}

spec fn World.has_no_parts(self, entity: Entity) -> Bool {
  every part: Entity { @owner(part) != entity }
}

// `root` and its parts at every depth have been deleted, and every other entity is as it was.
spec fn World.deletes_tree(self, earlier: World<C, R>, root: Entity) -> Bool {
  @keeps_order(earlier) and every entity: Entity {
    if earlier.is_within(entity, root) { @has_deleted(entity) } else { @spares(earlier, entity) }
  }
}

// The same, part of the way through.
spec fn World.prunes(self, earlier: World<C, R>, root: Entity) -> Bool {
  @keeps_order(earlier) and every entity: Entity {
    @spares(earlier, entity)
      or (entity != root and earlier.is_within(entity, root) and @has_deleted(entity))
  }
}

spec fn World.spares(self, earlier: World<C, R>, entity: Entity) -> Bool {
  @place_of(entity)?.table == earlier.place_of(entity)?.table
    and @owner(entity) == earlier.owner(entity)
}

spec fn World.keeps_order(self, earlier: World<C, R>) -> Bool {
  every a: Entity {
    every b: Entity {
      if @comes_before(a, b) { earlier.comes_before(a, b) }
    }
  }
}
