// Lemmas about deleting an entity's parts.

part of worlds

proof fn within_by_owner<C: Columns, R: Fields>(world: World<C, R>, entity: Entity, root: Entity) {
  claim world.is_within(entity, root)
    == (world.place_of(entity) is not none
      and (entity == root or (world.owner(entity) is some(owner) and world.is_within(owner, root))))

  if world.directory.contents() is some(directory) {
    entities.within_by_owner(directory, entity, root)
  }
}

// Once the root has no parts of its own, it has none at any depth, since a survivor's owner is
// alive.
proof fn no_part_is_left<C: Columns, R: Fields>(
  before: World<C, R>,
  after: World<C, R>,
  root: Entity,
) {
  claim if after.prunes(before, root) and after.has_no_parts(root) {
    every entity: Entity {
      if entity != root and before.is_within(entity, root) { after.has_deleted(entity) }
    }
  }

  if after.prunes(before, root)
      and after.has_no_parts(root)
      and before.directory.contents() is some(earlier)
      and after.directory.contents() is some(later) {
    entities.no_part_is_left(earlier, later, root)
  }
}
