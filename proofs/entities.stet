// Lemmas about chains of owners, in terms of entities.

part of entities

internal proof fn within_by_owner(directory: Directory, entity: Entity, root: Entity) {
  claim directory.is_within(entity, root)
    == (directory.find(entity) is not none
      and (entity == root
        or (directory.owner_of(entity) is some(owner) and directory.is_within(owner, root))))

  forests.climb(directory.links, entity.index, root.index)
}

internal proof fn no_part_is_left(before: Directory, after: Directory, root: Entity) {
  require is_cut_back(before, after, root)
  claim every entity: Entity {
    if entity != root and before.is_within(entity, root) { after.find(entity) is none }
  } by {
    prove every steps: Steps {
      if before.links.reaches(entity.index, root.index, steps) { after.find(entity) is none }
    } by {
      part_is_gone(before, after, entity, root, steps)
    }
  }
}

// The survivors have the owners that they had, and none of those is `root`.
internal spec fn is_cut_back(before: Directory, after: Directory, root: Entity) -> Bool {
  every entity: Entity {
    if after.find(entity) is not none {
      after.owner_of(entity) == before.owner_of(entity) and after.owner_of(entity) != root
    }
  }
}

proof fn part_is_gone(
  before: Directory,
  after: Directory,
  entity: Entity,
  root: Entity,
  steps: Steps,
) {
  require is_cut_back(before, after, root), before.links.reaches(entity.index, root.index, steps)
  require before.find(entity) is not none, before.find(root) is not none
  claim entity == root or after.find(entity) is none
  decreases steps.count

  if steps.count > 0 and before.owner_of(entity) is some(owner) {
    part_is_gone(before, after, owner, root, Steps { count: steps.count - 1 })
  }
}
