const index_count = 7

type Index = u32 where it < index_count
type Step = attach(part: Index, owner: Index) | detach(Index)

// The plain version: each link as (part, owner), in the order that they were made.
fn plain_owner(links: [(u32, u32)], part: u32) -> u32? {
  (try links.first_where(link => link.0 == part)).1
}

fn would_own_itself(links: [(u32, u32)], part: u32, owner: u32) -> Bool {
  part == owner or (plain_owner(links, owner) is some(next) and would_own_itself(links, part, next))
}

test "a forest behaves like a list of links" (steps: List<Step>) {
  var forest = Forest(), links = List<(u32, u32)>()
  for step in steps {
    match step {
      :attach(part, owner) => {
        is_allowed = not would_own_itself(links, part, owner)
        expect forest.attach(part, owner) == is_allowed
        if is_allowed {
          links.retain(link => link.0 != part)
          links.push((part, owner))
        }
      }
      :detach(part) => {
        expect forest.detach(part) == (plain_owner(links, part) is not none)
        links.retain(link => link.0 != part)
      }
    }

    for index in 0..u32(index_count) {
      expect forest.owner_of(index) == plain_owner(links, index)
      expect forest.parts_of(index) == links.filter(link => link.1 == index).map(link => link.0)
    }
  }
}
