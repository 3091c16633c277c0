// These are at the edges of words, and of the summary's words.
const ids: List<u32> = [0, 1, 63, 64, 65, 4032, 4095, 4096, 4097, 4160, 8191, 8192, 300_000]

test "two sets share just what two plain sets would, in order" (toggles: List<(Bool, u8)>) {
  var sets = [TableSet(), TableSet()], plain = [Set<u32>(), Set<u32>()]
  for (is_second, pick) in toggles {
    side = Int(is_second)
    id = ids[pick % ids.size]
    if plain[side].swap_remove(id) {
      sets[side].remove(id)
    } else {
      plain[side].add(id)
      sets[side].add(id)
    }

    var visited = List<u32>()
    sets[0].each_shared(sets[1], each => visited.push(each))
    expect visited == plain[0].intersection(plain[1]).keys().sorted()
  }
}
