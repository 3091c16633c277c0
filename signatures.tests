import ./tests/wide_records { Components }

expect components_in([0b101, 0, u64(1) << 63]) == [0, 2, 191]

test "signatures get the ids that a list that's searched from the start would give" (
  pairs: List<(u8, u64)>,
) {
  var signatures = Signatures<Components>(), plain = List<(u8, u64)>()
  for pair in pairs + pairs {
    signature = [u64(pair.0), pair.1]
    expect signatures.find(signature).map(id => Int(id)) == plain.find(pair)
    id = signatures.find(signature) else { signatures.add(signature) }
    plain.push_unique(pair)
    expect plain[id] == pair and signatures.of(id) == signature
  }
}
