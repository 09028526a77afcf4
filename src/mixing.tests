test "different pairs of hashes that repeat equally often are worth one trial each" {
  different = each(1, 2, 3, 43)
  for repeats in 1..=200 {
    candidates = List.filled_by(different * repeats, at => (2 * at, 2 * at + 1))
    pairs = keys.disjoint_pairs(candidates, key => u64(key % (2 * different)), 64)
    expect count_independent(pairs) == different
  }
}
