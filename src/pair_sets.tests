import ./species { max_alleles }

fn set_of(pairs: [Pair]) -> PairSet {
  var set = PairSet.empty()
  for pair in pairs { set = set.union(PairSet.of(pair.maternal, pair.paternal)) }
  set
}

// The claims leave these two open, since a notebook that's too vague is still true.
test "a set is empty only without pairs, and has no allele beyond its pairs'" (pairs: List<Pair>) {
  set = set_of(pairs)
  expect set.is_empty() == pairs.is_empty()
  for allele in 0..max_alleles {
    expect set.alleles().has(allele) == pairs.any(pair => pair.carries(allele))
  }
}
