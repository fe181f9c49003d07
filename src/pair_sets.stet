// Sets of the pairs that a moth might have at one gene. A set is a word of bits, since a notebook
// combines millions of them.
import ./genetics { Pair, Rank }
import ./species { max_alleles }

pub type AlleleSet { bits: u8 }

// There's a byte for each maternal allele, and in it a bit for each paternal one.
pub type PairSet { bits: u64 }

pub fn AlleleSet.has(self, allele: Rank) -> Bool { ((@bits >> allele) & 1) == 1 }

pub fn PairSet.has(self, pair: Pair) -> Bool {
  ((@bits >> (8 * pair.maternal + pair.paternal)) & 1) == 1
}

pub fn AlleleSet.of(allele: Rank) -> AlleleSet {
  claim every other: Rank { result.has(other) == (other == allele) }

  AlleleSet { bits: u8(1) << allele }
}

pub fn PairSet.empty() -> PairSet {
  claim every pair: Pair { not result.has(pair) }

  PairSet { bits: 0 }
}

pub fn PairSet.is_empty(self) -> Bool {
  claim if result {
    every pair: Pair { not @has(pair) }
  }

  @bits == 0
}

pub fn PairSet.union(self, other: PairSet) -> PairSet {
  claim every pair: Pair { result.has(pair) == (@has(pair) or other.has(pair)) }

  PairSet { bits: @bits | other.bits }
}

pub fn PairSet.intersection(self, other: PairSet) -> PairSet {
  claim every pair: Pair { result.has(pair) == (@has(pair) and other.has(pair)) }

  PairSet { bits: @bits & other.bits }
}

pub fn PairSet.difference(self, other: PairSet) -> PairSet {
  claim every pair: Pair { result.has(pair) == (@has(pair) and not other.has(pair)) }

  PairSet { bits: @bits & ~other.bits }
}

// The pairs of these two alleles, whichever came from the mother.
pub fn PairSet.of(one: Rank, other: Rank) -> PairSet {
  claim every pair: Pair {
    result.has(pair)
      == ((pair.maternal == one and pair.paternal == other)
        or (pair.maternal == other and pair.paternal == one))
  }

  PairSet { bits: (u64(1) << (8 * one + other)) | (u64(1) << (8 * other + one)) }
}

// The pairs whose maternal allele is `one` or `other`, and whose paternal allele is in the set.
pub fn AlleleSet.paired_with(self, one: Rank, other: Rank) -> PairSet {
  claim every pair: Pair {
    result.has(pair) == ((pair.maternal == one or pair.maternal == other) and @has(pair.paternal))
  }

  PairSet { bits: (u64(@bits) << (8 * one)) | (u64(@bits) << (8 * other)) }
}

// The paternal alleles of the pairs whose maternal allele is `one` or `other`.
pub fn PairSet.partners_of(self, one: Rank, other: Rank) -> AlleleSet {
  claim every paternal: Rank {
    result.has(paternal)
      == (@has(Pair { maternal: one, paternal }) or @has(Pair { maternal: other, paternal }))
  }

  AlleleSet { bits: u8.wrap((@bits >> (8 * one)) | (@bits >> (8 * other))) }
}

// The pairs that have at least one of these alleles.
pub fn AlleleSet.carriers(self) -> PairSet {
  claim every pair: Pair {
    result.has(pair) == (@has(pair.maternal) or @has(pair.paternal))
  }

  var bits = u64(@bits) * 0x0101_0101_0101
  for maternal in 0..max_alleles {
    invariant every pair: Pair {
      PairSet { bits }.has(pair)
        == ((pair.maternal < maternal and @has(pair.maternal)) or @has(pair.paternal))
    }

    if @has(maternal) { bits |= u64(0x3f) << (8 * maternal) }
  }

  PairSet { bits }
}

// The alleles that are in at least one of these pairs.
pub fn PairSet.alleles(self) -> AlleleSet {
  claim every pair: Pair {
    if @has(pair) { result.has(pair.maternal) and result.has(pair.paternal) }
  }

  var bits: u8 = 0
  for maternal in 0..max_alleles {
    invariant every pair: Pair {
      if pair.maternal < maternal and @has(pair) {
        AlleleSet { bits }.has(pair.maternal) and AlleleSet { bits }.has(pair.paternal)
      }
    }

    partners = u8.wrap(@bits >> (8 * maternal))
    if partners != 0 { bits |= partners | (u8(1) << maternal) }
  }

  AlleleSet { bits }
}
