// Sets of the pairs that a moth might have at one gene. A set is a word of bits, since a notebook
// combines millions of them.
import ./genetics { Pair, Rank }

// These have one bit for each of the six alleles that a gene can have.
const each_byte: u64 = 0x0101_0101_0101
const every_seventh_bit: u64 = 0x8_1020_4081
const all_alleles = 0b11_1111

pub type AlleleSet { bits: u8 }

// There's a byte for each maternal allele, and in it a bit for each paternal one.
pub type PairSet { bits: u64 }

pub fn AlleleSet.has(self, allele: Rank) -> Bool { ((@bits >> allele) & 1) == 1 }

pub fn PairSet.has(self, pair: Pair) -> Bool {
  ((@bits >> (8 * pair.maternal + pair.paternal)) & 1) == 1
}

pub fn AlleleSet.of(allele: Rank) -> AlleleSet {
  claim every other: Rank { result.has(other) == (other == allele) }

  AlleleSet { bits: u8(1) << allele }
}

pub fn PairSet.empty() -> PairSet {
  claim every pair: Pair { not result.has(pair) }

  PairSet { bits: 0 }
}

pub fn PairSet.is_empty(self) -> Bool {
  claim if result {
    every pair: Pair { not @has(pair) }
  }

  @bits == 0
}

pub fn PairSet.union(self, other: PairSet) -> PairSet {
  claim every pair: Pair { result.has(pair) == (@has(pair) or other.has(pair)) }

  PairSet { bits: @bits | other.bits }
}

pub fn PairSet.intersection(self, other: PairSet) -> PairSet {
  claim every pair: Pair { result.has(pair) == (@has(pair) and other.has(pair)) }

  PairSet { bits: @bits & other.bits }
}

pub fn PairSet.difference(self, other: PairSet) -> PairSet {
  claim every pair: Pair { result.has(pair) == (@has(pair) and not other.has(pair)) }

  PairSet { bits: @bits & ~other.bits }
}

// The pairs of these two alleles, whichever came from the mother.
pub fn PairSet.of(one: Rank, other: Rank) -> PairSet {
  claim every pair: Pair {
    result.has(pair)
      == ((pair.maternal == one and pair.paternal == other)
        or (pair.maternal == other and pair.paternal == one))
  }

  PairSet { bits: (u64(1) << (8 * one + other)) | (u64(1) << (8 * other + one)) }
}

// The pairs whose maternal allele is `one` or `other`, and whose paternal allele is in the set.
pub fn AlleleSet.paired_with(self, one: Rank, other: Rank) -> PairSet {
  claim every pair: Pair {
    result.has(pair) == ((pair.maternal == one or pair.maternal == other) and @has(pair.paternal))
  }

  PairSet { bits: (u64(@bits) << (8 * one)) | (u64(@bits) << (8 * other)) }
}

// The paternal alleles of the pairs whose maternal allele is `one` or `other`.
pub fn PairSet.partners_of(self, one: Rank, other: Rank) -> AlleleSet {
  claim every paternal: Rank {
    result.has(paternal)
      == (@has(Pair { maternal: one, paternal }) or @has(Pair { maternal: other, paternal }))
  }

  AlleleSet { bits: u8.wrap((@bits >> (8 * one)) | (@bits >> (8 * other))) }
}

// The pairs that have at least one of these alleles.
pub fn AlleleSet.carriers(self) -> PairSet {
  claim every pair: Pair {
    result.has(pair) == (@has(pair.maternal) or @has(pair.paternal))
  }

  // One product repeats the set in every byte. The other moves its bit n to the start of byte n.
  as_paternal = u64(@bits & all_alleles) * each_byte
  as_maternal = ((u64(@bits & all_alleles) * every_seventh_bit) & each_byte) * all_alleles
  PairSet { bits: as_paternal | as_maternal }
}

// The alleles that are in at least one of these pairs.
pub fn PairSet.alleles(self) -> AlleleSet {
  claim every pair: Pair {
    if @has(pair) { result.has(pair.maternal) and result.has(pair.paternal) }
  }

  halves = @bits | (@bits >> 24)
  as_paternal = halves | (halves >> 8) | (halves >> 16)

  // The sum carries into bit 6 of each byte that isn't empty, and the product gathers those bits.
  is_used = (((@bits & (each_byte * all_alleles)) + each_byte * all_alleles) >> 6) & each_byte
  as_maternal = ((is_used *% every_seventh_bit) >> 35) & all_alleles
  AlleleSet { bits: u8.wrap(as_paternal | as_maternal) }
}
