// The ways that a parent could be, and what those mean for an egg at one gene. Like the notebook,
// it's given only what one player has seen.
import ./genetics { Genome, Pair, Rank }
import ./notebook { Entry, Sighting }
import ./pedigree { Position }
import ./species { Species }

// For each gene, the pairs that a moth might have. Any choice of one for each gene is a way that it
// could be, with all of the maternal alleles on one side of its chromosomes.
pub type Ways = List<List<Pair>>

pub fn ways_to_be(of: Species, seen: [Sighting], moth: Position) -> Ways {
  require moth < seen.size
  claim result.size == of.genes.size

  // The way that the moth really is can't be left out.
  claim every truth: List<Genome> {
    if notebook.could_be(truth, of, seen) {
      every gene, pairs in result { pairs.has(truth[moth].pairs[gene]) }
    }
  }

  parents = seen[moth].parents
    else return notebook.entries(of, seen, [moth]).map(column => either_way_around(column[0]))

  notebook.entries(of, seen, [moth, parents.mother, parents.father]).map(column => {
    (own, mother, father) = (column[0], column[1], column[2])
    either_way_around(own).filter(pair => {
      mother.verdicts[pair.maternal] != :cannot and father.verdicts[pair.paternal] != :cannot
    })
  })
}

// An entry may know which allele came from which parent, but its page doesn't say. A forecast goes
// by the page.
fn either_way_around(entry: Entry) -> List<Pair> {
  claim every pair: Pair {
    if entry.pairs.has(pair) and max(pair.maternal, pair.paternal) < entry.verdicts.size {
      result.has(pair)
    }
  }

  var pairs = List<Pair>()
  for maternal in 0..entry.verdicts.size {
    for paternal in 0..entry.verdicts.size {
      invariant every done: Pair {
        if entry.pairs.has(done)
            and done.paternal < entry.verdicts.size
            and (done.maternal < maternal
              or (done.maternal == maternal and done.paternal < paternal)) {
          pairs.has(done)
        }
      }

      pair = Pair { maternal, paternal }
      if entry.pairs.has(pair) or entry.pairs.has(Pair { maternal: paternal, paternal: maternal }) {
        pairs.push(pair)
      }
    }
  }

  pairs
}

// The lowest and the highest that a chance could be.
pub data Range { least: F64, most: F64 }

// The four pairs that an egg could get, which are equally likely. Bit 1 of the position is set if
// it has its mother's paternal copy, and bit 0 if it has its father's.
pub fn eggs_of(mother: Pair, father: Pair) -> [Pair; 4] {
  [
    Pair { maternal: mother.maternal, paternal: father.maternal },
    Pair { maternal: mother.maternal, paternal: father.paternal },
    Pair { maternal: mother.paternal, paternal: father.maternal },
    Pair { maternal: mother.paternal, paternal: father.paternal },
  ]
}

// The chance that the allele is an egg's dominant copy.
pub fn of_dominance(mothers: [Pair], fathers: [Pair], allele: Rank) -> Range {
  claim every mother in mothers {
    every father in fathers { result.has_quarters(quarters(mother, father, allele)) }
  }

  var least: Quarters = 4, most: Quarters = 0
  for at, mother in mothers {
    invariant every done in mothers[..at] {
      every father in fathers { least <= quarters(done, father, allele) <= most }
    }

    for father in fathers {
      count = eggs_of(mother, father).count(egg => egg.dominant() == allele)
      least = min(least, count)
      most = max(most, count)
    }
  }

  Range.of_quarters(least, most)
}

type Quarters = Int where 0 <= it <= 4

fn Range.of_quarters(least: Quarters, most: Quarters) -> Range {
  claim every count in least..=most { result.has_quarters(count) }

  Range { least: F64(least) / 4.0, most: F64(most) / 4.0 }
}

pub spec fn Range.has_quarters(self, count: Int) -> Bool {
  0 <= count <= 4 and @least <= [0.0, 0.25, 0.5, 0.75, 1.0][count] <= @most
}

// In how many quarters of these parents' eggs the allele is the dominant copy. This is what
// `of_dominance` is judged by, so keep the two from sharing any code.
pub spec fn quarters(mother: Pair, father: Pair, allele: Rank) -> Int {
  one_if(min(mother.maternal, father.maternal) == allele)
    + one_if(min(mother.maternal, father.paternal) == allele)
    + one_if(min(mother.paternal, father.maternal) == allele)
    + one_if(min(mother.paternal, father.paternal) == allele)
}

spec fn one_if(is_so: Bool) -> Int {
  if is_so { 1 } else { 0 }
}

// The chance that at least one of so many eggs has what each has with this chance.
pub fn Range.of_any(self, eggs: Int) -> Range {
  Range { least: at_least_once(@least, eggs), most: at_least_once(@most, eggs) }
}

// This adds up the chances that each try is the first to succeed. 1 - (1 - chance)^tries would lose
// the digits of a tiny chance.
fn at_least_once(chance: F64, tries: Int) -> F64 {
  var sum = 0.0
  for failures in 0..tries { sum += chance * (1.0 - chance).powi(failures) }
  sum
}

// To six significant digits. Twelve come first, which drops the error of the arithmetic. Otherwise
// two equal chances that end in a 5 might round apart.
pub fn Range.rounded(self) -> Range {
  Range { least: to_digits(to_digits(@least, 12), 6), most: to_digits(to_digits(@most, 12), 6) }
}

fn to_digits(chance: F64, count: Int) -> F64 {
  (digits, exponent) = chance.decimal_digits() else panic("a chance is a finite number")
  extra = "{digits}".size - count
  if extra <= 0 { return chance }
  unit = Int(10).pow(extra)
  F64.from_decimal((digits + unit / 2) / unit, exponent + extra)
}
