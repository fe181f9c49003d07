// The ways that a parent could be, and what those mean for an egg at one gene. Like the notebook,
// it's given only what one player has seen.
import ./genetics { Genome, Pair, Rank }
import ./notebook { Entry, Sighting }
import ./species { Species }

// For each gene, the pairs that a moth might have. Any choice of one for each gene is a way that it
// could be, with all of the maternal alleles on one side of its chromosomes.
pub type Ways = List<List<Pair>>

pub fn ways_to_be(of: Species, seen: [Sighting], moth: Size) -> Ways {
  parents = seen[moth].parents
    else return notebook.entries(of, seen, [moth]).map(column => either_way_around(column[0]))

  notebook.entries(of, seen, [moth, parents.mother, parents.father]).map(column => {
    (own, mother, father) = (column[0], column[1], column[2])
    either_way_around(own).filter(pair => {
      mother.verdicts[pair.maternal] != :cannot and father.verdicts[pair.paternal] != :cannot
    })
  })
}

// An entry may know which allele came from which parent, but its page doesn't say. A forecast goes
// by the page.
fn either_way_around(entry: Entry) -> List<Pair> {
  var pairs = List<Pair>()
  for maternal in 0..entry.verdicts.size {
    for paternal in 0..entry.verdicts.size {
      pair = Pair { maternal, paternal }
      if entry.pairs.has(pair) or entry.pairs.has(Pair { maternal: paternal, paternal: maternal }) {
        pairs.push(pair)
      }
    }
  }

  pairs
}

// The lowest and the highest that a chance could be.
pub data Range { least: F64, most: F64 }

// The four pairs that an egg could get, which are equally likely. Bit 1 of the position is set if
// it has its mother's paternal copy, and bit 0 if it has its father's.
pub fn eggs_of(mother: Pair, father: Pair) -> [Pair; 4] {
  [
    Pair { maternal: mother.maternal, paternal: father.maternal },
    Pair { maternal: mother.maternal, paternal: father.paternal },
    Pair { maternal: mother.paternal, paternal: father.maternal },
    Pair { maternal: mother.paternal, paternal: father.paternal },
  ]
}

// The chance that the allele is an egg's dominant copy.
pub fn of_dominance(mothers: [Pair], fathers: [Pair], allele: Rank) -> Range {
  var least = 4, most = 0
  for mother in mothers {
    for father in fathers {
      quarters = eggs_of(mother, father).count(egg => egg.dominant() == allele)
      least = min(least, quarters)
      most = max(most, quarters)
    }
  }

  Range { least: F64(least) / 4.0, most: F64(most) / 4.0 }
}

// The chance that at least one of so many eggs has what each has with this chance.
pub fn Range.of_any(self, eggs: Int) -> Range {
  Range { least: at_least_once(@least, eggs), most: at_least_once(@most, eggs) }
}

// This adds up the chances that each try is the first to succeed. 1 - (1 - chance)^tries would lose
// the digits of a tiny chance.
fn at_least_once(chance: F64, tries: Int) -> F64 {
  var sum = 0.0
  for failures in 0..tries { sum += chance * (1.0 - chance).powi(failures) }
  sum
}

// To six significant digits. Twelve come first, which drops the error of the arithmetic. Otherwise
// two equal chances that end in a 5 might round apart.
pub fn Range.rounded(self) -> Range {
  Range { least: to_digits(to_digits(@least, 12), 6), most: to_digits(to_digits(@most, 12), 6) }
}

fn to_digits(chance: F64, count: Int) -> F64 {
  (digits, exponent) = chance.decimal_digits() else panic("a chance is a finite number")
  extra = "{digits}".size - count
  if extra <= 0 { return chance }
  unit = Int(10).pow(extra)
  F64.from_decimal((digits + unit / 2) / unit, exponent + extra)
}
