// How two parents' chromosomes cross over and make an egg.
import ./genetics { Genome, Pair, Rank }
import ./species { Centimorgans, Chromosome, Species }

// How one chromosome is copied from a parent's two. The copy begins on one of them, and changes to
// the other just after each position in `crossovers`.
data Crossing { starts_maternal: Bool, crossovers: List<Centimorgans> }

// Whether the child has one of its mother's two copies, and one of its father's.
pub fn inherits(child: Pair, mother: Pair, father: Pair) -> Bool {
  mother.carries(child.maternal) and father.carries(child.paternal)
}

pub fn is_child_of(child: Genome, mother: Genome, father: Genome) -> Bool {
  child.pairs.size == mother.pairs.size == father.pairs.size and every at in 0..child.pairs.size {
    inherits(child.pairs[at], mother.pairs[at], father.pairs[at])
  }
}

pub fn conceive(of: Species, mother: Genome, father: Genome) -> Genome {
  require mother.pairs.size == of.genes.size, father.pairs.size == of.genes.size
  claim is_child_of(result, mother, father)

  // The same rule, in words that share no helper with the code or the store's rules.
  claim result.pairs.size == of.genes.size
  claim every at, pair in result.pairs {
    (pair.maternal == mother.pairs[at].maternal or pair.maternal == mother.pairs[at].paternal)
      and (pair.paternal == father.pairs[at].maternal or pair.paternal == father.pairs[at].paternal)
  }

  ovum = gamete(of, mother.pairs, draw_crossings(of))
  sperm = gamete(of, father.pairs, draw_crossings(of))
  Genome {
    sex: if Random.below(2) == 0 { :female } else { :male },
    pairs: List.filled_by(of.genes.size, at => Pair { maternal: ovum[at], paternal: sperm[at] }),
  }
}

// Returns one copy of each gene. `crossings` is by the chromosome's name.
fn gamete(of: Species, parent: [Pair], crossings: Map<Text, Crossing>) -> List<Rank> {
  require parent.size == of.genes.size
  claim result.size == parent.size and every at, allele in result { parent[at].carries(allele) }

  var alleles = List<Rank>()
  for at, gene in of.genes {
    crossing = crossings.get(gene.chromosome) else panic("a gene is on one of the chromosomes")
    pair = parent[at]
    alleles.push(if crossing.is_maternal_at(gene.position) { pair.maternal } else { pair.paternal })
  }

  alleles
}

fn Crossing.is_maternal_at(self, position: Centimorgans) -> Bool {
  has_changed = @crossovers.count(crossover => crossover < position) % 2 == 1
  @starts_maternal != has_changed
}

fn draw_crossings(of: Species) -> Map<Text, Crossing> {
  Map.of(of.chromosomes, chromosome => (chromosome.name, draw_crossing(chromosome)))
}

fn draw_crossing(chromosome: Chromosome) -> Crossing {
  var crossovers = List<Centimorgans>()
  for position in 0..chromosome.length {
    if Random.below(100) == 0 { crossovers.push(position) }
  }

  Crossing { starts_maternal: Random.below(2) == 0, crossovers }
}
