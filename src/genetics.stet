// What a moth carries, and which of it shows.
import ./species { Allele, Gene, Name, Species, max_alleles }

// An allele's position in its gene's list, so a lower one is dominant.
pub type Rank = Int where 0 <= it < max_alleles

// A moth's two copies of one gene.
pub data Pair { maternal: Rank, paternal: Rank }

pub type Sex = female | male

// `pairs` is in the order of the species' genes.
pub data Genome { sex: Sex, pairs: List<Pair> }

// For each gene, the allele that shows, or none if the gene is masked.
pub type Looks = List<Rank?>

pub fn Pair.dominant(self) -> Rank { min(@maternal, @paternal) }

pub fn Pair.carries(self, allele: Rank) -> Bool { @maternal == allele or @paternal == allele }

// Whether it has a pair for each of the species' genes, and only that gene's alleles in it.
pub fn Genome.is_of(self, of: Species) -> Bool {
  @pairs.size == of.genes.size and every at, pair in @pairs {
    max(pair.maternal, pair.paternal) < of.genes[at].alleles.size
  }
}

pub fn Genome.looks(self, of: Species) -> Looks {
  require @pairs.size == of.genes.size
  claim @has_looks(of, result)

  var looks = Looks(), masked = Set<Text>()
  for at, gene in of.genes {
    invariant looks.size == at
    invariant every done, shown in looks { shown is none or shown == some(@pairs[done].dominant()) }
    invariant every name: Name {
      masked.has(name) == any earlier in 0..at { hides(of.genes[earlier], looks[earlier], name) }
    }

    invariant every done in 0..at {
      (looks[done] is none) == any earlier in 0..done {
        hides(of.genes[earlier], looks[earlier], of.genes[done].name)
      }
    }

    if masked.has(gene.name) {
      looks.push(none)
    } else {
      shown = @pairs[at].dominant()
      looks.push(shown)
      masked.extend(gene.alleles[shown].masks)
    }
  }

  looks
}

// What it means to look a certain way: a gene is masked just when an allele that shows at an
// earlier gene masks it, and otherwise shows the first listed of its two alleles. This is what
// `looks` is judged by, so keep the two from sharing any code.
pub fn Genome.has_looks(self, of: Species, looks: Looks) -> Bool {
  looks.size == @pairs.size == of.genes.size and every at, pair in @pairs {
    if any earlier in 0..at { hides(of.genes[earlier], looks[earlier], of.genes[at].name) } {
      looks[at] is none
    } else {
      looks[at] is some(shown) and shown == min(pair.maternal, pair.paternal)
    }
  }
}

fn hides(gene: Gene, shown: Rank?, other_gene: Name) -> Bool {
  shown is some(rank) and rank < gene.alleles.size and gene.alleles[rank].masks.has(other_gene)
}

// Returns a sentence such as "A female with velvety wings, a russet ground and zigzag bands."
pub fn describe(of: Species, sex: Sex, looks: Looks) -> Text {
  "A {sex.name} with {describe_pattern(of, looks)}."
}

pub fn describe_pattern(of: Species, looks: Looks) -> Text {
  var phrases = List<Text>()
  for at, gene in of.genes {
    if looks[at] is some(shown) { phrases.push(gene.alleles[shown].look) }
  }

  last = phrases.pop() else panic("nothing can mask the first gene")
  if phrases.is_empty() { last } else { "{phrases.join(", ")} and {last}" }
}

// Each copy of each gene is drawn by itself, by its share in the wild.
pub fn wild_genome(of: Species, sex: Sex) -> Genome {
  claim result.sex == sex and result.pairs.size == of.genes.size
  claim every at, pair in result.pairs {
    max(pair.maternal, pair.paternal) < of.genes[at].alleles.size
  }

  var pairs = List<Pair>()
  for gene in of.genes {
    pairs.push(Pair { maternal: wild_allele(gene), paternal: wild_allele(gene) })
  }

  Genome { sex, pairs }
}

fn wild_allele(gene: Gene) -> Rank {
  allele_for_ticket(gene.alleles, Random.below(gene.alleles.sum(allele => allele.wild_share)))
}

// Each allele holds as many tickets as its wild share.
fn allele_for_ticket(alleles: [Allele], ticket: Int) -> Rank {
  var tickets_so_far = 0
  for rank, allele in alleles {
    tickets_so_far += allele.wild_share
    if ticket < tickets_so_far { return rank }
  }

  panic("a ticket is below the sum of the shares")
}
