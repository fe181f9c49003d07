// The species and moths that several modules' tests share.
import json
import random
import ./genetics { Genome, Pair, Rank, Sex }
import ./meiosis
import ./notebook { Sighting }
import ./pedigree { Parents }
import ./species { Allele, Chromosome, Gene, Name, Species }

const emperor_file: [u8] = embed "../examples/emperor.json"

pub fn emperor_json() -> Text { emperor_file.utf8_lossy() }

pub fn emperor() -> Species {
  json.decode<Species>(emperor_file) catch _ { panic("it's valid") }
}

// An emperor's genome from words such as "ground=rose/jade", each with the maternal allele first. A
// gene that isn't named has two copies of its commonest allele.
pub fn emperor_genome(sex: Sex, words: Str) -> Genome {
  pairs = emperor().genes.map(gene => {
    if words.words().filter_map(word => word.strip_prefix("{gene.name}=")) is [given] {
      (maternal, paternal) = given.cut('/')
      return Pair { maternal: rank_of(gene, maternal), paternal: rank_of(gene, paternal else "") }
    }

    commonest = gene.alleles.find_max_by(allele => allele.wild_share) else panic("it has alleles")
    Pair { maternal: commonest, paternal: commonest }
  })

  Genome { sex, pairs }
}

fn rank_of(gene: Gene, name: Str) -> Rank {
  gene.alleles.find_where(allele => allele.name == name) else panic("there's no such allele")
}

// A valid species of up to six genes, with any number of alleles, any shares and many masks.
pub fn random_species(seed: u64) -> Species {
  var rng = random.new(seed)
  names: List<Name> = List.filled_by(rng.between(1, 6), at => "gene-{at}")
  genes = List.filled_by(names.size, at => Gene {
    name: names[at],
    chromosome: if rng.chance(0.5) { "long" } else { "short" },
    position: at,
    alleles: List.filled_by(rng.between(2, 6), rank => Allele {
      name: "allele-{rank}",
      look: "look {rank}",
      wild_share: [1, 500, 1_000][rng.below(3)],
      masks: names[at + 1..].filter(_ => rng.chance(0.3)),
    }),
  })

  chromosomes = [Chromosome { name: "long", length: 200 }, Chromosome { name: "short", length: 5 }]
  Species { name: "random", hatch_hours: 1, chromosomes, genes }
}

// Some moths' true genes, and what their breeder has seen of them.
pub data Brood { truth: List<Genome>, seen: List<Sighting> }

// Catches four moths, and then has three eggs from each couple, whatever their sex or kinship.
pub fn breed(kind: Species, couples: [(u8, u8)]) -> Brood {
  var truth = [Sex.female, :male, :female, :male][..].map(sex => genetics.wild_genome(kind, sex))
  var seen = truth.map(genome => Sighting { looks: genome.looks(kind), parents: none })
  for (one, other) in couples {
    (mother, father) = (Int(one) % truth.size, Int(other) % truth.size)
    for _ in 0..3 {
      child = meiosis.conceive(kind, truth[mother], truth[father])
      seen.push(Sighting { looks: child.looks(kind), parents: Parents { mother, father } })
      truth.push(child)
    }
  }

  Brood { truth, seen }
}
