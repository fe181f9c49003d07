// The traits that a player wants a hatchling to show.
import error
import ./genetics { Looks }
import ./species { Gene, Species }
import ./traits { Trait }

const max_per_chromosome = 6

// `looks` has the wanted allele of each gene that's named. Nothing can mask those in an egg that
// has them all as its dominant copies, so that's just when it shows them.
pub type Want {
  pub readonly looks: Looks,

  // Whether it names or masks every gene.
  pub readonly is_whole_pattern: Bool,
}

pub fn Want.new(of: Species, list: [Trait]) -> Want {
  var looks: Looks = List.filled(of.genes.size, none)
  for Trait { gene, allele } in list {
    if looks[gene] is not none { fail bad_want("It names {of.genes[gene].name} twice.") }
    looks[gene] = allele
  }

  for chromosome in of.chromosomes {
    if list.count(it => of.genes[it.gene].chromosome == chromosome.name) > max_per_chromosome {
      fail bad_want("It names over {max_per_chromosome} genes of chromosome {chromosome.name}.")
    }
  }

  var is_whole_pattern = true
  for at, gene in of.genes {
    masker = list.first_where(it => of.genes[it.gene].alleles[it.allele].masks.has(gene.name))
    if looks[at] is not none and masker is some(it) {
      fail bad_want("It names {gene.name}, which its own {of.genes[it.gene].name} masks.")
    }

    if looks[at] is none and masker is none {
      is_whole_pattern = false
      if list.first_where(it => could_mask(gene, of.genes[it.gene])) is some(it) {
        fail bad_want("It needs {gene.name}, which could mask {of.genes[it.gene].name}.")
      }
    }
  }

  Want { looks, is_whole_pattern }
}

fn could_mask(gene: Gene, other: Gene) -> Bool {
  gene.alleles.any(allele => allele.masks.has(other.name))
}

// A message only has names from the species' definition, which anyone may read.
fn bad_want(message: LogLine) -> error.Error {
  error.with_field(error.bad_request(error.any_text(message), code: "bad_want"), "want")
}
