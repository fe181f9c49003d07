// A species as the keeper defines it: its chromosomes, its genes, and each gene's alleles.
import error
import json { Json }

pub const max_genes = 32
pub const max_alleles = 6

pub type Name = Text where is_name(it), "must be 1 to 32 lower-case letters, digits or hyphens"

// Words that can follow "with" in a description, such as "zigzag bands".
pub type Look = Text where not it.is_blank() and it.char_count() <= 80, "must be 1 to 80 characters"

// A distance along a chromosome. Each one is a 1% chance of a crossover.
pub type Centimorgans = Int where 0 <= it <= 200

// How common an allele is in the wild, next to its gene's others. It's never 0, so the notebook
// can take it that a wild moth might carry anything.
pub type WildShare = Int where 1 <= it <= 1_000

pub type HatchHours = Int where 1 <= it <= 168
pub type GeneNames = List<Name> where it.size <= max_genes
pub type Alleles = List<Allele> where 2 <= it.size <= max_alleles, "must have 2 to 6 alleles"
pub type Genes = List<Gene> where 1 <= it.size <= max_genes, "must have 1 to 32 genes"
pub type Chromosomes = List<Chromosome> where 1 <= it.size <= 32, "must have 1 to 32 chromosomes"

// While an allele shows, the genes that it `masks` don't.
pub data Allele { name: Name, look: Look, wild_share: WildShare, masks: GeneNames = [] }

// An allele is dominant over those that are listed after it.
pub data Gene { name: Name, chromosome: Name, position: Centimorgans, alleles: Alleles }

pub data Chromosome { name: Name, length: Centimorgans }

pub data Species { name: Name, hatch_hours: HatchHours, chromosomes: Chromosomes, genes: Genes }
pub Species is Json

fn is_name(text: Str) -> Bool {
  1 <= text.size <= 32 and text.bytes.all(byte => byte is 'a'..='z' | '0'..='9' | '-')
}

pub table Flaw       | advice: error.Sentence {
  repeated_name      | "That name is used twice."
  repeated_look      | "Two alleles of a gene can't look the same."
  unknown_chromosome | "There's no such chromosome."
  past_the_end       | "That's past the end of the chromosome."
  same_position      | "Two genes can't be in the same place."
  bad_mask           | "An allele can only mask genes that are listed after its own."
}

// `field` is a path in the definition, such as "genes[2].position".
pub data Flawed { field: Text, flaw: Flaw }

// Fails at the first part of the definition that doesn't fit the others.
pub fn Species.validate(self) {
  for at, chromosome in @chromosomes {
    if @chromosomes[..at].any(earlier => earlier.name == chromosome.name) {
      fail Flawed { field: "chromosomes[{at}].name", flaw: :repeated_name }
    }
  }

  for at, gene in @genes {
    if @genes[..at].any(earlier => earlier.name == gene.name) {
      fail Flawed { field: "genes[{at}].name", flaw: :repeated_name }
    }

    gene.validate_place("genes[{at}]", @chromosomes, @genes[..at])
    gene.validate_alleles("genes[{at}]", @genes[at + 1..])
  }
}

// Genes in one place could never be parted by a crossover, and the notebook counts on it that any
// two can.
fn Gene.validate_place(self, path: Str, chromosomes: [Chromosome], earlier_genes: [Gene]) {
  chromosome = chromosomes.first_where(listed => listed.name == @chromosome)
    else fail Flawed { field: "{path}.chromosome", flaw: :unknown_chromosome }
  if @position > chromosome.length {
    fail Flawed { field: "{path}.position", flaw: :past_the_end }
  }

  if earlier_genes.any(other => other.chromosome == @chromosome and other.position == @position) {
    fail Flawed { field: "{path}.position", flaw: :same_position }
  }
}

// Masks only point down the list of genes, so they can't form a circle.
fn Gene.validate_alleles(self, path: Str, later_genes: [Gene]) {
  for at, allele in @alleles {
    if @alleles[..at].any(earlier => earlier.name == allele.name) {
      fail Flawed { field: "{path}.alleles[{at}].name", flaw: :repeated_name }
    }

    // The notebook reads an allele from its look, so the player has to be able to as well.
    if @alleles[..at].any(earlier => earlier.look == allele.look) {
      fail Flawed { field: "{path}.alleles[{at}].look", flaw: :repeated_look }
    }

    if not allele.masks.all(masked => later_genes.any(gene => gene.name == masked)) {
      fail Flawed { field: "{path}.alleles[{at}].masks", flaw: :bad_mask }
    }
  }
}
