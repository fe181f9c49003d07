// What a player's sightings prove about their moths' genes. It's worked out afresh from the
// sightings each time, and is given no genome, so it can't know more than the player could.
import ./deduction { could_show }
import ./genetics { Genome, Looks, Pair, Rank }
import ./meiosis { inherits }
import ./pair_sets { AlleleSet, PairSet }
import ./pedigree { Parents, Pedigree, Position }
import ./species { Species }

// One moth, as a player saw it. `parents` is none unless that player bred it.
pub data Sighting { looks: Looks, parents: Parents? }

// Whether a moth carries an allele.
pub type Verdict = must | might | cannot

// What's known of one gene of one moth. There's a verdict for each of the gene's alleles.
pub data Entry { pairs: PairSet, verdicts: List<Verdict> }

// Whether the moths could really have these genomes: each would look as it did, and each that was
// bred has a copy of every gene from either parent.
pub spec fn could_be(truth: [Genome], of: Species, seen: [Sighting]) -> Bool {
  truth.size == seen.size
    and (every genome in truth { genome.pairs.size == of.genes.size })
    and every moth, sighting in seen {
      sighting.looks.size == of.genes.size and every gene, pair in truth[moth].pairs {
        could_show(pair, sighting.looks[gene], of.genes[gene].alleles.size)
          and if sighting.parents is some(Parents { mother, father }) {
            mother < truth.size
              and father < truth.size
              and inherits(pair, truth[mother].pairs[gene], truth[father].pairs[gene])
          } else {
            true
          }
      }
    }
}

pub spec fn Entry.is_true_of(self, pair: Pair) -> Bool {
  @pairs.has(pair) and every allele, verdict in @verdicts {
    match verdict {
      :must => allele == pair.maternal or allele == pair.paternal
      :cannot => allele != pair.maternal and allele != pair.paternal
      :might => true
    }
  }
}

// Returns a list for each gene, with an entry for each of the `wanted` moths.
pub fn entries(of: Species, seen: [Sighting], wanted: [Position]) -> List<List<Entry>> {
  require every moth in wanted { moth < seen.size }
  claim result.size == of.genes.size and every column in result { column.size == wanted.size }
  claim every gene, column in result {
    every entry in column { entry.verdicts.size == of.genes[gene].alleles.size }
  }

  // A search works out one entry at a time, and relies on getting the same.
  claim every gene, column in result {
    every at, moth in wanted { column[at] == GeneNotes(of, seen, gene).entry(moth) }
  }

  // The notebook never rules out a moth's true genes. Nor does it rule out any others that would
  // have given the same sightings, so it says only what those prove.
  claim every truth: List<Genome> {
    if could_be(truth, of, seen) {
      every gene, column in result {
        every at, moth in wanted { column[at].is_true_of(truth[moth].pairs[gene]) }
      }
    }
  }

  List.filled_by(of.genes.size, gene => entries_for_gene(of, seen, wanted, gene))
}

fn entries_for_gene(of: Species, seen: [Sighting], wanted: [Position], gene: Size) -> List<Entry> {
  require gene < of.genes.size, every moth in wanted { moth < seen.size }
  claim result.size == wanted.size
  claim every entry in result { entry.verdicts.size == of.genes[gene].alleles.size }
  claim every at, moth in wanted { result[at] == GeneNotes(of, seen, gene).entry(moth) }
  claim every truth: List<Genome> {
    if could_be(truth, of, seen) {
      every at, moth in wanted { result[at].is_true_of(truth[moth].pairs[gene]) }
    }
  }

  notes = GeneNotes(of, seen, gene)
  wanted.map(moth => notes.entry(moth))
}

// The part of the work on one gene that all of the moths share.
pub type GeneNotes { allele_count: deduction.AlleleCount, tree: Pedigree, possible: List<PairSet> }

pub fn GeneNotes.new(of: Species, seen: [Sighting], gene: Size) -> GeneNotes {
  require gene < of.genes.size
  claim result.allele_count == of.genes[gene].alleles.size
  claim every truth: List<Genome> {
    if could_be(truth, of, seen) {
      deduction.allows(result.possible, pairs_at(truth, gene))
        and deduction.explains_all(pairs_at(truth, gene), result.tree)
    }
  }

  allele_count = of.genes[gene].alleles.size
  tree = Pedigree(seen.map(sighting => sighting.parents))
  shown = seen.map(sighting => sighting.looks[gene])
  possible = deduction.possible_pairs(shown, allele_count, tree)
    else panic("the moths' true genes explain what was seen")
  prove every truth: List<Genome> {
    if could_be(truth, of, seen) {
      deduction.fits(pairs_at(truth, gene), shown, allele_count)
        and deduction.explains_all(pairs_at(truth, gene), tree)
    }
  }

  GeneNotes { allele_count, tree, possible }
}

pub fn GeneNotes.entry(self, moth: Position) -> Entry {
  Entry(deduction.by_supposing(@possible, @tree, moth), @allele_count)
}

spec fn pairs_at(truth: [Genome], gene: Size) -> [Pair] {
  truth.map(genome => genome.pairs.get(gene) else Pair { maternal: 0, paternal: 0 })
}

fn Entry.new(pairs: PairSet, allele_count: deduction.AlleleCount) -> Entry {
  claim every pair: Pair {
    if pairs.has(pair) { result.is_true_of(pair) }
  }

  Entry { pairs, verdicts: List.filled_by(allele_count, allele => verdict_on(allele, pairs)) }
}

fn verdict_on(allele: Rank, pairs: PairSet) -> Verdict {
  claim every pair: Pair {
    if pairs.has(pair) {
      if pair.carries(allele) { result != :cannot } else { result != :must }
    }
  }

  carriers = AlleleSet.of(allele).carriers()
  if pairs.intersection(carriers).is_empty() {
    :cannot
  } else if pairs.difference(carriers).is_empty() {
    :must
  } else {
    :might
  }
}
