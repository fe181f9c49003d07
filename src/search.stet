// Finds the moths whose notebook pages meet a filter. Like the notebook, it's given only what one
// player has seen.
import ./genetics { Sex }
import ./notebook { Entry, GeneNotes, Sighting, Verdict }
import ./pedigree { Position }
import ./species { Species }
import ./traits { Trait }

pub data Filter {
  sex: Sex? = none,
  shows: List<Trait> = [],
  must_carry: List<Trait> = [],
  could_carry: List<Trait> = [],
}

pub data Candidate { moth: Position, sex: Sex }

// `moths` has all the matches among the first `examined` candidates.
pub data Found { moths: List<Position>, examined: Size }

// How much work one reply may start, in `work_on`'s units. It's enough to try all ten pairs of one
// gene on 800 of 2,000 emperors, and takes about 0.3 s in the slowest notebook.
pub const work_per_reply = 16_000_000

// Goes through the candidates in order. It stops before a match that's over the limit, or once it
// has used up the budget, which also pays for the matches' pages.
pub fn find(
  of: Species,
  seen: [Sighting],
  filter: Filter,
  candidates: [Candidate],
  limit: Int,
  budget: Int,
) -> Found {
  require filter.is_of(of)
  claim result.examined <= candidates.size

  // It finds just the matches among the candidates that it examined.
  claim every moth in result.moths {
    any it in candidates[..result.examined] { it.moth == moth and matches(of, seen, filter, it) }
  }

  claim every it in candidates[..result.examined] {
    if matches(of, seen, filter, it) { result.moths.has(it.moth) }
  }

  // So going on from each stop comes to an end.
  claim if candidates.size > 0 and limit > 0 and budget > 0 { result.examined > 0 }

  genes = filter.carried_genes(of)
  notes = genes.map(gene => GeneNotes(of, seen, gene))
  var moths = List<Position>(), work = 0
  for examined, Candidate { moth, sex } in candidates {
    invariant examined > 0 or (work == 0 and moths.is_empty())
    invariant every found in moths {
      any it in candidates[..examined] { it.moth == found and matches(of, seen, filter, it) }
    }

    invariant every it in candidates[..examined] {
      if matches(of, seen, filter, it) { moths.has(it.moth) }
    }

    if work >= budget { return Found { moths, examined } }
    if not filter.fits_looks(sex, seen[moth]) { continue }

    var fits = true
    for at, gene in genes {
      invariant fits and every done in genes[..at] {
        filter.fits_entry(done, GeneNotes(of, seen, done).entry(moth))
      }

      work += work_on(of, seen, moth, gene)
      fits = filter.fits_entry(gene, notes[at].entry(moth))
      if not fits { break }
    }

    if not fits { continue }
    prove every item in filter.must_carry { verdict(of, seen, moth, item) is some(:must) }
    prove every item in filter.could_carry { verdict(of, seen, moth, item) is some(:must | :might) }
    prove matches(of, seen, filter, candidates[examined])
    if moths.size == limit { return Found { moths, examined } }
    moths.push(moth)
    for gene in 0..of.genes.size { work += work_on(of, seen, moth, gene) }
  }

  Found { moths, examined: candidates.size }
}

// Whether the moth's page meets every item. `find` is judged by this, so keep the two from sharing
// any code.
spec fn matches(of: Species, seen: [Sighting], filter: Filter, it: Candidate) -> Bool {
  (filter.sex else it.sex) == it.sex
    and (every item in filter.shows {
      seen.get(it.moth)?.looks.get(item.gene) == some(some(item.allele))
    })
    and (every item in filter.must_carry { verdict(of, seen, it.moth, item) is some(:must) })
    and every item in filter.could_carry {
      verdict(of, seen, it.moth, item) is some(:must | :might)
    }
}

fn verdict(of: Species, seen: [Sighting], moth: Position, item: Trait) -> Verdict? {
  GeneNotes(of, seen, item.gene).entry(moth).verdicts.get(item.allele)
}

fn Filter.is_of(self, of: Species) -> Bool {
  @must_carry.all(it => it.gene < of.genes.size) and @could_carry.all(it => it.gene < of.genes.size)
}

// For one entry, the notebook may suppose each pair that fits the moth's looks, and follow it
// through every other moth.
fn work_on(of: Species, seen: [Sighting], moth: Position, gene: Size) -> Int {
  alleles = of.genes[gene].alleles.size
  pairs = if seen[moth].looks[gene] is some(shown) {
    alleles - shown
  } else {
    alleles * (alleles + 1) / 2
  }

  pairs * seen.size
}

fn Filter.fits_looks(self, sex: Sex, sighting: Sighting) -> Bool {
  (@sex is none or @sex == some(sex))
    and @shows.all(shown => sighting.looks[shown.gene] == some(shown.allele))
}

// The genes whose entries are needed.
fn Filter.carried_genes(self, of: Species) -> List<Size> {
  claim every gene in result { gene < of.genes.size }
  claim every it in @must_carry { it.gene >= of.genes.size or result.has(it.gene) }
  claim every it in @could_carry { it.gene >= of.genes.size or result.has(it.gene) }

  List.filled_by(of.genes.size, gene => Size(gene)).filter(gene => {
    @must_carry.any(it => it.gene == gene) or @could_carry.any(it => it.gene == gene)
  })
}

fn Filter.fits_entry(self, gene: Size, entry: Entry) -> Bool {
  @must_carry.all(it => it.gene != gene or entry.verdicts[it.allele] == :must)
    and @could_carry.all(it => it.gene != gene or entry.verdicts[it.allele] != :cannot)
}
