// Finds the moths whose notebook pages meet a filter. Like the notebook, it's given only what one
// player has seen.
import ./genetics { Sex }
import ./notebook { Entry, GeneNotes, Sighting }
import ./species { Species }
import ./traits { Trait }

pub data Filter {
  sex: Sex? = none,
  shows: List<Trait> = [],
  must_carry: List<Trait> = [],
  could_carry: List<Trait> = [],
}

// `moth` is a position among the sightings.
pub data Candidate { moth: Size, sex: Sex }

// `moths` has all the matches among the first `examined` candidates.
pub data Found { moths: List<Size>, examined: Size }

// Goes through the candidates in order, and stops before a match that's over the limit.
pub fn find(
  of: Species,
  seen: [Sighting],
  filter: Filter,
  candidates: [Candidate],
  limit: Int,
) -> Found {
  genes = filter.carried_genes(of)
  notes = genes.map(gene => GeneNotes(of, seen, gene))
  var moths = List<Size>()
  for examined, candidate in candidates {
    if not filter.fits_looks(candidate.sex, seen[candidate.moth]) { continue }
    if any at, gene in genes { not filter.fits_entry(gene, notes[at].entry(candidate.moth)) } {
      continue
    }

    if moths.size == limit { return Found { moths, examined } }
    moths.push(candidate.moth)
  }

  Found { moths, examined: candidates.size }
}

fn Filter.fits_looks(self, sex: Sex, sighting: Sighting) -> Bool {
  (@sex is none or @sex == some(sex))
    and @shows.all(shown => sighting.looks[shown.gene] == some(shown.allele))
}

// The genes whose entries are needed.
fn Filter.carried_genes(self, of: Species) -> List<Size> {
  List.filled_by(of.genes.size, gene => Size(gene)).filter(gene => {
    @must_carry.any(it => it.gene == gene) or @could_carry.any(it => it.gene == gene)
  })
}

fn Filter.fits_entry(self, gene: Size, entry: Entry) -> Bool {
  @must_carry.all(it => it.gene != gene or entry.verdicts[it.allele] == :must)
    and @could_carry.all(it => it.gene != gene or entry.verdicts[it.allele] != :cannot)
}
