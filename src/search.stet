// Finds the moths whose notebook pages meet a filter. Like the notebook, it's given only what one
// player has seen.
import ./genetics { Sex }
import ./notebook { Sighting }
import ./traits { Trait }

pub data Filter { sex: Sex? = none, shows: List<Trait> = [] }

// `moth` is a position among the sightings.
pub data Candidate { moth: Size, sex: Sex }

// `moths` has all the matches among the first `examined` candidates.
pub data Found { moths: List<Size>, examined: Size }

// Goes through the candidates in order, and stops before a match that's over the limit.
pub fn find(seen: [Sighting], filter: Filter, candidates: [Candidate], limit: Int) -> Found {
  var moths = List<Size>()
  for examined, candidate in candidates {
    if not filter.fits_looks(candidate.sex, seen[candidate.moth]) { continue }
    if moths.size == limit { return Found { moths, examined } }
    moths.push(candidate.moth)
  }

  Found { moths, examined: candidates.size }
}

fn Filter.fits_looks(self, sex: Sex, sighting: Sighting) -> Bool {
  (@sex is none or @sex == some(sex))
    and @shows.all(shown => sighting.looks[shown.gene] == some(shown.allele))
}
