import random
import ./genetics { Rank }
import ./pedigree { Parents }
import ./samples { Brood, breed, emperor, emperor_genome, random_species }

fn random_traits(of: Species, edit rng: random.Rng) -> List<Trait> {
  var list = List<Trait>()
  while rng.chance(0.4) {
    gene = rng.below(of.genes.size)
    list.push(Trait { gene, allele: rng.below(of.genes[gene].alleles.size) })
  }

  list
}

fn random_filter(of: Species, seed: u64) -> Filter {
  var rng = random.new(seed)
  sexes: [Sex?; 4] = [none, none, :female, :male]
  Filter {
    sex: sexes[rng.below(4)],
    shows: random_traits(of, edit rng),
    must_carry: random_traits(of, edit rng),
    could_carry: random_traits(of, edit rng),
  }
}

// The model: works out the moth's whole page, and reads each item from it.
fn page_matches(of: Species, seen: [Sighting], filter: Filter, candidate: Candidate) -> Bool {
  page = notebook.entries(of, seen, [candidate.moth]).map(column => column[0].verdicts)
  (filter.sex else candidate.sex) == candidate.sex
    and filter.shows.all(it => seen[candidate.moth].looks[it.gene] == some(it.allele))
    and filter.must_carry.all(it => page[it.gene][it.allele] is :must)
    and filter.could_carry.all(it => page[it.gene][it.allele] is :must | :might)
}

test "going on from each stop finds each match once" (seed: u64, couples: List<(u8, u8)>) {
  kind = each(emperor(), random_species(seed))
  Brood { truth, seen } = breed(kind, couples.first_items(8))
  candidates = List.filled_by(seen.size, moth => Candidate { moth, sex: truth[moth].sex })
  filter = random_filter(kind, seed)
  (limit, budget) = each((1, work_per_reply), (10, work_per_reply), (10, 1), (2, 500))

  var moths = List<Position>(), from = 0
  while from < candidates.size {
    found = find(kind, seen, filter, candidates[from..], limit, budget)
    expect found.moths.size <= limit and found.examined > 0
    moths.extend(found.moths)
    from += found.examined
  }

  expect moths == candidates.filter(it => page_matches(kind, seen, filter, it)).map(it => it.moth)
}

// This is the inbred family of deduction.tests, whose first moth has alleles 0 and 2.
test "a search finds what only supposing each pair can prove" {
  bands_only = Species { ..emperor(), genes: [emperor().genes[2]] }
  wild: List<Rank> = [0, 0, 2]
  bred: List<(Rank, Position, Position)> = [(1, 2, 1), (0, 0, 1), (0, 0, 1), (0, 4, 5), (2, 2, 6)]
  seen = wild.map(shown => Sighting { looks: [shown], parents: none })
    + bred.map(((shown, mother, father)) => {
      Sighting { looks: [shown], parents: Parents { mother, father } }
    })

  first = [Candidate { moth: 0, sex: :female }]
  (zigzag, marbled) = (Trait { gene: 0, allele: 1 }, Trait { gene: 0, allele: 2 })
  expect find(bands_only, seen, Filter { must_carry: [marbled] }, first, 1, work_per_reply).moths
    == [0]
  expect find(bands_only, seen, Filter { could_carry: [zigzag] }, first, 1, work_per_reply).moths
    == []
}

// A ghost's ground could be any of ten pairs, which is the most that an emperor's gene can.
test "a search on one gene gets through a third of 2,000 emperors, at the least" {
  looks = emperor_genome(:female, "veil=ghost/ghost").looks(emperor())
  seen = List.filled(2_000, Sighting { looks, parents: none })
  candidates = List.filled_by(seen.size, moth => Candidate { moth, sex: :female })
  filter = Filter { must_carry: [Trait { gene: 1, allele: 3 }] }
  expect find(emperor(), seen, filter, candidates, 10, work_per_reply)
    == Found { moths: [], examined: 800 }
}
