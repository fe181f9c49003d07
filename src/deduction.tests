// The deductions are proved to be true. These tests are about whether they go far enough.
import random
import ./pedigree { Parents }

// Two alleles, the dominant one first.
type Genotype = (Rank, Rank)

// What's been seen of one gene. Parents are listed before their children.
data Seen { allele_count: AlleleCount, shown: List<Rank?> = [], parentage: List<Parents?> = [] }

fn Seen.add(edit self, shown: Rank?, parents: (Size, Size)? = none) {
  @shown.push(shown)
  @parentage.push(parents.map(((mother, father)) => Parents { mother, father }))
}

fn Seen.genotypes(self) -> List<Genotype> {
  var all = List<Genotype>()
  for one in 0..@allele_count {
    for other in one..@allele_count { all.push((one, other)) }
  }

  all
}

fn Seen.deduced(self) -> List<List<Genotype>> {
  tree = Pedigree(@parentage)
  possible = possible_pairs(@shown, @allele_count, tree) else panic("impossible")
  List.filled_by(possible.size, moth => {
    pairs = by_supposing(possible, tree, moth)
    @genotypes().filter(((one, other)) => {
      pairs.has(Pair { maternal: one, paternal: other })
        or pairs.has(Pair { maternal: other, paternal: one })
    })
  })
}

// The model: tries every way to give the moths genes, and lists what each has in one that works.
fn Seen.by_trying_everything(self) -> List<List<Genotype>> {
  var found = List.filled(@shown.size, List<Genotype>()), chosen = List<Genotype>()
  @try_the_rest(edit chosen, edit found)
  found.map(genotypes => genotypes.sorted())
}

fn Seen.try_the_rest(self, edit chosen: List<Genotype>, edit found: List<List<Genotype>>) {
  moth = chosen.size
  if moth == @shown.size {
    for at, genotype in chosen { _ = found[at].push_unique(genotype) }
    return
  }

  for genotype in @genotypes() {
    if @shown[moth] is some(allele) and allele != genotype.0 { continue }
    if @parentage[moth] is some(parents)
        and not punnett_square(chosen[parents.mother], chosen[parents.father]).has(genotype) {
      continue
    }

    chosen.push(genotype)
    @try_the_rest(edit chosen, edit found)
    _ = chosen.pop()
  }
}

fn punnett_square(mother: Genotype, father: Genotype) -> List<Genotype> {
  [(mother.0, father.0), (mother.0, father.1), (mother.1, father.0), (mother.1, father.1)].map(
    ((one, other)) => (min(one, other), max(one, other))
  )
}

// Breeds a few small clutches. Each has one parent from the moths so far, and one that's newly
// caught.
fn random_breeding(seed: u64) -> Seen {
  var rng = random.new(seed)
  var seen = Seen { allele_count: 2 + rng.below(3) }, truth = List<Genotype>()
  truth.push(rng.choice(seen.genotypes()) else panic("there are some"))
  seen.add(truth[0].0)
  while truth.size < 7 {
    (mother, father) = (rng.below(truth.size), truth.size)
    truth.push(rng.choice(seen.genotypes()) else panic("there are some"))
    seen.add(if rng.chance(0.25) { none } else { truth[father].0 })

    for _ in 0..rng.between(1, 3) {
      child = punnett_square(truth[mother], truth[father])[rng.below(4)]
      truth.push(child)
      seen.add(if rng.chance(0.25) { none } else { child.0 }, (mother, father))
    }
  }

  seen
}

// Catches three moths, and then pairs any two, however closely they're related.
fn random_inbreeding(seed: u64, moth_count: Int = 10) -> Seen {
  var rng = random.new(seed)
  var seen = Seen { allele_count: 2 + rng.below(3) }, truth = List<Genotype>()
  for moth in 0..3 {
    truth.push(rng.choice(seen.genotypes()) else panic("there are some"))
    seen.add(if rng.chance(0.25) { none } else { truth[moth].0 })
  }

  while truth.size < moth_count {
    couple = rng.sample(List.filled_by(truth.size, moth => moth), 2)
    for _ in 0..rng.between(1, 2) {
      child = punnett_square(truth[couple[0]], truth[couple[1]])[rng.below(4)]
      truth.push(child)
      seen.add(if rng.chance(0.25) { none } else { child.0 }, (couple[0], couple[1]))
    }
  }

  seen
}

fn one_clutch(allele_count: AlleleCount, mother: Rank?, father: Rank?, children: [Rank?]) -> Seen {
  var seen = Seen { allele_count }
  seen.add(mother)
  seen.add(father)
  for child in children { seen.add(child, (0, 1)) }
  seen
}

test "a recessive child proves that both parents are carriers" {
  expect one_clutch(2, 0, 0, [0, 1]).deduced() == [[(0, 1)], [(0, 1)], [(0, 0), (0, 1)], [(1, 1)]]
}

test "any number of dominant children doesn't prove that a parent is pure" {
  expect one_clutch(2, 0, 1, List.filled(500, some(0))).deduced()[..3]
    == [[(0, 0), (0, 1)], [(1, 1)], [(0, 1)]]
}

test "a masked parent's genes can be read from its children" {
  expect one_clutch(6, none, 5, [2, 4]).deduced()[0] == [(2, 4)]
}

test "sightings that no genes could explain have no answer" {
  seen = one_clutch(2, 1, 1, [0])
  expect possible_pairs(seen.shown, 2, Pedigree(seen.parentage)) is none
}

test "without inbreeding, it strikes out all that trying everything does" (seed: u64) {
  set_time_limit(120s)
  seen = random_breeding(seed)
  expect seen.deduced() == seen.by_trying_everything()
}

test "an allele that came down one of two lines is traced to where they meet" {
  var seen = Seen { allele_count: 3 }
  (mother, father, tester, daughter, son, grandchild) = (0, 1, 2, 4, 5, 6)
  for shown in [0, 0, 2] { seen.add(shown) }
  seen.add(1, (tester, father))  // So the father has alleles 0 and 1.
  for _ in [daughter, son] { seen.add(0, (mother, father)) }
  seen.add(0, (daughter, son))

  // So the grandchild has allele 2, from one parent or the other.
  seen.add(2, (tester, grandchild))

  deduced = seen.deduced()
  expect deduced[mother] == [(0, 2)]
  expect deduced == seen.by_trying_everything()
}

test "with inbreeding, it keeps all that could be true" (seed: u64) {
  set_time_limit(120s)
  seen = random_inbreeding(seed)
  deduced = seen.deduced()
  for moth, genotypes in seen.by_trying_everything() {
    expect genotypes.all(genotype => deduced[moth].has(genotype))
  }
}

test "a later sighting never brings back what was struck out" (seed: u64, count: Size) {
  later = random_inbreeding(seed)
  kept = count % later.shown.size
  earlier = Seen { ..later, shown: later.shown[..kept], parentage: later.parentage[..kept] }
  (before, after) = (earlier.deduced(), later.deduced())
  for moth, genotypes in before { expect after[moth].all(genotype => genotypes.has(genotype)) }
}

// The model of `settle`, with no agenda: it goes through every family until none changes anything.
fn settled_slowly(take possible: List<PairSet>, tree: Pedigree) -> List<PairSet>? {
  loop {
    before = copy possible
    for Family { parents, children } in tree.families {
      kept = narrow(possible, Family { parents, children })
      possible[parents.mother] = possible[parents.mother].intersection(kept.mother)
      possible[parents.father] = possible[parents.father].intersection(kept.father)
      for child in children { possible[child] = possible[child].intersection(kept.child) }
    }

    if possible.any(pairs => pairs.is_empty()) { return none }
    if possible == before { return possible }
  }
}

// So the agenda's order, which is there for speed, can't change a page.
test "the agenda leaves nothing for another look at the families to strike out" (seed: u64) {
  set_time_limit(120s)
  seen = random_inbreeding(seed, moth_count: 30)
  tree = Pedigree(seen.parentage)
  possible = possible_pairs(seen.shown, seen.allele_count, tree) else panic("impossible")
  from_looks = seen.shown.map(allele => pairs_that_show(allele, seen.allele_count))
  expect settled_slowly(from_looks, tree) == some(possible)

  for moth, pairs in possible {
    var kept = PairSet.empty()
    for (one, other) in seen.genotypes() {
      var supposed = copy possible
      supposed[moth] = pairs.intersection(PairSet.of(one, other))
      if settled_slowly(supposed, tree) is not none { kept = kept.union(supposed[moth]) }
    }

    expect by_supposing(possible, tree, moth) == kept
  }
}
