// Works out which pairs each moth might have at one gene, from what the moths show and who their
// parents are. It starts with every pair that fits a moth's looks, and strikes out those that its
// families can't explain (genotype elimination, after Lange and Goradia).
//
// Each claim is about `truth`, which stands for any genes that the moths could really have. If it
// fits what's been seen, it's never struck out.
import ./genetics { Pair, Rank }
import ./meiosis { inherits }
import ./pair_sets { PairSet }
import ./pedigree { Family, Pedigree, Position }
import ./species { max_alleles }

pub type AlleleCount = Int where 0 <= it <= max_alleles

// Whether a moth with this pair could look like that. `shown` is none if the gene is masked.
pub spec fn could_show(pair: Pair, shown: Rank?, allele_count: Int) -> Bool {
  pair.maternal < allele_count
    and pair.paternal < allele_count
    and if shown is some(allele) { allele == min(pair.maternal, pair.paternal) } else { true }
}

pub spec fn explains(truth: [Pair], family: Family) -> Bool {
  family.parents.mother < truth.size
    and family.parents.father < truth.size
    and every child in family.children {
      child < truth.size
        and inherits(truth[child], truth[family.parents.mother], truth[family.parents.father])
    }
}

pub spec fn explains_all(truth: [Pair], tree: Pedigree) -> Bool {
  every family in tree.families { explains(truth, family) }
}

pub spec fn allows(possible: [PairSet], truth: [Pair]) -> Bool {
  possible.size == truth.size and every moth, pair in truth { possible[moth].has(pair) }
}

pub spec fn fits(truth: [Pair], shown: [Rank?], allele_count: Int) -> Bool {
  truth.size == shown.size
    and every moth, pair in truth { could_show(pair, shown[moth], allele_count) }
}

// Returns each moth's possible pairs, or none if no genes could explain what's been seen.
pub fn possible_pairs(shown: [Rank?], allele_count: AlleleCount, tree: Pedigree) -> List<PairSet>? {
  claim every truth: List<Pair> {
    if fits(truth, shown, allele_count) and explains_all(truth, tree) {
      result is some(found) and allows(found, truth)
    }
  }

  var possible = shown.map(allele => pairs_that_show(allele, allele_count))
  if settle(edit possible, tree, List.filled_by(tree.families.size, at => at)) {
    possible
  } else {
    none
  }
}

// Returns those of a moth's possible pairs that lead to no contradiction when each is supposed in
// turn. Inbreeding needs this: two families can each be explained, and still not both at once.
pub fn by_supposing(possible: [PairSet], tree: Pedigree, moth: Position) -> PairSet {
  claim every truth: List<Pair> {
    if allows(possible, truth) and explains_all(truth, tree) and moth < truth.size {
      result.has(truth[moth])
    }
  }

  var kept = PairSet.empty()
  for one in 0..max_alleles {
    for other in one..max_alleles {
      invariant every truth: List<Pair> {
        if allows(possible, truth)
            and explains_all(truth, tree)
            and moth < truth.size
            and comes_before(truth[moth], one, other) {
          kept.has(truth[moth])
        }
      }

      supposed = possible[moth].intersection(PairSet.of(one, other))
      if supposed.is_empty() { continue }

      var outcome = copy possible
      outcome[moth] = supposed
      if settle(edit outcome, tree, tree.families_with(moth)) { kept = kept.union(supposed) }
    }
  }

  kept
}

fn pairs_that_show(shown: Rank?, allele_count: AlleleCount) -> PairSet {
  claim every pair: Pair {
    if could_show(pair, shown, allele_count) { result.has(pair) }
  }

  var pairs = PairSet.empty()
  for dominant in 0..allele_count {
    if shown is some(allele) and allele != dominant { continue }

    for other in dominant..allele_count {
      invariant every pair: Pair {
        if could_show(pair, shown, allele_count) and comes_before(pair, dominant, other) {
          pairs.has(pair)
        }
      }

      pairs = pairs.union(PairSet.of(dominant, other))
    }
  }

  pairs
}

// Goes through the `unsettled` families, and then those of each moth that loses a pair, until
// nothing more can be struck out. Returns false if it comes to a family that's impossible.
fn settle(edit possible: List<PairSet>, tree: Pedigree, unsettled: [Size]) -> Bool {
  claim every truth: List<Pair> {
    if allows(old possible, truth) and explains_all(truth, tree) {
      result and allows(possible, truth)
    }
  }

  var agenda = Agenda(tree)
  agenda.add(unsettled)
  while agenda.next() is some(next) {
    invariant every truth: List<Pair> {
      if allows(old possible, truth) and explains_all(truth, tree) { allows(possible, truth) }
    }

    family = tree.families[next]
    kept = narrow(possible, family)
    if kept.mother.is_empty() { return false }

    restrict(edit possible, family.parents.mother, kept.mother, tree, edit agenda)
    restrict(edit possible, family.parents.father, kept.father, tree, edit agenda)
    for child in family.children {
      restrict(edit possible, child, kept.child, tree, edit agenda)
    }

    // This comes last, since what a family strikes out tells that family nothing new.
    agenda.remove(next)
  }

  true
}

// Strikes out the moth's pairs that aren't in `kept`.
fn restrict(
  edit possible: List<PairSet>,
  moth: Position,
  kept: PairSet,
  tree: Pedigree,
  edit agenda: Agenda,
) {
  claim every truth: List<Pair> {
    if allows(old possible, truth) and moth < truth.size and kept.has(truth[moth]) {
      allows(possible, truth)
    }
  }

  left = possible[moth].intersection(kept)
  if left != possible[moth] {
    possible[moth] = left
    agenda.add(tree.families_with(moth))
  }
}

// The pairs that a family leaves open for each parent, and for any one of their children.
data Kept { mother: PairSet, father: PairSet, child: PairSet }

spec fn Kept.covers(self, mother: Pair, father: Pair) -> Bool {
  @mother.has(mother) and @father.has(father) and every child: Pair {
    if inherits(child, mother, father) { @child.has(child) }
  }
}

// Keeps the couples of pairs that could have had every one of the children.
fn narrow(possible: [PairSet], family: Family) -> Kept {
  claim every truth: List<Pair> {
    if allows(possible, truth) and explains(truth, family) {
      result.covers(truth[family.parents.mother], truth[family.parents.father])
    }
  }

  // Siblings mostly have the same possible pairs, and a repeat says nothing more.
  var children = List<PairSet>()
  for child in family.children {
    invariant every pairs in children {
      any sibling in family.children { sibling < possible.size and possible[sibling] == pairs }
    }

    _ = children.push_unique(possible[child])
  }

  var kept = Kept { mother: PairSet.empty(), father: PairSet.empty(), child: PairSet.empty() }
  for one in 0..max_alleles {
    for other in one..max_alleles {
      invariant every truth: List<Pair> {
        if allows(possible, truth)
            and explains(truth, family)
            and comes_before(truth[family.parents.mother], one, other) {
          kept.covers(truth[family.parents.mother], truth[family.parents.father])
        }
      }

      mothers = PairSet.of(one, other)
      if possible[family.parents.mother].intersection(mothers).is_empty() { continue }
      fathers = fathers_for(one, other, possible[family.parents.father], children)
      if fathers.is_empty() { continue }

      kept = Kept {
        mother: kept.mother.union(mothers),
        father: kept.father.union(fathers),
        child: kept.child.union(fathers.alleles().paired_with(one, other)),
      }
    }
  }

  kept
}

// Whether the loops over two alleles have already been through this pair.
pub spec fn comes_before(pair: Pair, one: Int, other: Int) -> Bool {
  pair.dominant() < one or (pair.dominant() == one and max(pair.maternal, pair.paternal) < other)
}

// Those of the father's pairs that explain all of the children, if the mother has these two
// alleles.
fn fathers_for(one: Rank, other: Rank, father: PairSet, children: [PairSet]) -> PairSet {
  claim every pair: Pair {
    if father.has(pair) and every child in children { could_have(one, other, pair, child) } {
      result.has(pair)
    }
  }

  var fathers = father
  for child in children {
    fathers = fathers.intersection(child.partners_of(one, other).carriers())
  }

  fathers
}

// Whether this father, and a mother with these two alleles, could give a child one of its pairs.
spec fn could_have(one: Rank, other: Rank, father: Pair, child: PairSet) -> Bool {
  child.has(Pair { maternal: one, paternal: father.maternal })
    or child.has(Pair { maternal: one, paternal: father.paternal })
    or child.has(Pair { maternal: other, paternal: father.maternal })
    or child.has(Pair { maternal: other, paternal: father.paternal })
}

// The families that are waiting to be looked at. They're taken in sweeps, from the oldest to the
// newest and back. Any order strikes out the same pairs. But this one carries a change down or up a
// whole line in one sweep, and looks at a family that the line keeps touching only once in that.
type Agenda { is_waiting: List<Bool>, count: Size = 0, at: Int = 0, step: Int = 1 }

fn Agenda.new(tree: Pedigree) -> Agenda {
  Agenda { is_waiting: List.filled(tree.families.size, false) }
}

fn Agenda.add(edit self, families: [Size]) {
  for family in families {
    if not replace(edit @is_waiting[family], true) { @count += 1 }
  }
}

fn Agenda.remove(edit self, family: Size) {
  if replace(edit @is_waiting[family], false) { @count -= 1 }
}

// The next family in the sweep. It's still waiting until it's removed.
fn Agenda.next(edit self) -> Size? {
  if @count == 0 { return none }
  while not @is_waiting[@at] {
    if not (0 <= @at + @step < @is_waiting.size) { @step = -@step }
    @at += @step
  }

  Size(@at)
}
