import ./samples { emperor, emperor_genome }

test "a copy changes sides just after each crossover" {
  crossing = Crossing { starts_maternal: true, crossovers: [19, 20, 50] }
  expect [0, 19, 20, 21, 50, 51, 100].map(position => crossing.is_maternal_at(position))
    == [true, true, false, true, true, false, false]
}

test "a child with a gene from nowhere, or one too few, isn't its parents'" {
  mother = emperor_genome(:female, "ground=soot/rose")
  father = emperor_genome(:male, "ground=russet/jade")
  var child = emperor_genome(:male, "ground=rose/jade")
  expect is_child_of(child, mother, father)
  expect not is_child_of(emperor_genome(:male, "ground=soot/rose"), mother, father)
  expect not is_child_of(emperor_genome(:male, "ground=jade/russet"), mother, father)

  _ = child.pairs.pop()
  expect not is_child_of(child, mother, father)
}

const brood_size = 3_000

// Haldane's map function: the chance of an odd number of crossovers.
fn chance_of_parting(centimorgans: Int) -> F64 { (1.0 - F64(0.98).powi(centimorgans)) / 2.0 }

// Whether the count is within four standard deviations of what's expected.
fn is_about(count: Int, chance: F64) -> Bool {
  expected = F64(brood_size) * chance
  (F64(count) - expected).abs() <= 4.0 * (expected * (1.0 - chance)).sqrt()
}

test "nearby genes travel together, and the rest is a fair coin" {
  // Each parent has every gene's first allele on one side and its second on the other, so a
  // child's alleles tell which side was copied.
  kind = emperor()
  parent = Genome { sex: :female, pairs: List.filled(7, Pair { maternal: 0, paternal: 1 }) }
  brood = List.filled_by(brood_size, _ => conceive(kind, parent, parent))
  (ground, bands, eyespots, fringe) = (1, 2, 3, 5)

  ova = brood.map(child => child.pairs.map(pair => pair.maternal))
  sperm = brood.map(child => child.pairs.map(pair => pair.paternal))
  for gametes in [ova, sperm] {
    expect is_about(gametes.count(it => it[ground] != it[bands]), chance_of_parting(8))
    expect is_about(gametes.count(it => it[ground] != it[fringe]), chance_of_parting(70))
    expect is_about(gametes.count(it => it[ground] != it[eyespots]), 0.5)
    for gene in 0..7 { expect is_about(gametes.count(it => it[gene] == 0), 0.5) }
  }

  expect is_about(brood.count(it => it.pairs[ground].maternal == it.pairs[ground].paternal), 0.5)
  expect is_about(brood.count(child => child.sex == :female), 0.5)
}
