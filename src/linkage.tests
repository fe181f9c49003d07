import random
import ./samples { Brood, breed, emperor, emperor_genome }
import ./species { Allele, Chromosome, Gene }
import ./meiosis

// Four genes of three alleles, on up to two chromosomes, and not listed in their order on those.
fn small_species(edit rng: random.Rng) -> Species {
  positions = rng.sample([0, 1, 3, 12, 40, 200], 4)
  alleles =
    List.filled_by(3, rank => Allele { name: "a{rank}", look: "look {rank}", wild_share: 1 })
  genes = List.filled_by(4, at => Gene {
    name: "g{at}",
    chromosome: if rng.chance(0.8) { "one" } else { "two" },
    position: positions[at],
    alleles,
  })

  chromosomes = [Chromosome { name: "one", length: 200 }, Chromosome { name: "two", length: 200 }]
  Species { name: "small", hatch_hours: 1, chromosomes, genes }
}

// The model's chance that a copy is on the sides that these bits give, gene by gene. It walks each
// chromosome a centimorgan at a time.
fn chance_of_sides(of: Species, sides: Int) -> F64 {
  var chance = 1.0
  for chromosome in of.chromosomes {
    var on_side = [0.5, 0.5]
    for position in 0..=chromosome.length {
      if of.genes.find_where(it => it.chromosome == chromosome.name and it.position == position)
          is some(gene) {
        on_side[1 - ((sides >> gene) & 1)] = 0.0
      }

      on_side = [0.99 * on_side[0] + 0.01 * on_side[1], 0.01 * on_side[0] + 0.99 * on_side[1]]
    }

    chance *= on_side[0] + on_side[1]
  }

  chance
}

fn copy_from(pair: Pair, sides: Int, gene: Size) -> Rank {
  if ((sides >> gene) & 1) == 0 { pair.maternal } else { pair.paternal }
}

// The model's chance for two known parents, which adds up every ovum and sperm.
fn true_chance(by_sides: [F64], mother: [Pair], father: [Pair], wanted: Looks) -> F64 {
  var sum = 0.0
  for ovum, hers in by_sides {
    for sperm, his in by_sides {
      has_all = every gene, allele in wanted {
        allele is none
          or allele
            == some(min(copy_from(mother[gene], ovum, gene), copy_from(father[gene], sperm, gene)))
      }

      if has_all { sum += hers * his }
    }
  }

  sum
}

fn every_way(ways: Ways) -> List<List<Pair>> {
  var all: List<List<Pair>> = [[]]
  for pairs in ways {
    all = all.flat_map(start => pairs.map(pair => start + [pair]))
  }

  all
}

// Each pair has the wanted allele more often than not, or most ranges would be 0 to 0.
fn random_ways(wanted: Looks, edit rng: random.Rng) -> Ways {
  var ways = Ways()
  for allele in wanted {
    ranks = [allele else 0, allele else 1, allele else 2, 0, 1, 2, 2]
    ways.push(List.filled_by(rng.between(1, 3), _ => {
      Pair { maternal: ranks[rng.below(7)], paternal: ranks[rng.below(7)] }
    }))
  }

  ways
}

fn is_close(one: F64, other: F64) -> Bool { (one - other).abs() <= other * 1e-11 }

test "a range is the lowest and highest chance over every way" (seed: u64) {
  set_time_limit(120s)
  var rng = random.new(seed)
  kind = small_species(edit rng)
  wanted: Looks =
    List.filled_by(4, _ => if rng.chance(0.85) { some(Rank(rng.below(3))) } else { none })
  hers = random_ways(wanted, edit rng)
  his = random_ways(wanted, edit rng)

  by_sides = List.filled_by(16, sides => chance_of_sides(kind, sides))
  chances = every_way(hers).flat_map(mother => {
    every_way(his).map(father => true_chance(by_sides, mother, father, wanted))
  })

  range = of_egg(kind, hers, his, wanted)
  expect chances.min() is some(least) and is_close(range.least, least)
  expect chances.max() is some(most) and is_close(range.most, most)
}

test "bred parents' true chance is in range, as is what they hatch" (
  seed: u64,
  couples: [(u8, u8); 5],
) {
  set_time_limit(120s)
  var rng = random.new(seed)
  kind = small_species(edit rng)
  Brood { truth, seen } = breed(kind, couples)
  (mother, father) = (rng.below(seen.size), rng.below(seen.size))
  (hers, his) = (odds.ways_to_be(kind, seen, mother), odds.ways_to_be(kind, seen, father))
  by_sides = List.filled_by(16, sides => chance_of_sides(kind, sides))

  for sighting in seen {
    range = of_egg(kind, hers, his, sighting.looks)
    chance = true_chance(by_sides, truth[mother].pairs, truth[father].pairs, sighting.looks)
    expect range.least * (1.0 - 1e-11) <= chance <= range.most * (1.0 + 1e-11)
  }

  for _ in 0..12 {
    egg = meiosis.conceive(kind, truth[mother], truth[father])
    expect of_egg(kind, hers, his, egg.looks(kind)).most > 0.0
  }
}

test "the game's own eggs come at the forecast rate" {
  (kind, brood_size) = (emperor(), 4_000)
  mother = emperor_genome(:female, "ground=rose/jade bands=marbled/straight fringe=plain/gilt")
  father = emperor_genome(:male, "ground=jade/rose bands=zigzag/marbled fringe=gilt/gilt")
  (hers, his): (Ways, Ways) = (mother.pairs.map(pair => [pair]), father.pairs.map(pair => [pair]))
  brood = List.filled_by(brood_size, _ => meiosis.conceive(kind, mother, father).looks(kind))
  for looks in Set.of(brood) {
    Range { least, most } = of_egg(kind, hers, his, looks)
    expected = F64(brood_size) * most
    expect least == most
    expect (F64(brood.count(it => it == looks)) - expected).abs() <= 4.0 * expected.sqrt() + 1.0
  }
}
