import ./samples { emperor, emperor_genome, random_species }

fn points_for(words: Str) -> Int {
  points(emperor(), emperor_genome(:male, words).looks(emperor()))
}

test points_for {
  ""                                       => 14
  "fringe=gilt/gilt"                       => 53
  "fringe=gilt/plain"                      => 14

  // A masked gene earns nothing.
  "ground=soot/jade"                       => 36
  "ground=soot/jade bands=marbled/marbled" => 36
}

test "a trait's points follow from counting the wild pairs that show it" (seed: u64) {
  gene = random_species(seed).genes[0]
  total = gene.alleles.sum(allele => allele.wild_share)
  for shown in 0..gene.alleles.size {
    var showing = 0
    for one, maternal in gene.alleles {
      for other, paternal in gene.alleles {
        if min(one, other) == shown { showing += maternal.wild_share * paternal.wild_share }
      }
    }

    halvings = (F64(total * total) / F64(showing)).ln() / F64(2.0).ln()
    expect (F64(trait_points(gene, shown)) - 10.0 * halvings).abs() <= 0.5
  }
}

type Pattern = (Rank, Rank)

fn worth(pattern: Pattern) -> Size { pattern.0 * pattern.1 }

test "a cabinet's score is that of the ten rarest different patterns" (bred: List<Pattern>) {
  var cabinet = Cabinet { player_name: "ann", since: Moment.epoch() }
  for at, pattern in bred {
    (before, now) = (copy cabinet, Moment.epoch() + 1s * (at + 1))
    cabinet.offer(Specimen { moth: at, looks: [pattern.0, pattern.1], points: worth(pattern) }, now)
    expect before.gain([pattern.0, pattern.1], worth(pattern)) == cabinet.score() - before.score()

    best = Set.of(bred[..at + 1]).keys().map(worth).sorted().reversed()
    expect cabinet.specimens.map(specimen => specimen.points) == best.first_items(10)
    expect cabinet.since == if cabinet.score() > before.score() { now } else { before.since }
  }
}

test "a score isn't dated before the eggs that made it, whichever clutch hatches first" {
  (early, late) = (Moment.epoch() + 1h, Moment.epoch() + 2h)
  (first, second) = each((early, late), (late, early))
  var cabinet = Cabinet { player_name: "ann", since: first }
  cabinet.offer(Specimen { moth: 1, looks: [0], points: 4 }, first)
  cabinet.offer(Specimen { moth: 2, looks: [1], points: 20 }, second)
  expect cabinet.since == late
}
