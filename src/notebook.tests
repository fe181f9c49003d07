import ./samples { Brood, breed, emperor, emperor_genome, random_species }

const ground = 1
const bands = 2

fn sighting(words: Str, parents: Parents? = none) -> Sighting {
  Sighting { looks: emperor_genome(:female, words).looks(emperor()), parents }
}

fn verdicts(seen: [Sighting], moth: Position, gene: Size) -> List<Verdict> {
  entries(emperor(), seen, [moth])[gene][0].verdicts
}

test "looks alone rule out only the alleles that would have shown" {
  expect verdicts([sighting("ground=rose/jade")], 0, ground) == [:cannot, :cannot, :must, :might]
  expect verdicts([sighting("ground=jade/jade")], 0, ground) == [:cannot, :cannot, :cannot, :must]
  expect verdicts([sighting("ground=soot/jade")], 0, bands) == [:might, :might, :might]
}

test "hatchlings tell what a mask hides in their parent, one by one" {
  parents = Parents { mother: 0, father: 1 }
  var seen: List<Sighting> = [sighting("ground=soot/rose"), sighting("bands=marbled/marbled")]
  seen.push(sighting("ground=soot/russet", parents))
  expect verdicts(seen, 0, bands) == [:might, :might, :might]
  expect verdicts(seen, 2, bands) == [:might, :might, :must]

  seen.push(sighting("bands=zigzag/marbled", parents))
  expect verdicts(seen, 0, bands) == [:might, :must, :might]

  seen.push(sighting("bands=marbled/marbled", parents))
  expect verdicts(seen, 0, bands) == [:cannot, :must, :must]
  expect verdicts(seen, 2, bands) == [:cannot, :might, :must]
}

// The proof supposes that real moths meet `could_be`, and this tries that on bred ones.
test "the notebook is true of moths that were really bred" (seed: u64, couples: List<(u8, u8)>) {
  kind = each(emperor(), random_species(seed))
  expect kind.validate() succeeds

  Brood { truth, seen } = breed(kind, couples.first_items(8))
  claim could_be(truth, kind, seen)
  columns = entries(kind, seen, List.filled_by(seen.size, moth => moth))
  for gene, column in columns {
    for moth, entry in column {
      pair = truth[moth].pairs[gene]
      expect entry.pairs.has(pair)
      for allele, verdict in entry.verdicts {
        expect verdict != if pair.carries(allele) { :cannot } else { :must }
      }
    }
  }
}
