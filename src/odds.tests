import ./pedigree { Parents }
import ./samples { emperor }

const rose = 2
const jade = 3

fn ground_only() -> Species { Species { ..emperor(), genes: [emperor().genes[1]] } }

fn ways_of_child(mother: Rank?, father: Rank?, child: Rank?) -> List<(Rank, Rank)> {
  seen = [
    Sighting { looks: [mother], parents: none },
    Sighting { looks: [father], parents: none },
    Sighting { looks: [child], parents: Parents { mother: 0, father: 1 } },
  ]

  ways_to_be(ground_only(), seen, 2)[0].map(pair => (pair.maternal, pair.paternal))
}

test "no allele came from a parent that cannot carry it" {
  expect ways_of_child(rose, jade, rose) == [(rose, jade)]
  expect ways_of_child(jade, rose, rose) == [(jade, rose)]
  expect ways_of_child(rose, rose, rose) == [(rose, rose), (rose, jade), (jade, rose)]
}

// The father shows soot, and only his other hatchling proves that he cannot carry jade.
test "a parent's page counts, and not just its looks" {
  (soot, mother, father, tester, child) = (0, 0, 1, 2, 5)
  bred: List<(Rank, Position, Position)> = [
    (jade, mother, tester),
    (rose, tester, father),
    (soot, mother, father),
    (jade, child, tester),
  ]
  wild: List<Rank> = [soot, soot, jade]
  seen = wild.map(shown => Sighting { looks: [shown], parents: none })
    + bred.map(((shown, one, other)) => {
      Sighting { looks: [shown], parents: Parents { mother: one, father: other } }
    })

  expect ways_to_be(ground_only(), seen, child) == [[Pair { maternal: jade, paternal: soot }]]
}

fn rounded(chance: F64) -> F64 { Range { least: chance, most: 1.0 }.rounded().least }

test "a chance is rounded to six significant digits" {
  expect rounded(0.0) == 0.0
  expect rounded(0.25) == 0.25
  expect rounded(0.999755859375) == 0.999756
  expect rounded(0.9999996) == 1.0
  expect rounded(1.0000000000000002) == 1.0
  expect rounded(0.12132449999999999) == 0.121325
  expect rounded(0.1213244999) == 0.121324
  expect rounded(5.421010862427522e-20) == 5.42101e-20
}

test "a clutch's chance keeps its digits, however small" {
  expect Range { least: 0.0, most: 1.0 }.of_any(12) == Range { least: 0.0, most: 1.0 }
  expect Range { least: 1e-100, most: 0.5 }.of_any(12).rounded()
    == Range { least: 1.2e-99, most: 0.999756 }
}
