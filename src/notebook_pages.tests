import ./pedigree { Parents }
import ./samples { emperor }

test "a pair is named whichever parent gave its dominant allele" {
  parents = Parents { mother: 0, father: 1 }
  (rose, jade): (Rank?, Rank?) = (2, 3)
  ground_only = Species { ..emperor(), genes: [emperor().genes[1]] }
  (mother, father) = each((rose, jade), (jade, rose))
  seen = [
    Sighting { looks: [mother], parents: none },
    Sighting { looks: [father], parents: none },
    Sighting { looks: [rose], parents },
  ]

  entry = notebook.entries(ground_only, seen, [2])[0][0]
  expect gene_view(ground_only.genes[0], rose, entry) == GeneView {
    gene: "ground",
    shows: "rose",
    must_carry: ["rose", "jade"],
    might_carry: [],
    cannot_carry: ["soot", "russet"],
    possible_pairs: ["rose/jade"],
  }
}
