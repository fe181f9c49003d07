import ./samples { emperor, emperor_genome, random_species }

fn looks_of(words: Str) -> Looks { emperor_genome(:female, words).looks(emperor()) }

// The names of the genes that don't show.
fn masked_in(words: Str) -> Text {
  (genes, looks) = (emperor().genes, looks_of(words))
  var names = List<Text>()
  for at, gene in genes {
    if looks[at] is none { names.push(gene.name) }
  }

  names.join(" ")
}

test masked_in {
  ""                                  => ""
  "ground=jade/soot"                  => "bands eyespots iris"
  "eyespots=blind/blind"              => "iris"
  "veil=ghost/ghost"                  => "ground bands"

  // An allele masks nothing while it's recessive, or is itself masked.
  "eyespots=blind/round"              => ""
  "veil=ghost/ghost ground=soot/soot" => "ground bands"
}

test "no other looks pass for a moth's own" (seed: u64) {
  kind = each(emperor(), random_species(seed))
  genome = wild_genome(kind, :female)
  looks = genome.looks(kind)
  for at in 0..looks.size {
    for shown in [none, some(0), some(1), some(2), some(3), some(4), some(5)] {
      var other = copy looks
      other[at] = shown
      expect genome.has_looks(kind, other) == (other == looks)
    }
  }

  expect not genome.has_looks(kind, looks + [none]) and not genome.has_looks(kind, [])
}

test "a moth is described by what shows" {
  expect describe(emperor(), :male, looks_of("ground=jade/rose eyespots=crescent/blind"))
    == "A male with velvety wings, a dusky rose ground, two straight bands, no eyespots, "
      + "a plain fringe and rounded hindwings."

  one_gene = Species { ..emperor(), genes: [emperor().genes[5]] }
  expect describe(one_gene, :female, [1]) == "A female with a gilded fringe."
}

test "each allele holds exactly its share of the tickets" {
  var held = [0; 4]
  for ticket in 0..100 {
    held[allele_for_ticket(emperor().genes[1].alleles, ticket)] += 1
  }

  expect held == [5, 55, 28, 12]
}

test "a wild moth's two copies are drawn apart" {
  kind = emperor()
  fringes = List.filled_by(4_000, _ => wild_genome(kind, :male).pairs[5])

  // A quarter of all copies are gilt, so 1 moth in 16 has two, and 6 in 16 have one.
  expect 190 <= fringes.count(pair => pair.dominant() == 1) <= 310
  expect 1_380 <= fringes.count(pair => pair.maternal != pair.paternal) <= 1_620
}
