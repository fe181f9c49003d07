import random
import ./samples { emperor, random_species }

fn want(list: Str, of: Species = emperor()) -> Want { Want(of, traits.parse(of, "want", list)) }

fn verdict(list: Str) -> Text {
  accepted = want(list) catch refusal { return refusal.reason }
  if accepted.is_whole_pattern { "whole" } else { "part" }
}

test verdict {
  "fringe:gilt"                                       => "part"
  "veil:scaled,ground:jade"                           => "part"
  "eyespots:round,veil:ghost"                         => "part"
  "veil:ghost,eyespots:blind,fringe:gilt,tails:comet" => "whole"
  "veil:scaled,ground:soot,fringe:gilt,tails:comet"   => "whole"
  "ground:jade"                                       => "It needs veil, which could mask ground."
  "veil:scaled,eyespots:round"                        => "It needs ground, which could mask eyespots."
  "veil:ghost,ground:jade"                            => "It names ground, which its own veil masks."
  "fringe:gilt,fringe:plain"                          => "It names fringe twice."
  "fringe:gilt,fringe:gilt"                           => "It names fringe twice."
}

test "six genes of a chromosome can be wanted, and not seven" {
  fringe = emperor().genes[5]
  genes = List.filled_by(7, at => Gene { ..fringe, name: "g{at}", position: at })
  (kind, items) = (Species { ..emperor(), genes }, genes.map(gene => "{gene.name}:gilt"))
  expect want(items[1..].join(","), kind) succeeds
  expect want(items.join(","), kind) fails error.Error {
    reason: "It names over 6 genes of chromosome one.",
    ..,
  }
}

test "a moth shows a want whenever it has the right dominant copies" (seed: u64) {
  kind = random_species(seed)
  var rng = random.new(seed)
  for _ in 0..20 {
    genome = genetics.wild_genome(kind, :female)
    list = List
      .filled_by(kind.genes.size, gene => Trait { gene, allele: genome.pairs[gene].dominant() })
      .filter(_ => rng.chance(0.7))
    accepted = Want(kind, list) catch _ { continue }

    looks = genome.looks(kind)
    expect list.all(it => looks[it.gene] == some(it.allele))
    expect accepted.is_whole_pattern == (looks == accepted.looks)
  }
}

test "any moth's whole pattern can be wanted" (seed: u64) {
  kind = each(emperor(), random_species(seed))
  looks = genetics.wild_genome(kind, :female).looks(kind)
  var list = List<Trait>()
  for gene, shown in looks { list.push(Trait { gene, allele: shown else continue }) }

  expect Want(kind, list) == Want { looks, is_whole_pattern: true }
}
