// The chance that one egg has several traits at once, as its parents' chromosomes cross over.
import ./genetics { Looks, Pair, Rank }
import ./odds { Range, Ways }
import ./species { Species }

// Which of `odds.eggs_of`'s four eggs have the wanted allele as their dominant copy. That's all
// that matters about the parents' pairs at one gene.
type Hits = [Bool; 4]

// One wanted gene. `options` has its Hits for each way that the parents could be.
data Locus { position: Int, options: List<Hits> }

// For each of the four eggs at the gene that's been reached, the chance of being that one and of
// having had every wanted allele so far.
type Chances = [F64; 4]

// The chance that each wanted allele is an egg's dominant copy. Chromosomes are dealt out
// independently, and how a parent is on one doesn't limit how it is on another.
pub fn of_egg(of: Species, hers: Ways, his: Ways, wanted: Looks) -> Range {
  var least = 1.0, most = 1.0
  for chromosome in of.chromosomes {
    var loci = List<Locus>()
    for at, gene in of.genes {
      if gene.chromosome == chromosome.name and wanted[at] is some(allele) {
        loci.push(Locus { position: gene.position, options: options(hers[at], his[at], allele) })
      }
    }

    loci.sort_by(locus => locus.position)
    least *= outcomes(loci, (one, other) => is_within(one, other)).min() else panic(no_way)
    most *= outcomes(loci, (one, other) => is_within(other, one)).max() else panic(no_way)
  }

  Range { least, most }
}

const no_way = "the parents' true genes are one way that they could be"

fn options(mothers: [Pair], fathers: [Pair], allele: Rank) -> List<Hits> {
  var found = List<Hits>()
  for mother in mothers {
    for father in fathers {
      var hits = [false; 4]
      for at, egg in odds.eggs_of(mother, father) { hits[at] = egg.dominant() == allele }
      _ = found.push_unique(hits)
    }
  }

  found
}

fn is_within(one: Hits, other: Hits) -> Bool {
  every egg in 0..4 { other[egg] or not one[egg] }
}

// The chromosome's chance for each choice of an option at every locus, leaving out an option that
// another one `beats`. An extra hit never lowers the chance, so that loses no extreme. It leaves at
// most six options for each of a want's six genes, or 46,656 choices.
fn outcomes(loci: [Locus], beats: fn(Hits, Hits) -> Bool) -> List<F64> {
  var choices: List<Chances> = [[0.25; 4]]
  for at, locus in loci {
    parting = if at == 0 { 0.0 } else { chance_of_parting(locus.position - loci[at - 1].position) }
    best = locus.options.filter(hits => {
      not locus.options.any(other => other != hits and beats(other, hits))
    })

    choices = choices.flat_map(chances => best.map(hits => advance(chances, parting, hits)))
  }

  choices.map(chances => chances[0] + chances[1] + chances[2] + chances[3])
}

// The chance of an odd number of crossovers, when each centimorgan has a 1% chance of one.
fn chance_of_parting(centimorgans: Int) -> F64 { (1.0 - F64(0.98).powi(centimorgans)) / 2.0 }

// Moves on to the next locus. On the way, the copy from either parent may change sides.
fn advance(chances: Chances, parting: F64, hits: Hits) -> Chances {
  staying = 1.0 - parting
  var next = [0.0; 4]
  for egg in 0..4 {
    if not hits[egg] { continue }
    next[egg] = chances[egg] * staying * staying
      + (chances[egg ^ 1] + chances[egg ^ 2]) * staying * parting
      + chances[egg ^ 3] * parting * parting
  }

  next
}
