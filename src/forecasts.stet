// The route that says what a pairing might hatch.
import json { Json }
import server/http { Request, SignedIn }
import server/verbs { Verbs }
import ./access { Viewer }
import ./clutches
import ./genetics { Genome, Pair }
import ./linkage
import ./meiosis { inherits }
import ./notebook { Sighting }
import ./numbering { position_of }
import ./odds { Range, Ways }
import ./pedigree { Parents }
import ./rarity { Cabinet }
import ./sightings
import ./species { Gene, Species, max_alleles }
import ./state { Number, State, database, eggs_per_clutch }
import ./traits
import ./wants { Want }

pub fn add_routes(edit router: http.Router<Text>) {
  router.read("GET /species/:species/forecast", show)
}

pub data ForecastQuery { mother: Number, father: Number, want: Text? }

// An empty want is refused, and isn't taken for one that was left out.
pub ForecastQuery is http.Query { null_is_none = false }

pub data Forecast { genes: List<GeneOdds>, want: WantOdds? }
pub Forecast is Json { writes_null = true }

pub data GeneOdds { gene: Text, alleles: List<AlleleOdds> }

// The chance that the allele is an egg's dominant copy, masked or not.
pub data AlleleOdds { allele: Text, least: F64, most: F64 }

// `gain` is null unless the want is a whole pattern.
pub data WantOdds { egg: Range, clutch: Range, points: Int, gain: Int? }
WantOdds is Json { writes_null = true }

fn show(caller: SignedIn<Text>, request: Request, species: Str, query: ForecastQuery) -> Forecast {
  database.read(request, state => look_up(state, access.viewer_for(caller), species, query))
}

pub fn look_up(state: State, viewer: Viewer, species: Str, query: ForecastQuery) -> Forecast {
  // The ranges for each gene are true of the genes that are saved for the parents.
  claim if succeeds and state.is_explained() {
    state.genome_at(viewer.key(species, query.mother)) is some(mother)
      and state.genome_at(viewer.key(species, query.father)) is some(father)
      and are_true_of(result.genes, mother, father)
  }

  of = state.species_named(species)
  want = query.want.map(list => Want(of, traits.parse(of, "want", list)))
  mother = viewer.moth(state, of.name, query.mother)
  father = viewer.moth(state, of.name, query.father)
  clutches.check_sexes(mother.sex, father.sex)

  parents = Parents { mother: position_of(query.mother), father: position_of(query.father) }
  cabinet = state.cabinets.get((viewer.id(), of.name))
  seen = sightings.read(state, viewer, of)
  spec truth = sightings.true_genomes(state, viewer, of, seen.size)
  prove if state.is_explained() { notebook.could_be(truth, of, seen) }
  forecast(of, seen, parents, want, cabinet)
}

spec fn are_true_of(genes: [GeneOdds], mother: Genome, father: Genome) -> Bool {
  genes.size == mother.pairs.size == father.pairs.size
    and every at, gene in genes { gene.is_true_of(mother.pairs[at], father.pairs[at]) }
}

// Each allele's range has its true chance. And whichever copies an egg gets, the one that's
// dominant wasn't called impossible.
spec fn GeneOdds.is_true_of(self, mother: Pair, father: Pair) -> Bool {
  (every rank, it in @alleles {
    rank < max_alleles
      and Range { least: it.least, most: it.most }.has_quarters(odds.quarters(mother, father, rank))
  })
    and every egg: Pair {
      if inherits(egg, mother, father) {
        @alleles.get(egg.dominant()) is some(it) and it.most > 0.0
      }
    }
}

// It's given no State, for the sake of secrecy.stet's proof.
fn forecast(
  of: Species,
  seen: [Sighting],
  parents: Parents,
  want: Want?,
  cabinet: Cabinet?,
) -> Forecast {
  require parents.mother < seen.size, parents.father < seen.size
  claim every truth: List<Genome> {
    if notebook.could_be(truth, of, seen) {
      are_true_of(result.genes, truth[parents.mother], truth[parents.father])
    }
  }

  hers = odds.ways_to_be(of, seen, parents.mother)
  his = odds.ways_to_be(of, seen, parents.father)
  Forecast {
    genes: List.filled_by(of.genes.size, at => gene_odds(of.genes[at], hers[at], his[at])),
    want: want.map(it => want_odds(of, hers, his, it, cabinet)),
  }
}

fn gene_odds(gene: Gene, mothers: [Pair], fathers: [Pair]) -> GeneOdds {
  claim every mother in mothers {
    every father in fathers {
      if max(max(mother.maternal, mother.paternal), max(father.maternal, father.paternal))
          < gene.alleles.size {
        result.is_true_of(mother, father)
      }
    }
  }

  alleles = List.filled_by(gene.alleles.size, rank => {
    Range { least, most } = odds.of_dominance(mothers, fathers, rank)
    AlleleOdds { allele: gene.alleles[rank].name, least, most }
  })

  GeneOdds { gene: gene.name, alleles }
}

// A player has no cabinet until their first clutch hatches.
fn want_odds(of: Species, hers: Ways, his: Ways, want: Want, cabinet: Cabinet?) -> WantOdds {
  egg = linkage.of_egg(of, hers, his, want.looks)
  points = rarity.points(of, want.looks)
  gain = cabinet.map(it => it.gain(want.looks, points)) else points
  WantOdds {
    egg: egg.rounded(),
    clutch: egg.of_any(eggs_per_clutch).rounded(),
    points,
    gain: if want.is_whole_pattern { gain } else { none },
  }
}
