// The route that says what a pairing might hatch.
import json { Json }
import server/http { Request, SignedIn }
import server/verbs { Verbs }
import ./access { Viewer }
import ./clutches
import ./genetics { Pair }
import ./notebook { Sighting }
import ./odds { Range }
import ./pedigree { Parents }
import ./sightings
import ./species { Gene, Species }
import ./state { Number, State, database }

pub fn add_routes(edit router: http.Router<Text>) {
  router.read("GET /species/:species/forecast", show)
}

pub data ForecastQuery { mother: Number, father: Number }
pub ForecastQuery is http.Query

pub data Forecast is Json { genes: List<GeneOdds> }
pub data GeneOdds { gene: Text, alleles: List<AlleleOdds> }

// The chance that the allele is an egg's dominant copy, masked or not.
pub data AlleleOdds { allele: Text, least: F64, most: F64 }

fn show(caller: SignedIn<Text>, request: Request, species: Str, query: ForecastQuery) -> Forecast {
  database.read(request, state => look_up(state, access.viewer_for(caller), species, query))
}

pub fn look_up(state: State, viewer: Viewer, species: Str, query: ForecastQuery) -> Forecast {
  of = state.species_named(species)
  mother = viewer.moth(state, of.name, query.mother)
  father = viewer.moth(state, of.name, query.father)
  clutches.check_sexes(mother.sex, father.sex)

  parents = Parents { mother: query.mother - 1, father: query.father - 1 }
  forecast(of, sightings.read(state, viewer, of), parents)
}

// It's given no State, for the sake of secrecy.stet's proof.
fn forecast(of: Species, seen: [Sighting], parents: Parents) -> Forecast {
  hers = odds.ways_to_be(of, seen, parents.mother)
  his = odds.ways_to_be(of, seen, parents.father)
  Forecast {
    genes: List.filled_by(of.genes.size, at => gene_odds(of.genes[at], hers[at], his[at])),
  }
}

fn gene_odds(gene: Gene, mothers: [Pair], fathers: [Pair]) -> GeneOdds {
  alleles = List.filled_by(gene.alleles.size, rank => {
    Range { least, most } = odds.of_dominance(mothers, fathers, rank)
    AlleleOdds { allele: gene.alleles[rank].name, least, most }
  })

  GeneOdds { gene: gene.name, alleles }
}
