// The routes for a player's cabinet, and for the leaderboard that compares them.
import json { Json }
import server/http { Request, SignedIn }
import server/verbs { Verbs }
import ./access { Viewer }
import ./genetics
import ./lists { ListQuery, Listing, listing_of }
import ./state { State, database }

pub fn add_routes(edit router: http.Router<Text>) {
  router.read("GET /species/:species/cabinet", show_cabinet)
  router.read("GET /species/:species/leaderboard", list_leaders)
}

pub data CabinetView is Json { score: Int, specimens: List<SpecimenView> }

// `moth` is its number.
pub data SpecimenView is Json { moth: Int, points: Int, pattern: Text }

fn show_cabinet(caller: SignedIn<Text>, species: Str) -> CabinetView {
  cabinet_of(database.state(), access.viewer_for(caller), species)
}

pub fn cabinet_of(state: State, viewer: Viewer, species: Str) -> CabinetView {
  of = state.species_named(species)
  cabinet = state.cabinets.get((viewer.id(), of.name))
    else return CabinetView { score: 0, specimens: [] }
  specimens = cabinet.specimens.map(specimen => SpecimenView {
    moth: specimen.moth,
    points: specimen.points,
    pattern: genetics.describe_pattern(of, specimen.looks),
  })

  CabinetView { score: cabinet.score(), specimens }
}

pub data Leader is Json { player: Text, score: Int, rarest_pattern: Text }

// The best come first.
fn list_leaders(
  _: SignedIn<Text>,
  request: Request,
  species: Str,
  query: ListQuery,
) -> Listing<Leader> {
  database.read(request, state => leaders(state, species, query))
}

pub fn leaders(state: State, species: Str, query: ListQuery) -> Listing<Leader> {
  of = state.species_named(species)
  rows = state.cabinets.all_by(it => it.standing).under(of.name)
  listing_of(rows.page(query.from, query.limit, (_, cabinet) => {
    rarest = cabinet.specimens.first() else panic("a cabinet is saved with a hatchling in it")
    some(Leader {
      player: cabinet.player_name,
      score: cabinet.score(),
      rarest_pattern: genetics.describe_pattern(of, rarest.looks),
    })
  }))
}
