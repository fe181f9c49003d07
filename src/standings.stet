// The routes for a player's cabinet, and for the leaderboard that compares them.
import json { Json }
import server/http { Request, SignedIn }
import server/verbs { Verbs }
import ./access
import ./genetics
import ./paging { Listing, PageQuery }
import ./state { database }

pub fn add_routes(edit router: http.Router<Text>) {
  router.read("GET /species/:species/cabinet", show_cabinet)
  router.read("GET /species/:species/leaderboard", list_leaders)
}

data CabinetView is Json { score: Int, specimens: List<SpecimenView> }
data SpecimenView is Json { moth: Int, points: Int, pattern: Text }

fn show_cabinet(caller: SignedIn<Text>, species: Str) -> CabinetView {
  state = database.state()
  of = state.species_named(species)
  cabinet = state.cabinets.get((access.viewer_for(caller).id(), of.name))
    else return CabinetView { score: 0, specimens: [] }
  specimens = cabinet.specimens.map(specimen => SpecimenView {
    moth: specimen.moth,
    points: specimen.points,
    pattern: genetics.describe_pattern(of, specimen.looks),
  })

  CabinetView { score: cabinet.score(), specimens }
}

data Leader is Json { player: Text, score: Int, rarest_pattern: Text }

// The best come first.
fn list_leaders(
  _: SignedIn<Text>,
  request: Request,
  species: Str,
  query: PageQuery,
) -> Listing<Leader> {
  database.read(request, state => {
    of = state.species_named(species)
    rows = state.cabinets.all_by(it => it.standing).under(of.name)
    page = rows.page(query.from, query.limit, (_, cabinet) => {
      rarest = cabinet.specimens.first() else panic("a cabinet is saved with a hatchling in it")
      some(Leader {
        player: cabinet.player_name,
        score: cabinet.score(),
        rarest_pattern: genetics.describe_pattern(of, rarest.looks),
      })
    })

    Listing { items: page.items, next: page.next }
  })
}
