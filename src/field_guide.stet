// The routes for species.
import error
import server/http { Anyone, Created, Request, Response, Staff }
import server/verbs { Verbs }
import ./lists { ListQuery, Listing, listing_of }
import ./rarity
import ./species { Species }
import ./state { database }

pub fn add_routes(edit router: http.Router<Text>) {
  router.read("GET /species", list)
  router.read("GET /species/:species", show)
  router.read("GET /species/:species/points", show_points)

  // allow(mass-assignment): the keeper writes every field of a species
  router.with(http.Options { max_body: 1 << 20 }, group => group.write("POST /species", define))
}

fn list(_: Anyone, request: Request, query: ListQuery) -> Listing<Text> {
  database.read(request, state => {
    listing_of(state.species.all().page(query.from, query.limit, (name, _) => some(copy name)))
  })
}

fn show(_: Anyone, species: Str) -> Species { database.state().species_named(species) }

// What each trait is worth when it shows, by gene and then by allele.
fn show_points(_: Anyone, species: Str) -> Map<Text, Map<Text, Int>> {
  Map.of(database.state().species_named(species).genes, gene => {
    var by_allele = Map<Text, Int>()
    for rank, allele in gene.alleles { by_allele[allele.name] = rarity.trait_points(gene, rank) }
    (copy gene.name, by_allele)
  })
}

fn define(keeper: Staff<Text>, request: Request, new: Species) -> Response {
  new.validate() catch flawed {
    fail error.with_field(error.bad_request(flawed.flaw.advice), flawed.field)
  }

  database.write(request, keeper, (state, _) => {
    if state.species.has(new.name) {
      fail error.conflict("That species is already defined.", code: "already_defined")
    }

    state.species.insert(new.name, new)
    Created(new).respond()
  })
}
