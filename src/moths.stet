// The routes for catching wild moths, and for looking at one's own.
import error
import json { Json }
import settings
import server/http { Created, Request, Response, SignedIn }
import server/saved_state { Tx }
import server/verbs { Verbs }
import ./access { Viewer }
import ./genetics { Looks, Sex }
import ./lists { ListQuery, Listing, listing_of }
import ./pace { Pace }
import ./rarity
import ./species { Species }
import ./state { Birth, Moth, Number, State, database }

const hours_between_catches = 24

// There are both sexes, so that a new player can always start breeding.
const catch_sexes: [Sex] = [:female, :male, :female, :male]

pub fn add_routes(edit router: http.Router<Text>) {
  router.write("POST /species/:species/catches", catch_moths)
  router.read("GET /species/:species/moths", list)
  router.read("GET /species/:species/moths/:number", show)
}

// `traits` has the allele that shows at each gene, or null if the gene is masked.
pub data MothView {
  number: Int,
  sex: Sex,
  description: Text,
  traits: Map<Text, Text?>,
  points: Int,
  origin: OriginView,
  is_on_loan: Bool,
  first_seen: Moment,
}

pub MothView is Json

pub type OriginView = wild | bred(BirthView) | borrowed(LenderView)
pub OriginView is Json { tag = :member("kind") }

pub data BirthView { clutch: Number, mother: Number, father: Number }
pub data LenderView { lender: Text }

fn view(state: State, of: Species, number: Int, moth: Moth) -> MothView {
  MothView {
    number,
    sex: moth.sex,
    description: genetics.describe(of, moth.sex, moth.looks),
    traits: traits(of, moth.looks),
    points: rarity.points(of, moth.looks),
    origin: match moth.origin {
      :wild => :wild
      :bred(Birth { clutch, mother, father }) => :bred(BirthView { clutch, mother, father })
      :borrowed(lender) => :borrowed(LenderView { lender })
    },
    is_on_loan: state.loans.has((of.name, moth.genome_id)),
    first_seen: moth.first_seen,
  }
}

pub fn view_by_number(state: State, viewer: Viewer, of: Species, number: Int) -> MothView {
  claim if succeeds { result.number == number }

  view(state, of, number, viewer.moth(state, of.name, number))
}

pub fn traits(of: Species, looks: Looks) -> Map<Text, Text?> {
  var by_gene = Map<Text, Text?>()
  for at, gene in of.genes {
    by_gene[gene.name] = looks[at].map(shown => gene.alleles[shown].name)
  }

  by_gene
}

data Catch is Json { moths: List<MothView>, next_catch_at: Moment }

fn catch_moths(caller: SignedIn<Text>, request: Request, species: Str) -> Response {
  wait = settings.Given<Pace>.get().hours(hours_between_catches)
  database.write(request, caller, (state, tx) => {
    viewer = access.writer_for(tx)
    of = state.species_named(species)
    state.check_room(viewer, of.name)
    if state.traps.get((viewer.id(), of.name)) is some(ready_at) and tx.now < ready_at {
      empty = error.new(429, "Your light trap is still empty.", code: "trap_empty")
      return pace.too_soon(request, empty, ready_at - tx.now)
    }

    next_catch_at = tx.now + wait
    state.traps.put((viewer.id(), of.name), next_catch_at)
    Created(Catch { moths: add_catch(edit state, tx, of), next_catch_at }).respond()
  })
}

fn add_catch(edit state: State, tx: Tx, of: Species) -> List<MothView> {
  viewer = access.writer_for(tx)
  var moths = List<MothView>()
  for sex in catch_sexes {
    invariant state.has_borrowed_nothing_since(old state, viewer)

    genome_id = state.add_wild_genome(of, sex)
    number = state.add_moth(tx, of, genome_id, :wild)
    moths.push(view_by_number(state, viewer, of, number))
  }

  moths
}

// The newest come first.
fn list(
  caller: SignedIn<Text>,
  request: Request,
  species: Str,
  query: ListQuery,
) -> Listing<MothView> {
  database.read(request, state => listing(state, access.viewer_for(caller), species, query))
}

pub fn listing(state: State, viewer: Viewer, species: Str, query: ListQuery) -> Listing<MothView> {
  of = state.species_named(species)
  rows = state.moths.all().under((viewer.id(), of.name)).reversed()
  listing_of(rows.page(query.from, query.limit, ((_, _, number), stored) => {
    some(view(state, of, number, viewer.open(stored)))
  }))
}

fn show(caller: SignedIn<Text>, species: Str, number: Int) -> MothView {
  look_up(database.state(), access.viewer_for(caller), species, number)
}

pub fn look_up(state: State, viewer: Viewer, species: Str, number: Int) -> MothView {
  view_by_number(state, viewer, state.species_named(species), number)
}
