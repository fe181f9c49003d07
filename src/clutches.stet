// The routes for pairing moths, and for looking at the clutches that they lay.
import error
import json { Json }
import settings
import server/http { Created, Request, Response, SignedIn }
import server/private_rows { Private }
import server/saved_state { Tx }
import server/verbs { Verbs }
import ./access { Viewer }
import ./genetics { Sex }
import ./lists { ListQuery, Listing, listing_of }
import ./moths { MothView }
import ./pace { Pace }
import ./species { Species }
import ./state { Clutch, Number, Repeat, State, cages, database, eggs_per_clutch }

pub fn add_routes(edit router: http.Router<Text>) {
  router.write("POST /species/:species/clutches", pair)
  router.read("GET /species/:species/clutches", list)
  router.read("GET /species/:species/clutches/:number", show)
}

// `hatchlings` is left out until they hatch.
pub data ClutchView {
  number: Int,
  mother: Number,
  father: Number,
  repeat: Int,
  eggs: Int,
  laid_at: Moment,
  hatches_at: Moment,
  hatchlings: List<MothView>?,
}

ClutchView is Json

fn view(state: State, viewer: Viewer, of: Species, number: Int, clutch: Clutch) -> ClutchView {
  ClutchView {
    number,
    mother: clutch.mother,
    father: clutch.father,
    repeat: clutch.repeat,
    eggs: clutch.eggs.size,
    laid_at: clutch.laid_at,
    hatches_at: clutch.hatches_at,
    hatchlings: clutch.hatchlings.map(numbers => {
      numbers.map(hatchling => moths.view_by_number(state, viewer, of, hatchling))
    }),
  }
}

pub data Pairing is Json { mother: Number, father: Number, repeat: Repeat = 0 }

fn pair(caller: SignedIn<Text>, request: Request, species: Str, pairing: Pairing) -> Response {
  database.write(request, caller, (state, tx) => {
    Created(add(edit state, tx, species, pairing, settings.Given<Pace>.get())).respond()
  })
}

pub fn add(edit state: State, tx: Tx, species: Str, pairing: Pairing, pace: Pace) -> ClutchView {
  // One clutch is saved, with the parents and the `repeat` that were asked for.
  spec player = access.writer_for(tx)
  claim if succeeds {
    key = player.key(species, result.number)
    player.try_open(state.clutches.row(key)) is some(laid)
      and state.has_laid_since(old state, player, key, laid)
      and (laid.mother, laid.father, laid.repeat)
        == (pairing.mother, pairing.father, pairing.repeat)
      and (old state).species.row(species) is some(kind)
      and (laid.laid_at, laid.hatches_at) == (tx.now, tx.now + pace.hour * kind.hatch_hours)
      and laid.hatchlings is none
  }

  viewer = access.writer_for(tx)
  of = state.species_named(species)
  clutch = lay(edit state, tx, of, pairing, pace.hours(of.hatch_hours))
  number = state.clutches.count_under((viewer.id(), of.name)) + 1
  state.clutches.insert(viewer.key(of.name, number), Private(viewer.id(), clutch))
  prove state.has_laid_since(old state, viewer, viewer.key(of.name, number), clutch)
  view(state, viewer, of, number, clutch)
}

// Every egg's genes are drawn and saved here, so nothing that's done later can change them.
fn lay(edit state: State, tx: Tx, of: Species, pairing: Pairing, wait: Duration) -> Clutch {
  spec player = access.writer_for(tx)
  claim if succeeds {
    result.eggs.size == eggs_per_clutch and (old state).are_unused(result.eggs)
  }

  claim if succeeds {
    state.has_only_gained_genomes_since(old state)
      and (old state).lets_pair(player, of.name, result)
      and state.is_bred_true(player, of.name, result)
  }

  claim if succeeds {
    (result.mother, result.father, result.repeat)
        == (pairing.mother, pairing.father, pairing.repeat)
      and (result.laid_at, result.hatches_at) == (tx.now, tx.now + wait)
      and result.hatchlings is none
  }

  viewer = access.writer_for(tx)
  mother = viewer.parent(state, of.name, pairing.mother)
  father = viewer.parent(state, of.name, pairing.father)
  check_sexes(mother.sex, father.sex)

  state.check_room(viewer, of.name)
  if state.clutches.count_by(it => it.unhatched, (viewer.id(), of.name)) >= cages {
    fail error.conflict("All of your cages have eggs in them.", code: "cages_full")
  }

  var eggs = List<Text>()
  for count in 0..eggs_per_clutch {
    invariant eggs.size == count and (old state).are_unused(eggs)
    invariant state.has_only_gained_genomes_since(old state)
    invariant state.are_eggs_of(eggs, mother, father)
    invariant count == 0
      or (state.has_genome(mother.genome_id) and state.has_genome(father.genome_id))
    invariant every id: Text {
      state.has_genome(id) == ((old state).has_genome(id) or eggs.has(id))
    }

    eggs.push(state.add_egg(of, mother, father))
  }

  Clutch {
    mother: pairing.mother,
    father: pairing.father,
    eggs,
    laid_at: tx.now,
    hatches_at: tx.now + wait,
    repeat: pairing.repeat,
  }
}

pub fn check_sexes(mother: Sex, father: Sex) {
  if mother != :female { fail wrong_sex("mother") }
  if father != :male { fail wrong_sex("father") }
}

fn wrong_sex(field: Str) -> error.Error {
  refusal = error.conflict("The mother has to be female, and the father male.", code: "wrong_sex")
  error.with_field(refusal, field)
}

// The newest come first.
fn list(
  caller: SignedIn<Text>,
  request: Request,
  species: Str,
  query: ListQuery,
) -> Listing<ClutchView> {
  database.read(request, state => listing(state, access.viewer_for(caller), species, query))
}

pub fn listing(
  state: State,
  viewer: Viewer,
  species: Str,
  query: ListQuery,
) -> Listing<ClutchView> {
  of = state.species_named(species)
  rows = state.clutches.all().under((viewer.id(), of.name)).reversed()
  listing_of(rows.page(query.from, query.limit, ((_, _, number), stored) => {
    some(view(state, viewer, of, number, viewer.open(stored)))
  }))
}

fn show(caller: SignedIn<Text>, species: Str, number: Int) -> ClutchView {
  look_up(database.state(), access.viewer_for(caller), species, number)
}

pub fn look_up(state: State, viewer: Viewer, species: Str, number: Int) -> ClutchView {
  of = state.species_named(species)
  view(state, viewer, of, number, viewer.clutch(state, of.name, number))
}
