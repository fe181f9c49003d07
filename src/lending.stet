// The routes for the lending board. Anyone can borrow a moth that's on it, and breed from it until
// its owner takes it back.
import error
import json { Json }
import settings
import server/http { Created, Request, Response, SignedIn }
import server/verbs { Verbs }
import ./access { Viewer }
import ./genetics { Sex }
import ./lists { ListQuery, Listing, listing_of }
import ./moths
import ./pace { Pace }
import ./species { Species }
import ./state { Loan, Place, RowKey, State, borrowing_places, database, hours_per_borrowing }

// For each player and species, so that nobody can bury the others' loans.
const max_loans = 50

pub fn add_routes(edit router: http.Router<Text>) {
  router.write("PUT /species/:species/moths/:number/loan", lend)
  router.write("DELETE /species/:species/moths/:number/loan", take_back)
  router.read("GET /species/:species/loans", list)
  router.write("POST /species/:species/loans/:id/borrow", borrow)
}

pub data LoanView is Json {
  id: Text,
  lender: Text,
  sex: Sex,
  description: Text,
  traits: Map<Text, Text?>,
}

fn view(of: Species, id: Str, loan: Loan) -> LoanView {
  LoanView {
    id,
    lender: loan.lender_name,
    sex: loan.sex,
    description: genetics.describe(of, loan.sex, loan.looks),
    traits: moths.traits(of, loan.looks),
  }
}

fn lend(caller: SignedIn<Text>, request: Request, species: Str, number: Int) -> Response {
  database.write(request, caller, (state, tx) => {
    viewer = access.writer_for(tx)
    of = state.species_named(species)
    moth = viewer.own_moth(state, of.name, number)
    if state.loans.get((of.name, moth.genome_id)) is some(loan) {
      return http.json_of(200, view(of, moth.genome_id, loan))
    }

    if state.loans.count_by(it => it.lender, (viewer.id(), of.name)) >= max_loans {
      fail error.conflict("Take a moth back before you lend another.", code: "too_many_loans")
    }

    loan = Loan {
      lender_id: viewer.id(),
      lender_name: access.player_name(tx),
      sex: moth.sex,
      looks: moth.looks,
      since: tx.now,
    }

    state.loans.insert((of.name, moth.genome_id), loan)
    Created(view(of, moth.genome_id, loan)).respond()
  })
}

fn take_back(caller: SignedIn<Text>, request: Request, species: Str, number: Int) -> Response {
  database.write(request, caller, (state, tx) => {
    of = state.species_named(species)
    moth = access.writer_for(tx).own_moth(state, of.name, number)
    state.loans.remove((of.name, moth.genome_id))
    http.empty(204)
  })
}

// The newest come first.
fn list(_: SignedIn<Text>, request: Request, species: Str, query: ListQuery) -> Listing<LoanView> {
  database.read(request, state => listing(state, species, query))
}

pub fn listing(state: State, species: Str, query: ListQuery) -> Listing<LoanView> {
  of = state.species_named(species)
  rows = state.loans.all_by(it => it.newest).under(of.name).reversed()
  listing_of(rows.page(query.from, query.limit, ((_, id), loan) => some(view(of, id, loan))))
}

// Gives the moth a number among the borrower's own, and so a page in their notebook.
fn borrow(caller: SignedIn<Text>, request: Request, species: Str, id: Str) -> Response {
  database.write(request, caller, (state, tx) => {
    viewer = access.writer_for(tx)
    of = state.species_named(species)
    loan = state.loans.get((of.name, id))
      else fail error.new(404, "That moth isn't being lent.", code: "no_loan")
    if loan.lender_id == viewer.id() {
      fail error.conflict("That moth is your own.", code: "own_moth")
    }

    if state.moths.find(it => it.genome, (viewer.id(), id)) is some(((_, _, number), _)) {
      return http.json_of(200, moths.view_by_number(state, viewer, of, number))
    }

    state.check_room(viewer, of.name)
    place = match find_place(state, viewer, of.name, tx.now) {
      :free(key) => key
      :none_until(first_free) => {
        enough = error.new(429, "You've borrowed enough for one day.", code: "borrowed_enough")
        return pace.too_soon(request, enough, first_free - tx.now)
      }
    }

    number = state.add_moth(tx, of, id, :borrowed(loan.lender_name))
    free_at = tx.now + settings.Given<Pace>.get().hours(hours_per_borrowing)
    state.places.put(place, Place { moth: number, free_at })
    Created(moths.view_by_number(state, viewer, of, number)).respond()
  })
}

type Vacancy = free(RowKey) | none_until(Moment)

fn find_place(state: State, viewer: Viewer, species: Str, now: Moment) -> Vacancy {
  var free_times = List<Moment>()
  for number in 1..=borrowing_places {
    key = viewer.key(species, number)
    place = state.places.get(key) else return :free(key)
    if place.free_at <= now { return :free(key) }
    free_times.push(place.free_at)
  }

  :none_until(free_times.min() else panic("there's at least one place"))
}
