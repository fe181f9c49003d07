// Proves that replies don't depend on the saved genomes: with any other genomes in their place, a
// player is sent the same, whether it's an answer or a refusal. Nothing calls this code.
import error
import server/saved_state { Tx }
import ./access { Viewer }
import ./clutches { Pairing }
import ./forecasts { ForecastQuery }
import ./lending
import ./lists { ListQuery }
import ./moths
import ./notebook_lists { NotebookQuery }
import ./notebook_routes
import ./pace { Pace }
import ./standings
import ./state { State }

// Every GET that needs a token. Add a case for each new one.
pub type Get =
  | moths(ListQuery)
  | moth(number: Int)
  | clutches(ListQuery)
  | clutch(number: Int)
  | notebook(NotebookQuery)
  | notebook_page(number: Int)
  | forecast(ForecastQuery)
  | loans(ListQuery)
  | cabinet
  | leaderboard(ListQuery)

pub fn genes_change_no_get(
  one: State,
  other: State,
  viewer: Viewer,
  species: Str,
  get: Get,
) -> ProofOnly<Bool> fails nothing {
  proved require one.differs_only_in_genes(other)
  claim result

  match get {
    :moths(query) => agree(one, other, it => moths.listing(it, viewer, species, query))
    :moth(number) => agree(one, other, it => moths.look_up(it, viewer, species, number))
    :clutches(query) => agree(one, other, it => clutches.listing(it, viewer, species, query))
    :clutch(number) => agree(one, other, it => clutches.look_up(it, viewer, species, number))
    :notebook(query) => agree(one, other, it => notebook_routes.listing(it, viewer, species, query))
    :notebook_page(number) =>
      agree(one, other, it => notebook_routes.look_up(it, viewer, species, number))
    :forecast(query) => agree(one, other, it => forecasts.look_up(it, viewer, species, query))
    :loans(query) => agree(one, other, it => lending.listing(it, species, query))
    :cabinet => agree(one, other, it => standings.cabinet_of(it, viewer, species))
    :leaderboard(query) => agree(one, other, it => standings.leaders(it, species, query))
  }
}

// Each of the two pairings draws its own eggs, so this covers their genes as well as the parents'.
pub fn genes_change_no_pairing(
  edit one: State,
  edit other: State,
  tx: Tx,
  species: Str,
  pairing: Pairing,
  pace: Pace,
) -> ProofOnly<Bool> fails nothing {
  proved require one.differs_only_in_genes(other)
  claim result

  first = outcome(() => clutches.add(edit one, tx, species, pairing, pace))
  second = outcome(() => clutches.add(edit other, tx, species, pairing, pace))

  // The prover needs the reply a few fields at a time.
  prove if first is :refused(_) { identical(first, second) }
  prove if first is :replied(a) and second is :replied(b) { a.number == b.number }
  prove if first is :replied(a) and second is :replied(b) {
    a.eggs == b.eggs and a.laid_at == b.laid_at and a.hatchlings is none and b.hatchlings is none
  }

  prove if first is :replied(a) and second is :replied(b) { a.hatches_at == b.hatches_at }
  proof_only(identical(first, second))
}

type Outcome<T> = replied(T) | refused(error.Error)

inline fn agree<T>(
  one: State,
  other: State,
  reply: fn(State) -> T fails error.Error,
) -> ProofOnly<Bool> {
  first = outcome(() => reply(one))
  second = outcome(() => reply(other))
  proof_only(identical(first, second))
}

inline fn outcome<T>(reply: fn() -> T fails error.Error) -> Outcome<T> {
  :replied(reply() catch refusal { return :refused(refusal) })
}
