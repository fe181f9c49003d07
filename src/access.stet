// Who may read what. A player's rows can only be opened by that player's Viewer.
import error
import server/http
import server/members { Members }
import server/private_rows { Private, Reader }
import server/saved_state { Tx }
import ./state { Clutch, Moth, RowKey, State }

// Who is asking.
pub check Viewer { reader: Reader }

pub fn viewer_for(caller: http.SignedIn<Text>) -> Viewer {
  claim result.reader.owner == caller.id

  Viewer { reader: private_rows.read_as(caller.id) }
}

// Who a change is for, which a handler can't set.
pub fn writer_for(tx: Tx) -> Viewer {
  claim result.reader.owner == tx.user_id

  Viewer { reader: private_rows.read_as(tx.user_id) }
}

// The name that others know a player by.
pub fn name_of(accounts: Members, player_id: Str) -> Text {
  accounts.get(player_id)?.name else panic("an account is never removed")
}

pub fn player_name(tx: Tx) -> Text { name_of(tx.members, tx.user_id) }

pub fn Viewer.id(self) -> Str { @reader.owner }

pub fn Viewer.key(self, species: Str, number: Int) -> RowKey { (@id(), species, number) }

pub fn Viewer.open<T: Copy>(self, stored: Private<T>) -> T {
  claim stored.owner == @reader.owner

  stored.read(@reader) else panic("a row under a player's key is theirs")
}

// Returns none if there's no such row, or it's someone else's.
pub fn Viewer.try_open<T: Copy>(self, row: Private<T>?) -> T? {
  claim if result is not none { row is some(stored) and stored.owner == @reader.owner }

  stored = try row
  stored.read(@reader)
}

pub fn Viewer.moth(self, state: State, species: Str, number: Int) -> Moth {
  stored = state.moths.get(@key(species, number))
    else fail error.new(404, "You have no such moth.", code: "no_moth")
  @open(stored)
}

// A moth that the viewer may breed from: their own, or a borrowed one that's still being lent.
pub fn Viewer.parent(self, state: State, species: Str, number: Int) -> Moth {
  moth = @moth(state, species, number)
  if is_taken_back(state, species, moth) {
    fail error.conflict("That moth's owner has taken it back.", code: "taken_back")
  }

  moth
}

pub fn is_taken_back(state: State, species: Str, moth: Moth) -> Bool {
  moth.origin is :borrowed(_) and not state.loans.has((species, moth.genome_id))
}

// A moth that the viewer caught or bred.
pub fn Viewer.own_moth(self, state: State, species: Str, number: Int) -> Moth {
  moth = @moth(state, species, number)
  if moth.origin is :borrowed(_) {
    fail error.forbidden("That moth is someone else's.", code: "not_yours")
  }

  moth
}

pub fn Viewer.clutch(self, state: State, species: Str, number: Int) -> Clutch {
  stored = state.clutches.get(@key(species, number))
    else fail error.new(404, "You have no such clutch.", code: "no_clutch")
  @open(stored)
}
