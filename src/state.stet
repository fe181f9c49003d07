// The stored data, and the rules that every change to it has to follow.
import error
import server/saved_state { Tx }
import server/store
import ./species { Species }

pub const keeper_role = 1

pub type State { pub species: store.Table<Text, Species> = store.Table() }  // by name
pub State is store.Tables

pub const database = saved_state.Database<State>.new()

pub fn State.species_named(self, name: Str) -> Species {
  @species.get(name) else fail error.new(404, "There's no such species.", code: "no_species")
}

pub State is saved_state.Stored {
  keeps_members = true

  // This runs after every change, whichever route or job made it. If a rule is broken, nothing is
  // saved.
  fn rules(before: State, after: State, edit tx: Tx) {
    // A new table won't compile until it's listed here.
    State { species } = after

    by_keeper = species.all_changes(before.species, (_, _, _) => tx.role >= keeper_role)
    tx.guard_rule("only the keeper defines a species", by_keeper)

    kept_species =
      tx.keeps_rule("a species never changes", species.all_old_rows(before.species, _ => false))
    proved require kept_species
  }
}
