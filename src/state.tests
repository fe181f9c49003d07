// These tests break each rule in `State.rules` on purpose. The routes never do, so nothing else
// would notice if a rule were weakened or removed.
import ./samples { emperor }

// Returns the name of the rule that the edit breaks, or "" if it breaks none.
fn broken_by(before: State, take tx: Tx, make_edit: fn(edit State)) -> Text {
  var after = copy before
  make_edit(edit after)
  saved_state.run_rules(before, after, edit tx)
  tx.broken_rule.map(broken => "{broken.text()}") else ""
}

fn as_keeper() -> Tx {
  saved_state.fake_tx("keeper", Moment.epoch(), role: keeper_role)
}

fn as_player(id: Str) -> Tx { saved_state.fake_tx(id, Moment.epoch()) }

fn add_emperor(edit state: State) { state.species.insert("emperor", emperor()) }

test "only the keeper defines a species" {
  expect broken_by(State {}, as_keeper(), add_emperor) == ""
  expect broken_by(State {}, as_player("ann"), add_emperor) == "only the keeper defines a species"
}

test "a species never changes" {
  var before = State {}
  add_emperor(edit before)
  rule = "a species never changes"
  expect broken_by(before, as_keeper(), state => state.species.remove("emperor")) == rule
  expect broken_by(before, as_keeper(), state => {
    _ = state.species.update("emperor", it => it.genes[1].alleles.reverse())
  }) == rule
}
