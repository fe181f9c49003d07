// These tests break each rule in `State.rules` on purpose. The routes never do, so nothing else
// would notice if a rule were weakened or removed.
import ./samples { emperor, emperor_genome }

const game_hour = 10m  // So the emperor's eggs take a real hour.

with settings.Given = settings.give(Pace { hour: game_hour })

// Returns the name of the rule that the edit breaks, or "" if it breaks none.
fn broken_by(before: State, take tx: Tx, make_edit: fn(edit State)) -> Text {
  var after = copy before
  make_edit(edit after)
  saved_state.run_rules(before, after, edit tx)
  tx.broken_rule.map(broken => "{broken.text()}") else ""
}

fn as_keeper() -> Tx {
  saved_state.fake_tx("keeper", Moment.epoch(), role: keeper_role)
}

fn as_player(id: Str) -> Tx { saved_state.fake_tx(id, Moment.epoch()) }

fn add_emperor(edit state: State) { state.species.insert("emperor", emperor()) }

test "only the keeper defines a species" {
  expect broken_by(State {}, as_keeper(), add_emperor) == ""
  expect broken_by(State {}, as_player("ann"), add_emperor) == "only the keeper defines a species"
}

test "a species is saved under its name" {
  expect broken_by(State {}, as_keeper(), state => state.species.insert("luna", emperor()))
    == "a species is saved under its name"
}

test "a species never changes" {
  var before = State {}
  add_emperor(edit before)
  rule = "a species never changes"
  expect broken_by(before, as_keeper(), state => state.species.remove("emperor")) == rule
  expect broken_by(before, as_keeper(), state => {
    _ = state.species.update("emperor", it => it.genes[1].alleles.reverse())
  }) == rule
}

// Ann has a female as moth 1 and a male as moth 2, whose genomes are "her" and "him".
fn with_couple() -> State {
  var state = State {}
  add_emperor(edit state)
  state.genomes.insert("her", emperor_genome(:female, "ground=rose/jade"))
  state.genomes.insert("him", emperor_genome(:male, ""))
  for id in ["her", "him"] { _ = state.add_moth(as_player("ann"), emperor(), id, :wild) }
  state
}

// Adds a new genome, and returns a true row for it.
fn new_moth(edit state: State, words: Str = "") -> Moth {
  genome = emperor_genome(:male, words)
  state.genomes.insert("new", genome)
  looks = genome.looks(emperor())
  Moth { genome_id: "new", sex: :male, looks, origin: :wild, first_seen: Moment.epoch() }
}

fn broken_by_ann(before: State, make_edit: fn(edit State)) -> Text {
  broken_by(before, as_player("ann"), make_edit)
}

// Ann saves a new wild moth under `key`, once `change` has edited it.
fn broken_by_catch(key: RowKey, change: fn(edit Moth)) -> Text {
  broken_by_ann(with_couple(), state => {
    var moth = new_moth(edit state)
    change(edit moth)
    state.moths.insert(key, Private("ann", moth))
  })
}

test "genomes and moths never change" {
  expect broken_by_ann(
    with_couple(),
    state => state.genomes.put("her", emperor_genome(:female, "")),
  ) == "a genome never changes"
  expect broken_by_ann(with_couple(), state => state.moths.remove(("ann", "emperor", 2)))
    == "a moth never changes"
}

test "a player changes only their own rows" {
  rule = "a player changes only their own rows"
  expect broken_by_catch(("bo", "emperor", 1), _ => {}) == rule
  cabinet = Cabinet { player_name: "bo", since: Moment.epoch() }
  expect broken_by_ann(State {}, state => state.cabinets.put(("bo", "emperor"), cabinet)) == rule
  expect broken_by_ann(State {}, state => state.traps.put(("bo", "emperor"), Moment.epoch()))
    == rule
  expect broken_by_ann(State {}, state => state.password_changes.put("bo", 1)) == rule
}

test "a new moth has the next number, and its true sex and looks" {
  next: RowKey = ("ann", "emperor", 3)
  expect broken_by_catch(next, _ => {}) == ""
  expect broken_by_catch(("ann", "emperor", 4), _ => {}) == "moths are numbered without gaps"
  expect broken_by_catch(next, moth => moth.sex = :female) == "a moth looks as its genes say"
  expect broken_by_catch(next, moth => moth.looks[1] = 3) == "a moth looks as its genes say"
}

test "a new moth hides its masked genes, and no others" {
  (bands, rule) = (2, "a moth looks as its genes say")
  expect broken_by_catch(("ann", "emperor", 3), moth => moth.looks[bands] = none) == rule
  expect broken_by_ann(with_couple(), state => {
    var moth = new_moth(edit state, "ground=soot/soot")
    moth.looks[bands] = 0
    state.moths.insert(("ann", "emperor", 3), Private("ann", moth))
  }) == rule
}

test "a new moth can't carry an allele that its species doesn't have" {
  var genome = emperor_genome(:male, "")
  genome.pairs[0].paternal = 2
  expect broken_by_ann(with_couple(), state => {
    state.genomes.insert("new", genome)
    _ = state.add_moth(as_player("ann"), emperor(), "new", :wild)
  }) == "a moth looks as its genes say"
}

test "someone else's moth can't be passed off as a catch" {
  expect broken_by(with_couple(), as_player("bo"), state => {
    _ = state.add_moth(as_player("bo"), emperor(), "her", :wild)
  }).starts_with("a player sees only")
}

test "a notebook is full at 10,000 moths" {
  var state = with_couple()
  (tx, of) = (as_player("ann"), emperor())
  viewer = access.writer_for(tx)
  for _ in 2..9_999 { _ = state.add_moth(tx, of, "her", :wild) }
  expect state.check_room(viewer, "emperor") succeeds

  _ = state.add_moth(tx, of, "her", :wild)
  expect state.check_room(viewer, "emperor") fails error.Error { status: 409, .. }
  expect state.check_room(viewer, "luna") succeeds
}

const first_clutch: RowKey = ("ann", "emperor", 1)

// The genome id of one egg in the clutch that has this number.
fn egg_id(at: Int, clutch: Int = 1) -> Text { "egg {at} of clutch {clutch}" }

const first_egg = egg_id(0)

// Adds twelve eggs with the same genes, for the clutch that has this number. Returns that clutch,
// which is from moths 1 and 2, and is due an hour after it's laid.
fn new_clutch(
  edit state: State,
  words: Str = "ground=jade/russet",
  number: Int = 1,
  laid_at: Moment = Moment.epoch(),
) -> Clutch {
  eggs = List.filled_by(12, at => egg_id(at, number))
  for egg in eggs { state.genomes.insert(egg, emperor_genome(:male, words)) }
  Clutch { mother: 1, father: 2, eggs, laid_at, hatches_at: laid_at + 1h }
}

fn lay(edit state: State, words: Str, player: Str = "ann") {
  clutch = new_clutch(edit state, words)
  state.clutches.insert((player, "emperor", 1), Private(player, clutch))
}

// Ann saves a new clutch, once `change` has edited it.
fn broken_by_laying(change: fn(edit Clutch)) -> Text {
  broken_by_ann(with_couple(), state => {
    var clutch = new_clutch(edit state)
    change(edit clutch)
    state.clutches.insert(first_clutch, Private("ann", clutch))
  })
}

fn with_egg() -> State {
  var state = with_couple()
  lay(edit state, "ground=jade/russet")
  state
}

fn change_clutch(edit state: State, change: fn(edit Clutch)) {
  stored = state.clutches.get(first_clutch) else panic("it was laid")
  var clutch = access.writer_for(as_player("ann")).open(stored)
  change(edit clutch)
  state.clutches.put(first_clutch, Private("ann", clutch))
}

test "an egg has one copy of each gene from each parent" {
  expect broken_by_ann(with_couple(), state => lay(edit state, "ground=jade/russet")) == ""
  expect broken_by_ann(with_couple(), state => lay(edit state, "ground=jade/rose"))
    == "an egg has one copy of each gene from each parent"
}

test "a clutch has a female and a male for parents" {
  (mother, father): (Number, Number) = each((1, 1), (2, 2), (2, 1), (1, 3), (3, 2))
  expect broken_by_laying(it => (it.mother, it.father) = (mother, father))
    == "a mother is female and a father is male"
}

test "a new clutch waits for just its species' hours, at the game's pace" {
  rule = "a new clutch is due after its species' hours"
  expect broken_by_laying(_ => {}) == ""
  expect broken_by_laying(it => it.hatches_at = it.laid_at) == rule
  expect broken_by_laying(it => it.hatches_at -= 1ms) == rule
  expect broken_by_laying(it => it.hatches_at += 1ms) == rule
  expect broken_by_laying(it => it.laid_at -= 1h) == rule
  expect broken_by_laying(it => it.hatchlings = [1, 2]) == rule
}

test "a clutch is laid with twelve new eggs" {
  rule = "a clutch is laid with twelve new eggs"
  expect broken_by_laying(it => it.eggs.clear()) == rule
  expect broken_by_laying(it => it.eggs.truncate(11)) == rule
  expect broken_by_laying(it => it.eggs[11] = first_egg) == rule
  expect broken_by_laying(it => it.eggs[11] = "him") == rule
}

test "an egg can't be shown as a catch, or put in a second clutch, even as it's laid" {
  is_caught = each(true, false)
  expect broken_by_ann(with_couple(), state => {
    clutch = new_clutch(edit state)
    state.clutches.insert(first_clutch, Private("ann", clutch))
    if is_caught {
      _ = state.add_moth(as_player("ann"), emperor(), first_egg, :wild)
    } else {
      state.clutches.insert(("ann", "emperor", 2), Private("ann", clutch))
    }
  }) == "a new egg is in one clutch and nowhere else"
}

test "a clutch's eggs, parents, time and repeat never change" {
  rule = "a clutch changes only by hatching, once"
  expect broken_by_ann(with_egg(), state => change_clutch(edit state, it => it.repeat = 1)) == rule
  expect broken_by_ann(with_egg(), state => change_clutch(edit state, it => it.eggs = ["him"]))
    == rule
  expect broken_by_ann(with_egg(), state => change_clutch(edit state, it => it.father = 1)) == rule
  expect broken_by_ann(with_egg(), state => change_clutch(edit state, it => it.hatches_at -= 1s))
    == rule
  expect broken_by_ann(with_egg(), state => state.clutches.remove(first_clutch)) != ""
}

const due = Moment.epoch() + 1h
const first_birth = Birth { clutch: 1, mother: 1, father: 2 }

// Hatches Ann's clutch, as her moths 3 to 14. The first of them has this genome and birth.
fn hatch(edit state: State, genome_id: Str = first_egg, birth: Birth = first_birth) {
  (tx, of) = (as_player("ann"), emperor())
  var hatchlings: List<Number> = [state.add_moth(tx, of, genome_id, :bred(birth))]
  for at in 1..12 {
    hatchlings.push(state.add_moth(tx, of, egg_id(at), :bred(first_birth)))
  }

  change_clutch(edit state, it => it.hatchlings = copy hatchlings)
}

// Ann makes the edit at that time, with her clutch waiting.
fn broken_at(now: Moment, make_edit: fn(edit State)) -> Text {
  broken_by(with_egg(), saved_state.fake_tx("ann", now), make_edit)
}

test "a clutch hatches once" {
  expect broken_at(due, state => hatch(edit state)) == ""

  var hatched = with_egg()
  hatch(edit hatched)
  expect broken_by_ann(hatched, state => change_clutch(edit state, it => it.hatchlings = none))
    == "a clutch changes only by hatching, once"
}

test "a hatchling comes from its clutch's egg and parents, and not early" {
  rule = "a player sees only what is caught, lent or hatched in its time"
  expect broken_at(due - 1ms, state => hatch(edit state)) == rule
  expect broken_at(due, state => hatch(edit state, "him")) == rule
  for birth in [Birth { ..first_birth, mother: 2, father: 1 }, Birth { ..first_birth, clutch: 2 }] {
    expect broken_at(due, state => hatch(edit state, first_egg, birth)) == rule
  }
}

test "a clutch's hatchlings are all of its eggs, and nothing else" {
  others: List<Number> = List.filled_by(11, at => at + 4)
  hatchlings: List<Number> = each(List<Number>(), others, [2] + others, [4] + others, [15] + others)
  expect broken_at(due, state => {
    hatch(edit state)
    change_clutch(edit state, it => it.hatchlings = copy hatchlings)
  }) == "a clutch hatches into its own eggs, when it's due"
}

test "an egg can't hatch while its clutch stays unhatched" {
  expect broken_at(due, state => {
    _ = state.add_moth(as_player("ann"), emperor(), first_egg, :bred(first_birth))
  }) == "an egg hatches only with its whole clutch"
}

// Ann lays twelve more eggs from moths 1 and 2, under her next number, once `change` has edited the
// clutch.
fn lay_another(edit state: State, now: Moment, change: fn(edit Clutch)) {
  number = state.clutches.count_under(("ann", "emperor")) + 1
  var clutch = new_clutch(edit state, number: number, laid_at: now)
  change(edit clutch)
  state.clutches.insert(("ann", "emperor", number), Private("ann", clutch))
}

test "a fourth clutch can't wait beside three others, but a hatched one takes no cage" {
  var state = with_egg()
  lay_another(edit state, Moment.epoch(), _ => {})
  expect broken_by_ann(state, it => lay_another(edit it, Moment.epoch(), _ => {})) == ""

  lay_another(edit state, Moment.epoch(), _ => {})
  expect broken_by_ann(state, it => lay_another(edit it, Moment.epoch(), _ => {}))
    == "at most three clutches of a species wait at once"

  hatch(edit state)
  expect broken_by_ann(state, it => lay_another(edit it, Moment.epoch(), _ => {})) == ""
}

test "a hatch lays at most one clutch, from the same parents and with one repeat less" {
  (asked, next, count, (mother, father), is_allowed): (
    Repeat,
    Repeat,
    Int,
    (Number, Number),
    Bool,
  ) = each(
    (2, 1, 1, (1, 2), true),
    (1, 0, 1, (1, 2), true),
    (2, 1, 0, (1, 2), true),
    (0, 0, 1, (1, 2), false),
    (2, 2, 1, (1, 2), false),
    (2, 0, 1, (1, 2), false),
    (2, 1, 2, (1, 2), false),
    (2, 1, 1, (3, 2), false),
    (2, 1, 1, (1, 4), false),
  )

  var before = with_egg()
  change_clutch(edit before, it => it.repeat = asked)
  for id in ["her", "him"] {
    before.genomes.insert("{id} twin", before.genome(id))
    _ = before.add_moth(as_player("ann"), emperor(), "{id} twin", :wild)
  }

  expect broken_by(before, saved_state.fake_tx("ann", due), state => {
    hatch(edit state)
    for _ in 0..count {
      lay_another(edit state, due, it => it = Clutch { ..it, mother, father, repeat: next })
    }
  }) == if is_allowed { "" } else { "a change lays one clutch, and a hatch only its repeat" }
}

fn lend(edit state: State, lender_id: Str, genome_id: Str) {
  genome = state.genome(genome_id)
  (sex, looks) = (genome.sex, genome.looks(emperor()))
  loan = Loan { lender_id, lender_name: lender_id, sex, looks, since: Moment.epoch() }
  state.loans.put(("emperor", genome_id), loan)
}

// A game day after the epoch, which is when Bo borrows.
const next_day = Moment.epoch() + game_hour * 24

// Bo borrows Ann's female and male, as his moths 1 and 2, in his places 1 and 2.
fn borrow_couple(edit state: State) {
  for id in ["her", "him"] {
    moth = state.add_moth(as_player("bo"), emperor(), id, :borrowed("ann"))
    state.places.put(("bo", "emperor", moth), Place { moth, free_at: next_day })
  }
}

fn with_loans() -> State {
  var state = with_couple()
  for id in ["her", "him"] { lend(edit state, "ann", id) }
  state
}

test "only its owner lends a moth or takes it back" {
  rule = "only its owner lends a moth or takes it back"
  expect broken_by_ann(with_couple(), state => lend(edit state, "ann", "him")) == ""
  expect broken_by_ann(with_egg(), state => lend(edit state, "ann", first_egg)) == rule
  expect broken_by(with_loans(), as_player("bo"), state => state.loans.remove(("emperor", "him")))
    == rule

  var returned = with_loans()
  borrow_couple(edit returned)
  returned.loans.remove(("emperor", "him"))
  expect broken_by(returned, as_player("bo"), state => lend(edit state, "bo", "him")) == rule
}

test "the lending board can't show a hidden allele, or the wrong sex" {
  shows_jade = each(true, false)
  expect broken_by_ann(with_couple(), state => {
    lend(edit state, "ann", "her")
    _ = state.loans.update(("emperor", "her"), loan => {
      if shows_jade { loan.looks[1] = 3 } else { loan.sex = :male }
    })
  }) == "the lending board shows a moth as it looks"
}

test "a moth is borrowed and bred from only while it's lent" {
  expect broken_by(with_loans(), as_player("bo"), borrow_couple) == ""
  expect broken_by(with_couple(), as_player("bo"), borrow_couple).starts_with("a player sees only")

  var before = with_loans()
  borrow_couple(edit before)
  taken_back = each("", "her", "him")
  before.loans.remove(("emperor", taken_back))
  broken = broken_by(before, as_player("bo"), state => lay(edit state, "ground=jade/russet", "bo"))
  expect broken == if taken_back == "" { "" } else { "a borrowed moth breeds only while it's lent" }
}

test "each borrowed moth takes its own place, out of eight, for just a day" {
  rule = "a borrowed moth takes one of eight places for a day"
  taken = Place { moth: 2, free_at: next_day }
  (kind, number, place, is_allowed) = each(
    ("emperor", 8, taken, true),
    ("emperor", 9, taken, false),
    ("emperor", 0, taken, false),
    ("emperor", 1, taken, false),
    ("luna", 2, taken, false),
    ("emperor", 2, Place { ..taken, moth: 1 }, false),
    ("emperor", 2, Place { ..taken, free_at: next_day - 1ms }, false),
    ("emperor", 2, Place { ..taken, free_at: next_day + 1ms }, false),
  )

  expect broken_by(with_loans(), as_player("bo"), state => {
    borrow_couple(edit state)
    state.places.remove(("bo", "emperor", 2))
    state.places.put(("bo", kind, number), place)
  }) == if is_allowed { "" } else { rule }
}

test "a place is cleared only by its player, and not early" {
  var before = with_loans()
  borrow_couple(edit before)
  (player, now, broken) = each(
    ("bo", next_day, ""),
    ("bo", next_day - 1ms, "a borrowing place isn't freed early"),
    ("ann", next_day, "a player changes only their own rows"),
  )

  tx = saved_state.fake_tx(player, now)
  expect broken_by(before, tx, state => state.places.remove(("bo", "emperor", 1))) == broken
}

const code_hash: CodeHash = [7; 32]

fn add_invitation(edit state: State) { state.invitations.put(code_hash, :unused) }

test "only the keeper makes an invitation" {
  expect broken_by(State {}, as_keeper(), add_invitation) == ""
  expect broken_by_ann(State {}, add_invitation) == "only the keeper makes an invitation"
}

test "an invitation is used once, by the player that it names" {
  rule = "an invitation changes only by being used, once"
  var before = State {}
  add_invitation(edit before)
  expect broken_by_ann(before, state => state.invitations.put(code_hash, :used("ann"))) == ""
  expect broken_by_ann(before, state => state.invitations.put(code_hash, :used("bo"))) == rule
  expect broken_by_ann(before, state => state.invitations.remove(code_hash)) == rule

  before.invitations.put(code_hash, :used("bo"))
  expect broken_by_ann(before, state => state.invitations.put(code_hash, :used("ann"))) == rule
  expect broken_by(before, as_keeper(), add_invitation) == rule
}
