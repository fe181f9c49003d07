// The rules that every change has to follow, whichever route or job makes it. If one is broken,
// nothing is saved, and the log names the first.
//
// Each rule is checked on every change. One that has `keeps_rule` and a `proved require` is also
// proved of every route and job. That proof is made at each change, so the groups are `inline`.
part of state

pub State is saved_state.Stored {
  keeps_members = true

  fn rules(before: State, after: State, edit tx: Tx) {
    // A new table won't compile until it's listed here. Give it its rules at the same time.
    State {
      species: _,
      moths: _,
      clutches: _,
      loans: _,
      places: _,
      cabinets: _,
      traps: _,
      invitations: _,
      password_changes: _,
      genomes: _,
    } = after

    species_rules(before, after, edit tx)
    row_rules(before, after, edit tx)
    new_moths_are_genuine = moth_rules(before, after, edit tx)
    egg_rules(before, after, edit tx)
    laying_rules(before, after, edit tx)
    hatching_rules(before, after, edit tx)
    lending_rules(before, after, edit tx)
    borrowing_rules(before, after, edit tx)
    invitation_rules(before, after, edit tx)

    // A change whose new moths aren't genuine is never saved, so the proof can leave it out.
    if not tx.skips_proof and new_moths_are_genuine {
      prove after.keeps_rows_of(before)
      prove after.keeps_eggs_of(before)
      proof stays_explained(before, after)
      proved require if before.is_explained() { after.is_explained() }
    }
  }
}

// ## Species

inline fn species_rules(before: State, after: State, edit tx: Tx) {
  by_keeper = after.species.all_changes(before.species, (_, _, _) => tx.role >= keeper_role)
  tx.guard_rule("only the keeper defines a species", by_keeper)

  species_are_fixed = after.species.all_old_rows(before.species, _ => false)
  kept_species_fixed = tx.keeps_rule("a species never changes", species_are_fixed)
  proved require kept_species_fixed

  has_own_name = after.species.all_changes(before.species, (name, _, of) => of?.name == name)
  kept_own_name = tx.keeps_rule("a species is saved under its name", has_own_name)
  proved require kept_own_name
}

// ## Which rows a change may touch

inline fn row_rules(before: State, after: State, edit tx: Tx) {
  genomes_are_fixed = after.genomes.all_old_rows(before.genomes, _ => false)
  kept_genomes_fixed = tx.keeps_rule("a genome never changes", genomes_are_fixed)
  proved require kept_genomes_fixed

  moths_are_fixed = after.moths.all_old_rows(before.moths, _ => false)
  kept_moths_fixed = tx.keeps_rule("a moth never changes", moths_are_fixed)
  proved require kept_moths_fixed

  State { traps, cabinets, places, password_changes, moths, clutches, .. } = after
  only_own_rows = traps.all_changes(before.traps, ((player, _), _, _) => player == tx.user_id)
    and cabinets.all_changes(before.cabinets, ((player, _), _, _) => player == tx.user_id)
    and places.all_changes(before.places, ((player, _, _), _, _) => player == tx.user_id)
    and password_changes.all_changes(
      before.password_changes,
      (player, _, _) => player == tx.user_id,
    )
    and moths.all_changes(before.moths, ((player, _, _), _, row) => {
      player == tx.user_id and row?.owner == player
    })
    and clutches.all_changes(before.clutches, ((player, _, _), _, row) => {
      player == tx.user_id and row?.owner == player
    })

  kept_own_rows = tx.keeps_rule("a player changes only their own rows", only_own_rows)
  proved require kept_own_rows
}

// ## Moths, whether they're caught, hatched or borrowed

// Returns whether the new moths are genuine: each looks as its genes say, and may be seen.
inline fn moth_rules(before: State, after: State, edit tx: Tx) -> Bool {
  viewer = access.writer_for(tx)

  // The notebook finds a parent by its number.
  has_no_gaps = after.moths.all_changes(before.moths, ((player, name, number), _, _) => {
    number == 1 or after.moths.has((player, name, number - 1))
  })

  tx.guard_rule("moths are numbered without gaps", has_no_gaps)

  looks_are_true = after.all_look_true(before, viewer)
  tx.guard_rule("a moth looks as its genes say", looks_are_true)

  may_be_seen = after.all_may_be_seen(before, viewer, tx.now)
  tx.guard_rule("a player sees only what is caught, lent or hatched in its time", may_be_seen)

  looks_are_true and may_be_seen
}

fn State.seen_by(self, viewer: Viewer, species_name: Str, number: Int) -> Moth? {
  viewer.try_open(@moths.get(viewer.key(species_name, number)))
}

fn State.all_look_true(self, before: State, viewer: Viewer) -> Bool {
  claim if result and @moths.has_same_origin(before.moths) { @new_moths_look_true(before) }

  @moths.all_changes(before.moths, ((_, name, _), _, row) => {
    viewer.try_open(row) is some(moth)
      and @has_true_looks(name, moth.genome_id, moth.sex, moth.looks)
  })
}

fn State.has_true_looks(self, species_name: Str, genome_id: Str, sex: Sex, looks: Looks) -> Bool {
  of = @species.get(species_name) else return false
  genome = @genomes.get(genome_id) else return false
  sex == genome.sex and genome.is_of(of) and genome.has_looks(of, looks)
}

fn State.all_may_be_seen(self, before: State, viewer: Viewer, now: Moment) -> Bool {
  claim if result and @moths.has_same_origin(before.moths) { @new_hatchlings_were_eggs(before) }

  @moths.all_changes(before.moths, ((_, name, _), _, row) => {
    viewer.try_open(row) is some(moth) and before.lets_be_seen(viewer, name, moth, now)
  })
}

fn State.lets_be_seen(self, viewer: Viewer, species_name: Str, moth: Moth, now: Moment) -> Bool {
  match moth.origin {
    :wild => not @genomes.has(moth.genome_id)
    :borrowed(_) => @loans.has((species_name, moth.genome_id))
    :bred(birth) => {
      clutch =
        viewer.try_open(@clutches.get(viewer.key(species_name, birth.clutch))) else return false
      clutch.hatchlings is none
        and now >= clutch.hatches_at
        and clutch.eggs.has(moth.genome_id)
        and (birth.mother, birth.father) == (clutch.mother, clutch.father)
    }
  }
}

// ## Laying

// What a new clutch has in it, and who its parents are.
inline fn egg_rules(before: State, after: State, edit tx: Tx) {
  viewer = access.writer_for(tx)

  has_both_sexes = after.all_laid(before, viewer, ((_, name, _), clutch) => {
    before.seen_by(viewer, name, clutch.mother)?.sex == :female
      and before.seen_by(viewer, name, clutch.father)?.sex == :male
  })

  kept_both_sexes = tx.keeps_rule("a mother is female and a father is male", has_both_sexes)
  proved require kept_both_sexes

  has_twelve_new_eggs = after.all_laid(before, viewer, (_, clutch) => {
    clutch.eggs.size == eggs_per_clutch and before.are_unused(clutch.eggs)
  })

  kept_twelve_new_eggs = tx.keeps_rule("a clutch is laid with twelve new eggs", has_twelve_new_eggs)
  proved require kept_twelve_new_eggs

  // An older row can't have a new egg, so only this change's rows need looking at.
  eggs_are_nowhere_else = after.all_laid(before, viewer, (key, clutch) => {
    after.moths.all_changes(before.moths, (_, _, row) => {
      not clutch.eggs.has(viewer.open(row else return true).genome_id)
    })
      and after.all_laid(before, viewer, (other_key, other) => {
        other_key == key or not other.eggs.any(egg => clutch.eggs.has(egg))
      })
  })

  tx.guard_rule("a new egg is in one clutch and nowhere else", eggs_are_nowhere_else)

  eggs_inherit = after.all_breed_true(before, viewer)
  kept_inheritance =
    tx.keeps_rule("an egg has one copy of each gene from each parent", eggs_inherit)
  proved require kept_inheritance
}

// When a new clutch is due, and how many may be laid.
inline fn laying_rules(before: State, after: State, edit tx: Tx) {
  viewer = access.writer_for(tx)

  is_due_on_time = after.all_laid(before, viewer, ((_, name, _), clutch) => {
    of = after.species.get(name) else return false
    clutch.hatchlings is none
      and clutch.laid_at == tx.now
      and clutch.hatches_at == tx.now + settings.Given<Pace>.get().hour * of.hatch_hours
  })

  kept_due_on_time = tx.keeps_rule("a new clutch is due after its species' hours", is_due_on_time)
  proved require kept_due_on_time

  // A hatched clutch never waits again, so only a new one can add to the count.
  has_cage = after.all_laid(before, viewer, ((player, name, _), _) => {
    after.clutches.count_by(it => it.unhatched, (player, name)) <= cages
  })

  kept_cage_limit = tx.keeps_rule("at most three clutches of a species wait at once", has_cage)
  proved require kept_cage_limit

  // A clutch hatches once and its `repeat` never changes, so a pairing's count only goes down.
  repeats_count_down = after.all_laid(before, viewer, (key, clutch) => {
    after.clutches.all_changes(before.clutches, (other_key, old_row, _) => {
      hatched = viewer.try_open(old_row) else return other_key == key
      other_key.1 == key.1
        and (clutch.mother, clutch.father) == (hatched.mother, hatched.father)
        and clutch.repeat == hatched.repeat - 1
    })
  })

  kept_repeat_limit =
    tx.keeps_rule("a change lays one clutch, and a hatch only its repeat", repeats_count_down)
  proved require kept_repeat_limit
}

// Whether these ids are all different, and no genome has one of them.
pub fn State.are_unused(self, ids: [Text]) -> Bool {
  every at, id in ids {
    not @genomes.has(id) and every earlier in 0..at { ids[earlier] != id }
  }
}

fn State.all_breed_true(self, before: State, viewer: Viewer) -> Bool {
  claim if result and @clutches.has_same_origin(before.clutches) { @new_eggs_are_explained(before) }

  @all_laid(before, viewer, ((_, name, _), clutch) => @is_bred_true(viewer, name, clutch))
}

pub fn State.is_bred_true(self, viewer: Viewer, species_name: Str, clutch: Clutch) -> Bool {
  mother = @genome_of(viewer, species_name, clutch.mother) else return false
  father = @genome_of(viewer, species_name, clutch.father) else return false
  clutch.eggs.all(id => @genomes.get(id) is some(egg) and meiosis.is_child_of(egg, mother, father))
}

fn State.genome_of(self, viewer: Viewer, species_name: Str, number: Int) -> Genome? {
  moth = try @seen_by(viewer, species_name, number)
  @genomes.get(moth.genome_id)
}

// ## Hatching

inline fn hatching_rules(before: State, after: State, edit tx: Tx) {
  viewer = access.writer_for(tx)

  only_hatches = after.clutches.all_changes(before.clutches, (_, old_row, row) => {
    laid = old_row else return true
    row is some(stored) and Clutch { ..viewer.open(stored), hatchlings: none } == viewer.open(laid)
  })

  kept_only_hatching = tx.keeps_rule("a clutch changes only by hatching, once", only_hatches)
  proved require kept_only_hatching

  hatches_own_eggs = after.clutches.all_changes(before.clutches, ((_, name, number), _, row) => {
    clutch = viewer.open(row else return true)
    hatchlings = clutch.hatchlings else return true
    tx.now >= clutch.hatches_at
      and hatchlings.size == clutch.eggs.size
      and after.are_hatched_from(viewer, name, hatchlings, number, clutch.eggs)
  })

  kept_own_eggs =
    tx.keeps_rule("a clutch hatches into its own eggs, when it's due", hatches_own_eggs)
  proved require kept_own_eggs

  hatch_with_clutch = after.moths.all_changes(before.moths, ((_, name, number), _, row) => {
    :bred(birth) = viewer.open(row else return true).origin else return true
    clutch = viewer.open(after.clutches.get(viewer.key(name, birth.clutch)) else return false)
    clutch.hatchlings is some(hatchlings) and hatchlings.any(listed => listed == number)
  })

  tx.guard_rule("an egg hatches only with its whole clutch", hatch_with_clutch)
}

// Whether each of the hatchlings is the viewer's moth, bred in that clutch from the egg in its
// place.
pub fn State.are_hatched_from(
  self,
  viewer: Viewer,
  species_name: Str,
  hatchlings: [Number],
  clutch: Int,
  eggs: [Text],
) -> Bool {
  hatchlings.size <= eggs.size and every at, number in hatchlings {
    @seen_by(viewer, species_name, number) is some(moth)
      and moth.genome_id == eggs[at]
      and moth.origin is :bred(birth)
      and birth.clutch == clutch
  }
}

// ## Lending and borrowing

inline fn lending_rules(before: State, after: State, edit tx: Tx) {
  viewer = access.writer_for(tx)

  lent_by_owner = after.loans.all_changes(before.loans, ((name, genome_id), old_loan, loan) => {
    (old_loan is none or old_loan?.lender_id == tx.user_id)
      and (loan is none
        or (loan?.lender_id == tx.user_id and before.is_own(viewer, name, genome_id)))
  })

  tx.guard_rule("only its owner lends a moth or takes it back", lent_by_owner)

  board_is_true = after.loans.all_changes(before.loans, ((name, genome_id), _, row) => {
    loan = row else return true
    after.has_true_looks(name, genome_id, loan.sex, loan.looks)
  })

  tx.guard_rule("the lending board shows a moth as it looks", board_is_true)

  has_consent = after.all_laid(before, viewer, ((_, name, _), clutch) => {
    before.is_own_or_lent(viewer, name, clutch.mother)
      and before.is_own_or_lent(viewer, name, clutch.father)
  })

  kept_consent = tx.keeps_rule("a borrowed moth breeds only while it's lent", has_consent)
  proved require kept_consent
}

// A place names one moth and can't change for a day, so these two allow eight moths a day.
inline fn borrowing_rules(before: State, after: State, edit tx: Tx) {
  viewer = access.writer_for(tx)

  day_end = tx.now + settings.Given<Pace>.get().hour * hours_per_borrowing
  takes_place = after.moths.all_changes(before.moths, ((player, name, number), _, row) => {
    viewer.try_open(row)?.origin is not some(:borrowed(_))
      or after.has_place(player, name, Place { moth: number, free_at: day_end })
  })

  kept_place_taken =
    tx.keeps_rule("a borrowed moth takes one of eight places for a day", takes_place)
  proved require kept_place_taken

  only_free_places_change =
    after.places.all_old_rows(before.places, place => place.free_at <= tx.now)
  kept_place_held = tx.keeps_rule("a borrowing place isn't freed early", only_free_places_change)
  proved require kept_place_held
}

fn State.is_own(self, viewer: Viewer, species_name: Str, genome_id: Str) -> Bool {
  (key, stored) = @moths.find(it => it.genome, (viewer.id(), genome_id)) else return false
  key.1 == species_name and viewer.open(stored).origin is not :borrowed(_)
}

fn State.is_own_or_lent(self, viewer: Viewer, species_name: Str, number: Int) -> Bool {
  moth = @seen_by(viewer, species_name, number) else return false
  moth.origin is not :borrowed(_) or @loans.has((species_name, moth.genome_id))
}

fn State.has_place(self, player: Str, species_name: Str, place: Place) -> Bool {
  any number in 1..=borrowing_places { @places.get((player, species_name, number)) == some(place) }
}

// ## Invitations

inline fn invitation_rules(before: State, after: State, edit tx: Tx) {
  by_keeper = after.invitations.all_changes(before.invitations, (_, old_row, _) => {
    old_row is not none or tx.role >= keeper_role
  })

  tx.guard_rule("only the keeper makes an invitation", by_keeper)

  is_used_once = after.invitations.all_changes(before.invitations, (_, old_row, row) => {
    old_row is none or (old_row == some(:unused) and row == some(:used(tx.user_id)))
  })

  kept_used_once = tx.keeps_rule("an invitation changes only by being used, once", is_used_once)
  proved require kept_used_once
}
