// The terms for what one change did. Each compares a State with the one from `before` the change.
part of state

// Whether the rule holds of each clutch that's been laid since `before`.
inline fn State.all_laid(
  self,
  before: State,
  viewer: Viewer,
  rule: fn(RowKey, Clutch) -> Bool,
) -> Bool {
  @clutches.all_changes(before.clutches, (key, old_row, row) => {
    old_row is not none or (viewer.try_open(row) is some(clutch) and rule(key, clutch))
  })
}

// ## What a step of a change did
// Catching, laying and hatching make their claims in these terms, and that's how one change that
// takes several steps is proved to keep the rules.

pub spec fn State.has_only_gained_moths_since(self, before: State) -> Bool {
  identical(self, State { ..before, moths: @moths })
    and @moths.has_same_origin(before.moths)
    and every key: RowKey {
      before.moths.row(key) is none or identical(@moths.row(key), before.moths.row(key))
    }
}

pub spec fn State.has_borrowed_nothing_since(self, before: State, viewer: Viewer) -> Bool {
  every key: RowKey {
    identical(@moths.row(key), before.moths.row(key))
      or viewer.try_open(@moths.row(key))?.origin is not some(:borrowed(_))
  }
}

pub spec fn State.has_only_gained_genomes_since(self, before: State) -> Bool {
  identical(self, State { ..before, genomes: @genomes })
    and @genomes.has_same_origin(before.genomes)
    and every id: Text {
      before.genomes.row(id) is none or identical(@genomes.row(id), before.genomes.row(id))
    }
}

// Whether all that's new since `before` is this clutch and its eggs, as the rules want them.
pub spec fn State.has_laid_since(
  self,
  before: State,
  viewer: Viewer,
  key: RowKey,
  clutch: Clutch,
) -> Bool {
  State { ..self, clutches: before.clutches }.has_only_gained_genomes_since(before)
    and @clutches.differs_only_at(before.clutches, key)
    and before.clutches.row(key) is none
    and before.lets_pair(viewer, key.1, clutch)
    and clutch.eggs.size == eggs_per_clutch
    and before.are_unused(clutch.eggs)
    and @is_bred_true(viewer, key.1, clutch)
}

pub spec fn State.lets_pair(self, viewer: Viewer, species_name: Str, clutch: Clutch) -> Bool {
  @seen_by(viewer, species_name, clutch.mother)?.sex == :female
    and @seen_by(viewer, species_name, clutch.father)?.sex == :male
    and @is_own_or_lent(viewer, species_name, clutch.mother)
    and @is_own_or_lent(viewer, species_name, clutch.father)
}

pub spec fn State.has_only_changed_cabinet(self, before: State, key: (Text, Text)) -> Bool {
  identical(self, State { ..before, cabinets: @cabinets })
    and @cabinets.differs_only_at(before.cabinets, key)
}

// Whether this clutch has hatched since `before`, and any other that's different has just been
// laid.
pub spec fn State.has_hatched_since(
  self,
  before: State,
  viewer: Viewer,
  key: RowKey,
  now: Moment,
) -> Bool {
  viewer.try_open(@clutches.row(key)) is some(clutch)
    and viewer.try_open(before.clutches.row(key)) == some(Clutch { ..clutch, hatchlings: none })
    and now >= clutch.hatches_at
    and clutch.hatchlings is some(hatchlings)
    and hatchlings.size == clutch.eggs.size
    and @are_hatched_from(viewer, key.1, hatchlings, key.2, clutch.eggs)
    and every other: RowKey {
      other == key
        or identical(@clutches.row(other), before.clutches.row(other))
        or (before.clutches.row(other) is none
          and viewer.try_open(@clutches.row(other)) is some(laid)
          and laid.hatchlings is none)
    }
}

// ## What the rules say of one change
// heredity.stet proves from these that the saved genomes go on explaining what has been seen.

spec fn State.keeps_rows_of(self, before: State) -> Bool {
  (every name: Text {
    before.species.row(name) is none or identical(@species.row(name), before.species.row(name))
  })
    and (every id: Text {
      before.genomes.row(id) is none or identical(@genomes.row(id), before.genomes.row(id))
    })
    and every key: RowKey {
      before.moths.row(key) is none or identical(@moths.row(key), before.moths.row(key))
    }
}

spec fn State.keeps_eggs_of(self, before: State) -> Bool {
  every key: RowKey {
    if before.clutches.row(key) is not none and @clutch_at(key) is some(clutch) {
      before.clutch_at(key) is some(laid)
        and clutch.mother == laid.mother
        and clutch.father == laid.father
        and clutch.eggs == laid.eggs
    }
  }
}

spec fn State.new_moths_look_true(self, before: State) -> Bool {
  every key: RowKey {
    if before.moths.row(key) is none and @moth_at(key) is some(moth) {
      @has_true_looks(key.1, moth.genome_id, moth.sex, moth.looks)
    }
  }
}

spec fn State.new_hatchlings_were_eggs(self, before: State) -> Bool {
  every key: RowKey {
    if before.moths.row(key) is none
        and @moth_at(key) is some(moth)
        and moth.origin is :bred(birth) {
      before.clutch_at((key.0, key.1, birth.clutch)) is some(clutch)
        and clutch.eggs.has(moth.genome_id)
        and (birth.mother, birth.father) == (clutch.mother, clutch.father)
    }
  }
}

spec fn State.new_eggs_are_explained(self, before: State) -> Bool {
  every key: RowKey {
    if before.clutches.row(key) is none and @clutch_at(key) is some(clutch) {
      @explains_eggs(key, clutch)
    }
  }
}
