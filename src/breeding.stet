// What laying and hatching do to the saved rows. Their claims use these terms, and that's how one
// change that does both is proved to keep the rules.
part of state

pub spec fn State.has_only_gained_moths_since(self, before: State) -> Bool {
  identical(self, State { ..before, moths: @moths })
    and @moths.has_same_origin(before.moths)
    and every key: RowKey {
      before.moths.row(key) is none or identical(@moths.row(key), before.moths.row(key))
    }
}

pub spec fn State.has_only_gained_genomes_since(self, before: State) -> Bool {
  identical(self, State { ..before, genomes: @genomes })
    and @genomes.has_same_origin(before.genomes)
    and every id: Text {
      before.genomes.row(id) is none or identical(@genomes.row(id), before.genomes.row(id))
    }
}

// Whether all that's new since `before` is this clutch and its eggs, as the rules want them.
pub spec fn State.has_laid_since(
  self,
  before: State,
  viewer: Viewer,
  key: RowKey,
  clutch: Clutch,
) -> Bool {
  State { ..self, clutches: before.clutches }.has_only_gained_genomes_since(before)
    and @clutches.differs_only_at(before.clutches, key)
    and before.clutches.row(key) is none
    and before.lets_pair(viewer, key.1, clutch)
    and clutch.eggs.size == eggs_per_clutch
    and before.are_unused(clutch.eggs)
    and @is_bred_true(viewer, key.1, clutch)
}

pub spec fn State.has_only_changed_cabinet(self, before: State, key: (Text, Text)) -> Bool {
  identical(self, State { ..before, cabinets: @cabinets })
    and @cabinets.differs_only_at(before.cabinets, key)
}

// Whether this clutch has hatched since `before`, and any other that's different has just been
// laid.
pub spec fn State.has_hatched_since(
  self,
  before: State,
  viewer: Viewer,
  key: RowKey,
  now: Moment,
) -> Bool {
  viewer.try_open(@clutches.row(key)) is some(clutch)
    and viewer.try_open(before.clutches.row(key)) == some(Clutch { ..clutch, hatchlings: none })
    and now >= clutch.hatches_at
    and clutch.hatchlings is some(hatchlings)
    and hatchlings.size == clutch.eggs.size
    and @are_hatched_from(viewer, key.1, hatchlings, key.2, clutch.eggs)
    and every other: RowKey {
      other == key
        or identical(@clutches.row(other), before.clutches.row(other))
        or (before.clutches.row(other) is none
          and viewer.try_open(@clutches.row(other)) is some(laid)
          and laid.hatchlings is none)
    }
}

pub spec fn State.lets_pair(self, viewer: Viewer, species_name: Str, clutch: Clutch) -> Bool {
  @seen_by(viewer, species_name, clutch.mother)?.sex == :female
    and @seen_by(viewer, species_name, clutch.father)?.sex == :male
    and @is_own_or_lent(viewer, species_name, clutch.mother)
    and @is_own_or_lent(viewer, species_name, clutch.father)
}
