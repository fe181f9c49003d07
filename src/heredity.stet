// What's true of the saved rows as a whole: the genomes explain all that any player has seen. The
// notebook's proof starts from this, and rules.stet proves that no saved change breaks it.
part of state

pub spec fn State.is_explained(self) -> Bool { @moths_are_explained() and @eggs_are_explained() }

pub proof fn new_state_is_explained() { claim State {}.is_explained() }

// Each moth looks as its genes say, and one that was bred has them from its recorded parents.
spec fn State.moths_are_explained(self) -> Bool {
  every key: RowKey {
    if @moth_at(key) is some(moth) { @explains(key, moth) }
  }
}

spec fn State.explains(self, key: RowKey, moth: Moth) -> Bool {
  @has_true_looks(key.1, moth.genome_id, moth.sex, moth.looks)
    and if moth.origin is :bred(birth) {
      @is_offspring(moth.genome_id, (key.0, key.1, birth.mother), (key.0, key.1, birth.father))
    } else {
      true
    }
}

// Each egg has its genes from its clutch's parents, so it's explained when it hatches.
spec fn State.eggs_are_explained(self) -> Bool {
  every key: RowKey {
    if @clutch_at(key) is some(clutch) { @explains_eggs(key, clutch) }
  }
}

spec fn State.explains_eggs(self, key: RowKey, clutch: Clutch) -> Bool {
  every egg in clutch.eggs {
    @is_offspring(egg, (key.0, key.1, clutch.mother), (key.0, key.1, clutch.father))
  }
}

spec fn State.is_offspring(self, genome_id: Text, mother: RowKey, father: RowKey) -> Bool {
  @genomes.row(genome_id) is some(child)
    and @genome_at(mother) is some(hers)
    and @genome_at(father) is some(his)
    and meiosis.is_child_of(child, hers, his)
}

pub spec fn State.are_eggs_of(self, eggs: [Text], mother: Moth, father: Moth) -> Bool {
  every id in eggs {
    @genomes.row(id) is some(egg)
      and @genomes.row(mother.genome_id) is some(hers)
      and @genomes.row(father.genome_id) is some(his)
      and meiosis.is_child_of(egg, hers, his)
  }
}

pub spec fn State.has_genome(self, id: Text) -> Bool { @genomes.row(id) is not none }

// The true genes of a player's moth.
pub spec fn State.genome_at(self, key: RowKey) -> Genome? {
  moth = try @moth_at(key)
  @genomes.row(moth.genome_id)
}

spec fn State.moth_at(self, key: RowKey) -> Moth? { moth_in(@moths, key) }

pub spec fn moth_in(moths: MothTable, key: RowKey) -> Moth? {
  stored = try moths.row(key)
  stored.read(private_rows.read_as(key.0))
}

spec fn State.clutch_at(self, key: RowKey) -> Clutch? {
  stored = try @clutches.row(key)
  stored.read(private_rows.read_as(key.0))
}

proof fn stays_explained(before: State, after: State) {
  require after.keeps_rows_of(before), after.keeps_eggs_of(before)
  require after.new_moths_look_true(before), after.new_hatchlings_were_eggs(before)
  require after.new_eggs_are_explained(before)
  claim if before.is_explained() { after.is_explained() }
}
