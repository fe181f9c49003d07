// The stored data. rules.stet says how it may change, and access.stet who may read it.
part rules, changes, heredity

import codec
import error
import settings
import server/private_rows { Private }
import server/saved_state { Tx }
import server/store
import ./access { Viewer }
import ./genetics { Genome, Looks, Sex }
import ./meiosis
import ./pace { Pace }
import ./rarity { Cabinet }
import ./species { Species }

pub const keeper_role = 1

pub const eggs_per_clutch = 12

// How many clutches of one species a player can have waiting to hatch.
pub const cages = 3

// A quota on each player's moths of one species, which also bounds the work of their notebook.
pub const max_moths = 10_000

// Each player has this many places for each species. Borrowing a new moth takes one for a day.
pub const borrowing_places = 8
pub const hours_per_borrowing = 24

// A player's moths and clutches of each species are numbered from 1, with no gaps.
pub type Number = Int where 1 <= it

// A player's id, a species' name and a number.
pub type RowKey = (Text, Text, Int)

pub type Origin = wild | bred(Birth) | borrowed(lender_name: Text)

pub data Birth { clutch: Number, mother: Number, father: Number }

// A moth as its player has seen it. These rows are all that the player's notebook is made from.
pub data Moth { genome_id: Text, sex: Sex, looks: Looks, origin: Origin, first_seen: Moment }

pub data MothIndexes { genome: store.Index<(Text, Text)> }

// A player has one row for each moth, however often they've borrowed it.
pub MothIndexes is store.Indexes<RowKey, Private<Moth>> {
  fn add_keys(edit self, key: RowKey, stored: Private<Moth>) {
    @genome.add_unique((key.0, stored.read_for_index(@genome).genome_id))
  }
}

pub type MothTable = store.Table<RowKey, Private<Moth>, store.InMemory, MothIndexes>

// How many more clutches of its pairing are to follow a clutch.
pub type Repeat = Int where 0 <= it <= 3

// Eggs that were laid together. `eggs` has the ids of their genomes, which are drawn as they're
// laid.
pub data Clutch {
  mother: Number,
  father: Number,
  eggs: List<Text>,
  laid_at: Moment,
  hatches_at: Moment,
  hatchlings: List<Number>? = none,  // none until they hatch
  repeat: Repeat = 0,
}

pub data ClutchIndexes { unhatched: store.Index<(Text, Text)>, hatching: store.Due }

pub ClutchIndexes is store.Indexes<RowKey, Private<Clutch>> {
  fn add_keys(edit self, key: RowKey, stored: Private<Clutch>) {
    clutch = stored.read_for_index(@hatching)
    if clutch.hatchlings is none {
      @unhatched.add((key.0, key.1))
      @hatching.add(clutch.hatches_at)
    }
  }
}

// A moth on the lending board, which every player can see. It has nothing of the moth's family.
pub data Loan { lender_id: Text, lender_name: Text, sex: Sex, looks: Looks, since: Moment }

pub data LoanIndexes { lender: store.Index<(Text, Text)>, newest: store.Index<(Text, Moment)> }

pub LoanIndexes is store.Indexes<(Text, Text), Loan> {
  fn add_keys(edit self, key: (Text, Text), loan: Loan) {
    @lender.add((loan.lender_id, key.0))
    @newest.add((key.0, loan.since))
  }
}

// A borrowing place, with the moth that last took it.
pub data Place { moth: Number, free_at: Moment }

pub data CabinetIndexes { standing: store.Index<(Text, Int, Moment)> }

pub CabinetIndexes is store.Indexes<(Text, Text), Cabinet> {
  fn add_keys(edit self, key: (Text, Text), cabinet: Cabinet) {
    @standing.add((key.1, -cabinet.score(), cabinet.since))
  }
}

// The SHA-256 hash of an invitation's code.
pub type CodeHash = [u8; 32]

pub type Invitation = unused | used(player_id: Text)

pub type State {
  pub species: store.Table<Text, Species> = store.Table(),  // by name
  pub moths: store.Table<RowKey, Private<Moth>, store.InMemory, MothIndexes> = store.Table(),
  pub clutches: store.Table<RowKey, Private<Clutch>, store.InMemory, ClutchIndexes> = store.Table(),

  // By species and the id of the moth's genome.
  pub loans: store.Table<(Text, Text), Loan, store.InMemory, LoanIndexes> = store.Table(),

  // Numbered from 1 to `borrowing_places`. A place that has never been taken has no row.
  pub places: store.Table<RowKey, Place> = store.Table(),

  // By player and species. The leaderboard shows them to every player.
  pub cabinets: store.Table<(Text, Text), Cabinet, store.InMemory, CabinetIndexes> = store.Table(),

  // When each player may next catch each species.
  pub traps: store.Table<(Text, Text), Moment> = store.Table(),

  pub invitations: store.Table<CodeHash, Invitation> = store.Table(),

  // How often each player has changed their password, with no row for never. The count is only here
  // to give each password its own allowance of open requests, so that a thief's stop counting
  // against the player once the password has changed. See open_requests.stet.
  pub password_changes: store.Table<Text, Int> = store.Table(),

  // The hidden truth. It's private, and all that leaves this module is what `add_moth` saves.
  genomes: store.Table<Text, Genome> = store.Table(),
}

pub State is store.Tables

pub const database = saved_state.Database<State>.new()

pub fn State.species_named(self, name: Str) -> Species {
  claim if succeeds { @species.row(result.name) == some(result) }

  of = @species.get(name) else fail error.new(404, "There's no such species.", code: "no_species")
  if of.name != name { panic("a species is saved under its name") }
  of
}

pub fn State.password_change_count(self, player_id: Str) -> Int {
  @password_changes.get(player_id) else 0
}

pub fn State.count_password_change(edit self, player_id: Str) {
  @password_changes.put(player_id, @password_change_count(player_id) + 1)
}

pub fn State.moth_count(self, viewer: Viewer, species: Str) -> Int {
  @moths.count_under((viewer.id(), species))
}

pub fn State.has_room(self, viewer: Viewer, species: Str) -> Bool {
  @moth_count(viewer, species) < max_moths
}

pub fn State.check_room(self, viewer: Viewer, species: Str) {
  if not @has_room(viewer, species) {
    fail error.conflict("Your notebook for this species is full.", code: "notebook_full")
  }
}

// Returns the new genome's id.
pub fn State.add_wild_genome(edit self, of: Species, sex: Sex) -> Text {
  id = new_genome_id()
  @genomes.insert(id, genetics.wild_genome(of, sex))
  id
}

// Returns the new genome's id.
pub fn State.add_egg(edit self, of: Species, mother: Moth, father: Moth) -> Text {
  id = new_genome_id()
  @genomes.insert(id, meiosis.conceive(of, @genome(mother.genome_id), @genome(father.genome_id)))
  id
}

// Lets the change's player see the moth that has this genome, and returns its number.
pub fn State.add_moth(
  edit self,
  tx: Tx,
  of: Species,
  genome_id: Str,
  take origin: Origin,
) -> Number {
  viewer = access.writer_for(tx)
  genome = @genome(genome_id)
  number = @moth_count(viewer, of.name) + 1
  moth = Moth { genome_id, sex: genome.sex, looks: genome.looks(of), origin, first_seen: tx.now }
  @moths.insert(viewer.key(of.name, number), Private(viewer.id(), moth))
  number
}

// The lending board shows this id. It's random, since ids in sequence would give siblings away.
fn new_genome_id() -> Text { codec.hex(Random.bytes(16)) }

fn State.genome(self, id: Str) -> Genome {
  @genomes.get(id) else panic("a genome is never removed")
}

// Whether the two states are the same in every table but the genomes.
pub spec fn State.differs_only_in_genes(self, other: State) -> Bool {
  identical(self, State { ..other, genomes: @genomes })
}
