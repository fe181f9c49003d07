// The job that hatches each clutch when its time comes, and lays the next one if its pairing
// repeats.
import settings
import server/http
import server/jobs
import server/private_rows { Private }
import server/saved_state { Tx }
import ./access { Viewer }
import ./clutches { Pairing }
import ./pace { Pace }
import ./rarity { Cabinet, Specimen }
import ./species { Species }
import ./state { Birth, Clutch, Number, State, database }

pub fn add_job(edit router: http.Router<Text>) {
  database.background(edit router, operator => {
    jobs.when_due(
      database,
      state => state.clutches.times(it => it.hatching),
      (state, tx, key) => {
        (player, species, number) = key
        tx.act_for(operator, player)
        hatch(edit state, tx, species, number)
      },
    )
  })
}

// The repeat is laid in the hatch's own change, so a crash can't lose or double it, and no request
// can take the cage in between.
fn hatch(edit state: State, tx: Tx, species: Str, number: Number) {
  // Nothing is laid unless a waiting clutch hatches, so running this twice is harmless.
  spec player = access.writer_for(tx)
  claim if succeeds {
    identical(state, old state)
      or state.has_hatched_since(old state, player, player.key(species, number), tx.now)
  }

  viewer = access.writer_for(tx)
  of = state.species_named(species)
  var clutch = viewer.clutch(state, species, number)

  // The machine's clock may have been set back since the job saw that this was due.
  if clutch.hatchlings is not none or tx.now < clutch.hatches_at { return }

  next = next_pairing(state, viewer, species, clutch)
  hatchlings = add_hatchlings(edit state, tx, of, number, clutch)
  add_to_cabinet(edit state, tx, of, hatchlings, clutch.hatches_at)
  clutch.hatchlings = hatchlings
  state.clutches.put(viewer.key(species, number), Private(viewer.id(), clutch))

  // A refusal would undo the hatch, so this only asks for what will be allowed.
  if next is some(pairing) and state.has_room(viewer, species) {
    _ = clutches.add(edit state, tx, species, pairing, settings.Given<Pace>.get())
  }
}

// Returns none if this is the last clutch that was asked for, or a parent has been taken back.
fn next_pairing(state: State, viewer: Viewer, species: Str, clutch: Clutch) -> Pairing? {
  if clutch.repeat == 0
      or access.is_taken_back(state, species, viewer.moth(state, species, clutch.mother))
      or access.is_taken_back(state, species, viewer.moth(state, species, clutch.father)) {
    return none
  }

  Pairing { mother: clutch.mother, father: clutch.father, repeat: clutch.repeat - 1 }
}

// Nothing is drawn here. The player just gets to see what has been in the eggs all along.
fn add_hatchlings(
  edit state: State,
  tx: Tx,
  of: Species,
  number: Number,
  clutch: Clutch,
) -> List<Number> {
  spec viewer = access.writer_for(tx)
  claim state.has_only_gained_moths_since(old state)
  claim state.has_borrowed_nothing_since(old state, viewer)
  claim result.size == clutch.eggs.size
  claim state.are_hatched_from(viewer, of.name, result, number, clutch.eggs)

  birth = Birth { clutch: number, mother: clutch.mother, father: clutch.father }
  var hatchlings = List<Number>()
  for at, egg in clutch.eggs {
    invariant hatchlings.size == at and state.has_only_gained_moths_since(old state)
    invariant state.are_hatched_from(viewer, of.name, hatchlings, number, clutch.eggs)
    invariant state.has_borrowed_nothing_since(old state, viewer)

    hatchlings.push(state.add_moth(tx, of, egg, :bred(birth)))
  }

  hatchlings
}

// Hatchlings count from when they were due, since after an outage many clutches hatch at once.
fn add_to_cabinet(edit state: State, tx: Tx, of: Species, hatchlings: [Number], due: Moment) {
  claim if succeeds {
    state.has_only_changed_cabinet(old state, (tx.user_id, of.name))
  }

  viewer = access.writer_for(tx)
  var cabinet = state.cabinets.get((viewer.id(), of.name))
    else Cabinet { player_name: access.player_name(tx), since: due }
  for number in hatchlings {
    looks = viewer.moth(state, of.name, number).looks
    cabinet.offer(Specimen { moth: number, looks, points: rarity.points(of, looks) }, due)
  }

  state.cabinets.put((viewer.id(), of.name), cabinet)
}
