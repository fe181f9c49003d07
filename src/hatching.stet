// The job that hatches each clutch when its time comes, and lays the next one if its pairing
// repeats.
import settings
import server/http
import server/jobs
import server/private_rows { Private }
import server/saved_state { Tx }
import ./access
import ./clutches { Pairing }
import ./pace { Pace }
import ./rarity { Cabinet, Specimen }
import ./species { Species }
import ./state { Birth, Clutch, Number, State, database }

pub fn add_job(edit router: http.Router<Text>) {
  database.background(edit router, operator => {
    jobs.when_due(
      database,
      state => state.clutches.times(it => it.hatching),
      (state, tx, key) => {
        (player, species, number) = key
        tx.act_for(operator, player)
        hatch(edit state, tx, species, number)
      },
    )
  })
}

// Nothing is drawn for these eggs. The player just gets to see what has been in them all along.
fn hatch(edit state: State, tx: Tx, species: Str, number: Number) {
  viewer = access.writer_for(tx)
  of = state.species_named(species)
  var clutch = viewer.clutch(state, species, number)

  // The machine's clock may have been set back since the job saw that this was due.
  if clutch.hatchlings is not none or tx.now < clutch.hatches_at { return }

  birth = Birth { clutch: number, mother: clutch.mother, father: clutch.father }
  var hatchlings = List<Number>()
  for at, egg in clutch.eggs {
    invariant hatchlings.size == at and state.moths.has_same_origin((old state).moths)
    invariant state.are_hatched_from(viewer, species, hatchlings, number, clutch.eggs)
    invariant state.has_borrowed_nothing_since(old state, viewer)

    hatchlings.push(state.add_moth(tx, of, egg, :bred(birth)))
  }

  add_to_cabinet(edit state, tx, of, hatchlings, clutch.hatches_at)
  clutch.hatchlings = hatchlings
  state.clutches.put(viewer.key(species, number), Private(viewer.id(), clutch))
  lay_repeat(edit state, tx, of, clutch)
}

// This is in the hatch's own change, so a crash can't lose or double it, and no request can take
// the cage in between. A refusal would undo the hatch, so whatever ends the repeats is tested here.
fn lay_repeat(edit state: State, tx: Tx, of: Species, hatched: Clutch) {
  viewer = access.writer_for(tx)
  if hatched.repeat == 0 or not state.has_room(viewer, of.name) { return }

  for parent in [hatched.mother, hatched.father] {
    if access.is_taken_back(state, of.name, viewer.moth(state, of.name, parent)) { return }
  }

  pairing = Pairing { mother: hatched.mother, father: hatched.father, repeat: hatched.repeat - 1 }
  _ = clutches.add(edit state, tx, of.name, pairing, settings.Given<Pace>.get())
}

// Hatchlings count from when they were due, since after an outage many clutches hatch at once.
fn add_to_cabinet(edit state: State, tx: Tx, of: Species, hatchlings: [Number], due: Moment) {
  viewer = access.writer_for(tx)
  var cabinet = state.cabinets.get((viewer.id(), of.name))
    else Cabinet { player_name: access.player_name(tx), since: due }
  for moth in hatchlings {
    looks = viewer.moth(state, of.name, moth).looks
    cabinet.offer(Specimen { moth, looks, points: rarity.points(of, looks) }, due)
  }

  state.cabinets.put((viewer.id(), of.name), cabinet)
}
