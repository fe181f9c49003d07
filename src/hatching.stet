// The job that hatches each clutch when its time comes.
import server/http
import server/jobs
import server/private_rows { Private }
import server/saved_state { Tx }
import ./access
import ./rarity { Cabinet, Specimen }
import ./species { Species }
import ./state { Birth, Number, State, database }

pub fn add_job(edit router: http.Router<Text>) {
  database.background(edit router, operator => {
    jobs.when_due(
      database,
      state => state.clutches.times(it => it.hatching),
      (state, tx, key) => {
        (player, species, number) = key
        tx.act_for(operator, player)
        hatch(edit state, tx, species, number)
      },
    )
  })
}

// Nothing is drawn here. The player just gets to see what has been in the eggs all along.
fn hatch(edit state: State, tx: Tx, species: Str, number: Number) {
  viewer = access.writer_for(tx)
  of = state.species_named(species)
  var clutch = viewer.clutch(state, species, number)

  // The machine's clock may have been set back since the job saw that this was due.
  if clutch.hatchlings is not none or tx.now < clutch.hatches_at { return }

  birth = Birth { clutch: number, mother: clutch.mother, father: clutch.father }
  var hatchlings = List<Number>()
  for at, egg in clutch.eggs {
    invariant hatchlings.size == at and state.moths.has_same_origin((old state).moths)
    invariant state.are_hatched_from(viewer, species, hatchlings, number, clutch.eggs)
    invariant state.has_borrowed_nothing_since(old state, viewer)

    hatchlings.push(state.add_moth(tx, of, egg, :bred(birth)))
  }

  add_to_cabinet(edit state, tx, of, hatchlings, clutch.hatches_at)
  clutch.hatchlings = hatchlings
  state.clutches.put(viewer.key(species, number), Private(viewer.id(), clutch))
}

// Hatchlings count from when they were due, since after an outage many clutches hatch at once.
fn add_to_cabinet(edit state: State, tx: Tx, of: Species, hatchlings: [Number], due: Moment) {
  viewer = access.writer_for(tx)
  var cabinet = state.cabinets.get((viewer.id(), of.name))
    else Cabinet { player_name: access.player_name(tx), since: due }
  for moth in hatchlings {
    looks = viewer.moth(state, of.name, moth).looks
    cabinet.offer(Specimen { moth, looks, points: rarity.points(of, looks) }, due)
  }

  state.cabinets.put((viewer.id(), of.name), cabinet)
}
