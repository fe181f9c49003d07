// Pairing moths, and hatching their eggs.
import tasks
import server/scenarios { hour, move_clock, power_loss, start, wait }
import /src/main { with_emperor }
import ./helpers/game { collector, pair }
import ./helpers/players { sign_up }

with scenarios

test "a pairing lays a clutch that shows nothing of its eggs" {
  with_emperor(() => {
    ann = collector("ann")
    laid = pair(ann, 3, 2)
    expect laid.status() == 201 and laid.is_time_near("hatches_at", 6h)
    expect laid.body
      == `{"number":1,"mother":3,"father":2,"repeat":0,"eggs":12,`
        + `"laid_at":`
        + laid.json_at("laid_at")
        + `,"hatches_at":`
        + laid.json_at("hatches_at")
        + "}"
    expect ann.get("/species/emperor/clutches/1").body == laid.body
    expect ann.get("/species/emperor/clutches").json_at("items.0") == laid.body
    expect ann.get("/species/emperor/moths/5").status() == 404
    expect sign_up("bo").get("/species/emperor/clutches/1").status() == 404
  })
}

test "a pairing takes a female and a male that the player has" {
  with_emperor(() => {
    ann = collector("ann")
    expect pair(ann, 2, 4).text_at("field") == "mother"
    expect pair(ann, 1, 1).text_at("field") == "father"
    expect pair(ann, 1, 5).text_at("error") == "no_moth"
    expect pair(ann, 0, 2).status() == 400
    expect pair(sign_up("bo"), 1, 2).text_at("error") == "no_moth"
  })
}

test "requests at the same time share one trap and three cages" {
  with_emperor(() => {
    ann = sign_up("ann")
    (catches, pairings) = simulate(only: [], () => {
      caught = tasks.map_index(2, _ => ann.post("/species/emperor/catches", "").status())
      (caught, tasks.map_index(4, _ => pair(ann, 1, 2).status()))
    })

    expect catches.sorted() == [201, 429] and pairings.sorted() == [201, 201, 201, 409]
  })
}

test "eggs hatch after their hours and not before, and free their cage" {
  with_emperor(() => {
    ann = collector("ann")
    for _ in 0..3 { expect pair(ann, 3, 2).status() == 201 }

    wait(hour * 6 - 5s)
    expect not ann.get("/species/emperor/clutches/1").contains("hatchlings")
    expect pair(ann, 1, 2).text_at("error") == "cages_full"

    wait(10s)
    hatched = ann.get("/species/emperor/clutches/1")
    expect hatched.int_at("hatchlings.size") == 12
    expect hatched.json_at("hatchlings.0.origin")
      == `{"kind":"bred","clutch":1,"mother":3,"father":2}`
    expect ann.get("/species/emperor/moths/5").body == hatched.json_at("hatchlings.0")
    expect ann.get("/species/emperor/moths").int_at("items.size") == 4 + 3 * 12
    expect pair(ann, 1, 2).status() == 201
  })
}

test "asking again changes nothing, even after a power failure or with the clock set back" {
  with_emperor(() => {
    ann = collector("ann")
    _ = pair(ann, 1, 2)
    laid = scenarios.stored_rows("genomes")
    expect laid.size == 4 + 12

    for _ in 0..3 {
      expect ann.get("/species/emperor/clutches/1").status() == 200
    }

    power_loss()
    wait(hour * 7)
    start([])
    wait(5s)
    hatched = ann.get("/species/emperor/clutches/1")
    expect hatched.int_at("hatchlings.size") == 12

    move_clock(hour * -3)
    expect ann.get("/species/emperor/clutches/1").body == hatched.body
    wait(hour * 4)
    expect ann.get("/species/emperor/clutches/1").body == hatched.body
    expect scenarios.stored_rows("genomes") == laid
  })
}

// The next two tests run many times, each with a different fault: a crash, a power loss, a full
// disk or a failed sync, at each write and sync in turn.
test "whatever fails, a repeated pairing lays one clutch" {
  set_time_limit(5m)
  with_emperor(() => {
    ann = collector("ann").with_header("idempotency-key", "first pairing")
    first = simulate(() => pair(ann, 1, 2))
    again = pair(ann, 1, 2)
    expect again.status() == 201 and again.int_at("number") == 1
    if first.end is :status(201) { expect first.body == again.body }

    expect ann.get("/species/emperor/clutches").int_at("items.size") == 1
    expect scenarios.stored_rows("genomes").size == 4 + 12
  })
}

test "whatever fails, a clutch hatches once, with the genes that it was laid with" {
  set_time_limit(5m)
  with_emperor(() => {
    ann = collector("ann")
    expect pair(ann, 1, 2).status() == 201
    laid = scenarios.stored_rows("genomes")

    wait(hour * 6 - 1s)
    expect not ann.get("/species/emperor/clutches/1").contains("hatchlings")
    simulate(() => wait(2s))
    wait(120s)
    expect ann.get("/species/emperor/moths").int_at("items.size") == 4 + 12
    expect scenarios.stored_rows("genomes") == laid
  })
}
