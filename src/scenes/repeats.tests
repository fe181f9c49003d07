// Pairings that lay again as each clutch hatches.
import tasks
import server/scenarios { TestClient, hour, kill, start, wait }
import /src/main { with_emperor }
import ./helpers/game { borrow, clutches_of, collector, lend, moth_count_of, pair, repeats_of }
import ./helpers/players { log_in }

with scenarios

test "a pairing repeats as each clutch hatches, with fresh eggs, as often as was asked" {
  with_emperor(() => {
    ann = collector("ann")
    laid = pair(ann, 1, 2, repeat: 2)
    expect laid.status() == 201 and laid.int_at("number") == 1 and laid.int_at("repeat") == 2

    wait(hour * 6 - 5s)
    expect repeats_of(ann) == [2] and moth_count_of(ann) == 4
    expect scenarios.stored_rows("genomes").size == 4 + 12

    wait(10s)
    [first, second] = clutches_of(ann) else panic("there should be two clutches")
    expect moth_count_of(ann) == 16 and second.hatchlings is none
    expect (second.number, second.mother, second.father, second.repeat) == (2, 1, 2, 1)
    expect first.hatches_at <= second.laid_at < first.hatches_at + 5s
    expect second.hatches_at == second.laid_at + 6h

    wait(hour * 48)
    expect repeats_of(ann) == [2, 1, 0] and moth_count_of(ann) == 40
    expect clutches_of(ann).all(it => it.hatchlings is not none)
    expect ann.get("/species/emperor/moths/40").json_at("origin")
      == `{"kind":"bred","clutch":3,"mother":1,"father":2}`
    expect scenarios.stored_rows("genomes").size == 40
  })
}

test "a pairing with no repeat, or with 0, lays one clutch" {
  with_emperor(() => {
    ann = collector("ann")
    expect pair(ann, 1, 2).int_at("repeat") == 0
    expect pair(ann, 1, 2, repeat: 0).int_at("repeat") == 0
    wait(hour * 24)
    expect repeats_of(ann) == [0, 0] and moth_count_of(ann) == 28
  })
}

test "a bad repeat is refused by name, before the parents are" {
  with_emperor(() => {
    ann = collector("ann")
    for repeat in ["4", "-1", "1.5", `"two"`, `"2"`, "null", "true", "99999999999999999999"] {
      for mother in ["1", "99", "2"] {
        body = `{"mother":` + mother + `,"father":2,"repeat":` + repeat + "}"
        refused = ann.post("/species/emperor/clutches", body)
        expect refused.status() == 400 and refused.text_at("error") == "bad_request"
        expect refused.text_at("field") == "repeat"
      }
    }

    both_bad = ann.post("/species/emperor/clutches", `{"repeat":4,"mother":0,"father":2}`)
    expect both_bad.text_at("field") == "repeat"

    (missing, swapped) = (pair(ann, 99, 2, repeat: 3), pair(ann, 2, 1, repeat: 3))
    expect missing.status() == 404 and missing.text_at("error") == "no_moth"
    expect swapped.status() == 409 and swapped.text_at("error") == "wrong_sex"
    expect repeats_of(ann) == []
  })
}

test "a pairing that's sent twice repeats once, while its player is logged out" {
  with_emperor(() => {
    ann = collector("ann")
    retrying = ann.with_header("idempotency-key", "overnight")
    expect pair(retrying, 1, 2, repeat: 1).body == pair(retrying, 1, 2, repeat: 1).body
    expect ann.post("/logout", "").status() == 204

    wait(hour * 24)
    back = log_in("ann")
    expect repeats_of(back) == [1, 0] and moth_count_of(back) == 28
  })
}

test "repeats keep their cages, however often a fourth pairing is tried as they hatch" {
  set_time_limit(5m)
  with_emperor(() => {
    ann = collector("ann")
    expect tasks.map_index(3, _ => pair(ann, 1, 2, repeat: 1).status()) == [201, 201, 201]
    due = clutches_of(ann)[0].hatches_at

    wait(hour * 6 - 1s)
    wait(Duration.from_ms(due.ms() - scenarios.checkpoint().at) - 2ms)
    expect repeats_of(ann) == [1, 1, 1]
    _ = simulate(only: [], () => tasks.map_index(4, _ => {
      for _ in 0..4 {
        refused = pair(ann, 3, 4)
        expect refused.status() == 409 and refused.text_at("error") == "cages_full"
        wait(1ms)
      }
    }))

    expect repeats_of(ann) == [1, 1, 1, 0, 0, 0]
    wait(hour * 6 - 1m)
    expect pair(ann, 3, 4).text_at("error") == "cages_full"

    wait(hour * 24)
    expect repeats_of(ann) == [1, 1, 1, 0, 0, 0] and moth_count_of(ann) == 76
    expect pair(ann, 3, 4).int_at("number") == 7
  })
}

test "hours that pass while the server is down aren't made up" {
  game_hour = each(1h, 2h)  // after the restart
  with_emperor(() => {
    ann = collector("ann")
    expect pair(ann, 1, 2, repeat: 3).status() == 201
    kill()
    wait(hour * 48)
    started = Moment.from_ms(scenarios.checkpoint().at)
    start(["GAME_HOUR={game_hour.seconds()}s"])

    wait(5s)
    expect repeats_of(ann) == [3, 2] and moth_count_of(ann) == 16
    second = clutches_of(ann)[1]
    expect started <= second.laid_at < started + 5s
    expect second.hatches_at == second.laid_at + game_hour * 6

    wait(hour * 48)
    expect repeats_of(ann) == [3, 2, 1, 0] and moth_count_of(ann) == 52
  })
}

test "whatever fails, a retried pairing and its hatch lay just the clutches that were asked for" {
  set_time_limit(5m)
  fails_at_hatch = each(false, true)
  with_emperor(() => {
    ann = collector("ann").with_header("idempotency-key", "overnight")
    if not fails_at_hatch { _ = simulate(() => pair(ann, 1, 2, repeat: 1)) }
    expect pair(ann, 1, 2, repeat: 1).int_at("number") == 1

    wait(Duration.from_ms(clutches_of(ann)[0].hatches_at.ms() - scenarios.checkpoint().at) - 1s)
    expect repeats_of(ann) == [1]
    if fails_at_hatch { simulate(() => wait(2s)) }
    wait(120s)
    expect repeats_of(ann) == [1, 0] and moth_count_of(ann) == 16
    expect pair(ann, 1, 2, repeat: 1).int_at("number") == 1

    wait(hour * 13)
    expect repeats_of(ann) == [1, 0] and moth_count_of(ann) == 28
    expect scenarios.stored_rows("genomes").size == 28
  })
}

test "a hatch that races a loan's end still hatches, and repeats only if it came first" {
  set_time_limit(5m)
  with_emperor(() => {
    (ann, bo) = (collector("ann"), collector("bo"))
    expect borrow(bo, lend(ann, 2)).status() == 201
    expect pair(bo, 1, 5, repeat: 3).status() == 201

    due = clutches_of(bo)[0].hatches_at
    wait(hour * 6 - 1s)
    wait(Duration.from_ms(due.ms() - scenarios.checkpoint().at) + 1ms * each(-1, 0, 1))
    at_return = simulate(only: [], () => {
      expect ann.delete("/species/emperor/moths/2/loan").status() == 204
      repeats_of(bo)
    })

    wait(hour * 13)
    expect at_return == [3] or at_return == [3, 2]
    expect repeats_of(bo) == at_return and moth_count_of(bo) == 5 + 12 * at_return.size
  })
}

// A new player with 9,940 moths, which leaves room for five clutches, and with empty cages.
fn nearly_full_collector() -> TestClient {
  start(["GAME_HOUR=2ms"])
  ann = collector("ann")
  for _ in 0..69 {
    for _ in 0..3 { expect pair(ann, 1, 2, repeat: 3).status() == 201 }
    wait(120ms)
  }

  start(["GAME_HOUR=1h"])
  expect moth_count_of(ann) == 9_940
  ann
}

test "repeats end once the notebook is full" {
  set_time_limit(5m)
  with_emperor(() => {
    ann = nearly_full_collector()
    for _ in 0..3 { expect pair(ann, 1, 2).status() == 201 }
    wait(hour * 7)
    expect moth_count_of(ann) == 9_976 and pair(ann, 1, 2, repeat: 3).status() == 201

    for count in [9_988, 10_000, 10_000] {
      wait(hour * 6 + 1m)
      expect moth_count_of(ann) == count
    }

    expect repeats_of(ann).last_items(3) == [0, 3, 2]
    expect clutches_of(ann).all(it => it.hatchlings is not none)
  })
}

test "repeats that were laid before the notebook filled still hatch" {
  set_time_limit(5m)
  with_emperor(() => {
    ann = nearly_full_collector()
    for _ in 0..3 { expect pair(ann, 1, 2, repeat: 3).status() == 201 }
    wait(hour * 30)

    // Just the first four to hatch repeat.
    expect repeats_of(ann).last_items(7) == [3, 3, 3, 2, 2, 2, 1]
    expect moth_count_of(ann) == 10_024 and clutches_of(ann).all(it => it.hatchlings is not none)
  })
}

test "repeats end if a borrowed parent isn't being lent when a clutch hatches" {
  lent = each(1, 2)
  with_emperor(() => {
    (ann, bo) = (collector("ann"), collector("bo"))
    expect borrow(bo, lend(ann, lent)).int_at("number") == 5
    (mother, father) = if lent == 1 { (5, 2) } else { (1, 5) }
    expect pair(bo, mother, father, repeat: 3).status() == 201

    // It's lent again in time for the first hatch.
    expect ann.delete("/species/emperor/moths/{lent}/loan").status() == 204
    wait(hour)
    _ = lend(ann, lent)
    wait(hour * 6)
    expect repeats_of(bo) == [3, 2]

    expect ann.delete("/species/emperor/moths/{lent}/loan").status() == 204
    wait(hour * 6)
    expect repeats_of(bo) == [3, 2] and moth_count_of(bo) == 5 + 24

    _ = lend(ann, lent)
    wait(hour * 24)
    expect repeats_of(bo) == [3, 2]
    for _ in 0..3 { expect pair(bo, mother, father).status() == 201 }
  })
}
