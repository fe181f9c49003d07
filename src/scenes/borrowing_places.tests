// The limit of eight new borrowed moths in a game day.
import random
import tasks
import server/scenarios { TestClient, hour, power_loss, start, wait }
import /src/main { with_emperor }
import ./helpers/game { borrow, collector, define, lend, pair, plain_json }
import ./helpers/players { log_in, sign_up }

with scenarios

// Has the player catch four moths and lend them all. Returns the loans' ids.
fn lend_catch(owner: TestClient, kind: Str = "emperor") -> List<Text> {
  caught = owner.post("/species/{kind}/catches", "")
  List.filled_by(4, at => lend(owner, caught.int_at("moths.{at}.number"), kind))
}

// Bob, Cy and Di each lend four moths, in that order.
fn twelve_loans() -> List<Text> {
  ["bob", "cy", "di"].flat_map(name => lend_catch(sign_up(name)))
}

test "a ninth new moth in a day is refused, and nothing else is" {
  with_emperor(() => {
    (ann, ids) = (sign_up("ann"), twelve_loans())
    for id in ids[..8] { expect borrow(ann, id).status() == 201 }
    ninth = borrow(ann, ids[8])
    expect ninth.status() == 429 and ninth.text_at("error") == "borrowed_enough"
    expect ninth.header("retry-after") == "86400"
    expect ann.get("/species/emperor/moths").int_at("items.size") == 8

    again = borrow(ann, ids[0])
    expect again.status() == 200 and again.int_at("number") == 1
    made_up = borrow(ann, "made-up")
    expect made_up.status() == 404 and made_up.text_at("error") == "no_loan"
    expect borrow(ann, lend_catch(ann)[0]).text_at("error") == "own_moth"
    expect pair(ann, 1, 2).status() == 201

    bob = log_in("bob")
    define(plain_json)
    expect borrow(ann, lend_catch(bob, "plain")[0], "plain").status() == 201
    expect borrow(bob, ids[4]).status() == 201
  })
}

test "each place comes free a day after it was taken, even if its moth is taken back" {
  with_emperor(() => {
    (ann, ids) = (sign_up("ann"), twelve_loans())
    for id in ids[..3] { expect borrow(ann, id).status() == 201 }
    wait(hour * 10)
    for id in ids[3..8] { expect borrow(ann, id).status() == 201 }
    wait(hour)
    expect log_in("bob").delete("/species/emperor/moths/1/loan").status() == 204

    wait(hour * 12)
    expect borrow(ann, ids[8]).header("retry-after") == "3600"
    wait(hour)
    for id in ids[8..11] { expect borrow(ann, id).status() == 201 }
    expect borrow(ann, ids[11]).header("retry-after") == "36000"

    wait(hour * 10 - 1s)
    expect borrow(ann, ids[11]).status() == 429
    wait(1s)
    expect borrow(ann, ids[11]).status() == 201
  })
}

test "requests at the same time share the places, and a faster game doesn't free them" {
  set_time_limit(5m)
  with_emperor(() => {
    (ann, ids) = (sign_up("ann"), twelve_loans())
    for id in ids[..5] {
      expect borrow(ann, id).status() == 201 and borrow(ann, id).status() == 200
    }

    replies = simulate(only: [], () => tasks.map_index(6, at => borrow(ann, ids[5 + at])))
    expect replies.map(reply => reply.status()).sorted() == [201, 201, 201, 429, 429, 429]
    expect replies.count(reply => reply.contains("borrowed_enough")) == 3

    start(["GAME_HOUR=1ms"])
    wait(1s)
    expect borrow(ann, ids[11]).text_at("error") == "borrowed_enough"
  })
}

test "Retry-After has the whole wait for a trap or a place, at any pace" {
  game_hour = each(1s, 1h, 61m, 24h)
  with_emperor(() => {
    start(["GAME_HOUR={game_hour.seconds()}s"])
    (ids, ann) = (twelve_loans(), collector("ann"))
    for id in ids[..8] { expect borrow(ann, id).status() == 201 }
    for refused in [borrow(ann, ids[8]), ann.post("/species/emperor/catches", "")] {
      expect refused.status() == 429
      expect refused.header("retry-after") == "{24 * game_hour.seconds()}"
    }
  })
}

// The model has no places. It just remembers when each borrowing's game day ends.
test "in any game day, a player gets eight new moths and no more" (seed: u64) {
  set_time_limit(5m)
  var rng = random.new(seed)
  with_emperor(() => {
    ann = sign_up("ann")
    var unseen = List<Text>(), day_ends = List<Int>(), hours_passed = 0, moth_count = 0
    for burst in 0..8 {
      while unseen.size < 6 { unseen += lend_catch(sign_up("spare-{burst}-{unseen.size}")) }

      game_hour = rng.between(1, 3)
      power_loss()
      start(["GAME_HOUR={game_hour}h"])

      ids = unseen.split_off(unseen.size - rng.between(1, 6))
      statuses = tasks.map_index(ids.size, at => borrow(ann, ids[at]).status())
      allowed = min(ids.size, 8 - day_ends.count(end => hours_passed < end))
      expect statuses.sorted() == List.filled(allowed, 201) + List.filled(ids.size - allowed, 429)

      moth_count += allowed
      expect ann.get("/species/emperor/moths?limit=100").int_at("items.size") == moth_count
      day_ends.grow_by(allowed, hours_passed + 24 * game_hour)

      pause = [0, 1, 11, 12, 23, 24][rng.below(6)]
      wait(hour * pause)
      hours_passed += pause
    }
  })
}
