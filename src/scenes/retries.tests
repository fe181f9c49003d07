// Writes that are sent again with the same idempotency key.
import random
import server/scenarios { TestClient, hour, kill, power_loss, start, wait }
import /src/main { with_emperor }
import ./helpers/game {
  clutches_of, collector, lend, moth_count_of, pair, pairing_body, plain_json, repeats_of,
}
import ./helpers/players { change_password, log_in }

with scenarios

test "a pairing's key lasts for seven days, counting those that the server is down" {
  with_emperor(() => {
    ann = collector("ann").with_header("idempotency-key", "over the weekend")
    expect pair(ann, 1, 2, repeat: 3).int_at("number") == 1
    kill()
    wait(hour * 48)
    start([])
    for days in [4, 2] {
      again = pair(ann, 1, 2, repeat: 3)
      expect again.status() == 201 and again.int_at("number") == 1
      wait(hour * 24 * days)
    }

    expect repeats_of(ann) == [3, 2, 1, 0] and moth_count_of(ann) == 52
    late = pair(ann, 1, 2, repeat: 3)
    expect late.status() == 201 and late.int_at("number") == 5
  })
}

test "a key can't be used for another pairing, but another player has their own" {
  with_emperor(() => {
    ann = collector("ann").with_header("idempotency-key", "first pairing")
    expect pair(ann, 1, 2).status() == 201
    reused = pair(ann, 3, 4)
    expect reused.status() == 409 and reused.text_at("error") == "key_reused"
    expect clutches_of(ann).size == 1

    his = pair(collector("bo").with_header("idempotency-key", "first pairing"), 3, 4)
    expect his.status() == 201 and his.int_at("number") == 1 and his.int_at("mother") == 3
  })
}

// These deal in passwords and tokens, so their replies aren't kept.
const account_routes: List<Text> = ["/join", "/login", "/logout", "/password"]

// One write for each other route, with its own key. Each would do something if it were run again.
fn keyed_writes(keeper: TestClient, loan_id: Str) -> List<scenarios.Call> {
  writes: List<(Text, Text, Text)> = [
    ("POST", "/invitations", ""),
    ("POST", "/species", plain_json),
    ("POST", "/species/emperor/catches", ""),
    ("POST", "/species/emperor/clutches", pairing_body(1, 2)),
    ("POST", "/species/emperor/loans/{loan_id}/borrow", ""),
    ("PUT", "/species/emperor/moths/1/loan", ""),
    ("DELETE", "/species/emperor/moths/2/loan", ""),
  ]

  expect writes.size == scenarios.served_routes()
    .count(((method, path)) => { method != "GET" and not account_routes.has(path) })
  writes.map(((method, path, body)) => {
    keeper.with_header("idempotency-key", "{method} {path}").new_request(method, path, body)
  })
}

// The saved rows, without the library's own.
fn game_rows() -> List<scenarios.StoredRow> {
  scenarios.stored_rows().filter(row => not row.table.starts_with("kit_"))
}

test "within seven days no retry does anything, and after that it's a new request" (seed: u64) {
  set_time_limit(5m)
  var rng = random.new(seed)
  with_emperor(() => {
    (keeper, loan_id) = (log_in("keeper"), lend(collector("bo"), 1))
    firsts = keyed_writes(keeper, loan_id).map(it => it.send())
    expect firsts.map(it => it.status()) == [201, 201, 201, 201, 201, 201, 204]
    expect keeper.delete("/species/emperor/moths/1/loan").status() == 204
    _ = lend(keeper, 2)
    wait(hour * 7)

    week = 7 * 24 * 60
    var minutes_passed = 7 * 60
    for minutes in [rng.between(minutes_passed, week - 1), week - 1] {
      is_down = rng.chance(0.5)
      if is_down { power_loss() }
      wait(1m * (minutes - minutes_passed))
      minutes_passed = minutes
      if is_down { start([]) }
      if rng.chance(0.5) {
        expect change_password(log_in("keeper"), "keeper password", "keeper password").status()
          == 204
      }

      (back, saved) = (log_in("keeper"), game_rows())
      retries = keyed_writes(back, loan_id).map(it => it.send())
      expect game_rows() == saved and retries[0].text_at("error") == "already_done"
      for at in 1..retries.size {
        expect (retries[at].status(), retries[at].body) == (firsts[at].status(), firsts[at].body)
      }
    }

    wait(2m)
    lates = keyed_writes(log_in("keeper"), loan_id).map(it => it.send())
    expect lates.map(it => it.status()) == [201, 409, 201, 201, 200, 201, 204]
    expect lates[3].int_at("number") == 2
  })
}
