// The limits on open requests, and a thief who uses them up.
import random
import server/scenarios { Reply, start, wait }
import /src/main { with_emperor }
import ./helpers/game { clutches_of, collector, pair }
import ./helpers/players { bearer_of, change_password, is_signed_in, log_in, send_login }
import ./helpers/routes { every_route }

with scenarios

fn new_token(name: Str) -> Text { send_login(name).text_at("token") }

const pairing_route = "POST /species/emperor/clutches"

// A slow request sends these spaces one by one, so its body is valid whenever it's finished.
const padded_pairing: Text = " ".repeat(40) + `{"mother":1,"father":2}`

// A request whose body comes a byte at a time. `route` is a method and a path.
data SlowRequest { connection: Text, token: Text, route: Text, sent: Size = 0 }

fn slow_requests(count: Size, token: Str, route: Str) -> List<SlowRequest> {
  List.filled_by(count, at => SlowRequest { connection: "{route} {token} {at}", token, route })
}

// Sends the next byte, and returns whether the request is still open. If it isn't, the next call
// opens it again.
fn SlowRequest.go_on(edit self) -> Bool {
  head = "{@route} HTTP/1.1\r\nhost: 127.0.0.1\r\nauthorization: Bearer {@token}\r\n"
    + "content-type: application/json\r\ncontent-length: {padded_pairing.size}\r\n\r\n"
  reply = scenarios.write_bytes(@connection, if @sent == 0 { head + " " } else { " " }, 10ms)
  is_open = reply.end is :gave_up and not reply.is_closed()
  if not is_open { scenarios.close(@connection) }
  @sent = if is_open { @sent + 1 } else { 0 }
  is_open
}

fn SlowRequest.finish(self) -> Reply {
  scenarios.write(@connection, padded_pairing[@sent..], 2s)[0]
}

// Sends each of them a byte every 15 seconds.
fn keep_sending(edit requests: List<SlowRequest>, time: Duration) {
  for turn in 0..=time.seconds() / 15 {
    if turn > 0 { wait(15s) }
    for edit request in requests { _ = request.go_on() or request.go_on() }
  }
}

test "a thief's eight open pairings stop neither a new password nor the next login" {
  with_emperor(() => {
    _ = collector("ann")
    var held = slow_requests(8, new_token("ann"), pairing_route)
    keep_sending(edit held, 105s)
    expect change_password(log_in("ann"), "ann password", "a better one").status() == 204

    keep_sending(edit held, 60s)
    ann = log_in("ann", "a better one")
    expect ann.get("/species/emperor/moths/1").status() == 200

    // By now the library has seen that their token has ended, and has given them up.
    for request in held { expect request.finish().status() == 503 }
    expect clutches_of(ann).is_empty()
  })
}

test "a thief's open password changes don't stop the player's own" {
  with_emperor(() => {
    _ = collector("ann")
    var held = slow_requests(20, new_token("ann"), "POST /password")
    keep_sending(edit held, 105s)
    expect held.count(request => request.sent > 0) == 8
    expect change_password(log_in("ann"), "ann password", "a better one").status() == 204
  })
}

test "a leaked token can't be logged out while it holds eight requests open" {
  with_emperor(() => {
    _ = collector("ann")
    leaked = new_token("ann")
    var held = slow_requests(8, leaked, pairing_route)
    keep_sending(edit held, 15s)
    expect bearer_of(leaked).post("/logout", "").status() == 429
    expect held[0].finish().status() == 201
    expect bearer_of(leaked).post("/logout", "").status() == 204
  })
}

test "a player has eight open requests, however many tokens they hold" {
  has_changed_password = each(false, true)
  with_emperor(() => {
    (ann, bo) = (collector("ann"), collector("bo"))
    if has_changed_password {
      expect change_password(ann, "ann password", "ann password").status() == 204
    }

    tokens = List.filled_by(3, _ => new_token("ann"))
    var held = tokens[..2].flat_map(token => slow_requests(4, token, pairing_route))
    for edit request in held {
      expect is_signed_in(bearer_of(tokens[2])) and request.go_on()
    }

    for token in tokens {
      refused = bearer_of(token).get("/species/emperor/moths/1")
      expect refused.status() == 429 and refused.text_at("error") == "too_many"
    }

    expect is_signed_in(bo) and held[0].finish().status() == 201
    expect is_signed_in(bearer_of(tokens[2]))
  })
}

// The thief gets new tokens after the first change, and still holds what he opened before it.
test "whatever a player's tokens hold open, a fresh login can shut them out" (seed: u64) {
  set_time_limit(5m)
  var rng = random.new(seed)
  with_emperor(() => {
    _ = collector("ann")
    var held = List<SlowRequest>()
    for _ in 0..2 {
      stolen = List.filled_by(rng.between(1, 3), _ => new_token("ann"))
      for token in stolen {
        for route in rng.sample(every_route(), 3) { held += slow_requests(9, token, route) }
      }

      keep_sending(edit held, 15s * rng.below(3))
      expect change_password(log_in("ann"), "ann password", "ann password").status() == 204

      keep_sending(edit held, 15s * rng.below(3))
      expect is_signed_in(log_in("ann")) and not stolen.any(token => is_signed_in(bearer_of(token)))
    }
  })
}

test "replies that a thief leaves unread don't outlast a new password either" {
  with_emperor(() => {
    start(["GAME_HOUR=2ms"])
    ann = collector("ann")
    for _ in 0..3 {
      for _ in 0..3 { expect pair(ann, 1, 2, repeat: 3).status() == 201 }
      wait(120ms)
    }

    // The list of those clutches is more than a connection holds.
    request = "GET /species/emperor/clutches HTTP/1.1\r\nhost: 127.0.0.1\r\n"
      + "authorization: Bearer {new_token("ann")}\r\n\r\n"
    for at in 0..8 { _ = scenarios.write("unread {at}", request, 0s) }
    wait(1s)
    expect ann.get("/species/emperor/moths/1").status() == 429

    expect change_password(log_in("ann"), "ann password", "ann password").status() == 204
    expect is_signed_in(log_in("ann"))
  })
}
