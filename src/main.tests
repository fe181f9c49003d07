// These tests run the real server on a simulated network, disk and clock.
import json { Json }
import random
import tasks
import server/scenarios {
  Reply, TestClient, anonymous, as_user, hour, kill, move_clock, power_loss, start, wait,
}
import ./samples { emperor, emperor_json }
import ./scenes/helpers/dice { LoadedRandom }
import ./scenes/helpers/game {
  borrow, clutches_of, collector, define, lend, moth_count_of, pair, plain_json, repeats_of,
}
import ./scenes/helpers/players {
  bearer_of, can_log_in, change_password, is_signed_in, log_in, login_body, password_of, send_join,
  send_login, sign_up,
}
import ./scenes/helpers/routes { every_route }

with scenarios

const keeper_settings: [Str] = ["KEEPER_NAME=keeper", "KEEPER_PASSWORD=keeper password"]

pub fn with_server(scene: fn()) { scenarios.run(main, settings: keeper_settings, scene) }

// Runs the scene on a server whose keeper has defined the emperor.
pub fn with_emperor(scene: fn()) {
  with_server(() => {
    define(emperor_json())
    scene()
  })
}

// The test has to say `with Dice = DiceBox {}`.
pub fn with_loaded_dice(scene: fn()) {
  scenarios.run(() => with Random = LoadedRandom {} { main() }, settings: keeper_settings, scene)
}

// ## Invitations

fn new_invitation() -> Text {
  log_in("keeper").post("/invitations", "").text_at("invitation")
}

test "only the keeper gets a code, which is new each time and is never saved or logged" {
  with_server(() => {
    expect anonymous().post("/invitations", "").status() == 401
    expect sign_up("ann").post("/invitations", "").status() == 403

    since = scenarios.checkpoint()
    keeper = log_in("keeper").with_header("idempotency-key", "first invitation")
    made = keeper.post("/invitations", "")
    code = made.text_at("invitation")
    expect made.status() == 201 and made.body == json.object().put("invitation", code).finish()
    expect code.size >= 32 and code != new_invitation()
    expect keeper.post("/invitations", "").text_at("error") == "already_done"
    expect scenarios.count_writes_containing(code) == 0 and not since.was_logged(code)
  })
}

fn with_invited_circle(scene: fn()) {
  scenarios.run(main, settings: keeper_settings + ["JOINING=invited"], scene)
}

fn join_with(code: Str, name: Str) -> Reply {
  body = json.object().put("name", name).put("password", password_of(name)).put("invitation", code)
  anonymous().post("/join", body.finish())
}

test "a missing, unknown or used code gets the same refusal, whatever else is sent" {
  with_invited_circle(() => {
    used = new_invitation()
    expect join_with(used, "ann").status() == 200
    refused = join_with(used, "bob")
    expect refused.status() == 403 and refused.text_at("error") == "bad_invitation"

    _ = new_invitation()
    codes: List<Text> = [json.quote(used), `"made-up"`, `""`, `"\u0000"`, "null", "7", "[]"]
    for field in codes.map(code => `,"invitation":` + code) + [""] {
      for login in [
        `"name":"bob","password":"bob password"`,
        `"name":"keeper","password":"bob password"`,
        `"name":"bob","password":"x"`,
        `"name":""`,
      ] {
        reply = anonymous().post("/join", `{` + login + field + `}`)
        expect reply.status() == 403 and reply.body == refused.body
      }
    }

    expect not can_log_in("bob")
  })
}

test "a code outlasts restarts, time and refused joins, and then makes one account" {
  with_invited_circle(() => {
    code = new_invitation()
    power_loss()
    wait(hour * 24 * 400)
    start([])

    taken = join_with(code, "keeper")
    expect taken.status() == 409 and taken.text_at("error") == "taken"
    weak = anonymous().post("/join", "name=ann&password=x&invitation={code}", :form)
    expect weak.status() == 400 and weak.text_at("error") == "bad_password"

    joined = join_with(code, "ann")
    expect joined.status() == 200 and joined.text_at("name") == "ann"
    expect as_user("ann").with_login(joined).post("/invitations", "").status() == 403
    expect join_with(code, "bob").text_at("error") == "bad_invitation" and not can_log_in("bob")
  })
}

test "six joins that send one code at once make one account" {
  set_time_limit(5m)
  with_invited_circle(() => {
    (code, names) = (new_invitation(), ["ann", "bob", "cy", "di", "ed", "flo"])
    statuses =
      simulate(only: [], () => tasks.map_index(6, at => join_with(code, names[at]).status()))
    expect statuses.sorted() == [200, 403, 403, 403, 403, 403]

    have_joined = statuses.map(status => status == 200)
    expect names.map(name => can_log_in(name)) == have_joined
    power_loss()
    start([])
    expect names.map(name => can_log_in(name)) == have_joined
  })
}

test "the loser of a race for one code and one name is told that the code is bad" {
  set_time_limit(5m)
  with_invited_circle(() => {
    code = new_invitation()
    statuses = simulate(only: [], () => tasks.map_index(2, _ => join_with(code, "ann").status()))
    expect statuses.sorted() == [200, 403]
  })
}

test "whatever fails, a code is used up just when it makes an account" {
  set_time_limit(5m)
  with_invited_circle(() => {
    code = new_invitation()
    first = simulate(() => join_with(code, "ann"))
    second = join_with(code, "bob")
    expect second.status() == if can_log_in("ann") { 403 } else { 200 }
    if first.end is :status(200) { expect second.status() == 403 }
  })
}

test "an open circle ignores a code, and its accounts still work once it's invited" {
  with_server(() => {
    code = new_invitation()
    ann = sign_up("ann")
    expect join_with(code, "bob").status() == 200

    start(["JOINING=invited"])
    expect can_log_in("ann") and can_log_in("bob") and ann.post("/logout", "").status() == 204
    expect join_with(code, "cy").status() == 200 and join_with(code, "di").status() == 403

    start(["JOINING=open"])
    expect join_with(code, "di").status() == 200
  })
}

// A scene can't set a variable to nothing, so test/run.stet tries that.
test "with any other JOINING, the server says why and doesn't start" {
  word = each("closed", "Invited")
  scenarios.run(main, autostart: false, settings: ["JOINING={word}"], () => {
    ended = scenarios.run_command("")
    expect ended.exit_code == 2 and ended.stderr.contains("it must be open or invited")
  })
}

// ## Passwords

test "joining and logging in take a form as well as JSON" {
  with_emperor(() => {
    for path in ["/join", "/login"] {
      reply = anonymous().post(path, "name=ann&password=ann+password", :form)
      expect is_signed_in(as_user("ann").with_login(reply))
    }

    expect can_log_in("ann")
  })
}

test "a new password ends the old one and every token, and a refused one ends nothing" {
  with_emperor(() => {
    (ann, other, bob) = (collector("ann"), log_in("ann"), sign_up("bob"))
    her_moths = ann.get("/species/emperor/moths").body
    expect change_password(anonymous(), "ann password", "a better one").status() == 401
    expect change_password(ann, "bob password", "a better one").status() == 403
    expect change_password(ann, "ann password", "x").status() == 400
    expect ann.post("/password", `{"new_password":"a better one"}`).status() == 400
    expect is_signed_in(ann) and is_signed_in(other) and can_log_in("ann")

    changed = change_password(ann, "ann password", "a better one")
    expect changed.status() == 204 and changed.body == ""
    for _ in 0..2 {
      expect not is_signed_in(ann) and not is_signed_in(other) and not can_log_in("ann")
      renewed = log_in("ann", "a better one")
      expect renewed.get("/species/emperor/moths").body == her_moths and is_signed_in(bob)
      power_loss()
      start([])
    }
  })
}

test "a new password is refused just when joining with it would be" {
  name = each("Lepidopterist", "Ren\u{e9}e-Moth", "Stra\u{df}en-Moth")
  password = each(
    "seven77",
    "eight888",
    "iloveyou",
    "with a \u{0} in it",
    "x".repeat(4_096),
    "x".repeat(4_097),
    "Lepidopterist",
    "LEPIDOPTERIST",
    " Lepidopterist",
    "Lepidopterist2",
    "\u{ff2c}epidopterist",
    "Ren\u{e9}e-Moth",
    "REN\u{c9}E-MOTH",
    "Rene\u{301}e-Moth",
    "Stra\u{df}en-Moth",
    "Strassen-Moth",
  )

  var at_joining = 0
  with_server(() => at_joining = send_join(name, password).status())
  with_server(() => {
    player = as_user("player").with_login(send_join(name, "the first one"))
    statuses = (at_joining, change_password(player, "the first one", password).status())
    expect statuses == (200, 204) or statuses == (400, 400)
  })
}

test "a thief who logs in as the password is changed is left with nothing" {
  set_time_limit(5m)
  with_emperor(() => {
    ann = sign_up("ann")
    replies = simulate(only: [], () => tasks.map_index(3, at => {
      if at == 0 { return change_password(ann, "ann password", "a better one") }
      send_login("ann")
    }))

    expect replies[0].status() == 204
    for login in replies[1..] {
      expect login.status() == 401 or not is_signed_in(as_user("thief").with_login(login))
    }
  })
}

test "of two changes at once, just the one that gets 204 counts" {
  set_time_limit(5m)
  with_emperor(() => {
    clients = [sign_up("ann"), log_in("ann")]
    are_done = simulate(only: [], () => tasks.map_index(2, at => {
      change_password(clients[at], "ann password", "new password {at}").status() == 204
    }))

    expect are_done[0] != are_done[1]
    for at, is_done in are_done {
      expect send_login("ann", "new password {at}").status() == if is_done { 200 } else { 401 }
    }
  })
}

test "whatever fails, the password and the tokens change together" {
  set_time_limit(5m)
  with_emperor(() => {
    ann = sign_up("ann")
    reply = simulate(() => change_password(ann, "ann password", "a better one"))
    is_changed = send_login("ann", "a better one").status() == 200
    if reply.end is :status(204) { expect is_changed }
    expect can_log_in("ann") != is_changed and is_signed_in(ann) != is_changed
  })
}

test "repeating an old login under its idempotency key doesn't get past a new password" {
  with_server(() => {
    (ann, thief) = (sign_up("ann"), anonymous().with_header("idempotency-key", "stolen login"))
    login = thief.new_request("POST", "/login", login_body("ann"))
    expect login.send().status() == 200
    expect change_password(ann, "ann password", "a better one").status() == 204
    expect login.send().status() == 401
  })
}

test "a restart doesn't bring back the keeper's first password" {
  with_server(() => {
    expect change_password(log_in("keeper"), "keeper password", "a better one").status() == 204
    start(["KEEPER_NAME={each("keeper", "Keeper")}", "KEEPER_PASSWORD=keeper password"])
    expect not can_log_in("keeper")
    keeper = log_in("keeper", "a better one")
    expect keeper.post("/species", emperor_json()).status() == 201
  })
}

// ## Open requests

fn new_token(name: Str) -> Text { send_login(name).text_at("token") }

const pairing_route = "POST /species/emperor/clutches"

// A slow request sends these spaces one by one, so its body is valid whenever it's finished.
const padded_pairing: Text = " ".repeat(40) + `{"mother":1,"father":2}`

// A request whose body comes a byte at a time. `route` is a method and a path.
data SlowRequest { connection: Text, token: Text, route: Text, sent: Size = 0 }

fn slow_requests(count: Size, token: Str, route: Str) -> List<SlowRequest> {
  List.filled_by(count, at => SlowRequest { connection: "{route} {token} {at}", token, route })
}

// Sends the next byte, and returns whether the request is still open. If it isn't, the next call
// opens it again.
fn SlowRequest.go_on(edit self) -> Bool {
  head = "{@route} HTTP/1.1\r\nhost: 127.0.0.1\r\nauthorization: Bearer {@token}\r\n"
    + "content-type: application/json\r\ncontent-length: {padded_pairing.size}\r\n\r\n"
  reply = scenarios.write_bytes(@connection, if @sent == 0 { head + " " } else { " " }, 10ms)
  is_open = reply.end is :gave_up and not reply.is_closed()
  if not is_open { scenarios.close(@connection) }
  @sent = if is_open { @sent + 1 } else { 0 }
  is_open
}

fn SlowRequest.finish(self) -> Reply {
  scenarios.write(@connection, padded_pairing[@sent..], 2s)[0]
}

// Sends each of them a byte every 15 seconds.
fn keep_sending(edit requests: List<SlowRequest>, time: Duration) {
  for turn in 0..=time.seconds() / 15 {
    if turn > 0 { wait(15s) }
    for edit request in requests { _ = request.go_on() or request.go_on() }
  }
}

test "a thief's eight open pairings stop neither a new password nor the next login" {
  with_emperor(() => {
    _ = collector("ann")
    var held = slow_requests(8, new_token("ann"), pairing_route)
    keep_sending(edit held, 105s)
    expect change_password(log_in("ann"), "ann password", "a better one").status() == 204

    keep_sending(edit held, 60s)
    ann = log_in("ann", "a better one")
    expect ann.get("/species/emperor/moths/1").status() == 200

    // By now the library has seen that their token has ended, and has given them up.
    for request in held { expect request.finish().status() == 503 }
    expect clutches_of(ann).is_empty()
  })
}

test "a thief's open password changes don't stop the player's own" {
  with_emperor(() => {
    _ = collector("ann")
    var held = slow_requests(20, new_token("ann"), "POST /password")
    keep_sending(edit held, 105s)
    expect held.count(request => request.sent > 0) == 8
    expect change_password(log_in("ann"), "ann password", "a better one").status() == 204
  })
}

test "a player has eight open requests, however many tokens they hold" {
  has_changed_password = each(false, true)
  with_emperor(() => {
    (ann, bo) = (collector("ann"), collector("bo"))
    if has_changed_password {
      expect change_password(ann, "ann password", "ann password").status() == 204
    }

    tokens = List.filled_by(3, _ => new_token("ann"))
    var held = tokens[..2].flat_map(token => slow_requests(4, token, pairing_route))
    for edit request in held {
      expect is_signed_in(bearer_of(tokens[2])) and request.go_on()
    }

    for token in tokens {
      refused = bearer_of(token).get("/species/emperor/moths/1")
      expect refused.status() == 429 and refused.text_at("error") == "too_many"
    }

    expect is_signed_in(bo) and held[0].finish().status() == 201
    expect is_signed_in(bearer_of(tokens[2]))
  })
}

// The thief gets new tokens after the first change, and still holds what he opened before it.
test "whatever a player's tokens hold open, a fresh login can shut them out" (seed: u64) {
  set_time_limit(5m)
  var rng = random.new(seed)
  with_emperor(() => {
    _ = collector("ann")
    var held = List<SlowRequest>()
    for _ in 0..2 {
      stolen = List.filled_by(rng.between(1, 3), _ => new_token("ann"))
      for token in stolen {
        for route in rng.sample(every_route(), 3) { held += slow_requests(9, token, route) }
      }

      keep_sending(edit held, 15s * rng.below(3))
      expect change_password(log_in("ann"), "ann password", "ann password").status() == 204

      keep_sending(edit held, 15s * rng.below(3))
      expect is_signed_in(log_in("ann")) and not stolen.any(token => is_signed_in(bearer_of(token)))
    }
  })
}

test "replies that a thief leaves unread don't outlast a new password either" {
  with_emperor(() => {
    start(["GAME_HOUR=2ms"])
    ann = collector("ann")
    for _ in 0..3 {
      for _ in 0..3 { expect pair(ann, 1, 2, repeat: 3).status() == 201 }
      wait(120ms)
    }

    // The list of those clutches is more than a connection holds.
    request = "GET /species/emperor/clutches HTTP/1.1\r\nhost: 127.0.0.1\r\n"
      + "authorization: Bearer {new_token("ann")}\r\n\r\n"
    for at in 0..8 { _ = scenarios.write("unread {at}", request, 0s) }
    wait(1s)
    expect ann.get("/species/emperor/moths/1").status() == 429

    expect change_password(log_in("ann"), "ann password", "ann password").status() == 204
    expect is_signed_in(log_in("ann"))
  })
}

// ## Species

test "only the keeper defines a species, and only once" {
  with_server(() => {
    keeper = log_in("keeper")
    expect anonymous().post("/species", emperor_json()).status() == 401
    expect sign_up("ann").post("/species", emperor_json()).status() == 403
    expect keeper.post("/species", emperor_json()).status() == 201

    kill()
    start([])
    expect keeper.post("/species", emperor_json()).text_at("error") == "already_defined"
  })
}

test "a flawed species is refused, with the field to mend" {
  with_server(() => {
    refused = log_in("keeper").post("/species", emperor_json().replace(`["iris"]`, `["veil"]`))
    expect refused.status() == 400 and refused.text_at("field") == "genes[3].alleles[1].masks"
    expect refused.text_at("message").contains("listed after")
  })
}

test "anyone can read the species, a page at a time" {
  with_server(() => {
    keeper = log_in("keeper")
    for name in ["emperor", "luna"] {
      expect keeper.post("/species", emperor_json().replace("emperor", name)).status() == 201
    }

    first = anonymous().get("/species?limit=1")
    expect first.json_at("items") == `["emperor"]`
    expect anonymous().get("/species?from={first.text_at("next")}").body
      == `{"items":["luna"],"next":null}`
    expect anonymous().get("/species/luna").text_at("genes.1.alleles.0.masks.1") == "eyespots"
    expect anonymous().get("/species/atlas").status() == 404
  })
}

// ## Catching

test "a trap catches two females and two males a day" {
  with_emperor(() => {
    ann = sign_up("ann")
    caught = ann.post("/species/emperor/catches", "")
    expect caught.int_at("moths.size") == 4 and caught.is_time_near("next_catch_at", 24h)
    expect caught.text_at("moths.0.description").starts_with("A female with ")
    expect caught.text_at("moths.3.description").starts_with("A male with ")
    expect ann.get("/species/emperor/moths/4").body == caught.json_at("moths.3")

    wait(hour * 23)
    early = ann.post("/species/emperor/catches", "")
    expect early.status() == 429 and early.header("retry-after").to_int() is some(3_590..=3_600)

    wait(hour)
    expect ann.post("/species/emperor/catches", "").int_at("moths.0.number") == 5
    listed = ann.get("/species/emperor/moths")
    expect listed.int_at("items.size") == 8 and listed.int_at("items.0.number") == 8
  })
}

test "each player has their own moths and their own trap" {
  with_emperor(() => {
    (ann, bo) = (collector("ann"), sign_up("bo"))
    expect bo.get("/species/emperor/moths/1").status() == 404
    expect bo.get("/species/emperor/moths").int_at("items.size") == 0
    expect bo.post("/species/emperor/catches", "").int_at("moths.0.number") == 1
    expect ann.post("/species/atlas/catches", "").status() == 404
  })
}

// ## Pairing and hatching

test "a pairing lays a clutch that shows nothing of its eggs" {
  with_emperor(() => {
    ann = collector("ann")
    laid = pair(ann, 3, 2)
    expect laid.status() == 201 and laid.is_time_near("hatches_at", 6h)
    expect laid.body
      == `{"number":1,"mother":3,"father":2,"repeat":0,"eggs":12,`
        + `"laid_at":`
        + laid.json_at("laid_at")
        + `,"hatches_at":`
        + laid.json_at("hatches_at")
        + "}"
    expect ann.get("/species/emperor/clutches/1").body == laid.body
    expect ann.get("/species/emperor/clutches").json_at("items.0") == laid.body
    expect ann.get("/species/emperor/moths/5").status() == 404
    expect sign_up("bo").get("/species/emperor/clutches/1").status() == 404
  })
}

test "a pairing takes a female and a male that the player has" {
  with_emperor(() => {
    ann = collector("ann")
    expect pair(ann, 2, 4).text_at("field") == "mother"
    expect pair(ann, 1, 1).text_at("field") == "father"
    expect pair(ann, 1, 5).text_at("error") == "no_moth"
    expect pair(ann, 0, 2).status() == 400
    expect pair(sign_up("bo"), 1, 2).text_at("error") == "no_moth"
  })
}

test "requests at the same time share one trap and three cages" {
  with_emperor(() => {
    ann = sign_up("ann")
    (catches, pairings) = simulate(only: [], () => {
      caught = tasks.map_index(2, _ => ann.post("/species/emperor/catches", "").status())
      (caught, tasks.map_index(4, _ => pair(ann, 1, 2).status()))
    })

    expect catches.sorted() == [201, 429] and pairings.sorted() == [201, 201, 201, 409]
  })
}

test "eggs hatch after their hours and not before, and free their cage" {
  with_emperor(() => {
    ann = collector("ann")
    for _ in 0..3 { expect pair(ann, 3, 2).status() == 201 }

    wait(hour * 6 - 5s)
    expect not ann.get("/species/emperor/clutches/1").contains("hatchlings")
    expect pair(ann, 1, 2).text_at("error") == "cages_full"

    wait(10s)
    hatched = ann.get("/species/emperor/clutches/1")
    expect hatched.int_at("hatchlings.size") == 12
    expect hatched.json_at("hatchlings.0.origin")
      == `{"kind":"bred","clutch":1,"mother":3,"father":2}`
    expect ann.get("/species/emperor/moths/5").body == hatched.json_at("hatchlings.0")
    expect ann.get("/species/emperor/moths").int_at("items.size") == 4 + 3 * 12
    expect pair(ann, 1, 2).status() == 201
  })
}

test "asking again changes nothing, even after a power failure or with the clock set back" {
  with_emperor(() => {
    ann = collector("ann")
    _ = pair(ann, 1, 2)
    laid = scenarios.stored_rows("genomes")
    expect laid.size == 4 + 12

    for _ in 0..3 {
      expect ann.get("/species/emperor/clutches/1").status() == 200
    }

    power_loss()
    wait(hour * 7)
    start([])
    wait(5s)
    hatched = ann.get("/species/emperor/clutches/1")
    expect hatched.int_at("hatchlings.size") == 12

    move_clock(hour * -3)
    expect ann.get("/species/emperor/clutches/1").body == hatched.body
    wait(hour * 4)
    expect ann.get("/species/emperor/clutches/1").body == hatched.body
    expect scenarios.stored_rows("genomes") == laid
  })
}

// The next two tests run many times, each with a different fault: a crash, a power loss, a full
// disk or a failed sync, at each write and sync in turn.
test "whatever fails, a repeated pairing lays one clutch" {
  set_time_limit(5m)
  with_emperor(() => {
    ann = collector("ann").with_header("idempotency-key", "first pairing")
    first = simulate(() => pair(ann, 1, 2))
    again = pair(ann, 1, 2)
    expect again.status() == 201 and again.int_at("number") == 1
    if first.end is :status(201) { expect first.body == again.body }

    expect ann.get("/species/emperor/clutches").int_at("items.size") == 1
    expect scenarios.stored_rows("genomes").size == 4 + 12
  })
}

test "whatever fails, a clutch hatches once, with the genes that it was laid with" {
  set_time_limit(5m)
  with_emperor(() => {
    ann = collector("ann")
    expect pair(ann, 1, 2).status() == 201
    laid = scenarios.stored_rows("genomes")

    wait(hour * 6 - 1s)
    expect not ann.get("/species/emperor/clutches/1").contains("hatchlings")
    simulate(() => wait(2s))
    wait(120s)
    expect ann.get("/species/emperor/moths").int_at("items.size") == 4 + 12
    expect scenarios.stored_rows("genomes") == laid
  })
}

// ## Repeats

test "a pairing repeats as each clutch hatches, with fresh eggs, as often as was asked" {
  with_emperor(() => {
    ann = collector("ann")
    laid = pair(ann, 1, 2, repeat: 2)
    expect laid.status() == 201 and laid.int_at("number") == 1 and laid.int_at("repeat") == 2

    wait(hour * 6 - 5s)
    expect repeats_of(ann) == [2] and moth_count_of(ann) == 4
    expect scenarios.stored_rows("genomes").size == 4 + 12

    wait(10s)
    [first, second] = clutches_of(ann) else panic("there should be two clutches")
    expect moth_count_of(ann) == 16 and second.hatchlings is none
    expect (second.number, second.mother, second.father, second.repeat) == (2, 1, 2, 1)
    expect first.hatches_at <= second.laid_at < first.hatches_at + 5s
    expect second.hatches_at == second.laid_at + 6h

    wait(hour * 48)
    expect repeats_of(ann) == [2, 1, 0] and moth_count_of(ann) == 40
    expect clutches_of(ann).all(it => it.hatchlings is not none)
    expect ann.get("/species/emperor/moths/40").json_at("origin")
      == `{"kind":"bred","clutch":3,"mother":1,"father":2}`
    expect scenarios.stored_rows("genomes").size == 40
  })
}

test "a pairing with no repeat, or with 0, lays one clutch" {
  with_emperor(() => {
    ann = collector("ann")
    expect pair(ann, 1, 2).int_at("repeat") == 0
    expect pair(ann, 1, 2, repeat: 0).int_at("repeat") == 0
    wait(hour * 24)
    expect repeats_of(ann) == [0, 0] and moth_count_of(ann) == 28
  })
}

test "a bad repeat is refused by name, before the parents are" {
  with_emperor(() => {
    ann = collector("ann")
    for repeat in ["4", "-1", "1.5", `"two"`, `"2"`, "null", "true", "99999999999999999999"] {
      for mother in ["1", "99", "2"] {
        body = `{"mother":` + mother + `,"father":2,"repeat":` + repeat + "}"
        refused = ann.post("/species/emperor/clutches", body)
        expect refused.status() == 400 and refused.text_at("error") == "bad_request"
        expect refused.text_at("field") == "repeat"
      }
    }

    both_bad = ann.post("/species/emperor/clutches", `{"repeat":4,"mother":0,"father":2}`)
    expect both_bad.text_at("field") == "repeat"

    (missing, swapped) = (pair(ann, 99, 2, repeat: 3), pair(ann, 2, 1, repeat: 3))
    expect missing.status() == 404 and missing.text_at("error") == "no_moth"
    expect swapped.status() == 409 and swapped.text_at("error") == "wrong_sex"
    expect repeats_of(ann) == []
  })
}

test "a pairing that's sent twice repeats once, while its player is logged out" {
  with_emperor(() => {
    ann = collector("ann")
    retrying = ann.with_header("idempotency-key", "overnight")
    expect pair(retrying, 1, 2, repeat: 1).body == pair(retrying, 1, 2, repeat: 1).body
    expect ann.post("/logout", "").status() == 204

    wait(hour * 24)
    back = log_in("ann")
    expect repeats_of(back) == [1, 0] and moth_count_of(back) == 28
  })
}

test "repeats keep their cages, however often a fourth pairing is tried as they hatch" {
  set_time_limit(5m)
  with_emperor(() => {
    ann = collector("ann")
    expect tasks.map_index(3, _ => pair(ann, 1, 2, repeat: 1).status()) == [201, 201, 201]
    due = clutches_of(ann)[0].hatches_at

    wait(hour * 6 - 1s)
    wait(Duration.from_ms(due.ms() - scenarios.checkpoint().at) - 2ms)
    expect repeats_of(ann) == [1, 1, 1]
    _ = simulate(only: [], () => tasks.map_index(4, _ => {
      for _ in 0..4 {
        refused = pair(ann, 3, 4)
        expect refused.status() == 409 and refused.text_at("error") == "cages_full"
        wait(1ms)
      }
    }))

    expect repeats_of(ann) == [1, 1, 1, 0, 0, 0]
    wait(hour * 6 - 1m)
    expect pair(ann, 3, 4).text_at("error") == "cages_full"

    wait(hour * 24)
    expect repeats_of(ann) == [1, 1, 1, 0, 0, 0] and moth_count_of(ann) == 76
    expect pair(ann, 3, 4).int_at("number") == 7
  })
}

test "hours that pass while the server is down aren't made up" {
  game_hour = each(1h, 2h)  // after the restart
  with_emperor(() => {
    ann = collector("ann")
    expect pair(ann, 1, 2, repeat: 3).status() == 201
    kill()
    wait(hour * 48)
    started = Moment.from_ms(scenarios.checkpoint().at)
    start(["GAME_HOUR={game_hour.seconds()}s"])

    wait(5s)
    expect repeats_of(ann) == [3, 2] and moth_count_of(ann) == 16
    second = clutches_of(ann)[1]
    expect started <= second.laid_at < started + 5s
    expect second.hatches_at == second.laid_at + game_hour * 6

    wait(hour * 48)
    expect repeats_of(ann) == [3, 2, 1, 0] and moth_count_of(ann) == 52
  })
}

test "whatever fails, a retried pairing and its hatch lay just the clutches that were asked for" {
  set_time_limit(5m)
  fails_at_hatch = each(false, true)
  with_emperor(() => {
    ann = collector("ann").with_header("idempotency-key", "overnight")
    if not fails_at_hatch { _ = simulate(() => pair(ann, 1, 2, repeat: 1)) }
    expect pair(ann, 1, 2, repeat: 1).int_at("number") == 1

    wait(Duration.from_ms(clutches_of(ann)[0].hatches_at.ms() - scenarios.checkpoint().at) - 1s)
    expect repeats_of(ann) == [1]
    if fails_at_hatch { simulate(() => wait(2s)) }
    wait(120s)
    expect repeats_of(ann) == [1, 0] and moth_count_of(ann) == 16
    expect pair(ann, 1, 2, repeat: 1).int_at("number") == 1

    wait(hour * 13)
    expect repeats_of(ann) == [1, 0] and moth_count_of(ann) == 28
    expect scenarios.stored_rows("genomes").size == 28
  })
}

test "a hatch that races a loan's end still hatches, and repeats only if it came first" {
  set_time_limit(5m)
  with_emperor(() => {
    (ann, bo) = (collector("ann"), collector("bo"))
    expect borrow(bo, lend(ann, 2)).status() == 201
    expect pair(bo, 1, 5, repeat: 3).status() == 201

    due = clutches_of(bo)[0].hatches_at
    wait(hour * 6 - 1s)
    wait(Duration.from_ms(due.ms() - scenarios.checkpoint().at) + 1ms * each(-1, 0, 1))
    at_return = simulate(only: [], () => {
      expect ann.delete("/species/emperor/moths/2/loan").status() == 204
      repeats_of(bo)
    })

    wait(hour * 13)
    expect at_return == [3] or at_return == [3, 2]
    expect repeats_of(bo) == at_return and moth_count_of(bo) == 5 + 12 * at_return.size
  })
}

// A new player with 9,940 moths, which leaves room for five clutches, and with empty cages.
fn nearly_full_collector() -> TestClient {
  start(["GAME_HOUR=2ms"])
  ann = collector("ann")
  for _ in 0..69 {
    for _ in 0..3 { expect pair(ann, 1, 2, repeat: 3).status() == 201 }
    wait(120ms)
  }

  start(["GAME_HOUR=1h"])
  expect moth_count_of(ann) == 9_940
  ann
}

test "repeats end once the notebook is full" {
  set_time_limit(5m)
  with_emperor(() => {
    ann = nearly_full_collector()
    for _ in 0..3 { expect pair(ann, 1, 2).status() == 201 }
    wait(hour * 7)
    expect moth_count_of(ann) == 9_976 and pair(ann, 1, 2, repeat: 3).status() == 201

    for count in [9_988, 10_000, 10_000] {
      wait(hour * 6 + 1m)
      expect moth_count_of(ann) == count
    }

    expect repeats_of(ann).last_items(3) == [0, 3, 2]
    expect clutches_of(ann).all(it => it.hatchlings is not none)
  })
}

test "repeats that were laid before the notebook filled still hatch" {
  set_time_limit(5m)
  with_emperor(() => {
    ann = nearly_full_collector()
    for _ in 0..3 { expect pair(ann, 1, 2, repeat: 3).status() == 201 }
    wait(hour * 30)

    // Just the first four to hatch repeat.
    expect repeats_of(ann).last_items(7) == [3, 3, 3, 2, 2, 2, 1]
    expect moth_count_of(ann) == 10_024 and clutches_of(ann).all(it => it.hatchlings is not none)
  })
}

test "repeats end if a borrowed parent isn't being lent when a clutch hatches" {
  lent = each(1, 2)
  with_emperor(() => {
    (ann, bo) = (collector("ann"), collector("bo"))
    expect borrow(bo, lend(ann, lent)).int_at("number") == 5
    (mother, father) = if lent == 1 { (5, 2) } else { (1, 5) }
    expect pair(bo, mother, father, repeat: 3).status() == 201

    // It's lent again in time for the first hatch.
    expect ann.delete("/species/emperor/moths/{lent}/loan").status() == 204
    wait(hour)
    _ = lend(ann, lent)
    wait(hour * 6)
    expect repeats_of(bo) == [3, 2]

    expect ann.delete("/species/emperor/moths/{lent}/loan").status() == 204
    wait(hour * 6)
    expect repeats_of(bo) == [3, 2] and moth_count_of(bo) == 5 + 24

    _ = lend(ann, lent)
    wait(hour * 24)
    expect repeats_of(bo) == [3, 2]
    for _ in 0..3 { expect pair(bo, mother, father).status() == 201 }
  })
}

// ## Lending

test "a borrowed moth breeds until it's taken back, and its eggs still hatch" {
  with_emperor(() => {
    (ann, bo) = (collector("ann"), collector("bo"))
    id = lend(ann, 2)
    expect lend(ann, 2) == id
    board = bo.get("/species/emperor/loans")
    expect board.int_at("items.size") == 1 and board.text_at("items.0.lender") == "ann"

    borrowed = borrow(bo, id)
    expect borrowed.status() == 201 and borrowed.int_at("number") == 5
    expect borrowed.json_at("origin") == `{"kind":"borrowed","lender":"ann"}`
    expect borrowed.json_at("traits") == ann.get("/species/emperor/moths/2").json_at("traits")
    expect pair(bo, 1, 5).status() == 201

    expect ann.delete("/species/emperor/moths/2/loan").status() == 204
    expect bo.get("/species/emperor/moths/5").json_at("is_on_loan") == "false"
    expect pair(bo, 1, 5).text_at("error") == "taken_back"
    expect borrow(collector("cy"), id).status() == 404

    wait(hour * 7)
    expect bo.get("/species/emperor/clutches/1").int_at("hatchlings.size") == 12
    expect ann.get("/species/emperor/moths").int_at("items.size") == 4

    // If it's lent again, it's still the moth that Bo's notebook knows.
    again = borrow(bo, lend(ann, 2))
    expect again.status() == 200 and again.int_at("number") == 5
  })
}

test "a borrower can't lend a moth on or end its loan, and an owner can't borrow it" {
  with_emperor(() => {
    (ann, bo) = (collector("ann"), collector("bo"))
    id = lend(ann, 2)
    expect borrow(ann, id).text_at("error") == "own_moth"
    expect borrow(bo, id).status() == 201
    expect bo.put("/species/emperor/moths/5/loan", "").status() == 403
    expect bo.delete("/species/emperor/moths/5/loan").status() == 403
  })
}

test "a player can lend 50 moths at once, and the newest loan is listed first" {
  with_emperor(() => {
    ann = collector("ann")
    for _ in 0..4 {
      expect pair(ann, 1, 2).status() == 201
      wait(hour * 7)
    }

    for number in 1..=50 { _ = lend(ann, number) }
    expect ann.put("/species/emperor/moths/51/loan", "").text_at("error") == "too_many_loans"
    expect ann.delete("/species/emperor/moths/1/loan").status() == 204
    wait(1s)
    id = lend(ann, 51)
    expect ann.get("/species/emperor/loans").text_at("items.0.id") == id
  })
}

test "a pairing that races a loan's end either lays a whole clutch or none" {
  with_emperor(() => {
    (ann, bo) = (collector("ann"), collector("bo"))
    id = lend(ann, 2)
    borrowings = simulate(only: [], () => tasks.map_index(2, _ => borrow(bo, id).status()))
    expect borrowings.sorted() == [200, 201]

    statuses = simulate(only: [], () => tasks.map_index(2, at => {
      reply = if at == 0 { pair(bo, 1, 5) } else { ann.delete("/species/emperor/moths/2/loan") }
      reply.status()
    }))

    expect statuses == [201, 204] or statuses == [409, 204]
    expect scenarios.stored_rows("genomes").size == if statuses[0] == 201 { 8 + 12 } else { 8 }
  })
}

// ## Borrowing places

// Has the player catch four moths and lend them all. Returns the loans' ids.
fn lend_catch(owner: TestClient, kind: Str = "emperor") -> List<Text> {
  caught = owner.post("/species/{kind}/catches", "")
  List.filled_by(4, at => lend(owner, caught.int_at("moths.{at}.number"), kind))
}

// Bob, Cy and Di each lend four moths, in that order.
fn twelve_loans() -> List<Text> {
  ["bob", "cy", "di"].flat_map(name => lend_catch(sign_up(name)))
}

test "a ninth new moth in a day is refused, and nothing else is" {
  with_emperor(() => {
    (ann, ids) = (sign_up("ann"), twelve_loans())
    for id in ids[..8] { expect borrow(ann, id).status() == 201 }
    ninth = borrow(ann, ids[8])
    expect ninth.status() == 429 and ninth.text_at("error") == "borrowed_enough"
    expect ninth.header("retry-after") == "86400"
    expect ann.get("/species/emperor/moths").int_at("items.size") == 8

    again = borrow(ann, ids[0])
    expect again.status() == 200 and again.int_at("number") == 1
    made_up = borrow(ann, "made-up")
    expect made_up.status() == 404 and made_up.text_at("error") == "no_loan"
    expect borrow(ann, lend_catch(ann)[0]).text_at("error") == "own_moth"
    expect pair(ann, 1, 2).status() == 201

    bob = log_in("bob")
    define(plain_json)
    expect borrow(ann, lend_catch(bob, "plain")[0], "plain").status() == 201
    expect borrow(bob, ids[4]).status() == 201
  })
}

test "each place comes free a day after it was taken, even if its moth is taken back" {
  with_emperor(() => {
    (ann, ids) = (sign_up("ann"), twelve_loans())
    for id in ids[..3] { expect borrow(ann, id).status() == 201 }
    wait(hour * 10)
    for id in ids[3..8] { expect borrow(ann, id).status() == 201 }
    wait(hour)
    expect log_in("bob").delete("/species/emperor/moths/1/loan").status() == 204

    wait(hour * 12)
    expect borrow(ann, ids[8]).header("retry-after") == "3600"
    wait(hour)
    for id in ids[8..11] { expect borrow(ann, id).status() == 201 }
    expect borrow(ann, ids[11]).header("retry-after") == "36000"

    wait(hour * 10 - 1s)
    expect borrow(ann, ids[11]).status() == 429
    wait(1s)
    expect borrow(ann, ids[11]).status() == 201
  })
}

test "requests at the same time share the places, and a faster game doesn't free them" {
  set_time_limit(5m)
  with_emperor(() => {
    (ann, ids) = (sign_up("ann"), twelve_loans())
    for id in ids[..5] {
      expect borrow(ann, id).status() == 201 and borrow(ann, id).status() == 200
    }

    replies = simulate(only: [], () => tasks.map_index(6, at => borrow(ann, ids[5 + at])))
    expect replies.map(reply => reply.status()).sorted() == [201, 201, 201, 429, 429, 429]
    expect replies.count(reply => reply.contains("borrowed_enough")) == 3

    start(["GAME_HOUR=1ms"])
    wait(1s)
    expect borrow(ann, ids[11]).text_at("error") == "borrowed_enough"
  })
}

test "Retry-After has the whole wait for a trap or a place, at any pace" {
  game_hour = each(1s, 1h, 61m, 24h)
  with_emperor(() => {
    start(["GAME_HOUR={game_hour.seconds()}s"])
    (ids, ann) = (twelve_loans(), collector("ann"))
    for id in ids[..8] { expect borrow(ann, id).status() == 201 }
    for refused in [borrow(ann, ids[8]), ann.post("/species/emperor/catches", "")] {
      expect refused.status() == 429
      expect refused.header("retry-after") == "{24 * game_hour.seconds()}"
    }
  })
}

// The model has no places. It just remembers when each borrowing's game day ends.
test "in any game day, a player gets eight new moths and no more" (seed: u64) {
  set_time_limit(5m)
  var rng = random.new(seed)
  with_emperor(() => {
    ann = sign_up("ann")
    var unseen = List<Text>(), day_ends = List<Int>(), hours_passed = 0, moth_count = 0
    for burst in 0..8 {
      while unseen.size < 6 { unseen += lend_catch(sign_up("spare-{burst}-{unseen.size}")) }

      game_hour = rng.between(1, 3)
      power_loss()
      start(["GAME_HOUR={game_hour}h"])

      ids = unseen.split_off(unseen.size - rng.between(1, 6))
      statuses = tasks.map_index(ids.size, at => borrow(ann, ids[at]).status())
      allowed = min(ids.size, 8 - day_ends.count(end => hours_passed < end))
      expect statuses.sorted() == List.filled(allowed, 201) + List.filled(ids.size - allowed, 429)

      moth_count += allowed
      expect ann.get("/species/emperor/moths?limit=100").int_at("items.size") == moth_count
      day_ends.grow_by(allowed, hours_passed + 24 * game_hour)

      pause = [0, 1, 11, 12, 23, 24][rng.below(6)]
      wait(hour * pause)
      hours_passed += pause
    }
  })
}

// ## Points and the leaderboard

test "a moth's points are those of its traits, which anyone can look up" {
  with_emperor(() => {
    points = anonymous().get("/species/emperor/points")
    expect points.json_at("fringe") == `{"plain":1,"gilt":40}`

    moth = json.parse(collector("ann").get("/species/emperor/moths/1").body)
    expect moth.at("points").int() == emperor().genes.sum(gene => {
      moth.at("traits").at(gene.name).opt_text().map(shown => points.int_at("{gene.name}.{shown}"))
        else 0
    })
  })
}

// The points of the ten rarest different patterns in the player's first clutch.
fn score_of_first_clutch(player: TestClient) -> Int {
  clutch = json.parse(player.get("/species/emperor/clutches/1").body)
  var by_pattern = Map<Text, Int>()
  for moth in clutch.at("hatchlings").items() {
    by_pattern[moth.at("traits").json()] = moth.at("points").int()
  }

  by_pattern.values().sorted().last_items(10).sum()
}

test "the leaderboard ranks players by what they've hatched, and not by what they've caught" {
  with_emperor(() => {
    players = ["ann", "bo", "cy"].map(name => (name, collector(name)))
    for (_, player) in players { expect pair(player, 1, 2).status() == 201 }
    watcher = collector("di")
    expect watcher.get("/species/emperor/leaderboard").int_at("items.size") == 0

    wait(hour * 7)
    board = watcher.get("/species/emperor/leaderboard")
    expect board.int_at("items.size") == 3
    for place, (name, player) in players.sorted_by(((_, it)) => -score_of_first_clutch(it)) {
      cabinet = player.get("/species/emperor/cabinet")
      expect cabinet.int_at("score") == score_of_first_clutch(player)
      expect board.text_at("items.{place}.player") == name
      expect board.int_at("items.{place}.score") == cabinet.int_at("score")
      expect board.text_at("items.{place}.rarest_pattern") == cabinet.text_at("specimens.0.pattern")
    }

    expect watcher.get("/species/emperor/cabinet").body == `{"score":0,"specimens":[]}`
  })
}

// Pale wings are too rare ever to show, so every clutch earns the same score.
fn all_dark_json() -> Text {
  plain_json.replace(`"dark wings","wild_share":1`, `"dark wings","wild_share":1000`)
}

fn leader_names(player: TestClient, kind: Str) -> List<Text> {
  board = player.get("/species/{kind}/leaderboard")
  List.filled_by(board.int_at("items.size"), place => board.text_at("items.{place}.player"))
}

test "a tie goes to the player whose eggs were due first, even if the server was down" {
  with_server(() => {
    define(all_dark_json())
    players = ["ann", "bo", "cy"].map(name => sign_up(name))
    for player in reverse players {
      expect player.post("/species/plain/catches", "").status() == 201
      expect pair(player, 1, 2, kind: "plain").status() == 201
      wait(10m)
    }

    kill()
    wait(hour)
    start([])
    wait(5s)
    expect leader_names(players[0], "plain") == ["cy", "bo", "ann"]
  })
}

data SentClutch is Json { hatches_at: Moment, hatchlings: List<moths.MothView> }

// The player's score, and when the eggs were due that brought it that high. This goes only by their
// list of clutches, which all have to have hatched.
fn standing_by_clutches(player: TestClient, kind: Str) -> (Int, Moment) {
  clutches = json.decode<List<SentClutch>>(player.get("/species/{kind}/clutches").json_at("items"))
  var by_pattern = Map<Text, Int>(), history = List<(Int, Moment)>()
  for clutch in clutches.sorted_by(it => it.hatches_at) {
    for moth in clutch.hatchlings { by_pattern[json.encode(moth.traits)] = moth.points }
    history.push((by_pattern.values().sorted().last_items(10).sum(), clutch.hatches_at))
  }

  history.min_by(((score, due)) => (-score, due)) else panic("they've laid a clutch")
}

// The plain moth has only two patterns, so there are many ties, and some scores rise late.
test "whenever the server is down, the leaderboard follows from the clutches alone" (seed: u64) {
  set_time_limit(5m)
  var rng = random.new(seed)
  with_server(() => {
    define(plain_json)
    var players = List.filled_by(12, at => ("player-{at}", sign_up("player-{at}")))
    for (_, player) in players {
      expect player.post("/species/plain/catches", "").status() == 201
    }

    for _ in 0..2 {
      rng.shuffle(edit players)
      for (_, player) in players {
        expect pair(player, 1 + 2 * rng.below(2), 2 + 2 * rng.below(2), kind: "plain").status()
          == 201
        wait(1s * rng.between(1, 240))
      }

      // The server may miss none of these hatches, some of them or all of them.
      kill()
      wait(1m * rng.below(120))
      start([])
      wait(hour)

      standings =
        players.map(((name, player)) => (copy name, standing_by_clutches(player, "plain")))
      board = players[0].1.get("/species/plain/leaderboard")
      expect board.int_at("items.size") == players.size
      for place, (name, (score, _)) in standings.sorted_by(((_, (score, due))) => (-score, due)) {
        expect board.text_at("items.{place}.player") == name
        expect board.int_at("items.{place}.score") == score
      }
    }
  })
}
