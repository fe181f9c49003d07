// These tests run the real server on a simulated network, disk and clock.
import json { Json }
import random
import tasks
import server/scenarios {
  Reply, TestClient, anonymous, as_user, hour, kill, power_loss, start, wait,
}
import ./samples { emperor, emperor_json }
import ./scenes/helpers/dice { LoadedRandom }
import ./scenes/helpers/game { clutches_of, collector, define, pair, plain_json }
import ./scenes/helpers/players {
  bearer_of, can_log_in, change_password, is_signed_in, log_in, login_body, password_of, send_join,
  send_login, sign_up,
}
import ./scenes/helpers/routes { every_route }

with scenarios

const keeper_settings: [Str] = ["KEEPER_NAME=keeper", "KEEPER_PASSWORD=keeper password"]

pub fn with_server(scene: fn()) { scenarios.run(main, settings: keeper_settings, scene) }

// Runs the scene on a server whose keeper has defined the emperor.
pub fn with_emperor(scene: fn()) {
  with_server(() => {
    define(emperor_json())
    scene()
  })
}

// The test has to say `with Dice = DiceBox {}`.
pub fn with_loaded_dice(scene: fn()) {
  scenarios.run(() => with Random = LoadedRandom {} { main() }, settings: keeper_settings, scene)
}

// ## Invitations

fn new_invitation() -> Text {
  log_in("keeper").post("/invitations", "").text_at("invitation")
}

test "only the keeper gets a code, which is new each time and is never saved or logged" {
  with_server(() => {
    expect anonymous().post("/invitations", "").status() == 401
    expect sign_up("ann").post("/invitations", "").status() == 403

    since = scenarios.checkpoint()
    keeper = log_in("keeper").with_header("idempotency-key", "first invitation")
    made = keeper.post("/invitations", "")
    code = made.text_at("invitation")
    expect made.status() == 201 and made.body == json.object().put("invitation", code).finish()
    expect code.size >= 32 and code != new_invitation()
    expect keeper.post("/invitations", "").text_at("error") == "already_done"
    expect scenarios.count_writes_containing(code) == 0 and not since.was_logged(code)
  })
}

fn with_invited_circle(scene: fn()) {
  scenarios.run(main, settings: keeper_settings + ["JOINING=invited"], scene)
}

fn join_with(code: Str, name: Str) -> Reply {
  body = json.object().put("name", name).put("password", password_of(name)).put("invitation", code)
  anonymous().post("/join", body.finish())
}

test "a missing, unknown or used code gets the same refusal, whatever else is sent" {
  with_invited_circle(() => {
    used = new_invitation()
    expect join_with(used, "ann").status() == 200
    refused = join_with(used, "bob")
    expect refused.status() == 403 and refused.text_at("error") == "bad_invitation"

    _ = new_invitation()
    codes: List<Text> = [json.quote(used), `"made-up"`, `""`, `"\u0000"`, "null", "7", "[]"]
    for field in codes.map(code => `,"invitation":` + code) + [""] {
      for login in [
        `"name":"bob","password":"bob password"`,
        `"name":"keeper","password":"bob password"`,
        `"name":"bob","password":"x"`,
        `"name":""`,
      ] {
        reply = anonymous().post("/join", `{` + login + field + `}`)
        expect reply.status() == 403 and reply.body == refused.body
      }
    }

    expect not can_log_in("bob")
  })
}

test "a code outlasts restarts, time and refused joins, and then makes one account" {
  with_invited_circle(() => {
    code = new_invitation()
    power_loss()
    wait(hour * 24 * 400)
    start([])

    taken = join_with(code, "keeper")
    expect taken.status() == 409 and taken.text_at("error") == "taken"
    weak = anonymous().post("/join", "name=ann&password=x&invitation={code}", :form)
    expect weak.status() == 400 and weak.text_at("error") == "bad_password"

    joined = join_with(code, "ann")
    expect joined.status() == 200 and joined.text_at("name") == "ann"
    expect as_user("ann").with_login(joined).post("/invitations", "").status() == 403
    expect join_with(code, "bob").text_at("error") == "bad_invitation" and not can_log_in("bob")
  })
}

test "six joins that send one code at once make one account" {
  set_time_limit(5m)
  with_invited_circle(() => {
    (code, names) = (new_invitation(), ["ann", "bob", "cy", "di", "ed", "flo"])
    statuses =
      simulate(only: [], () => tasks.map_index(6, at => join_with(code, names[at]).status()))
    expect statuses.sorted() == [200, 403, 403, 403, 403, 403]

    have_joined = statuses.map(status => status == 200)
    expect names.map(name => can_log_in(name)) == have_joined
    power_loss()
    start([])
    expect names.map(name => can_log_in(name)) == have_joined
  })
}

test "the loser of a race for one code and one name is told that the code is bad" {
  set_time_limit(5m)
  with_invited_circle(() => {
    code = new_invitation()
    statuses = simulate(only: [], () => tasks.map_index(2, _ => join_with(code, "ann").status()))
    expect statuses.sorted() == [200, 403]
  })
}

test "whatever fails, a code is used up just when it makes an account" {
  set_time_limit(5m)
  with_invited_circle(() => {
    code = new_invitation()
    first = simulate(() => join_with(code, "ann"))
    second = join_with(code, "bob")
    expect second.status() == if can_log_in("ann") { 403 } else { 200 }
    if first.end is :status(200) { expect second.status() == 403 }
  })
}

test "an open circle ignores a code, and its accounts still work once it's invited" {
  with_server(() => {
    code = new_invitation()
    ann = sign_up("ann")
    expect join_with(code, "bob").status() == 200

    start(["JOINING=invited"])
    expect can_log_in("ann") and can_log_in("bob") and ann.post("/logout", "").status() == 204
    expect join_with(code, "cy").status() == 200 and join_with(code, "di").status() == 403

    start(["JOINING=open"])
    expect join_with(code, "di").status() == 200
  })
}

// A scene can't set a variable to nothing, so test/run.stet tries that.
test "with any other JOINING, the server says why and doesn't start" {
  word = each("closed", "Invited")
  scenarios.run(main, autostart: false, settings: ["JOINING={word}"], () => {
    ended = scenarios.run_command("")
    expect ended.exit_code == 2 and ended.stderr.contains("it must be open or invited")
  })
}

// ## Passwords

test "joining and logging in take a form as well as JSON" {
  with_emperor(() => {
    for path in ["/join", "/login"] {
      reply = anonymous().post(path, "name=ann&password=ann+password", :form)
      expect is_signed_in(as_user("ann").with_login(reply))
    }

    expect can_log_in("ann")
  })
}

test "a new password ends the old one and every token, and a refused one ends nothing" {
  with_emperor(() => {
    (ann, other, bob) = (collector("ann"), log_in("ann"), sign_up("bob"))
    her_moths = ann.get("/species/emperor/moths").body
    expect change_password(anonymous(), "ann password", "a better one").status() == 401
    expect change_password(ann, "bob password", "a better one").status() == 403
    expect change_password(ann, "ann password", "x").status() == 400
    expect ann.post("/password", `{"new_password":"a better one"}`).status() == 400
    expect is_signed_in(ann) and is_signed_in(other) and can_log_in("ann")

    changed = change_password(ann, "ann password", "a better one")
    expect changed.status() == 204 and changed.body == ""
    for _ in 0..2 {
      expect not is_signed_in(ann) and not is_signed_in(other) and not can_log_in("ann")
      renewed = log_in("ann", "a better one")
      expect renewed.get("/species/emperor/moths").body == her_moths and is_signed_in(bob)
      power_loss()
      start([])
    }
  })
}

test "a new password is refused just when joining with it would be" {
  name = each("Lepidopterist", "Ren\u{e9}e-Moth", "Stra\u{df}en-Moth")
  password = each(
    "seven77",
    "eight888",
    "iloveyou",
    "with a \u{0} in it",
    "x".repeat(4_096),
    "x".repeat(4_097),
    "Lepidopterist",
    "LEPIDOPTERIST",
    " Lepidopterist",
    "Lepidopterist2",
    "\u{ff2c}epidopterist",
    "Ren\u{e9}e-Moth",
    "REN\u{c9}E-MOTH",
    "Rene\u{301}e-Moth",
    "Stra\u{df}en-Moth",
    "Strassen-Moth",
  )

  var at_joining = 0
  with_server(() => at_joining = send_join(name, password).status())
  with_server(() => {
    player = as_user("player").with_login(send_join(name, "the first one"))
    statuses = (at_joining, change_password(player, "the first one", password).status())
    expect statuses == (200, 204) or statuses == (400, 400)
  })
}

test "a thief who logs in as the password is changed is left with nothing" {
  set_time_limit(5m)
  with_emperor(() => {
    ann = sign_up("ann")
    replies = simulate(only: [], () => tasks.map_index(3, at => {
      if at == 0 { return change_password(ann, "ann password", "a better one") }
      send_login("ann")
    }))

    expect replies[0].status() == 204
    for login in replies[1..] {
      expect login.status() == 401 or not is_signed_in(as_user("thief").with_login(login))
    }
  })
}

test "of two changes at once, just the one that gets 204 counts" {
  set_time_limit(5m)
  with_emperor(() => {
    clients = [sign_up("ann"), log_in("ann")]
    are_done = simulate(only: [], () => tasks.map_index(2, at => {
      change_password(clients[at], "ann password", "new password {at}").status() == 204
    }))

    expect are_done[0] != are_done[1]
    for at, is_done in are_done {
      expect send_login("ann", "new password {at}").status() == if is_done { 200 } else { 401 }
    }
  })
}

test "whatever fails, the password and the tokens change together" {
  set_time_limit(5m)
  with_emperor(() => {
    ann = sign_up("ann")
    reply = simulate(() => change_password(ann, "ann password", "a better one"))
    is_changed = send_login("ann", "a better one").status() == 200
    if reply.end is :status(204) { expect is_changed }
    expect can_log_in("ann") != is_changed and is_signed_in(ann) != is_changed
  })
}

test "repeating an old login under its idempotency key doesn't get past a new password" {
  with_server(() => {
    (ann, thief) = (sign_up("ann"), anonymous().with_header("idempotency-key", "stolen login"))
    login = thief.new_request("POST", "/login", login_body("ann"))
    expect login.send().status() == 200
    expect change_password(ann, "ann password", "a better one").status() == 204
    expect login.send().status() == 401
  })
}

test "a restart doesn't bring back the keeper's first password" {
  with_server(() => {
    expect change_password(log_in("keeper"), "keeper password", "a better one").status() == 204
    start(["KEEPER_NAME={each("keeper", "Keeper")}", "KEEPER_PASSWORD=keeper password"])
    expect not can_log_in("keeper")
    keeper = log_in("keeper", "a better one")
    expect keeper.post("/species", emperor_json()).status() == 201
  })
}

// ## Open requests

fn new_token(name: Str) -> Text { send_login(name).text_at("token") }

const pairing_route = "POST /species/emperor/clutches"

// A slow request sends these spaces one by one, so its body is valid whenever it's finished.
const padded_pairing: Text = " ".repeat(40) + `{"mother":1,"father":2}`

// A request whose body comes a byte at a time. `route` is a method and a path.
data SlowRequest { connection: Text, token: Text, route: Text, sent: Size = 0 }

fn slow_requests(count: Size, token: Str, route: Str) -> List<SlowRequest> {
  List.filled_by(count, at => SlowRequest { connection: "{route} {token} {at}", token, route })
}

// Sends the next byte, and returns whether the request is still open. If it isn't, the next call
// opens it again.
fn SlowRequest.go_on(edit self) -> Bool {
  head = "{@route} HTTP/1.1\r\nhost: 127.0.0.1\r\nauthorization: Bearer {@token}\r\n"
    + "content-type: application/json\r\ncontent-length: {padded_pairing.size}\r\n\r\n"
  reply = scenarios.write_bytes(@connection, if @sent == 0 { head + " " } else { " " }, 10ms)
  is_open = reply.end is :gave_up and not reply.is_closed()
  if not is_open { scenarios.close(@connection) }
  @sent = if is_open { @sent + 1 } else { 0 }
  is_open
}

fn SlowRequest.finish(self) -> Reply {
  scenarios.write(@connection, padded_pairing[@sent..], 2s)[0]
}

// Sends each of them a byte every 15 seconds.
fn keep_sending(edit requests: List<SlowRequest>, time: Duration) {
  for turn in 0..=time.seconds() / 15 {
    if turn > 0 { wait(15s) }
    for edit request in requests { _ = request.go_on() or request.go_on() }
  }
}

test "a thief's eight open pairings stop neither a new password nor the next login" {
  with_emperor(() => {
    _ = collector("ann")
    var held = slow_requests(8, new_token("ann"), pairing_route)
    keep_sending(edit held, 105s)
    expect change_password(log_in("ann"), "ann password", "a better one").status() == 204

    keep_sending(edit held, 60s)
    ann = log_in("ann", "a better one")
    expect ann.get("/species/emperor/moths/1").status() == 200

    // By now the library has seen that their token has ended, and has given them up.
    for request in held { expect request.finish().status() == 503 }
    expect clutches_of(ann).is_empty()
  })
}

test "a thief's open password changes don't stop the player's own" {
  with_emperor(() => {
    _ = collector("ann")
    var held = slow_requests(20, new_token("ann"), "POST /password")
    keep_sending(edit held, 105s)
    expect held.count(request => request.sent > 0) == 8
    expect change_password(log_in("ann"), "ann password", "a better one").status() == 204
  })
}

test "a player has eight open requests, however many tokens they hold" {
  has_changed_password = each(false, true)
  with_emperor(() => {
    (ann, bo) = (collector("ann"), collector("bo"))
    if has_changed_password {
      expect change_password(ann, "ann password", "ann password").status() == 204
    }

    tokens = List.filled_by(3, _ => new_token("ann"))
    var held = tokens[..2].flat_map(token => slow_requests(4, token, pairing_route))
    for edit request in held {
      expect is_signed_in(bearer_of(tokens[2])) and request.go_on()
    }

    for token in tokens {
      refused = bearer_of(token).get("/species/emperor/moths/1")
      expect refused.status() == 429 and refused.text_at("error") == "too_many"
    }

    expect is_signed_in(bo) and held[0].finish().status() == 201
    expect is_signed_in(bearer_of(tokens[2]))
  })
}

// The thief gets new tokens after the first change, and still holds what he opened before it.
test "whatever a player's tokens hold open, a fresh login can shut them out" (seed: u64) {
  set_time_limit(5m)
  var rng = random.new(seed)
  with_emperor(() => {
    _ = collector("ann")
    var held = List<SlowRequest>()
    for _ in 0..2 {
      stolen = List.filled_by(rng.between(1, 3), _ => new_token("ann"))
      for token in stolen {
        for route in rng.sample(every_route(), 3) { held += slow_requests(9, token, route) }
      }

      keep_sending(edit held, 15s * rng.below(3))
      expect change_password(log_in("ann"), "ann password", "ann password").status() == 204

      keep_sending(edit held, 15s * rng.below(3))
      expect is_signed_in(log_in("ann")) and not stolen.any(token => is_signed_in(bearer_of(token)))
    }
  })
}

test "replies that a thief leaves unread don't outlast a new password either" {
  with_emperor(() => {
    start(["GAME_HOUR=2ms"])
    ann = collector("ann")
    for _ in 0..3 {
      for _ in 0..3 { expect pair(ann, 1, 2, repeat: 3).status() == 201 }
      wait(120ms)
    }

    // The list of those clutches is more than a connection holds.
    request = "GET /species/emperor/clutches HTTP/1.1\r\nhost: 127.0.0.1\r\n"
      + "authorization: Bearer {new_token("ann")}\r\n\r\n"
    for at in 0..8 { _ = scenarios.write("unread {at}", request, 0s) }
    wait(1s)
    expect ann.get("/species/emperor/moths/1").status() == 429

    expect change_password(log_in("ann"), "ann password", "ann password").status() == 204
    expect is_signed_in(log_in("ann"))
  })
}

// ## Points and the leaderboard

test "a moth's points are those of its traits, which anyone can look up" {
  with_emperor(() => {
    points = anonymous().get("/species/emperor/points")
    expect points.json_at("fringe") == `{"plain":1,"gilt":40}`

    moth = json.parse(collector("ann").get("/species/emperor/moths/1").body)
    expect moth.at("points").int() == emperor().genes.sum(gene => {
      moth.at("traits").at(gene.name).opt_text().map(shown => points.int_at("{gene.name}.{shown}"))
        else 0
    })
  })
}

// The points of the ten rarest different patterns in the player's first clutch.
fn score_of_first_clutch(player: TestClient) -> Int {
  clutch = json.parse(player.get("/species/emperor/clutches/1").body)
  var by_pattern = Map<Text, Int>()
  for moth in clutch.at("hatchlings").items() {
    by_pattern[moth.at("traits").json()] = moth.at("points").int()
  }

  by_pattern.values().sorted().last_items(10).sum()
}

test "the leaderboard ranks players by what they've hatched, and not by what they've caught" {
  with_emperor(() => {
    players = ["ann", "bo", "cy"].map(name => (name, collector(name)))
    for (_, player) in players { expect pair(player, 1, 2).status() == 201 }
    watcher = collector("di")
    expect watcher.get("/species/emperor/leaderboard").int_at("items.size") == 0

    wait(hour * 7)
    board = watcher.get("/species/emperor/leaderboard")
    expect board.int_at("items.size") == 3
    for place, (name, player) in players.sorted_by(((_, it)) => -score_of_first_clutch(it)) {
      cabinet = player.get("/species/emperor/cabinet")
      expect cabinet.int_at("score") == score_of_first_clutch(player)
      expect board.text_at("items.{place}.player") == name
      expect board.int_at("items.{place}.score") == cabinet.int_at("score")
      expect board.text_at("items.{place}.rarest_pattern") == cabinet.text_at("specimens.0.pattern")
    }

    expect watcher.get("/species/emperor/cabinet").body == `{"score":0,"specimens":[]}`
  })
}

// Pale wings are too rare ever to show, so every clutch earns the same score.
fn all_dark_json() -> Text {
  plain_json.replace(`"dark wings","wild_share":1`, `"dark wings","wild_share":1000`)
}

fn leader_names(player: TestClient, kind: Str) -> List<Text> {
  board = player.get("/species/{kind}/leaderboard")
  List.filled_by(board.int_at("items.size"), place => board.text_at("items.{place}.player"))
}

test "a tie goes to the player whose eggs were due first, even if the server was down" {
  with_server(() => {
    define(all_dark_json())
    players = ["ann", "bo", "cy"].map(name => sign_up(name))
    for player in reverse players {
      expect player.post("/species/plain/catches", "").status() == 201
      expect pair(player, 1, 2, kind: "plain").status() == 201
      wait(10m)
    }

    kill()
    wait(hour)
    start([])
    wait(5s)
    expect leader_names(players[0], "plain") == ["cy", "bo", "ann"]
  })
}

data SentClutch is Json { hatches_at: Moment, hatchlings: List<moths.MothView> }

// The player's score, and when the eggs were due that brought it that high. This goes only by their
// list of clutches, which all have to have hatched.
fn standing_by_clutches(player: TestClient, kind: Str) -> (Int, Moment) {
  clutches = json.decode<List<SentClutch>>(player.get("/species/{kind}/clutches").json_at("items"))
  var by_pattern = Map<Text, Int>(), history = List<(Int, Moment)>()
  for clutch in clutches.sorted_by(it => it.hatches_at) {
    for moth in clutch.hatchlings { by_pattern[json.encode(moth.traits)] = moth.points }
    history.push((by_pattern.values().sorted().last_items(10).sum(), clutch.hatches_at))
  }

  history.min_by(((score, due)) => (-score, due)) else panic("they've laid a clutch")
}

// The plain moth has only two patterns, so there are many ties, and some scores rise late.
test "whenever the server is down, the leaderboard follows from the clutches alone" (seed: u64) {
  set_time_limit(5m)
  var rng = random.new(seed)
  with_server(() => {
    define(plain_json)
    var players = List.filled_by(12, at => ("player-{at}", sign_up("player-{at}")))
    for (_, player) in players {
      expect player.post("/species/plain/catches", "").status() == 201
    }

    for _ in 0..2 {
      rng.shuffle(edit players)
      for (_, player) in players {
        expect pair(player, 1 + 2 * rng.below(2), 2 + 2 * rng.below(2), kind: "plain").status()
          == 201
        wait(1s * rng.between(1, 240))
      }

      // The server may miss none of these hatches, some of them or all of them.
      kill()
      wait(1m * rng.below(120))
      start([])
      wait(hour)

      standings =
        players.map(((name, player)) => (copy name, standing_by_clutches(player, "plain")))
      board = players[0].1.get("/species/plain/leaderboard")
      expect board.int_at("items.size") == players.size
      for place, (name, (score, _)) in standings.sorted_by(((_, (score, due))) => (-score, due)) {
        expect board.text_at("items.{place}.player") == name
        expect board.int_at("items.{place}.score") == score
      }
    }
  })
}
