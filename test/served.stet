// Starts the built server for a script, and signs in to it.
//
// A script runs in an empty folder, with the program's path in PROGRAM, a free port in PORT, and
// its address in URL.
import exec { EnvVar }
import json { Json }
import settings
import system
import tasks
import web

data Login is Json { name: Text, password: Text }
data Session is Json { token: Text }

pub fn start() -> exec.Child {
  try_start(joining: "open") else panic("the server didn't start")
}

// Starts the server with an hour that takes a millisecond, and waits until it says that it's ready.
pub fn try_start(joining: system.Setting) -> exec.Child? {
  program = settings.program("PROGRAM") else panic("PROGRAM isn't set")
  options = exec.Start {
    output: :pipe,
    error: :inherit,
    overrides: exec.any_environment(),
    settings: [
      EnvVar { name: "GAME_HOUR", value: "1ms" },
      EnvVar { name: "JOINING", value: joining },
      EnvVar { name: "KEEPER_NAME", value: "keeper" },
      EnvVar { name: "KEEPER_PASSWORD", value: "a long password" },
    ],
  }

  :started(server) = exec.start(program, options) else panic("the program can't be run")
  if Exec.stream(server, :output)?.next() is none { return none }
  server
}

pub fn keeper() -> web.Client { log_in("keeper") }

pub fn log_in(name: Str) -> web.Client { signed_in("/login", name) }

pub fn new_player(name: Str) -> web.Client { signed_in("/join", name) }

fn signed_in(path: Url, name: Str) -> web.Client {
  url = settings.url("URL") else panic("URL isn't set")
  var api = web.Client { site: web.site(url) }
  token =
    api.post_json<Session>(path, json.encode(Login { name, password: "a long password" })).token
  api.auth = web.bearer_from_secret(copy token, url)
  api
}

pub data Moth { number: Int, sex: Text, description: Text }
pub Moth is Json

data Pairing is Json { mother: Int, father: Int, repeat: Int? }
data Clutch is Json { number: Int, repeat: Int, hatchlings: List<Moth>? }
data Clutches is Json { items: List<Clutch> }

// Returns the clutch's number.
pub fn pair(
  player: web.Client,
  species: Str,
  mother: Int,
  father: Int,
  repeat: Int? = none,
) -> Int {
  pairing = json.encode(Pairing { mother, father, repeat })
  player.post_json<Clutch>("/species/{species}/clutches", pairing).number
}

// The `repeat` of each of the player's last two clutches, newest first.
pub fn newest_repeats(player: web.Client, species: Str) -> List<Int> {
  player.get_json<Clutches>("/species/{species}/clutches?limit=2").items.map(it => it.repeat)
}

// Waits for a clutch to hatch.
pub fn hatchlings(player: web.Client, species: Str, clutch: Int) -> List<Moth> {
  for _ in 0..10_000 {
    seen = player.get_json<Clutch>("/species/{species}/clutches/{clutch}")
    if seen.hatchlings is some(moths) { return moths }
    _ = tasks.sleep(2ms)
  }

  panic("the clutch didn't hatch")
}
