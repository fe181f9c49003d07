// Points, cabinets and the leaderboard.
import json { Json }
import random
import server/scenarios { TestClient, anonymous, hour, kill, start, wait }
import /src/main { with_emperor, with_server }
import /src/moths
import /src/samples { emperor }
import ./helpers/game { collector, define, pair, plain_json }
import ./helpers/players { sign_up }

with scenarios

test "a moth's points are those of its traits, which anyone can look up" {
  with_emperor(() => {
    points = anonymous().get("/species/emperor/points")
    expect points.json_at("fringe") == `{"plain":1,"gilt":40}`

    moth = json.parse(collector("ann").get("/species/emperor/moths/1").body)
    expect moth.at("points").int() == emperor().genes.sum(gene => {
      moth.at("traits").at(gene.name).opt_text().map(shown => points.int_at("{gene.name}.{shown}"))
        else 0
    })
  })
}

// The points of the ten rarest different patterns in the player's first clutch.
fn score_of_first_clutch(player: TestClient) -> Int {
  clutch = json.parse(player.get("/species/emperor/clutches/1").body)
  var by_pattern = Map<Text, Int>()
  for moth in clutch.at("hatchlings").items() {
    by_pattern[moth.at("traits").json()] = moth.at("points").int()
  }

  by_pattern.values().sorted().last_items(10).sum()
}

test "the leaderboard ranks players by what they've hatched, and not by what they've caught" {
  with_emperor(() => {
    players = ["ann", "bo", "cy"].map(name => (name, collector(name)))
    for (_, player) in players { expect pair(player, 1, 2).status() == 201 }
    watcher = collector("di")
    expect watcher.get("/species/emperor/leaderboard").int_at("items.size") == 0

    wait(hour * 7)
    board = watcher.get("/species/emperor/leaderboard")
    expect board.int_at("items.size") == 3
    for place, (name, player) in players.sorted_by(((_, it)) => -score_of_first_clutch(it)) {
      cabinet = player.get("/species/emperor/cabinet")
      expect cabinet.int_at("score") == score_of_first_clutch(player)
      expect board.text_at("items.{place}.player") == name
      expect board.int_at("items.{place}.score") == cabinet.int_at("score")
      expect board.text_at("items.{place}.rarest_pattern") == cabinet.text_at("specimens.0.pattern")
    }

    expect watcher.get("/species/emperor/cabinet").body == `{"score":0,"specimens":[]}`
  })
}

// Pale wings are too rare ever to show, so every clutch earns the same score.
fn all_dark_json() -> Text {
  plain_json.replace(`"dark wings","wild_share":1`, `"dark wings","wild_share":1000`)
}

fn leader_names(player: TestClient, kind: Str) -> List<Text> {
  board = player.get("/species/{kind}/leaderboard")
  List.filled_by(board.int_at("items.size"), place => board.text_at("items.{place}.player"))
}

test "a tie goes to the player whose eggs were due first, even if the server was down" {
  with_server(() => {
    define(all_dark_json())
    players = ["ann", "bo", "cy"].map(name => sign_up(name))
    for player in reverse players {
      expect player.post("/species/plain/catches", "").status() == 201
      expect pair(player, 1, 2, kind: "plain").status() == 201
      wait(10m)
    }

    kill()
    wait(hour)
    start([])
    wait(5s)
    expect leader_names(players[0], "plain") == ["cy", "bo", "ann"]
  })
}

data SentClutch is Json { hatches_at: Moment, hatchlings: List<moths.MothView> }

// The player's score, and when the eggs were due that brought it that high. This goes only by their
// list of clutches, which all have to have hatched.
fn standing_by_clutches(player: TestClient, kind: Str) -> (Int, Moment) {
  clutches = json.decode<List<SentClutch>>(player.get("/species/{kind}/clutches").json_at("items"))
  var by_pattern = Map<Text, Int>(), history = List<(Int, Moment)>()
  for clutch in clutches.sorted_by(it => it.hatches_at) {
    for moth in clutch.hatchlings { by_pattern[json.encode(moth.traits)] = moth.points }
    history.push((by_pattern.values().sorted().last_items(10).sum(), clutch.hatches_at))
  }

  history.min_by(((score, due)) => (-score, due)) else panic("they've laid a clutch")
}

// The plain moth has only two patterns, so there are many ties, and some scores rise late.
test "whenever the server is down, the leaderboard follows from the clutches alone" (seed: u64) {
  set_time_limit(5m)
  var rng = random.new(seed)
  with_server(() => {
    define(plain_json)
    var players = List.filled_by(12, at => ("player-{at}", sign_up("player-{at}")))
    for (_, player) in players {
      expect player.post("/species/plain/catches", "").status() == 201
    }

    for _ in 0..2 {
      rng.shuffle(edit players)
      for (_, player) in players {
        expect pair(player, 1 + 2 * rng.below(2), 2 + 2 * rng.below(2), kind: "plain").status()
          == 201
        wait(1s * rng.between(1, 240))
      }

      // The server may miss none of these hatches, some of them or all of them.
      kill()
      wait(1m * rng.below(120))
      start([])
      wait(hour)

      standings =
        players.map(((name, player)) => (copy name, standing_by_clutches(player, "plain")))
      board = players[0].1.get("/species/plain/leaderboard")
      expect board.int_at("items.size") == players.size
      for place, (name, (score, _)) in standings.sorted_by(((_, (score, due))) => (-score, due)) {
        expect board.text_at("items.{place}.player") == name
        expect board.int_at("items.{place}.score") == score
      }
    }
  })
}
