// What the scenes do in the game. A `kind` is a species' name, and is the emperor if it's left out.
import json
import server/scenarios { Reply, TestClient }
import /src/clutches
import ./players { log_in, sign_up }

// The keeper's "plain" has one gene, whose alleles are equally common.
pub const plain_json = `{"name":"plain","hatch_hours":1,"chromosomes":[{"name":"one","length":0}],`
  + `"genes":[{"name":"ground","chromosome":"one","position":0,"alleles":[`
  + `{"name":"dark","look":"dark wings","wild_share":1},`
  + `{"name":"pale","look":"pale wings","wild_share":1}]}]}`

// Has the keeper define a species.
pub fn define(definition: Str) {
  expect log_in("keeper").post("/species", definition).status() == 201
}

// A new player, whose moths 1 and 3 are female, and 2 and 4 male.
pub fn collector(name: Str) -> TestClient {
  player = sign_up(name)
  expect player.post("/species/emperor/catches", "").status() == 201
  player
}

// The number of one of the player's newest 100 moths that has this sex.
pub fn pick_moth(player: TestClient, sex: Str, choice: u8, kind: Str = "emperor") -> Int {
  var numbers = List<Int>()
  listed = json.parse(player.get("/species/{kind}/moths?limit=100").body)
  for moth in listed.at("items").items() {
    if moth.at("sex").text() == sex { numbers.push(moth.at("number").int()) }
  }

  numbers[Int(choice) % numbers.size]
}

// The body has no `repeat` unless one is given.
pub fn pairing_body(mother: Int, father: Int, repeat: Int? = none) -> Text {
  parents = json.object().put("mother", mother).put("father", father)
  if repeat is some(count) { parents.put("repeat", count).finish() } else { parents.finish() }
}

pub fn pair(
  player: TestClient,
  mother: Int,
  father: Int,
  repeat: Int? = none,
  kind: Str = "emperor",
) -> Reply {
  player.post("/species/{kind}/clutches", pairing_body(mother, father, repeat))
}

// The player's clutches, oldest first.
pub fn clutches_of(player: TestClient) -> List<clutches.ClutchView> {
  listed = player.get("/species/emperor/clutches?limit=100").json_at("items")
  json.decode<List<clutches.ClutchView>>(listed).reversed()
}

pub fn repeats_of(player: TestClient) -> List<Int> { clutches_of(player).map(it => it.repeat) }

pub fn moth_count_of(player: TestClient) -> Int {
  player.get("/species/emperor/moths?limit=1").int_at("items.0.number")
}

// Returns the loan's id.
pub fn lend(owner: TestClient, number: Int, kind: Str = "emperor") -> Text {
  owner.put("/species/{kind}/moths/{number}/loan", "").text_at("id")
}

pub fn borrow(player: TestClient, id: Str, kind: Str = "emperor") -> Reply {
  player.post("/species/{kind}/loans/{id}/borrow", "")
}

// The numbers of the moths in each reply, following `next` to the end.
pub fn search(player: TestClient, filter: Str, kind: Str = "emperor") -> List<List<Int>> {
  var replies = List<List<Int>>(), from = ""
  loop {
    reply = player.get("/species/{kind}/notebook?{filter}&from={from}")
    numbers =
      List.filled_by(reply.int_at("items.size"), at => reply.int_at("items.{at}.moth.number"))
    for at, number in numbers {
      expect reply.json_at("items.{at}") == player.get("/species/{kind}/notebook/{number}").body
    }

    replies.push(numbers)
    if reply.json_at("next") == "null" { return replies }
    from = reply.text_at("next")
  }
}

pub fn forecast(
  player: TestClient,
  mother: Int,
  father: Int,
  want: Str? = none,
  kind: Str = "emperor",
) -> Reply {
  path = "/species/{kind}/forecast?mother={mother}&father={father}"
  player.get(if want is some(list) { "{path}&want={list}" } else { path })
}
