// A notebook's pages, against the genes on disk.
import json
import random
import tasks
import server/scenarios { TestClient, hour, power_loss, start, wait }
import /src/main { with_emperor, with_server }
import /src/moths
import /src/samples { emperor, random_species }
import ./helpers/game { borrow, collector, define, lend, pair, pick_moth, plain_json }
import ./helpers/pages { check_notebook }
import ./helpers/players { sign_up }

with scenarios

test "after generations of breeding, the notebook is true to the genes on disk" (choices: [u8; 6]) {
  set_time_limit(5m)
  with_emperor(() => {
    ann = collector("ann")
    for generation in 0..3 {
      mother = pick_moth(ann, "female", choices[2 * generation])
      father = pick_moth(ann, "male", choices[2 * generation + 1])
      expect pair(ann, mother, father).status() == 201
      wait(hour * 7)
    }

    check_notebook("ann", emperor(), 4 + 3 * 12)
  })
}

test "a pale hatchling changes its dark parents' pages, but not while it's an egg" {
  with_server(() => {
    define(plain_json)
    ann = sign_up("ann")

    // Each day's pairing has about one chance in four of being two dark carriers.
    for day in 0..60 {
      (mother, father) = (16 * day + 1, 16 * day + 2)
      caught = ann.post("/species/plain/catches", "")
      expect pair(ann, mother, father, kind: "plain").status() == 201
      before = [mother, father].map(parent => ann.get("/species/plain/notebook/{parent}"))
      wait(hour * 24)

      are_dark = [0, 1].all(at => caught.text_at("moths.{at}.traits.ground") == "dark")
      if are_dark and ann.get("/species/plain/clutches/{day + 1}").contains("pale") {
        expect before.all(page => page.json_at("genes.0.might_carry") == `["pale"]`)
        for parent in [mother, father] {
          page = ann.get("/species/plain/notebook/{parent}")
          expect page.json_at("genes.0.must_carry") == `["dark","pale"]`
        }

        return
      }
    }

    expect false
  })
}

test "the notebook comes a few pages at a time, newest first" {
  with_emperor(() => {
    ann = collector("ann")
    first = ann.get("/species/emperor/notebook?limit=3")
    expect first.json_at("items.0") == ann.get("/species/emperor/notebook/4").body
    rest = ann.get("/species/emperor/notebook?from={first.text_at("next")}")
    expect rest.int_at("items.size") == 1 and rest.int_at("items.0.moth.number") == 1

    for number in [-1, 0, 5] {
      expect ann.get("/species/emperor/notebook/{number}").status() == 404
    }

    expect sign_up("bo").get("/species/emperor/notebook").body == `{"items":[],"next":null}`
  })
}

// The player borrows one of the lender's own moths, and lays two clutches from it. After the first
// generation, that may be a hatchling of a moth that the player had lent.
fn cross_with_borrowed(player: TestClient, lender: TestClient, kind: Str, seed: u64) {
  var rng = random.new(seed)
  listed = json.decode<List<moths.MothView>>(lender.get("/species/{kind}/moths").json_at("items"))
  own = listed.filter(moth => moth.origin is not :borrowed(_))
  lent = own[rng.below(own.size)]
  borrowed = borrow(player, lend(lender, lent.number, kind), kind).int_at("number")
  for _ in 0..2 {
    mate =
      pick_moth(player, if lent.sex == :male { "female" } else { "male" }, u8(rng.below(256)), kind)
    (mother, father) = if lent.sex == :male { (mate, borrowed) } else { (borrowed, mate) }
    expect pair(player, mother, father, kind: kind).status() == 201
  }
}

test "players who borrow and breed at the same time each get a true notebook" {
  set_time_limit(5m)
  seed = u64(each(0..8))
  with_emperor(() => {
    kinds = [emperor(), random_species(seed)]
    define(json.encode(kinds[1]))
    names = ["ann", "bo", "cy"]
    players = names.map(name => collector(name))
    for player in players {
      expect player.post("/species/random/catches", "").status() == 201
    }

    for generation in 0..2 {
      _ = tasks.map_index(6, at => {
        (player, lender) = (players[at % 3], players[(at + 1 + generation) % 3])
        cross_with_borrowed(
          player,
          lender,
          kinds[at % 2].name,
          seed * 100 + u64(generation * 6 + at),
        )
      })

      power_loss()
      start([])
      wait(hour * 7)
    }

    for name in names {
      for kind in kinds { check_notebook(name, kind, 4 + 2 * (1 + 2 * 12)) }
    }
  })
}
