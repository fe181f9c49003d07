// Two worlds that differ only in hidden genes, in which every player has to be sent the same.
import json
import server/scenarios { TestClient, anonymous, hour, wait }
import server/two_worlds
import /src/main { with_loaded_dice }
import ./helpers/dice { Dice, DiceBox }
import ./helpers/game { borrow, lend, pair }
import ./helpers/players { log_in, sign_up }
import ./helpers/routes { show_password_route }

with scenarios

// Dark wings mask the spots. No other die has as many sides as either gene has wild shares.
const dark_json = `{"name":"emperor","hatch_hours":6,"chromosomes":[{"name":"one","length":1}],`
  + `"genes":[{"name":"ground","chromosome":"one","position":0,"alleles":[`
  + `{"name":"dark","look":"dark","wild_share":6,"masks":["spots"]},`
  + `{"name":"pale","look":"pale","wild_share":1}]},`
  + `{"name":"spots","chromosome":"one","position":1,"alleles":[`
  + `{"name":"round","look":"round","wild_share":10},`
  + `{"name":"blind","look":"blind","wild_share":1}]}]}`

const dark = 0
const pale = 6
const round = 0
const blind = 10

// two_worlds changes one input at a time, so it wouldn't make these up. Moth 5 is a hatchling of
// Ann's, and Bo's borrowed male.
fn searches_and_forecasts() -> List<Text> {
  var paths = List<Text>()
  for list in ["ground:pale", "ground:pale,spots:blind"] {
    for field in ["shows", "must_carry", "could_carry"] { paths.push("notebook?{field}={list}") }
    for (mother, father) in [(1, 2), (1, 5), (5, 2)] {
      paths.push("forecast?mother={mother}&father={father}&want={list}")
    }
  }

  paths.map(path => "/species/emperor/{path}")
}

// Returns whether this is the first world. From here on, the players and a guest have to be sent
// the same in both. The library wants someone who can tell the two apart, so the keeper makes a
// catch in only one.
fn part_worlds(edit worlds: two_worlds.Worlds, players: List<TestClient>) -> Bool {
  keeper = log_in("keeper")
  expect keeper.post("/species", dark_json).status() == 201
  Dice.load(:crossover, [99])
  show_password_route(players)
  worlds.also_get(searches_and_forecasts())

  var is_first = false
  _ = worlds.secretly(owner: keeper, outsiders: players + [anonymous()], () => {
    is_first = true
    keeper.post("/species/emperor/catches", "")
  })

  is_first
}

// How many copies of pale and of blind are in the genomes that `make` saves. The tests check this,
// since with dice that no longer worked they'd compare two worlds that are the same.
fn recessives_from(make: fn()) -> [Int; 2] {
  known = scenarios.stored_rows("genomes")
  make()
  var counts = [0, 0]
  for row in scenarios.stored_rows("genomes").filter(row => not known.has(row)) {
    genome = json.parse(row.value)
    for gene in 0..2 {
      ranks = genome.at("pairs").item(gene)
      counts[gene] += ranks.at("maternal").int() + ranks.at("paternal").int()
    }
  }

  counts
}

// Both catch, Bo borrows Ann's second moth, and each lays a clutch from it.
fn catch_and_pair(ann: TestClient, bo: TestClient) {
  expect ann.post("/species/emperor/catches", "").status() == 201
  expect pair(ann, 1, 2).status() == 201
  expect bo.post("/species/emperor/catches", "").status() == 201
  expect borrow(bo, lend(ann, 2)).status() == 201
  expect pair(bo, 1, 5).status() == 201
}

test "nobody can tell what's inside an egg" with Dice = DiceBox {} {
  set_time_limit(10m)

  // Trying a catch waits a day for the trap, and by then the eggs have rightly hatched.
  two_worlds.run(with_loaded_dice, except: ["POST /species/:species/catches"], worlds => {
    (ann, bo) = (sign_up("ann"), sign_up("bo"))
    is_first = part_worlds(edit worlds, [ann, bo])
    Dice.load(:ground, [dark, pale])
    Dice.load(:spots, [round, blind])

    // The eggs are all pure dark females, or else a mix with pale males in it.
    Dice.load(:coin, if is_first { [0] } else { [1, 1, 1, 0, 1, 0] })
    expect recessives_from(() => catch_and_pair(ann, bo))
      == if is_first { [8, 8] } else { [44, 44] }
    wait(hour * 5)
  })
}

test "nobody can tell what a moth carries and doesn't show" with Dice = DiceBox {} {
  set_time_limit(10m)
  two_worlds.run(with_loaded_dice, worlds => {
    (ann, bo) = (sign_up("ann"), sign_up("bo"))
    is_first = part_worlds(edit worlds, [ann, bo])

    // Every moth and hatchling is dark. In the second world some carry pale, and their masked spots
    // would be blind.
    Dice.load(:ground, if is_first { [dark] } else { [dark, dark, dark, pale] })
    Dice.load(:spots, if is_first { [round] } else { [blind, blind, round, blind] })
    Dice.load(:coin, [0, 1, 0, 0, 0, 1])
    expect recessives_from(() => catch_and_pair(ann, bo))
      == if is_first { [0, 0] } else { [16, 48] }

    wait(hour * 7)
    for hatchling in [5, 6] { expect borrow(bo, lend(ann, hatchling)).status() == 201 }
    _ = lend(ann, 7)
    expect pair(ann, 5, 2, repeat: 1).status() == 201
  })
}
