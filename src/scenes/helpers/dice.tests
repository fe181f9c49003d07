// Loaded dice, so that a scene can choose its moths' genes, and the moths that are made with them.
import server/scenarios { TestClient, hour, wait }
import /src/samples { emperor_json }
import ./game { collector, define, pair }
import ./players { sign_up }

// A wild moth takes two throws of each gene's die. An egg takes three of the coin: for the side of
// its mother's chromosome, for its father's, and for its sex. A die is known by its sides, and a
// gene's die has one for each of its wild shares.
pub table Die | sides: Int {
  ground      | 7
  spots       | 11
  coin        | 2
  crossover   | 100
  duo_color   | 26
  duo_spots   | 34
}

pub port Dice {
  // From now on, the die gives these throws over and over.
  load(die: Die, throws: List<Int>)
  throw(sides: Int) -> Int?
}

pub shared type DiceBox { pub by_sides: Map<Int, List<Int>> = Map() }

pub DiceBox is Dice {
  fn load(edit self, die: Die, throws: List<Int>) { @by_sides[die.sides] = throws }

  fn throw(edit self, sides: Int) -> Int? {
    edit throws = @by_sides.get(sides) else return none
    next = throws.remove(0)
    throws.push(next)
    next
  }
}

pub data LoadedRandom {}

pub LoadedRandom is Random {
  fn below(self, n: Int) -> Int { Dice.throw(n) else Random.below(n) }
  forward bytes
}

pub const duo_json = `{"name":"duo","hatch_hours":1,"chromosomes":[{"name":"one","length":30}],`
  + `"genes":[{"name":"color","chromosome":"one","position":10,"alleles":[`
  + `{"name":"dark","look":"dark","wild_share":13},`
  + `{"name":"pale","look":"pale","wild_share":13}]},`
  + `{"name":"spots","chromosome":"one","position":20,"alleles":[`
  + `{"name":"plain","look":"plain","wild_share":17},`
  + `{"name":"dotted","look":"dotted","wild_share":17}]}]}`

// A new player, with four wild duos. Each list has the ranks of the females' two alleles, and then
// of the males'.
pub fn duo_collector(name: Str, color: [Int], spots: [Int]) -> TestClient {
  Dice.load(:duo_color, color.map(rank => 13 * rank))
  Dice.load(:duo_spots, spots.map(rank => 17 * rank))
  player = sign_up(name)
  expect player.post("/species/duo/catches", "").status() == 201
  player
}

// Ann's 1 and 3 are dark plain females who carry pale and dotted, and 2 and 4 pale dotted males.
pub fn ann_with_duos() -> TestClient {
  define(duo_json)
  duo_collector("ann", [0, 1, 1, 1], [0, 1, 1, 1])
}

// Hatches a clutch of moth 2's. By turns, they're a female and a male with their mother's maternal
// chromosome, and a female and a male with her other one.
pub fn hatch_duos(player: TestClient, mother: Int = 1) {
  Dice.load(:crossover, [99])
  Dice.load(:coin, [0, 0, 0, 0, 0, 1, 1, 0, 0, 1, 0, 1])
  expect pair(player, mother, 2, kind: "duo").status() == 201
  wait(hour * 2)
}

// A new player, whose wild females are ghosts and whose males are scaled and jade. All have round
// eyespots, a plain fringe and rounded tails.
pub fn ghost_and_jade_collector() -> TestClient {
  define(emperor_json())
  ghost_female = [99, 99] + List.filled(12, 0)
  jade_male = [0, 0, 99, 99] + List.filled(10, 0)

  // Each of the emperor's genes has as many wild shares as this die has sides.
  Dice.load(:crossover, ghost_female + jade_male)
  collector("ann")
}
