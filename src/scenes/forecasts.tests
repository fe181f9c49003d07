// Forecasts and wants.
import json
import random
import server/scenarios { Reply, TestClient, anonymous, hour, wait }
import /src/forecasts
import /src/main { with_emperor, with_loaded_dice, with_server }
import /src/samples { random_species }
import /src/species { Chromosome, Gene, Species }
import ./helpers/dice {
  Dice, DiceBox, ann_with_duos, duo_collector, duo_json, ghost_and_jade_collector, hatch_duos,
}
import ./helpers/game { borrow, collector, define, forecast, lend, pair, pick_moth, search }
import ./helpers/pages { NamedPairs, SentGene, SentPage, sent_pages }
import ./helpers/players { sign_up }

with scenarios

test "a forecast narrows when a clutch hatches, and not while it waits" with Dice = DiceBox {} {
  with_loaded_dice(() => {
    ann = ann_with_duos()
    (before, wanted) = (forecast(ann, 1, 2, kind: "duo"), forecast(ann, 1, 2, pale_dotted, "duo"))
    expect before.json_at("want") == "null"
    expect before.json_at("genes")
      == `[{"gene":"color","alleles":[{"allele":"dark","least":0.5,"most":1},`
        + `{"allele":"pale","least":0,"most":0.5}]},`
        + `{"gene":"spots","alleles":[{"allele":"plain","least":0.5,"most":1},`
        + `{"allele":"dotted","least":0,"most":0.5}]}]`

    Dice.load(:crossover, [99])
    Dice.load(:coin, [0, 0, 0, 1, 0, 1])
    for _ in 0..3 { expect pair(ann, 1, 2, kind: "duo").status() == 201 }
    expect forecast(ann, 1, 2, kind: "duo").body == before.body
    expect forecast(ann, 1, 2, pale_dotted, "duo").body == wanted.body

    wait(hour * 2)
    expect forecast(ann, 1, 2, kind: "duo").body.count(`"least":0.5,"most":0.5`) == 4
    expect forecast(ann, 3, 2, kind: "duo").body == before.body
  })
}

test "a forecast covers a masked gene too" with Dice = DiceBox {} {
  with_loaded_dice(() => {
    ground = forecast(ghost_and_jade_collector(), 1, 2).json_at("genes.1.alleles")
    expect ground.count(`"least":0,"most":1`) == 4
  })
}

test "a forecast refuses the parents that a pairing does, in the same words" {
  with_emperor(() => {
    ann = collector("ann")
    for (mother, father, status) in [(99, 2, 404), (2, 99, 404), (2, 1, 409), (1, 1, 409)] {
      refused = forecast(ann, mother, father)
      expect refused.status() == status and refused.body == pair(ann, mother, father).body
    }

    for query in ["mother=99", "mother=0&father=99", "mother=99&father=two", "mother=&father=2"] {
      expect ann.get("/species/emperor/forecast?{query}").text_at("error") == "bad_request"
    }

    expect forecast(ann, 1, 2, kind: "atlas").text_at("error") == "no_species"
    expect forecast(sign_up("bo"), 1, 2).text_at("error") == "no_moth"
    expect forecast(anonymous(), 1, 2).status() == 401
  })
}

test "an unknown species is refused after a bad number, and before a bad want" {
  with_emperor(() => {
    ann = collector("ann")
    bad_number = forecast(ann, 0, 2, kind: "atlas")
    expect bad_number.status() == 400 and bad_number.text_at("field") == "mother"
    bad_want = forecast(ann, 1, 2, "fringe", "atlas")
    expect bad_want.status() == 404 and bad_want.text_at("error") == "no_species"
  })
}

const pale_dotted = "color:pale,spots:dotted"

fn worth(reply: Reply) -> (Int, Text) { (reply.int_at("want.points"), reply.json_at("want.gain")) }

test "a pattern is a gain until it has hatched" with Dice = DiceBox {} {
  with_loaded_dice(() => {
    ann = ann_with_duos()
    expect worth(forecast(ann, 1, 2, pale_dotted, "duo")) == (40, "40")
    hatch_duos(ann)
    expect worth(forecast(ann, 1, 2, pale_dotted, "duo")) == (40, "0")
    expect worth(forecast(ann, 5, 2, "color:pale,spots:plain", "duo")) == (24, "24")
    expect worth(forecast(ann, 5, 2, "color:pale", "duo")) == (20, "null")
    expect worth(forecast(duo_collector("bob", [0], [0]), 1, 2, pale_dotted, "duo")) == (40, "40")
  })
}

fn chance(reply: Reply, of: Str = "egg") -> Text {
  "{reply.json_at("want.{of}.least")} to {reply.json_at("want.{of}.most")}"
}

test "a want's chance narrows as the parents become known" with Dice = DiceBox {} {
  with_loaded_dice(() => {
    ann = ann_with_duos()
    expect forecast(ann, 1, 2, pale_dotted, "duo").json_at("want")
      == `{"egg":{"least":0,"most":0.454268},"clutch":{"least":0,"most":0.999302},`
        + `"points":40,"gain":40}`

    // Moth 1 is now a proved carrier of both, but they might be on either side.
    hatch_duos(ann)
    expect chance(forecast(ann, 1, 2, pale_dotted, "duo")) == "0.0457318 to 0.454268"
    expect chance(forecast(ann, 1, 2, pale_dotted, "duo"), "clutch") == "0.429776 to 0.999302"

    // Her daughter had both from her father, so they lie together.
    expect chance(forecast(ann, 5, 2, pale_dotted, "duo")) == "0.454268 to 0.454268"
    expect chance(forecast(ann, 5, 2, "color:pale,spots:plain", "duo")) == "0.0457318 to 0.0457318"
    expect chance(forecast(ann, 5, 2, "color:pale", "duo")) == "0.5 to 0.5"
    expect chance(forecast(ann, 5, 2, "color:pale", "duo"), "clutch") == "0.999756 to 0.999756"
  })
}

test "a borrower's forecast knows nothing of the moth's parents" with Dice = DiceBox {} {
  with_loaded_dice(() => {
    define(duo_json)

    // Moth 1 is dark and dotted, 2 pale and plain, and 4 pale and dotted.
    ann = duo_collector("ann", [0, 0, 1, 1], [1, 1, 0, 0, 1, 1, 1, 1])
    hatch_duos(ann)
    expect chance(forecast(ann, 5, 4, pale_dotted, "duo")) == "0.0457318 to 0.0457318"
    expect chance(forecast(ann, 5, 4, pale_dotted, "duo"), "clutch") == "0.429776 to 0.429776"

    bob = duo_collector("bob", [1], [1])
    expect borrow(bob, lend(ann, 5, "duo"), "duo").int_at("number") == 5
    lent = forecast(bob, 5, 2, pale_dotted, "duo")
    expect chance(lent) == "0 to 0.454268"
    expect search(bob, "must_carry=color:dark,color:pale", "duo") == [[]]

    expect ann.delete("/species/duo/moths/5/loan").status() == 204
    expect forecast(bob, 5, 2, pale_dotted, "duo").body == lent.body
  })
}

test "a lender's forecast learns nothing from a borrower's clutch" with Dice = DiceBox {} {
  with_loaded_dice(() => {
    (ann, bob) = (ann_with_duos(), duo_collector("bob", [1], [1]))
    expect borrow(bob, lend(ann, 1, "duo"), "duo").int_at("number") == 5
    before = forecast(ann, 1, 2, pale_dotted, "duo")
    hatch_duos(bob, mother: 5)
    expect chance(forecast(bob, 5, 2, pale_dotted, "duo")) == "0.0457318 to 0.454268"
    expect forecast(ann, 1, 2, pale_dotted, "duo").body == before.body
    expect search(ann, "sex=female&must_carry=color:pale", "duo") == [[]]
  })
}

test "a want may span chromosomes and masked genes" with Dice = DiceBox {} {
  with_loaded_dice(() => {
    ann = ghost_and_jade_collector()
    jade = forecast(ann, 1, 2, "veil:scaled,ground:jade")
    expect chance(jade) == "0 to 1" and worth(jade) == (61, "null")

    ghost = forecast(ann, 1, 2, "veil:ghost,eyespots:blind,fringe:gilt,tails:comet")
    expect chance(ghost) == "0 to 0.0139431" and chance(ghost, "clutch") == "0 to 0.155064"
    expect worth(ghost) == (166, "166")
  })
}

test "a tiny chance isn't taken for none" with Dice = DiceBox {} {
  color = json.decode<Species>(duo_json).genes[0]
  genes = List.filled_by(32, at => Gene { ..color, name: "g{at}", chromosome: "c{at}" })
  chromosomes = genes.map(gene => Chromosome { name: gene.chromosome, length: 10 })
  wide = Species { name: "duo", hatch_hours: 1, chromosomes, genes }
  with_loaded_dice(() => {
    define(json.encode(wide))
    all_pale = genes.map(gene => "{gene.name}:pale").join(",")
    reply = forecast(duo_collector("ann", [0], [0]), 1, 2, all_pale, "duo")
    expect chance(reply) == "0 to 5.42101e-20" and chance(reply, "clutch") == "0 to 6.50521e-19"
  })
}

// The model: the maternal and paternal alleles that a moth could have. They're the pairs on its
// page, either way around, unless one came from a parent whose page says that it cannot carry it.
fn ways_from_pages(pages: [SentPage], number: Int, gene: Size) -> NamedPairs {
  page = pages[number - 1]
  var ways = NamedPairs()
  for pair_name in page.genes[gene].possible_pairs {
    [one, other] = pair_name.split('/').list() else panic("a pair has two alleles")
    for (maternal, paternal) in [(one, other), (other, one)] {
      is_ruled_out = page.moth.origin is :bred(birth)
        and (pages[birth.mother - 1].genes[gene].cannot_carry.has(maternal)
          or pages[birth.father - 1].genes[gene].cannot_carry.has(paternal))
      if not is_ruled_out { ways.push((maternal, paternal)) }
    }
  }

  ways
}

fn check_forecast(player: TestClient, of: Species, pages: [SentPage], mother: Int, father: Int) {
  sent = json.decode<forecasts.Forecast>(forecast(player, mother, father, kind: of.name).body)
  expect sent.genes.map(it => it.gene) == of.genes.map(it => Text(it.name))
  for at, gene in of.genes {
    dominants = ways_from_pages(pages, mother, at).flat_map(((a, b)) => {
      ways_from_pages(pages, father, at).map(((c, d)) => {
        [(a, c), (a, d), (b, c), (b, d)].map(((one, other)) => {
          gene.alleles.find_where(it => it.name == one or it.name == other)
        })
      })
    })

    expect sent.genes[at].alleles == List.filled_by(gene.alleles.size, rank => {
      chances = dominants.map(eggs => F64(eggs.count(it => it == some(rank))) / 4.0)
      forecasts.AlleleOdds {
        allele: gene.alleles[rank].name,
        least: chances.min() else panic("there's a way"),
        most: chances.max() else panic("there's a way"),
      }
    })
  }
}

fn check_searches(player: TestClient, of: Species, pages: [SentPage], gene: Size, allele: Str) {
  (item, newest) = ("{of.genes[gene].name}:{allele}", pages.reversed())
  for field in ["shows", "must_carry", "could_carry"] {
    matches = newest.filter(page => {
      SentGene { shows, must_carry, might_carry, .. } = page.genes[gene]
      match field {
        "shows" => shows == some(allele)
        "must_carry" => must_carry.has(allele)
        else => must_carry.has(allele) or might_carry.has(allele)
      }
    })

    expect search(player, "{field}={item}", of.name).flat_map(numbers => numbers)
      == matches.map(page => page.moth.number)
  }
}

test "after inbreeding, searches and forecasts follow from the pages alone" {
  set_time_limit(5m)
  seed = u64(each(0..16))
  kind = random_species(seed)
  with_server(() => {
    var rng = random.new(seed)
    define(json.encode(kind))
    ann = sign_up("ann")
    expect ann.post("/species/random/catches", "").status() == 201
    for generation in 1..=3 {
      mother = pick_moth(ann, "female", u8(rng.below(256)), "random")
      father = pick_moth(ann, "male", u8(rng.below(256)), "random")
      expect pair(ann, mother, father, kind: "random").status() == 201
      check_forecast(ann, kind, sent_pages(ann, "random", generation * 12 - 8), mother, father)
      wait(hour * 2)
    }

    gene = rng.below(kind.genes.size)
    allele = kind.genes[gene].alleles[rng.below(kind.genes[gene].alleles.size)]
    check_searches(ann, kind, sent_pages(ann, "random", 40), gene, allele.name)
  })
}

test "a bad want is refused before the parents are" {
  with_emperor(() => {
    ann = collector("ann")
    for (mother, father) in [(1, 2), (99, 2), (2, 1)] {
      for (want, gene) in [
        ("ground:jade", "veil"),
        ("veil:scaled,eyespots:round", "ground"),
        ("veil:ghost,ground:jade", "ground"),
        ("fringe:gilt,fringe:plain", "fringe"),
      ] {
        refused = forecast(ann, mother, father, want)
        expect refused.status() == 400 and refused.text_at("error") == "bad_want"
        expect refused.text_at("message").contains(gene)
      }

      for want in ["fringe", "fringe:jade", "", "fringe:gilt,fringe:gilt,wings:gilt"] {
        refused = forecast(ann, mother, father, want)
        expect refused.status() == 400 and refused.text_at("error") == "bad_request"
        expect refused.text_at("field") == "want"
      }
    }

    expect forecast(ann, 1, 2, "fringe:gilt").status() == 200
    expect forecast(ann, 99, 2, "fringe:gilt").text_at("error") == "no_moth"
    expect forecast(ann, 2, 1, "fringe:gilt").text_at("error") == "wrong_sex"
    expect forecast(anonymous(), 1, 2, "fringe:gilt").status() == 401
  })
}
