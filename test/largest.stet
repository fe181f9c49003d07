// Fills a notebook of the largest species on the built server, and reads its longest pages,
// searches and forecasts.
import exec
import json { Json }
import web
import /src/species { Allele, Chromosome, Gene, Name, Species, max_alleles, max_genes }
import ./served

const max_moths = 10_000

// The first gene's commonest allele masks the last 16 genes, so the notebook has those wide open,
// and the others mostly show their dominant allele, which says the least. Six genes share a
// chromosome, which is the most that a want may name.
fn largest_species() -> Species {
  masked = List.filled_by(16, at => gene_name(max_genes - 1 - at))
  Species {
    name: "giant",
    hatch_hours: 1,
    chromosomes: List.filled_by(32, at => Chromosome { name: "c{at}", length: 200 }),
    genes: List.filled_by(max_genes, at => Gene {
      name: gene_name(at),
      chromosome: "c{at / 6}",
      position: at % 6 * 40,
      alleles: List.filled_by(max_alleles, rank => Allele {
        name: allele_name(rank),
        look: "{rank}".pad_start(80, 'a'),
        wild_share: if rank == 0 { 1_000 } else if at == 0 or at % 2 == 1 { 1 } else { 400 },
        masks: if at == 0 and rank == 0 { copy masked } else { [] },
      }),
    }),
  }
}

fn gene_name(at: Int) -> Name { "{at}".pad_start(32, 'g') }

fn allele_name(rank: Int) -> Name { "{rank}".pad_start(32, 'a') }

// Breeds until the notebook is full. Every clutch has one father, who is paired with his daughters
// and theirs, so whatever is supposed about one moth bears on every family.
fn fill_notebook(player: web.Client) {
  _ = player.post("/species/giant/catches", :empty)
  var females: List<Int> = [1, 3], moth_count = 4
  while moth_count < max_moths - 2 * 12 {
    mother = females.swap_remove(Random.below(females.size))
    for moth in served.hatchlings(player, "giant", served.pair(player, "giant", mother, 2)) {
      if moth.sex == "female" { females.push(moth.number) }
      moth_count += 1
    }
  }

  // The last pairing asks for four clutches, and the notebook is full after two.
  first = served.pair(player, "giant", females[Random.below(females.size)], 2, repeat: 3)
  for (clutch, total) in [(first, 9_988), (first + 1, 10_000)] {
    if served.hatchlings(player, "giant", clutch).last()?.number != total {
      panic("a repeat didn't bring twelve moths")
    }
  }

  if served.newest_repeats(player, "giant") != [2, 3] { panic("a full notebook laid a repeat") }
}

data Loan is Json { id: Text }
data Refusal is Json { error: Text }

// Tries each way to get another moth.
fn check_refuses_more(player: web.Client) {
  lender = served.new_player("bo")
  _ = lender.post("/species/giant/catches", :empty)
  lent = lender.request("/species/giant/moths/1/loan", web.Request { method: "PUT" })
  loan = json.decode<Loan>(lent.body)

  tries: List<(Url, web.Body)> = [
    ("/species/giant/catches", :empty),
    ("/species/giant/clutches", :json(`{"mother": 1, "father": 2}`)),
    ("/species/giant/loans/{loan.id}/borrow", :empty),
  ]

  for (path, body) in tries {
    :response(reply) =
      player.send(path, web.Request { method: "POST", body }) else panic("no reply")
    if reply.status != 409 or json.decode<Refusal>(reply.body).error != "notebook_full" {
      panic("a full notebook took more moths")
    }
  }
}

// A script is given a development build, which is several times slower than a release, so the times
// are only printed.
fn timed<E>(label: Str, work: fn() fails E) {
  start = Clock.monotonic()
  work()
  Console.print("{label}: {(Clock.monotonic() - start).ms()} ms")
}

// One trait for each of these genes.
fn trait_list(genes: [Int], rank: Int) -> Text {
  genes.map(at => "{gene_name(at)}:{allele_name(rank)}").join(",")
}

data Moths is Json { items: List<served.Moth> }
data Page { moth: served.Moth }
data Pages is Json { items: List<Page>, next: Text? }

// Follows `next` for up to this many replies. Returns the moths' numbers, and whether that's all.
fn search(player: web.Client, field: Literal, list: Str, replies: Int) -> (List<Int>, Bool) {
  var numbers = List<Int>(), from: Text? = ""
  for _ in 0..replies {
    path = Url.add_query_param("/species/giant/notebook?from={from else break}", field, list)
    timed("a search by {field}", () => {
      reply = player.get_json<Pages>(path)
      numbers.extend(reply.items.map(page => page.moth.number))
      from = reply.next
    })
  }

  (numbers, from is none)
}

fn check_searches(player: web.Client) {
  every_gene = List.filled_by(max_genes, at => at)
  _ = search(player, "could_carry", trait_list(every_gene[1..], 5), 2)
  _ = search(player, "must_carry", trait_list([31], 5), 2)

  // The pages are so much work that each reply stops short of ten.
  (numbers, _) = search(player, "sex", "male", 3)
  if numbers.size is not 3..=27 { panic("the replies weren't cut short, or were empty") }

  newest = player.get_json<Moths>("/species/giant/moths?limit=100").items
  males = newest.filter(moth => moth.sex == "male").map(moth => moth.number)
  if numbers != males.first_items(numbers.size) { panic("a search skipped or repeated a moth") }

  both = "{trait_list([1], 0)},{trait_list([1], 1)}"
  if search(player, "shows", both, 1) != ([], true) { panic("a search by looks stopped short") }
}

data Range { least: F64, most: F64 }
data Want { egg: Range, clutch: Range, points: Int, gain: Int }
data Forecast is Json { want: Want }

// Pairs two of the newest moths, and wants all 32 genes. Each has a bred parent, so that takes six
// pages.
fn check_forecast(player: web.Client) {
  newest = player.get_json<Moths>("/species/giant/moths?limit=100").items
  mother = newest.first_where(moth => moth.sex == "female") else panic("there's no female")
  father = newest.last_where(moth => moth.sex == "male") else panic("there's no male")
  pattern = "{trait_list([0], 1)},{trait_list(List.filled_by(max_genes - 1, at => at + 1), 0)}"
  timed("a forecast for a whole pattern", () => {
    path: Url =
      "/species/giant/forecast?mother={mother.number}&father={father.number}&want={pattern}"
    want = player.get_json<Forecast>(path).want
    if not (0.0 <= want.egg.least <= want.egg.most <= want.clutch.most <= 1.0) {
      panic("the ranges are out of order")
    }
  })
}

fn main() {
  server = served.start()
  _ = served.keeper().post("/species", :json(json.encode(largest_species())))
  ann = served.new_player("ann")
  timed("breeding", () => fill_notebook(ann))
  check_refuses_more(ann)

  timed("the father's page", () => _ = ann.get("/species/giant/notebook/2"))
  timed("10 pages", () => _ = ann.get("/species/giant/notebook?limit=10"))
  timed("100 moths", () => _ = ann.get("/species/giant/moths?limit=100"))
  timed("100 clutches", () => _ = ann.get("/species/giant/clutches?limit=100"))
  check_searches(ann)
  check_forecast(ann)
  if exec.stop(server, :term, 10s) is not :exited(0) { panic("the server didn't stop cleanly") }
}
