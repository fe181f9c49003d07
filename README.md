# Moth Breeders' Circle

A breeding game, served as a JSON API. A keeper defines a species' chromosomes and genes. Players catch wild moths, pair their own or borrowed ones, and compete to hatch the rarest wing patterns. Nobody is ever shown a moth's genes. Each player has a notebook instead, which says what each moth must, might or cannot carry, going only by what that player has seen.

## Running it

    stet build
    KEEPER_NAME=keeper KEEPER_PASSWORD='a long password' GAME_HOUR=1s tmp/main

| Setting | What it is |
|-|-|
| `KEEPER_NAME`, `KEEPER_PASSWORD` | The keeper's account, which is made at the first start |
| `GAME_HOUR` | How long an hour of the game takes, from `1ms` to `24h`. Leave it out for real hours |
| `HOST`, `PORT` | Where it listens. The default is 127.0.0.1:8080 |
| `DATA` | The folder for its data. The default is data/ |

## A first cross
In another shell, have the keeper define the sample species, and then play:

    token() { sed 's/.*"token":"\([^"]*\)".*/\1/'; }
    KEEPER=$(curl -s 127.0.0.1:8080/login --json '{"name": "keeper", "password": "a long password"}' | token)
    curl -s 127.0.0.1:8080/species --oauth2-bearer "$KEEPER" --json @examples/emperor.json

    ANN=$(curl -s 127.0.0.1:8080/join --json '{"name": "ann", "password": "another long one"}' | token)
    EMPEROR=127.0.0.1:8080/species/emperor
    curl -s $EMPEROR/catches --oauth2-bearer "$ANN" -X POST
    curl -s $EMPEROR/clutches --oauth2-bearer "$ANN" --json '{"mother": 1, "father": 2}'
    sleep 7
    curl -s $EMPEROR/clutches/1 --oauth2-bearer "$ANN"
    curl -s $EMPEROR/notebook/1 --oauth2-bearer "$ANN"

Each moth is described, as in "A female with velvety wings, a dusky rose ground, zigzag bands, no eyespots, a gilded fringe and rounded hindwings." Its notebook page has an entry for each gene. If a russet mother has had a rose hatchling, hers might be:

    {"gene": "ground", "shows": "russet",
     "must_carry": ["russet"], "might_carry": ["rose", "jade"], "cannot_carry": ["soot"],
     "possible_pairs": ["russet/rose", "russet/jade"]}

## Routes
| Route | What it does |
|-|-|
| `POST /join`, `/login`, `/logout` | Accounts. The first two take a `name` and a `password`, and return a bearer `token` |
| `POST /species` | Defines a species. Only the keeper may |
| `GET /species`, `/species/NAME` | The species' names, and one's definition. These need no token |
| `GET /species/NAME/points` | What each trait is worth. This needs no token |
| `GET /healthz` | Whether the server is up |

The rest are under `/species/NAME`. Each player's moths and clutches of a species are numbered from 1.

| Route | What it does |
|-|-|
| `POST /catches` | Catches two wild females and two males, once every 24 hours |
| `GET /moths`, `/moths/N` | The moths that you've caught, bred or borrowed. A masked gene's trait is null |
| `POST /clutches` | Pairs a `mother` and a `father`, who lay twelve eggs. Three clutches can wait at once |
| `GET /clutches`, `/clutches/N` | Your clutches, with their `hatchlings` once they've hatched |
| `GET /notebook`, `/notebook/N` | Your notebook's page for each moth |
| `PUT`, `DELETE /moths/N/loan` | Puts your moth on the lending board, or takes it back |
| `GET /loans` | The lending board |
| `POST /loans/ID/borrow` | Gives a lent moth a number among yours. You can pair it until it's taken back |
| `GET /cabinet` | The ten rarest patterns that you've bred, whose points are your score |
| `GET /leaderboard` | Every breeder's score and rarest pattern |

A list is `{"items": […], "next": …}`. Pass `next` as `?from=` for more, and set its size with `?limit=`, up to 100, or 10 for the notebook. A refusal is `{"error": CODE, "message": …}`. To retry a write safely, send it with an `Idempotency-Key` header.

## Defining a species
examples/emperor.json shows every field. A species has up to 32 chromosomes and 32 genes, and its eggs take `hatch_hours`, from 1 to 168.

- **Linkage.** A chromosome's `length` and a gene's `position` on it are in centimorgans, up to 200. Each centimorgan between two genes is a 1% chance of a crossover. No two genes share a position.
- **Dominance.** A gene has two to six `alleles`. Of the two that a moth has, the one that's listed first shows, and its `look` goes in the description.
- **Masks.** While an allele shows, it hides the genes in its `masks`, which have to be listed after its own gene. An allele that's hidden masks nothing.
- **Rarity.** `wild_share`, from 1 to 1,000, is how common an allele is next to its gene's others. A trait earns ten points each time that its chance of showing in the wild halves.

## What's proved, and what isn't
| Rule | How it's held |
|-|-|
| A hatchling gets one copy of each gene from each parent | **Proved** for the function that makes an egg. Each egg is also checked against its clutch's parents as it's saved. The crossover rates and the fair coins are only tested |
| The notebook never rules out a moth's true genes | **Proved:** each verdict holds for any genes that fit the sightings, so also for the true ones. That a moth's saved looks and parents match its genes is checked whenever it's saved. Reading those rows into sightings, and naming the alleles in the reply, are only tested |
| The notebook uses nothing that its owner hasn't seen | **Proved:** a player's moths and clutches can only be opened for that player. The notebook is a function of those moths' looks and parents, and is given no genome. That a player is only given a moth that they caught, hatched or borrowed is checked on every change. It's tested that others' crosses change nothing in it |
| Asking again never changes an egg | **Proved** for every route and job: a saved genome or moth never changes, and a clutch only changes by hatching, once. Retries and crashes are tested |
| Nobody sees inside an egg, and it doesn't hatch early | Genomes are private to one module, and an early hatchling is refused on every change. That a due clutch does hatch is only tested |
| Nobody breeds from a moth that isn't being lent | **Proved** for every route: a borrowed parent is on the lending board when its clutch is laid. That only its owner puts it there is checked on every change |
| Only the keeper defines a species, and it never changes | The second is **proved** for every route, and the first is checked on every change |

It's also proved that a moth which shows a gene shows the dominant one of its two alleles. Masks, descriptions, points and the leaderboard are only tested. So is how much the notebook finds: in small families without inbreeding, it's tested to strike out all that trying every possibility does. The proofs take the store and sign-in on trust.

## The code
| In src/ | What's there |
|-|-|
| species, genetics, meiosis | A species' definition, what shows, and how an egg is made |
| notebook, deduction, pedigree, pair_sets | What a player's sightings prove |
| rarity | Points and cabinets |
| state, rules, access | The stored data, how it may change, and who may read it |
| accounts, field_guide, moths, clutches, lending, notebook_pages, standings, hatching | The routes, and the job that hatches eggs |

test/largest.stet fills a notebook with 10,000 moths of the largest species, inbred to be as slow as we could make it. A page then takes about 0.4 s. In a full notebook of the emperor, it takes about 10 ms.
