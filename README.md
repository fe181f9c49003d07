# Moth Breeders' Circle

A breeding game, served as a JSON API. A keeper defines a species' chromosomes and genes. Players catch wild moths, pair their own or borrowed ones, and compete to hatch the rarest wing patterns. Nobody is ever shown a moth's genes. Each player has a notebook instead, which says what each moth must, might or cannot carry, going only by what that player has seen.

## Running it

    stet build
    KEEPER_NAME=keeper KEEPER_PASSWORD='a long password' GAME_HOUR=1s tmp/main

| Setting | What it is |
|-|-|
| `KEEPER_NAME`, `KEEPER_PASSWORD` | The keeper's account, which is made at the first start with that name. After that, the password here is ignored, and only `POST /password` changes it. A new name adds a second keeper |
| `JOINING` | `open`, the default, or `invited`, under which a new player needs a code from the keeper. Existing accounts work under both. With any other value, even an empty one, the server doesn't start |
| `GAME_HOUR` | How long an hour of the game takes, from `1ms` to `24h`. Leave it out for real hours |
| `HOST`, `PORT` | Where it listens. The default is 127.0.0.1:8080 |
| `DATA` | The folder for its data. The default is data/ |

**A server that strangers can reach should use `JOINING=invited`.** Nobody can tell a spare account from a new player, and an open circle lets one address make about 600 accounts an hour. Each has its own trap, cages and borrowing places. So someone with spare accounts can still:
- catch and breed on all of them, and borrow the best eight moths of each species a day
- crowd the lending board and the leaderboard
- fill the server's memory, since nothing is ever deleted. Everyone's catches and pairings then get 507 until it's given more.

Changing to `invited` stops new spare accounts, but doesn't remove those that were already made.

## A first cross
In another shell, have the keeper define the sample species, and then play:

    token() { sed 's/.*"token":"\([^"]*\)".*/\1/'; }
    KEEPER=$(curl -s 127.0.0.1:8080/login --json '{"name": "keeper", "password": "a long password"}' | token)
    curl -s 127.0.0.1:8080/species --oauth2-bearer "$KEEPER" --json @examples/emperor.json

    ANN=$(curl -s 127.0.0.1:8080/join --json '{"name": "ann", "password": "another long one"}' | token)
    EMPEROR=127.0.0.1:8080/species/emperor
    curl -s $EMPEROR/catches --oauth2-bearer "$ANN" -X POST
    curl -s $EMPEROR/clutches --oauth2-bearer "$ANN" --json '{"mother": 1, "father": 2}'
    sleep 7
    curl -s $EMPEROR/clutches/1 --oauth2-bearer "$ANN"
    curl -s $EMPEROR/notebook/1 --oauth2-bearer "$ANN"

Each moth is described, as in "A female with velvety wings, a dusky rose ground, zigzag bands, no eyespots, a gilded fringe and rounded hindwings." Its notebook page has an entry for each gene. If a russet mother has had a rose hatchling, hers might be:

    {"gene": "ground", "shows": "russet",
     "must_carry": ["russet"], "might_carry": ["rose", "jade"], "cannot_carry": ["soot"],
     "possible_pairs": ["russet/rose", "russet/jade"]}

## Choosing a pairing
Say that Ann wants a gilded fringe, which is recessive. She searches her notebook for a female and a male that must carry it:

    curl -s "$EMPEROR/notebook?sex=female&must_carry=fringe:gilt" --oauth2-bearer "$ANN"
    curl -s "$EMPEROR/notebook?sex=male&must_carry=fringe:gilt" --oauth2-bearer "$ANN"

If either finds nothing yet, `could_carry` lists the moths that are worth trying. Suppose that they find 7 and 12. She asks what those two might hatch, likes the answer, and pairs them:

    curl -s "$EMPEROR/forecast?mother=7&father=12&want=fringe:gilt" --oauth2-bearer "$ANN"
    curl -s $EMPEROR/clutches --oauth2-bearer "$ANN" --json '{"mother": 7, "father": 12}'

For two carriers with plain fringes, the forecast is:

    {"genes": […, {"gene": "fringe", "alleles": [{"allele": "plain", "least": 0.75, "most": 0.75},
                                                 {"allele": "gilt", "least": 0.25, "most": 0.25}]}, …],
     "want": {"egg": {"least": 0.25, "most": 0.25}, "clutch": {"least": 0.968324, "most": 0.968324},
              "points": 40, "gain": null}}

**`least` is the number to rely on.** Each chance is a range, from the worst to the best way that the parents could be, going by your notebook's pages. The true chance is never below `least`. `most` is only what you'd get if everything that you don't know went your way, however unlikely that is. Two plain-fringed moths that merely might carry gilt give an `egg` of 0 to 0.25, and for most such couples the truth is 0. A `most` of 0 means that it can't hatch.

**A search** takes any of `sex` and the lists `shows`, `must_carry` and `could_carry` (must or might), and lists the moths whose pages meet every item. A list looks like `ground:jade,bands:marbled`. A masked gene shows nothing. To save time a reply may stop short, even empty, so follow `next` until it's null.

**A forecast's** `genes` has the chance that each allele is an egg's dominant copy, masked or not. Its `want` is null unless you send that list:

| In `want` | What it is |
|-|-|
| `egg`, `clutch` | The chance that one egg shows all of those traits, and that at least one of twelve does |
| `points` | What those traits are worth |
| `gain` | How much hatching that pattern would raise your score now. It's null unless the want names or masks every gene |

A want has to name or mask each gene that could mask one of its own, so `ground:jade` needs `veil:scaled`. It can't name a gene twice, a gene that it masks, or over six genes of one chromosome. Otherwise it gets 400 `bad_want`.

## Repeating a pairing
If one clutch isn't likely to be enough, Ann can ask for up to three more with `repeat`, and go to bed:

    curl -s $EMPEROR/clutches --oauth2-bearer "$ANN" --json '{"mother": 1, "father": 2, "repeat": 3}'
    sleep 25
    curl -s $EMPEROR/clutches --oauth2-bearer "$ANN"

As each clutch hatches, the same parents lay twelve fresh eggs in the same cage. That's a new clutch, with her next number and a `repeat` of one less, and it takes the species' full hours. So she comes back to four clutches, whose `repeat`s are 3, 2, 1 and 0, and 48 hatchlings. Hours that pass while the server is down aren't made up.

Repeats can't be called off. They end early if, once a clutch has hatched, the notebook is full or **a borrowed parent has been taken back**.

## Routes
| Route | What it does |
|-|-|
| `POST /join`, `/login`, `/logout` | Accounts. The first two take a `name` and a `password`, and return a bearer `token`. In an invited circle, `/join` also takes an `invitation` |
| `POST /password` | Takes your `old_password` and a `new_password`. It ends all of your tokens, so log in again |
| `POST /invitations` | Returns a new `invitation` code, which is shown just this once. Only the keeper may |
| `POST /species` | Defines a species. Only the keeper may |
| `GET /species`, `/species/NAME` | The species' names, and one's definition. These need no token |
| `GET /species/NAME/points` | What each trait is worth. This needs no token |
| `GET /healthz` | Whether the server is up |

The rest are under `/species/NAME`. Each player's moths and clutches of a species are numbered from 1.

| Route | What it does |
|-|-|
| `POST /catches` | Catches two wild females and two males, once every 24 hours |
| `GET /moths`, `/moths/N` | The moths that you've caught, bred or borrowed. A masked gene's trait is null |
| `POST /clutches` | Pairs a `mother` and a `father`, who lay twelve eggs, and do so `repeat` more times, from 0 (the default) to 3. Three clutches can wait at once |
| `GET /clutches`, `/clutches/N` | Your clutches, with their `repeat`, and their `hatchlings` once they've hatched |
| `GET /notebook`, `/notebook/N` | Your notebook's page for each moth. The list can be searched |
| `GET /forecast?mother=N&father=N` | What a pairing might hatch. It changes nothing |
| `PUT`, `DELETE /moths/N/loan` | Puts your moth on the lending board, or takes it back |
| `GET /loans` | The lending board |
| `POST /loans/ID/borrow` | Gives a lent moth a number among yours. You can pair it until it's taken back. You can borrow eight new moths in any 24 hours |
| `GET /cabinet` | The ten rarest patterns that you've bred, whose points are your score |
| `GET /leaderboard` | Every breeder's score and rarest pattern |

A list is `{"items": […], "next": …}`. Pass `next` as `?from=` for more, until it's null. A `from` that isn't that list's `next` starts at the top, and `/moths` and `/notebook` count as one list. `?limit=` is the most items to send, up to 100, or 10 for the notebook, and long items may come fewer at a time. A refusal is `{"error": CODE, "message": …}`. On every route but `/healthz`, a query name that the route doesn't take gets 400 `unknown_name`, with the first such name as its `field`.

To retry a write safely, send it with an `Idempotency-Key` header, and retry within seven real days, counting any time that the server is down. After that it's a new request, and is done again. The four routes for accounts take no key. A repeat of `/join` finds its name taken or its code used, and one of `/password` or `/logout` finds its token ended, so log in instead. Each `/login` gives another token. A repeat of `/invitations` gets 409 `already_done`, so make another.

## If a token has leaked
Log in afresh, and send `POST /password` with the new token. That ends all of your tokens, including the thief's.

A player can have eight requests open at once, however many tokens they hold, and the next gets 429. But `POST /password` is counted apart, eight for each token, so nothing that a thief holds open can stop it.

**His wrong guesses can hold it up.** After ten wrong `old_password`s, an account gets one more try every 30 seconds, whichever of its tokens sends it. So a thief who keeps guessing can make your own change get 429 for as long as he goes on. If that happens, send `POST /logout` with the leaked token, and try the change again until it works, which takes up to 30 seconds. The logout gets 429 too while he holds eight other requests open.

## Defining a species
examples/emperor.json shows every field. A species has up to 32 chromosomes and 32 genes, and its eggs take `hatch_hours`, from 1 to 168.

- **Linkage.** A chromosome's `length` and a gene's `position` on it are in centimorgans, up to 200. Each centimorgan between two genes is a 1% chance of a crossover. No two genes share a position.
- **Dominance.** A gene has two to six `alleles`. Of the two that a moth has, the one that's listed first shows, and its `look` goes in the description.
- **Masks.** While an allele shows, it hides the genes in its `masks`, which have to be listed after its own gene. An allele that's hidden masks nothing.
- **Rarity.** `wild_share`, from 1 to 1,000, is how common an allele is next to its gene's others. A trait earns ten points each time that its chance of showing in the wild halves, among moths in which its gene isn't masked.

## What's proved, and what isn't
What's **proved** holds for every input. What's *checked on every change* is looked at as the server runs, and a change that breaks it isn't saved. What's *only tested* has been tried on examples.

| Rule | How it's held |
|-|-|
| A hatchling gets one copy of each gene from each parent | **Proved** for every route and job: each saved egg has that from its clutch's parents. That a hatchling is one of those eggs, and is recorded with those parents, is checked on every change. The crossover rates and the fair coins are only tested |
| The notebook never rules out a moth's true genes | **Proved:** on each page, the moth's saved genome has every `must_carry` allele and no `cannot_carry` one, and its pair is among the `possible_pairs`. The proof relies on two things that are checked on every change: that a new moth looks as its genes say, and that a hatchling was an egg of its clutch. A page's `shows` and `might_carry` are only tested, and so is that a gene's alleles have different names |
| The notebook uses nothing that its owner hasn't seen | **Proved:** a player's moths and clutches can only be opened for that player. The notebook is given just those moths' looks and parents, and no page depends on a genome. That a player is only given a moth that they caught, hatched or borrowed is checked on every change. It's only tested that others' crosses change nothing in it |
| Asking again never changes an egg | **Proved** for every route and job: a saved genome or moth never changes, and a clutch only changes by hatching, once. Retries and crashes are tested |
| No reply gives away an egg's genes, or those that a moth doesn't show | **Proved** for a pairing and for the ten GETs that need a token, which src/secrecy.stet lists by hand: the answer or the refusal is the same whatever genomes are saved or drawn. For the other routes, and for genes that a write might copy to another table, it's only tested, by comparing replies in two worlds. Neither covers how long a reply takes |
| The true chance is never outside a forecast's range | **Proved** for `genes`: each allele's true chance, from the parents' saved genomes, is in its range, and its `most` is 0 only if it can't be an egg's dominant copy. That takes a parent's two copies as equally likely, and relies on the same checks as the notebook's proof. A want's `egg` and `clutch` are only tested: `egg` against adding up every ovum and sperm, and against the game's own eggs. It's also only tested that a range is no wider than the pages allow, and has the right gene's and allele's names |
| A search finds just the moths whose pages match | **Proved:** of the moths that one reply examines, it picks all that match and no others, going by the same reasoning as their pages. It's only tested that the filter is read correctly, and that following `next` examines each of your moths once, newest first |
| A search or a forecast tells a player nothing that they can't work out | **Proved:** neither depends on a genome, or can open another player's moths. It's only tested that a search's matches and a forecast's `genes` follow from the pages alone, and that others' crosses change neither |
| A clutch is twelve new eggs from a female and a male | **Proved** for every route and job. That a new egg isn't also in a second clutch, or shown as a moth, is checked on every change |
| A clutch hatches into its own eggs, and not early | **Proved** for every route and job: it's laid unhatched and due after its species' hours at the game's pace. It's marked as hatched only when due, and with a saved moth for each egg. That no egg hatches apart from its clutch is checked on every change. That a due clutch does hatch is only tested |
| A pairing never lays more clutches than were asked for | **Proved:** a pairing lays one clutch, with the `repeat` that was asked for, and a repeat is only laid as a clutch hatches. Each clutch hatches once, and is followed by at most one, with the same parents and a `repeat` of one less. Retries and crashes are only tested, and **a retry after more than seven real days is a new pairing,** even with the same key. It's also only tested that a repeat is laid when it should be, and not in a full notebook |
| Nobody has more than three clutches of a species waiting | **Proved** for every route and job: laying never takes the server's count of a player's waiting clutches past three, and a hatched one never waits again. It's only tested that the count is right, and that a repeat keeps its cage |
| A moth shows what dominance and masks say | **Proved** for the function that works out its looks: a gene is masked just when an allele that shows masks it, and otherwise shows its dominant allele. That each saved moth and loan has those looks is checked on every change |
| Nobody breeds from a moth that isn't being lent | **Proved** for every route and job: a borrowed parent is on the lending board when its clutch is laid, even by a repeat. That only its owner puts it there, and that someone else's moth is recorded as borrowed, are checked on every change |
| Only the keeper defines a species, and it never changes | **Proved** for every route: a species never changes. That only the keeper defines one is checked on every change |
| Nobody borrows more than eight new moths of a species in a game day | **Proved** for every route and job: a newly borrowed moth takes one of its player's eight places for 24 game hours, and a place never changes before its time. Retry-After is only tested, and so is that a free place can always be used |
| In an invited circle, nobody joins without the keeper's code, and no code makes two accounts | Mostly only tested, with races and crashes: that `/join` demands a code, and uses it up just when it makes an account. It's **proved** that a used code stays used, and checked on every change that only the keeper makes one |
| After a password is changed, neither the old one nor an old token gets anyone in | Only tested, with races, crashes and restarts. Stet's server/members does the work |
| Someone with only a player's token can't stop a password change by holding requests open | Only tested, with slow bodies on every route, and with replies that are never read |
| No part of a query is ignored because of its name | Only tested, on every route. One check comes before all of them, and refuses any name that isn't listed for the route |
| A retry with the same key, within seven days, never does anything twice | Only tested, with outages and new passwords, on every route that takes a key. Stet's store does the work |

These gaps are shared by several rules:
- A server that refused everything would keep them too. It's only tested that a valid request is accepted.
- The proofs about pages, searches, forecasts, secrecy and what a pairing lays are of the functions that do the work. The few lines that hand each one its request, and send its answer, are only tested.
- The proofs take the numbers from the code: twelve eggs, three cages, and eight places for 24 hours. Only tests hold them to those values. Times go by the machine's clock.
- The proofs take the store, sign-in and the writing of JSON on trust, and say nothing of a request that panics.

The traits and descriptions in replies, points, a want's `gain` and refusals, the leaderboard and the limits on traps, lending and moths are only tested. So is how much the notebook finds, since one that always said "might" would pass the proofs. In small families where each pairing brings in a newly caught moth, tests show that it rules out all that can be ruled out. With inbreeding it sometimes doesn't (see NOTES.md).

## The code
| In src/ | What's there |
|-|-|
| species, genetics, meiosis | A species' definition, what shows, and how an egg is made |
| sightings, notebook, deduction, pedigree, pair_sets | What a player's sightings prove |
| notebook_pages, notebook_lists | The wording of a page, and which moths are in a reply |
| numbering | Converting between a moth's number, from 1, and its position, from 0 |
| traits, search | Lists of traits, and the moths that match them |
| odds, wants, linkage | The ways that a parent could be, what may be wanted, and its chance |
| rarity | Points and cabinets |
| state, rules, access | The stored data, how it may change, and who may read it |
| changes | The terms for what one change did, which the rules and their proofs use |
| heredity, secrecy | The proofs that the saved genomes explain what players have seen, and that replies don't give them away |
| open_requests | How many requests a player can have open |
| query_names | The names that each route takes in its query |
| accounts, invitations, field_guide, moths, clutches, lending, notebook_routes, forecasts, standings, hatching | The routes, and the job that hatches eggs and lays repeats |

In the slowest notebooks that we've bred, with 10,000 moths of 32 genes and hundreds of generations, one moth's page takes about 0.1 s, and a list of ten about 0.6 s. A reply of a search takes up to about 0.3 s there, and a forecast 0.4 s. Those times were measured by hand on `stet build`, and no limit on them is proved. src/full_notebooks.tests breeds full notebooks in many ways, and limits the work of reading each. test/largest.stet fills one on the built server. In a full notebook of the emperor, a page takes about 10 ms.

test/upgrade.stet starts the server on data from before a pairing could repeat. A key that was used under a build that kept keys for one day still ends after that day. Going the other way needs a backup, since an older build refuses data that has a `repeat` or a count of password changes in it.
