# Moth Breeders' Circle

This is a breeding game, served as a JSON API. A keeper defines a species' chromosomes and genes. Players catch wild moths, pair their own or borrowed ones, and compete to hatch the rarest wing patterns. Nobody is ever shown a moth's genes. Each player has a notebook instead, whose page for each moth says what it must, might or cannot carry, going only by what that player has seen.

This file shows [how to play](#playing), lists [the routes](#the-api), says [what's proved](#whats-proved-and-what-isnt), and ends with what [a keeper](#keeping-a-circle) and [a programmer](#the-code) need to know.

## Playing
Build the server, which takes a few minutes, and start it. With these settings, an hour of the game takes a second.

    stet build
    KEEPER_NAME=keeper KEEPER_PASSWORD='a long password' GAME_HOUR=1s tmp/main

Run the examples below in order, in a second shell in this folder. They suppose a new server, so to start over, stop it and delete data/.

### A first cross
The keeper logs in, and defines the sample species, which is called the emperor:

    token() { sed 's/.*"token":"\([^"]*\)".*/\1/'; }
    KEEPER=$(curl -s 127.0.0.1:8080/login --json '{"name": "keeper", "password": "a long password"}' | token)
    curl -s 127.0.0.1:8080/species --oauth2-bearer "$KEEPER" --json @examples/emperor.json

Ann joins, and catches four moths. Her 1 and 3 are female, and her 2 and 4 are male. She pairs the first two, waits six game hours for the eggs to hatch, and then looks at the hatchlings and at their mother's page:

    ANN=$(curl -s 127.0.0.1:8080/join --json '{"name": "ann", "password": "another long one"}' | token)
    EMPEROR=127.0.0.1:8080/species/emperor
    curl -s $EMPEROR/catches --oauth2-bearer "$ANN" -X POST
    curl -s $EMPEROR/clutches --oauth2-bearer "$ANN" --json '{"mother": 1, "father": 2}'
    sleep 7
    curl -s $EMPEROR/clutches/1 --oauth2-bearer "$ANN"
    curl -s $EMPEROR/notebook/1 --oauth2-bearer "$ANN"

Each moth is described, as in "A female with velvety wings, a dusky rose ground, zigzag bands, no eyespots, a gilded fringe and rounded hindwings." Its notebook page has an entry for each gene. If a russet mother has had a rose hatchling, hers might be:

    {"gene": "ground", "shows": "russet",
     "must_carry": ["russet"], "might_carry": ["rose", "jade"], "cannot_carry": ["soot"],
     "possible_pairs": ["russet/rose", "russet/jade"]}

### Choosing a pairing
Say that Ann wants a gilded fringe, which is recessive. She searches her notebook for the newest female and the newest male that must carry it:

    newest() { grep -o '"number":[0-9]*' | head -n 1 | cut -d : -f 2; }
    MOTHER=$(curl -s "$EMPEROR/notebook?sex=female&must_carry=fringe:gilt" --oauth2-bearer "$ANN" | newest)
    FATHER=$(curl -s "$EMPEROR/notebook?sex=male&must_carry=fringe:gilt" --oauth2-bearer "$ANN" | newest)

Her moths are random, so either search may find nothing yet. She then tries her 3 or her 4, which she hasn't bred from. She asks what the couple might hatch, and pairs them:

    MOTHER=${MOTHER:-3} FATHER=${FATHER:-4}
    curl -s "$EMPEROR/forecast?mother=$MOTHER&father=$FATHER&want=fringe:gilt" --oauth2-bearer "$ANN"
    curl -s $EMPEROR/clutches --oauth2-bearer "$ANN" --json "{\"mother\": $MOTHER, \"father\": $FATHER}"

If she has found two carriers with plain fringes, the forecast is:

    {"genes": […, {"gene": "fringe", "alleles": [{"allele": "plain", "least": 0.75, "most": 0.75},
                                                 {"allele": "gilt", "least": 0.25, "most": 0.25}]}, …],
     "want": {"egg": {"least": 0.25, "most": 0.25}, "clutch": {"least": 0.968324, "most": 0.968324},
              "points": 40, "gain": null}}

**`least` is the number to rely on.** Each chance is a range, from the worst to the best way that the parents could be, going by your notebook's pages. The true chance is never below `least`. `most` is only what you'd get if everything that you don't know went your way, however unlikely that is. Two plain-fringed moths that merely might carry gilt give an `egg` of 0 to 0.25, and for most such couples the truth is 0. A `most` of 0 means that it can't hatch.

### Repeating a pairing
If one clutch isn't likely to be enough, Ann can ask for up to three more with `repeat`, and go to bed:

    curl -s $EMPEROR/clutches --oauth2-bearer "$ANN" --json '{"mother": 1, "father": 2, "repeat": 3}'
    sleep 25
    curl -s $EMPEROR/clutches --oauth2-bearer "$ANN"

As each clutch hatches, the same parents lay twelve fresh eggs in the same cage. That's a new clutch, with her next number and a `repeat` of one less, and it takes the species' full hours. So she comes back to four more clutches, whose `repeat`s are 3, 2, 1 and 0, and to their 48 hatchlings. Hours that pass while the server is down aren't made up.

Repeats can't be called off. They end early if, once a clutch has hatched, the notebook is full or **a borrowed parent has been taken back**.

## The API
| Route | What it does |
|-|-|
| `POST /join`, `/login`, `/logout` | Accounts. The first two take a `name` and a `password`, and return a bearer `token`. In an invited circle, `/join` also takes an `invitation` |
| `POST /password` | Takes your `old_password` and a `new_password`. It ends all of your tokens, so log in again |
| `POST /invitations` | Returns a new `invitation` code, which is shown just this once. Only the keeper may |
| `POST /species` | Defines a species. Only the keeper may |
| `GET /species`, `/species/NAME` | The species' names, and one's definition. These need no token |
| `GET /species/NAME/points` | What each trait is worth. This needs no token |
| `GET /healthz` | Whether the server is up |

The rest are under `/species/NAME`. Each player's moths and clutches of a species are numbered from 1.

| Route | What it does |
|-|-|
| `POST /catches` | Catches two wild females and two males, once every 24 hours |
| `GET /moths`, `/moths/N` | The moths that you've caught, bred or borrowed. A masked gene's trait is null |
| `POST /clutches` | Pairs a `mother` and a `father`, who lay twelve eggs, and do so `repeat` more times, from 0 (the default) to 3. Three clutches can wait at once |
| `GET /clutches`, `/clutches/N` | Your clutches, with their `repeat`, and their `hatchlings` once they've hatched |
| `GET /notebook`, `/notebook/N` | Your notebook's page for each moth. The list can be searched |
| `GET /forecast?mother=N&father=N` | What a pairing might hatch. It changes nothing |
| `PUT`, `DELETE /moths/N/loan` | Puts your moth on the lending board, or takes it back |
| `GET /loans` | The lending board |
| `POST /loans/ID/borrow` | Gives a lent moth a number among yours. You can pair it until it's taken back. You can borrow eight new moths in any 24 hours |
| `GET /cabinet` | The ten rarest patterns that you've bred, whose points are your score |
| `GET /leaderboard` | Every breeder's score and rarest pattern |

### Lists, refusals and retries
A list is `{"items": […], "next": …}`. Pass `next` as `?from=` for more, until it's null. A `from` that isn't that list's `next` starts at the top, and `/moths` and `/notebook` count as one list. `?limit=` is the most items to send, up to 100, or 10 for the notebook, and long items may come fewer at a time.

A refusal is `{"error": CODE, "message": …}`. On every route but `/healthz`, a query name that the route doesn't take gets 400 `unknown_name`, with the first such name as its `field`.

To retry a write safely, send it with an `Idempotency-Key` header, and retry within seven real days, counting any time that the server is down. After that it's a new request, and is done again. The four routes for accounts take no key. A repeat of `/join` finds its name taken or its code used, and one of `/password` or `/logout` finds its token ended, so log in instead. Each `/login` gives another token. A repeat of `/invitations` gets 409 `already_done`, so make another.

### Searches and forecasts
**A search** takes any of `sex` and the lists `shows`, `must_carry` and `could_carry` (must or might), and lists the moths whose pages meet every item. Each of those lists looks like `ground:jade,bands:marbled`. A masked gene shows nothing. To save time a reply may stop short, even empty, so follow `next` until it's null.

**A forecast's** `genes` has the chance that each allele is an egg's dominant copy, masked or not. Its `want` is null unless you send that list:

| In `want` | What it is |
|-|-|
| `egg`, `clutch` | The chance that one egg shows all of those traits, and that at least one of twelve does |
| `points` | What those traits are worth |
| `gain` | How much hatching that pattern would raise your score now. It's null unless the want names or masks every gene |

A want has to name or mask each gene that could mask one of its own, so `ground:jade` needs `veil:scaled`. It can't name a gene twice, a gene that it masks, or over six genes of one chromosome. Otherwise it gets 400 `bad_want`.

### If a token has leaked
Log in afresh, and send `POST /password` with the new token. That ends all of your tokens, including the thief's.

A player can have eight requests open at once, however many tokens they hold, and the next gets 429. But `POST /password` is counted apart, eight for each token, so nothing that a thief holds open can stop it.

**His wrong guesses can hold it up.** After ten wrong `old_password`s, an account gets one more try every 30 seconds, whichever of its tokens sends it. So a thief who keeps guessing can make your own change get 429 for as long as he goes on. If that happens, send `POST /logout` with the leaked token, and try the change again until it works, which takes up to 30 seconds. The logout gets 429 too while he holds eight other requests open.

## What's proved, and what isn't
What's **proved** holds for every input. What's **checked** is looked at on every change as the server runs, and a change that breaks it isn't saved. What's **only tested** has been tried on examples.

- **The genetics are proved.** An egg has one copy of each gene from each parent, and never changes. The notebook never rules out a moth's true genes, and is made only from its owner's moths. A forecast's range for each allele has the true chance in it.
- **Hidden genes are proved to stay hidden** in the reply to a pairing, and to every GET that needs a token. For the other routes that's only tested.
- **The main rules for clutches and loans are proved.** A clutch doesn't hatch early, a pairing lays no more clutches than were asked for, a borrowed moth breeds only while it's lent, and nobody borrows more than eight a day.
- **Joining, passwords, retries and crashes are only tested,** as are the fairness of the dice, the chance of a want, scores and speed.

Some of these proofs rely on the checks, and each has limits, which the rest of this section gives.

### What no proof covers
- A server that refused everything would keep the rules too. It's only tested that a valid request is accepted.
- A notebook that always said "might" would pass the proofs, so how much it finds is only tested. In small families where each pairing brings in a newly caught moth, tests show that it rules out all that can be ruled out. With inbreeding it sometimes doesn't (see NOTES.md).
- The proofs about pages, searches, forecasts, secrecy and what a pairing lays are of the functions that do the work. The few lines that hand each one its request, and send its answer, are only tested.
- The proofs take the numbers from the code: twelve eggs, three cages, and eight places for 24 hours. Only tests hold them to those values. Times go by the machine's clock.
- The proofs take the store, sign-in and the writing of JSON on trust, and say nothing of a request that panics.
- The traits and descriptions in replies, points, a want's `gain` and refusals, the leaderboard and the limits on traps, lending and moths are only tested.

### Rule by rule
The numbers are those of the rules in NOTES.md. A proof about what's saved covers every route and job. The others cover the function that does the work, as said above.

1. **A hatchling gets one copy of each gene from each parent.**
   - It's proved that each saved egg has that from its clutch's parents.
   - It's checked that a hatchling is one of those eggs, and is recorded with those parents.
   - The crossover rates and the fair coins are only tested.
2. **The notebook never rules out a moth's true genes.**
   - It's proved of each page that the moth's saved genome has every `must_carry` allele and no `cannot_carry` one, and that its pair is among the `possible_pairs`.
   - That proof relies on two checks: that a new moth looks as its genes say, and that a hatchling was an egg of its clutch.
   - A page's `shows` and `might_carry` are only tested, and so is that a gene's alleles have different names.
3. **The notebook, searches and forecasts use nothing that the player hasn't seen.**
   - It's proved that a player's moths and clutches can only be opened for that player, and that no page, search or forecast depends on a genome. The notebook is given just those moths' looks and parents.
   - It's checked that a player is only given a moth that they caught, hatched or borrowed.
   - It's only tested that others' crosses change none of the three, and that a search's matches and a forecast's `genes` follow from the pages alone.
4. **Asking again never changes an egg.**
   - It's proved that a saved genome or moth never changes, and that a clutch only changes by hatching, once.
   - Retries and crashes are only tested.
5. **No reply gives away an egg's genes, or those that a moth doesn't show.**
   - It's proved for a pairing, and for the ten GETs that need a token, which src/secrecy.stet lists by hand. The answer or the refusal is the same whatever genomes are saved or drawn.
   - For the other routes, and for genes that a write might copy to another table, it's only tested, by comparing replies in two worlds.
   - Neither covers how long a reply takes.
6. **A clutch is twelve new eggs from a female and a male, and hatches into those, on time.**
   - It's proved that a clutch is laid with such eggs and parents, unhatched, and due after its species' hours at the game's pace. It's also proved that it's marked as hatched only when due, and with a saved moth for each egg.
   - It's checked that a new egg isn't also in a second clutch or shown as a moth, and that no egg hatches apart from its clutch.
   - It's only tested that a due clutch does hatch.
7. **A moth shows what dominance and masks say.**
   - It's proved of the function that works out a moth's looks. A gene is masked just when an allele that shows masks it, and otherwise shows its dominant allele.
   - It's checked that each saved moth and loan has those looks.
8. **The true chance is never outside a forecast's range.**
   - It's proved for a forecast's `genes`. Each allele's true chance, from the parents' saved genomes, is in its range, and its `most` is 0 only if it can't be an egg's dominant copy.
   - That proof takes a parent's two copies as equally likely, and relies on the same checks as rule 2.
   - A want's `egg` and `clutch` are only tested. `egg` is compared with adding up every ovum and sperm, and with the game's own eggs. It's also only tested that a range is no wider than the pages allow, and has the right gene's and allele's names.
9. **A search finds just the moths whose pages match.**
   - It's proved of the moths that one reply examines. It picks all that match and no others, going by the same reasoning as their pages.
   - It's only tested that the filter is read correctly, and that following `next` examines each of your moths once, newest first.
10. **A pairing never lays more clutches than were asked for.**
    - It's proved that a pairing lays one clutch, with the `repeat` that was asked for, and that a repeat is only laid as a clutch hatches. Each clutch hatches once, and is followed by at most one, with the same parents and a `repeat` of one less.
    - Retries and crashes are only tested. It's also only tested that a repeat is laid when it should be, and not in a full notebook.
    - A retry after more than seven real days is a new pairing, even with the same key.
11. **Nobody has more than three clutches of a species waiting.**
    - It's proved that laying never takes the server's count of a player's waiting clutches past three, and that a hatched one never waits again.
    - It's only tested that the count is right, and that a repeat keeps its cage.
12. **Nobody breeds from a moth that isn't being lent.**
    - It's proved that a borrowed parent is on the lending board when its clutch is laid, even by a repeat.
    - It's checked that only its owner puts it there, and that someone else's moth is recorded as borrowed.
13. **Nobody borrows more than eight new moths of a species in a game day.**
    - It's proved that a newly borrowed moth takes one of its player's eight places for 24 game hours, and that a place never changes before its time.
    - Retry-After is only tested, and so is that a free place can always be used.
14. **Only the keeper defines a species, and it never changes.**
    - It's proved that a species never changes.
    - It's checked that only the keeper defines one.
15. **In an invited circle, nobody joins without the keeper's code, and no code makes two accounts.**
    - It's proved that a used code stays used.
    - It's checked that only the keeper makes one.
    - The main part is only tested, with races and crashes: that `/join` demands a code, and uses it up just when it makes an account.
16. **A thief's open requests can't stop a password change, and afterward neither the old password nor an old token works.**
    - The first half is only tested, with slow bodies on every route, and with replies that are never read. His [wrong guesses](#if-a-token-has-leaked) can still hold a change up.
    - The second half is only tested, with races, crashes and restarts. Stet's server/members does that work.
17. **A retry with the same key, within seven days, never does anything twice.**
    - This is only tested, with outages and new passwords, on every route that takes a key. Stet's store does the work.
18. **No part of a query is ignored because of its name.**
    - This is only tested, on every route. One piece of code comes before all of them, and refuses any name that isn't listed for the route.

## Keeping a circle
The server reads these settings from its environment:

| Setting | What it is |
|-|-|
| `KEEPER_NAME`, `KEEPER_PASSWORD` | The keeper's account, which is made at the first start with that name. After that, the password here is ignored, and only `POST /password` changes it. A new name adds a second keeper |
| `JOINING` | `open`, the default, or `invited`, under which a new player needs a code from the keeper. Existing accounts work under both. With any other value, even an empty one, the server doesn't start |
| `GAME_HOUR` | How long an hour of the game takes, from `1ms` to `24h`. Leave it out for real hours |
| `HOST`, `PORT` | Where it listens. The default is 127.0.0.1:8080 |
| `DATA` | The folder for its data. The default is data/ |

**A server that strangers can reach should use `JOINING=invited`.** Nobody can tell a spare account from a new player, and an open circle lets one address make about 600 accounts an hour. Each has its own trap, cages and borrowing places. So someone with spare accounts can still:
- catch and breed on all of them, and borrow the best eight moths of each species a day
- crowd the lending board and the leaderboard
- fill the server's memory, since nothing is ever deleted. Everyone's catches and pairings then get 507 until it's given more.

Changing to `invited` stops new spare accounts, but doesn't remove those that were already made.

### Defining a species
examples/emperor.json shows every field. A species has up to 32 chromosomes and 32 genes, and its eggs take `hatch_hours`, from 1 to 168.

- **Linkage.** A chromosome's `length` and a gene's `position` on it are in centimorgans, up to 200. Each centimorgan between two genes is a 1% chance of a crossover. No two genes share a position.
- **Dominance.** A gene has two to six `alleles`. Of the two that a moth has, the one that's listed first shows, and its `look` goes in the description.
- **Masks.** While an allele shows, it hides the genes in its `masks`, which have to be listed after its own gene. An allele that's hidden masks nothing.
- **Rarity.** `wild_share`, from 1 to 1,000, is how common an allele is next to its gene's others. A trait earns ten points each time that its chance of showing in the wild halves, among moths in which its gene isn't masked.

### Speed
In a full notebook of the emperor, a page takes about 10 ms. The slowest notebooks that we've bred have 10,000 moths of 32 genes, over hundreds of generations. There one moth's page takes about 0.1 s, a list of ten about 0.6 s, a reply of a search up to about 0.3 s, and a forecast 0.4 s. Those times were measured by hand on `stet build`, and no limit on them is proved.

### Upgrading
A new build opens an older one's data. A key that was used under a build that kept keys for one day still ends after that day.

Going back needs a backup, since an older build refuses data that has a `repeat` or a count of password changes in it.

## The code
NOTES.md has the game's rules, and AGENTS.md says how to work on it. `stet prove --thorough` runs the proofs, and `stet test --thorough --scripts` runs every test.

| In src/ | What's there |
|-|-|
| species, genetics, meiosis | A species' definition, what shows, and how an egg is made |
| sightings, notebook, deduction, pedigree, pair_sets | What a player's sightings prove |
| notebook_pages, notebook_lists | The wording of a page, and which moths are in a reply |
| numbering | Converting between a moth's number, from 1, and its position, from 0 |
| traits, search | Lists of traits, and the moths that match them |
| odds, wants, linkage | The ways that a parent could be, what may be wanted, and its chance |
| rarity | Points and cabinets |
| state, rules, access | The stored data, how it may change, and who may read it |
| changes | The terms for what one change did, which the rules and their proofs use |
| heredity, secrecy | The proofs that the saved genomes explain what players have seen, and that replies don't give them away |
| lists, query_names, open_requests | How a list is sent, the names that each route takes in its query, and how many requests a player can have open |
| accounts, invitations, field_guide, moths, clutches, lending, notebook_routes, forecasts, standings, hatching | The routes, and the job that hatches eggs and lays repeats |

A module's own tests are beside it, and those in src/scenes/ play on the whole server. src/full_notebooks.tests breeds full notebooks in many ways, and limits the work of reading each. The scripts in test/ run the built server: largest.stet fills a notebook on it, and upgrade.stet starts it on data from before a pairing could repeat.
