# Reviews

## 2027-01-07, second review, at 809bf42
**One bug, of speed.** No wrong answer or lost data was seen. The first review's four questions, below, are still open.

### Bug: a forecast or a search can take over two seconds
NOTES.md says that "a search or a forecast answers within two seconds in the largest notebook". **A forecast took 5 to 6 s, and a search 2.7 s,** on `stet build` with no other callers. Both got 200. It takes a 32-gene species and some 200 generations of line breeding. In a full notebook of line-bred emperors, the slowest of about 90 forecasts took 0.03 s.

To see it, use `GAME_HOUR=1ms`, and a species with each of these genes on its own chromosome:
- `ghost` and `soot`, with the alleles `plain` and `hide` in equal shares. Each `hide` masks all of the genes below. "A ghost" or "a soot" shows that gene's `hide`, and not the other's.
- `g0` to `g29`, with the alleles `a0` to `a5`, whose shares are 1, 1, 1, 1, 100 and 100.

1. Bob breeds unmasked moths for `a5`, until a couple that has had a ghost shows it at about 25 genes each. That took 25 generations. Ann borrows the two, and breeds a ghost male K and a ghost female K2.
2. She catches a ghost female U, and a soot couple.
3. She breeds U × K for a son, and U × that son for a daughter A. Then A × K for a son, and A × that son for a son B. Then K2 × B for a daughter L.
4. She pairs the soot couple until she has 5,000 moths.
5. Until her notebook is full, she pairs L with a new son of the soot couple, pairs L with K, and takes a daughter of L and K as the next L.

| Request | It took |
|-|-|
| `/forecast?mother=A&father=B` | 5.5 to 6.0 s, and 5.0 s in a second notebook bred this way. It was over 2.5 s by 7,400 moths. Eight at once took 9 to 15 s each |
| `/notebook?could_carry=g0:a5,…,g29:a5`, in the replies that reach U, A or B | 2.7 s each |
| `/notebook/U` and `/notebook`, for which README.md's slowest times are 0.2 s and 1.2 s | 1.5 s and 2.7 s |

A plainer notebook is just over the limit. Leave out `soot`, add a `g30`, and give `a5` a share of 1,000 and the others 1, so that K and K2 can be bred from unmasked wild moths. After step 3, always pair the newest female with any male that descends from B, picked at random. In six such notebooks the same forecast took 1.8 to 3.5 s, and usually over 2.

### For the owner to decide
1. **Should a thief be able to stop a password from being changed?** With a stolen token, open eight `POST /species/emperor/clutches`, and send each a byte of its body every 20 s. The real player's `POST /password` then gets 429 `too_many`, even after a fresh login, and so does reading a moth. That lasted for all 140 s that it was tried, and ended when the thief hung up. It isn't listed as a bug, since it's NOTES.md's limit of eight open requests, and the library's way of holding off callers. But changing the password is the only cure for a leak, and the keeper has no way to help.

### What was tried
All of this was on `stet build`, over HTTP.
- **Notebooks bred to be slow.** Fourteen full ones, of three species. Those not described above stayed under two seconds. Another player's calls took at most 0.24 s during eight slow forecasts.
- **How much the notebook finds.** In 229 notebooks with shared mates and half-siblings but no inbreeding, 20,864 entries were compared with a separate exact solver. Each had just the pairs that were possible, and its `shows` and three lists agreed.
- **The dice.** 9,600 catches fitted the wild shares and the points. 7,200 hatchlings from each sex of parent fitted the crossover rates from 1 to 200 centimorgans, and a fair coin for sex.
- **Ties and pages.** Sixty players lent and paired at once, through a kill. At 1, 7 and 100 to a page, the board and the leaderboard had each row once, and the scores and ties followed from the clutches.
- **A password changed during a request.** A pairing, a loan, a password change, an invitation and a definition that were begun with the old token, and finished afterward, all got 401.
- **The disk.** While writes failed, a pairing got 507 and a due clutch waited. It then hatched, with just its three repeats. A data folder behind a link works, and keeps out a second server. Once the folder was replaced or deleted in use, writes got 503.
- **Odd input.** Altered codes, a `role` sent with a join, odd player names, a `KEEPER_NAME` that a player already has, a key reused for another route or body, repeated query fields, searches of an empty notebook, and misspelled or misplaced parts of a definition.

## 2027-01-07, at d9b62f4
**No bug found.** The first question below comes closest to one.

### For the owner to decide
1. **Should a retry be safe after more than a day?** An `Idempotency-Key` is forgotten after one real day, counting time that the server is down. Ann sends `{"mother": 1, "father": 2, "repeat": 3}` with a key, and the server is killed. It starts two days later, and she sends the same request with the same key. She gets 201, and ends with eight clutches instead of four. With no outage, a retry at 23 hours laid nothing, and one at 25 hours paired again. Read strictly, that's against rule 17 in NOTES.md, and repeats can't be called off. It isn't listed as a bug because a day is a usual life for such a key. This was seen on the simulated clock.
2. **Should repeats end when a borrowed parent has been taken back?** They do, as NOTES.md asks about. The borrower isn't told why: the last clutch still shows a `repeat` of 2, say, and none follows it.
3. **Should a misspelled filter be refused?** `/notebook?mustcarry=fringe:gilt` gets 200 with an unfiltered list, which a player could take for carriers. A misspelled field in a pairing gets 400.
4. **Should a circle be open by default?** As README.md warns, one player can fill the server's memory. With 128 MB, one account did so across many species, and another player's pairing then got 507. Her waiting clutch and its repeats still hatched, and she could still log in and take a moth back.

### What was tried
All of this was on `stet build`, over HTTP.
- **Known answers.** On 1,054 random species of up to four genes, with masks, linkage, inbreeding and a borrowed parent, 14,925 wants were compared with a separate count over every ovum and sperm. `egg`, `clutch`, `points` and `gain` all agreed, as did 4,939 `bad_want` refusals, the cabinets' scores, and searches against the pages. No hatchling had a `most` of 0.
- **Repeats and crashes.** Twelve callers for four players made 1,318 keyed pairings, each sent at least twice, through 60 kills. Each laid just the clutches that were asked for, no clutch changed, and nobody was seen with four waiting.
- **The edges of repeats.** An outage with a new `GAME_HOUR`, a parent taken back, one taken back and lent again, and three repeating pairings at 9,976 moths, which end at 10,024, as NOTES.md allows.
- **The largest input.** Twenty full notebooks, of five species bred in four ways. The slowest list took 1.1 s, search 0.5 s and forecast 0.7 s. Searches of full emperor notebooks gave each match once. The largest definitions, with Chinese, emoji and control characters in their looks, were served and outlasted a restart.
- **Strangers and odd requests.** No token, the keeper's routes, odd names, numbers, `repeat`s and trait lists, other lists' cursors, and a key reused by another player, after a 429 and after a new password. Four joins at once on one code made one account, and borrowing seven at a time stopped at eight.
- **The data.** A second server on the same folder is refused. A log with its last bytes cut off starts and says so, and one cut in half doesn't start.
