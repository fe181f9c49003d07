# Reviews

## 2027-01-07, at d9b62f4
**No bug found.** The first question below comes closest to one.

### For the owner to decide
1. **Should a retry be safe after more than a day?** An `Idempotency-Key` is forgotten after one real day, counting time that the server is down. Ann sends `{"mother": 1, "father": 2, "repeat": 3}` with a key, and the server is killed. It starts two days later, and she sends the same request with the same key. She gets 201, and ends with eight clutches instead of four. With no outage, a retry at 23 hours laid nothing, and one at 25 hours paired again. Read strictly, that's against rule 17 in NOTES.md, and repeats can't be called off. It isn't listed as a bug because a day is a usual life for such a key. This was seen on the simulated clock.
2. **Should repeats end when a borrowed parent has been taken back?** They do, as NOTES.md asks about. The borrower isn't told why: the last clutch still shows a `repeat` of 2, say, and none follows it.
3. **Should a misspelled filter be refused?** `/notebook?mustcarry=fringe:gilt` gets 200 with an unfiltered list, which a player could take for carriers. A misspelled field in a pairing gets 400.
4. **Should a circle be open by default?** As README.md warns, one player can fill the server's memory. With 128 MB, one account did so across many species, and another player's pairing then got 507. Her waiting clutch and its repeats still hatched, and she could still log in and take a moth back.

### What was tried
All of this was on `stet build`, over HTTP.
- **Known answers.** On 1,054 random species of up to four genes, with masks, linkage, inbreeding and a borrowed parent, 14,925 wants were compared with a separate count over every ovum and sperm. `egg`, `clutch`, `points` and `gain` all agreed, as did 4,939 `bad_want` refusals, the cabinets' scores, and searches against the pages. No hatchling had a `most` of 0.
- **Repeats and crashes.** Twelve callers for four players made 1,318 keyed pairings, each sent at least twice, through 60 kills. Each laid just the clutches that were asked for, no clutch changed, and nobody was seen with four waiting.
- **The edges of repeats.** An outage with a new `GAME_HOUR`, a parent taken back, one taken back and lent again, and three repeating pairings at 9,976 moths, which end at 10,024, as NOTES.md allows.
- **The largest input.** Twenty full notebooks, of five species bred in four ways. The slowest list took 1.1 s, search 0.5 s and forecast 0.7 s. Searches of full emperor notebooks gave each match once. The largest definitions, with Chinese, emoji and control characters in their looks, were served and outlasted a restart.
- **Strangers and odd requests.** No token, the keeper's routes, odd names, numbers, `repeat`s and trait lists, other lists' cursors, and a key reused by another player, after a 429 and after a new password. Four joins at once on one code made one account, and borrowing seven at a time stopped at eight.
- **The data.** A second server on the same folder is refused. A log with its last bytes cut off starts and says so, and one cut in half doesn't start.
