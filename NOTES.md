# Notes

## Rules that must always hold
README.md says what checks each of these, under the same numbers.

1. Every hatchling gets exactly one copy of each gene from each parent.
2. My notebook never rules out a moth's true genes.
3. My notebook, a search and a forecast never use or tell anything that I haven't seen or can't work out.
4. Asking again never changes what is inside an egg.
5. No reply depends on a hidden gene, whether it's inside an egg, or in a moth that carries it and doesn't show it.
6. A clutch is twelve new eggs from a female and a male. It's due after its species' hours, never hatches before then, and hatches all at once into just those eggs.
7. A moth shows the dominant allele of each gene, unless an allele that shows masks that gene. The lending board shows the same.
8. Rounding aside, the true chance is never outside a forecast's range. So nothing with a `most` of 0 ever hatches from that pairing.
9. A search finds just the moths whose pages match, and following `next` gives each of them once.
10. A pairing never lays more clutches than I asked for, even with crashes.
11. I never have more than three clutches of a species waiting.
12. Nobody breeds from my moth unless I'm lending it.
13. I never borrow more than eight new moths of a species in a game day, however many requests I send at once.
14. Only the keeper defines a species, and its genes never change afterward.
15. In an invited circle, nobody joins without a code from the keeper, and no code makes two accounts.
16. Someone who has only my token can't stop me from changing my password by holding requests open. Once I've changed it, neither the old one nor an old token gets anyone in.
17. A retry with the same key, within seven real days, never does anything twice. The routes for accounts take no key.
18. No part of my query is ignored because of its name.

## Other rules

### Catching and breeding
- The trap and the three cages are for each player and species. Catching too soon gets 429, with Retry-After.
- A player with 10,000 moths of a species, counting borrowed ones, can't catch, borrow or pair any more of it. Eggs that are already laid still hatch.
- A moth can be in any number of pairings at once, for its owner and for its borrowers, and with any relative.
- Moths never die or change hands, and a clutch can't be canceled.
- An egg's sex is a fair coin, and no gene is tied to it. Both parents' chromosomes cross over.
- Only the moment that a clutch hatches decides whether its repeat is laid. A parent that's lent again before then goes on breeding, and lending it afterward restarts nothing. The last clutch keeps the `repeat` that it was laid with, and doesn't say why none followed.
- A `repeat` that's null gets 400, like any other that isn't a whole number from 0 to 3. That comes before `no_moth`, `taken_back` and `wrong_sex`. If a `mother` or `father` isn't a number from 1 up either, the 400 names whichever was sent first.
- A new `GAME_HOUR` doesn't change when a waiting clutch hatches, an emptied trap is ready or a borrowing place comes free. A repeat goes at the pace that's set when it's laid.
- A clutch that comes due while the server is down hatches when it starts, and its repeat is laid then. Setting the clock back doesn't undo a hatch.

### Lending
- Any player may borrow a moth that's on the lending board. There are no loans to one named player. The eggs belong to whoever arranged the pairing.
- A borrower sees only the moth's sex and wings. They don't see its parents or its owner's notebook, and its owner doesn't see their hatchlings.
- A player can lend 50 moths of a species at once. A borrowed moth can't be lent on. Loans made in the same millisecond may be listed in either order.
- When a moth is taken back, eggs that are already laid still hatch, and borrowers keep its page. If it's lent again, they can pair it under the same number.
- A player has eight borrowing places for each species. A moth that's new to them takes one for exactly 24 game hours, even if it's taken back. A refused request takes none, and nor does a moth that already has a number among theirs.
- With no place free, borrowing gets 429 `borrowed_enough`, with Retry-After for the first place to come free. Every other refusal comes before that one.

### The notebook, searches and forecasts
- A notebook page gives no odds. Twelve dark hatchlings make a hidden pale allele unlikely, but prove nothing, so it still says "might".
- The notebook supposes each pair for a moth in turn, and follows that through every family, however large the notebook is. In an inbred family, what only a longer argument would settle stays "might".
- A page, a list of pages, a reply of a search and a forecast each take under two seconds in the largest notebook.
- Only a filtered list stops short to save time. It stops after a set amount of work, and not by the clock, so the same search of the same notebook always stops at the same moth. The pages that it sends count as work, so in the largest notebook it may have only two or three.
- A list of traits has no spaces and no empty items. A search may repeat an item, and one that no moth could meet just finds nothing. An empty `sex` gets 400.
- A forecast's range is the lowest and highest chance over every pair on each parent's page, gene by gene, and either way around. For a moth that I bred, no allele came from a parent whose page says `cannot_carry`. Nothing else narrows it, not even wild shares or counts of hatchlings.
- A chance is rounded to six significant digits. So it's 0 only if it can't happen, but 1 may be a hair short of certain.
- Full cages, a full notebook and a loan that's been taken back don't stop a forecast.
- A forecast's refusals come in this order: `unknown_name`, a `mother` or `father` that isn't a number from 1 up, `no_species`, a `want` that can't be read, `bad_want`, `no_moth` and `wrong_sex`. A want that repeats an item names its gene twice.
- A want's `gain` is the same whether or not that pairing could hatch the pattern. Waiting eggs don't count toward it.

### Scores
- A pattern is the set of traits that show, whatever the moth's sex. Each species has its own cabinet, which holds a pattern once. Caught and borrowed moths don't count, and a score never depends on what others do.
- Of two equal scores, the one that was reached first ranks higher. That goes by when the eggs were due, to the millisecond, even if the server was down then.
- The leaderboard doesn't show a pattern's parents, and no notebook uses what it shows.

### Accounts and requests
- In an invited circle, a code that's missing, unknown or used gets the same 403 `bad_invitation`, whatever the name and password are.
- A code never expires and can't be withdrawn. It's used up just when it makes an account. A refused join leaves it good, and so does a join in an open circle, which ignores it.
- Names that look alike are allowed: "аnn" with a Cyrillic а can join beside "ann".
- No account can be deleted, and a keeper can't be removed. A keeper who is named in the settings needs no invitation.
- A new password follows the rules for joining. A refused change leaves the password and the tokens as they were. Changing a password to itself is allowed, and just ends the tokens.
- Once a password has changed, the requests that its ended tokens still hold open don't count toward the player's eight. If such a request is finished, it does nothing, and gets 401, or 503 once the server has given it up.
- A key's seven days run from its first use, and a retry doesn't lengthen them. A player can have 700,000 keys at once, and a write with one more gets 429.
- `unknown_name` for a query comes after a path that has no route (404 or 405) and a bad token (401), and before every other refusal of the route's, even the 403 for a keeper's route. Names are compared once they're percent-decoded, and case matters. `?=1` has an empty name, which is refused too.
