# Notes

## Open questions
SPEC.md is a short brief. These are the choices that its owner is most likely to want changed.

- **May anyone make as many accounts as they like?** Yes, up to 600 an hour from one address. So a player can get around the daily trap, by borrowing from accounts of their own. They can also fill the server's memory with borrowed moths, at about 300 bytes a request. Everyone's catches and pairings then get 507 until it's given more memory, since nothing is ever deleted. Before opening it to strangers, consider invitations, or a cap on accounts and a daily limit on borrowing.
- **Should names that look alike be refused, and passwords be changeable?** Neither is today. "аnn" with a Cyrillic а can join beside "ann", and nobody can change a password or remove a keeper.
- **What do collectors compete on?** On the ten rarest different patterns that each has bred, species by species. Rare means rare in the wild, so a score never depends on what others do. Caught and borrowed moths don't count.
- **How is a moth borrowed?** Its owner puts it on a lending board, and anyone may pair it while it's there. There are no loans to one named player. The eggs belong to whoever arranged the pairing.
- **What has a borrower seen?** Only the moth's sex and wings. They don't see its parents or its owner's notebook, and its owner doesn't see their hatchlings. The leaderboard does show each player's rarest pattern, without its parents, and no notebook uses that.
- **May the keeper change a species?** No, since that could make old notebook entries false. The keeper adds a new species instead.
- **Does the notebook give odds?** No. Twelve dark hatchlings make a hidden pale allele unlikely, but prove nothing, so the notebook still says "might".
- **Must the notebook find every proof?** Settling every question about an inbred family can take exponential time. The notebook supposes each pair for a moth in turn, and follows that through every family. What only a longer argument would settle stays "might". In about 4 of 100 emperor games of ten random, inbred pairings, that left an impossible pair on some page, and in 2 it changed a "must" or a "cannot" to "might". No such case has been found without inbreeding. The alternative is a deeper search, which would make pages slower and still need a limit.

## Rules that must always hold
1. Every hatchling gets exactly one copy of each gene from each parent.
2. My notebook never rules out a moth's true genes.
3. My notebook never uses a fact that I haven't seen.
4. Asking again never changes what is inside an egg.
5. Nobody can look inside an egg, and it doesn't hatch before its time.
6. Nobody breeds from my moth unless I'm lending it.
7. Only the keeper defines a species, and its genes never change afterward.
8. No reply depends on a gene that a moth carries and doesn't show.
9. A clutch is twelve new eggs from a female and a male. It's due after its species' hours, and hatches all at once into just those eggs.
10. A moth shows the dominant allele of each gene, unless an allele that shows masks that gene. The lending board shows the same.

## Other rules
- A player with 10,000 moths of a species, counting borrowed ones, can't catch, borrow or pair any more of it. Eggs that are already laid still hatch.
- A player can lend 50 moths of a species at once. A borrowed moth can't be lent on.
- A moth can be in any number of pairings at once, for its owner and for its borrowers, and with any relative.
- Taking a moth back stops new pairings. Eggs that are already laid still hatch, and borrowers keep its page. If it's lent again, they can pair it under the same number.
- Moths never die or change hands, a clutch can't be canceled, and an account can't be deleted.
- An egg's sex is a fair coin, and no gene is tied to it. Both parents' chromosomes cross over.
- The trap and the three cages are for each player and species. Catching too soon gets 429, with Retry-After.
- A new `GAME_HOUR` doesn't change when a waiting clutch hatches or an emptied trap is ready.
- A clutch that comes due while the server is down hatches when it starts. Setting the clock back doesn't undo a hatch.
- A pattern is the set of traits that show, whatever the moth's sex. Of two equal scores, the one that was reached first ranks higher. That goes by when the eggs were due, to the millisecond, even if the server was down then.
- A player can have eight requests open at once, and the next gets 429.
