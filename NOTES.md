# Notes

## Rules that must always hold
1. Published estimates use only records that have already arrived, and each daughter counts once.
2. Adding the same amount to every record in one herd never changes the bulls' ranking.
3. A bull's reliability depends only on how many arrived records each bull has in each herd, and
   never on the milk. With n records, it's from 0 to 100 × n / (n + 15), rounded up.
4. A mating closer than the instructor's kinship limit is refused.
5. No pedigree or milk record is changed or removed while its game exists.
6. Nobody sees a true value until the ten years are over and the instructor reveals them.
7. Only a game's own people can see it. Only its instructor runs it, and a trainee acts only for
   their own stud, which was made for them.
8. No bull is sold twice, and a refused move costs nothing. No stud spends money that it doesn't
   have, and an auction never takes more from one than its winning bids or its budget.
9. A move that names a year counts for that year or not at all.
10. Until the hammer, nobody else can learn anything of a stud's sheet, except that it sent one.
11. The order in which the studs' sheets arrived never changes an auction's result.
12. A stud counts at most once among a lot's `bidders`, however many sheets it sends. A bull who was
    won at auction has at least one bidder, and a `top_bid` no lower than his `paid`.
13. The debrief lists every choice that meets README.md's rule for being misled, and no other. So
    nobody is named for passing over an animal that they couldn't have had, or that was behind their
    choice in that year's `estimate` or anywhere in its published pedigree. Nor is anyone named for a
    sire who had equally many records in all eight herds in the year of the mating.

## Other rules

### Accounts and games
- A game's instructor can't also play in it, and can't take a trainee out of it.
- Deleting an account deletes the games that it ran. Its studs stay in other games, and stand idle.
  A sheet that one had already sent still counts.
- A member can use 3,000 idempotency keys in a day. After that a new key gets 429, and a request
  without one still works.
- Nothing limits the number of accounts. So a stranger could fill the server, at about 70 MB for each
  account, or about 600 MB by full auctions whose hammers are sent under idempotency keys.

### Play
- Each game is dealt at random, and can't be replayed. A herd's feeding stays the same all game.
- A year ends when the instructor says so, whether or not the trainees have moved.
- Everyone in a game sees every stud's cash and moves, except for sheets that are still sealed.
- Animals never age out, and bulls can't be resold.
- A calf isn't one of a year's three purchases, and one from year 10 is born in time for the score.
- A mating's kinship is the coefficient of kinship of its sire and dam, so father and daughter are
  0.25. It's shown to six places, rounded up. A mating exactly at the limit is allowed.
- Bulls with equal estimates are ranked by id. Studs with equal scores share a rank.

### Auctions
- A budget limits only the auction, and not what the stud buys after the hammer.
- `has_bid` stays true after the hammer, until the next year starts. After the finish it's year 10's.
- `GET /bids` has no sheets for year 0 or a year that's still to come, and `?year=11` gets 400.

### Estimates
- A daughter has one record. Her dam is an unrelated farm cow, so a trial never meets the kinship
  limit. Estimates don't use a bull's relatives other than his daughters.
- Reliability is the sire model's own, with the herds' levels unknown. Let n(s,h) be bull s's
  records in herd h, n(s) all of his, and n(h) all of that herd's. In a matrix of the ranked bulls,
  the entry for s and t is minus the sum of n(s,h) × n(t,h) / n(h) over the herds with records, plus
  n(s) + 15 on the diagonal. If c is a bull's diagonal entry in its inverse, his reliability is
  100 × (1 − 15c), to the nearest whole number. An exact half may go either way.

### The debrief
- Each mating is a choice of its own. So a sire that a stud mates twice in one year can be listed
  twice, and count twice in `times_misled`.
- In a pedigree, a sire of equal merit is no worse, whatever his rank.
