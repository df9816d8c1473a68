# Notes

## Open questions
- Is a sire that a stud mates twice in one year one choice or two? The ticket says that a choice is
  listed "once". Each mating is taken as a choice of its own, since its dam decides which other sires
  were on offer. So he can be listed twice that year, and count twice in `times_misled`.
- Should a tie in merit go by rank? The rule asks only that the other sire's merit is "at least" as
  high. So a trainee who takes the first-ranked of two equal sires can be named for passing over the
  other's son or daughter, if that one has the higher `estimate`.

## Rules that must always hold
1. Published estimates use only records that have already arrived.
2. Each daughter counts once.
3. Adding the same amount to every record in one herd never changes the bulls' ranking.
4. A mating closer than the instructor's kinship limit is refused.
5. Nobody sees a true value until the ten years are over and the instructor reveals them.
6. No bull is sold twice, no stud spends money that it doesn't have, and a refused move costs
   nothing.
7. Only a game's own people can see it. Only its instructor runs it, and a trainee acts only for
   their own stud, which was made for them.
8. No pedigree or milk record is changed or removed while its game exists.
9. The debrief sets a choice only beside an animal that the stud could have had instead.
10. Nobody is named as misled for passing over an animal that was behind their choice on any of that
    year's figures that README.md's rule compares: its `estimate`, a cow's or a lot's sire's merit, or
    a lot's dam's sire's.
11. A bull's reliability depends only on how many arrived records each bull has in each herd, and
    never on the milk.
12. The reliability of a bull with n records is never below 0, or above 100 × n / (n + 15) rounded
    up.
13. A move that names a year counts for that year or not at all.
14. Until the hammer, nobody else can learn anything of a stud's sheet, except that it sent one.
15. The order in which the studs' sheets arrived never changes an auction's result.
16. An auction never takes more from a stud than its winning bids, its budget or its cash.
17. A stud counts at most once among a lot's `bidders`, however many sheets it sends.
18. A bull who was won at auction has at least one bidder, and a `top_bid` no lower than his `paid`.
19. Every choice that meets README.md's rule for being misled is listed.
20. A bull with equally many records in all eight herds, in the year of the mating, is never listed as
    a misleading sire.

## Other rules
- Anyone may sign up, and whoever creates a game is its instructor. So a stranger with many accounts
  could fill the server, at about 70 MB each, or about 600 MB by full auctions whose hammers are sent
  under idempotency keys. It's meant for a class's own network.
- Trainees are enrolled without being asked, and can't leave or be taken out.
- A turn is a year, and records take three.
- The stud with the most cash plus bulls wins. Bulls are valued by their true merit.
- A mating is too close if the coefficient of kinship of sire and dam is over the limit. One exactly
  at the limit is allowed. Father and daughter are 0.25.
- An instructor has at most 50 games, and a game at most 30 studs. The instructor can't also play.
- A member can use 3,000 idempotency keys in a day. After that a new key gets 429, and a request
  without one still works.
- Deleting an account deletes the games that it ran. Its studs stay in other games, and stand idle.
  A sheet that one had already sent still counts.
- Everyone in a game sees every stud's cash and moves, except for sheets that are still sealed.
- A game sells its young bulls first come, first served, unless it was created as an auction game.
  That never changes.
- `has_bid` stays true after the hammer, until the next year starts. After the finish it's year 10's.
- `GET /bids` has no sheets for year 0 or a year that's still to come, and `?year=11` gets 400.
- A lot's demand waits for the hammer, even for a stud that has bid for him.
- A budget limits only the auction, and not what the stud buys after the hammer.
- A year ends when the instructor says so, whether or not the trainees have moved.
- Each game is dealt at random, and can't be replayed. A herd's feeding stays the same all game.
- A daughter has one record. Her dam is an unrelated farm cow, so a trial never meets the kinship
  limit. Estimates don't use a bull's relatives other than his daughters.
- Reliability is the sire model's own, with the herds' levels unknown. Let n(s,h) be bull s's
  records in herd h, n(s) all of his, and n(h) all of that herd's. In a matrix of the ranked bulls,
  the entry for s and t is minus the sum of n(s,h) × n(t,h) / n(h) over the herds with records, plus
  n(s) + 15 on the diagonal. If c is a bull's diagonal entry in its inverse, his reliability is
  100 × (1 − 15c), to the nearest whole number. An exact half may go either way.
- Bulls with equal estimates are ranked by id. Studs with equal scores share a rank.
- Animals never age out, and bulls can't be resold. A cow has at most one mating a year. A calf from
  year 10 is born in time for the score.
- Kinship is shown to six places, rounded up.
