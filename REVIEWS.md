# Reviews

## 2027-01-07, of 0ccda8d

### Bug: a trainee who buys by the published estimates is named as misled

**Input.** Play a first-come game of one stud. Each year, buy the one lot whose sire has the highest
`merit` in `GET /estimates`. Then finish, reveal, and read `GET /debrief`. Games are dealt at random,
and about every other one shows it.

**The right answer.** `misled` is empty. This buyer never looks at a raw record, and no herd's
feeding can move the figures that they go by. SPEC.md asks for "who was misled by a well-fed herd".
Rule 10 in NOTES.md says that nobody is named for a choice that the year's estimates were in favor
of, and README.md said that "a stud which goes by the published estimates is never named".

**What it did.** It named that buyer in 107 of 200 games, for 144 purchases.

It also names a buyer who weighs the whole pedigree as the game's genetics do: half of the sire's
merit, a fifth of the dam's sire's, and a twentieth of the dam's record less her herd's level. That
buyer was named in 67 of 200 games. One case, from year 6:

| | Bull 46, bought | Bull 49, passed over |
|-|-|-|
| The sire's published merit | +224, ranked 2nd | −351, ranked last |
| The dam's sire's published merit | +303 | +303 |
| The dam's record less her herd's level, which is the debrief's `estimate` | 1,078 | 1,473 |
| What the three together predict for the bull | +226 | −41 |

These are the better ways to buy. Over 2,000 catalogs, the chosen bull's true merit averaged +154 kg
by the whole pedigree, +111 by the sire alone, +84 by the debrief's `estimate` and +67 by the raw
record.

README.md does define a lot's `estimate` by his dam alone, and the program follows that. If the owner
wants it so, then it's rule 10 that has to say less.

### Gaps for the owner to decide

README.md or NOTES.md names each of these, and I tried each.
- **A year that ends with no hammer never shows its demand.** The catalog has moved on by then, and
  `GET /catalog?year=1` silently gives year 2's lots. Should it take a year?
- **A move that's sent twice with no idempotency key is paid twice,** even if it names its year. One
  trial of 50 daughters, sent twice, cost $6,400 and can't be taken back.
- **An instructor's `DELETE /me` deletes their classes' games,** even those in play, with no warning.
- **Any member can enroll anyone.** A stranger's 50 games pushed a trainee's own off the first page
  of `GET /games`. The owner has already accepted this for a class's own network.
- **Data that's already on disk is trusted.** With its journal cut in half, the server starts from
  what's left, and only its log says so. That's the store's way, so keep a backup.

### What else was tried, with no bug found

All of it was on the built server.
- 50 random ten-year games, half of them auctions, against a separate model, with 38 kills. It
  compared refusals and their order, cash, owners, arrived daughters, merits and reliabilities (by the
  full inverse), herd levels, exact kinship, auction outcomes, demand and scores.
- Four auction games of 30 studs who all acted at once: 9,500 one-daughter trials, 15,500 daughters
  in one herd, and breeding each year's newest bull under limits of 0 and 0.03125. No request took
  over 0.21 s, and the pages were the same after a kill.
- Strangers, the wrong role, a deleted account's name taken again, and one key reused across members,
  games and bodies. Sixteen hammers, purchases, trials and year ends at once. A kill amid 3,000 keyed
  trials, whose retries left each paid once. A second server on the same data.
- Odd names, numbers, queries and JSON, an instructor who leaves with 50 full auctions, and a game
  that was saved by cacbf57 and finished on this build.
- The timing of `GET /bids`: 20,000 reads showed a rival no clear difference between a full sheet
  and a pass.
