# Reviews

## 2027-01-07, of 0ccda8d

### Bug: a trainee who buys by the published estimates is named as misled

**Input.** Play a first-come game of one stud. Each year, buy the one lot whose sire has the highest
`merit` in `GET /estimates`. Then finish, reveal, and read `GET /debrief`. Games are dealt at random,
and about every other one shows it.

**The right answer.** `misled` is empty. This buyer never looks at a raw record, and no herd's
feeding can move the figures that they go by. SPEC.md asks for "who was misled by a well-fed herd".
Rule 10 in NOTES.md says that nobody is named for a choice that the year's estimates were in favor
of, and README.md said that "a stud which goes by the published estimates is never named".

**What it did.** It named that buyer in 107 of 200 games, for 144 purchases.

It also names a buyer who weighs the whole pedigree as the game's genetics do: half of the sire's
merit, a fifth of the dam's sire's, and a twentieth of the dam's record less her herd's level. That
buyer was named in 67 of 200 games. One case, from year 6:

| | Bull 46, bought | Bull 49, passed over |
|-|-|-|
| The sire's published merit | +224, ranked 2nd | −351, ranked last |
| The dam's sire's published merit | +303 | +303 |
| The dam's record less her herd's level, which is the debrief's `estimate` | 1,078 | 1,473 |
| What the three together predict for the bull | +226 | −41 |

These are the better ways to buy. Over 2,000 catalogs, the chosen bull's true merit averaged +154 kg
by the whole pedigree, +111 by the sire alone, +84 by the debrief's `estimate` and +67 by the raw
record.

README.md does define a lot's `estimate` by his dam alone, and the program follows that. If the owner
wants it so, then it's rule 10 that has to say less.

### Gaps for the owner to decide

README.md or NOTES.md names each of these, and I tried each.
- **A year that ends with no hammer never shows its demand.** The catalog has moved on by then, and
  `GET /catalog?year=1` silently gives year 2's lots. Should it take a year?
- **A move that's sent twice with no idempotency key is paid twice,** even if it names its year. One
  trial of 50 daughters, sent twice, cost $6,400 and can't be taken back.
- **An instructor's `DELETE /me` deletes their classes' games,** even those in play, with no warning.
- **Any member can enroll anyone.** A stranger's 50 games pushed a trainee's own off the first page
  of `GET /games`. The owner has already accepted this for a class's own network.
- **Data that's already on disk is trusted.** With its journal cut in half, the server starts from
  what's left, and only its log says so. That's the store's way, so keep a backup.

### What else was tried, with no bug found

All of it was on the built server.
- 50 random ten-year games, half of them auctions, against a separate model, with 38 kills. It
  compared refusals and their order, cash, owners, arrived daughters, merits and reliabilities (by the
  full inverse), herd levels, exact kinship, auction outcomes, demand and scores.
- Four auction games of 30 studs who all acted at once: 9,500 one-daughter trials, 15,500 daughters
  in one herd, and breeding each year's newest bull under limits of 0 and 0.03125. No request took
  over 0.21 s, and the pages were the same after a kill.
- Strangers, the wrong role, a deleted account's name taken again, and one key reused across members,
  games and bodies. Sixteen hammers, purchases, trials and year ends at once. A kill amid 3,000 keyed
  trials, whose retries left each paid once. A second server on the same data.
- Odd names, numbers, queries and JSON, an instructor who leaves with 50 full auctions, and a game
  that was saved by cacbf57 and finished on this build.
- The timing of `GET /bids`: 20,000 reads showed a rival no clear difference between a full sheet
  and a pass.

## 2027-01-07, of 6e88a80

A second look at the same code, where the review above didn't look. Its bug is still open.

### Bug: a trainee who chooses dams by the published estimates is named as misled too

This breaks the same rule as the bug above, but in matings. That report and README.md's "Not true
yet" speak only of purchases.

**Input.** Play a game of one stud with a kinship limit of 1, and buy bull 8. Each year, mate him to
the top-ranked bull's best daughter, going by her record less her herd's `level` in
`GET /estimates`. Then finish, reveal, and read `GET /debrief`. About one game in six shows it.

**The right answer.** `misled` has no case whose `choice` is `dam`. No herd's feeding can move the
figures that this breeder goes by. SPEC.md asks for "who was misled by a well-fed herd", and rule 10
says that nobody is named for a choice that the year's estimates were in favor of.

**What it did.** It named that breeder for a dam in 83 of 500 games. It also named, in 53 of 500, a
breeder who weighs each cow as the game's genetics do: two fifths of her sire's merit, and a tenth of
her record less her herd's level. One case of the first kind, from year 4:

| | Cow 28, mated | Cow 141, passed over |
|-|-|-|
| Her sire's published merit | +394, ranked 1st | −170, ranked 6th |
| Her record less her herd's level, which is the debrief's `estimate` | 2,023 | 2,306 |
| What the two together predict for her | +360 | +163 |

Judged by their calves, both breeders' dams were at least as good as those with the best `estimate`.
A breeder who goes by that alone was never named. README.md does define a cow's `estimate` without
her sire, so again, if the owner wants it so, then rule 10 has to say less.

A second run, with a new script and 200 games for each breeder, named those three in 39, 19 and 0.

### Gaps for the owner to decide

Each of these follows what README.md or NOTES.md says, and I saw each.
- **A sire who was tested equally in all eight herds can count as "from well-fed herds".** With 6
  daughters of his in each herd, and 48 of another bull's in the poorest, mating the first was named
  in 38 of 200 games. His `feeding` was only +6 to +123 kg, which is just that game's average. Should
  "well fed" mean better than the game's other herds?
- **One lucky daughter can hide a trainee who really was misled.** A stud had 45 daughters of one bull
  in the best-fed herd, 45 of another in the poorest, and one of a third, and mated the first. In 108
  games the second was better by the records without feeding, by the estimates and in truth. In 13 of
  those the debrief listed no case, since it looks at only one alternative.
- **A stud can be named for passing over a bull that it bid more for.** One bid $5,175 for bull 12,
  which was `over_budget`, and won bull 8 for $4,110. The debrief says that feeding misled it into
  choosing 8 over 12, though its bids went by the debrief's own `estimate`. That was in 2 of 200 games.
- **In a class of more than ten, the later studs never come first in a tie.** With 30 studs bidding
  the same for one bull each year, studs 0 to 9 won one each. Studs 10 to 29 can never win such a tie.

### What else was tried, with no bug found

All of it was on the built server.
- The `misled` lists of 200 random games, against a model made from README.md, NOTES.md and the public
  pages. All 2,790 cases agreed, but for the pick between two equally good alternatives. A cow's true
  merit isn't published, so I couldn't check that no dam's case is missing.
- Reliability against the revealed truth, for some 2,800 bulls. It doesn't promise more than the
  estimates deliver. README.md's figures of 50 and 70 hold, and both of its sample games run.
- Half-played games saved by 001f010, 3d967a7 and 0e909b2, the last with a sealed sheet, and finished
  on this build. Retries across the upgrade got their first replies. Going back to a build from before
  auctions is refused, and loses nothing.
- Writes that fail for lack of room, at three file sizes. They got 507, and a restart had just the
  accepted moves. A kill straight after `DELETE /me`, 15 times: the games went, and the sheet counted.
- Four line-bred games of 30 studs and about 11,000 records. The debrief took 0.02 s, and 300
  requests for it at once were all answered. The data folder stayed under 26 MB.
- Every page before the start, misspelled and repeated fields, limits of more than six places, and
  signing up and enrolling by names that differ only in case, spaces or how an accent is encoded.
- Races for a limit: 60 new games at once gave 50, and 40 trainees enrolled at once gave 30, each with
  their own stud. Of 30 studs after one cow, one got her, and of one stud's 16 matings, two counted.
- Deleting a game amid bids, reads and a year's end, and an instructor who leaves while enrolling.
- Paging through filtered records, and through games while deleting them. None was lost or repeated.
- One keyed purchase, refused before the hammer and accepted after it, then retried across a logout,
  a kill and a new login. The old token got 401, and the bull was paid for once.
