# Proving the Young Bulls

An HTTP service for a cattle breeding game. Trainees each run a bull stud for ten years. They buy
young bulls, test them in eight herds of very different quality, and wait three years for the
daughters' milk records. The service estimates each bull's merit by repeatedly separating herd
effects from family effects, and simulated farmers buy by those estimates. At the end, the
instructor reveals the true values, and who was misled by a well-fed herd.

## Running it

    stet build
    tmp/main

It listens on 127.0.0.1:8080 and saves its data in data/. Set `HOST`, `PORT` or `DATA` to change
that.

The service is meant for a class's own network, and not for a public address. Anyone who can reach
it may sign up, create games and enroll any member, who isn't asked and can't leave.

Here is a short game, from another shell:

```sh
url=127.0.0.1:8080
field() { sed "s/.*\"$1\":\"\([^\"]*\)\".*/\1/"; }
join() { curl -s $url/join --json "{\"name\":\"$1\",\"password\":\"a long password\"}" | field token; }
as() { token=$1 page=$2; shift 2; curl -s -w '\n' -H "Authorization: Bearer $token" "$url$page" "$@"; }

ann=$(join ann) bo=$(join bo)
game=/games/$(as $ann /games --json '{"title":"Spring class","kinship_limit":0.0625}' | field id)
as $ann $game/studs --json '{"trainee":"bo","name":"Bo Genetics"}'
as $ann $game/advance --json '{"from_year":0}'

as $bo $game/catalog
as $bo $game/purchases --json '{"bull":8,"year":1}'
as $bo $game/trials --json '{"bull":8,"herd":"ashdown","daughters":20,"year":1}'
as $bo $game/trials --json '{"bull":8,"herd":"elmhurst","daughters":20,"year":1}'

for year in 1 2 3 4 5 6 7 8 9 10; do as $ann $game/advance --json "{\"from_year\":$year}"; done
as $bo $game/estimates
as $ann $game/reveal -X POST
as $bo $game/debrief
```

And here is an auction, in the same shell. Cy wins bull 8, Bo wins bull 9, and bull 10 is left over.

```sh
cy=$(join cy)
game=/games/$(as $ann /games --json '{"title":"Autumn class","kinship_limit":0.0625,"sale":"auction"}' | field id)
as $ann $game/studs --json '{"trainee":"bo","name":"Bo Genetics"}'
as $ann $game/studs --json '{"trainee":"cy","name":"Cy Sires"}'
as $ann $game/advance --json '{"from_year":0}'

as $bo $game/bids --json '{"bids":[{"bull":8,"amount":10000},{"bull":9,"amount":10000}],"budget":20000,"year":1}'
as $cy $game/bids --json '{"bids":[{"bull":8,"amount":11000}],"year":1}'
as $bo $game/bids
as $ann $game/hammer --json '{"year":1}'
as $bo $game/purchases --json '{"bull":10,"year":1}'
as $bo $game/catalog
```

## The game

A stud starts with $50,000. The instructor ends each year, and until then a trainee may:

| Move | Limit in a year | Cost |
|-|-|-|
| Buy a young bull from the catalog, or win him at auction | 3 | The winning bid, or else his asking price: $1 for each kg that his dam gave over 6,000, and at least $500 |
| Test one of the stud's bulls in a herd, up to year 7 | 100 daughters | $200 a trial, and $60 a daughter |
| Mate one of the stud's bulls to any recorded cow, for a bull calf next year | 2 | $4,000 |

- **Estimates.** A bull's `merit` is the kg of milk that he adds to a daughter, compared with the
  average ranked bull. It comes from a sire model (BLUP) with a heritability of a quarter, so few
  daughters count for little. So do daughters who have few herdmates by other bulls. A bull isn't
  ranked until he has a daughter's record.
- **Reliability.** A bull's `reliability`, from 0 to 100, says how far to trust his merit. It rises
  when more of his daughters can be compared with other bulls' daughters in the same herd, and most
  when those bulls are many and well tested themselves. So spread a trial over several herds, and
  choose herds where other bulls have records. Beside the founders alone, 100 daughters give about
  50 in one herd, and 70 in five. Daughters in a herd that he has to himself add nothing. Only
  the numbers of records count, and never the milk.
- **Sales.** As each year ends, farmers buy 1,500 doses of semen for each stud in the game, at $20.
  They share them among the bulls above average, by the square of the estimate. Eight founder
  bulls, who belong to nobody, compete too.
- **Score.** A stud's cash, plus $15 for each kg by which one of its bulls is truly above average.

### Auctions

A game's `sale` is `"first_come"`, unless it's created with `"auction"`. Then bidding opens as each
year starts, and no bull can be bought until the instructor's hammer. Ending the year brings the
hammer down too, before farmers pay. A game shows `is_bidding`, and each stud's `has_bid`.

A trainee sends a sheet of bids, each for at least the asking price, and may set a budget. It costs
nothing, and replaces their last sheet for that year. An empty one is a pass. Until the hammer
nobody else sees it, not even the instructor, and afterward everyone in the game does.

Bids are taken in turn, largest premium over the asking price first. Equal premiums go by stud,
upward from the one whose id is (year − 1) modulo the number of studs and wrapping round, and then
in the sheet's order. Each bid gets the first `outcome` that fits:

| Outcome | When |
|-|-|
| `outbid` | The bull is already sold. |
| `limit_reached` | The stud has won three. |
| `over_budget` | The amount is more than what's left of its budget. |
| `not_enough_cash` | The amount is more than its cash now. |
| `won` | Otherwise. The stud pays the amount, and owns the bull. |

Unsold lots can then be bought at their asking price. A bull who was won counts as a purchase, both
toward the year's three and in the debrief. In either kind of game, the catalog's `price` is the
asking price, and `paid` is what the buyer paid.

After the hammer, the catalog also shows the demand for each lot:

- `bidders` is the number of studs that bid for him.
- `top_bid` is the largest amount that was bid for him, or null if there's none.

A bid counts whatever its outcome, so `top_bid` may be more than `paid`, and an unsold lot may have
bidders. Only a stud's last accepted sheet for the year counts, and a purchase at the asking price
isn't a bid. While bidding is open the sheets are sealed, so everyone sees 0 and null for every lot,
as they always do in a first-come game. The catalog has only the current year's lots, so to show a
class the demand, bring the hammer down before you end the year.

### Who was misled

The debrief's `misled` judges each bull that a stud bought, and the sire and the dam of each mating.
An animal's `milk` is a sire's daughters' average, a cow's own record or a lot's dam's, and `feeding`
is how much of that came from their herds. Its `estimate` is a sire's merit, or else that record less
her herd's level. Every figure is that of the choice's year, and a sire with no records isn't judged.

- **Well fed.** A choice is judged only if its `feeding` is more than 100 kg above the exact average
  of the game's eight herds' `feeding`.
- **On offer.** The alternatives are that year's unsold lots, the stud's bulls with records, or the
  recorded cows that nobody mated that year. A mate that the kinship limit ruled out isn't one. A
  bull won at auction isn't set beside a lot for which that stud bid a larger amount, but a purchase
  after the hammer is set beside any unsold lot.
- **Favored.** The estimates favor an alternative if its `estimate` is higher and its published
  pedigree is no worse. A cow's sire's merit must be at least that of the chosen cow's sire. For a
  lot, that goes for both his sire and his dam's sire, each against the chosen lot's. A sire is judged
  by his own merit alone.
- **Passed over.** Of the favored alternatives that have less `milk` than the chosen animal, and more
  `milk` less `feeding`, it's the one with the highest `estimate`, and the lowest id in a tie. True
  merit has no part in that pick.
- **Misled.** The choice is listed, once, just when that one animal's true merit is higher than the
  chosen one's. A stud's `times_misled` counts its listed choices.

Nobody can know why a trainee chose, so the rule has a limit. Where the published figures disagree,
or their pick was truly no better, nobody is named.

## Routes

Bodies are JSON. A refused move gets 409, with a code from src/refusal.stet. A game that you aren't
in gets 404. Send an `idempotency-key` header to make a move safe to retry.

| Route | Who | Takes |
|-|-|-|
| `POST /join`, `/login` | anyone | `name`, `password` |
| `POST /logout`, `DELETE /me` | a member | |
| `POST /games` | a member, who becomes its instructor | `title`, `kinship_limit` from 0 to 1, `sale` |
| `GET /games` | a member | `?from`, `limit` |
| `GET /games/:id`, `DELETE /games/:id` | its people, its instructor | |

These are under /games/:id:

| Route | Who | Takes |
|-|-|-|
| `POST /studs` | the instructor, before the start | `trainee`, and the stud's `name` |
| `POST /advance` | the instructor | `from_year`: 0 starts the game, and 10 finishes it |
| `POST /reveal` | the instructor, after the finish | |
| `POST /hammer` | the instructor | `year`, which is required |
| `POST /bids` | a trainee | `bids`, a list of `bull` and `amount`; `budget`, `year` |
| `POST /purchases` | a trainee | `bull`, `year` |
| `POST /trials` | a trainee | `bull`, `herd`, `daughters`, `year` |
| `POST /matings` | a trainee | `sire`, `dam`, `year` |
| `GET /catalog`, `/estimates`, `/trials`, `/matings` | its people | |
| `GET /bulls` | its people | `?stud` |
| `GET /records` | its people | `?sire`, `herd`, `from`, `limit` |
| `GET /sales`, `/bids` | its people | `?year` |
| `GET /kinship` | its people | `?sire`, `dam` |
| `GET /debrief` | its people, after the reveal | |

A move's `year` is the one that it's meant for, as a whole number from 0 to 10. If that isn't the
current year, the move gets 409 `wrong_year`, which comes after `not_playing` and before any other
409. If it's left out or null, the move counts for whichever year it arrives in. An accepted move
that's retried under its idempotency key gets its first reply, even after the year has ended.

A sheet gets 400 if it names a bull twice, or if an amount or its budget isn't a whole number from 0
to 10,000,000. After `wrong_year`, its 409s are `bidding_closed`, `not_on_sale` and `bid_too_low`, in
that order. A hammer's is `bidding_closed`, and a purchase's first is `bidding_open`.

## What's proved, and what's tested

The *herdbook* is a game's public list of pedigrees and milk records.

**Only arrived records are used.**
- Proved: No record is from a year that's still to come, and years pass one at a time. Any bull but
  a founder has exactly the daughters that were ordered for him at least three years ago, in the
  herds that were chosen.
- Only tested: How many daughters the founders have.

**Each daughter counts once.**
- Proved: Each record is tallied once, under its own sire and herd, and keeps its lead over its
  herdmates. The estimates list each bull who has a record once, best first, with the right `rank`
  and `daughters`. Farmers buy by those same estimates.
- Only tested: That the merits worked out from those tallies are right, against an exact solution.
  A herd's `level` and the raw averages.

**A herd's level doesn't matter.**
- Proved: Adding the same amount to every record in one herd changes no bull's merit or rank.

**Reliability is honest.**
- Proved: It depends only on how many records each bull has in each herd, and not on their milk or
  their order.
- Checked on every call: For a bull with n records, it's from 0 to 100 × n / (n + 15), rounded up.
  Any other figure would fail the request.
- Only tested: That it's the sire model's own figure.

**Close matings are refused.**
- Proved: Each mated pair, and each bull's parents, are within the game's limit, which never changes.
  That covers the catalog's bulls, and goes by the textbook's definition of kinship
  (src/textbook.stet). A calf is entered with his mating's parents. A mating is refused as too close
  only if its coefficient is over the limit. That coefficient is never too low, and for up to 20
  generations it's the exact one, rounded up to six places.
- Only tested: That ten years of line breeding come to just 13 generations.

**The herdbook is only added to.**
- Proved: No request changes or removes a pedigree or a record, except by deleting its game.

**The truth stays hidden.**
- Proved: Only the instructor can reveal a game, and only after its tenth year. Until then, no reply
  tells more of the true values than the herdbook does. That leaves out the reply to creating a game.
- Only tested: That chance blurs the true values in the herdbook's records. That each game is dealt
  afresh, so one reveal says nothing of another game.

**Money and bulls add up.**
- Proved: A bull who has an owner never gets another, and no stud's cash goes below 0. A move is
  charged to its own stud alone, and a refused one changes nothing. Farmers share their doses by the
  square of the estimate, and each bull's owner is paid $20 a dose.
- Only tested: The number of doses that farmers want, the fees' amounts, the yearly limits and the
  score.

**Sheets stay sealed.**
- Proved: Sending a sheet changes nothing else in the game. Until the hammer, a stud's entry in
  `GET /bids` is given only to that stud's trainee. Sealed sheets are opened only for that list, to
  check a change before it's saved, and to settle the auction.
- Only tested: That a trainee's entry holds their own sheet, and not a rival's. That everyone else
  gets the same replies, including `has_bid`, whether a stud bid or passed.

**The order of sheets doesn't matter.**
- Proved: Two studs' sheets leave the very same game whichever comes first, so the auction ends the
  same way.
- Only tested: That every bid gets its turn and the right outcome, and a sheet that races the hammer.

**An auction takes no more than it should.**
- Proved: It publishes the sheets as they were sent. Each stud pays exactly its bids that are marked
  `won`, and gains just those bulls. They're three at most, and within its budget and its cash.
- Only tested: The catalog's `paid`, and which sheets are refused.

**A lot's demand is what was bid.**
- Proved: It comes from his year's published sheets alone, and never from a sealed one. `bidders` is
  the number of those that name him, one at most for each stud, and `top_bid` is their largest amount
  for him. A bull who was won has a bidder, and a `top_bid` no lower than his `paid`.
- Only tested: That they're 0 and null until the hammer, and in a first-come game.

**A late move doesn't count.**
- Proved: A move that names a year is saved only if that's the current year, and whatever it buys,
  tests or mates is for that year.
- Only tested: The order of the refusals, and retries.

**Games are kept apart, and each person keeps to their role.**
- Proved: A game's moves and animals are read only for someone who is in it. A trainee is enrolled
  with a new stud, and never gets another stud or role in that game.
- Proved of a trainee: They spend, buy, test, mate and bid only for their own stud, and buy nothing
  while bidding is open.
- Proved of the instructor: They alone add people, animals or records, move the game on or delete it.
  They can't take a stud's bulls, or any of its cash but its winning bids. Except by ending a year,
  they give it nothing but the bulls that it won.
- Only tested: That no two trainees share a stud, and that an outsider can't tell a game from a
  deleted one.

**The debrief names nobody unfairly.**
- Proved: The animal that was passed over is shown with the higher true merit and the higher
  `estimate`. In that year's estimates, a cow's sire, or a lot's sire and his dam's sire, were no
  worse than the chosen animal's.
- Proved: In that year it was an unsold lot, one of the stud's bulls with a record, or a recorded cow
  that nobody mated. A mate that was passed over was within the kinship limit. A bull who was won is
  never set beside a lot that his stud bid more for.
- Proved: The chosen animal is shown with a `feeding` of more than 100 kg above the herds' average. A
  bull who had equally many records in all eight herds that year is never listed as a misleading sire.
- Only tested: That the numbers shown for both are right. That a stud which goes by the published
  figures is never named, however it weighs them, so long as the `estimate` settles its ties.

**Every choice that meets the rule is listed.**
- Proved: Given the figures of a choice and its alternatives, the pick and the verdict are the rule's.
- Only tested: That every choice is judged, once, and against all of its alternatives.

The proofs stop here:
- They say what's never saved or shown. That a fair move is accepted is only tested.
- That each route passes on what it was sent, such as a move's `year` or a game's kinship limit, and
  replies with what was worked out, is only tested. So is that `GET /bids` asks for the caller's own
  view.
- A new server starts within these rules, and no request can break them. Data that's already on a
  disk isn't checked.
- They say nothing of a request that panics, and trust the library's sign-in and store.
- Whether a reply's timing or the files on disk give away a true value or a sealed sheet is neither
  proved nor tested.

The rules on who may change what, and that the herdbook is only added to, are also checked at every
change. The limit of 50 games is only checked then, and isn't proved. The limit on a member's
idempotency keys is only tested.

The simulated genetics, races and crashes are tested too. test/run.stet plays a game of 30 studs
and over 15,000 daughters on the built server, whose estimates and debrief have to come back within a
tenth of a second. So do a sheet, the hammer, `GET /bids` and the catalog, when 30 studs bid on every
lot for ten years.
