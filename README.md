# Proving the Young Bulls

This is an HTTP service for a classroom game, which teaches trainees to tell a good bull from a
well-fed one. Each trainee runs a bull stud for ten years. They buy young bulls, test them in eight
herds of very different quality, and wait three years for the daughters' milk records. The service
estimates each bull's merit by repeatedly separating herd effects from family effects, and simulated
farmers buy by those estimates. At the end, the instructor reveals the true values, and who was
misled by a well-fed herd.

## Running it

    stet build
    tmp/main

It listens on 127.0.0.1:8080 and saves its data in data/. Set `HOST`, `PORT` or `DATA` to change
that.

The service is meant for a class's own network, and not for a public address. Anyone who can reach
it may sign up, create games and enroll any member, who isn't asked and can't leave.

### A first game

Run these commands in another shell. Each game is dealt at random, so the milk, the prices and the
merits differ every time.

Ann creates a game, which makes her its instructor. She enrolls Bo, and starts the first year.

```sh
url=127.0.0.1:8080
field() { sed "s/.*\"$1\":\"\([^\"]*\)\".*/\1/"; }
join() { curl -s $url/join --json "{\"name\":\"$1\",\"password\":\"a long password\"}" | field token; }
as() { token=$1 page=$2; shift 2; curl -s -w '\n' -H "Authorization: Bearer $token" "$url$page" "$@"; }

ann=$(join ann) bo=$(join bo)
game=/games/$(as $ann /games --json '{"title":"Spring class","kinship_limit":0.0625}' | field id)
as $ann $game/studs --json '{"trainee":"bo","name":"Bo Genetics"}'
as $ann $game/advance --json '{"from_year":0}'
```

The last reply has `"phase":"playing"` and `"year":1`, and Bo's stud has `"cash":50000`. Bo now reads
the catalog, buys a bull and tests him in two herds.

```sh
as $bo $game/catalog
as $bo $game/purchases --json '{"bull":8,"year":1}'
as $bo $game/trials --json '{"bull":8,"herd":"ashdown","daughters":20,"year":1}'
as $bo $game/trials --json '{"bull":8,"herd":"elmhurst","daughters":20,"year":1}'
```

The catalog has seven lots, which are bulls 8 to 14. Each one's `price` follows the `milk` of his
dam, or mother, however well her herd was fed. Each trial's reply has `"fee":1400`, and
`"due_year":4` says when its records will arrive. Ann ends three years to get there.

```sh
end_years() { for year; do as $ann $game/advance --json "{\"from_year\":$year}" > /dev/null; done; }
end_years 1 2 3
as $bo $game/estimates
```

Bull 8 is now ranked among the eight founder bulls, with `"daughters":40`. Compare each bull's `merit`
with his daughters' `raw_average`. The two seldom give the same order, since the herds' `level`s are
thousands of kg apart. Ann ends the other years, and reveals the truth.

```sh
end_years 4 5 6 7 8 9 10
as $ann $game/reveal -X POST
as $bo $game/debrief
```

The game is now `"revealed"`. In the debrief, `standings` has Bo's `score`, `herds` has each herd's
true `feeding`, and `bulls` sets each `true_merit` beside its `estimated_merit`. If a well-fed dam
misled Bo into buying bull 8, `misled` shows him beside the better bull that was `passed_over`.
Otherwise it's empty.

### A first auction

In the same shell, Ann starts a game in which Bo and Cy bid for their bulls.

```sh
cy=$(join cy)
game=/games/$(as $ann /games --json '{"title":"Autumn class","kinship_limit":0.0625,"sale":"auction"}' | field id)
as $ann $game/studs --json '{"trainee":"bo","name":"Bo Genetics"}'
as $ann $game/studs --json '{"trainee":"cy","name":"Cy Sires"}'
as $ann $game/advance --json '{"from_year":0}'

as $bo $game/bids --json '{"bids":[{"bull":8,"amount":10000},{"bull":9,"amount":10000}],"budget":20000,"year":1}'
as $cy $game/bids --json '{"bids":[{"bull":8,"amount":11000}],"year":1}'
as $bo $game/bids
```

Bo has stud 0, and Cy has stud 1. The last reply shows Bo only his own sheet, and each bid's `outcome`
is still null. Ann brings the hammer down, and Bo buys a bull who was left over.

```sh
as $ann $game/hammer --json '{"year":1}'
as $bo $game/purchases --json '{"bull":10,"year":1}'
as $bo $game/catalog
```

The hammer's reply has both sheets. Bo was `outbid` for bull 8, and `won` bull 9. In the catalog, bull
8 has `"paid":11000`, `"bidders":2` and `"sold_to":1`, and what was `paid` for bull 10 is his `price`.

## The game

A stud starts with $50,000. The instructor ends each year, and until then a trainee may:

| Move | Limit in a year | Cost |
|-|-|-|
| Buy a young bull from the catalog, or win him at auction | 3 | The winning bid, or else his asking price: $1 for each kg that his dam gave over 6,000, and at least $500 |
| Test one of the stud's bulls in a herd, up to year 7 | 100 daughters | $200 a trial, and $60 a daughter |
| Mate one of the stud's bulls to any recorded cow, for a bull calf next year | 2 | $4,000 |

- **Estimates.** A bull's `merit` is the kg of milk that he adds to a daughter, compared with the
  average ranked bull. It comes from a sire model (BLUP) with a heritability of a quarter, so few
  daughters count for little. So do daughters who have few herdmates by other bulls. A bull isn't
  ranked until he has a daughter's record.
- **Reliability.** A bull's `reliability`, from 0 to 100, says how far to trust his merit. It rises
  when more of his daughters can be compared with other bulls' daughters in the same herd, and most
  when those bulls are many and well tested themselves. So spread a trial over several herds, and
  choose herds where other bulls have records. Beside the founders alone, 100 daughters give about
  50 in one herd, and 70 in five. Daughters in a herd that he has to himself add nothing. Only
  the numbers of records count, and never the milk.
- **Sales.** As each year ends, farmers buy 1,500 doses of semen for each stud in the game, at $20.
  They share them among the bulls above average, by the square of the estimate. Eight founder
  bulls, who belong to nobody, compete too.
- **Score.** A stud's score is its cash, plus $15 for each kg by which one of its bulls is truly above
  average. The highest score wins.

### Auctions

A game's `sale` is `"first_come"`, unless it's created with `"auction"`, and it never changes. In an
auction game, bidding opens as each year starts, and no bull can be bought until the instructor's
hammer. Ending the year brings the hammer down too, before farmers pay. A game shows `is_bidding`,
and each stud's `has_bid`.

A trainee sends a sheet of bids, each for at least the asking price, and may set a budget. It costs
nothing, and replaces their last sheet for that year. An empty one is a pass. Until the hammer
nobody else sees it, not even the instructor, and afterward everyone in the game does.

Bids are taken in turn, largest premium over the asking price first. Equal premiums go by stud,
upward from the one whose id is (year − 1) modulo the number of studs and wrapping round, and then
in the sheet's order. Each bid gets the first `outcome` that fits:

| Outcome | When |
|-|-|
| `outbid` | The bull is already sold. |
| `limit_reached` | The stud has won three. |
| `over_budget` | The amount is more than what's left of its budget. |
| `not_enough_cash` | The amount is more than its cash now. |
| `won` | Otherwise. The stud pays the amount, and owns the bull. |

Unsold lots can then be bought at their asking price. A bull who was won counts as a purchase, both
toward the year's three and in the debrief. In either kind of game, the catalog's `price` is the
asking price, and `paid` is what the buyer paid.

After the hammer, the catalog also shows the demand for each lot:

- `bidders` is the number of studs that bid for him.
- `top_bid` is the largest amount that was bid for him, or null if there's none.

A bid counts whatever its outcome, so `top_bid` may be more than `paid`, and an unsold lot may have
bidders. Only a stud's last accepted sheet for the year counts, and a purchase at the asking price
isn't a bid. While bidding is open the sheets are sealed, so everyone sees 0 and null for every lot,
as they always do in a first-come game. The catalog has only the current year's lots, so to show a
class the demand, bring the hammer down before you end the year.

### Who was misled

The debrief's `misled` judges each bull that a stud bought, and the sire and the dam of each mating.
An animal's `milk` is a sire's daughters' average, a cow's own record or a lot's dam's, and `feeding`
is how much of that came from their herds. Its `estimate` is a sire's merit, or else that record less
her herd's level. Every figure is that of the choice's year, and a sire with no records isn't judged.

- **Well fed.** A choice is judged only if its `feeding` is more than 100 kg above the exact average
  of the game's eight herds' `feeding`.
- **On offer.** The alternatives are that year's unsold lots, the stud's bulls with records, or the
  recorded cows that nobody mated that year. A mate that the kinship limit ruled out isn't one. A
  bull won at auction isn't set beside a lot for which that stud bid a larger amount, but a purchase
  after the hammer is set beside any unsold lot.
- **Favored.** The estimates favor an alternative if its `estimate` is higher and its published
  pedigree is no worse. A cow's sire's merit must be at least that of the chosen cow's sire. For a
  lot, that goes for both his sire and his dam's sire, each against the chosen lot's. A sire is judged
  by his own merit alone.
- **Passed over.** Of the favored alternatives that have less `milk` than the chosen animal, and more
  `milk` less `feeding`, it's the one with the highest `estimate`, and the lowest id in a tie. True
  merit has no part in that pick.
- **Misled.** The choice is listed, once, just when that one animal's true merit is higher than the
  chosen one's. A stud's `times_misled` counts its listed choices.

Nobody can know why a trainee chose, so the rule has a limit. Where the published figures disagree,
or their pick was truly no better, nobody is named.

## Routes

Bodies are JSON. Signing up or logging in gives a `token`, to send as `Authorization: Bearer TOKEN`.
Send an `idempotency-key` header to make a move safe to retry.

| Route | Who | Takes |
|-|-|-|
| `GET /healthz` | anyone, who gets `ok` if the server is up | |
| `POST /join`, `/login` | anyone | `name`, `password` |
| `POST /logout`, `DELETE /me` | a member | |
| `POST /games` | a member, who becomes its instructor | `title`, `kinship_limit` from 0 to 1, `sale` |
| `GET /games` | a member | `?from`, `limit` |
| `GET /games/:id`, `DELETE /games/:id` | its people, its instructor | |

These are under /games/:id:

| Route | Who | Takes |
|-|-|-|
| `POST /studs` | the instructor, before the start | `trainee`, and the stud's `name` |
| `POST /advance` | the instructor | `from_year`: 0 starts the game, and 10 finishes it |
| `POST /reveal` | the instructor, after the finish | |
| `POST /hammer` | the instructor | `year`, which is required |
| `POST /bids` | a trainee | `bids`, a list of `bull` and `amount`; `budget`, `year` |
| `POST /purchases` | a trainee | `bull`, `year` |
| `POST /trials` | a trainee | `bull`, `herd`, `daughters`, `year` |
| `POST /matings` | a trainee | `sire`, `dam`, `year` |
| `GET /catalog`, `/estimates`, `/trials`, `/matings` | its people | |
| `GET /bulls` | its people | `?stud` |
| `GET /records` | its people | `?sire`, `herd`, `from`, `limit` |
| `GET /sales`, `/bids` | its people | `?year` |
| `GET /kinship` | its people | `?sire`, `dam` |
| `GET /debrief` | its people, after the reveal | |

A game's `title` and a stud's `name` have 1 to 80 characters. A page holds 50 games or 200 records,
and `limit` can ask for 1 to 200 games or 1 to 1,000 records. To get the following page, pass a
page's `next` as `from`.

A move's `year` is the one that it's meant for, as a whole number from 0 to 10. If it's left out or
null, the move counts for whichever year it arrives in. An accepted move that's retried under its
idempotency key gets its first reply, even after the year has ended.

### Refusals

A refused request changes nothing. Its reply has a code in `error`, and a `message` for people.

| Status | When |
|-|-|
| 400 | The body or the query is malformed. That includes a sheet that names a bull twice, or has an amount or a budget that isn't a whole number from 0 to 10,000,000. |
| 401 | You aren't signed in. |
| 403 | You have the wrong role in the game. The code is `instructor_only` or `trainees_only`. `DELETE /me` also gets 403 without your `password`, from ten minutes after you log in. |
| 404 | The game doesn't exist, or you aren't in it. `GET /kinship` also gets 404 for an unknown animal. |
| 409 | The request breaks a rule, and the code below says which. |
| 429 | You've tried too often, or used too many idempotency keys today. |

| Code | Meaning |
|-|-|
| `taken` | Somebody has already signed up with that name. |
| `conflict` | You already run 50 games, and have to delete one first. |
| `no_such_member` | Nobody has signed up with the trainee's name. |
| `already_enrolled` | That member is already in this game. |
| `already_started` | The game has started, so nobody else can be enrolled. |
| `game_is_full` | The game already has 30 studs. |
| `no_studs` | The game can't start until a trainee is enrolled. |
| `not_finished` | The ten years aren't over, so the game can't be revealed. |
| `not_revealed` | There's no debrief until the reveal. |
| `not_playing` | The game hasn't started, or is over. |
| `wrong_year` | The `year` or `from_year` isn't the current one. |

A move or a hammer is first checked for `not_playing`, and next for `wrong_year`. After those, it
gets the first of its own codes that fits:

| Request | Code | Meaning |
|-|-|-|
| A purchase | `bidding_open` | No bull can be bought until the hammer. |
| | `not_on_sale` | The bull isn't in this year's catalog. |
| | `already_sold` | He has been sold. |
| | `too_many_purchases` | The stud has bought or won three bulls this year. |
| | `not_enough_cash` | The stud can't afford him. |
| A trial | `not_your_bull` | The stud doesn't own the bull. |
| | `too_late_to_test` | It's after year 7, so the records wouldn't arrive in time. |
| | `too_many_daughters` | The stud would have ordered over 100 daughters this year. |
| | `not_enough_cash` | The stud can't afford the fee. |
| A mating | `not_your_bull` | The stud doesn't own the sire. |
| | `no_such_cow` | No cow with that id has a record. |
| | `too_closely_related` | Their kinship is over the game's limit. |
| | `already_in_calf` | The cow has been mated this year. |
| | `too_many_matings` | The stud has made two matings this year. |
| | `not_enough_cash` | The stud can't afford the fee. |
| A sheet | `bidding_closed` | The hammer has come down, or the game has no auctions. |
| | `not_on_sale` | One of its bulls isn't in this year's catalog. |
| | `bid_too_low` | A bid is under its bull's asking price. |
| A hammer | `bidding_closed` | It has already come down, or the game has no auctions. |

NOTES.md has the finer rules, and lists those that must always hold.

## What's proved, and what's only tested

`stet prove --thorough` checks the proofs, which cover every input. `stet test --thorough --scripts`
runs the tests, which cover the cases that they try.

**Records.** It's proved that years pass one at a time, that no record comes early, and that no
pedigree or record changes or goes while its game exists. Any bull but a founder is proved to have
just the daughters that were ordered at least three years ago, in the chosen herds. The founders'
numbers of daughters, and the simulated genetics, are only tested.

**Estimates.** It's proved that each record counts once, under its own sire and herd, and that each
bull with a record is listed once, best first. It's also proved that adding the same amount to one
herd's records changes no merit or rank, and that reliability depends only on the numbers of
records. The bounds on a reliability are checked on every call. The merits, reliabilities, herd
levels and raw averages themselves are only tested, against exact solutions.

**Matings.** It's proved that every mated pair and every bull's parents are within the game's fixed
limit, by the textbook's definition of kinship, and that a calf gets his mating's parents. It's also
proved that no pair within the limit is refused as too close, for pedigrees of up to 20 generations.
Only a test shows that ten years come to no more than 13.

**The true values.** It's proved that only the instructor can reveal a game, after its tenth year,
and that until then no reply tells more than the public pedigrees and records do. That proof leaves
out the reply to creating a game. It's only tested that chance blurs the records, and that each game
is dealt afresh.

**Money and moves.** It's proved that no bull is sold twice, no cash goes below 0, a refused move
changes nothing, and a move counts only for its own stud and any year that it names. It's also
proved that farmers share their doses by the published estimates, and pay each bull's owner. The
number of doses, the fees' amounts, the yearly limits, the score, the order of refusals and retries
are only tested.

**Sealed sheets.** It's proved that sending a sheet changes nothing else in the game, and that two
studs' sheets leave the same game in either order. Until the hammer, a stud's entry in `GET /bids`
is proved to go to its trainee alone, and no other page opens a sheet. It's only tested that the
entry holds their own sheet, and that nobody else can tell a bid from a pass.

**The hammer.** It's proved that sheets are published as they were sent, and that each stud pays
just its winning bids and gains just those bulls, three at most, within its budget and its cash. A
lot's `bidders` and `top_bid` are proved to be those of the published sheets, so a bull who was won
has a bidder, and a `top_bid` no lower than his `paid`. Which sheets are refused, which bids win,
the value of `paid`, and the 0 and null that are shown without a hammer are only tested.

**Roles.** It's proved that a game is read only for its own people, and that a trainee gets one new
stud and no other, and buys nothing while bidding is open. It's also proved that only the instructor
adds people, animals or records, moves the game on or deletes it. They provably take nothing from a
stud but its winning bids, and between year ends give it nothing but the bulls that it won. It's
only tested that no two trainees share a stud, and that an outsider can't tell a game from a deleted
one. The limit of 50 games is checked at every change, and the one on idempotency keys is only
tested.

**The debrief.** It's proved that an animal who was passed over was on offer, had no worse a
published pedigree, and is shown with the higher `estimate` and true merit. It's also proved that
the chosen one is shown as well fed, and is never a sire who was tested equally in all eight herds.
Given a choice and its alternatives, the pick and the verdict are proved to be the rule's. It's only
tested that the figures shown are right, and that every choice is judged once against all its
alternatives. Tests also show that a stud isn't named if it goes by the published figures, and
settles its ties by `estimate`.

The proofs have these limits:
- They mostly say what's never saved or shown. It's only tested that a fair move is accepted, and
  that each route passes on who called and what they sent, and replies with what was worked out.
- They show that a new server starts within the rules and that no request breaks them, but data that's
  already on a disk isn't checked.
- They say nothing of a request that panics, and they trust the library's sign-in and store.
- Nothing proves or tests whether a reply's timing or the files on disk give away a secret.

Races and crashes are tested on a simulated server. test/run.stet plays the largest games on the real
one, with 30 studs, over 15,000 daughters and bids on every lot. The estimates, the debrief, the
catalog and the auction's routes each have to answer within a tenth of a second.
