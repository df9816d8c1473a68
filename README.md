# Proving the Young Bulls

An HTTP service for a cattle breeding game. Trainees each run a bull stud for ten years. They buy
young bulls, test them in eight herds of very different quality, and wait three years for the
daughters' milk records. The service estimates each bull's merit by repeatedly separating herd
effects from family effects, and simulated farmers buy by those estimates. At the end, the
instructor reveals the true values, and who was misled by a well-fed herd.

## Running it

    stet build
    tmp/main

It listens on 127.0.0.1:8080 and saves its data in data/. Set `HOST`, `PORT` or `DATA` to change
that. Here is a short game, from another shell:

```sh
url=127.0.0.1:8080
field() { sed "s/.*\"$1\":\"\([^\"]*\)\".*/\1/"; }
join() { curl -s $url/join --json "{\"name\":\"$1\",\"password\":\"a long password\"}" | field token; }
as() { token=$1 page=$2; shift 2; curl -s -w '\n' -H "Authorization: Bearer $token" "$url$page" "$@"; }

ann=$(join ann) bo=$(join bo)
game=/games/$(as $ann /games --json '{"title":"Spring class","kinship_limit":0.0625}' | field id)
as $ann $game/studs --json '{"trainee":"bo","name":"Bo Genetics"}'
as $ann $game/advance --json '{"from_year":0}'

as $bo $game/catalog
as $bo $game/purchases --json '{"bull":8}'
as $bo $game/trials --json '{"bull":8,"herd":"ashdown","daughters":20}'
as $bo $game/trials --json '{"bull":8,"herd":"elmhurst","daughters":20}'

for year in 1 2 3 4 5 6 7 8 9 10; do as $ann $game/advance --json "{\"from_year\":$year}"; done
as $bo $game/estimates
as $ann $game/reveal -X POST
as $bo $game/debrief
```

## The game

A stud starts with $50,000. The instructor ends each year, and until then a trainee may:

| Move | Limit in a year | Cost |
|-|-|-|
| Buy a young bull from the catalog, first come, first served | 3 | $1 for each kg that his dam gave over 6,000, and at least $500 |
| Test one of the stud's bulls in a herd, up to year 7 | 100 daughters | $200 a trial, and $60 a daughter |
| Mate one of the stud's bulls to any recorded cow, for a bull calf next year | 2 | $4,000 |

- **Estimates.** A bull's `merit` is the kg of milk that he adds to a daughter, compared with the
  average ranked bull. It comes from a sire model (BLUP) with a heritability of a quarter, so few
  daughters count for little. So do daughters who have few herdmates by other bulls, though
  `reliability` goes only by their number. A bull isn't ranked until he has a daughter's record.
- **Sales.** As each year ends, farmers buy 1,500 doses of semen for each stud in the game, at $20.
  They share them among the bulls above average, by the square of the estimate. Eight founder
  bulls, who belong to nobody, compete too.
- **Score.** A stud's cash, plus $15 for each kg by which one of its bulls is truly above average.
- **Misled.** The debrief lists each bull bought, and each sire or dam chosen, that came from
  well-fed herds, looked better than the best alternative only because of that, and was truly worse.

## Routes

Bodies are JSON. A refused move gets 409, with a code from src/refusal.stet. A game that you aren't
in gets 404. Send an `idempotency-key` header to make a move safe to retry.

| Route | Who | Takes |
|-|-|-|
| `POST /join`, `/login` | anyone | `name`, `password` |
| `POST /logout`, `DELETE /me` | a member | |
| `POST /games` | a member, who becomes its instructor | `title`, `kinship_limit` from 0 to 1 |
| `GET /games` | a member | `?from`, `limit` |
| `GET /games/:id`, `DELETE /games/:id` | its people, its instructor | |

These are under /games/:id:

| Route | Who | Takes |
|-|-|-|
| `POST /studs` | the instructor, before the start | `trainee`, and the stud's `name` |
| `POST /advance` | the instructor | `from_year`: 0 starts the game, and 10 finishes it |
| `POST /reveal` | the instructor, after the finish | |
| `POST /purchases` | a trainee | `bull` |
| `POST /trials` | a trainee | `bull`, `herd`, `daughters` |
| `POST /matings` | a trainee | `sire`, `dam` |
| `GET /catalog`, `/estimates`, `/trials`, `/matings` | its people | |
| `GET /bulls` | its people | `?stud` |
| `GET /records` | its people | `?sire`, `herd`, `from`, `limit` |
| `GET /sales` | its people | `?year` |
| `GET /kinship` | its people | `?sire`, `dam` |
| `GET /debrief` | its people, after the reveal | |

## What's proved, and what's tested

| Rule | Proved | Only tested |
|-|-|-|
| Only arrived records are used | Years pass one at a time. As each of years 2 to 10 begins, any bull but a founder gains exactly the daughters that were ordered for him three years before. Moving on a year never changes or removes a record. | That the first year has only the founders' daughters, and that the published estimates are those of the published records. |
| Each daughter counts once | The same, and that the estimator tallies each record once, under its own sire and herd. | The solving, against an exact solution of the same equations. |
| A herd's level doesn't matter | Adding the same amount to every record in one herd changes neither the ranking nor any bull's estimate. | |
| Close matings are refused | A trainee's mating is accepted only if its kinship is within the limit, which never changes. Parent and calf come to at least 0.25, and a half brother and sister by one sire to at least 0.125. | The exact coefficient, against the tabular method, and that the catalog's bulls have unrelated parents. |
| The truth stays hidden | Outside the simulation, only the debrief reads a true value, and there's no debrief until a game is revealed after its tenth year. | That only the instructor can reveal it. |
| Money and bulls | No bull changes owner, and no stud's cash goes below 0. A move charges its price to its own stud alone, and a refused one changes nothing. Farmers never buy fewer doses of a bull with a better estimate. | How many doses they buy, paying the studs for them, the yearly limits and the score. |
| Games are kept apart | A game's moves and animals are read only for someone who is in it. | That a trainee acts only for their own stud. Who may change which rows is also checked at every change. |

Who was misled, the simulated genetics, races and crashes are tested too. test/run.stet plays a
game of 30 studs and over 15,000 daughters on the built server.
