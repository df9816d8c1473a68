// What the instructor reveals at the end. The true values can be read only through `of_game`.
import json { Json }
import ./estimate { Estimate }
import ./game { Game, StudId }
import ./herdbook { BullId, Herd }
import ./misled
import ./world { breed_average, World }

// A stud's bulls count toward its score at this much for each kg of true merit above average. So
// it's still worth buying and breeding when it's too late to test.
const worth_per_kg = 15

pub data Debrief {
  standings: List<Standing>,
  misled: List<misled.Case>,
  herds: List<HerdTruth>,
  bulls: List<BullTruth>,
}

pub Debrief is Json

pub data Standing {
  rank: Int,
  stud: StudId,
  name: Text,
  cash: Int,
  bulls_worth: Int,
  score: Int,
  times_misled: Int,
}

pub data HerdTruth { herd: Herd, feeding: Int, true_level: Int, estimated_level: Int }

// A bull without daughters has only a true merit. `feeding` is the average of his daughters' herds.
pub data BullTruth {
  bull: BullId,
  stud: StudId?,
  true_merit: Int,
  estimated_merit: Int?,
  daughters: Int,
  raw_average: Int?,
  feeding: Int?,
}

pub BullTruth is Json { writes_null = true }

// Returns none until the instructor has revealed the game.
pub fn of_game(game: Game, world: World) -> Debrief? {
  claim (result is not none) == (game.phase is :revealed)
  claim if result is not none { game.year == 10 }

  if game.phase is not :revealed { return none }

  // Estimates compare a bull with the average ranked bull, so the true values do too.
  ranking = estimate.rank_bulls(world.herdbook.cows)
  base = estimate.mean(ranking.map(ranked => world.true_merit(:bull(ranked.bull))))
  bulls = true_bulls(game, world, ranking, base)
  cases = misled.cases(game, world, base)
  Debrief {
    standings: standings(game, bulls, cases),
    misled: cases,
    herds: true_herds(world, ranking, base),
    bulls,
  }
}

fn true_herds(world: World, ranking: [Estimate], base: Int) -> List<HerdTruth> {
  levels = estimate.herd_levels(world.herdbook.cows, ranking)
  Herd.all.map(herd => {
    (feeding, estimated_level) = (world.true_feeding(herd), levels[Int(herd)])
    HerdTruth { herd, feeding, true_level: breed_average + feeding + base, estimated_level }
  })
}

// The truly best come first.
fn true_bulls(game: Game, world: World, ranking: [Estimate], base: Int) -> List<BullTruth> {
  estimates = estimate.merits_by_bull(ranking)
  families = world.herdbook.cows.group_by(cow => cow.sire)
  bulls = List.filled_by(world.herdbook.bulls.size, at => {
    bull = BullId(at)
    family = families.get(bull)
    BullTruth {
      bull,
      stud: game.owners.get(bull),
      true_merit: world.true_merit(:bull(bull)) - base,
      estimated_merit: estimates.get(bull),
      daughters: family?.size else 0,
      raw_average: family.map(daughters => estimate.average_milk(daughters)),
      feeding: family.map(daughters => world.average_feeding(daughters)),
    }
  })

  bulls.sorted_by(bull => -bull.true_merit)
}

// The winner comes first. Equal scores share a rank.
fn standings(game: Game, bulls: [BullTruth], cases: [misled.Case]) -> List<Standing> {
  worths = List.filled_by(game.studs.size, stud => {
    worth_per_kg * bulls.filter(bull => bull.stud == stud).sum(bull => max(bull.true_merit, 0))
  })

  scores = List.filled_by(game.studs.size, stud => game.studs[stud].cash + worths[stud])
  rows = List.filled_by(game.studs.size, stud => Standing {
    rank: 1 + scores.count(score => score > scores[stud]),
    stud,
    name: game.studs[stud].name,
    cash: game.studs[stud].cash,
    bulls_worth: worths[stud],
    score: scores[stud],
    times_misled: cases.count(case => case.stud == stud),
  })

  rows.sorted_by(standing => standing.rank)
}
