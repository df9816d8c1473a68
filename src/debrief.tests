import codec
import random
import sha256
import ./game { Lot, SaleMethod }
import ./sheets { Bid, Sheet }

// Plays ten years with three studs. `play_year` makes each year's moves.
fn played(
  seed: Int,
  play_year: fn(edit Game, World),
  sale: SaleMethod = :first_come,
) -> (Game, World) {
  var game = Game("Spring class", 0.0625, sale), rng = random.new(seed), world = World(edit rng)
  for name in ["A", "B", "C"] { _ = game.add_stud(name) }
  for year in 0..=10 {
    if year > 0 { play_year(edit game, world) }
    expect of_game(game, world) is none
    game.advance(year, edit world, edit rng)
  }

  expect of_game(game, world) is none
  game.reveal()
  (game, world)
}

fn revealed(game: Game, world: World) -> Debrief {
  of_game(game, world) else panic("it's revealed")
}

test "the true values are on the estimates' scale" {
  (game, world) = played(each(1..4), (_, _) => {})
  debrief = revealed(game, world)
  ranked = debrief.bulls.filter(bull => bull.estimated_merit is not none)
  expect ranked.size == 8 and ranked.sum(bull => bull.true_merit).abs() <= 4
  expect debrief.bulls.size == world.herdbook.bulls.size
  expect debrief.bulls.map(bull => -bull.true_merit).is_sorted()

  // A herd has about 40 records, so its estimate has a standard error of under 200 kg.
  for herd in debrief.herds { expect (herd.true_level - herd.estimated_level).abs() < 600 }
}

test "a score is cash plus the bulls who are truly above average, and equal scores share a rank" {
  (game, world) = played(1, (game, _) => { _ = game.buy(1, game.lots_on_sale()[0].bull) })
  debrief = revealed(game, world)
  merits = debrief.bulls.filter(bull => bull.stud == 1).map(bull => bull.true_merit)
  expect merits.size == 10 and merits.any(merit => merit < 0) and merits.any(merit => merit > 0)

  expect debrief.standings.map(standing => (standing.stud, standing.rank))
    == [(0, 1), (2, 1), (1, 3)]
  expect debrief.standings[0].score == 50_000
  expect debrief.standings[2].score
    == game.studs[1].cash + 15 * merits.filter(merit => merit > 0).sum()
}

test "the standings count each stud's misled choices" {
  (game, world) = played(1, (game, _) => {
    if game.year > 6 { return }  // The dearest lots would soon use up its cash.
    _ = game.buy(2, game.lots_on_sale().sorted_by(lot => -lot.price)[0].bull)
  })

  debrief = revealed(game, world)
  expect not debrief.misled.is_empty()
  for standing in debrief.standings {
    expect standing.times_misled == if standing.stud == 2 { debrief.misled.size } else { 0 }
  }

  for case in debrief.misled {
    expect debrief.bulls.any(
      bull => Int(bull.bull) == case.chosen.id and bull.true_merit == case.chosen.true_merit
    )
  }
}

// A debrief isn't saved, but is worked out from the saved game at each request. These figures are
// from a build that didn't compare pedigrees, and so listed this purchase as passing over bull 9.
test "a game that an earlier build revealed has the new list, and the same scores, herds and bulls" {
  (game, world) = played(12, (game, _) => if game.year == 1 { _ = game.buy(0, BullId(14)) })
  debrief = revealed(game, world)
  expect debrief.misled == []
  expect debrief.standings.map(row => (row.rank, row.stud, row.score, row.times_misled))
    == [(1, 1, 50_000, 0), (1, 2, 50_000, 0), (3, 0, 47_045, 0)]

  herds_and_bulls = json.encode(Debrief { ..debrief, standings: [] })
  expect codec.hex(sha256.sha256(herds_and_bulls))
    == "3b8e282d820cab4aba9c3bdaa2beeeb33344dd7a0147005a58846e6f11ccfef8"
}

test "a bull who was won is judged as if he'd been bought" {
  debriefs = SaleMethod.all.map(sale => {
    (game, world) = played(1, (game, _) => {
      if game.year > 6 { return }
      Lot { bull, price, .. } = game.lots_on_sale().sorted_by(lot => -lot.price)[0]
      match sale {
        :first_come => { _ = game.buy(2, bull) }
        :auction => game.bid(2, Sheet { budget: none, bids: [Bid { bull, amount: price }] })
      }
    }, sale)

    revealed(game, world)
  })

  expect not debriefs[0].misled.is_empty() and debriefs[0] == debriefs[1]
}

test "the debrief shows the final estimates beside the truth, with each daughter once" {
  (game, world) = played(each(1..4), (game, _) => {
    if game.year > 7 { return }
    bull = game.buy(game.year % 3, game.lots_on_sale()[0].bull).bull
    for step in 0..2 {
      _ = game.order_trial(game.year % 3, bull, Herd.all[game.year - step], 5 + step)
    }
  })

  (debrief, cows) = (revealed(game, world), world.herdbook.cows)
  ranking = estimate.rank_bulls(cows)
  base = estimate.mean(ranking.map(ranked => world.true_merit(:bull(ranked.bull))))
  expect ranking.size == 15 and debrief.bulls.sum(row => row.daughters) == cows.size
  for row in debrief.bulls {
    daughters = cows.filter(cow => cow.sire == row.bull)
    expect row == BullTruth {
      bull: row.bull,
      stud: game.owners.get(row.bull),
      true_merit: world.true_merit(:bull(row.bull)) - base,
      estimated_merit: ranking.first_where(ranked => ranked.bull == row.bull)?.merit,
      daughters: daughters.size,
      raw_average: estimate.average(daughters.map(cow => Int(cow.milk))),
      feeding: estimate.average(daughters.map(cow => world.true_feeding(cow.herd))),
    }
  }

  expect debrief.herds.map(row => row.herd) == Herd.all
  for row in debrief.herds {
    expect row.feeding == world.true_feeding(row.herd)
    expect row.true_level == 9000 + row.feeding + base
    expect row.estimated_level == estimate.herd_level(cows, ranking, row.herd)
  }

  for row in debrief.standings {
    expect row.name == game.studs[row.stud].name and row.cash == game.studs[row.stud].cash
    expect row.score == row.cash + row.bulls_worth
  }
}
