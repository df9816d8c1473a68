import codec
import sha256
import ./game { Lot, SaleMethod }
import ./test_game { enrolled, Play, started }

// Plays the game to its end and reveals it. There has to be no debrief until then.
fn Play.debrief_after(edit self, make_moves: fn(edit Play)) -> Debrief {
  @finish(now => {
    make_moves(edit now)
    expect of_game(now.game, now.world) is none
  })

  expect of_game(@game, @world) is none
  @game.reveal()
  of_game(@game, @world) else panic("it's revealed")
}

test "there's no debrief before the start" {
  play = enrolled(sale: each(SaleMethod.all))
  expect of_game(play.game, play.world) is none
}

test "the true values are on the estimates' scale" {
  var play = started(studs: 3, seed: each(1..4))
  debrief = play.debrief_after(_ => {})
  ranked = debrief.bulls.filter(bull => bull.estimated_merit is not none)
  expect ranked.size == 8 and ranked.sum(bull => bull.true_merit).abs() <= 4
  expect debrief.bulls.size == play.world.herdbook.bulls.size
  expect debrief.bulls.map(bull => -bull.true_merit).is_sorted()

  // A herd has about 40 records, so its estimate has a standard error of under 200 kg.
  for herd in debrief.herds { expect (herd.true_level - herd.estimated_level).abs() < 600 }
}

test "a score is cash plus the bulls who are truly above average, and equal scores share a rank" {
  var play = started(studs: 3, seed: 1)
  debrief = play.debrief_after(now => { _ = now.game.buy(1, now.game.lots_on_sale()[0].bull) })
  merits = debrief.bulls.filter(bull => bull.stud == 1).map(bull => bull.true_merit)
  expect merits.size == 10 and merits.any(merit => merit < 0) and merits.any(merit => merit > 0)

  expect debrief.standings.map(standing => (standing.stud, standing.rank))
    == [(0, 1), (2, 1), (1, 3)]
  expect debrief.standings[0].score == 50_000
  expect debrief.standings[2].score
    == play.game.studs[1].cash + 15 * merits.filter(merit => merit > 0).sum()
}

test "the standings count each stud's misled choices" {
  var play = started(studs: 3, seed: 1)
  debrief = play.debrief_after(now => {
    if now.game.year > 6 { return }  // The dearest lots would soon use up its cash.
    _ = now.game.buy(2, now.game.lots_on_sale().sorted_by(lot => -lot.price)[0].bull)
  })

  expect not debrief.misled.is_empty()
  for standing in debrief.standings {
    expect standing.times_misled == if standing.stud == 2 { debrief.misled.size } else { 0 }
  }

  for case in debrief.misled {
    expect debrief.bulls.any(
      bull => Int(bull.bull) == case.chosen.id and bull.true_merit == case.chosen.true_merit
    )
  }
}

// A debrief isn't saved, but is worked out at each request. So a change that moves these figures
// would also move those of games that are already over. Bull 14 is the top-ranked sire's best son.
test "a seeded game's scores, herds and bulls stay exactly as they've always been" {
  var play = started(studs: 3, seed: 12)
  _ = play.game.buy(0, BullId(14))
  debrief = play.debrief_after(_ => {})
  expect debrief.misled == []
  expect debrief.standings.map(row => (row.rank, row.stud, row.score, row.times_misled))
    == [(1, 1, 50_000, 0), (1, 2, 50_000, 0), (3, 0, 47_045, 0)]

  herds_and_bulls = json.encode(Debrief { ..debrief, standings: [] })
  expect codec.hex(sha256.sha256(herds_and_bulls))
    == "3b8e282d820cab4aba9c3bdaa2beeeb33344dd7a0147005a58846e6f11ccfef8"
}

test "a bull who was won is judged as if he'd been bought" {
  debriefs = SaleMethod.all.map(sale => {
    var play = started(studs: 3, seed: 1, sale: sale)
    play.debrief_after(now => {
      if now.game.year > 6 { return }
      Lot { bull, price, .. } = now.game.lots_on_sale().sorted_by(lot => -lot.price)[0]
      match sale {
        :first_come => { _ = now.game.buy(2, bull) }
        :auction => now.bid(2, [(Int(bull), price)])
      }
    })
  })

  expect not debriefs[0].misled.is_empty() and debriefs[0] == debriefs[1]
}

test "the debrief shows the final estimates beside the truth, with each daughter once" {
  var play = started(studs: 3, seed: each(1..4))
  debrief = play.debrief_after(now => {
    if now.game.year > 7 { return }
    bull = now.game.buy(now.game.year % 3, now.game.lots_on_sale()[0].bull).bull
    for step in 0..2 {
      _ = now.game.order_trial(now.game.year % 3, bull, Herd.all[now.game.year - step], 5 + step)
    }
  })

  Play { game, world, .. } = play
  cows = world.herdbook.cows
  ranking = estimate.rank_bulls(cows)
  base = estimate.mean(ranking.map(ranked => world.true_merit(:bull(ranked.bull))))
  expect ranking.size == 15 and debrief.bulls.sum(row => row.daughters) == cows.size
  for row in debrief.bulls {
    daughters = cows.filter(cow => cow.sire == row.bull)
    expect row == BullTruth {
      bull: row.bull,
      stud: game.owners.get(row.bull),
      true_merit: world.true_merit(:bull(row.bull)) - base,
      estimated_merit: ranking.first_where(ranked => ranked.bull == row.bull)?.merit,
      daughters: daughters.size,
      raw_average: estimate.average(daughters.map(cow => Int(cow.milk))),
      feeding: estimate.average(daughters.map(cow => world.true_feeding(cow.herd))),
    }
  }

  expect debrief.herds.map(row => row.herd) == Herd.all
  for row in debrief.herds {
    expect row.feeding == world.true_feeding(row.herd)
    expect row.true_level == 9000 + row.feeding + base
    expect row.estimated_level == estimate.herd_level(cows, ranking, row.herd)
  }

  for row in debrief.standings {
    expect row.name == game.studs[row.stud].name and row.cash == game.studs[row.stud].cash
    expect row.score == row.cash + row.bulls_worth
  }
}
