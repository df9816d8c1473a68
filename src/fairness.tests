// Bots play many games, and their debriefs are checked, mostly against misled_model.tests. The
// tests of single choices are in misled.tests, whose helpers these share.
import ./misled_model as model
import ./sheets { Bid, Sheet }
import ./test_game { Play, started }

fn Play.fair_milk(self, cow: Cow) -> Int { cow.milk - @world.true_feeding(cow.herd) }

fn Play.mate_first_allowed(edit self, stud: StudId, sire: BullId, cows: [Showing]) {
  for cow in cows {
    _ = @mate(stud, sire, CowId(cow.id)) catch refusal {
      if refusal is :not_enough_cash { return }
      continue
    }

    return
  }
}

// Careful takes the cow that's best once feeding is taken out, so Hasty can't have her. Hasty goes
// by raw records, of bulls that were tested in very different herds.
fn Play.move_in_character(edit self) {
  year = @game.year
  if year <= 2 {
    (lots, herds) = (@game.lots_on_sale().sorted_by(lot => lot.price), @herds_by_feeding())
    _ = @game.buy(careful, lots[0].bull)
    _ = @game.order_trial(careful, lots[0].bull, herds[year], 4)
    for at, lot in [lots[1], lots[2], lots[if year == 1 { 9 } else { 3 }]] {
      _ = @game.buy(hasty, lot.bull)
      _ = @game.order_trial(hasty, lot.bull, herds[8 - 3 * at - year], 4)
    }
  }

  cows = model.shown_cows(self)
  own = @game.owners.filter_map((bull, owner) => if owner == careful { bull } else { none })
  @mate_first_allowed(careful, own[0], cows.sorted_by(cow => cow.feeding - cow.milk))
  if model.proven_bulls(self, hasty).max_by(bull => bull.milk) is some(sire) {
    @mate_first_allowed(hasty, BullId(sire.id), cows.sorted_by(cow => -cow.milk))
  }
}

// Each stud buys any bulls, tests them unevenly, and mates any of its own to any cow.
fn Play.move_at_random(edit self) {
  for stud in 0..2 {
    for _ in 0..if @game.year <= 2 { 2 } else { 0 } {
      unsold = @game.lots_on_sale().filter(lot => not @game.owners.has(lot.bull))
      bull = @game.buy(stud, unsold[@rng.below(unsold.size)].bull).bull
      _ = @game.order_trial(stud, bull, Herd.all[@rng.below(8)], 1 + @rng.below(4).pow(2))
    }

    own = @game.owners.keys().filter(bull => @game.owners.get(bull) == stud)
    (sire, dam) = (own[@rng.below(own.size)], CowId(@rng.below(@world.herdbook.cows.size)))
    _ = @mate(stud, sire, dam) catch refusal {
      expect refusal is :too_closely_related | :already_in_calf | :not_enough_cash
    }
  }
}

// How much a trainee makes of an animal's estimate, its sire's merit and its dam's sire's.
type Weights = [u8; 3]

// Is lowest for the animal that they like best. The estimate settles a tie.
fn preference(weights: Weights, estimated: Int, pedigree: [Int]) -> (Int, Int) {
  var index = weights[0] * estimated
  for at, merit in pedigree { index += weights[at + 1] * merit }
  (-index, -estimated)
}

// Both studs go by the year's estimates alone, and test their bulls unevenly, in any herd.
fn Play.follow_estimates(edit self, weights: Weights) {
  (ranking, merits) = (estimate.rank_bulls(@world.herdbook.cows), model.merits_of(self))
  best_cows = model.shown_cows(self).sorted_by(cow => {
    preference(weights, cow.estimate, model.pedigree(self, :dam, cow.id, merits))
  })

  best_lots = @game.lots_on_sale().map(lot => model.shown_lot(self, lot)).sorted_by(lot => {
    preference(weights, lot.estimate, model.pedigree(self, :purchase, lot.id, merits))
  })

  for stud in 0..2 {
    if @game.year <= 2 {
      for lot in best_lots[2 * stud..2 * stud + 2] {
        bull = @game.buy(stud, BullId(lot.id)).bull
        _ = @game.order_trial(stud, bull, Herd.all[@rng.below(8)], 1 + @rng.below(5).pow(2))
      }
    }

    if ranking.first_where(ranked => @game.owners.get(ranked.bull) == stud) is some(sire) {
      @mate_first_allowed(stud, sire.bull, best_cows)
    }
  }
}

test "buying by raw records often misleads, and allowing for the herd never does" {
  var found = 0
  for seed in 0..10 {
    var play = started(seed: seed)
    for year in 1..=8 {
      play.advance_to(year)
      lots = play.game.lots_on_sale()
      fairly_best = lots.sorted_by(lot => play.fair_milk(model.dam_of(play, lot)))[9].bull
      best_looking = lots
        .filter(lot => lot.bull != fairly_best)
        .sorted_by(lot => model.dam_of(play, lot).milk)[8].bull
      _ = play.game.buy(careful, fairly_best)
      _ = play.game.buy(hasty, best_looking)
    }

    for case in cases(play.game, play.world, 0) {
      expect case.choice is :purchase and case.stud == hasty
      expect not play.game.owners.has(BullId(case.passed_over.id))
      for shown in [case.chosen, case.passed_over] {
        lot = play.game.lots.first_where(lot => Int(lot.bull) == shown.id) else panic("it's a lot")
        expect lot.year == case.year and shown.milk == model.dam_of(play, lot).milk
        expect shown.true_merit == play.world.true_merit(:bull(lot.bull))
      }

      found += 1
    }
  }

  expect found >= 16  // a fifth of Hasty's 80 purchases
}

test "a misleading dam is set beside the best cow that could have been used instead" {
  var found = 0
  for seed in 0..20 {
    var play = started(seed: seed, kinship_limit: 0)
    (book, sire) = (play.world.herdbook, play.game.buy(hasty, play.game.lots[0].bull).bull)
    unrelated = List
      .filled_by(book.cows.size, at => CowId(at))
      .filter(id => kinship.of_mates(book, sire, id) == 0)
    (levels, merits) = (model.herd_levels(book.cows), model.merits_of(play))
    dam = unrelated.max_by(id => book.cow(id).milk) else panic("most cows are unrelated")
    best = unrelated
        .filter(id => id == dam or play.fair_milk(book.cow(id)) > play.fair_milk(book.cow(dam)))
        .filter(
          id => model.pedigree(play, :dam, Int(id), merits)
            >= model.pedigree(play, :dam, Int(dam), merits)
        )
        .max_by(id => book.cow(id).milk - levels[Int(book.cow(id).herd)])
      else panic("the dam is among them")
    _ = play.mate(hasty, sire, dam)
    play.advance_to(5)  // Later records make no difference.

    dams = play.listed(:dam)
    was_worse = play.world.true_merit(:cow(dam)) < play.world.true_merit(:cow(best))
    expected: List<(Int, Int)> = if was_worse { [(Int(dam), Int(best))] } else { [] }
    expect ids_in(dams) == expected
    found += dams.size
  }

  expect found > 0
}

test "the debrief agrees with a plain version that judges each year as it ends" {
  var seen = List<Case>()
  limit: kinship.Coefficient = each(0, 0.0625, 1)
  for seed in 0..8 {
    var play = started(seed: seed, kinship_limit: limit), expected = List<Case>()
    for year in 1..=10 {
      play.move_in_character()
      expected += model.misled_this_year(play)
      play.advance()
    }

    expect cases(play.game, play.world, model.base) == expected
    seen += expected
  }

  for choice in Choice.all { expect seen.any(case => case.choice == choice) }
}

test "whatever the studs choose, just the choices that meet the rule are listed" (seed: u32) {
  var play = started(seed: seed, kinship_limit: each(0, 1)), expected = List<Case>()
  for year in 1..=7 {
    play.move_at_random()
    expected += model.misled_this_year(play)
    play.advance()
  }

  expect cases(play.game, play.world, model.base) == expected
}

test "whatever the studs bid, just the purchases that meet the rule are listed" (seed: u32) {
  var play = started(seed: seed, sale: :auction), expected = List<Case>()
  for year in 1..=3 {
    for stud in 0..2 {
      // Whole thousands, so that some amounts are equal. Most are over the budget, so any lot may
      // win.
      bids = play.game.lots_on_sale().map(lot => {
        Bid { bull: lot.bull, amount: max(lot.price, 1000 * play.rng.between(6, 12)) }
      })

      play.game.bid(stud, Sheet { budget: 6000, bids: bids.first_items(play.rng.between(5, 10)) })
    }

    play.hammer()
    unsold = play.game.lots_on_sale().filter(lot => not play.game.owners.has(lot.bull))
    _ = play.game.buy(careful, unsold[0].bull)
    expected += model.misled_this_year(play)
    play.advance()
  }

  expect cases(play.game, play.world, model.base) == expected
}

// The estimates are the same however the herds are fed, so feeding can't mislead through them.
test "nobody who goes by the published estimates is named as misled" (seed: u32, drawn: Weights) {
  weights: Weights = each([1, 0, 0], [0, 1, 0], [0, 0, 1], drawn)
  var play = started(seed: seed, kinship_limit: each(0.0625, 1))
  for year in 1..=10 {
    play.follow_estimates(weights)
    play.advance()
  }

  expect play.game.matings.size >= 4
  expect cases(play.game, play.world, model.base) == []
}
