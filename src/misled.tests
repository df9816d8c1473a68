import ./misled_model as model
import ./sheets { Dollars }
import ./test_game { Play, started }

// An animal's milk, feeding, estimate and true merit, and the merits of its sire and dam's sire.
fn with_figures(id: Int, figures: [Int; 4], sire: Int = 0, dams_sire: Int = 0) -> Candidate {
  [milk, feeding, estimated, true_merit] = figures
  Candidate {
    shown: Showing { id, milk, feeding, estimate: estimated, true_merit },
    sire_merit: sire,
    dams_sire_merit: dams_sire,
  }
}

// The id of the animal that was passed over, if the choice is listed.
fn verdict(chosen: Candidate, others: [Candidate], total_feeding: Int = 0) -> Int? {
  wrongly_passed_over(chosen, others, total_feeding, _ => true)?.id
}

const lot_a = with_figures(8, [11_600, 1500, 1078, -20], sire: 224, dams_sire: 303)
const lot_b = with_figures(9, [9700, -800, 1473, 50], sire: -351, dams_sire: 303)

test "a choice is misled only if feeding made all of its lead, and it was really worse" {
  other = with_figures(1, [9000, 0, 0, 0])
  expect verdict(with_figures(2, [10_500, 1501, -1, -1]), [other]) == 1
  expect verdict(with_figures(2, [10_500, 1501, -1, 0]), [other]) is none   // It was no worse.
  expect verdict(with_figures(2, [10_500, 1500, -1, -1]), [other]) is none  // Fed alike, they tie.
  expect verdict(with_figures(2, [9000, 1501, -1, -1]), [other]) is none    // It had no lead.
  expect verdict(with_figures(2, [10_500, 1501, 0, -1]), [other]) is none   // The estimates tie.
  expect verdict(other, [other]) is none

  // An average herd isn't a well-fed one, however poor the other is.
  poorly_fed = with_figures(1, [9000, -2000, 0, 0])
  expect verdict(with_figures(2, [10_500, 0, -1, -1]), [poorly_fed]) is none
}

test "the highest estimate is the one passed over, then the lowest id, whatever the truth" {
  (f, g) = (with_figures(8, [10_900, 2000, -60, -50]), with_figures(9, [7200, -2000, 120, 150]))
  (estimated, true_merit, expected): (Int, Int, Int?) =
    each((55, -100, 9), (55, 300, 9), (120, -100, 9), (121, -100, none), (121, 300, 10))
  h = with_figures(10, [8000, -2000, estimated, true_merit])
  expect verdict(f, [f, g, h]) == expected and verdict(f, [h, g, f]) == expected
}

test "an animal that feeding didn't hide isn't the pick, however high its estimate" {
  (f, g) = (with_figures(8, [10_900, 2000, -60, -50]), with_figures(9, [7200, -2000, 120, 150]))
  expect verdict(f, [g, with_figures(10, [each(6900, 10_900), -2000, 500, each(-100, 300)])]) == 9
}

test "well fed means more than 100 kg above the herds' exact average" {
  (total, feeding, expected): (Int, Int, Int?) = each(
    (620, 78, none),
    (620, 177, none),
    (620, 178, 9),
    (-400, 50, none),
    (-400, 51, 9),
    (-900, -13, none),
    (-900, -12, 9),
  )
  (f, g) =
    (with_figures(8, [8900 + feeding, feeding, -60, -50]), with_figures(9, [7200, -2000, 120, 150]))
  expect verdict(f, [f, g], total) == expected
}

test "a lot is favored only if his sire and his dam's sire are both no worse" {
  (sire_merit, dams_sire_merit, expected): (Int, Int, Int?) =
    each((-351, 303, none), (223, 303, none), (224, 303, 9), (224, 302, none), (900, 302, none))
  expect verdict(lot_a, [Candidate { ..lot_b, sire_merit, dams_sire_merit }]) == expected
}

test "a lot with a worse pedigree neither hides a case nor makes one" {
  (true_merit, expected): (Int, Int?) = each((10, 10), (-20, none))
  lot_c = with_figures(10, [9000, -1400, 1300, true_merit], sire: 300, dams_sire: 303)
  expect verdict(lot_a, [lot_b, lot_c]) == expected
}

test "a cow is passed over only if her sire is no worse, and she's on offer" {
  d = with_figures(0, [13_000, 2000, 2023, 100], sire: 394)
  e = with_figures(1, [11_000, -300, 2306, 200], sire: 394)
  expect verdict(d, [e]) == 1
  expect verdict(d, [Candidate { ..e, sire_merit: -170 }]) is none
  expect wrongly_passed_over(d, [e], 0, id => id != 1) is none
}

// The rest of the tests play seeded games of these two studs.
const careful = 0
const hasty = 1

fn Play.listed(self, choice: Choice) -> List<Case> {
  cases(@game, @world, model.base).filter(case => case.choice == choice)
}

// Of the chosen animal and the one that was passed over, in each case.
fn ids_in(listed: [Case]) -> List<(Int, Int)> {
  listed.map(case => (case.chosen.id, case.passed_over.id))
}

fn Play.total_feeding(self) -> Int { Herd.all.sum(herd => @world.true_feeding(herd)) }

fn Play.herds_by_feeding(self) -> List<Herd> {
  Herd.all.sorted_by(herd => @world.true_feeding(herd))
}

fn Play.top_ranked(self) -> BullId { estimate.rank_bulls(@world.herdbook.cows)[0].bull }

// Hasty buys the worst lot and the best. It tests the first in the best-fed herd, and the second in
// the poorest.
fn Play.test_unfairly(edit self) -> (BullId, BullId) {
  lots = @game.lots_on_sale().sorted_by(lot => @world.true_merit(:bull(lot.bull)))
  (worse, better, herds) = (lots[0].bull, lots[9].bull, @herds_by_feeding())
  for (bull, herd) in [(worse, herds[7]), (better, herds[0])] {
    _ = @game.buy(hasty, bull)
    _ = @game.order_trial(hasty, bull, herd, 50)
  }

  (worse, better)
}

// Careful buys these bulls and tests them in year 1, and mates bull 8 in year 4. Each trial is a
// bull, a herd's place from the poorest up, and a number of daughters.
fn mated_after(seed: Int, trials: [(Int, Int, Int)]) -> Play {
  var play = started(seed: seed)
  for (id, place, daughters) in trials {
    if not play.game.owners.has(BullId(id)) { _ = play.game.buy(careful, BullId(id)) }
    _ = play.game.order_trial(careful, BullId(id), play.herds_by_feeding()[place], daughters)
  }

  play.advance_to(4)
  _ = play.mate(careful, BullId(8), CowId(0))
  play
}

// Seed 61 makes bull 9 better than bull 8, both in truth and by his estimate. It also gives bull 10
// a lucky daughter, who leads both families once feeding is taken out.
fn with_a_misleading_sire() -> Play {
  mated_after(seed: 61, trials: [(8, 7, 45), (9, 0, 45), (10, 0, 1)])
}

// Careful's sheet, after the hammer. With seed 33, bull 11 asks $5,092, and misleads whoever takes
// him over bull 13, who asks $3,513. No other lot has a higher estimate. Hasty bids $7,000 for 13,
// and can't pay.
fn after_bidding(budget: Dollars, bids: [(Int, Int)]) -> Play {
  var play = started(seed: 33, sale: :auction)
  play.bid(careful, bids, budget)
  play.bid(hasty, [(13, 7000)], budget: 0)
  play.hammer()
  play
}

test "a worse sire who was tested in the best herd misleads, once his records have arrived" {
  var play = started(seed: 1)
  (worse, better) = play.test_unfairly()
  for year in [3, 4] {
    play.advance_to(year)
    for dam, sire in [worse, better] { _ = play.mate(hasty, sire, CowId(dam)) }
  }

  sires = play.listed(:sire)
  expect sires.map(case => (case.stud, case.year, case.chosen.id)) == [(hasty, 4, Int(worse))]
  expect sires[0].passed_over.id == Int(better)
  expect sires[0].chosen.feeding == play.world.true_feeding(play.herds_by_feeding()[7])
}

test "a sire who led the published ranking doesn't mislead, though his herd was well fed" {
  var play = started(seed: 14)
  (lots, herds) = (play.game.lots_on_sale(), play.herds_by_feeding())
  (proven, lucky) =
    (play.game.buy(careful, lots[0].bull).bull, play.game.buy(careful, lots[1].bull).bull)
  _ = play.game.order_trial(careful, proven, herds[7], 80)
  _ = play.game.order_trial(careful, lucky, herds[0], 1)
  play.advance_to(4)

  // With seed 14, the other's one daughter did well for her herd, and he's truly better. Nobody
  // could know that.
  book = play.world.herdbook
  [first, second] = model.proven_bulls(play, careful) else panic("both have daughters")
  expect first.fair_milk() < second.fair_milk() and first.true_merit < second.true_merit
  ranking = estimate.rank_bulls(book.cows).map(ranked => ranked.bull)
  expect ranking.filter(bull => play.game.owners.has(bull)) == [proven, lucky]

  _ = play.mate(careful, proven, CowId(0))
  expect play.listed(:sire) == []
}

test "a sire isn't set beside a bull that the kinship limit ruled out" {
  (limit, alternatives): (kinship.Coefficient, Int) = each((0.25, 1), (0.249999, 0))
  var play = started(seed: 1, kinship_limit: limit)
  (worse, better) = play.test_unfairly()
  play.advance_to(4)

  // The better bull could only have been put to his own dam, at a kinship of 0.25.
  _ = play.mate(hasty, worse, play.world.herdbook.parents(better).dam)
  expect play.listed(:sire).size == alternatives
}

test "a third bull's one lucky daughter doesn't hide a misleading sire" {
  play = with_a_misleading_sire()
  [chosen, better, lucky] = model.proven_bulls(play, careful) else panic("all three have daughters")
  expect chosen.fair_milk() < better.fair_milk() < lucky.fair_milk()
  expect better.estimate > max(chosen.estimate, lucky.estimate)
  expect better.true_merit > chosen.true_merit
  expect ids_in(play.listed(:sire)) == [(8, 9)]
}

test "each mating is a choice of its own, even of the same sire in the same year" {
  var play = with_a_misleading_sire()
  _ = play.mate(careful, BullId(8), CowId(1))
  expect ids_in(play.listed(:sire)) == [(8, 9), (8, 9)]
}

test "a sire who was tested equally in all eight herds isn't well fed, though they average over 100" {
  // With seed 17, the herds' feeding averages 145 kg.
  play =
    mated_after(seed: 17, trials: List.filled_by(8, place => (8, Int(place), 6)) + [(9, 0, 48)])
  [even, other] = model.proven_bulls(play, careful) else panic("both have daughters")
  expect even.feeding == 145
  expect play.listed(:sire) == []

  // The same figures would be listed had the herds averaged 0.
  expect verdict(Candidate { shown: even }, [Candidate { shown: other }], total_feeding: 0) == 9
}

test "buying the best son of the top-ranked sire isn't being misled" {
  var play = started(seed: 12)
  sons =
    play.game.lots.filter(lot => play.world.herdbook.parents(lot.bull).sire == play.top_ranked())
  best = sons.max_by(lot => model.shown_lot(play, lot).estimate) else panic("he has a son on sale")
  _ = play.game.buy(careful, best.bull)
  expect play.listed(:purchase) == []

  // With seed 12, only his worse pedigree keeps bull 9 from being the one passed over.
  (chosen, rival) = (model.shown_lot(play, best), model.shown_lot(play, play.game.lots[1]))
  expect verdict(Candidate { shown: chosen }, [Candidate { shown: rival }], play.total_feeding())
    == 9
}

test "mating the top-ranked bull's best daughter isn't being misled, even if he's later overtaken" {
  var play = started(seed: 66)
  (book, top) = (play.world.herdbook, play.top_ranked())
  daughters = model.shown_cows(play).filter(cow => book.cows[cow.id].sire == top)
  best = daughters.max_by(cow => cow.estimate) else panic("he has daughters")
  _ = play.game.buy(careful, BullId(8))
  _ = play.mate(careful, BullId(8), CowId(best.id))
  expect play.listed(:dam) == []

  // With seed 66, cow 36 is a better cow in a poor herd. Only her sire's lower merit keeps her from
  // being the one passed over.
  rival = model.shown_cows(play)[36]
  expect verdict(Candidate { shown: best }, [Candidate { shown: rival }], play.total_feeding())
    == rival.id

  // By the end her sire is ranked above the other, which the trainee couldn't know.
  play.finish(_ => {})
  ranking = estimate.rank_bulls(play.world.herdbook.cows).map(ranked => ranked.bull)
  expect ranking.last_where(bull => bull == top or bull == book.cows[rival.id].sire) == top
  expect play.listed(:dam) == []
}

test "a cow that somebody mated that year wasn't passed over" {
  var play = started(seed: 1)
  for stud in 0..2 { _ = play.game.buy(stud, BullId(8 + stud)) }
  dam = model.shown_cows(play).max_by(cow => cow.feeding - cow.estimate)
    else panic("there are cows")
  _ = play.mate(careful, BullId(8), CowId(dam.id))
  [(_, other)] = ids_in(play.listed(:dam)) else panic("she's a poor cow in a well-fed herd")

  year = each(1, 2)
  play.advance_to(year)
  _ = play.mate(hasty, BullId(9), CowId(other))
  expect ids_in(play.listed(:dam)).has((dam.id, other)) == (year == 2)
}

test "a bull who was won isn't set beside a lot that his stud bid more for" {
  play = after_bidding(5092, [(11, 5092), (13, each(5093, 6000))])
  expect play.outcomes(careful) == [:won, :over_budget]
  expect play.listed(:purchase) == []
}

test "he is set beside one that it bid less for, whatever a rival bid" {
  play = after_bidding(6000, [(11, 6000), (13, 3513)])
  expect play.outcomes(careful) == [:won, :over_budget]
  expect ids_in(play.listed(:purchase)) == [(11, 13)]
}

test "a purchase after the hammer is set beside any unsold lot" {
  bids: List<(Int, Int)> = each([(13, 6000)], [(13, 6000), (11, 5100)])
  var play = after_bidding(5092, bids)
  expect play.outcomes(careful).all(outcome => outcome is :over_budget)
  _ = play.game.buy(careful, BullId(11))
  expect ids_in(play.listed(:purchase)) == [(11, 13)]
}
