import random
import ./herdbook { Herd }

test "a choice is misled only if feeding made all of its lead, and it was really worse" {
  field = Showing { milk: 9000, feeding: 0, true_merit: 0 }
  flattered = Showing { milk: 10_500, feeding: 1500, true_merit: -1 }
  expect is_misleading(flattered, field)
  expect not is_misleading(Showing { ..flattered, true_merit: 0 }, field)  // lucky
  expect not is_misleading(Showing { ..flattered, feeding: 1499 }, field)  // unlucky
  expect not is_misleading(Showing { ..flattered, milk: 9000 }, field)     // It never looked good.
  expect not is_misleading(field, field)
}

type Play { game: Game, world: World, rng: random.Rng }

fn started(seed: Int) -> Play {
  var game = Game("Spring class", 1), rng = random.new(seed), world = World(edit rng)
  for name in ["Careful", "Hasty"] { _ = game.add_stud(name) }
  game.advance(0, edit world, edit rng)
  Play { game, world, rng }
}

fn Play.advance_to(edit self, year: Int) {
  for from in @game.year..year { @game.advance(from, edit @world, edit @rng) }
}

fn Play.herds_by_feeding(self) -> List<Herd> {
  Herd.all.sorted_by(herd => @world.true_feeding(herd))
}

fn Play.dam_of(self, lot: Lot) -> Cow { @world.herdbook.cow(@world.herdbook.parents(lot.bull).dam) }

test "buying from the best-fed herds misleads, and buying from the worst never does" {
  var found = List<Case>()
  for seed in 0..10 {
    var play = started(seed)
    for year in 1..=8 {
      play.advance_to(year)
      lots =
        play.game.lots_on_sale().sorted_by(lot => play.world.true_feeding(play.dam_of(lot).herd))
      _ = play.game.buy(0, lots[0].bull)
      _ = play.game.buy(1, lots[9].bull)
    }

    for case in cases(play.game, play.world, 0) {
      lot = play.game.lots.first_where(lot => Int(lot.bull) == case.animal) else panic("it's a lot")
      expect case.choice is :purchase and case.stud == 1 and case.year == lot.year
      expect case.chosen.milk == play.dam_of(lot).milk
      expect case.chosen.true_merit == play.world.true_merit(:bull(lot.bull))
      found.push(case)
    }
  }

  expect found.size >= 10  // About a quarter of the 80 should be.
}

test "a worse sire who was tested in the best herd misleads, once his records have arrived" {
  var play = started(1)
  lots = play.game.lots_on_sale().sorted_by(lot => play.world.true_merit(:bull(lot.bull)))
  (worse, better, herds) = (lots[0].bull, lots[9].bull, play.herds_by_feeding())
  for (bull, herd) in [(worse, herds[7]), (better, herds[0])] {
    _ = play.game.buy(1, bull)
    _ = play.game.order_trial(1, bull, herd, 50)
  }

  for year in [3, 4] {
    play.advance_to(year)
    for dam, sire in [worse, better] {
      _ = play.game.mate(1, sire, CowId(dam), play.world.herdbook)
    }
  }

  sires = cases(play.game, play.world, 0).filter(case => case.choice is :sire)
  expect sires.map(case => (case.stud, case.year, case.animal)) == [(1, 4, Int(worse))]
  expect sires[0].chosen.feeding == play.world.true_feeding(herds[7])
}

test "a poor cow with a good record from the best herd misleads" {
  var play = started(1)
  (book, best_fed) = (play.world.herdbook, play.herds_by_feeding()[7])
  dam = List.filled_by(book.cows.size, at => CowId(at)).first_where(id => {
    book.cow(id).herd == best_fed
      and 9500 < book.cow(id).milk < 10_300
      and play.world.true_merit(:cow(id)) < -200
  }) else panic("this seed has such a cow")

  sire = play.game.buy(0, play.game.lots[0].bull).bull
  _ = play.game.mate(0, sire, dam, book)
  dams = cases(play.game, play.world, 0).filter(case => case.choice is :dam)
  expect dams.map(case => (case.stud, case.year, case.animal)) == [(0, 1, Int(dam))]
}
