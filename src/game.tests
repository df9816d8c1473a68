import ./test_game { enrolled, Play, started }

// Buys the first unsold bull.
fn Play.buy(edit self, stud: StudId) -> BullId {
  lot = @game.lots_on_sale().first_where(lot => not @game.owners.has(lot.bull))
    else panic("sold out")
  @game.buy(stud, lot.bull).bull
}

fn Play.records_of(self, bull: BullId) -> List<(Herd, Int)> {
  @world.herdbook.cows.filter(cow => cow.sire == bull).map(cow => (cow.herd, Int(cow.recorded)))
}

fn Play.daughter_of(self, sire: BullId) -> CowId {
  CowId(@world.herdbook.cows.find_where(cow => cow.sire == sire) else panic("he has a daughter"))
}

test "a game has room for 30 studs, until it starts" {
  var full = enrolled(studs: 30), begun = enrolled(studs: 1)
  expect full.game.add_stud("One more") fails :game_is_full
  begun.advance()
  expect begun.game.add_stud("Late") fails :already_started
}

test "a game needs a stud, and lasts ten years" {
  var empty = enrolled(studs: 0), play = enrolled(studs: 1)
  expect empty.advance() fails :no_studs
  play.advance(10)
  expect play.game.year == 10 and play.game.phase is :playing
  play.advance()
  expect play.game.year == 10 and play.game.phase is :finished
  expect play.game.lots_on_sale().is_empty()
  expect play.advance() fails :not_playing
}

test "each year has a new catalog, bred from unrelated parents" (seed: u8) {
  var play = enrolled(studs: 2, seed: seed, kinship_limit: 0)
  for year in 1..=10 {
    play.advance()
    expect play.game.lots_on_sale().size == 10
    book = play.world.herdbook
    expect book.cows.all(cow => Int(cow.sire) < 8 and cow.recorded <= year)
    for lot in play.game.lots_on_sale() {
      Parents { sire, dam } = book.parents(lot.bull)
      expect book.bull(lot.bull).born == year - 1 and kinship.of_mates(book, sire, dam) == 0
    }
  }
}

expect asking_price(9000) == 3000 and asking_price(11_500) == 5500 and asking_price(0) == 500

test "a bull is sold once, at his price, in his own year" {
  var play = started(studs: 2)
  [sold, unsold, ..] = play.game.lots_on_sale() else panic("there are ten lots")
  expect play.game.buy(1, sold.bull) == sold
  expect play.game.studs.map(stud => stud.cash) == [50_000, 50_000 - sold.price]
  expect play.game.buy(each(0, 1), sold.bull) fails :already_sold
  expect play.game.buy(0, BullId(0)) fails :not_on_sale
  play.advance()
  expect play.game.buy(0, unsold.bull) fails :not_on_sale
}

test "a stud buys up to three bulls a year" {
  var play = started(studs: 2)
  for _ in 0..3 { _ = play.buy(0) }
  expect play.buy(0) fails :too_many_purchases
  _ = play.buy(1)
  play.advance()
  _ = play.buy(0)
}

test "a stud can spend its last dollar, and no more" {
  var play = started(studs: 1)
  lot = play.game.lots_on_sale()[0]
  play.game.studs[0].cash = lot.price - 1
  expect play.game.buy(0, lot.bull) fails :not_enough_cash
  play.game.studs[0].cash = lot.price
  _ = play.game.buy(0, lot.bull)
  expect play.game.studs[0].cash == 0
}

test "nothing is sold once the game is over" {
  var play = started(studs: 1)
  play.advance(10)
  expect play.game.buy(0, play.game.lots[play.game.lots.size - 1].bull) fails :not_playing
}

test "records arrive three years after their trial, and only then" {
  var play = started(studs: 1)
  bull = play.buy(0)
  _ = play.game.order_trial(0, bull, :foxhollow, 2)
  play.advance()
  _ = play.game.order_trial(0, bull, :ashdown, 1)
  play.advance()
  expect play.game.year == 3 and play.records_of(bull).is_empty()
  play.advance()
  expect play.records_of(bull) == [(:foxhollow, 4), (:foxhollow, 4)]
  play.advance(7)
  expect play.records_of(bull) == [(:foxhollow, 4), (:foxhollow, 4), (:ashdown, 5)]
}

test "a stud tests only its own bulls, on up to 100 daughters a year" {
  var play = started(studs: 2)
  (mine, theirs) = (play.buy(0), play.buy(1))
  expect play.game.order_trial(
    0,
    each(theirs, BullId(0), BullId(999)),
    :ashdown,
    1,
  ) fails :not_your_bull

  cash = play.game.studs[0].cash
  _ = play.game.order_trial(0, mine, :ashdown, 60)
  expect play.game.order_trial(0, mine, :dovecote, 41) fails :too_many_daughters
  _ = play.game.order_trial(0, mine, :dovecote, 40)
  expect play.game.studs[0].cash == cash - 2 * 200 - 100 * 60

  _ = play.game.order_trial(1, theirs, :ashdown, 100)
  play.advance()
  _ = play.game.order_trial(0, mine, :ashdown, 100)
}

test "the last trials are in year 7, and their records arrive in year 10" {
  var play = started(studs: 1)
  bull = play.buy(0)
  play.advance(6)
  _ = play.game.order_trial(0, bull, :ashdown, 1)
  play.advance()
  expect play.game.order_trial(0, bull, :ashdown, 1) fails :too_late_to_test
  play.advance(2)
  expect play.records_of(bull) == [(:ashdown, 10)]
}

test "farmers buy by the year's estimates, and each bull's owner is paid" {
  var play = started(studs: 2, seed: each(1..6))
  for stud in [0, 0, 0, 1, 1, 1] {
    bull = play.buy(stud)
    for herd in [Herd.ashdown, :elmhurst] { _ = play.game.order_trial(stud, bull, herd, 15) }
  }

  cash = play.game.studs.map(stud => stud.cash)
  play.advance(3)
  expect play.game.studs.map(stud => stud.cash) == cash  // No records, no sales.

  liked = estimate.rank_bulls(play.world.herdbook.cows).filter(each => each.merit > 0)
  play.advance()
  sales = play.game.sales.filter(sale => sale.year == 4)
  expect sales.map(sale => sale.bull) == liked[..sales.size].map(each => each.bull)
  expect 3000 - liked.size < sales.sum(sale => sale.doses) <= 3000
  expect sales.any(sale => play.game.owners.has(sale.bull))
  for id, stud in play.game.studs {
    doses = sales.filter(sale => play.game.owners.get(sale.bull) == id).sum(sale => sale.doses)
    expect stud.cash == cash[id] + 20 * doses
  }
}

test "a mating at the kinship limit is allowed, and a closer one costs nothing" {
  var at_limit = started(studs: 1, kinship_limit: 0.125)
  var just_over = started(studs: 1, kinship_limit: 0.124999)
  bull = at_limit.buy(0)
  expect just_over.buy(0) == bull
  Parents { sire, dam } = at_limit.world.herdbook.parents(bull)
  half_sister = at_limit.daughter_of(sire)

  before = just_over.game
  expect just_over.mate(0, bull, half_sister) fails :too_closely_related
  expect just_over.game == before
  expect at_limit.mate(0, bull, dam) fails :too_closely_related
  expect at_limit.mate(0, bull, half_sister).kinship == 0.125
}

test "a calf is born to its stud once, as the year ends, and is kin to his parents" {
  var play = started(studs: 2, kinship_limit: 0.2)
  sire = play.buy(1)
  (dam, cash) = (CowId(0), play.game.studs[1].cash)
  expect play.mate(1, sire, dam).calf is none and play.game.studs[1].cash == cash - 4000

  play.advance()
  calf = play.game.matings[0].calf else panic("he's born")
  expect play.world.herdbook.parents(calf) == Parents { sire, dam }
  expect play.mate(1, calf, dam) fails :too_closely_related
  play.advance()
  expect play.game.owners == Map.of_pairs([(sire, 1), (calf, 1)])
}

test "a stud makes two matings a year with its own bulls, and a cow has one calf" {
  var play = started(studs: 2, kinship_limit: 1)
  (mine, theirs) = (play.buy(0), play.buy(1))
  expect play.mate(0, theirs, CowId(0)) fails :not_your_bull
  expect play.mate(0, mine, CowId(play.world.herdbook.cows.size)) fails :no_such_cow

  for dam in 0..2 { _ = play.mate(0, mine, CowId(dam)) }
  expect play.mate(0, mine, CowId(2)) fails :too_many_matings
  expect play.mate(1, theirs, CowId(0)) fails :already_in_calf
  play.advance()
  _ = play.mate(0, mine, CowId(0))
}

// The coefficient is proved exact for 20 generations. Each year here adds one, by the newest bull
// and the newest cow, which is as fast as the rules allow.
test "ten years of line breeding come to 13 generations" {
  var play = started(studs: 1, kinship_limit: 1), sire = play.buy(0)
  play.game.studs[0].cash = 100_000
  for year in 1..=10 {
    if year <= 7 { _ = play.game.order_trial(0, sire, :ashdown, 1) }
    dam = play.world.herdbook.cows.find_max_by(cow => Int(cow.sire)) else panic("there are cows")
    _ = play.mate(0, sire, CowId(dam))
    play.advance()
    sire = play.game.matings[year - 1].calf else panic("he's born")
  }

  book = play.world.herdbook
  var generations = List<Int>()
  for bull in book.bulls {
    generations.push(match bull.parents {
      some(Parents { sire: father, dam }) =>
        1 + max(generations[Int(father)], 1 + generations[Int(book.cow(dam).sire)])
      none => 1
    })
  }

  expect generations.max() == 13
}

// The tests of changes.stet are here, since only this module can put a game in a state that no move
// leads to. In year 2, each stud owns a bull and has tested and mated him.
fn under_way() -> Game {
  var play = started(studs: 2, kinship_limit: 0.5)
  play.advance()
  for stud in 0..2 {
    bull = play.buy(stud)
    _ = play.game.order_trial(stud, bull, :ashdown, 5)
    _ = play.mate(stud, bull, CowId(stud))
  }

  play.game
}

fn edited(before: Game, make_edit: fn(edit Game)) -> Game {
  var after = copy before
  make_edit(edit after)
  after
}

fn first_stud_may(before: Game, make_edit: fn(edit Game)) -> Bool {
  changes.is_move_by(0, before, edited(before, make_edit))
}

fn instructor_may(before: Game, make_edit: fn(edit Game)) -> Bool {
  changes.is_instructors_step(before, edited(before, make_edit))
}

test "a trainee's change can't touch the game's course, or another stud" {
  before = under_way()
  expect not first_stud_may(before, game => game.title = "Mine")
  expect not first_stud_may(before, game => game.kinship_limit = 1)
  expect not first_stud_may(before, game => game.year = 3)
  expect not first_stud_may(before, game => game.phase = :enrolling)
  expect not first_stud_may(before, game => game.lots[0].price += 1)
  expect not first_stud_may(before, game => game.sales.clear())
  expect not first_stud_may(before, game => game.studs.push(Stud { name: "Extra" }))
  expect not first_stud_may(before, game => game.studs[1].name = "Losers")
  expect not first_stud_may(before, game => game.studs[1].cash += each(-1, 1))
  expect not first_stud_may(before, game => game.owners[game.trials[1].bull] = 0)
  expect not first_stud_may(before, game => game.owners[game.lots[19].bull] = 1)
  expect not first_stud_may(before, game => game.trials[1].herd = :dovecote)
  expect not first_stud_may(before, game => game.matings[1].dam = CowId(9))
}

test "a trainee's change spends the stud's cash, on this year's lots and its own bulls" {
  before = under_way()
  expect first_stud_may(before, game => game.studs[0].cash -= 1)
  expect not first_stud_may(before, game => game.studs[0].cash += 1)
  expect first_stud_may(before, game => game.owners[game.lots[19].bull] = 0)
  expect not first_stud_may(before, game => game.owners[each(game.lots[0].bull, BullId(0))] = 0)

  Game { trials, matings, .. } = before
  expect first_stud_may(before, game => game.trials.push(trials[0]))
  expect not first_stud_may(before, game => game.trials.push(Trial { ..trials[0], stud: 1 }))
  expect not first_stud_may(before, game => game.trials.push(Trial { ..trials[0], year: 1 }))
  expect not first_stud_may(before, game => game.trials.push(Trial { ..trials[1], stud: 0 }))
  expect first_stud_may(before, game => game.matings.push(matings[0]))
  expect not first_stud_may(before, game => game.matings.push(Mating { ..matings[0], stud: 1 }))
  expect not first_stud_may(before, game => game.matings.push(Mating { ..matings[0], year: 1 }))
  expect not first_stud_may(before, game => game.matings.push(Mating { ..matings[1], stud: 0 }))
  expect not first_stud_may(before, game => game.matings.push(Mating {
    ..matings[0],
    calf: BullId(0),
  }))

  waiting = enrolled(studs: 1).game
  expect not changes.is_move_by(0, waiting, waiting)
}

test "an instructor's change can't skip ahead, go back or take from a stud" {
  before = under_way()
  expect instructor_may(before, game => game.year = 3)
  expect not instructor_may(before, game => game.year = each(1, 4))
  expect not instructor_may(before, game => game.phase = each(:enrolling, :revealed))
  expect not instructor_may(before, game => game.kinship_limit = 1)
  expect not instructor_may(before, game => game.studs[1].cash -= 1)
  expect not instructor_may(before, game => game.studs.truncate(1))
  expect not instructor_may(before, game => game.owners[game.trials[1].bull] = 0)
  expect not instructor_may(before, game => game.trials.clear())
  expect not instructor_may(before, game => game.matings.clear())
}

test "an instructor's change gives a stud nothing, except as a year ends" {
  before = under_way()
  expect not instructor_may(before, game => game.studs[1].cash += 1)
  expect not instructor_may(before, game => game.owners[game.lots[19].bull] = 0)
  expect not instructor_may(before, game => game.matings[0].calf = BullId(0))
  expect not instructor_may(before, game => game.sales.push(game.sales[0]))
  expect instructor_may(before, game => {
    game.year = 3
    game.studs[1].cash += 1
  })
}
