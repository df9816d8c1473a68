// A seeded game with its world, for the tests that need no server.
import random { Rng }
import ./game { Game, Mating, SaleMethod, StudId }
import ./herdbook { BullId, CowId, Year }
import ./kinship { Coefficient }
import ./sheets { Bid, Dollars, Outcome, Sheet }
import ./world { World }

pub data Play { game: Game, world: World, rng: Rng }

pub fn enrolled(
  studs: Size = 2,
  seed: Int = 1,
  kinship_limit: Coefficient = 1,
  sale: SaleMethod = :first_come,
) -> Play {
  var game = Game("Spring class", kinship_limit, sale), rng = random.new(seed)
  for stud in 0..studs { _ = game.add_stud("Stud {stud}") }
  world = World(edit rng)
  Play { game, world, rng }
}

// The same in year 1. The founders are bulls 0 to 7, so the first lot is bull 8.
pub fn started(
  studs: Size = 2,
  seed: Int = 1,
  kinship_limit: Coefficient = 1,
  sale: SaleMethod = :first_come,
) -> Play {
  var play = enrolled(studs, seed, kinship_limit, sale)
  play.advance()
  play
}

pub fn Play.advance(edit self, years: Size = 1) {
  for _ in 0..years { @game.advance(@game.year, edit @world, edit @rng) }
}

pub fn Play.advance_to(edit self, year: Year) { @advance(year - @game.year) }

// Plays this year and all that are left. `make_moves` is called before each one ends.
pub fn Play.finish<E>(edit self, make_moves: fn(edit Play) fails E) {
  while @game.phase is :playing {
    make_moves(edit self)
    @advance()
  }
}

pub fn Play.mate(edit self, stud: StudId, sire: BullId, dam: CowId) -> Mating {
  @game.mate(stud, sire, dam, @world.herdbook)
}

// Each bid is a bull and an amount.
pub fn sheet_of(bids: [(Int, Int)], budget: Dollars? = none) -> Sheet {
  Sheet { budget, bids: bids.map(((bull, amount)) => Bid { bull: BullId(bull), amount }) }
}

pub fn Play.bid(edit self, stud: StudId, bids: [(Int, Int)], budget: Dollars? = none) {
  @game.bid(stud, sheet_of(bids, budget))
}

pub fn Play.hammer(edit self) { @game.hammer(@game.year) }

pub fn Play.outcomes(self, stud: StudId, year: Year = 1) -> List<Outcome> {
  sheet = @game.published_sheet(year, stud) else panic("its sheet is published")
  sheet.bids.filter_map(bid => bid.outcome)
}
