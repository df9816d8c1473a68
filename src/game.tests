import ./kinship

// A game with its world.
type Table { game: Game, world: World, rng: Rng }

fn enrolled(studs: Size, seed: Int = 1, kinship_limit: Coefficient = 0.0625) -> Table {
  var game = Game("Spring class", kinship_limit), rng = random.new(seed)
  for i in 0..studs {
    _ = game.add_stud("Stud {i}") catch _ { panic("there's room") }
  }

  world = World(edit rng)
  Table { game, world, rng }
}

fn Table.advance(edit self, years: Size = 1) {
  for _ in 0..years { @game.advance(@game.year, edit @world, edit @rng) }
}

test "a game has room for 30 studs, until it starts" {
  var full = enrolled(30), started = enrolled(1)
  expect full.game.add_stud("One more") fails :game_is_full
  started.advance()
  expect started.game.add_stud("Late") fails :already_started
}

test "a game needs a stud, and lasts ten years" {
  var empty = enrolled(0), play = enrolled(1)
  expect empty.advance() fails :no_studs
  play.advance(10)
  expect play.game.year == 10 and play.game.phase is :playing
  play.advance()
  expect play.game.year == 10 and play.game.phase is :finished
  expect play.game.lots_on_sale().is_empty()
  expect play.advance() fails :not_playing
}

test "each year has a new catalog, bred from unrelated parents" (seed: u8) {
  var play = enrolled(2, seed, kinship_limit: 0)
  for year in 1..=10 {
    play.advance()
    expect play.game.lots_on_sale().size == 10
    book = play.world.herdbook
    for lot in play.game.lots_on_sale() {
      Parents { sire, dam } = book.bull(lot.bull).parents else panic("a lot has parents")
      expect book.bull(lot.bull).born == year - 1 and kinship.of_mates(book, sire, dam) == 0
    }
  }
}

expect asking_price(9000) == 3000 and asking_price(11_500) == 5500 and asking_price(0) == 500
