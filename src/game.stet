// One game's studs and their moves. All but the sealed sheets may be shown to everyone in the game.
part auction, auction_hammer, auction_results, auction_terms, moves, soundness, years, years_terms

import json { Json }
import random { Rng }
import server/store
import ./changes
import ./estimate { Estimate }
import ./herdbook { BullId, Cow, CowId, Herd, Herdbook, last_year, Milk, Parents, Year }
import ./kinship { Coefficient }
import ./market
import ./refusal { Refusal }
import ./sheets { Bid, Outcome, SealedBox, Sheet }
import ./textbook
import ./world { World }

pub type Name = Text
  where 1 <= it.char_count() <= 80 and not it.is_blank(), "must be 1 to 80 characters"

// A position in `Game.studs`.
pub type StudId = Size

const max_studs = 30
const starting_cash = 50_000

pub data Stud { name: Name, cash: Int = starting_cash }

pub type Phase = enrolling | playing | finished | revealed
pub Phase is Json

// How the young bulls are sold.
pub type SaleMethod = first_come | auction
pub SaleMethod is Json

// A young bull who is on sale for one year, and his asking price.
pub data Lot { bull: BullId, year: Year, price: Int }

// A year's sheets after the hammer, in order of stud. A stud that sent nothing has none.
pub data Auction { year: Year, sheets: List<Sheet?> }

// A bull's test in one herd, which was ordered in `year`.
pub data Trial { stud: StudId, bull: BullId, herd: Herd, daughters: Daughters, year: Year }

pub type Daughters = Int where 1 <= it <= max_daughters_per_year

const max_daughters_per_year = 100  // for each stud

// The daughters have to be born, grow up and be milked for a year.
pub fn Trial.due_year(self) -> Int { @year + 3 }

// Its bull calf is born as `year` ends.
pub data Mating {
  stud: StudId,
  sire: BullId,
  dam: CowId,
  kinship: Coefficient,
  year: Year,
  calf: BullId? = none,
}

// What farmers bought of one bull in one year.
pub data Sale { bull: BullId, year: Year, doses: Size }

pub fn Sale.income(self) -> Int { @doses * market.price_per_dose }

pub type Game {
  pub readonly title: Name,
  pub readonly kinship_limit: Coefficient,
  pub readonly phase: Phase = :enrolling,
  pub readonly year: Year = 0,
  pub readonly studs: List<Stud> = [],
  pub readonly lots: List<Lot> = [],
  pub readonly owners: Map<BullId, StudId> = Map(),
  pub readonly trials: List<Trial> = [],
  pub readonly matings: List<Mating> = [],
  pub readonly sales: List<Sale> = [],
  pub readonly sale: SaleMethod = :first_come,

  // This year's sheets, for as long as bidding is open.
  pub readonly sealed: SealedBox? = none,
  pub readonly auctions: List<Auction> = [],
}
  claim every stud in @studs { stud.cash >= 0 }
  claim every method except [advance] { @year == old @year }
  claim if @phase is :enrolling { @year == 0 }
  claim if @phase is :finished | :revealed { @year == last_year }
  claim every method except [reveal] { (@phase is :revealed) == (old @phase is :revealed) }
  claim every mating in @matings { mating.kinship <= @kinship_limit }
  claim every method { @kinship_limit == old @kinship_limit }
  claim if @sealed is some(box) {
    @sale is :auction and @phase is :playing and box.size() == @studs.size
  }

  // No bull is sold twice.
  claim every method {
    every bull, stud in old @owners { @owners.get(bull) == stud }
  }

pub Game is store.Row
pub Game is Equal

pub fn Game.new(title: Name, kinship_limit: Coefficient, sale: SaleMethod = :first_come) -> Game {
  Game { title, kinship_limit, sale }
}

pub fn Game.add_stud(edit self, name: Name) -> StudId {
  // A new trainee never gets a stud that's someone else's.
  claim if succeeds { result == old @studs.size and @studs.size == result + 1 }
  claim changes.is_instructors_step(old self, self)
  claim every book: Herdbook {
    if (old self).is_sound(book) { @is_sound(book) }
  }

  if @phase is not :enrolling { fail Refusal.already_started }
  if @studs.size >= max_studs { fail Refusal.game_is_full }
  @studs.push(Stud { name })
  @studs.size - 1
}

pub fn Game.lots_on_sale(self) -> List<Lot> {
  @lots.filter(lot => @phase is :playing and lot.year == @year)
}
