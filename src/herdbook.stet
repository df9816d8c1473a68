// The public register of one game's animals: their parents, and the milk records that have arrived.
import json { Json }
import server/store

// 0 is the time before a game starts.
pub const last_year = 10
pub type Year = Int where 0 <= it <= last_year

pub type Herd =
  | ashdown
  | brookside
  | coldharbor
  | dovecote
  | elmhurst
  | foxhollow
  | greystone
  | highfield

pub Herd is Json

// Positions in the herdbook's two lists.
pub type BullId = distinct Int where it >= 0
pub type CowId = distinct Int where it >= 0

// A year's milk in kg. The best real cows give about a third of the maximum.
pub type Milk = Int where 0 <= it <= 100_000

pub type Animal = bull(BullId) | cow(CowId)

pub data Parents { sire: BullId, dam: CowId }

// The founders have no known parents, and aren't related to each other.
pub data Bull { parents: Parents?, born: Year }

// A cow is entered when her one record arrives, in the year `recorded`. Her dam is an ordinary
// farm cow, who isn't related to any other animal.
pub data Cow { sire: BullId, herd: Herd, milk: Milk, recorded: Year }

pub type Herdbook { pub readonly bulls: List<Bull> = [], pub readonly cows: List<Cow> = [] }
  // Parents are entered before their calves, so no animal is its own ancestor.
  claim every cow in @cows { Int(cow.sire) < @bulls.size }
  claim every id, bull in @bulls {
    if bull.parents is some(parents) {
      Int(parents.sire) < id
        and Int(parents.dam) < @cows.size
        and Int(@cows[Int(parents.dam)].sire) < id
    }
  }

  // No pedigree or record is ever changed or removed.
  claim every method { @extends(old self) }

pub Herdbook is store.Row
pub Herdbook is Equal

pub fn Herdbook.new() -> Herdbook { Herdbook {} }

// Whether it has all of the earlier book's entries, unchanged and under the same ids.
pub fn Herdbook.extends(self, earlier: Herdbook) -> Bool {
  @bulls.starts_with(earlier.bulls) and @cows.starts_with(earlier.cows)
}

pub fn Herdbook.has_bull(self, id: BullId) -> Bool { Int(id) < @bulls.size }
pub fn Herdbook.has_cow(self, id: CowId) -> Bool { Int(id) < @cows.size }
pub fn Herdbook.bull(self, id: BullId) -> Bull { @bulls[Int(id)] }
pub fn Herdbook.cow(self, id: CowId) -> Cow { @cows[Int(id)] }

// For any bull but a founder.
pub fn Herdbook.parents(self, id: BullId) -> Parents {
  @bull(id).parents else panic("only a founder has no parents")
}

pub fn Herdbook.add_bull(edit self, bull: Bull) -> BullId {
  require if bull.parents is some(parents) { @has_bull(parents.sire) and @has_cow(parents.dam) }

  @bulls.push(bull)
  BullId(@bulls.size - 1)
}

pub fn Herdbook.add_cow(edit self, cow: Cow) -> CowId {
  require @has_bull(cow.sire)

  @cows.push(cow)
  CowId(@cows.size - 1)
}
