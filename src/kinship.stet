// The coefficient of kinship of two animals: the chance that a gene drawn from each is a copy of
// the same ancestor's gene. It's also how inbred their calf would be.
import ./herdbook { Animal, BullId, CowId, Herdbook }
import ./textbook

// A coefficient as people give it, such as 0.0625 for first cousins.
pub type Coefficient = Decimal(6) where 0 <= it <= 1

// Kinship is worked out in parts of `whole`. Each link in a pedigree halves it, so this is exact
// for 20 generations, which is far more than ten years can hold. Beyond that it's rounded up.
const whole = 1 << 40
const million = 1_000_000

type Parts = Int where 0 <= it <= whole

// Rounds up, so that a pair who are over a limit never appear to be within it.
pub fn of_mates(book: Herdbook, sire: BullId, dam: CowId) -> Coefficient {
  // It's never too low, and for up to 20 generations it's the textbook's value, to the millionth.
  claim is_within(book, sire, dam, result)
  claim if textbook.generations(book, :bull(sire)) <= 20
      and textbook.generations(book, :cow(dam)) <= 20 {
    result.units == (textbook.kin(book, :bull(sire), :cow(dam), 40) * 1_000_000).ceil_div(1 << 40)
  }

  // A cow and her own sire, or a bull and his own dam.
  claim if book.cow(dam).sire == sire { result >= 0.25 }
  claim if book.bull(sire).parents is some(parents) and parents.dam == dam { result >= 0.25 }

  // Half brother and sister.
  claim if book.bull(sire).parents is some(parents) and parents.sire == book.cow(dam).sire {
    result >= 0.125
  }

  Coefficient.units((between(book, :bull(sire), :cow(dam)) * million).ceil_div(whole))
}

// However far back their pedigrees are followed, their true kinship isn't over the limit.
pub spec fn is_within(book: Herdbook, sire: BullId, dam: CowId, limit: Coefficient) -> Bool {
  every links: Size {
    textbook.kin(book, :bull(sire), :cow(dam), links) * 1_000_000 <= limit.units * (1 << links)
  }
}

// allow(deep-input): a game adds at most one generation of bulls a year
fn between(book: Herdbook, a: Animal, b: Animal) -> Parts {
  // It's never below the textbook's value, and equals it unless the pedigrees are too deep.
  claim every links: Size {
    textbook.kin(book, a, b, links) * whole <= result * (1 << links)
  }

  claim every links in 0..=40 {
    if textbook.generations(book, a) + textbook.generations(book, b) <= links + 1 {
      result == textbook.kin(book, a, b, links) * (1 << (40 - links))
    }
  }

  claim if a == b { result >= whole / 2 }
  claim if is_parent(book, a, b) or is_parent(book, b, a) { result >= whole / 4 }
  claim if sire_of(book, a) is some(sire) and sire_of(book, b) == sire { result >= whole / 8 }
  claim terminates
  decreases descent_order(book, a) + descent_order(book, b)

  if a == b {
    inbreeding = match (sire_of(book, a), dam_of(book, a)) {
      (some(sire), some(dam)) => between(book, sire, dam)
      else => 0
    }

    return (whole + inbreeding).ceil_div(2)
  }

  // The step to its parents is only right for an animal that isn't the other's ancestor.
  (later, other) = if descent_order(book, a) >= descent_order(book, b) { (a, b) } else { (b, a) }
  by_sire = if sire_of(book, later) is some(sire) { between(book, sire, other) } else { 0 }
  by_dam = if dam_of(book, later) is some(dam) { between(book, dam, other) } else { 0 }

  // The textbook may take its step from the other animal, and that comes to the same.
  prove every links: Int {
    textbook.kin(book, a, b, links)
      == textbook.kin(book, textbook.sire(book, later), other, links - 1)
        + textbook.kin(book, textbook.dam(book, later), other, links - 1)
  } by {
    textbook.is_symmetric(book, a, b, links)
  }

  (by_sire + by_dam).ceil_div(2)
}

// Is greater for every animal than for its parents.
fn descent_order(book: Herdbook, animal: Animal) -> Int {
  match animal {
    :bull(id) => 2 * Int(id)
    :cow(id) => 2 * Int(book.cow(id).sire) + 1
  }
}

fn sire_of(book: Herdbook, animal: Animal) -> Animal? {
  match animal {
    :bull(id) => Animal.bull((try book.bull(id).parents).sire)
    :cow(id) => Animal.bull(book.cow(id).sire)
  }
}

fn dam_of(book: Herdbook, animal: Animal) -> Animal? {
  :bull(id) = animal else return none
  Animal.cow((try book.bull(id).parents).dam)
}

spec fn is_parent(book: Herdbook, parent: Animal, calf: Animal) -> Bool {
  sire_of(book, calf) == parent or dam_of(book, calf) == parent
}
