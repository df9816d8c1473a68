// The coefficient of kinship as a textbook defines it, in exact arithmetic. This is for claims, and
// is never built. It shares no code with kinship.stet, which is proved against it.
import ./herdbook { Animal, Herdbook }

// The kinship of two animals, in parts of 2 to the power of `links`. It follows their pedigrees for
// that many links in all, so it's exact once that covers the generations of both. None stands for
// an unknown parent, who is kin to nobody.
pub spec fn kin(book: Herdbook, a: Animal?, b: Animal?, links: Int) -> Int {
  claim result >= 0
  decreases max(links, 0)

  if links <= 0 or a is none or b is none {
    0
  } else if a == b {
    (1 << (links - 1)) + kin(book, sire(book, a), dam(book, a), links - 1)
  } else if descends_from(book, b, a) {
    kin(book, a, sire(book, b), links - 1) + kin(book, a, dam(book, b), links - 1)
  } else {
    kin(book, sire(book, a), b, links - 1) + kin(book, dam(book, a), b, links - 1)
  }
}

pub spec fn sire(book: Herdbook, animal: Animal?) -> Animal? {
  match try animal {
    :bull(id) => Animal.bull((try (try book.bulls.get(Int(id))).parents).sire)
    :cow(id) => Animal.bull((try book.cows.get(Int(id))).sire)
  }
}

pub spec fn dam(book: Herdbook, animal: Animal?) -> Animal? {
  :bull(id) = try animal else return none
  Animal.cow((try (try book.bulls.get(Int(id))).parents).dam)
}

// An animal counts as its own descendant.
pub spec fn descends_from(book: Herdbook, animal: Animal?, ancestor: Animal?) -> Bool {
  claim if result and animal != ancestor { seniority(book, ancestor) < seniority(book, animal) }
  decreases seniority(book, animal)

  animal is not none
    and (animal == ancestor
      or descends_from(book, sire(book, animal), ancestor)
      or descends_from(book, dam(book, animal), ancestor))
}

// How many animals its longest line of descent has, counting itself.
pub spec fn generations(book: Herdbook, animal: Animal?) -> Int {
  claim result >= 0
  decreases seniority(book, animal)

  if animal is none { return 0 }
  1 + max(generations(book, sire(book, animal)), generations(book, dam(book, animal)))
}

// Is greater for every animal than for its parents, which is why the recursions end.
pub spec fn seniority(book: Herdbook, animal: Animal?) -> Int {
  match animal {
    none => 0
    some(:bull(id)) => 2 * Int(id) + 1
    some(:cow(id)) => if book.cows.get(Int(id)) is some(cow) { 2 * Int(cow.sire) + 2 } else { 1 }
  }
}

// The step to its parents may be taken from either animal, unless it's the other's ancestor.
pub proof fn steps_from_second(book: Herdbook, a: Animal?, b: Animal?, links: Int) {
  require not descends_from(book, a, b)
  claim kin(book, a, b, links)
    == kin(book, a, sire(book, b), links - 1) + kin(book, a, dam(book, b), links - 1)
  decreases max(links, 0)

  if links > 0 and a is not none and b is not none and not descends_from(book, b, a) {
    steps_from_second(book, sire(book, a), b, links - 1)
    steps_from_second(book, dam(book, a), b, links - 1)
  }
}

pub proof fn is_symmetric(book: Herdbook, a: Animal?, b: Animal?, links: Int) {
  claim kin(book, a, b, links) == kin(book, b, a, links)
  decreases max(links, 0)

  if links > 0 and a is not none and b is not none and a != b {
    if descends_from(book, b, a) {
      is_symmetric(book, a, sire(book, b), links - 1)
      is_symmetric(book, a, dam(book, b), links - 1)
    } else {
      steps_from_second(book, b, a, links)
      is_symmetric(book, sire(book, a), b, links - 1)
      is_symmetric(book, dam(book, a), b, links - 1)
    }
  }
}

// Two animals' kinship is settled once both are in the herdbook.
pub proof fn ignores_later_entries(
  before: Herdbook,
  after: Herdbook,
  a: Animal?,
  b: Animal?,
  links: Int,
) {
  require after.extends(before), is_entered(before, a), is_entered(before, b)
  claim kin(after, a, b, links) == kin(before, a, b, links)
  decreases max(links, 0)

  if links > 0 {
    descent_is_settled(before, after, b, a)
    ignores_later_entries(before, after, sire(before, a), dam(before, a), links - 1)
    ignores_later_entries(before, after, sire(before, a), b, links - 1)
    ignores_later_entries(before, after, dam(before, a), b, links - 1)
    ignores_later_entries(before, after, a, sire(before, b), links - 1)
    ignores_later_entries(before, after, a, dam(before, b), links - 1)
  }
}

proof fn descent_is_settled(before: Herdbook, after: Herdbook, animal: Animal?, ancestor: Animal?) {
  require after.extends(before), is_entered(before, animal)
  claim descends_from(after, animal, ancestor) == descends_from(before, animal, ancestor)
  decreases seniority(before, animal)

  if animal is not none {
    descent_is_settled(before, after, sire(before, animal), ancestor)
    descent_is_settled(before, after, dam(before, animal), ancestor)
  }
}

pub spec fn is_entered(book: Herdbook, animal: Animal?) -> Bool {
  match animal {
    none => true
    some(:bull(id)) => book.has_bull(id)
    some(:cow(id)) => book.has_cow(id)
  }
}
