// Estimates each bull's merit from his daughters' records. This is a sire model,
//
//     milk = herd's level + sire's merit + chance
//
// which is solved by turns: the herds' levels given the bulls' merits, and then the merits given
// the levels, until they settle. The answer is the best linear unbiased prediction (BLUP).
import ./herdbook { BullId, Cow, Herd }

// `merit` is the kg of milk that he adds to a daughter, compared with the average ranked bull.
pub data Estimate { bull: BullId, daughters: Int, merit: Int }

// A bull is judged as if he also had this many average daughters, so a lucky few can't make his
// name. It's (4 - h²) / h², for a heritability of a quarter.
pub const prior_daughters = 15

const settled_kg = 0.00001
pub const herd_count = Herd.all.size

// Returns the bulls who have daughters among `cows`, best first. Equal ones are in order of id.
pub fn rank_bulls(cows: [Cow]) -> List<Estimate> {
  claim every cow in cows { result.any(ranked => ranked.bull == cow.sire) }
  claim every ranked in result {
    ranked.daughters == cows.count(cow => cow.sire == ranked.bull)
  }

  claim every ranked in result { ranked.daughters > 0 }
  claim is_in_order(result)

  rank_families(families_of(within_herds(cows)))
}

// No bull is listed twice, or above one with a better estimate.
spec fn is_in_order(ranking: [Estimate]) -> Bool {
  every at, later in ranking {
    every earlier in ranking[..at] { earlier.bull != later.bull and earlier.merit >= later.merit }
  }
}

pub proof fn a_herds_level_is_ignored(cows: [Cow], shifted: [Cow], herd: Herd, amount: Int) {
  require shifted.size == cows.size
  require every i, cow in cows {
    shifted[i].sire == cow.sire
      and shifted[i].herd == cow.herd
      and shifted[i].milk == cow.milk + if cow.herd == herd { amount } else { 0 }
  }

  claim rank_bulls(shifted) == rank_bulls(cows)

  // The solver is given the very same input, so its floats round the same way. Without this step,
  // the search for a proof is close to its limit.
  prove identical(within_herds(shifted), within_herds(cows))
}

// `excess` is how much more she gave than her herd's first cow.
data Record { sire: BullId, herd: Herd, excess: Int }

// The model would cancel a herd's level by itself, but only to within rounding, which could swap
// two close bulls. Subtracting whole kg first cancels it exactly.
fn within_herds(cows: [Cow]) -> List<Record> {
  claim result.size == cows.size
  claim every i, cow in cows { result[i].sire == cow.sire and result[i].herd == cow.herd }

  // No cow's lead over a herdmate is changed, so none weighs more than another.
  claim every i, cow in cows {
    every j, mate in cows {
      if cow.herd == mate.herd { result[i].excess - result[j].excess == cow.milk - mate.milk }
    }
  }

  cows.map(cow => {
    first = cows.first_where(other => other.herd == cow.herd) else panic("she is in her own herd")
    Record { sire: cow.sire, herd: cow.herd, excess: cow.milk - first.milk }
  })
}

// One bull's daughters in one herd.
data Group { daughters: Int = 0, excess: Int = 0 }

// Has a group for each herd.
type Family = [Group; herd_count]

fn families_of(records: [Record]) -> Map<BullId, Family> {
  // Each record is in its own sire's group for its own herd, once, and in no other.
  claim every bull: BullId, herd: Herd { is_tally(result, records, bull, herd) }
  claim every bull: BullId { is_head_count(result, records, bull) }

  var families = Map<BullId, Family>()
  for at, record in records {
    invariant every bull: BullId, herd: Herd { is_tally(families, records[..at], bull, herd) }
    invariant every bull: BullId { is_head_count(families, records[..at], bull) }

    edit family = families.get_or_insert(record.sire, [Group {}; herd_count])
    family[Int(record.herd)].daughters += 1
    family[Int(record.herd)].excess += record.excess
  }

  families
}

spec fn is_tally(
  families: Map<BullId, Family>,
  records: [Record],
  bull: BullId,
  herd: Herd,
) -> Bool {
  group = if families.get(bull) is some(family) { family[Int(herd)] } else { Group {} }
  own = records.filter(record => record.sire == bull and record.herd == herd)
  group.daughters == own.size and group.excess == own.sum(record => record.excess)
}

// A bull has a family only if he has daughters, and its groups add up to them.
spec fn is_head_count(families: Map<BullId, Family>, records: [Record], bull: BullId) -> Bool {
  daughters = records.count(record => record.sire == bull)
  match families.get(bull) {
    some(family) => daughters > 0 and family.sum(group => group.daughters) == daughters
    none => daughters == 0
  }
}

fn rank_families(families: Map<BullId, Family>) -> List<Estimate> {
  claim every bull, _ in families { result.any(ranked => ranked.bull == bull) }
  claim every ranked in result {
    families.get(ranked.bull) is some(family)
      and ranked.daughters == family.sum(group => group.daughters)
  }

  claim is_in_order(result)

  merits = settle(families.values())
  var ranking = List<Estimate>()
  for bull, family in families {
    invariant every ranked in ranking { not _rest.has(ranked.bull) }
    invariant every i, a in ranking {
      every j, b in ranking {
        if i != j { a.bull != b.bull }
      }
    }

    merit = merits[ranking.size].round().to_int() else panic("a merit is finite")
    ranking.push(Estimate { bull, daughters: daughters_in(family), merit })
  }

  ranking.sort_by(estimate => (-estimate.merit, Int(estimate.bull)))
  ranking
}

fn daughters_in(family: Family) -> Int { family.sum(group => group.daughters) }

// Each round shrinks the error, because of `prior_daughters`, so this ends whatever the records
// are.
fn settle(families: [Family]) -> List<F64> {
  var merits = List.filled(families.size, 0.0)
  loop {
    levels = levels_given(families, merits)
    var largest_step = 0.0
    for at, family in families {
      merit = merit_given(family, levels)
      largest_step = max(largest_step, (merit - merits[at]).abs())
      merits[at] = merit
    }

    if largest_step < settled_kg { return merits }
  }
}

// A herd's level is its average record, once each cow's sire is allowed for.
fn levels_given(families: [Family], merits: [F64]) -> List<F64> {
  List.filled_by(herd_count, herd => {
    var total = 0.0, cows = 0
    for at, family in families {
      total += F64(family[herd].excess) - F64(family[herd].daughters) * merits[at]
      cows += family[herd].daughters
    }

    if cows == 0 { 0.0 } else { total / F64(cows) }
  })
}

// A bull's merit is his daughters' average, once each one's herd is allowed for.
fn merit_given(family: Family, levels: [F64]) -> F64 {
  var total = 0.0
  for herd, group in family {
    total += F64(group.excess) - F64(group.daughters) * levels[herd]
  }

  total / F64(daughters_in(family) + prior_daughters)
}

pub fn merits_by_bull(ranking: [Estimate]) -> Map<BullId, Int> {
  Map.of(ranking, ranked => (ranked.bull, ranked.merit))
}

// What the average ranked bull's daughters would give in this herd, or none if it has no records.
// `ranking` has to be that of the same cows.
pub fn herd_level(cows: [Cow], ranking: [Estimate], herd: Herd) -> Int? {
  merits = merits_by_bull(ranking)
  average(cows.filter(cow => cow.herd == herd).map(cow => {
    cow.milk - (merits.get(cow.sire) else panic("every cow's sire is ranked"))
  }))
}

// The same for every herd of a game that has started, in the order of `Herd.all`.
pub fn herd_levels(cows: [Cow], ranking: [Estimate]) -> List<Int> {
  Herd.all.map(herd => {
    herd_level(cows, ranking, herd) else panic("the founders have daughters in every herd")
  })
}

// Of one cow or more, with nothing allowed for their herds or their sires.
pub fn average_milk(cows: [Cow]) -> Int { mean(cows.map(cow => Int(cow.milk))) }

// To the nearest whole number, or none if there are no values.
pub fn average(values: [Int]) -> Int? {
  claim if result is some(nearest) {
    2 * (nearest * values.size - values.sum()).abs() <= values.size
  }

  if values.is_empty() { none } else { values.sum().mul_div(1, values.size, :half_even) }
}

// The same, for values that can't be empty.
pub fn mean(values: [Int]) -> Int { average(values) else panic("there's at least one value") }
