// How much of the uncertainty about each bull the records remove, by the sire model in
// estimate.stet, with the herds' levels unknown.
//
// A bull's reliability is 1 - 15c, where c is his diagonal entry in the inverse of the bulls'
// equations. A game can rank nearly a thousand bulls, so this inverts the eight herds' equations
// instead, and gets the same c from those (the Woodbury identity).
import ./estimate { herd_count, prior_daughters }
import ./herdbook { BullId, Cow, Herd }

// How many daughters one bull has in each herd.
type Counts = [Size; herd_count]

// Has a row and a column for each herd.
type Matrix = [[F64; herd_count]; herd_count]

// In percent, by the bull's id, up to the last bull who has a daughter among `cows`.
pub fn of_bulls(cows: [Cow]) -> List<Int> {
  claim every cow in cows { Int(cow.sire) < result.size }
  claim every id, percent in result { is_possible(percent, cows.count(cow => Int(cow.sire) == id)) }

  from_counts(counts_of(cows))
}

// No bull is known better than he would be if the herds' levels were known.
pub spec fn is_possible(percent: Int, daughters: Int) -> Bool {
  daughters >= 0 and 0 <= percent <= (100 * daughters).ceil_div(daughters + 15)
}

pub proof fn only_the_counts_matter(cows: [Cow], others: [Cow]) {
  require every id: Int, herd: Herd { recorded(cows, id, herd) == recorded(others, id, herd) }

  claim if of_bulls(cows) returns percents {
    if of_bulls(others) returns other_percents { percents == other_percents }
  }

  prove identical(counts_of(cows), counts_of(others))
}

spec fn recorded(cows: [Cow], id: Int, herd: Herd) -> Int {
  cows.count(cow => Int(cow.sire) == id and cow.herd == herd)
}

// The bulls are in order of id. In order of rank or of arrival, the same counts could round an
// exact half in two ways.
fn counts_of(cows: [Cow]) -> List<Counts> {
  claim are_counts_of(result, cows)

  var bulls = List<Counts>()
  for at, cow in cows {
    invariant are_counts_of(bulls, cows[..at])

    bulls.grow_to(Int(cow.sire) + 1, [0; herd_count])
    bulls[Int(cow.sire)][Int(cow.herd)] += 1
  }

  bulls
}

// Each record is counted once, and the list ends with the last bull who has one.
spec fn are_counts_of(bulls: [Counts], cows: [Cow]) -> Bool {
  (every id: Int, herd: Herd {
    recorded(cows, id, herd) == if 0 <= id < bulls.size { bulls[id][Int(herd)] } else { 0 }
  })
    and (every id, counts in bulls { counts.sum() == cows.count(cow => Int(cow.sire) == id) })
    and (every cow in cows { Int(cow.sire) < bulls.size })
    and (bulls.is_empty() or bulls[bulls.size - 1].sum() > 0)
}

fn from_counts(bulls: [Counts]) -> List<Int> {
  claim result.size == bulls.size
  claim every id, percent in result { is_possible(percent, bulls[id].sum()) }

  level_errors = inverted(herd_equations(bulls))
  bulls.map(counts => percent_for(counts, level_errors))
}

// What the records say of the herds' levels, once the bulls' unknown merits are allowed for.
fn herd_equations(bulls: [Counts]) -> Matrix {
  var matrix = [[0.0; herd_count]; herd_count]
  for counts in bulls {
    weight = F64(counts.sum() + prior_daughters)
    for herd, here in counts {
      matrix[herd][herd] += F64(here)
      for other, there in counts { matrix[herd][other] -= F64(here * there) / weight }
    }
  }

  // A herd without records affects no bull, but the matrix needs an inverse.
  for herd in 0..herd_count {
    if bulls.all(counts => counts[herd] == 0) { matrix[herd][herd] = 1.0 }
  }

  matrix
}

// Gauss-Jordan elimination in place. The matrix is positive definite, so no pivot is 0.
fn inverted(take start: Matrix) -> Matrix {
  var matrix = start
  for pivot in 0..herd_count {
    divisor = replace(edit matrix[pivot][pivot], 1.0)
    for edit entry in matrix[pivot] { entry /= divisor }
    for row in 0..herd_count {
      if row == pivot { continue }
      factor = replace(edit matrix[row][pivot], 0.0)
      for column in 0..herd_count { matrix[row][column] -= factor * matrix[pivot][column] }
    }
  }

  matrix
}

// What his daughters would be worth if their herds' levels were known, less the doubt about those.
fn percent_for(counts: Counts, level_errors: Matrix) -> Int {
  claim is_possible(result, counts.sum())

  var doubt = 0.0
  for herd, here in counts {
    for other, there in counts { doubt += F64(here * there) * level_errors[herd][other] }
  }

  daughters = counts.sum()
  weight = daughters + prior_daughters
  share = (F64(daughters) - F64(prior_daughters) * doubt / F64(weight)) / F64(weight)
  (100.0 * share).round().to_int(0, (100 * daughters).ceil_div(weight))
    else panic("the doubt is never negative, or more than his daughters are worth")
}
