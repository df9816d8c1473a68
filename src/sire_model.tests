// Reliability by its definition, for tests to compare with: a matrix with a row and a column for
// each ranked bull, inverted in full. It calls none of the program's code.
import ./herdbook { BullId, Cow, Herd }

// Each sire's reliability in percent, before it's rounded.
pub fn reliabilities(cows: [Cow]) -> Map<BullId, F64> {
  sires = cows.group_by(cow => cow.sire).keys()
  var matrix = List.filled(sires.size, List.filled(sires.size, 0.0))
  for s, sire in sires { matrix[s][s] = F64(cows.count(cow => cow.sire == sire) + 15) }
  for _, members in cows.group_by(cow => cow.herd) {
    counts = sires.map(sire => members.count(cow => cow.sire == sire))
    for s in 0..sires.size {
      for t in 0..sires.size {
        matrix[s][t] -= F64(counts[s] * counts[t]) / F64(members.size)
      }
    }
  }

  inverse = inverted(matrix)
  Map.of_pairs(List.filled_by(sires.size, s => (sires[s], 100.0 * (1.0 - 15.0 * inverse[s][s]))))
}

// An exact half may go either way.
pub fn is_nearest(shown: Int, exact: F64?) -> Bool {
  exact is some(percent) and (F64(shown) - percent).abs() <= 0.500_000_001
}

// Gauss-Jordan elimination, beside an identity matrix.
fn inverted(matrix: [List<F64>]) -> List<List<F64>> {
  size = matrix.size
  var rows = matrix.map(row => row + List.filled(size, 0.0))
  for at in 0..size { rows[at][size + at] = 1.0 }
  for pivot in 0..size {
    rows[pivot] = rows[pivot].map(entry => entry / rows[pivot][pivot])
    for row in 0..size {
      if row == pivot { continue }
      factor = rows[row][pivot]
      for column in 0..2 * size { rows[row][column] -= factor * rows[pivot][column] }
    }
  }

  rows.map(row => copy row[size..])
}
