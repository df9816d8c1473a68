// The simulated farmers, who know nothing of a bull but his published estimate.
import ./estimate { Estimate }

pub const price_per_dose = 20

// Shares out the farmers' doses of semen, in the order of `ranking`. Odd doses go unsold.
pub fn doses_bought(ranking: [Estimate], wanted: Size) -> List<Int> {
  claim result.size == ranking.size
  claim every doses in result { 0 <= doses <= wanted }
  claim every a, better in ranking {
    every b, worse in ranking {
      if better.merit >= worse.merit { result[a] >= result[b] }
    }
  }

  // Each bull above average gets his share by the square of his estimate, rounded down.
  claim every at, bull in ranking {
    squares = ranking.sum(each => max(each.merit, 0) * max(each.merit, 0))
    result[at]
      == if bull.merit > 0 and squares > 0 { wanted * bull.merit * bull.merit / squares } else { 0 }
  }

  total = ranking.sum(estimate => appeal(estimate.merit))
  ranking.map(estimate => if total == 0 { 0 } else { wanted * appeal(estimate.merit) / total })
}

// Farmers ignore a bull who isn't above average, and crowd toward the best.
fn appeal(merit: Int) -> Int {
  if merit > 0 { merit * merit } else { 0 }
}
