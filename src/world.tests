fn variance(values: [Int]) -> Int {
  mean = values.sum() / values.size
  values.sum(value => (value - mean) * (value - mean)) / values.size
}

test "herds differ by far more than bulls do" (seed: u32) {
  var rng = random.new(seed)
  world = World(edit rng)
  feeding = Herd.all.map(herd => world.true_feeding(herd)).sorted()
  expect feeding[7] - feeding[0] > 2500
}

test "any herd may be the best fed" {
  var rng = random.new(1)
  worlds = List.filled_by(100, _ => World(edit rng))
  best = worlds.filter_map(world => Herd.all.max_by(herd => world.true_feeding(herd)))
  for herd in Herd.all { expect best.has(herd) }
}

test "daughters average their herd's feeding plus their sire's merit" {
  var rng = random.new(each(1..4)), world = World(edit rng)
  sire = world.add_founder(edit rng)
  for _ in 0..10_000 { _ = world.record_daughter(sire, :dovecote, 1, edit rng) }

  records = world.herdbook.cows.map(cow => Int(cow.milk))
  expected = 9000 + world.true_feeding(:dovecote) + world.true_merit(:bull(sire))
  expect ((estimate.average(records) else 0) - expected).abs() < 40  // 4 standard errors

  // The sire's share, 250², is the same for all of them.
  expect (variance(records) - (1000 * 1000 - 250 * 250)).abs() < 55_000
}

test "sons scatter around their parents' average" {
  var rng = random.new(each(1..4)), world = World(edit rng)
  (sire, other) = (world.add_founder(edit rng), world.add_founder(edit rng))
  dam = world.record_daughter(other, :ashdown, 1, edit rng)
  sons = List.filled_by(10_000, _ => world.add_son(Parents { sire, dam }, 1, edit rng))

  merits = sons.map(son => world.true_merit(:bull(son)))
  expected = (world.true_merit(:bull(sire)) + world.true_merit(:cow(dam))) / 2
  expect ((estimate.average(merits) else 0) - expected).abs() < 8
  expect (variance(merits) - 250 * 250 / 2).abs() < 2000
}

test "estimates follow the true merits, however the bulls are spread over the herds" {
  var rng = random.new(each(1..4)), world = World(edit rng)
  bulls = List.filled_by(200, _ => world.add_founder(edit rng))
  for bull in bulls {
    for herd in rng.sample(Herd.all, 2) {
      for _ in 0..25 { _ = world.record_daughter(bull, herd, 1, edit rng) }
    }
  }

  // 50 daughters should remove about three quarters of the variance of 250².
  ranking = estimate.rank_bulls(world.herdbook.cows)
  errors = ranking.map(each => each.merit - world.true_merit(:bull(each.bull)))
  expect variance(errors) < 250 * 250 / 3
}
