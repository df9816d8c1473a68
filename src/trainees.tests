import tasks
import server/scenarios { TestClient }
import ./test_class {
  Class, Move, is_refused, mating_of, new_class, new_people, purchase_of, sign_up, trial_of,
  with_key, with_server,
}

// All that a move can change.
fn Class.moves_and_cash(self) -> List<Text> {
  ["", "/catalog", "/trials", "/matings"].map(page => @read(page).body)
}

fn Class.expect_moves_for_year_1_get(self, code: Str, outsider: TestClient) {
  for move in [purchase_of(8), trial_of(8, :ashdown, 100), mating_of(0, 0)] {
    expect is_refused(@send(@first, move.for_year(1)), code)
    expect @send(@instructor, move.for_year(1)).status() == 403
    expect @send(outsider, move.for_year(1)).status() == 404
  }
}

test "each move is listed as it was made, under its own stud" with scenarios {
  with_server(() => {
    class = new_class("ann")
    class.advance_to(2)
    lot = class.read("/catalog")
    (bull, price) = (lot.int_at("lots.3.bull"), lot.int_at("lots.3.price"))
    dam = class.unrelated_cow(bull)
    expect class.send(class.second, purchase_of(bull)).int_at("price") == price
    trial = class.send(class.second, trial_of(bull, :dovecote, 7)).body
    expect class.send(class.second, mating_of(bull, dam)).json_at("calf") == "null"
    expect class.cash(0) == 50_000 and class.cash(1) == 50_000 - price - 620 - 4000
    class.advance_to(3)

    expect trial
      == json.object()
        .put("stud", 1)
        .put("bull", bull)
        .put("herd", "dovecote")
        .put("daughters", 7)
        .put("fee", 620)
        .put("year", 2)
        .put("due_year", 5)
        .finish()
    expect class.read("/trials").json_at("trials") == "[{trial}]"

    mating = class.read("/matings")
    expect ["stud", "sire", "dam", "fee", "year"].map(field => mating.int_at("matings.0.{field}"))
      == [1, bull, dam, 4000, 2]
    expect mating.json_at("matings.0.kinship") == "0.000000"

    own = class.read("/bulls?stud=1")
    fields: List<Text> = ["bull", "born", "sire", "dam"]
    expect own.int_at("bulls.size") == 2
    expect fields.map(field => own.int_at("bulls.0.{field}"))
      == [bull, 1, lot.int_at("lots.3.sire"), lot.int_at("lots.3.dam.cow")]
    expect fields.map(field => own.int_at("bulls.1.{field}"))
      == [mating.int_at("matings.0.calf"), 2, bull, dam]
  })
}

test "when two trainees want the same bull, one gets him and only that one pays" with scenarios {
  with_server(() => {
    class = new_class("ann")
    class.advance_to(1)
    lot = class.read("/catalog")
    (bull, price) = (lot.int_at("lots.0.bull"), lot.int_at("lots.0.price"))
    expect class.send(class.instructor, purchase_of(bull)).status() == 403

    trainees = [class.first, class.second]
    replies = simulate(
      only: [],
      () => tasks.map_index(2, stud => class.send(trainees[stud], purchase_of(bull))),
    )
    winner = class.read("/catalog").int_at("lots.0.sold_to")
    expect replies[winner].status() == 201 and is_refused(replies[1 - winner], "already_sold")
    expect class.cash(winner) == 50_000 - price and class.cash(1 - winner) == 50_000
    expect class.read("/bulls?stud={winner}").int_at("bulls.0.bull") == bull
    expect class.read("/bulls?stud={1 - winner}").int_at("bulls.size") == 0
  })
}

test "a stud's calves aren't among its three purchases of the year" with scenarios {
  with_server(() => {
    class = new_class("ann")
    class.advance_to(1)
    for move in [purchase_of(8), mating_of(8, 0), mating_of(8, 1)] { class.make(class.first, move) }
    class.advance_to(2)

    cheapest = class.lots().sorted_by(lot => lot.price)
    for lot in cheapest[..3] { class.make(class.first, purchase_of(lot.bull)) }
    expect class.read("/bulls?stud=0").int_at("bulls.size") == 6
    expect is_refused(class.send(class.first, purchase_of(cheapest[3].bull)), "too_many_purchases")
  })
}

test "a bull can't be mated to his own dam, but can to an unrelated cow" with scenarios {
  with_server(() => {
    class = new_class("ann", kinship_limit: 0.0625)
    class.advance_to(1)
    bull = class.buy_first_lot()
    his_dam = class.read("/catalog").int_at("lots.0.dam.cow")
    expect class.read("/kinship?sire={bull}&dam={his_dam}").body
      == `{"kinship":0.250000,"is_within_limit":false}`
    expect class.read("/kinship?sire={bull}&dam=9999").status() == 404
    expect is_refused(class.send(class.first, mating_of(bull, his_dam)), "too_closely_related")

    class.make(class.first, mating_of(bull, class.unrelated_cow(bull)))
    class.advance_to(2)
    calf = class.read("/matings").int_at("matings.0.calf")
    expect class.read("/bulls").int_at("bulls.{calf}.sire") == bull
  })
}

test "each game goes by the kinship limit that its instructor chose" with scenarios {
  with_server(() => {
    people = new_people("ann")
    limits: List<(Coefficient, Text, Bool)> = [
      (0, "0.000000", false),
      (0.124999, "0.124999", false),
      (0.125, "0.125000", true),
      (1, "1.000000", true),
    ]
    for (limit, shown, is_allowed) in limits {
      class = people.new_game(kinship_limit: limit)
      class.advance_to(1)
      expect class.read("").json_at("kinship_limit") == shown

      (bull, his_sire) = (class.buy_first_lot(), class.read("/catalog").int_at("lots.0.sire"))
      half_sister = class.read("/records?sire={his_sire}").int_at("records.0.cow")
      expect class.read("/kinship?sire={bull}&dam={half_sister}").body
        == "\{\"kinship\":0.125000,\"is_within_limit\":{is_allowed}}"

      mating = class.send(class.first, mating_of(bull, half_sister))
      if is_allowed {
        expect mating.status() == 201 and mating.json_at("kinship") == "0.125000"
      } else {
        expect is_refused(mating, "too_closely_related")
      }
    }
  })
}

// Cows 0 to 2 are one founder's daughters, so they're at most bull 8's half sisters.
test "a fault in the sire or the dam comes before the limit on matings" with scenarios {
  with_server(() => {
    class = new_class("ann", kinship_limit: 0.125)
    class.advance_to(1)
    for move in [purchase_of(8), mating_of(8, 0), mating_of(8, 1)] { class.make(class.first, move) }

    his_dam = class.read("/catalog").int_at("lots.0.dam.cow")
    expect is_refused(class.send(class.first, mating_of(0, 9999)), "not_your_bull")
    expect is_refused(class.send(class.first, mating_of(8, 9999)), "no_such_cow")
    expect is_refused(class.send(class.first, mating_of(8, his_dam)), "too_closely_related")
    expect is_refused(class.send(class.first, mating_of(8, 0)), "already_in_calf")
    expect is_refused(class.send(class.first, mating_of(8, 2)), "too_many_matings")
  })
}

test "a trial that arrives after its year has ended is refused, and costs nothing" with scenarios {
  with_server(() => {
    class = new_class("ann")
    class.advance_to(1)
    class.make(class.first, purchase_of(8).for_year(1))
    class.advance_to(2)

    (cash, move) = (class.cash(0), trial_of(8, :ashdown, 100))
    for year in [1, 3] {
      expect is_refused(class.send(class.first, move.for_year(year)), "wrong_year")
      expect class.cash(0) == cash and class.read("/trials").json_at("trials") == "[]"
    }

    trial = class.send(class.first, move.for_year(2))
    expect trial.status() == 201 and trial.int_at("due_year") == 5
  })
}

test "in every year, each kind of move counts for the year that it names or not at all"
    with scenarios {
  with_server(() => {
    class = new_class("ann")
    for now in 1..=10 {
      class.advance_to(now)

      // The studs take turns, so that neither runs out of cash.
      trainee = if now % 2 == 0 { class.first } else { class.second }
      bull = class.read("/catalog").int_at("lots.0.bull")
      (buying, testing) = (purchase_of(bull), trial_of(bull, :ashdown, 1))
      for move in [buying, testing, mating_of(bull, 0)] {
        before = class.moves_and_cash()
        for named in 0..=10 {
          if named != now {
            expect is_refused(class.send(trainee, move.for_year(named)), "wrong_year")
          }
        }

        expect class.moves_and_cash() == before
        reply = class.send(trainee, move.for_year(now))
        if move.page == testing.page and now > 7 {
          expect is_refused(reply, "too_late_to_test")
        } else {
          expect reply.status() == 201 and (move.page == buying.page or reply.int_at("year") == now)
        }
      }
    }
  })
}

test "the wrong year comes before a move's own refusals, and only a year of the game can be named"
    with scenarios {
  with_server(() => {
    class = new_class("ann")
    class.advance_to(2)
    refusals: List<(Move, Text)> = [
      (purchase_of(8), "not_on_sale"),
      (trial_of(8, :ashdown, 100), "not_your_bull"),
      (mating_of(0, 0), "not_your_bull"),
    ]
    for (move, code) in refusals {
      expect is_refused(class.send(class.first, move.for_year(1)), "wrong_year")
      expect is_refused(class.send(class.first, move), code)
      expect is_refused(class.send(class.first, move.with_json("year", "null")), code)
      for year in ["11", "1.5", "-1", `"2"`] {
        expect class.send(class.first, move.with_json("year", year)).status() == 400
      }
    }
  })
}

test "the wrong year comes after who may move, and whether the game is being played"
    with scenarios {
  with_server(() => {
    (class, outsider) = (new_class("ann"), sign_up("cy"))
    class.expect_moves_for_year_1_get("not_playing", outsider)
    class.advance_to(2)
    class.expect_moves_for_year_1_get("wrong_year", outsider)
    class.finish()
    class.expect_moves_for_year_1_get("not_playing", outsider)
  })
}

test "a trial that races the end of its year counts for that year or not at all" with scenarios {
  with_server(() => {
    class = new_class("ann")
    class.advance_to(1)
    class.make(class.first, purchase_of(8).for_year(1))
    cash = class.cash(0)
    replies = simulate(only: [], () => tasks.map_index(2, at => {
      if at == 0 {
        class.advance_from(1)
      } else {
        class.send(class.first, trial_of(8, :ashdown, 100).for_year(1))
      }
    }))

    expect replies[0].status() == 200
    trials = class.read("/trials")
    if replies[1].status() == 201 {
      expect trials.int_at("trials.0.year") == 1 and class.cash(0) == cash - 6200
    } else {
      expect is_refused(replies[1], "wrong_year")
      expect trials.int_at("trials.size") == 0 and class.cash(0) == cash
    }
  })
}

test "an accepted move's retry gets its first reply, even after its year has ended" with scenarios {
  with_server(() => {
    class = new_class("ann")
    class.advance_to(1)
    class.make(class.first, purchase_of(8).for_year(1))
    (cash, owner) = (class.cash(0), with_key(class.first, "trial"))
    first = class.send(owner, trial_of(8, :ashdown, 100).for_year(1))
    class.advance_to(2)

    again = class.send(owner, trial_of(8, :ashdown, 100).for_year(1))
    expect first.status() == 201 and again.status() == 201 and again.body == first.body
    expect class.read("/trials").int_at("trials.size") == 1 and class.cash(0) == cash - 6200
  })
}

// Each run has a different fault: a crash, a power loss, a full disk or a failed sync.
test "whatever fails, a retry pays for a trial once and its daughters arrive once" with scenarios {
  set_time_limit(5m)
  with_server(() => {
    class = new_class("ann")
    class.advance_to(1)
    bull = class.buy_first_lot()
    _ = class.send(class.first, trial_of(bull, :ashdown, 5))
    class.advance_to(3)
    (cash, owner) = (class.cash(0), with_key(class.first, "trial"))
    (trial, advance) =
      simulate(() => (class.send(owner, trial_of(bull, :ashdown, 10)), class.advance_from(3)))

    if trial.end is :status(201) { expect class.read("/trials").int_at("trials.size") == 2 }
    if advance.end is :status(200) { expect class.read("").int_at("year") == 4 }

    // A client that got no reply can't tell what was saved, so it tries again.
    class.make(owner, trial_of(bull, :ashdown, 10))
    _ = class.advance_from(3)
    expect class.read("").int_at("year") == 4 and class.cash(0) == cash - 800
    expect class.records("sire={bull}").size == 5
  })
}
