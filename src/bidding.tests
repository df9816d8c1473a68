import tasks
import server/scenarios { TestClient, wait }
import ./test_class {
  Class, is_refused, kill_and_restart, mating_of, new_class, new_people, purchase_of, sheet_of,
  sign_up, trial_of, with_key, with_server,
}

// Year 1 of an auction game. No lot asks as much as $10,000.
fn at_auction() -> Class {
  class = new_class("ann", sale: :auction)
  class.advance_to(1)
  class
}

fn after_winning_bull_8(amount: Int) -> Class {
  class = at_auction()
  class.make(class.first, sheet_of([(8, amount)]))
  expect class.hammer(1).status() == 200
  class
}

fn Class.is_bidding(self) -> Bool { json.decode<Bool>(@read("").json_at("is_bidding")) }

fn Class.who_has_bid(self) -> List<Bool> {
  shown = @read("")
  List.filled_by(shown.int_at("studs.size"), stud => {
    json.decode<Bool>(shown.json_at("studs.{stud}.has_bid"))
  })
}

fn Class.sheets_for(self, reader: TestClient, search: Str = "") -> Text {
  reader.get("{@path}/bids{search}").json_at("sheets")
}

// The sheet bids nothing for a founder, so `code` has to come before a bid's own refusals.
fn Class.refuses_sheet_and_hammer(self, year: Int, code: Str) -> Bool {
  bad_sheet = sheet_of([(0, 0)]).for_year(year)
  is_refused(@send(@first, bad_sheet), code) and is_refused(@hammer(year), code)
}

// Each lot's `bidders`, `top_bid` and `paid`, as in "2 2500 null".
fn Class.figures_for(self, reader: TestClient) -> List<Text> {
  catalog = reader.get("{@path}/catalog")
  fields: List<Text> = ["bidders", "top_bid", "paid"]
  List.filled_by(catalog.int_at("lots.size"), at => {
    fields.map(field => catalog.json_at("lots.{at}.{field}")).join(" ")
  })
}

const unwanted = "0 null null"

test "a game sells first come, first served unless it's told otherwise" with scenarios {
  with_server(() => {
    class = new_people("ann").new_game_from(
      each(
        `{"title":"Spring","kinship_limit":0}`,
        `{"title":"Spring","kinship_limit":0,"sale":null}`,
        `{"title":"Spring","kinship_limit":0,"sale":"first_come"}`,
      )
    )
    class.advance_to(1)
    expect class.read("").text_at("sale") == "first_come" and not class.is_bidding()
    expect class.send(class.first, purchase_of(8)).int_at("price")
      == class.read("/catalog").int_at("lots.0.paid")
    expect is_refused(class.send(class.first, sheet_of([])), "bidding_closed")
    expect is_refused(class.hammer(1), "bidding_closed")
    expect class.read("/bids").body == `{"year":1,"sheets":[]}`

    raffle = `{"title":"Spring","kinship_limit":0,"sale":"raffle"}`
    expect class.instructor.post("/games", raffle).status() == 400
  })
}

test "a sheet is shown only to its own stud until the hammer, and then to everyone" with scenarios {
  with_server(() => {
    (class, di) = (new_class("ann", sale: :auction), sign_up("di"))
    expect class.enroll("di").status() == 201 and class.read("").text_at("sale") == "auction"
    class.advance_to(1)
    second = class.send(class.second, sheet_of([(9, 10_000), (8, 12_500)]))
    first = class.send(class.first, sheet_of([(8, 12_000)]).with_json("budget", "15000"))
    expect first.status() == 201
    expect first.body
      == `{"stud":0,"budget":15000,"bids":[{"bull":8,"amount":12000,"outcome":null}]}`
    expect class.is_bidding() and class.who_has_bid() == [true, true, false]
    expect class.cash(0) == 50_000 and class.cash(1) == 50_000
    expect class.sheets_for(class.first) == "[{first.body}]"
    expect class.sheets_for(di) == "[]" and class.sheets_for(class.instructor, "?year=1") == "[]"
    expect is_refused(class.send(di, purchase_of(8).for_year(2)), "wrong_year")
    expect is_refused(class.send(di, purchase_of(10)), "bidding_open")

    hammer = class.hammer(1)
    expect hammer.status() == 200 and hammer.body == di.get("{class.path}/bids").body
    (lost, won) = (first.body.replace("null}", `"outbid"}`), second.body.replace("null}", `"won"}`))
    expect hammer.int_at("year") == 1 and hammer.json_at("sheets") == "[{lost},{won}]"
    expect hammer.json_at("sheets.1.budget") == "null"
    expect not class.is_bidding() and class.who_has_bid() == [true, true, false]
    expect class.cash(0) == 50_000 and class.cash(1) == 27_500
    class.make(di, purchase_of(10))
    expect is_refused(class.send(di, purchase_of(8)), "already_sold")
    class.make(class.second, trial_of(8, :ashdown, 1))
  })
}

test "until the hammer, nobody else can tell a stud's bids from a pass" with scenarios {
  with_server(() => {
    class = at_auction()
    pages: List<Text> = [
      "", "/bids", "/bids?year=0", "/bids?year=1", "/bids?year=2", "/catalog", "/bulls", "/records",
      "/estimates", "/sales", "/trials", "/matings", "/kinship?sire=8&dam=0", "/debrief",
    ]
    moves: List<(Text, Text, Text)> = [
      ("POST", "/bids", `{"bids":[{"bull":8,"amount":10000}]}`),
      ("POST", "/purchases", `{"bull":8}`),
      ("POST", "/trials", `{"bull":8,"herd":"ashdown","daughters":5}`),
      ("POST", "/matings", `{"sire":8,"dam":0}`),
      ("POST", "/hammer", `{"year":2}`),
      ("POST", "/advance", `{"from_year":2}`),
      ("POST", "/reveal", ""),
    ]

    requests = moves + pages.map(page => (Text("GET"), page, Text("")))
    seen = [sheet_of([]), sheet_of([(8, 48_000)]).with_json("budget", "49000")].map(sheet => {
      class.make(class.first, sheet)
      [class.second, class.instructor].map(other => {
        (class.replies_to(other, requests), other.get("/games").body)
      })
    })

    expect seen[0] == seen[1]
  })
}

test "a refused sheet leaves the earlier one standing, and an empty one is a pass" with scenarios {
  with_server(() => {
    class = at_auction()
    standing = class.send(class.first, sheet_of([(8, 10_000)])).body
    too_low = (9, class.read("/catalog").int_at("lots.1.price") - 1)
    expect is_refused(class.send(class.first, sheet_of([too_low])), "bid_too_low")
    expect is_refused(class.send(class.first, sheet_of([(9, 0)])), "bid_too_low")
    expect is_refused(class.send(class.first, sheet_of([too_low, (0, 600)])), "not_on_sale")
    expect is_refused(class.send(class.first, sheet_of([]).for_year(2)), "wrong_year")

    expect class.send(class.first, sheet_of([(8, 10_000), too_low, (8, 11_000)])).status() == 400
    for body in [`{}`, `{"bids":null}`, `{"bids":[{"bull":8,"amount":10000,"outcome":"won"}]}`] {
      expect class.first.post("{class.path}/bids", body).status() == 400
    }

    for number in ["-1", "10000001", "10000.5", `"10000"`] {
      expect class.send(class.first, sheet_of([]).with_json("budget", number)).status() == 400
      bad_amount = "\{\"bids\":[\{\"bull\":8,\"amount\":{number}}]}"
      expect class.first.post("{class.path}/bids", bad_amount).status() == 400
    }

    kill_and_restart()
    expect class.sheets_for(class.first) == "[{standing}]"
    empty = sheet_of([]).with_json("budget", "null").for_year(1)
    class.make(class.first, empty)
    expect class.who_has_bid() == [true, false]
    expect class.hammer(1).json_at("sheets") == `[{"stud":0,"budget":null,"bids":[]}]`
    expect class.cash(0) == 50_000 and class.read("/bulls?stud=0").int_at("bulls.size") == 0
  })
}

test "a sheet and a hammer need the right person, a game in play, its year and open bidding"
    with scenarios {
  with_server(() => {
    (class, outsider) = (new_class("ann", sale: :auction), sign_up("cy"))
    hammer_path = "{class.path}/hammer"
    expect not class.is_bidding() and class.refuses_sheet_and_hammer(1, "not_playing")

    class.advance_to(1)
    expect class.first.post(hammer_path, `{"year":1}`).status() == 403
    expect class.send(class.instructor, sheet_of([])).status() == 403
    expect outsider.post(hammer_path, `{"year":1}`).status() == 404
    expect class.send(outsider, sheet_of([])).status() == 404
    expect outsider.get("{class.path}/bids").status() == 404
    for body in [`{}`, `{"year":null}`] {
      expect class.instructor.post(hammer_path, body).status() == 400
    }

    expect class.refuses_sheet_and_hammer(2, "wrong_year")
    expect is_refused(class.advance_from(2), "wrong_year") and class.is_bidding()
    expect class.hammer(1).status() == 200
    expect class.refuses_sheet_and_hammer(2, "wrong_year")
    expect class.refuses_sheet_and_hammer(1, "bidding_closed")

    class.finish()
    expect not class.is_bidding() and class.refuses_sheet_and_hammer(1, "not_playing")
  })
}

test "a year that ends with no hammer has its sheets published, and the next starts with none"
    with scenarios {
  with_server(() => {
    class = at_auction()
    class.make(class.first, sheet_of([(8, 48_000), (9, 11_000)]))
    class.make(class.second, sheet_of([(9, 10_000)]))
    expect class.advance_from(1).body == class.instructor.get(class.path).body
    expect class.is_bidding() and class.who_has_bid() == [false, false] and class.cash(0) == 2000

    for person in [class.instructor, class.first, class.second] {
      expect ["", "?year=0", "?year=3"].all(search => class.sheets_for(person, search) == "[]")
      past = person.get("{class.path}/bids?year=1")
      expect past.int_at("year") == 1 and past.text_at("sheets.1.bids.0.outcome") == "won"
      expect past.text_at("sheets.0.bids.1.outcome") == "not_enough_cash"
    }

    expect class.read("/bids?year=11").status() == 400
  })
}

test "a bull who is won as year 10 ends counts in his stud's score" with scenarios {
  with_server(() => {
    class = at_auction()
    class.advance_to(10)
    bulls = List.filled_by(3, at => class.read("/catalog").int_at("lots.{at}.bull"))
    class.make(class.first, sheet_of(bulls.map(bull => (bull, 16_000))))
    class.finish_and_reveal()
    expect class.who_has_bid() == [true, false]

    debrief = class.read("/debrief")
    won = class.true_bulls().filter(row => bulls.has(row.bull))
    worth = 15 * won.sum(row => max(row.true_merit, 0))
    expect worth > 0 and debrief.int_at("standings.1.stud") == 0
    expect debrief.int_at("standings.1.score") == 2000 + worth
  })
}

test "a sheet still counts once its trainee has deleted their account" with scenarios {
  with_server(() => {
    class = at_auction()
    class.make(class.first, sheet_of([(8, 12_000)]))
    class.make(class.second, sheet_of([(8, 11_000)]))
    expect class.first.delete("/me").status() == 204
    wait(1m)  // Their seat is removed in the background.
    expect class.hammer(1).status() == 200

    catalog = class.read("/catalog")
    expect ["sold_to", "paid", "bidders"].map(field => catalog.int_at("lots.0.{field}"))
      == [0, 12_000, 2]
    expect class.cash(0) == 38_000 and class.cash(1) == 50_000
  })
}

test "what's left after a winning bid can be spent to the last dollar" with scenarios {
  with_server(() => {
    class = after_winning_bull_8(46_000)
    class.make(class.first, mating_of(8, 0))
    expect class.cash(0) == 0
    expect is_refused(class.send(class.first, trial_of(8, :ashdown, 1)), "not_enough_cash")
  })
}

test "a stud that's a dollar short of a mating can still pay for a trial" with scenarios {
  with_server(() => {
    class = after_winning_bull_8(46_001)
    expect is_refused(class.send(class.first, mating_of(8, 0)), "not_enough_cash")
    class.make(class.first, trial_of(8, :ashdown, 1))
    expect class.cash(0) == 3739
  })
}

test "a sheet that races the hammer is settled if it was accepted, and otherwise leaves no trace"
    with scenarios {
  with_server(() => {
    class = at_auction()
    trainees = [class.first, class.second]
    replies = simulate(only: [], () => tasks.map_index(3, at => {
      if at == 2 { class.hammer(1) } else { class.send(trainees[at], sheet_of([(8, 10_000)])) }
    }))

    accepted = replies[..2].map(reply => reply.status() == 201)
    expect replies[2].body == class.read("/bids").body and class.who_has_bid() == accepted
    for stud in 0..2 {
      expect accepted[stud] or is_refused(replies[stud], "bidding_closed")
      expect class.cash(stud) == if accepted.find(true) == stud { 40_000 } else { 50_000 }
    }
  })
}

test "whatever fails, an accepted sheet is kept and its winning bid is paid once" with scenarios {
  set_time_limit(5m)
  with_server(() => {
    people = at_auction()
    class = Class { ..people, instructor: with_key(people.instructor, "hammer") }

    class.make(class.first, sheet_of([(8, 10_000)]))
    (sheet, hammer) =
      simulate(() => (class.send(class.first, sheet_of([(8, 12_000)])), class.hammer(1)))

    retry = class.hammer(1)
    paid = retry.int_at("sheets.0.bids.0.amount")
    if sheet.end is :status(201) { expect paid == 12_000 }
    if hammer.end is :status(200) { expect retry.body == hammer.body }
    people.advance_to(2)
    expect class.cash(0) == 50_000 - paid
  })
}

test "the catalog shows what was paid beside the asking price" with scenarios {
  with_server(() => {
    class = at_auction()
    class.make(class.first, sheet_of([(8, 12_500)]))
    before = class.read("/catalog")
    expect before.json_at("lots.0.paid") == "null"
    expect class.hammer(1).status() == 200
    class.make(class.first, purchase_of(9))

    after = class.read("/catalog")
    expect after.int_at("lots.0.price") == before.int_at("lots.0.price")
    expect List.filled_by(3, at => after.json_at("lots.{at}.paid"))
      == ["12500", before.json_at("lots.1.price"), "null"]
  })
}

test "the catalog shows everyone each lot's demand, but not until the hammer" with scenarios {
  with_server(() => {
    (class, di) = (new_class("ann", sale: :auction), sign_up("di"))
    expect class.enroll("di").status() == 201
    class.advance_to(1)
    people = [class.instructor, class.first, class.second, di]
    before = class.read("/catalog").body
    class.make(class.first, sheet_of([(8, 12_000)]))
    class.make(class.second, sheet_of([(8, 12_500), (9, 11_000)]))
    class.make(di, sheet_of([]))
    for person in people {
      expect person.get("{class.path}/catalog").body == before
      expect class.figures_for(person).all(figures => figures == unwanted)
    }

    expect class.hammer(1).status() == 200
    shown = class.figures_for(di)
    expect shown[..3] == ["2 12500 12500", "1 11000 11000", unwanted]
    expect people.all(person => class.figures_for(person) == shown)

    kill_and_restart()
    expect people.all(person => class.figures_for(person) == shown)
  })
}

test "the catalog counts failed bids, but no purchase and no sheet that was replaced or refused"
    with scenarios {
  with_server(() => {
    class = at_auction()
    prices = List.filled_by(4, at => class.read("/catalog").int_at("lots.{at}.price"))
    class.make(class.first, sheet_of([(8, 90_000), (10, 12_000)]))
    class.make(class.first, sheet_of([(8, 60_000), (9, 55_000)]))
    too_low = sheet_of([(8, 70_000), (10, prices[2] - 1)])
    expect is_refused(class.send(class.first, too_low), "bid_too_low")
    class.make(class.second, sheet_of([(8, 10_000)]))
    expect class.hammer(1).status() == 200
    expect class.figures_for(class.first)[..3] == ["2 60000 10000", "1 55000 null", unwanted]

    for bull in [9, 11] { class.make(class.second, purchase_of(bull)) }
    expect class.figures_for(class.first)[1..4]
      == ["1 55000 {prices[1]}", unwanted, "0 null {prices[3]}"]

    class.advance_to(2)
    expect class.hammer(2).status() == 200
    expect class.figures_for(class.first).all(figures => figures == unwanted)
  })
}

test "a first-come game's catalog shows no demand" with scenarios {
  with_server(() => {
    class = new_class("ann")
    class.advance_to(1)
    expect class.figures_for(class.first).all(figures => figures == unwanted)
    price = class.send(class.first, purchase_of(8)).int_at("price")
    expect class.figures_for(class.first)[0] == "0 null {price}"
  })
}

test "a catalog that races a sheet and the hammer shows the whole result or none of it"
    with scenarios {
  with_server(() => {
    class = at_auction()
    class.make(class.first, sheet_of([(8, 10_000)]))
    before = class.read("/catalog").body
    replies = simulate(only: [], () => tasks.map_index(3, at => match at {
      0 => class.send(class.first, sheet_of([(8, 12_000), (9, 11_000)]))
      1 => class.hammer(1)
      else => class.read("/catalog")
    }))

    expect replies[2].body == before or replies[2].body == class.read("/catalog").body
    amount = if replies[0].status() == 201 { 12_000 } else { 10_000 }
    expect class.figures_for(class.second)[0] == "1 {amount} {amount}"
  })
}
