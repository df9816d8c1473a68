// These tests run the real server on a simulated network, disk and clock.
import json
import tasks
import server/access_test { Customer }
import server/request_search
import server/scenarios { TestClient, anonymous, as_user, day, wait }
import ./test_class {
  Class, is_refused, kill_and_restart, mating_of, new_class, new_people, purchase_of, sheet_of,
  sign_up, trial_of, with_key, with_server,
}

fn log_in(name: Str) -> TestClient {
  as_user(name)
    .with_login(anonymous().post("/login", "name={name}&password={name}+password", :form))
}

// A reply is kept in memory for a day under its idempotency key, and a reveal can be repeated for
// ever. An instructor who runs 50 full games in one day makes 2,700 changes, and a trainee makes at
// most 750 in a game, besides their sheets.
test "a member can have 3,000 replies kept in a day, and no more" with scenarios {
  set_time_limit(5m)
  with_server(() => {
    class = new_class("ann")
    class.finish()
    for key in 0..3000 {
      expect class.reveal_by(with_key(class.instructor, "{key}")).status() == 200
    }

    expect class.reveal_by(with_key(class.instructor, "one more")).status() == 429

    // That stops no retry, no request without a key, and nobody else.
    expect class.reveal_by(with_key(class.instructor, "0")).status() == 200
    expect class.reveal_by(class.instructor).status() == 200
    other = with_key(class.first, "one more")
    expect other.post("/games", `{"title":"Spring","kinship_limit":0}`).status() == 201

    wait(2 * day)
    expect class.reveal_by(with_key(class.instructor, "one more")).status() == 200
  })
}

// The access test knows a leak by a name, and these pages have only numbers.
test "no page of a game is shown to an outsider" with scenarios {
  with_server(() => {
    (class, other) = (new_class("ann"), new_class("bo"))
    class.advance_to(1)
    for page in [
      "catalog", "bulls", "records", "estimates", "sales", "trials", "matings", "bids",
      "kinship?sire=0&dam=0",
    ] {
      path = "{class.path}/{page}"
      expect class.first.get(path).status() == 200 and anonymous().get(path).status() == 401
      expect other.instructor.get(path).status() == 404 and other.first.get(path).status() == 404
    }
  })
}

test "an outsider's requests change nothing, and get what they would for a deleted game"
    with scenarios {
  with_server(() => {
    (class, outsider) = (new_class("ann"), new_class("bo").first)
    class.advance_to(1)
    bull = class.buy_first_lot()
    requests: List<(Text, Text, Text)> = [
      ("GET", "", ""),
      ("GET", "/trials", ""),
      ("GET", "/kinship?sire={bull}&dam=0", ""),
      ("GET", "/kinship?sire=9999&dam=0", ""),
      ("GET", "/debrief", ""),
      ("POST", "/purchases", `{"bull":9}`),
      ("POST", "/trials", `{"bull":8,"herd":"ashdown","daughters":5}`),
      ("POST", "/matings", `{"sire":8,"dam":0}`),
      ("GET", "/bids", ""),
      ("POST", "/bids", `{"bids":[]}`),
      ("POST", "/hammer", `{"year":1}`),
      ("POST", "/studs", `{"trainee":"bo1","name":"Intruder"}`),
      ("POST", "/advance", `{"from_year":1}`),
      ("POST", "/reveal", ""),
      ("DELETE", "", ""),
    ]

    before = class.read("").body
    replies = replies_to(outsider, class.path, requests)
    expect replies.all(reply => reply.0 == 404) and class.read("").body == before
    expect class.instructor.delete(class.path).status() == 204
    expect replies_to(outsider, class.path, requests) == replies
  })
}

fn replies_to(client: TestClient, path: Str, requests: [(Text, Text, Text)]) -> List<(Int, Text)> {
  requests.map(((method, page, body)) => {
    reply = client.call(method, "{path}{page}", body)
    (reply.status(), reply.body)
  })
}

fn set_up_customer(name: Str) -> Customer {
  people = new_people(name)
  (class, spare) = (people.new_game(kinship_limit: 0.0625), log_in(name))
  class.advance_to(1)
  bull = class.read("/catalog").int_at("lots.9.bull")
  class.make(class.first, purchase_of(bull))
  class.make(class.first, trial_of(bull, :ashdown, 2))
  class.make(class.first, mating_of(bull, class.unrelated_cow(bull)))

  ended = people.new_game(kinship_limit: 0.0625)
  ended.finish_and_reveal()
  Customer {
    people: [class.instructor, class.first, class.second],
    leavers: [(spare, spare.new_request("POST", "/logout", ""))],
  }
}

test "each route keeps classes apart" with scenarios {
  set_time_limit(5m)

  // Members' names are public, and one person may be in several instructors' games. A first-come
  // game refuses every sheet and hammer, so those have a test of their own below.
  access_test.run(with_server, set_up_customer, [
    :shared_input("POST /games/:id/studs", "trainee"),
    :untested("/games/:id/bids"),
    :untested("/games/:id/hammer"),
  ])
}

test "no sequence of requests breaks a rule" (seed: request_search.Seed) with scenarios {
  set_time_limit(5m)
  request_search.run(with_server, seed, set_up_customer)
}

// Year 1 of an auction game. No lot asks as much as $10,000.
fn at_auction() -> Class {
  class = new_class("ann", sale: :auction)
  class.advance_to(1)
  class
}

fn Class.sheets_for(self, reader: TestClient, search: Str = "") -> Text {
  reader.get("{@path}/bids{search}").json_at("sheets")
}

fn Class.is_bidding(self) -> Bool { json.decode<Bool>(@read("").json_at("is_bidding")) }

fn Class.who_has_bid(self) -> List<Bool> {
  shown = @read("")
  List.filled_by(shown.int_at("studs.size"), stud => {
    json.decode<Bool>(shown.json_at("studs.{stud}.has_bid"))
  })
}

test "a sheet is shown only to its own stud until the hammer, and then to everyone" with scenarios {
  with_server(() => {
    (class, di) = (new_class("ann", sale: :auction), sign_up("di"))
    expect class.enroll("di").status() == 201 and class.read("").text_at("sale") == "auction"
    class.advance_to(1)
    second = class.send(class.second, sheet_of([(9, 10_000), (8, 12_500)]))
    first = class.send(class.first, sheet_of([(8, 12_000)]).with_json("budget", "15000"))
    expect first.status() == 201
    expect first.body
      == `{"stud":0,"budget":15000,"bids":[{"bull":8,"amount":12000,"outcome":null}]}`
    expect class.is_bidding() and class.who_has_bid() == [true, true, false]
    expect class.cash(0) == 50_000 and class.cash(1) == 50_000
    expect class.sheets_for(class.first) == "[{first.body}]"
    expect class.sheets_for(di) == "[]" and class.sheets_for(class.instructor, "?year=1") == "[]"
    expect is_refused(class.send(di, purchase_of(8).for_year(2)), "wrong_year")
    expect is_refused(class.send(di, purchase_of(10)), "bidding_open")

    hammer = class.hammer(1)
    expect hammer.status() == 200 and hammer.body == di.get("{class.path}/bids").body
    (lost, won) = (first.body.replace("null}", `"outbid"}`), second.body.replace("null}", `"won"}`))
    expect hammer.int_at("year") == 1 and hammer.json_at("sheets") == "[{lost},{won}]"
    expect hammer.json_at("sheets.1.budget") == "null"
    expect not class.is_bidding() and class.who_has_bid() == [true, true, false]
    expect class.cash(0) == 50_000 and class.cash(1) == 27_500
    class.make(di, purchase_of(10))
    expect is_refused(class.send(di, purchase_of(8)), "already_sold")
    class.make(class.second, trial_of(8, :ashdown, 1))
  })
}

test "a game sells first come, first served unless it's told otherwise" with scenarios {
  with_server(() => {
    class = new_people("ann").new_game_from(
      each(
        `{"title":"Spring","kinship_limit":0}`,
        `{"title":"Spring","kinship_limit":0,"sale":null}`,
        `{"title":"Spring","kinship_limit":0,"sale":"first_come"}`,
      )
    )
    class.advance_to(1)
    expect class.read("").text_at("sale") == "first_come" and not class.is_bidding()
    expect class.send(class.first, purchase_of(8)).int_at("price")
      == class.read("/catalog").int_at("lots.0.paid")
    expect is_refused(class.send(class.first, sheet_of([])), "bidding_closed")
    expect is_refused(class.hammer(1), "bidding_closed")
    expect class.read("/bids").body == `{"year":1,"sheets":[]}`

    raffle = `{"title":"Spring","kinship_limit":0,"sale":"raffle"}`
    expect class.instructor.post("/games", raffle).status() == 400
  })
}

test "the catalog shows what was paid beside the asking price" with scenarios {
  with_server(() => {
    class = at_auction()
    class.make(class.first, sheet_of([(8, 12_500)]))
    before = class.read("/catalog")
    expect before.json_at("lots.0.paid") == "null"
    expect class.hammer(1).status() == 200
    class.make(class.first, purchase_of(9))

    after = class.read("/catalog")
    expect after.int_at("lots.0.price") == before.int_at("lots.0.price")
    expect List.filled_by(3, at => after.json_at("lots.{at}.paid"))
      == ["12500", before.json_at("lots.1.price"), "null"]
  })
}

// Each lot's `bidders`, `top_bid` and `paid`, as in "2 2500 null".
fn Class.figures_for(self, reader: TestClient) -> List<Text> {
  catalog = reader.get("{@path}/catalog")
  fields: List<Text> = ["bidders", "top_bid", "paid"]
  List.filled_by(catalog.int_at("lots.size"), at => {
    fields.map(field => catalog.json_at("lots.{at}.{field}")).join(" ")
  })
}

const unwanted = "0 null null"

test "the catalog shows everyone each lot's demand, but not until the hammer" with scenarios {
  with_server(() => {
    (class, di) = (new_class("ann", sale: :auction), sign_up("di"))
    expect class.enroll("di").status() == 201
    class.advance_to(1)
    people = [class.instructor, class.first, class.second, di]
    before = class.read("/catalog").body
    class.make(class.first, sheet_of([(8, 12_000)]))
    class.make(class.second, sheet_of([(8, 12_500), (9, 11_000)]))
    class.make(di, sheet_of([]))
    for person in people {
      expect person.get("{class.path}/catalog").body == before
      expect class.figures_for(person).all(figures => figures == unwanted)
    }

    expect class.hammer(1).status() == 200
    shown = class.figures_for(di)
    expect shown[..3] == ["2 12500 12500", "1 11000 11000", unwanted]
    expect people.all(person => class.figures_for(person) == shown)

    kill_and_restart()
    expect people.all(person => class.figures_for(person) == shown)
  })
}

test "the catalog counts failed bids, but no purchase and no sheet that was replaced or refused"
    with scenarios {
  with_server(() => {
    class = at_auction()
    prices = List.filled_by(4, at => class.read("/catalog").int_at("lots.{at}.price"))
    class.make(class.first, sheet_of([(8, 90_000), (10, 12_000)]))
    class.make(class.first, sheet_of([(8, 60_000), (9, 55_000)]))
    too_low = sheet_of([(8, 70_000), (10, prices[2] - 1)])
    expect is_refused(class.send(class.first, too_low), "bid_too_low")
    class.make(class.second, sheet_of([(8, 10_000)]))
    expect class.hammer(1).status() == 200
    expect class.figures_for(class.first)[..3] == ["2 60000 10000", "1 55000 null", unwanted]

    for bull in [9, 11] { class.make(class.second, purchase_of(bull)) }
    expect class.figures_for(class.first)[1..4]
      == ["1 55000 {prices[1]}", unwanted, "0 null {prices[3]}"]

    class.advance_to(2)
    expect class.hammer(2).status() == 200
    expect class.figures_for(class.first).all(figures => figures == unwanted)
  })
}

test "a first-come game's catalog shows no demand" with scenarios {
  with_server(() => {
    class = new_class("ann")
    class.advance_to(1)
    expect class.figures_for(class.first).all(figures => figures == unwanted)
    price = class.send(class.first, purchase_of(8)).int_at("price")
    expect class.figures_for(class.first)[0] == "0 null {price}"
  })
}

test "a catalog that races a sheet and the hammer shows the whole result or none of it"
    with scenarios {
  with_server(() => {
    class = at_auction()
    class.make(class.first, sheet_of([(8, 10_000)]))
    before = class.read("/catalog").body
    replies = simulate(only: [], () => tasks.map_index(3, at => match at {
      0 => class.send(class.first, sheet_of([(8, 12_000), (9, 11_000)]))
      1 => class.hammer(1)
      else => class.read("/catalog")
    }))

    expect replies[2].body == before or replies[2].body == class.read("/catalog").body
    amount = if replies[0].status() == 201 { 12_000 } else { 10_000 }
    expect class.figures_for(class.second)[0] == "1 {amount} {amount}"
  })
}

test "a refused sheet leaves the earlier one standing, and an empty one is a pass" with scenarios {
  with_server(() => {
    class = at_auction()
    standing = class.send(class.first, sheet_of([(8, 10_000)])).body
    too_low = (9, class.read("/catalog").int_at("lots.1.price") - 1)
    expect is_refused(class.send(class.first, sheet_of([too_low])), "bid_too_low")
    expect is_refused(class.send(class.first, sheet_of([(9, 0)])), "bid_too_low")
    expect is_refused(class.send(class.first, sheet_of([too_low, (0, 600)])), "not_on_sale")
    expect is_refused(class.send(class.first, sheet_of([]).for_year(2)), "wrong_year")

    expect class.send(class.first, sheet_of([(8, 10_000), too_low, (8, 11_000)])).status() == 400
    for body in [`{}`, `{"bids":null}`, `{"bids":[{"bull":8,"amount":10000,"outcome":"won"}]}`] {
      expect class.first.post("{class.path}/bids", body).status() == 400
    }

    for number in ["-1", "10000001", "10000.5", `"10000"`] {
      expect class.send(class.first, sheet_of([]).with_json("budget", number)).status() == 400
      bad_amount = "\{\"bids\":[\{\"bull\":8,\"amount\":{number}}]}"
      expect class.first.post("{class.path}/bids", bad_amount).status() == 400
    }

    kill_and_restart()
    expect class.sheets_for(class.first) == "[{standing}]"
    empty = sheet_of([]).with_json("budget", "null").for_year(1)
    class.make(class.first, empty)
    expect class.who_has_bid() == [true, false]
    expect class.hammer(1).json_at("sheets") == `[{"stud":0,"budget":null,"bids":[]}]`
    expect class.cash(0) == 50_000 and class.read("/bulls?stud=0").int_at("bulls.size") == 0
  })
}

// The sheet bids nothing for a founder, so `code` has to come before a bid's own refusals.
fn Class.refuses_sheet_and_hammer(self, year: Int, code: Str) -> Bool {
  bad_sheet = sheet_of([(0, 0)]).for_year(year)
  is_refused(@send(@first, bad_sheet), code) and is_refused(@hammer(year), code)
}

test "a sheet and a hammer need the right person, a game in play, its year and open bidding"
    with scenarios {
  with_server(() => {
    (class, outsider) = (new_class("ann", sale: :auction), sign_up("cy"))
    hammer_path = "{class.path}/hammer"
    expect not class.is_bidding() and class.refuses_sheet_and_hammer(1, "not_playing")

    class.advance_to(1)
    expect class.first.post(hammer_path, `{"year":1}`).status() == 403
    expect class.send(class.instructor, sheet_of([])).status() == 403
    expect outsider.post(hammer_path, `{"year":1}`).status() == 404
    expect class.send(outsider, sheet_of([])).status() == 404
    expect outsider.get("{class.path}/bids").status() == 404
    for body in [`{}`, `{"year":null}`] {
      expect class.instructor.post(hammer_path, body).status() == 400
    }

    expect class.refuses_sheet_and_hammer(2, "wrong_year")
    expect is_refused(class.advance_from(2), "wrong_year") and class.is_bidding()
    expect class.hammer(1).status() == 200
    expect class.refuses_sheet_and_hammer(2, "wrong_year")
    expect class.refuses_sheet_and_hammer(1, "bidding_closed")

    class.finish()
    expect not class.is_bidding() and class.refuses_sheet_and_hammer(1, "not_playing")
  })
}

test "a year that ends with no hammer has its sheets published, and the next starts with none"
    with scenarios {
  with_server(() => {
    class = at_auction()
    class.make(class.first, sheet_of([(8, 48_000), (9, 11_000)]))
    class.make(class.second, sheet_of([(9, 10_000)]))
    expect class.advance_from(1).body == class.instructor.get(class.path).body
    expect class.is_bidding() and class.who_has_bid() == [false, false] and class.cash(0) == 2000

    for person in [class.instructor, class.first, class.second] {
      expect ["", "?year=0", "?year=3"].all(search => class.sheets_for(person, search) == "[]")
      past = person.get("{class.path}/bids?year=1")
      expect past.int_at("year") == 1 and past.text_at("sheets.1.bids.0.outcome") == "won"
      expect past.text_at("sheets.0.bids.1.outcome") == "not_enough_cash"
    }

    expect class.read("/bids?year=11").status() == 400
  })
}

data BullTruth is json.Json { bull: Int, true_merit: Int }

test "a bull who is won as year 10 ends counts in his stud's score" with scenarios {
  with_server(() => {
    class = at_auction()
    class.advance_to(10)
    bulls = List.filled_by(3, at => class.read("/catalog").int_at("lots.{at}.bull"))
    class.make(class.first, sheet_of(bulls.map(bull => (bull, 16_000))))
    class.finish_and_reveal()
    expect class.who_has_bid() == [true, false]

    debrief = class.read("/debrief")
    won = json.decode<List<BullTruth>>(debrief.json_at("bulls")).filter(row => bulls.has(row.bull))
    worth = 15 * won.sum(row => max(row.true_merit, 0))
    expect worth > 0 and debrief.int_at("standings.1.stud") == 0
    expect debrief.int_at("standings.1.score") == 2000 + worth
  })
}

test "until the hammer, nobody else can tell a stud's bids from a pass" with scenarios {
  with_server(() => {
    class = at_auction()
    pages: List<Text> = [
      "", "/bids", "/bids?year=0", "/bids?year=1", "/bids?year=2", "/catalog", "/bulls", "/records",
      "/estimates", "/sales", "/trials", "/matings", "/kinship?sire=8&dam=0", "/debrief",
    ]
    moves: List<(Text, Text, Text)> = [
      ("POST", "/bids", `{"bids":[{"bull":8,"amount":10000}]}`),
      ("POST", "/purchases", `{"bull":8}`),
      ("POST", "/trials", `{"bull":8,"herd":"ashdown","daughters":5}`),
      ("POST", "/matings", `{"sire":8,"dam":0}`),
      ("POST", "/hammer", `{"year":2}`),
      ("POST", "/advance", `{"from_year":2}`),
      ("POST", "/reveal", ""),
    ]

    requests = moves + pages.map(page => (Text("GET"), page, Text("")))
    seen = [sheet_of([]), sheet_of([(8, 48_000)]).with_json("budget", "49000")].map(sheet => {
      class.make(class.first, sheet)
      [class.second, class.instructor].map(other => {
        (replies_to(other, class.path, requests), other.get("/games").body)
      })
    })

    expect seen[0] == seen[1]
  })
}

test "a sheet that races the hammer is settled if it was accepted, and otherwise leaves no trace"
    with scenarios {
  with_server(() => {
    class = at_auction()
    trainees = [class.first, class.second]
    replies = simulate(only: [], () => tasks.map_index(3, at => {
      if at == 2 { class.hammer(1) } else { class.send(trainees[at], sheet_of([(8, 10_000)])) }
    }))

    accepted = replies[..2].map(reply => reply.status() == 201)
    expect replies[2].body == class.read("/bids").body and class.who_has_bid() == accepted
    for stud in 0..2 {
      expect accepted[stud] or is_refused(replies[stud], "bidding_closed")
      expect class.cash(stud) == if accepted.find(true) == stud { 40_000 } else { 50_000 }
    }
  })
}

test "whatever fails, an accepted sheet is kept and its winning bid is paid once" with scenarios {
  set_time_limit(5m)
  with_server(() => {
    people = at_auction()
    class = Class { ..people, instructor: with_key(people.instructor, "hammer") }

    class.make(class.first, sheet_of([(8, 10_000)]))
    (sheet, hammer) =
      simulate(() => (class.send(class.first, sheet_of([(8, 12_000)])), class.hammer(1)))

    retry = class.hammer(1)
    paid = retry.int_at("sheets.0.bids.0.amount")
    if sheet.end is :status(201) { expect paid == 12_000 }
    if hammer.end is :status(200) { expect retry.body == hammer.body }
    people.advance_to(2)
    expect class.cash(0) == 50_000 - paid
  })
}

fn set_up_bidders(name: Str) -> Customer {
  class = new_class(name, kinship_limit: 0.0625, sale: :auction)
  class.advance_to(1)
  class.make(class.first, sheet_of([(8, 10_000)]))
  expect class.hammer(1).status() == 200
  class.make(class.second, purchase_of(9))
  class.make(class.first, trial_of(8, :ashdown, 2))
  class.make(class.first, mating_of(8, class.unrelated_cow(8)))
  class.advance_to(2)
  lot = class.read("/catalog").int_at("lots.0.bull")
  class.make(class.second, sheet_of([(lot, 10_000)]))
  Customer { people: [class.instructor, class.first, class.second] }
}

test "each route keeps auctions apart" with scenarios {
  set_time_limit(5m)

  // Each game numbers its own bulls, so two catalogs have the same numbers.
  access_test.run(with_server, set_up_bidders, [
    :shared_input("POST /games/:id/bids", "bull"),
    :shared_input("POST /games/:id/studs", "trainee"),
    :untested("/games/:id/reveal"),
    :untested("/games/:id/debrief"),
  ])
}

test "no sequence of requests breaks a rule of an auction" (seed: request_search.Seed)
    with scenarios {
  set_time_limit(5m)
  request_search.run(with_server, seed, set_up_bidders)
}
