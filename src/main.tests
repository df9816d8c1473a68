// Tests of the server as a whole. Each route's own tests are beside its module.
import server/access_test { Customer }
import server/request_search
import server/scenarios { TestClient, anonymous, as_user, day, wait }
import ./test_class {
  mating_of, new_class, new_people, purchase_of, sheet_of, trial_of, with_key, with_server,
}

fn log_in(name: Str) -> TestClient {
  as_user(name)
    .with_login(anonymous().post("/login", "name={name}&password={name}+password", :form))
}

fn set_up_customer(name: Str) -> Customer {
  people = new_people(name)
  (class, spare) = (people.new_game(kinship_limit: 0.0625), log_in(name))
  class.advance_to(1)
  bull = class.read("/catalog").int_at("lots.9.bull")
  class.make(class.first, purchase_of(bull))
  class.make(class.first, trial_of(bull, :ashdown, 2))
  class.make(class.first, mating_of(bull, class.unrelated_cow(bull)))

  ended = people.new_game(kinship_limit: 0.0625)
  ended.finish_and_reveal()
  Customer {
    people: [class.instructor, class.first, class.second],
    leavers: [(spare, spare.new_request("POST", "/logout", ""))],
  }
}

fn set_up_bidders(name: Str) -> Customer {
  class = new_class(name, kinship_limit: 0.0625, sale: :auction)
  class.advance_to(1)
  class.make(class.first, sheet_of([(8, 10_000)]))
  expect class.hammer(1).status() == 200
  class.make(class.second, purchase_of(9))
  class.make(class.first, trial_of(8, :ashdown, 2))
  class.make(class.first, mating_of(8, class.unrelated_cow(8)))
  class.advance_to(2)
  lot = class.read("/catalog").int_at("lots.0.bull")
  class.make(class.second, sheet_of([(lot, 10_000)]))
  Customer { people: [class.instructor, class.first, class.second] }
}

test "each route keeps classes apart" with scenarios {
  set_time_limit(5m)

  // Members' names are public, and one person may be in several instructors' games. A first-come
  // game refuses every sheet and hammer, so those have a test of their own below.
  access_test.run(with_server, set_up_customer, [
    :shared_input("POST /games/:id/studs", "trainee"),
    :untested("/games/:id/bids"),
    :untested("/games/:id/hammer"),
  ])
}

test "each route keeps auctions apart" with scenarios {
  set_time_limit(5m)

  // Each game numbers its own bulls, so two catalogs have the same numbers.
  access_test.run(with_server, set_up_bidders, [
    :shared_input("POST /games/:id/bids", "bull"),
    :shared_input("POST /games/:id/studs", "trainee"),
    :untested("/games/:id/reveal"),
    :untested("/games/:id/debrief"),
  ])
}

// The access test knows a leak by a name, and these pages have only numbers.
test "no page of a game is shown to an outsider" with scenarios {
  with_server(() => {
    (class, other) = (new_class("ann"), new_class("bo"))
    class.advance_to(1)
    for page in [
      "catalog", "bulls", "records", "estimates", "sales", "trials", "matings", "bids",
      "kinship?sire=0&dam=0",
    ] {
      path = "{class.path}/{page}"
      expect class.first.get(path).status() == 200 and anonymous().get(path).status() == 401
      expect other.instructor.get(path).status() == 404 and other.first.get(path).status() == 404
    }
  })
}

test "an outsider's requests change nothing, and get what they would for a deleted game"
    with scenarios {
  with_server(() => {
    (class, outsider) = (new_class("ann"), new_class("bo").first)
    class.advance_to(1)
    bull = class.buy_first_lot()
    requests: List<(Text, Text, Text)> = [
      ("GET", "", ""),
      ("GET", "/trials", ""),
      ("GET", "/kinship?sire={bull}&dam=0", ""),
      ("GET", "/kinship?sire=9999&dam=0", ""),
      ("GET", "/debrief", ""),
      ("POST", "/purchases", `{"bull":9}`),
      ("POST", "/trials", `{"bull":8,"herd":"ashdown","daughters":5}`),
      ("POST", "/matings", `{"sire":8,"dam":0}`),
      ("GET", "/bids", ""),
      ("POST", "/bids", `{"bids":[]}`),
      ("POST", "/hammer", `{"year":1}`),
      ("POST", "/studs", `{"trainee":"bo1","name":"Intruder"}`),
      ("POST", "/advance", `{"from_year":1}`),
      ("POST", "/reveal", ""),
      ("DELETE", "", ""),
    ]

    before = class.read("").body
    replies = class.replies_to(outsider, requests)
    expect replies.all(reply => reply.0 == 404) and class.read("").body == before
    expect class.instructor.delete(class.path).status() == 204
    expect class.replies_to(outsider, requests) == replies
  })
}

test "no sequence of requests breaks a rule" (seed: request_search.Seed) with scenarios {
  set_time_limit(5m)
  request_search.run(with_server, seed, set_up_customer)
}

test "no sequence of requests breaks a rule of an auction" (seed: request_search.Seed)
    with scenarios {
  set_time_limit(5m)
  request_search.run(with_server, seed, set_up_bidders)
}

// A reply is kept in memory for a day under its idempotency key, and a reveal can be repeated for
// ever. An instructor who runs 50 full games in one day makes 2,700 changes, and a trainee makes at
// most 750 in a game, besides their sheets.
test "a member can have 3,000 replies kept in a day, and no more" with scenarios {
  set_time_limit(5m)
  with_server(() => {
    class = new_class("ann")
    class.finish()
    for key in 0..3000 {
      expect class.reveal_by(with_key(class.instructor, "{key}")).status() == 200
    }

    expect class.reveal_by(with_key(class.instructor, "one more")).status() == 429

    // That stops no retry, no request without a key, and nobody else.
    expect class.reveal_by(with_key(class.instructor, "0")).status() == 200
    expect class.reveal_by(class.instructor).status() == 200
    other = with_key(class.first, "one more")
    expect other.post("/games", `{"title":"Spring","kinship_limit":0}`).status() == 201

    wait(2 * day)
    expect class.reveal_by(with_key(class.instructor, "one more")).status() == 200
  })
}
