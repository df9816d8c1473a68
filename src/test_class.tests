// A class of an instructor and two trainees, for the tests that run the real server on a simulated
// network, disk and clock.
import json
import server/scenarios { Reply, TestClient, anonymous, as_user, kill, start }
import ./game { SaleMethod }
import ./herdbook { BullId, Cow, Herd, Milk, Year }
import ./kinship { Coefficient }
import ./main

pub fn with_server(scenario: fn()) { scenarios.run(main.main, scenario) }

pub fn kill_and_restart() {
  kill()
  start([])
}

pub fn sign_up(name: Str) -> TestClient {
  as_user(name).with_login(anonymous().post("/join", "name={name}&password={name}+password", :form))
}

pub fn with_key(client: TestClient, key: Str) -> TestClient {
  client.with_header("idempotency-key", key)
}

pub fn is_refused(reply: Reply, code: Str) -> Bool {
  reply.status() == 409 and reply.text_at("error") == code
}

// The trainees of "ann" are "ann1" and "ann2".
pub data People { instructor: TestClient, first: TestClient, second: TestClient }

pub fn new_people(name: Str) -> People {
  People { instructor: sign_up(name), first: sign_up("{name}1"), second: sign_up("{name}2") }
}

// A game's path, its instructor and its two trainees, whose studs are 0 and 1.
pub data Class { path: Text, instructor: TestClient, first: TestClient, second: TestClient }

// New people, in a game that hasn't started.
pub fn new_class(
  name: Str,
  kinship_limit: Coefficient = 1,
  sale: SaleMethod = :first_come,
) -> Class {
  new_people(name).new_game(kinship_limit, sale)
}

// The title is the instructor's name, by which the access test would know a leak.
pub fn People.new_game(
  self,
  kinship_limit: Coefficient = 1,
  sale: SaleMethod = :first_come,
) -> Class {
  body = json.object().put("title", @instructor.name).put("kinship_limit", kinship_limit)
  @new_game_from(body.put("sale", sale).finish())
}

// `body` is that of `POST /games`.
pub fn People.new_game_from(self, body: Str) -> Class {
  People { instructor, first, second } = self
  id = instructor.post("/games", body).text_at("id")
  class = Class { path: "/games/{id}", instructor, first, second }
  for trainee in [first, second] { expect class.enroll(trainee.name).status() == 201 }
  class
}

pub fn Class.enroll(self, trainee: Str) -> Reply {
  body = json.object().put("trainee", trainee).put("name", "Stud of {trainee}").finish()
  @instructor.post("{@path}/studs", body)
}

pub fn Class.advance_from(self, year: Int) -> Reply {
  @instructor.post("{@path}/advance", json.object().put("from_year", year).finish())
}

pub fn Class.advance_to(self, year: Year) {
  for from in @read("").int_at("year")..year { expect @advance_from(from).status() == 200 }
}

pub fn Class.hammer(self, year: Int) -> Reply {
  @instructor.post("{@path}/hammer", json.object().put("year", year).finish())
}

pub fn Class.finish(self) {
  @advance_to(10)
  expect @advance_from(10).status() == 200
}

pub fn Class.reveal_by(self, sender: TestClient) -> Reply { sender.post("{@path}/reveal", "") }

pub fn Class.finish_and_reveal(self) {
  @finish()
  expect @reveal_by(@instructor).status() == 200
}

// Gets a page of the game, as the second trainee.
pub fn Class.read(self, page: Str) -> Reply { @second.get("{@path}{page}") }

pub fn Class.cash(self, stud: Int) -> Int { @read("").int_at("studs.{stud}.cash") }

pub data LotRow is json.Json { bull: Int, price: Int }

pub fn Class.lots(self) -> List<LotRow> {
  json.decode<List<LotRow>>(@read("/catalog").json_at("lots"))
}

data Record is json.Json { sire: BullId, herd: Herd, milk: Milk, recorded: Year }

// Follows the pages of a search to their end.
pub fn Class.records(self, search: Str = "") -> List<Cow> {
  var cows = List<Cow>(), from = "0"
  while from != "null" {
    page = @read("/records?limit=70&from={from}&{search}")
    cows += json.decode<List<Record>>(page.json_at("records")).map(record => {
      Cow { sire: record.sire, herd: record.herd, milk: record.milk, recorded: record.recorded }
    })

    from = page.json_at("next")
  }

  cows
}

// The first 192 cows are the eight founders' daughters, 24 of each in a row.
pub fn Class.unrelated_cow(self, sire: Int) -> Int {
  for dam in 0..192 by 24 {
    if @read("/kinship?sire={sire}&dam={dam}").contains(`"kinship":0.000000`) { return dam }
  }

  panic("a lot descends from only two founders")
}

pub data BullTruth is json.Json { bull: Int, true_merit: Int }

// The debrief's `bulls`.
pub fn Class.true_bulls(self) -> List<BullTruth> {
  json.decode<List<BullTruth>>(@read("/debrief").json_at("bulls"))
}

// Each request is a method, a page and a body. Each reply is a status and a body.
pub fn Class.replies_to(
  self,
  client: TestClient,
  requests: [(Text, Text, Text)],
) -> List<(Int, Text)> {
  requests.map(((method, page, body)) => {
    reply = client.call(method, "{@path}{page}", body)
    (reply.status(), reply.body)
  })
}

// A trainee's request. It names no year, unless it's given one by `for_year`.
pub data Move { page: Text, body: json.Writer }

pub fn purchase_of(bull: Int) -> Move {
  Move { page: "/purchases", body: json.object().put("bull", bull) }
}

pub fn trial_of(bull: Int, herd: Herd, daughters: Int) -> Move {
  body = json.object().put("bull", bull).put("herd", herd).put("daughters", daughters)
  Move { page: "/trials", body }
}

pub fn mating_of(sire: Int, dam: Int) -> Move {
  Move { page: "/matings", body: json.object().put("sire", sire).put("dam", dam) }
}

data Offer is json.Json { bull: Int, amount: Int }

// Each bid is a bull and an amount.
pub fn sheet_of(bids: [(Int, Int)]) -> Move {
  offers = bids.map(((bull, amount)) => Offer { bull, amount })
  Move { page: "/bids", body: json.object().put("bids", offers) }
}

pub fn Move.for_year(self, year: Int) -> Move { @with_json("year", "{year}") }

// Adds a field as it's written, so that it can be null, or of the wrong type.
pub fn Move.with_json(self, name: Str, value: Str) -> Move {
  Move { page: @page, body: @body.raw(name, value) }
}

pub fn Class.send(self, sender: TestClient, move: Move) -> Reply {
  sender.post("{@path}{move.page}", move.body.finish())
}

// Sends a move that has to be accepted.
pub fn Class.make(self, sender: TestClient, move: Move) {
  expect @send(sender, move).status() == 201
}

// The first trainee buys this year's first lot.
pub fn Class.buy_first_lot(self) -> Int {
  @send(@first, purchase_of(@read("/catalog").int_at("lots.0.bull"))).int_at("bull")
}
