// Plays the largest game on the built server: 30 studs, each of which makes every move that it can
// afford. Then it times the estimates and the debrief, reads every page, and checks that the game
// survives a kill. The same class also plays the largest auction game, whose routes are timed too.
import exec
import json { Json }
import settings
import unix
import web

const studs = 30

const herds: List<Text> = [
  "ashdown", "brookside", "coldharbor", "dovecote", "elmhurst", "foxhollow", "greystone",
  "highfield",
]

data Joined is Json { token: Text }
data Created is Json { id: Text }
data Lot is Json { bull: Int, price: Int, bidders: Int, top_bid: Int? }
data Catalog is Json { lots: List<Lot> }
data Bull is Json { bull: Int }
data Bulls is Json { bulls: List<Bull> }
data Estimates is Json { records: Int }
data Bid is Json { bull: Int, amount: Int }
data Sheet is Json { bids: List<Bid> }
data Sheets is Json { sheets: List<Sheet> }
data Refused is Json { error: Text }

// Starts the server, and waits until it says that it's ready.
fn start() -> exec.Child {
  program = settings.program("PROGRAM") else panic("PROGRAM isn't set")
  options = exec.Start { output: :pipe, overrides: exec.any_environment() }
  :started(server) = exec.start(program, options) else panic("the server didn't start")
  if Exec.stream(server, :output)?.next() is none { panic("the server didn't start") }
  server
}

fn sign_up(name: Str) -> web.Client {
  url = settings.url("URL") else panic("URL isn't set")
  var api = web.Client { site: web.site(url) }
  login = json.object().put("name", name).put("password", "a long password").finish()
  api.auth = web.bearer_from_secret(api.post_json<Joined>("/join", login).token, url)
  api
}

// One member's view of the game.
type Player { api: web.Client, game: Text }

fn Player.post(self, action: Str, body: Str) {
  _ = @api.post("/games/{@game}/{action}", :json(body))
}

// Returns false if the stud is short of cash, or the mates are too close.
fn Player.try_move(self, action: Str, body: Str) -> Bool {
  :response(reply) = @api.send("/games/{@game}/{action}", web.Request {
    method: "POST",
    body: :json(body),
  }) else panic("no reply")

  if reply.status == 201 { return true }
  code = json.decode<Refused>(reply.body).error
  if code != "not_enough_cash" and code != "too_closely_related" {
    panic("a fair move was refused")
  }

  false
}

// Returns how many daughters it ordered.
fn Player.play_year(self, stud: Int, year: Int, lots: [Lot]) -> Int {
  _ = @try_move("purchases", json.object().put("bull", lots[stud].bull).finish())
  own = @api.get_json<Bulls>("/games/{@game}/bulls?stud={stud}").bulls
  bull = own[own.size - 1].bull

  var ordered = 0
  for half in 0..2 {
    trial = json.object()
      .put("bull", bull)
      .put("herd", herds[(stud + year + half) % 8])
      .put("daughters", 50)
    if year <= 7 and @try_move("trials", trial.finish()) { ordered += 50 }
    if year >= 7 {
      _ = @try_move(
        "matings",
        json.object().put("sire", bull).put("dam", 100 * stud + half).finish(),
      )
    }
  }

  ordered
}

fn Player.enroll(self, stud: Int) {
  @post("studs", json.object().put("trainee", "trainee{stud}").put("name", "Stud {stud}").finish())
}

// Every stud bids on every lot for ten years. It returns the instructor.
fn play_auctions(api: web.Client, trainees: [Player]) -> Player {
  settings_json = `{"title":"Full ring","kinship_limit":0.0625,"sale":"auction"}`
  game = api.post_json<Created>("/games", settings_json).id
  instructor = Player { api: copy api, game }
  for stud in 0..studs { instructor.enroll(stud) }

  var hammer_times = List<Duration>()
  for year in 1..=10 {
    instructor.post("advance", json.object().put("from_year", year - 1).finish())
    lots = api.get_json<Catalog>("/games/{game}/catalog").lots
    sheet_times = List.filled_by(studs, stud => {
      bids = lots.map(lot => Bid { bull: lot.bull, amount: lot.price + stud * lot.bull % 97 })
      bidder = Player { api: copy trainees[stud].api, game }
      timed(() => bidder.post("bids", json.encode(Sheet { bids })))
    })

    if is_slow(sheet_times) { panic("a sheet takes over a tenth of a second") }
    body = json.object().put("year", year).finish()
    hammer_times.push(timed(() => instructor.post("hammer", body)))
    sheets = api.get_json<Sheets>("/games/{game}/bids").sheets
    if sheets.sum(sheet => sheet.bids.size) != studs * 94 { panic("the bids don't add up") }
    check_demand(api.get_json<Catalog>("/games/{game}/catalog").lots, sheets)
  }

  if is_slow(hammer_times.last_items(4)) { panic("the hammer takes over a tenth of a second") }
  if is_slow(instructor.time_page("bids")) { panic("the bids take over a tenth of a second") }
  if is_slow(instructor.time_page("catalog")) {
    panic("the catalog takes over a tenth of a second")
  }

  instructor
}

// The catalog has to agree with the sheets, when they're added up by hand.
fn check_demand(lots: [Lot], sheets: [Sheet]) {
  bids = sheets.flat_map(sheet => sheet.bids)
  for lot in lots {
    top_bid = bids.filter(bid => bid.bull == lot.bull).map(bid => bid.amount).max()
    if lot.bidders != studs or lot.top_bid != top_bid { panic("a lot's demand doesn't add up") }
  }
}

fn main() {
  var server = start()
  api = sign_up("instructor")
  game = api.post_json<Created>("/games", `{"title":"Full house","kinship_limit":0.0625}`).id
  instructor = Player { api: copy api, game }
  var trainees = List<Player>()
  for stud in 0..studs {
    trainees.push(Player { api: sign_up("trainee{stud}"), game })
    instructor.enroll(stud)
  }

  var ordered = 0
  for year in 1..=10 {
    instructor.post("advance", json.object().put("from_year", year - 1).finish())
    lots = api.get_json<Catalog>("/games/{game}/catalog").lots.sorted_by(lot => lot.price)
    for stud, trainee in trainees { ordered += trainee.play_year(stud, year, lots) }
  }

  instructor.post("advance", `{"from_year":10}`)
  instructor.post("reveal", "\{}")

  // The others are the founders' 192 daughters, and the dams of 94 lots a year.
  records = api.get_json<Estimates>("/games/{game}/estimates").records
  if ordered < 15_000 or records != ordered + 192 + 940 { panic("the records don't add up") }

  if is_slow(instructor.time_page("estimates")) {
    panic("the estimates take over a tenth of a second")
  }

  if is_slow(instructor.time_page("debrief")) {
    panic("the debrief takes over a tenth of a second")
  }

  auctioneer = play_auctions(api, trainees)
  before = read_pages(instructor) + read_auctions(auctioneer)
  _ = exec.stop(server, :kill, 0s)
  server = start()
  if read_pages(instructor) + read_auctions(auctioneer) != before {
    panic("the game changed in a restart")
  }

  // On Windows, :term is a kill.
  stopped = exec.stop(server, :term, 10s)
  if stopped is not :exited(0) and Process.system() is not :windows {
    panic("the server didn't stop cleanly")
  }
}

// The quickest of several tries leaves out the machine's other work.
fn is_slow(times: [Duration]) -> Bool { times.all(time => time > 100ms) }

fn Player.time_page(self, page: Str) -> List<Duration> {
  List.filled_by(10, _ => timed(() => { _ = @api.get("/games/{@game}/{page}") }))
}

fn timed<E>(request: fn() fails E) -> Duration {
  began = Clock.monotonic()
  request()
  Clock.monotonic() - began
}

fn read_pages(player: Player) -> List<List<u8>> {
  Player { api, game } = player
  pages: List<Text> = ["catalog", "bulls", "estimates", "sales", "trials", "matings", "debrief"]
  var bodies = pages.map(page => api.get("/games/{game}/{page}").body)
  bodies.push(api.get("/games/{game}/records?from=15000&limit=1000").body)
  bodies.push(api.get("/games/{game}/kinship?sire=900&dam=15000").body)
  bodies.push(api.get("/games").body)
  bodies
}

fn read_auctions(player: Player) -> List<List<u8>> {
  List.filled_by(10, at => player.api.get("/games/{player.game}/bids?year={at + 1}").body)
}
