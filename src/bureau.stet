// The routes that publish the animals, their records and their sales, to everyone in a game.
import json { Json }
import server/http { Request, SignedIn }
import server/verbs { Verbs }
import ./access
import ./estimate
import ./game { StudId }
import ./herdbook { Bull, BullId, Cow, CowId, Herd, Herdbook, Milk, Year }
import ./reliability

pub fn add_routes(edit router: http.Router<Text>) {
  router.read("GET /games/:id/catalog", catalog)
  router.read("GET /games/:id/bulls", list_bulls)
  router.read("GET /games/:id/records", records)
  router.read("GET /games/:id/estimates", estimates)
  router.read("GET /games/:id/sales", list_sales)
}

data RecordView is Json { cow: CowId, sire: BullId, herd: Herd, milk: Milk, recorded: Year }

fn record_view(book: Herdbook, id: CowId) -> RecordView {
  cow = book.cow(id)
  RecordView { cow: id, sire: cow.sire, herd: cow.herd, milk: cow.milk, recorded: cow.recorded }
}

data LotView {
  bull: BullId,
  price: Int,
  paid: Int?,
  bidders: Int,
  top_bid: Int?,
  sire: BullId,
  dam: RecordView,
  sold_to: StudId?,
}

LotView is Json { writes_null = true }

data Catalog is Json { year: Year, lots: List<LotView> }

fn catalog(caller: SignedIn<Text>, request: Request, id: Str) -> Catalog {
  access.read_game(request, caller, id, (game, book) => {
    lots = game.lots_on_sale().map(lot => {
      parents = book.parents(lot.bull)
      demand = game.demand_for(lot)
      LotView {
        bull: lot.bull,
        price: lot.price,
        paid: game.paid_for(lot),
        bidders: demand.bidders,
        top_bid: demand.top_bid,
        sire: parents.sire,
        dam: record_view(book, parents.dam),
        sold_to: game.owners.get(lot.bull),
      }
    })

    Catalog { year: game.year, lots }
  })
}

data BullView { bull: BullId, born: Year, sire: BullId?, dam: CowId?, stud: StudId? }
BullView is Json { writes_null = true }

data BullSearch is http.Query { stud: StudId? }
data BullList is Json { bulls: List<BullView> }

fn list_bulls(caller: SignedIn<Text>, request: Request, id: Str, search: BullSearch) -> BullList {
  access.read_game(request, caller, id, (game, book) => {
    all = List.filled_by(book.bulls.size, at => {
      Bull { parents, born } = book.bulls[at]
      BullView {
        bull: BullId(at),
        born,
        sire: parents?.sire,
        dam: parents?.dam,
        stud: game.owners.get(BullId(at)),
      }
    })

    BullList { bulls: all.filter(bull => search.stud is none or bull.stud == search.stud) }
  })
}

type PageSize = Int where 1 <= it <= 1000

data RecordSearch is http.Query {
  sire: BullId?,
  herd: Herd?,
  from: Size = 0,
  limit: PageSize = 200,
}

// `next` is the `from` of the following page.
data RecordPage { records: List<RecordView>, next: Size? }
RecordPage is Json { writes_null = true }

fn records(caller: SignedIn<Text>, request: Request, id: Str, search: RecordSearch) -> RecordPage {
  access.read_game(request, caller, id, (_, book) => {
    var found = List<RecordView>()
    for at in search.from..book.cows.size {
      if not search.matches(book.cows[at]) { continue }
      if found.size == search.limit { return RecordPage { records: found, next: at } }
      found.push(record_view(book, CowId(at)))
    }

    RecordPage { records: found, next: none }
  })
}

fn RecordSearch.matches(self, cow: Cow) -> Bool {
  (@sire is none or @sire == cow.sire) and (@herd is none or @herd == cow.herd)
}

// The raw averages are there for comparison. Nothing is ranked or sold by them.
data BullEstimate is Json {
  rank: Int,
  bull: BullId,
  merit: Int,
  daughters: Int,
  reliability: Int,
  raw_average: Int,
}

data HerdEstimate is Json { herd: Herd, records: Int, level: Int, raw_average: Int }

data Estimates is Json {
  year: Year,
  records: Int,
  bulls: List<BullEstimate>,
  herds: List<HerdEstimate>,
}

// These are worked out for each request, so they can't fall behind the herdbook.
fn estimates(caller: SignedIn<Text>, request: Request, id: Str) -> Estimates {
  access.read_game(request, caller, id, (game, book) => estimates_of(game.year, book))
}

fn estimates_of(year: Year, book: Herdbook) -> Estimates {
  // The page is the ranking of the herdbook's records, each taken once, and rank 1 is the best.
  claim result.records == book.cows.size
  claim result.bulls.size == estimate.rank_bulls(book.cows).size
  claim every at, ranked in estimate.rank_bulls(book.cows) {
    result.bulls[at].bull == ranked.bull and result.bulls[at].merit == ranked.merit
  }

  claim every at, row in result.bulls {
    row.rank == at + 1
      and row.daughters == book.cows.count(cow => cow.sire == row.bull)
      and row.reliability == reliability.of_bulls(book.cows)[Int(row.bull)]
      and reliability.is_possible(row.reliability, row.daughters)
  }

  claim every row in result.herds {
    row.records == book.cows.count(cow => cow.herd == row.herd)
      and row.level == estimate.herd_level(book.cows, estimate.rank_bulls(book.cows), row.herd)
  }

  // No bull is ranked ahead of a better one.
  claim every a in result.bulls {
    every b in result.bulls {
      if a.merit > b.merit { a.rank < b.rank }
    }
  }

  cows = book.cows
  ranking = estimate.rank_bulls(cows)
  reliabilities = reliability.of_bulls(cows)
  daughters = cows.group_by(cow => cow.sire)
  bulls = List.filled_by(ranking.size, at => {
    ranked = ranking[at]
    BullEstimate {
      rank: at + 1,
      bull: ranked.bull,
      merit: ranked.merit,
      daughters: ranked.daughters,
      reliability: reliabilities[Int(ranked.bull)],
      raw_average: estimate.average_milk(
        daughters.get(ranked.bull) else panic("he's ranked by his daughters")
      ),
    }
  })

  herds = Herd.all.filter_map(herd => {
    level = try estimate.herd_level(cows, ranking, herd)
    members = cows.filter(cow => cow.herd == herd)
    HerdEstimate { herd, records: members.size, level, raw_average: estimate.average_milk(members) }
  })

  Estimates { year, records: cows.size, bulls, herds }
}

data SaleView { year: Year, bull: BullId, stud: StudId?, doses: Int, income: Int }
SaleView is Json { writes_null = true }

data SaleSearch is http.Query { year: Year? }
data SaleList is Json { sales: List<SaleView> }

fn list_sales(caller: SignedIn<Text>, request: Request, id: Str, search: SaleSearch) -> SaleList {
  access.read_game(request, caller, id, (game, _) => {
    sales = game.sales.filter(sale => search.year is none or search.year == sale.year).map(sale => {
      SaleView {
        year: sale.year,
        bull: sale.bull,
        stud: game.owners.get(sale.bull),
        doses: sale.doses,
        income: sale.income(),
      }
    })

    SaleList { sales }
  })
}
