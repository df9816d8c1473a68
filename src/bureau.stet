// The routes that publish what's known of the animals, to everyone in a game.
import json { Json }
import server/http { Request, SignedIn }
import server/verbs { Verbs }
import ./access
import ./herdbook { BullId, CowId, Herd, Herdbook, Milk, Year }

pub fn add_routes(edit router: http.Router<Text>) { router.read("GET /games/:id/catalog", catalog) }

data RecordView is Json { cow: CowId, sire: BullId, herd: Herd, milk: Milk, recorded: Year }

fn record_view(book: Herdbook, id: CowId) -> RecordView {
  cow = book.cow(id)
  RecordView { cow: id, sire: cow.sire, herd: cow.herd, milk: cow.milk, recorded: cow.recorded }
}

data LotView is Json { bull: BullId, price: Int, sire: BullId, dam: RecordView }
data Catalog is Json { year: Year, lots: List<LotView> }

fn catalog(caller: SignedIn<Text>, request: Request, id: Str) -> Catalog {
  access.read_game(request, caller, id, (game, book) => {
    lots = game.lots_on_sale().map(lot => {
      parents = book.bull(lot.bull).parents else panic("only a founder has no parents")
      LotView {
        bull: lot.bull,
        price: lot.price,
        sire: parents.sire,
        dam: record_view(book, parents.dam),
      }
    })

    Catalog { year: game.year, lots }
  })
}
