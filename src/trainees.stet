// The routes by which trainees make their moves.
import json { Json }
import server/http { Request, Response, SignedIn }
import server/verbs { Verbs }
import ./access
import ./herdbook { BullId }

pub fn add_routes(edit router: http.Router<Text>) { router.write("POST /games/:id/purchases", buy) }

data Purchase is Json { bull: BullId }
data Receipt is Json { bull: BullId, price: Int }

fn buy(caller: SignedIn<Text>, request: Request, id: Str, purchase: Purchase) -> Response {
  access.make_move(request, caller, id, (game, stud, _) => {
    lot = game.buy(stud, purchase.bull)
    http.json_of(201, Receipt { bull: lot.bull, price: lot.price })
  })
}
