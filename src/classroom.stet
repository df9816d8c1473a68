// The routes that set a game up.
import json { Json }
import server/http { Created, Reply, Request, Response, SignedIn }
import server/private_rows { Private }
import server/verbs { Verbs }
import ./game { Game, KinshipLimit, Name }
import ./state { database }

pub fn add_routes(edit router: http.Router<Text>) { router.write("POST /games", create) }

data NewGame is Json { title: Name, kinship_limit: KinshipLimit }
data GameView is Json { id: Text, title: Text, kinship_limit: KinshipLimit }

fn create(caller: SignedIn<Text>, request: Request, new: NewGame) -> Response {
  database.write(request, caller, (state, tx) => {
    id = tx.new_id()
    state.games.insert((tx.user_id, id), Private(id, Game(new.title, new.kinship_limit)))
    Created(GameView { id, title: new.title, kinship_limit: new.kinship_limit }).respond()
  })
}
