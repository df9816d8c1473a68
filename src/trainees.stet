// The routes by which trainees make their moves.
import json { Json }
import server/http { Request, Response, SignedIn }
import server/verbs { Verbs }
import ./access
import ./game { Daughters, StudId, Trial }
import ./herdbook { BullId, Herd, Year }

pub fn add_routes(edit router: http.Router<Text>) {
  router.write("POST /games/:id/purchases", buy)
  router.write("POST /games/:id/trials", order_trial)
  router.read("GET /games/:id/trials", list_trials)
}

data Purchase is Json { bull: BullId }
data Receipt is Json { bull: BullId, price: Int }

fn buy(caller: SignedIn<Text>, request: Request, id: Str, purchase: Purchase) -> Response {
  access.make_move(request, caller, id, (game, stud, _) => {
    lot = game.buy(stud, purchase.bull)
    http.json_of(201, Receipt { bull: lot.bull, price: lot.price })
  })
}

data NewTrial is Json { bull: BullId, herd: Herd, daughters: Daughters }

data TrialView is Json {
  stud: StudId,
  bull: BullId,
  herd: Herd,
  daughters: Int,
  fee: Int,
  year: Year,
  due_year: Int,
}

data TrialList is Json { trials: List<TrialView> }

fn trial_view(trial: Trial) -> TrialView {
  Trial { stud, bull, herd, daughters, year } = trial
  TrialView { stud, bull, herd, daughters, fee: trial.fee(), year, due_year: trial.due_year() }
}

fn order_trial(caller: SignedIn<Text>, request: Request, id: Str, new: NewTrial) -> Response {
  access.make_move(request, caller, id, (game, stud, _) => {
    http.json_of(201, trial_view(game.order_trial(stud, new.bull, new.herd, new.daughters)))
  })
}

fn list_trials(caller: SignedIn<Text>, request: Request, id: Str) -> TrialList {
  access.read_game(request, caller, id, (game, _) => TrialList {
    trials: game.trials.map(trial_view),
  })
}
