// The routes by which trainees make their moves, and see everyone's.
import error
import json { Json }
import server/http { Request, Response, SignedIn }
import server/verbs { Verbs }
import ./access
import ./game { Daughters, Mating, mating_fee, StudId, Trial }
import ./herdbook { BullId, CowId, Herd, Year }
import ./kinship { Coefficient }

pub fn add_routes(edit router: http.Router<Text>) {
  router.write("POST /games/:id/purchases", buy)
  router.write("POST /games/:id/trials", order_trial)
  router.read("GET /games/:id/trials", list_trials)
  router.read("GET /games/:id/kinship", show_kinship)
  router.write("POST /games/:id/matings", mate)
  router.read("GET /games/:id/matings", list_matings)
}

data Purchase is Json { bull: BullId, year: Year? }
data Receipt is Json { bull: BullId, price: Int }

fn buy(caller: SignedIn<Text>, request: Request, id: Str, purchase: Purchase) -> Response {
  access.make_move(request, caller, id, purchase.year, (game, stud, _) => {
    lot = game.buy(stud, purchase.bull)
    http.json_of(201, Receipt { bull: lot.bull, price: lot.price })
  })
}

data NewTrial is Json { bull: BullId, herd: Herd, daughters: Daughters, year: Year? }

data TrialView is Json {
  stud: StudId,
  bull: BullId,
  herd: Herd,
  daughters: Int,
  fee: Int,
  year: Year,
  due_year: Int,
}

data TrialList is Json { trials: List<TrialView> }

fn trial_view(trial: Trial) -> TrialView {
  Trial { stud, bull, herd, daughters, year } = trial
  TrialView { stud, bull, herd, daughters, fee: trial.fee(), year, due_year: trial.due_year() }
}

fn order_trial(caller: SignedIn<Text>, request: Request, id: Str, new: NewTrial) -> Response {
  access.make_move(request, caller, id, new.year, (game, stud, _) => {
    http.json_of(201, trial_view(game.order_trial(stud, new.bull, new.herd, new.daughters)))
  })
}

fn list_trials(caller: SignedIn<Text>, request: Request, id: Str) -> TrialList {
  access.read_game(request, caller, id, (game, _) => TrialList {
    trials: game.trials.map(trial_view),
  })
}

data Pair is http.Query { sire: BullId, dam: CowId }
data KinshipView is Json { kinship: Coefficient, is_within_limit: Bool }

fn show_kinship(caller: SignedIn<Text>, request: Request, id: Str, pair: Pair) -> KinshipView {
  access.read_game(request, caller, id, (game, book) => {
    if not book.has_bull(pair.sire) or not book.has_cow(pair.dam) { fail error.not_found() }
    coefficient = kinship.of_mates(book, pair.sire, pair.dam)
    KinshipView { kinship: coefficient, is_within_limit: game.allows_kinship(coefficient) }
  })
}

data NewMating is Json { sire: BullId, dam: CowId, year: Year? }

data MatingView {
  stud: StudId,
  sire: BullId,
  dam: CowId,
  kinship: Coefficient,
  fee: Int,
  year: Year,
  calf: BullId?,
}

MatingView is Json { writes_null = true }

data MatingList is Json { matings: List<MatingView> }

fn mating_view(mating: Mating) -> MatingView {
  MatingView {
    stud: mating.stud,
    sire: mating.sire,
    dam: mating.dam,
    kinship: mating.kinship,
    fee: mating_fee,
    year: mating.year,
    calf: mating.calf,
  }
}

fn mate(caller: SignedIn<Text>, request: Request, id: Str, new: NewMating) -> Response {
  access.make_move(request, caller, id, new.year, (game, stud, book) => {
    http.json_of(201, mating_view(game.mate(stud, new.sire, new.dam, book)))
  })
}

fn list_matings(caller: SignedIn<Text>, request: Request, id: Str) -> MatingList {
  access.read_game(request, caller, id, (game, _) => MatingList {
    matings: game.matings.map(mating_view),
  })
}
