// Proving the Young Bulls: a cattle breeding game, served over HTTP. NOTES.md lists the rules that
// must always hold, and README.md says how each is checked.

import cores
import settings
import system
import server/auth
import server/config
import server/http
import server/members
import server/private_rows
import server/saved_state
import ./access
import ./accounts
import ./bidding
import ./bureau
import ./classroom
import ./debrief
import ./game { Game }
import ./secrecy
import ./sheets { SealedBox }
import ./state { database, State }
import ./trainees
import ./world { World }

// A game's rows can only be read for someone who has a seat in it, or by the rules on changes.
claim never uses private_rows.read_as except [access.viewer_for, access.writer_for, State.rules]

// Only a Viewer and the rules look inside a saved row.
claim never uses private_rows.Private.read_for_index

claim never uses private_rows.Private.read except [
  access.Viewer.game,
  access.Viewer.world,
  State.rules,
]

// Routes reach a saved World only through these four functions. secrecy.stet proves that their
// replies don't depend on its true values until the reveal, so a fifth needs a proof there too.
claim never uses access.Viewer.world except [
  access.show_game,
  access.apply_move,
  classroom.move_on,
  classroom.debrief_for,
]

// The true values leave a World only through the debrief, or blurred by chance in a year's records.
claim never uses World.true_merit except [debrief.of_game]
claim never uses World.true_feeding except [debrief.of_game]
claim never uses World.record_daughter except [Game.advance]

// A sealed sheet is read only to show it to its own stud, to settle the auction, or by the rules.
claim never uses SealedBox.open except [access.sheet_for, Game.settled, State.rules]

// Nothing works out an auction's result without closing it.
claim never uses Game.settled except [bidding.hammer, classroom.move_on]

fn add_routes(edit router: http.Router<Text>) {
  accounts.add_routes(edit router)
  classroom.add_routes(edit router)
  bureau.add_routes(edit router)
  trainees.add_routes(edit router)
  bidding.add_routes(edit router)
  router.health("/healthz", () => true)
}

fn sign_in(request: http.SignInRequest) -> auth.SignIn<Text> {
  members.identify_caller(request, database.members())
}

// HOSTS lists the names that the server answers to, and DATA is the folder for its data.
fn main() {
  system.private_file_modes()  // so that this machine's other users can't read what it saves
  host = settings.host("HOST") else "127.0.0.1"
  port = settings.port("PORT") else 8080

  http_config = http.Config {
    max_body: 65_536,
    logged_params: ["id"],  // The log shows each write's :id, so it mustn't be a secret.
  }

  // Each key keeps a reply in memory for a day, and anyone may sign up. A reply is up to 16 KB, or
  // 170 KB for a hammer.
  store_options = saved_state.Options { max_idempotency_keys_per_caller: 3000 }

  // Check the settings first, since opening the data may upgrade it, and that can't be undone.
  http_config.validate(host)
  with saved_state.Store = database.open(store_options) {
    // Up to four cores serve requests. They share what's provided above, and each has its own
    // copy of anything that's created inside this call.
    cores.each(config.core_count(port), _ => {
      http.serve(
        host,
        port,
        http_config,
        sign_in,
        http.coded_errors,
        add_routes,
        store: database.upkeep(),
      )
    })
  }
}
