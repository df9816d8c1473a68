import json
import tasks
import server/scenarios
import ./test_class { is_refused, kill_and_restart, new_class, new_people, sign_up, with_server }

data HerdFeeding is Json { feeding: Int }

test "a game needs a title, and a kinship limit from 0 to 1" with scenarios {
  with_server(() => {
    ann = sign_up("ann")
    expect ann.post("/games", `{"title":"Spring","kinship_limit":0.0625}`).status() == 201
    expect ann.post("/games", `{"title":" ","kinship_limit":0.0625}`).status() == 400
    expect ann.post("/games", `{"title":"Spring","kinship_limit":6.25}`).status() == 400
    expect ann.post("/games", `{"title":"Spring"}`).status() == 400
  })
}

test "an instructor's 50 games are listed in pages, newest first, and there's no room for more"
    with scenarios {
  with_server(() => {
    ann = sign_up("ann")
    body = `{"title":"Spring","kinship_limit":0}`
    ids = List.filled_by(50, _ => ann.post("/games", body).text_at("id"))
    expect ann.post("/games", body).status() == 409

    first = ann.get("/games?limit=30")
    second = ann.get("/games?limit=30&from={first.text_at("next")}")
    listed = [first, second].flat_map(page => {
      List.filled_by(page.int_at("games.size"), at => page.text_at("games.{at}.id"))
    })

    expect listed == ids.reversed() and second.json_at("next") == "null"
  })
}

test "only the instructor deletes a game" with scenarios {
  with_server(() => {
    class = new_class("ann")
    expect class.first.delete(class.path).status() == 403
    expect class.instructor.delete(class.path).status() == 204
    expect class.first.get("/games").int_at("games.size") == 0
  })
}

test "the instructor enrolls trainees, who then see the game" with scenarios {
  with_server(() => {
    (class, cy) = (new_class("ann"), sign_up("cy"))
    expect class.second.get(class.path).int_at("your_stud") == 1
    expect class.second.get("/games").int_at("games.0.studs.1.cash") == 50_000
    expect cy.get(class.path).status() == 404 and cy.get("/games").int_at("games.size") == 0

    expect is_refused(class.enroll("nobody"), "no_such_member")
    expect is_refused(class.enroll(each("ann", "ann1")), "already_enrolled")
    expect class.first.post("{class.path}/studs", `{"trainee":"cy","name":"Cy's"}`).status() == 403
  })
}

test "only the instructor starts a game, which opens the catalog" with scenarios {
  with_server(() => {
    class = new_class("ann")
    expect class.read("/catalog").int_at("lots.size") == 0
    expect class.first.post("{class.path}/advance", `{"from_year":0}`).status() == 403
    expect class.advance_from(0).text_at("phase") == "playing"

    catalog = class.read("/catalog")
    expect catalog.int_at("year") == 1 and catalog.int_at("lots.size") == 10
    expect catalog.int_at("lots.0.price") == max(catalog.int_at("lots.0.dam.milk") - 6000, 500)
  })
}

test "two requests to end a year end only one" with scenarios {
  with_server(() => {
    class = new_class("ann")
    class.advance_to(1)
    replies = simulate(only: [], () => tasks.map_index(2, _ => class.advance_from(1)))
    expect replies.count(reply => is_refused(reply, "wrong_year")) == 1
    expect class.read("").int_at("year") == 2
  })
}

test "the truth is hidden from everyone until the instructor reveals it, after ten years"
    with scenarios {
  with_server(() => {
    (class, outsider) = (new_class("ann"), sign_up("cy"))
    debrief_path = "{class.path}/debrief"
    class.advance_to(10)
    expect is_refused(class.reveal_by(class.instructor), "not_finished")
    expect class.advance_from(10).text_at("phase") == "finished"

    expect class.reveal_by(class.first).status() == 403
    expect class.reveal_by(outsider).status() == 404
    for person in [class.instructor, class.first] {
      expect is_refused(person.get(debrief_path), "not_revealed")
    }

    for _ in 0..2 {
      expect class.reveal_by(class.instructor).text_at("phase") == "revealed"
    }

    debrief = class.first.get(debrief_path)
    expect debrief.int_at("herds.size") == 8 and debrief.int_at("standings.0.score") == 50_000
    expect outsider.get(debrief_path).status() == 404

    kill_and_restart()
    expect class.first.get(debrief_path).body == debrief.body
  })
}

// Anyone can run a game of their own to its reveal. The proofs in secrecy.stet would all hold if
// that showed them the true values of every other game.
test "no two games are dealt the same feeding or the same bulls, even after a restart"
    with scenarios {
  with_server(() => {
    people = new_people("ann")
    var feedings = Set<List<Int>>(), merits = Set<List<Int>>()
    for round in 0..3 {
      if round != 1 { kill_and_restart() }

      class = people.new_game()
      class.finish_and_reveal()
      herds = json.decode<List<HerdFeeding>>(class.read("/debrief").json_at("herds"))
      feedings.add(herds.map(herd => herd.feeding))
      merits.add(class.true_bulls().filter(row => row.bull < 8).map(row => row.true_merit))
    }

    expect feedings.size == 3 and merits.size == 3
  })
}
