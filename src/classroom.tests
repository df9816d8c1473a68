import json
import tasks
import server/scenarios
import ./test_class {
  is_refused, kill_and_restart, mating_of, new_class, new_people, purchase_of, sign_up, with_server,
}

data HerdFeeding is Json { feeding: Int }
data Worth is Json { stud: Int, bulls_worth: Int }

// An object with just these numbers from the one at `path`, in this order.
fn numbers_at(reply: scenarios.Reply, path: Str, fields: [Text]) -> json.Writer {
  var object = json.object()
  for field in fields { object = object.put(field, reply.int_at("{path}.{field}")) }
  object
}

// The dearest lot has the dam with the best raw record, so buying him misleads in most games.
fn debrief_with_a_misled_purchase() -> scenarios.Reply {
  people = new_people("ann")
  for _ in 0..10 {
    class = people.new_game()
    for year in 1..=10 {
      class.advance_to(year)
      dearest = class.lots().max_by(lot => lot.price) else panic("there are lots")
      class.make(if year % 2 == 0 { class.first } else { class.second }, purchase_of(dearest.bull))
    }

    class.finish_and_reveal()
    debrief = class.read("/debrief")
    if debrief.int_at("misled.size") > 0 { return debrief }
  }

  panic("one of a hundred such purchases misleads")
}

test "a game needs a title, and a kinship limit from 0 to 1" with scenarios {
  with_server(() => {
    ann = sign_up("ann")
    expect ann.post("/games", `{"title":"Spring","kinship_limit":0.0625}`).status() == 201
    expect ann.post("/games", `{"title":" ","kinship_limit":0.0625}`).status() == 400
    expect ann.post("/games", `{"title":"Spring","kinship_limit":6.25}`).status() == 400
    expect ann.post("/games", `{"title":"Spring"}`).status() == 400
  })
}

test "a title or a stud's name has up to 80 characters, however many bytes they take"
    with scenarios {
  with_server(() => {
    (class, _) = (new_class("ann"), sign_up("cy"))
    for (letters, status) in [(81, 400), (80, 201)] {
      name = "é".repeat(letters)
      game = json.object().put("title", name).put("kinship_limit", 1).finish()
      stud = json.object().put("trainee", "cy").put("name", name).finish()
      expect class.instructor.post("/games", game).status() == status
      expect class.instructor.post("{class.path}/studs", stud).status() == status
    }
  })
}

test "an instructor's 50 games are listed in pages, newest first, and there's no room for more"
    with scenarios {
  with_server(() => {
    ann = sign_up("ann")
    body = `{"title":"Spring","kinship_limit":0}`
    ids = List.filled_by(50, _ => ann.post("/games", body).text_at("id"))
    expect ann.post("/games", body).status() == 409

    first = ann.get("/games?limit=30")
    second = ann.get("/games?limit=30&from={first.text_at("next")}")
    listed = [first, second].flat_map(page => {
      List.filled_by(page.int_at("games.size"), at => page.text_at("games.{at}.id"))
    })

    expect listed == ids.reversed() and second.json_at("next") == "null"
  })
}

test "a page of games has a limit from 1 to 200" with scenarios {
  with_server(() => {
    ann = new_class("ann").instructor
    for limit in [1, 200] {
      expect ann.get("/games?limit={limit}").int_at("games.size") == 1
    }

    for limit in [0, 201] { expect ann.get("/games?limit={limit}").status() == 400 }
  })
}

test "only the instructor deletes a game" with scenarios {
  with_server(() => {
    class = new_class("ann")
    expect class.first.delete(class.path).status() == 403
    expect class.instructor.delete(class.path).status() == 204
    expect class.first.get("/games").int_at("games.size") == 0
  })
}

test "the instructor enrolls trainees, who then see the game" with scenarios {
  with_server(() => {
    (class, cy) = (new_class("ann"), sign_up("cy"))
    expect class.second.get(class.path).int_at("your_stud") == 1
    expect class.second.get("/games").int_at("games.0.studs.1.cash") == 50_000
    expect cy.get(class.path).status() == 404 and cy.get("/games").int_at("games.size") == 0

    expect is_refused(class.enroll("nobody"), "no_such_member")
    expect is_refused(class.enroll(each("ann", "ann1")), "already_enrolled")
    expect class.first.post("{class.path}/studs", `{"trainee":"cy","name":"Cy's"}`).status() == 403
  })
}

test "only the instructor starts a game, which opens the catalog" with scenarios {
  with_server(() => {
    class = new_class("ann")
    expect class.read("/catalog").int_at("lots.size") == 0
    expect class.first.post("{class.path}/advance", `{"from_year":0}`).status() == 403
    expect class.advance_from(0).text_at("phase") == "playing"

    catalog = class.read("/catalog")
    expect catalog.int_at("year") == 1 and catalog.int_at("lots.size") == 10
    expect catalog.int_at("lots.0.price") == max(catalog.int_at("lots.0.dam.milk") - 6000, 500)
  })
}

test "two requests to end a year end only one" with scenarios {
  with_server(() => {
    class = new_class("ann")
    class.advance_to(1)
    replies = simulate(only: [], () => tasks.map_index(2, _ => class.advance_from(1)))
    expect replies.count(reply => is_refused(reply, "wrong_year")) == 1
    expect class.read("").int_at("year") == 2
  })
}

test "the truth is hidden from everyone until the instructor reveals it, after ten years"
    with scenarios {
  with_server(() => {
    (class, outsider) = (new_class("ann"), sign_up("cy"))
    debrief_path = "{class.path}/debrief"
    class.advance_to(10)
    expect is_refused(class.reveal_by(class.instructor), "not_finished")
    expect class.advance_from(10).text_at("phase") == "finished"

    expect class.reveal_by(class.first).status() == 403
    expect class.reveal_by(outsider).status() == 404
    for person in [class.instructor, class.first] {
      expect is_refused(person.get(debrief_path), "not_revealed")
    }

    for _ in 0..2 {
      expect class.reveal_by(class.instructor).text_at("phase") == "revealed"
    }

    debrief = class.first.get(debrief_path)
    expect debrief.int_at("herds.size") == 8 and debrief.int_at("standings.0.score") == 50_000
    expect outsider.get(debrief_path).status() == 404

    kill_and_restart()
    expect class.first.get(debrief_path).body == debrief.body
  })
}

// Anyone can run a game of their own to its reveal. The proofs in secrecy.stet would all hold if
// that showed them the true values of every other game.
test "no two games are dealt the same feeding or the same bulls, even after a restart"
    with scenarios {
  with_server(() => {
    people = new_people("ann")
    var feedings = Set<List<Int>>(), merits = Set<List<Int>>()
    for round in 0..3 {
      if round != 1 { kill_and_restart() }

      class = people.new_game()
      class.finish_and_reveal()
      herds = json.decode<List<HerdFeeding>>(class.read("/debrief").json_at("herds"))
      feedings.add(herds.map(herd => herd.feeding))
      merits.add(class.true_bulls().filter(row => row.bull < 8).map(row => row.true_merit))
    }

    expect feedings.size == 3 and merits.size == 3
  })
}

// Each game is dealt at random, so this plays several to meet calves on both sides of the average.
test "a calf from year 10 is in the debrief with no records, and counts in his stud's worth"
    with scenarios {
  with_server(() => {
    people = new_people("ann")
    var calf_merits = List<Int>()
    for _ in 0..8 {
      class = people.new_game()
      class.advance_to(1)
      class.make(class.first, purchase_of(8))
      class.advance_to(10)
      class.make(class.first, mating_of(8, 0))
      class.finish_and_reveal()

      (debrief, bulls) = (class.read("/debrief"), class.true_bulls())
      calf = class.read("/matings").int_at("matings.0.calf")
      at = bulls.find_where(row => row.bull == calf) else panic("every bull is listed")
      fields: List<Text> = ["stud", "daughters", "estimated_merit", "raw_average", "feeding"]
      expect fields.map(field => debrief.json_at("bulls.{at}.{field}"))
        == ["0", "0", "null", "null", "null"]

      own = bulls.filter(row => row.bull == 8 or row.bull == calf)
      standings = json.decode<List<Worth>>(debrief.json_at("standings"))
      expect standings.has(Worth {
        stud: 0,
        bulls_worth: 15 * own.sum(row => max(row.true_merit, 0)),
      })

      calf_merits.push(bulls[at].true_merit)
    }

    expect calf_merits.any(merit => merit > 0) and calf_merits.any(merit => merit < 0)
  })
}

test "a misled purchase is shown with just its own fields, in order" with scenarios {
  with_server(() => {
    debrief = debrief_with_a_misled_purchase()
    figures: List<Text> = ["id", "milk", "feeding", "estimate", "true_merit"]
    expected = numbers_at(debrief, "misled.0", ["stud", "year"])
      .put("choice", "purchase")
      .object("chosen", numbers_at(debrief, "misled.0.chosen", figures))
      .object("passed_over", numbers_at(debrief, "misled.0.passed_over", figures))
    expect debrief.body.contains("\"misled\":[{expected.finish()}")
  })
}
