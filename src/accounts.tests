import server/scenarios { day, wait }
import ./test_class { new_class, sign_up, with_server }

test "an old session needs the password to delete the account" with scenarios {
  with_server(() => {
    ann = sign_up("ann")
    wait(day)
    expect ann.delete("/me").status() == 403
    expect ann.call("DELETE", "/me", `{"password":"ann password"}`).status() == 204
  })
}

test "a deleted account's games go, and its studs stay out of reach of whoever takes its name"
    with scenarios {
  with_server(() => {
    class = new_class("ann")
    class.advance_to(1)
    bull = class.buy_first_lot()
    expect class.first.delete("/me").status() == 204
    namesake = sign_up("ann1")
    wait(1m)
    expect namesake.get(class.path).status() == 404
    expect class.read("/bulls?stud=0").int_at("bulls.0.bull") == bull

    expect class.instructor.delete("/me").status() == 204
    wait(1m)
    expect class.read("").status() == 404 and class.second.get("/games").int_at("games.size") == 0
  })
}
