// Logging in, passwords, and changing the instructor.
import server/scenarios { TestClient, anonymous, kill }
import ./helpers {
  a_then_b, any_order, book, booking_on, everything, log_in, mondays, restart_as, short_term,
  term_of, try_login, with_course,
}

// Who a start names. Ann is a pair, and a password of one letter is too short to be accepted.
type Named = fresnel | young | airy | ann | nobody
data Start { name: Named, has_short_password: Bool, after_crash: Bool }
type Starts = List<Start> where it.size <= 6

fn check_is_shut_out(name: Str, client: TestClient) {
  expect client.get("/timetable").status() == 401
  expect client.put("/term", short_term).status() == 401
  expect try_login(name, "{name} password").status() == 401
}

test "a pair changes its password, and the instructor resets a forgotten one" with scenarios {
  with_course(short_term, ["ann", "bo"], instructor => {
    change = `{"old_password": "ann password", "new_password": "fringes of light"}`
    expect log_in("ann").put("/password", change).status() == 200
    expect anonymous().post("/login", "name=ann&password=ann+password", :form).status() == 401
    expect instructor.put("/pairs/ann/password", `{"password": "ann password"}`).status() == 204
    expect log_in("ann").get("/pairs/ann").status() == 200
  })
}

test "logging out ends one token, and a reset of the password ends the rest" with scenarios {
  with_course(term_of(mondays(3), a_then_b), ["ann"], instructor => {
    (first, second) = (log_in("ann"), log_in("ann"))
    expect first.post("/logout", "").status() == 204
    expect first.get("/pairs/ann").status() == 401 and second.get("/pairs/ann").status() == 200

    expect instructor.put("/pairs/ann/password", `{"password": "fringes of light"}`).status() == 204
    expect second.get("/pairs/ann").status() == 401
    expect try_login("ann", "ann password").status() == 401
    expect try_login("ann", "fringes of light").status() == 200
  })
}

test "a start that adds an instructor shuts out the last, and no other does" with scenarios {
  with_course(term_of(mondays(2), any_order), ["ann"], fresnel => {
    ann = log_in("ann")
    expect book(ann, "ann", "a", 1).status() == 200
    before = everything(fresnel)

    restart_as("fresnel", "another password")
    expect everything(fresnel) == before and everything(log_in("fresnel")) == before
    expect try_login("fresnel", "another password").status() == 401

    restart_as("ann", "another password")
    expect everything(fresnel) == before
    expect ann.get("/timetable").status() == 403 and log_in("ann").get("/timetable").status() == 403

    restart_as("young", "young password")
    check_is_shut_out("fresnel", fresnel)
    young = log_in("young")
    expect everything(young) == before
    expect ann.get("/pairs/ann").json_at("bookings.a") == booking_on(1)

    restart_as("", "")
    expect everything(young) == before
    check_is_shut_out("fresnel", fresnel)
  })
}

test "whatever the starts, only the last instructor to be added has access" (starts: Starts)
    with scenarios {
  with_course(term_of(mondays(2), any_order), ["ann"], fresnel => {
    ann = log_in("ann")
    before = everything(fresnel)
    var added: List<(Text, TestClient)> = [("fresnel", fresnel)]
    for Start { name, has_short_password, after_crash } in starts {
      if after_crash { kill() }
      password = if has_short_password { "x" } else { "{name.name} password" }
      restart_as(if name is :nobody { "" } else { name.name }, password)

      is_new = name is not :ann and name is not :nobody and added.all(it => it.0 != name.name)
      if is_new and not has_short_password { added.push((name.name, log_in(name.name))) }
      for at, (instructor, client) in added {
        if at < added.size - 1 {
          check_is_shut_out(instructor, client)
        } else {
          expect everything(client) == before
        }
      }

      expect ann.get("/pairs/ann").status() == 200 and ann.get("/timetable").status() == 403
    }
  })
}

test "whatever fails as an instructor is added, there's just one" with scenarios {
  with_course(term_of(mondays(2), any_order), ["ann"], fresnel => {
    simulate(() => restart_as("young", "young password"))
    is_added = try_login("young", "young password").status() == 200
    expect fresnel.get("/timetable").status() == if is_added { 401 } else { 200 }
  })
}
