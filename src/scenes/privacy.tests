// What one pair can find out about another.
import server/scenarios { Reply, TestClient, anonymous }
import server/two_worlds
import ./helpers { book, enrol, log_in, short_term, with_server }

fn enrol_and_book(instructor: TestClient, name: Str) -> Reply {
  expect enrol(instructor, name, ["monday"]).status() == 201
  book(log_in(name), name, "lenses", 1)
}

test "a pair can't tell what's been booked on afternoons that it doesn't attend" with scenarios {
  set_time_limit(5m)
  two_worlds.run(with_server, worlds => {
    instructor = log_in("fresnel")
    expect instructor.put("/term", short_term).status() == 200
    expect enrol(instructor, "ann", ["tuesday"]).status() == 201
    expect enrol(instructor, "bo", ["monday"]).status() == 201

    (ann, bo) = (log_in("ann"), log_in("bo"))
    _ = worlds.secretly(
      owner: ann,
      outsiders: [bo, anonymous()],
      () => book(ann, "ann", "lenses", 2),
    )
    expect book(bo, "bo", "lenses", 2).status() == 409
    expect book(bo, "bo", "lenses", 8).status() == 200
  })
}

// Its fallback and options have to depend on what the others book, so the secret is just the name.
test "a pair can tell that another is in its way, but not what it's called" with scenarios {
  set_time_limit(5m)
  two_worlds.run(
    with_server,
    worlds => {
      instructor = log_in("fresnel")
      expect instructor.put("/term", short_term).status() == 200
      expect enrol(instructor, "bo", ["monday"]).status() == 201

      bo = log_in("bo")
      _ = worlds.secretly_either(
        owner: instructor,
        outsiders: [bo, anonymous()],
        () => enrol_and_book(instructor, "ann"),
        () => enrol_and_book(instructor, "abe"),
      )
      expect book(bo, "bo", "lenses", 1).text_at("error") == "bench_taken"
      expect book(bo, "bo", "michelson", 8).text_at("error") == "would_strand"
    },
    except: ["POST /login"],  // The test would hand the outsider the other pair's password.
  )
}
