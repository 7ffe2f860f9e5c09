// These tests run the real server on a simulated network, disk and clock. Each begins on the
// morning of Monday 2027-03-01.
import server/scenarios { TestClient, anonymous, as_user, kill, start }

const environment: List<Text> = ["INSTRUCTOR_NAME=fresnel", "INSTRUCTOR_PASSWORD=fresnel password"]

fn with_server(scene: fn()) { scenarios.run(main, settings: environment, scene) }

fn log_in(name: Str) -> TestClient {
  as_user(name)
    .with_login(anonymous().post("/login", "name={name}&password={name}+password", :form))
}

// Three Mondays and two Tuesdays. Two Monday pairs only just fit.
const short_term = `
  {
    "afternoons": ["2027-03-01", "2027-03-02", "2027-03-08", "2027-03-09", "2027-03-15"],
    "experiments": {"lenses": {}, "michelson": {"after": ["lenses"]}}
  }
  `

test "the term outlasts a crash" with scenarios {
  with_server(() => {
    instructor = log_in("fresnel")
    expect anonymous().put("/term", short_term).status() == 401
    expect instructor.put("/term", short_term).status() == 204

    kill()
    start([])
    term = instructor.get("/term")
    expect term.int_at("afternoons.size") == 5
    expect term.text_at("experiments.michelson.after.0") == "lenses"
  })
}

test "a term that makes no sense is refused" with scenarios {
  with_server(() => {
    instructor = log_in("fresnel")
    for (fields, code) in [
      (`"experiments": {}, "time_zone": "Mars/Olympus"`, "unknown_time_zone"),
      (`"experiments": {"a": {"after": ["b"]}}`, "unknown_prerequisite"),
      (`"experiments": {"a": {"after": ["a"]}}`, "circular_prerequisites"),
      (`"experiments": {"a": {"after": ["b"]}, "b": {"after": ["a"]}}`, "circular_prerequisites"),
    ] {
      reply = instructor.put("/term", `{"afternoons": [], ` + fields + "}")
      expect reply.status() == 400 and reply.text_at("error") == code
    }
  })
}
