// The instructor's routes for pairs.
import error
import json { Json }
import server/http { Request, Response, Staff }
import server/members
import server/verbs { Verbs }
import ./changes
import ./course { Enrolment, Pair }
import ./state { database, max_pairs }
import ./term { Name }

pub fn add_routes(edit router: http.Router<Text>) {
  router.with(members.slow, group => group.write("POST /pairs", enrol))

  // allow(mass-assignment): the instructor sets every field of an enrolment.
  router.write("PUT /pairs/:pair/enrolment", set_enrolment)
  router.write("DELETE /pairs/:pair", withdraw)
  router.write("PUT /pairs/:pair/done/:experiment", sign_off)
  router.write("DELETE /pairs/:pair/done/:experiment", undo_sign_off)
}

data NewPair is Json { name: Name, password: Text, enrolment: Enrolment }

fn enrol(caller: Staff<Text>, request: Request, new: NewPair) -> Response {
  password = members.hash_password(new.password, database)
  database.write(request, caller, (state, tx) => {
    if state.pairs.size() >= max_pairs {
      fail error.conflict("A course can have {max_pairs} pairs.", code: "too_many_pairs")
    }

    member = members.add_account(edit tx, new.name, password, database)
    record = Pair { account: member.id, enrolment: new.enrolment }
    changes.make(edit state, tx, 201, revised => revised.pairs.insert(new.name, record))
  })
}

fn set_enrolment(
  caller: Staff<Text>,
  request: Request,
  pair: Name,
  enrolment: Enrolment,
) -> Response {
  database.write(request, caller, (state, tx) => {
    record = Pair { ..error.found(state.pairs.get(pair)), enrolment }
    changes.make(edit state, tx, 200, revised => revised.pairs.put(pair, record))
  })
}

fn withdraw(caller: Staff<Text>, request: Request, pair: Name) -> Response {
  database.write(request, caller, (state, tx) => {
    record = error.found(state.pairs.get(pair))
    members.remove_account(edit tx, record.account, members.as_staff(caller), database)
    changes.make(edit state, tx, 200, revised => revised.pairs.remove(pair))
  })
}

fn sign_off(caller: Staff<Text>, request: Request, pair: Name, experiment: Name) -> Response {
  database.write(request, caller, (state, tx) => {
    var record = error.found(state.pairs.get(pair))
    _ = error.found(state.term.experiments.get(experiment))
    record.sign_off(experiment)
    changes.make(edit state, tx, 200, revised => revised.pairs.put(pair, record))
  })
}

fn undo_sign_off(caller: Staff<Text>, request: Request, pair: Name, experiment: Name) -> Response {
  database.write(request, caller, (state, tx) => {
    var record = error.found(state.pairs.get(pair))
    if not record.done.swap_remove(experiment) { fail error.not_found() }
    changes.make(edit state, tx, 200, revised => revised.pairs.put(pair, record))
  })
}
