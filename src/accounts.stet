// Logging in and out, and passwords. Nobody signs up: the instructor enrols each pair.
import error
import json { Json }
import server/account { Password }
import server/http { Anyone, NoLimit, Request, Response, SignedIn, Staff }
import server/members
import server/verbs { Verbs }
import ./access
import ./state { database, instructor_role }
import ./term { Name }

pub fn add_routes(edit router: http.Router<Text>) {
  router.write("POST /logout", log_out)

  // These hash a password, so they get a longer time limit.
  router.with(members.slow, group => {
    group.write("POST /login", log_in)
    group.write("PUT /password", change_password)
    group.write("PUT /pairs/:pair/password", reset_password)
  })
}

// Adds the instructor that the settings name, unless that name has been used. The same change
// removes every earlier instructor, which ends their sessions.
pub fn add_instructor_from_env() {
  members.add_admin_from_env_with(
    "INSTRUCTOR_NAME",
    "INSTRUCTOR_PASSWORD",
    database,
    instructor_role,
    (draft, added) => {
      for member in draft.tx.members.list().items {
        if access.is_instructor(member.role) and member.id != added.id {
          members.remove_account(edit draft.tx, member.id, members.allowed_by_app(), database)
        }
      }
    },
  )
}

// server/members limits logins itself.
fn log_in(_: Anyone<NoLimit>, request: Request) -> Response {
  members.log_in_by_name(request, database)
}

fn log_out(caller: SignedIn<Text>, request: Request) -> Response {
  members.log_out(request, caller, database)
}

data PasswordChange is Json { old_password: Password, new_password: Password }

fn change_password(caller: SignedIn<Text>, request: Request, change: PasswordChange) -> Response {
  PasswordChange { old_password, new_password } = change
  members.new_password(request, caller, old_password, new_password, database, (_, member) => {
    member.to_response()
  })
}

data PasswordReset is Json { password: Text }

fn reset_password(
  caller: Staff<Text>,
  request: Request,
  pair: Name,
  reset: PasswordReset,
) -> Response {
  password = members.hash_password(reset.password, database)
  database.write(request, caller, (state, tx) => {
    record = error.found(state.pairs.get(pair))
    members.set_password(edit tx, record.account, password, members.as_staff(caller), database)
    http.empty(204)
  })
}
