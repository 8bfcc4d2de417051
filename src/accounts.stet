// Signing up, logging in and giving roles.
import error
import json { Json }
import server/account
import server/http { Anyone, NoLimit, Request, Response, SignedIn }
import server/members
import server/verbs { Verbs }
import ./access { Engineer, Role }
import ./state { database }

pub fn add_routes(edit router: http.Router<Text>) {
  router.write("POST /logout", log_out)
  router.write("PUT /members/:name/role", set_role)

  // These hash a password, so they get a longer time limit.
  router.with(members.slow, group => {
    group.write("POST /join", join)
    group.write("POST /login", log_in)
    group.write("POST /password", change_password)
  })
}

// server/members limits the rate of these two itself.
fn join(_: Anyone<NoLimit>, request: Request) -> Response {
  members.sign_up_by_name(request, database)
}

fn log_in(_: Anyone<NoLimit>, request: Request) -> Response {
  members.log_in_by_name(request, database)
}

fn log_out(caller: SignedIn<Text>, request: Request) -> Response {
  members.log_out(request, caller, database)
}

data NewPassword is Json { old_password: account.Password, new_password: account.Password }

fn change_password(caller: SignedIn<Text>, request: Request, sent: NewPassword) -> Response {
  members.new_password(
    request,
    caller,
    sent.old_password,
    sent.new_password,
    database,
    (_, member) => member.to_response(),
  )
}

data NewRole is Json { role: Role }

// Engineers are peers, so one may demote another. None may demote themselves, so one always
// remains.
fn set_role(caller: Engineer, request: Request, name: Str, sent: NewRole) -> Response {
  database.write(request, caller, (_, tx) => {
    // `by_name` skips unconfirmed email addresses, and this server confirms none.
    member = error.found(tx.members.any_by_name(name))
    if member.id == tx.user_id {
      fail error.conflict("You can't change your own role.", code: "own_role")
    }

    members.set_role(edit tx, member.id, sent.role.rank, members.allowed_by_app(), database)
    http.empty(204)
  })
}
