// Logging in, and the accounts that an admin gives out. Nobody can sign up by themselves.
import error
import json { Json }
import server/account { Password }
import server/http { Anyone, Created, NoLimit, Reply, Request, Response }
import server/members
import server/verbs { Verbs }
import ./roles { Admin, Inspector, Role }
import ./state { database }

pub fn add_routes(edit router: http.Router<Text>) {
  router.write("POST /logout", log_out)
  router.write("DELETE /accounts/:name", remove)

  // These hash a password, so they get a longer time limit.
  router.with(members.slow, group => {
    group.write("POST /login", log_in)
    group.write("POST /password", change_password)
    group.write("POST /accounts", create)
  })
}

// server/members limits the rate of logins itself.
fn log_in(_: Anyone<NoLimit>, request: Request) -> Response {
  members.log_in_by_name(request, database)
}

fn log_out(caller: Inspector, request: Request) -> Response {
  members.log_out(request, caller, database)
}

data NewPassword is Json { old_password: Password, password: Password }

// The reply has a new token, since the old ones stop working.
fn change_password(caller: Inspector, request: Request, new: NewPassword) -> Response {
  members.new_password(request, caller, new.old_password, new.password, database, (_, member) => {
    http.json_of(200, member)
  })
}

data NewAccount is Json { name: Text, password: Text, role: Role }
data Account is Json { name: Text, role: Role }

fn create(admin: Admin, request: Request, new: NewAccount) -> Response {
  password = members.hash_password(new.password, database)
  database.write(request, admin, (_, tx) => {
    member = members.add_account(edit tx, new.name, password, database)
    members.set_role(edit tx, member.id, Int(new.role), members.as_staff(admin), database)
    Created(Account { name: member.name, role: new.role }).respond()
  })
}

// The store checks inside the change that the caller is still an admin. So one always remains, even
// if two remove each other at once.
fn remove(admin: Admin, request: Request, name: Str) -> Response {
  database.write(request, admin, (_, tx) => {
    // `by_name` skips a name with an @, as an unconfirmed address. Here an admin chose every name.
    member = error.found(tx.members.any_by_name(name))
    if member.id == tx.user_id { fail error.forbidden(code: "outranked") }
    members.remove_account(edit tx, member.id, members.allowed_by_app(), database)
    http.empty(204)
  })
}
