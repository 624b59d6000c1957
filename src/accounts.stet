// Engineers' accounts. Nobody signs up by themselves: an admin adds and removes them.
import error
import json { Json }
import server/account
import server/http { Anyone, NoLimit, Request, Response, SignedIn, Staff }
import server/members
import server/verbs { Verbs }
import ./state { database }

pub fn add_routes(edit router: http.Router<Text>) {
  router.write("POST /logout", log_out)
  router.read("GET /engineers", list_engineers)
  router.write("DELETE /engineers/:id", remove_engineer)

  // These hash a password, so they get a longer time limit.
  router.with(members.slow, group => {
    group.write("POST /login", log_in)
    group.write("POST /password", change_password)
    group.write("POST /engineers", add_engineer)
  })
}

// Every route that only reads begins with this, and the store does as much for a write. A caller is
// signed in when their headers arrive, and could hold back a body until long after they're removed.
pub fn refuse_if_removed(caller_id: Str) {
  if database.members().get(caller_id) is none {
    fail error.new(401, "the session has ended", code: "bad_key")
  }
}

// server/members limits the rate of logins itself.
fn log_in(_: Anyone<NoLimit>, request: Request) -> Response {
  members.log_in_by_name(request, database)
}

fn log_out(caller: SignedIn<Text>, request: Request) -> Response {
  members.log_out(request, caller, database)
}

data Passwords is Json { old_password: account.Password, new_password: account.Password }

// This ends the caller's sessions, and the reply has a new token.
fn change_password(caller: SignedIn<Text>, request: Request, sent: Passwords) -> Response {
  members.new_password(
    request,
    caller,
    sent.old_password,
    sent.new_password,
    database,
    (_, member) => {
      http.json_of(200, Engineer { id: member.id, name: member.name })
    },
  )
}

data Engineer is Json { id: Text, name: Text }
data Engineers is Json { engineers: List<Engineer> }

fn list_engineers(caller: SignedIn<Text>) -> Engineers {
  refuse_if_removed(caller.id)
  everyone = database.members().list().items
  Engineers { engineers: everyone.map(member => Engineer { id: member.id, name: member.name }) }
}

data NewEngineer is Json { name: Text, password: Text }

fn add_engineer(admin: Staff<Text>, request: Request, new: NewEngineer) -> Response {
  password = members.hash_password(new.password, database)
  database.write(request, admin, (_, tx) => {
    member = members.add_account(edit tx, new.name, password, database)
    http.json_of(201, Engineer { id: member.id, name: member.name })
  })
}

// Their builds stay, since those are the team's. So do the engineers and keys that an admin added.
fn remove_engineer(admin: Staff<Text>, request: Request, id: Str) -> Response {
  database.write(request, admin, (state, tx) => {
    // All admins have the same role, so `as_staff` only covers the other engineers.
    member = error.found(tx.members.get(id))
    is_earlier = state.comes_before(member.id, tx.user_id)
    permission = if is_earlier { members.allowed_by_app() } else { members.as_staff(admin) }
    members.remove_account(edit tx, id, permission, database)
    http.empty(204)
  })
}
