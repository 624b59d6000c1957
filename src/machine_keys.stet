// The keys that build machines upload with. They're the team's, so a machine keeps working when the
// admin who made its key changes their password or is removed.
import json { Json }
import server/account
import server/api_keys
import server/http { Request, Response, Staff }
import server/members
import server/verbs { Verbs }
import ./accounts { refuse_if_removed }
import ./state { database }

// A server has only one team.
const team = "build-machines"

pub fn add_routes(edit router: http.Router<Text>) {
  router.with(members.slow, group => group.write("POST /keys", create))
  router.read("GET /keys", list)
  router.write("DELETE /keys/:id", revoke)
}

data NewKey is Json { label: Text, password: account.Password }

// This needs the password, so that a stolen session can't make a key that outlasts it. The key is
// added to the response as "key", which is the only time that it's shown.
fn create(admin: Staff<Text>, request: Request, new: NewKey) -> Response {
  api_keys.create(
    request,
    http.caller_of_staff(admin),
    new.password,
    new.label,
    database,
    password_grace: 0s,
    respond: (_, _, key) => http.json_of(201, key),
    rights: :team(team),
    max_keys: 1_000,
  )
}

data Keys is Json { keys: List<api_keys.Key> }

fn list(admin: Staff<Text>) -> Keys {
  refuse_if_removed(admin.id)
  Keys { keys: api_keys.list(database.members(), :team(team)) }
}

// A revoked key stays in the list until its place is needed, to show which machine uploaded its
// builds.
fn revoke(admin: Staff<Text>, request: Request, id: Str) -> Response {
  database.write(request, admin, (_, tx) => {
    api_keys.revoke(edit tx, :team(team), id, keep_listed: true)
    http.empty(204)
  })
}
