// Adding an admin at a start, and removing an earlier one.
import tasks
import server/scenarios { Reply, TestClient, as_user, move_clock, power_loss, start, wait }
import ../blobs { value }
import ../main { serve_with_old_admins, settings_for, with_program, with_server }
import ./client {
  add_engineer, create_key, form_body, form_type, hold_back, layout_body, layout_path, listed_ids,
  log_in, machine_with, try_login, upload,
}

with scenarios

// Starts the server again with this ADMIN_NAME, and logs in with it.
fn add_admin(name: Str) -> TestClient {
  start(settings_for(name))
  log_in(name)
}

fn engineers(client: TestClient, field: Str) -> List<Text> {
  reply = client.get("/engineers")
  List.filled_by(reply.int_at("engineers.size"), i => reply.text_at("engineers.{i}.{field}"))
}

fn id_of(client: TestClient, name: Str) -> Text {
  engineers(client, "id")[engineers(client, "name").find(name) else panic("{name} isn't listed")]
}

fn remove(client: TestClient, name: Str) -> Reply {
  client.delete("/engineers/{id_of(client, name)}")
}

test "a new admin takes the server back, with its builds, engineers and keys" {
  with_server(admin: "ann", () => {
    before_theft = log_in("ann")
    expect add_engineer(before_theft, "eve").status() == 201
    (key, uploaded) =
      (create_key(before_theft, "ann password"), upload(before_theft, value(1, "a")))
    change = `{"old_password":"ann password","new_password":"only a thief knows"}`
    ann = as_user("ann").with_login(before_theft.post("/password", change))

    bob = add_admin("bob")
    expect ann.get("/keys").status() == 200
    expect remove(ann, "bob").status() == 403 and remove(bob, "bob").status() == 403

    expect remove(bob, "ann").status() == 204
    expect ann.get("/builds").status() == 401
    expect try_login("ann", "only a thief knows").status() == 401
    expect engineers(bob, "name") == ["eve", "bob"]

    // The store erases what a removal leaves behind within a day, and the blob isn't part of that.
    wait(25h)
    path = "/builds/{uploaded.text_at("build.id")}"
    expect bob.get(path).body == uploaded.body and bob.get("{path}/blob").bytes() == value(1, "a")
    expect upload(machine_with(key), value(1, "b")).status() == 201
    expect try_login("eve", "eve password").status() == 200
    expect bob.get("/keys").text_at("keys.0.creator") == uploaded.text_at("build.uploaded_by")
    expect bob.delete("/keys/{key.text_at("id")}").status() == 204
    expect upload(machine_with(key), value(1, "c")).status() == 401

    // A name that has been used does nothing, in either case of letters.
    for name in ["ann", "ANN", "eve", "EVE", "bob"] {
      start(["ADMIN_NAME={name}", "ADMIN_PASSWORD=a new password"])
      expect try_login(name, "a new password").status() == 401
      expect engineers(bob, "name") == ["eve", "bob"] and bob.get("/keys").status() == 200
    }

    for password in ["ann password", "only a thief knows"] {
      expect try_login("ann", password).status() == 401
    }

    eve = log_in("eve")
    expect eve.get("/keys").status() == 403 and remove(eve, "bob").status() == 403

    // Starting with an earlier admin's name doesn't make them the newest.
    (cy, di) = (add_admin("cy"), add_admin("di"))
    start(settings_for("cy"))
    expect remove(cy, "di").status() == 403 and remove(cy, "bob").status() == 204
    expect remove(di, "cy").status() == 204
    expect engineers(di, "name") == ["eve", "di"]
    expect di.get(path).body == uploaded.body and di.get("{path}/blob").bytes() == value(1, "a")
  })
}

test "a removed engineer's name can be given to a new admin" {
  with_server(() => {
    admin = log_in("admin")
    expect add_engineer(admin, "eve").status() == 201 and remove(admin, "eve").status() == 204

    start(["ADMIN_NAME=eve", "ADMIN_PASSWORD=a new password"])
    expect try_login("eve", "eve password").status() == 401
    eve = as_user("eve").with_login(try_login("eve", "a new password"))
    expect eve.get("/keys").status() == 200
  })
}

test "an admin who is added after the clock went back is still the later one" {
  with_server(admin: "zed", () => {
    move_clock(each(-1s, -1h, -24h * 3_650))
    (ann, zed) = (add_admin("ann"), log_in("zed"))
    expect remove(zed, "ann").status() == 403 and remove(ann, "zed").status() == 204
  })
}

test "admins in older data can be removed, by a new admin or by the later of them" {
  with_program(serve_with_old_admins, admin: "old-zed", () => {
    (zed, ann) = (log_in("old-zed"), add_admin("old-ann"))
    expect remove(zed, "old-ann").status() == 403 and remove(ann, "old-ann").status() == 403
    if each(true, false) {
      expect remove(ann, "old-zed").status() == 204
    } else {
      move_clock(-1h)
      cy = add_admin("cy")
      expect remove(log_in("old-zed"), "cy").status() == 403
      expect remove(log_in("old-ann"), "cy").status() == 403
      expect remove(cy, "old-ann").status() == 204 and remove(cy, "old-zed").status() == 204
    }

    expect zed.get("/builds").status() == 401
  })
}

test "an earlier admin keeps their rights until they're removed" {
  with_server(admin: "ann", () => {
    (ann, bob) = (log_in("ann"), add_admin("bob"))
    expect add_engineer(bob, "eve").status() == 201 and remove(ann, "eve").status() == 204
    expect add_engineer(ann, "flo").status() == 201
    expect create_key(ann, "ann password").status() == 201
    expect ann.delete("/keys/{create_key(bob, "bob password").text_at("id")}").status() == 204
    expect upload(ann, value(1, "")).status() == 201
  })
}

test "a later admin can't be removed by another spelling of their id" {
  with_server(admin: "ann", () => {
    (ann, bob) = (log_in("ann"), add_admin("bob"))
    id = id_of(bob, "bob")
    for other in [id.upper_ascii(), "%20{id}", "0", "bob"] {
      expect ann.delete("/engineers/{other}").status() == 404
    }

    refusal = ann.delete("/engineers/%6d{id[1..]}")
    expect refusal.status() == 403 and refusal.text_at("error") == "outranked"
  })
}

// The server signs a caller in when the headers arrive, and runs the handler once it has the body.
// A thief can hold back a body's last byte, even a GET's, for as long as they like.
test "a request that an admin began before their removal does nothing after it" {
  with_server(admin: "ann", () => {
    bob = add_admin("bob")
    token = try_login("ann", "ann password").text_at("token")
    _ = add_engineer(bob, "eve")
    (key, id) = (create_key(bob, "bob password"), upload(bob, "a").text_at("build.id"))
    form = form_body([("board", "falcon"), ("layout_version", "1")], ["b"]).utf8_lossy()
    requests: List<(Text, Text)> = [
      ("GET /builds", "x"),
      ("GET /builds/{id}", "x"),
      ("GET /builds/{id}/blob", "x"),
      ("GET /builds/{id}/compare/{id}", "x"),
      ("GET /engineers", "x"),
      ("GET /keys", "x"),
      ("GET {layout_path}", "x"),
      ("POST /layouts", layout_body("[]")),
      ("POST /builds", form),
      ("POST /engineers", `{"name":"flo","password":"flo password"}`),
      ("POST /keys", `{"label":"ci","password":"ann password"}`),
      ("POST /password", `{"old_password":"ann password","new_password":"only a thief knows"}`),
      ("POST /logout", "x"),
      ("DELETE /engineers/{id_of(bob, "eve")}", "x"),
      ("DELETE /keys/{key.text_at("id")}", "x"),
    ]

    held = requests.map(((route, body)) => {
      hold_back(route, token, if body == form { form_type() } else { "application/json" }, body)
    })

    expect remove(bob, "ann").status() == 204
    expect held.map(request => request.finish().status()) == List.filled(requests.size, 401)
    expect engineers(bob, "name") == ["bob", "eve"] and listed_ids(bob.get("/builds")) == [id]
    expect bob.get("/keys").int_at("keys.size") == 1
    expect upload(machine_with(key), "b").status() == 201
  })
}

test "admins who act at once leave only the newest, and no session of the others" {
  set_time_limit(5m)
  with_server(admin: "ann", () => {
    (ann, bob, cy) = (log_in("ann"), add_admin("bob"), add_admin("cy"))
    paths = engineers(cy, "id").map(id => "/engineers/{id}")
    replies = simulate(only: [], () => tasks.map_index(7, i => match i {
      0 => try_login("ann", "ann password")
      1 => bob.post("/password", `{"old_password":"bob password","new_password":"only bob knows"}`)
      2 => ann.delete(paths[1])
      3 => bob.delete(paths[2])
      4 => bob.delete(paths[0])
      5 => cy.delete(paths[0])
      else => cy.delete(paths[1])
    }))

    expect replies[4..6].count(reply => reply.status() == 204) == 1 and replies[6].status() == 204
    expect engineers(cy, "name") == ["cy"]
    expect ann.get("/builds").status() == 401 and bob.get("/builds").status() == 401
    for reply in replies[..2] {
      if reply.status() == 200 {
        expect as_user("thief").with_login(reply).get("/builds").status() == 401
      }
    }
  })
}

test "a login or a new password that races with the removal leaves no session" {
  set_time_limit(5m)
  with_server(admin: "ann", () => {
    (ann, bob) = (log_in("ann"), add_admin("bob"))
    (path, is_login) = ("/engineers/{id_of(bob, "ann")}", each(true, false))
    change = `{"old_password":"ann password","new_password":"only a thief knows"}`
    (thief, removal) = simulate(
      only: [],
      () => tasks.all(
        () => if is_login {
          try_login("ann", "ann password")
        } else {
          ann.post("/password", change)
        },
        () => bob.delete(path),
      ),
    )

    expect removal.status() == 204
    late = if thief.status() == 200 { as_user("ann").with_login(thief) } else { ann }
    expect late.get("/builds").status() == 401
    expect try_login("ann", "only a thief knows").status() == 401
  })
}

test "whatever fails, a new admin is the later one, and an acknowledged removal holds" {
  set_time_limit(5m)
  with_server(admin: "ann", () => {
    ann = log_in("ann")
    path = "/engineers/{id_of(ann, "ann")}"
    if each(true, false) {
      simulate(() => start(settings_for("bob")))
    } else {
      bob = add_admin("bob")
      reply = simulate(() => bob.delete(path))
      power_loss()
      start(settings_for("ann"))
      if reply.end is :status(204) { expect ann.get("/builds").status() == 401 }
    }

    bob = add_admin("bob")
    is_listed = engineers(bob, "name").has("ann")
    expect ann.delete("/engineers/{id_of(bob, "bob")}").status()
      == if is_listed { 403 } else { 401 }
    expect bob.delete(path).status() == if is_listed { 204 } else { 404 }
    expect ann.get("/builds").status() == 401
  })
}

type AdminName = ann | bob | cy | di
type AdminAction = start_as(AdminName) | remove(by: AdminName, whom: AdminName) | turn_clock_back
type AdminActions = List<AdminAction> where it.size <= 16

data Added { name: AdminName, id: Text, client: TestClient, is_removed: Bool = false }

fn added_admin(name: AdminName) -> Added {
  client = add_admin(name.name)
  Added { name, id: id_of(client, name.name), client }
}

test "the server agrees with a plain list of admins" (actions: AdminActions) {
  set_time_limit(5m)
  with_server(admin: "ann", () => {
    var admins: List<Added> = [added_admin(:ann), added_admin(:bob)]
    for action in actions {
      match action {
        :turn_clock_back => move_clock(-2s)
        :start_as(name) => {
          power_loss()
          if admins.any(it => it.name == name) {
            start(settings_for(name.name))
          } else {
            admins.push(added_admin(name))
          }
        }
        :remove(by, whom) => {
          by_at = admins.find_where(it => it.name == by) else continue
          whom_at = admins.find_where(it => it.name == whom) else continue
          expected = if admins[by_at].is_removed {
            401
          } else if admins[whom_at].is_removed {
            404
          } else if whom_at < by_at {
            204
          } else {
            403
          }

          expect admins[by_at].client.delete("/engineers/{admins[whom_at].id}").status() == expected
          if expected == 204 { admins[whom_at].is_removed = true }
        }
      }

      for admin in admins {
        expect admin.client.get("/keys").status() == if admin.is_removed { 401 } else { 200 }
      }

      expect not admins[admins.size - 1].is_removed
    }
  })
}
