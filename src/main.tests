// These tests run the real server on a simulated network, disk and clock.
import codec
import json
import sha256
import tasks
import server/access_test { Customer }
import server/request_search
import server/scenarios {
  Reply, TestClient, anonymous, as_user, move_clock, power_loss, start, wait,
}
import server/two_worlds
import ./blobs { RoughPlan, roughly_built, value }
import ./layout_model { EntryPlan, all_breaches, planned }
import ./layouts { Entry }
import ./records
import ./scenes/client {
  add_engineer, breaches_in, compare, create_key, form_body, form_type, hold_back, layout_body,
  layout_path, listed_ids, log_in, machine_with, send_layout, try_login, upload, verdict,
}
import ./scenes/samples { Board, falcon_layout }

with scenarios

// Everyone's first password is their name and then " password".
pub fn settings_for(name: Str) -> List<Text> {
  ["ADMIN_NAME={name}", "ADMIN_PASSWORD={name} password"]
}

pub fn with_program(program: concurrent fn() -> u8, admin: Str = "admin", scene: fn()) {
  scenarios.run(program, settings: settings_for(admin).map(setting => setting[..]), scene)
}

pub fn with_server(admin: Str = "admin", scene: fn()) { with_program(main, admin, scene) }

test "engineers share their builds, which stay when one of them is removed" {
  with_server(() => {
    admin = log_in("admin")
    ann_id = add_engineer(admin, "ann").text_at("id")
    expect add_engineer(admin, "bo").status() == 201 and add_engineer(admin, "bo").status() == 409
    (ann, bo) = (log_in("ann"), log_in("bo"))
    expect bo.get("/engineers").int_at("engineers.size") == 3
    path = "/builds/{upload(ann, value(1, "")).text_at("build.id")}"

    expect admin.delete("/engineers/{ann_id}").status() == 204
    expect ann.get(path).status() == 401 and upload(ann, value(2, "")).status() == 401
    expect bo.get(path).text_at("build.uploaded_by") == ann_id
    expect bo.get("{path}/blob").bytes() == value(1, "")
  })
}

test "only the admin adds and removes engineers, and can't remove themselves" {
  with_server(() => {
    admin = log_in("admin")
    admin_id = admin.get("/engineers").text_at("engineers.0.id")
    _ = add_engineer(admin, "ann")
    bo_id = add_engineer(admin, "bo").text_at("id")
    ann = log_in("ann")
    expect add_engineer(ann, "cy").status() == 403
    expect add_engineer(anonymous(), "cy").status() == 401
    expect ann.delete("/engineers/{bo_id}").status() == 403
    expect admin.delete("/engineers/{admin_id}").status() == 403
  })
}

test "an engineer can replace the password that the admin gave them" {
  with_server(() => {
    _ = add_engineer(log_in("admin"), "ann")
    ann = log_in("ann")
    wrong =
      ann.post("/password", `{"old_password":"a wrong guess","new_password":"only ann knows"}`)
    expect wrong.status() == 403

    right = ann.post("/password", `{"old_password":"ann password","new_password":"only ann knows"}`)
    expect ann.get("/builds").status() == 401
    expect as_user("ann").with_login(right).get("/builds").status() == 200
    expect try_login("ann", "ann password").status() == 401
  })
}

test "a login can also be sent as a form" {
  with_server(() => {
    right = anonymous().post("/login", "name=admin&password=admin+password", :form)
    expect as_user("admin").with_login(right).get("/builds").status() == 200
    expect anonymous().post("/login", "name=admin&password=a+wrong+guess", :form).status() == 401
  })
}

test "logging out ends that session and no other" {
  with_server(() => {
    (desk, laptop) = (log_in("admin"), log_in("admin"))
    expect desk.post("/logout", "").status() == 204
    expect desk.get("/builds").status() == 401 and laptop.get("/builds").status() == 200
  })
}

test "a build machine's key uploads, and does nothing else" {
  with_server(() => {
    admin = log_in("admin")
    key = create_key(admin)
    machine = machine_with(key)
    uploaded = upload(machine, value(1, ""))
    expect uploaded.status() == 201
    expect uploaded.text_at("build.uploaded_by") == "key:{key.text_at("id")}"

    id = uploaded.text_at("build.id")
    reads = ["", "/{id}", "/{id}/blob", "/{id}/compare/{id}"].map(path => "/builds{path}")
    for path in reads + ["/keys", "/engineers"] {
      expect machine.get(path).status() == 401 and anonymous().get(path).status() == 401
      expect admin.get(path).status() == 200
    }

    expect create_key(machine).status() == 401 and add_engineer(machine, "ann").status() == 401
  })
}

test "a key works until it's revoked, and is shown only once" {
  with_server(() => {
    admin = log_in("admin")
    (key, other_key) = (create_key(admin), create_key(admin))
    expect admin.delete("/keys/{key.text_at("id")}").status() == 204
    power_loss()
    start([])
    expect upload(machine_with(key), value(1, "")).status() == 401
    expect upload(machine_with(other_key), value(1, "")).status() == 201

    listed = admin.get("/keys")
    expect listed.int_at("keys.size") == 2 and not listed.contains(other_key.text_at("key"))
  })
}

test "only the admin manages keys, and needs their password to make one" {
  with_server(() => {
    admin = log_in("admin")
    _ = add_engineer(admin, "ann")
    (ann, key) = (log_in("ann"), create_key(admin))
    expect create_key(ann, "ann password").status() == 403 and ann.get("/keys").status() == 403
    expect ann.delete("/keys/{key.text_at("id")}").status() == 403
    expect create_key(admin, "a wrong guess").status() == 403
  })
}

// Starts the server again with this ADMIN_NAME, and logs in with it.
fn add_admin(name: Str) -> TestClient {
  start(settings_for(name))
  log_in(name)
}

fn engineers(client: TestClient, field: Str) -> List<Text> {
  reply = client.get("/engineers")
  List.filled_by(reply.int_at("engineers.size"), i => reply.text_at("engineers.{i}.{field}"))
}

fn id_of(client: TestClient, name: Str) -> Text {
  engineers(client, "id")[engineers(client, "name").find(name) else panic("{name} isn't listed")]
}

fn remove(client: TestClient, name: Str) -> Reply {
  client.delete("/engineers/{id_of(client, name)}")
}

test "a new admin takes the server back, with its builds, engineers and keys" {
  with_server(admin: "ann", () => {
    before_theft = log_in("ann")
    expect add_engineer(before_theft, "eve").status() == 201
    (key, uploaded) =
      (create_key(before_theft, "ann password"), upload(before_theft, value(1, "a")))
    change = `{"old_password":"ann password","new_password":"only a thief knows"}`
    ann = as_user("ann").with_login(before_theft.post("/password", change))

    bob = add_admin("bob")
    expect ann.get("/keys").status() == 200
    expect remove(ann, "bob").status() == 403 and remove(bob, "bob").status() == 403

    expect remove(bob, "ann").status() == 204
    expect ann.get("/builds").status() == 401
    expect try_login("ann", "only a thief knows").status() == 401
    expect engineers(bob, "name") == ["eve", "bob"]

    // The store erases what a removal leaves behind within a day, and the blob isn't part of that.
    wait(25h)
    path = "/builds/{uploaded.text_at("build.id")}"
    expect bob.get(path).body == uploaded.body and bob.get("{path}/blob").bytes() == value(1, "a")
    expect upload(machine_with(key), value(1, "b")).status() == 201
    expect try_login("eve", "eve password").status() == 200
    expect bob.get("/keys").text_at("keys.0.creator") == uploaded.text_at("build.uploaded_by")
    expect bob.delete("/keys/{key.text_at("id")}").status() == 204
    expect upload(machine_with(key), value(1, "c")).status() == 401

    // A name that has been used does nothing, in either case of letters.
    for name in ["ann", "ANN", "eve", "EVE", "bob"] {
      start(["ADMIN_NAME={name}", "ADMIN_PASSWORD=a new password"])
      expect try_login(name, "a new password").status() == 401
      expect engineers(bob, "name") == ["eve", "bob"] and bob.get("/keys").status() == 200
    }

    for password in ["ann password", "only a thief knows"] {
      expect try_login("ann", password).status() == 401
    }

    eve = log_in("eve")
    expect eve.get("/keys").status() == 403 and remove(eve, "bob").status() == 403

    // Starting with an earlier admin's name doesn't make them the newest.
    (cy, di) = (add_admin("cy"), add_admin("di"))
    start(settings_for("cy"))
    expect remove(cy, "di").status() == 403 and remove(cy, "bob").status() == 204
    expect remove(di, "cy").status() == 204
    expect engineers(di, "name") == ["eve", "di"]
    expect di.get(path).body == uploaded.body and di.get("{path}/blob").bytes() == value(1, "a")
  })
}

test "an admin who is added after the clock went back is still the later one" {
  with_server(admin: "zed", () => {
    move_clock(each(-1s, -1h, -24h * 3_650))
    (ann, zed) = (add_admin("ann"), log_in("zed"))
    expect remove(zed, "ann").status() == 403 and remove(ann, "zed").status() == 204
  })
}

// Adds the admin as the program did before it numbered them, if the name starts with "old".
pub fn serve_with_old_admins() -> u8 {
  {
    if (Env.get("ADMIN_NAME") else "").starts_with("old") {
      with saved_state.Store =
          saved_state_disk.open(database, saved_state.Options { files: quota }) {
        members.add_admin_from_env("ADMIN_NAME", "ADMIN_PASSWORD", database, 1)
        database.close()
      }
    }

    serve(quota)
  } catch _ {
    return 1
  }

  0
}

test "admins in older data can be removed, by a new admin or by the later of them" {
  with_program(serve_with_old_admins, admin: "old-zed", () => {
    (zed, ann) = (log_in("old-zed"), add_admin("old-ann"))
    expect remove(zed, "old-ann").status() == 403 and remove(ann, "old-ann").status() == 403
    if each(true, false) {
      expect remove(ann, "old-zed").status() == 204
    } else {
      move_clock(-1h)
      cy = add_admin("cy")
      expect remove(log_in("old-zed"), "cy").status() == 403
      expect remove(log_in("old-ann"), "cy").status() == 403
      expect remove(cy, "old-ann").status() == 204 and remove(cy, "old-zed").status() == 204
    }

    expect zed.get("/builds").status() == 401
  })
}

test "an earlier admin keeps their rights until they're removed" {
  with_server(admin: "ann", () => {
    (ann, bob) = (log_in("ann"), add_admin("bob"))
    expect add_engineer(bob, "eve").status() == 201 and remove(ann, "eve").status() == 204
    expect add_engineer(ann, "flo").status() == 201
    expect create_key(ann, "ann password").status() == 201
    expect ann.delete("/keys/{create_key(bob, "bob password").text_at("id")}").status() == 204
    expect upload(ann, value(1, "")).status() == 201
  })
}

test "a later admin can't be removed by another spelling of their id" {
  with_server(admin: "ann", () => {
    (ann, bob) = (log_in("ann"), add_admin("bob"))
    id = id_of(bob, "bob")
    for other in [id.upper_ascii(), "%20{id}", "0", "bob"] {
      expect ann.delete("/engineers/{other}").status() == 404
    }

    refusal = ann.delete("/engineers/%6d{id[1..]}")
    expect refusal.status() == 403 and refusal.text_at("error") == "outranked"
  })
}

// The server signs a caller in when the headers arrive, and runs the handler once it has the body.
// A thief can hold back a body's last byte, even a GET's, for as long as they like.
test "a request that an admin began before their removal does nothing after it" {
  with_server(admin: "ann", () => {
    bob = add_admin("bob")
    token = try_login("ann", "ann password").text_at("token")
    _ = add_engineer(bob, "eve")
    (key, id) = (create_key(bob, "bob password"), upload(bob, "a").text_at("build.id"))
    form = form_body([("board", "falcon"), ("layout_version", "1")], ["b"]).utf8_lossy()
    requests: List<(Text, Text)> = [
      ("GET /builds", "x"),
      ("GET /builds/{id}", "x"),
      ("GET /builds/{id}/blob", "x"),
      ("GET /builds/{id}/compare/{id}", "x"),
      ("GET /engineers", "x"),
      ("GET /keys", "x"),
      ("GET {layout_path}", "x"),
      ("POST /layouts", layout_body("[]")),
      ("POST /builds", form),
      ("POST /engineers", `{"name":"flo","password":"flo password"}`),
      ("POST /keys", `{"label":"ci","password":"ann password"}`),
      ("POST /password", `{"old_password":"ann password","new_password":"only a thief knows"}`),
      ("POST /logout", "x"),
      ("DELETE /engineers/{id_of(bob, "eve")}", "x"),
      ("DELETE /keys/{key.text_at("id")}", "x"),
    ]

    held = requests.map(((route, body)) => {
      hold_back(route, token, if body == form { form_type() } else { "application/json" }, body)
    })

    expect remove(bob, "ann").status() == 204
    expect held.map(request => request.finish().status()) == List.filled(requests.size, 401)
    expect engineers(bob, "name") == ["bob", "eve"] and listed_ids(bob.get("/builds")) == [id]
    expect bob.get("/keys").int_at("keys.size") == 1
    expect upload(machine_with(key), "b").status() == 201
  })
}

test "admins who act at once leave only the newest, and no session of the others" {
  set_time_limit(5m)
  with_server(admin: "ann", () => {
    (ann, bob, cy) = (log_in("ann"), add_admin("bob"), add_admin("cy"))
    paths = engineers(cy, "id").map(id => "/engineers/{id}")
    replies = simulate(only: [], () => tasks.map_index(7, i => match i {
      0 => try_login("ann", "ann password")
      1 => bob.post("/password", `{"old_password":"bob password","new_password":"only bob knows"}`)
      2 => ann.delete(paths[1])
      3 => bob.delete(paths[2])
      4 => bob.delete(paths[0])
      5 => cy.delete(paths[0])
      else => cy.delete(paths[1])
    }))

    expect replies[4..6].count(reply => reply.status() == 204) == 1 and replies[6].status() == 204
    expect engineers(cy, "name") == ["cy"]
    expect ann.get("/builds").status() == 401 and bob.get("/builds").status() == 401
    for reply in replies[..2] {
      if reply.status() == 200 {
        expect as_user("thief").with_login(reply).get("/builds").status() == 401
      }
    }
  })
}

test "a login or a new password that races with the removal leaves no session" {
  set_time_limit(5m)
  with_server(admin: "ann", () => {
    (ann, bob) = (log_in("ann"), add_admin("bob"))
    (path, is_login) = ("/engineers/{id_of(bob, "ann")}", each(true, false))
    change = `{"old_password":"ann password","new_password":"only a thief knows"}`
    (thief, removal) = simulate(
      only: [],
      () => tasks.all(
        () => if is_login {
          try_login("ann", "ann password")
        } else {
          ann.post("/password", change)
        },
        () => bob.delete(path),
      ),
    )

    expect removal.status() == 204
    late = if thief.status() == 200 { as_user("ann").with_login(thief) } else { ann }
    expect late.get("/builds").status() == 401
    expect try_login("ann", "only a thief knows").status() == 401
  })
}

test "whatever fails, a new admin is the later one, and an acknowledged removal holds" {
  set_time_limit(5m)
  with_server(admin: "ann", () => {
    ann = log_in("ann")
    path = "/engineers/{id_of(ann, "ann")}"
    if each(true, false) {
      simulate(() => start(settings_for("bob")))
    } else {
      bob = add_admin("bob")
      reply = simulate(() => bob.delete(path))
      power_loss()
      start(settings_for("ann"))
      if reply.end is :status(204) { expect ann.get("/builds").status() == 401 }
    }

    bob = add_admin("bob")
    is_listed = engineers(bob, "name").has("ann")
    expect ann.delete("/engineers/{id_of(bob, "bob")}").status()
      == if is_listed { 403 } else { 401 }
    expect bob.delete(path).status() == if is_listed { 204 } else { 404 }
    expect ann.get("/builds").status() == 401
  })
}

type AdminName = ann | bob | cy | di
type AdminAction = start_as(AdminName) | remove(by: AdminName, whom: AdminName) | turn_clock_back
type AdminActions = List<AdminAction> where it.size <= 16

data Added { name: AdminName, id: Text, client: TestClient, is_removed: Bool = false }

fn added_admin(name: AdminName) -> Added {
  client = add_admin(name.name)
  Added { name, id: id_of(client, name.name), client }
}

test "the server agrees with a plain list of admins" (actions: AdminActions) {
  set_time_limit(5m)
  with_server(admin: "ann", () => {
    var admins: List<Added> = [added_admin(:ann), added_admin(:bob)]
    for action in actions {
      match action {
        :turn_clock_back => move_clock(-2s)
        :start_as(name) => {
          power_loss()
          if admins.any(it => it.name == name) {
            start(settings_for(name.name))
          } else {
            admins.push(added_admin(name))
          }
        }
        :remove(by, whom) => {
          by_at = admins.find_where(it => it.name == by) else continue
          whom_at = admins.find_where(it => it.name == whom) else continue
          expected = if admins[by_at].is_removed {
            401
          } else if admins[whom_at].is_removed {
            404
          } else if whom_at < by_at {
            204
          } else {
            403
          }

          expect admins[by_at].client.delete("/engineers/{admins[whom_at].id}").status() == expected
          if expected == 204 { admins[whom_at].is_removed = true }
        }
      }

      for admin in admins {
        expect admin.client.get("/keys").status() == if admin.is_removed { 401 } else { 200 }
      }

      expect not admins[admins.size - 1].is_removed
    }
  })
}

pub fn serve_with_small_quota() -> u8 {
  small = attachments.Options { max_bytes_per_owner: 100, max_files_per_owner: 3 }
  serve(small) catch _ { return 1 }
  0
}

// There are few boards and versions, and a blob can be sent again, so that uploads repeat.
type Sender = admin | machine
type Version = v1 | v2
type Payload = fresh(List<RoughPlan>) | first_blob
type Action = send(Sender, Board, Version, Payload) | cut_power
type Actions = List<Action> where it.size <= 10

data Kept { board: Board, version: Version, blob: List<u8>, reply: Reply }

fn check_kept(admin: TestClient, kept: [Kept]) {
  listed = admin.get("/builds")
  expect listed.int_at("builds.size") == kept.size
  for at, build in kept {
    path = "/builds/{build.reply.text_at("build.id")}"
    expect admin.get(path).body == build.reply.body
    expect admin.get("{path}/blob").bytes() == build.blob
    expect listed.json_at("builds.{kept.size - 1 - at}") == build.reply.json_at("build")

    comparison = compare(admin, kept[0].reply, build.reply)
    expect comparison.status() == if build.board == kept[0].board { 200 } else { 409 }
    if comparison.status() == 200 {
      expect comparison.json_at("identical") == "{build.blob == kept[0].blob}"
    }
  }
}

test "the server agrees with a plain list of builds" (actions: Actions) {
  set_time_limit(5m)
  with_server(() => {
    admin = log_in("admin")
    clients = [admin, machine_with(create_key(admin))]
    var kept = List<Kept>()
    for action in actions {
      :send(sender, board, version, payload) = action else {
        power_loss()
        start([])
        continue
      }

      blob = match payload {
        :fresh(plans) => roughly_built(plans)
        :first_blob => kept.first()?.blob else value(1, "")
      }

      reply = upload(clients[Int(sender)], blob, board.name, version.name)
      earlier =
        kept.find_where(it => it.board == board and it.version == version and it.blob == blob)
      if earlier is some(at) {
        expect reply.status() == 200 and reply.body == kept[at].reply.body
      } else {
        expect reply.status() == 201 and reply.int_at("build.size") == blob.size
        expect reply.text_at("build.sha256") == codec.hex(sha256.sha256(blob))
        kept.push(Kept { board, version, blob, reply })
      }
    }

    check_kept(admin, kept)
  })
}

// Each run has two layouts and two blobs to choose from, so that both repeat.
type Choice = first | second
type LayoutAction = revise(Board, Version, Choice) | send(Board, Version, Choice) | cut_power
type LayoutActions = List<LayoutAction> where it.size <= 16

data Revised { board: Board, version: Version, entries: List<Entry>, reply: Reply }

test "the server agrees with a plain list of revisions and builds" (
  actions: LayoutActions,
  layout_plans: [List<EntryPlan>; 2],
  blob_plans: [List<RoughPlan>; 2],
) {
  set_time_limit(5m)
  with_server(() => {
    admin = log_in("admin")
    var revised = List<Revised>(), kept = List<Kept>()
    for action in actions {
      match action {
        :cut_power => {
          power_loss()
          start([])
        }
        :revise(board, version, choice) => {
          // This entry tells the two layouts apart, even if their plans mean the same.
          marker = Entry { tag: 9, name: choice.name, type: :value, min_count: 0 }
          entries = planned(layout_plans[Int(choice)]) + [marker]
          reply = send_layout(admin, json.encode_deep(entries), board.name, version.name)
          own = revised.filter(it => it.board == board and it.version == version)
          if own.last() is some(newest) and newest.entries == entries {
            expect reply.status() == 200 and reply.body == newest.reply.body
          } else {
            expect reply.status() == 201 and reply.int_at("revision") == own.size + 1
            revised.push(Revised { board, version, entries, reply })
          }
        }
        :send(board, version, choice) => {
          blob = roughly_built(blob_plans[Int(choice)])
          reply = upload(admin, blob, board.name, version.name)
          own = revised.filter(it => it.board == board and it.version == version)
          if own.is_empty() and revised.any(it => it.board == board) {
            expect reply.status() == 409
            continue
          }

          check_verdict(reply, blob, own)
          earlier = kept.first_where(it => {
            (it.board, it.version, it.blob) == (board, version, blob)
              and verdict(it.reply) == verdict(reply)
          })

          if earlier is some(build) {
            expect reply.status() == 200 and reply.body == build.reply.body
          } else {
            expect reply.status() == 201
            kept.push(Kept { board, version, blob, reply })
          }
        }
      }
    }

    check_kept(admin, kept)
    for it in revised {
      path = "/layouts?board={it.board}&layout_version={it.version}"
      expect admin.get("{path}&revision={it.reply.int_at("revision")}").body == it.reply.body
    }
  })
}

// `revised` has the revisions of the upload's board and version.
fn check_verdict(reply: Reply, blob: [u8], revised: [Revised]) {
  expected = revised.last().map(newest => all_breaches(records.walk(blob), newest.entries)) else []
  revision: Text = if revised.is_empty() { "null" } else { "{revised.size}" }
  fault_count = reply.int_at("faults.size")
  is_ok = fault_count == 0 and expected.is_empty()
  expect verdict(reply) == "{is_ok} {revision} {fault_count} {expected.size}"
  expect breaches_in(reply) == expected.first_items(1_000)
    .map(((offset, path, name)) => "{offset} {name} {json.encode(path)}")
}

// Uploading is left out, since a machine that sends the same bytes is meant to get that build.
test "neither a guest nor a build machine can tell that a build exists" {
  set_time_limit(5m)
  two_worlds.run(
    with_server,
    worlds => {
      admin = log_in("admin")
      machine = machine_with(create_key(admin))
      _ = worlds.secretly(
        owner: admin,
        outsiders: [machine, anonymous()],
        () => upload(admin, value(1, "secret")),
      )

      worlds.also_get(["/builds?board=falcon"])
    },
    except: ["POST /builds"],
  )
}

// The next two tests find each route by themselves, and start from the requests that this sends.
fn set_up_customer(name: Str) -> Customer {
  admin = log_in("admin")
  _ = add_engineer(admin, name)
  (engineer, machine) = (log_in(name), machine_with(create_key(admin)))
  _ = compare(
    engineer,
    upload(engineer, value(1, name), name),
    upload(machine, value(2, name), name),
  )
  page = "/builds?limit=1"
  _ = engineer.get("{page}&from={engineer.get(page).text_at("next")}")
  _ = send_layout(engineer, falcon_layout, name)
  _ = engineer.get("/layouts?board={name}&layout_version=1&revision=1")
  Customer {
    people: [engineer, machine],
    staff: [admin],
    staff_only: ["/keys/*", "POST DELETE /engineers/*"],
    refused: [(machine, "GET DELETE /* except /healthz")],
  }
}

test "guests see nothing, and each role keeps to its routes" {
  set_time_limit(5m)
  access_test.run(with_server, set_up_customer, [:shared("/*")])
}

test "no sequence of requests breaks a rule" (seed: request_search.Seed) {
  set_time_limit(5m)
  request_search.run(with_server, seed, set_up_customer)
}
