// Engineers' accounts and sessions, and build machines' keys.
import server/scenarios { anonymous, as_user, power_loss, start }
import ../blobs { value }
import ../main { with_server }
import ./client { add_engineer, create_key, log_in, machine_with, try_login, upload }

with scenarios

test "engineers share their builds, which stay when one of them is removed" {
  with_server(() => {
    admin = log_in("admin")
    ann_id = add_engineer(admin, "ann").text_at("id")
    expect add_engineer(admin, "bo").status() == 201 and add_engineer(admin, "bo").status() == 409
    (ann, bo) = (log_in("ann"), log_in("bo"))
    expect bo.get("/engineers").int_at("engineers.size") == 3
    path = "/builds/{upload(ann, value(1, "")).text_at("build.id")}"

    expect admin.delete("/engineers/{ann_id}").status() == 204
    expect ann.get(path).status() == 401 and upload(ann, value(2, "")).status() == 401
    expect bo.get(path).text_at("build.uploaded_by") == ann_id
    expect bo.get("{path}/blob").bytes() == value(1, "")
  })
}

test "only the admin adds and removes engineers, and can't remove themselves" {
  with_server(() => {
    admin = log_in("admin")
    admin_id = admin.get("/engineers").text_at("engineers.0.id")
    _ = add_engineer(admin, "ann")
    bo_id = add_engineer(admin, "bo").text_at("id")
    ann = log_in("ann")
    expect add_engineer(ann, "cy").status() == 403
    expect add_engineer(anonymous(), "cy").status() == 401
    expect ann.delete("/engineers/{bo_id}").status() == 403
    expect admin.delete("/engineers/{admin_id}").status() == 403
  })
}

test "an engineer can replace the password that the admin gave them" {
  with_server(() => {
    _ = add_engineer(log_in("admin"), "ann")
    ann = log_in("ann")
    wrong =
      ann.post("/password", `{"old_password":"a wrong guess","new_password":"only ann knows"}`)
    expect wrong.status() == 403

    right = ann.post("/password", `{"old_password":"ann password","new_password":"only ann knows"}`)
    expect ann.get("/builds").status() == 401
    expect as_user("ann").with_login(right).get("/builds").status() == 200
    expect try_login("ann", "ann password").status() == 401
  })
}

test "a login can also be sent as a form" {
  with_server(() => {
    right = anonymous().post("/login", "name=admin&password=admin+password", :form)
    expect as_user("admin").with_login(right).get("/builds").status() == 200
    expect anonymous().post("/login", "name=admin&password=a+wrong+guess", :form).status() == 401
  })
}

test "logging out ends that session and no other" {
  with_server(() => {
    (desk, laptop) = (log_in("admin"), log_in("admin"))
    expect desk.post("/logout", "").status() == 204
    expect desk.get("/builds").status() == 401 and laptop.get("/builds").status() == 200
  })
}

test "a build machine's key uploads, and does nothing else" {
  with_server(() => {
    admin = log_in("admin")
    key = create_key(admin)
    machine = machine_with(key)
    uploaded = upload(machine, value(1, ""))
    expect uploaded.status() == 201
    expect uploaded.text_at("build.uploaded_by") == "key:{key.text_at("id")}"

    id = uploaded.text_at("build.id")
    reads = ["", "/{id}", "/{id}/blob", "/{id}/compare/{id}"].map(path => "/builds{path}")
    for path in reads + ["/keys", "/engineers"] {
      expect machine.get(path).status() == 401 and anonymous().get(path).status() == 401
      expect admin.get(path).status() == 200
    }

    expect create_key(machine).status() == 401 and add_engineer(machine, "ann").status() == 401
  })
}

test "a key works until it's revoked, and is shown only once" {
  with_server(() => {
    admin = log_in("admin")
    (key, other_key) = (create_key(admin), create_key(admin))
    expect admin.delete("/keys/{key.text_at("id")}").status() == 204
    power_loss()
    start([])
    expect upload(machine_with(key), value(1, "")).status() == 401
    expect upload(machine_with(other_key), value(1, "")).status() == 201

    listed = admin.get("/keys")
    expect listed.int_at("keys.size") == 2 and not listed.contains(other_key.text_at("key"))
  })
}

test "only the admin manages keys, and needs their password to make one" {
  with_server(() => {
    admin = log_in("admin")
    _ = add_engineer(admin, "ann")
    (ann, key) = (log_in("ann"), create_key(admin))
    expect create_key(ann, "ann password").status() == 403 and ann.get("/keys").status() == 403
    expect ann.delete("/keys/{key.text_at("id")}").status() == 403
    expect create_key(admin, "a wrong guess").status() == 403
  })
}
