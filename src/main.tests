// These tests run the real server on a simulated network, disk and clock.
import server/scenarios { Reply, TestClient, anonymous, as_user }

with scenarios

fn with_server(scene: fn()) {
  scenarios.run(main, settings: ["ADMIN_NAME=admin", "ADMIN_PASSWORD=admin password"], scene)
}

fn log_in(name: Str) -> TestClient {
  as_user(name)
    .with_login(anonymous().post("/login", "name={name}&password={name}+password", :form))
}

// Sends a form as `curl -F` does. The boundary is in none of the tests' blobs.
fn send_form(client: TestClient, fields: [(Str, Str)], blob: [u8]?) -> Reply {
  start_part = "--form-boundary\r\ncontent-disposition: form-data; name="
  var body = List<u8>()
  for (name, value) in fields { body.extend("{start_part}\"{name}\"\r\n\r\n{value}\r\n") }
  if blob is some(bytes) {
    body.extend(concat(["{start_part}\"blob\"; filename=\"boot.bin\"\r\n\r\n", bytes, "\r\n"]))
  }

  body.extend("--form-boundary--\r\n")
  client.with_header("content-type", "multipart/form-data; boundary=form-boundary")
    .call_with_bytes("POST", "/builds", body)
}

fn upload(client: TestClient, blob: [u8], board: Str = "falcon", version: Str = "1") -> Reply {
  send_form(client, [("board", board), ("layout_version", version)], blob)
}

test "an upload is saved with its board and layout version" {
  with_server(() => {
    reply = upload(log_in("admin"), "abc", "falcon-r2", "3.1")
    expect reply.status() == 201
    expect reply.text_at("board") == "falcon-r2" and reply.text_at("layout_version") == "3.1"
    expect reply.int_at("size") == 3
    expect reply.text_at("sha256")
      == "ba7816bf8f01cfea414140de5dae2223b00361a396177a9cb410ff61f20015ad"
  })
}

test "a bad upload is refused, and the reply names the field" {
  with_server(() => {
    admin = log_in("admin")
    expect upload(anonymous(), "abc").status() == 401
    expect admin.post("/builds", "\{}").status() == 415
    expect upload(admin, List.filled((1 << 20) + 1, u8(0))).status() == 413

    for (field, reply) in [
      ("board", upload(admin, "abc", board: "")),
      ("board", upload(admin, "abc", board: "a/b")),
      ("board", upload(admin, "abc", board: "a".repeat(101))),
      ("layout_version", upload(admin, "abc", version: "1 ")),
      ("layout_version", send_form(admin, [("board", "falcon")], "abc".bytes)),
      ("blob", send_form(admin, [("board", "falcon"), ("layout_version", "1")], none)),
    ] {
      expect reply.status() == 400 and reply.text_at("field") == field
    }
  })
}
