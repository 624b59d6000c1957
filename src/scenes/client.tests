// The requests that scenes on several subjects send, and how they read the replies.
import json
import server/scenarios { Reply, TestClient, anonymous, as_user, write }

// ## Signing in

pub fn try_login(name: Str, password: Str) -> Reply {
  anonymous().post("/login", json.object().put("name", name).put("password", password).finish())
}

pub fn log_in(name: Str) -> TestClient {
  as_user(name).with_login(try_login(name, "{name} password"))
}

pub fn add_engineer(admin: TestClient, name: Str) -> Reply {
  admin.post(
    "/engineers",
    json.object().put("name", name).put("password", "{name} password").finish(),
  )
}

pub fn create_key(client: TestClient, password: Str = "admin password") -> Reply {
  client.post("/keys", json.object().put("label", "ci").put("password", password).finish())
}

pub fn machine_with(key: Reply) -> TestClient {
  as_user("machine").with_header("authorization", "Bearer {key.text_at("key")}")
}

// ## Uploads

const usual_boundary = "form-boundary"

// Writes one part of a form as `curl -F` does.
pub fn form_part(
  name: Str,
  content: [u8],
  file_name: Str? = none,
  boundary: Str = usual_boundary,
) -> List<u8> {
  suffix: Text = if file_name is some(given) { "; filename=\"{given}\"" } else { "" }
  head = "--{boundary}\r\ncontent-disposition: form-data; name=\"{name}\"{suffix}\r\n\r\n"
  concat([head, content, "\r\n"])
}

pub fn form_end(boundary: Str = usual_boundary) -> Text { "--{boundary}--\r\n" }

pub fn form_body(fields: [(Str, Str)], blobs: [[u8]], boundary: Str = usual_boundary) -> List<u8> {
  concat([
    fields.flat_map(((name, text)) => form_part(name, text, none, boundary)),
    blobs.flat_map(blob => form_part("blob", blob, "boot.bin", boundary)),
    form_end(boundary),
  ])
}

pub fn form_type(boundary: Str = usual_boundary) -> Text {
  "multipart/form-data; boundary={boundary}"
}

pub fn send_body(client: TestClient, body: [u8], boundary: Str = usual_boundary) -> Reply {
  client.with_header("content-type", form_type(boundary)).call_with_bytes("POST", "/builds", body)
}

// A sender has to choose a boundary that isn't in the blob, and a generated blob may have any.
pub fn send_form(client: TestClient, fields: [(Str, Str)], blob: [u8]?) -> Reply {
  bytes = blob else return send_body(client, form_body(fields, []))
  var boundary = Text(usual_boundary)
  while bytes.contains(boundary) { boundary += "x" }
  send_body(client, form_body(fields, [bytes], boundary), boundary)
}

pub fn upload(client: TestClient, blob: [u8], board: Str = "falcon", version: Str = "1") -> Reply {
  send_form(client, [("board", board), ("layout_version", version)], blob)
}

// ## Other requests

pub fn read_back(client: TestClient, uploaded: Reply) -> Reply {
  client.get("/builds/{uploaded.text_at("build.id")}")
}

pub fn compare(client: TestClient, before: Reply, after: Reply) -> Reply {
  client.get("/builds/{before.text_at("build.id")}/compare/{after.text_at("build.id")}")
}

pub fn layout_body(records: Str, board: Str = "falcon", version: Str = "1") -> Text {
  "\{\"board\":\"{board}\",\"layout_version\":\"{version}\",\"records\":{records}}"
}

pub fn send_layout(
  client: TestClient,
  records: Str,
  board: Str = "falcon",
  version: Str = "1",
) -> Reply {
  client.post("/layouts", layout_body(records, board, version))
}

pub const layout_path = "/layouts?board=falcon&layout_version=1"

// A request that has been sent on a connection of its own, all but the last byte of its body.
pub type HeldRequest { connection: Text, last_byte: Text }

pub fn hold_back(route: Str, token: Str, content_type: Str, body: Str) -> HeldRequest {
  head = "{route} HTTP/1.1\r\nhost: 127.0.0.1\r\nauthorization: Bearer {token}\r\n"
    + "content-type: {content_type}\r\ncontent-length: {body.size}\r\n\r\n"
  expect write(route, head + body[..body.size - 1], 100ms)[0].end is :gave_up
  HeldRequest { connection: route, last_byte: body[body.size - 1..] }
}

pub fn HeldRequest.finish(self) -> Reply { write(@connection, @last_byte, 5s)[0] }

// ## Reading replies

// Returns the `field` of a reply that has to be a 400.
pub fn refused_field(reply: Reply) -> Text {
  expect reply.status() == 400
  reply.text_at("field")
}

pub fn listed_ids(reply: Reply) -> List<Text> {
  List.filled_by(reply.int_at("builds.size"), i => reply.text_at("builds.{i}.id"))
}

// Returns the build's `ok`, `layout_revision`, `fault_count` and `breach_count`.
pub fn verdict(reply: Reply, at: Str = "build") -> Text {
  fields = ["ok", "layout_revision", "fault_count", "breach_count"]
  fields.map(field => reply.json_at("{at}.{field}")).join(" ")
}

pub fn breaches_in(reply: Reply) -> List<Text> {
  List.filled_by(reply.int_at("breaches.size"), i => {
    at = "breaches.{i}"
    "{reply.int_at("{at}.offset")} {reply.text_at("{at}.breach")} {reply.json_at("{at}.path")}"
  })
}

// Returns each node's or entry's `field`, or else "-", with its children's in brackets.
pub fn outline(nodes: json.Node, field: Str) -> Text {
  var parts = List<Text>()
  for node in nodes.items() {
    var part: Text = node.at(field).opt_text() else "-"
    if node.at("children").has_value() { part += " [{outline(node.at("children"), field)}]" }
    parts.push(part)
  }

  parts.join(", ")
}

pub fn names_in(reply: Reply, list: Str = "tree") -> Text {
  outline(json.parse(reply.body).at(list), "name")
}
