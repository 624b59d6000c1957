// Marking a value with `varies`, and when a record or a whole blob has then varied.
import json
import server/scenarios { Reply, TestClient, power_loss, start }
import ../blobs { flipped, group, padding, value }
import ../layouts { LayoutEntry }
import ../main { with_server }
import ../rebuilds { Rebuild, blanked, rebuilt, stamps }
import ../records
import ./client { compare, log_in, names_in, outline, send_layout, upload, verdict }
import ./samples { mac_entry, release_layout, time_entry }

with scenarios

const owl_layout = `[{"tag":1,"name":"boot","type":"group","records":[`
  + `{"tag":2,"name":"console","type":"value"},`
  + `{"tag":4,"name":"build","type":"group","records":[{"tag":5,"name":"time","type":"value"}]}]},`
  + `{"tag":9,"name":"mac","type":"value"}]`

// Returns the layout with `varies` on the entry that has this name.
fn with_varies(layout: Str, name: Str, varies: Str = "true") -> Text {
  var marked = Text(layout)
  for kind in ["value", "group"] {
    entry = "\"name\":\"{name}\",\"type\":\"{kind}\""
    marked = marked.replace(entry, "{entry},\"varies\":{varies}")
  }

  marked
}

test "turning `varies` on or off is a new revision, which reads back as it was sent" {
  with_server(() => {
    admin = log_in("admin")
    expect send_layout(admin, owl_layout, "owl").int_at("revision") == 1

    marked = with_varies(owl_layout, "time")
    on = send_layout(admin, marked, "owl")
    expect on.status() == 201 and on.int_at("revision") == 2 and on.json_at("records") == marked
    again = send_layout(admin, with_varies(marked, "console", "false"), "owl")
    expect again.status() == 200 and again.body == on.body

    unmarked = with_varies(owl_layout, "time", "false")
    off = send_layout(admin, unmarked, "owl")
    expect off.status() == 201 and off.int_at("revision") == 3
    expect send_layout(admin, owl_layout, "owl").status() == 200

    power_loss()
    start([])
    for at, records in [Text(owl_layout), marked, unmarked] {
      expect admin.get("/layouts?board=owl&layout_version=1&revision={at + 1}").json_at("records")
        == records
    }
  })
}

test "`varies` is refused on a group, or if it isn't true or false" {
  with_server(() => {
    admin = log_in("admin")
    for varies in ["true", "false"] {
      reply = send_layout(admin, with_varies(owl_layout, "build", varies), "owl")
      expect reply.status() == 400 and reply.text_at("field") == "records[0].records[1].varies"
    }

    for varies in [`"yes"`, `"true"`, "1", "0", "null", "[]"] {
      reply = send_layout(admin, with_varies(owl_layout, "time", varies), "owl")
      expect reply.status() == 400
      expect reply.text_at("field") == "records[0].records[1].records[0].varies"
    }

    expect admin.get("/layouts?board=owl&layout_version=1").status() == 404
  })
}

fn owl_blob(console: Str, time: Str) -> List<u8> {
  concat([group(1, [value(2, console), group(4, [value(5, time)])]), value(9, "ABCDEF")])
}

// Returns the totals that aren't 0.
fn totals_in(reply: Reply) -> Text {
  ["added", "removed", "changed", "varied", "moved", "same"]
    .filter(change => reply.int_at("totals.{change}") != 0)
    .map(change => "{change} {reply.int_at("totals.{change}")}")
    .join(", ")
}

// Returns each entry's change, and then the totals.
fn changes_in(reply: Reply) -> Text {
  "{outline(json.parse(reply.body).at("records"), "change")}: {totals_in(reply)}"
}

test "a timestamp has varied if the later build's revision marks it, and so have its groups" {
  with_server(() => {
    admin = log_in("admin")
    _ = send_layout(admin, owl_layout, "owl")
    (nine, ten) = (
      upload(admin, owl_blob("ttyS0", "0900"), "owl"),
      upload(admin, owl_blob("ttyS0", "1000"), "owl"),
    )
    unmarked = compare(admin, nine, ten)
    expect changes_in(unmarked) == "changed [same, changed [changed]], same: changed 3, same 2"

    _ = send_layout(admin, with_varies(owl_layout, "time"), "owl")
    expect compare(admin, nine, ten).body == unmarked.body

    eleven = upload(admin, owl_blob("ttyS0", "1100"), "owl")
    marked = compare(admin, nine, eleven)
    expect verdict(eleven) == "true 2 0 0" and marked.json_at("identical") == "false"
    expect names_in(marked, "records") == "boot [console, build [time]], mac"
    expect changes_in(marked) == "varied [same, varied [varied]], same: varied 3, same 2"
    expect changes_in(compare(admin, eleven, nine)) == changes_in(unmarked)

    expect changes_in(compare(admin, eleven, upload(admin, owl_blob("ttyS1", "1200"), "owl")))
      == "changed [changed, varied [varied]], same: changed 2, varied 2, same 1"

    longer = compare(admin, eleven, upload(admin, owl_blob("ttyS0", "12:00"), "owl"))
    expect changes_in(longer) == "varied [same, varied [varied]], moved: varied 3, moved 1, same 1"
    expect longer.int_at("records.1.before.offset") == 53
    expect longer.int_at("records.1.after.offset") == 54

    itself = compare(admin, eleven, eleven)
    expect changes_in(itself) == "same [same, same [same]], same: same 5"
    expect itself.json_at("identical") == "true"

    // Taking the mark off again does nothing to the builds that were checked with it.
    expect send_layout(admin, owl_layout, "owl").int_at("revision") == 3
    power_loss()
    start([])
    expect compare(admin, nine, ten).body == unmarked.body
    expect compare(admin, nine, eleven).body == marked.body
  })
}

test "the marks are the later build's, even if the earlier one has another version" {
  with_server(() => {
    (admin, mac) = (log_in("admin"), value(9, "ABCDEF"))
    _ = send_layout(admin, "[{mac_entry},{time_entry}]", "owl")
    _ = send_layout(admin, "[{time_entry.replace("true", "false")},{mac_entry}]", "owl", "2")
    (nine, ten) = (value(5, "0900") + mac, value(5, "1000") + mac)
    (marked, unmarked) = (upload(admin, nine, "owl"), upload(admin, ten, "owl", "2"))
    expect compare(admin, unmarked, marked).text_at("change") == "varied"
    expect compare(admin, marked, unmarked).text_at("change") == "changed"
    expect compare(admin, marked, upload(admin, nine, "owl", "2")).text_at("change") == "same"
  })
}

test "padding that makes up for a timestamp's length changes its group, and the blob" {
  with_server(() => {
    admin = log_in("admin")
    layout = `[{"tag":1,"name":"boot","type":"group","records":[` + time_entry + "]}]"
    _ = send_layout(admin, layout, "lark")
    (before, after) = (group(1, [value(5, "9:00"), [0]]), group(1, [value(5, "10:00")]))
    reply = compare(admin, upload(admin, before, "lark"), upload(admin, after, "lark"))
    expect changes_in(reply) == "changed [varied]: changed 1, varied 1"
    expect names_in(reply, "records") == "boot [time]" and reply.text_at("change") == "changed"
  })
}

fn boot_at(time: Str) -> List<u8> { group(1, [value(2, "ttyS0"), value(5, time)]) }

// Uploads two blobs that are ok. Returns their comparison's `change`, and the totals that aren't 0.
fn change_between(client: TestClient, board: Str, before: [u8], after: [u8]) -> Text {
  reply = compare(client, upload(client, before, board), upload(client, after, board))
  expect reply.json_at("before.ok") == "true" and reply.json_at("after.ok") == "true"
  expect reply.json_at("identical") == "{before == after}"
  "{reply.text_at("change")}: {totals_in(reply)}"
}

test "a rebuild has varied only if its top level has the release's order and padding" {
  with_server(() => {
    admin = log_in("admin")
    _ = send_layout(admin, release_layout, "owl")
    mac = value(9, "ABCDEF")
    release = concat([boot_at("0900"), mac, padding(100)])
    for (rebuild, expected) in [
      (release, "same: same 4"),
      (concat([boot_at("1000"), mac, padding(100)]), "varied: varied 2, same 2"),
      (concat([boot_at("1000"), mac, padding(5_000, 0x00)]), "changed: varied 2, same 2"),
      (concat([boot_at("1000"), mac, padding(100, 0x00)]), "changed: varied 2, same 2"),
      (concat([boot_at("1000"), mac, padding(101)]), "changed: varied 2, same 2"),
      (concat([boot_at("1000"), mac]), "changed: varied 2, same 2"),
      (concat([mac, boot_at("1000"), padding(100)]), "changed: varied 2, moved 2"),
      (concat([boot_at("10:00"), mac, padding(100)]), "varied: varied 2, moved 1, same 1"),
      (concat([boot_at("10:00"), mac, padding(99)]), "changed: varied 2, moved 1, same 1"),
    ] {
      expect change_between(admin, "owl", release, rebuild) == expected
    }
  })
}

test "a blob whose marked values trade places has changed" {
  with_server(() => {
    admin = log_in("admin")
    layout = `[{"tag":9,"name":"mac","type":"value"},`
      + `{"tag":5,"name":"time","type":"value","varies":true},`
      + `{"tag":6,"name":"date","type":"value","varies":true}]`
    _ = send_layout(admin, layout, "lark")
    (mac, time, date) = (value(9, ""), value(5, "2"), value(6, "2"))
    release = concat([mac, value(5, "1"), value(6, "1")])
    expect change_between(admin, "lark", release, concat([mac, time, date]))
      == "varied: varied 2, same 1"
    expect change_between(admin, "lark", release, concat([mac, date, time]))
      == "changed: varied 2, same 1"
  })
}

test "a blob whose marked value has a stale checksum has varied, but isn't ok" {
  with_server(() => {
    admin = log_in("admin")
    _ = send_layout(admin, `[{"tag":5,"name":"time","type":"value","varies":true}]`, "owl")
    (release, stale) = (value(5, "0900"), flipped(value(5, "1000"), 7))
    reply = compare(admin, upload(admin, release, "owl"), upload(admin, stale, "owl"))
    expect reply.text_at("change") == "varied" and reply.json_at("after.ok") == "false"
  })
}

test "a faulty blob has varied only if its rejected bytes are the same" {
  with_server(() => {
    (admin, mac) = (log_in("admin"), value(9, "ABCDEF"))
    _ = send_layout(admin, "[{mac_entry},{time_entry}]", "owl")
    before = upload(admin, concat([value(5, "0900"), mac, "?a"]), "owl")
    for (junk, change) in [("?a", "varied"), ("?b", "changed")] {
      reply = compare(admin, before, upload(admin, concat([value(5, "1000"), mac, junk]), "owl"))
      expect reply.text_at("change") == change and reply.json_at("after.ok") == "false"
      expect totals_in(reply) == "varied 1, same 1"
    }
  })
}

test "a blob that differs only in its padding has changed" {
  with_server(() => {
    mac = value(9, "ABCDEF")
    expect change_between(log_in("admin"), "falcon", mac, mac + padding(1)) == "changed: same 1"
  })
}

fn without_marked_values(blob: [u8], entries: [LayoutEntry]) -> List<u8> {
  records.walk(blob).flat_map(node => blanked(blob, node, entries))
}

type Rebuilds = List<Rebuild> where it.size <= 4

test "two blobs have varied exactly if emptying their marked values makes them equal" (
  plans: Rebuilds,
) {
  set_time_limit(5m)
  with_server(() => {
    (admin, entries) = (log_in("admin"), stamps(4))
    _ = send_layout(admin, json.encode_deep(entries), "owl")

    // Each part is also tried beside just a timestamp, where no other's change can cover for it.
    time = Rebuild.stamp([9], [1, 0])
    var tries: List<List<Rebuild>> = [plans]
    for plan in plans { tries.append([[time, plan], [plan, time]]) }

    for parts in tries {
      (before, after) = (rebuilt(parts, false), rebuilt(parts, true))
      expected = if before == after {
        "same"
      } else if without_marked_values(before, entries) == without_marked_values(after, entries) {
        "varied"
      } else {
        "changed"
      }

      reply = compare(admin, upload(admin, before, "owl"), upload(admin, after, "owl"))
      expect reply.text_at("change") == expected
    }
  })
}
