// Sending a layout, and reading its revisions back.
import tasks
import server/scenarios { anonymous, power_loss, start }
import ../main { with_server }
import ./client { add_engineer, create_key, layout_path, log_in, machine_with, send_layout }
import ./samples { falcon_layout, mac_entry, time_entry, with_mac_fields }

with scenarios

test "any engineer sends a layout and reads it back, and a key does neither" {
  with_server(() => {
    admin = log_in("admin")
    _ = add_engineer(admin, "ann")
    ann = log_in("ann")
    expect ann.get(layout_path).status() == 404

    (first, again) = (send_layout(ann, falcon_layout), send_layout(ann, falcon_layout))
    expect first.status() == 201 and again.status() == 200 and again.body == first.body
    expect first.body
      == `{"board":"falcon","layout_version":"1","revision":1,"records":` + falcon_layout + "}"

    for outsider in [machine_with(create_key(admin)), anonymous()] {
      expect send_layout(outsider, "[]").status() == 401
      expect outsider.get(layout_path).status() == 401
    }

    expect ann.get(layout_path).body == first.body
  })
}

test "revisions count from 1 for each board and version, and each reads back" {
  with_server(() => {
    admin = log_in("admin")
    sent = [falcon_layout, "[]", falcon_layout].map(records => send_layout(admin, records))
    for (board, version) in [("falcon", "10"), ("falcon-2", "1"), ("Falcon", "1")] {
      expect send_layout(admin, falcon_layout, board, version).int_at("revision") == 1
    }

    power_loss()
    start([])
    for at, reply in sent {
      expect reply.status() == 201 and reply.int_at("revision") == at + 1
      expect admin.get("{layout_path}&revision={at + 1}").body == reply.body
    }

    expect admin.get(layout_path).body == sent[2].body
    for number in [-1, 0, 4] {
      expect admin.get("{layout_path}&revision={number}").status() == 404
    }

    expect admin.get("{layout_path}&revision=").status() == 400
    expect admin.get("/layouts?board=falcon").status() == 400
  })
}

test "spelling out a default isn't a new revision, and any other change is" {
  with_server(() => {
    admin = log_in("admin")
    first = send_layout(admin, falcon_layout)
    spelled_out = with_mac_fields(`"min_count":1,"max_count":1`)
      .replace(`"max_count":2`, `"max_count":2,"min_length":0`)
    again = send_layout(admin, spelled_out)
    expect again.status() == 200 and again.body == first.body

    for (was, now) in [
      (`"tag":3`, `"tag":4`),
      ("flag", "Flag"),
      (`"type":"value","min_count"`, `"type":"group","records":[],"min_count"`),
      (`"min_count":0`, `"min_count":1`),
      (`"max_count":2`, `"max_count":3`),
      (`"min_length":1`, `"min_length":0`),
      (`,"max_length":16`, ""),
    ] {
      expect send_layout(admin, falcon_layout.replace(was, now)).status() == 201
      expect send_layout(admin, falcon_layout).status() == 201
    }
  })
}

test "putting entries in another order is a new revision" {
  with_server(() => {
    admin = log_in("admin")
    (first, second) = ("[{time_entry},{mac_entry}]", "[{mac_entry},{time_entry}]")
    replies = [first, second, second].map(records => send_layout(admin, records, "owl"))
    expect replies.map(reply => (reply.status(), reply.int_at("revision")))
      == [(201, 1), (201, 2), (200, 2)]
  })
}

// Returns groups inside each other, with `levels` entries in all.
fn nested_layout(levels: Int) -> Text {
  `[{"tag":0,"name":"g","type":"group","records":`.repeat(levels) + "[]" + "}]".repeat(levels)
}

test "a bad layout is refused, and the reply says where" {
  with_server(() => {
    admin = log_in("admin")
    changed: List<(Text, Text, Text)> = [
      (`"tag":9`, `"tag":1`, "records[1].tag"),
      (`"tag":3`, `"tag":2`, "records[0].records[1].tag"),
      (`"tag":9`, `"tag":-1`, "records[1].tag"),
      (`"tag":9`, `"tag":65536`, "records[1].tag"),
      ("flag", "console", "records[0].records[1].name"),
      ("mac", "mac address", "records[1].name"),
      (`"max_length":6`, `"max_lenght":6`, "records[1].max_lenght"),
      (`"max_length":6`, `"max_length":5`, "records[1]"),
      (`"max_length":6`, `"max_length":-1`, "records[1].max_length"),
      (`"min_length":6`, `"min_length":-1`, "records[1].min_length"),
      (`"min_count":0`, `"min_count":3`, "records[0].records[1]"),
      (`"group"`, `"Group"`, "records[0].type"),
      (`"group"`, `"group","min_length":0`, "records[0]"),
      (`"group"`, `"group","max_length":9`, "records[0]"),
    ]

    for (records, field) in changed.map(((was, now, at)) => (falcon_layout.replace(was, now), at))
        + [
          (with_mac_fields(`"min_count":2`), "records[1]"),
          (with_mac_fields(`"max_count":0`), "records[1]"),
          (with_mac_fields(`"min_count":-1`), "records[1].min_count"),
          (with_mac_fields(`"max_count":null`), "records[1].max_count"),
          (with_mac_fields(`"records":[]`), "records[1].records"),
          (`[{"tag":1,"name":"boot","type":"group"}]`, "records[0].records"),
          (`[],"revision":1`, "revision"),
        ] {
      reply = send_layout(admin, records)
      expect reply.status() == 400 and reply.text_at("field") == field
    }

    for levels in [17, 1_000] {
      expect send_layout(admin, nested_layout(levels)).status() == 400
    }

    expect send_layout(admin, "[]", board: "a/b").status() == 400
    expect admin.get(layout_path).status() == 404

    // Only siblings have to differ.
    expect send_layout(admin, nested_layout(16)).json_at("records") == nested_layout(16)
  })
}

test "a layout that nests too deep is told the limit" {
  with_server(() => {
    expect send_layout(log_in("admin"), nested_layout(17)).contains("entries nest 16 deep at most")
  })
}

test "layouts that are sent at once each get a revision, unless they're the same" {
  set_time_limit(5m)
  with_server(() => {
    admin = log_in("admin")
    sent: List<Text> = [falcon_layout, each(falcon_layout, "[]")]
    replies = simulate(only: [], () => tasks.map_index(2, i => send_layout(admin, sent[i])))
    expect replies.map(reply => (reply.int_at("revision"), reply.status())).sorted()
      == if sent[0] == sent[1] { [(1, 200), (1, 201)] } else { [(1, 201), (2, 201)] }

    for i, reply in replies {
      expect admin.get("{layout_path}&revision={reply.int_at("revision")}").json_at("records")
        == sent[i]
    }
  })
}
