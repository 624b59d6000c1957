// Checking an upload against its layout, even while that changes.
import json
import tasks
import server/scenarios { power_loss, start }
import ../blobs { group, header, value }
import ../main { with_server }
import ./client {
  breaches_in, compare, create_key, form_body, form_type, hold_back, layout_path, log_in,
  machine_with, names_in, outline, read_back, send_layout, try_login, upload, verdict,
}
import ./samples { erased_blob, falcon_layout, good_blob, with_mac_fields }

with scenarios

test "a blob is checked again under each new revision, and its earlier builds stay as they were" {
  with_server(() => {
    admin = log_in("admin")
    machine = machine_with(create_key(admin))
    unchecked = upload(machine, erased_blob())
    expect verdict(unchecked) == "true null 0 0" and unchecked.json_at("breaches") == "[]"

    first_layout = send_layout(admin, falcon_layout)
    (good, erased) = (upload(machine, good_blob()), upload(machine, erased_blob()))
    expect good.status() == 201 and verdict(good) == "true 1 0 0" and breaches_in(good) == []
    expect erased.status() == 201 and verdict(erased) == "false 1 0 1"
    expect breaches_in(erased) == ["0 missing [9]"]
    expect names_in(good) == "boot [console], mac" and names_in(unchecked) == "- [-], -"

    again = upload(machine, erased_blob())
    expect again.status() == 200 and again.body == erased.body
    expect verdict(admin.get("/builds"), "builds.0") == "false 1 0 1"

    loosened = with_mac_fields(`"min_count":0`).replace("console", "tty")
    expect send_layout(admin, loosened).int_at("revision") == 2
    allowed = upload(machine, erased_blob())
    expect allowed.status() == 201 and verdict(allowed) == "true 2 0 0"

    comparison = compare(admin, erased, allowed)
    expect verdict(comparison, "before") == "false 1 0 1"
    expect verdict(comparison, "after") == "true 2 0 0"

    renamed = compare(admin, good, allowed)
    expect names_in(renamed, "records") == "boot [tty], mac"
    expect outline(json.parse(renamed.body).at("records"), "change") == "same [same], removed"

    power_loss()
    start([])
    expect admin.get("{layout_path}&revision=1").body == first_layout.body
    for reply in [unchecked, good, erased] { expect read_back(admin, reply).body == reply.body }
  })
}

test "each breach has its offset, its path and a message with the layout's names" {
  with_server(() => {
    admin = log_in("admin")
    _ = send_layout(admin, falcon_layout)
    boot = group(1, [value(3, "a"), value(3, "b"), value(3, "c"), group(7, [value(2, "x")])])
    reply = upload(admin, concat([boot, value(9, "ABCDE")]))
    expect verdict(reply) == "false 1 0 4"
    expect breaches_in(reply)
      == ["0 missing [1,2]", "35 too_many [1,3]", "47 unexpected [1,7]", "70 wrong_length [9]"]
    expect List.filled_by(4, i => reply.text_at("breaches.{i}.message")) == [
      "There are too few of boot/console: 0 found, but its min_count is 1.",
      "There are too many of boot/flag: its max_count is 2.",
      "The layout has no entry for boot/tag 7.",
      "The record mac has a length of 5, but its min_length is 6.",
    ]

    expect upload(admin, concat([value(1, "x"), value(9, "ABCDEF")])).json_at("breaches")
      == `[{"offset":0,"breach":"wrong_type","path":[1],`
        + `"message":"The record boot should be a group."}]`
    expect upload(admin, good_blob()[..27] + value(9, "ABCDEFG")).text_at("breaches.0.message")
      == "The record mac has a length of 7, but its max_length is 6."
  })
}

test "a faulty blob is checked too, and its faults are counted apart" {
  with_server(() => {
    admin = log_in("admin")
    _ = send_layout(admin, falcon_layout)
    cut = upload(admin, good_blob()[..43])
    expect verdict(cut) == "false 1 1 1" and breaches_in(cut) == ["0 missing [9]"]
    expect cut.text_at("faults.0.fault") == "overrun" and cut.int_at("faults.0.offset") == 27

    patched = upload(admin, good_blob().replace("ttyS0", "ttyS1"))
    expect verdict(patched) == "false 1 2 0" and breaches_in(patched) == []
    for at, offset in [0, 11] {
      expect patched.text_at("faults.{at}.fault") == "checksum_mismatch"
      expect patched.int_at("faults.{at}.offset") == offset
    }
  })
}

test "once a board has a layout, a version that has none is refused, even for a repeat" {
  with_server(() => {
    admin = log_in("admin")
    expect upload(admin, good_blob(), version: "2").status() == 201
    _ = send_layout(admin, falcon_layout)
    listed = admin.get("/builds")
    for version in ["v1", "10", "2"] {
      refusal = upload(admin, good_blob(), version: version)
      expect refusal.status() == 409 and refusal.text_at("error") == "no_layout"
    }

    expect admin.get("/builds").body == listed.body
    for board in ["hawk", "falco", "falcon-2"] {
      reply = upload(admin, erased_blob(), board)
      expect reply.status() == 201 and verdict(reply) == "true null 0 0"
    }
  })
}

test "a record is named by its path, whatever its breaches, and its tree is otherwise the same" {
  with_server(() => {
    admin = log_in("admin")
    _ = send_layout(admin, falcon_layout)
    (console, mac) = (value(2, ""), value(9, ""))
    blob = concat([
      value(1, console),
      group(1, [console, mac, [0], group(3, [console])]),
      group(7, [console, mac]),
      console,
      group(9, [mac]),
      header('V', 9, 99),
    ])

    (named, plain) = (upload(admin, blob), upload(admin, blob, "hawk"))
    expect names_in(named) == "boot, boot [console, -, -, flag [-]], - [-, -], -, mac [-], -"

    var tree = named.json_at("tree")
    for name in ["boot", "console", "flag", "mac"] {
      tree = tree.replace("\"name\":\"{name}\",", "")
    }

    expect tree == plain.json_at("tree") and named.json_at("faults") == plain.json_at("faults")
  })
}

test "a layout with no entries allows no record" {
  with_server(() => {
    admin = log_in("admin")
    _ = send_layout(admin, "[]")
    expect breaches_in(upload(admin, good_blob())) == ["0 unexpected [1]", "27 unexpected [9]"]
  })
}

test "an upload that races with a layout is checked against the revision that it shows" {
  set_time_limit(5m)
  with_server(() => {
    admin = log_in("admin")
    is_first = each(true, false)
    if not is_first { _ = send_layout(admin, with_mac_fields(`"min_count":0`)) }
    (uploaded, _) = simulate(
      only: [],
      () => tasks.all(() => upload(admin, erased_blob()), () => send_layout(admin, falcon_layout)),
    )

    (under_old, under_new) = if is_first {
      ("true null 0 0", "false 1 0 1")
    } else {
      ("true 1 0 0", "false 2 0 1")
    }

    again = upload(admin, erased_blob())
    expect uploaded.status() == 201 and verdict(again) == under_new
    expect verdict(uploaded) == if again.status() == 200 { under_new } else { under_old }
    expect read_back(admin, uploaded).body == uploaded.body
  })
}

test "an upload that was still arriving when a layout was saved is checked against it" {
  with_server(() => {
    token = try_login("admin", "admin password").text_at("token")
    form = form_body([("board", "falcon"), ("layout_version", "1")], [""]).utf8_lossy()
    slow = hold_back("POST /builds", token, form_type(), form)

    _ = send_layout(log_in("admin"), falcon_layout)
    expect verdict(slow.finish()) == "false 1 1 2"
  })
}

test "whatever fails, an acknowledged revision is kept, and so is the build that it checked" {
  set_time_limit(5m)
  with_server(() => {
    admin = log_in("admin")
    _ = send_layout(admin, with_mac_fields(`"min_count":0`))
    (sent, uploaded) =
      simulate(() => (send_layout(admin, falcon_layout), upload(admin, erased_blob())))

    retry = send_layout(admin, falcon_layout)
    expect retry.int_at("revision") == 2
    if sent.end is :status(201) { expect retry.status() == 200 and retry.body == sent.body }
    if uploaded.end is :status(201) {
      expect read_back(admin, uploaded).body == uploaded.body
      if sent.end is :status(201) { expect verdict(uploaded) == "false 2 0 1" }
    }

    expect verdict(upload(admin, erased_blob())) == "false 2 0 1"
  })
}
