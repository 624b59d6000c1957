// What a build's report shows of its blob.
import server/scenarios { power_loss, start }
import ../blobs { flipped, group, header, nested, value }
import ../main { with_server }
import ./client { log_in, upload }

with scenarios

test "a sound blob's report shows its tree, its gaps and its trailing region" {
  with_server(() => {
    reply = upload(log_in("admin"), concat([[0], group(1, [value(258, "hi"), [0]]), [0xff, 0xff]]))
    expect reply.json_at("build.ok") == "true" and reply.json_at("faults") == "[]"
    expect reply.json_at("tree")
      == `[{"type":"gap","offset":0,"size":1,"reason":"padding"},`
        + `{"type":"group","offset":1,"size":25,"tag":1,"checksum":"fce3902f","checksum_ok":true,`
        + `"children":[`
        + `{"type":"value","offset":12,"size":13,"tag":258,"checksum":"1611071f","checksum_ok":true},`
        + `{"type":"gap","offset":25,"size":1,"reason":"padding"}]},`
        + `{"type":"trailing","offset":26,"size":2,"reason":"padding"}]`
  })
}

test "a faulty blob's report has each fault and its offset" {
  with_server(() => {
    stale = concat([header('V', 258, 2, checksum: 1), "hi"])
    reply = upload(log_in("admin"), concat([stale, group(1, [header('V', 2, 500)]), "junk"]))
    expect reply.status() == 201
    expect reply.json_at("build.ok") == "false" and reply.int_at("build.fault_count") == 3
    expect reply.json_at("faults")
      == `[{"offset":0,"fault":"checksum_mismatch",`
        + `"message":"The record's checksum is 00000001, but its bytes give 1611071f."},`
        + `{"offset":24,"fault":"overrun",`
        + `"message":"The record's length of 500 runs past the end of its parent."},`
        + `{"offset":35,"fault":"unknown_type",`
        + `"message":"This byte is neither a record's type nor padding."}]`

    expect reply.json_at("tree.0.checksum_ok") == "false"
    expect reply.json_at("tree.1.children")
      == `[{"type":"gap","offset":24,"size":11,"reason":"overrun"}]`
    expect reply.json_at("tree.2")
      == `{"type":"trailing","offset":35,"size":4,"reason":"unknown_type"}`
  })
}

test "a header that's cut short, and a record that's too deep, each have their message" {
  with_server(() => {
    admin = log_in("admin")
    expect upload(admin, "V", "hawk").json_at("faults")
      == `[{"offset":0,"fault":"no_records","message":"The blob has no records."},`
        + `{"offset":0,"fault":"short_header",`
        + `"message":"The record's header runs past the end of its parent."}]`
    expect upload(admin, nested(33), "hawk").json_at("faults")
      == `[{"offset":352,"fault":"too_deep","message":"The record is nested more than 32 deep."}]`
  })
}

test "an empty blob isn't ok" {
  with_server(() => {
    reply = upload(log_in("admin"), "")
    expect reply.json_at("build.ok") == "false" and reply.text_at("faults.0.fault") == "no_records"
  })
}

test "a report reads back the same after a power loss, however deep it is" {
  with_server(() => {
    admin = log_in("admin")
    uploaded = upload(admin, concat([nested(32), nested(40)]))
    power_loss()
    start([])
    expect admin.get("/builds/{uploaded.text_at("build.id")}").body == uploaded.body
    expect admin.get("/builds/nothing").status() == 404
  })
}

test "a blob gets the same tree and faults whatever its board and version" {
  with_server(() => {
    admin = log_in("admin")
    blob = concat([flipped(nested(3), 23), [0xff], "G"])
    first = upload(admin, blob, "falcon", "1")
    power_loss()
    start([])
    second = upload(admin, blob, "heron", "2")
    for part in ["tree", "faults"] { expect first.json_at(part) == second.json_at(part) }
  })
}
