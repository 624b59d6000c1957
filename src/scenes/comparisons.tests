// Comparing two builds, apart from what marks do.
import server/scenarios
import ../blobs { group, nested, value }
import ../main { with_server }
import ./client { compare, log_in, names_in, send_layout, upload }
import ./samples { falcon_layout }

with scenarios

test "two builds of a board are compared, even across layout versions" {
  with_server(() => {
    admin = log_in("admin")
    before = upload(admin, group(1, [value(2, "a"), value(3, "b")]), version: "1")
    after = upload(admin, group(1, [value(3, "b"), value(4, "cc")]), version: "2")
    reply = compare(admin, before, after)
    expect reply.json_at("before") == before.json_at("build")
    expect reply.json_at("after") == after.json_at("build")
    expect reply.json_at("identical") == "false"
    expect reply.json_at("totals")
      == `{"added":1,"removed":1,"changed":1,"moved":1,"same":0,"varied":0}`
    expect reply.json_at("records")
      == `[{"tag":1,"change":"changed",`
        + `"before":{"offset":0,"size":35},"after":{"offset":0,"size":36},"children":[`
        + `{"tag":3,"change":"moved","before":{"offset":23,"size":12},"after":{"offset":11,"size":12}},`
        + `{"tag":4,"change":"added","after":{"offset":23,"size":13}},`
        + `{"tag":2,"change":"removed","before":{"offset":11,"size":12}}]}]`
  })
}

test "builds that differ only outside their records aren't identical" {
  with_server(() => {
    admin = log_in("admin")
    (plain, padded) = (upload(admin, nested(32)), upload(admin, concat([nested(32), [0xff]])))
    reply = compare(admin, plain, padded)
    expect reply.int_at("totals.same") == 32 and reply.json_at("identical") == "false"
    expect compare(admin, plain, plain).json_at("identical") == "true"
  })
}

test "only builds of the same board are compared" {
  with_server(() => {
    admin = log_in("admin")
    (falcon, heron) = (upload(admin, value(1, "")), upload(admin, value(1, ""), board: "heron"))
    refusal = compare(admin, falcon, heron)
    expect refusal.status() == 409 and refusal.text_at("error") == "different_boards"
    expect admin.get("/builds/{falcon.text_at("build.id")}/compare/nothing").status() == 404
    expect admin.get("/builds/nothing/compare/{falcon.text_at("build.id")}").status() == 404
  })
}

test "a comparison has the later build's names, or the earlier's for a removed record" {
  with_server(() => {
    admin = log_in("admin")
    blob = concat([group(1, [value(2, "a"), value(3, "")]), value(9, "")])
    unchecked = upload(admin, blob)
    _ = send_layout(admin, falcon_layout)
    before = upload(admin, blob)

    // This version renames everything, and has no entry for tag 9.
    renamed = falcon_layout.replace(`"name":"`, `"name":"new-`).replace(`"tag":9`, `"tag":8`)
    _ = send_layout(admin, renamed, version: "2")
    later_blob = concat([group(1, [value(3, "")]), value(9, ""), value(8, "")])
    (after, empty) = (upload(admin, later_blob, version: "2"), upload(admin, "", version: "2"))
    for version in ["1", "2"] { _ = send_layout(admin, "[]", version: version) }

    for (earlier, later, names) in [
      (before, after, "new-boot [new-flag, console], -, new-mac"),
      (after, before, "boot [console, flag], mac, new-mac"),
      (before, empty, "boot [console, flag], mac"),
      (unchecked, after, "new-boot [new-flag, -], -, new-mac"),
      (after, unchecked, "- [-, -], -, new-mac"),
    ] {
      expect names_in(compare(admin, earlier, later), "records") == names
    }
  })
}
