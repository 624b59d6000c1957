// Which uploads are taken, and what happens when they repeat, fail or use up a quota.
import tasks
import server/scenarios { anonymous }
import ../blobs { flipped, nested, value }
import ../main { serve_with_small_quota, with_program, with_server }
import ./client {
  create_key, form_body, form_end, form_part, listed_ids, log_in, machine_with, send_body,
  send_form, upload,
}

with scenarios

test "an upload is saved with its board and layout version" {
  with_server(() => {
    reply = upload(log_in("admin"), "abc", "falcon-r2", "3.1")
    expect reply.status() == 201
    expect reply.text_at("build.board") == "falcon-r2"
      and reply.text_at("build.layout_version") == "3.1"
    expect reply.int_at("build.size") == 3
    expect reply.text_at("build.sha256")
      == "ba7816bf8f01cfea414140de5dae2223b00361a396177a9cb410ff61f20015ad"
  })
}

test "a bad upload is refused, and the reply names the field" {
  with_server(() => {
    admin = log_in("admin")
    expect upload(anonymous(), "abc").status() == 401
    expect admin.post("/builds", "\{}").status() == 415
    expect upload(admin, List.filled((1 << 20) + 1, u8(0))).status() == 413

    for (field, reply) in [
      ("board", upload(admin, "abc", board: "")),
      ("board", upload(admin, "abc", board: "a/b")),
      ("board", upload(admin, "abc", board: "a".repeat(101))),
      ("layout_version", upload(admin, "abc", version: "1 ")),
      ("layout_version", send_form(admin, [("board", "falcon")], "abc".bytes)),
      ("blob", send_form(admin, [("board", "falcon"), ("layout_version", "1")], none)),
    ] {
      expect reply.status() == 400 and reply.text_at("field") == field
    }
  })
}

// Otherwise the reply could say `ok` of something other than what the caller will flash.
test "a form that's cut short, or has two blobs, is refused" {
  with_server(() => {
    admin = log_in("admin")
    fields = [("board", "falcon"), ("layout_version", "1")]
    (first, second) = (value(1, "a"), flipped(value(2, "b"), 11))
    expect send_body(admin, form_body(fields, [first, second])).status() == 400

    // Only the line break after the closing boundary is optional.
    body = form_body(fields, [concat([first, second])])
    for size in 1..body.size - 2 { expect send_body(admin, body[..size]).status() == 400 }
    expect listed_ids(admin.get("/builds")).is_empty()
    expect send_body(admin, body).status() == 201
  })
}

// `curl -F blob=@good.bin -F 'blob=<bad.bin'` sends the second as text, with no file name.
test "a form whose second blob is sent as text is refused" {
  with_server(() => {
    fields = [("board", "falcon"), ("layout_version", "1"), ("blob", "Vjunk")]
    reply = send_form(log_in("admin"), fields, value(1, "a"))
    expect reply.status() == 400 and reply.text_at("field") == "blob"
  })
}

type PartName = board | layout_version | blob | comment
type Shape = text | empty_text | file | empty_file | file_with_no_name

fn shaped_part(name: PartName, shape: Shape) -> List<u8> {
  match shape {
    :text => form_part(name.name, "other")
    :empty_text => form_part(name.name, "")
    :file => form_part(name.name, "other", "other.bin")
    :empty_file => form_part(name.name, "", "other.bin")
    :file_with_no_name => form_part(name.name, "other", "")
  }
}

// If the server chose between two values, its reply could be about the one that wasn't meant.
test "one more part, of any shape and in any place, is refused if the form already has its name" {
  with_server(() => {
    admin = log_in("admin")
    blob = value(1, "a")
    id = upload(admin, blob).text_at("build.id")
    parts: List<List<u8>> = [
      form_part("board", "falcon"),
      form_part("layout_version", "1"),
      form_part("blob", blob, "boot.bin"),
    ]

    name = each(PartName.all)
    for shape in Shape.all {
      for at in 0..=parts.size {
        var sent = copy parts
        sent.insert(at, shaped_part(name, shape))
        reply = send_body(admin, concat([sent.join([]), form_end()]))
        if name is :comment {
          expect reply.status() == 200 and reply.text_at("build.id") == id
        } else {
          expect reply.status() == 400 and reply.text_at("field") == name.name
        }
      }
    }

    expect listed_ids(admin.get("/builds")) == [id]
  })
}

test "an upload that's sent again returns the first build" {
  with_server(() => {
    admin = log_in("admin")
    (first, again) = (upload(admin, value(1, "a")), upload(admin, value(1, "a")))
    expect first.status() == 201 and again.status() == 200 and again.body == first.body
    expect admin.get("/builds/{first.text_at("build.id")}/blob").bytes() == value(1, "a")

    expect upload(admin, value(1, "b")).status() == 201
    expect upload(admin, value(1, "a"), board: "heron").status() == 201
    expect upload(admin, value(1, "a"), version: "2").status() == 201
  })
}

test "the same upload sent twice at once makes one build" {
  with_server(() => {
    admin = log_in("admin")
    replies = simulate(only: [], () => tasks.map_index(2, _ => upload(admin, value(1, "a"))))
    expect replies.map(reply => reply.status()).sorted() == [200, 201]
    expect replies[0].body == replies[1].body and listed_ids(admin.get("/builds")).size == 1
  })
}

// This runs many times, with a crash, a power loss, a full disk or a failed sync at each write.
test "whatever fails, an acknowledged build is kept whole and a retry doesn't save it twice" {
  set_time_limit(5m)
  with_server(() => {
    admin = log_in("admin")
    sent = [value(1, "a"), flipped(nested(2), 12)]
    replies = simulate(() => tasks.map_index(2, i => upload(admin, sent[i])))

    for i, reply in replies {
      retry = upload(admin, sent[i])
      if reply.end is :status(201) { expect retry.status() == 200 and retry.body == reply.body }
      path = "/builds/{retry.text_at("build.id")}"
      expect admin.get(path).body == retry.body and admin.get("{path}/blob").bytes() == sent[i]
    }

    expect listed_ids(admin.get("/builds")).size == 2
  })
}

test "a key that has used its quota can still retry, and doesn't stop other keys" {
  // Two of the larger blobs use all the bytes, and three of the smaller use all the builds.
  (blob, room, refusal) = each((value(1, "x".repeat(39)), 2, 403), (value(1, ""), 3, 507))
  with_program(serve_with_small_quota, () => {
    admin = log_in("admin")
    (full, other) = (machine_with(create_key(admin)), machine_with(create_key(admin)))
    for version in 0..room {
      expect upload(full, blob, version: "{version}").status() == 201
    }

    expect upload(full, blob, version: "more").status() == refusal
    expect listed_ids(admin.get("/builds")).size == room

    expect upload(full, blob, version: "0").status() == 200
    expect upload(other, blob, version: "more").status() == 201
  })
}
