// Generated uploads, layouts and power losses, against a plain list of what should be kept.
import codec
import json
import sha256
import server/scenarios { Reply, TestClient, power_loss, start }
import ../blobs { RoughPlan, roughly_built, value }
import ../layout_model { EntryPlan, all_breaches, planned }
import ../layouts { LayoutEntry }
import ../main { with_server }
import ../records
import ./client {
  breaches_in, compare, create_key, log_in, machine_with, send_layout, upload, verdict,
}
import ./samples { Board }

with scenarios

// There are few boards and versions, and a blob can be sent again, so that uploads repeat.
type Sender = admin | machine
type Version = v1 | v2
type Payload = fresh(List<RoughPlan>) | first_blob
type Action = send(Sender, Board, Version, Payload) | cut_power
type Actions = List<Action> where it.size <= 10

data Kept { board: Board, version: Version, blob: List<u8>, reply: Reply }

fn check_kept(admin: TestClient, kept: [Kept]) {
  listed = admin.get("/builds")
  expect listed.int_at("builds.size") == kept.size
  for at, build in kept {
    path = "/builds/{build.reply.text_at("build.id")}"
    expect admin.get(path).body == build.reply.body
    expect admin.get("{path}/blob").bytes() == build.blob
    expect listed.json_at("builds.{kept.size - 1 - at}") == build.reply.json_at("build")

    comparison = compare(admin, kept[0].reply, build.reply)
    expect comparison.status() == if build.board == kept[0].board { 200 } else { 409 }
    if comparison.status() == 200 {
      expect comparison.json_at("identical") == "{build.blob == kept[0].blob}"
    }
  }
}

test "the server agrees with a plain list of builds" (actions: Actions) {
  set_time_limit(5m)
  with_server(() => {
    admin = log_in("admin")
    clients = [admin, machine_with(create_key(admin))]
    var kept = List<Kept>()
    for action in actions {
      :send(sender, board, version, payload) = action else {
        power_loss()
        start([])
        continue
      }

      blob = match payload {
        :fresh(plans) => roughly_built(plans)
        :first_blob => kept.first()?.blob else value(1, "")
      }

      reply = upload(clients[Int(sender)], blob, board.name, version.name)
      earlier =
        kept.find_where(it => it.board == board and it.version == version and it.blob == blob)
      if earlier is some(at) {
        expect reply.status() == 200 and reply.body == kept[at].reply.body
      } else {
        expect reply.status() == 201 and reply.int_at("build.size") == blob.size
        expect reply.text_at("build.sha256") == codec.hex(sha256.sha256(blob))
        kept.push(Kept { board, version, blob, reply })
      }
    }

    check_kept(admin, kept)
  })
}

// Each run has two layouts and two blobs to choose from, so that both repeat.
type Choice = first | second
type LayoutAction = revise(Board, Version, Choice) | send(Board, Version, Choice) | cut_power
type LayoutActions = List<LayoutAction> where it.size <= 16

data Revised { board: Board, version: Version, entries: List<LayoutEntry>, reply: Reply }

test "the server agrees with a plain list of revisions and builds" (
  actions: LayoutActions,
  layout_plans: [List<EntryPlan>; 2],
  blob_plans: [List<RoughPlan>; 2],
) {
  set_time_limit(5m)
  with_server(() => {
    admin = log_in("admin")
    var revised = List<Revised>(), kept = List<Kept>()
    for action in actions {
      match action {
        :cut_power => {
          power_loss()
          start([])
        }
        :revise(board, version, choice) => {
          // This entry tells the two layouts apart, even if their plans mean the same.
          marker = LayoutEntry { tag: 9, name: choice.name, type: :value, min_count: 0 }
          entries = planned(layout_plans[Int(choice)]) + [marker]
          reply = send_layout(admin, json.encode_deep(entries), board.name, version.name)
          own = revised.filter(it => it.board == board and it.version == version)
          if own.last() is some(newest) and newest.entries == entries {
            expect reply.status() == 200 and reply.body == newest.reply.body
          } else {
            expect reply.status() == 201 and reply.int_at("revision") == own.size + 1
            revised.push(Revised { board, version, entries, reply })
          }
        }
        :send(board, version, choice) => {
          blob = roughly_built(blob_plans[Int(choice)])
          reply = upload(admin, blob, board.name, version.name)
          own = revised.filter(it => it.board == board and it.version == version)
          if own.is_empty() and revised.any(it => it.board == board) {
            expect reply.status() == 409
            continue
          }

          check_verdict(reply, blob, own)
          earlier = kept.first_where(it => {
            (it.board, it.version, it.blob) == (board, version, blob)
              and verdict(it.reply) == verdict(reply)
          })

          if earlier is some(build) {
            expect reply.status() == 200 and reply.body == build.reply.body
          } else {
            expect reply.status() == 201
            kept.push(Kept { board, version, blob, reply })
          }
        }
      }
    }

    check_kept(admin, kept)
    for it in revised {
      path = "/layouts?board={it.board}&layout_version={it.version}"
      expect admin.get("{path}&revision={it.reply.int_at("revision")}").body == it.reply.body
    }
  })
}

// `revised` has the revisions of the upload's board and version.
fn check_verdict(reply: Reply, blob: [u8], revised: [Revised]) {
  expected = revised.last().map(newest => all_breaches(records.walk(blob), newest.entries)) else []
  revision: Text = if revised.is_empty() { "null" } else { "{revised.size}" }
  fault_count = reply.int_at("faults.size")
  is_ok = fault_count == 0 and expected.is_empty()
  expect verdict(reply) == "{is_ok} {revision} {fault_count} {expected.size}"
  expect breaches_in(reply) == expected.first_items(1_000)
    .map(((offset, path, name)) => "{offset} {name} {json.encode(path)}")
}
