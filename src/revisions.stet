// The routes for sending a layout and reading its revisions back.
import error
import json { Json }
import server/http { Request, Response, SignedIn }
import server/verbs { Verbs }
import ./accounts { refuse_if_removed }
import ./labels { Label }
import ./layouts { Layout, LayoutEntry }
import ./queries
import ./state { database }

// A layout of a thousand entries can be larger than the server's usual limit on a body.
const send_options = http.Options { max_body: 1 << 20, cpu: 5s }

pub fn add_routes(edit router: http.Router<Text>) {
  // allow(mass-assignment): an engineer sets every field of an entry.
  router.with(send_options, group => group.write("POST /layouts", send))
  router.read("GET /layouts", show)
}

data Sent is Json { board: Label, layout_version: Label, records: List<LayoutEntry> }

data Revision { board: Text, layout_version: Text, revision: Int, records: List<LayoutEntry> }
Revision is Json

fn reply(status: u16, revision: Revision) -> Response {
  text = json.encode_deep(revision) catch _ { panic("entries don't nest as deep as JSON may") }
  http.json(status, text)
}

fn send(caller: SignedIn<Text>, request: Request, sent: Sent) -> Response {
  Sent { board, layout_version, records } = sent
  layouts.refuse_invalid(records)
  database.write(request, caller, (state, _) => {
    if state.newest_revision(board, layout_version) is some(revision) {
      newest = state.entries_of(board, layout_version, revision)
      if Layout.of(newest) == Layout.of(records) {
        return reply(200, Revision { board, layout_version, revision, records: newest })
      }
    }

    revision = state.add_revision(board, layout_version, records)
    reply(201, Revision { board, layout_version, revision, records })
  })
}

data Wanted { board: Label, layout_version: Label, revision: Int? }

// A script whose `revision` came out empty shouldn't be given the newest.
Wanted is http.Query { null_is_none = false }

fn show(caller: SignedIn<Text>, request: Request, query: http.Later<Wanted>) -> Response {
  refuse_if_removed(caller.id)
  queries.refuse_unknown(request, ["board", "layout_version", "revision"])
  wanted = query.read()
  Wanted { board, layout_version, .. } = wanted
  database.read(request, state => {
    revision = error.found(wanted.revision else state.newest_revision(board, layout_version))
    records = error.found(state.layouts.get((board, layout_version, revision)))
    reply(200, Revision { board, layout_version, revision, records })
  })
}
