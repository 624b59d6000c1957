// Listing builds in pages, and which queries are refused.
import server/scenarios { TestClient, move_clock, power_loss, start }
import ../blobs { padding, value }
import ../main { with_server }
import ./client { listed_ids, log_in, refused_field, send_layout, upload }
import ./samples { Board, falcon_layout, release_layout }

with scenarios

test "builds are listed newest first, by board and in pages" {
  with_server(() => {
    admin = log_in("admin")
    boards = ["falcon", "falcon-2", "falcon", "falcon"]
    ids = List.filled_by(4, i => upload(admin, value(u16(i), ""), boards[i]).text_at("build.id"))
    expect listed_ids(admin.get("/builds")) == ids.reversed()
    expect listed_ids(admin.get("/builds?board=heron")).is_empty()

    first = admin.get("/builds?board=falcon&limit=2")
    second = admin.get("/builds?board=falcon&limit=2&from={first.text_at("next")}")
    expect listed_ids(first) == [ids[3], ids[2]] and listed_ids(second) == [ids[0]]
    expect second.json_at("next") == "null"
  })
}

test "a page has 50 builds, or as many as its limit of up to 200" {
  set_time_limit(5m)
  with_server(() => {
    admin = log_in("admin")
    ids = List.filled_by(201, i => upload(admin, value(u16(i + 1), "")).text_at("build.id"))
    (newest, path) = (ids.reversed(), "/builds?board=falcon")
    first = admin.get(path)
    expect listed_ids(first) == newest[..50]
    expect listed_ids(admin.get("{path}&limit=200")) == newest[..200]

    rest = admin.get("{path}&limit=151&from={first.text_at("next")}")
    expect listed_ids(rest) == newest[50..] and rest.json_at("next") == "null"
    for limit in ["0", "201", ""] {
      expect refused_field(admin.get("{path}&limit={limit}")) == "limit"
    }
  })
}

test "a plus in a board's name has to be escaped in a query" {
  with_server(() => {
    (admin, mac) = (log_in("admin"), value(9, "ABCDEF"))
    ids = ["falcon", "falcon+r2"].map(board => upload(admin, mac, board).text_at("build.id"))
    expect listed_ids(admin.get("/builds?board=falcon%2Br2")) == [ids[1]]
    expect refused_field(admin.get("/builds?board=falcon+r2")) == "board"
  })
}

test "an empty board or an unknown parameter is refused, and the reply names it" {
  with_server(() => {
    admin = log_in("admin")
    mac = value(9, "ABCDEF")
    ids = [mac, mac + padding(1)].map(blob => upload(admin, blob).text_at("build.id"))
    _ = send_layout(admin, release_layout, "owl")
    _ = upload(admin, mac, "owl")
    expect listed_ids(admin.get("/builds?board=falcon")) == ids.reversed()
    expect listed_ids(admin.get("/builds?board=wren")).is_empty()

    for (path, field) in [
      ("/builds?board=", "board"),
      ("/builds?board", "board"),
      ("/builds?board=&limit=1", "board"),
      ("/builds?bord=falcon", "bord"),
      ("/builds?board=falcon&ok=true", "ok"),
      ("/layouts?board=owl&layout_version=1&revison=1", "revison"),
      ("/layouts?bord=owl&layout_version=1", "bord"),
    ] {
      expect refused_field(admin.get(path)) == field
    }
  })
}

table Parameter  | spelling: Str    | meaning: Str     | value: Str {
  board          | "board"          | "board"          | "falcon"
  escaped_board  | "%62oard"        | "board"          | "falcon"
  capital_board  | "Board"          | "Board"          | "falcon"
  listed_board   | "board%5B%5D"    | "board[]"        | "falcon"
  spaced_board   | "+board"         | " board"         | "falcon"
  limit          | "limit"          | "limit"          | "1"
  layout_version | "layout_version" | "layout_version" | "3"
  revision       | "revision"       | "revision"       | "1"
  ok             | "ok"             | "ok"             | "true"
}

type Filling = filled | empty | bare
type Query = List<(Parameter, Filling)> where it.size <= 4

fn query_text(query: [(Parameter, Filling)]) -> Text {
  pairs = query.map(((parameter, filling)) => match filling {
    :filled => "{parameter.spelling}={parameter.value}"
    :empty => "{parameter.spelling}="
    :bare => "{parameter.spelling}"
  })

  pairs.join("&")
}

// Returns the names that a route can't act on: those it doesn't take, and the empty or repeated.
fn unusable_names(query: [(Parameter, Filling)], taken: [Str]) -> List<Text> {
  query
    .filter(
      ((parameter, filling)) => not taken.has(parameter.meaning)
        or filling is not :filled
        or query.count(other => other.0.meaning == parameter.meaning) > 1
    )
    .map(((parameter, _)) => Text(parameter.meaning))
}

test "a route acts on every parameter of its query, or else names one that it can't" (
  query: Query,
) {
  set_time_limit(5m)
  with_server(() => {
    admin = log_in("admin")
    boards = ["falcon", "falcon", "owl"]
    ids = List.filled_by(3, i => upload(admin, value(u16(i), ""), boards[i]).text_at("build.id"))
    for records in [falcon_layout, "[]"] { _ = send_layout(admin, records, version: "3") }

    // Each parameter is also tried alone, where no other's refusal can cover for it.
    for sent in query.map(it => List.filled(1, it)) + [query] {
      names = sent.map(it => it.0.meaning)
      list = admin.get("/builds?{query_text(sent)}")
      unusable = unusable_names(sent, ["board", "limit"])
      if unusable.is_empty() {
        wanted = if names.has("board") { ids[..2].reversed() } else { ids.reversed() }
        expect listed_ids(list) == wanted.first_items(if names.has("limit") { 1 } else { 50 })
      } else {
        expect unusable.has(refused_field(list))
      }

      needed: List<(Parameter, Filling)> = [(:board, :filled), (:layout_version, :filled)]
      whole = needed.filter(it => not names.has(it.0.meaning)) + sent
      layout = admin.get("/layouts?{query_text(whole)}")
      refusable = unusable_names(whole, ["board", "layout_version", "revision"])
      if refusable.is_empty() {
        expect layout.int_at("revision") == if names.has("revision") { 1 } else { 2 }
      } else {
        expect refusable.has(refused_field(layout))
      }
    }
  })
}

test "a `from` that isn't one of the list's own is refused, and one that is outlasts a restart" {
  with_server(() => {
    admin = log_in("admin")
    mac = value(9, "ABCDEF")
    ids = [mac, mac + padding(1)].map(blob => upload(admin, blob).text_at("build.id"))
    for tag in 1..=2 { _ = upload(admin, value(u16(tag), ""), "owl") }

    path = "/builds?board=falcon&limit=1"
    first = admin.get(path)
    next = first.text_at("next")
    expect listed_ids(first) == [ids[1]] and admin.get("{path}&from=").body == first.body
    for from in ["null", "zzz"] {
      expect refused_field(admin.get("{path}&from={from}")) == "from"
    }

    expect refused_field(admin.get("/builds?board=owl&limit=1&from={next}")) == "from"

    _ = upload(admin, value(9, "UVWXYZ"))
    power_loss()
    start([])
    last = admin.get("{path}&from={next}")
    expect listed_ids(last) == [ids[0]] and last.json_at("next") == "null"
  })
}

data Listed { board: Text, id: Text }

// A page's `next`, the query of the list that gave it, and the last build on that page.
data Bookmark { list: Text, next: Text, id: Text }

const lists: List<Text> = ["", "board=falcon", "board=heron", "board=wren"]

fn ids_in(list: Str, builds: [Listed]) -> List<Text> {
  builds.filter(it => list.is_empty() or list == "board={it.board}").map(it => it.id).reversed()
}

// Follows each list to its end, a build at a time, and returns every `next` that it can give.
fn page_through(client: TestClient, builds: [Listed]) -> List<Bookmark> {
  var bookmarks = List<Bookmark>()
  for list in lists {
    var page = client.get("/builds?{list}&limit=1")
    ids = ids_in(list, builds)
    for at in 1..ids.size {
      expect listed_ids(page) == [ids[at - 1]]
      next = page.text_at("next")
      bookmarks.push(Bookmark { list, next, id: ids[at - 1] })
      page = client.get("/builds?{list}&limit=1&from={next}")
    }

    expect listed_ids(page) == ids.last_items(1) and page.json_at("next") == "null"
  }

  bookmarks
}

type FewBoards = List<Board> where it.size <= 3

test "a list takes just the `from`s that its pages give, and goes on from there" (
  earlier: FewBoards,
  later: FewBoards,
  turns_clock_back: Bool,
) {
  set_time_limit(5m)
  with_server(() => {
    admin = log_in("admin")
    var builds = List<Listed>(), bookmarks = List<Bookmark>()
    for boards in [earlier + [Board.falcon, Board.heron, Board.falcon], later] {
      for board in boards {
        id = upload(admin, value(u16(builds.size), ""), board.name).text_at("build.id")
        builds.push(Listed { board: board.name, id })
      }

      for bookmark in page_through(admin, builds) { bookmarks.push_unique(bookmark) }
      if turns_clock_back { move_clock(-1h) }
      power_loss()
      start([])
    }

    next = bookmarks[0].next
    made_up: List<Text> = ["null", next[1..], next[..next.size - 1], "{next}A", "{next}%3D", "+"]
    for from in bookmarks.map(it => it.next) + builds.map(it => it.id) + made_up {
      for list in lists {
        reply = admin.get("/builds?{list}&from={from}")
        if bookmarks.first_where(it => it.list == list and it.next == from) is some(bookmark) {
          expect listed_ids(reply) == ids_in(list, builds).filter(id => id < bookmark.id)
        } else {
          expect refused_field(reply) == "from"
        }
      }
    }
  })
}
