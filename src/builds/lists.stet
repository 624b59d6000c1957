// The route that lists builds, a page at a time.
import error
import json { Json }
import server/http { Request, SignedIn }
import server/store
import server/verbs { Verbs }
import ../accounts { refuse_if_removed }
import ../labels { Label }
import ../queries
import ../state { Build, State, database }
import ../views { Summary }

pub fn add_routes(edit router: http.Router<Text>) { router.read("GET /builds", list) }

type PageSize = Int where 1 <= it <= 200
data Wanted { board: Label?, from: Text = "", limit: PageSize = 50 }

// A script whose `board` came out empty shouldn't be given every board's builds.
Wanted is http.Query { null_is_none = false }

data BuildList { builds: List<Summary>, next: Text? }
BuildList is Json { writes_null = true }

fn list(caller: SignedIn<Text>, request: Request, query: http.Later<Wanted>) -> BuildList {
  refuse_if_removed(caller.id)
  queries.refuse_unknown(request, ["board", "from", "limit"])
  wanted = query.read()
  database.read(request, state => saved_page(state, wanted))
}

// Ids increase with time, so this is newest first.
fn saved_page(state: State, wanted: Wanted) -> BuildList {
  claim if succeeds and wanted.board is some(board) {
    every summary in result.builds { summary.board == board }
  }

  if wanted.board is some(board) {
    page_of(state.builds.all_with_key(it => it.board, board), id => id, wanted)
  } else {
    page_of(state.builds.all(), id => id, wanted)
  }
}

// A walk over the table and one over a board's index have different types, hence `By`. Both go by
// id, but the store's types don't say so, and `key_of` is there to turn an id into a walk's key.
fn page_of<By: store.Order<Text, Build, store.InMemory>>(
  builds: store.Iter<Text, Build, store.InMemory, By>,
  key_of: fn(Text) -> By.Key,
  wanted: Wanted,
) -> BuildList {
  page =
    builds.reversed().page(wanted.from, wanted.limit, (id, build) => views.summary_of(id, build))

  // The store gives the first page for a cursor that it doesn't know. No build is ever removed, so
  // a real `next` always has one after it.
  is_known = wanted.from.is_empty()
    or (page.items.first() is some(first) and cursor_to(builds, key_of, first.id) == wanted.from)
  if not is_known {
    fail error.with_field(error.bad_request("it isn't the `next` of a page of this list"), "from")
  }

  BuildList { builds: page.items, next: page.next }
}

// Returns the `next` that leads to this build in the list, or none if it's the newest. That's the
// one of a page that ends with the build just above it.
fn cursor_to<By: store.Order<Text, Build, store.InMemory>>(
  builds: store.Iter<Text, Build, store.InMemory, By>,
  key_of: fn(Text) -> By.Key,
  id: Text,
) -> Text? {
  above = try builds.after(key_of(id)).limit(1).keys().first()
  builds.through(key_of(above)).reversed().page("", 1, (_, _) => true).next
}
