// The route that compares two builds of a board.
import error
import json
import server/http { Request, Response, SignedIn }
import server/verbs { Verbs }
import ../accounts { refuse_if_removed }
import ../comparison { Inspected }
import ../comparison_rules { is_blob_change }
import ../layout_rules { are_rules_of }
import ../layouts { Layout }
import ../state { State, database }
import ../view_rules { is_entry_named, shows_build, shows_comparison }
import ../views { ComparisonView }

pub fn add_routes(edit router: http.Router<Text>) {
  router.read("GET /builds/:id/compare/:later_id", compare)
}

fn compare(caller: SignedIn<Text>, request: Request, id: Str, later_id: Str) -> Response {
  refuse_if_removed(caller.id)
  database.read(request, state => http.json(200, saved_comparison(state, id, later_id)))
}

fn saved_comparison(state: State, id: Str, later_id: Str) -> Text {
  claim succeeds
    == (state.builds.row(id) is some(build) and state.builds.row(later_id)?.board == build.board)
  claim if succeeds {
    any view: ComparisonView, earlier: Layout, later: Layout {
      json.spells(result, view)
        and has_layout(state, id, earlier)
        and has_layout(state, later_id, later)
        and shows_both(view, state, id, later_id, later)
        and every entry in view.records { is_entry_named(entry, earlier.rules, later.rules) }
    }
  }

  before = error.found(state.builds.get(id))
  after = error.found(state.builds.get(later_id))
  if before.board != after.board {
    fail error.conflict("These builds are for different boards.", code: "different_boards")
  }

  layout = state.layout_of(after)
  (report, later_report) = (state.report_of(id), state.report_of(later_id))
  entries = comparison.compare(report.tree, later_report.tree, layout)
  change = comparison.blob_change(
    Inspected { sha256: before.blob.sha256, report },
    Inspected { sha256: after.blob.sha256, report: later_report },
    entries,
  )

  views.comparison_json(
    views.summary_of(id, before),
    views.summary_of(later_id, after),
    change,
    entries,
    state.layout_of(before),
    layout,
  )
}

// Whether this is the layout that the saved build was checked against.
spec fn has_layout(state: State, id: Str, layout: Layout) -> Bool {
  state.builds.row(id) is some(build) and are_rules_of(layout.rules, state.entries_for(build))
}

// Whether the view compares these two saved builds, by the marks of this layout.
spec fn shows_both(
  view: ComparisonView,
  state: State,
  id: Str,
  later_id: Str,
  layout: Layout,
) -> Bool {
  (some(before), some(after)) = (state.builds.row(id), state.builds.row(later_id)) else return false
  (some(report), some(later_report)) =
    (state.reports.row(id), state.reports.row(later_id)) else return false
  entries = comparison.compare(report.tree, later_report.tree, layout)
  was = Inspected { sha256: before.blob.sha256, report }
  new = Inspected { sha256: after.blob.sha256, report: later_report }

  shows_build(view.before, id, before)
    and shows_build(view.after, later_id, after)
    and shows_comparison(view, entries)
    and is_blob_change(was, new, entries, view.change)
}
