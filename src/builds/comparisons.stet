// The route that compares two builds of a board.
import error
import json
import server/http { Request, Response, SignedIn }
import server/verbs { Verbs }
import ../accounts { refuse_if_removed }
import ../comparison
import ../comparison_rules { is_blob_excused }
import ../layout_rules { are_rules_of }
import ../layouts { Layout }
import ../state { State, database }
import ../view_rules { is_entry_named, shows_build, shows_change, shows_comparison }
import ../views { ComparisonView }

pub fn add_routes(edit router: http.Router<Text>) {
  router.read("GET /builds/:id/compare/:later_id", compare)
}

fn compare(caller: SignedIn<Text>, request: Request, id: Str, later_id: Str) -> Response {
  refuse_if_removed(caller.id)
  database.read(request, state => http.json(200, saved_comparison(state, id, later_id)))
}

fn saved_comparison(state: State, id: Str, later_id: Str) -> Text {
  claim succeeds
    == (state.builds.row(id) is some(build) and state.builds.row(later_id)?.board == build.board)
  claim if succeeds {
    (state.builds.row(id), state.builds.row(later_id)) is (some(build), some(later_build))
      and (state.reports.row(id), state.reports.row(later_id)) is (some(report), some(later_report))
      and any view: ComparisonView {
        json.spells(result, view)
          and shows_build(view.before, id, build)
          and shows_build(view.after, later_id, later_build)
          and any earlier: Layout {
            are_rules_of(earlier.rules, state.entries_for(build)) and any later: Layout {
              are_rules_of(later.rules, state.entries_for(later_build))
                and shows_comparison(
                  view,
                  comparison.compare(report.tree, later_report.tree, later),
                )
                and shows_change(
                  view,
                  is_blob_excused(
                    report,
                    later_report,
                    comparison.compare(report.tree, later_report.tree, later),
                  ),
                )
                and every entry in view.records {
                  is_entry_named(entry, earlier.rules, later.rules)
                }
            }
          }
      }
  }

  before = error.found(state.builds.get(id))
  after = error.found(state.builds.get(later_id))
  if before.board != after.board {
    fail error.conflict("These builds are for different boards.", code: "different_boards")
  }

  layout = state.layout_of(after)
  (report, later_report) = (state.report_of(id), state.report_of(later_id))
  entries = comparison.compare(report.tree, later_report.tree, layout)
  views.comparison_json(
    views.summary_of(id, before),
    views.summary_of(later_id, after),
    comparison.has_blob_varied(report, later_report, entries),
    entries,
    state.layout_of(before),
    layout,
  )
}
