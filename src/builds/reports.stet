// The route that reads a build's report back.
import error
import json
import server/http { Request, Response, SignedIn }
import server/verbs { Verbs }
import ../accounts { refuse_if_removed }
import ../layout_rules { are_rules_of }
import ../layouts { Layout }
import ../state { State, database }
import ../view_rules { is_node_named, shows_breaches, shows_build, shows_report }
import ../views { ReportView }

pub fn add_routes(edit router: http.Router<Text>) { router.read("GET /builds/:id", show) }

fn show(caller: SignedIn<Text>, request: Request, id: Str) -> Response {
  refuse_if_removed(caller.id)
  database.read(request, state => http.json(200, saved_report(state, id)))
}

fn saved_report(state: State, id: Str) -> Text {
  claim succeeds == (state.builds.row(id) is not none)
  claim if succeeds {
    state.builds.row(id) is some(build)
      and state.reports.row(id) is some(report)
      and any view: ReportView {
        json.spells(result, view)
          and shows_build(view.build, id, build)
          and shows_report(view, report)
          and shows_breaches(view.breaches, report.breaches)
          and any layout: Layout {
            are_rules_of(layout.rules, state.entries_for(build))
              and every node in view.tree { is_node_named(node, layout.rules) }
          }
      }
  }

  build = error.found(state.builds.get(id))
  report = state.report_of(id)
  views.report_json(id, build, report, report.breaches, state.layout_of(build))
}
