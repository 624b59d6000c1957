// The route that inspects a blob, checks it against its layout and saves it as a build.
import error
import json
import multipart
import server/attachments
import server/http { Request, Response, SignedIn }
import server/rules
import server/verbs { Verbs }
import ../breaches { Breach, Findings }
import ../fault_rules { is_sound }
import ../inspection { Report }
import ../labels { Label }
import ../layout_rules
import ../layouts { Layout }
import ../state { Build, RevisionNumber, State, database }
import ../view_rules { shows_report }
import ../views { ReportView }

const max_blob_bytes = 1 << 20

const upload_options = http.Options {
  // This leaves room for the form's fields and boundaries.
  max_body: max_blob_bytes + 65_536,
  // No other route accepts a build machine's key.
  caller_kinds: ["_", "team_key"],
  // A slow machine needs more than the default to write the largest report, 35 MB of JSON.
  cpu: 5s,
}

pub fn add_routes(edit router: http.Router<Text>) {
  router.with(upload_options, group => group.write("POST /builds", upload))
}

// A form keeps its text fields apart from its files, and only notices a repeat within one of those.
fn refuse_repeats(form: multipart.Form, name: Str) {
  file_count = form.files.count(file => file.header.field_name == name)
  if form.fields.get_all(name).size + file_count > 1 {
    fail error.with_field(error.bad_request("it was sent more than once"), name)
  }
}

fn label_in(form: multipart.Form, name: Str) -> Label {
  text = error.check_field(name, form.fields.get(name), "is required")
  error.check_field(name, Label.of(text), "must be 1 to 100 letters, digits or any of . _ - +")
}

// A faulty blob is saved too, since its report is what the caller asked for.
fn upload(caller: SignedIn<Text>, request: Request, form: multipart.Form) -> Response {
  // The reply shows the report on the file that was sent, and says `ok` exactly if that's sound and
  // its build has no breaches.
  claim if succeeds {
    form.file("blob") returns some(file) and result.bytes() is some(body) and any view: ReportView {
      json.spells(body, view)
        and shows_report(view, inspection.inspect(file.content))
        and view.build.ok == (is_sound(file.content) and view.build.breach_count == 0)
    }
  }

  for name in ["board", "layout_version", "blob"] { refuse_repeats(form, name) }
  (board, layout_version) = (label_in(form, "board"), label_in(form, "layout_version"))
  blob = error.check_field("blob", form.file("blob"), "must be a file").content
  if blob.size > max_blob_bytes { fail error.new(413, "A blob may have at most 1 MiB.") }

  report = request.compute(() => inspection.inspect(blob))
  prove report.faults.is_empty() == is_sound(blob)
  (by, folder) = (rules.caller(caller), database.upload_folder())
  saved = attachments.create_many(by, caller.id, folder, [blob], database, (state, tx, files) => {
    received = Upload { board, layout_version, at: tx.now, by: tx.user_id, blob: files[0] }
    check_and_save(edit state, tx.new_id(), received, report)
  })

  body = views.report_json(saved.id, saved.build, report, saved.breaches, saved.layout)
  http.json(saved.status, body)
}

// What's known of a build before it's checked against its layout.
data Upload { board: Label, layout_version: Label, at: Moment, by: Text, blob: attachments.File }

// This leaves out the report, since returning that would copy its whole tree.
data Saved { status: u16, id: Text, build: Build, breaches: List<Breach>, layout: Layout }

// The check is in the same change as the save, so that no new revision can come between them.
fn check_and_save(edit state: State, new_id: Str, received: Upload, report: Report) -> Saved {
  // An upload is refused if, and only if, its board has layouts and its version has none.
  spec revision_count =
    (old state).layouts.count_in(:under((received.board, received.layout_version)))
  claim fails == (revision_count == 0 and (old state).layouts.count_in(:under(received.board)) > 0)

  // These cover an earlier build that's returned again, as well as a new one.
  claim if succeeds { (result.build.layout_revision else 0) == revision_count }
  claim if succeeds { (old state).is_right_about(result.build, report.tree) }

  Upload { board, layout_version, at, by, blob } = received
  layout_revision = revision_for_upload(state, board, layout_version)
  layout = state.layout_at(board, layout_version, layout_revision)
  findings = if layout_revision is none { Findings {} } else { breaches.check(report.tree, layout) }
  proof if layout_revision is some(revision)
      and state.layouts.row((board, layout_version, revision)) is some(entries) {
    layout_rules.no_breaches_means_follows(report.tree, layout, entries)
  }

  build = Build {
    board,
    layout_version,
    uploaded_at: at,
    uploaded_by: by,
    blob,
    fault_count: report.faults.size,
    layout_revision,
    breach_count: findings.count,
  }

  // A machine that got no reply sends its blob again, and shouldn't end up with two builds.
  if state.builds.find(it => it.identity, build.identity()) is some((id, earlier)) {
    if earlier.breach_count != findings.count { panic("a repeated check gives the same count") }
    return Saved { status: 200, id, build: earlier, breaches: findings.listed, layout }
  }

  state.builds.insert(new_id, build)
  state.reports.insert(new_id, Report { ..report, breaches: findings.listed })
  Saved { status: 201, id: new_id, build, breaches: findings.listed, layout }
}

// Returns none if the board is unchecked.
fn revision_for_upload(state: State, board: Str, layout_version: Str) -> RevisionNumber? {
  revision = state.newest_revision(board, layout_version)
  if revision is none and state.layouts.count_under(board) > 0 {
    fail error.conflict("This board has layouts, but none for this version.", code: "no_layout")
  }

  revision
}
