// The routes for uploading builds and reading them back.
import codec
import error
import json { Json }
import multipart
import sha256 { Sha256 }
import server/attachments
import server/blobs
import server/http { Request, Response, SignedIn }
import server/rules
import server/verbs { Verbs }
import ./accounts { refuse_if_removed }
import ./breaches { Breach, Findings }
import ./comparison
import ./comparison_rules { is_blob_excused }
import ./fault_rules { is_sound }
import ./inspection { Report }
import ./labels { Label }
import ./layout_rules { are_rules_of }
import ./layouts { Layout }
import ./queries
import ./state { Build, RevisionNumber, State, database }
import ./view_rules {
  is_entry_named, is_node_named, shows_breaches, shows_build, shows_change, shows_comparison,
  shows_report,
}
import ./views { ComparisonView, ReportView, Summary }

const max_blob_bytes = 1 << 20

const upload_options = http.Options {
  // This leaves room for the form's fields and boundaries.
  max_body: max_blob_bytes + 65_536,
  // No other route accepts a build machine's key.
  caller_kinds: ["_", "team_key"],
  // A slow machine needs more than the default to write the largest report, 35 MB of JSON.
  cpu: 5s,
}

pub fn add_routes(edit router: http.Router<Text>) {
  router.with(upload_options, group => group.write("POST /builds", upload))
  router.read("GET /builds", list)
  router.read("GET /builds/:id", show)
  router.stream("GET /builds/:id/blob", download)
  router.read("GET /builds/:id/compare/:later_id", compare)
}

// A form keeps its text fields apart from its files, and only notices a repeat within one of those.
fn refuse_repeats(form: multipart.Form, name: Str) {
  file_count = form.files.count(file => file.header.field_name == name)
  if form.fields.get_all(name).size + file_count > 1 {
    fail error.with_field(error.bad_request("it was sent more than once"), name)
  }
}

fn label_in(form: multipart.Form, name: Str) -> Label {
  text = error.check_field(name, form.fields.get(name), "is required")
  error.check_field(name, Label.of(text), "must be 1 to 100 letters, digits or any of . _ - +")
}

// A faulty blob is saved too, since its report is what the caller asked for.
fn upload(caller: SignedIn<Text>, request: Request, form: multipart.Form) -> Response {
  // The reply shows the report on the file that was sent, and says `ok` exactly if that's sound and
  // its build has no breaches.
  claim if succeeds {
    form.file("blob") returns some(file) and result.bytes() is some(body) and any view: ReportView {
      json.spells(body, view)
        and shows_report(view, inspection.inspect(file.content))
        and view.build.ok == (is_sound(file.content) and view.build.breach_count == 0)
    }
  }

  for name in ["board", "layout_version", "blob"] { refuse_repeats(form, name) }
  (board, layout_version) = (label_in(form, "board"), label_in(form, "layout_version"))
  blob = error.check_field("blob", form.file("blob"), "must be a file").content
  if blob.size > max_blob_bytes { fail error.new(413, "A blob may have at most 1 MiB.") }

  report = request.compute(() => inspection.inspect(blob))
  prove report.faults.is_empty() == is_sound(blob)
  (by, folder) = (rules.caller(caller), database.upload_folder())
  saved = attachments.create_many(by, caller.id, folder, [blob], database, (state, tx, files) => {
    build = Build {
      board,
      layout_version,
      uploaded_at: tx.now,
      uploaded_by: tx.user_id,
      blob: files[0],
      fault_count: report.faults.size,
    }

    check_and_save(edit state, tx.new_id(), build, report)
  })

  checked = Report { ..report, breaches: saved.breaches }
  http.json(saved.status, views.report_json(saved.id, saved.build, checked, saved.layout))
}

data Saved { status: u16, id: Text, build: Build, breaches: List<Breach>, layout: Layout }

// The check is in the same change as the save, so that no new revision can come between them.
fn check_and_save(edit state: State, new_id: Str, take build: Build, report: Report) -> Saved {
  // An upload is refused if, and only if, its board has layouts and its version has none.
  spec revision_count =
    (old state).layouts.count_in(:under(((old build).board, (old build).layout_version)))
  claim fails
    == (revision_count == 0 and (old state).layouts.count_in(:under((old build).board)) > 0)

  // These cover an earlier build that's returned again, as well as a new one.
  claim if succeeds { (result.build.layout_revision else 0) == revision_count }
  claim if succeeds { (old state).is_right_about(result.build, report.tree) }

  build.layout_revision = revision_for_upload(state, build.board, build.layout_version)
  layout = state.layout_of(build)
  findings = if build.layout_revision is none {
    Findings {}
  } else {
    breaches.check(report.tree, layout)
  }

  build.breach_count = findings.count
  proof if build.layout_revision is some(revision)
      and state.layouts.row((build.board, build.layout_version, revision)) is some(entries) {
    layout_rules.no_breaches_means_follows(report.tree, layout, entries)
  }

  // A machine that got no reply sends its blob again, and shouldn't end up with two builds.
  if state.builds.find(it => it.identity, build.identity()) is some((id, earlier)) {
    if earlier.breach_count != findings.count { panic("a repeated check gives the same count") }
    return Saved { status: 200, id, build: earlier, breaches: findings.listed, layout }
  }

  state.builds.insert(new_id, build)
  state.reports.insert(new_id, Report { ..report, breaches: findings.listed })
  Saved { status: 201, id: new_id, build, breaches: findings.listed, layout }
}

// Returns none if the board is unchecked.
fn revision_for_upload(state: State, board: Str, layout_version: Str) -> RevisionNumber? {
  revision = state.newest_revision(board, layout_version)
  if revision is none and state.layouts.count_under(board) > 0 {
    fail error.conflict("This board has layouts, but none for this version.", code: "no_layout")
  }

  revision
}

type PageSize = Int where 1 <= it <= 200
data Wanted { board: Label?, from: Text = "", limit: PageSize = 50 }

// A script whose `board` came out empty shouldn't be given every board's builds.
Wanted is http.Query { null_is_none = false }

data BuildList { builds: List<Summary>, next: Text? }
BuildList is Json { writes_null = true }

fn list(caller: SignedIn<Text>, request: Request, query: http.Later<Wanted>) -> BuildList {
  refuse_if_removed(caller.id)
  queries.refuse_unknown(request, ["board", "from", "limit"])
  wanted = query.read()
  database.read(request, state => saved_page(state, wanted))
}

// Ids increase with time, so this is newest first.
fn saved_page(state: State, wanted: Wanted) -> BuildList {
  claim if succeeds and wanted.board is some(board) {
    every summary in result.builds { summary.board == board }
  }

  page = if wanted.board is some(board) {
    state.builds
      .all_with_key(it => it.board, board)
      .reversed()
      .page(wanted.from, wanted.limit, (id, build) => views.summary_of(id, build))
  } else {
    state.builds.all()
      .reversed()
      .page(wanted.from, wanted.limit, (id, build) => views.summary_of(id, build))
  }

  // The store gives the first page for a cursor that it doesn't know. No build is ever removed, so
  // a real `next` always has one after it.
  is_known = wanted.from.is_empty()
    or (page.items.first() is some(first)
      and cursor_to(state, wanted.board, first.id) == wanted.from)
  if not is_known {
    fail error.with_field(error.bad_request("it isn't the `next` of a page of this list"), "from")
  }

  BuildList { builds: page.items, next: page.next }
}

// Returns the `next` that leads to this build in the list, or none if it's the newest. That's the
// one of a page that ends with the build just above it.
fn cursor_to(state: State, board: Label?, id: Str) -> Text? {
  page = if board is some(name) {
    above = try state.builds.all_with_key(it => it.board, name).after(id).limit(1).keys().first()
    state.builds
      .all_with_key(it => it.board, name)
      .through(above)
      .reversed()
      .page("", 1, (_, _) => true)
  } else {
    above = try state.builds.all().after(id).limit(1).keys().first()
    state.builds.all().through(above).reversed().page("", 1, (_, _) => true)
  }

  page.next
}

fn show(caller: SignedIn<Text>, request: Request, id: Str) -> Response {
  refuse_if_removed(caller.id)
  database.read(request, state => http.json(200, saved_report(state, id)))
}

fn saved_report(state: State, id: Str) -> Text {
  claim succeeds == (state.builds.row(id) is not none)
  claim if succeeds {
    state.builds.row(id) is some(build)
      and state.reports.row(id) is some(report)
      and any view: ReportView {
        json.spells(result, view)
          and shows_build(view.build, id, build)
          and shows_report(view, report)
          and shows_breaches(view.breaches, report.breaches)
          and any layout: Layout {
            are_rules_of(layout.rules, state.entries_for(build))
              and every node in view.tree { is_node_named(node, layout.rules) }
          }
      }
  }

  build = error.found(state.builds.get(id))
  views.report_json(id, build, state.report_of(id), state.layout_of(build))
}

fn download(caller: SignedIn<Text>, edit out: http.Stream, request: Request, id: Str) {
  refuse_if_removed(caller.id)
  build = database.read(request, state => error.found(state.builds.get(id)))
  refuse_if_damaged(build.blob)
  name = "{build.board}-{id}.bin"
  attachments.send(
    request,
    database.upload_folder(),
    build.blob,
    "application/octet-stream",
    name,
    edit out,
  )
}

// `attachments.send` only finds damage when it gets there, which may be after it has sent its 200.
fn refuse_if_damaged(file: attachments.File) {
  var hash = Sha256.new()
  blobs.read(database.upload_folder(), file.blob, 0, file.blob.size, chunk => hash.add(chunk))
  if codec.hex(hash.digest()) != file.sha256 { fail error.unavailable("a saved blob is damaged") }
}

fn compare(caller: SignedIn<Text>, request: Request, id: Str, later_id: Str) -> Response {
  refuse_if_removed(caller.id)
  database.read(request, state => http.json(200, saved_comparison(state, id, later_id)))
}

fn saved_comparison(state: State, id: Str, later_id: Str) -> Text {
  claim succeeds
    == (state.builds.row(id) is some(build) and state.builds.row(later_id)?.board == build.board)
  claim if succeeds {
    (state.builds.row(id), state.builds.row(later_id)) is (some(build), some(later_build))
      and (state.reports.row(id), state.reports.row(later_id)) is (some(report), some(later_report))
      and any view: ComparisonView {
        json.spells(result, view)
          and shows_build(view.before, id, build)
          and shows_build(view.after, later_id, later_build)
          and any earlier: Layout {
            are_rules_of(earlier.rules, state.entries_for(build)) and any later: Layout {
              are_rules_of(later.rules, state.entries_for(later_build))
                and shows_comparison(
                  view,
                  comparison.compare(report.tree, later_report.tree, later),
                )
                and shows_change(
                  view,
                  is_blob_excused(
                    report,
                    later_report,
                    comparison.compare(report.tree, later_report.tree, later),
                  ),
                )
                and every entry in view.records {
                  is_entry_named(entry, earlier.rules, later.rules)
                }
            }
          }
      }
  }

  before = error.found(state.builds.get(id))
  after = error.found(state.builds.get(later_id))
  if before.board != after.board {
    fail error.conflict("These builds are for different boards.", code: "different_boards")
  }

  layout = state.layout_of(after)
  (report, later_report) = (state.report_of(id), state.report_of(later_id))
  entries = comparison.compare(report.tree, later_report.tree, layout)
  views.comparison_json(
    views.summary_of(id, before),
    views.summary_of(later_id, after),
    comparison.has_blob_varied(report, later_report, entries),
    entries,
    state.layout_of(before),
    layout,
  )
}
