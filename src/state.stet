// The stored data, and the rules that it follows.
import server/attachments
import server/saved_state { Tx }
import server/store
import ./breaches { max_listed }
import ./inspection { Report }
import ./labels { Label }
import ./layout_rules { are_rules_of, follows }
import ./layouts { Layout, LayoutEntry, no_rules }
import ./records { Node }

pub type RevisionNumber = Int where it >= 1

pub data Build {
  board: Label,
  layout_version: Label,
  uploaded_at: Moment,
  uploaded_by: Text,  // an engineer's id, or "key:" and a key's id
  blob: attachments.File,
  fault_count: Size,
  layout_revision: RevisionNumber? = none,  // none if the build is unchecked
  breach_count: Size = 0,
}

// The board, the layout version, its revision or 0, and the blob's SHA-256. Uploads that share one
// are the same build.
pub fn Build.identity(self) -> (Text, Text, Int, Text) {
  (@board, @layout_version, @layout_revision else 0, @blob.sha256)
}

pub data BuildIndexes { board: store.Index<Text>, identity: store.Index<(Text, Text, Int, Text)> }

pub BuildIndexes is store.Indexes<Text, Build> {
  fn add_keys(edit self, _id: Text, build: Build) {
    @board.add(build.board)
    @identity.add_unique(build.identity())
  }
}

// A report has its build's id. It can be several times the size of its blob, so it's kept on disk.
pub type State {
  pub builds: store.Table<Text, Build, store.InMemory, BuildIndexes> = store.Table(),
  pub reports: store.Table<Text, Report, store.OnDisk> = store.Table(),
  // By board, layout version and revision, which counts from 1.
  pub layouts: store.Table<(Text, Text, Int), List<LayoutEntry>, store.OnDisk> = store.Table(),
  // By member's id, counting from 1 in the order that the admins were added. The ids themselves
  // follow the clock, which can go back. A removed admin's row stays, so no number is used twice.
  admin_numbers: store.Table<Text, Int> = store.Table(),
}

pub State is store.Tables

// Every build has a report, with as many faults as the build says, and no report lacks a build.
pub spec fn State.is_valid(self) -> Bool {
  every id: Text {
    @builds.row(id)?.fault_count == @reports.row(id)?.faults.size
  }
}

// Whether the build has no breaches if, and only if, it's unchecked or follows its revision.
pub spec fn State.is_right_about(self, build: Build, tree: [Node]) -> Bool {
  revision = build.layout_revision else return build.breach_count == 0
  @layouts.row((build.board, build.layout_version, revision)) is some(entries)
    and (build.breach_count == 0) == follows(tree, entries)
}

spec fn State.is_right_about_builds(self) -> Bool {
  every id: Text {
    if @builds.row(id) is some(build) {
      @reports.row(id) is some(report) and @is_right_about(build, report.tree)
    }
  }
}

// So the count of a version's revisions is the number of its newest.
spec fn State.has_no_revision_ahead(self) -> Bool {
  every key: (Text, Text, Int) {
    if @layouts.row(key) is not none { 1 <= key.2 <= @layouts.count_in(:under((key.0, key.1))) }
  }
}

// The entries that a build was checked against.
pub spec fn State.entries_for(self, build: Build) -> [LayoutEntry] {
  revision = build.layout_revision else return []
  @layouts.row((build.board, build.layout_version, revision)) else []
}

// So the next number is higher than any that's been given.
spec fn State.has_no_number_ahead(self) -> Bool {
  every id: Text {
    if @admin_numbers.row(id) is some(number) { number <= @admin_numbers.size() }
  }
}

pub proof fn new_state_is_valid() {
  claim State {}.is_valid() and State {}.has_no_number_ahead()
  claim State {}.is_right_about_builds() and State {}.has_no_revision_ahead()
}

pub fn State.report_of(self, build_id: Str) -> Report {
  @reports.get(build_id) else panic("a build is saved with its report")
}

pub fn State.newest_revision(self, board: Str, layout_version: Str) -> RevisionNumber? {
  RevisionNumber.of(@layouts.count_under((board, layout_version)))
}

pub fn State.entries_of(self, board: Str, layout_version: Str, revision: Int) -> List<LayoutEntry> {
  @layouts.get((board, layout_version, revision)) else panic("a revision is never removed")
}

pub fn State.layout_of(self, build: Build) -> Layout {
  claim are_rules_of(result.rules, @entries_for(build))

  @layout_at(build.board, build.layout_version, build.layout_revision)
}

// An unchecked build has no revision, and so no rules.
pub fn State.layout_at(self, board: Str, layout_version: Str, revision: RevisionNumber?) -> Layout {
  number = revision else return no_rules
  Layout.of(@entries_of(board, layout_version, number))
}

// Returns the new revision's number.
pub fn State.add_revision(
  edit self,
  board: Str,
  layout_version: Str,
  entries: [LayoutEntry],
) -> Int {
  revision = (@newest_revision(board, layout_version) else 0) + 1
  @layouts.insert((board, layout_version, revision), entries)
  revision
}

pub fn State.number_admin(edit self, id: Str) {
  // A new admin comes after everyone else, whatever their ids are.
  claim if (old self).has_no_number_ahead() and (old @admin_numbers).row(id) is none {
    every other: Text {
      if other != id { @comes_before(other, id) }
    }
  }

  @admin_numbers.insert(id, @admin_numbers.size() + 1)
}

// Whether one admin was added before another. Those from before admins were numbered come first,
// and among them the time in their ids is all there is to go by.
pub fn State.comes_before(self, id: Str, other_id: Str) -> Bool {
  (@admin_numbers.get(id) else 0, id) < (@admin_numbers.get(other_id) else 0, other_id)
}

// No admin comes before themselves, and no two could remove each other.
pub proof fn admins_are_in_order(state: State, id: Str, other_id: Str) {
  claim not (state.comes_before(id, other_id) and state.comes_before(other_id, id))
}

// Only a board that has no layouts at all can have an unchecked build.
fn State.is_checked_by_newest(self, build: Build) -> Bool {
  revision = build.layout_revision else return @layouts.count_under(build.board) == 0
  revision == @layouts.count_under((build.board, build.layout_version))
}

pub const database = saved_state.Database<State>.new()

pub State is saved_state.Stored {
  keeps_members = true
  keeps_files = true

  // These are proved for every route, and also checked after each change.
  fn rules(before: State, after: State, edit tx: Tx) {
    // A new table won't compile until it's listed here.
    State { builds, reports, layouts, admin_numbers } = after

    builds_are_kept = builds.all_old_rows(before.builds, _ => false)
    kept_builds = tx.keeps_rule("a build is never changed or removed", builds_are_kept)
    proved require kept_builds

    reports_are_kept = reports.all_old_rows(before.reports, _ => false)
    kept_reports = tx.keeps_rule("a report is never changed or removed", reports_are_kept)
    proved require kept_reports

    has_report = builds.all_changes(before.builds, (id, _, _) => reports.has(id))
    kept_has_report = tx.keeps_rule("a build is saved with its report", has_report)
    proved require kept_has_report

    // A list says whether a build is ok by this count, without reading its report.
    counts_agree = reports.all_changes(before.reports, (id, _, report) => {
      builds.get(id)?.fault_count == report?.faults.size
    })

    kept_counts_agree = tx.keeps_rule("a report's build has its count of faults", counts_agree)
    proved require kept_counts_agree

    lists_agree = reports.all_changes(before.reports, (id, _, report) => {
      builds.get(id).map(build => min(build.breach_count, max_listed)) == report?.breaches.size
    })

    kept_lists_agree =
      tx.keeps_rule("a report lists its build's breaches, up to the limit", lists_agree)
    proved require kept_lists_agree

    uses_newest = builds.all_changes(before.builds, (_, _, build) => {
      build is some(it) and before.is_checked_by_newest(it)
    })

    kept_uses_newest = tx.keeps_rule("a new build has its layout's newest revision", uses_newest)
    proved require kept_uses_newest

    layouts_are_kept = layouts.all_old_rows(before.layouts, _ => false)
    kept_layouts = tx.keeps_rule("a revision is never changed or removed", layouts_are_kept)
    proved require kept_layouts

    numbers_are_kept = admin_numbers.all_old_rows(before.admin_numbers, _ => false)
    kept_numbers = tx.keeps_rule("an admin's number is never changed or removed", numbers_are_kept)
    proved require kept_numbers

    if not tx.skips_proof {
      proved require if before.is_valid() { after.is_valid() }
      proved require if before.is_right_about_builds() { after.is_right_about_builds() }
      proved require if before.has_no_revision_ahead() { after.has_no_revision_ahead() }
      proved require if before.has_no_number_ahead() { after.has_no_number_ahead() }
    }
  }
}
