// These tests break each rule in `State.rules` on purpose. The routes never do, so nothing else
// would notice if a rule were weakened or removed.
import server/attachments { fake_file }
import ./blobs { value }
import ./breaches { Breach }

// Text that isn't a record has two faults: no_records and unknown_type.
fn add_build(edit state: State, id: Str, contents: Str, fault_count: Size = 2) {
  state.builds.put(id, Build {
    board: "falcon",
    layout_version: "1",
    uploaded_at: Moment.epoch(),
    uploaded_by: "ann",
    blob: fake_file(contents),
    fault_count,
  })
}

fn add_report(edit state: State, id: Str, contents: Str) {
  state.reports.put(id, inspection.inspect(contents))
}

fn add_both(edit state: State, id: Str, contents: Str) {
  add_build(edit state, id, contents)
  add_report(edit state, id, contents)
}

// Returns whether the rules allow this edit to a State that has one build, "first", one admin,
// "ann", and two revisions of the board heron's version 1.
fn is_allowed(make_edit: fn(edit State)) -> Bool {
  var before = State {}
  add_both(edit before, "first", "a")
  before.number_admin("ann")
  for _ in 0..2 { _ = before.add_revision("heron", "1", []) }
  var after = copy before, tx = saved_state.fake_tx("ann", Moment.epoch())
  make_edit(edit after)
  saved_state.run_rules(before, after, edit tx)
  tx.broken_rule is none
}

test "a build is never changed or removed" {
  expect is_allowed(state => add_both(edit state, "second", "b"))
  expect not is_allowed(state => add_build(edit state, "first", "b"))
  expect not is_allowed(state => state.builds.remove("first"))
}

test "a report is never changed or removed" {
  expect not is_allowed(state => add_report(edit state, "first", "bb"))
  expect not is_allowed(state => state.reports.remove("first"))
}

test "a build is saved with its report" {
  expect not is_allowed(state => add_build(edit state, "second", "b"))
}

test "a report's build has its count of faults" {
  fault_count = each(0, 1, 3)
  expect not is_allowed(state => {
    add_build(edit state, "second", "b", fault_count)
    add_report(edit state, "second", "b")
  })

  expect not is_allowed(state => add_report(edit state, "second", "b"))
}

// Adds a build of a well-formed blob, with `listed` breaches in its report.
fn add_checked(
  edit state: State,
  labels: (Label, Label),
  revision: RevisionNumber?,
  count: Size = 0,
  listed: Size = 0,
) {
  blob = value(1, "")
  state.builds.put("second", Build {
    board: labels.0,
    layout_version: labels.1,
    uploaded_at: Moment.epoch(),
    uploaded_by: "ann",
    blob: fake_file("b"),
    fault_count: 0,
    layout_revision: revision,
    breach_count: count,
  })

  breach = Breach { offset: 0, path: [1], problem: :unexpected }
  state.reports.put("second", Report {
    ..inspection.inspect(blob),
    breaches: List.filled(listed, breach),
  })
}

test "a report lists its build's breaches, up to the limit" {
  (count, listed) = (each(0, 1, 1_000, 1_001), each(0, 1, 1_000, 1_001))
  expect is_allowed(state => add_checked(edit state, ("heron", "1"), 2, count, listed))
    == (listed == min(count, 1_000))
}

test "a new build has its layout's newest revision" {
  revision: RevisionNumber? = each(none, some(1), some(2), some(3))
  expect is_allowed(state => add_checked(edit state, ("heron", "1"), revision)) == (revision == 2)
  expect not is_allowed(state => add_checked(edit state, ("heron", "2"), revision))
  expect is_allowed(state => add_checked(edit state, ("hero", "1"), revision)) == (revision is none)
}

test "a revision is never changed or removed" {
  entries: List<LayoutEntry> = [LayoutEntry { tag: 1, name: "mac", type: :value }]
  expect is_allowed(state => _ = state.add_revision("heron", "1", entries))
  expect not is_allowed(state => state.layouts.put(("heron", "1", 1), entries))
  expect not is_allowed(state => state.layouts.remove(("heron", "1", 1)))
}

test "an admin's number is never changed or removed" {
  expect is_allowed(state => state.number_admin("bob"))
  expect not is_allowed(state => state.admin_numbers.put("ann", 2))
  expect not is_allowed(state => state.admin_numbers.remove("ann"))
}
