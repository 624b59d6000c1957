import ./blobs { Plan, RoughPlan, built, flipped, group, header, padding, roughly_built, value }
import ./layout_model { EntryPlan, planned }
import ./layouts { LayoutEntry }
import ./rebuilds { Rebuild, blanked, entries_inside, rebuilt, stamps }

fn entries_for(before: [u8], after: [u8], layout: Layout = no_rules) -> List<ComparisonEntry> {
  compare(records.walk(before), records.walk(after), layout)
}

fn outline(entries: [ComparisonEntry]) -> Text {
  lines = entries.map(entry => {
    inner = if entry.children.is_empty() { "" } else { " [{outline(entry.children)}]" }
    "{entry.tag} {entry.change}{inner}"
  })

  lines.join(", ")
}

fn compared(before: [u8], after: [u8]) -> Text { outline(entries_for(before, after)) }

test "each kind of change is told apart" {
  before = group(1, [value(2, "a"), value(3, "b"), value(4, "c"), group(5, [value(6, "")])])
  after = group(1, [value(2, "a"), value(3, "bb"), value(4, "c"), group(7, [value(8, "")])])
  expect compared(before, after)
    == "1 changed [2 same, 3 changed, 4 moved, 7 added [8 added], 5 removed [6 removed]]"
  expect Change.all.map(change => count(entries_for(before, after), change)) == [2, 2, 2, 1, 1, 0]
}

test "records that share a tag are paired in order" {
  (a, b) = (value(1, "a"), value(1, "b"))
  expect compared(concat([a, b]), concat([a, b, a])) == "1 same, 1 same, 1 added"
  expect compared(concat([a, b]), b) == "1 changed, 1 removed"
}

test "records that swap places have moved" {
  (a, b) = (value(1, "a"), value(2, "b"))
  expect compared(concat([a, b]), concat([b, a])) == "2 moved, 1 moved"
}

test "a value that becomes a group has changed" {
  child = value(2, "")
  expect compared(value(1, child), group(1, [child])) == "1 changed [2 added]"
}

test "a change is seen even if the checksum is stale, or is all that changed" {
  expect compared(value(1, "a"), flipped(value(1, "a"), each(7..12))) == "1 changed"
}

test "a change is seen even if both records have the same right checksum" {
  (before, after) = (value(1, "plumless"), value(1, "buckeroo"))
  expect before[7..11] == after[7..11]
  expect compared(before, after) == "1 changed"
}

test "a change to a group's padding changes the group" {
  expect compared(group(1, [[0x00]]), group(1, [[0xff]])) == "1 changed"
}

test "removed records come last, in the earlier build's order" {
  before = concat([value(3, ""), value(1, ""), value(2, ""), value(1, ""), value(0, "")])
  expect compared(before, concat([value(4, ""), value(1, "")]))
    == "4 added, 1 same, 3 removed, 2 removed, 1 removed, 0 removed"
}

test "a rejected record counts as absent, and so does the rest of its parent" {
  sound = concat([group(1, [value(2, "a"), value(3, "b")]), value(4, "")])
  broken = concat([group(1, [header('V', 2, 99), "a", value(3, "b")]), value(4, "")])
  expect compared(sound, broken) == "1 changed [2 removed, 3 removed], 4 same"
  expect compared(broken, sound) == "1 changed [2 added, 3 added], 4 same"
}

test "a change to a group's rejected bytes changes the group" {
  expect compared(group(1, ["?a"]), group(1, ["?b"])) == "1 changed"
}

// This marks tag 5 at the top, inside group 1, and inside group 1's group 1.
fn marked_layout() -> Layout {
  time = LayoutEntry { tag: 5, name: "time", type: :value, varies: true }
  plain = LayoutEntry { tag: 2, name: "console", type: :value, varies: false }
  inner = LayoutEntry { tag: 1, name: "group", type: :group, records: [time, plain] }
  outer = LayoutEntry { ..inner, records: [time, plain, inner] }
  Layout.of([time, plain, outer])
}

fn compared_by_marks(before: [u8], after: [u8]) -> Text {
  outline(entries_for(before, after, marked_layout()))
}

fn nine() -> List<u8> { value(5, "0900") }

fn ten() -> List<u8> { value(5, "10:00") }

test "a marked value has varied only where it would have changed" {
  expect compared_by_marks(nine(), each(ten(), flipped(nine(), 7))) == "5 varied"
  expect compared_by_marks(nine(), nine()) == "5 same"
  expect compared_by_marks(nine(), concat([[0], nine()])) == "5 moved"
  expect compared_by_marks(nine(), concat([ten(), ten()])) == "5 varied, 5 added"
  expect compared_by_marks(group(1, [nine()]), group(1, [])) == "1 changed [5 removed]"
}

test "a mark is for one path, and for a record that's a value in both builds" {
  expect compared_by_marks(value(2, "a"), value(2, "b")) == "2 changed"
  expect compared_by_marks(group(3, [nine()]), group(3, [ten()])) == "3 changed [5 changed]"
  expect compared_by_marks(group(5, [nine()]), group(5, [ten()])) == "5 changed [5 changed]"
  expect compared_by_marks(group(5, []), ten()) == "5 changed"
  expect compared_by_marks(nine(), group(5, [])) == "5 changed"
  expect compared_by_marks(value(1, "a"), value(1, "b")) == "1 changed"
}

test "groups vary with their value, even if it moves their other records and their gaps" {
  rest = concat([[0xff, 0], value(2, "a"), "?a"])
  expect compared_by_marks(
    group(1, [group(1, [nine(), rest]), rest]),
    group(1, [group(1, [ten(), rest]), rest]),
  ) == "1 varied [1 varied [5 varied, 2 moved], 2 moved]"
}

test "a value that varies hides no other change to the groups around it" {
  (a, b) = (value(2, "a"), value(3, "b"))
  (was, now): (List<u8>, List<u8>) = each(
    (a, value(2, "c")),
    (a, concat([a, b])),
    (concat([a, b]), concat([b, a])),
    (a, concat([a, [0]])),
    (concat([a, [0]]), concat([a, [0xff]])),
    (concat([a, [0]]), concat([[0], a])),
    (concat([[0], a, [0, 0]]), concat([[0, 0], a, [0]])),
    (concat(["?plumless"]), concat(["?buckeroo"])),
  )

  (before, after) = (group(1, [group(1, [nine(), was])]), group(1, [group(1, [ten(), now])]))
  expect compared_by_marks(before, after).starts_with("1 changed [1 changed [5 varied")
  expect compared_by_marks(after, before).starts_with("1 changed [1 changed [5 varied")
}

test "a group whose value varies and trades places has changed" {
  expect compared_by_marks(group(1, [nine(), value(2, "")]), group(1, [value(2, ""), ten()]))
    == "1 changed [2 moved, 5 varied]"
}

test "a group's checksum may differ only to stay right" {
  (before, after) = (group(1, [nine()]), group(1, [ten()]))
  expect compared_by_marks(before, flipped(after, 7)) == "1 changed [5 varied]"
  expect compared_by_marks(flipped(before, 7), after) == "1 changed [5 varied]"
  expect compared_by_marks(before, flipped(before, 7)) == "1 changed [5 same]"

  // Only the value's bytes differ here. The checksums that this leaves stale are the build's
  // faults.
  expect compared_by_marks(before, before.replace("0900", "1000")) == "1 varied [5 varied]"
}

// A report has no hash of its top-level gaps if it was saved before there was one.
test "a blob with a gap hasn't varied if either report lacks the hash of its gaps" {
  (gap, is_before_old, is_after_old) = (each(0, 1), each(true, false), each(true, false))
  var before = inspection.inspect(nine() + padding(gap))
  var after = inspection.inspect(ten() + padding(gap))
  if is_before_old { before.gaps_sha256 = none }
  if is_after_old { after.gaps_sha256 = none }

  entries = compare(before.tree, after.tree, marked_layout())
  (was, now) = (Inspected { sha256: "a", report: before }, Inspected { sha256: "b", report: after })
  is_known = gap == 0 or not (is_before_old or is_after_old)
  expect blob_change(was, now, entries) == if is_known { :varied } else { :changed }
}

fn without_gaps_hash(take tree: List<Node>) -> List<Node> {
  for edit node in tree {
    if edit node.content is :record(record) { record.gaps_sha256 = none }
  }

  tree
}

test "a group with a gap hasn't varied if either report lacks the hash of its gaps" {
  (gap, is_before_old, is_after_old) = (each(0, 1), each(true, false), each(true, false))
  var before = records.walk(group(1, [nine(), padding(gap)]))
  var after = records.walk(group(1, [ten(), padding(gap)]))
  if is_before_old { before = without_gaps_hash(before) }
  if is_after_old { after = without_gaps_hash(after) }

  is_known = gap == 0 or not (is_before_old or is_after_old)
  expect outline(compare(before, after, marked_layout()))
    == if is_known { "1 varied [5 varied]" } else { "1 changed [5 varied]" }
}

// A model that names each record by a path, and compares its bytes and not their hash.
data Found { parent: Text, path: Text, tag: u16, span: Span, bytes: List<u8>, blanked: List<u8> }

fn all_records(blob: [u8], nodes: [Node], entries: [LayoutEntry], parent: Str) -> List<Found> {
  var found = List<Found>(), tags = List<u16>()
  for node in nodes {
    :record(record) = node.content else continue
    path = "{parent}/{record.tag}#{tags.count(tag => tag == record.tag)}"
    tags.push(record.tag)
    span = Span { offset: node.offset, size: node.size }
    found.push(Found {
      parent,
      path,
      tag: record.tag,
      span,
      bytes: blob[span.offset..][..span.size],
      blanked: blanked(blob, node, entries),
    })

    found.append(all_records(blob, record.children, entries_inside(entries, record.tag), path))
  }

  found
}

fn model_entries(olds: [Found], news: [Found], parent: Str) -> List<ComparisonEntry> {
  var entries = List<ComparisonEntry>()
  for new in news.filter(found => found.parent == parent) {
    was = olds.first_where(found => found.path == new.path)
    change: Change = match was {
      none => :added
      some(found) if found.blanked != new.blanked => :changed
      some(found) if found.bytes != new.bytes => :varied
      some(found) if found.span != new.span => :moved
      some(_) => :same
    }

    children = model_entries(olds, news, new.path)
    entries.push(ComparisonEntry {
      tag: new.tag,
      change,
      before: was?.span,
      after: new.span,
      children,
    })
  }

  for was in olds.filter(found => found.parent == parent) {
    if news.any(found => found.path == was.path) { continue }
    children = model_entries(olds, news, was.path)
    entries.push(ComparisonEntry {
      tag: was.tag,
      change: :removed,
      before: was.span,
      after: none,
      children,
    })
  }

  entries
}

fn check_blobs(before: [u8], after: [u8], entries: [LayoutEntry]) {
  olds = all_records(before, records.walk(before), entries, "")
  news = all_records(after, records.walk(after), entries, "")
  expect entries_for(before, after, Layout.of(entries)) == model_entries(olds, news, "")
}

// The two blobs share parts, so that records are paired at more than one level.
fn check_against_model(common: [u8], a: [u8], b: [u8]) {
  before = concat([common, group(0, [a, common]), b])
  after = concat([common, group(0, [b, common]), a])
  check_blobs(before, after, [])
}

test "a comparison agrees with the model" (common: List<Plan>, a: List<Plan>, b: List<Plan>) {
  check_against_model(built(common), built(a), built(b))
}

test "a comparison of faulty blobs agrees with the model" (
  common: List<Plan>,
  a: List<RoughPlan>,
  b: List<RoughPlan>,
) {
  check_against_model(built(common), roughly_built(a), roughly_built(b))
}

test "a comparison with a rebuild agrees with the model" (
  plans: List<Rebuild>,
  layout: List<EntryPlan>,
) {
  set_time_limit(5m)

  // Each part also gets a group to itself, where no other part's change can cover for it.
  parts = plans + plans.map(plan => Rebuild.stamped_group([plan]))
  for entries in [stamps(4), planned(layout)] {
    check_blobs(rebuilt(parts, false), rebuilt(parts, true), entries)
  }
}
