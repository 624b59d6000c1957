import ./blobs { Plan, RoughPlan, built, flipped, group, header, roughly_built, value }

fn entries_for(before: [u8], after: [u8]) -> List<Entry> {
  compare(records.walk(before), records.walk(after))
}

fn outline(entries: [Entry]) -> Text {
  lines = entries.map(entry => {
    inner = if entry.children.is_empty() { "" } else { " [{outline(entry.children)}]" }
    "{entry.tag} {entry.change}{inner}"
  })

  lines.join(", ")
}

fn compared(before: [u8], after: [u8]) -> Text { outline(entries_for(before, after)) }

test "each kind of change is told apart" {
  before = group(1, [value(2, "a"), value(3, "b"), value(4, "c"), group(5, [value(6, "")])])
  after = group(1, [value(2, "a"), value(3, "bb"), value(4, "c"), group(7, [value(8, "")])])
  expect compared(before, after)
    == "1 changed [2 same, 3 changed, 4 moved, 7 added [8 added], 5 removed [6 removed]]"
  expect Change.all.map(change => count(entries_for(before, after), change)) == [2, 2, 2, 1, 1]
}

test "records that share a tag are paired in order" {
  (a, b) = (value(1, "a"), value(1, "b"))
  expect compared(concat([a, b]), concat([a, b, a])) == "1 same, 1 same, 1 added"
  expect compared(concat([a, b]), b) == "1 changed, 1 removed"
}

test "records that swap places have moved" {
  (a, b) = (value(1, "a"), value(2, "b"))
  expect compared(concat([a, b]), concat([b, a])) == "2 moved, 1 moved"
}

test "a value that becomes a group has changed" {
  child = value(2, "")
  expect compared(value(1, child), group(1, [child])) == "1 changed [2 added]"
}

test "a change is seen even if the checksum is stale, or is all that changed" {
  expect compared(value(1, "a"), flipped(value(1, "a"), each(7..12))) == "1 changed"
}

test "a change is seen even if both records have the same right checksum" {
  (before, after) = (value(1, "plumless"), value(1, "buckeroo"))
  expect before[7..11] == after[7..11]
  expect compared(before, after) == "1 changed"
}

test "a change to a group's padding changes the group" {
  expect compared(group(1, [[0x00]]), group(1, [[0xff]])) == "1 changed"
}

test "removed records come last, in the earlier build's order" {
  before = concat([value(3, ""), value(1, ""), value(2, ""), value(1, ""), value(0, "")])
  expect compared(before, concat([value(4, ""), value(1, "")]))
    == "4 added, 1 same, 3 removed, 2 removed, 1 removed, 0 removed"
}

test "a rejected record counts as absent, and so does the rest of its parent" {
  sound = concat([group(1, [value(2, "a"), value(3, "b")]), value(4, "")])
  broken = concat([group(1, [header('V', 2, 99), "a", value(3, "b")]), value(4, "")])
  expect compared(sound, broken) == "1 changed [2 removed, 3 removed], 4 same"
  expect compared(broken, sound) == "1 changed [2 added, 3 added], 4 same"
}

test "a change to a group's rejected bytes changes the group" {
  expect compared(group(1, ["?a"]), group(1, ["?b"])) == "1 changed"
}

// A model that names each record by a path, and compares its bytes and not their hash.
data Found { parent: Text, path: Text, tag: u16, span: Span, bytes: List<u8> }

fn all_records(blob: [u8], nodes: [Node], parent: Str) -> List<Found> {
  var found = List<Found>(), tags = List<u16>()
  for node in nodes {
    :record(record) = node.content else continue
    path = "{parent}/{record.tag}#{tags.count(tag => tag == record.tag)}"
    tags.push(record.tag)
    span = Span { offset: node.offset, size: node.size }
    found.push(Found {
      parent,
      path,
      tag: record.tag,
      span,
      bytes: blob[span.offset..][..span.size],
    })

    found.append(all_records(blob, record.children, path))
  }

  found
}

fn model_entries(olds: [Found], news: [Found], parent: Str) -> List<Entry> {
  var entries = List<Entry>()
  for new in news.filter(found => found.parent == parent) {
    was = olds.first_where(found => found.path == new.path)
    change: Change = match was {
      none => :added
      some(found) if found.bytes != new.bytes => :changed
      some(found) if found.span != new.span => :moved
      some(_) => :same
    }

    children = model_entries(olds, news, new.path)
    entries.push(Entry { tag: new.tag, change, before: was?.span, after: new.span, children })
  }

  for was in olds.filter(found => found.parent == parent) {
    if news.any(found => found.path == was.path) { continue }
    children = model_entries(olds, news, was.path)
    entries.push(Entry { tag: was.tag, change: :removed, before: was.span, after: none, children })
  }

  entries
}

// The two blobs share parts, so that records are paired at more than one level.
fn check_against_model(common: [u8], a: [u8], b: [u8]) {
  before = concat([common, group(0, [a, common]), b])
  after = concat([common, group(0, [b, common]), a])
  olds = all_records(before, records.walk(before), "")
  news = all_records(after, records.walk(after), "")
  expect entries_for(before, after) == model_entries(olds, news, "")
}

test "a comparison agrees with the model" (common: List<Plan>, a: List<Plan>, b: List<Plan>) {
  check_against_model(built(common), built(a), built(b))
}

test "a comparison of faulty blobs agrees with the model" (
  common: List<Plan>,
  a: List<RoughPlan>,
  b: List<RoughPlan>,
) {
  check_against_model(built(common), roughly_built(a), roughly_built(b))
}
