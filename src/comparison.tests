import ./blobs { Plan, built, flipped, group, value }

fn entries_for(before: [u8], after: [u8]) -> List<Entry> {
  compare(records.walk(before), records.walk(after))
}

fn outline(entries: [Entry]) -> Text {
  lines = entries.map(entry => {
    inner = if entry.children.is_empty() { "" } else { " [{outline(entry.children)}]" }
    "{entry.tag} {entry.change}{inner}"
  })

  lines.join(", ")
}

fn compared(before: [u8], after: [u8]) -> Text { outline(entries_for(before, after)) }

test "each kind of change is told apart" {
  before = group(1, [value(2, "a"), value(3, "b"), value(4, "c"), group(5, [value(6, "")])])
  after = group(1, [value(2, "a"), value(3, "bb"), value(4, "c"), group(7, [value(8, "")])])
  expect compared(before, after)
    == "1 changed [2 same, 3 changed, 4 moved, 7 added [8 added], 5 removed [6 removed]]"
  expect Change.all.map(change => count(entries_for(before, after), change)) == [2, 2, 2, 1, 1]
}

test "records that share a tag are paired in order" {
  (a, b) = (value(1, "a"), value(1, "b"))
  expect compared(concat([a, b]), concat([a, b, a])) == "1 same, 1 same, 1 added"
  expect compared(concat([a, b]), b) == "1 changed, 1 removed"
}

test "records that swap places have moved" {
  (a, b) = (value(1, "a"), value(2, "b"))
  expect compared(concat([a, b]), concat([b, a])) == "2 moved, 1 moved"
}

test "a value that becomes a group has changed" {
  child = value(2, "")
  expect compared(value(1, child), group(1, [child])) == "1 changed [2 added]"
}

test "a change is seen even if the checksum is stale, or is all that changed" {
  expect compared(value(1, "a"), flipped(value(1, "a"), each(7..12))) == "1 changed"
}

test "a change is seen even if both records have the same right checksum" {
  (before, after) = (value(1, "plumless"), value(1, "buckeroo"))
  expect before[7..11] == after[7..11]
  expect compared(before, after) == "1 changed"
}

test "a change to a group's padding changes the group" {
  expect compared(group(1, [[0x00]]), group(1, [[0xff]])) == "1 changed"
}

// A model that names each record by a path, and compares its bytes and not their hash.
data Found { path: Text, span: Span }

fn all_records(nodes: [Node], parent: Str) -> List<Found> {
  var found = List<Found>(), tags = List<u16>()
  for node in nodes {
    :record(record) = node.content else continue
    path = "{parent}/{record.tag}#{tags.count(tag => tag == record.tag)}"
    tags.push(record.tag)
    found.push(Found { path, span: Span { offset: node.offset, size: node.size } })
    found.append(all_records(record.children, path))
  }

  found
}

fn line(change: Change, before: Span?, after: Span?) -> Text {
  "{change} {before?.offset else -1} {before?.size else -1} {after?.offset else -1} {after?.size else -1}"
}

fn model_lines(before: [u8], after: [u8]) -> List<Text> {
  (olds, news) = (all_records(records.walk(before), ""), all_records(records.walk(after), ""))
  var lines = List<Text>()
  for new in news {
    if not olds.any(was => was.path == new.path) { lines.push(line(:added, none, new.span)) }
  }

  for was in olds {
    new = news.first_where(found => found.path == was.path) else {
      lines.push(line(:removed, was.span, none))
      continue
    }

    is_equal =
      before[was.span.offset..][..was.span.size] == after[new.span.offset..][..new.span.size]
    change: Change = if not is_equal {
      :changed
    } else if was.span == new.span {
      :same
    } else {
      :moved
    }

    lines.push(line(change, was.span, new.span))
  }

  lines
}

fn lines_of(entries: [Entry]) -> List<Text> {
  entries.map(entry => line(entry.change, entry.before, entry.after))
    + entries.flat_map(entry => lines_of(entry.children))
}

test "a comparison agrees with the model" (common: List<Plan>, a: List<Plan>, b: List<Plan>) {
  before = concat([built(common), group(0, [built(a), built(common)]), built(b)])
  after = concat([built(common), group(0, [built(b), built(common)]), built(a)])
  expect lines_of(entries_for(before, after)).sorted() == model_lines(before, after).sorted()
}
