// Compares two builds' trees, record by record.
import ./records { Node, Record }

// A record has `moved` if it has the same bytes at another offset.
pub type Change = added | removed | changed | moved | same

pub data Span { offset: Size, size: Size }

// One record, and where it is in each build that has it.
pub data Entry { tag: u16, change: Change, before: Span?, after: Span?, children: List<Entry> }

type Placed { span: Span, record: read Record }

// Returns an entry for each record in `after`, and then one for each that only `before` has. Among
// siblings, the nth record with a tag in one build is paired with the nth with it in the other.
pub fn compare(before: [Node], after: [Node]) -> List<Entry> {
  old_records = records_in(before)
  var waiting = Map<u16, List<Size>>()  // each tag's unpaired records, with the first at the end
  for at, placed in reverse old_records { waiting.get_or_insert(placed.record.tag, []).push(at) }

  var entries = List<Entry>(), is_paired = List.filled(old_records.size, false)
  for placed in records_in(after) {
    if waiting.get_or_insert(placed.record.tag, []).pop() is some(at) {
      is_paired[at] = true

      // allow(may-not-terminate): each call goes one level down a tree, which has at most 32.
      entries.push(paired(old_records[at], placed))
    } else {
      entries.push(added(placed))
    }
  }

  for at, placed in old_records {
    if not is_paired[at] { entries.push(removed(placed)) }
  }

  entries
}

fn records_in(nodes: [Node]) -> List<Placed> {
  var found = List<Placed>()
  for node in nodes {
    if node.content is :record(record) {
      found.push(Placed { span: Span { offset: node.offset, size: node.size }, record })
    }
  }

  found
}

fn paired(before: Placed, after: Placed) -> Entry {
  change: Change = if before.record.sha256 != after.record.sha256 {
    :changed
  } else if before.span.offset != after.span.offset {
    :moved
  } else {
    :same
  }

  children = compare(before.record.children, after.record.children)
  Entry { tag: after.record.tag, change, before: before.span, after: after.span, children }
}

fn added(placed: Placed) -> Entry {
  children = compare([], placed.record.children)
  Entry { tag: placed.record.tag, change: :added, before: none, after: placed.span, children }
}

fn removed(placed: Placed) -> Entry {
  children = compare(placed.record.children, [])
  Entry { tag: placed.record.tag, change: :removed, before: placed.span, after: none, children }
}

// Counts the records at every level that have this change.
pub fn count(entries: [Entry], change: Change) -> Int {
  entries.count(entry => entry.change == change)
    + entries.sum(entry => count(entry.children, change))
}
