// Compares two builds, record by record and as wholes.
import ./comparison_rules {
  is_addition, is_blob_change, is_comparison_of, is_entry_at, is_pair, is_removal, is_span_of,
  records_of, tags_of, total,
}
import ./inspection { Report }
import ./layouts { Layout, no_rules }
import ./pairing { Pairing }
import ./records { Node, Record }

// A record has `moved` if it has the same bytes at another offset. It has `varied` if it differs
// only on account of values that the later build's layout marks.
pub type Change = added | removed | changed | moved | same | varied

pub type BlobChange = same | varied | changed

// What's kept of a blob for comparing it.
pub data Inspected { sha256: Str, report: read Report }

pub data Span { offset: Size, size: Size }

// One record, and where it is in each build that has it.
pub data ComparisonEntry {
  tag: u16,
  change: Change,
  before: Span?,
  after: Span?,
  children: List<ComparisonEntry>,
}

type Placed { span: Span, record: read Record }

spec fn is_placing_of(placed: Placed, node: Node) -> Bool {
  is_span_of(placed.span, node) and node.content is :record(record) and record == placed.record
}

// Returns an entry for each record in `after`, and then one for each that only `before` has. Among
// siblings, the nth record with a tag in one build is paired with the nth with it in the other.
// `layout` is the later build's, for these nodes' parent.
pub fn compare(before: [Node], after: [Node], layout: Layout) -> List<ComparisonEntry> {
  claim is_comparison_of(before, after, layout.rules, result)

  (olds, news) = (records_in(before), records_in(after))
  (old_tags, new_tags) = (olds.map(it => it.record.tag), news.map(it => it.record.tag))
  prove old_tags == tags_of(before) and new_tags == tags_of(after)
  Pairing { partners, unpaired } = pairing.pair(old_tags, new_tags)

  var entries = List<ComparisonEntry>()
  for at, placed in news {
    invariant entries.size == at
    invariant every i, entry in entries { is_entry_at(before, after, layout.rules, i, entry) }

    if partners[at] is some(old_at) {
      // allow(may-not-terminate): each call goes one level down a tree, which has at most 32.
      entries.push(paired(olds[old_at], placed, layout))
    } else {
      entries.push(added(placed))
    }
  }

  for at in unpaired { entries.push(removed(olds[at])) }

  entries
}

fn records_in(nodes: [Node]) -> List<Placed> {
  claim result.size == records_of(nodes).size
    and every at, placed in result { is_placing_of(placed, records_of(nodes)[at]) }

  var found = List<Placed>()
  for node in nodes {
    if node.content is :record(record) {
      found.push(Placed { span: Span { offset: node.offset, size: node.size }, record })
    }
  }

  found
}

fn paired(before: Placed, after: Placed, layout: Layout) -> ComparisonEntry {
  claim every was: Node {
    every new: Node {
      if is_placing_of(before, was) and is_placing_of(after, new) {
        is_pair(was, new, layout.rules, result)
      }
    }
  }

  children = compare(before.record.children, after.record.children, layout.inside(after.record.tag))
  change: Change = if before.record.sha256 != after.record.sha256 {
    if has_only_varied(before.record, after.record, children, layout) { :varied } else { :changed }
  } else if before.span.offset != after.span.offset {
    :moved
  } else {
    :same
  }

  ComparisonEntry {
    tag: after.record.tag,
    change,
    before: before.span,
    after: after.span,
    children,
  }
}

// The two records differ, and `children` is the comparison of what's inside them.
fn has_only_varied(
  before: Record,
  after: Record,
  children: [ComparisonEntry],
  layout: Layout,
) -> Bool {
  match (before.kind, after.kind) {
    (:value, :value) => layout.rule_for(after.tag) is some(rule) and rule.varies
    (:group, :group) => do_checksums_follow(before, after)
      and differ_only_by_marks(contents_of_group(before), contents_of_group(after), children)
    else => false
  }
}

// A group's checksum may differ only to stay right.
fn do_checksums_follow(before: Record, after: Record) -> Bool {
  are_both_right = before.stored_checksum == before.computed_checksum
    and after.stored_checksum == after.computed_checksum
  are_both_right or before.stored_checksum == after.stored_checksum
}

// How two blobs differ as wholes. `entries` is the comparison of their trees.
pub fn blob_change(before: Inspected, after: Inspected, entries: [ComparisonEntry]) -> BlobChange {
  claim is_blob_change(before, after, entries, result)

  if before.sha256 == after.sha256 { return :same }
  (was, now) = (contents_of_blob(before.report), contents_of_blob(after.report))
  if differ_only_by_marks(was, now, entries) { :varied } else { :changed }
}

// The records and gaps that are directly inside a group, or at a blob's top level.
type Contents { nodes: [Node], gaps_sha256: [u8; 32]? }

fn contents_of_group(group: Record) -> Contents {
  Contents { nodes: group.children, gaps_sha256: group.gaps_sha256 }
}

fn contents_of_blob(report: Report) -> Contents {
  Contents { nodes: report.tree, gaps_sha256: report.gaps_sha256 }
}

// This is the rule for `varied`, for a group and for a whole blob. `entries` is the comparison of
// the records, which doesn't show their order or the gaps between them.
fn differ_only_by_marks(before: Contents, after: Contents, entries: [ComparisonEntry]) -> Bool {
  entries.any(entry => entry.change is :varied)
    and entries.all(entry => entry.change is :varied | :moved | :same)
    and before.nodes.map(slot_of) == after.nodes.map(slot_of)
    and before.gaps_sha256 == after.gaps_sha256
    and are_gaps_known(after)
}

// Older reports have no hash of their gaps, and two of those mustn't pass as having the same one.
fn are_gaps_known(contents: Contents) -> Bool {
  contents.gaps_sha256 is not none or contents.nodes.all(node => node.content is :record(_))
}

type Slot = record(tag: u16) | gap(size: Size)

fn slot_of(node: Node) -> Slot {
  if node.content is :record(record) { :record(record.tag) } else { :gap(node.size) }
}

fn added(placed: Placed) -> ComparisonEntry {
  claim every node: Node {
    if is_placing_of(placed, node) { is_addition(node, result) }
  }

  children = compare([], placed.record.children, no_rules)
  ComparisonEntry {
    tag: placed.record.tag,
    change: :added,
    before: none,
    after: placed.span,
    children,
  }
}

fn removed(placed: Placed) -> ComparisonEntry {
  claim every node: Node {
    if is_placing_of(placed, node) { is_removal(node, result) }
  }

  children = compare(placed.record.children, [], no_rules)
  ComparisonEntry {
    tag: placed.record.tag,
    change: :removed,
    before: placed.span,
    after: none,
    children,
  }
}

// Counts the records at every level that have this change.
pub fn count(entries: [ComparisonEntry], change: Change) -> Int {
  claim result == total(entries, change)

  var found = 0
  for entry in entries {
    if entry.change == change { found += 1 }
    found += count(entry.children, change)
  }

  found
}
