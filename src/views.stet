// What clients are sent. These types are apart from the stored ones, so that a change to how a
// build is saved doesn't change the API.
import json { Json }
import ./breaches { Breach }
import ./comparison { BlobChange, Change, ComparisonEntry, Span }
import ./inspection { Fault, Report }
import ./layouts { Layout }
import ./records { Defect, Node }
import ./state { Build }
import ./view_rules {
  has_totals_of, is_entry_named, is_node_named, shows_breach, shows_breaches, shows_build,
  shows_comparison, shows_entries, shows_entry, shows_fault, shows_node, shows_report,
}

pub data Summary {
  id: Text,
  board: Text,
  layout_version: Text,
  uploaded_at: Moment,
  uploaded_by: Text,
  size: Size,
  sha256: Text,
  ok: Bool,
  fault_count: Size,
  layout_revision: Int?,
  breach_count: Size,
}

pub Summary is Json { writes_null = true }

pub fn summary_of(id: Str, build: Build) -> Summary {
  claim shows_build(result, id, build)

  Summary {
    id,
    board: build.board,
    layout_version: build.layout_version,
    uploaded_at: build.uploaded_at,
    uploaded_by: build.uploaded_by,
    size: build.blob.blob.size,
    sha256: build.blob.sha256,
    ok: build.fault_count == 0 and build.breach_count == 0,
    fault_count: build.fault_count,
    layout_revision: build.layout_revision,
    breach_count: build.breach_count,
  }
}

pub data ReportView {
  build: Summary,
  faults: List<FaultView>,
  breaches: List<BreachView>,
  tree: List<NodeView>,
}

pub ReportView is Json

// The breaches are passed apart from the report, since an upload finds them after it has made that.
pub fn report_json(
  id: Str,
  build: Build,
  report: Report,
  breaches: [Breach],
  layout: Layout,
) -> Text {
  // People flash by `ok`, so no reply is better than one in which it disagrees with the faults.
  require build.fault_count == report.faults.size
  claim any view: ReportView {
    json.spells(result, view)
      and shows_build(view.build, id, build)
      and shows_report(view, report)
      and shows_breaches(view.breaches, breaches)
      and every node in view.tree { is_node_named(node, layout.rules) }
  }

  // The gaps that follow the blob's last record are its trailing regions.
  last_record = report.tree.find_last_where(node => node.content is :record(_))
  trailing_from = if last_record is some(at) { at + 1 } else { 0 }
  tree = report.tree[..trailing_from].map(node => node_view(node, :gap, layout))
    + report.tree[trailing_from..].map(node => node_view(node, :trailing, layout))

  faults = report.faults.map(fault_view)
  breach_views = breaches.map(breach => breach_view(breach, layout))
  encode_tree(ReportView { build: summary_of(id, build), faults, breaches: breach_views, tree })
}

fn encode_tree<T: Json>(view: T) -> Text {
  json.encode_deep(view) catch _ { panic("records don't nest as deep as JSON may") }
}

pub data FaultView { offset: Size, fault: Text, message: Text }

fn fault_view(fault: Fault) -> FaultView {
  claim shows_fault(result, fault)

  message = match fault.problem {
    :checksum_mismatch(stored, computed) =>
      "The record's checksum is {stored.hex(8)}, but its bytes give {computed.hex(8)}."
    :rejected(defect) => describe(defect)
    :no_records => "The blob has no records."
  }

  code = if fault.problem is :rejected(defect) { defect.name } else { fault.problem.name }
  FaultView { offset: fault.offset, fault: code, message }
}

fn describe(defect: Defect) -> Text {
  match defect {
    :unknown_type => "This byte is neither a record's type nor padding."
    :short_header => "The record's header runs past the end of its parent."
    :overrun(length) => "The record's length of {length} runs past the end of its parent."
    :too_deep => "The record is nested more than {records.max_record_depth} deep."
  }
}

pub data BreachView { offset: Size, breach: Text, path: List<u16>, message: Text }

fn breach_view(breach: Breach, layout: Layout) -> BreachView {
  claim shows_breach(result, breach)

  name = named_path(breach.path, layout)
  message = match breach.problem {
    :unexpected => "The layout has no entry for {name}."
    :too_many(max_count) => "There are too many of {name}: its max_count is {max_count}."
    :wrong_type(expected) => "The record {name} should be a {expected}."
    :wrong_length(length, bound) => {
      field = if length < bound { "min_length" } else { "max_length" }
      "The record {name} has a length of {length}, but its {field} is {bound}."
    }
    :missing(found, min_count) =>
      "There are too few of {name}: {found} found, but its min_count is {min_count}."
  }

  BreachView { offset: breach.offset, breach: breach.problem.name, path: breach.path, message }
}

// Returns a text such as "boot/console", or "boot/tag 7" if the last tag has no entry.
fn named_path(path: [u16], layout: Layout) -> Text {
  [tag, ..] = path else return ""
  rule = layout.rule_for(tag) else return "tag {tag}"
  if path.size == 1 { rule.name } else { "{rule.name}/{named_path(path[1..], rule.children)}" }
}

pub type NodeType = value | group | gap | trailing

// A gap or a trailing region has a reason, and a record has the fields after that.
pub data NodeView {
  type: NodeType,
  offset: Size,
  size: Size,
  reason: Text? = none,
  tag: u16? = none,
  name: Text? = none,
  checksum: Text? = none,
  checksum_ok: Bool? = none,
  children: List<NodeView>? = none,
}

// `gap_type` is what to call the node if it isn't a record, and `layout` is for its parent.
fn node_view(node: Node, gap_type: NodeType, layout: Layout) -> NodeView {
  claim if gap_type is :gap | :trailing { shows_node(result, node, gap_type is :trailing) }
  claim is_node_named(result, layout.rules)

  Node { offset, size, content } = node
  match content {
    :padding => NodeView { type: gap_type, offset, size, reason: "padding" }
    :rejected(defect) => NodeView { type: gap_type, offset, size, reason: defect.name }
    :record(record) => NodeView {
      type: match record.kind {
        :value => :value
        :group => :group
      },
      offset,
      size,
      tag: record.tag,
      name: layout.name_of(record.tag),
      checksum: record.stored_checksum.hex(8),
      checksum_ok: record.stored_checksum == record.computed_checksum,
      children: if record.kind is :group {
        inside = layout.inside(record.tag)
        record.children.map(child => node_view(child, :gap, inside))
      } else {
        none
      },
    }
  }
}

pub data ComparisonView {
  before: Summary,
  after: Summary,
  identical: Bool,  // This covers the bytes between records too.
  change: BlobChange,
  totals: Map<Text, Int>,
  records: List<ComparisonEntryView>,
}

pub ComparisonView is Json

pub fn comparison_json(
  take before: Summary,
  take after: Summary,
  change: BlobChange,
  entries: [ComparisonEntry],
  earlier: Layout,
  later: Layout,
) -> Text {
  claim any view: ComparisonView {
    json.spells(result, view)
      and view.before == old before
      and view.after == old after
      and shows_comparison(view, entries)
      and view.change == change
      and every entry in view.records { is_entry_named(entry, earlier.rules, later.rules) }
  }

  identical = before.sha256 == after.sha256
  totals = Map.of(Change.all, kind => ("{kind}", comparison.count(entries, kind)))
  entry_views = entries.map(entry => entry_view(entry, earlier, later))
  view = ComparisonView { before, after, identical, change, totals, records: entry_views }
  prove has_totals_of(view.totals, entries)
  prove shows_entries(view.records, entries)
  encode_tree(view)
}

pub data SpanView { offset: Size, size: Size }

pub data ComparisonEntryView {
  tag: u16,
  name: Text?,
  change: Text,
  before: SpanView?,
  after: SpanView?,
  children: List<ComparisonEntryView>?,
}

fn span_view(span: Span) -> SpanView { SpanView { offset: span.offset, size: span.size } }

// `earlier` and `later` are the two builds' layouts for the entry's parent.
fn entry_view(entry: ComparisonEntry, earlier: Layout, later: Layout) -> ComparisonEntryView {
  claim shows_entry(result, entry)
  claim is_entry_named(result, earlier.rules, later.rules)

  (inside_earlier, inside_later) = (earlier.inside(entry.tag), later.inside(entry.tag))
  children = entry.children.map(child => entry_view(child, inside_earlier, inside_later))
  ComparisonEntryView {
    tag: entry.tag,
    name: if entry.change is :removed {
      earlier.name_of(entry.tag)
    } else {
      later.name_of(entry.tag)
    },
    change: entry.change.name,
    before: entry.before.map(span_view),
    after: entry.after.map(span_view),
    children: if children.is_empty() { none } else { children },
  }
}
