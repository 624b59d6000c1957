// What it means for a reply to be true to a report or a comparison. Only claims use this.
import ./breaches { Breach }
import ./comparison { Change, ComparisonEntry, Span }
import ./comparison_rules { total }
import ./inspection { Fault, Report }
import ./layout_rules { rule_with, rules_inside }
import ./layouts { Rule }
import ./records { Defect, Node }
import ./state { Build }
import ./views {
  BreachView, ComparisonEntryView, ComparisonView, FaultView, NodeView, ReportView, SpanView,
  Summary,
}

pub spec fn shows_build(view: Summary, id: Str, build: Build) -> Bool {
  view.id == id
    and view.board == build.board
    and view.layout_version == build.layout_version
    and view.uploaded_at == build.uploaded_at
    and view.uploaded_by == build.uploaded_by
    and view.size == build.blob.blob.size
    and view.sha256 == build.blob.sha256
    and view.fault_count == build.fault_count
    and view.layout_revision == build.layout_revision
    and view.breach_count == build.breach_count
    and view.ok == (build.fault_count == 0 and build.breach_count == 0)
}

pub spec fn shows_report(view: ReportView, report: Report) -> Bool {
  view.build.ok == (report.faults.is_empty() and view.build.breach_count == 0)
    and view.build.fault_count == report.faults.size
    and view.faults.size == report.faults.size
    and (every at, fault in report.faults { shows_fault(view.faults[at], fault) })
    and view.tree.size == report.tree.size
    and every at, node in report.tree {
      shows_node(view.tree[at], node, is_past_last_record(report.tree, at))
    }
}

pub spec fn is_past_last_record(tree: [Node], at: Int) -> Bool {
  every i, node in tree { i < at or node.content is not :record(_) }
}

pub spec fn shows_fault(view: FaultView, fault: Fault) -> Bool {
  view.offset == fault.offset and match fault.problem {
    :checksum_mismatch(_, _) => view.fault == "checksum_mismatch"
    :rejected(defect) => is_name_of(view.fault, defect)
    :no_records => view.fault == "no_records"
  }
}

pub spec fn is_name_of(name: Str, defect: Defect) -> Bool {
  match defect {
    :unknown_type => name == "unknown_type"
    :short_header => name == "short_header"
    :overrun(_) => name == "overrun"
    :too_deep => name == "too_deep"
  }
}

pub spec fn shows_node(view: NodeView, node: Node, is_trailing: Bool) -> Bool {
  is_gap = view.type == (if is_trailing { :trailing } else { :gap })
    and view.tag is none
    and view.checksum is none
    and view.checksum_ok is none
    and view.children is none

  view.offset == node.offset and view.size == node.size and match node.content {
    :padding => is_gap and view.reason == "padding"
    :rejected(defect) => is_gap and view.reason is some(reason) and is_name_of(reason, defect)
    :record(record) => view.reason is none
      and view.tag == record.tag
      and view.checksum == record.stored_checksum.hex(8)
      and view.checksum_ok == (record.stored_checksum == record.computed_checksum)
      and match record.kind {
        :value => view.type is :value and view.children is none
        :group => view.type is :group
          and view.children is some(children)
          and children.size == record.children.size
          and every at, child in record.children { shows_node(children[at], child, false) }
      }
  }
}

pub spec fn shows_breaches(views: [BreachView], breaches: [Breach]) -> Bool {
  views.size == breaches.size and every at, breach in breaches { shows_breach(views[at], breach) }
}

pub spec fn shows_breach(view: BreachView, breach: Breach) -> Bool {
  view.offset == breach.offset and view.path == breach.path and match breach.problem {
    :unexpected => view.breach == "unexpected"
    :too_many(_) => view.breach == "too_many"
    :wrong_type(_) => view.breach == "wrong_type"
    :wrong_length(_, _) => view.breach == "wrong_length"
    :missing(_, _) => view.breach == "missing"
  }
}

// Whether the node and each one inside it has the name of its path's rule, or none if there's none.
pub spec fn is_node_named(view: NodeView, rules: [Rule]) -> Bool {
  tag = view.tag else return view.name is none
  view.name == rule_with(rules, tag)?.name
    and if view.children is some(children) {
      every child in children { is_node_named(child, rules_inside(rules, tag)) }
    }
}

pub spec fn is_entry_named(view: ComparisonEntryView, earlier: [Rule], later: [Rule]) -> Bool {
  rules = if view.change == "removed" { earlier } else { later }
  view.name == rule_with(rules, view.tag)?.name
    and if view.children is some(children) {
      every child in children {
        is_entry_named(child, rules_inside(earlier, view.tag), rules_inside(later, view.tag))
      }
    }
}

pub spec fn shows_comparison(view: ComparisonView, entries: [ComparisonEntry]) -> Bool {
  view.identical == (view.before.sha256 == view.after.sha256)
    and has_totals_of(view.totals, entries)
    and shows_entries(view.records, entries)
}

pub spec fn has_totals_of(totals: Map<Text, Int>, entries: [ComparisonEntry]) -> Bool {
  every change: Change { totals.get(change.name) == total(entries, change) }
}

pub spec fn shows_entries(views: [ComparisonEntryView], entries: [ComparisonEntry]) -> Bool {
  views.size == entries.size and every at, entry in entries { shows_entry(views[at], entry) }
}

pub spec fn shows_entry(view: ComparisonEntryView, entry: ComparisonEntry) -> Bool {
  view.tag == entry.tag
    and view.change == entry.change.name
    and shows_span(view.before, entry.before)
    and shows_span(view.after, entry.after)
    and shows_entries(view.children else [], entry.children)
}

pub spec fn shows_span(view: SpanView?, span: Span?) -> Bool {
  view?.offset == span?.offset and view?.size == span?.size
}
