// Three proofs about what a comparison must never do:
// - `nothing_is_hidden`: leave out a record, make one up, or be wrong about its bytes.
// - `only_marks_vary`: call a record `varied` that no mark accounts for.
// - `no_gap_is_hidden`: call two blobs `varied` whose top-level gaps differ.
//
// Each is followed by the terms that it uses, and then by its lemmas.
import sha256
import ./comparison { ComparisonEntry, Inspected, Span }
import ./comparison_rules {
  are_partners, children_of, is_addition, is_alone, is_comparison_of, is_entry_at, is_pair,
  is_removal, is_span_of, left_alone, records_of, tags_of, total,
}
import ./inspection { Report }
import ./layout_rules { rules_inside }
import ./layouts { Layout, Rule }
import ./pairing
import ./record_rules { gap_bytes, is_hash_of_gaps, is_node_of }
import ./records { Node }

// ## No record is hidden

// These claims say nothing of tags or of how records are paired, so they would still catch a
// mistake that the code and comparison_rules.stet both made.
pub proof fn nothing_is_hidden(old_blob: [u8], new_blob: [u8], layout: Layout) {
  spec before = records.walk(old_blob)
  spec after = records.walk(new_blob)
  spec entries = comparison.compare(before, after, layout)

  // Each record of either build, however deep it is, is in exactly one entry, and none is made up.
  claim every span: Span {
    times_listed(entries, :before, span) == times_held(before, span)
      and times_listed(entries, :after, span) == times_held(after, span)
  } by {
    each_is_listed_once(before, after, layout.rules, entries, span)
  }

  // No entry is wrong about the blobs' bytes, unless two different records share a SHA-256.
  claim every entry in entries { is_truthful(old_blob, new_blob, entry) } by {
    nodes_are_hashed(old_blob, before, old_blob.size, 32)
    nodes_are_hashed(new_blob, after, new_blob.size, 32)
    entries_are_truthful(old_blob, new_blob, before, after, layout.rules, entries)
  }
}

pub type Side = before | after

// How many records, at any level, lie at this span.
pub spec fn times_held(nodes: [Node], span: Span) -> Int {
  nodes.sum(node => held_within(node, span))
}

pub spec fn held_within(node: Node, span: Span) -> Int {
  :record(record) = node.content else return 0
  times_held(record.children, span) + if is_span_of(span, node) { 1 } else { 0 }
}

// How many entries, at any level, have this span on that side.
pub spec fn times_listed(entries: [ComparisonEntry], side: Side, span: Span) -> Int {
  entries.sum(entry => listed_within(entry, side, span))
}

pub spec fn listed_within(entry: ComparisonEntry, side: Side, span: Span) -> Int {
  listed = if side is :before { entry.before } else { entry.after }
  times_listed(entry.children, side, span) + if listed == span { 1 } else { 0 }
}

pub spec fn bytes_at(blob: [u8], span: Span) -> [u8] {
  if span.offset + span.size <= blob.size { blob[span.offset..span.offset + span.size] } else { [] }
}

pub spec fn is_truthful(old_blob: [u8], new_blob: [u8], entry: ComparisonEntry) -> Bool {
  (every child in entry.children { is_truthful(old_blob, new_blob, child) })
    and match (entry.before, entry.after) {
      (none, none) => false
      (none, some(_)) => entry.change is :added
      (some(_), none) => entry.change is :removed
      (some(was), some(new)) => if sha256.sha256_of(bytes_at(old_blob, was))
          != sha256.sha256_of(bytes_at(new_blob, new)) {
        entry.change is :changed | :varied
      } else if was.offset != new.offset {
        entry.change is :moved
      } else {
        entry.change is :same
      }
    }
}

// ## Lemmas for `nothing_is_hidden`

spec fn is_hashed(blob: [u8], node: Node) -> Bool {
  :record(record) = node.content else return true
  record.sha256 == sha256.sha256_of(bytes_at(blob, Span { offset: node.offset, size: node.size }))
    and every child in record.children { is_hashed(blob, child) }
}

proof fn nodes_are_hashed(blob: [u8], nodes: [Node], end: Int, levels: Int) {
  require every node in nodes { is_node_of(blob, node, end, levels) }
  claim every node in nodes { is_hashed(blob, node) }

  prove every node in nodes { is_hashed(blob, node) } by {
    if node.content is :record(record) {
      nodes_are_hashed(blob, record.children, node.offset + node.size, levels - 1)
    }
  }
}

proof fn entries_are_truthful(
  old_blob: [u8],
  new_blob: [u8],
  before: [Node],
  after: [Node],
  rules: [Rule],
  entries: [ComparisonEntry],
) {
  require is_comparison_of(before, after, rules, entries)
  require every node in before { is_hashed(old_blob, node) },
    every node in after { is_hashed(new_blob, node) }
  claim every entry in entries { is_truthful(old_blob, new_blob, entry) }

  prove every at, entry in entries { is_truthful(old_blob, new_blob, entry) } by {
    (was, new) = (old_record(before, after, at), records_of(after).get(at))
    entry_is_about_its_records(before, after, rules, at, entry)
    prove if was is some(node) { is_hashed(old_blob, node) and node.content is :record(_) }
    prove if new is some(node) { is_hashed(new_blob, node) and node.content is :record(_) }
    entries_are_truthful(
      old_blob,
      new_blob,
      children_in(was),
      children_in(new),
      rules_in(rules, entry),
      entry.children,
    )
  }
}

spec fn weight_at(weights: [Int], at: Int?) -> Int {
  if at is some(i) { weights.get(i) else 0 } else { 0 }
}

spec fn held_in(node: Node?, span: Span) -> Int {
  if node is some(found) { held_within(found, span) } else { 0 }
}

proof fn each_is_listed_once(
  before: [Node],
  after: [Node],
  rules: [Rule],
  entries: [ComparisonEntry],
  span: Span,
) {
  require is_comparison_of(before, after, rules, entries)
  claim times_listed(entries, :before, span) == times_held(before, span)
  claim times_listed(entries, :after, span) == times_held(after, span)

  prove every at, entry in entries {
    listed_within(entry, :before, span) == held_in(old_record(before, after, at), span)
      and listed_within(entry, :after, span) == held_in(records_of(after).get(at), span)
  } by {
    (was, new) = (old_record(before, after, at), records_of(after).get(at))
    entry_is_about_its_records(before, after, rules, at, entry)
    prove if was is some(node) { node.content is :record(_) }
    prove if new is some(node) { node.content is :record(_) }
    each_is_listed_once(
      children_in(was),
      children_in(new),
      rules_in(rules, entry),
      entry.children,
      span,
    )
  }

  old_records_add_up(before, after, entries, span)
  new_records_add_up(after, entries, span)
}

proof fn new_records_add_up(after: [Node], entries: [ComparisonEntry], span: Span) {
  require entries.size >= records_of(after).size
  require every at, entry in entries {
    listed_within(entry, :after, span) == held_in(records_of(after).get(at), span)
  }

  claim times_listed(entries, :after, span) == times_held(after, span)

  news = records_of(after)
  prove times_listed(entries[news.size..], :after, span) == 0
  prove times_listed(entries[..news.size], :after, span) == times_held(news, span)
}

proof fn old_records_add_up(before: [Node], after: [Node], entries: [ComparisonEntry], span: Span) {
  require entries.size == tags_of(after).size + left_alone(tags_of(before), tags_of(after)).size
  require every at, entry in entries {
    listed_within(entry, :before, span) == held_in(old_record(before, after, at), span)
  }

  claim times_listed(entries, :before, span) == times_held(before, span)

  (old_tags, new_tags) = (tags_of(before), tags_of(after))
  weights = records_of(before).map(node => held_within(node, span))
  prove weights.sum() == times_held(before, span)
  prove times_listed(entries, :before, span)
    == range_list(0, entries.size).sum(at => weight_at(weights, source(old_tags, new_tags, at)))
  each_is_a_source_once(old_tags, new_tags, weights)
}

// The entries meet each old record once, so any weights that those have add up to the same total.
proof fn each_is_a_source_once(old_tags: [u16], new_tags: [u16], weights: [Int]) {
  require weights.size == old_tags.size
  claim range_list(0, new_tags.size + left_alone(old_tags, new_tags).size)
      .sum(at => weight_at(weights, source(old_tags, new_tags, at)))
    == weights.sum()

  partners_add_up(old_tags, new_tags, weights, new_tags.size)
  prove range_list(new_tags.size, new_tags.size + left_alone(old_tags, new_tags).size)
      .sum(at => weight_at(weights, source(old_tags, new_tags, at)))
    == left_alone(old_tags, new_tags).sum(at => weight_at(weights, at))
  prove left_alone(old_tags, new_tags).sum(at => weight_at(weights, at))
      + paired_weight(old_tags, new_tags, weights)
    == range_list(0, old_tags.size).sum(at => weight_at(weights, at))
}

spec fn paired_weight(old_tags: [u16], new_tags: [u16], weights: [Int]) -> Int {
  range_list(0, old_tags.size)
    .sum(at => if is_alone(old_tags, at, new_tags) { 0 } else { weight_at(weights, at) })
}

proof fn partners_add_up(old_tags: [u16], new_tags: [u16], weights: [Int], done: Int) {
  require 0 <= done <= new_tags.size
  claim range_list(0, done).sum(at => weight_at(weights, source(old_tags, new_tags, at)))
    == paired_weight(old_tags, new_tags[..done], weights)
  decreases done

  if done > 0 {
    partners_add_up(old_tags, new_tags, weights, done - 1)
    pairing.ranks_are_distinct(old_tags)
    prove every at in 0..old_tags.size {
      is_alone(old_tags, at, new_tags[..done])
        == (is_alone(old_tags, at, new_tags[..done - 1])
          and source(old_tags, new_tags, done - 1) != at)
    }

    prove paired_weight(old_tags, new_tags[..done], weights)
      == paired_weight(old_tags, new_tags[..done - 1], weights)
        + weight_at(weights, source(old_tags, new_tags, done - 1))
  }
}

// ## Only marked values vary

// This finds an entry's mark by its tag, and shares `rules_inside` with comparison_rules.stet.
pub proof fn only_marks_vary(before: [Node], after: [Node], layout: Layout) {
  spec entries = comparison.compare(before, after, layout)

  claim every entry in entries { varies_by_marks(entry, layout.rules) } by {
    entries_vary_by_marks(before, after, layout.rules, entries)
  }

  claim if marks_nothing(layout.rules) { total(entries, :varied) == 0 } by {
    nothing_varies_unmarked(entries, layout.rules)
  }
}

// Whether each entry that has varied, at any level, is either marked, or has a child that has
// varied and none that was added, removed or changed.
pub spec fn varies_by_marks(entry: ComparisonEntry, rules: [Rule]) -> Bool {
  (every child in entry.children { varies_by_marks(child, rules_in(rules, entry)) })
    and if entry.change is :varied {
      (any rule in rules { rule.tag == entry.tag and rule.varies })
        or ((any child in entry.children { child.change is :varied })
          and every child in entry.children { child.change is :varied | :moved | :same })
    }
}

pub spec fn marks_nothing(rules: [Rule]) -> Bool {
  every rule in rules { not rule.varies and marks_nothing(rule.children.rules) }
}

// The rules that the entry's children are compared by. Nothing varies inside an unpaired record.
spec fn rules_in(rules: [Rule], entry: ComparisonEntry) -> [Rule] {
  if entry.change is :added | :removed { [] } else { rules_inside(rules, entry.tag) }
}

// ## Lemmas for `only_marks_vary`

proof fn entries_vary_by_marks(
  before: [Node],
  after: [Node],
  rules: [Rule],
  entries: [ComparisonEntry],
) {
  require is_comparison_of(before, after, rules, entries)
  claim every entry in entries { varies_by_marks(entry, rules) }

  prove every at, entry in entries { varies_by_marks(entry, rules) } by {
    (was, new) = (old_record(before, after, at), records_of(after).get(at))
    entry_is_about_its_records(before, after, rules, at, entry)
    entries_vary_by_marks(
      children_in(was),
      children_in(new),
      rules_in(rules, entry),
      entry.children,
    )
  }
}

proof fn nothing_varies_unmarked(entries: [ComparisonEntry], rules: [Rule]) {
  require marks_nothing(rules), every entry in entries { varies_by_marks(entry, rules) }
  claim total(entries, :varied) == 0
  claim every entry in entries { entry.change is not :varied }

  prove every entry in entries {
    entry.change is not :varied and total(entry.children, :varied) == 0
  } by {
    nothing_varies_unmarked(entry.children, rules_in(rules, entry))
  }
}

// ## No gap at the top level is hidden

// Two blobs never pass as varied if their top-level gaps differ, even if a report is too old to
// say.
pub proof fn no_gap_is_hidden(
  old_blob: [u8],
  new_blob: [u8],
  before: Inspected,
  after: Inspected,
  entries: [ComparisonEntry],
) {
  require has_no_wrong_hash(before.report, old_blob), has_no_wrong_hash(after.report, new_blob)
  claim if comparison.blob_change(before, after, entries) is :varied {
    sha256.sha256_of(gap_bytes(old_blob, before.report.tree))
      == sha256.sha256_of(gap_bytes(new_blob, after.report.tree))
  }
}

// Whether the report has the right hash of the blob's top-level gaps, or is too old to have one.
pub spec fn has_no_wrong_hash(report: Report, blob: [u8]) -> Bool {
  report.gaps_sha256 is none or is_hash_of_gaps(report.gaps_sha256, blob, report.tree)
}

// ## Which records an entry is about, for both sets of lemmas

// The position among the old records of the one that the entry at `at` is about.
spec fn source(old_tags: [u16], new_tags: [u16], at: Int) -> Int? {
  if at >= new_tags.size {
    return left_alone(old_tags, new_tags).get(at - new_tags.size)
  }

  range_list(0, old_tags.size).find_where(old_at => are_partners(old_tags, old_at, new_tags, at))
}

spec fn old_record(before: [Node], after: [Node], at: Int) -> Node? {
  records_of(before).get(try source(tags_of(before), tags_of(after), at))
}

spec fn children_in(node: Node?) -> [Node] {
  if node is some(found) { children_of(found) } else { [] }
}

// Whether the entry is right for these records, either of which may be absent.
spec fn is_about(was: Node?, new: Node?, rules: [Rule], entry: ComparisonEntry) -> Bool {
  is_comparison_of(children_in(was), children_in(new), rules_in(rules, entry), entry.children)
    and match (was, new) {
      (none, none) => false
      (none, some(node)) => is_addition(node, entry)
      (some(node), none) => is_removal(node, entry)
      (some(first), some(second)) => is_pair(first, second, rules, entry)
    }
}

proof fn entry_is_about_its_records(
  before: [Node],
  after: [Node],
  rules: [Rule],
  at: Int,
  entry: ComparisonEntry,
) {
  require at >= 0, is_entry_at(before, after, rules, at, entry)
  claim is_about(old_record(before, after, at), records_of(after).get(at), rules, entry)

  pairing.ranks_are_distinct(tags_of(before))
}
