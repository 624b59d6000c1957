// What it means for a comparison to be right. Only claims use this. It's written from README.md
// and NOTES.md, and shares no code with the comparison that it judges.
import ./comparison { BlobChange, Change, ComparisonEntry, Inspected, Span }
import ./layout_rules { rule_with, rules_inside }
import ./layouts { Rule }
import ./records { Node, Record }

// Padding and rejected bytes aren't records, and so count as absent.
pub spec fn records_of(nodes: [Node]) -> [Node] { nodes.filter(node => node.content is :record(_)) }

pub spec fn tag_of(node: Node) -> u16 {
  if node.content is :record(record) { record.tag } else { 0 }
}

pub spec fn children_of(node: Node) -> [Node] {
  if node.content is :record(record) { record.children } else { [] }
}

pub spec fn have_same_hash(a: Node, b: Node) -> Bool {
  a.content is :record(first) and b.content is :record(second) and first.sha256 == second.sha256
}

pub spec fn is_span_of(span: Span?, node: Node) -> Bool {
  span is some(found) and found.offset == node.offset and found.size == node.size
}

pub spec fn tags_of(nodes: [Node]) -> [u16] { records_of(nodes).map(node => tag_of(node)) }

// How many earlier siblings have the same tag.
pub spec fn rank(tags: [u16], at: Int) -> Int {
  if 0 <= at < tags.size { tags[..at].count_of(tags[at]) } else { 0 }
}

// Whether the other build has too few siblings with this one's tag to give it a partner.
pub spec fn is_alone(tags: [u16], at: Int, others: [u16]) -> Bool {
  0 <= at < tags.size and rank(tags, at) >= others.count_of(tags[at])
}

// Whether the two are both the nth with one tag.
pub spec fn are_partners(olds: [u16], old_at: Int, news: [u16], new_at: Int) -> Bool {
  0 <= old_at < olds.size
    and 0 <= new_at < news.size
    and olds[old_at] == news[new_at]
    and rank(olds, old_at) == rank(news, new_at)
}

pub spec fn left_alone(tags: [u16], others: [u16]) -> [Int] {
  range_list(0, tags.size).filter(at => is_alone(tags, at, others))
}

// Whether `entries` has each of the later build's records in order, then each of the earlier
// build's that has no partner, and nothing else. `rules` are the later build's, for these nodes'
// parent.
pub spec fn is_comparison_of(
  before: [Node],
  after: [Node],
  rules: [Rule],
  entries: [ComparisonEntry],
) -> Bool {
  entries.size == records_of(after).size + left_alone(tags_of(before), tags_of(after)).size
    and every at, entry in entries { is_entry_at(before, after, rules, at, entry) }
}

pub spec fn is_entry_at(
  before: [Node],
  after: [Node],
  rules: [Rule],
  at: Int,
  entry: ComparisonEntry,
) -> Bool {
  (olds, news) = (records_of(before), records_of(after))
  (old_tags, new_tags) = (tags_of(before), tags_of(after))
  new = news.get(at) else {
    old_at = left_alone(old_tags, new_tags).get(at - news.size) else return false
    return olds.get(old_at) is some(was) and is_removal(was, entry)
  }

  if is_alone(new_tags, at, old_tags) { return is_addition(new, entry) }
  any old_at in 0..olds.size {
    are_partners(old_tags, old_at, new_tags, at) and is_pair(olds[old_at], new, rules, entry)
  }
}

pub spec fn is_addition(new: Node, entry: ComparisonEntry) -> Bool {
  entry.change is :added
    and entry.tag == tag_of(new)
    and entry.before is none
    and is_span_of(entry.after, new)
    and is_comparison_of([], children_of(new), [], entry.children)
}

pub spec fn is_removal(was: Node, entry: ComparisonEntry) -> Bool {
  entry.change is :removed
    and entry.tag == tag_of(was)
    and is_span_of(entry.before, was)
    and entry.after is none
    and is_comparison_of(children_of(was), [], [], entry.children)
}

pub spec fn is_pair(was: Node, new: Node, rules: [Rule], entry: ComparisonEntry) -> Bool {
  inside = rules_inside(rules, entry.tag)
  entry.tag == tag_of(new)
    and is_span_of(entry.before, was)
    and is_span_of(entry.after, new)
    and is_comparison_of(children_of(was), children_of(new), inside, entry.children)
    and match entry.change {
      :changed => not have_same_hash(was, new) and not is_excused(was, new, rules, entry.children)
      :varied => not have_same_hash(was, new) and is_excused(was, new, rules, entry.children)
      :moved => have_same_hash(was, new) and was.offset != new.offset
      :same => have_same_hash(was, new) and was.offset == new.offset
      :added | :removed => false
    }
}

// Whether marked values account for all that differs between two records.
pub spec fn is_excused(was: Node, new: Node, rules: [Rule], children: [ComparisonEntry]) -> Bool {
  (:record(first), :record(second)) = (was.content, new.content) else return false
  first.kind == second.kind and match second.kind {
    :value => rule_with(rules, second.tag)?.varies == true
    :group => are_contents_excused(
      first.children, first.gaps_sha256, second.children, second.gaps_sha256, children,
    ) and if is_stale(first) or is_stale(second) { first.stored_checksum == second.stored_checksum }
  }
}

// The same for what's inside two groups, or two whole blobs. The hashes are those of their gaps,
// and a gap that has none excuses nothing.
pub spec fn are_contents_excused(
  olds: [Node],
  old_hash: [u8; 32]?,
  news: [Node],
  new_hash: [u8; 32]?,
  entries: [ComparisonEntry],
) -> Bool {
  (any entry in entries { entry.change is :varied })
    and (every entry in entries { entry.change is not :added | :removed | :changed })
    and are_in_step(olds, news)
    and old_hash == new_hash
    and if old_hash is none {
      every node in olds { node.content is :record(_) }
    }
}

pub spec fn is_blob_change(
  was: Inspected,
  new: Inspected,
  entries: [ComparisonEntry],
  change: BlobChange,
) -> Bool {
  (first, second) = (was.report, new.report)
  has_excuse =
    are_contents_excused(first.tree, first.gaps_sha256, second.tree, second.gaps_sha256, entries)
  match change {
    :same => was.sha256 == new.sha256
    :varied => was.sha256 != new.sha256 and has_excuse
    :changed => was.sha256 != new.sha256 and not has_excuse
  }
}

pub spec fn is_stale(record: Record) -> Bool { record.stored_checksum != record.computed_checksum }

// Whether both have the same tags in the same order, with gaps of the same sizes among them.
pub spec fn are_in_step(olds: [Node], news: [Node]) -> Bool {
  olds.size == news.size and every at, new in news {
    match (olds[at].content, new.content) {
      (:record(first), :record(second)) => first.tag == second.tag
      (:record(_), _) | (_, :record(_)) => false
      else => olds[at].size == new.size
    }
  }
}

// How many entries, at any level, have this change.
pub spec fn total(entries: [ComparisonEntry], change: Change) -> Int {
  entries.sum(entry => total(entry.children, change) + if entry.change == change { 1 } else { 0 })
}
