// Checks a blob's tree against a layout.
import ./layout_rules { breach_total, count_with, missing_total, node_total, records_total }
import ./layouts { Bound, Layout, Rule }
import ./records { Kind, Node }

pub const max_listed = 1_000

// `offset` is where the record starts, or its parent if it's missing. `path` has the tags from the
// top.
pub data Breach { offset: Size, path: List<u16>, problem: Problem }

pub type Problem =
  | unexpected
  | too_many(max_count: Bound)
  | wrong_type(expected: Kind)
  | wrong_length(length: Int, broken_bound: Bound)
  | missing(found: Int, min_count: Bound)

// There can be billions of breaches, so all are counted but only the first are listed.
pub data Findings { count: Size = 0, listed: List<Breach> = [] }

// The list may run past the limit, until `check` has sorted it.
spec fn Findings.lists_enough(self) -> Bool { min(@count, 1_000) <= @listed.size <= @count }

pub fn check(tree: [Node], layout: Layout) -> Findings uses nothing {
  claim result.count == breach_total(tree, layout.rules)
  claim result.listed.size == min(result.count, 1_000)

  // Each of these finds its breaches in order, but they can both have some at offset 0.
  var of_top = Findings {}, of_records = Findings {}
  of_top.add_missing(tree, layout, 0, [])
  of_records.check_records(tree, layout, [])

  var listed = of_top.listed + of_records.listed
  listed.sort_by(breach => (breach.offset, breach.path[..], breach.problem.name))
  listed.truncate(max_listed)
  Findings { count: of_top.count + of_records.count, listed }
}

// `path` is that of the nodes' parent.
fn Findings.check_records(edit self, nodes: [Node], layout: Layout, path: [u16]) {
  claim @count == old @count + records_total(nodes, layout.rules)
  claim if (old self).lists_enough() { @lists_enough() }

  var counts = Map<u16, Size>()
  for at, node in nodes {
    invariant every tag: u16 { (counts.get(tag) else 0) == count_with(nodes[..at], tag) }
    invariant @count == old @count + records_total(nodes[..at], layout.rules)

    :record(record) = node.content else continue
    earlier = counts.get(record.tag) else 0
    counts[record.tag] = earlier + 1

    own_path = path + [record.tag]
    rule = layout.rule_for(record.tag) else {
      @add(Breach { offset: node.offset, path: own_path, problem: :unexpected })
      continue
    }

    if problem_of(record.kind, node.size - records.header_size, earlier, rule) is some(problem) {
      @add(Breach { offset: node.offset, path: own_path, problem })
    } else if record.kind is :group {
      @add_missing(record.children, rule.children, node.offset, own_path)
      @check_records(record.children, rule.children, own_path)
    }
  }
}

fn Findings.add(edit self, take breach: Breach) {
  @count += 1
  if @listed.size < max_listed { @listed.push(breach) }
}

// `earlier` is how many siblings with the record's tag came before it.
fn problem_of(kind: Kind, length: Int, earlier: Int, rule: Rule) -> Problem? {
  if earlier >= rule.max_count { return :too_many(rule.max_count) }
  if kind != rule.kind { return :wrong_type(rule.kind) }
  if kind is :group { return none }
  if length < rule.min_length { return :wrong_length(length, rule.min_length) }
  if rule.max_length is some(most) and length > most { return :wrong_length(length, most) }
  none
}

// `offset` and `path` are those of the nodes' parent.
fn Findings.add_missing(edit self, nodes: [Node], layout: Layout, offset: Size, path: [u16]) {
  claim @count == old @count + missing_total(nodes, layout.rules)
  claim if (old self).lists_enough() { @lists_enough() }

  var counts = Map<u16, Size>(), missing_count: Int = layout.required_count
  for at, node in nodes {
    invariant every tag: u16 { (counts.get(tag) else 0) == count_with(nodes[..at], tag) }
    invariant missing_count == missing_total(nodes[..at], layout.rules)

    :record(record) = node.content else continue
    found = (counts.get(record.tag) else 0) + 1
    counts[record.tag] = found
    if layout.rule_for(record.tag) is some(rule) and found == rule.min_count { missing_count -= 1 }
  }

  @count += missing_count

  // Going through every rule is slow, so it's only done to add to the list.
  if missing_count > 0 and @listed.size < max_listed {
    @listed.append(list_missing(counts, layout, offset, path))
  }
}

fn list_missing(counts: Map<u16, Size>, layout: Layout, offset: Size, path: [u16]) -> List<Breach> {
  claim result.size == layout.rules.count(rule => (counts.get(rule.tag) else 0) < rule.min_count)

  var missing = List<Breach>()
  for rule in layout.rules {
    if rule.min_count == 0 { continue }
    found = counts.get(rule.tag) else 0
    if found < rule.min_count {
      problem: Problem = :missing(found, rule.min_count)
      missing.push(Breach { offset, path: path + [rule.tag], problem })
    }
  }

  missing.sort_by(breach => breach.path[..])
  missing
}
