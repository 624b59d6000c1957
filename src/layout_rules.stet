// What it means for a tree to follow a layout, and how many breaches it has. Only claims use this.
// It's written from README.md, and shares no code with the check that it judges.
import ./layouts { Layout, LayoutEntry, Rule }
import ./records { Node }

// Padding and rejected bytes aren't records, and so count as absent.
pub spec fn count_with(nodes: [Node], tag: u16) -> Int {
  nodes.count(node => node.content is :record(record) and record.tag == tag)
}

// Whether one parent's records are as the entries say. This knows nothing of breaches.
pub spec fn follows(nodes: [Node], entries: [LayoutEntry]) -> Bool {
  (every entry in entries {
    (entry.min_count else 1) <= count_with(nodes, entry.tag) <= (entry.max_count else 1)
  }) and every node in nodes { is_allowed(node, entries) }
}

pub spec fn is_allowed(node: Node, entries: [LayoutEntry]) -> Bool {
  :record(record) = node.content else return true
  length = node.size - 11
  any entry in entries {
    entry.tag == record.tag and entry.type == record.kind and match record.kind {
      :value => (entry.min_length else 0) <= length <= (entry.max_length else length)
      :group => follows(record.children, entry.records else [])
    }
  }
}

// Whether the rules are the entries with their defaults filled in.
pub spec fn are_rules_of(rules: [Rule], entries: [LayoutEntry]) -> Bool {
  rules.size == entries.size and every at, rule in rules { is_rule_of(rule, entries[at]) }
}

pub spec fn is_rule_of(rule: Rule, entry: LayoutEntry) -> Bool {
  rule.tag == entry.tag
    and rule.name == entry.name
    and rule.kind == entry.type
    and rule.min_count == (entry.min_count else 1)
    and rule.max_count == (entry.max_count else 1)
    and rule.min_length == (entry.min_length else 0)
    and rule.max_length == entry.max_length
    and rule.varies == (entry.varies else false)
    and are_rules_of(rule.children.rules, entry.records else [])
}

pub spec fn rule_with(rules: [Rule], tag: u16) -> Rule? {
  rules.first_where(rule => rule.tag == tag)
}

pub spec fn rules_inside(rules: [Rule], tag: u16) -> [Rule] {
  if rule_with(rules, tag) is some(rule) { rule.children.rules } else { [] }
}

pub spec fn breach_total(nodes: [Node], rules: [Rule]) -> Int {
  missing_total(nodes, rules) + records_total(nodes, rules)
}

pub spec fn missing_total(nodes: [Node], rules: [Rule]) -> Int {
  rules.count(rule => count_with(nodes, rule.tag) < rule.min_count)
}

// The breaches of the records themselves, and those inside them.
pub spec fn records_total(nodes: [Node], rules: [Rule]) -> Int {
  claim result >= 0

  if nodes.is_empty() { return 0 }
  (earlier, last) = (nodes[..nodes.size - 1], nodes[nodes.size - 1])
  records_total(earlier, rules) + node_total(last, earlier, rules)
}

pub spec fn node_total(node: Node, earlier: [Node], rules: [Rule]) -> Int {
  claim result >= 0

  :record(record) = node.content else return 0
  rule = rule_with(rules, record.tag) else return 1
  if count_with(earlier, record.tag) >= rule.max_count or record.kind != rule.kind { return 1 }

  length = node.size - 11
  match record.kind {
    :value => if rule.min_length <= length <= (rule.max_length else length) { 0 } else { 1 }
    :group => missing_total(record.children, rule.children.rules)
      + records_total(record.children, rule.children.rules)
  }
}

pub proof fn no_breaches_means_follows(nodes: [Node], layout: Layout, entries: [LayoutEntry]) {
  require are_rules_of(layout.rules, entries)
  claim (breach_total(nodes, layout.rules) == 0) == follows(nodes, entries)

  prove every node in nodes { fits(node, layout.rules) == is_allowed(node, entries) } by {
    if node.content is :record(record) and layout.positions.get(record.tag) is some(at) {
      no_breaches_means_follows(
        record.children,
        layout.rules[at].children,
        entries[at].records else [],
      )
    }
  }

  records_pass_one_by_one(nodes, layout)
}

// Whether the record would have no breach, if it weren't one too many.
spec fn fits(node: Node, rules: [Rule]) -> Bool {
  :record(record) = node.content else return true
  rule = rule_with(rules, record.tag) else return false
  length = node.size - 11
  record.kind == rule.kind and match record.kind {
    :value => rule.min_length <= length <= (rule.max_length else length)
    :group => breach_total(record.children, rule.children.rules) == 0
  }
}

proof fn records_pass_one_by_one(nodes: [Node], layout: Layout) {
  claim (records_total(nodes, layout.rules) == 0)
    == ((every node in nodes { fits(node, layout.rules) })
      and every rule in layout.rules { count_with(nodes, rule.tag) <= rule.max_count })

  if not nodes.is_empty() { records_pass_one_by_one(nodes[..nodes.size - 1], layout) }
}
