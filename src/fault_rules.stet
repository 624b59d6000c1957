// What it means for a report's faults to be right. Only claims use this.
import ./inspection { Fault }
import ./record_rules {
  declared_end, fits, is_node_of, is_padding_byte, is_tree_of, right_checksum, tiles, word_at,
}
import ./records { Node }

// Whether the node, or any node inside it, has this fault.
pub spec fn has_fault(node: Node, fault: Fault) -> Bool {
  is_here = fault.offset == node.offset
  match node.content {
    :padding => false
    :rejected(defect) => is_here and fault.problem == :rejected(defect)
    :record(record) => (is_here
        and fault.problem == :checksum_mismatch(record.stored_checksum, record.computed_checksum)
        and record.stored_checksum != record.computed_checksum)
      or any child in record.children { has_fault(child, fault) }
  }
}

// Whether a boot loader would meet only whole records with right checksums, and padding, from `at`
// to `end`. This is about the bytes alone, and knows nothing of trees or faults.
pub spec fn is_well_formed(blob: [u8], at: Int, end: Int, levels: Int) -> Bool {
  decreases max(end - at, 0)

  if not (0 <= at < end <= blob.size) { return at == end }
  if is_padding_byte(blob[at]) { return is_well_formed(blob, at + 1, end, levels) }

  next = declared_end(blob, at)
  fits(blob, at, end)
    and levels > 0
    and word_at(blob, at + 7) == right_checksum(blob, at)
    and (blob[at] == 'V' or is_well_formed(blob, at + 11, next, levels - 1))
    and is_well_formed(blob, next, end, levels)
}

// Whether the blob is well formed, and isn't all padding. It may still lack a record that its board
// needs.
pub spec fn is_sound(blob: [u8]) -> Bool {
  is_well_formed(blob, 0, blob.size, 32) and any byte in blob { not is_padding_byte(byte) }
}

pub spec fn is_faultless(node: Node) -> Bool {
  match node.content {
    :padding => true
    :rejected(_) => false
    :record(record) => record.stored_checksum == record.computed_checksum
      and every child in record.children { is_faultless(child) }
  }
}

// The nodes may be just the first few of a parent whose payload stops at `end`.
pub proof fn faultless_means_well_formed(
  blob: [u8],
  nodes: [Node],
  start: Int,
  stop: Int,
  end: Int,
  levels: Int,
) {
  require tiles(nodes, start, stop), every node in nodes { is_node_of(blob, node, end, levels) }
  claim is_well_formed(blob, start, end, levels)
    == (is_well_formed(blob, stop, end, levels) and every node in nodes { is_faultless(node) })
  decreases (max(levels, 0), nodes.size)

  if nodes.last() is some(last) {
    faultless_means_well_formed(blob, nodes[..nodes.size - 1], start, last.offset, end, levels)
    if last.content is :padding { padding_is_skipped(blob, last.offset, stop, end, levels) }
    if last.content is :record(record) and record.kind is :group {
      faultless_means_well_formed(blob, record.children, last.offset + 11, stop, stop, levels - 1)
    }
  }
}

proof fn padding_is_skipped(blob: [u8], start: Int, stop: Int, end: Int, levels: Int) {
  require 0 <= start <= stop <= end <= blob.size,
    every i in start..stop { is_padding_byte(blob[i]) }
  claim is_well_formed(blob, start, end, levels) == is_well_formed(blob, stop, end, levels)
  decreases stop - start

  if start < stop { padding_is_skipped(blob, start + 1, stop, end, levels) }
}

// Whether each fault's offset is greater than those before it.
pub spec fn is_in_order(faults: [Fault]) -> Bool {
  every j in 0..faults.size {
    every i in 0..j { faults[i].offset < faults[j].offset }
  }
}

// Whether each node ends where the next one starts, and has its children inside it.
pub spec fn is_nested(nodes: [Node]) -> Bool {
  (every i in 1..nodes.size { nodes[i - 1].offset + nodes[i - 1].size == nodes[i].offset })
    and every node in nodes { holds_its_children(node) }
}

pub spec fn holds_its_children(node: Node) -> Bool {
  node.size > 0
    and if node.content is :record(record) {
      is_nested(record.children) and every child in record.children {
        node.offset < child.offset and child.offset + child.size <= node.offset + node.size
      }
    }
}

pub proof fn tree_is_nested(blob: [u8], nodes: [Node], start: Int, end: Int, levels: Int) {
  require is_tree_of(blob, nodes, start, end, levels)
  claim is_nested(nodes)
  decreases max(levels, 0)

  tiles_are_adjacent(nodes, start, end)
  prove every node in nodes { holds_its_children(node) } by {
    if node.content is :record(record) and record.kind is :group {
      tiles_are_adjacent(record.children, node.offset + 11, node.offset + node.size)
      tree_is_nested(blob, record.children, node.offset + 11, node.offset + node.size, levels - 1)
    }
  }
}

proof fn tiles_are_adjacent(nodes: [Node], start: Int, end: Int) {
  require tiles(nodes, start, end)
  claim every i in 1..nodes.size { nodes[i - 1].offset + nodes[i - 1].size == nodes[i].offset }
  claim start <= end and every node in nodes { start <= node.offset }

  if nodes.last() is some(last) {
    tiles_are_adjacent(nodes[..nodes.size - 1], start, last.offset)
  }
}

// Whether every fault of the node has an offset inside it.
pub spec fn holds_its_faults(node: Node) -> Bool {
  every fault: Fault {
    if holds_its_children(node) and has_fault(node, fault) {
      node.offset <= fault.offset < node.offset + node.size
    }
  }
}

pub proof fn faults_lie_within(node: Node) {
  claim holds_its_faults(node)

  if node.content is :record(record) {
    prove every child in record.children { holds_its_faults(child) } by { faults_lie_within(child) }
  }
}
