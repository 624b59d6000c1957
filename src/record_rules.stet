// What it means for a tree to be right about a blob. Only claims use this. It's written from
// README.md, and shares no code or constants with the walk that it judges.
import crc
import sha256
import ./records { Defect, Node, Record }

pub spec fn is_padding_byte(byte: u8) -> Bool { byte == 0x00 or byte == 0xff }

// The little-endian number in the four bytes from `at`.
pub spec fn word_at(blob: [u8], at: Int) -> Int {
  if at < 0 or at + 4 > blob.size { return 0 }
  Int(blob[at])
    + 0x100 * Int(blob[at + 1])
    + 0x1_0000 * Int(blob[at + 2])
    + 0x100_0000 * Int(blob[at + 3])
}

// Where the record at `at` says that it ends.
pub spec fn declared_end(blob: [u8], at: Int) -> Int {
  claim result >= at + 11

  at + 11 + word_at(blob, at + 3)
}

// Whether a whole record lies at `at`, in a parent whose payload stops at `end`.
pub spec fn fits(blob: [u8], at: Int, end: Int) -> Bool {
  0 <= at and declared_end(blob, at) <= end <= blob.size and (blob[at] == 'V' or blob[at] == 'G')
}

// The checksum that the record at `at` should have. No byte outside that record is summed.
pub spec fn right_checksum(blob: [u8], at: Int) -> u32 {
  if not fits(blob, at, blob.size) { return 0 }
  crc.crc32_of(0, blob[at..at + 7] + [0, 0, 0, 0] + blob[at + 11..declared_end(blob, at)])
}

// Whether the nodes lie end to end, from `start` to `end`.
pub spec fn tiles(nodes: [Node], start: Int, end: Int) -> Bool {
  last = nodes.last() else return start == end
  last.offset + last.size == end and tiles(nodes[..nodes.size - 1], start, last.offset)
}

// Whether `nodes` are what the bytes from `start` to `end` hold, if records may nest `levels` deep.
pub spec fn is_tree_of(blob: [u8], nodes: [Node], start: Int, end: Int, levels: Int) -> Bool {
  tiles(nodes, start, end) and every node in nodes { is_node_of(blob, node, end, levels) }
}

pub spec fn is_node_of(blob: [u8], node: Node, end: Int, levels: Int) -> Bool {
  (at, node_end) = (node.offset, node.offset + node.size)
  if not (at < node_end <= end <= blob.size) { return false }

  match node.content {
    :padding => every i in at..node_end { is_padding_byte(blob[i]) }
    :rejected(defect) => node_end == end and has_defect(blob, at, end, levels, defect)
    :record(record) => fits(blob, at, end)
      and levels > 0
      and node_end == declared_end(blob, at)
      and (record.kind is :group) == (blob[at] == 'G')
      and record.tag == Int(blob[at + 1]) + 0x100 * Int(blob[at + 2])
      and record.stored_checksum == word_at(blob, at + 7)
      and record.computed_checksum == right_checksum(blob, at)
      and record.sha256 == sha256.sha256_of(blob[at..node_end])
      and is_hash_of_gaps(record.gaps_sha256, blob, record.children)
      and match record.kind {
        :value => record.children.is_empty()
        :group => is_tree_of(blob, record.children, at + 11, node_end, levels - 1)
      }
  }
}

// The bytes of the nodes that aren't records, end to end.
pub spec fn gap_bytes(blob: [u8], nodes: [Node]) -> [u8] {
  last = nodes.last() else return []
  end = last.offset + last.size
  own = if last.content is :record(_) or end > blob.size { [] } else { blob[last.offset..end] }
  gap_bytes(blob, nodes[..nodes.size - 1]) + own
}

pub spec fn is_hash_of_gaps(hash: [u8; 32]?, blob: [u8], nodes: [Node]) -> Bool {
  found = hash else return gap_bytes(blob, nodes).is_empty()
  not gap_bytes(blob, nodes).is_empty() and found == sha256.sha256_of(gap_bytes(blob, nodes))
}

pub spec fn has_defect(blob: [u8], at: Int, end: Int, levels: Int, defect: Defect) -> Bool {
  if not (0 <= at < blob.size) or is_padding_byte(blob[at]) { return false }

  has_type = blob[at] == 'V' or blob[at] == 'G'
  match defect {
    :unknown_type => not has_type
    :short_header => has_type and at + 11 > end
    :overrun(length) =>
      has_type and at + 11 <= end < declared_end(blob, at) and length == word_at(blob, at + 3)
    :too_deep => fits(blob, at, end) and levels <= 0
  }
}

// How many nodes, at any level, the byte at `at` belongs to. A group's payload belongs to its
// children, and only its header to the group.
pub spec fn owner_count(nodes: [Node], at: Int) -> Int {
  nodes.sum(node => owners_within(node, at))
}

pub spec fn owners_within(node: Node, at: Int) -> Int {
  :record(record) = node.content
    else return if node.offset <= at < node.offset + node.size { 1 } else { 0 }
  own_size = if record.kind is :group { 11 } else { node.size }
  owner_count(record.children, at) + if node.offset <= at < node.offset + own_size { 1 } else { 0 }
}

pub proof fn each_byte_has_one_owner(
  blob: [u8],
  nodes: [Node],
  start: Int,
  end: Int,
  levels: Int,
  at: Int,
) {
  require is_tree_of(blob, nodes, start, end, levels)
  claim owner_count(nodes, at) == if start <= at < end { 1 } else { 0 }
  decreases max(levels, 0)

  prove every node in nodes {
    owners_within(node, at) == if node.offset <= at < node.offset + node.size { 1 } else { 0 }
  } by {
    if node.content is :record(record) and record.kind is :group {
      each_byte_has_one_owner(
        blob,
        record.children,
        node.offset + 11,
        node.offset + node.size,
        levels - 1,
        at,
      )
    }
  }

  tiles_cover_once(nodes, start, end, at)
}

proof fn tiles_cover_once(nodes: [Node], start: Int, end: Int, at: Int) {
  require tiles(nodes, start, end)
  claim start <= end
  claim nodes.sum(node => if node.offset <= at < node.offset + node.size { 1 } else { 0 })
    == if start <= at < end { 1 } else { 0 }

  if nodes.last() is some(last) {
    tiles_cover_once(nodes[..nodes.size - 1], start, last.offset, at)
  }
}
