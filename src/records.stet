// Walks a blob, and returns its tree of records. A record's numbers are little-endian:
//
//     type (1) | tag (2) | length (4) | checksum (4) | payload (length)
//
// The type is 'V' for a value, whose payload is opaque, or 'G' for a group, whose payload is more
// records. Bytes of 0x00 or 0xff between records are padding.
//
// The checksum is the CRC-32 of the whole record, with zeros in its own place. It mustn't move to
// the record's end: bytes that are followed by their own CRC cancel out, so a group's checksum
// wouldn't notice a child being swapped for another of the same size.
import crc
import sha256
import ./record_rules {
  gap_bytes, is_hash_of_gaps, is_node_of, is_padding_byte, is_tree_of, owner_count, tiles,
}

must not panic

const checksum_at = 7
pub const header_size = 11

// The format's limit on nesting. A byte is summed once for each group around it, so this also
// bounds the work.
pub const max_record_depth = 32

type Levels = Int where 0 <= it <= max_record_depth

pub type Kind = value | group

// A run of the blob's bytes. Its offset is from the start of the blob.
pub data Node { offset: Size, size: Size, content: Content }

// Padding and rejected bytes are the two kinds of gap.
pub type Content = record(Record) | padding | rejected(Defect)

pub data Record {
  kind: Kind,
  tag: u16,
  stored_checksum: u32,
  computed_checksum: u32,
  sha256: [u8; 32],  // of the whole record, since different records can share a CRC
  children: List<Node>,
  // Of the gaps among its children, end to end. It's none if there are no gaps, or if the report
  // was saved before these were hashed.
  gaps_sha256: [u8; 32]? = none,
}

// Why a record was rejected. Nothing then says where the next one starts, so the rest of its
// parent's payload is rejected with it.
pub type Defect = unknown_type | short_header | overrun(declared_length: u32) | too_deep

pub fn walk(blob: [u8]) -> List<Node> {
  claim is_tree_of(blob, result, 0, blob.size, 32)
  claim every at in 0..blob.size { owner_count(result, at) == 1 }
  claim terminates

  tree = read_nodes(blob, 0, blob.size, max_record_depth)
  prove every at in 0..blob.size { owner_count(tree, at) == 1 } by {
    record_rules.each_byte_has_one_owner(blob, tree, 0, blob.size, 32, at)
  }

  tree
}

// Reads the bytes from `start` to `end`, in which records may nest `levels` deep.
fn read_nodes(blob: [u8], start: Size, end: Size, levels: Levels) -> List<Node> {
  require start <= end <= blob.size
  claim is_tree_of(blob, result, start, end, levels)
  decreases 2 * levels + 1

  var nodes = List<Node>(), at = start
  while at < end {
    decreases end - at

    node = read_node(blob, at, end, levels)
    at += node.size
    nodes.push(node)
  }

  nodes
}

// Reads the record or the gap that starts at `offset`, in a parent whose payload stops at `end`.
fn read_node(blob: [u8], offset: Size, end: Size, levels: Levels) -> Node {
  require offset < end <= blob.size
  claim result.offset == offset and 0 < result.size <= end - offset
  claim is_node_of(blob, result, end, levels)
  decreases 2 * levels

  if is_padding(blob[offset]) {
    return Node { offset, size: padding_end(blob, offset, end) - offset, content: :padding }
  }

  kind = kind_of(blob[offset]) else return rejected(offset, end, :unknown_type)
  rest = blob[offset..end]
  (some(tag), some(length), some(stored_checksum)) = (
    rest.le16(1),
    rest.le32(3),
    rest.le32(checksum_at),
  ) else return rejected(offset, end, :short_header)
  if length > rest.size - header_size { return rejected(offset, end, :overrun(length)) }
  if levels == 0 { return rejected(offset, end, :too_deep) }

  size = header_size + Int(length)
  children: List<Node> = match kind {
    :value => []
    :group => read_nodes(blob, offset + header_size, offset + size, levels - 1)
  }

  bytes = blob[offset..offset + size]
  record = Record {
    kind,
    tag,
    stored_checksum,
    computed_checksum: checksum_of(bytes),
    sha256: sha256.sha256(bytes),
    children,
    gaps_sha256: hash_of_gaps(blob, children),
  }

  Node { offset, size, content: :record(record) }
}

fn checksum_of(record: [u8]) -> u32 {
  require record.size >= header_size
  claim result == crc.crc32_of(0, record[..7] + [0, 0, 0, 0] + record[11..])

  var summed = copy record
  for at in checksum_at..header_size { summed[at] = 0 }
  crc.crc32(0, summed)
}

pub fn hash_of_gaps(blob: [u8], nodes: [Node]) -> [u8; 32]? {
  proved require every node in nodes { node.offset + node.size <= blob.size }
  claim is_hash_of_gaps(result, blob, nodes)

  var gaps = List<u8>()
  for at, node in nodes {
    invariant gaps == gap_bytes(blob, nodes[..at])

    if node.content is not :record(_) { gaps.extend(blob[node.offset..node.offset + node.size]) }
  }

  if gaps.is_empty() { none } else { sha256.sha256(gaps) }
}

table kind_of(type_byte: u8) -> Kind? {
  'V'  => :value
  'G'  => :group
  else => none
}

fn is_padding(byte: u8) -> Bool { byte is 0x00 | 0xff }

fn padding_end(blob: [u8], start: Size, end: Size) -> Size {
  require start <= end <= blob.size
  claim start <= result <= end and every i in start..result { is_padding_byte(blob[i]) }
  claim result == end or not is_padding_byte(blob[result])

  var at = start
  while at < end and is_padding(blob[at]) { at += 1 }
  at
}

fn rejected(start: Size, end: Size, defect: Defect) -> Node {
  require start <= end

  Node { offset: start, size: end - start, content: :rejected(defect) }
}
