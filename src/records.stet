// Walks a blob, and returns its tree of records. A record's numbers are little-endian:
//
//     type (1) | tag (2) | length (4) | payload (length) | CRC-32 of all the bytes before it (4)
//
// The type is 'V' for a value, whose payload is opaque, or 'G' for a group, whose payload is more
// records. Bytes of 0x00 or 0xff between records are padding.
import crc
import sha256

const header_size = 7
const checksum_size = 4

// The format's limit on nesting. A byte is summed once for each group around it, so this also
// bounds the work.
const max_levels = 32

pub type Kind = value | group

// A run of the blob's bytes. Its offset is from the start of the blob.
pub data Node { offset: Size, size: Size, content: Content }

pub type Content = record(Record) | gap(Gap)

pub data Record {
  kind: Kind,
  tag: u16,
  stored_checksum: u32,
  computed_checksum: u32,
  sha256: [u8; 32],  // of the whole record, since different records can share a CRC
  children: List<Node>,
}

// Why some bytes aren't a record. After any but padding, nothing says where the next record starts,
// so the gap takes the rest of its parent's payload.
pub type Gap = padding | unknown_type | short_header | overrun(declared_length: u32) | too_deep

pub fn walk(blob: [u8]) -> List<Node> { read_nodes(blob, 0, blob.size, max_levels) }

// Reads the bytes from `start` to `end`, in which records may nest `levels` deep.
fn read_nodes(blob: [u8], start: Size, end: Size, levels: Size) -> List<Node> {
  require start <= end <= blob.size

  var nodes = List<Node>(), at = start
  while at < end {
    node = read_node(blob, at, end, levels)
    at += node.size
    nodes.push(node)
  }

  nodes
}

// Reads the record or the gap that starts at `offset`, in a parent whose payload stops at `end`.
fn read_node(blob: [u8], offset: Size, end: Size, levels: Size) -> Node {
  require offset < end <= blob.size

  if is_padding(blob[offset]) { return gap(offset, padding_end(blob, offset, end), :padding) }

  kind = kind_of(blob[offset]) else return gap(offset, end, :unknown_type)
  rest = blob[offset..end]
  (some(tag), some(length)) =
    (rest.le16(1), rest.le32(3)) else return gap(offset, end, :short_header)
  checksum_at = header_size + Int(length)
  stored_checksum = rest.le32(checksum_at) else return gap(offset, end, :overrun(length))
  if levels == 0 { return gap(offset, end, :too_deep) }

  size = checksum_at + checksum_size
  children: List<Node> = match kind {
    :value => []
    :group => read_nodes(blob, offset + header_size, offset + checksum_at, levels - 1)
  }

  record = Record {
    kind,
    tag,
    stored_checksum,
    computed_checksum: crc.crc32(0, blob[offset..offset + checksum_at]),
    sha256: sha256.sha256(blob[offset..offset + size]),
    children,
  }

  Node { offset, size, content: :record(record) }
}

table kind_of(type_byte: u8) -> Kind? {
  'V'  => :value
  'G'  => :group
  else => none
}

fn is_padding(byte: u8) -> Bool { byte is 0x00 | 0xff }

fn padding_end(blob: [u8], start: Size, end: Size) -> Size {
  require start <= end <= blob.size

  var at = start
  while at < end and is_padding(blob[at]) { at += 1 }
  at
}

fn gap(start: Size, end: Size, reason: Gap) -> Node {
  require start <= end

  Node { offset: start, size: end - start, content: :gap(reason) }
}
