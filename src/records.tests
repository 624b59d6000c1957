import codec
import ./blobs { Plan, built, flipped, group, header, nested, value }

// Writes a tree on one line. A record is its type, its tag, ! if its checksum is wrong, and its
// span.
fn outline(nodes: [Node]) -> Text {
  nodes
    .map(node => {
      span = "{node.offset}..{node.offset + node.size}"
      match node.content {
        :padding => "padding {span}"
        :rejected(:overrun(length)) => "overrun {length} {span}"
        :rejected(defect) => "{defect} {span}"
        :record(record) => {
          mark = if record.stored_checksum == record.computed_checksum { "" } else { "!" }
          match record.kind {
            :value => "V{record.tag}{mark} {span}"
            :group => "G{record.tag}{mark} {span} [{outline(record.children)}]"
          }
        }
      }
    })
    .join(", ")
}

fn walked(blob: [u8]) -> Text { outline(walk(blob)) }

test "a record that Python's struct and zlib wrote is read" {
  expect walked(codec.from_hex("560201020000001f0711166869") else panic("not hex")) == "V258 0..13"
}

test "a record's SHA-256 is what Python's hashlib gives for its header and payload" {
  tree = walk(concat([[0xff], value(258, "hi"), value(1, "")]))
  :record(record) = tree[1].content else panic("not a record")
  expect codec.hex(record.sha256)
    == "7192d156057031adf889e443c1989f5015db02783cd46ae958cb1daf32d1fd7c"
}

fn gaps_hash(blob: [u8]) -> [u8; 32]? {
  :record(record) = walk(blob)[0].content else panic("not a record")
  record.gaps_sha256
}

test "a group has the SHA-256 of its own gaps, and not those inside its children or after it" {
  inner = group(2, [[0xff]])
  expect gaps_hash(concat([group(1, [[0, 0xff], inner, [0], "?ab"]), [0]]))
    == sha256.sha256(concat([[0, 0xff, 0], "?ab"]))
  expect gaps_hash(group(1, [inner])) is none and gaps_hash(value(1, [0])) is none
}

test "records nest, and each has its offset in the blob" {
  blob = concat([group(1, [value(2, "abc"), group(3, []), value(4, "")]), value(65_535, "z")])
  expect walked(blob) == "G1 0..47 [V2 11..25, G3 25..36 [], V4 36..47], V65535 47..59"
  expect walked("") == ""
}

test "a value's payload isn't read as records" {
  expect walked(value(1, value(2, ""))) == "V1 0..22"
}

test "padding is a gap, and stops at its parent's end" {
  blob = concat([[0xff, 0], group(1, [[0], value(2, ""), [0xff, 0xff]]), [0xff]])
  expect walked(blob)
    == "padding 0..2, G1 2..27 [padding 13..14, V2 14..25, padding 25..27], padding 27..28"
}

test "a child may fill its parent, but not pass its end by one byte" {
  child = value(2, "abc")
  expect walked(group(1, [child])) == "G1 0..25 [V2 11..25]"
  expect walked(group(1, [child[..13]])) == "G1 0..24 [overrun 3 11..24]"
}

test "nothing inside a rejected child is read, and the walk goes on after its parent" {
  length = each(12, 30, 0x7fff_ffff, 0xffff_fff5, 0xffff_ffff)
  blob = concat([group(1, [header('G', 2, length), value(3, "")]), value(4, "x".repeat(40))])
  expect walked(blob) == "G1 0..33 [overrun {length} 11..33], V4 33..84"
}

test "a record that's cut off is rejected" {
  size = each(1..14)
  reason = if size < 11 { "short_header" } else { "overrun 3" }
  expect walked(value(1, "abc")[..size]) == "{reason} 0..{size}"
}

test "an unknown type hides the rest of its parent" {
  blob = concat([group(1, ["?", value(2, "")]), value(3, "")])
  expect walked(blob) == "G1 0..23 [unknown_type 11..23], V3 23..34"
}

test "records nest 32 deep and no further" {
  expect walked(nested(32)).contains("[V0 341..352]")
  expect walked(nested(33)).contains("[too_deep 352..363]")
}

test "a checksum covers its own record, and not its neighbors" {
  blob = concat([value(1, "a"), value(2, "b"), value(3, "c")])
  at = each(13, 14, 19, 20, 21, 22, 23)  // the second record's tag, checksum and payload
  expect walked(flipped(blob, at)).ends_with("! 12..24, V3 24..36")
  expect walked(flipped(blob, at)).starts_with("V1 0..12, ")
}

// Writes out what a tree says that the blob has.
fn plans_of(blob: [u8], nodes: [Node]) -> List<Plan> {
  var plans = List<Plan>()
  for node in nodes {
    bytes = blob[node.offset..node.offset + node.size]
    match node.content {
      :padding => for byte in bytes {
        plans.push(if byte == 0 { :zero } else { :erased })
      }
      :rejected(defect) => panic("rejected as {defect}")
      :record(record) => {
        expect record.stored_checksum == record.computed_checksum
        plans.push(match record.kind {
          :value => :value(record.tag, bytes[11..])
          :group => :group(record.tag, plans_of(blob, record.children))
        })
      }
    }
  }

  plans
}

test "a well-formed blob reads back as it was built" (plans: List<Plan>) {
  blob = built(plans)
  expect plans_of(blob, walk(blob)) == plans
}
